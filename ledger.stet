// The accounts of the parks that the sweep hasn't passed yet.

import ./account { Account, Report }
import ./front { Front }
import ./row { Light, ParkId, Row, no_park }
import ./rules { Measure }
import ./sun { Sun }

// A park, a street or any other area to measure. It may be of any shape, and in several pieces.
pub data Park {
  // The number that marks its cells in each row, which can't be 0.
  id: ParkId,
  // The last row that has any of its cells, where the first row that's pushed is 0.
  last_row: Size,
} where id != no_park

pub type Ledger {
  accounts: Map<ParkId, Account> = Map(),
  // The parks that end in each row, so that a row needn't look at the others.
  endings: Map<Int, List<ParkId>> = Map(),
}
  claim not @accounts.has(no_park)
  claim every _, ending in @endings {
    every park in ending { @accounts.has(park) and ending.count_of(park) == 1 }
  }
  claim every park: ParkId {
    every a: Int {
      every b: Int {
        if @ends_in(park, a) and @ends_in(park, b) { a == b }
      }
    }
  }

pub spec fn Ledger.is_open(self, park: ParkId) -> Bool { @accounts.has(park) }

pub spec fn Ledger.ends_in(self, park: ParkId, y: Int) -> Bool {
  @endings.get(y) is some(ending) and ending.has(park)
}

pub spec fn has_distinct_ids(parks: [Park]) -> Bool {
  every i, park in parks {
    every j in 0..i { parks[j].id != park.id }
  }
}

// Whether the open accounts are those of the listed parks that end in row `first` or later.
pub spec fn Ledger.awaits(self, parks: [Park], first: Int) -> Bool {
  (every id: ParkId {
    @is_open(id) == parks.any(park => park.id == id and park.last_row >= first)
  })
    and every id: ParkId {
      every y: Int {
        @ends_in(id, y) == (y >= first and parks.any(park => park.id == id and park.last_row == y))
      }
    }
}

// Whether each account holds the totals of its park's cells in these rows.
pub spec fn Ledger.is_up_to(self, rows: [Row], suns: [Sun]) -> Bool {
  every park, account in @accounts {
    every measure: Measure {
      account.total(measure) == rules.park_total(rows, :proposed, suns, park, measure)
    }
  }
}

pub fn Ledger.new() -> Ledger { Ledger {} }

// Opens an account for a park. Returns false if it already has one.
pub fn Ledger.open(edit self, park: Park) -> Bool {
  claim result == not (old self).is_open(park.id)
  claim every id: ParkId { @is_open(id) == ((old self).is_open(id) or id == park.id) }
  claim every id: ParkId {
    every y: Int {
      @ends_in(id, y)
        == ((old self).ends_in(id, y) or (result and id == park.id and y == park.last_row))
    }
  }

  if @accounts.has(park.id) { return false }

  @accounts[park.id] = Account()
  @endings.get_or_insert(park.last_row, []).push(park.id)
  true
}

pub fn Ledger.open_parks(self) -> List<ParkId> {
  claim every id: ParkId { result.has(id) == @is_open(id) }

  @accounts.keys().sorted()
}

// Returns the first column that's marked as a park that has no account.
pub fn Ledger.find_stray_cell(self, parks: [ParkId]) -> Size? {
  parks.find_where(park => park != no_park and not @accounts.has(park))
}

// Adds the cells of the row that the fronts have just reached to their parks.
pub fn Ledger.add_row(
  edit self,
  row: Row,
  light: Light,
  fronts: [Front],
  suns: ProofOnly<List<Sun>>,
  rows: ProofOnly<List<Row>>,
) {
  proved require rows.last() == row, row.has_width(row.existing.size)
  proved require front.all_follow(fronts, suns, rows, row.existing.size)
  proved require rules.is_light_on(light, rows, suns, row.existing.size)
  proved require @is_up_to(rows[..rows.size - 1], suns)
  proved require every id in row.parks { id == no_park or @is_open(id) }
  claim @is_up_to(rows, suns) and identical(@endings, old @endings)
  claim every id: ParkId { @is_open(id) == (old self).is_open(id) }

  for x, park in row.parks {
    invariant every id, account in @accounts {
      every measure: Measure {
        account.total(measure)
          == rules.park_total(rows[..rows.size - 1], :proposed, suns, id, measure)
            + rules.row_total(rows, :proposed, suns, id, measure, x)
      }
    }

    if park == no_park { continue }

    edit account = @accounts.get(park) else panic("a row with a stray cell is refused")
    account.add_cell(row, light, fronts, x, suns, rows)
  }
}

// Closes the accounts of the parks that end in row `y`, in the order that they were opened.
pub fn Ledger.close_row(
  edit self,
  y: Size,
  suns: ProofOnly<List<Sun>>,
  rows: ProofOnly<List<Row>>,
) -> List<Report> {
  proved require @is_up_to(rows, suns)
  claim @is_up_to(rows, suns) and every report in result { report.is_right(rows, suns) }
  claim every report in result { report.effects.is_empty() }
  claim every id: ParkId {
    result.count(report => report.park == id) == Int((old self).ends_in(id, y))
  }

  claim every id: ParkId {
    @is_open(id) == ((old self).is_open(id) and not (old self).ends_in(id, y))
  }

  claim every id: ParkId {
    every other: Int {
      @ends_in(id, other) == (other != y and (old self).ends_in(id, other))
    }
  }

  var reports = List<Report>()
  ending = @endings.swap_remove(y) else return reports
  for i, park in ending {
    invariant reports.map(report => report.park) == ending[..i]
    invariant every id: ParkId {
      @accounts.has(id) == ((old @accounts).has(id) and not ending[..i].has(id))
    }

    prove ending.count_of(park) == 1
    prove not ending[..i].has(park)
    account = @accounts.swap_remove(park) else panic("a park ends in only one row")
    reports.push(account.report(park))
  }

  reports
}
