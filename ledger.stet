// The accounts of the parks that the sweep hasn't passed yet.

import ./account { Account, Report }
import ./front { Front }
import ./row { Light, ParkId, Row, no_park }

// A park, a street or any other area to measure. It may be of any shape, and in several pieces.
pub data Park {
  // The number that marks its cells in each row, which can't be 0.
  id: ParkId,
  // The last row that has any of its cells, where the first row that's pushed is 0.
  last_row: Size,
} where id != no_park

pub type Ledger {
  accounts: Map<ParkId, Account> = Map(),
  // The parks that end in each row, so that a row needn't look at the others.
  endings: Map<Int, List<ParkId>> = Map(),
}

pub fn Ledger.new() -> Ledger { Ledger {} }

// Opens an account for a park. Returns false if it already has one.
pub fn Ledger.open(edit self, park: Park) -> Bool {
  if @accounts.has(park.id) { return false }

  @accounts[park.id] = Account()
  @endings.get_or_insert(park.last_row, []).push(park.id)
  true
}

pub fn Ledger.open_parks(self) -> List<ParkId> { @accounts.keys().sorted() }

// Returns the first column that's marked as a park that has no account.
pub fn Ledger.find_stray_cell(self, parks: [ParkId]) -> Size? {
  parks.find_where(park => park != no_park and not @accounts.has(park))
}

// Adds the cells of the row that the fronts have just reached to their parks.
pub fn Ledger.add_row(edit self, row: Row, light: Light, fronts: [Front]) {
  proved require every front in fronts { front.is_at(row) }

  for x, park in row.parks {
    if park == no_park { continue }

    edit account = @accounts.get(park) else panic("a row with a stray cell is refused")
    account.add_cell(row, light, fronts, x)
  }
}

// Closes the accounts of the parks that end in row `y`, in the order that they were opened.
pub fn Ledger.close_row(edit self, y: Size) -> List<Report> {
  var reports = List<Report>()
  ending = @endings.swap_remove(y) else return reports
  for park in ending {
    account = @accounts.swap_remove(park) else panic("a park ends in only one row")
    reports.push(account.report(park))
  }

  reports
}
