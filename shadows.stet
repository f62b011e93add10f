// Turns the rows of a city's height map into minutes of sunlight. Make a `Mapper`, and push the
// rows to it in order, starting from the sunward side.

import ./account { Report }
import ./count { count_is_full }
import ./effects_sweep { EffectsSweep }
import ./front { Front }
import ./ledger { Ledger, Park, has_distinct_ids }
import ./row { Light, ParkId, Row, no_park }
import ./rules
import ./sun { Sun, max_minutes }

// Why a Mapper couldn't be made.
pub type SetupError = more_than_a_year | duplicate_park(park: ParkId)

SetupError is Shown {
  fn text(self) -> Text {
    match self {
      :more_than_a_year => "the suns' minutes add up to more than a year"
      :duplicate_park(park) => "park {park} is listed twice"
    }
  }
}

// Why a row was refused.
pub type RowError =
  | wrong_width(expected: Size)
  | change_without_proposal(column: Size)
  | stray_park(column: Size, park: ParkId)

RowError is Shown {
  fn text(self) -> Text {
    match self {
      :wrong_width(expected) => "each of a row's lists needs {expected} items"
      :change_without_proposal(column) => "column {column} changes height, but has no proposal"
      :stray_park(column, park) =>
        "column {column} has park {park}, which wasn't listed or is past its last row"
    }
  }
}

// The rows ended before the last row of these parks, so they were never reported.
pub data Unfinished { parks: List<ParkId> }

Unfinished is Shown {
  fn text(self) -> Text { "the rows ended before the last row of parks {@parks}" }
}

// What a row gives back.
pub data Output {
  light: Light,
  // The parks whose last row this is, in the order that they were listed.
  passed: List<Report>,
}

// One sweep over a map. Its memory grows with the width, the suns and the parks, but not the rows.
// With effects, it also grows with the proposals whose shadows overlap or reach an open park.
pub type Mapper {
  width: Size,
  fronts: List<Front>,
  ledger: Ledger,
  // There's only one if the caller asked for effects.
  effects: EffectsSweep? = none,
  rows_done: Size = 0,
  // The suns, the parks and all the rows so far, which only proofs see.
  suns: ProofOnly<List<Sun>>,
  parks: ProofOnly<List<Park>>,
  rows: ProofOnly<List<Row>> = proof_only([]),
}
  claim @rows.size == @rows_done and @suns.sum(sun => sun.minutes) <= max_minutes
  claim front.all_follow(@fronts, @suns, @rows, @width)
  claim rules.is_map(@rows, @width) and has_distinct_ids(@parks)
  claim @ledger.is_up_to(@rows, @suns) and @ledger.awaits(@parks, @rows_done)
  claim if @effects is some(effects) {
    effects.is_up_to(@rows, @suns, @width)
      and every id: ParkId { effects.is_open(id) == @ledger.is_open(id) }
  }

// Whether the caller asked for effects.
spec fn Mapper.has_effects(self) -> Bool { @effects is not none }

// Begins a sweep over a map that's `width` cells wide. Nothing outside the map casts a shadow.
export fn Mapper.new(width: Size, suns: [Sun], parks: [Park]) -> Mapper fails SetupError {
  claim never panics
  claim succeeds == (suns.sum(sun => sun.minutes) <= max_minutes and has_distinct_ids(parks))
  claim if succeeds {
    result.width == width
      and result.suns == suns
      and result.parks == parks
      and result.rows.size == 0
      and not result.has_effects()
  }

  if suns.sum(sun => i128(sun.minutes)) > max_minutes { fail :more_than_a_year }

  var ledger = Ledger()
  for i, park in parks {
    invariant ledger.is_up_to([], suns) and ledger.awaits(parks[..i], 0)
    invariant has_distinct_ids(parks[..i])

    if not ledger.open(park) { fail :duplicate_park(park: park.id) }
  }

  Mapper {
    width,
    fronts: suns.map(sun => Front(sun, width)),
    ledger,
    suns: proof_only(suns),
    parks: proof_only(parks),
  }
}

// Begins a sweep as `new` does, but one whose reports also list each proposal's effects.
export fn Mapper.with_effects(width: Size, suns: [Sun], parks: [Park]) -> Mapper fails SetupError {
  claim never panics
  claim succeeds == (suns.sum(sun => sun.minutes) <= max_minutes and has_distinct_ids(parks))
  claim if succeeds {
    result.width == width
      and result.suns == suns
      and result.parks == parks
      and result.rows.size == 0
      and result.has_effects()
  }

  Mapper { ..Mapper(width, suns, parks), effects: EffectsSweep(width, suns, parks) }
}

spec fn Mapper.accepts(self, row: Row) -> Bool {
  rules.is_well_formed(row, @width) and every id in row.parks {
    id == 0 or @parks.any(park => park.id == id and park.last_row >= @rows.size)
  }
}

// Takes the next row, and returns its sunlight and the parks that it completes. A row that's
// refused changes nothing.
export fn Mapper.push(edit self, row: Row) -> Output fails RowError {
  claim never panics except [count_is_full]
  claim succeeds == (old self).accepts(row)
  claim if fails { identical(self, old self) }
  claim if succeeds {
    @rows == old @rows + [row]
      and @suns == old @suns
      and @parks == old @parks
      and @width == old @width
      and @has_effects() == (old self).has_effects()
  }

  claim if succeeds { rules.is_light_on(result.light, @rows, @suns, @width) }
  claim if succeeds {
    every report in result.passed { report.park != no_park and report.is_right(@rows, @suns) }
  }

  claim if succeeds {
    every report in result.passed {
      if @has_effects() {
        report.has_right_effects(@rows, @suns)
      } else {
        report.effects.is_empty()
      }
    }
  }

  // A park is reported once, with its last row.
  claim if succeeds {
    every id: ParkId {
      ends_here = @parks.any(park => park.id == id and park.last_row == (old @rows).size)
      result.passed.count(report => report.park == id) == Int(ends_here)
    }
  }

  if not row.has_width(@width) { fail :wrong_width(expected: @width) }
  if row.find_unowned_change() is some(column) { fail :change_without_proposal(column: column) }
  if @ledger.find_stray_cell(row.parks) is some(column) {
    fail :stray_park(column: column, park: row.parks[column])
  }

  y = @rows_done
  front.advance_all(edit @fronts, row, y, @suns, @rows)
  @rows = proof_only(@rows + [row])

  light = front.total_light(@fronts, row, @suns, @rows)

  @ledger.add_row(row, light, @fronts, @suns, @rows)
  var passed = @ledger.close_row(y, @suns, @rows)
  if edit @effects is some(effects) {
    effects.add_row(row, y, light, @suns, @rows)
    effects.close(edit passed, @suns, @rows)
  }

  @rows_done = Size.of(y + 1) else count_is_full()
  Output { light, passed }
}

// Ends the sweep, and fails if any park hasn't been reported.
export fn Mapper.finish(take self) fails Unfinished {
  claim never panics
  claim fails == (old self).parks.any(park => park.last_row >= (old self).rows.size)

  parks = @ledger.open_parks()
  prove every park in @parks { parks.has(park.id) == (park.last_row >= @rows.size) }
  if not parks.is_empty() { fail Unfinished { parks } }
}
