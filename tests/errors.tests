// The limits, and the calls that are refused.

import /account { Effect }
import /ledger { Park }
import /row { ParkId, Row }
import /shadows { Mapper, RowError, SetupError, Unfinished }
import /sun { Height, Sun, max_minutes }
import ./helpers/cells { cell_of, ground, lawn, lawn_of, noon, roof, row_of, site }
import ./helpers/sweeps { sweep }

test "a row of the wrong width is refused, and the sweep can go on" {
  var mapper = Mapper(1, [noon], [])
  _ = mapper.push(roof(2000))
  too_wide = Row { ..row_of([ground, ground]), proposed: [0] }
  expect mapper.push(too_wide) fails :wrong_width(expected: 1)
  expect mapper.push(Row { ..ground, proposed: [] }) fails :wrong_width(expected: 1)
  expect mapper.push(ground).light.after == [0]
}

test "a changed height has to belong to a proposal" {
  var mapper = Mapper(3, [noon], [])
  row = row_of([roof(2000), site(2000, 3000, 7), site(2000, each(1000, 3000), 0)])
  expect mapper.push(row) fails :change_without_proposal(column: 2)
  expect mapper.push(row_of([ground, ground, ground])).light.after == [60, 60, 60]
}

test "a sweep covers at most a year" {
  year = Sun { ..noon, minutes: max_minutes }
  expect sweep([ground], [year])[0].after == [max_minutes]
  expect Mapper(1, [year, Sun { ..noon, minutes: 1 }], []) fails :more_than_a_year
}

// The claims take these limits from the code, so they'd hold for any.
test "the limits are a leap year, and 500 km either side of zero" {
  expect max_minutes == 366 * 24 * 60
  side = each(-1, 1)
  expect Height.of(side * 500_000_000) is not none
  expect Height.of(side * 500_000_001) is none
}

test "a cell of a park that's unknown or passed is refused" {
  var mapper = Mapper(2, [noon], [Park { id: 1, last_row: 0 }, Park { id: 2, last_row: 1 }])
  _ = mapper.push(row_of([ground, ground]))
  stray: ParkId = each(1, 9)
  row = row_of([lawn_of(2), lawn_of(stray)])
  expect mapper.push(row) fails :stray_park(column: 1, park: stray)
  expect mapper.push(row_of([lawn_of(2), ground])).passed[0].cells == 1
}

test "a park can't be listed twice" {
  parks = [Park { id: 1, last_row: 0 }, Park { id: 1, last_row: 5 }]
  expect Mapper(1, [noon], parks) fails :duplicate_park(park: 1)
}

test "a sweep that stops short names the parks that it never reported" {
  var mapper = Mapper(1, [noon], [Park { id: 1, last_row: 0 }, Park { id: 2, last_row: 1 }])
  _ = mapper.push(ground)
  expect mapper.finish() fails Unfinished { parks: [2] }
}

test "each error says what's wrong, and where" {
  expect "{SetupError.more_than_a_year}" == "the suns' minutes add up to more than a year"
  expect "{SetupError.duplicate_park(park: 3)}" == "park 3 is listed twice"
  expect "{RowError.wrong_width(expected: 8)}" == "each of a row's lists needs 8 items"
  expect "{RowError.change_without_proposal(column: 2)}"
    == "column 2 changes height, but has no proposal"
  expect "{RowError.stray_park(column: 2, park: 9)}"
    == "column 2 has park 9, which wasn't listed or is past its last row"
  expect "{Unfinished { parks: [2, 5] }}" == "the rows ended before the last row of parks [2, 5]"
}

test "a sweep with effects refuses the same calls, and a refused row leaves no shadow" {
  park = Park { id: 5, last_row: 1 }
  expect Mapper.with_effects(1, [noon], [park, park]) fails :duplicate_park(park: 5)
  expect Mapper.with_effects(
    1,
    [noon, Sun { ..noon, minutes: max_minutes }],
    [],
  ) fails :more_than_a_year

  var mapper = Mapper.with_effects(1, [noon], [park, Park { id: 6, last_row: 1 }])
  _ = mapper.push(site(0, 1500, 1))
  expect mapper.push(row_of([site(0, 9000, 1), site(0, 9000, 2)])) fails :wrong_width(expected: 1)
  expect mapper.push(cell_of(5, 0, 9000, 0)) fails :change_without_proposal(column: 0)
  expect mapper.push(cell_of(9, 0, 9000, 2)) fails :stray_park(column: 0, park: 9)
  expect mapper.push(lawn).passed.map(report => report.effects)
    == [[Effect { proposal: 1, share: 60, alone: 60, spared: 60 }], []]
  expect mapper.push(lawn) fails :stray_park(column: 0, park: 5)
  mapper.finish()
}
