// The percentages in a report. ../percent.tests has the rounding by itself.

import /row { Row }
import ./helpers/cells { cell_of, lawn, noon, site }
import ./helpers/sweeps { column_at_noon, reports, reports_with_effects }

// Returns each share as its proposal, cell-minutes and percentage, with or without effects.
fn shares_at_noon(rows: [Row]) -> List<(u32, Int, Int)> {
  shares = reports(rows, [noon])[0].shares
  expect reports_with_effects(rows, [noon])[0].shares == shares
  shares.map(share => (share.proposal, share.lost, Int(share.percent)))
}

test "a percentage is of what the park loses, and not of what it had" {
  rows = [site(0, 5500, 1), site(0, 2500, 2)] + List.filled(5, lawn)
  (_, report) = column_at_noon(rows)
  expect (report.before, report.lost) == (300, 240)
  expect shares_at_noon(rows) == [(1, 240, 100)]
}

test "each share has its own percentage" {
  expect shares_at_noon([site(0, 3500, 1), lawn, lawn, lawn, site(0, 1500, 2), lawn])
    == [(1, 180, 75), (2, 60, 25)]
}

test "a percentage is rounded to a whole number" {
  expect shares_at_noon([site(0, 1500, 4), lawn, site(0, 2500, 9), lawn, lawn])
    == [(4, 60, 33), (9, 120, 67)]
}

test "a share of 0 percent is still listed" {
  rows = [site(0, 300_500, 1)] + List.filled(300, lawn) + [site(0, 1500, 2), lawn]
  expect shares_at_noon(rows) == [(1, 18_000, 100), (2, 60, 0)]
}

test "building over a cell counts toward a percentage" {
  expect shares_at_noon([site(0, 9000, 3), cell_of(5, 0, 1000, 7), lawn])
    == [(3, 60, 50), (7, 60, 50)]
}

test "sunlight that's gained plays no part in a percentage" {
  rows = [site(2500, 0, 3), lawn, lawn, site(0, 1500, 4), lawn]
  (_, report) = column_at_noon(rows)
  expect (report.gained, report.lost) == (120, 60)
  expect shares_at_noon(rows) == [(4, 60, 100)]
}

test "of equal shares, the lowest number gets the point that's left, wherever it stands" {
  expect shares_at_noon([site(0, 1500, 8), lawn, site(0, 1500, 2), lawn, site(0, 1500, 6), lawn])
    == [(2, 60, 34), (6, 60, 33), (8, 60, 33)]
}
