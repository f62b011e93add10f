// A park's cells that rise, and so are built over.

import /account { Report, Share }
import /row { Light, Row }
import ./helpers/cells { cell_of, lawn, noon, roof, site }
import ./helpers/sweeps { column_at_noon, reports, sweep }

test "a park that's built over loses all its sunlight" {
  rows = [cell_of(5, 0, 3000, 7)]
  expect sweep(rows, [noon]) == [Light { before: [60], after: [0], lost: [60] }]
  expect reports(rows, [noon]) == [
    Report {
      park: 5,
      cells: 1,
      changed_cells: 1,
      before: 60,
      after: 0,
      lost: 60,
      gained: 0,
      shares: [Share { proposal: 7, lost: 60, percent: 100 }],
    },
  ]
}

test "a roof over shaded ground is neither a gain nor a loss" {
  (_, report) = column_at_noon([roof(2500), cell_of(5, 0, 5000, 7)])
  expect (report.before, report.after, report.lost, report.gained) == (0, 0, 0, 0)
  expect report.shares == []
}

test "a building on a park still casts its shadow" {
  (after, report) = column_at_noon([cell_of(5, 0, 2500, 7), lawn, lawn, lawn])
  expect after == [0, 0, 0, 60]
  expect (report.before, report.after, report.lost) == (240, 60, 180)
  expect report.shares == [Share { proposal: 7, lost: 180, percent: 100 }]
}

test "a built-over cell is charged to its own proposal, even under another's shadow" {
  (after, report) = column_at_noon([site(0, 9000, 3), cell_of(5, 0, 1000, 7), lawn])
  expect after == [60, 0, 0]
  expect report.lost == 120
  expect report.shares
    == [Share { proposal: 3, lost: 60, percent: 50 }, Share { proposal: 7, lost: 60, percent: 50 }]
}

test "a demolition gives nothing back to a built-over cell" {
  (after, report) = column_at_noon([site(2500, 0, 3), cell_of(5, 0, 1000, 7), lawn])
  expect after == [60, 0, 60]
  expect (report.before, report.after, report.lost, report.gained) == (0, 60, 0, 60)
  expect report.shares == []
}

test "only a park's cell that rises is built over, and a millimeter is enough" {
  row = Row {
    existing: [0, 0, 0, 0],
    proposed: [1, 3000, -500, 0],
    proposals: [7, 7, 7, 7],
    parks: [5, 0, 5, 5],
  }

  expect sweep([row], [noon])[0].after == [0, 60, 60, 60]
  report = reports([row], [noon])[0]
  expect (report.cells, report.changed_cells) == (3, 2)
  expect (report.before, report.after, report.lost) == (180, 120, 60)
  expect report.shares == [Share { proposal: 7, lost: 60, percent: 100 }]
}
