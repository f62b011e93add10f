// Each cell's minutes of sunlight.

import random
import /account { Share }
import /row { Light, Row }
import /sun { Height, Sun }
import ./helpers/cells { cell_of, ground, lawn, noon, row_of, site }
import ./helpers/drawn { random_city, random_suns }
import ./helpers/model
import ./helpers/sweeps { column_at_noon, outputs, sweep }

test "each cell adds up the minutes of the suns that reach it" {
  slanted = Sun { columns: 1, rows: 1, drop: 1000, minutes: 15 }
  lights = sweep([row_of([site(0, 5000, 1), ground]), row_of([ground, ground])], [noon, slanted])
  expect lights[1] == Light { before: [75, 75], after: [15, 60], lost: [60, 15] }
}

test "ground that's already in shade isn't a new loss" {
  lights = sweep([site(2000, 3000, 1), ground, ground, ground], [noon])
  expect lights.map(light => light.after[0]) == [60, 0, 0, 60]
  expect lights.map(light => light.lost[0]) == [0, 0, 60, 0]
}

test "minutes that a demolition gives back don't hide a loss" {
  slanted = Sun { columns: 1, rows: 1, drop: 1000, minutes: 60 }
  rows = [row_of([site(5000, 0, 1), site(0, 5000, 2)]), row_of([ground, ground])]
  lights = sweep(rows, [noon, slanted])
  expect (lights[1].before[1], lights[1].after[1], lights[1].lost[1]) == (60, 60, 60)
}

test "a height that stands for no data is taken as a pit" {
  rows = [lawn, cell_of(5, -9999, -9999, 0), lawn]
  expect sweep(rows, [noon]).map(light => light.before[0]) == [60, 0, 60]
  (after, report) = column_at_noon(rows)
  expect after == [60, 0, 60]
  expect (report.before, report.lost) == (120, 0)
}

test "there may be no suns, or no columns" {
  expect sweep([site(1000, 2000, 1)], []) == [Light.dark(1)]
  expect sweep([row_of([]), row_of([])], [Sun { ..noon, columns: each(-2, -1, 1, 2) }])
    == [Light.dark(0), Light.dark(0)]
}

test "the light is what the model sees from each cell" (seed: u64) {
  var rng = random.new(seed)
  (rows, suns) = (random_city(edit rng), random_suns(edit rng))
  for y, light in sweep(rows, suns) { expect light == model.light_on(rows, suns, y) }
}

test "the model agrees for any sun and any heights" (sun: Sun, heights: [[Height; 4]; 4]) {
  rows = heights.map(line => Row {
    existing: copy line[..],
    proposed: line.reversed(),
    proposals: [1, 2, 3, 4],
    parks: [0, 0, 0, 0],
  })

  for y, light in sweep(rows, [sun]) { expect light == model.light_on(rows, [sun], y) }
}

test "raising a building never adds sunlight to an unchanged cell" (seed: u64) {
  var rng = random.new(seed)
  (rows, suns) = (random_city(edit rng), random_suns(edit rng))
  (raised_x, raised_y) = (rng.below(rows[0].existing.size), rng.below(rows.size))
  var raised = copy rows
  raised[raised_y].proposed[raised_x] += i32(1 + rng.below(9))
  raised[raised_y].proposals[raised_x] = 4

  (low, high) = (sweep(rows, suns), sweep(raised, suns))
  for y, row in rows {
    for x in 0..row.existing.size {
      if (x, y) != (raised_x, raised_y) { expect high[y].after[x] <= low[y].after[x] }
    }
  }
}

test "a shadow is carried over thousands of rows" {
  // A tower of 100 m, under a sun that descends 1 m in 30 rows and moves a column in 1000.
  low = Sun { columns: 1, rows: 1000, drop: 33_334, minutes: 15 }
  tower = row_of([site(0, 100_000, 1), ground, ground, ground, ground])
  rows = [tower] + List.filled(3100, row_of(List.filled(5, lawn)))
  all = outputs(rows, [low])
  expect [400, 600, 1600, 2999, 3000].map(y => all[y].light.lost.find(15)) == [0, 1, 2, 3, none]
  expect all[3100].passed[0].shares == [Share { proposal: 1, lost: 2999 * 15, percent: 100 }]
}
