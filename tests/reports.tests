// Each park's figures and shares.

import random
import /account { Report, Share }
import /ledger { Park }
import /shadows { Mapper }
import /sun { Sun }
import ./helpers/cells { cell_of, ground, lawn, lawn_of, noon, roof, row_of, site }
import ./helpers/drawn { many_suns, random_city, random_suns, wide_city, without_demolitions }
import ./helpers/model
import ./helpers/sweeps { column_at_noon, outputs, parks_in, reports }

test "overlapping shadows are counted once" {
  // Alone, proposal 7 would shade all three cells of the park, and so would 8.
  rows = [
    row_of([site(0, 9000, 7), ground]),
    row_of([site(0, 9000, 8), ground]),
    row_of([lawn, lawn]),
    row_of([lawn, ground]),
    row_of([lawn, ground]),
  ]

  expect reports(rows, [noon]) == [
    Report {
      park: 5,
      cells: 4,
      changed_cells: 0,
      before: 240,
      after: 60,
      lost: 180,
      gained: 0,
      shares: [Share { proposal: 8, lost: 180, percent: 100 }],
    },
  ]
}

test "each proposal that takes any sunlight is listed once, in the order of their numbers" {
  // Proposal 3 is too low to shade anything, and 4 only blocks a sun that lasts no minutes.
  rows = [
    row_of([site(0, 9000, 2), site(0, 9000, 1), site(0, 1000, 3), site(0, 9000, 4), ground]),
    row_of([lawn, lawn, lawn, ground, lawn]),
  ]

  instant = Sun { columns: 1, rows: 1, drop: 1000, minutes: 0 }
  expect reports(rows, [noon, instant])[0].shares
    == [Share { proposal: 1, lost: 60, percent: 50 }, Share { proposal: 2, lost: 60, percent: 50 }]
}

test "a report counts the cells that change, and keeps what's gained apart from what's lost" {
  // A wall comes down in one column and goes up in the next. In the third, the park gets a mound,
  // which builds it over.
  rows = [
    row_of([site(9000, 0, 1), site(0, 9000, 2), site(0, 0, 3)]),
    row_of([cell_of(5, 0, 0, 1), cell_of(5, 0, 0, 2), cell_of(5, 0, 1000, 3)]),
    row_of([lawn, ground, ground]),
  ]

  expect reports(rows, [noon]) == [
    Report {
      park: 5,
      cells: 4,
      changed_cells: 1,
      before: 120,
      after: 120,
      lost: 120,
      gained: 120,
      shares: [
        Share { proposal: 2, lost: 60, percent: 50 },
        Share { proposal: 3, lost: 60, percent: 50 },
      ],
    },
  ]
}

test "leaving a building off the map turns its shade into a new loss" {
  cropped = [site(0, 4500, 2)] + List.filled(5, lawn)
  (_, whole) = column_at_noon([roof(4500)] + cropped)
  expect (whole.before, whole.lost) == (120, 60)
  (_, report) = column_at_noon(cropped)
  expect (report.before, report.lost) == (300, 240)
}

test "a park in pieces is reported once, with its last row" {
  var mapper = Mapper(1, [noon], [Park { id: 4, last_row: 2 }, Park { id: 3, last_row: 2 }])
  expect mapper.push(lawn_of(4)).passed == []
  expect mapper.push(ground).passed == []
  passed = mapper.push(lawn_of(4)).passed
  expect passed.map(report => (report.park, report.cells)) == [(4, 2), (3, 0)]
  expect mapper.push(ground).passed == []
  mapper.finish()
}

test "each park's report is the model's, and its shares add up" (seed: u64) {
  var rng = random.new(seed)
  (rows, suns) = (random_city(edit rng), random_suns(edit rng))
  for y, output in outputs(rows, suns) {
    ending = parks_in(rows).filter(park => park.last_row == y)
    expect output.passed == ending.map(park => model.report_on(rows, suns, park.id))
    for report in output.passed { expect report.shares.sum(share => share.lost) == report.lost }
  }
}

// The model is too slow to look from every cell, so it takes the parks, the edges and a few others.
test "a city that's thousands of cells wide, under dozens of suns, is the model's" (seed: u64) {
  set_time_limit(120s)
  var rng = random.new(seed)
  (rows, suns) = (wide_city(edit rng), many_suns(edit rng))
  (width, parks) = (rows[0].existing.size, parks_in(rows))
  for y, output in outputs(rows, suns) {
    light = output.light
    for x in [0, width - 1, rng.below(width), light.lost.find_max_by(lost => lost) else 0] {
      expect (light.before[x], light.after[x], light.lost[x]) == model.light_at(rows, suns, x, y)
    }

    ending = parks.filter(park => park.last_row == y)
    expect output.passed == ending.map(park => model.report_on(rows, suns, park.id))
  }
}

test "building more never looks better for a park, even if it's on the park" (seed: u64) {
  var rng = random.new(seed)
  (rows, suns) = (without_demolitions(random_city(edit rng)), random_suns(edit rng))
  var larger = copy rows
  for _ in 0..1 + rng.below(5) {
    (x, y) = (rng.below(rows[0].existing.size), rng.below(rows.size))
    larger[y].proposed[x] += i32(1 + rng.below(9))
    larger[y].proposals[x] = 4
  }

  modest = reports(rows, suns)
  for i, report in reports(larger, suns) {
    expect report.before == modest[i].before and report.gained == 0
    expect report.lost >= modest[i].lost and report.after <= modest[i].after
  }
}

// effects.tests checks this against `alone`. Here it needs none of the code for effects.
test "no proposal is charged for more than it would take alone" (seed: u64) {
  var rng = random.new(seed)

  // With demolitions, one proposal can expose a cell to another's shadow, so these only build.
  (rows, suns) = (without_demolitions(random_city(edit rng)), random_suns(edit rng))
  for i, report in reports(rows, suns) {
    for share in report.shares {
      alone = model.leave_out(rows, other => other != share.proposal)
      expect share.lost <= reports(alone, suns)[i].lost
    }
  }
}
