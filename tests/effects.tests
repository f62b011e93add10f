// What each proposal takes alone, and what refusing it would spare.

import random
import /account { Share }
import /row { Row }
import /sun { Height, Sun }
import ./helpers/cells { cell_of, lawn, noon, site }
import ./helpers/drawn { random_city, random_suns, with_many_proposals, without_demolitions }
import ./helpers/model
import ./helpers/sweeps {
  column_at_noon, outputs, outputs_with_effects, reports, reports_with_effects,
}

// Returns what the park loses, and each effect as its proposal, share, alone and spared.
fn effects_at_noon(rows: [Row]) -> (Int, List<(u32, Int, Int, Int)>) {
  report = reports_with_effects(rows, [noon])[0]
  (report.lost, report.effects.map(each => (each.proposal, each.share, each.alone, each.spared)))
}

test "a proposal that's hidden in another's shadow is listed, though it's charged nothing" {
  rows = [site(0, 5500, 1), site(0, 2500, 2)] + List.filled(5, lawn)
  expect effects_at_noon(rows) == (240, [(1, 240, 240, 120), (2, 0, 120, 0)])
  expect reports_with_effects(rows, [noon])[0].shares
    == [Share { proposal: 1, lost: 240, percent: 100 }]
}

test "where three proposals shade the same cells, refusing one spares nothing" {
  expect effects_at_noon([site(0, 9000, 1), site(0, 7000, 2), site(0, 5000, 3), lawn, lawn])
    == (120, [(1, 120, 120, 0), (2, 0, 120, 0), (3, 0, 120, 0)])
}

test "a proposal's buildings are left out together" {
  rows = [site(0, 6500, 1), site(0, 2500, 2), site(0, 3500, 1)] + List.filled(5, lawn)
  expect effects_at_noon(rows) == (240, [(1, 240, 240, 180), (2, 0, 60, 0)])
}

test "a proposal that's left out builds over nothing" {
  expect effects_at_noon([site(0, 9000, 3), cell_of(5, 0, 1000, 7), lawn])
    == (120, [(3, 60, 120, 60), (7, 60, 60, 0)])
}

test "a demolition that takes nothing and spares nothing isn't listed" {
  expect effects_at_noon([site(2500, 0, 3), site(0, 3500, 4)] + List.filled(4, lawn))
    == (120, [(4, 120, 120, 120)])
}

test "two proposals may take together what neither takes alone" {
  expect effects_at_noon([site(0, 500, 2), cell_of(5, 0, -800, 6)])
    == (60, [(2, 0, 0, 60), (6, 60, 0, 60)])
}

test "a new park loses the old roof's sunlight, and the building that shades it isn't charged" {
  rows = [site(0, 15_000, 2), cell_of(5, 20_000, 0, 1)]
  (_, report) = column_at_noon(rows)
  expect (report.before, report.after, report.lost) == (60, 0, 60)
  expect report.shares == [Share { proposal: 1, lost: 60, percent: 100 }]
  expect effects_at_noon(rows) == (60, [(1, 60, 0, 60), (2, 0, 0, 60)])
}

test "refusing a demolition may cost a lowered park its sunlight" {
  rows = [site(500, 0, 2), cell_of(5, 0, -800, 6)]
  expect effects_at_noon(rows) == (0, [(2, 0, 0, -60), (6, 0, 60, 0)])
  expect reports_with_effects(rows, [noon])[0].shares == []
}

test "a proposal whose sparings cancel out is only listed if it has a share" {
  // Refusing the proposal that demolishes costs the second pit as much as it spares the first.
  (wall, first, second) = (site(0, 500, 2), cell_of(5, 0, -800, 6), cell_of(5, 0, -800, 7))
  expect effects_at_noon([wall, first, site(500, 0, 2), second])
    == (60, [(6, 60, 0, 60), (7, 0, 60, 0)])
  expect effects_at_noon([wall, first, site(500, 0, 6), second])
    == (60, [(2, 0, 0, 60), (6, 60, 0, 0), (7, 0, 60, 0)])
}

test "any number of proposals may shade one cell" {
  rows = List.filled_by(300, i => site(0, 400_000, u32(0xffff_ffff - i))) + [lawn]
  (lost, effects) = effects_at_noon(rows)
  expect lost == 60 and effects.size == 300
  for i, effect in effects {
    expect effect == (u32(0xffff_ffff - 299 + i), if i == 0 { 60 } else { 0 }, 60, 0)
  }
}

test "each proposal's effects are what the model gives with proposals left out" (seed: u64) {
  var rng = random.new(seed)
  (rows, suns) = (with_many_proposals(random_city(edit rng), edit rng), random_suns(edit rng))
  actual = reports_with_effects(rows, suns)
  expect actual == model.reports_from_separate_runs(rows, map => {
    actual.map(report => model.report_on(map, suns, report.park))
  })
}

test "effects are those of separate sweeps, for any sun and any heights" (
  sun: Sun,
  heights: [[Height; 4]; 4],
) {
  rows = List.filled_by(4, y => Row {
    existing: copy heights[y][..],
    proposed: heights[y].reversed(),
    proposals: List.filled_by(4, x => u32(1 + (x + y) % 3)),
    parks: [0, 1, 1, 2],
  })

  expect reports_with_effects(rows, [sun])
    == model.reports_from_separate_runs(rows, map => reports(map, [sun]))
}

test "asking for effects changes nothing else, and not asking lists none" (seed: u64) {
  var rng = random.new(seed)
  (rows, suns) = (random_city(edit rng), random_suns(edit rng))
  var asked = outputs_with_effects(rows, suns)
  for edit output in asked {
    for edit report in output.passed { report.effects = [] }
  }

  expect asked == outputs(rows, suns)
}

test "if nothing is lowered, a share is between what's spared and what's taken alone" (seed: u64) {
  var rng = random.new(seed)
  (rows, suns) = (without_demolitions(random_city(edit rng)), random_suns(edit rng))
  for report in reports_with_effects(rows, suns) {
    for effect in report.effects { expect 0 <= effect.spared <= effect.share <= effect.alone }
  }
}
