import random
import ./account { Effect, Share }
import ./model
import ./sun { Height }

const noon = Sun { columns: 0, rows: 1, drop: 1000, minutes: 60 }

// Takes heights in meters.
fn row_of(existing: [Int], proposed: [Int]) -> Row {
  Row {
    existing: existing.map(h => Height(1000 * h)),
    proposed: proposed.map(h => Height(1000 * h)),
    proposals: List.filled_by(existing.size, x => u32(x + 1)),
    parks: List.filled(existing.size, 0),
  }
}

fn parks_in(rows: [Row]) -> List<Park> {
  var last_rows = Map<ParkId, Size>()
  for y, row in rows {
    for id in row.parks {
      if id != 0 { last_rows[id] = y }
    }
  }

  last_rows.map((id, last_row) => Park { id, last_row })
}

fn outputs(rows: [Row], suns: [Sun]) -> List<Output> {
  push_all(Mapper(rows[0].existing.size, suns, parks_in(rows)), rows)
}

fn push_all(take mapper: Mapper, rows: [Row]) -> List<Output> {
  var all = List<Output>()
  for row in rows { all.push(mapper.push(row)) }
  mapper.finish()
  all
}

fn sweep(rows: [Row], suns: [Sun]) -> List<Light> {
  outputs(rows, suns).map(output => output.light)
}

fn reports(rows: [Row], suns: [Sun]) -> List<Report> {
  outputs(rows, suns).flat_map(output => output.passed)
}

// The numbers are small, so that shadows often overlap, tie and graze.
fn random_city(edit rng: random.Rng) -> List<Row> {
  width = 1 + rng.below(11)
  var rows = List<Row>()
  for _ in 0..1 + rng.below(9) {
    var row = Row { existing: [], proposed: [], proposals: [], parks: [] }
    for _ in 0..width {
      height = if rng.below(4) == 0 { rng.below(9) - 2 } else { 0 }
      proposed = if rng.below(4) == 0 { rng.below(12) - 2 } else { height }
      is_owned = proposed != height or rng.below(3) == 0
      row.existing.push(Height(height))
      row.proposed.push(Height(proposed))
      row.proposals.push(if is_owned { u32(1 + rng.below(3)) } else { 0 })
      row.parks.push(u32(rng.below(4)))
    }

    rows.push(row)
  }

  rows
}

fn without_demolitions(take rows: List<Row>) -> List<Row> {
  for edit row in rows {
    for x in 0..row.existing.size { row.proposed[x] = max(row.proposed[x], row.existing[x]) }
  }

  rows
}

fn random_suns(edit rng: random.Rng) -> List<Sun> {
  var suns = List<Sun>()
  for _ in 0..1 + rng.below(4) {
    suns.push(Sun {
      columns: rng.below(11) - 5,
      rows: rng.below(5),
      drop: 1 + rng.below(8),
      minutes: u32(rng.below(90)),
    })
  }

  suns
}

// A strip of a city in 1 m cells, on a slope. Most of its cells have no proposal and no park. Each
// site has a few overlapping proposals, which build or demolish, and a small park just behind them.
fn wide_city(edit rng: random.Rng) -> List<Row> {
  (width, depth) = (1000 + rng.below(3000), 8 + rng.below(16))
  var rows = List<Row>()
  for y in 0..depth {
    var heights = List<Height>()
    while heights.size < width {
      roof = if rng.below(5) == 0 { rng.below(9000) } else { 0 }
      for _ in 0..min(1 + rng.below(12), width - heights.size) {
        heights.push(Height(roof + 7 * heights.size - 30 * y - 9000))
      }
    }

    nothing = List.filled(width, u32(0))
    rows.push(Row { existing: heights, proposed: heights, proposals: nothing, parks: nothing })
  }

  for site_x in [0, width - 8, rng.below(width - 8), rng.below(width - 8)] {
    site_y = rng.below(depth - 6)
    for _ in 0..3 {
      (proposal, change) = (u32(1 + rng.below(0xffff_ffff)), rng.below(40_000) - 8000)
      (left, y) = (site_x + rng.below(6), site_y + rng.below(4))
      for x in left..left + 3 {
        rows[y].proposed[x] = Height(rows[y].existing[x] + change)
        rows[y].proposals[x] = proposal
      }
    }

    park = u32(1 + rng.below(0xffff_ffff))
    for _ in 0..8 {
      rows[site_y + 3 + rng.below(4)].parks[site_x + rng.below(8)] = park
    }
  }

  rows
}

// Dozens of suns from all over the half of the sky, at the scale that the Rust job uses.
fn many_suns(edit rng: random.Rng) -> List<Sun> {
  var suns = List<Sun>()
  for _ in 0..24 + rng.below(48) {
    suns.push(Sun {
      columns: rng.below(2_000_001) - 1_000_000,
      rows: rng.below(1_000_001),
      drop: 1 + rng.below(2_000_000_000),
      minutes: u32(1 + rng.below(900)),
    })
  }

  suns
}

test "each cell adds up the minutes of the suns that reach it" {
  slanted = Sun { columns: 1, rows: 1, drop: 1000, minutes: 15 }
  lights = sweep([row_of([0, 0], [5, 0]), row_of([0, 0], [0, 0])], [noon, slanted])
  expect lights[1] == Light { before: [75, 75], after: [15, 60], lost: [60, 15] }
}

test "ground that's already in shade isn't a new loss" {
  lights = sweep([row_of([2], [3]), row_of([0], [0]), row_of([0], [0]), row_of([0], [0])], [noon])
  expect lights.map(light => light.after[0]) == [60, 0, 0, 60]
  expect lights.map(light => light.lost[0]) == [0, 0, 60, 0]
}

test "minutes that a demolition gives back don't hide a loss" {
  slanted = Sun { columns: 1, rows: 1, drop: 1000, minutes: 60 }
  lights = sweep([row_of([5, 0], [0, 5]), row_of([0, 0], [0, 0])], [noon, slanted])
  expect (lights[1].before[1], lights[1].after[1], lights[1].lost[1]) == (60, 60, 60)
}

test "a row of the wrong width is refused, and the sweep can go on" {
  var mapper = Mapper(1, [noon], [])
  _ = mapper.push(row_of([2], [2]))
  expect mapper.push(row_of([0, 0], [0])) fails :wrong_width(expected: 1)
  expect mapper.push(row_of([0], [])) fails :wrong_width(expected: 1)
  expect mapper.push(row_of([0], [0])).light.after == [0]
}

test "a changed height has to belong to a proposal" {
  var mapper = Mapper(3, [noon], [])
  row = Row { ..row_of([2, 2, 2], [2, 3, each(1, 3)]), proposals: [0, 7, 0] }
  expect mapper.push(row) fails :change_without_proposal(column: 2)
  expect mapper.push(row_of([0, 0, 0], [0, 0, 0])).light.after == [60, 60, 60]
}

test "a sweep covers at most a year" {
  year = Sun { ..noon, minutes: max_minutes }
  expect sweep([row_of([0], [0])], [year])[0].after == [max_minutes]
  expect Mapper(1, [year, Sun { ..noon, minutes: 1 }], []) fails :more_than_a_year
}

// The claims take these limits from the code, so they'd hold for any.
test "the limits are a leap year, and 500 km either side of zero" {
  expect max_minutes == 366 * 24 * 60
  side = each(-1, 1)
  expect Height.of(side * 500_000_000) is not none
  expect Height.of(side * 500_000_001) is none
}

test "there may be no suns, or no columns" {
  expect sweep([row_of([1], [2])], []) == [Light.dark(1)]
  expect sweep([row_of([], []), row_of([], [])], [Sun { ..noon, columns: each(-2, -1, 1, 2) }])
    == [Light.dark(0), Light.dark(0)]
}

test "the light is what the model sees from each cell" (seed: u64) {
  var rng = random.new(seed)
  (rows, suns) = (random_city(edit rng), random_suns(edit rng))
  for y, light in sweep(rows, suns) { expect light == model.light_on(rows, suns, y) }
}

test "the model agrees for any sun and any heights" (sun: Sun, heights: [[Height; 4]; 4]) {
  rows = heights.map(line => Row {
    existing: copy line[..],
    proposed: line.reversed(),
    proposals: [1, 2, 3, 4],
    parks: [0, 0, 0, 0],
  })

  for y, light in sweep(rows, [sun]) { expect light == model.light_on(rows, [sun], y) }
}

test "raising a building never adds sunlight to an unchanged cell" (seed: u64) {
  var rng = random.new(seed)
  (rows, suns) = (random_city(edit rng), random_suns(edit rng))
  (raised_x, raised_y) = (rng.below(rows[0].existing.size), rng.below(rows.size))
  var raised = copy rows
  raised[raised_y].proposed[raised_x] += i32(1 + rng.below(9))
  raised[raised_y].proposals[raised_x] = 4

  (low, high) = (sweep(rows, suns), sweep(raised, suns))
  for y, row in rows {
    for x in 0..row.existing.size {
      if (x, y) != (raised_x, raised_y) { expect high[y].after[x] <= low[y].after[x] }
    }
  }
}

test "building more never looks better for a park, even if it's on the park" (seed: u64) {
  var rng = random.new(seed)
  (rows, suns) = (without_demolitions(random_city(edit rng)), random_suns(edit rng))
  var larger = copy rows
  for _ in 0..1 + rng.below(5) {
    (x, y) = (rng.below(rows[0].existing.size), rng.below(rows.size))
    larger[y].proposed[x] += i32(1 + rng.below(9))
    larger[y].proposals[x] = 4
  }

  modest = reports(rows, suns)
  for i, report in reports(larger, suns) {
    expect report.before == modest[i].before and report.gained == 0
    expect report.lost >= modest[i].lost and report.after <= modest[i].after
  }
}

test "overlapping shadows are counted once" {
  // Alone, proposal 7 would shade all three cells of the park, and so would 8.
  rows = [
    Row { ..row_of([0, 0], [9, 0]), proposals: [7, 0] },
    Row { ..row_of([0, 0], [9, 0]), proposals: [8, 0] },
    Row { ..row_of([0, 0], [0, 0]), parks: [5, 5] },
    Row { ..row_of([0, 0], [0, 0]), parks: [5, 0] },
    Row { ..row_of([0, 0], [0, 0]), parks: [5, 0] },
  ]

  expect reports(rows, [noon]) == [
    Report {
      park: 5,
      cells: 4,
      changed_cells: 0,
      before: 240,
      after: 60,
      lost: 180,
      gained: 0,
      shares: [Share { proposal: 8, lost: 180, percent: 100 }],
    },
  ]
}

test "each proposal that takes any sunlight is listed once, in the order of their numbers" {
  // Proposal 3 is too low to shade anything, and 4 only blocks a sun that lasts no minutes.
  rows = [
    Row { ..row_of([0, 0, 0, 0, 0], [9, 9, 1, 9, 0]), proposals: [2, 1, 3, 4, 0] },
    Row { ..row_of([0, 0, 0, 0, 0], [0, 0, 0, 0, 0]), parks: [5, 5, 5, 0, 5] },
  ]

  instant = Sun { columns: 1, rows: 1, drop: 1000, minutes: 0 }
  expect reports(rows, [noon, instant])[0].shares
    == [Share { proposal: 1, lost: 60, percent: 50 }, Share { proposal: 2, lost: 60, percent: 50 }]
}

test "a report counts the cells that change, and keeps what's gained apart from what's lost" {
  // A wall comes down in one column and goes up in the next. In the third, the park gets a mound,
  // which builds it over.
  rows = [
    row_of([9, 0, 0], [0, 9, 0]),
    Row { ..row_of([0, 0, 0], [0, 0, 1]), parks: [5, 5, 5] },
    Row { ..row_of([0, 0, 0], [0, 0, 0]), parks: [5, 0, 0] },
  ]

  expect reports(rows, [noon]) == [
    Report {
      park: 5,
      cells: 4,
      changed_cells: 1,
      before: 120,
      after: 120,
      lost: 120,
      gained: 120,
      shares: [
        Share { proposal: 2, lost: 60, percent: 50 },
        Share { proposal: 3, lost: 60, percent: 50 },
      ],
    },
  ]
}

// Takes a cell's park, its existing and proposed heights in millimeters, and its proposal.
fn cell_of(park: ParkId, existing: Height, proposed: Height, proposal: u32) -> Row {
  Row { existing: [existing], proposed: [proposed], proposals: [proposal], parks: [park] }
}

const lawn = cell_of(5, 0, 0, 0)

// Returns each row's minutes afterwards, and the park's report, for a map that's one cell wide.
fn column_at_noon(rows: [Row]) -> (List<u32>, Report) {
  (sweep(rows, [noon]).map(light => light.after[0]), reports(rows, [noon])[0])
}

test "a park that's built over loses all its sunlight" {
  rows = [cell_of(5, 0, 3000, 7)]
  expect sweep(rows, [noon]) == [Light { before: [60], after: [0], lost: [60] }]
  expect reports(rows, [noon]) == [
    Report {
      park: 5,
      cells: 1,
      changed_cells: 1,
      before: 60,
      after: 0,
      lost: 60,
      gained: 0,
      shares: [Share { proposal: 7, lost: 60, percent: 100 }],
    },
  ]
}

test "a roof over shaded ground is neither a gain nor a loss" {
  (_, report) = column_at_noon([cell_of(0, 2500, 2500, 0), cell_of(5, 0, 5000, 7)])
  expect (report.before, report.after, report.lost, report.gained) == (0, 0, 0, 0)
  expect report.shares == []
}

test "a building on a park still casts its shadow" {
  (after, report) = column_at_noon([cell_of(5, 0, 2500, 7), lawn, lawn, lawn])
  expect after == [0, 0, 0, 60]
  expect (report.before, report.after, report.lost) == (240, 60, 180)
  expect report.shares == [Share { proposal: 7, lost: 180, percent: 100 }]
}

test "a built-over cell is charged to its own proposal, even under another's shadow" {
  (after, report) = column_at_noon([cell_of(0, 0, 9000, 3), cell_of(5, 0, 1000, 7), lawn])
  expect after == [60, 0, 0]
  expect report.lost == 120
  expect report.shares
    == [Share { proposal: 3, lost: 60, percent: 50 }, Share { proposal: 7, lost: 60, percent: 50 }]
}

test "a demolition gives nothing back to a built-over cell" {
  (after, report) = column_at_noon([cell_of(0, 2500, 0, 3), cell_of(5, 0, 1000, 7), lawn])
  expect after == [60, 0, 60]
  expect (report.before, report.after, report.lost, report.gained) == (0, 60, 0, 60)
  expect report.shares == []
}

test "only a park's cell that rises is built over, and a millimeter is enough" {
  row = Row {
    existing: [0, 0, 0, 0],
    proposed: [1, 3000, -500, 0],
    proposals: [7, 7, 7, 7],
    parks: [5, 0, 5, 5],
  }

  expect sweep([row], [noon])[0].after == [0, 60, 60, 60]
  report = reports([row], [noon])[0]
  expect (report.cells, report.changed_cells) == (3, 2)
  expect (report.before, report.after, report.lost) == (180, 120, 60)
  expect report.shares == [Share { proposal: 7, lost: 60, percent: 100 }]
}

test "a park in pieces is reported once, with its last row" {
  var mapper = Mapper(1, [noon], [Park { id: 4, last_row: 2 }, Park { id: 3, last_row: 2 }])
  expect mapper.push(Row { ..row_of([0], [0]), parks: [4] }).passed == []
  expect mapper.push(row_of([0], [0])).passed == []
  passed = mapper.push(Row { ..row_of([0], [0]), parks: [4] }).passed
  expect passed.map(report => (report.park, report.cells)) == [(4, 2), (3, 0)]
  expect mapper.push(row_of([0], [0])).passed == []
  mapper.finish()
}

test "a cell of a park that's unknown or passed is refused" {
  var mapper = Mapper(2, [noon], [Park { id: 1, last_row: 0 }, Park { id: 2, last_row: 1 }])
  _ = mapper.push(row_of([0, 0], [0, 0]))
  stray: ParkId = each(1, 9)
  expect mapper.push(Row { ..row_of([0, 0], [0, 0]), parks: [2, stray] }) fails :stray_park(
    column: 1,
    park: stray,
  )
  expect mapper.push(Row { ..row_of([0, 0], [0, 0]), parks: [2, 0] }).passed[0].cells == 1
}

test "a park can't be listed twice" {
  parks = [Park { id: 1, last_row: 0 }, Park { id: 1, last_row: 5 }]
  expect Mapper(1, [noon], parks) fails :duplicate_park(park: 1)
}

test "a sweep that stops short names the parks that it never reported" {
  var mapper = Mapper(1, [noon], [Park { id: 1, last_row: 0 }, Park { id: 2, last_row: 1 }])
  _ = mapper.push(row_of([0], [0]))
  expect mapper.finish() fails Unfinished { parks: [2] }
}

test "each error says what's wrong, and where" {
  expect "{SetupError.more_than_a_year}" == "the suns' minutes add up to more than a year"
  expect "{SetupError.duplicate_park(park: 3)}" == "park 3 is listed twice"
  expect "{RowError.wrong_width(expected: 8)}" == "each of a row's lists needs 8 items"
  expect "{RowError.change_without_proposal(column: 2)}"
    == "column 2 changes height, but has no proposal"
  expect "{RowError.stray_park(column: 2, park: 9)}"
    == "column 2 has park 9, which wasn't listed or is past its last row"
  expect "{Unfinished { parks: [2, 5] }}" == "the rows ended before the last row of parks [2, 5]"
}

test "each park's report is the model's, and its shares add up" (seed: u64) {
  var rng = random.new(seed)
  (rows, suns) = (random_city(edit rng), random_suns(edit rng))
  for y, output in outputs(rows, suns) {
    ending = parks_in(rows).filter(park => park.last_row == y)
    expect output.passed == ending.map(park => model.report_on(rows, suns, park.id))
    for report in output.passed { expect report.shares.sum(share => share.lost) == report.lost }
  }
}

// The model is too slow to look from every cell, so it takes the parks, the edges and a few others.
test "a city that's thousands of cells wide, under dozens of suns, is the model's" (seed: u64) {
  set_time_limit(120s)
  var rng = random.new(seed)
  (rows, suns) = (wide_city(edit rng), many_suns(edit rng))
  (width, parks) = (rows[0].existing.size, parks_in(rows))
  for y, output in outputs(rows, suns) {
    light = output.light
    for x in [0, width - 1, rng.below(width), light.lost.find_max_by(lost => lost) else 0] {
      expect (light.before[x], light.after[x], light.lost[x]) == model.light_at(rows, suns, x, y)
    }

    ending = parks.filter(park => park.last_row == y)
    expect output.passed == ending.map(park => model.report_on(rows, suns, park.id))
  }
}

test "a shadow is carried over thousands of rows" {
  // A tower of 100 m, under a sun that descends 1 m in 30 rows and moves a column in 1000.
  low = Sun { columns: 1, rows: 1000, drop: 33_334, minutes: 15 }
  flat = Row { ..row_of([0, 0, 0, 0, 0], [0, 0, 0, 0, 0]), proposals: [0; 5], parks: [9; 5] }
  rows = [row_of([0, 0, 0, 0, 0], [100, 0, 0, 0, 0])] + List.filled(3100, flat)
  all = outputs(rows, [low])
  expect [400, 600, 1600, 2999, 3000].map(y => all[y].light.lost.find(15)) == [0, 1, 2, 3, none]
  expect all[3100].passed[0].shares == [Share { proposal: 1, lost: 2999 * 15, percent: 100 }]
}

test "no proposal is charged for more than it would take alone" (seed: u64) {
  var rng = random.new(seed)

  // With demolitions, one proposal can expose a cell to another's shadow, so these only build.
  (rows, suns) = (without_demolitions(random_city(edit rng)), random_suns(edit rng))
  for i, report in reports(rows, suns) {
    for share in report.shares {
      alone = rows.map(row => Row {
        ..row,
        proposed: List.filled_by(row.existing.size, x => {
          if row.proposals[x] == share.proposal { row.proposed[x] } else { row.existing[x] }
        }),
      })

      expect share.lost <= reports(alone, suns)[i].lost
    }
  }
}

fn outputs_with_effects(rows: [Row], suns: [Sun]) -> List<Output> {
  push_all(Mapper.with_effects(rows[0].existing.size, suns, parks_in(rows)), rows)
}

fn reports_with_effects(rows: [Row], suns: [Sun]) -> List<Report> {
  outputs_with_effects(rows, suns).flat_map(output => output.passed)
}

// Returns what the park loses, and each effect as its proposal, share, alone and spared.
fn effects_at_noon(rows: [Row]) -> (Int, List<(u32, Int, Int, Int)>) {
  report = reports_with_effects(rows, [noon])[0]
  (report.lost, report.effects.map(each => (each.proposal, each.share, each.alone, each.spared)))
}

// A cell that's in no park.
fn site(existing: Height, proposed: Height, proposal: u32) -> Row {
  cell_of(0, existing, proposed, proposal)
}

test "a proposal that's hidden in another's shadow is listed, though it's charged nothing" {
  rows = [site(0, 5500, 1), site(0, 2500, 2)] + List.filled(5, lawn)
  expect effects_at_noon(rows) == (240, [(1, 240, 240, 120), (2, 0, 120, 0)])
  expect reports_with_effects(rows, [noon])[0].shares
    == [Share { proposal: 1, lost: 240, percent: 100 }]
}

test "where three proposals shade the same cells, refusing one spares nothing" {
  expect effects_at_noon([site(0, 9000, 1), site(0, 7000, 2), site(0, 5000, 3), lawn, lawn])
    == (120, [(1, 120, 120, 0), (2, 0, 120, 0), (3, 0, 120, 0)])
}

test "a proposal's buildings are left out together" {
  rows = [site(0, 6500, 1), site(0, 2500, 2), site(0, 3500, 1)] + List.filled(5, lawn)
  expect effects_at_noon(rows) == (240, [(1, 240, 240, 180), (2, 0, 60, 0)])
}

test "a proposal that's left out builds over nothing" {
  expect effects_at_noon([site(0, 9000, 3), cell_of(5, 0, 1000, 7), lawn])
    == (120, [(3, 60, 120, 60), (7, 60, 60, 0)])
}

test "a demolition that takes nothing and spares nothing isn't listed" {
  expect effects_at_noon([site(2500, 0, 3), site(0, 3500, 4)] + List.filled(4, lawn))
    == (120, [(4, 120, 120, 120)])
}

test "two proposals may take together what neither takes alone" {
  expect effects_at_noon([site(0, 500, 2), cell_of(5, 0, -800, 6)])
    == (60, [(2, 0, 0, 60), (6, 60, 0, 60)])
}

test "refusing a demolition may cost a lowered park its sunlight" {
  rows = [site(500, 0, 2), cell_of(5, 0, -800, 6)]
  expect effects_at_noon(rows) == (0, [(2, 0, 0, -60), (6, 0, 60, 0)])
  expect reports_with_effects(rows, [noon])[0].shares == []
}

test "a proposal whose sparings cancel out is only listed if it has a share" {
  // Refusing the proposal that demolishes costs the second pit as much as it spares the first.
  (wall, first, second) = (site(0, 500, 2), cell_of(5, 0, -800, 6), cell_of(5, 0, -800, 7))
  expect effects_at_noon([wall, first, site(500, 0, 2), second])
    == (60, [(6, 60, 0, 60), (7, 0, 60, 0)])
  expect effects_at_noon([wall, first, site(500, 0, 6), second])
    == (60, [(2, 0, 0, 60), (6, 60, 0, 0), (7, 0, 60, 0)])
}

test "any number of proposals may shade one cell" {
  rows = List.filled_by(300, i => site(0, 400_000, u32(0xffff_ffff - i))) + [lawn]
  (lost, effects) = effects_at_noon(rows)
  expect lost == 60 and effects.size == 300
  for i, effect in effects {
    expect effect == (u32(0xffff_ffff - 299 + i), if i == 0 { 60 } else { 0 }, 60, 0)
  }
}

// Gives each cell of a proposal one of many numbers, so that long lists of them overlap.
fn with_many_proposals(take rows: List<Row>, edit rng: random.Rng) -> List<Row> {
  count = 1 + rng.below(12)
  for edit row in rows {
    for edit proposal in row.proposals {
      if proposal != 0 { proposal = u32(1 + rng.below(count)) }
    }
  }

  rows
}

test "each proposal's effects are what the model gives with proposals left out" (seed: u64) {
  var rng = random.new(seed)
  (rows, suns) = (with_many_proposals(random_city(edit rng), edit rng), random_suns(edit rng))
  actual = reports_with_effects(rows, suns)
  expect actual == model.reports_with_effects(rows, map => {
    actual.map(report => model.report_on(map, suns, report.park))
  })
}

test "effects are those of separate sweeps, for any sun and any heights" (
  sun: Sun,
  heights: [[Height; 4]; 4],
) {
  rows = List.filled_by(4, y => Row {
    existing: copy heights[y][..],
    proposed: heights[y].reversed(),
    proposals: List.filled_by(4, x => u32(1 + (x + y) % 3)),
    parks: [0, 1, 1, 2],
  })

  expect reports_with_effects(rows, [sun])
    == model.reports_with_effects(rows, map => reports(map, [sun]))
}

test "asking for effects changes nothing else, and not asking lists none" (seed: u64) {
  var rng = random.new(seed)
  (rows, suns) = (random_city(edit rng), random_suns(edit rng))
  var asked = outputs_with_effects(rows, suns)
  for edit output in asked {
    for edit report in output.passed { report.effects = [] }
  }

  expect asked == outputs(rows, suns)
}

test "if nothing is lowered, a share is between what's spared and what's taken alone" (seed: u64) {
  var rng = random.new(seed)
  (rows, suns) = (without_demolitions(random_city(edit rng)), random_suns(edit rng))
  for report in reports_with_effects(rows, suns) {
    for effect in report.effects { expect 0 <= effect.spared <= effect.share <= effect.alone }
  }
}

test "a sweep with effects refuses the same calls, and a refused row leaves no shadow" {
  park = Park { id: 5, last_row: 1 }
  expect Mapper.with_effects(1, [noon], [park, park]) fails :duplicate_park(park: 5)
  expect Mapper.with_effects(
    1,
    [noon, Sun { ..noon, minutes: max_minutes }],
    [],
  ) fails :more_than_a_year

  var mapper = Mapper.with_effects(1, [noon], [park, Park { id: 6, last_row: 1 }])
  _ = mapper.push(site(0, 1500, 1))
  expect mapper.push(row_of([0, 0], [9, 9])) fails :wrong_width(expected: 1)
  expect mapper.push(cell_of(5, 0, 9000, 0)) fails :change_without_proposal(column: 0)
  expect mapper.push(cell_of(9, 0, 9000, 2)) fails :stray_park(column: 0, park: 9)
  expect mapper.push(lawn).passed.map(report => report.effects)
    == [[Effect { proposal: 1, share: 60, alone: 60, spared: 60 }], []]
  expect mapper.push(lawn) fails :stray_park(column: 0, park: 5)
  mapper.finish()
}

// Returns each share as its proposal, cell-minutes and percentage, with or without effects.
fn shares_at_noon(rows: [Row]) -> List<(u32, Int, Int)> {
  shares = reports(rows, [noon])[0].shares
  expect reports_with_effects(rows, [noon])[0].shares == shares
  shares.map(share => (share.proposal, share.lost, Int(share.percent)))
}

test "a percentage is of what the park loses, and not of what it had" {
  rows = [site(0, 5500, 1), site(0, 2500, 2)] + List.filled(5, lawn)
  (_, report) = column_at_noon(rows)
  expect (report.before, report.lost) == (300, 240)
  expect shares_at_noon(rows) == [(1, 240, 100)]
}

test "each share has its own percentage" {
  expect shares_at_noon([site(0, 3500, 1), lawn, lawn, lawn, site(0, 1500, 2), lawn])
    == [(1, 180, 75), (2, 60, 25)]
}

test "a percentage is rounded to a whole number" {
  expect shares_at_noon([site(0, 1500, 4), lawn, site(0, 2500, 9), lawn, lawn])
    == [(4, 60, 33), (9, 120, 67)]
}

test "a share of 0 percent is still listed" {
  rows = [site(0, 300_500, 1)] + List.filled(300, lawn) + [site(0, 1500, 2), lawn]
  expect shares_at_noon(rows) == [(1, 18_000, 100), (2, 60, 0)]
}

test "building over a cell counts toward a percentage" {
  expect shares_at_noon([site(0, 9000, 3), cell_of(5, 0, 1000, 7), lawn])
    == [(3, 60, 50), (7, 60, 50)]
}

test "sunlight that's gained plays no part in a percentage" {
  rows = [site(2500, 0, 3), lawn, lawn, site(0, 1500, 4), lawn]
  (_, report) = column_at_noon(rows)
  expect (report.gained, report.lost) == (120, 60)
  expect shares_at_noon(rows) == [(4, 60, 100)]
}

test "of equal shares, the lowest number gets the point that's left, wherever it stands" {
  expect shares_at_noon([site(0, 1500, 8), lawn, site(0, 1500, 2), lawn, site(0, 1500, 6), lawn])
    == [(2, 60, 34), (6, 60, 33), (8, 60, 33)]
}
