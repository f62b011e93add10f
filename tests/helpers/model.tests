// A slow, plain model. It holds the whole map, and looks from each cell toward each sun.

import /account { Effect, Report, Share }
import /row { Light, ParkId, ProposalId, Row }
import /sun { Sun }

// A cell on the line toward the sun, and how far the ray descends from there.
data Sighted { x: Int, y: Int, descent: Int }

fn nearest(numerator: Int, denominator: Int) -> Int {
  (2 * numerator + denominator).floor_div(2 * denominator)
}

// Returns the cells between a cell and the sun, nearest first.
fn line_of_sight(sun: Sun, width: Int, x: Int, y: Int) -> List<Sighted> {
  (across, side) = (sun.columns.abs(), sun.columns.sign())
  length = max(across, sun.rows)
  if length == 0 { return [] }

  // A ray's position counts from just outside the map.
  here = 1 + if across <= sun.rows { y } else if side > 0 { x } else { width - 1 - x }
  var cells = List<Sighted>()
  for there in reverse 1..here {
    moved = [across, sun.rows, sun.drop].map(amount => {
      nearest(amount * here, length) - nearest(amount * there, length)
    })

    cell = Sighted { x: x - side * moved[0], y: y - moved[1], descent: moved[2] }
    if not (0 <= cell.x < width and cell.y >= 0) { break }
    cells.push(cell)
  }

  cells
}

fn was_lit(rows: [Row], sun: Sun, x: Int, y: Int) -> Bool {
  line_of_sight(sun, rows[y].existing.size, x, y).all(cell => {
    rows[cell.y].existing[cell.x] - cell.descent <= rows[y].existing[x]
  })
}

fn is_built_over(row: Row, x: Int) -> Bool {
  row.parks[x] != 0 and row.proposed[x] > row.existing[x]
}

fn is_lit(rows: [Row], sun: Sun, x: Int, y: Int) -> Bool {
  if is_built_over(rows[y], x) { return false }

  line_of_sight(sun, rows[y].proposed.size, x, y).all(cell => {
    rows[cell.y].proposed[cell.x] - cell.descent <= rows[y].proposed[x]
  })
}

// Returns a cell's minutes before and after, and those that it loses.
pub fn light_at(rows: [Row], suns: [Sun], x: Int, y: Int) -> (u32, u32, u32) {
  (
    minutes(suns.filter(sun => was_lit(rows, sun, x, y))),
    minutes(suns.filter(sun => is_lit(rows, sun, x, y))),
    minutes(suns.filter(sun => was_lit(rows, sun, x, y) and not is_lit(rows, sun, x, y))),
  )
}

pub fn light_on(rows: [Row], suns: [Sun], y: Int) -> Light {
  cells = List.filled_by(rows[y].existing.size, x => light_at(rows, suns, x, y))
  Light {
    before: cells.map(cell => cell.0),
    after: cells.map(cell => cell.1),
    lost: cells.map(cell => cell.2),
  }
}

fn minutes(suns: [Sun]) -> u32 { u32(suns.sum(sun => Int(sun.minutes))) }

// Of the cells that would block the sun from today's surface, finds the one whose shadow is
// highest, and then nearest. If there's none, the cell only loses the sun because it's lowered.
// A cell that's built over answers for itself.
fn culprit(rows: [Row], sun: Sun, x: Int, y: Int) -> ProposalId {
  if is_built_over(rows[y], x) { return rows[y].proposals[x] }

  var highest = Int(rows[y].existing[x]), proposal = rows[y].proposals[x]
  for cell in line_of_sight(sun, rows[y].existing.size, x, y) {
    shadow = rows[cell.y].proposed[cell.x] - cell.descent
    if shadow > highest {
      (highest, proposal) = (shadow, rows[cell.y].proposals[cell.x])
    }
  }

  proposal
}

// Rounds each share down. Then those that were cut the most, or the earlier in a tie, are rounded
// up instead, as many as it takes to make 100.
pub fn percents_of(losses: [Int]) -> List<Int> {
  total = losses.sum(lost => i128(lost))
  floors = losses.map(lost => Int(100 * i128(lost) / total))
  cuts = List.filled_by(losses.size, i => 100 * i128(losses[i]) - floors[i] * total)
  List.filled_by(losses.size, i => {
    ahead = cuts.count(cut => cut > cuts[i]) + cuts[..i].count(cut => cut == cuts[i])
    floors[i] + Int(floors.sum() + ahead < 100)
  })
}

data Charge { proposal: ProposalId, lost: Int }

pub fn report_on(rows: [Row], suns: [Sun], park: ParkId) -> Report {
  var report = Report {
    park,
    cells: 0,
    changed_cells: 0,
    before: 0,
    after: 0,
    lost: 0,
    gained: 0,
    shares: [],
  }

  var charges = List<Charge>()
  for y, row in rows {
    for x in 0..row.parks.size {
      if row.parks[x] != park { continue }

      report.cells += 1
      if row.existing[x] != row.proposed[x] { report.changed_cells += 1 }
      for sun in suns {
        (before, after) = (was_lit(rows, sun, x, y), is_lit(rows, sun, x, y))
        if before { report.before += sun.minutes }
        if after { report.after += sun.minutes }
        if after and not before { report.gained += sun.minutes }
        if before and not after {
          report.lost += sun.minutes
          charges.push(Charge { proposal: culprit(rows, sun, x, y), lost: sun.minutes })
        }
      }
    }
  }

  for proposal in Set.of(charges.map(charge => charge.proposal)).keys().sorted() {
    lost = charges.filter(charge => charge.proposal == proposal).sum(charge => charge.lost)
    if lost > 0 { report.shares.push(Share { proposal, lost, percent: 0 }) }
  }

  for i, percent in percents_of(report.shares.map(share => share.lost)) {
    report.shares[i].percent = percent
  }

  report
}

// Keeps the cells of some proposals at their existing heights.
pub fn leave_out(rows: [Row], is_left_out: fn(ProposalId) -> Bool) -> List<Row> {
  var revised = copy rows
  for edit row in revised {
    for x, proposal in row.proposals {
      if is_left_out(proposal) { row.proposed[x] = row.existing[x] }
    }
  }

  revised
}

// Returns the map's reports with their effects, which take two more runs for each proposal. `run`
// returns a map's reports without effects, in any fixed order.
pub fn reports_from_separate_runs(rows: [Row], run: fn([Row]) -> List<Report>) -> List<Report> {
  var reports = run(rows)
  for proposal in Set.of(rows.flat_map(row => row.proposals)).keys().sorted() {
    alone = run(leave_out(rows, other => other != proposal))
    without = run(leave_out(rows, other => other == proposal))
    for i, edit report in reports {
      share = report.shares.first_where(share => share.proposal == proposal)?.lost else 0
      spared = report.lost - without[i].lost
      if (share, alone[i].lost, spared) != (0, 0, 0) {
        report.effects.push(Effect { proposal, share, alone: alone[i].lost, spared })
      }
    }
  }

  reports
}
