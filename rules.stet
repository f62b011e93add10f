// The terms that the claims use, which a reader has to trust. They look back from a cell toward the
// sun, and know nothing of fronts. Each takes all the rows so far, and is about the last one.
//
// A function that takes a city answers as if that city were the one proposed. Minutes are named by
// how much they cover: `loss_from` is one sun's on a cell, `cell_loss` is all the suns' on a cell,
// and `row_total` and `park_total` add up a park's cells.
//
// The other definitions are a ray's steps in sun.stet, what makes a report right in account.stet,
// and the rounding of percentages in percent.stet.

import ./row { Light, ParkId, ProposalId, Row, no_park, no_proposal }
import ./sun { Sun, max_height }

// ---- The map

// In the last two, some proposals are left out, which keeps their cells at their existing heights.
pub type City = existing | proposed | only(ProposalId) | without(ProposalId)

pub spec fn City.builds(self, proposal: Int) -> Bool {
  match self {
    :existing => false
    :proposed => true
    :only(built) => proposal == built
    :without(refused) => proposal != refused
  }
}

// Whether each of the row's lists has this width, and each change of height has a proposal.
pub spec fn is_well_formed(row: Row, width: Int) -> Bool {
  row.existing.size == width
    and row.proposed.size == width
    and row.proposals.size == width
    and row.parks.size == width
    and every x in 0..width { row.proposed[x] == row.existing[x] or row.proposals[x] != 0 }
}

pub spec fn is_map(rows: [Row], width: Int) -> Bool {
  every row in rows { is_well_formed(row, width) }
}

pub spec fn is_on_map(rows: [Row], x: Int) -> Bool {
  rows.size > 0 and 0 <= x < rows[rows.size - 1].existing.size
}

pub spec fn height(rows: [Row], city: City, x: Int) -> Int {
  claim -max_height <= result <= max_height

  row = rows.last() else return 0
  if city.builds(proposal_at(rows, x)) {
    row.proposed.get(x) else 0
  } else {
    row.existing.get(x) else 0
  }
}

pub spec fn proposal_at(rows: [Row], x: Int) -> Int {
  row = rows.last() else return 0
  row.proposals.get(x) else 0
}

// Whether the cell is in a park, and is higher in this city than it is today.
pub spec fn is_built_over(rows: [Row], city: City, x: Int) -> Bool {
  row = rows.last() else return false
  is_on_map(rows, x)
    and (row.parks.get(x) else no_park) != no_park
    and height(rows, city, x) > height(rows, :existing, x)
}

// Whether the second map has the first one's shape, and is nowhere lower.
pub spec fn is_raised(low: [Row], low_city: City, high: [Row], high_city: City) -> Bool {
  decreases low.size
  claim if result { low.size == high.size }

  if low.size == 0 or high.size == 0 { return low.size == high.size }
  width = low[low.size - 1].existing.size
  high[high.size - 1].existing.size == width
    and (every x in 0..width { height(low, low_city, x) <= height(high, high_city, x) })
    and is_raised(low[..low.size - 1], low_city, high[..high.size - 1], high_city)
}

// ---- Whether a sun reaches a cell

// The number of the step by which a ray enters the cell.
pub spec fn step_into(rows: [Row], sun: Sun, x: Int) -> Int {
  row = rows.last() else return 0
  if not sun.is_sideways() {
    rows.size - 1
  } else if sun.columns > 0 {
    x
  } else {
    row.existing.size - 1 - x
  }
}

// The next cell toward the sun is in column `sunward_column` of the last of `sunward_rows`.
pub spec fn sunward_rows(rows: [Row], sun: Sun, x: Int) -> [Row] {
  is_same_row = sun.is_sideways() and not sun.is_diagonal_at(step_into(rows, sun, x))
  if is_same_row or rows.size == 0 { rows } else { rows[..rows.size - 1] }
}

pub spec fn sunward_column(rows: [Row], sun: Sun, x: Int) -> Int {
  is_same_column = not sun.is_sideways() and not sun.is_diagonal_at(step_into(rows, sun, x))
  if is_same_column { x } else if sun.columns > 0 { x - 1 } else { x + 1 }
}

// How much higher the ray is over that next cell.
pub spec fn rise(rows: [Row], sun: Sun, x: Int) -> Int { sun.fall_at(step_into(rows, sun, x)) }

// Whether anything stands between the sun and the point at height `level` over a cell.
pub spec fn is_blocked(rows: [Row], city: City, sun: Sun, x: Int, level: Int) -> Bool {
  decreases (rows.size, max(step_into(rows, sun, x) + 1, 0))

  if not is_on_map(rows, x) { return false }
  if height(rows, city, x) > level { return true }
  is_blocked(
    sunward_rows(rows, sun, x),
    city,
    sun,
    sunward_column(rows, sun, x),
    level + rise(rows, sun, x),
  )
}

pub spec fn is_lit(rows: [Row], city: City, sun: Sun, x: Int) -> Bool {
  not is_built_over(rows, city, x) and not is_blocked(rows, city, sun, x, height(rows, city, x))
}

pub spec fn is_lost(rows: [Row], city: City, sun: Sun, x: Int) -> Bool {
  is_lit(rows, :existing, sun, x) and not is_lit(rows, city, sun, x)
}

// ---- Who takes a sun from a cell

// Whether a cell that the proposal raises stands between the sun and the point at height `level`.
pub spec fn is_blocked_by(rows: [Row], proposal: Int, sun: Sun, x: Int, level: Int) -> Bool {
  decreases (rows.size, max(step_into(rows, sun, x) + 1, 0))

  if not is_on_map(rows, x) { return false }
  if proposal_at(rows, x) == proposal
      and height(rows, :existing, x) <= level < height(rows, :proposed, x) {
    return true
  }

  is_blocked_by(
    sunward_rows(rows, sun, x),
    proposal,
    sun,
    sunward_column(rows, sun, x),
    level + rise(rows, sun, x),
  )
}

// Whether the proposal builds into the ray that lights the cell today, or lowers the cell itself.
pub spec fn has_a_part(rows: [Row], proposal: Int, sun: Sun, x: Int) -> Bool {
  is_blocked_by(rows, proposal, sun, x, height(rows, :existing, x))
    or (proposal == proposal_at(rows, x)
      and height(rows, :proposed, x) < height(rows, :existing, x))
}

// The height above which a cell has sunlight.
pub spec fn top(rows: [Row], city: City, sun: Sun, x: Int) -> Int {
  decreases (rows.size, max(step_into(rows, sun, x) + 1, 0))

  if not is_on_map(rows, x) { return -max_height }
  source = top(sunward_rows(rows, sun, x), city, sun, sunward_column(rows, sun, x))
  max(source - rise(rows, sun, x), height(rows, city, x))
}

// The proposal of the cell that the top comes from, or of the nearest one in a tie.
pub spec fn caster(rows: [Row], city: City, sun: Sun, x: Int) -> Int {
  decreases (rows.size, max(step_into(rows, sun, x) + 1, 0))

  if not is_on_map(rows, x) { return no_proposal }
  if top(rows, city, sun, x) == height(rows, city, x) { return proposal_at(rows, x) }

  caster(sunward_rows(rows, sun, x), city, sun, sunward_column(rows, sun, x))
}

// The proposal that's charged if a cell loses a sun.
pub spec fn culprit(rows: [Row], city: City, sun: Sun, x: Int) -> Int {
  if is_built_over(rows, city, x) { return proposal_at(rows, x) }

  if top(rows, city, sun, x) > height(rows, :existing, x) {
    caster(rows, city, sun, x)
  } else {
    proposal_at(rows, x)
  }
}

// ---- Minutes

pub spec fn light_from(rows: [Row], city: City, sun: Sun, x: Int) -> Int {
  if is_lit(rows, city, sun, x) { sun.minutes } else { 0 }
}

pub spec fn loss_from(rows: [Row], city: City, sun: Sun, x: Int) -> Int {
  if is_lost(rows, city, sun, x) { sun.minutes } else { 0 }
}

pub spec fn gain_from(rows: [Row], city: City, sun: Sun, x: Int) -> Int {
  if is_lit(rows, :existing, sun, x) { 0 } else { light_from(rows, city, sun, x) }
}

pub spec fn charge_from(rows: [Row], city: City, proposal: Int, sun: Sun, x: Int) -> Int {
  if culprit(rows, city, sun, x) == proposal { loss_from(rows, city, sun, x) } else { 0 }
}

pub spec fn cell_light(rows: [Row], city: City, suns: [Sun], x: Int) -> Int {
  suns.sum(sun => light_from(rows, city, sun, x))
}

pub spec fn cell_loss(rows: [Row], city: City, suns: [Sun], x: Int) -> Int {
  suns.sum(sun => loss_from(rows, city, sun, x))
}

pub spec fn cell_gain(rows: [Row], city: City, suns: [Sun], x: Int) -> Int {
  suns.sum(sun => gain_from(rows, city, sun, x))
}

pub spec fn is_light_on(light: Light, rows: [Row], suns: [Sun], width: Int) -> Bool {
  light.before.size == width
    and light.after.size == width
    and light.lost.size == width
    and every x in 0..width {
      light.before[x] == cell_light(rows, :existing, suns, x)
        and light.after[x] == cell_light(rows, :proposed, suns, x)
        and light.lost[x] == cell_loss(rows, :proposed, suns, x)
    }
}

// Something that's added up over a park.
pub type Measure = cells | changed_cells | before | after | lost | gained | charged_to(ProposalId)

pub spec fn cell_total(rows: [Row], city: City, suns: [Sun], measure: Measure, x: Int) -> Int {
  match measure {
    :cells => 1
    :changed_cells => Int(height(rows, city, x) != height(rows, :existing, x))
    :before => cell_light(rows, :existing, suns, x)
    :after => cell_light(rows, city, suns, x)
    :lost => cell_loss(rows, city, suns, x)
    :gained => cell_gain(rows, city, suns, x)
    :charged_to(proposal) => suns.sum(sun => charge_from(rows, city, proposal, sun, x))
  }
}

// The total of a park's cells in the last row, up to but not including column `end`.
pub spec fn row_total(
  rows: [Row],
  city: City,
  suns: [Sun],
  park: ParkId,
  measure: Measure,
  end: Int,
) -> Int {
  decreases max(end, 0)

  row = rows.last() else return 0
  if end <= 0 { return 0 }
  cell = if row.parks.get(end - 1) == park {
    cell_total(rows, city, suns, measure, end - 1)
  } else {
    0
  }

  row_total(rows, city, suns, park, measure, end - 1) + cell
}

pub spec fn park_total(
  rows: [Row],
  city: City,
  suns: [Sun],
  park: ParkId,
  measure: Measure,
) -> Int {
  row = rows.last() else return 0
  park_total(rows[..rows.size - 1], city, suns, park, measure)
    + row_total(rows, city, suns, park, measure, row.parks.size)
}
