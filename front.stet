// The shadows of one sun, carried from each row to the next.

import ./ray { Ray, Rays, open_sky }
import ./row { Light, ProposalId, Row }
import ./sun { Step, Sun }

// The rays over the latest row, which are all that later rows need to know about the earlier ones.
pub type Front {
  pub readonly sun: Sun,
  pub readonly width: Size,
  rays: Rays,
  // A sideways sun's steps, from the sunward edge on. They're the same in every row.
  steps: List<Step>,
} where rays.width() == width and steps.size == if sun.is_sideways() { width } else { 0 }

pub fn Front.new(sun: Sun, width: Size) -> Front {
  steps = List.filled_by(if sun.is_sideways() { width } else { 0 }, n => sun.step(n))
  Front { sun, width, rays: Rays(width), steps }
}

// Carries the shadows onto the next row, which is row number `y`.
pub fn Front.advance(edit self, row: Row, y: Size) {
  require row.has_width(@width)

  if @sun.is_sideways() { @carry_sideways(row) } else { @carry_forward(row, @sun.step(y)) }
}

// Whether the sun reaches a cell of the latest row today. A ray that just grazes it counts.
pub inline fn Front.was_lit(self, row: Row, x: Size) -> Bool {
  require row.has_width(@width), x < @width

  @rays.at(x).before == row.existing[x]
}

// The same once the proposals are built.
pub inline fn Front.is_lit(self, row: Row, x: Size) -> Bool {
  require row.has_width(@width), x < @width

  @rays.at(x).after == row.proposed[x]
}

// Returns the proposal that takes this sun from a cell of the latest row, if the cell loses it.
pub fn Front.culprit(self, row: Row, x: Size) -> ProposalId? {
  require row.has_width(@width), x < @width

  if not @was_lit(row, x) or @is_lit(row, x) { return none }

  // A shadow that passes under today's surface only matters because the cell itself is lowered.
  ray = @rays.at(x)
  if ray.after > row.existing[x] { ray.caster } else { row.proposals[x] }
}

// Adds this sun's minutes to the totals of the latest row.
pub simd fn Front.add_light(self, row: Row, edit light: Light) {
  require row.has_width(@width), light.has_width(@width)

  // These sums can't wrap, as a sweep has at most a year of minutes. A guard would slow the loop.
  minutes = @sun.minutes
  for x in 0..@width {
    (was_lit, is_lit) = (@was_lit(row, x), @is_lit(row, x))
    light.before[x] +%= if was_lit { minutes } else { 0 }
    light.after[x] +%= if is_lit { minutes } else { 0 }
    light.lost[x] +%= if was_lit and not is_lit { minutes } else { 0 }
  }
}

// Every ray enters the row by the same step, so the cells are independent of each other.
simd fn Front.carry_forward(edit self, row: Row, step: Step) {
  require row.has_width(@width)

  if step.is_diagonal { @rays.shift(@sun.columns > 0) }
  for x in 0..@width { @rays.set(x, @rays.at(x).onto(row, x, step.fall)) }
}

// Each ray comes from the neighboring column, in this row or the one before. It visits every column
// on its way, so it can't slip past a thin wall.
fn Front.carry_sideways(edit self, row: Row) {
  require row.has_width(@width), @sun.is_sideways()

  var beside = open_sky, diagonal = open_sky
  for n in 0..@width {
    x = if @sun.columns > 0 { n } else { @width - 1 - n }
    step = @steps[n]
    source = if step.is_diagonal { diagonal } else { beside }
    diagonal = @rays.at(x)
    beside = source.onto(row, x, step.fall)
    @rays.set(x, beside)
  }
}
