// The shadows of one sun, carried from each row to the next.

import ./row { Light, ProposalId, Row, no_proposal }
import ./sun { Fall, Height, Step, Sun, max_height }

// What a ray carries over a cell. The cell's *top* is the height above which there's sunlight.
// That's its own surface if it's lit, and otherwise the upper edge of the shadow that covers it.
data Ray {
  // The top in the existing city, and in the proposed one.
  before: Height,
  after: Height,
  // The proposal of the cell that the second top comes from.
  caster: ProposalId,
}

// What a ray brings from outside the map, which is too low to shade anything.
const open_sky = Ray { before: -max_height, after: -max_height, caster: no_proposal }

// Moves the ray onto column `x` of a row. Only the highest shadow goes on, since it covers the
// others from here on. That's why an overlap counts once.
inline fn Ray.onto(self, row: Row, x: Size, fall: Fall) -> Ray {
  (proposed, proposal) = (row.proposed[x], row.proposals[x])
  Ray {
    before: max(@before - fall, row.existing[x]),
    after: max(@after - fall, proposed),
    caster: if @after - fall > proposed { @caster } else { proposal },
  }
}

// The rays over the latest row, which are all that later rows need to know about the earlier ones.
pub type Front {
  pub readonly sun: Sun,
  pub readonly width: Size,
  // Each of a Ray's fields has its own list, so that loops over them can be vectorized.
  before: List<Height>,
  after: List<Height>,
  casters: List<ProposalId>,
  // A sideways sun's steps, from the sunward edge on. They're the same in every row.
  steps: List<Step>,
}
  where before.size == width
    and after.size == width
    and casters.size == width
    and steps.size == if sun.is_sideways() { width } else { 0 }

pub fn Front.new(sun: Sun, width: Size) -> Front {
  Front {
    sun,
    width,
    before: List.filled(width, open_sky.before),
    after: List.filled(width, open_sky.after),
    casters: List.filled(width, open_sky.caster),
    steps: List.filled_by(if sun.is_sideways() { width } else { 0 }, n => sun.step(n)),
  }
}

// Carries the shadows onto the next row, which is row number `y`.
pub fn Front.advance(edit self, row: Row, y: Size) {
  require row.has_width(@width)

  if @sun.is_sideways() { @carry_sideways(row) } else { @carry_forward(row, @sun.step(y)) }
}

// Whether the sun reaches a cell of the latest row today. A ray that just grazes it counts.
pub fn Front.was_lit(self, row: Row, x: Size) -> Bool { @before[x] == row.existing[x] }

// The same once the proposals are built.
pub fn Front.is_lit(self, row: Row, x: Size) -> Bool { @after[x] == row.proposed[x] }

// Returns the proposal that takes this sun from a cell of the latest row, if the cell loses it.
pub fn Front.culprit(self, row: Row, x: Size) -> ProposalId? {
  if not @was_lit(row, x) or @is_lit(row, x) { return none }

  // A shadow that passes under today's surface only matters because the cell itself is lowered.
  if @after[x] > row.existing[x] { @casters[x] } else { row.proposals[x] }
}

// Adds this sun's minutes to the totals of the latest row.
pub simd fn Front.add_light(self, row: Row, edit light: Light) {
  require row.has_width(@width), light.has_width(@width)

  // These sums can't wrap, as a sweep has at most a year of minutes. A guard would slow the loop.
  minutes = @sun.minutes
  for x in 0..@width {
    (was_lit, is_lit) = (@was_lit(row, x), @is_lit(row, x))
    light.before[x] +%= if was_lit { minutes } else { 0 }
    light.after[x] +%= if is_lit { minutes } else { 0 }
    light.lost[x] +%= if was_lit and not is_lit { minutes } else { 0 }
  }
}

// Every ray enters the row by the same step, so the cells are independent of each other.
simd fn Front.carry_forward(edit self, row: Row, step: Step) {
  require row.has_width(@width)

  if step.is_diagonal {
    is_rightward = @sun.columns > 0
    shift(edit @before, is_rightward, open_sky.before)
    shift(edit @after, is_rightward, open_sky.after)
    shift(edit @casters, is_rightward, open_sky.caster)
  }

  for x in 0..@width { @set_ray(x, @ray(x).onto(row, x, step.fall)) }
}

// Each ray comes from the neighboring column, in this row or the one before. It visits every column
// on its way, so it can't slip past a thin wall.
fn Front.carry_sideways(edit self, row: Row) {
  require row.has_width(@width), @sun.is_sideways()

  var beside = open_sky, diagonal = open_sky
  for n in 0..@width {
    x = if @sun.columns > 0 { n } else { @width - 1 - n }
    step = @steps[n]
    source = if step.is_diagonal { diagonal } else { beside }
    diagonal = @ray(x)
    beside = source.onto(row, x, step.fall)
    @set_ray(x, beside)
  }
}

inline fn Front.ray(self, x: Size) -> Ray {
  Ray { before: @before[x], after: @after[x], caster: @casters[x] }
}

inline fn Front.set_ray(edit self, x: Size, ray: Ray) {
  @before[x] = ray.before
  @after[x] = ray.after
  @casters[x] = ray.caster
}

// Moves each item over by one, and puts `filler` in the gap.
fn shift<T: Plain>(edit items: [T], is_rightward: Bool, filler: T) {
  if items.is_empty() { return }

  if is_rightward {
    for x in reverse 1..items.size { items[x] = items[x - 1] }
    items[0] = filler
  } else {
    for x in 1..items.size { items[x - 1] = items[x] }
    items[items.size - 1] = filler
  }
}
