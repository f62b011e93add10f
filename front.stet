// The shadows of one sun, carried from each row to the next.

import ./row { Light, Row }
import ./sun { Height, Step, Sun, max_height }

// What a ray brings from outside the map, which is too low to shade anything.
const no_shadow = -max_height

// A cell's *top* is the height above which there's sunlight. That's its own surface if it's lit,
// and otherwise the upper edge of the shadow that covers it. The tops of one row are all that later
// rows need to know about the earlier ones.
pub type Front {
  pub readonly sun: Sun,
  pub readonly width: Size,
  // The latest row's tops in the existing city, and in the proposed one.
  before: List<Height>,
  after: List<Height>,
  // A sideways sun's steps, from the sunward edge on. They're the same in every row.
  steps: List<Step>,
}
  where before.size == width
    and after.size == width
    and steps.size == if sun.is_sideways() { width } else { 0 }

pub fn Front.new(sun: Sun, width: Size) -> Front {
  Front {
    sun,
    width,
    before: List.filled(width, no_shadow),
    after: List.filled(width, no_shadow),
    steps: List.filled_by(if sun.is_sideways() { width } else { 0 }, n => sun.step(n)),
  }
}

// Carries the shadows onto the next row, which is row number `y`.
pub fn Front.advance(edit self, row: Row, y: Size) {
  require row.has_width(@width)

  is_rightward = @sun.columns > 0
  if @sun.is_sideways() {
    carry_sideways(edit @before, row.existing, @steps, is_rightward)
    carry_sideways(edit @after, row.proposed, @steps, is_rightward)
  } else {
    step = @sun.step(y)
    carry_forward(edit @before, row.existing, step, is_rightward)
    carry_forward(edit @after, row.proposed, step, is_rightward)
  }
}

// Whether the sun reaches a cell of the latest row today. A ray that just grazes it counts.
pub fn Front.was_lit(self, row: Row, x: Size) -> Bool { @before[x] == row.existing[x] }

// The same once the proposals are built.
pub fn Front.is_lit(self, row: Row, x: Size) -> Bool { @after[x] == row.proposed[x] }

// Adds this sun's minutes to the totals of the latest row.
pub simd fn Front.add_light(self, row: Row, edit light: Light) {
  require row.has_width(@width), light.has_width(@width)

  minutes = @sun.minutes
  for x in 0..@width {
    (was_lit, is_lit) = (@was_lit(row, x), @is_lit(row, x))
    light.before[x] += if was_lit { minutes } else { 0 }
    light.after[x] += if is_lit { minutes } else { 0 }
    light.lost[x] += if was_lit and not is_lit { minutes } else { 0 }
  }
}

// Every ray enters the row by the same step, so the cells are independent of each other.
simd fn carry_forward(edit tops: [Height], heights: [Height], step: Step, is_rightward: Bool) {
  require heights.size == tops.size

  if step.is_diagonal { shift(edit tops, is_rightward, no_shadow) }
  for x in 0..tops.size { tops[x] = max(tops[x] - step.fall, heights[x]) }
}

// Moves each item over by one, and puts `filler` in the gap.
fn shift<T: Plain>(edit items: [T], is_rightward: Bool, filler: T) {
  if items.is_empty() { return }

  if is_rightward {
    for x in reverse 1..items.size { items[x] = items[x - 1] }
    items[0] = filler
  } else {
    for x in 1..items.size { items[x - 1] = items[x] }
    items[items.size - 1] = filler
  }
}

// Each ray comes from the neighboring column, in this row or the one before. It visits every column
// on its way, so it can't slip past a thin wall.
fn carry_sideways(edit tops: [Height], heights: [Height], steps: [Step], is_rightward: Bool) {
  require heights.size == tops.size, steps.size == tops.size

  var beside: Height = no_shadow, diagonal: Height = no_shadow
  for n, step in steps {
    x = if is_rightward { n } else { tops.size - 1 - n }
    source = if step.is_diagonal { diagonal } else { beside }
    diagonal = tops[x]
    beside = max(source - step.fall, heights[x])
    tops[x] = beside
  }
}
