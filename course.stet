// The steps that one sun's rays take over a map, for whichever kind of front carries them.

import ./sun { Step, Sun }

pub type Course {
  pub readonly sun: Sun,
  pub readonly width: Size,
  // A sideways sun's steps, from the sunward edge on. They're the same in every row, so they're
  // only worked out once.
  pub readonly sideways_steps: List<Step>,
} where sideways_steps.size == if sun.is_sideways() { width } else { 0 }
  claim every n, step in @sideways_steps { @sun.has_step(n, step) }

pub fn Course.new(sun: Sun, width: Size) -> Course {
  claim result.sun == sun and result.width == width

  count = if sun.is_sideways() { width } else { 0 }
  Course { sun, width, sideways_steps: List.filled_by(count, n => sun.step(n)) }
}

// The column that a sideways ray leaves by step number `n`. For the first, it's outside the map.
pub spec fn Course.source(self, n: Int) -> Int {
  if @sun.columns > 0 { n - 1 } else { @width - n }
}

// Whether it enters column `x` before that step.
pub spec fn Course.is_before(self, x: Int, n: Int) -> Bool {
  if @sun.columns > 0 { x < n } else { x >= @width - n }
}
