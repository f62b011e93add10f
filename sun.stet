// A sun position, and the path that its rays take over the grid.
//
// A ray moves one cell at a time along the axis that it follows more closely. Its position on the
// other axis is rounded to a cell, and its height to a millimeter. What's rounded is always the
// whole distance so far, so the error doesn't grow with the length of a shadow.

// The range leaves room to subtract any fall from any height in 32 bits.
pub const max_height = 500_000_000

// A fall of this much takes any shadow down to any surface, so a steeper one would change nothing.
pub const max_fall = 2 * max_height

// The sun repeats itself after a year, so no study needs more minutes than a leap year has.
pub const max_minutes = 527_040

// Millimeters above any level that the whole map shares.
pub type Height = i32 where -max_height <= it <= max_height

pub type Fall = i32 where 0 <= it <= max_fall
pub type Minutes = u32 where it <= max_minutes
pub type Columns = Int where -1_000_000 <= it <= 1_000_000
pub type Rows = Int where 0 <= it <= 1_000_000
pub type Millimeters = Int where 1 <= it <= 1_000_000_000_000

// A sun position, given as the direction in which its light travels. Only the ratios of `columns`,
// `rows` and `drop` matter, so scale them up until rounding does no harm.
pub data Sun {
  // How many cells the light moves toward higher columns. It's negative toward lower ones.
  columns: Columns,
  // How many cells it moves toward later rows meanwhile.
  rows: Rows,
  // How many millimeters it descends meanwhile.
  drop: Millimeters,
  // How long the sun counts as being here.
  minutes: Minutes,
}

// One move of a ray along its main axis.
pub data Step {
  // Whether it also moves one cell along the other axis.
  is_diagonal: Bool,
  fall: Fall,
}

// Whether the main axis is the one along a row, so that a ray may cross many cells of each.
pub fn Sun.is_sideways(self) -> Bool { @columns.abs() > @rows }

// Returns the step by which a ray enters row number `n`. If the sun is sideways, `n` instead counts
// the columns from the sunward edge.
pub fn Sun.step(self, n: Size) -> Step {
  claim @has_step(n, result)

  length = max(@columns.abs(), @rows)
  if length == 0 { return Step { is_diagonal: false, fall: max_fall } }  // It's straight overhead.

  phase = n % length

  // The steps repeat after `length` of them, which keeps the products small.
  proof portions_repeat(min(@columns.abs(), @rows), n, length)
  proof portions_repeat(@drop, n, length)
  Step {
    is_diagonal: portion(min(@columns.abs(), @rows), phase, length) > 0,
    fall: i32(min(portion(@drop, phase, length), max_fall)),
  }
}

// Spreads `amount` evenly over `length` steps, and returns the part for step number `phase`.
fn portion(amount: Int, phase: Int, length: Int) -> Int {
  require 0 <= amount <= 1_000_000_000_000, 0 <= phase < length <= 1_000_000
  claim result >= 0 and result == exact_portion(amount, phase, length)

  (amount * (phase + 1) + length / 2) / length - (amount * phase + length / 2) / length
}

// How far a straight line has gone after `n` steps, to the nearest whole number, if it goes
// `amount` in every `length` steps.
spec fn distance(amount: Int, n: Int, length: Int) -> Int {
  require length > 0

  (amount * n + length / 2).floor_div(length)
}

spec fn exact_portion(amount: Int, n: Int, length: Int) -> Int {
  require length > 0
  claim if amount >= 0 { result >= 0 }

  distance(amount, n + 1, length) - distance(amount, n, length)
}

pub spec fn Sun.is_diagonal_at(self, n: Int) -> Bool {
  length = max(@columns.abs(), @rows)
  length > 0 and exact_portion(min(@columns.abs(), @rows), n, length) > 0
}

pub spec fn Sun.fall_at(self, n: Int) -> Int {
  claim 0 <= result <= max_fall

  length = max(@columns.abs(), @rows)
  if length == 0 { max_fall } else { min(exact_portion(@drop, n, length), max_fall) }
}

// Whether this is step number `n` of the sun's rays.
pub spec fn Sun.has_step(self, n: Int, step: Step) -> Bool {
  step.is_diagonal == @is_diagonal_at(n) and step.fall == @fall_at(n)
}

// How many of the `count` steps that end with number `n` are diagonal.
pub spec fn Sun.diagonals(self, n: Int, count: Int) -> Int {
  decreases max(count, 0)
  claim 0 <= result <= max(count, 0)

  if count <= 0 { 0 } else { Int(@is_diagonal_at(n)) + @diagonals(n - 1, count - 1) }
}

// How far a ray falls in those steps.
pub spec fn Sun.descent(self, n: Int, count: Int) -> Int {
  decreases max(count, 0)
  claim result >= 0

  if count <= 0 { 0 } else { @fall_at(n) + @descent(n - 1, count - 1) }
}

// Whether a whole number is less than 1 away from the exact fraction `numerator / denominator`.
pub spec fn is_near(number: Int, numerator: Int, denominator: Int) -> Bool {
  -denominator < number * denominator - numerator < denominator
}

// However many steps a ray takes, and wherever it starts, it's less than a cell off its true
// course.
pub proof fn a_ray_keeps_its_course(sun: Sun, n: Int, count: Int) {
  spec length = max(sun.columns.abs(), sun.rows)
  spec amount = min(sun.columns.abs(), sun.rows)

  require length > 0, count >= 0

  claim is_near(sun.diagonals(n, count), count * amount, length)

  diagonals_add_up(sun, n, count)

  // Only the two ends are rounded, each by at most a half.
  distances_are_near(amount, n + 1, count, length)
}

// It's also less than a millimeter off its true height, unless each step already falls past every
// height that a map can have.
pub proof fn a_ray_keeps_its_slope(sun: Sun, n: Int, count: Int) {
  spec length = max(sun.columns.abs(), sun.rows)

  require count >= 0

  claim if sun.drop < max_fall * length {
    is_near(sun.descent(n, count), count * sun.drop, length)
  } else {
    sun.descent(n, count) == count * max_fall
  }

  falls_add_up(sun, n, count)
}

proof fn diagonals_add_up(sun: Sun, n: Int, count: Int) {
  spec length = max(sun.columns.abs(), sun.rows)
  spec amount = min(sun.columns.abs(), sun.rows)

  require length > 0, count >= 0
  decreases count

  claim sun.diagonals(n, count)
    == distance(amount, n + 1, length) - distance(amount, n + 1 - count, length)

  if count > 0 { diagonals_add_up(sun, n - 1, count - 1) }
}

proof fn falls_add_up(sun: Sun, n: Int, count: Int) {
  spec length = max(sun.columns.abs(), sun.rows)

  require count >= 0
  decreases count

  claim sun.descent(n, count)
    == if sun.drop < max_fall * length {
      distance(sun.drop, n + 1, length) - distance(sun.drop, n + 1 - count, length)
    } else {
      count * max_fall
    }

  if count > 0 {
    if length > 0 { distances_are_near(sun.drop, n + 1, 1, length) }
    falls_add_up(sun, n - 1, count - 1)
  }
}

proof fn distances_are_near(amount: Int, n: Int, count: Int, length: Int) {
  require length > 0
  claim is_near(
    distance(amount, n, length) - distance(amount, n - count, length),
    count * amount,
    length,
  )
}

proof fn portions_repeat(amount: Int, n: Int, length: Int) {
  require amount >= 0, n >= 0, length > 0
  claim exact_portion(amount, n % length, length) == exact_portion(amount, n, length)

  laps_add_up(amount, n / length, n % length, length)
  laps_add_up(amount, n / length, n % length + 1, length)
}

proof fn laps_add_up(amount: Int, laps: Int, n: Int, length: Int) {
  require length > 0
  claim distance(amount, laps * length + n, length) == laps * amount + distance(amount, n, length)
}
