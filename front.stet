// The shadows of one sun, carried from each row to the next.

import ./course { Course }
import ./ray { Ray, Rays, open_sky }
import ./row { Light, ProposalId, Row }
import ./rule_proofs
import ./rules
import ./sun { Step, Sun, max_minutes }

// The rays over the latest row, which are all that later rows need to know about the earlier ones.
pub type Front {
  pub readonly course: Course,
  rays: Rays,
  // All the rows so far, which only proofs see.
  pub readonly rows: ProofOnly<List<Row>> = proof_only([]),
} where rays.width() == course.width
  claim @rows.size == 0 or @rows[@rows.size - 1].has_width(@course.width)
  claim every x in 0..@course.width { is_over(@rays.at(x), @rows, @course.sun, x) }

// Whether the ray is the one that passes over column `x` of the last row.
spec fn is_over(ray: Ray, rows: [Row], sun: Sun, x: Int) -> Bool {
  ray.before == rules.top(rows, :existing, sun, x)
    and ray.after == rules.top(rows, :proposed, sun, x)
    and ray.caster == rules.caster(rows, :proposed, sun, x)
}

// Whether this is the latest row.
pub spec fn Front.is_at(self, row: Row) -> Bool { @rows.size > 0 and @rows[@rows.size - 1] == row }

pub fn Front.new(sun: Sun, width: Size) -> Front {
  claim result.course.sun == sun and result.course.width == width and result.rows.size == 0

  Front { course: Course(sun, width), rays: Rays(width) }
}

// Carries the shadows onto the next row, which is row number `y`.
pub fn Front.advance(edit self, row: Row, y: Size) {
  require row.has_width(@course.width)
  proved require y == @rows.size
  claim @course == old @course and @rows == old @rows + [row]

  if @course.sun.is_sideways() {
    @carry_sideways(row)
  } else {
    @carry_forward(row, @course.sun.step(y))
  }
}

// Whether the sun reaches a cell of the latest row today. A ray that just grazes it counts.
pub inline fn Front.was_lit(self, row: Row, x: Size) -> Bool {
  require row.has_width(@course.width), x < @course.width
  proved require @is_at(row)
  claim result == rules.is_lit(@rows, :existing, @course.sun, x)

  proof rule_proofs.shade_is_below_the_top(@rows, :existing, @course.sun, x, row.existing[x])
  @rays.at(x).before == row.existing[x]
}

// Whether it reaches the cell's surface once the proposals are built. That doesn't make the cell
// lit if it's built over, since the surface is then a roof, and the park under it gets nothing.
pub inline fn Front.reaches_new_surface(self, row: Row, x: Size) -> Bool {
  require row.has_width(@course.width), x < @course.width
  proved require @is_at(row)
  claim result == not rules.is_blocked(@rows, :proposed, @course.sun, x, row.proposed[x])

  proof rule_proofs.shade_is_below_the_top(@rows, :proposed, @course.sun, x, row.proposed[x])
  @rays.at(x).after == row.proposed[x]
}

// Returns the proposal that takes this sun from a cell of the latest row, if the cell loses it.
pub fn Front.culprit(self, row: Row, x: Size) -> ProposalId? {
  require row.has_width(@course.width), x < @course.width
  proved require @is_at(row)
  claim (result is not none) == rules.is_lost(@rows, :proposed, @course.sun, x)
  claim if result is some(proposal) { proposal == rules.culprit(@rows, :proposed, @course.sun, x) }

  if not @was_lit(row, x) { return none }
  if row.is_built_over(x) { return row.proposals[x] }
  if @reaches_new_surface(row, x) { return none }

  // A shadow that passes under today's surface only matters because the cell itself is lowered.
  ray = @rays.at(x)
  if ray.after > row.existing[x] { ray.caster } else { row.proposals[x] }
}

// Whether there's a front for each sun, and all have been carried over these rows.
pub spec fn all_follow(fronts: [Front], suns: [Sun], rows: [Row], width: Int) -> Bool {
  fronts.size == suns.size and every i, front in fronts {
    front.course.sun == suns[i] and front.rows == rows and front.course.width == width
  }
}

// Carries every sun's shadows onto the next row, which is row number `y`.
pub fn advance_all(
  edit fronts: [Front],
  row: Row,
  y: Size,
  suns: ProofOnly<List<Sun>>,
  rows: ProofOnly<List<Row>>,
) {
  proved require row.has_width(row.existing.size), y == rows.size
  proved require all_follow(fronts, suns, rows, row.existing.size)
  claim all_follow(fronts, suns, rows + [row], row.existing.size)

  fronts.parallel_each((_, edit each) => each.advance(row, y))
}

// Adds up the light on the row that the fronts have just reached.
pub fn total_light(
  fronts: [Front],
  row: Row,
  suns: ProofOnly<List<Sun>>,
  rows: ProofOnly<List<Row>>,
) -> Light {
  proved require row.has_width(row.existing.size), rows.last() == row
  proved require all_follow(fronts, suns, rows, row.existing.size)
  proved require suns.sum(sun => sun.minutes) <= max_minutes
  claim rules.is_light_on(result, rows, suns, row.existing.size)

  var light = Light.dark(row.existing.size)
  for i, front in fronts {
    // No total is more than the minutes of the suns so far, so none wraps.
    invariant every x in 0..row.existing.size {
      max(max(light.before[x], light.after[x]), light.lost[x]) <= suns[..i].sum(sun => sun.minutes)
    }

    front.add_light(row, edit light)
  }

  // No sun reaches a cell that's built over. Testing for that under each sun would be slower.
  for x in 0..row.existing.size {
    if row.is_built_over(x) {
      light.after[x] = 0
      light.lost[x] = light.before[x]
    }
  }

  light
}

// Adds this sun's minutes to the totals of the latest row, as if no cell were built over.
simd fn Front.add_light(self, row: Row, edit light: Light) {
  require row.has_width(@course.width), light.has_width(@course.width)
  proved require @is_at(row)
  proved require every x in 0..@course.width {
    max(max(light.before[x], light.after[x]), light.lost[x]) + @course.sun.minutes <= max_minutes
  }

  claim light.has_width(@course.width)
  claim every x in 0..@course.width {
    light.before[x] == (old light).before[x] + rules.light_from(@rows, :existing, @course.sun, x)
      and if not rules.is_built_over(@rows, :proposed, x) {
        light.after[x] == (old light).after[x] + rules.light_from(@rows, :proposed, @course.sun, x)
          and light.lost[x]
            == (old light).lost[x] + rules.loss_from(@rows, :proposed, @course.sun, x)
      }
  }

  // These sums can't wrap, as a sweep has at most a year of minutes. A guard would slow the loop.
  minutes = @course.sun.minutes
  for x in 0..@course.width {
    (was_lit, is_reached) = (@was_lit(row, x), @reaches_new_surface(row, x))
    light.before[x] +%= if was_lit { minutes } else { 0 }
    light.after[x] +%= if is_reached { minutes } else { 0 }
    light.lost[x] +%= if was_lit and not is_reached { minutes } else { 0 }
  }
}

// Every ray enters the row by the same step, so the cells are independent of each other.
simd fn Front.carry_forward(edit self, row: Row, step: Step) {
  require row.has_width(@course.width)
  proved require not @course.sun.is_sideways()
  proved require @course.sun.has_step(@rows.size, step)
  claim @course == old @course and @rows == old @rows + [row]

  if step.is_diagonal { @rays.shift(@course.sun.columns > 0) }
  for x in 0..@course.width { @rays.set(x, @rays.at(x).onto(row, x, step.fall)) }
  @rows = proof_only(@rows + [row])
}

// Each ray comes from the neighboring column, in this row or the one before. It visits every column
// on its way, so it can't slip past a thin wall.
fn Front.carry_sideways(edit self, row: Row) {
  require row.has_width(@course.width), @course.sun.is_sideways()
  claim @course == old @course and @rows == old @rows + [row]

  spec rows = @rows + [row]

  // The rays over the neighboring column, in this row and in the one before.
  var beside = open_sky, diagonal = open_sky
  for n in 0..@course.width {
    invariant is_over(beside, rows, @course.sun, @course.source(n))
    invariant is_over(diagonal, @rows, @course.sun, @course.source(n))
    invariant every i in 0..@course.width {
      if @course.is_before(i, n) {
        is_over(@rays.at(i), rows, @course.sun, i)
      } else {
        is_over(@rays.at(i), @rows, @course.sun, i)
      }
    }

    x = if @course.sun.columns > 0 { n } else { @course.width - 1 - n }
    step = @course.sideways_steps[n]
    source = if step.is_diagonal { diagonal } else { beside }
    diagonal = @rays.at(x)
    beside = source.onto(row, x, step.fall)
    @rays.set(x, beside)
  }

  @rows = proof_only(rows)
}
