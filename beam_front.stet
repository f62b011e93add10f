// The beams of one sun, carried from each row to the next along the same paths as a Front's rays.

import ./beam { Beam }
import ./course { Course }
import ./row { Row }
import ./rules
import ./sun { Step, Sun }

pub type BeamFront {
  pub readonly course: Course,
  // The beam over each column of the latest row.
  pub readonly beams: List<Beam>,
  // All the rows so far, which only proofs see.
  pub readonly rows: ProofOnly<List<Row>> = proof_only([]),
} where beams.size == course.width
  claim @rows.size == 0 or @rows[@rows.size - 1].has_width(@beams.size)
  claim every x, beam in @beams { beam.is_over(@rows, @course.sun, x) }

pub fn BeamFront.new(sun: Sun, width: Size) -> BeamFront {
  claim result.course.sun == sun and result.beams.size == width and result.rows.size == 0

  BeamFront { course: Course(sun, width), beams: List.filled(width, Beam {}) }
}

// Carries the beams onto the next row, which is row number `y`.
pub fn BeamFront.advance(edit self, row: Row, y: Size) {
  proved require row.has_width(@beams.size), y == @rows.size
  claim @course == old @course and @rows == old @rows + [row]

  if @course.sun.is_sideways() {
    @carry_sideways(row)
  } else {
    @carry_forward(row, @course.sun.step(y))
  }
}

// Whether there's a front for each sun, and all have been carried over these rows.
pub spec fn all_follow(fronts: [BeamFront], suns: [Sun], rows: [Row], width: Int) -> Bool {
  fronts.size == suns.size and every i, front in fronts {
    front.course.sun == suns[i] and front.rows == rows and front.beams.size == width
  }
}

// Carries every sun's beams onto the next row, which is row number `y`.
pub fn advance_all(
  edit fronts: [BeamFront],
  row: Row,
  y: Size,
  suns: ProofOnly<List<Sun>>,
  rows: ProofOnly<List<Row>>,
) {
  proved require row.has_width(row.existing.size), y == rows.size
  proved require all_follow(fronts, suns, rows, row.existing.size)
  claim all_follow(fronts, suns, rows + [row], row.existing.size)

  fronts.parallel_each((_, edit front) => front.advance(row, y))
}

fn BeamFront.carry_forward(edit self, row: Row, step: Step) {
  require row.has_width(@beams.size)
  proved require not @course.sun.is_sideways()
  proved require @course.sun.has_step(@rows.size, step)
  claim @course == old @course and @rows == old @rows + [row]

  spec rows = @rows + [row]

  if step.is_diagonal { shift(edit @beams, @course.sun.columns > 0) }
  for x in 0..@beams.size {
    @beams[x].move_onto(row, x, step.fall, proof_only(@course.sun), proof_only(rows))
  }

  @rows = proof_only(rows)
}

// Moves each beam over by one column, and lets in a new one at the edge.
fn shift(edit beams: List<Beam>, is_rightward: Bool) {
  claim beams.size == old beams.size
  claim every x, beam in beams {
    source = if is_rightward { x - 1 } else { x + 1 }
    identical(beam, if 0 <= source < beams.size { (old beams)[source] } else { Beam {} })
  }

  if is_rightward {
    beams.insert(0, Beam {})
    _ = beams.pop()
  } else {
    beams.push(Beam {})
    _ = beams.remove(0)
  }
}

fn BeamFront.carry_sideways(edit self, row: Row) {
  require row.has_width(@beams.size), @course.sun.is_sideways()
  claim @course == old @course and @rows == old @rows + [row]

  spec rows = @rows + [row]

  // The beams over the neighboring column, in this row and in the one before.
  var beside = Beam {}, diagonal = Beam {}
  for n, step in @course.sideways_steps {
    // The prover can find this one, but it's the twin of the next.
    invariant beside.is_over(rows, @course.sun, @course.source(n))
    invariant diagonal.is_over(@rows, @course.sun, @course.source(n))
    invariant every i, beam in @beams {
      is_done = @course.is_before(i, n)
      if is_done { beam.is_over(rows, @course.sun, i) } else { beam.is_over(@rows, @course.sun, i) }
    }

    x = if @course.sun.columns > 0 { n } else { @beams.size - 1 - n }
    if step.is_diagonal { beside.copy_from(diagonal) }
    beside.move_onto(row, x, step.fall, proof_only(@course.sun), proof_only(rows))
    diagonal.copy_from(@beams[x])
    @beams[x].copy_from(beside)
  }

  @rows = proof_only(rows)
}
