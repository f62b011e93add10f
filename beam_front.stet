// The beams of one sun, carried from each row to the next along the same paths as a Front's rays.

import ./beam { Beam }
import ./row { Row }
import ./rules
import ./sun { Step, Sun }

pub type BeamFront {
  pub readonly sun: Sun,
  // The beam over each column of the latest row.
  pub readonly beams: List<Beam>,
  // A sideways sun's steps, from the sunward edge on. They're the same in every row.
  steps: List<Step>,
  // All the rows so far, which only proofs see.
  pub readonly rows: ProofOnly<List<Row>> = proof_only([]),
} where steps.size == if sun.is_sideways() { beams.size } else { 0 }
  claim @rows.size == 0 or @rows[@rows.size - 1].has_width(@beams.size)
  claim every x, beam in @beams { beam.is_over(@rows, @sun, x) }
  claim every n, step in @steps {
    step.is_diagonal == @sun.is_diagonal_at(n) and step.fall == @sun.fall_at(n)
  }

pub fn BeamFront.new(sun: Sun, width: Size) -> BeamFront {
  claim result.sun == sun and result.beams.size == width and result.rows.size == 0

  steps = List.filled_by(if sun.is_sideways() { width } else { 0 }, n => sun.step(n))
  BeamFront { sun, beams: List.filled(width, Beam {}), steps }
}

// Carries the beams onto the next row, which is row number `y`.
pub fn BeamFront.advance(edit self, row: Row, y: Size) {
  proved require row.has_width(@beams.size), y == @rows.size
  claim @sun == old @sun and @beams.size == old @beams.size and @rows == old @rows + [row]

  if @sun.is_sideways() { @carry_sideways(row) } else { @carry_forward(row, @sun.step(y)) }
}

fn BeamFront.carry_forward(edit self, row: Row, step: Step) {
  require row.has_width(@beams.size)
  proved require not @sun.is_sideways()
  proved require step.is_diagonal == @sun.is_diagonal_at(@rows.size)
    and step.fall == @sun.fall_at(@rows.size)
  claim @sun == old @sun and @beams.size == old @beams.size and @rows == old @rows + [row]

  spec rows = @rows + [row]

  if step.is_diagonal { shift(edit @beams, @sun.columns > 0) }
  for x in 0..@beams.size {
    @beams[x].move_onto(row, x, step.fall, proof_only(@sun), proof_only(rows))
  }

  @rows = proof_only(rows)
}

// Moves each beam over by one column, and lets in a new one at the edge.
fn shift(edit beams: List<Beam>, is_rightward: Bool) {
  claim beams.size == old beams.size
  claim every x, beam in beams {
    source = if is_rightward { x - 1 } else { x + 1 }
    identical(beam, if 0 <= source < beams.size { (old beams)[source] } else { Beam {} })
  }

  if is_rightward {
    beams.insert(0, Beam {})
    _ = beams.pop()
  } else {
    beams.push(Beam {})
    _ = beams.remove(0)
  }
}

fn BeamFront.carry_sideways(edit self, row: Row) {
  require row.has_width(@beams.size), @sun.is_sideways()
  claim @sun == old @sun and @beams.size == old @beams.size and @rows == old @rows + [row]

  spec rows = @rows + [row]

  // The beams over the neighboring column, in this row and in the one before.
  var beside = Beam {}, diagonal = Beam {}
  for n, step in @steps {
    // The prover can find this one, but it's the twin of the next.
    invariant beside.is_over(rows, @sun, if @sun.columns > 0 { n - 1 } else { @beams.size - n })
    invariant diagonal.is_over(@rows, @sun, if @sun.columns > 0 { n - 1 } else { @beams.size - n })
    invariant every i, beam in @beams {
      is_done = if @sun.columns > 0 { i < n } else { i >= @beams.size - n }
      if is_done { beam.is_over(rows, @sun, i) } else { beam.is_over(@rows, @sun, i) }
    }

    x = if @sun.columns > 0 { n } else { @beams.size - 1 - n }
    if step.is_diagonal { beside.copy_from(diagonal) }
    beside.move_onto(row, x, step.fall, proof_only(@sun), proof_only(rows))
    diagonal.copy_from(@beams[x])
    @beams[x].copy_from(beside)
  }

  @rows = proof_only(rows)
}
