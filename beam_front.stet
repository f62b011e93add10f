// The beams of one sun, carried from each row to the next along the same paths as a Front's rays.

import ./beam { Beam }
import ./row { Row }
import ./sun { Step, Sun }

pub type BeamFront {
  pub readonly sun: Sun,
  // The beam over each column of the latest row.
  pub readonly beams: List<Beam>,
  // A sideways sun's steps, from the sunward edge on. They're the same in every row.
  steps: List<Step>,
} where steps.size == if sun.is_sideways() { beams.size } else { 0 }

pub fn BeamFront.new(sun: Sun, width: Size) -> BeamFront {
  steps = List.filled_by(if sun.is_sideways() { width } else { 0 }, n => sun.step(n))
  BeamFront { sun, beams: List.filled(width, Beam {}), steps }
}

// Carries the beams onto the next row, which is row number `y`.
pub fn BeamFront.advance(edit self, row: Row, y: Size) {
  require row.has_width(@beams.size)

  if @sun.is_sideways() { @carry_sideways(row) } else { @carry_forward(row, @sun.step(y)) }
}

fn BeamFront.carry_forward(edit self, row: Row, step: Step) {
  require row.has_width(@beams.size)

  if step.is_diagonal { shift(edit @beams, @sun.columns > 0) }
  for x, edit beam in @beams { beam.move_onto(row, x, step.fall) }
}

// Moves each beam over by one column, and lets in a new one at the edge.
fn shift(edit beams: List<Beam>, is_rightward: Bool) {
  if is_rightward {
    beams.insert(0, Beam {})
    _ = beams.pop()
  } else {
    beams.push(Beam {})
    _ = beams.remove(0)
  }
}

fn BeamFront.carry_sideways(edit self, row: Row) {
  require row.has_width(@beams.size), @sun.is_sideways()

  // The beams over the neighboring column, in this row and in the one before.
  var beside = Beam {}, diagonal = Beam {}
  for n, step in @steps {
    x = if @sun.columns > 0 { n } else { @beams.size - 1 - n }
    if step.is_diagonal { beside.copy_from(diagonal) }
    beside.move_onto(row, x, step.fall)
    diagonal.copy_from(@beams[x])
    @beams[x].copy_from(beside)
  }
}
