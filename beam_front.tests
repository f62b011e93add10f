import random
import ./beam { Tops }
import ./row { ProposalId }
import ./sun { Height }

// Takes the cells along one ray, each as its two heights and its proposal, and returns the beam
// over each. The ray descends 1 a cell, and is tried down a column and along a row.
fn beams_over(cells: [(Height, Height, ProposalId)]) -> List<Beam> {
  var along = BeamFront(Sun { columns: 1, rows: 0, drop: 1, minutes: 1 }, cells.size)
  along.advance(row_of(cells), 0)

  var down = BeamFront(Sun { columns: 0, rows: 1, drop: 1, minutes: 1 }, 1)
  for y, cell in cells {
    down.advance(row_of([cell]), y)
    expect down.beams[0] == along.beams[y]
  }

  along.beams
}

fn row_of(cells: [(Height, Height, ProposalId)]) -> Row {
  Row {
    existing: cells.map(cell => cell.0),
    proposed: cells.map(cell => cell.1),
    proposals: cells.map(cell => cell.2),
    parks: List.filled(cells.size, 0),
  }
}

const ground: (Height, Height, ProposalId) = (0, 0, 0)

test "a shadow that's hidden in another is still carried" {
  expect beams_over([(0, 9, 1), (0, 4, 2), ground])[2].tops
    == [Tops { proposal: 1, alone: 7, without: 3 }, Tops { proposal: 2, alone: 3, without: 7 }]
}

test "what a proposal would lower stays standing without it" {
  expect beams_over([(9, 0, 1), ground])[1]
    == Beam { before: 8, after: 0, tops: [Tops { proposal: 1, alone: 0, without: 8 }] }
}

test "a proposal with two buildings is carried once" {
  expect beams_over([(0, 5, 1), (0, 9, 1), ground])[2].tops
    == [Tops { proposal: 1, alone: 8, without: 0 }]
}

test "a beam doesn't keep the proposals whose shadows have ended" {
  (existing, proposed): (Height, Height) = each((0, 3), (3, 0))
  beams = beams_over(List
    .filled_by(1000, i => (existing, proposed, u32(i + 1)))
    .flat_map(site => { [site, ground, ground, ground, ground] }))

  expect beams.all(beam => beam.tops.size <= 1)
}

test "a proposal's tops are those of fronts over its two cities" (seed: u64) {
  var rng = random.new(seed)
  sun = Sun { columns: rng.below(11) - 5, rows: rng.below(5), drop: 1 + rng.below(8), minutes: 1 }
  width = rng.below(9)
  var whole = BeamFront(sun, width), separate = BeamFront(sun, width)
  for y in 0..9 {
    cells = List.filled_by(width, _ => {
      (Height(rng.below(4)), Height(rng.below(9)), u32(1 + rng.below(3)))
    })

    // This takes the city with proposal 1 alone as the existing one, and that without it as
    // proposed.
    separate.advance(
      row_of(cells.map(((low, high, id)) => if id == 1 {
        (high, low, id)
      } else {
        (low, high, id)
      })),
      y,
    )
    whole.advance(row_of(cells), y)
    for x, beam in whole.beams {
      tops = beam.tops.first_where(tops => tops.proposal == 1)
      expect (tops?.alone else beam.before) == separate.beams[x].before
      expect (tops?.without else beam.after) == separate.beams[x].after
    }
  }
}
