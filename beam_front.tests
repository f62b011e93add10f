import random
import ./beam { Tops }
import ./sun { Height }
import ./tests/helpers/cells { ground, row_of, site }

// Takes the cells along one ray, and returns the beam over each. The ray descends a millimeter a
// cell, and is tried down a column and along a row.
fn beams_over(cells: [Row]) -> List<Beam> {
  var along = BeamFront(Sun { columns: 1, rows: 0, drop: 1, minutes: 1 }, cells.size)
  along.advance(row_of(cells), 0)

  var down = BeamFront(Sun { columns: 0, rows: 1, drop: 1, minutes: 1 }, 1)
  for y, cell in cells {
    down.advance(cell, y)
    expect down.beams[0] == along.beams[y]
  }

  along.beams
}

test "a shadow that's hidden in another is still carried" {
  expect beams_over([site(0, 9, 1), site(0, 4, 2), ground])[2].tops
    == [Tops { proposal: 1, alone: 7, without: 3 }, Tops { proposal: 2, alone: 3, without: 7 }]
}

test "what a proposal would lower stays standing without it" {
  expect beams_over([site(9, 0, 1), ground])[1]
    == Beam { before: 8, after: 0, tops: [Tops { proposal: 1, alone: 0, without: 8 }] }
}

test "a proposal with two buildings is carried once" {
  expect beams_over([site(0, 5, 1), site(0, 9, 1), ground])[2].tops
    == [Tops { proposal: 1, alone: 8, without: 0 }]
}

test "a beam doesn't keep the proposals whose shadows have ended" {
  (existing, proposed): (Height, Height) = each((0, 3), (3, 0))
  sites = List.filled_by(1000, i => site(existing, proposed, u32(i + 1)))
  beams = beams_over(sites.flat_map(cell => [cell, ground, ground, ground, ground]))
  expect beams.all(beam => beam.tops.size <= 1)
}

test "a proposal's tops are those of fronts over its two cities" (seed: u64) {
  var rng = random.new(seed)
  sun = Sun { columns: rng.below(11) - 5, rows: rng.below(5), drop: 1 + rng.below(8), minutes: 1 }
  width = rng.below(9)
  var whole = BeamFront(sun, width), separate = BeamFront(sun, width)
  for y in 0..9 {
    cells = List.filled_by(width, _ => {
      site(Height(rng.below(4)), Height(rng.below(9)), u32(1 + rng.below(3)))
    })

    // This takes the city with proposal 1 alone as the existing one, and that without it as
    // proposed.
    swapped = cells.map(cell => {
      if cell.proposals == [1] { site(cell.proposed[0], cell.existing[0], 1) } else { cell }
    })

    separate.advance(row_of(swapped), y)
    whole.advance(row_of(cells), y)
    for x, beam in whole.beams {
      tops = beam.tops.first_where(tops => tops.proposal == 1)
      expect (tops?.alone else beam.before) == separate.beams[x].before
      expect (tops?.without else beam.after) == separate.beams[x].after
    }
  }
}
