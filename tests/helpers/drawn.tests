// Maps and suns that are drawn at random.

import random
import /row { Row }
import /sun { Height, Sun }
import ./cells { roof }

// The numbers are small, so that shadows often overlap, tie and graze.
pub fn random_city(edit rng: random.Rng) -> List<Row> {
  width = 1 + rng.below(11)
  var rows = List<Row>()
  for _ in 0..1 + rng.below(9) {
    var row = Row { existing: [], proposed: [], proposals: [], parks: [] }
    for _ in 0..width {
      height = if rng.below(4) == 0 { rng.below(9) - 2 } else { 0 }
      proposed = if rng.below(4) == 0 { rng.below(12) - 2 } else { height }
      is_owned = proposed != height or rng.below(3) == 0
      row.existing.push(Height(height))
      row.proposed.push(Height(proposed))
      row.proposals.push(if is_owned { u32(1 + rng.below(3)) } else { 0 })
      row.parks.push(u32(rng.below(4)))
    }

    rows.push(row)
  }

  rows
}

pub fn without_demolitions(take rows: List<Row>) -> List<Row> {
  for edit row in rows {
    for x in 0..row.existing.size { row.proposed[x] = max(row.proposed[x], row.existing[x]) }
  }

  rows
}

// Gives each cell of a proposal one of many numbers, so that long lists of them overlap.
pub fn with_many_proposals(take rows: List<Row>, edit rng: random.Rng) -> List<Row> {
  count = 1 + rng.below(12)
  for edit row in rows {
    for edit proposal in row.proposals {
      if proposal != 0 { proposal = u32(1 + rng.below(count)) }
    }
  }

  rows
}

pub fn random_suns(edit rng: random.Rng) -> List<Sun> {
  var suns = List<Sun>()
  for _ in 0..1 + rng.below(4) {
    suns.push(Sun {
      columns: rng.below(11) - 5,
      rows: rng.below(5),
      drop: 1 + rng.below(8),
      minutes: u32(rng.below(90)),
    })
  }

  suns
}

// A strip of a city in 1 m cells, on a slope. Most of its cells have no proposal and no park. Each
// site has a few overlapping proposals, which build or demolish, and a small park just behind them.
pub fn wide_city(edit rng: random.Rng) -> List<Row> {
  (width, depth) = (1000 + rng.below(3000), 8 + rng.below(16))
  var rows = List<Row>()
  for y in 0..depth {
    var heights = List<Height>()
    while heights.size < width {
      roof = if rng.below(5) == 0 { rng.below(9000) } else { 0 }
      for _ in 0..min(1 + rng.below(12), width - heights.size) {
        heights.push(Height(roof + 7 * heights.size - 30 * y - 9000))
      }
    }

    nothing = List.filled(width, u32(0))
    rows.push(Row { existing: heights, proposed: heights, proposals: nothing, parks: nothing })
  }

  for site_x in [0, width - 8, rng.below(width - 8), rng.below(width - 8)] {
    site_y = rng.below(depth - 6)
    for _ in 0..3 {
      (proposal, change) = (u32(1 + rng.below(0xffff_ffff)), rng.below(40_000) - 8000)
      (left, y) = (site_x + rng.below(6), site_y + rng.below(4))
      for x in left..left + 3 {
        rows[y].proposed[x] = Height(rows[y].existing[x] + change)
        rows[y].proposals[x] = proposal
      }
    }

    park = u32(1 + rng.below(0xffff_ffff))
    for _ in 0..8 {
      rows[site_y + 3 + rng.below(4)].parks[site_x + rng.below(8)] = park
    }
  }

  rows
}

// Dozens of suns from all over the half of the sky, at the scale that the Rust job uses.
pub fn many_suns(edit rng: random.Rng) -> List<Sun> {
  var suns = List<Sun>()
  for _ in 0..24 + rng.below(48) {
    suns.push(Sun {
      columns: rng.below(2_000_001) - 1_000_000,
      rows: rng.below(1_000_001),
      drop: 1 + rng.below(2_000_000_000),
      minutes: u32(1 + rng.below(900)),
    })
  }

  suns
}
