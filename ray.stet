// What a ray of light carries from cell to cell, and a row of them.

import ./row { ProposalId, Row, no_proposal }
import ./sun { Fall, Height, max_height }

// What a ray carries over a cell. The cell's *top* is the height above which there's sunlight.
// That's its own surface if it's lit, and otherwise the upper edge of the shadow that covers it.
pub data Ray {
  // The top in the existing city, and in the proposed one.
  before: Height,
  after: Height,
  // The proposal of the cell that the second top comes from.
  caster: ProposalId,
}

// What a ray brings from outside the map, which is too low to shade anything.
pub const open_sky = Ray { before: -max_height, after: -max_height, caster: no_proposal }

// Moves the ray onto column `x` of a row. Only the highest shadow goes on, since it covers the
// others from here on. That's why an overlap counts once.
pub inline fn Ray.onto(self, row: Row, x: Size, fall: Fall) -> Ray {
  require x < row.existing.size, x < row.proposed.size, x < row.proposals.size

  (proposed, proposal) = (row.proposed[x], row.proposals[x])
  Ray {
    before: max(@before - fall, row.existing[x]),
    after: max(@after - fall, proposed),
    caster: if @after - fall > proposed { @caster } else { proposal },
  }
}

// A ray for each column. Each field has its own list, so that loops over them can be vectorized.
pub type Rays { before: List<Height>, after: List<Height>, casters: List<ProposalId> }
  where after.size == before.size and casters.size == before.size

pub fn Rays.new(width: Size) -> Rays {
  Rays {
    before: List.filled(width, open_sky.before),
    after: List.filled(width, open_sky.after),
    casters: List.filled(width, open_sky.caster),
  }
}

pub inline fn Rays.width(self) -> Size { @before.size }

pub inline fn Rays.at(self, x: Size) -> Ray {
  require x < @width()

  Ray { before: @before[x], after: @after[x], caster: @casters[x] }
}

pub inline fn Rays.set(edit self, x: Size, ray: Ray) {
  require x < @width()

  @before[x] = ray.before
  @after[x] = ray.after
  @casters[x] = ray.caster
}

// Moves each ray over by one column, and lets in a new one at the edge.
pub simd fn Rays.shift(edit self, is_rightward: Bool) {
  claim @width() == old @width()
  claim every x in 0..@width() {
    source = if is_rightward { x - 1 } else { x + 1 }
    @at(x) == if 0 <= source < @width() { (old self).at(source) } else { open_sky }
  }

  shift_items(edit @before, is_rightward, open_sky.before)
  shift_items(edit @after, is_rightward, open_sky.after)
  shift_items(edit @casters, is_rightward, open_sky.caster)
}

fn shift_items<T: Plain>(edit items: [T], is_rightward: Bool, filler: T) {
  if items.is_empty() { return }

  if is_rightward {
    for x in reverse 1..items.size { items[x] = items[x - 1] }
    items[0] = filler
  } else {
    for x in 1..items.size { items[x - 1] = items[x] }
    items[items.size - 1] = filler
  }
}
