// One row of the map, as the caller pushes it, and the sunlight that it gets.

import ./sun { Height }

// The caller's own number for a proposal.
pub type ProposalId = u32

pub const no_proposal: ProposalId = 0

// The caller's own number for a park.
pub type ParkId = u32

pub const no_park: ParkId = 0

// One row of the map. Each list has an item for every column.
pub data Row {
  // The height of each cell's ground or roof today, in millimeters.
  existing: List<Height>,
  // The same once all the proposals are built.
  proposed: List<Height>,
  // The proposal that each cell belongs to, or 0. A cell whose height changes has to have one.
  proposals: List<ProposalId>,
  // The park that each cell belongs to, or 0.
  parks: List<ParkId>,
}

pub fn Row.has_width(self, width: Size) -> Bool {
  @existing.size == width
    and @proposed.size == width
    and @proposals.size == width
    and @parks.size == width
}

// Returns the first column whose height changes without a proposal to answer for it.
pub fn Row.find_unowned_change(self) -> Size? {
  require @has_width(@existing.size)

  for x, proposal in @proposals {
    if proposal == no_proposal and @proposed[x] != @existing[x] { return x }
  }

  none
}

// Whether the cell is in a park, and rises. A height map can't tell a roof from a mound, so any
// rise counts.
pub inline fn Row.is_built_over(self, x: Size) -> Bool {
  require x < @existing.size, x < @proposed.size, x < @parks.size

  @parks[x] != no_park and @proposed[x] > @existing[x]
}

// The minutes of sunlight on each cell of a row.
pub data Light {
  // In the existing city.
  before: List<u32>,
  // In the proposed city. It's 0 for a cell that's built over, which is a park's cell that rises.
  after: List<u32>,
  // The minutes in which the cell is lit today and would be shaded. It's more than `before - after`
  // if a demolition gives the cell other minutes.
  lost: List<u32>,
}

pub fn Light.dark(width: Size) -> Light {
  Light { before: List.filled(width, 0), after: List.filled(width, 0), lost: List.filled(width, 0) }
}

pub fn Light.has_width(self, width: Size) -> Bool {
  @before.size == width and @after.size == width and @lost.size == width
}
