// One row of the map, as the caller pushes it.

import ./sun { Height }

// One row of the map. Each list has an item for every column.
pub data Row {
  // The height of each cell's ground or roof today, in millimeters.
  existing: List<Height>,
  // The same once all the proposals are built.
  proposed: List<Height>,
}

pub fn Row.has_width(self, width: Size) -> Bool {
  @existing.size == width and @proposed.size == width
}
