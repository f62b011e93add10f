// Small maps that are written out by hand.

import /row { ParkId, Row }
import /sun { Height, Sun }

pub const noon = Sun { columns: 0, rows: 1, drop: 1000, minutes: 60 }

// Takes heights in meters.
pub fn row_of(existing: [Int], proposed: [Int]) -> Row {
  Row {
    existing: existing.map(h => Height(1000 * h)),
    proposed: proposed.map(h => Height(1000 * h)),
    proposals: List.filled_by(existing.size, x => u32(x + 1)),
    parks: List.filled(existing.size, 0),
  }
}

// Takes a cell's park, its existing and proposed heights in millimeters, and its proposal.
pub fn cell_of(park: ParkId, existing: Height, proposed: Height, proposal: u32) -> Row {
  Row { existing: [existing], proposed: [proposed], proposals: [proposal], parks: [park] }
}

pub const lawn = cell_of(5, 0, 0, 0)

// A cell that's in no park.
pub fn site(existing: Height, proposed: Height, proposal: u32) -> Row {
  cell_of(0, existing, proposed, proposal)
}
