// Small maps that are written out by hand, with heights in millimeters. Each cell is a row that's
// one cell wide, so a list of cells is a map of one column.

import /row { ParkId, ProposalId, Row }
import /sun { Height, Sun }

// Its light goes straight down a column, and descends a meter in each row.
pub const noon = Sun { columns: 0, rows: 1, drop: 1000, minutes: 60 }

pub fn cell_of(park: ParkId, existing: Height, proposed: Height, proposal: ProposalId) -> Row {
  Row { existing: [existing], proposed: [proposed], proposals: [proposal], parks: [park] }
}

// A proposal's cell that's in no park.
pub fn site(existing: Height, proposed: Height, proposal: ProposalId) -> Row {
  cell_of(0, existing, proposed, proposal)
}

// A cell that keeps its height, and has no proposal and no park.
pub fn roof(height: Height) -> Row { cell_of(0, height, height, 0) }

pub const ground = roof(0)

pub fn lawn_of(park: ParkId) -> Row { cell_of(park, 0, 0, 0) }

pub const lawn = lawn_of(5)

// Puts the cells side by side.
pub fn row_of(cells: [Row]) -> Row {
  Row {
    existing: cells.flat_map(cell => cell.existing),
    proposed: cells.flat_map(cell => cell.proposed),
    proposals: cells.flat_map(cell => cell.proposals),
    parks: cells.flat_map(cell => cell.parks),
  }
}
