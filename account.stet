// One park's sunlight, added up cell by cell, and who takes it.

import ./front { Front }
import ./row { Light, ParkId, ProposalId, Row }

// What one proposal takes from a park, in cell-minutes.
pub data Share { proposal: ProposalId, lost: Int }

// A park's totals. Sunlight is in cell-minutes, so an hour on ten cells is 600.
pub data Report {
  park: ParkId,
  cells: Int,
  // How many of the cells change height. Those are measured at their new surface, even a roof.
  changed_cells: Int,
  // The sunlight in the existing city.
  before: Int,
  // The sunlight in the proposed city, which is `before - lost + gained`.
  after: Int,
  // The sunlight that the park has today and would lose.
  lost: Int,
  // The sunlight that it lacks today and would get.
  gained: Int,
  // The proposals that take any, in the order of their numbers. Their shares add up to `lost`.
  shares: List<Share>,
}

pub type Account {
  cells: Int = 0,
  changed_cells: Int = 0,
  before: Int = 0,
  after: Int = 0,
  lost: Int = 0,
  shares: Map<ProposalId, Int> = Map(),
}

pub fn Account.new() -> Account { Account {} }

// Adds the cell in column `x` of the row that the fronts have just reached.
pub fn Account.add_cell(edit self, row: Row, light: Light, fronts: [Front], x: Size) {
  proved require every front in fronts { front.is_at(row) }

  @cells += 1
  if row.proposed[x] != row.existing[x] { @changed_cells += 1 }
  @before += light.before[x]
  @after += light.after[x]
  if light.lost[x] == 0 { return }

  @lost += light.lost[x]
  for front in fronts {
    if front.culprit(row, x) is some(proposal) and front.sun.minutes > 0 {
      @shares.get_or_insert(proposal, 0) += front.sun.minutes
    }
  }
}

pub fn Account.report(self, park: ParkId) -> Report {
  Report {
    park,
    cells: @cells,
    changed_cells: @changed_cells,
    before: @before,
    after: @after,
    lost: @lost,
    gained: @after - (@before - @lost),
    shares: @shares
      .map((proposal, lost) => Share { proposal, lost })
      .sorted_by(share => share.proposal),
  }
}
