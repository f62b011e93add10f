// What a planner who quotes a park's report can rely on. `Mapper.push` claims that each report
// `is_right`, and these follow from that, so they'd show a mistake in how it's defined.

import ./account { Report, Share }
import ./percent
import ./row { ParkId, ProposalId, Row, no_park, no_proposal }
import ./rule_proofs
import ./rules { cell_total, has_a_part, height, is_lost, is_map, park_total, row_total }
import ./sun { Sun }

// A park can't lose more than it has, or have more than all the suns give its cells.
pub proof fn the_figures_balance(report: Report, rows: [Row], suns: [Sun]) {
  require report.is_right(rows, suns)
  claim report.after == report.before - report.lost + report.gained
  claim 0 <= report.lost <= report.before and 0 <= report.gained <= report.after
  claim report.before + report.gained <= report.cells * suns.sum(sun => sun.minutes)
  claim 0 <= report.changed_cells <= report.cells

  parks_balance(rows, suns, report.park)
}

// The percentages account for all that the park loses, and each is less than a point from its
// share's exact part of that.
pub proof fn the_percents_are_of_the_loss(report: Report, rows: [Row], suns: [Sun]) {
  require report.is_right(rows, suns)
  claim report.shares.is_empty() == (report.lost == 0)
  claim report.lost == 0 or report.shares.sum(share => share.percent) == 100
  claim every share in report.shares {
    (share.percent - 1) * report.lost < 100 * share.lost < (share.percent + 1) * report.lost
  }
}

// A proposal that takes more than another is never made to look better.
pub proof fn a_larger_share_has_no_smaller_percent(
  report: Report,
  larger: Size,
  smaller: Size,
  rows: [Row],
  suns: [Sun],
) {
  require report.is_right(rows, suns), larger < report.shares.size, smaller < report.shares.size
  require report.shares[larger].lost > report.shares[smaller].lost
  claim report.shares[larger].percent >= report.shares[smaller].percent

  percent.rounding_keeps_the_order(
    report.shares.map(share => share.lost),
    report.shares.map(share => share.percent),
    larger,
    smaller,
  )
}

// If nothing is lowered, a park gains no sunlight, whether or not it's built on.
pub proof fn building_gives_a_park_nothing(report: Report, rows: [Row], suns: [Sun]) {
  require report.is_right(rows, suns), report.park != no_park
  require rules.is_raised(rows, :existing, rows, :proposed)
  claim report.gained == 0

  parks_gain_nothing(rows, suns, report.park)
}

// A park's cell that rises loses all the sunlight that it has today, and no more, to its own
// proposal. A report's figures and shares are the sums of these totals.
pub proof fn building_on_a_cell_takes_its_sunlight(rows: [Row], row: Row, suns: [Sun], x: Size) {
  require rows.last() == row, rules.is_well_formed(row, row.parks.size), x < row.parks.size
  require row.parks[x] != no_park, row.proposed[x] > row.existing[x]

  spec today = cell_total(rows, :proposed, suns, :before, x)

  claim cell_total(rows, :proposed, suns, :after, x) == 0
    and cell_total(rows, :proposed, suns, :gained, x) == 0
  claim cell_total(rows, :proposed, suns, :lost, x) == today
  claim every proposal: ProposalId {
    cell_total(rows, :proposed, suns, :charged_to(proposal), x)
      == if proposal == row.proposals[x] { today } else { 0 }
  }
}

// A report only names real proposals, and each has a part in taking some sun from a cell of the
// park.
pub proof fn each_share_is_deserved(
  report: Report,
  share: Share,
  rows: [Row],
  suns: [Sun],
  width: Int,
) {
  require report.is_right(rows, suns), report.shares.has(share), is_map(rows, width)
  claim share.lost > 0 and share.proposal != no_proposal
  claim any y in 0..rows.size {
    harms_in_row(rows[..y + 1], suns, report.park, share.proposal, width)
  }

  park_charges_are_deserved(rows, suns, report.park, share.proposal, width)
}

// Whether the proposal has a part in a loss of one of the park's cells in the last row, before
// column `end`.
spec fn harms_in_row(rows: [Row], suns: [Sun], park: ParkId, proposal: Int, end: Int) -> Bool {
  row = rows.last() else return false
  any x in 0..end {
    row.parks.get(x) == park and any sun in suns {
      is_lost(rows, :proposed, sun, x) and has_a_part(rows, proposal, sun, x)
    }
  }
}

spec fn balances(
  cells: Int,
  changed_cells: Int,
  before: Int,
  after: Int,
  lost: Int,
  gained: Int,
  minutes: Int,
) -> Bool {
  after == before - lost + gained
    and 0 <= lost <= before
    and gained >= 0
    and before + gained <= cells * minutes
    and 0 <= changed_cells <= cells
}

proof fn parks_balance(rows: [Row], suns: [Sun], park: ParkId) {
  decreases rows.size
  claim balances(
    park_total(rows, :proposed, suns, park, :cells),
    park_total(rows, :proposed, suns, park, :changed_cells),
    park_total(rows, :proposed, suns, park, :before),
    park_total(rows, :proposed, suns, park, :after),
    park_total(rows, :proposed, suns, park, :lost),
    park_total(rows, :proposed, suns, park, :gained),
    suns.sum(sun => sun.minutes),
  )

  if rows.last() is some(row) {
    parks_balance(rows[..rows.size - 1], suns, park)
    rows_balance(rows, suns, park, row.parks.size)
  }
}

proof fn rows_balance(rows: [Row], suns: [Sun], park: ParkId, end: Int) {
  decreases max(end, 0)
  claim balances(
    row_total(rows, :proposed, suns, park, :cells, end),
    row_total(rows, :proposed, suns, park, :changed_cells, end),
    row_total(rows, :proposed, suns, park, :before, end),
    row_total(rows, :proposed, suns, park, :after, end),
    row_total(rows, :proposed, suns, park, :lost, end),
    row_total(rows, :proposed, suns, park, :gained, end),
    suns.sum(sun => sun.minutes),
  )

  if end > 0 {
    rows_balance(rows, suns, park, end - 1)
    rule_proofs.a_cell_balances(rows, suns, end - 1)
  }
}

proof fn parks_gain_nothing(rows: [Row], suns: [Sun], park: ParkId) {
  require rules.is_raised(rows, :existing, rows, :proposed), park != no_park
  decreases rows.size
  claim park_total(rows, :proposed, suns, park, :gained) == 0

  if rows.last() is some(row) {
    parks_gain_nothing(rows[..rows.size - 1], suns, park)
    rows_gain_nothing(rows, suns, park, row.parks.size)
  }
}

proof fn rows_gain_nothing(rows: [Row], suns: [Sun], park: ParkId, end: Int) {
  require rules.is_raised(rows, :existing, rows, :proposed), park != no_park
  decreases max(end, 0)
  claim row_total(rows, :proposed, suns, park, :gained, end) == 0

  if end > 0 {
    rows_gain_nothing(rows, suns, park, end - 1)
    if height(rows, :existing, end - 1) == height(rows, :proposed, end - 1) {
      prove every sun in suns { rules.gain_from(rows, :proposed, sun, end - 1) == 0 } by {
        rule_proofs.raising_never_unblocks(
          rows,
          :existing,
          rows,
          :proposed,
          sun,
          end - 1,
          height(rows, :existing, end - 1),
        )
      }
    }
  }
}

proof fn park_charges_are_deserved(
  rows: [Row],
  suns: [Sun],
  park: ParkId,
  proposal: u32,
  width: Int,
) {
  require is_map(rows, width), park_total(rows, :proposed, suns, park, :charged_to(proposal)) > 0
  decreases rows.size
  claim proposal != no_proposal
  claim any y in 0..rows.size { harms_in_row(rows[..y + 1], suns, park, proposal, width) }

  if park_total(rows[..rows.size - 1], :proposed, suns, park, :charged_to(proposal)) > 0 {
    park_charges_are_deserved(rows[..rows.size - 1], suns, park, proposal, width)
  } else {
    row_charges_are_deserved(rows, suns, park, proposal, width, width)
  }
}

proof fn row_charges_are_deserved(
  rows: [Row],
  suns: [Sun],
  park: ParkId,
  proposal: u32,
  width: Int,
  end: Int,
) {
  require is_map(rows, width),
    row_total(rows, :proposed, suns, park, :charged_to(proposal), end) > 0
  decreases max(end, 0)
  claim proposal != no_proposal and harms_in_row(rows, suns, park, proposal, end)

  if row_total(rows, :proposed, suns, park, :charged_to(proposal), end - 1) > 0 {
    row_charges_are_deserved(rows, suns, park, proposal, width, end - 1)
  } else if suns.first_where(sun => rules.charge_from(rows, :proposed, proposal, sun, end - 1) > 0)
      is some(sun) {
    rule_proofs.the_culprit_has_a_part(rows, sun, end - 1)
    only_proposals_block(rows, sun, end - 1, height(rows, :existing, end - 1), width)
  }
}

proof fn only_proposals_block(rows: [Row], sun: Sun, x: Int, level: Int, width: Int) {
  require is_map(rows, width)
  decreases (rows.size, max(rules.step_into(rows, sun, x) + 1, 0))
  claim not rules.is_blocked_by(rows, no_proposal, sun, x, level)

  if rules.is_on_map(rows, x) {
    only_proposals_block(
      rules.sunward_rows(rows, sun, x),
      sun,
      rules.sunward_column(rows, sun, x),
      level + rules.rise(rows, sun, x),
      width,
    )
  }
}
