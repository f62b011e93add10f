// What a committee that quotes a proposal's effects can rely on. `Mapper.push` claims that each
// report `has_right_effects`, and these follow from that, so they'd show a mistake in how it's
// defined.

import ./account { Effect, Report }
import ./percent
import ./row { Light, ParkId, ProposalId, Row, no_park }
import ./rule_proofs
import ./rules {
  City, cell_loss, cell_total, height, is_blocked, is_built_over, is_on_map, loss_from, park_total,
  rise, row_total, step_into, sunward_column, sunward_rows,
}
import ./sun { Sun }

// Whether the second map has the first one's existing heights and parks.
spec fn has_the_same_ground(rows: [Row], other: [Row], width: Int) -> Bool {
  rules.is_map(rows, width)
    and rules.is_map(other, width)
    and other.size == rows.size
    and every y, row in rows {
      other[y].existing == row.existing and other[y].parks == row.parks
    }
}

// What a report says of a proposal. One that isn't listed has no effect.
spec fn effect_in(report: Report, proposal: ProposalId) -> Effect {
  report.effects.first_where(effect => effect.proposal == proposal)
    else Effect { proposal, share: 0, alone: 0, spared: 0 }
}

// `alone` is the `lost` of a separate sweep, over a map in which every other proposal is left out.
pub proof fn alone_is_a_separate_runs_loss(
  report: Report,
  rows: [Row],
  separate: Report,
  other: [Row],
  proposal: ProposalId,
  suns: [Sun],
  width: Int,
) {
  require report.has_right_effects(rows, suns), separate.is_right(other, suns)
  require separate.park == report.park, has_the_same_ground(rows, other, width)
  require every y, row in rows {
    every x in 0..width {
      other[y].proposed[x]
        == if row.proposals[x] == proposal { row.proposed[x] } else { row.existing[x] }
    }
  }

  claim effect_in(report, proposal).alone == separate.lost

  parks_lose_the_same(rows, :only(proposal), other, suns, report.park, width)
}

// `spared` is how much less a separate sweep loses, over a map in which the proposal is left out.
pub proof fn spared_is_what_a_separate_run_keeps(
  report: Report,
  rows: [Row],
  separate: Report,
  other: [Row],
  proposal: ProposalId,
  suns: [Sun],
  width: Int,
) {
  require report.is_right(rows, suns),
    report.has_right_effects(rows, suns),
    separate.is_right(other, suns)
  require separate.park == report.park, has_the_same_ground(rows, other, width)
  require every y, row in rows {
    every x in 0..width {
      other[y].proposed[x]
        == if row.proposals[x] == proposal { row.existing[x] } else { row.proposed[x] }
    }
  }

  claim effect_in(report, proposal).spared == report.lost - separate.lost

  parks_lose_the_same(rows, :without(proposal), other, suns, report.park, width)
}

// Unless the park's own cells are lowered, a share is between what refusing the proposal would
// spare and what it takes alone. Demolitions elsewhere don't matter.
pub proof fn a_share_is_between_spared_and_alone(
  report: Report,
  effect: Effect,
  rows: [Row],
  suns: [Sun],
  width: Int,
) {
  require report.has_right_effects(rows, suns), report.effects.has(effect)
  require report.park != no_park, rules.is_map(rows, width)
  require every row in rows { is_not_lowered(row, report.park) }
  claim 0 <= effect.spared <= effect.share <= effect.alone

  parks_are_in_order(rows, suns, report.park, effect.proposal, width)
}

// Whether none of the park's cells in this row is lowered.
spec fn is_not_lowered(row: Row, park: ParkId) -> Bool {
  every x, id in row.parks {
    id != park or (row.proposed.get(x) else 0) >= (row.existing.get(x) else 0)
  }
}

// Asking for effects changes nothing else. With or without them, `Mapper.push` claims that its
// light `is_light_on` the rows and that each report `is_right`, and those leave only one answer.
pub proof fn there_is_one_right_light(a: Light, b: Light, rows: [Row], suns: [Sun], width: Int) {
  require rules.is_light_on(a, rows, suns, width), rules.is_light_on(b, rows, suns, width)
  claim a == b
}

pub proof fn there_is_one_right_report(a: Report, b: Report, rows: [Row], suns: [Sun]) {
  require a.is_right(rows, suns), b.is_right(rows, suns), a.park == b.park
  claim Report { ..a, effects: b.effects } == b

  shares_are_found(a, b, rows, suns)
  shares_are_found(b, a, rows, suns)
  same_members_sorted(proposals_in(a), proposals_in(b), (first, second) => first < second)
  prove a.shares.map(share => share.lost) == b.shares.map(share => share.lost)
  percent.there_is_one_rounding(
    a.shares.map(share => share.lost),
    a.shares.map(share => share.percent),
    b.shares.map(share => share.percent),
  )
}

spec fn proposals_in(report: Report) -> [ProposalId] { report.shares.map(share => share.proposal) }

proof fn shares_are_found(a: Report, b: Report, rows: [Row], suns: [Sun]) {
  require a.is_right(rows, suns), b.is_right(rows, suns), a.park == b.park
  claim every share in a.shares { proposals_in(b).has(share.proposal) }

  prove every share in a.shares { proposals_in(b).has(share.proposal) } by {
    prove b.shares.count(each => each.proposal == share.proposal) > 0
  }
}

// Whether the second map proposes this city of the first.
spec fn proposes(rows: [Row], city: City, other: [Row], width: Int) -> Bool {
  has_the_same_ground(rows, other, width) and every y, row in rows {
    every x in 0..width {
      other[y].proposed[x]
        == if city.builds(row.proposals[x]) { row.proposed[x] } else { row.existing[x] }
    }
  }
}

proof fn parks_lose_the_same(
  rows: [Row],
  city: City,
  other: [Row],
  suns: [Sun],
  park: ParkId,
  width: Int,
) {
  require proposes(rows, city, other, width)
  decreases rows.size
  claim park_total(rows, city, suns, park, :lost) == park_total(other, :proposed, suns, park, :lost)

  if rows.size > 0 {
    parks_lose_the_same(rows[..rows.size - 1], city, other[..other.size - 1], suns, park, width)
    rows_lose_the_same(rows, city, other, suns, park, width, width)
  }
}

proof fn rows_lose_the_same(
  rows: [Row],
  city: City,
  other: [Row],
  suns: [Sun],
  park: ParkId,
  width: Int,
  end: Int,
) {
  require proposes(rows, city, other, width), rows.size > 0, end <= width
  decreases max(end, 0)
  claim row_total(rows, city, suns, park, :lost, end)
    == row_total(other, :proposed, suns, park, :lost, end)

  if end > 0 {
    rows_lose_the_same(rows, city, other, suns, park, width, end - 1)
    prove every sun in suns {
      loss_from(rows, city, sun, end - 1) == loss_from(other, :proposed, sun, end - 1)
    } by {
      rays_meet_the_same(rows, city, other, sun, end - 1, height(rows, :existing, end - 1), width)
      rays_meet_the_same(rows, city, other, sun, end - 1, height(rows, city, end - 1), width)
    }
  }
}

proof fn rays_meet_the_same(
  rows: [Row],
  city: City,
  other: [Row],
  sun: Sun,
  x: Int,
  level: Int,
  width: Int,
) {
  require proposes(rows, city, other, width)
  decreases (rows.size, max(step_into(rows, sun, x) + 1, 0))
  claim is_blocked(rows, city, sun, x, level) == is_blocked(other, :proposed, sun, x, level)
  claim is_blocked(rows, :existing, sun, x, level) == is_blocked(other, :existing, sun, x, level)

  if is_on_map(rows, x) {
    rays_meet_the_same(
      sunward_rows(rows, sun, x),
      city,
      sunward_rows(other, sun, x),
      sun,
      sunward_column(rows, sun, x),
      level + rise(rows, sun, x),
      width,
    )
  }
}

spec fn are_in_order(lost: Int, without: Int, share: Int, alone: Int) -> Bool {
  0 <= lost - without <= share <= alone
}

proof fn parks_are_in_order(
  rows: [Row],
  suns: [Sun],
  park: ParkId,
  proposal: ProposalId,
  width: Int,
) {
  require park != no_park,
    rules.is_map(rows, width),
    every row in rows { is_not_lowered(row, park) }
  decreases rows.size
  claim are_in_order(
    park_total(rows, :proposed, suns, park, :lost),
    park_total(rows, :without(proposal), suns, park, :lost),
    park_total(rows, :proposed, suns, park, :charged_to(proposal)),
    park_total(rows, :only(proposal), suns, park, :lost),
  )

  if rows.last() is some(row) {
    parks_are_in_order(rows[..rows.size - 1], suns, park, proposal, width)
    rows_are_in_order(rows, suns, park, proposal, row.parks.size)
  }
}

proof fn rows_are_in_order(rows: [Row], suns: [Sun], park: ParkId, proposal: ProposalId, end: Int) {
  require park != no_park, rows.size > 0, is_not_lowered(rows[rows.size - 1], park)
  require end <= rows[rows.size - 1].existing.size
  decreases max(end, 0)
  claim are_in_order(
    row_total(rows, :proposed, suns, park, :lost, end),
    row_total(rows, :without(proposal), suns, park, :lost, end),
    row_total(rows, :proposed, suns, park, :charged_to(proposal), end),
    row_total(rows, :only(proposal), suns, park, :lost, end),
  )

  if end > 0 {
    rows_are_in_order(rows, suns, park, proposal, end - 1)
    if rows.last() is some(row) and row.parks.get(end - 1) == park {
      cells_are_in_order(rows, suns, proposal, end - 1)
    }
  }
}

proof fn cells_are_in_order(rows: [Row], suns: [Sun], proposal: ProposalId, x: Int) {
  require is_built_over(rows, :proposed, x)
    or height(rows, :proposed, x) == height(rows, :existing, x)
  decreases suns.size
  claim are_in_order(
    cell_loss(rows, :proposed, suns, x),
    cell_loss(rows, :without(proposal), suns, x),
    cell_total(rows, :proposed, suns, :charged_to(proposal), x),
    cell_loss(rows, :only(proposal), suns, x),
  )

  if suns.last() is some(sun) {
    cells_are_in_order(rows, suns[..suns.size - 1], proposal, x)
    suns_are_in_order(rows, sun, proposal, x)
  }
}

proof fn suns_are_in_order(rows: [Row], sun: Sun, proposal: ProposalId, x: Int) {
  require is_built_over(rows, :proposed, x)
    or height(rows, :proposed, x) == height(rows, :existing, x)
  claim are_in_order(
    loss_from(rows, :proposed, sun, x),
    loss_from(rows, :without(proposal), sun, x),
    rules.charge_from(rows, :proposed, proposal, sun, x),
    loss_from(rows, :only(proposal), sun, x),
  )

  spec level = height(rows, :existing, x)
  spec culprit = rules.culprit(rows, :proposed, sun, x)
  rule_proofs.leaving_out_makes_no_new_block(rows, :without(proposal), sun, x, level)
  if rules.is_lost(rows, :proposed, sun, x) and not is_built_over(rows, :proposed, x) {
    rule_proofs.the_culprit_has_a_part(rows, sun, x)
    a_proposal_blocks_wherever_it_is_built(rows, culprit, :only(proposal), sun, x, level)
    a_proposal_blocks_wherever_it_is_built(rows, culprit, :without(proposal), sun, x, level)
  }
}

proof fn a_proposal_blocks_wherever_it_is_built(
  rows: [Row],
  proposal: Int,
  city: City,
  sun: Sun,
  x: Int,
  level: Int,
) {
  decreases (rows.size, max(step_into(rows, sun, x) + 1, 0))
  claim if city.builds(proposal) and rules.is_blocked_by(rows, proposal, sun, x, level) {
    is_blocked(rows, city, sun, x, level)
  }

  if is_on_map(rows, x) {
    a_proposal_blocks_wherever_it_is_built(
      sunward_rows(rows, sun, x),
      proposal,
      city,
      sun,
      sunward_column(rows, sun, x),
      level + rise(rows, sun, x),
    )
  }
}
