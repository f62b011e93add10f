// One park's sunlight, added up cell by cell, and who takes it.

import ./count { add_to }
import ./front { Front }
import ./percent { Loss, Percent, is_rounding, percents_of }
import ./row { Light, ParkId, ProposalId, Row }
import ./rule_proofs
import ./rules { Measure }
import ./sun { Sun }

// What one proposal takes from a park.
pub data Share {
  proposal: ProposalId,
  // What it's charged, in cell-minutes.
  lost: Int,
  // Its part of the park's `lost`, rounded up or down so that the park's percentages add up to 100.
  percent: Percent,
}

// What one proposal does to a park, in cell-minutes. To leave a proposal out is to keep all its
// cells at their existing heights.
pub data Effect {
  proposal: ProposalId,
  // What it's charged, or 0.
  share: Int,
  // The `lost` that the park would have if every other proposal were left out.
  alone: Int,
  // The park's `lost`, minus the `lost` that it would have if only this proposal were left out.
  // Where the park's own cells are lowered, it may be negative, or more than the share.
  spared: Int,
}

// A park's totals. Sunlight is in cell-minutes, so an hour on ten cells is 600.
pub data Report {
  park: ParkId,
  cells: Int,
  // How many of the cells change height. One that rises is built over, and has no sunlight
  // afterwards. One that's lowered is measured at its new surface.
  changed_cells: Int,
  // The sunlight in the existing city.
  before: Int,
  // The sunlight in the proposed city, which is `before - lost + gained`.
  after: Int,
  // The sunlight that the park has today and would lose.
  lost: Int,
  // The sunlight that it lacks today and would get.
  gained: Int,
  // The proposals that take any, in the order of their numbers. Their shares add up to `lost`.
  shares: List<Share>,
  // The proposals for which any of the three figures isn't 0, in the order of their numbers. It's
  // empty unless the sweep was begun by `with_effects`.
  effects: List<Effect> = [],
}

pub type Account {
  cells: Int = 0,
  changed_cells: Int = 0,
  before: Int = 0,
  after: Int = 0,
  lost: Int = 0,
  shares: Map<ProposalId, Int> = Map(),
}
  claim @lost == @shares.values().sum()
  claim every _, lost in @shares { lost > 0 }
  claim 0 <= @lost <= @before and 0 <= @after

pub spec fn Account.total(self, measure: Measure) -> Int {
  match measure {
    :cells => @cells
    :changed_cells => @changed_cells
    :before => @before
    :after => @after
    :lost => @lost
    :gained => @after - (@before - @lost)
    :charged_to(proposal) => @shares.get(proposal) else 0
  }
}

// Whether the report's figures and shares are those of all its park's cells in these rows.
// Each proposal that's charged anything is listed once, and no other is.
pub spec fn Report.is_right(self, rows: [Row], suns: [Sun]) -> Bool {
  @cells == rules.park_total(rows, :proposed, suns, @park, :cells)
    and @changed_cells == rules.park_total(rows, :proposed, suns, @park, :changed_cells)
    and @before == rules.park_total(rows, :proposed, suns, @park, :before)
    and @after == rules.park_total(rows, :proposed, suns, @park, :after)
    and @lost == rules.park_total(rows, :proposed, suns, @park, :lost)
    and @gained == rules.park_total(rows, :proposed, suns, @park, :gained)
    and (every share in @shares {
      share.lost == rules.park_total(rows, :proposed, suns, @park, :charged_to(share.proposal))
    })
    and @shares.sum(share => share.lost) == @lost
    and is_in_order(@shares)
    and has_right_percents(@shares)
    and every proposal: ProposalId {
      is_charged = rules.park_total(rows, :proposed, suns, @park, :charged_to(proposal)) > 0
      @shares.count(share => share.proposal == proposal) == Int(is_charged)
    }
}

// Whether the report's effects are those on all its park's cells in these rows. Each proposal with
// a figure that isn't 0 is listed once, in order, and no other is.
pub spec fn Report.has_right_effects(self, rows: [Row], suns: [Sun]) -> Bool {
  (every effect in @effects {
    (effect.share, effect.alone, effect.spared) == figures_of(effect.proposal, @park, rows, suns)
  })
    and (every i in 1..@effects.size { @effects[i - 1].proposal < @effects[i].proposal })
    and every proposal: ProposalId {
      has_effect = figures_of(proposal, @park, rows, suns) != (0, 0, 0)
      @effects.count(effect => effect.proposal == proposal) == Int(has_effect)
    }
}

// A proposal's share of a park's loss, what it takes alone, and what leaving it out would spare.
pub spec fn figures_of(
  proposal: ProposalId,
  park: ParkId,
  rows: [Row],
  suns: [Sun],
) -> (Int, Int, Int) {
  (
    rules.park_total(rows, :proposed, suns, park, :charged_to(proposal)),
    rules.park_total(rows, :only(proposal), suns, park, :lost),
    rules.park_total(rows, :proposed, suns, park, :lost)
      - rules.park_total(rows, :without(proposal), suns, park, :lost),
  )
}

spec fn is_in_order(shares: [Share]) -> Bool {
  every i in 1..shares.size { shares[i - 1].proposal < shares[i].proposal }
}

spec fn has_right_percents(shares: [Share]) -> Bool {
  is_rounding(shares.map(share => share.lost), shares.map(share => share.percent))
}

pub fn Account.new() -> Account {
  claim every measure: Measure { result.total(measure) == 0 }

  Account {}
}

// Adds the cell in column `x` of the row that the fronts have just reached.
pub fn Account.add_cell(
  edit self,
  row: Row,
  light: Light,
  fronts: [Front],
  x: Size,
  suns: ProofOnly<List<Sun>>,
  rows: ProofOnly<List<Row>>,
) {
  proved require rows.last() == row, row.has_width(row.existing.size), x < row.existing.size
  proved require front.all_follow(fronts, suns, rows, row.existing.size)
  proved require rules.is_light_on(light, rows, suns, row.existing.size)
  claim every measure: Measure {
    @total(measure)
      == (old self).total(measure) + rules.cell_total(rows, :proposed, suns, measure, x)
  }

  proof rule_proofs.a_cell_balances(rows, suns, x)
  add_to(edit @cells, 1)
  if row.proposed[x] != row.existing[x] { add_to(edit @changed_cells, 1) }
  add_to(edit @before, light.before[x])
  add_to(edit @after, light.after[x])
  if light.lost[x] == 0 { return }

  add_to(edit @lost, light.lost[x])
  for i, front in fronts {
    invariant @shares.values().sum() == old @lost + rules.cell_loss(rows, :proposed, suns[..i], x)
    invariant every proposal: ProposalId {
      (@shares.get(proposal) else 0)
        == ((old @shares).get(proposal) else 0)
          + rules.cell_total(rows, :proposed, suns[..i], :charged_to(proposal), x)
    }

    if front.culprit(row, x) is some(proposal) and front.course.sun.minutes > 0 {
      add_to(edit @shares.get_or_insert(proposal, 0), front.course.sun.minutes)
    }
  }
}

pub fn Account.report(self, park: ParkId) -> Report {
  claim result.park == park and result.shares.sum(share => share.lost) == result.lost
  claim result.cells == @total(:cells)
    and result.changed_cells == @total(:changed_cells)
    and result.before == @total(:before)
    and result.after == @total(:after)
    and result.lost == @total(:lost)
    and result.gained == @total(:gained)
  claim every share in result.shares { share.lost == @total(:charged_to(share.proposal)) }
  claim is_in_order(result.shares) and result.effects.is_empty()
  claim has_right_percents(result.shares)
  claim every proposal: ProposalId {
    result.shares.count(share => share.proposal == proposal)
      == Int(@total(:charged_to(proposal)) > 0)
  }

  var shares = @shares
    .map((proposal, lost) => Share { proposal, lost, percent: 0 })
    .sorted_by(share => share.proposal)
  prove every proposal: ProposalId {
    shares.count(share => share.proposal == proposal) == Int(@shares.has(proposal))
  }

  fill_in_percents(edit shares)
  Report {
    park,
    cells: @cells,
    changed_cells: @changed_cells,
    before: @before,
    after: @after,
    lost: @lost,
    gained: @after - (@before - @lost),
    shares,
  }
}

fn fill_in_percents(edit shares: List<Share>) {
  proved require every share in shares { share.lost > 0 }
  claim has_right_percents(shares) and shares.size == (old shares).size
  claim every i, share in shares {
    share.proposal == (old shares)[i].proposal and share.lost == (old shares)[i].lost
  }

  claim shares.sum(share => share.lost) == (old shares).sum(share => share.lost)
  claim every proposal: ProposalId {
    shares.count(share => share.proposal == proposal)
      == (old shares).count(share => share.proposal == proposal)
  }

  losses = shares.map(share => Loss(share.lost))
  percents = percents_of(losses)
  for i, percent in percents { shares[i].percent = percent }
  prove shares.map(share => share.lost) == losses
  prove shares.map(share => share.percent) == percents
}
