// What each proposal would take from one park alone, and what leaving it out would spare.

import ./account { Effect, Report, Share }
import ./beam { Beam, lists }
import ./count { add_to }
import ./row { ParkId, ProposalId, Row, no_park }
import ./rule_proofs
import ./rules { loss_from }
import ./sun { Sun }

data Figures { alone: Int = 0, spared: Int = 0 }

// Only lists the proposals whose shadows have reached the park.
pub type Tally { figures: Map<ProposalId, Figures> = Map() }

pub spec fn Tally.alone(self, proposal: ProposalId) -> Int { @figures.get(proposal)?.alone else 0 }

pub spec fn Tally.spared(self, proposal: ProposalId) -> Int {
  @figures.get(proposal)?.spared else 0
}

// Whether it holds the totals of the park's cells in these rows.
pub spec fn Tally.is_up_to(self, rows: [Row], suns: [Sun], park: ParkId) -> Bool {
  every proposal: ProposalId {
    @alone(proposal) == rules.park_total(rows, :only(proposal), suns, park, :lost)
      and @spared(proposal)
        == rules.park_total(rows, :proposed, suns, park, :lost)
          - rules.park_total(rows, :without(proposal), suns, park, :lost)
  }
}

pub fn Tally.new() -> Tally {
  claim every proposal: ProposalId { result.alone(proposal) == 0 and result.spared(proposal) == 0 }

  Tally {}
}

// Adds one sun's minutes on the park's cell in column `x`, given the beam that's over it.
pub fn Tally.add_sun(
  edit self,
  beam: Beam,
  sun: Sun,
  row: Row,
  x: Size,
  rows: ProofOnly<List<Row>>,
) {
  require x < row.existing.size, x < row.proposed.size, x < row.proposals.size
  proved require rows.last() == row, x < row.parks.size, row.parks[x] != no_park
  proved require beam.is_over(rows, sun, x)
  claim every proposal: ProposalId {
    @alone(proposal) == (old self).alone(proposal) + loss_from(rows, :only(proposal), sun, x)
      and @spared(proposal)
        == (old self).spared(proposal)
          + loss_from(rows, :proposed, sun, x)
          - loss_from(rows, :without(proposal), sun, x)
  }

  (existing, proposed) = (row.existing[x], row.proposed[x])
  prove every city: rules.City {
    surface = rules.height(rows, city, x)
    rules.is_lit(rows, city, sun, x)
      == (surface <= existing and rules.top(rows, city, sun, x) <= surface)
  } by {
    rule_proofs.shade_is_below_the_top(rows, city, sun, x, rules.height(rows, city, x))
  }

  if beam.before > existing { return }  // It's in shade today, so it has nothing to lose.
  if beam.tops.is_empty() { return }    // Most beams list no proposal, and this is quicker.

  lost = loss(beam.after, proposed, existing, sun)

  // A proposal that the beam doesn't list takes nothing alone, and leaving it out spares nothing.
  prove every proposal: ProposalId {
    lists(beam.tops, proposal)
      or (loss_from(rows, :only(proposal), sun, x) == 0
        and loss_from(rows, :without(proposal), sun, x) == lost)
  }

  for i, tops in beam.tops {
    invariant every proposal: ProposalId {
      if lists(beam.tops[..i], proposal) {
        @alone(proposal) == (old self).alone(proposal) + loss_from(rows, :only(proposal), sun, x)
          and @spared(proposal)
            == (old self).spared(proposal) + lost - loss_from(rows, :without(proposal), sun, x)
      } else {
        @alone(proposal) == (old self).alone(proposal)
          and @spared(proposal) == (old self).spared(proposal)
      }
    }

    is_owner = tops.proposal == row.proposals[x]
    alone = loss(tops.alone, if is_owner { proposed } else { existing }, existing, sun)
    without = loss(tops.without, if is_owner { existing } else { proposed }, existing, sun)
    prove not lists(beam.tops[..i], tops.proposal)
    @add(tops.proposal, alone, lost - without)
  }
}

// What a park's cell that's lit today loses in a city where it has this top and this surface.
fn loss(top: Int, surface: Int, existing: Int, sun: Sun) -> Int {
  is_built_over = surface > existing
  if is_built_over or top > surface { sun.minutes } else { 0 }
}

fn Tally.add(edit self, proposal: ProposalId, alone: Int, spared: Int) {
  claim every other: ProposalId {
    @alone(other) == (old self).alone(other) + (if other == proposal { alone } else { 0 })
      and @spared(other) == (old self).spared(other) + if other == proposal { spared } else { 0 }
  }

  edit figures = @figures.get_or_insert(proposal, Figures {})
  add_to(edit figures.alone, alone)
  add_to(edit figures.spared, spared)
}

// Lists the effects in the park's report, each with the share that the report gives it.
pub fn Tally.fill_in(
  take self,
  edit report: Report,
  suns: ProofOnly<List<Sun>>,
  rows: ProofOnly<List<Row>>,
) {
  proved require @is_up_to(rows, suns, report.park), report.is_right(rows, suns)
  claim identical(report, Report { ..old report, effects: report.effects })
  claim report.has_right_effects(rows, suns)

  prove every proposal: ProposalId {
    rules.park_total(rows, :proposed, suns, report.park, :charged_to(proposal)) >= 0
  } by {
    rule_proofs.charges_are_not_negative(rows, suns, report.park, proposal)
  }

  report.effects = effects_of(@figures, report.shares)
}

// Lists the proposals that have a share or a figure that isn't 0, in the order of their numbers.
fn effects_of(take all: Map<ProposalId, Figures>, shares: [Share]) -> List<Effect> {
  proved require every proposal: ProposalId { count_in(shares, proposal) <= 1 }
  claim every effect in result { is_from(effect, old all, shares) }
  claim every i in 1..result.size { result[i - 1].proposal < result[i].proposal }
  claim every proposal: ProposalId {
    result.count(effect => effect.proposal == proposal)
      == Int(count_in(shares, proposal) > 0 or figures_in(old all, proposal) != Figures {})
  }

  var effects = List<Effect>()
  for i, share in shares {
    invariant every effect in effects { is_from(effect, old all, shares) }
    invariant every proposal: ProposalId {
      done = count_in(shares[..i], proposal)
      effects.count(effect => effect.proposal == proposal) == done
        and all.get(proposal) == if done > 0 { none } else { (old all).get(proposal) }
    }

    prove count_in(shares, share.proposal) <= 1
    prove count_in(shares[..i], share.proposal) == 0
    figures = all.swap_remove(share.proposal) else Figures {}
    effects.push(figures.effect(share.proposal, share.lost))
  }

  // The proposals that are left are charged nothing.
  for proposal, figures in all {
    invariant every effect in effects { is_from(effect, old all, shares) }
    invariant every other: ProposalId {
      effects.count(effect => effect.proposal == other)
        == count_in(shares, other)
          + Int(not _rest.has(other) and figures_in(all, other) != Figures {})
    }

    if figures != Figures {} { effects.push(figures.effect(proposal, 0)) }
  }

  effects.sorted_by(effect => effect.proposal)
}

fn Figures.effect(self, proposal: ProposalId, share: Int) -> Effect {
  Effect { proposal, share, alone: @alone, spared: @spared }
}

spec fn count_in(shares: [Share], proposal: ProposalId) -> Int {
  shares.count(share => share.proposal == proposal)
}

spec fn figures_in(all: Map<ProposalId, Figures>, proposal: ProposalId) -> Figures {
  all.get(proposal) else Figures {}
}

// Whether the effect has its proposal's figures, and its share, or 0 if it has none.
spec fn is_from(effect: Effect, all: Map<ProposalId, Figures>, shares: [Share]) -> Bool {
  figures_in(all, effect.proposal) == Figures { alone: effect.alone, spared: effect.spared }
    and if count_in(shares, effect.proposal) == 0 {
      effect.share == 0
    } else {
      any share in shares {
        share.proposal == effect.proposal and share.lost == effect.share
      }
    }
}
