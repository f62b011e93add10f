// What each proposal would take from one park alone, and what leaving it out would spare.

import ./account { Effect, Share, count_is_full }
import ./beam { Beam }
import ./row { ProposalId, Row }
import ./sun { Minutes }

data Figures { share: Int = 0, alone: Int = 0, spared: Int = 0 }

// Only lists the proposals whose shadows have reached the park.
pub type Tally { figures: Map<ProposalId, Figures> = Map() }

pub fn Tally.new() -> Tally { Tally {} }

// Adds one sun's minutes on the park's cell in column `x`, given the beam that's over it.
pub fn Tally.add_sun(edit self, beam: Beam, row: Row, x: Size, minutes: Minutes) {
  require x < row.existing.size, x < row.proposed.size, x < row.proposals.size

  (existing, proposed) = (row.existing[x], row.proposed[x])
  if beam.before > existing { return }  // It's in shade today, so it has nothing to lose.

  lost = loss(beam.after, proposed, existing, minutes)
  for tops in beam.tops {
    is_owner = tops.proposal == row.proposals[x]
    alone = loss(tops.alone, if is_owner { proposed } else { existing }, existing, minutes)
    without = loss(tops.without, if is_owner { existing } else { proposed }, existing, minutes)
    @add(tops.proposal, alone, lost - without)
  }
}

// What a park's cell that's lit today loses in a city where it has this top and this surface.
fn loss(top: Int, surface: Int, existing: Int, minutes: Minutes) -> Int {
  is_built_over = surface > existing
  if is_built_over or top > surface { minutes } else { 0 }
}

fn Tally.add(edit self, proposal: ProposalId, alone: Int, spared: Int) {
  edit figures = @figures.get_or_insert(proposal, Figures {})
  figures.alone = figures.alone.checked_add(alone) else count_is_full()
  figures.spared = figures.spared.checked_add(spared) else count_is_full()
}

// Puts the park's shares beside the other two figures.
pub fn Tally.effects(take self, shares: [Share]) -> List<Effect> {
  var all = @figures
  for share in shares {
    all.get_or_insert(share.proposal, Figures {}).share = share.lost
  }

  all
    .map((proposal, figures) => {
      Effect { proposal, share: figures.share, alone: figures.alone, spared: figures.spared }
    })
    .filter(effect => effect.share != 0 or effect.alone != 0 or effect.spared != 0)
    .sorted_by(effect => effect.proposal)
}
