// What a ray would carry if proposals were left out. Each proposal has two cities of its own: one
// in which it's built alone, and one in which only it is left out. Away from its shadows those are
// like the existing and the proposed city, so a ray only carries the few that differ.

import hint
import ./row { ProposalId, Row }
import ./sun { Fall, Height, max_height }

// The tops over a cell in one proposal's two cities. ray.stet says what a top is.
pub data Tops { proposal: ProposalId, alone: Height, without: Height }

// A ray, with the tops of all the cities that it passes through.
pub data Beam {
  // The top in the existing city, and in the proposed one.
  before: Height = -max_height,
  after: Height = -max_height,
  // For a proposal that isn't listed, `alone` is `before` and `without` is `after`.
  tops: List<Tops> = [],
}

// Moves the beam onto column `x` of a row.
pub inline fn Beam.move_onto(edit self, row: Row, x: Size, fall: Fall) {
  require x < row.existing.size, x < row.proposed.size, x < row.proposals.size

  (existing, proposed) = (row.existing[x], row.proposed[x])

  // Most beams are in no proposal's shadow.
  if proposed != existing or not @tops.is_empty() {
    @move_tops(existing, proposed, row.proposals[x], fall)
  }

  @before = max(@before - fall, existing)
  @after = max(@after - fall, proposed)
}

fn Beam.move_tops(edit self, existing: Height, proposed: Height, owner: ProposalId, fall: Fall) {
  hint.no_inline()
  (before, after) = (@before, @after)

  // A proposal is dropped once its shadows end, or the list would grow with the rows.
  @tops.retain(tops => tops.alone != before or tops.without != after)
  if proposed != existing and not @tops.any(tops => tops.proposal == owner) {
    @tops.push(Tops { proposal: owner, alone: before, without: after })
  }

  for edit tops in @tops {
    is_owner = tops.proposal == owner
    tops.alone = max(tops.alone - fall, if is_owner { proposed } else { existing })
    tops.without = max(tops.without - fall, if is_owner { existing } else { proposed })
  }
}

// Becomes a copy of another beam. An assignment would allocate each time, and this seldom does.
pub inline fn Beam.copy_from(edit self, other: Beam) {
  (@before, @after) = (other.before, other.after)
  @tops.clear()
  for tops in other.tops { @tops.push(tops) }
}
