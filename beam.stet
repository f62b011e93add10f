// What a ray would carry if proposals were left out. Each proposal has two cities of its own: one
// in which it's built alone, and one in which only it is left out. Away from its shadows those are
// like the existing and the proposed city, so a ray only carries the few that differ.

import ./row { ProposalId, Row }
import ./rules { height, top }
import ./sun { Fall, Height, Sun, max_height }

// The tops over a cell in one proposal's two cities. ray.stet says what a top is.
pub data Tops { proposal: ProposalId, alone: Height, without: Height }

// A ray, with the tops of all the cities that it passes through.
pub data Beam {
  // The top in the existing city, and in the proposed one.
  before: Height = -max_height,
  after: Height = -max_height,
  // For a proposal that isn't listed, `alone` is `before` and `without` is `after`.
  tops: List<Tops> = [],
}

pub spec fn lists(all: [Tops], proposal: Int) -> Bool { all.any(tops => tops.proposal == proposal) }

pub spec fn has_no_repeats(all: [Tops]) -> Bool {
  every i, tops in all {
    every j in 0..i { all[j].proposal != tops.proposal }
  }
}

// Whether these are the tops over column `x` of the last row, for each proposal whose own differ.
pub spec fn are_over(all: [Tops], rows: [Row], sun: Sun, x: Int) -> Bool {
  has_no_repeats(all)
    and (every tops in all {
      tops.alone == top(rows, :only(tops.proposal), sun, x)
        and tops.without == top(rows, :without(tops.proposal), sun, x)
    })
    and every proposal: ProposalId {
      lists(all, proposal)
        or (top(rows, :only(proposal), sun, x) == top(rows, :existing, sun, x)
          and top(rows, :without(proposal), sun, x) == top(rows, :proposed, sun, x))
    }
}

// Whether this is the beam that passes over column `x` of the last row. If the cell changes, its
// proposal is listed even where its tops don't differ.
pub spec fn Beam.is_over(self, rows: [Row], sun: Sun, x: Int) -> Bool {
  @before == top(rows, :existing, sun, x)
    and @after == top(rows, :proposed, sun, x)
    and are_over(@tops, rows, sun, x)
    and if height(rows, :proposed, x) != height(rows, :existing, x) {
      lists(@tops, rules.proposal_at(rows, x))
    }
}

// Moves the beam onto column `x` of a row, from the next cell toward the sun.
pub inline fn Beam.move_onto(
  edit self,
  row: Row,
  x: Size,
  fall: Fall,
  sun: ProofOnly<Sun>,
  rows: ProofOnly<List<Row>>,
) {
  spec source = rules.sunward_rows(rows, sun, x)
  spec source_x = rules.sunward_column(rows, sun, x)

  require x < row.existing.size, x < row.proposed.size, x < row.proposals.size
  proved require rows.last() == row, fall == rules.rise(rows, sun, x)
  proved require @is_over(source, sun, source_x)
  claim @is_over(rows, sun, x)

  (existing, proposed) = (row.existing[x], row.proposed[x])
  prove every city: rules.City {
    top(rows, city, sun, x) == max(
      top(source, city, sun, source_x) - fall,
      if city.builds(row.proposals[x]) { proposed } else { existing },
    )
  }

  // Most beams are in no proposal's shadow.
  if proposed != existing or not @tops.is_empty() {
    @relist(row.proposals[x], proposed != existing, sun, proof_only(source), proof_only(source_x))
    spec listed = @tops
    move_tops(edit @tops, existing, proposed, row.proposals[x], fall)
    prove every proposal: ProposalId {
      if lists(listed, proposal) { lists(@tops, proposal) }
    }
  }

  @before = max(@before - fall, existing)
  @after = max(@after - fall, proposed)
}

// Drops the proposals whose shadows have ended, or the list would grow with the rows. Then lists
// the next cell's proposal, if that cell changes.
fn Beam.relist(
  edit self,
  owner: ProposalId,
  is_changed: Bool,
  sun: ProofOnly<Sun>,
  rows: ProofOnly<List<Row>>,
  x: ProofOnly<Int>,
) {
  proved require @is_over(rows, sun, x)
  claim are_over(@tops, rows, sun, x) and @before == old @before and @after == old @after
  claim if is_changed { lists(@tops, owner) }

  (before, after) = (@before, @after)
  @tops.retain(tops => tops.alone != before or tops.without != after)
  prove has_no_repeats(@tops)
  prove are_over(@tops, rows, sun, x)
  if is_changed and not @tops.any(tops => tops.proposal == owner) {
    @tops.push(Tops { proposal: owner, alone: before, without: after })
  }
}

fn move_tops(edit all: [Tops], existing: Height, proposed: Height, owner: ProposalId, fall: Fall) {
  claim every i, tops in all {
    is_owner = tops.proposal == owner
    tops.proposal == (old all)[i].proposal
      and tops.alone == max((old all)[i].alone - fall, if is_owner { proposed } else { existing })
      and tops.without
        == max((old all)[i].without - fall, if is_owner { existing } else { proposed })
  }

  for edit tops in all {
    is_owner = tops.proposal == owner
    tops.alone = max(tops.alone - fall, if is_owner { proposed } else { existing })
    tops.without = max(tops.without - fall, if is_owner { existing } else { proposed })
  }
}

// Becomes a copy of another beam. An assignment would allocate each time, and this seldom does.
pub inline fn Beam.copy_from(edit self, other: Beam) {
  claim identical(self, other)

  (@before, @after) = (other.before, other.after)
  @tops.clear()
  for tops in other.tops { @tops.push(tops) }
}
