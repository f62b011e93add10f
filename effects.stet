// What a committee that quotes a proposal's effects can rely on. `Mapper.push` claims that each
// report `has_right_effects`, and these follow from that, so they'd show a mistake in how it's
// defined.

import ./account { Effect, Report }
import ./row { ParkId, ProposalId, Row }
import ./rules {
  City, cell_loss, cell_total, height, is_blocked, is_on_map, loss_in, loss_of, park_loss,
  park_total, rise, row_loss, row_total, step_into, sunward_column, sunward_rows,
}
import ./sun { Sun }

// Whether the second map has the first one's existing heights and parks.
spec fn has_the_same_ground(rows: [Row], other: [Row], width: Int) -> Bool {
  rules.is_map(rows, width)
    and rules.is_map(other, width)
    and other.size == rows.size
    and every y, row in rows {
      other[y].existing == row.existing and other[y].parks == row.parks
    }
}

// What a report says of a proposal. One that isn't listed has no effect.
spec fn effect_in(report: Report, proposal: ProposalId) -> Effect {
  report.effects.first_where(effect => effect.proposal == proposal)
    else Effect { proposal, share: 0, alone: 0, spared: 0 }
}

// `alone` is the `lost` of a separate sweep, over a map in which every other proposal is left out.
pub proof fn alone_is_a_separate_runs_loss(
  report: Report,
  rows: [Row],
  separate: Report,
  other: [Row],
  proposal: ProposalId,
  suns: [Sun],
  width: Int,
) {
  require report.has_right_effects(rows, suns), separate.is_right(other, suns)
  require separate.park == report.park, has_the_same_ground(rows, other, width)
  require every y, row in rows {
    every x in 0..width {
      other[y].proposed[x]
        == if row.proposals[x] == proposal { row.proposed[x] } else { row.existing[x] }
    }
  }

  claim effect_in(report, proposal).alone == separate.lost

  parks_lose_the_same(rows, :only(proposal), other, suns, report.park, width)
}

// `spared` is how much less a separate sweep loses, over a map in which the proposal is left out.
pub proof fn spared_is_what_a_separate_run_keeps(
  report: Report,
  rows: [Row],
  separate: Report,
  other: [Row],
  proposal: ProposalId,
  suns: [Sun],
  width: Int,
) {
  require report.is_right(rows, suns),
    report.has_right_effects(rows, suns),
    separate.is_right(other, suns)
  require separate.park == report.park, has_the_same_ground(rows, other, width)
  require every y, row in rows {
    every x in 0..width {
      other[y].proposed[x]
        == if row.proposals[x] == proposal { row.existing[x] } else { row.proposed[x] }
    }
  }

  claim effect_in(report, proposal).spared == report.lost - separate.lost

  parks_lose_the_same(rows, :proposed, rows, suns, report.park, width)
  parks_lose_the_same(rows, :without(proposal), other, suns, report.park, width)
}

// Whether the second map proposes this city of the first.
spec fn proposes(rows: [Row], city: City, other: [Row], width: Int) -> Bool {
  has_the_same_ground(rows, other, width) and every y, row in rows {
    every x in 0..width {
      other[y].proposed[x]
        == if city.builds(row.proposals[x]) { row.proposed[x] } else { row.existing[x] }
    }
  }
}

proof fn parks_lose_the_same(
  rows: [Row],
  city: City,
  other: [Row],
  suns: [Sun],
  park: ParkId,
  width: Int,
) {
  require proposes(rows, city, other, width)
  decreases rows.size
  claim park_loss(rows, city, suns, park) == park_total(other, suns, park, :lost)

  if rows.size > 0 {
    parks_lose_the_same(rows[..rows.size - 1], city, other[..other.size - 1], suns, park, width)
    rows_lose_the_same(rows, city, other, suns, park, width, width)
  }
}

proof fn rows_lose_the_same(
  rows: [Row],
  city: City,
  other: [Row],
  suns: [Sun],
  park: ParkId,
  width: Int,
  end: Int,
) {
  require proposes(rows, city, other, width), rows.size > 0, end <= width
  decreases max(end, 0)
  claim row_loss(rows, city, suns, park, end) == row_total(other, suns, park, :lost, end)

  if end > 0 {
    rows_lose_the_same(rows, city, other, suns, park, width, end - 1)
    prove every sun in suns {
      loss_in(rows, city, sun, end - 1) == loss_of(other, sun, end - 1)
    } by {
      rays_meet_the_same(rows, city, other, sun, end - 1, height(rows, :existing, end - 1), width)
      rays_meet_the_same(rows, city, other, sun, end - 1, height(rows, city, end - 1), width)
    }
  }
}

proof fn rays_meet_the_same(
  rows: [Row],
  city: City,
  other: [Row],
  sun: Sun,
  x: Int,
  level: Int,
  width: Int,
) {
  require proposes(rows, city, other, width)
  decreases (rows.size, max(step_into(rows, sun, x) + 1, 0))
  claim is_blocked(rows, city, sun, x, level) == is_blocked(other, :proposed, sun, x, level)
  claim is_blocked(rows, :existing, sun, x, level) == is_blocked(other, :existing, sun, x, level)

  if is_on_map(rows, x) {
    rays_meet_the_same(
      sunward_rows(rows, sun, x),
      city,
      sunward_rows(other, sun, x),
      sun,
      sunward_column(rows, sun, x),
      level + rise(rows, sun, x),
      width,
    )
  }
}
