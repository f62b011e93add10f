// What follows from the definitions in rules.stet. All of it is proved, so none has to be trusted.

import ./row { ParkId, ProposalId, Row }
import ./rules {
  City, caster, cell_gain, cell_light, cell_loss, culprit, has_a_part, height, is_blocked,
  is_blocked_by, is_built_over, is_lit, is_lost, is_on_map, is_raised, loss_from, park_total, rise,
  step_into, sunward_column, sunward_rows, top,
}
import ./sun { Sun, max_height }

// Raising buildings never adds sunlight to an unchanged cell. The two maps may be the existing and
// the proposed city of one sweep, or come from different sweeps. An unchanged cell keeps its
// height, and stays built over if it was.
pub proof fn raising_never_adds_sunlight(
  low: [Row],
  low_city: City,
  high: [Row],
  high_city: City,
  suns: [Sun],
  x: Int,
) {
  require is_raised(low, low_city, high, high_city),
    height(low, low_city, x) == height(high, high_city, x)
  require if is_built_over(low, low_city, x) { is_built_over(high, high_city, x) }
  claim cell_light(high, high_city, suns, x) <= cell_light(low, low_city, suns, x)

  prove every sun in suns {
    if is_lit(high, high_city, sun, x) { is_lit(low, low_city, sun, x) }
  } by {
    raising_never_unblocks(low, low_city, high, high_city, sun, x, height(low, low_city, x))
  }
}

pub proof fn raising_never_unblocks(
  low: [Row],
  low_city: City,
  high: [Row],
  high_city: City,
  sun: Sun,
  x: Int,
  level: Int,
) {
  require is_raised(low, low_city, high, high_city)
  decreases (low.size, max(step_into(low, sun, x) + 1, 0))
  claim if is_blocked(low, low_city, sun, x, level) { is_blocked(high, high_city, sun, x, level) }

  if is_on_map(low, x) {
    raising_never_unblocks(
      sunward_rows(low, sun, x),
      low_city,
      sunward_rows(high, sun, x),
      high_city,
      sun,
      sunward_column(low, sun, x),
      level + rise(low, sun, x),
    )
  }
}

// A proposal is only charged for a loss that it has a part in.
pub proof fn the_culprit_has_a_part(rows: [Row], sun: Sun, x: Int) {
  require is_lost(rows, :proposed, sun, x)
  claim has_a_part(rows, culprit(rows, :proposed, sun, x), sun, x)

  shade_is_below_the_top(rows, :existing, sun, x, height(rows, :existing, x))
  the_caster_blocks(rows, sun, x, height(rows, :existing, x))
}

proof fn the_caster_blocks(rows: [Row], sun: Sun, x: Int, level: Int) {
  decreases (rows.size, max(step_into(rows, sun, x) + 1, 0))
  claim if top(rows, :existing, sun, x) <= level < top(rows, :proposed, sun, x) {
    is_blocked_by(rows, caster(rows, :proposed, sun, x), sun, x, level)
  }

  if is_on_map(rows, x) {
    the_caster_blocks(
      sunward_rows(rows, sun, x),
      sun,
      sunward_column(rows, sun, x),
      level + rise(rows, sun, x),
    )
  }
}

pub proof fn shade_is_below_the_top(rows: [Row], city: City, sun: Sun, x: Int, level: Int) {
  require level >= -max_height
  decreases (rows.size, max(step_into(rows, sun, x) + 1, 0))
  claim is_blocked(rows, city, sun, x, level) == (level < top(rows, city, sun, x))

  if is_on_map(rows, x) {
    shade_is_below_the_top(
      sunward_rows(rows, sun, x),
      city,
      sun,
      sunward_column(rows, sun, x),
      level + rise(rows, sun, x),
    )
  }
}

// If a cell keeps its height and its sunlight, it keeps that sunlight whichever proposals are left
// out. So the code needn't look at it.
pub proof fn an_untouched_cell_loses_nothing(rows: [Row], city: City, suns: [Sun], x: Int) {
  require height(rows, :proposed, x) == height(rows, :existing, x),
    cell_loss(rows, :proposed, suns, x) == 0
  claim cell_loss(rows, city, suns, x) == 0

  prove every sun in suns {
    loss_from(rows, city, sun, x) <= loss_from(rows, :proposed, sun, x)
  } by {
    leaving_out_makes_no_new_block(rows, city, sun, x, height(rows, :existing, x))
  }
}

pub proof fn leaving_out_makes_no_new_block(rows: [Row], city: City, sun: Sun, x: Int, level: Int) {
  decreases (rows.size, max(step_into(rows, sun, x) + 1, 0))
  claim if is_blocked(rows, city, sun, x, level) {
    is_blocked(rows, :existing, sun, x, level) or is_blocked(rows, :proposed, sun, x, level)
  }

  if is_on_map(rows, x) {
    leaving_out_makes_no_new_block(
      sunward_rows(rows, sun, x),
      city,
      sun,
      sunward_column(rows, sun, x),
      level + rise(rows, sun, x),
    )
  }
}

// So the code can work out what's gained from the other three, and needn't add it up.
pub proof fn a_cell_balances(rows: [Row], suns: [Sun], x: Int) {
  claim cell_light(rows, :proposed, suns, x)
    == cell_light(rows, :existing, suns, x)
      - cell_loss(rows, :proposed, suns, x)
      + cell_gain(rows, :proposed, suns, x)
}

pub proof fn charges_are_not_negative(
  rows: [Row],
  suns: [Sun],
  park: ParkId,
  proposal: ProposalId,
) {
  decreases rows.size
  claim park_total(rows, :proposed, suns, park, :charged_to(proposal)) >= 0

  if rows.last() is some(row) {
    charges_are_not_negative(rows[..rows.size - 1], suns, park, proposal)
  }
}
