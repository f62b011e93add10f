// The part of a sweep that works out effects. It only reads what the rest of the sweep gives, so
// asking for effects can't change that, and a sweep that doesn't ask pays nothing for them.

import ./account { Report }
import ./beam_front { BeamFront }
import ./ledger { Park }
import ./row { Light, ParkId, ProposalId, Row, no_park }
import ./rule_proofs
import ./rules { cell_loss, park_total, row_total }
import ./sun { Sun }
import ./tally { Tally }

pub type EffectsSweep {
  fronts: List<BeamFront>,
  // A tally for each park that the sweep hasn't passed yet.
  tallies: Map<ParkId, Tally>,
}
  claim not @tallies.has(no_park)

pub spec fn EffectsSweep.is_open(self, park: ParkId) -> Bool { @tallies.has(park) }

// Whether the fronts have been carried over these rows, and each tally holds its park's totals.
pub spec fn EffectsSweep.is_up_to(self, rows: [Row], suns: [Sun], width: Int) -> Bool {
  beam_front.all_follow(@fronts, suns, rows, width)
    and every park, tally in @tallies { tally.is_up_to(rows, suns, park) }
}

pub fn EffectsSweep.new(width: Size, suns: [Sun], parks: [Park]) -> EffectsSweep {
  claim result.is_up_to([], suns, width)
  claim every id: ParkId { result.is_open(id) == parks.any(park => park.id == id) }

  EffectsSweep {
    fronts: suns.map(sun => BeamFront(sun, width)),
    tallies: Map.of(parks, park => (park.id, Tally())),
  }
}

// Takes row number `y`, with the light that it gets, and adds its cells to their parks.
pub fn EffectsSweep.add_row(
  edit self,
  row: Row,
  y: Size,
  light: Light,
  suns: ProofOnly<List<Sun>>,
  rows: ProofOnly<List<Row>>,
) {
  spec earlier = rows[..rows.size - 1]

  proved require rows.last() == row, y == rows.size - 1, row.has_width(row.existing.size)
  proved require rules.is_light_on(light, rows, suns, row.existing.size)
  proved require @is_up_to(earlier, suns, row.existing.size)
  proved require every id in row.parks { id == no_park or @is_open(id) }
  claim @is_up_to(rows, suns, row.existing.size)
  claim every id: ParkId { @is_open(id) == (old self).is_open(id) }

  prove rows == earlier + [row]
  beam_front.advance_all(edit @fronts, row, y, suns, proof_only(earlier))

  for x, park in row.parks {
    invariant every id: ParkId { @tallies.has(id) == (old @tallies).has(id) }
    invariant every id, tally in @tallies {
      every proposal: ProposalId {
        tally.alone(proposal)
            == park_total(earlier, :only(proposal), suns, id, :lost)
              + row_total(rows, :only(proposal), suns, id, :lost, x)
          and tally.spared(proposal)
            == park_total(earlier, :proposed, suns, id, :lost)
              + row_total(rows, :proposed, suns, id, :lost, x)
              - park_total(earlier, :without(proposal), suns, id, :lost)
              - row_total(rows, :without(proposal), suns, id, :lost, x)
      }
    }

    if park == no_park { continue }

    // Leaving proposals out can't cost such a cell anything, and most cells are like that.
    if light.lost[x] == 0 and row.proposed[x] == row.existing[x] {
      prove every city: rules.City { cell_loss(rows, city, suns, x) == 0 } by {
        rule_proofs.an_untouched_cell_loses_nothing(rows, city, suns, x)
      }

      continue
    }

    edit tally = @tallies.get(park) else panic("a row with a stray cell is refused")
    add_cell(edit tally, @fronts, row, x, suns, rows)
  }
}

// Adds the cell in column `x` of the row that the fronts have just reached.
fn add_cell(
  edit tally: Tally,
  fronts: [BeamFront],
  row: Row,
  x: Size,
  suns: ProofOnly<List<Sun>>,
  rows: ProofOnly<List<Row>>,
) {
  proved require rows.last() == row, row.has_width(row.existing.size), x < row.existing.size
  proved require row.parks[x] != no_park,
    beam_front.all_follow(fronts, suns, rows, row.existing.size)
  claim every proposal: ProposalId {
    tally.alone(proposal) == (old tally).alone(proposal) + cell_loss(rows, :only(proposal), suns, x)
      and tally.spared(proposal)
        == (old tally).spared(proposal)
          + cell_loss(rows, :proposed, suns, x)
          - cell_loss(rows, :without(proposal), suns, x)
  }

  for front in fronts {
    tally.add_sun(front.beams[x], front.course.sun, row, x, rows)
  }
}

// Closes the tallies of the parks that have been passed, and puts their effects in their reports.
pub fn EffectsSweep.close(
  edit self,
  edit reports: [Report],
  suns: ProofOnly<List<Sun>>,
  rows: ProofOnly<List<Row>>,
) {
  proved require every park, tally in @tallies { tally.is_up_to(rows, suns, park) }
  proved require every report in reports { report.is_right(rows, suns) and @is_open(report.park) }
  proved require every id: ParkId { reports.count(report => report.park == id) <= 1 }
  claim identical(@fronts, old @fronts)
  claim every park, tally in @tallies { tally.is_up_to(rows, suns, park) }
  claim every id: ParkId {
    @is_open(id) == ((old self).is_open(id) and not (old reports).any(report => report.park == id))
  }

  claim reports.map(report => report.park) == (old reports).map(report => report.park)
  claim every report in reports {
    report.is_right(rows, suns) and report.has_right_effects(rows, suns)
  }

  for i in 0..reports.size {
    invariant every park, tally in @tallies { tally.is_up_to(rows, suns, park) }
    invariant every id: ParkId {
      @tallies.has(id)
        == ((old @tallies).has(id) and not (old reports)[..i].any(report => report.park == id))
    }

    spec id = reports[i].park
    prove (old reports).count(report => report.park == id) <= 1
    tally = @tallies.swap_remove(reports[i].park) else panic("a park is only reported once")
    tally.fill_in(edit reports[i], suns, rows)
  }
}
