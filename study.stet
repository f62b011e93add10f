// The part of a sweep that works out effects. It only reads what the rest of the sweep gives, so
// asking for effects can't change that, and a sweep that doesn't ask pays nothing for them.

import ./account { Report }
import ./beam_front { BeamFront }
import ./ledger { Park }
import ./row { Light, ParkId, Row, no_park }
import ./sun { Sun }
import ./tally { Tally }

pub type Study {
  fronts: List<BeamFront>,
  // A tally for each park that the sweep hasn't passed yet.
  tallies: Map<ParkId, Tally>,
}

pub fn Study.new(width: Size, suns: [Sun], parks: [Park]) -> Study {
  Study {
    fronts: suns.map(sun => BeamFront(sun, width)),
    tallies: Map.of(parks, park => (park.id, Tally())),
  }
}

// Takes row number `y`, with the light that it gets, and adds its cells to their parks.
pub fn Study.add_row(edit self, row: Row, y: Size, light: Light) {
  @fronts.parallel_each((_, edit front) => front.advance(row, y))

  for x, park in row.parks {
    if park == no_park { continue }

    // Leaving proposals out can't cost such a cell anything, and most cells are like that.
    if light.lost[x] == 0 and row.proposed[x] == row.existing[x] { continue }

    edit tally = @tallies.get(park) else panic("a row with a stray cell is refused")
    for front in @fronts { tally.add_sun(front.beams[x], row, x, front.sun.minutes) }
  }
}

// Closes the tallies of the parks that have been passed, and puts their effects in their reports.
pub fn Study.close(edit self, edit reports: [Report]) {
  for edit report in reports {
    tally = @tallies.swap_remove(report.park) else panic("a park is only reported once")
    report.effects = tally.effects(report.shares)
  }
}
