// Sweeps a whole map, and returns what a test wants to look at.

import /account { Report }
import /ledger { Park }
import /row { Light, ParkId, Row }
import /shadows { Mapper, Output }
import /sun { Sun }
import ./cells { noon }

pub fn parks_in(rows: [Row]) -> List<Park> {
  var last_rows = Map<ParkId, Size>()
  for y, row in rows {
    for id in row.parks {
      if id != 0 { last_rows[id] = y }
    }
  }

  last_rows.map((id, last_row) => Park { id, last_row })
}

pub fn outputs(rows: [Row], suns: [Sun]) -> List<Output> {
  push_all(Mapper(rows[0].existing.size, suns, parks_in(rows)), rows)
}

fn push_all(take mapper: Mapper, rows: [Row]) -> List<Output> {
  var all = List<Output>()
  for row in rows { all.push(mapper.push(row)) }
  mapper.finish()
  all
}

pub fn sweep(rows: [Row], suns: [Sun]) -> List<Light> {
  outputs(rows, suns).map(output => output.light)
}

pub fn reports(rows: [Row], suns: [Sun]) -> List<Report> {
  outputs(rows, suns).flat_map(output => output.passed)
}

pub fn outputs_with_effects(rows: [Row], suns: [Sun]) -> List<Output> {
  push_all(Mapper.with_effects(rows[0].existing.size, suns, parks_in(rows)), rows)
}

pub fn reports_with_effects(rows: [Row], suns: [Sun]) -> List<Report> {
  outputs_with_effects(rows, suns).flat_map(output => output.passed)
}

// Returns each row's minutes afterwards, and the park's report, for a map that's one cell wide.
pub fn column_at_noon(rows: [Row]) -> (List<u32>, Report) {
  (sweep(rows, [noon]).map(light => light.after[0]), reports(rows, [noon])[0])
}
