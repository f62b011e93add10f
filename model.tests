// A slow, plain model. It holds the whole map, and looks from each cell toward each sun.

import ./row { Light, Row }
import ./sun { Sun }

// A cell on the line toward the sun, and how far the ray descends from there.
data Sighted { x: Int, y: Int, descent: Int }

fn nearest(numerator: Int, denominator: Int) -> Int {
  (2 * numerator + denominator).floor_div(2 * denominator)
}

// Returns the cells between a cell and the sun, nearest first.
fn line_of_sight(sun: Sun, width: Int, x: Int, y: Int) -> List<Sighted> {
  (across, side) = (sun.columns.abs(), sun.columns.sign())
  length = max(across, sun.rows)
  if length == 0 { return [] }

  // A ray's position counts from just outside the map.
  here = 1 + if across <= sun.rows { y } else if side > 0 { x } else { width - 1 - x }
  var cells = List<Sighted>()
  for there in reverse 1..here {
    moved = [across, sun.rows, sun.drop].map(amount => {
      nearest(amount * here, length) - nearest(amount * there, length)
    })

    cells.push(Sighted { x: x - side * moved[0], y: y - moved[1], descent: moved[2] })
  }

  cells.filter(cell => 0 <= cell.x < width and cell.y >= 0)
}

fn was_lit(rows: [Row], sun: Sun, x: Int, y: Int) -> Bool {
  line_of_sight(sun, rows[y].existing.size, x, y).all(cell => {
    rows[cell.y].existing[cell.x] - cell.descent <= rows[y].existing[x]
  })
}

fn is_lit(rows: [Row], sun: Sun, x: Int, y: Int) -> Bool {
  line_of_sight(sun, rows[y].proposed.size, x, y).all(cell => {
    rows[cell.y].proposed[cell.x] - cell.descent <= rows[y].proposed[x]
  })
}

pub fn light_on(rows: [Row], suns: [Sun], y: Int) -> Light {
  var light = Light { before: [], after: [], lost: [] }
  for x in 0..rows[y].existing.size {
    light.before.push(minutes(suns.filter(sun => was_lit(rows, sun, x, y))))
    light.after.push(minutes(suns.filter(sun => is_lit(rows, sun, x, y))))
    light.lost.push(
      minutes(suns.filter(sun => was_lit(rows, sun, x, y) and not is_lit(rows, sun, x, y)))
    )
  }

  light
}

fn minutes(suns: [Sun]) -> u32 { u32(suns.sum(sun => Int(sun.minutes))) }
