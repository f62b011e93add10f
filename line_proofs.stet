// Ties the shade that rules.stet defines to the true, straight line from a cell to the sun. What's
// claimed here says nothing of steps or rounding, so it would show a mistake in how rays are
// traced.

import ./row { Row }
import ./rules {
  City, height, is_blocked, is_lit, is_on_map, rise, step_into, sunward_column, sunward_rows,
}
import ./sun { Sun, a_ray_keeps_its_course, a_ray_keeps_its_slope, is_near }

// A cell that's seen from column `x` of the last row, when looking toward the sun.
pub spec data Sighting {
  column: Int,
  row: Int,
  // How many cells away it is, along the axis that the light follows more closely.
  distance: Int,
}

// The sun's `columns`, `rows` and `drop` take its light this far along that axis.
spec fn length(sun: Sun) -> Int { max(sun.columns.abs(), sun.rows) }

// Whether the cell is less than a cell away from the true line.
pub spec fn Sighting.is_on_the_line(self, rows: [Row], sun: Sun, x: Int) -> Bool {
  is_near(x - @column, @distance * sun.columns, length(sun))
    and is_near(rows.size - 1 - @row, @distance * sun.rows, length(sun))
}

// The cell's height, unless it's outside the map.
spec fn Sighting.height(self, rows: [Row], city: City) -> Int? {
  if 0 <= @row < rows.size and is_on_map(rows[..@row + 1], @column) {
    height(rows[..@row + 1], city, @column)
  } else {
    none
  }
}

// How far a height there is above the true line, in units of 1 / length of a millimeter.
spec fn Sighting.excess(self, top: Int, sun: Sun, ground: Int) -> Int {
  (top - ground) * length(sun) - @distance * sun.drop
}

// No shadow is made up. If a cell is shaded and isn't built over, something on its line to the sun
// stands above that line.
pub proof fn shade_has_a_cause(rows: [Row], city: City, sun: Sun, x: Int, width: Int) {
  require rules.is_map(rows, width), not is_lit(rows, city, sun, x)
  require not rules.is_built_over(rows, city, x)
  claim any cell: Sighting {
    cell.distance > 0
      and cell.is_on_the_line(rows, sun, x)
      and cell.height(rows, city) is some(top)
      and cell.excess(top, sun, height(rows, city, x)) > 0
  }

  spec level = height(rows, city, x)
  spec distance = nearest_block(rows, city, sun, x, level)
  a_block_is_hit(rows, city, sun, x, level, width)
  a_ray_keeps_its_slope(sun, step_into(rows, sun, x), distance)
  the_ray_is_on_the_line(rows, sun, x, distance)
}

// No shadow is missed. If a cell is lit, its line to the sun has a way through at every distance: a
// cell that's outside the map, or that's less than a millimeter above the line.
pub proof fn light_has_a_way(rows: [Row], city: City, sun: Sun, x: Int, width: Int, distance: Int) {
  require rules.is_map(rows, width), is_on_map(rows, x), is_lit(rows, city, sun, x)
  require length(sun) > 0, distance > 0
  claim any cell: Sighting {
    cell.distance == distance
      and cell.is_on_the_line(rows, sun, x)
      and if cell.height(rows, city) is some(top) {
        cell.excess(top, sun, height(rows, city, x)) < length(sun)
      }
  }

  a_hit_blocks(rows, city, sun, x, height(rows, city, x), width, distance)
  a_ray_keeps_its_slope(sun, step_into(rows, sun, x), distance)
  the_ray_is_on_the_line(rows, sun, x, distance)
}

// The cell that the traced ray passes over at this distance.
spec fn traced(rows: [Row], sun: Sun, x: Int, distance: Int) -> Sighting {
  diagonals = sun.diagonals(step_into(rows, sun, x), distance)
  across = if sun.is_sideways() { distance } else { diagonals }
  Sighting {
    column: if sun.columns > 0 { x - across } else { x + across },
    row: rows.size - 1 - if sun.is_sideways() { diagonals } else { distance },
    distance,
  }
}

proof fn the_ray_is_on_the_line(rows: [Row], sun: Sun, x: Int, distance: Int) {
  require distance >= 0
  claim if length(sun) > 0 { traced(rows, sun, x, distance).is_on_the_line(rows, sun, x) }

  if length(sun) > 0 {
    a_ray_keeps_its_course(sun, step_into(rows, sun, x), distance)
  }
}

// Whether the ray to the point at height `level` runs into the cell at this distance.
spec fn is_hit(rows: [Row], city: City, sun: Sun, x: Int, level: Int, distance: Int) -> Bool {
  traced(rows, sun, x, distance).height(rows, city) is some(top)
    and top > level + sun.descent(step_into(rows, sun, x), distance)
}

spec fn nearest_block(rows: [Row], city: City, sun: Sun, x: Int, level: Int) -> Int {
  decreases (rows.size, max(step_into(rows, sun, x) + 1, 0))
  claim result >= 0

  if not is_on_map(rows, x) or height(rows, city, x) > level { return 0 }
  1 + nearest_block(
    sunward_rows(rows, sun, x),
    city,
    sun,
    sunward_column(rows, sun, x),
    level + rise(rows, sun, x),
  )
}

proof fn a_block_is_hit(rows: [Row], city: City, sun: Sun, x: Int, level: Int, width: Int) {
  require rules.is_map(rows, width), is_blocked(rows, city, sun, x, level)
  decreases (rows.size, max(step_into(rows, sun, x) + 1, 0))
  claim is_hit(rows, city, sun, x, level, nearest_block(rows, city, sun, x, level))

  if height(rows, city, x) <= level {
    a_block_is_hit(
      sunward_rows(rows, sun, x),
      city,
      sun,
      sunward_column(rows, sun, x),
      level + rise(rows, sun, x),
      width,
    )
  }
}

proof fn a_hit_blocks(
  rows: [Row],
  city: City,
  sun: Sun,
  x: Int,
  level: Int,
  width: Int,
  distance: Int,
) {
  require rules.is_map(rows, width), is_on_map(rows, x), distance >= 0
  decreases distance
  claim if is_hit(rows, city, sun, x, level, distance) { is_blocked(rows, city, sun, x, level) }

  if distance > 0 and is_hit(rows, city, sun, x, level, distance) {
    a_hit_blocks(
      sunward_rows(rows, sun, x),
      city,
      sun,
      sunward_column(rows, sun, x),
      level + rise(rows, sun, x),
      width,
      distance - 1,
    )
  }
}
