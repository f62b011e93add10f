import ./sun { Columns, Millimeters, Rows }

// Takes a picture in which a digit is a height in meters and a dot is the ground, and returns it
// with a # on each shaded cell.
fn shade(sun: Sun, picture: [Str]) -> List<Text> {
  var front = Front(sun, picture[0].size), shaded = List<Text>()
  for y, line in picture {
    heights: List<Height> = line.bytes.map(cell => Height(1000 * Int(cell.to_digit(10) else 0)))
    row = Row { existing: heights, proposed: heights }
    front.advance(row, y)

    var drawn = ""
    for x, cell in line.bytes {
      expect front.was_lit(row, x) == front.is_lit(row, x)
      drawn.push_char(if front.is_lit(row, x) { Char(cell) } else { '#' })
    }

    shaded.push(drawn)
  }

  shaded
}

fn light(columns: Columns, rows: Rows, drop: Millimeters) -> Sun {
  Sun { columns, rows, drop, minutes: 1 }
}

test "a shadow ends where the ray grazes the ground" {
  expect shade(light(0, 1, 1000), ["3.", "..", "..", ".."]) == ["3.", "#.", "#.", ".."]
}

test "a shadow covers a low roof and not a high one" {
  expect shade(light(0, 1, 1000), ["44", "23", "..", "..", ".."]) == ["44", "#3", "##", "##", ".."]
}

test "a shadow slants either way, and doesn't wrap around the edge" {
  picture = [".9.", "...", "...", "..."]
  expect shade(light(1, 1, 1000), picture) == [".9.", "..#", "...", "..."]
  expect shade(light(-1, 1, 1000), picture) == [".9.", "#..", "...", "..."]
}

test "a sun along the rows shades only the same row" {
  picture = ["...3...", "......."]
  expect shade(light(1, 0, 1000), picture) == ["...3##.", "......."]
  expect shade(light(-1, 0, 1000), picture) == [".##3...", "......."]
}

test "a sideways shadow has no gaps" {
  expect shade(light(3, 1, 3000), [".9......", "........", "........"])
    == [".9##....", "....###.", ".......#"]
}

test "a sideways ray doesn't slip past a thin wall" {
  picture = [".9...", ".9...", ".9..."]
  expect shade(light(40, 1, 40_000), picture) == [".9###", ".9###", ".9###"]
}
