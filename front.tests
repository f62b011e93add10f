import ./sun { Columns, Height, Millimeters, Rows }
import ./tests/helpers/cells { ground, roof, row_of, site }

// Takes a picture in which a digit is a height in meters and a dot is the ground, and returns it
// with a # on each shaded cell.
fn shade(sun: Sun, picture: [Str]) -> List<Text> {
  var front = Front(sun, picture[0].size), shaded = List<Text>()
  for y, line in picture {
    row = row_of(line.bytes.map(cell => roof(Height(1000 * Int(cell.to_digit(10) else 0)))))
    front.advance(row, y)

    var drawn = ""
    for x, cell in line.bytes {
      expect front.was_lit(row, x) == front.reaches_new_surface(row, x)
      drawn.push_char(if front.reaches_new_surface(row, x) { Char(cell) } else { '#' })
    }

    shaded.push(drawn)
  }

  shaded
}

fn light(columns: Columns, rows: Rows, drop: Millimeters) -> Sun {
  Sun { columns, rows, drop, minutes: 1 }
}

test "a shadow ends where the ray grazes the ground" {
  expect shade(light(0, 1, 1000), ["3.", "..", "..", ".."]) == ["3.", "#.", "#.", ".."]
}

test "a shadow covers a low roof and not a high one" {
  expect shade(light(0, 1, 1000), ["44", "23", "..", "..", ".."]) == ["44", "#3", "##", "##", ".."]
}

test "a shadow slants either way, and doesn't wrap around the edge" {
  picture = [".9.", "...", "...", "..."]
  expect shade(light(1, 1, 1000), picture) == [".9.", "..#", "...", "..."]
  expect shade(light(-1, 1, 1000), picture) == [".9.", "#..", "...", "..."]
}

test "a sun along the rows shades only the same row" {
  picture = ["...3...", "......."]
  expect shade(light(1, 0, 1000), picture) == ["...3##.", "......."]
  expect shade(light(-1, 0, 1000), picture) == [".##3...", "......."]
}

test "a sideways shadow has no gaps" {
  expect shade(light(3, 1, 3000), [".9......", "........", "........"])
    == [".9##....", "....###.", ".......#"]
}

test "a sideways ray doesn't slip past a thin wall" {
  picture = [".9...", ".9...", ".9..."]
  expect shade(light(40, 1, 40_000), picture) == [".9###", ".9###", ".9###"]
}

test "a ray passes between cells that touch only at a corner" {
  expect shade(light(1, 1, 1000), [".9", "9."]) == [".9", "9."]
}

test "each cell is flat, so a slope can shade itself" {
  // The ground descends a meter in two cells, and the light descends more steeply than that.
  expect shade(light(1, 0, 600), ["332211"]) == ["33#2#1"]
}

test "a diagonal wall that's drawn solid stops every ray" {
  sun = light(each(0..5), each(1..5), 100)
  expect shade(sun, ["...99", "..99.", ".99..", "99...", "9...."])
    .map(line => line.cut_last('9').1 else line)
    .all(behind => not behind.has('.'))
}

// Takes the cells along one ray, and returns who takes the sun from each. The ray descends a meter
// a cell, and is tried down a column and along a row.
fn culprits(cells: [Row]) -> List<ProposalId?> {
  line = row_of(cells)
  var along = Front(light(1, 0, 1000), cells.size), down = Front(light(0, 1, 1000), 1)
  along.advance(line, 0)
  for i, cell in cells {
    down.advance(cell, i)
    expect down.culprit(cell, 0) == along.culprit(line, i)
  }

  List.filled_by(cells.size, x => along.culprit(line, x))
}

test "where shadows overlap, the highest is to blame" {
  expect culprits([site(0, 9000, 1), site(0, 7000, 2), ground]) == [none, 1, 1]
  expect culprits([site(0, 7000, 1), site(0, 9000, 2), ground]) == [none, none, 2]
}

test "in a tie, the nearer proposal is to blame" {
  expect culprits([site(0, 9000, 1), site(0, 8000, 2), ground]) == [none, none, 2]
}

test "a proposal that hides in an existing shadow takes nothing" {
  expect culprits([roof(4000), site(0, 3000, 1), ground, ground, ground])
    .all(culprit => culprit is none)
}

test "a roof that's lowered into a shadow is its own proposal's loss" {
  expect culprits([roof(5000), site(6000, 0, 2)]) == [none, 2]
  expect culprits([site(7000, 5000, 1), site(6000, 0, 2)]) == [none, 2]
  expect culprits([site(5000, 8000, 1), site(6000, 0, 2)]) == [none, 1]
}
