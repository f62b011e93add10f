import ./sun { Columns, Height, Millimeters, Rows }

// Takes a picture in which a digit is a height in meters and a dot is the ground, and returns it
// with a # on each shaded cell.
fn shade(sun: Sun, picture: [Str]) -> List<Text> {
  var front = Front(sun, picture[0].size), shaded = List<Text>()
  for y, line in picture {
    heights: List<Height> = line.bytes.map(cell => Height(1000 * Int(cell.to_digit(10) else 0)))
    row = Row {
      existing: heights,
      proposed: heights,
      proposals: List.filled(line.size, 0),
      parks: List.filled(line.size, 0),
    }

    front.advance(row, y)

    var drawn = ""
    for x, cell in line.bytes {
      expect front.was_lit(row, x) == front.is_lit(row, x)
      drawn.push_char(if front.is_lit(row, x) { Char(cell) } else { '#' })
    }

    shaded.push(drawn)
  }

  shaded
}

fn light(columns: Columns, rows: Rows, drop: Millimeters) -> Sun {
  Sun { columns, rows, drop, minutes: 1 }
}

test "a shadow ends where the ray grazes the ground" {
  expect shade(light(0, 1, 1000), ["3.", "..", "..", ".."]) == ["3.", "#.", "#.", ".."]
}

test "a shadow covers a low roof and not a high one" {
  expect shade(light(0, 1, 1000), ["44", "23", "..", "..", ".."]) == ["44", "#3", "##", "##", ".."]
}

test "a shadow slants either way, and doesn't wrap around the edge" {
  picture = [".9.", "...", "...", "..."]
  expect shade(light(1, 1, 1000), picture) == [".9.", "..#", "...", "..."]
  expect shade(light(-1, 1, 1000), picture) == [".9.", "#..", "...", "..."]
}

test "a sun along the rows shades only the same row" {
  picture = ["...3...", "......."]
  expect shade(light(1, 0, 1000), picture) == ["...3##.", "......."]
  expect shade(light(-1, 0, 1000), picture) == [".##3...", "......."]
}

test "a sideways shadow has no gaps" {
  expect shade(light(3, 1, 3000), [".9......", "........", "........"])
    == [".9##....", "....###.", ".......#"]
}

test "a sideways ray doesn't slip past a thin wall" {
  picture = [".9...", ".9...", ".9..."]
  expect shade(light(40, 1, 40_000), picture) == [".9###", ".9###", ".9###"]
}

test "a ray passes between cells that touch only at a corner" {
  expect shade(light(1, 1, 1000), [".9", "9."]) == [".9", "9."]
}

test "each cell is flat, so a slope can shade itself" {
  // The ground descends a meter in two cells, and the light descends more steeply than that.
  expect shade(light(1, 0, 600), ["332211"]) == ["33#2#1"]
}

test "a diagonal wall that's drawn solid stops every ray" {
  sun = light(each(0..5), each(1..5), 100)
  expect shade(sun, ["...99", "..99.", ".99..", "99...", "9...."])
    .map(line => line.cut_last('9').1 else line)
    .all(behind => not behind.has('.'))
}

// Takes the cells along one ray, each as its two heights in meters and its proposal, and returns
// who takes the sun from each. The ray descends a meter a cell, and is tried down a column and
// along a row.
fn culprits(cells: [(Int, Int, ProposalId)]) -> List<ProposalId?> {
  line = Row {
    existing: cells.map(cell => Height(1000 * cell.0)),
    proposed: cells.map(cell => Height(1000 * cell.1)),
    proposals: cells.map(cell => cell.2),
    parks: List.filled(cells.size, 0),
  }

  var along = Front(light(1, 0, 1000), cells.size), down = Front(light(0, 1, 1000), 1)
  along.advance(line, 0)
  for i in 0..cells.size {
    row = Row {
      existing: [line.existing[i]],
      proposed: [line.proposed[i]],
      proposals: [line.proposals[i]],
      parks: [0],
    }

    down.advance(row, i)
    expect down.culprit(row, 0) == along.culprit(line, i)
  }

  List.filled_by(cells.size, x => along.culprit(line, x))
}

const ground: (Int, Int, ProposalId) = (0, 0, 0)

test "where shadows overlap, the highest is to blame" {
  expect culprits([(0, 9, 1), (0, 7, 2), ground]) == [none, 1, 1]
  expect culprits([(0, 7, 1), (0, 9, 2), ground]) == [none, none, 2]
}

test "in a tie, the nearer proposal is to blame" {
  expect culprits([(0, 9, 1), (0, 8, 2), ground]) == [none, none, 2]
}

test "a proposal that hides in an existing shadow takes nothing" {
  expect culprits([(4, 4, 0), (0, 3, 1), ground, ground, ground]).all(culprit => culprit is none)
}

test "a roof that's lowered into a shadow is its own proposal's loss" {
  expect culprits([(5, 5, 0), (6, 0, 2)]) == [none, 2]
  expect culprits([(7, 5, 1), (6, 0, 2)]) == [none, 2]
  expect culprits([(5, 8, 1), (6, 0, 2)]) == [none, 1]
}
