test "a ray straight down the rows stays in its column" {
  sun = Sun { columns: 0, rows: 2, drop: 1000, minutes: 1 }
  expect sun.step(each(0..5)) == Step { is_diagonal: false, fall: 500 }
}

test "a ray at 45 degrees always moves diagonally" {
  sun = Sun { columns: each(-7, 7), rows: 7, drop: 700, minutes: 1 }
  expect not sun.is_sideways()
  expect sun.step(each(0..9)) == Step { is_diagonal: true, fall: 100 }
}

test "a sun that's straight overhead casts no shadow" {
  expect Sun { columns: 0, rows: 0, drop: 1, minutes: 1 }.step(3).fall == max_fall
}

test "the largest numbers don't overflow" {
  sun = Sun { columns: -1_000_000, rows: 999_999, drop: 1_000_000_000_000, minutes: 1 }
  expect sun.step((1 << 56) - 1).fall == 1_000_000
  expect sun.step(999_999).fall == 1_000_000
}

test "a ray stays within a cell and a millimeter of the true line" (
  sun: Sun,
  start: u32,
  count: u8,
) {
  length = max(sun.columns.abs(), sun.rows)
  steps = List.filled_by(count, i => sun.step(Int(start) + i))
  if length == 0 or sun.drop >= max_fall * length {
    expect steps.all(step => step.fall == max_fall)
    return
  }

  diagonals = steps.count(step => step.is_diagonal)
  fallen = steps.sum(step => Int(step.fall))
  expect (diagonals * length - steps.size * min(sun.columns.abs(), sun.rows)).abs() < length
  expect (fallen * length - steps.size * sun.drop).abs() < length
}

test "a ray doesn't drift, even over more steps than its pattern has" {
  sun = each(
    Sun { columns: 1, rows: 1_000_000, drop: 1, minutes: 1 },
    Sun { columns: -1_000_000, rows: 999_999, drop: 999_999_999_999, minutes: 1 },
    Sun { columns: 999_983, rows: 618_034, drop: 17_452_406, minutes: 1 },
  )

  // How far the ray is off the true line, in units of 1 / length of a cell or a millimeter.
  length = max(sun.columns.abs(), sun.rows)
  var aside = 0, below = 0, worst = 0
  for n in 0..1_100_000 {
    step = sun.step(n)
    aside += Int(step.is_diagonal) * length - min(sun.columns.abs(), sun.rows)
    below += Int(step.fall) * length - sun.drop
    worst = max(worst, max(aside.abs(), below.abs()))
  }

  expect 2 * worst <= length
}
