// Divides the 100 percent of a loss among its shares, in whole points.

pub type Percent = Int where 0 <= it <= 100

// One share of a loss, in cell-minutes.
pub type Loss = Int where it > 0

// How far a share's percentage is below the exact figure, where a whole point is `losses.sum()`.
spec fn shortfall(losses: [Int], percents: [Int], i: Int) -> Int {
  100 * (losses.get(i) else 0) - (percents.get(i) else 0) * losses.sum()
}

// Whether moving a point from one share to another would make the two less exact, or leave them as
// exact and favor the later one.
spec fn keeps_its_point(losses: [Int], percents: [Int], from: Int, to: Int) -> Bool {
  gap = shortfall(losses, percents, to) - shortfall(losses, percents, from)
  gap < losses.sum() or (gap == losses.sum() and from < to)
}

// Whether the percentages add up to 100, each is within a point, and no point is better moved.
pub spec fn is_rounding(losses: [Int], percents: [Int]) -> Bool {
  percents.size == losses.size
    and (losses.size == 0 or percents.sum() == 100)
    and (every i in 0..losses.size {
      -losses.sum() < shortfall(losses, percents, i) < losses.sum()
    })
    and every from in 0..losses.size {
      every to in 0..losses.size { keeps_its_point(losses, percents, from, to) }
    }
}

// Returns each share's percentage of their total, as a report does. Percentages can't be added over
// sweeps, so add up each proposal's shares, and pass them here in the order of their numbers.
//
// Each is rounded down, and the points that are left go to the largest remainders, or in a tie to
// the earlier share. So each is less than a point from the exact figure, and they add up to 100.
export fn percents_of(losses: [Loss]) -> List<Percent> {
  claim never panics
  claim is_rounding(losses, result)

  total = losses.sum(lost => i128(lost))
  var percents = losses.map(lost => Percent(Int(100 * i128(lost) / total)))
  var remainders = losses.map(lost => 100 * i128(lost) % total)
  prove every i in 0..losses.size { remainders[i] == 100 * losses[i] - percents[i] * total }
  proof remainders_add_up(losses, percents, remainders, total)
  for given in percents.sum()..100 {
    invariant percents.size == losses.size and remainders.size == losses.size
    invariant percents.sum() == given and remainders.sum() == (100 - given) * total
    invariant every i in 0..losses.size {
      remainders[i] == shortfall(losses, percents, i) and -total < remainders[i] < total
    }

    invariant every from in 0..losses.size {
      every to in 0..losses.size { keeps_its_point(losses, percents, from, to) }
    }

    at = remainders.find_max_by(remainder => remainder) else break  // There are no shares.
    prove remainders.sum() > 0
    prove every i in 0..losses.size { remainders[i] <= remainders[at] }
    prove every i in 0..at { remainders[i] < remainders[at] }
    prove remainders[at] > 0
    prove losses[at] <= total
    prove percents[at] < 100
    percents[at] += 1
    remainders[at] -= total
  }

  percents
}

// A larger share never has a smaller percentage.
pub proof fn rounding_keeps_the_order(losses: [Int], percents: [Int], larger: Size, smaller: Size) {
  require is_rounding(losses, percents), larger < losses.size, smaller < losses.size
  require losses[larger] > losses[smaller]
  claim percents[larger] >= percents[smaller]
}

// The rule leaves no choice, even in a tie.
pub proof fn there_is_one_rounding(losses: [Int], a: [Int], b: [Int]) {
  require is_rounding(losses, a), is_rounding(losses, b)
  claim a == b

  // If they differed by a point that's moved from one share to another, both couldn't be right to
  // keep it. So one is nowhere below the other, and they have the same sum.
  prove every i in 0..losses.size {
    every j in 0..losses.size { a[i] <= b[i] or a[j] >= b[j] }
  } by {
    // Here `a` keeps the point with share i, and `b` keeps it with share j.
    prove keeps_its_point(losses, a, i, j) and keeps_its_point(losses, b, j, i)
  }

  if every i in 0..a.size { a[i] <= b[i] } { no_item_is_less(a, b) } else { no_item_is_less(b, a) }
}

proof fn no_item_is_less(low: [Int], high: [Int]) {
  require low.size == high.size, every i in 0..low.size { low[i] <= high[i] }
  decreases low.size
  claim low.sum() < high.sum() or low == high

  if low.size > 0 { no_item_is_less(low[..low.size - 1], high[..high.size - 1]) }
}

proof fn remainders_add_up(losses: [Int], percents: [Int], remainders: [Int], total: Int) {
  require percents.size == losses.size, remainders.size == losses.size
  require every i in 0..losses.size { remainders[i] == 100 * losses[i] - percents[i] * total }
  decreases losses.size
  claim remainders.sum() == 100 * losses.sum() - percents.sum() * total

  if losses.size > 0 {
    last = losses.size - 1
    remainders_add_up(losses[..last], percents[..last], remainders[..last], total)
  }
}
