// Divides the 100 percent of a loss among its shares, in whole points.

pub type Percent = Int where 0 <= it <= 100

// One share of a loss, in cell-minutes.
pub type Loss = Int where it > 0

// Returns each share's percentage of their total, as a report does. Percentages can't be added over
// sweeps, so add up each proposal's shares, and pass them here in the order of their numbers.
//
// Each is rounded down, and the points that are left go to the largest remainders, or in a tie to
// the earlier share. So each is less than a point from the exact figure, and they add up to 100.
export fn percents_of(losses: [Loss]) -> List<Percent> {
  total = losses.sum(lost => i128(lost))
  var percents = losses.map(lost => Percent(Int(100 * i128(lost) / total)))
  var remainders = losses.map(lost => 100 * i128(lost) % total)
  for _ in percents.sum()..100 {
    at = remainders.find_max_by(remainder => remainder) else break
    percents[at] += 1
    remainders[at] -= total
  }

  percents
}
