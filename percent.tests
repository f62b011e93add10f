import ./tests/helpers/model

test "a share gets the nearest whole percentage, where those add up to 100" {
  expect percents_of([240]) == [100]
  expect percents_of([180, 60]) == [75, 25]
  expect percents_of([60, 120]) == [33, 67]
  expect percents_of([18_000, 60]) == [100, 0]
}

test "with no shares, there are no percentages" { expect percents_of([]) == [] }

test "the points that are left go to the largest remainders" {
  // The nearest whole numbers would add up to 99, and then to 101.
  expect percents_of([103, 204, 693]) == [10, 21, 69]
  expect percents_of([107, 206, 687]) == [11, 20, 69]
}

test "in a tie, the earlier share gets the point" {
  expect percents_of([60, 60, 60]) == [34, 33, 33]
  expect percents_of([1, 7]) == [13, 87]
  expect percents_of([7, 1]) == [88, 12]
}

test "shares that are all under half a percent still add up to 100" {
  expect percents_of(List.filled(250, Loss(15))) == List.filled_by(250, i => Percent(Int(i < 100)))
}

test "the largest shares are told apart, though their total is beyond 64 bits" {
  most = Int.max_value()
  expect percents_of([most]) == [100]
  expect percents_of([most - 1, 1, most, most - 1]) == [33, 0, 34, 33]
}

fn check(losses: [Loss]) {
  percents = percents_of(losses)
  expect percents == model.percents_of(losses)
  expect losses.is_empty() or percents.sum() == 100

  total = losses.sum(lost => i128(lost))
  for i, lost in losses {
    expect (percents[i] * total - 100 * i128(lost)).abs() < total
    for j, other in losses { expect lost <= other or percents[i] >= percents[j] }
  }
}

test "any shares' percentages are the model's, close, in order, and add up" (losses: List<Loss>) {
  check(losses)
}

test "so are those of small shares, which often tie" (draws: List<u8>) {
  check(draws.map(draw => Loss(1 + Int(draw) % 8)))
}
