import random

fn tally_of(squares: [List<Tick>]) -> Tally {
  var tally = Tally()
  for days in squares { tally.add_square(days) }
  tally
}

// Each window is its first day, its last day and its count.
fn fullest(squares: [List<Tick>], max_days: MaxDays) -> List<(Int, Int, Int)> {
  tally_of(squares).fullest_windows(max_days).map(it => (it.days.first, it.days.last, it.count))
}

test "a wider window is listed only if it covers more" {
  squares: List<List<Tick>> = [[10, 3], [3, 12], [12], [25]]
  expect fullest(squares, 2) == [(12, 12, 2)]
  expect fullest(squares, 15) == [(12, 12, 2), (10, 12, 3)]
  expect fullest(squares, 16) == [(12, 12, 2), (10, 12, 3), (10, 25, 4)]
}

test "a square counts once, however many tiles it has" {
  expect fullest([[1, 1, 1, 2, 3], [9], [10]], 3) == [(10, 10, 1), (9, 10, 2)]
}

test "there's no window without a tile" {
  expect fullest([[], []], 60).is_empty() and fullest([], 1).is_empty()
}

// The model tries every window.
fn modeled_best(squares: [List<Tick>], reach: Int, max_days: Int) -> (Int, Int, Int)? {
  var windows = List<(Int, Int, Int)>()
  for first in -reach..reach {
    for last in first..first + max_days {
      count = squares.count(days => days.any(day => first <= day <= last))
      if count > 0 { windows.push((first, last, count)) }
    }
  }

  windows.max_by(((first, last, count)) => (count, first - last, last))
}

test "the windows are the best of all, for each limit" (seed: u32, max_days: MaxDays) {
  var rng = random.new(seed)
  reach = [2, 8, 40][rng.below(3)]
  squares: List<List<Tick>> = List.filled_by(rng.below(7), _ => {
    List.filled_by(rng.below(5), _ => rng.below(2 * reach) - reach)
  })

  var expected = List<(Int, Int, Int)>()
  for limit in 1..=max_days {
    if modeled_best(squares, reach, limit) is some(best) { expected.push_unique(best) }
  }

  expect fullest(squares, max_days) == expected
}
