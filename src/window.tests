fn window(first: Tick, last: Tick) -> Window? { Window { first, last } }

test "the tightest window has a tile of each square" {
  expect tightest([[4, 10, 15, 24, 26], [0, 9, 12, 20], [5, 18, 22, 30]]) == window(20, 24)
  expect tightest([[1, 30], [2, 20]]) == window(1, 2)
}

test "a tie goes to the newest" {
  expect tightest([[1, 11, 21], [3, 13, 24]]) == window(11, 13)
  expect tightest([[7, 3, 7, 5]]) == window(7, 7)
}

test "a square with no tiles is left out" {
  expect tightest([[], [3], [], [5]]) == window(3, 5)
  expect tightest([[], []]) is none and tightest([]) is none
}

test "times may be at the ends of their range" {
  expect tightest([[-tick_reach], [tick_reach]]) == window(-tick_reach, tick_reach)
  expect tightest([[-tick_reach, tick_reach]]) == window(tick_reach, tick_reach)
}
