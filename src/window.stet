// Finds the tightest window of time in which each square has a tile.

const tick_reach = 1 << 59

// A time in any one unit, such as days or microseconds.
pub type Tick = Int where -tick_reach <= it <= tick_reach

// It includes both of its ends.
pub data Window { first: Tick, last: Tick }

// It has every Tick, in any unit.
pub const all_time = Window { first: -tick_reach, last: tick_reach }

pub fn Window.has(self, time: Tick) -> Bool { @first <= time <= @last }

pub fn Window.width(self) -> Int { @last - @first }

// A square that has no times can't be covered by any window, so it doesn't count.
pub spec fn covers(window: Window, squares: [List<Tick>]) -> Bool {
  every times in squares {
    times.size == 0 or any time in times { window.first <= time <= window.last }
  }
}

// The rival isn't narrower, and if it's just as narrow then it isn't newer.
pub spec fn is_no_worse(window: Window, rival: Window) -> Bool {
  (width, rival_width) = (window.last - window.first, rival.last - rival.first)
  width < rival_width or (width == rival_width and window.last >= rival.last)
}

// Takes the times of each square's tiles, in any order. For n tiles, it takes n log n steps.
pub fn tightest(squares: [List<Tick>]) -> Window? {
  claim (result is none) == every times in squares { times.size == 0 }
  claim if result is some(window) { covers(window, squares) }
  claim if result is some(window) {
    every rival: Window {
      if covers(rival, squares) { is_no_worse(window, rival) }
    }
  }

  var gaps = List<Gap>()
  for at, times in squares {
    invariant every window: Window { escapes(window, gaps) == covers(window, squares[..at]) }
    invariant (gaps.size == 0) == every earlier in squares[..at] { earlier.size == 0 }

    if not times.is_empty() { gaps.append(gaps_between(times.sorted())) }
  }

  prove covers(all_time, squares)
  tightest_past(gaps)
}

// Takes all of the squares' gaps, in any order. One that several squares have need only come once.
pub fn tightest_past(take gaps: List<Gap>) -> Window? {
  proved require gaps.size == 0 or any gap in gaps { gap.after == long_ago }
  proved require every gap in gaps { gap.before != long_ago }
  claim if result is some(window) { (old gaps).size > 0 and escapes(window, old gaps) }
  claim every rival: Window {
    if (old gaps).size > 0 and escapes(rival, old gaps) {
      result is some(window) and is_no_worse(window, rival)
    }
  }

  gaps.sort_by_int(gap => -gap.before)
  tightest_escape(gaps)
}

pub const long_ago = -tick_reach - 1
pub const far_ahead = tick_reach + 1

pub type Bound = Int where long_ago <= it <= far_ahead

// A stretch of time in which one square has no tile. It excludes both of its ends. A window covers
// that square unless it fits inside one of its gaps.
pub data Gap { after: Bound, before: Bound }

pub spec fn escapes(window: Window, gaps: [Gap]) -> Bool {
  every gap in gaps { window.first <= gap.after or gap.before <= window.last }
}

// The gap ends at its square's first tile in the window.
pub spec fn leads_into(gap: Gap, window: Window) -> Bool {
  gap.after < window.first <= gap.before <= window.last
}

pub fn gaps_between(times: [Tick]) -> List<Gap> {
  proved require every j in 0..times.size {
    every i in 0..j { times[i] <= times[j] }
  }

  claim every window: Window {
    escapes(window, result) == any time in times { window.first <= time <= window.last }
  }

  claim every window: Window {
    result.count(gap => leads_into(gap, window))
      == Int(any time in times { window.first <= time <= window.last })
  }

  claim result.size > 0 and result[0].after == long_ago
  claim every gap in result { gap.before != long_ago }
  claim times.size == 0 or every gap in result { gap.after != long_ago or gap.before != far_ahead }

  var gaps = List<Gap>(), previous: Bound = long_ago
  for at, time in times {
    invariant previous == if at == 0 { long_ago } else { times[at - 1] }
    invariant every window: Window {
      escapes(window, gaps)
        == (previous < window.first and previous <= window.last
          or any earlier in times[..at] { window.first <= earlier <= window.last })
    }

    invariant every window: Window {
      gaps.count(gap => leads_into(gap, window))
        == Int(any earlier in times[..at] { window.first <= earlier <= window.last })
    }

    gaps.push(Gap { after: previous, before: time })
    previous = time
  }

  gaps.push(Gap { after: previous, before: far_ahead })
  gaps
}

// Moves the window's end back through the ends of the gaps, which come latest first. Each gap that
// it enters pulls the window's start back to that gap's start.
fn tightest_escape(gaps: [Gap]) -> Window? {
  proved require every j in 0..gaps.size {
    every i in 0..j { gaps[i].before >= gaps[j].before }
  }

  proved require gaps.size == 0 or any gap in gaps { gap.after == long_ago }
  proved require every gap in gaps { gap.before != long_ago }
  claim if result is some(window) { gaps.size > 0 and escapes(window, gaps) }
  claim every rival: Window {
    if gaps.size > 0 and escapes(rival, gaps) {
      result is some(window) and is_no_worse(window, rival)
    }
  }

  var first: Tick = tick_reach, best: Window? = none
  for at, gap in gaps {
    invariant every entered in gaps[..at] { first <= entered.after }

    // A rival either has been matched, or ends further back and starts no later than `first`.
    invariant every rival: Window {
      if escapes(rival, gaps) {
        (best is some(window) and is_no_worse(window, rival))
          or (rival.first <= first and every entered in gaps[..at] { rival.last < entered.before })
      }
    }

    if gap.before != far_ahead {
      window = Window { first, last: gap.before }
      best = if best is some(other) and not window.beats(other) { other } else { window }
    }

    if gap.after == long_ago { break }
    first = min(first, gap.after)
  }

  best
}

fn Window.beats(self, other: Window) -> Bool { (@width(), other.last) < (other.width(), @last) }
