// Finds the windows of dates in which the most squares have a tile.
import ./window {
  all_time, escapes, far_ahead, Gap, gaps_between, is_no_worse, leads_into, long_ago, Tick,
  tightest_past, Window,
}

part coverage_lemmas

pub const longest_limit = 60

// The most dates that a window may have, counting both ends.
pub type MaxDays = Int where 1 <= it <= longest_limit

// A window of days, and how many squares have a tile in it.
pub data Cover { days: Window, count: Int }

pub spec fn is_within(days: Window, max_days: MaxDays?) -> Bool {
  if max_days is some(limit) { days.last - days.first + 1 <= limit }
}

// The rival covers no more squares. If it covers as many, it isn't narrower, or as narrow and
// newer.
pub spec fn holds_its_own(days: Window, count: Int, rival: Window, rival_count: Int) -> Bool {
  rival_count < count or (rival_count == count and is_no_worse(days, rival))
}

// The limit that a customer sends to order this window.
pub spec fn limit_for(days: Window) -> MaxDays? {
  dates = days.last - days.first + 1
  if 1 <= dates <= 60 { dates } else { none }
}

// For each gap between the days of a square's tiles, how many squares have it. A window covers a
// square just if one of its gaps begins before the window and ends inside it, and no two of them
// can. Squares share their passes, so this stays small however many tiles there are.
pub type Tally { gaps: Map<Gap, Int> = Map(), available: Size = 0 }
  claim every gap, count in @gaps { count > 0 and gap.before != long_ago }
  claim if @available == 0 {
    @gaps.size == 0
  } else {
    any gap, _ in @gaps { gap.after == long_ago }
  }
  claim every gap, _ in @gaps { gap.after != long_ago or gap.before != far_ahead }
  claim every days: Window {
    0 <= count_in(@gaps.entry_list(), days) <= @available
      and (count_in(@gaps.entry_list(), days) == @available) == escapes(days, @gaps.keys())
  }

type SharedGap = MapEntry<Gap, Int>

spec fn count_in(gaps: [SharedGap], days: Window) -> Int {
  gaps.sum(gap => if leads_into(gap.key, days) { gap.value } else { 0 })
}

// How many of the squares have a tile on these days.
pub spec fn Tally.covered(self, days: Window) -> Int { count_in(@gaps.entry_list(), days) }

pub spec fn Tally.is_fullest(self, days: Window, max_days: MaxDays?) -> Bool {
  @covered(days) > 0 and is_within(days, max_days) and every rival: Window {
    if is_within(rival, max_days) { holds_its_own(days, @covered(days), rival, @covered(rival)) }
  }
}

pub fn Tally.new() -> Tally {
  claim every days: Window { result.covered(days) == 0 }

  Tally {}
}

// Takes the days of one square's tiles, in any order.
pub fn Tally.add_square(edit self, days: [Tick]) {
  claim every window: Window {
    @covered(window)
      == (old self).covered(window) + Int(any day in days { window.first <= day <= window.last })
  }

  if days.is_empty() { return }
  add_gaps(edit @gaps, gaps_between(days.sorted()))
  @available += 1
}

fn add_gaps(edit shared_gaps: Map<Gap, Int>, gaps: [Gap]) {
  proved require every _, count in shared_gaps { count > 0 }
  claim every _, count in shared_gaps { count > 0 }
  claim every gap: Gap {
    shared_gaps.has(gap) == ((old shared_gaps).has(gap) or gaps.has(gap))
  }

  claim every days: Window {
    count_in(shared_gaps.entry_list(), days)
      == count_in((old shared_gaps).entry_list(), days) + gaps.count(gap => leads_into(gap, days))
  }

  for gap in gaps { shared_gaps.get_or_insert(gap, 0) += 1 }
}

// Returns the best window for each limit and for none, once and narrowest first.
pub fn Tally.choices(self) -> List<Cover> {
  claim every cover in result {
    cover.count == @covered(cover.days) and @is_fullest(cover.days, limit_for(cover.days))
  }

  claim are_rising(result)
  claim every max_days: MaxDays? {
    every days: Window {
      if @is_fullest(days, max_days) {
        any cover in result { cover.days == days }
      }
    }
  }

  var covers = @fullest_windows(longest_limit)
  unlimited = tightest_past(@gaps.keys())
  prove if unlimited is some(days) {
    @is_fullest(days, none) and @covered(days) == @available
  } else {
    @available == 0
  } by {
    prove escapes(all_time, @gaps.keys())
  }

  // If it fits a limit, the window that covers every available square is there already.
  if unlimited is some(days) and days.width() >= longest_limit {
    covers.push(Cover { days, count: @available })
  }

  covers
}

// Returns the best window for each limit up to `max_days`, once and narrowest first, so the last is
// the best for `max_days` itself. For n gaps, it takes a sort and about n * max_days steps.
pub fn Tally.fullest_windows(self, max_days: MaxDays) -> List<Cover> {
  claim are_steps(@gaps.entry_list(), result, max_days)
  claim match result.last() {
    some(cover) => @is_fullest(cover.days, max_days)
    none => every days: Window { @covered(days) == 0 }
  }

  var gaps = @gaps.entry_list()
  gaps.sort_by_int(gap => gap.key.before)
  best = fullest_of_each_width(gaps, max_days)
  steps = rising(best)

  prove every days: Window { count_in(gaps, days) == @covered(days) }
  prove every rival: Window {
    if width_of(rival) < max_days and count_in(gaps, rival) > 0 {
      is_matched(rival, count_in(gaps, rival), steps)
    }
  } by {
    any_rival_is_matched(gaps, best, steps, rival)
  }

  prove every days: Window { steps.size > 0 or count_in(gaps, days) == 0 } by {
    one_date_covers(gaps, days)
  }

  steps
}

// Keeps each window that covers more than all of those before it.
fn rising(covers: [Cover]) -> List<Cover> {
  proved require every width, cover in covers { width_of(cover.days) == width }
  claim are_rising(result)
  claim every kept in result { kept.count > 0 and covers.has(kept) }
  claim every cover in covers {
    cover.count <= 0 or is_matched(cover.days, cover.count, result)
  }

  var fullest = List<Cover>(), most = 0
  for cover in covers {
    invariant most == (fullest.last()?.count else 0) and are_rising(fullest)

    if cover.count > most {
      fullest.push(cover)
      most = cover.count
    }
  }

  fullest
}

// Item i is a window of i + 1 dates. It only tries those that start on a tile's day, since any
// other covers as much without its first date.
fn fullest_of_each_width(gaps: [SharedGap], max_days: MaxDays) -> List<Cover> {
  proved require are_in_order(gaps)
  claim result.size == max_days and are_counted(gaps, result)
  claim every gap in gaps { is_tried(gaps, result, gap.key.before) }

  var best =
    List.filled_by(max_days, width => Cover { days: Window { first: 0, last: width }, count: 0 })
  for at, gap in gaps {
    // No window that starts on a day that we've passed beats the best of its width.
    invariant every tried in gaps[..at] { is_tried(gaps, best, tried.key.before) }

    first = gap.key.before
    if first == far_ahead or (at > 0 and gaps[at - 1].key.before == first) { continue }
    keep_fuller(edit best, first, counts_from(gaps, at, max_days))
  }

  best
}

// A tie goes to the windows from `first`, which are newer than any that were tried before.
fn keep_fuller(edit best: List<Cover>, first: Tick, counts: [Int]) {
  proved require counts.size == best.size
  claim best.size == counts.size
  claim every width, count in counts {
    if count >= (old best)[width].count {
      best[width].count == count
        and best[width].days.first == first
        and width_of(best[width].days) == width
    } else {
      best[width] == (old best)[width]
    }
  }

  for width, count in counts {
    if count >= best[width].count {
      best[width] = Cover { days: Window { first, last: first + width }, count }
    }
  }
}

// `start` is the first gap to end on its day. Item i counts the squares in i + 1 dates from then.
fn counts_from(gaps: [SharedGap], start: Size, max_days: MaxDays) -> List<Int> {
  proved require start < gaps.size and are_in_order(gaps)
  proved require every earlier in gaps[..start] { earlier.key.before < gaps[start].key.before }
  claim result.size == max_days
  claim every days: Window {
    if days.first == gaps[start].key.before and 0 <= width_of(days) < max_days {
      result[width_of(days)] == count_in(gaps, days)
    }
  }

  first = gaps[start].key.before
  var counts = List<Int>(), count = 0, next = start
  for width in 0..max_days {
    invariant counts.size == width and start <= next <= gaps.size
    invariant every passed in gaps[..next] { passed.key.before < first + width }

    // Each count so far is that of the window which starts on `first` and has that width.
    invariant every days: Window {
      if days.first == first and 0 <= width_of(days) < width {
        counts[width_of(days)] == count_in(gaps, days)
      }
    }

    while next < gaps.size and gaps[next].key.before <= first + width {
      invariant start <= next <= gaps.size and count == count_since(gaps[..next], first)

      if gaps[next].key.after < first { count += gaps[next].value }
      next += 1
    }

    prove every days: Window {
      if days.first == first and width_of(days) == width { count == count_in(gaps, days) }
    } by {
      later_gaps_add_nothing(gaps, next, days)
    }

    counts.push(count)
  }

  counts
}
