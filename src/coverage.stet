// Finds the windows of dates in which the most squares have a tile.
import ./window { far_ahead, Gap, gaps_between, Tick, tightest_past, Window }

pub const longest_limit = 60

// The most dates that a window may have, counting both ends.
pub type MaxDays = Int where 1 <= it <= longest_limit

// A window of days, and how many squares have a tile in it.
pub data Cover { days: Window, count: Int }

// For each gap between the days of a square's tiles, how many squares have it. A window covers a
// square just if one of its gaps begins before the window and ends inside it, and no two of them
// can. Squares share their passes, so this stays small however many tiles there are.
pub type Tally { gaps: Map<Gap, Int> = Map(), available: Int = 0 }

type SharedGap = MapEntry<Gap, Int>

pub fn Tally.new() -> Tally { Tally {} }

// Takes the days of one square's tiles, in any order.
pub fn Tally.add_square(edit self, days: [Tick]) {
  if days.is_empty() { return }
  for gap in gaps_between(days.sorted()) { @gaps.increment(gap) }
  @available += 1
}

// Returns the best window for each limit and for none, once and narrowest first.
pub fn Tally.choices(self) -> List<Cover> {
  var covers = @fullest_windows(longest_limit)

  // If it fits a limit, the window that covers every available square is there already.
  if tightest_past(@gaps.keys()) is some(days) and days.width() >= longest_limit {
    covers.push(Cover { days, count: @available })
  }

  covers
}

// Returns the best window for each limit up to `max_days`, once and narrowest first, so the last is
// the best for `max_days` itself. For n gaps, it takes a sort and about n * max_days steps.
pub fn Tally.fullest_windows(self, max_days: MaxDays) -> List<Cover> {
  var gaps = @gaps.entry_list()
  gaps.sort_by_int(gap => gap.key.before)

  var fullest = List<Cover>(), most = 0
  for cover in fullest_of_each_width(gaps, max_days) {
    if cover.count > most {
      fullest.push(cover)
      most = cover.count
    }
  }

  fullest
}

// Item i is a window of i + 1 dates. It only tries those that start on a tile's day, since any
// other covers as much without its first date.
fn fullest_of_each_width(gaps: [SharedGap], max_days: MaxDays) -> List<Cover> {
  var best =
    List.filled_by(max_days, width => Cover { days: Window { first: 0, last: width }, count: 0 })
  for at, gap in gaps {
    first = gap.key.before
    if first == far_ahead or (at > 0 and gaps[at - 1].key.before == first) { continue }
    for width, count in counts_from(gaps, at, max_days) {
      // A tie goes to this window, which is newer than any that was tried before.
      if count >= best[width].count {
        best[width] = Cover { days: Window { first, last: first + width }, count }
      }
    }
  }

  best
}

// `start` is the first gap to end on its day. Item i counts the squares in i + 1 dates from then.
fn counts_from(gaps: [SharedGap], start: Size, max_days: MaxDays) -> List<Int> {
  first = gaps[start].key.before
  var counts = List<Int>(), count = 0, next = start
  for width in 0..max_days {
    while next < gaps.size and gaps[next].key.before <= first + width {
      if gaps[next].key.after < first { count += gaps[next].value }
      next += 1
    }

    counts.push(count)
  }

  counts
}
