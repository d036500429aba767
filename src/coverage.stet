// Finds the windows of a few dates in which the most squares have a tile.
import ./window { Tick, Window }

pub const longest_limit = 60

// The most dates that a window may have, counting both ends.
pub type MaxDays = Int where 1 <= it <= longest_limit

// A window of days, and how many squares have a tile in it.
pub data Cover { days: Window, count: Size }

// Takes the days of each square's tiles, in any order. Returns the best window for each limit up to
// `max_days`, once and narrowest first, so the last is the best for `max_days` itself. For n tiles,
// it takes a sort and about n * max_days steps.
pub fn fullest_windows(squares: [List<Tick>], max_days: MaxDays) -> List<Cover> {
  var fullest = List<Cover>(), most = 0
  for cover in fullest_of_each_width(visits_of(squares), max_days) {
    if cover.count > most {
      fullest.push(cover)
      most = cover.count
    }
  }

  fullest
}

// A tile's day, and the day of its square's tile before it. Each square that a window covers has
// just one visit that's its first in that window, so counting those counts the squares.
data Visit { day: Tick, previous: Tick? }

fn Visit.is_first_since(self, first: Tick) -> Bool {
  if @previous is some(day) { day < first } else { true }
}

// Returns them earliest first.
fn visits_of(squares: [List<Tick>]) -> List<Visit> {
  var visits = List<Visit>()
  for days in squares { visits.append(visits_on(days.sorted())) }
  visits.sort_by_int(visit => visit.day)
  visits
}

fn visits_on(days: [Tick]) -> List<Visit> {
  var visits = List<Visit>(), previous: Tick? = none
  for day in days {
    visits.push(Visit { day, previous })
    previous = day
  }

  visits
}

// Item i is a window of i + 1 dates. It only tries those that start on a tile's day, since any
// other covers as much without its first date.
fn fullest_of_each_width(visits: [Visit], max_days: MaxDays) -> List<Cover> {
  var best =
    List.filled_by(max_days, width => Cover { days: Window { first: 0, last: width }, count: 0 })
  for at, visit in visits {
    if at > 0 and visits[at - 1].day == visit.day { continue }
    for width, count in counts_from(visits, at, max_days) {
      // A tie goes to this window, which is newer than any that was tried before.
      if count >= best[width].count {
        best[width] = Cover { days: Window { first: visit.day, last: visit.day + width }, count }
      }
    }
  }

  best
}

// `start` is the first visit of its day. Item i counts the squares in i + 1 dates from that day.
fn counts_from(visits: [Visit], start: Size, max_days: MaxDays) -> List<Size> {
  first = visits[start].day
  var counts = List<Size>(), count = 0, next = start
  for width in 0..max_days {
    while next < visits.size and visits[next].day <= first + width {
      if visits[next].is_first_since(first) { count += 1 }
      next += 1
    }

    counts.push(count)
  }

  counts
}
