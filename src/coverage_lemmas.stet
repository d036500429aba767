// Shows that the windows which coverage.stet tries are as good as any.
part of coverage

pub spec fn width_of(days: Window) -> Int { days.last - days.first }

spec fn are_in_order(gaps: [SharedGap]) -> Bool {
  every j in 0..gaps.size {
    every i in 0..j { gaps[i].key.before <= gaps[j].key.before }
  }
}

// Like `count_in`, for a window with no end.
spec fn count_since(gaps: [SharedGap], first: Int) -> Int {
  gaps.sum(gap => if gap.key.after < first <= gap.key.before { gap.value } else { 0 })
}

proof fn later_gaps_add_nothing(gaps: [SharedGap], next: Int, days: Window) {
  require 0 <= next <= gaps.size
  require every i, gap in gaps { (i < next) == (gap.key.before <= days.last) }
  claim count_in(gaps, days) == count_since(gaps[..next], days.first)
}

// Item i has i + 1 dates, and its true count unless it's still empty.
spec fn are_counted(gaps: [SharedGap], best: [Cover]) -> Bool {
  every width, cover in best {
    width_of(cover.days) == width
      and (cover.count == 0 or (cover.count == count_in(gaps, cover.days)))
  }
}

// No window that starts on this day beats the best of its width.
spec fn is_tried(gaps: [SharedGap], best: [Cover], first: Int) -> Bool {
  every rival: Window {
    if rival.first == first and 0 <= width_of(rival) < best.size and count_in(gaps, rival) > 0 {
      holds_its_own(
        best[width_of(rival)].days,
        best[width_of(rival)].count,
        rival,
        count_in(gaps, rival),
      )
    }
  }
}

// Each is wider than those before it, and covers more.
pub spec fn are_rising(covers: [Cover]) -> Bool {
  every j in 0..covers.size {
    every i in 0..j {
      width_of(covers[i].days) < width_of(covers[j].days) and covers[i].count < covers[j].count
    }
  }
}

// One of the covers is as good as the rival, and no wider.
spec fn is_matched(rival: Window, count: Int, covers: [Cover]) -> Bool {
  any cover in covers {
    width_of(cover.days) <= width_of(rival) and holds_its_own(cover.days, cover.count, rival, count)
  }
}

// The covers are truly counted, and match every window within the limit.
spec fn are_steps(gaps: [SharedGap], covers: [Cover], max_days: MaxDays) -> Bool {
  are_rising(covers)
    and (every cover in covers {
      0 <= width_of(cover.days) < max_days
        and 0 < cover.count
        and cover.count == count_in(gaps, cover.days)
    })
    and every rival: Window {
      if width_of(rival) < max_days and count_in(gaps, rival) > 0 {
        is_matched(rival, count_in(gaps, rival), covers)
      }
    }
}

// A rival that doesn't start on a tile's day covers as much without its first date.
proof fn any_rival_is_matched(gaps: [SharedGap], best: [Cover], steps: [Cover], rival: Window) {
  require every gap in gaps { gap.value > 0 and is_tried(gaps, best, gap.key.before) }
  require are_counted(gaps, best)
  require every cover in best {
    cover.count <= 0 or is_matched(cover.days, cover.count, steps)
  }

  require width_of(rival) < best.size and count_in(gaps, rival) > 0
  claim is_matched(rival, count_in(gaps, rival), steps)
  decreases rival.last - rival.first

  if every gap in gaps { gap.key.before != rival.first } {
    spec shorter = Window { first: rival.first + 1, last: rival.last }
    any_rival_is_matched(gaps, best, steps, shorter)
  }
}

// If any window covers a square, then a single date does.
proof fn one_date_covers(gaps: [SharedGap], days: Window) {
  require every gap in gaps { gap.value > 0 }
  claim if count_in(gaps, days) > 0 {
    any single: Window { width_of(single) == 0 and count_in(gaps, single) > 0 }
  }

  if gaps.first_where(gap => leads_into(gap.key, days)) is some(gap) {
    prove count_in(gaps, Window { first: gap.key.before, last: gap.key.before }) > 0
  }
}
