// Chooses a tile for each square of an order. It narrows twice: first to the fewest dates that
// cover the most squares, and then within those dates to the shortest time, so that two passes on
// one day aren't mixed needlessly.
import json { Json }
import time { Date }
import ./coverage { holds_its_own, is_within, MaxDays, Tally }
import ./labels { CloudCover }
import ./window { all_time, is_no_worse, Tick, tightest, Window }

// What the customer will accept. The dates are in UTC, and all three limits are inclusive.
pub data Terms { from: Date, to: Date, max_cloud: CloudCover }

// A tile in the archive, as the picker sees it.
pub data Candidate { id: Text, taken_at: Moment, cloud: CloudCover, is_withdrawn: Bool }

// `days` counts days since 1970, and `span` counts microseconds.
pub data Windows { days: Window, span: Window }

// `tiles` has an item for each square, which is none if that square is unavailable. If they all
// are, there are no windows.
pub data Choice { windows: Windows?, tiles: List<Candidate?> }

// Why a square got no tile.
pub type Why = outside_window | too_cloudy | withdrawn | no_tile
pub Why is Json

// Takes the candidates, from the order's dates alone, of a square that got no tile.
pub fn why_unavailable(terms: Terms, candidates: [Candidate]) -> Why {
  claim is_first_reason(result, terms, candidates)

  if candidates.any(tile => terms.accept(tile)) { return :outside_window }
  if candidates.any(tile => not tile.is_withdrawn) { return :too_cloudy }
  if candidates.is_empty() { :no_tile } else { :withdrawn }
}

pub spec fn is_first_reason(why: Why, terms: Terms, candidates: [Candidate]) -> Bool {
  match why {
    :outside_window => is_available(terms, candidates)
    :too_cloudy => not is_available(terms, candidates)
      and any tile in candidates { not tile.is_withdrawn }
    :withdrawn => candidates.size > 0 and every tile in candidates { tile.is_withdrawn }
    :no_tile => candidates.size == 0
  }
}

// Takes each square's candidates, in any order.
pub fn choose(terms: Terms, squares: [List<Candidate>], max_days: MaxDays?) -> Choice {
  // Each square gets one of its own acceptable tiles, unless it has none in reach.
  claim result.tiles.size == squares.size
  claim every i in 0..squares.size {
    match result.tiles[i] {
      some(tile) => squares[i].has(tile) and is_acceptable(terms, tile)
      none => if max_days is not none and result.windows is some(windows) {
        not has_tile_on(windows.days, terms, squares[i])
      } else {
        not is_available(terms, squares[i])
      }
    }
  }

  // The tiles are all inside the windows.
  claim every chosen in result.tiles {
    if chosen is some(tile) {
      result.windows is some(windows)
        and is_on(windows.days, tile)
        and is_during(windows.span, tile)
    }
  }

  // There are no windows without a tile.
  claim if result.windows is not none {
    any chosen in result.tiles { chosen is not none }
  }

  // The dates are within the limit, and no others that are would cover more squares.
  claim if result.windows is some(windows) { is_fullest(windows.days, terms, squares, max_days) }

  // No other dates that would serve the same squares are fewer, or as few and newer.
  claim if result.windows is some(windows) {
    every rival: Window {
      if days_serve(rival, windows.days, terms, squares) { is_no_worse(windows.days, rival) }
    }
  }

  // The same goes for any other span of time within those dates.
  claim if result.windows is some(windows) {
    every rival: Window {
      if span_serves(rival, windows.days, terms, squares) { is_no_worse(windows.span, rival) }
    }
  }

  // Within the windows, each square gets its newest tile.
  claim every i in 0..squares.size {
    if result.tiles[i] is some(tile) and result.windows is some(windows) {
      is_newest(tile, squares[i], terms, windows)
    }
  }

  days = best_days(terms, squares, max_days)
    else return Choice { windows: none, tiles: List.filled(squares.size, none) }
  windows = Windows { days, span: tightest_span(terms, squares, days) }
  Choice { windows, tiles: squares.map(candidates => newest(terms, candidates, windows)) }
}

spec fn day_of(tile: Candidate) -> Int { tile.taken_at.micros().floor_div(24 * 3600 * 1_000_000) }

pub spec fn is_acceptable(terms: Terms, tile: Candidate) -> Bool {
  not tile.is_withdrawn
    and tile.cloud <= terms.max_cloud
    and terms.from.day_number() <= day_of(tile) <= terms.to.day_number()
}

pub spec fn is_on(days: Window, tile: Candidate) -> Bool { days.first <= day_of(tile) <= days.last }

pub spec fn is_during(span: Window, tile: Candidate) -> Bool {
  span.first <= tile.taken_at.micros() <= span.last
}

pub spec fn is_available(terms: Terms, candidates: [Candidate]) -> Bool {
  any tile in candidates { is_acceptable(terms, tile) }
}

pub spec fn has_tile_on(days: Window, terms: Terms, candidates: [Candidate]) -> Bool {
  any tile in candidates { is_acceptable(terms, tile) and is_on(days, tile) }
}

pub spec fn covered(days: Window, terms: Terms, squares: [List<Candidate>]) -> Int {
  squares.count(candidates => has_tile_on(days, terms, candidates))
}

pub spec fn is_fullest(
  days: Window,
  terms: Terms,
  squares: [List<Candidate>],
  max_days: MaxDays?,
) -> Bool {
  covered(days, terms, squares) > 0 and is_within(days, max_days) and every rival: Window {
    if is_within(rival, max_days) {
      holds_its_own(days, covered(days, terms, squares), rival, covered(rival, terms, squares))
    }
  }
}

// Dates that serve the same squares cover at least as many, and the same number only if they serve
// no other.
proof fn compare_cover(a: Window, b: Window, terms: Terms, squares: [List<Candidate>]) {
  claim if days_serve(a, b, terms, squares) {
    covered(b, terms, squares) <= covered(a, terms, squares)
      and (covered(b, terms, squares) == covered(a, terms, squares))
        == days_serve(b, a, terms, squares)
  }

  if squares.size > 0 { compare_cover(a, b, terms, squares[..squares.size - 1]) }
}

// Each square that has a tile on `days` has one on the rival's dates too.
pub spec fn days_serve(
  rival: Window,
  days: Window,
  terms: Terms,
  squares: [List<Candidate>],
) -> Bool {
  every candidates in squares {
    if has_tile_on(days, terms, candidates) { has_tile_on(rival, terms, candidates) }
  }
}

pub spec fn span_serves(
  span: Window,
  days: Window,
  terms: Terms,
  squares: [List<Candidate>],
) -> Bool {
  every candidates in squares {
    if has_tile_on(days, terms, candidates) {
      any tile in candidates {
        is_acceptable(terms, tile) and is_on(days, tile) and is_during(span, tile)
      }
    }
  }
}

const micros_per_day = 86_400_000_000

fn Candidate.instant(self) -> Tick { @taken_at.micros() }
pub fn Candidate.day(self) -> Tick { @instant().floor_div(micros_per_day) }

pub fn Terms.accept(self, tile: Candidate) -> Bool {
  claim result == is_acceptable(self, tile)

  if tile.is_withdrawn or tile.cloud > @max_cloud { return false }
  @from.day_number() <= tile.day() <= @to.day_number()
}

fn best_days(terms: Terms, squares: [List<Candidate>], max_days: MaxDays?) -> Window? {
  claim (result is none) == every candidates in squares { not is_available(terms, candidates) }
  claim if result is some(days) and max_days is none {
    every candidates in squares {
      if is_available(terms, candidates) { has_tile_on(days, terms, candidates) }
    }
  }

  claim if result is some(days) { is_fullest(days, terms, squares, max_days) }

  match max_days {
    none => tightest_days(terms, squares)
    some(limit) => fullest_days(terms, squares, limit)
  }
}

fn tightest_days(terms: Terms, squares: [List<Candidate>]) -> Window? {
  claim (result is none) == every candidates in squares { not is_available(terms, candidates) }
  claim if result is some(days) {
    every candidates in squares {
      if is_available(terms, candidates) { has_tile_on(days, terms, candidates) }
    }
  }

  claim if result is some(days) { is_fullest(days, terms, squares, none) }

  best = tightest(squares.map(candidates => usable_days(terms, candidates)))
  prove every rival: Window {
    if best is some(days) {
      holds_its_own(days, covered(days, terms, squares), rival, covered(rival, terms, squares))
    }
  } by {
    if best is some(days) { compare_cover(days, rival, terms, squares) }
  }

  best
}

fn fullest_days(terms: Terms, squares: [List<Candidate>], max_days: MaxDays) -> Window? {
  claim (result is none) == every candidates in squares { not is_available(terms, candidates) }
  claim if result is some(days) { is_fullest(days, terms, squares, max_days) }

  var tally = Tally()
  for at, candidates in squares {
    invariant every days: Window { tally.covered(days) == covered(days, terms, squares[..at]) }

    tally.add_square(usable_days(terms, candidates))
  }

  prove (tally.covered(all_time) == 0)
    == every candidates in squares { not is_available(terms, candidates) }
  tally.fullest_windows(max_days).last()?.days
}

fn usable_days(terms: Terms, candidates: [Candidate]) -> List<Tick> {
  claim (result.size > 0) == is_available(terms, candidates)
  claim every days: Window {
    (any day in result { days.first <= day <= days.last })
      == any tile in candidates { is_acceptable(terms, tile) and is_on(days, tile) }
  }

  candidates.filter_map(tile => if terms.accept(tile) { tile.day() } else { none })
}

fn tightest_span(terms: Terms, squares: [List<Candidate>], days: Window) -> Window {
  proved require any candidates in squares { has_tile_on(days, terms, candidates) }
  claim span_serves(result, days, terms, squares)
  claim every rival: Window {
    if span_serves(rival, days, terms, squares) { is_no_worse(result, rival) }
  }

  span = tightest(squares.map(candidates => usable_instants(terms, candidates, days)))
  prove span is not none  // so the panic can't happen
  span else panic("the dates were chosen for their tiles")
}

fn usable_instants(terms: Terms, candidates: [Candidate], days: Window) -> List<Tick> {
  claim (result.size > 0)
    == any tile in candidates { is_acceptable(terms, tile) and is_on(days, tile) }
  claim every span: Window {
    (any instant in result { span.first <= instant <= span.last }) == any tile in candidates {
      is_acceptable(terms, tile) and is_on(days, tile) and is_during(span, tile)
    }
  }

  candidates.filter_map(tile => {
    if terms.accept(tile) and days.has(tile.day()) { tile.instant() } else { none }
  })
}

spec fn fits(tile: Candidate, terms: Terms, windows: Windows) -> Bool {
  is_acceptable(terms, tile) and is_on(windows.days, tile) and is_during(windows.span, tile)
}

// Of tiles that were taken at one instant, the last to be uploaded has the greatest id.
pub spec fn is_newest(
  tile: Candidate,
  candidates: [Candidate],
  terms: Terms,
  windows: Windows,
) -> Bool {
  every other in candidates {
    if fits(other, terms, windows) {
      other.taken_at < tile.taken_at or (other.taken_at == tile.taken_at and other.id <= tile.id)
    }
  }
}

fn newest(terms: Terms, candidates: [Candidate], windows: Windows) -> Candidate? {
  claim match result {
    some(tile) => candidates.has(tile) and fits(tile, terms, windows)
    none => every tile in candidates { not fits(tile, terms, windows) }
  }

  claim if result is some(tile) { is_newest(tile, candidates, terms, windows) }

  fitting = candidates.filter(tile => {
    terms.accept(tile) and windows.days.has(tile.day()) and windows.span.has(tile.instant())
  })

  fitting.max_by(tile => (tile.taken_at, tile.id[..]))
}
