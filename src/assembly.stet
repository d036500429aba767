// Turns an order into a manifest or a preview, from the tiles that are in the archive now.
import error
import json { Json }
import time { Date }
import ./coverage { MaxDays, Tally }
import ./labels { Label, Square }
import ./outline { BadOutline, Corner }
import ./picker { Candidate, is_acceptable, Terms, Why, Windows }
import ./promises { is_usable, square_of, time_of }
import ./state { Dates, Manifest, Place, place_of, State, Tile, Unavailable }
import ./window { is_no_worse, Tick, Window }

part assembly_lemmas

// The most tiles that an order's squares may have in its dates, which keeps it within a request's
// memory.
pub const max_candidates = 1_000_000

spec fn is_in_dates(label: Label, terms: Terms) -> Bool {
  terms.from.start_of_day() <= label.taken_at < terms.to.start_of_day() + 24h
}

pub fn assemble(state: State, corners: [Corner], terms: Terms, max_days: MaxDays?) -> Manifest {
  // It answers the order that it was given, square by square.
  claim if succeeds {
    result.outline == corners and result.terms == terms and result.max_days == max_days
  }

  claim if succeeds { promises.lists_each_square_once(state, result) }

  // A customer is never given a tile that's withdrawn, too cloudy or from other dates.
  claim if succeeds { promises.has_only_usable_tiles(state, result) }

  // Nor are they told that a square is unavailable when the archive has a tile for it, unless their
  // limit leaves that outside the window.
  claim if succeeds { promises.withholds_no_square(state, result) }

  // No other tiles in the archive would have made a tighter window, or one as tight and newer.
  claim if succeeds { promises.has_its_tiles_dates(state, result) }
  claim if succeeds { promises.has_tightest_dates(state, result) }
  claim if succeeds { promises.has_tightest_span(state, result) }
  claim if succeeds { promises.has_newest_tiles(state, result) }

  // The window is within the customer's limit, and no other that is would cover more squares.
  claim if succeeds { promises.keeps_its_limit(result) }
  claim if succeeds {
    promises.has_fullest_window(state, outline.squares_under(corners), result)
  }

  // Each square that's unavailable has the first reason that fits its own tiles.
  claim if succeeds { promises.gives_true_reasons(state, result) }

  squares = outline.squares_under(corners) catch BadOutline(why) { fail refusal(why) }
  found = candidates_for(state, squares, terms)
  choice = picker.choose(terms, found, max_days)
  (tiles, unavailable) = sort_out(terms, squares, found, choice.tiles)
  window = choice.windows.map(it => dates_of(it.days))
  manifest = Manifest { outline: corners, terms, max_days, window, tiles, unavailable }
  spec steps = Steps { squares, found, chosen: choice.tiles, manifest }
  proof promises_are_kept(state, steps, choice.windows)
  proof window_is_fullest(state, steps, choice.windows)
  proof reasons_are_true(state, steps)
  manifest
}

// Returns the draft, or assembles its order again if one of its tiles has since been withdrawn.
pub fn without_withdrawn(state: State, draft: Manifest) -> Manifest {
  claim if succeeds {
    every id in result.tiles { state.withdrawal_of(id) is none }
  }

  claim if succeeds {
    result.outline == draft.outline
      and result.terms == draft.terms
      and result.max_days == draft.max_days
  }

  claim if every id in draft.tiles { state.withdrawal_of(id) is none } {
    succeeds and result == draft
  } else {
    fails
      or (promises.are_kept(state, result)
        and promises.has_fullest_window(state, outline.squares_under(draft.outline), result))
  }

  if state.withdrawn_count(draft) == 0 {
    draft
  } else {
    assemble(state, draft.outline, draft.terms, draft.max_days)
  }
}

// A window that an order could get, with its number of dates and of tiles.
pub data Offer { days: Int, window: Dates, tile_count: Int }
pub data Preview { squares: Int, choices: List<Offer> }
pub Preview is Json

// The choices are the fullest windows for each limit and for none, once and narrowest first. Each
// is the fullest for its own `days`.
spec fn is_preview_of(state: State, squares: [Square], terms: Terms, shown: Preview) -> Bool {
  shown.squares == squares.size
    and (every offer in shown.choices {
      days = promises.days_of(offer.window)
      offer.days == days.last - days.first + 1
        and offer.tile_count == promises.covered(state, squares, terms, days)
        and promises.is_fullest(state, squares, terms, coverage.limit_for(days), days)
    })
    and (every i in 1..shown.choices.size { shown.choices[i - 1].days < shown.choices[i].days })
    and every max_days: MaxDays? {
      every days: Window {
        if promises.is_fullest(state, squares, terms, max_days, days) {
          any offer in shown.choices { promises.days_of(offer.window) == days }
        }
      }
    }
}

// It keeps no list of tiles, since a request gets very little memory once the archive is full.
pub fn preview(state: State, corners: [Corner], terms: Terms) -> Preview {
  claim if succeeds {
    is_preview_of(state, outline.squares_under(corners), terms, result)
  }

  squares = outline.squares_under(corners) catch BadOutline(why) { fail refusal(why) }
  check_tile_limit(state, squares, terms)
  var tally = Tally()
  for at, square in squares {
    invariant every days: Window {
      tally.covered(days) == promises.covered(state, squares[..at], terms, days)
    }

    tally.add_square(usable_days_in(state, square, terms))
  }

  choices = tally.choices()
    .map(it => Offer { days: it.days.width() + 1, window: dates_of(it.days), tile_count: it.count })

  Preview { squares: squares.size, choices }
}

// Ordering a choice from the same archive gives just its window and its number of tiles.
pub proof fn a_choice_is_kept(
  state: State,
  corners: [Corner],
  terms: Terms,
  offer: Offer,
  max_days: MaxDays?,
) {
  require if offer.days <= 60 { max_days == offer.days } else { max_days is none }
  claim if preview(state, corners, terms) returns shown
      and shown.choices.has(offer)
      and assemble(state, corners, terms, max_days) returns made {
    made.window == offer.window and made.tiles.size == offer.tile_count
  }
}

// Whatever its limit, an order gets a window that the preview showed.
pub proof fn no_choice_is_hidden(
  state: State,
  corners: [Corner],
  terms: Terms,
  max_days: MaxDays?,
) {
  claim if preview(state, corners, terms) returns shown
      and assemble(state, corners, terms, max_days) returns made {
    match made.window {
      some(dates) => any offer in shown.choices {
        offer.window == dates and offer.tile_count == made.tiles.size
      }
      none => shown.choices.size == 0
    }
  }
}

fn dates_of(days: Window) -> Dates {
  claim promises.days_of(result) == days

  Dates { from: Date.from_day_number(days.first), to: Date.from_day_number(days.last) }
}

fn refusal(why: BadOutline) -> error.Error {
  match why {
    :too_few_corners => error.bad_request("An outline needs 3 corners.", code: "too_few_corners")
    :too_many_corners =>
      error.bad_request("An outline may have 1,000 corners.", code: "too_many_corners")
    :meets_itself =>
      error.bad_request("The outline crosses or touches itself.", code: "meets_itself")
    :too_many_squares =>
      error.bad_request("A field may overlap 10,000 squares.", code: "too_many_squares")
  }
}

// Each candidate is a tile of this square from the order's dates, just as the archive has it.
spec fn are_genuine(candidates: [Candidate], state: State, square: Square, terms: Terms) -> Bool {
  every candidate in candidates {
    state.tiles.row(candidate.id) is some(tile)
      and tile.label.square == square
      and is_in_dates(tile.label, terms)
      and candidate.taken_at == tile.label.taken_at
      and candidate.cloud == tile.label.cloud
      and candidate.is_withdrawn == (state.withdrawal_of(candidate.id) is not none)
  }
}

// None of the square's tiles from the order's dates is left out.
spec fn are_complete(candidates: [Candidate], state: State, square: Square, terms: Terms) -> Bool {
  every id: Text {
    if state.tiles.row(id) is some(tile)
        and tile.label.square == square
        and is_in_dates(tile.label, terms) {
      any candidate in candidates { candidate.id == id }
    }
  }
}

fn candidates_for(state: State, squares: [Square], terms: Terms) -> List<List<Candidate>> {
  claim if succeeds {
    result.size == squares.size and every i in 0..squares.size {
      are_genuine(result[i], state, squares[i], terms)
        and are_complete(result[i], state, squares[i], terms)
    }
  }

  check_tile_limit(state, squares, terms)
  squares.map(square => candidates_in(state, square, terms, tile_count(state, square, terms)))
}

fn check_tile_limit(state: State, squares: [Square], terms: Terms) {
  if squares.sum(square => tile_count(state, square, terms)) > max_candidates {
    fail error.new(422, "The field has too many tiles in those dates.", code: "too_many_tiles")
  }
}

fn tile_count(state: State, square: Square, terms: Terms) -> Size {
  (start, end) = key_range(square, terms)
  state.tiles.all_by(it => it.place).from(start).before(end).count()
}

fn key_range(square: Square, terms: Terms) -> (Place, Place) {
  (place_of(square, terms.from.start_of_day()), place_of(square, terms.to.start_of_day() + 24h))
}

// `expected` only sizes the list, which could otherwise take twice the memory.
fn candidates_in(state: State, square: Square, terms: Terms, expected: Size) -> List<Candidate> {
  claim are_genuine(result, state, square, terms)
  claim are_complete(result, state, square, terms)

  (start, end) = key_range(square, terms)

  // Whole tiles are read one at a time, since a list of them might not fit in a request's memory.
  var candidates = List<Candidate>()
  candidates.reserve(expected)
  for row in state.tiles.all_by(it => it.place).from(start).before(end) {
    invariant are_genuine(candidates, state, square, terms)
    invariant every other: Text {
      if state.tiles.row(other) is some(tile)
          and tile.label.square == square
          and is_in_dates(tile.label, terms) {
        _rest.rows_left().has(other) or any candidate in candidates { candidate.id == other }
      }
    }

    candidates.push(candidate_of(state, row.key(), row.value()))
  }

  candidates
}

fn candidate_of(state: State, id: Str, tile: Tile) -> Candidate {
  Label { taken_at, cloud, .. } = tile.label
  Candidate { id, taken_at, cloud, is_withdrawn: state.find_withdrawal(id, tile) is not none }
}

fn usable_day(state: State, id: Str, tile: Tile, terms: Terms) -> Tick? {
  claim if state.tiles.row(id) == tile {
    if is_usable(state, id, terms) { result == promises.day_of(state, id) } else { result is none }
  }

  candidate = candidate_of(state, id, tile)
  if terms.accept(candidate) { candidate.day() } else { none }
}

spec fn has_usable_tile(state: State, square: Square, terms: Terms, day: Int) -> Bool {
  any id: Text {
    square_of(state, id) == square
      and is_usable(state, id, terms)
      and promises.day_of(state, id) == day
  }
}

// Returns each day once, however many tiles it has.
fn usable_days_in(state: State, square: Square, terms: Terms) -> List<Tick> {
  claim every window: Window {
    (any day in result { window.first <= day <= window.last })
      == promises.has_tile_on(state, square, terms, window)
  }

  (start, end) = key_range(square, terms)
  var days = List<Tick>()
  for row in state.tiles.all_by(it => it.place).from(start).before(end) {
    invariant every day in days { has_usable_tile(state, square, terms, day) }
    invariant every other: Text {
      if state.tiles.row(other) is some(tile)
          and tile.label.square == square
          and is_in_dates(tile.label, terms) {
        _rest.rows_left().has(other)
          or not is_usable(state, other, terms)
          or days.has(promises.day_of(state, other))
      }
    }

    day = usable_day(state, row.key(), row.value(), terms) else continue
    prove square_of(state, row.key()) == square
    if days.last() != day { days.push(day) }
  }

  days
}

spec fn ids_of(chosen: [Candidate?]) -> [Text] {
  last = chosen.last() else return []
  earlier = ids_of(chosen[..chosen.size - 1])
  if last is some(tile) { earlier + [tile.id] } else { earlier }
}

spec fn squares_of(unavailable: [Unavailable]) -> [Square] { unavailable.map(it => it.square()) }

spec fn left_out(squares: [Square], chosen: [Candidate?]) -> [Square] {
  square = squares.last() else return []
  last = chosen.last() else return []
  earlier = left_out(squares[..squares.size - 1], chosen[..chosen.size - 1])
  if last is none { earlier + [square] } else { earlier }
}

spec fn is_sorted_out(
  squares: [Square],
  chosen: [Candidate?],
  tiles: [Text],
  unavailable: [Square],
) -> Bool {
  squares.size == chosen.size
    and tiles == ids_of(chosen)
    and unavailable == left_out(squares, chosen)
    and tiles.size + unavailable.size == squares.size
    and (every i in 0..squares.size {
      if chosen[i] is some(tile) { tiles.has(tile.id) } else { unavailable.has(squares[i]) }
    })
    and (every id in tiles {
      any i in 0..squares.size { chosen[i] is some(tile) and tile.id == id }
    })
    and every square in unavailable {
      any i in 0..squares.size { chosen[i] is none and squares[i] == square }
    }
}

// Each reason was worked out from its own square's candidates.
spec fn are_explained(
  terms: Terms,
  squares: [Square],
  found: [List<Candidate>],
  unavailable: [Unavailable],
) -> Bool {
  squares.size == found.size and every missing in unavailable {
    any i in 0..squares.size {
      missing.square() == squares[i]
        and missing.why is some(why)
        and picker.is_first_reason(why, terms, found[i])
    }
  }
}

// Returns the ids of the tiles that were chosen, and the squares that got none.
fn sort_out(
  terms: Terms,
  squares: [Square],
  found: [List<Candidate>],
  chosen: [Candidate?],
) -> (List<Text>, List<Unavailable>) {
  proved require squares.size == found.size and squares.size == chosen.size
  claim is_sorted_out(squares, chosen, result.0, squares_of(result.1))
  claim are_explained(terms, squares, found, result.1)

  var tiles = List<Text>(), unavailable = List<Unavailable>()
  for i, square in squares {
    invariant tiles == ids_of(chosen[..i])
    invariant squares_of(unavailable) == left_out(squares[..i], chosen[..i])
    invariant are_explained(terms, squares, found, unavailable)

    if chosen[i] is some(tile) {
      tiles.push(tile.id)
    } else {
      why = picker.why_unavailable(terms, found[i])
      unavailable.push(Unavailable { x: square.x, y: square.y, why })
    }
  }

  (tiles, unavailable)
}
