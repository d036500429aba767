// Finds the archive's tiles for an order's squares and dates, by the index of their places.
import error
import ./labels { Label, Square }
import ./picker { Candidate, Terms }
import ./promises { is_in_dates, is_usable, square_of }
import ./state { Place, place_of, State, Tile }
import ./window { Tick, Window }

// The most tiles that an order's squares may have in its dates, which keeps it within a request's
// memory.
pub const max_candidates = 1_000_000

// Each candidate is a tile of this square from the order's dates, just as the archive has it.
pub spec fn are_genuine(
  candidates: [Candidate],
  state: State,
  square: Square,
  terms: Terms,
) -> Bool {
  every candidate in candidates {
    state.tiles.row(candidate.id) is some(tile)
      and tile.label.square == square
      and is_in_dates(tile.label, terms)
      and candidate.taken_at == tile.label.taken_at
      and candidate.cloud == tile.label.cloud
      and candidate.is_withdrawn == (state.withdrawal_of(candidate.id) is not none)
  }
}

// None of the square's tiles from the order's dates is left out.
pub spec fn are_complete(
  candidates: [Candidate],
  state: State,
  square: Square,
  terms: Terms,
) -> Bool {
  every id: Text {
    if state.tiles.row(id) is some(tile)
        and tile.label.square == square
        and is_in_dates(tile.label, terms) {
      any candidate in candidates { candidate.id == id }
    }
  }
}

// Returns each square's tiles from the order's dates, even those that are cloudy or withdrawn.
pub fn candidates_for(state: State, squares: [Square], terms: Terms) -> List<List<Candidate>> {
  claim if succeeds {
    result.size == squares.size and every i in 0..squares.size {
      are_genuine(result[i], state, squares[i], terms)
        and are_complete(result[i], state, squares[i], terms)
    }
  }

  check_tile_limit(state, squares, terms)
  squares.map(square => candidates_in(state, square, terms, tile_count(state, square, terms)))
}

pub fn check_tile_limit(state: State, squares: [Square], terms: Terms) {
  if squares.sum(square => tile_count(state, square, terms)) > max_candidates {
    fail error.new(422, "The field has too many tiles in those dates.", code: "too_many_tiles")
  }
}

fn tile_count(state: State, square: Square, terms: Terms) -> Size {
  (start, end) = key_range(square, terms)
  state.tiles.all_by(it => it.place).from(start).before(end).count()
}

fn key_range(square: Square, terms: Terms) -> (Place, Place) {
  (place_of(square, terms.from.start_of_day()), place_of(square, terms.to.start_of_day() + 24h))
}

// `expected` only sizes the list, which could otherwise take twice the memory.
fn candidates_in(state: State, square: Square, terms: Terms, expected: Size) -> List<Candidate> {
  claim are_genuine(result, state, square, terms)
  claim are_complete(result, state, square, terms)

  (start, end) = key_range(square, terms)

  // Whole tiles are read one at a time, since a list of them might not fit in a request's memory.
  var candidates = List<Candidate>()
  candidates.reserve(expected)
  for row in state.tiles.all_by(it => it.place).from(start).before(end) {
    invariant are_genuine(candidates, state, square, terms)
    invariant every other: Text {
      if state.tiles.row(other) is some(tile)
          and tile.label.square == square
          and is_in_dates(tile.label, terms) {
        _rest.rows_left().has(other) or any candidate in candidates { candidate.id == other }
      }
    }

    candidates.push(candidate_of(state, row.key(), row.value()))
  }

  candidates
}

fn candidate_of(state: State, id: Str, tile: Tile) -> Candidate {
  Label { taken_at, cloud, .. } = tile.label
  Candidate { id, taken_at, cloud, is_withdrawn: state.find_withdrawal(id, tile) is not none }
}

fn usable_day(state: State, id: Str, tile: Tile, terms: Terms) -> Tick? {
  claim if state.tiles.row(id) == tile {
    if is_usable(state, id, terms) { result == promises.day_of(state, id) } else { result is none }
  }

  candidate = candidate_of(state, id, tile)
  if terms.accept(candidate) { candidate.day() } else { none }
}

spec fn has_usable_tile(state: State, square: Square, terms: Terms, day: Int) -> Bool {
  any id: Text {
    square_of(state, id) == square
      and is_usable(state, id, terms)
      and promises.day_of(state, id) == day
  }
}

// Returns the days on which the square has a usable tile, once each.
pub fn usable_days_in(state: State, square: Square, terms: Terms) -> List<Tick> {
  claim every window: Window {
    (any day in result { window.first <= day <= window.last })
      == promises.has_tile_on(state, square, terms, window)
  }

  (start, end) = key_range(square, terms)
  var days = List<Tick>()
  for row in state.tiles.all_by(it => it.place).from(start).before(end) {
    invariant every day in days { has_usable_tile(state, square, terms, day) }
    invariant every other: Text {
      if state.tiles.row(other) is some(tile)
          and tile.label.square == square
          and is_in_dates(tile.label, terms) {
        _rest.rows_left().has(other)
          or not is_usable(state, other, terms)
          or days.has(promises.day_of(state, other))
      }
    }

    day = usable_day(state, row.key(), row.value(), terms) else continue
    prove square_of(state, row.key()) == square
    if days.last() != day { days.push(day) }
  }

  days
}
