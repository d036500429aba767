// Turns an order into a manifest, from the tiles that are in the archive now.
import error
import time { Date }
import ./archive { are_complete, are_genuine }
import ./coverage { MaxDays }
import ./labels { Square }
import ./outline { BadOutline, Corner }
import ./picker { Candidate, is_acceptable, Terms, Why, Windows }
import ./promises { is_usable, square_of, time_of }
import ./state { Dates, Manifest, State, Unavailable }
import ./window { all_time, is_no_worse, Window }

part assembly_lemmas

pub fn assemble(state: State, corners: [Corner], terms: Terms, max_days: MaxDays?) -> Manifest {
  // It answers the order that it was given, and keeps every promise in promises.stet.
  claim if succeeds {
    result.outline == corners and result.terms == terms and result.max_days == max_days
  }

  claim if succeeds {
    promises.are_kept(state, outline.squares_under(corners), result)
  }

  squares = field_squares(corners)
  found = archive.candidates_for(state, squares, terms)
  choice = picker.choose(terms, found, max_days)
  (tiles, unavailable) = sort_out(terms, squares, found, choice.tiles)
  window = choice.windows.map(it => dates_of(it.days))
  manifest = Manifest { outline: corners, terms, max_days, window, tiles, unavailable }
  spec steps = Steps { squares, found, chosen: choice.tiles, manifest }
  proof promises_are_kept(state, steps, choice.windows)
  proof window_is_fullest(state, steps, choice.windows)
  proof reasons_are_true(state, steps)
  manifest
}

// Returns the draft, or assembles its order again if one of its tiles has since been withdrawn.
pub fn without_withdrawn(state: State, draft: Manifest) -> Manifest {
  claim if succeeds {
    every id in result.tiles { state.withdrawal_of(id) is none }
  }

  claim if succeeds {
    result.outline == draft.outline
      and result.terms == draft.terms
      and result.max_days == draft.max_days
  }

  claim if every id in draft.tiles { state.withdrawal_of(id) is none } {
    succeeds and result == draft
  } else {
    fails or promises.are_kept(state, outline.squares_under(draft.outline), result)
  }

  if state.withdrawn_count(draft) == 0 {
    draft
  } else {
    assemble(state, draft.outline, draft.terms, draft.max_days)
  }
}

pub fn dates_of(days: Window) -> Dates {
  claim promises.days_of(result) == days

  Dates { from: Date.from_day_number(days.first), to: Date.from_day_number(days.last) }
}

// Returns the squares that the field overlaps, or refuses its outline.
pub fn field_squares(corners: [Corner]) -> List<Square> {
  outline.squares_under(corners) catch BadOutline(why) { fail refusal(why) }
}

fn refusal(why: BadOutline) -> error.Error {
  match why {
    :too_few_corners => error.bad_request("An outline needs 3 corners.", code: "too_few_corners")
    :too_many_corners =>
      error.bad_request("An outline may have 1,000 corners.", code: "too_many_corners")
    :meets_itself =>
      error.bad_request("The outline crosses or touches itself.", code: "meets_itself")
    :too_many_squares =>
      error.bad_request("A field may overlap 10,000 squares.", code: "too_many_squares")
  }
}

// Returns the ids of the tiles that were chosen, and the squares that got none.
fn sort_out(
  terms: Terms,
  squares: [Square],
  found: [List<Candidate>],
  chosen: [Candidate?],
) -> (List<Text>, List<Unavailable>) {
  proved require squares.size == found.size and squares.size == chosen.size
  claim is_sorted_out(squares, chosen, result.0, squares_of(result.1))
  claim are_explained(terms, squares, found, result.1)

  var tiles = List<Text>(), unavailable = List<Unavailable>()
  for i, square in squares {
    invariant tiles == ids_of(chosen[..i])
    invariant squares_of(unavailable) == left_out(squares[..i], chosen[..i])
    invariant are_explained(terms, squares, found, unavailable)

    if chosen[i] is some(tile) {
      tiles.push(tile.id)
    } else {
      why = picker.why_unavailable(terms, found[i])
      unavailable.push(Unavailable { x: square.x, y: square.y, why })
    }
  }

  (tiles, unavailable)
}
