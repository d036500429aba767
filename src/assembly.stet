// Turns an order into a manifest, from the tiles that are in the archive now.
import error
import time { Date }
import ./labels { Square }
import ./outline { BadOutline, Corner }
import ./picker { Candidate, Terms }
import ./state { Dates, Manifest, State }

// The most tiles that an order's squares may have in its dates, which keeps it within a request's
// memory.
const max_candidates = 1_000_000

pub fn assemble(state: State, corners: [Corner], terms: Terms) -> Manifest {
  squares = outline.squares_under(corners) catch BadOutline(why) { fail refusal(why) }
  choice = picker.choose(terms, candidates_for(state, squares, terms))
  (tiles, unavailable) = sort_out(squares, choice.tiles)
  window = choice.windows.map(it => Dates {
    from: Date.from_day_number(it.days.first),
    to: Date.from_day_number(it.days.last),
  })

  Manifest { outline: corners, terms, window, tiles, unavailable }
}

// Returns the draft, or assembles its order again if one of its tiles has since been withdrawn.
pub fn without_withdrawn(state: State, draft: Manifest) -> Manifest {
  if state.withdrawn_count(draft) == 0 {
    draft
  } else {
    assemble(state, draft.outline, draft.terms)
  }
}

fn refusal(why: BadOutline) -> error.Error {
  match why {
    :too_few_corners => error.bad_request("An outline needs 3 corners.", code: "too_few_corners")
    :too_many_corners =>
      error.bad_request("An outline may have 1,000 corners.", code: "too_many_corners")
    :meets_itself =>
      error.bad_request("The outline crosses or touches itself.", code: "meets_itself")
    :too_many_squares =>
      error.bad_request("A field may overlap 10,000 squares.", code: "too_many_squares")
  }
}

fn candidates_for(state: State, squares: [Square], terms: Terms) -> List<List<Candidate>> {
  (start, end) = (terms.from.start_of_day(), terms.to.start_of_day() + 24h)
  var found = List<List<Candidate>>(), total = 0
  for Square { x, y } in squares {
    var candidates = List<Candidate>()
    for row in state.tiles.all_by(it => it.place).from((x, y, start)).before((x, y, end)) {
      total += 1
      if total > max_candidates {
        fail error.new(422, "The field has too many tiles in those dates.", code: "too_many_tiles")
      }

      (id, label) = (row.key(), row.value().label)
      is_withdrawn = state.withdrawals.has(id)
      candidates.push(Candidate { id, taken_at: label.taken_at, cloud: label.cloud, is_withdrawn })
    }

    found.push(candidates)
  }

  found
}

// Returns the ids of the tiles that were chosen, and the squares that got none.
fn sort_out(squares: [Square], chosen: [Candidate?]) -> (List<Text>, List<Square>) {
  proved require squares.size == chosen.size
  claim result.0.size + result.1.size == squares.size
  claim every i in 0..squares.size {
    if chosen[i] is some(tile) { result.0.has(tile.id) } else { result.1.has(squares[i]) }
  }

  var tiles = List<Text>(), unavailable = List<Square>()
  for i, square in squares {
    if chosen[i] is some(tile) { tiles.push(tile.id) } else { unavailable.push(square) }
  }

  (tiles, unavailable)
}
