// Works out a preview: the windows that an order could get from the tiles that are in the archive
// now.
import json { Json }
import ./archive
import ./assembly { assemble, dates_of, field_squares }
import ./coverage { MaxDays, Tally }
import ./labels { Square }
import ./outline { Corner }
import ./picker { Terms }
import ./promises
import ./state { Dates, State }
import ./window { Window }

// A window that an order could get, with its number of dates and of tiles.
pub data Offer { days: Int, window: Dates, tile_count: Int }
pub data Preview { squares: Int, choices: List<Offer> }
pub Preview is Json

// The choices are the fullest windows for each limit and for none, once and narrowest first. Each
// is the fullest for its own `days`.
spec fn is_preview_of(state: State, squares: [Square], terms: Terms, shown: Preview) -> Bool {
  shown.squares == squares.size
    and (every offer in shown.choices {
      days = promises.days_of(offer.window)
      offer.days == days.last - days.first + 1
        and offer.tile_count == promises.covered(state, squares, terms, days)
        and promises.is_fullest(state, squares, terms, coverage.limit_for(days), days)
    })
    and (every i in 1..shown.choices.size { shown.choices[i - 1].days < shown.choices[i].days })
    and every max_days: MaxDays? {
      every days: Window {
        if promises.is_fullest(state, squares, terms, max_days, days) {
          any offer in shown.choices { promises.days_of(offer.window) == days }
        }
      }
    }
}

// It tallies each square's dates as it reads them, and keeps no list of tiles. So it needs less
// memory than an order, and can work even in an archive that has outgrown its share in room.stet.
pub fn preview(state: State, corners: [Corner], terms: Terms) -> Preview {
  claim if succeeds {
    is_preview_of(state, outline.squares_under(corners), terms, result)
  }

  squares = field_squares(corners)
  archive.check_tile_limit(state, squares, terms)
  var tally = Tally()
  for at, square in squares {
    invariant every days: Window {
      tally.covered(days) == promises.covered(state, squares[..at], terms, days)
    }

    tally.add_square(archive.usable_days_in(state, square, terms))
  }

  choices = tally.choices()
    .map(it => Offer { days: it.days.width() + 1, window: dates_of(it.days), tile_count: it.count })

  Preview { squares: squares.size, choices }
}

// Ordering a choice from the same archive gives just its window and its number of tiles.
pub proof fn a_choice_is_kept(
  state: State,
  corners: [Corner],
  terms: Terms,
  offer: Offer,
  max_days: MaxDays?,
) {
  require if offer.days <= 60 { max_days == offer.days } else { max_days is none }
  claim if preview(state, corners, terms) returns shown
      and shown.choices.has(offer)
      and assemble(state, corners, terms, max_days) returns made {
    made.window == offer.window and made.tiles.size == offer.tile_count
  }
}

// Whatever its limit, an order gets a window that the preview showed.
pub proof fn no_choice_is_hidden(
  state: State,
  corners: [Corner],
  terms: Terms,
  max_days: MaxDays?,
) {
  claim if preview(state, corners, terms) returns shown
      and assemble(state, corners, terms, max_days) returns made {
    match made.window {
      some(dates) => any offer in shown.choices {
        offer.window == dates and offer.tile_count == made.tiles.size
      }
      none => shown.choices.size == 0
    }
  }
}
