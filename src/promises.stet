// What a manifest promises its customer, in terms of the whole archive. Only claims use this.
import ./coverage { holds_its_own, is_within, MaxDays }
import ./labels { Label, Square }
import ./outline { overlaps }
import ./picker { Terms, Why }
import ./state { Dates, Manifest, State }
import ./window { is_no_worse, Window }

// Every promise, each of which is defined below. `squares` is the field's.
pub spec fn are_kept(state: State, squares: [Square], manifest: Manifest) -> Bool {
  lists_each_square_once(state, manifest)
    // A customer is never given a tile that's withdrawn, too cloudy or from other dates.
    and has_only_usable_tiles(state, manifest)
    // Nor is a square called unavailable when it needn't be, or for the wrong reason.
    and withholds_no_square(state, manifest)
    and gives_true_reasons(state, manifest)
    // The window is within the customer's limit, and no other that is would cover more squares.
    and keeps_its_limit(manifest)
    and has_fullest_window(state, squares, manifest)
    // No other tiles in the archive would have made a tighter window, or one as tight and newer.
    and has_its_tiles_dates(state, manifest)
    and has_tightest_dates(state, manifest)
    and has_tightest_span(state, manifest)
    and has_newest_tiles(state, manifest)
}

pub spec fn square_of(state: State, id: Text) -> Square? { state.tiles.row(id)?.label.square }

// Microseconds since 1970. It's only asked of tiles that exist.
pub spec fn time_of(state: State, id: Text) -> Int {
  if state.tiles.row(id) is some(tile) { tile.label.taken_at.micros() } else { 0 }
}

pub spec fn day_of(state: State, id: Text) -> Int {
  time_of(state, id).floor_div(24 * 3600 * 1_000_000)
}

// The tile was taken in the order's dates, counting both of them whole.
pub spec fn is_in_dates(label: Label, terms: Terms) -> Bool {
  terms.from.start_of_day() <= label.taken_at < terms.to.start_of_day() + 24h
}

pub spec fn is_usable(state: State, id: Text, terms: Terms) -> Bool {
  state.tiles.row(id) is some(tile)
    and state.withdrawal_of(id) is none
    and tile.label.cloud <= terms.max_cloud
    and is_in_dates(tile.label, terms)
}

// A square that the outline overlaps is there once, with a tile of its own or as unavailable. No
// other square is there at all.
pub spec fn lists_each_square_once(state: State, manifest: Manifest) -> Bool {
  every square: Square {
    manifest.tiles.count(id => square_of(state, id) == square)
        + manifest.unavailable.count(it => it.square() == square)
      == if overlaps(manifest.outline, square) { 1 } else { 0 }
  }
}

pub spec fn has_only_usable_tiles(state: State, manifest: Manifest) -> Bool {
  every id in manifest.tiles { is_usable(state, id, manifest.terms) }
}

// An unavailable square has no usable tile at all or, if the order has a limit, none in the window.
pub spec fn withholds_no_square(state: State, manifest: Manifest) -> Bool {
  every id: Text {
    if state.tiles.row(id) is some(tile)
        and is_usable(state, id, manifest.terms)
        and not is_beyond_limit(state, manifest, id) {
      every missing in manifest.unavailable { missing.square() != tile.label.square }
    }
  }
}

pub spec fn is_beyond_limit(state: State, manifest: Manifest, id: Text) -> Bool {
  manifest.max_days is not none
    and manifest.window is some(dates)
    and not is_on(state, id, days_of(dates))
}

pub spec fn keeps_its_limit(manifest: Manifest) -> Bool {
  if manifest.window is some(dates) and manifest.max_days is some(limit) {
    dates.to.day_number() - dates.from.day_number() + 1 <= limit
  }
}

// `squares` is the field's. Each one that the window covers has a tile, and there's no window only
// if none could be covered.
pub spec fn has_fullest_window(state: State, squares: [Square], manifest: Manifest) -> Bool {
  match manifest.window {
    none => every days: Window { covered(state, squares, manifest.terms, days) == 0 }
    some(dates) => is_fullest(state, squares, manifest.terms, manifest.max_days, days_of(dates))
      and manifest.tiles.size == covered(state, squares, manifest.terms, days_of(dates))
  }
}

// No other window within the limit covers more squares. Of those that cover as many, none has fewer
// dates, or as few and is newer.
pub spec fn is_fullest(
  state: State,
  squares: [Square],
  terms: Terms,
  max_days: MaxDays?,
  days: Window,
) -> Bool {
  count = covered(state, squares, terms, days)
  count > 0 and is_within(days, max_days) and every rival: Window {
    if is_within(rival, max_days) {
      holds_its_own(days, count, rival, covered(state, squares, terms, rival))
    }
  }
}

pub spec fn covered(state: State, squares: [Square], terms: Terms, days: Window) -> Int {
  squares.count(square => has_tile_on(state, square, terms, days))
}

pub spec fn has_tile_on(state: State, square: Square, terms: Terms, days: Window) -> Bool {
  any id: Text {
    square_of(state, id) == square and is_usable(state, id, terms) and is_on(state, id, days)
  }
}

// An `outside_window` square has no usable tile in the window, by `withholds_no_square`.
pub spec fn gives_true_reasons(state: State, manifest: Manifest) -> Bool {
  every missing in manifest.unavailable {
    missing.why == reason_for(state, missing.square(), manifest.terms)
  }
}

pub spec fn reason_for(state: State, square: Square, terms: Terms) -> Why {
  if any id: Text {
    is_considered(state, id, square, terms) and is_usable(state, id, terms)
  } {
    :outside_window
  } else if any id: Text {
    is_considered(state, id, square, terms) and state.withdrawal_of(id) is none
  } {
    :too_cloudy
  } else if any id: Text { is_considered(state, id, square, terms) } {
    :withdrawn
  } else {
    :no_tile
  }
}

// It's a tile of this square, from the order's dates.
pub spec fn is_considered(state: State, id: Text, square: Square, terms: Terms) -> Bool {
  state.tiles.row(id) is some(tile)
    and tile.label.square == square
    and is_in_dates(tile.label, terms)
}

// The window runs from the earliest tile's date to the latest's, and is none if there are no tiles.
pub spec fn has_its_tiles_dates(state: State, manifest: Manifest) -> Bool {
  match manifest.window {
    none => manifest.tiles.size == 0
    some(dates) => (every id in manifest.tiles { is_on(state, id, days_of(dates)) })
      and (any id in manifest.tiles { day_of(state, id) == dates.from.day_number() })
      and any id in manifest.tiles { day_of(state, id) == dates.to.day_number() }
  }
}

// No other dates in which each chosen tile has a stand-in are fewer, or as few and newer.
pub spec fn has_tightest_dates(state: State, manifest: Manifest) -> Bool {
  every rival: Window {
    if manifest.window is some(dates) and days_serve(state, manifest, rival) {
      is_no_worse(days_of(dates), rival)
    }
  }
}

// The tiles lie in a span of time. No other within the window's dates, in which each of them has a
// stand-in, is shorter, or as short and newer.
pub spec fn has_tightest_span(state: State, manifest: Manifest) -> Bool {
  if manifest.window is some(dates) {
    any span: Window { is_tightest_span(state, manifest, days_of(dates), span) }
  }
}

pub spec fn is_tightest_span(state: State, manifest: Manifest, days: Window, span: Window) -> Bool {
  (every id in manifest.tiles { is_during(state, id, span) }) and every rival: Window {
    if span_serves(state, manifest, days, rival) { is_no_worse(span, rival) }
  }
}

// Up to the time of the manifest's latest tile, no stand-in is newer than the tile that was chosen,
// or as new with a greater id.
pub spec fn has_newest_tiles(state: State, manifest: Manifest) -> Bool {
  every chosen in manifest.tiles { is_newest(state, manifest, chosen) }
}

pub spec fn is_newest(state: State, manifest: Manifest, chosen: Text) -> Bool {
  every id: Text {
    if can_stand_in(state, id, chosen, manifest.terms) and is_by_latest(state, manifest, id) {
      time_of(state, id) < time_of(state, chosen)
        or (time_of(state, id) == time_of(state, chosen) and id <= chosen)
    }
  }
}

pub spec fn is_by_latest(state: State, manifest: Manifest, id: Text) -> Bool {
  any latest in manifest.tiles { time_of(state, id) <= time_of(state, latest) }
}

// A stand-in for a tile is any usable tile of the same square, including itself.
pub spec fn can_stand_in(state: State, id: Text, chosen: Text, terms: Terms) -> Bool {
  is_usable(state, id, terms) and square_of(state, id) == square_of(state, chosen)
}

pub spec fn days_serve(state: State, manifest: Manifest, days: Window) -> Bool {
  every chosen in manifest.tiles {
    any id: Text {
      can_stand_in(state, id, chosen, manifest.terms) and is_on(state, id, days)
    }
  }
}

pub spec fn span_serves(state: State, manifest: Manifest, days: Window, span: Window) -> Bool {
  every chosen in manifest.tiles {
    any id: Text {
      can_stand_in(state, id, chosen, manifest.terms)
        and is_on(state, id, days)
        and is_during(state, id, span)
    }
  }
}

pub spec fn days_of(dates: Dates) -> Window {
  Window { first: dates.from.day_number(), last: dates.to.day_number() }
}

pub spec fn is_on(state: State, id: Text, days: Window) -> Bool {
  days.first <= day_of(state, id) <= days.last
}

pub spec fn is_during(state: State, id: Text, span: Window) -> Bool {
  span.first <= time_of(state, id) <= span.last
}
