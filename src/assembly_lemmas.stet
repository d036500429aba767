// Carries what's proved of the picker's choice among candidates over to a manifest and the archive.
part of assembly

spec fn ids_of(chosen: [Candidate?]) -> [Text] {
  last = chosen.last() else return []
  earlier = ids_of(chosen[..chosen.size - 1])
  if last is some(tile) { earlier + [tile.id] } else { earlier }
}

spec fn squares_of(unavailable: [Unavailable]) -> [Square] { unavailable.map(it => it.square()) }

spec fn left_out(squares: [Square], chosen: [Candidate?]) -> [Square] {
  square = squares.last() else return []
  last = chosen.last() else return []
  earlier = left_out(squares[..squares.size - 1], chosen[..chosen.size - 1])
  if last is none { earlier + [square] } else { earlier }
}

// What `sort_out` claims of its two lists.
spec fn is_sorted_out(
  squares: [Square],
  chosen: [Candidate?],
  tiles: [Text],
  unavailable: [Square],
) -> Bool {
  squares.size == chosen.size
    and tiles == ids_of(chosen)
    and unavailable == left_out(squares, chosen)
    and tiles.size + unavailable.size == squares.size
    and (every i in 0..squares.size {
      if chosen[i] is some(tile) { tiles.has(tile.id) } else { unavailable.has(squares[i]) }
    })
    and (every id in tiles {
      any i in 0..squares.size { chosen[i] is some(tile) and tile.id == id }
    })
    and every square in unavailable {
      any i in 0..squares.size { chosen[i] is none and squares[i] == square }
    }
}

// Each reason was worked out from its own square's candidates.
spec fn are_explained(
  terms: Terms,
  squares: [Square],
  found: [List<Candidate>],
  unavailable: [Unavailable],
) -> Bool {
  squares.size == found.size and every missing in unavailable {
    any i in 0..squares.size {
      missing.square() == squares[i]
        and missing.why is some(why)
        and picker.is_first_reason(why, terms, found[i])
    }
  }
}

// The steps from an order's squares to its manifest.
spec data Steps {
  squares: List<Square>,
  found: List<List<Candidate>>,
  chosen: List<Candidate?>,
  manifest: Manifest,
}

// Each square's candidates were found, and any tile that it got is an acceptable one of those.
spec fn were_taken(state: State, steps: Steps) -> Bool {
  Steps { squares, found, chosen, manifest } = steps
  found.size == squares.size
    and chosen.size == squares.size
    and (every i in 0..squares.size {
      are_genuine(found[i], state, squares[i], manifest.terms)
        and are_complete(found[i], state, squares[i], manifest.terms)
    })
    and (every i in 0..squares.size {
      if chosen[i] is some(tile) { found[i].has(tile) and is_acceptable(manifest.terms, tile) }
    })
    and is_sorted_out(squares, chosen, manifest.tiles, squares_of(manifest.unavailable))
}

// A square got no tile only if it has none or, with a limit, none in the window.
spec fn are_rightly_left_out(steps: Steps) -> Bool {
  Steps { found, chosen, manifest, .. } = steps
  chosen.size == found.size and every i in 0..found.size {
    if chosen[i] is none {
      if manifest.max_days is not none and manifest.window is some(dates) {
        not picker.has_tile_on(promises.days_of(dates), manifest.terms, found[i])
      } else {
        not picker.is_available(manifest.terms, found[i])
      }
    }
  }
}

spec fn serves_all_on(steps: Steps, days: Window) -> Bool {
  steps.chosen.size == steps.found.size and every i in 0..steps.found.size {
    if picker.has_tile_on(days, steps.manifest.terms, steps.found[i]) {
      steps.chosen[i] is not none
    }
  }
}

spec fn are_inside(chosen: [Candidate?], windows: Windows) -> Bool {
  every item in chosen {
    if item is some(tile) {
      picker.is_on(windows.days, tile) and picker.is_during(windows.span, tile)
    }
  }
}

proof fn promises_are_kept(state: State, steps: Steps, windows: Windows?) {
  spec manifest = steps.manifest

  require were_taken(state, steps) and are_rightly_left_out(steps)
  require outline.is_in_order(steps.squares)
  require every square: Square {
    steps.squares.has(square) == outline.overlaps(manifest.outline, square)
  }

  require match windows {
    none => manifest.window is none and every item in steps.chosen { item is none }
    some(best) => manifest.window is some(dates)
      and promises.days_of(dates) == best.days
      and is_best(steps, best)
  }

  claim promises.lists_each_square_once(state, manifest)
  claim every id in manifest.tiles { is_usable(state, id, manifest.terms) }
  claim every id: Text {
    if is_owed(state, manifest, id) and square_of(state, id) is some(square) {
      not squares_of(manifest.unavailable).has(square)
    }
  } by {
    unavailable_has_no_tile(state, steps, id)
  }

  claim promises.has_its_tiles_dates(state, manifest)
  claim promises.has_tightest_dates(state, manifest)
  claim promises.has_tightest_span(state, manifest)
  claim promises.has_newest_tiles(state, manifest)

  each_square_is_listed_once(state, steps)
  if windows is some(best) {
    tightest_in_archive(state, steps, best)
    tightest_dates_are_used(state, manifest)
    newest_in_archive(state, steps, best)
  } else {
    prove manifest.tiles.size == 0
  }
}

spec fn is_owed(state: State, manifest: Manifest, id: Text) -> Bool {
  is_usable(state, id, manifest.terms) and not promises.is_beyond_limit(state, manifest, id)
}

// What `picker.choose` claims of its windows.
spec fn is_best(steps: Steps, windows: Windows) -> Bool {
  terms = steps.manifest.terms
  are_inside(steps.chosen, windows)
    and serves_all_on(steps, windows.days)
    and (any item in steps.chosen { item is not none })
    and (every rival: Window {
      if picker.days_serve(rival, windows.days, terms, steps.found) {
        is_no_worse(windows.days, rival)
      }
    })
    and (every rival: Window {
      if picker.span_serves(rival, windows.days, terms, steps.found) {
        is_no_worse(windows.span, rival)
      }
    })
    and steps.chosen.size == steps.found.size
    and every i in 0..steps.found.size {
      if steps.chosen[i] is some(tile) { picker.is_newest(tile, steps.found[i], terms, windows) }
    }
}

proof fn tightest_in_archive(state: State, steps: Steps, windows: Windows) {
  require were_taken(state, steps) and is_best(steps, windows)
  require steps.manifest.window is some(dates) and promises.days_of(dates) == windows.days
  claim promises.has_tightest_dates(state, steps.manifest)
  claim promises.has_tightest_span(state, steps.manifest)

  tiles_are_inside(state, steps, windows)
  prove every rival: Window {
    if promises.days_serve(state, steps.manifest, rival) { is_no_worse(windows.days, rival) }
  } by {
    stand_ins_serve_days(state, steps, windows.days, rival)
  }

  prove every rival: Window {
    if promises.span_serves(state, steps.manifest, windows.days, rival) {
      is_no_worse(windows.span, rival)
    }
  } by {
    stand_ins_serve(state, steps, windows.days, rival)
  }
}

proof fn each_square_is_listed_once(state: State, steps: Steps) {
  require were_taken(state, steps) and outline.is_in_order(steps.squares)
  require every square: Square {
    steps.squares.has(square) == outline.overlaps(steps.manifest.outline, square)
  }

  claim promises.lists_each_square_once(state, steps.manifest)

  prove every square: Square {
    steps.manifest.tiles.count(id => square_of(state, id) == square)
        + steps.manifest.unavailable.count(it => it.square() == square)
      == if steps.squares.has(square) { 1 } else { 0 }
  } by {
    counts_add_up(state, steps.squares, steps.chosen, square)
  }
}

proof fn usable_is_found(state: State, steps: Steps, i: Int, id: Text) {
  require were_taken(state, steps) and 0 <= i < steps.squares.size
  require is_usable(state, id, steps.manifest.terms) and square_of(state, id) == steps.squares[i]
  claim any tile in steps.found[i] {
    tile.id == id
      and is_acceptable(steps.manifest.terms, tile)
      and tile.taken_at.micros() == time_of(state, id)
  }
}

proof fn unavailable_has_no_tile(state: State, steps: Steps, id: Text) {
  require were_taken(state, steps) and are_rightly_left_out(steps)
  claim if is_owed(state, steps.manifest, id) and square_of(state, id) is some(square) {
    not squares_of(steps.manifest.unavailable).has(square)
  }

  prove every i in 0..steps.squares.size {
    if is_owed(state, steps.manifest, id) and square_of(state, id) == steps.squares[i] {
      steps.chosen[i] is not none
    }
  }
}

// If each chosen tile has a stand-in within two windows, then each square that got one has a
// candidate there.
proof fn stand_ins_serve(state: State, steps: Steps, days: Window, span: Window) {
  require were_taken(state, steps) and promises.span_serves(state, steps.manifest, days, span)
  claim every i in 0..steps.squares.size {
    if steps.chosen[i] is not none {
      has_candidate_within(steps.found[i], steps.manifest.terms, days, span)
    }
  } by {
    stand_in_serves(state, steps, days, span, i)
  }
}

spec fn has_candidate_within(
  candidates: [Candidate],
  terms: Terms,
  days: Window,
  span: Window,
) -> Bool {
  any tile in candidates {
    is_acceptable(terms, tile) and picker.is_on(days, tile) and picker.is_during(span, tile)
  }
}

proof fn stand_in_serves(state: State, steps: Steps, days: Window, span: Window, i: Int) {
  require were_taken(state, steps) and promises.span_serves(state, steps.manifest, days, span)
  require 0 <= i < steps.squares.size and steps.chosen[i] is not none
  claim has_candidate_within(steps.found[i], steps.manifest.terms, days, span)

  if steps.chosen[i] is some(chosen) { prove steps.manifest.tiles.has(chosen.id) }
}

proof fn stand_ins_serve_days(state: State, steps: Steps, days: Window, rival: Window) {
  require were_taken(state, steps) and promises.days_serve(state, steps.manifest, rival)
  require serves_all_on(steps, days)
  claim picker.days_serve(rival, days, steps.manifest.terms, steps.found)

  stand_ins_serve(state, steps, rival, all_time)
}

proof fn tiles_are_inside(state: State, steps: Steps, windows: Windows) {
  require were_taken(state, steps) and are_inside(steps.chosen, windows)
  claim every id in steps.manifest.tiles {
    is_usable(state, id, steps.manifest.terms)
      and promises.is_on(state, id, windows.days)
      and promises.is_during(state, id, windows.span)
  }
}

// If no tile were on the first date or the last, the others would serve without it.
proof fn tightest_dates_are_used(state: State, manifest: Manifest) {
  require manifest.tiles.size > 0 and promises.has_tightest_dates(state, manifest)
  require manifest.window is some(dates) and every id in manifest.tiles {
    is_usable(state, id, manifest.terms) and promises.is_on(state, id, promises.days_of(dates))
  }

  claim promises.has_its_tiles_dates(state, manifest)

  if manifest.window is some(dates) {
    spec days = promises.days_of(dates)
    spec later = Window { first: days.first + 1, last: days.last }
    spec earlier = Window { first: days.first, last: days.last - 1 }
    prove not promises.days_serve(state, manifest, later)
    prove not promises.days_serve(state, manifest, earlier)
    prove every id in manifest.tiles { promises.can_stand_in(state, id, id, manifest.terms) }
  }
}

proof fn newest_in_archive(state: State, steps: Steps, windows: Windows) {
  require were_taken(state, steps) and are_inside(steps.chosen, windows)
  require every i in 0..steps.squares.size {
    if steps.chosen[i] is some(tile) {
      picker.is_newest(tile, steps.found[i], steps.manifest.terms, windows)
    }
  }

  claim promises.has_newest_tiles(state, steps.manifest)

  prove every i in 0..steps.squares.size {
    if steps.chosen[i] is some(tile) { promises.is_newest(state, steps.manifest, tile.id) }
  } by {
    newest_of_square(state, steps, windows, i)
  }
}

proof fn newest_of_square(state: State, steps: Steps, windows: Windows, i: Int) {
  require were_taken(state, steps)
    and are_inside(steps.chosen, windows)
    and 0 <= i < steps.squares.size
  require if steps.chosen[i] is some(tile) {
    picker.is_newest(tile, steps.found[i], steps.manifest.terms, windows)
  }

  claim if steps.chosen[i] is some(tile) { promises.is_newest(state, steps.manifest, tile.id) }

  if steps.chosen[i] is some(tile) {
    // Each stand-in in the archive was a candidate, so the picker has compared it with this tile.
    prove every id: Text {
      if promises.can_stand_in(state, id, tile.id, steps.manifest.terms)
          and promises.is_by_latest(state, steps.manifest, id)
          and time_of(state, id) >= time_of(state, tile.id) {
        time_of(state, id) == time_of(state, tile.id) and id <= tile.id
      }
    } by {
      usable_is_found(state, steps, i, id)
    }
  }
}

proof fn window_is_fullest(state: State, steps: Steps, windows: Windows?) {
  spec manifest = steps.manifest

  require were_taken(state, steps) and are_rightly_left_out(steps)
  require match windows {
    none => manifest.window is none and every item in steps.chosen { item is none }
    some(best) => manifest.window is some(dates)
      and promises.days_of(dates) == best.days
      and are_inside(steps.chosen, best)
      and picker.is_fullest(best.days, manifest.terms, steps.found, manifest.max_days)
  }

  claim promises.has_fullest_window(state, steps.squares, manifest)
  claim promises.keeps_its_limit(manifest)

  prove every days: Window {
    promises.covered(state, steps.squares, manifest.terms, days)
      == picker.covered(days, manifest.terms, steps.found)
  } by {
    covers_agree(state, steps, days, steps.squares.size)
  }

  if windows is some(best) {
    tiles_are_counted(manifest.terms, steps.found, steps.chosen, best.days)
  }
}

// Of the first n squares, as many have a tile on these days in the archive as among the candidates.
proof fn covers_agree(state: State, steps: Steps, days: Window, n: Int) {
  spec terms = steps.manifest.terms

  require were_taken(state, steps) and 0 <= n <= steps.squares.size

  claim promises.covered(state, steps.squares[..n], terms, days)
    == picker.covered(days, terms, steps.found[..n])

  if n > 0 {
    covers_agree(state, steps, days, n - 1)
    candidates_tell_all(state, steps.squares[n - 1], terms, steps.found[n - 1], days)
  }
}

proof fn candidates_tell_all(
  state: State,
  square: Square,
  terms: Terms,
  found: [Candidate],
  days: Window,
) {
  require are_genuine(found, state, square, terms) and are_complete(found, state, square, terms)
  claim promises.has_tile_on(state, square, terms, days) == picker.has_tile_on(days, terms, found)
}

proof fn tiles_are_counted(
  terms: Terms,
  found: [List<Candidate>],
  chosen: [Candidate?],
  days: Window,
) {
  require found.size == chosen.size
  require every i in 0..found.size {
    (chosen[i] is not none) == picker.has_tile_on(days, terms, found[i])
  }

  claim ids_of(chosen).size == picker.covered(days, terms, found)

  if found.size > 0 {
    tiles_are_counted(terms, found[..found.size - 1], chosen[..found.size - 1], days)
  }
}

proof fn reasons_are_true(state: State, steps: Steps) {
  spec terms = steps.manifest.terms

  require were_taken(state, steps)
  require are_explained(terms, steps.squares, steps.found, steps.manifest.unavailable)

  claim promises.gives_true_reasons(state, steps.manifest)

  prove every i in 0..steps.squares.size {
    every why: Why {
      if picker.is_first_reason(why, terms, steps.found[i]) {
        why == promises.reason_for(state, steps.squares[i], terms)
      }
    }
  } by {
    reason_is_true(state, steps.squares[i], terms, steps.found[i])
  }
}

proof fn reason_is_true(state: State, square: Square, terms: Terms, found: [Candidate]) {
  require are_genuine(found, state, square, terms) and are_complete(found, state, square, terms)
  claim every why: Why {
    if picker.is_first_reason(why, terms, found) {
      why == promises.reason_for(state, square, terms)
    }
  }
}

// Sorting out lists each square as often as it was there.
proof fn counts_add_up(state: State, squares: [Square], chosen: [Candidate?], square: Square) {
  require squares.size == chosen.size
  require every i in 0..squares.size {
    if chosen[i] is some(tile) { square_of(state, tile.id) == squares[i] }
  }

  claim ids_of(chosen).count(id => square_of(state, id) == square)
      + left_out(squares, chosen).count(it => it == square)
    == squares.count(it => it == square)

  if squares.size > 0 {
    counts_add_up(state, squares[..squares.size - 1], chosen[..chosen.size - 1], square)
  }
}
