// Orders that limit their window with `max_days`.
import tasks
import server/scenarios
import ./helpers {
  add_scattered_tiles, created_id, dates, expect_match, member, order, preview, preview_of, reasons,
  row_of, tile_ids, upload, with_server, withdraw,
}

with scenarios

test "a limit trades squares for closer dates" {
  with_server(() => {
    ann = member("ann", "customer")
    ids = add_scattered_tiles(member("station", "station"))
    for limit in ["1", "2"] {
      made = order(ann, row_of(4, max_days: limit))
      expect made.json_at("max_days") == limit and tile_ids(made) == [ids[3], ids[4]]
      expect made.json_at("window") == dates("2026-11-12", "2026-11-12")
      expect reasons(made) == "0 outside_window, 3 outside_window"
    }

    for limit in ["3", "15"] {
      made = order(ann, row_of(4, max_days: limit))
      expect made.json_at("max_days") == limit and tile_ids(made) == [ids[1], ids[3], ids[4]]
      expect made.json_at("window") == dates("2026-11-10", "2026-11-12")
      expect reasons(made) == "3 outside_window"
    }

    wide_limits: List<Text?> = ["16", "60", "null", none]
    for limit in wide_limits {
      made = order(ann, row_of(4, max_days: limit))
      expect made.json_at("max_days") == (limit else "null")
      expect made.json_at("window") == dates("2026-11-10", "2026-11-25")
      expect tile_ids(made) == [ids[1], ids[3], ids[4], ids[5]] and reasons(made) == ""
    }
  })
}

test "a limit counts UTC dates, and the span within them is the shortest" {
  with_server(() => {
    (station, ann) = (member("station", "station"), member("ann", "customer"))
    before = created_id(upload(station, 0, 0, "2026-11-03T23:59:59Z"))
    after = created_id(upload(station, 1, 0, "2026-11-04T00:00:00Z"))
    one_day = order(ann, row_of(4, max_days: "1"))
    expect one_day.json_at("window") == dates("2026-11-04", "2026-11-04")
    expect reasons(one_day) == "0 outside_window, 2 no_tile, 3 no_tile"
    expect tile_ids(order(ann, row_of(4, max_days: "2"))) == [before, after]

    ids = [
      created_id(upload(station, 0, 0, "2026-11-02T10:00:00Z")),
      created_id(upload(station, 0, 0, "2026-11-02T14:00:00Z")),
      created_id(upload(station, 1, 0, "2026-11-02T10:00:05Z")),
      created_id(upload(station, 2, 0, "2026-11-20")),
    ]

    made = order(ann, row_of(4, max_days: "2"))
    expect made.json_at("window") == dates("2026-11-02", "2026-11-02")
    expect tile_ids(made) == [ids[0], ids[2]] and reasons(made) == "2 outside_window, 3 no_tile"
  })
}

test "a limit is 1 to 60, and needs no tiles" {
  with_server(() => {
    ann = member("ann", "customer")
    for limit in ["0", "61", "-1", "1.5", "1e30", `"3"`] {
      expect order(ann, row_of(4, max_days: limit)).status() == 400
    }

    expect ann.get("/manifests").int_at("manifests.size") == 0
    nothing = order(ann, row_of(4, max_days: "1"))
    expect nothing.json_at("window") == "null"
    expect reasons(nothing) == "0 no_tile, 1 no_tile, 2 no_tile, 3 no_tile"
  })
}

test "a limit may be written as 3.0, but not with an exponent" {
  with_server(() => {
    ann = member("ann", "customer")
    made = order(ann, row_of(1, max_days: "3.0"))
    expect made.status() == 201 and made.json_at("max_days") == "3"
    expect_match(order(ann, row_of(1, max_days: "3")), made)
    expect order(ann, row_of(1, max_days: "3e0")).status() == 400
  })
}

test "a withdrawal moves the window of a new order, and only flags an old one" {
  with_server(() => {
    (ann, quinn) = (member("ann", "customer"), member("quinn", "quality"))
    ids = add_scattered_tiles(member("station", "station"))
    made = order(ann, row_of(4, max_days: "3"))
    flagged = withdraw(quinn, ids[4]).body
    expect ann.get("/manifests/{made.text_at("id")}").body
      == made.body
        .replace(made.json_at("tiles.2"), flagged)
        .replace(`"withdrawn_count":0`, `"withdrawn_count":1`)

    again = order(ann, row_of(4, max_days: "3"))
    expect again.json_at("window") == dates("2026-11-03", "2026-11-03")
    expect tile_ids(again) == [ids[0], ids[2]] and reasons(again) == "2 withdrawn, 3 outside_window"
    expect preview(ann, row_of(4)).body
      == preview_of([(1, "2026-11-03", "2026-11-03", 2), (16, "2026-11-10", "2026-11-25", 3)])
  })
}

test "an order that races a withdrawal keeps its limit, and its reasons fit its tiles" {
  with_server(() => {
    (ann, quinn) = (member("ann", "customer"), member("quinn", "quality"))
    ids = add_scattered_tiles(member("station", "station"))
    replies = simulate(only: [], () => {
      tasks.map_index(2, i => if i == 0 {
        order(ann, row_of(4, max_days: "3"))
      } else {
        withdraw(quinn, ids[4])
      })
    })

    shown = ann.get("/manifests/{replies[0].text_at("id")}")
    expect shown.int_at("max_days") == 3
    if shown.int_at("withdrawn_count") == 1 {
      expect tile_ids(shown) == [ids[1], ids[3], ids[4]] and reasons(shown) == "3 outside_window"
    } else {
      expect tile_ids(shown) == [ids[0], ids[2]]
      expect reasons(shown) == "2 withdrawn, 3 outside_window"
    }
  })
}
