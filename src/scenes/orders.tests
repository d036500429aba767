// Which tiles an order gets, and which orders are refused.
import tasks
import server/scenarios { kill, move_clock, power_loss, start }
import ./helpers {
  created_id, dates, member, Order, order, preview, reasons, row_of, sign_up, strip, tile_ids,
  upload, with_server, withdraw,
}

with scenarios

test "a manifest has the tightest clear tiles, and names the squares that have none" {
  with_server(() => {
    (station, ann) = (member("station", "station"), member("ann", "customer"))
    west = ["2026-11-03", "2026-11-10", "2026-11-19"].map(
      when => created_id(upload(station, 0, 0, when))
    )
    middle = ["2026-11-05", "2026-11-12"].map(
      when => created_id(upload(station, 1, 0, when, cloud: "10", image: "seen on {when}"))
    )
    expect upload(station, 1, 0, "2026-11-19", cloud: "10.01").status() == 201
    for when in ["2026-11-01T23:59:00Z", "2026-11-21T00:00:00Z"] {
      expect upload(station, 2, 0, when).status() == 201
    }

    sent = Order { ..strip, from: "2026-11-02", to: "2026-11-20" }
    made = order(ann, sent)
    expect made.status() == 201 and tile_ids(made) == [west[1], middle[1]]
    expect made.json_at("window") == dates("2026-11-10", "2026-11-12")
    expect made.json_at("unavailable") == `[{"x":2,"y":0,"why":"no_tile"}]`
    expect ann.get(made.text_at("tiles.1.url")).body == "seen on 2026-11-12"

    // A better tile changes new manifests only.
    better = created_id(upload(station, 1, 0, "2026-11-19T14:01:00Z"))
    expect tile_ids(order(ann, sent)) == [west[2], better]
    expect ann.get("/manifests/{made.text_at("id")}").body == made.body

    nothing = order(ann, Order { ..strip, from: "2026-11-06", to: "2026-11-06" })
    expect nothing.json_at("window") == "null" and nothing.int_at("unavailable.size") == 3
  })
}

test "an unavailable square says why, and that never changes" {
  with_server(() => {
    (station, quinn) = (member("station", "station"), member("quinn", "quality"))
    ann = member("ann", "customer")
    clear = created_id(upload(station, 0, 0, "2026-11-05", cloud: "10"))
    cloudy = created_id(upload(station, 1, 0, "2026-11-05", cloud: "10.01"))
    expect withdraw(quinn, created_id(upload(station, 1, 0, "2026-11-05"))).status() == 200
    mislabeled = created_id(upload(station, 2, 0, "2026-11-05", cloud: "40"))
    expect withdraw(quinn, mislabeled, "wrong date", label_only: true).status() == 200
    expect upload(station, 3, 0, "2026-10-31").status() == 201
    made = order(ann, row_of(4))
    expect tile_ids(made) == [clear] and reasons(made) == "1 too_cloudy, 2 withdrawn, 3 no_tile"

    late = created_id(upload(station, 3, 0, "2026-11-05"))
    expect withdraw(quinn, cloudy).status() == 200
    kill()
    start([])
    expect ann.get("/manifests/{made.text_at("id")}").body == made.body
    again = order(ann, row_of(4))
    expect tile_ids(again) == [clear, late] and reasons(again) == "1 withdrawn, 2 withdrawn"
  })
}

test "of tiles taken at one instant the last upload wins, whatever the server's clock does" {
  with_server(() => {
    stations = [member("north", "station"), member("south", "station")]
    ann = member("ann", "customer")
    for round in 0..12 {
      if round % 2 == 1 { move_clock(-1h) }
      if round % 3 == 2 {
        if round < 6 { kill() } else { power_loss() }
        start([])
      }

      // A cloudier tile wins too, so long as it's within the limit.
      last =
        upload(stations[round % 2], 0, 0, "2026-11-03", cloud: "{round % 5}", image: "take {round}")
      expect last.status() == 201 and tile_ids(order(ann, strip)) == [last.text_at("id")]
    }
  })
}

test "sending a tile again doesn't make it the last upload" {
  with_server(() => {
    (station, ann) = (member("station", "station"), member("ann", "customer"))
    sent = ["first", "second", "first"].map(it => upload(station, 0, 0, "2026-11-03", image: it))
    expect tile_ids(order(ann, strip)) == [sent[1].text_at("id")]
  })
}

// With `only: []` there are no faults, and just the order of the server's tasks changes.
test "an order that races a withdrawal either avoids the tile or flags it" {
  with_server(() => {
    (station, quinn) = (member("station", "station"), member("quinn", "quality"))
    customers = [member("ann", "customer"), member("bo", "customer")]
    older = created_id(upload(station, 0, 0, "2026-11-03"))
    bad = created_id(upload(station, 0, 0, "2026-11-09"))
    replies = simulate(only: [], () => {
      tasks.map_index(3, i => if i < 2 { order(customers[i], strip) } else { withdraw(quinn, bad) })
    })

    for i, customer in customers {
      shown = customer.get("/manifests/{replies[i].text_at("id")}")
      is_flagged = shown.int_at("withdrawn_count") == 1
      expect tile_ids(shown) == [if is_flagged { bad } else { older }]
    }
  })
}

test "a bad order is refused, and only a customer's own manifests are shown" {
  with_server(() => {
    (ann, station) = (member("ann", "customer"), member("station", "station"))
    expect order(ann, Order { ..strip, from: "2026-11-09", to: "2026-11-08" }).text_at("error")
      == "bad_dates"
    expect order(ann, Order { outline: "[[0,0],[1,1]]" }).text_at("error") == "too_few_corners"
    expect order(ann, Order { outline: "[[0,0],[2,2],[2,0],[0,2]]" }).text_at("error")
      == "meets_itself"
    expect order(ann, Order { outline: "[[0,0],[900,0],[0,900]]" }).text_at("error")
      == "too_many_squares"
    expect order(ann, Order { outline: "[[0,0],[1000001,0],[0,1]]" }).status() == 400
    expect order(station, strip).status() == 403
      and order(sign_up("stranger"), strip).status() == 403
    expect member("bo", "customer").get("/manifests/{order(ann, strip).text_at("id")}").status()
      == 404
  })
}

test "the longest outline may be written with indentation" {
  with_server(() => {
    corners = List.filled_by(999, i => "{" ".repeat(100)}[0.{i.zero_pad(3)},0.{5 + i % 2}]")
    (ann, outline) = (member("ann", "customer"), "[{corners.join(",\n")},[0.5,0]]")
    expect preview(ann, Order { outline }).int_at("squares") == 1
    made = order(ann, Order { outline })
    expect made.json_at("unavailable") == `[{"x":0,"y":0,"why":"no_tile"}]`
  })
}

test "a corner that repeats is kept, and doesn't count toward the 1,000" {
  with_server(() => {
    outline = "[{"[0,0],".repeat(1_200)}[1,0],[1,1],[0,1]]"
    made = order(member("ann", "customer"), Order { outline })
    expect made.status() == 201 and made.int_at("outline.size") == 1_203
    expect tile_ids(made) == [] and made.json_at("unavailable") == `[{"x":0,"y":0,"why":"no_tile"}]`
  })
}
