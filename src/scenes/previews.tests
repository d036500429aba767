// Previews of the windows that an order could get.
import server/scenarios { anonymous }
import ./helpers {
  add_scattered_tiles, dates, member, Order, order, preview, preview_of, row_of, scattered_preview,
  sign_up, strip, upload, with_server,
}

with scenarios

test "a preview shows the trade, and saves nothing" {
  with_server(() => {
    ann = member("ann", "customer")
    expect preview(ann, row_of(4)).body == `{"squares":4,"choices":[]}`
    _ = add_scattered_tiles(member("station", "station"))
    expect order(ann, row_of(4)).status() == 201
    listed = ann.get("/manifests").body

    scenarios.set_disk_fault(:full, optional: true)  // It should never reach the disk.
    shown = preview(ann, row_of(4))
    expect shown.status() == 200 and shown.body == scattered_preview()
    expect ann.get("/manifests").body == listed
  })
}

test "a preview's last choice may be wider than any limit" {
  with_server(() => {
    (station, ann) = (member("station", "station"), member("ann", "customer"))
    for x, when in ["2026-08-01", "2026-09-29", "2026-11-30"] {
      expect upload(station, x, 0, when).status() == 201
    }

    since_august = Order { ..row_of(4), from: "2026-08-01" }
    expect preview(ann, since_august).body == preview_of([
      (1, "2026-11-30", "2026-11-30", 1),
      (60, "2026-08-01", "2026-09-29", 2),
      (122, "2026-08-01", "2026-11-30", 3),
    ])
    expect order(ann, Order { ..since_august, max_days: "59" }).json_at("window")
      == dates("2026-11-30", "2026-11-30")
    expect order(ann, Order { ..since_august, max_days: "60" }).json_at("window")
      == dates("2026-08-01", "2026-09-29")
    expect order(ann, Order { ..since_august, max_days: "null" }).json_at("window")
      == dates("2026-08-01", "2026-11-30")
  })
}

test "a preview is for customers, has no limit, and is refused as its order would be" {
  with_server(() => {
    ann = member("ann", "customer")
    for limit in ["3", "null"] {
      expect preview(ann, row_of(4, max_days: limit)).status() == 400
    }

    for (sent, code) in [
      (Order { outline: "[[0,0],[1,1],[1,0],[0,1]]" }, "meets_itself"),
      (Order { outline: "[[0,0],[1,1]]" }, "too_few_corners"),
      (Order { outline: "[[0,0],[900,0],[0,900]]" }, "too_many_squares"),
      (Order { ..strip, from: "2026-11-09", to: "2026-11-08" }, "bad_dates"),
    ] {
      refused = preview(ann, sent)
      expect refused.status() == 400 and refused.text_at("error") == code
    }

    expect preview(ann, Order { ..row_of(4), max_cloud: "100.01" }).status() == 400
    for client in [member("station", "station"), member("quinn", "quality"), sign_up("stranger")] {
      expect preview(client, row_of(4)).status() == 403
    }

    expect preview(anonymous(), row_of(4)).status() == 401
  })
}
