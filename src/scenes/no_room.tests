// What's refused, and what still works, when a customer's quota or the archive is full.
import runtime
import server/scenarios { anonymous }
import ./helpers {
  add_scattered_tiles, add_two_tiles, created_id, expect_match, manifest_count, member, Order,
  order, preview, row_of, scattered_preview, strip, upload, with_key, with_server, withdraw,
}

with scenarios

// The quota is 1,000,000 squares and corners, so it holds just 100 rows of 9,996 squares.
test "an order past the quota is refused, until a manifest is deleted" {
  set_time_limit(5m)
  with_server(() => {
    (ann, bo) = (member("ann", "customer"), member("bo", "customer"))
    for y in 1..=99 {
      row = Order { outline: "[[0,{y}],[9996,{y}],[9996,{y + 1}],[0,{y + 1}]]" }
      expect order(ann, row).status() == 201
    }

    refused = order(ann, row_of(9_997))
    expect refused.status() == 409 and refused.text_at("message").contains("delete some")
    last = order(ann, row_of(9_996)).text_at("id")
    expect order(ann, strip).status() == 409 and order(bo, strip).status() == 201
    _ = add_scattered_tiles(member("station", "station"))
    expect preview(ann, row_of(4)).body == scattered_preview()
    expect ann.delete("/manifests/{last}").status() == 204 and order(ann, strip).status() == 201
  })
}

test "a match gets 200 when the quota is full" {
  set_time_limit(5m)
  with_server(() => {
    ann = member("ann", "customer")
    _ = add_two_tiles(member("station", "station"))
    largest = Order { outline: "[[0,0],[100,0],[100,100],[0,100]]" }
    ids = List.filled_by(99, i => created_id(order(ann, Order { ..largest, max_cloud: "{i + 1}" })))
    expect order(ann, Order { ..largest, max_cloud: "100" }).status() == 409
    expect_match(order(ann, Order { ..largest, max_cloud: "7" }), ann.get("/manifests/{ids[6]}"))
    expect manifest_count(ann) == 99
  })
}

// A shortage puts memory past even the room that's kept for withdrawals.
test "with no room, what would add something gets 507 and saves nothing" {
  with_server(() => {
    (station, quinn) = (member("station", "station"), member("quinn", "quality"))
    ann = member("ann", "customer")
    ids = add_two_tiles(station)
    (old_key, new_key) = ("earlier", "later")
    made = order(with_key(ann, old_key), row_of(3))
    bad = created_id(upload(station, 9, 9, "2026-11-03"))
    expect withdraw(quinn, bad).status() == 200

    runtime.simulate_memory_shortage(true)
    for refused in [
      upload(station, 9, 9, "2026-11-04"),
      upload(with_key(station, new_key), 9, 9, "2026-11-03"),
      order(ann, Order { ..row_of(3), max_cloud: "11" }),
      order(with_key(ann, new_key), row_of(3)),
      withdraw(quinn, ids[0]),
      withdraw(quinn, ids[0], "wrong date", label_only: true),
      anonymous().post("/join", "name=bo&password=bo+password", :form),
    ] {
      expect refused.status() == 507
      expect refused.body == `{"error":"memory","message":"there's no room to save it"}`
    }

    expect upload(station, 9, 9, "2026-11-03").status() == 200
    expect withdraw(with_key(quinn, new_key), bad).status() == 200
    expect_match(order(ann, row_of(3)), made)
    expect created_id(order(with_key(ann, old_key), row_of(3))) == created_id(made)
    expect manifest_count(ann) == 1 and station.get("/tiles?x=9&y=9").int_at("tiles.size") == 1

    runtime.simulate_memory_shortage(false)
    expect order(ann, Order { ..row_of(3), max_cloud: "11" }).status() == 201
  })
}

test "with no room for its key, an upload's own refusal comes first, and a repeat is answered" {
  with_server(() => {
    (station, quinn) = (member("station", "station"), member("quinn", "quality"))
    first = upload(with_key(station, "earlier"), 0, 0, "2026-11-03", image: "striped")
    expect withdraw(quinn, created_id(first)).status() == 200

    runtime.simulate_memory_shortage(true)
    twin = upload(with_key(station, "later"), 0, 0, "2026-11-04", image: "striped")
    expect twin.status() == 409 and twin.text_at("error") == "withdrawn_picture"
    repeat = upload(with_key(station, "earlier"), 0, 0, "2026-11-03", image: "striped")
    expect repeat.status() == 201 and repeat.body == first.body
  })
}
