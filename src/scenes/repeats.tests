// Orders that are sent again: matched with a saved manifest, or repeated under an idempotency key.
import tasks
import server/scenarios { kill, power_loss, start, wait }
import ./helpers {
  add_two_tiles, created_id, dates, delete_manifest, expect_match, give_role, log_in,
  manifest_count, member, Order, order, reasons, row_of, strip, tile_ids, upload, with_key,
  with_server, withdraw,
}

with scenarios

test "an order that's sent again gets 200 and its first manifest" {
  with_server(() => {
    (station, ann) = (member("station", "station"), member("ann", "customer"))
    ids = add_two_tiles(station)
    first = order(ann, row_of(3))
    expect tile_ids(first) == ids and reasons(first) == "2 no_tile"
    expect first.json_at("window") == dates("2026-11-03", "2026-11-05")
    expect ann.get("/manifests/{created_id(first)}").body == first.body

    wait(1m)
    expect_match(order(ann, row_of(3)), first)
    for respelled in [
      Order { ..row_of(3), max_cloud: "10.00" },
      Order { outline: "[[0,0],[3.0,0.0],[3,1],[0,1]]" },
      Order { outline: "[[-0.0,0],[3,0],[3,1],[0,1]]" },
      row_of(3, max_days: "null"),
    ] {
      expect_match(order(ann, respelled), first)
    }

    expect upload(station, 50, 50, "2026-11-04").status() == 201
    kill()
    start([])
    expect_match(order(ann, row_of(3)), first)
    expect manifest_count(ann) == 1
  })
}

test "an order that differs in any way has its own manifest" {
  with_server(() => {
    ann = member("ann", "customer")
    ids = add_two_tiles(member("station", "station"))
    orders: List<Order> = [
      row_of(3),
      Order { ..row_of(3), max_cloud: "10.01" },
      Order { ..row_of(3), from: "2026-11-02" },
      Order { ..row_of(3), to: "2026-11-29" },
      row_of(3, max_days: "3"),
      Order { outline: "[[3,0],[3,1],[0,1],[0,0]]" },
      Order { outline: "[[0,0],[3,0],[3,1],[0,1],[0,0]]" },
    ]

    made = orders.map(sent => order(ann, sent))
    expect Set.of(made.map(it => created_id(it))).size == 7 and made.all(it => tile_ids(it) == ids)
    for i, sent in orders { expect_match(order(ann, sent), made[i]) }
    expect manifest_count(ann) == 7
  })
}

test "an order matches neither someone else's manifest nor a deleted one" {
  with_server(() => {
    (ann, bob) = (member("ann", "customer"), member("bob", "customer"))
    _ = add_two_tiles(member("station", "station"))
    (anns, bobs) = (created_id(order(ann, row_of(3))), order(bob, row_of(3)))
    delete_manifest(ann, anns)
    expect Set.of([anns, created_id(bobs), created_id(order(ann, row_of(3)))]).size == 3
    expect_match(order(bob, row_of(3)), bobs)
    expect give_role(log_in("boss"), "bob", none).status() == 204
    expect order(bob, row_of(3)).status() == 403
  })
}

test "an order gets a new manifest just when the archive changes its answer" {
  with_server(() => {
    (station, quinn) = (member("station", "station"), member("quinn", "quality"))
    ann = member("ann", "customer")
    ids = add_two_tiles(station)
    first = order(ann, row_of(3))
    expect upload(station, 0, 0, "2026-11-01").status() == 201
    expect upload(station, 0, 0, "2026-11-05", cloud: "50").status() == 201
    expect_match(order(ann, row_of(3)), first)

    expect upload(station, 2, 0, "2026-11-04", cloud: "50").status() == 201
    new_reason = order(ann, row_of(3))
    expect new_reason.status() == 201 and reasons(new_reason) == "2 too_cloudy"
    keyed = with_key(ann, "k")
    closer = created_id(upload(station, 0, 0, "2026-11-04"))
    narrower = order(ann, row_of(3))
    expect narrower.status() == 201 and tile_ids(narrower) == [closer, ids[1]]
    expect_match(order(keyed, row_of(3)), narrower)

    // The answer goes back to an older manifest's. Only a repeat under a key gets the flagged one.
    expect withdraw(quinn, closer).status() == 200
    expect_match(order(ann, row_of(3)), new_reason)
    flagged = ann.get("/manifests/{narrower.text_at("id")}")
    expect flagged.int_at("withdrawn_count") == 1
    expect_match(order(keyed, row_of(3)), flagged)

    expect withdraw(quinn, ids[1]).status() == 200
    without = order(ann, row_of(3))
    expect without.status() == 201 and tile_ids(without) == [ids[0]]
    expect manifest_count(ann) == 4
  })
}

test "a new key is matched, and a repeat gets its first status" {
  with_server(() => {
    ann = member("ann", "customer")
    _ = add_two_tiles(member("station", "station"))
    (a, b) = (with_key(ann, "a"), with_key(ann, "b"))
    first = order(a, row_of(3))
    expect_match(order(b, row_of(3)), first)
    expect created_id(order(a, row_of(3))) == created_id(first)
    expect_match(order(b, row_of(3)), first)

    power_loss()
    start([])
    delete_manifest(ann, created_id(first))
    expect order(a, row_of(3)).status() == 404 and order(b, row_of(3)).status() == 404
    expect order(ann, row_of(3)).status() == 201
    expect order(a, row_of(3)).status() == 404 and order(b, row_of(3)).status() == 404
  })
}

test "a repeated order gets 404 if its manifest has been deleted" {
  with_server(() => {
    ann = member("ann", "customer")
    keyed = with_key(ann, "k")
    id = order(keyed, strip).text_at("id")
    expect order(keyed, Order { ..strip, to: "2026-11-21" }).text_at("error") == "key_reused"
    expect ann.delete("/manifests/{id}").status() == 204
    expect order(keyed, strip).status() == 404
    expect ann.get("/manifests").int_at("manifests.size") == 0
  })
}

test "twenty copies of an order at once make one manifest" {
  with_server(() => {
    ann = member("ann", "customer")
    _ = add_two_tiles(member("station", "station"))
    replies = tasks.map_index(20, 20, _ => order(ann, row_of(3)))
    expect replies.count(it => it.status() == 201) == 1
    expect replies.count(it => it.status() == 200) == 19
    expect replies.all(it => it.body == replies[0].body) and manifest_count(ann) == 1
  })
}

test "however two copies of an order race, one manifest is kept" {
  with_server(() => {
    ann = member("ann", "customer")
    clients = [ann, with_key(ann, "k")]
    replies = simulate(only: [], () => tasks.map_index(2, i => order(clients[i], row_of(3))))
    expect replies.map(it => it.status()).sorted() == [200, 201]
    expect replies[0].body == replies[1].body and manifest_count(ann) == 1
  })
}

test "an order that races the deletion of its match gets that manifest or a new one" {
  with_server(() => {
    ann = member("ann", "customer")
    first = order(ann, row_of(3))
    path = "/manifests/{created_id(first)}"
    (client, delay) = (each(ann, with_key(ann, "k")), each(10ms, 30ms))

    // Another write holds up the disk, so that the order and the deletion are saved together.
    scenarios.set_disk_fault(:slow(100ms))
    replies = simulate(only: [], () => {
      tasks.map_index(3, i => {
        wait([delay, 20ms, 0ms][i])
        match i {
          0 => order(client, row_of(3))
          1 => ann.delete(path)
          else => order(ann, strip)
        }
      })
    })

    expect replies[1].status() == 204
    if manifest_count(ann) == 1 {
      expect_match(replies[0], first)
    } else {
      expect ann.get("/manifests/{created_id(replies[0])}").body == replies[0].body
    }
  })
}
