// Withdrawing a tile, with its twins or as label only, and the flags that follow.
import tasks
import server/scenarios { becomes_true, count_files_containing, power_loss, start, wait }
import ./helpers {
  created_id, flag_of, member, order, row_of, strip, tile_ids, upload, with_key, with_server,
  withdraw,
}

with scenarios

test "quality staff withdraw a tile for good, and only they can still download it" {
  with_server(() => {
    (station, ann) = (member("station", "station"), member("ann", "customer"))
    quinn = member("quinn", "quality")
    id = upload(station, 0, 0, "2026-11-03", image: "picture").text_at("id")
    expect withdraw(station, id).status() == 403 and withdraw(ann, id).status() == 403
    expect withdraw(quinn, "unknown").status() == 404 and withdraw(quinn, id, " ").status() == 400
    expect ann.get("/tiles/{id}").json_at("withdrawn") == "null"

    expect withdraw(quinn, id, "blurred").status() == 200
    expect withdraw(quinn, id, "striped").text_at("withdrawn.reason") == "blurred"
    expect ann.get("/tiles/{id}").text_at("withdrawn.reason") == "blurred"
    expect ann.get("/tiles/{id}/image").status() == 410
    expect quinn.get("/tiles/{id}/image").body == "picture"

    // Sending it again doesn't bring it back.
    again = upload(station, 0, 0, "2026-11-03", image: "picture")
    expect again.text_at("id") == id and again.text_at("withdrawn.reason") == "blurred"
  })
}

test "a withdrawal that's refused takes nothing" {
  with_server(() => {
    (station, quinn) = (member("station", "station"), member("quinn", "quality"))
    twins = ["5", "5.01"].map(
      cloud => created_id(upload(station, 0, 0, "2026-11-03", cloud: cloud, image: "striped"))
    )
    (path, body) = ("/tiles/{twins[0]}/withdrawal", `{"reason":"striped","label_only":`)
    for value in [`"yes"`, `"true"`, `1`, `null`] {
      expect quinn.post(path, body + value + "}").status() == 400
    }

    expect withdraw(station, twins[0]).status() == 403
    expect withdraw(station, twins[0], "wrong date", label_only: true).status() == 403
    for id in twins { expect flag_of(quinn, id) == "null" }
    late = created_id(upload(station, 0, 0, "2026-11-04", cloud: "5", image: "striped"))

    expect quinn.post(path, body + "false}").status() == 200
    for id in twins + [late] { expect flag_of(quinn, id) != "null" }
  })
}

test "a reason may have 500 bytes, and no more" {
  with_server(() => {
    (station, quinn) = (member("station", "station"), member("quinn", "quality"))
    ann = member("ann", "customer")
    id = created_id(upload(station, 0, 0, "2026-11-03", image: "wheat"))
    longest = "ñ".repeat(250)
    expect withdraw(quinn, id, "{longest}.").status() == 400
    expect ann.get("/tiles/{id}/image").body == "wheat"
    expect withdraw(quinn, id, longest).status() == 200
    expect ann.get("/tiles/{id}").text_at("withdrawn.reason") == longest
  })
}

test "a withdrawn tile is flagged in every manifest that used it, and isn't used again" {
  with_server(() => {
    (station, quinn) = (member("station", "station"), member("quinn", "quality"))
    (ann, bo) = (member("ann", "customer"), member("bo", "customer"))
    older = created_id(upload(station, 0, 0, "2026-11-03"))
    bad = created_id(upload(station, 0, 0, "2026-11-09"))
    good = created_id(upload(station, 1, 0, "2026-11-09"))
    keyed = with_key(ann, "k")
    (anns, bos) = (order(keyed, strip).text_at("id"), order(bo, strip).text_at("id"))
    expect withdraw(quinn, bad).status() == 200

    repeat = order(keyed, strip)
    expect repeat.text_at("id") == anns
    for shown in [ann.get("/manifests/{anns}"), bo.get("/manifests/{bos}"), repeat] {
      expect tile_ids(shown) == [bad, good] and shown.int_at("withdrawn_count") == 1
      expect shown.text_at("tiles.0.withdrawn.reason") == "blurred"
      expect shown.json_at("tiles.1.withdrawn") == "null"
    }

    expect tile_ids(order(ann, strip)) == [older, good]
  })
}

test "a withdrawn picture doesn't come back under another label" {
  with_server(() => {
    (north, south) = (member("north", "station"), member("south", "station"))
    (ann, quinn) = (member("ann", "customer"), member("quinn", "quality"))
    good = upload(north, 0, 0, "2026-11-03", cloud: "3", image: "good").text_at("id")
    expect upload(north, 0, 0, "2026-11-05", cloud: "5", image: "striped").status() == 201
    expect upload(south, 0, 0, "2026-11-05", cloud: "5.01", image: "striped").status() == 201
    expect withdraw(quinn, order(ann, strip).text_at("tiles.0.id"), "striped").status() == 200

    again = order(ann, strip)
    expect ann.get(again.text_at("tiles.0.url")).body == "good"
    expect tile_ids(again) == [good]
  })
}

test "twins are withdrawn together, and a late one is refused" {
  with_server(() => {
    (station, quinn) = (member("station", "station"), member("quinn", "quality"))
    ann = member("ann", "customer")
    good = created_id(upload(station, 0, 0, "2026-11-01", cloud: "3", image: "good"))
    first = created_id(upload(station, 0, 0, "2026-11-03", cloud: "5", image: "striped"))
    with_first = order(ann, row_of(1))
    second = created_id(upload(station, 0, 0, "2026-11-03", cloud: "5.01", image: "striped"))
    with_second = order(ann, row_of(1))
    expect tile_ids(with_first) == [first] and tile_ids(with_second) == [second]
    third = created_id(upload(station, 0, 0, "2026-11-02", cloud: "5", image: "striped"))
    neighbor = created_id(upload(station, 1, 0, "2026-11-03", cloud: "5", image: "striped"))

    reply = withdraw(quinn, second, "striped")
    expect reply.status() == 200 and reply.text_at("withdrawn.reason") == "striped"
    flag = reply.json_at("withdrawn")
    for id in [first, second, third] { expect flag_of(ann, id) == flag }
    for id in [good, neighbor] { expect flag_of(ann, id) == "null" }
    for i in 0..3 {
      expect quinn.get("/tiles?x=0&y=0").json_at("tiles.{i}.withdrawn") == flag
    }

    for i, made in [with_second, with_first] {
      shown = ann.get("/manifests/{made.text_at("id")}")
      expect shown.int_at("withdrawn_count") == 1 and shown.json_at("tiles.0.withdrawn") == flag
      expect ann.get("/manifests").int_at("manifests.{i}.withdrawn_count") == 1
    }

    expect ann.get("/tiles/{first}/image").status() == 410
    expect quinn.get("/tiles/{first}/image").body == "striped"
    expect ann.get("/tiles/{neighbor}/image").body == "striped"
    after = order(ann, row_of(1))
    expect tile_ids(after) == [good]
    expect after.json_at("window") == `{"from":"2026-11-01","to":"2026-11-01"}`

    power_loss()
    start([])
    files = count_files_containing("striped")
    late = upload(station, 0, 0, "2026-11-03T14:00:01Z", cloud: "4", image: "striped")
    expect late.status() == 409 and late.text_at("error") == "withdrawn_picture"
    expect station.get("/tiles?x=0&y=0").int_at("tiles.size") == 4
    expect becomes_true(10s, () => count_files_containing("striped") == files)

    again = upload(station, 0, 0, "2026-11-03", cloud: "5", image: "striped")
    expect again.status() == 200 and again.text_at("id") == first
    expect again.json_at("withdrawn") == flag
    expect upload(station, 1, 0, "2026-11-04", cloud: "5", image: "striped").status() == 201
    reprocessed = created_id(upload(station, 0, 0, "2026-11-03", cloud: "5", image: "reprocessed"))
    expect tile_ids(order(ann, row_of(1))) == [reprocessed]
  })
}

test "a wrong label is corrected, and then the picture proves bad too" {
  with_server(() => {
    (station, quinn) = (member("station", "station"), member("quinn", "quality"))
    ann = member("ann", "customer")
    wrong = created_id(upload(station, 0, 0, "2026-11-09", image: "wheat"))
    twin = created_id(upload(station, 0, 0, "2026-11-05", image: "wheat"))
    first_flag = withdraw(quinn, wrong, "wrong date", label_only: true).json_at("withdrawn")
    made = order(ann, row_of(1))
    expect tile_ids(made) == [twin] and made.json_at("tiles.0.withdrawn") == "null"
    corrected = created_id(upload(station, 0, 0, "2026-11-06", image: "wheat"))
    expect tile_ids(order(ann, row_of(1))) == [corrected]

    wait(1m)
    hazy = withdraw(quinn, wrong, "haze")
    expect hazy.status() == 200 and hazy.text_at("withdrawn.reason") == "wrong date"
    expect hazy.json_at("withdrawn") == first_flag
    haze = flag_of(ann, twin)
    expect haze.contains(`"haze"`) and flag_of(ann, corrected) == haze
    nothing = order(ann, row_of(1))
    expect nothing.json_at("unavailable") == `[{"x":0,"y":0,"why":"withdrawn"}]`
    expect nothing.json_at("window") == "null"

    again = withdraw(quinn, twin, "wrong date", label_only: true)
    expect again.status() == 200 and again.json_at("withdrawn") == haze
    expect upload(station, 0, 0, "2026-11-07", image: "wheat").status() == 409
  })
}

test "no twin escapes a withdrawal that races an upload, an order and a label-only withdrawal" {
  with_server(() => {
    (station, quinn) = (member("station", "station"), member("quinn", "quality"))
    ann = member("ann", "customer")
    good = created_id(upload(station, 0, 0, "2026-11-01", image: "good"))
    twins = [2, 3].map(day => created_id(upload(station, 0, 0, "2026-11-0{day}", image: "striped")))
    [ordinary, label_only, late, made] = simulate(only: [], () => {
      tasks.map_index(4, i => match i {
        0 => withdraw(quinn, twins[0], "striped")
        1 => withdraw(quinn, twins[1], "wrong date", label_only: true)
        2 => upload(station, 0, 0, "2026-11-04", image: "striped")
        else => order(ann, row_of(1))
      })
    }) else panic("there were four calls")

    // Each tile still shows what its withdrawal was told.
    flag = ordinary.json_at("withdrawn")
    expect ordinary.text_at("withdrawn.reason") == "striped" and flag_of(ann, twins[0]) == flag
    expect flag_of(ann, twins[1]) == label_only.json_at("withdrawn")
    expect ann.get("/tiles/{twins[1]}/image").status() == 410
    if late.status() == 409 {
      expect station.get("/tiles?x=0&y=0").int_at("tiles.size") == 3
    } else {
      expect flag_of(ann, created_id(late)) == flag
    }

    shown = ann.get("/manifests/{made.text_at("id")}")
    expect shown.int_at("withdrawn_count") == if tile_ids(shown) == [good] { 0 } else { 1 }
    expect tile_ids(order(ann, row_of(1))) == [good]
  })
}
