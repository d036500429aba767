// Uploading tiles, and reading them back.
import codec
import sha256
import tasks
import server/scenarios { checkpoint, kill, start }
import ./helpers {
  created_id, give_role, log_in, member, sign_up, upload, with_key, with_server, withdraw,
}

with scenarios

test "a tile comes back byte for byte, with its label, after a crash" {
  with_server(() => {
    (station, ann) = (member("station", "station"), member("ann", "customer"))
    image: List<u8> = [0, 255, 13, 10, 128]
    id = created_id(
      upload(station, -3, 7, "2026-11-03T11:00:00-03:00", cloud: "12.5", image: image)
    )
    kill()
    start([])

    tile = ann.get("/tiles/{id}")
    expect tile.int_at("x") == -3 and tile.int_at("y") == 7 and tile.int_at("bytes") == 5
    expect tile.text_at("taken_at") == "2026-11-03T14:00:00.000Z"
    expect tile.json_at("cloud") == "12.50"
    expect tile.text_at("sha256") == codec.hex(sha256.sha256(image))
    expect ann.get(tile.text_at("url")).bytes() == image
    expect ann.get("/tiles/unknown/image").status() == 404
  })
}

test "a tile that arrives twice is kept once" {
  with_server(() => {
    (north, south) = (member("north", "station"), member("south", "station"))
    id = upload(north, 0, 0, "2026-11-03", cloud: "5", image: "picture").text_at("id")
    again = upload(south, 0, 0, "2026-11-03", cloud: "5", image: "picture")
    expect again.status() == 200 and again.text_at("id") == id
    expect south.get("/tiles/{id}/image").body == "picture"
    expect upload(south, 0, 0, "2026-11-03", cloud: "5", image: "reprocessed").status() == 201
    expect upload(south, 0, 0, "2026-11-03", cloud: "6", image: "picture").status() == 201
  })
}

test "when two stations send the same tile at once, one copy is kept" {
  with_server(() => {
    stations = [member("north", "station"), member("south", "station")]
    replies = simulate(only: [], () => {
      tasks.map_index(2, i => upload(stations[i], 0, 0, "2026-11-03", image: "picture"))
    })

    expect replies.map(it => it.status()).sorted() == [200, 201]
    expect stations[0].get("/tiles?x=0&y=0").int_at("tiles.size") == 1
    expect stations[0].get(replies[1].text_at("url")).body == "picture"
  })
}

test "an upload that's repeated under its key gets its first reply, whatever has happened since" {
  with_server(() => {
    (station, quinn) = (member("station", "station"), member("quinn", "quality"))
    keyed = with_key(station, "k")
    first = upload(keyed, 0, 0, "2026-11-03", image: "wheat")
    expect first.status() == 201 and first.json_at("withdrawn") == "null"

    expect withdraw(quinn, first.text_at("id"), "striped").status() == 200
    unkeyed = upload(station, 0, 0, "2026-11-03", image: "wheat")
    expect unkeyed.status() == 200 and unkeyed.text_at("withdrawn.reason") == "striped"

    expect give_role(log_in("boss"), "station", none).status() == 204
    repeat = upload(keyed, 0, 0, "2026-11-03", image: "wheat")
    expect repeat.status() == 201 and repeat.body == first.body
    expect upload(station, 0, 0, "2026-11-03", image: "wheat").status() == 403
  })
}

test "a tile with a bad label or no image is refused" {
  with_server(() => {
    station = member("station", "station")
    for cloud in ["-1", "100.01", "1.234", "some", ""] {
      expect upload(station, 0, 0, "2026-11-03", cloud: cloud, image: "picture").status() == 400
    }

    expect upload(station, 1_000_000, 0, "2026-11-03", image: "picture").status() == 400
    expect upload(station, 0, 0, "2026-11-31", image: "picture").status() == 400
    expect upload(station, 0, 0, "2026-11-03", image: "").text_at("error") == "empty_tile"
    expect upload(station, 0, 0, "2027-03-01T10:00:00Z").text_at("error") == "future_tile"
  })
}

test "a station's clock may be 5 minutes ahead, and no more" {
  with_server(() => {
    station = member("station", "station")
    for (lead, status) in [(5m + 1s, 400), (5m, 201)] {
      taken_at = Moment.from_ms(checkpoint().at) + lead
      expect upload(station, 0, 0, "{taken_at}").status() == status
    }
  })
}

test "only a station uploads, and a member without a role gets nothing" {
  with_server(() => {
    (station, stranger) = (member("station", "station"), sign_up("stranger"))
    id = created_id(upload(station, 0, 0, "2026-11-03"))
    for client in [member("ann", "customer"), member("quinn", "quality"), stranger] {
      expect upload(client, 0, 0, "2026-11-04", image: "picture").status() == 403
    }

    expect stranger.get("/tiles/{id}").status() == 403
    expect stranger.get("/tiles/{id}/image").status() == 403
    expect give_role(log_in("boss"), "station", none).status() == 204
    expect upload(station, 0, 0, "2026-11-04", image: "picture").status() == 403
  })
}

test "staff page through a square's tiles, newest first" {
  with_server(() => {
    (station, quinn) = (member("station", "station"), member("quinn", "quality"))
    ids = ["2026-11-05", "2026-11-09", "2026-11-01"].map(
      when => created_id(upload(station, 2, -1, when))
    )
    expect upload(station, 2, 0, "2026-11-06").status() == 201

    first = quinn.get("/tiles?x=2&y=-1&limit=2")
    expect first.text_at("tiles.0.id") == ids[1] and first.text_at("tiles.1.id") == ids[0]
    second = quinn.get("/tiles?x=2&y=-1&limit=2&cursor={first.text_at("next")}")
    expect second.int_at("tiles.size") == 1 and second.text_at("tiles.0.id") == ids[2]
    expect second.json_at("next") == "null"
    expect member("ann", "customer").get("/tiles?x=2&y=-1").status() == 403
  })
}
