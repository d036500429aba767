// Showing, listing and deleting a customer's manifests.
import server/scenarios
import ./helpers {
  created_id, member, order, row_of, strip, upload, with_key, with_server, withdraw,
}

with scenarios

// An order's reply is encoded whole, and a manifest that's asked for by its id is sent in pieces.
test "a manifest is shown with the same bytes as its order's reply" {
  with_server(() => {
    (station, quinn) = (member("station", "station"), member("quinn", "quality"))
    ann = with_key(member("ann", "customer"), "k")
    ids = List.filled_by(each(0..4), x => created_id(upload(station, x, 0, "2026-11-03")))
    id = created_id(order(ann, strip))
    if ids.last() is some(bad) { expect withdraw(quinn, bad, `"tiles":[\ñ`).status() == 200 }

    (whole, shown) = (order(ann, strip), ann.get("/manifests/{id}"))
    expect shown.status() == 200 and shown.body == whole.body
    for name in ["content-type", "content-length", "cache-control"] {
      expect shown.header(name) == whole.header(name)
    }
  })
}

test "a customer lists their manifests with their flags, and deletes one" {
  with_server(() => {
    (station, quinn) = (member("station", "station"), member("quinn", "quality"))
    (ann, bo) = (member("ann", "customer"), member("bo", "customer"))
    bad = created_id(upload(station, 0, 0, "2026-11-09"))
    flagged = order(ann, strip).text_at("id")
    _ = withdraw(quinn, bad)
    newer = order(ann, strip).text_at("id")

    first = ann.get("/manifests?limit=1")
    expect first.text_at("manifests.0.id") == newer
    expect first.int_at("manifests.0.withdrawn_count") == 0
    second = ann.get("/manifests?limit=1&cursor={first.text_at("next")}")
    expect second.text_at("manifests.0.id") == flagged
    expect second.int_at("manifests.0.withdrawn_count") == 1
    expect second.int_at("manifests.0.tile_count") == 1
    expect second.int_at("manifests.0.unavailable_count") == 2

    expect bo.get("/manifests").int_at("manifests.size") == 0
    expect bo.delete("/manifests/{flagged}").status() == 404
    expect ann.delete("/manifests/{flagged}").status() == 204
    expect ann.get("/manifests/{flagged}").status() == 404
    expect ann.get("/manifests").int_at("manifests.size") == 1
  })
}

test "a page of manifests or of tiles has 1 to 200, and an unknown cursor gets the first" {
  with_server(() => {
    (station, quinn) = (member("station", "station"), member("quinn", "quality"))
    ann = member("ann", "customer")
    for image in ["1", "2"] {
      expect upload(station, 0, 0, "2026-11-03", image: image).status() == 201
      expect order(ann, row_of(1)).status() == 201
    }

    for (client, path, items) in [
      (ann, "/manifests?", "manifests"),
      (quinn, "/tiles?x=0&y=0&", "tiles"),
    ] {
      for limit in [0, 201] { expect client.get("{path}limit={limit}").status() == 400 }
      for (limit, size) in [(1, 1), (200, 2)] {
        page = client.get("{path}limit={limit}")
        expect page.status() == 200 and page.int_at("{items}.size") == size
      }

      expect client.get("{path}limit=1&cursor=nonsense").body == client.get("{path}limit=1").body
    }
  })
}
