// Searches that try every route, for a leak or for a broken rule.
import codec
import server/access_test { Customer }
import server/request_search
import server/scenarios { anonymous }
import server/two_worlds
import ./helpers {
  created_id, log_in, member, order, preview, row_of, strip, upload, with_server, withdraw,
}

with scenarios

test "nobody else can tell that Ann has a manifest" {
  set_time_limit(5m)
  two_worlds.run(with_server, worlds => {
    (station, quinn) = (member("station", "station"), member("quinn", "quality"))
    (ann, bo) = (member("ann", "customer"), member("bo", "customer"))
    used = created_id(upload(station, 0, 0, "2026-11-03"))
    _ = order(bo, strip)
    outsiders = [bo, station, quinn, log_in("boss"), anonymous()]
    _ = worlds.secretly(owner: ann, outsiders: outsiders, () => order(ann, strip))
    _ = order(bo, strip)
    for outsider in outsiders { _ = preview(outsider, strip) }

    _ = withdraw(quinn, used)
    worlds.also_get(["/manifests?limit=1", "/tiles?x=0&y=0"])
  })
}

// The next two tests find each route by themselves, and copy the requests that are sent here.
fn set_up_customer(name: Str) -> Customer {
  (owner, spare) = (member(name, "customer"), log_in(name))
  station = member("{name}-station", "station")
  tile = upload(station, 0, 0, "2026-11-03", image: codec.hex(name)).text_at("id")
  _ = owner.get("/tiles/{tile}/image")
  _ = order(owner, strip)
  _ = order(owner, row_of(4, max_days: "3"))
  _ = preview(owner, row_of(4))
  quality = member("{name}-quality", "quality")
  _ = withdraw(quality, upload(station, 0, 0, "2026-11-04", image: codec.hex(name)).text_at("id"))
  _ = quality.get("/tiles?x=0&y=0")
  Customer {
    people: [owner],
    staff: [log_in("boss"), station, quality],
    staff_only: ["/members/*", "GET POST /tiles", "/tiles/:id/withdrawal"],
    leavers: [(spare, spare.new_request("POST", "/logout", ""))],
  }
}

test "each route keeps customers apart" {
  set_time_limit(5m)
  access_test.run(with_server, set_up_customer, [:shared("/tiles/*"), :shared("/previews")])
}

test "no sequence of requests breaks a rule" (seed: request_search.Seed) {
  request_search.run(with_server, seed, set_up_customer)
}
