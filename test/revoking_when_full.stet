// Uploads tiles until the built server's memory is full. Previews, matching orders and whatever
// takes access away have to go on working then.
import exec
import json
import tasks
import web
import ./helpers/api {
  check, Manifest, member, order, preview, signed_in, start, Tile, upload, upload_at,
}

fn status_of(client: web.Client, method: Str, path: Url, body: web.Body = :empty) -> Int {
  :response(reply) =
    client.send(path, web.Request { method, body }) else panic("a call got no reply")
  reply.status
}

// Uploads to one row of squares, until there's no room.
fn fill_row(station: web.Client, y: Int) {
  for x in 0..100_000 {
    path: Url = "/tiles?x={x}&y={y}&taken_at=2026-02-10T14:00:00Z&cloud=0"
    status = status_of(station, "POST", path, :bytes("application/octet-stream", "picture"))
    if status == 507 { return }

    // An upload is put off if the others are holding the last of the memory.
    check(status == 201 or status == 503, "an upload failed")
  }

  panic("the memory never filled")
}

fn main() {
  server = start([exec.EnvVar { name: "STET_MEMORY", value: "100M" }])
  boss = signed_in("/login", "boss")
  (station, quality) = (member(boss, "station"), member(boss, "quality"))
  customer = member(boss, "customer")
  ids = List.filled_by(200, x => upload(station, x, 0, "picture {x}").id)
  row = [(0.0, 0.0), (200.0, 0.0), (200.0, 1.0), (0.0, 1.0)]
  made = order(customer, row)

  twins =
    tasks.map_index(20_000, 8, i => upload_at(station, -1, 0, Moment.from_seconds(i), "blank").id)

  // The last row takes the room that the uploads themselves were using.
  _ = tasks.map_index(32, i => fill_row(station, 1 + i))
  fill_row(station, -1)
  check(order(customer, row).id == made.id, "a repeated order wasn't matched")

  // The rows that filled the memory lie under this field, and are all of one date.
  choices = preview(customer, [(0.0, 0.0), (300.0, 0.0), (300.0, 33.0), (0.0, 33.0)]).choices
  check(choices.map(it => it.days) == [1, 2, 3], "the preview's windows are wrong")
  check(choices[2].tile_count - choices[0].tile_count == 133, "the preview's counts are wrong")

  reason = json.object().put("reason", "x".repeat(500)).finish()
  for id in ids {
    status = status_of(quality, "POST", "/tiles/{id}/withdrawal", :json(reason))
    check(status == 200, "a withdrawal was refused")
    check(status_of(customer, "GET", "/tiles/{id}/image") == 410, "a bad tile is still sent")
  }

  _ = quality.post_json<Tile>("/tiles/{twins[0]}/withdrawal", reason)
  for id in twins {
    check(status_of(customer, "GET", "/tiles/{id}/image") == 410, "a twin is still sent")
  }

  shown = customer.get_json<Manifest>("/manifests/{made.id}")
  check(shown.tiles.count(it => it.withdrawn is not none) == 200, "a tile isn't flagged")
  no_role = `{"role":null}`
  check(status_of(boss, "PUT", "/members/station/role", :json(no_role)) == 204, "a role stayed")
  check(status_of(quality, "POST", "/logout") == 204, "a session stayed")
  check(status_of(customer, "DELETE", "/manifests/{made.id}") == 204, "a manifest stayed")
  check(status_of(customer, "DELETE", "/me") == 204, "an account stayed")
  check(exec.stop(server, :term, 10s) is :exited(0), "the server didn't stop cleanly")
}
