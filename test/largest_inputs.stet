// Runs the built server on real sockets and files, with the largest image, field and outline.
import codec
import exec
import json { Json }
import sha256
import streams
import tasks
import web
import ./helpers/api {
  check, Manifest, member, order, order_within, preview, signed_in, start, Tile, upload,
}

data TilePage is Json { tiles: List<Tile> }

const largest_image = 256 << 20
const largest_field: List<(F64, F64)> = [(0.0, 0.0), (100.0, 0.0), (100.0, 100.0), (0.0, 100.0)]

fn try_largest_image(station: web.Client, customer: web.Client) {
  image = List.filled_by(largest_image, i => u8(i % 251))
  tile = upload(station, 500, 500, image)
  check(tile.sha256 == codec.hex(sha256.sha256(image)), "the image's hash is wrong")
  sent = customer.request("/tiles/{tile.id}/image", web.Request { max_body: largest_image })
  check(sent.body == image, "the image came back changed")
}

// Its size may be stated ahead, or only show as its chunks arrive.
fn try_oversized_image(station: web.Client) {
  image = List.filled(largest_image + 1, u8(7))
  path: Url = "/tiles?x=501&y=500&taken_at=2026-02-10T14:00:00Z&cloud=0"
  sizes: List<Int?> = [image.size, none]
  for size in sizes {
    call = web.Request { method: "POST" }
    sent = station.upload(path, call, size, (edit at) => streams.next_from(image, edit at))
    check(sent is :response(reply) and reply.status == 413, "an oversized image wasn't refused")
  }

  check(station.get_json<TilePage>("/tiles?x=501&y=500").tiles.is_empty(), "a part was kept")
}

// A comb with 1,000 corners, nearly all of whose edges run through each of 10,000 rows.
fn try_hardest_outline(customer: web.Client) {
  var comb = List.filled_by(999, i => (F64(900_000 + i) / 1000.0, F64(1 + i % 2 * 9999)))
  comb.push((900.5, 0.0))
  check(order(customer, comb).unavailable.size == 10_000, "the comb's squares are wrong")
}

// The field's tiles are spread evenly over three dates.
fn try_largest_trade(customer: web.Client) {
  shown = preview(customer, largest_field)
  choices = shown.choices.map(it => (it.days, it.tile_count))
  check(shown.squares == 10_000, "the preview's squares are wrong")
  check(choices == [(1, 3334), (2, 6667), (3, 10_000)], "the preview's choices are wrong")
  for (days, tile_count) in choices {
    made = order_within(customer, largest_field, days)
    check(made.tiles.size == tile_count, "an order doesn't match its preview")
  }
}

fn main() {
  var server = start()
  boss = signed_in("/login", "boss")
  (station, quality) = (member(boss, "station"), member(boss, "quality"))
  customer = member(boss, "customer")
  try_largest_image(station, customer)
  try_oversized_image(station)
  try_hardest_outline(customer)

  ids = tasks.map_index(10_000, 32, i => upload(station, i % 100, i / 100, "picture {i}").id)
  made = order(customer, largest_field)
  check(made.tiles.map(it => it.id) == ids and made.unavailable.is_empty(), "a tile is wrong")
  check(order(customer, largest_field) == made, "a repeated order wasn't matched")
  try_largest_trade(customer)
  _ = quality.post_json<Tile>("/tiles/{ids[4321]}/withdrawal", `{"reason":"striped"}`)

  // It's all really on the disk.
  _ = exec.stop(server, :kill, 0s)
  server = start()
  kept = customer.get_json<Manifest>("/manifests/{made.id}")
  check(kept.tiles.map(it => it.id) == ids, "the manifest changed")
  flagged = kept.tiles.filter(it => it.withdrawn is not none).map(it => it.id)
  check(flagged == [ids[4321]], "the flags are wrong")
  check(customer.get("/tiles/{ids[77]}/image").text() == "picture 77", "an image is lost")
  check(exec.stop(server, :term, 10s) is :exited(0), "the server didn't stop cleanly")
}
