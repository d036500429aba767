// Runs the built server on real sockets and files, with the largest image, field and outline.
import codec
import exec
import sha256
import streams
import tasks
import web
import ./helpers/api {
  check, check_status, download, expecting, largest_field, largest_image, list_tiles, Manifest,
  order, Order, People, preview, show_manifest, sign_up_people, staggered_time, start, stop, Tile,
  upload, withdraw,
}

const whole_field = Order { outline: largest_field }

fn try_largest_image(station: web.Client, customer: web.Client) {
  image = List.filled_by(largest_image, i => u8(i % 251))
  tile = expecting<Tile>(201, upload(station, 500, 500, staggered_time(500, 500), image))
  check(tile.sha256 == codec.hex(sha256.sha256(image)), "the image's hash is wrong")
  sent = download(customer, tile.id)
  check(sent.status == 200 and sent.body == image, "the image came back changed")
}

// Its size may be stated ahead, or only show as its chunks arrive.
fn try_oversized_image(station: web.Client) {
  image = List.filled(largest_image + 1, u8(7))
  path: Url = "/tiles?x=501&y=500&taken_at=2026-02-10T14:00:00Z&cloud=0"
  sizes: List<Int?> = [image.size, none]
  for size in sizes {
    request = web.Request { method: "POST" }
    sent = station.upload(path, request, size, (edit at) => streams.next_from(image, edit at))
    check(sent is :response(reply) and reply.status == 413, "an oversized image wasn't refused")
  }

  check(list_tiles(station, 501, 500).is_empty(), "a part was kept")
}

// A comb with 1,000 corners, nearly all of whose edges run through each of 10,000 rows.
fn try_hardest_outline(customer: web.Client) {
  var comb = List.filled_by(999, i => (F64(900_000 + i) / 1000.0, F64(1 + i % 2 * 9999)))
  comb.push((900.5, 0.0))
  made = expecting<Manifest>(201, order(customer, Order { outline: comb }))
  check(made.unavailable.size == 10_000, "the comb's squares are wrong")
}

// The field's tiles are spread evenly over three dates.
fn try_largest_trade(customer: web.Client) {
  shown = preview(customer, whole_field)
  choices = shown.choices.map(it => (it.days, it.tile_count))
  check(shown.squares == 10_000, "the preview's squares are wrong")
  check(choices == [(1, 3334), (2, 6667), (3, 10_000)], "the preview's choices are wrong")
  for (days, tile_count) in choices {
    made = expecting<Manifest>(201, order(customer, Order { ..whole_field, max_days: days }))
    check(made.tiles.size == tile_count, "an order doesn't match its preview")
  }
}

fn main() {
  var server = start()
  People { station, quality, ann: customer, .. } = sign_up_people()
  try_largest_image(station, customer)
  try_oversized_image(station)
  try_hardest_outline(customer)

  ids = tasks.map_index(10_000, 32, i => {
    (x, y) = (i % 100, i / 100)
    expecting<Tile>(201, upload(station, x, y, staggered_time(x, y), "picture {i}")).id
  })

  made = expecting<Manifest>(201, order(customer, whole_field))
  check(made.tiles.map(it => it.id) == ids and made.unavailable.is_empty(), "a tile is wrong")
  matched = expecting<Manifest>(200, order(customer, whole_field))
  check(matched == made, "a repeated order wasn't matched")
  try_largest_trade(customer)
  check_status(200, withdraw(quality, ids[4321], "striped"))

  // It's all really on the disk.
  _ = exec.stop(server, :kill, 0s)
  server = start()
  kept = show_manifest(customer, made.id)
  check(kept.tiles.map(it => it.id) == ids, "the manifest changed")
  flagged = kept.tiles.filter(it => it.withdrawn is not none).map(it => it.id)
  check(flagged == [ids[4321]], "the flags are wrong")
  image = download(customer, ids[77])
  check(image.status == 200 and image.text() == "picture 77", "an image is lost")
  stop(server, time_limit: 10s)
}
