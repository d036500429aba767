// Previews and orders 10,000 squares that have 1,000,000 tiles from the built server, and then one
// tile too many. The uploads take minutes, so the gate doesn't run it. README.md says how to.
import tasks
import web
import /test/helpers/api {
  check, expecting, largest_field, Manifest, Order, order, People, preview, sign_up_people,
  staggered_time, start, stop, Tile, upload,
}

const whole_field = Order { outline: largest_field }

// Returns the new tile's id.
fn add_tile(station: web.Client, x: Int, y: Int, image: Str) -> Text {
  expecting<Tile>(201, upload(station, x, y, staggered_time(x, y), image)).id
}

fn try_each_choice(customer: web.Client) {
  var began = Clock.monotonic()
  choices = preview(customer, whole_field).choices
  Console.print("The largest preview took {Clock.monotonic() - began}.")
  check(choices.map(it => it.tile_count) == [3334, 6667, 10_000], "the choices are wrong")
  for max_days in [1, 2, 60] {
    began = Clock.monotonic()
    made = expecting<Manifest>(201, order(customer, Order { ..whole_field, max_days }))
    Console.print("The largest order within {max_days} days took {Clock.monotonic() - began}.")
    check(made.tiles.size == choices[min(max_days, 3) - 1].tile_count, "a choice wasn't kept")
  }
}

// Uploads to another square while a preview is running.
fn try_uploads_during_preview(station: web.Client, customer: web.Client) {
  ends = tasks.map_index(2, i => {
    if i == 0 {
      _ = preview(customer, whole_field)
    } else {
      for number in 0..20 { _ = add_tile(station, 500, 500, "meanwhile {number}") }
    }

    Clock.monotonic()
  })

  check(ends[1] < ends[0], "uploads waited for a preview")
}

fn main() {
  server = start()
  People { station, ann: customer, .. } = sign_up_people()
  var last_ids = List<Text>()
  for pass in 0..100 {
    last_ids = tasks.map_index(10_000, 64, i => add_tile(station, i % 100, i / 100, "{pass}"))
  }

  // The last of these matches the first.
  for (max_cloud, status) in [(1, 201), (2, 201), (1, 200)] {
    began = Clock.monotonic()
    made = expecting<Manifest>(status, order(customer, Order { ..whole_field, max_cloud }))
    check(made.tiles.map(it => it.id) == last_ids, "a tile is wrong")
    Console.print("The largest order took {Clock.monotonic() - began}.")
  }

  try_each_choice(customer)
  try_uploads_during_preview(station, customer)

  first = order(customer, whole_field, key: "first")
  matched = order(customer, whole_field, key: "match")
  check(matched.status == 200 and matched.body == first.body, "a repeated order wasn't matched")
  _ = add_tile(station, 0, 0, "one too many")
  refused = order(customer, whole_field, key: "second")
  check(refused.status == 422 and refused.body.contains("too_many_tiles"), "it wasn't refused")
  repeat = order(customer, whole_field, key: "first")
  check(repeat.status == 201 and repeat.body == first.body, "a repeat didn't get its manifest")
  stop(server)
}
