// Previews and orders 10,000 squares that have 1,000,000 tiles from the built server, and then one
// tile too many. The uploads take minutes, so the gate doesn't run it. README.md says how to.
import exec
import tasks
import web
import /test/helpers/api {
  check, member, order, order_body, order_within, preview, signed_in, start, upload,
}

const field: List<(F64, F64)> = [(0.0, 0.0), (100.0, 0.0), (100.0, 100.0), (0.0, 100.0)]

fn order_with_key(customer: web.Client, key: Str) -> web.Response {
  body = order_body(field)
  call = web.Request { method: "POST", headers: [("idempotency-key", key)], body: :json(body) }
  :response(reply) = customer.send("/manifests", call) else panic("the order got no reply")
  reply
}

fn try_each_choice(customer: web.Client) {
  var began = Clock.monotonic()
  choices = preview(customer, field).choices
  Console.print("The largest preview took {Clock.monotonic() - began}.")
  check(choices.map(it => it.tile_count) == [3334, 6667, 10_000], "the choices are wrong")
  for max_days in [1, 2, 60] {
    began = Clock.monotonic()
    made = order_within(customer, field, max_days)
    Console.print("The largest order within {max_days} days took {Clock.monotonic() - began}.")
    check(made.tiles.size == choices[min(max_days, 3) - 1].tile_count, "a choice wasn't kept")
  }
}

// Uploads to another square while a preview is running.
fn try_uploads_during_preview(station: web.Client, customer: web.Client) {
  ends = tasks.map_index(2, i => {
    if i == 0 {
      _ = preview(customer, field)
    } else {
      for number in 0..20 { _ = upload(station, 500, 500, "meanwhile {number}") }
    }

    Clock.monotonic()
  })

  check(ends[1] < ends[0], "uploads waited for a preview")
}

fn main() {
  server = start()
  boss = signed_in("/login", "boss")
  (station, customer) = (member(boss, "station"), member(boss, "customer"))
  var last_ids = List<Text>()
  for pass in 0..100 {
    last_ids = tasks.map_index(10_000, 64, i => upload(station, i % 100, i / 100, "{pass}").id)
  }

  // The last of these matches the first.
  for max_cloud in [1, 2, 1] {
    began = Clock.monotonic()
    check(order(customer, field, max_cloud).tiles.map(it => it.id) == last_ids, "a tile is wrong")
    Console.print("The largest order took {Clock.monotonic() - began}.")
  }

  try_each_choice(customer)
  try_uploads_during_preview(station, customer)

  first = order_with_key(customer, "first")
  matched = order_with_key(customer, "match")
  check(matched.status == 200 and matched.body == first.body, "a repeated order wasn't matched")
  _ = upload(station, 0, 0, "one too many")
  refused = order_with_key(customer, "second")
  check(refused.status == 422 and refused.body.contains("too_many_tiles"), "it wasn't refused")
  repeat = order_with_key(customer, "first")
  check(repeat.status == 201 and repeat.body == first.body, "a repeat didn't get its manifest")
  check(exec.stop(server, :term, 60s) is :exited(0), "the server didn't stop cleanly")
}
