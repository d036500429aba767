// Orders, lists and previews the largest field after each pass, until the archive is full.
import /test/helpers/api { check }
import /test/helpers/passes {
  call, check_preview, expecting, listed, ordered, pass_size, People, send_order, sign_up_people,
  start_with_memory, stop, terms, upload_pass,
}

fn check_bob(people: People, newest_pass: Int) {
  check(listed(people.bob).size == 50, "the list is short")
  check_preview(people.bob, newest_pass)
}

fn main() {
  server = start_with_memory("400M")
  people = sign_up_people()
  check(upload_pass(people.station, 0).size == pass_size, "the first pass didn't fit")
  for max_cloud in 2..=51 { _ = ordered(201, people.bob, terms(max_cloud: max_cloud)) }

  var pass = 1, was_refused = false
  loop {
    ids = upload_pass(people.station, pass)
    if ids.size < pass_size { break }
    check(not was_refused, "an order was refused, and then a whole pass fit")

    reply = send_order(people.ann, terms())
    was_refused = reply.status == 507
    if not was_refused {
      made = expecting(201, reply).parse_json<api.Manifest>()
      check(made.tiles.map(it => it.id) == ids, "the order didn't get the newest pass")
      _ = expecting(204, call(people.ann, "DELETE", "/manifests/{made.id}"))
    }

    check_bob(people, pass)
    pass += 1
  }

  check_bob(people, pass - 1)
  Console.print("400M held {pass} whole passes.")
  stop(server)
}
