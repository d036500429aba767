// Orders, lists and previews the largest field after each pass, until the archive is full.
import /test/helpers/api {
  check, check_status, delete_manifest, expecting, list_manifests, Manifest, Order, order, People,
  sign_up_people, start, stop,
}
import /test/helpers/passes { any_pass, check_preview, pass_size, upload_pass }

fn check_bob(people: People, newest_pass: Int) {
  check(list_manifests(people.bob).size == 50, "the list is short")
  check_preview(people.bob, newest_pass)
}

fn main() {
  server = start(memory: "400M")
  people = sign_up_people()
  check(upload_pass(people.station, 0).size == pass_size, "the first pass didn't fit")
  for max_cloud in 2..=51 {
    check_status(201, order(people.bob, Order { ..any_pass, max_cloud }))
  }

  var pass = 1, was_refused = false
  loop {
    ids = upload_pass(people.station, pass)
    if ids.size < pass_size { break }
    check(not was_refused, "an order was refused, and then a whole pass fit")

    reply = order(people.ann, any_pass)
    was_refused = reply.status == 507
    if not was_refused {
      made = expecting<Manifest>(201, reply)
      check(made.tiles.map(it => it.id) == ids, "the order didn't get the newest pass")
      check_status(204, delete_manifest(people.ann, made.id))
    }

    check_bob(people, pass)
    pass += 1
  }

  check_bob(people, pass - 1)
  Console.print("400M held {pass} whole passes.")
  stop(server)
}
