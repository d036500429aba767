// An older server filled 200M with about 21 passes. This makes the same data with more memory,
// starts on it with 200M, and then with what README.md asks for on an upgrade.
import /test/helpers/api {
  check, check_status, expecting, list_manifests, Manifest, order, show_manifest, sign_up_people,
  start, stop, withdraw,
}
import /test/helpers/passes { check_preview, first_pass, long_reason, pass_size, upload_pass }

fn main() {
  var server = start(memory: "400M")
  people = sign_up_people()
  _ = upload_pass(people.station, 0)
  made = expecting<Manifest>(201, order(people.ann, first_pass))
  bad = upload_pass(people.station, 1)[0]
  for pass in 2..=20 {
    check(upload_pass(people.station, pass).size == pass_size, "no room")
  }

  stop(server)

  // These need time, but little memory.
  server = start(memory: "200M")
  check(list_manifests(people.ann).map(it => it.id) == [made.id], "the list is wrong")
  for _ in 0..10 { check_preview(people.ann, 20) }
  check_status(200, withdraw(people.quality, bad, long_reason(bad, 100)))
  stop(server)

  server = start(memory: "350M")
  check(show_manifest(people.ann, made.id) == made, "the manifest changed")
  matched = expecting<Manifest>(200, order(people.ann, first_pass))
  check(matched == made, "the order wasn't matched")
  check(upload_pass(people.station, 21).size == pass_size, "there's no room for more")
  stop(server)
}
