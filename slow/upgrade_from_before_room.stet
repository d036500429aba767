// An older server filled 200M with about 21 passes. This makes the same data with more memory,
// starts on it with 200M, and then with what README.md asks for on an upgrade.
import /test/helpers/api { check }
import /test/helpers/passes {
  call, check_preview, expecting, listed, ordered, pass_size, shown, sign_up_people,
  start_with_memory, stop, terms, upload_pass, withdrawal,
}

fn main() {
  var server = start_with_memory("400M")
  people = sign_up_people()
  _ = upload_pass(people.station, 0)
  made = ordered(201, people.ann, terms(to: "2026-01-01"))
  bad = upload_pass(people.station, 1)[0]
  for pass in 2..=20 {
    check(upload_pass(people.station, pass).size == pass_size, "no room")
  }

  stop(server)

  // These need time, but little memory.
  server = start_with_memory("200M")
  check(listed(people.ann).map(it => it.id) == [made.id], "the list is wrong")
  for _ in 0..10 { check_preview(people.ann, 20) }
  _ = expecting(200, call(people.quality, "POST", "/tiles/{bad}/withdrawal", withdrawal(bad, 100)))
  stop(server)

  server = start_with_memory("350M")
  check(shown(people.ann, made.id) == made, "the manifest changed")
  check(ordered(200, people.ann, terms(to: "2026-01-01")) == made, "the order wasn't matched")
  check(upload_pass(people.station, 21).size == pass_size, "there's no room for more")
  stop(server)
}
