// Fills the least memory that's supported with passes. Then it orders, reads, and withdraws two of
// the passes.
import /test/helpers/api { check, signed_in }
import /test/helpers/passes {
  call, check_preview, expecting, listed, ordered, pass_size, People, send_order, shown,
  sign_up_people, start_with_memory, stop, terms, upload_pass, withdrawal,
}

fn withdraw(people: People, id: Str) {
  _ = expecting(200, call(people.quality, "POST", "/tiles/{id}/withdrawal", withdrawal(id, 100)))
}

fn check_reads(people: People, id: Str, bad_tiles: [Text], newest_pass: Int) {
  _ = signed_in("/login", "quality")
  manifest = shown(people.ann, id)
  flagged = manifest.tiles.filter(it => it.withdrawn is not none).map(it => it.id)
  check(manifest.tiles.size == pass_size and flagged == bad_tiles, "the flags are wrong")
  check(manifest.withdrawn_count == bad_tiles.size, "the count of flags is wrong")
  summaries = listed(people.ann).map(it => (it.id, it.withdrawn_count))
  check(summaries == [(manifest.id, bad_tiles.size)], "the list is wrong")
  for _ in 0..10 { check_preview(people.ann, newest_pass) }
}

fn main() {
  var server = start_with_memory("200M")
  people = sign_up_people()
  var ids = upload_pass(people.station, 0), newest_pass = 0
  first_day = terms(to: "2026-01-01")
  made = ordered(201, people.ann, first_day)
  loop {
    added = upload_pass(people.station, newest_pass + 1)
    ids.extend(added)
    if added.size < pass_size { break }
    newest_pass += 1
  }

  Console.print("200M held {ids.size} tiles.")
  check(ids.size >= 120_000, "the archive is too small")
  check(ordered(200, people.ann, first_day) == made, "the order wasn't matched")
  _ = expecting(507, send_order(people.ann, terms(to: "2026-01-01", max_cloud: 11)))

  corner = ids[pass_size - 1]
  withdraw(people, corner)
  check_reads(people, made.id, [corner], newest_pass)

  for id in ids[..2 * pass_size] {
    if id != corner { withdraw(people, id) }
  }

  _ = expecting(410, call(people.ann, "GET", "/tiles/{ids[2 * pass_size - 1]}/image"))
  check_reads(people, made.id, ids[..pass_size], newest_pass)
  stop(server)
  server = start_with_memory("200M")
  check_reads(people, made.id, ids[..pass_size], newest_pass)
  stop(server)
}
