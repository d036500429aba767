// Fills the least memory that's supported with passes. Then it orders, reads, and withdraws two of
// the passes.
import /test/helpers/api {
  check, check_status, download, expecting, list_manifests, log_in, Manifest, Order, order, People,
  show_manifest, sign_up_people, start, stop, withdraw,
}
import /test/helpers/passes { check_preview, first_pass, long_reason, pass_size, upload_pass }

fn withdraw_bad_tile(people: People, id: Str) {
  check_status(200, withdraw(people.quality, id, long_reason(id, 100)))
}

fn check_reads(people: People, id: Str, bad_tiles: [Text], newest_pass: Int) {
  _ = log_in("quality")
  manifest = show_manifest(people.ann, id)
  flagged = manifest.tiles.filter(it => it.withdrawn is not none).map(it => it.id)
  check(manifest.tiles.size == pass_size and flagged == bad_tiles, "the flags are wrong")
  check(manifest.withdrawn_count == bad_tiles.size, "the count of flags is wrong")
  summaries = list_manifests(people.ann).map(it => (it.id, it.withdrawn_count))
  check(summaries == [(manifest.id, bad_tiles.size)], "the list is wrong")
  for _ in 0..10 { check_preview(people.ann, newest_pass) }
}

fn main() {
  var server = start(memory: "200M")
  people = sign_up_people()
  var ids = upload_pass(people.station, 0), newest_pass = 0
  made = expecting<Manifest>(201, order(people.ann, first_pass))
  loop {
    added = upload_pass(people.station, newest_pass + 1)
    ids.extend(added)
    if added.size < pass_size { break }
    newest_pass += 1
  }

  Console.print("200M held {ids.size} tiles.")
  check(ids.size >= 120_000, "the archive is too small")
  matched = expecting<Manifest>(200, order(people.ann, first_pass))
  check(matched == made, "the order wasn't matched")
  check_status(507, order(people.ann, Order { ..first_pass, max_cloud: 11 }))

  corner = ids[pass_size - 1]
  withdraw_bad_tile(people, corner)
  check_reads(people, made.id, [corner], newest_pass)

  for id in ids[..2 * pass_size] {
    if id != corner { withdraw_bad_tile(people, id) }
  }

  check_status(410, download(people.ann, ids[2 * pass_size - 1]))
  check_reads(people, made.id, ids[..pass_size], newest_pass)
  stop(server)
  server = start(memory: "200M")
  check_reads(people, made.id, ids[..pass_size], newest_pass)
  stop(server)
}
