// Once 70% of memory is in use, the library stops a read at its route's CPU limit, however idle the
// server is. This gets there by a restart with too little, and tries the longest list.
import ./helpers/api {
  check, check_status, expecting, list_manifests, Manifest, Order, order, sign_up_people, start,
  stop, withdraw,
}
import ./helpers/passes { any_pass, long_reason, upload_pass }

fn main() {
  var server = start(memory: "400M")
  people = sign_up_people()
  ids = upload_pass(people.station, 0)
  made = List.filled_by(
    99,
    i => expecting<Manifest>(201, order(people.bob, Order { ..any_pass, max_cloud: 2 + i })).id,
  )
  check_status(200, withdraw(people.quality, ids[0], long_reason(ids[0], 100)))
  stop(server)

  server = start(memory: "95M")
  summaries = list_manifests(people.bob, limit: 200)
  check(summaries.map(it => it.id) == made.reversed(), "the list is wrong")
  check(summaries.all(it => it.withdrawn_count == 1), "a count of flags is wrong")
  stop(server)
}
