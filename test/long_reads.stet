// Once 70% of memory is in use, the library stops a read at its route's CPU limit, however idle the
// server is. This gets there by a restart with too little, and tries the longest list.
import ./helpers/api { check }
import ./helpers/passes {
  call, expecting, listed, ordered, sign_up_people, start_with_memory, stop, terms, upload_pass,
  withdrawal,
}

fn main() {
  var server = start_with_memory("400M")
  people = sign_up_people()
  ids = upload_pass(people.station, 0)
  made = List.filled_by(99, i => ordered(201, people.bob, terms(max_cloud: 2 + i)).id)
  _ = expecting(
    200,
    call(people.quality, "POST", "/tiles/{ids[0]}/withdrawal", withdrawal(ids[0], 100)),
  )
  stop(server)

  server = start_with_memory("95M")
  summaries = listed(people.bob, limit: 200)
  check(summaries.map(it => it.id) == made.reversed(), "the list is wrong")
  check(summaries.all(it => it.withdrawn_count == 1), "a count of flags is wrong")
  stop(server)
}
