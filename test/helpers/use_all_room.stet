// What has to hold of a full archive, whatever filled it. It's filled until everything that adds to
// it is refused, and then quality staff use up their room too.
import tasks
import web
import ./api { check, Manifest, member, signed_in }
import ./passes {
  call, date_of, expecting, listed, new_tile, ordered, pass_size, People, previewed, send_order,
  send_tile, shown, sign_up_people, start_with_memory, stop, terms, upload_pass, withdrawal,
}

// What's added after the first two passes. Orders and previews need the most memory when tiles
// share no dates.
pub type Filling = whole_passes | scattered_dates | one_square | keyed_uploads | manifests

pub fn try_full_archive(filling: Filling, memory: Setting) {
  var server = start_with_memory(memory)
  people = sign_up_people()
  bad_passes = [upload_pass(people.station, 0), upload_pass(people.station, 1)]
  made = ordered(201, people.ann, terms(to: "2026-01-01"))
  fill(people, filling)
  check(ordered(200, people.ann, terms(to: "2026-01-01")) == made, "an order wasn't matched")
  fill_with_keys(people.station)

  // Ann's manifest gets the reasons that take the most room as JSON.
  for (ids, size, filler) in [(bad_passes[0], 500, "\u{1}"), (bad_passes[1], 100, ".")] {
    taken = withdraw_all(people.quality, ids, size, filler, label_only: true)
    check(taken == pass_size, "two bad passes couldn't be withdrawn")
  }

  for ids in bad_passes {
    _ = withdraw_all(people.quality, ids, 500, ".", label_only: false)
  }

  check_service(people, made)
  stop(server)
  server = start_with_memory(memory)
  check_service(people, made)
  stop(server)
}

// Calls `add` with 0, 1, 2 and so on, several at once, until it says that there's no room.
fn until_full<E: Copy + Owned>(add: concurrent fn(Int) -> Bool fails E) fails E {
  var batch = 0
  while tasks.map_index(500, 32, i => add(batch * 500 + i)).all(it => it) { batch += 1 }
}

fn fill(people: People, filling: Filling) {
  if filling is :manifests { return fill_with_manifests() }
  until_full(count => {
    number = 2 * pass_size + count
    (square, day) = match filling {
      :scattered_dates => (number % pass_size, -number)
      :one_square => (0, -number)
      else => (number % pass_size, number / pass_size)
    }

    key: Text? = if filling is :keyed_uploads { "tile {number}" } else { none }
    new_tile(send_tile(people.station, number, square, date_of(day), key)) is not none
  })
}

// A customer's quota holds 99 of them.
fn fill_with_manifests() {
  boss = signed_in("/login", "boss")
  for number in 0..100 {
    customer = member(boss, "customer", name: "customer{number}")
    for max_cloud in 2..=100 {
      reply = send_order(customer, terms(max_cloud: max_cloud))
      if reply.status == 507 { return }
      _ = expecting(201, reply)
    }
  }

  panic("the memory never filled")
}

// A tile that's sent again adds nothing but its key.
fn fill_with_keys(station: web.Client) {
  until_full(count => {
    reply = send_tile(station, 0, 0, date_of(0), key: "again {count}")
    reply.status != 507 and expecting(200, reply).status == 200
  })
}

// Returns how many there was room for. Each has a key of its own.
fn withdraw_all(quality: web.Client, ids: [Text], size: Int, filler: Str, label_only: Bool) -> Int {
  were_taken = tasks.map(ids, 32, id => {
    body = withdrawal(id, size, filler, label_only)
    reply = call(quality, "POST", "/tiles/{id}/withdrawal", body, key: "{id} {label_only}")
    reply.status != 507 and expecting(200, reply).status == 200
  })

  were_taken.count(it => it)
}

fn check_service(people: People, made: Manifest) {
  _ = signed_in("/login", "quality")
  flagged = shown(people.ann, made.id).tiles.filter(it => it.withdrawn?.reason.size == 500)
  check(flagged.map(it => it.id) == made.tiles.map(it => it.id), "the flags are wrong")
  check(listed(people.ann).map(it => it.withdrawn_count) == [pass_size], "the list is wrong")
  check(previewed(people.ann, terms(from: "0001-01-01")).squares == pass_size, "a wrong preview")

  // An order gets its manifest, or else 507 and nothing is saved.
  for max_days in [none, some(60)] {
    reply = send_order(people.bob, terms(from: "0001-01-01", max_days: max_days))
    if reply.status != 507 {
      id = expecting(201, reply).parse_json<Manifest>().id
      _ = expecting(204, call(people.bob, "DELETE", "/manifests/{id}"))
    }

    check(listed(people.bob).is_empty(), "a refused order was saved")
  }
}
