// What has to hold of a full archive, whatever filled it. It's filled until everything that adds to
// it is refused, and then quality staff use up their room too.
import tasks
import web
import ./api {
  check, check_status, delete_manifest, expecting, list_manifests, log_in, Manifest, member, Order,
  order, People, preview, show_manifest, sign_up_people, start, stop, withdraw,
}
import ./passes {
  any_pass, date_of, first_pass, long_reason, new_tile, pass_size, upload_pass, upload_to_field,
}

// What's added after the first two passes. Orders and previews need the most memory when tiles
// share no dates.
pub type Filling = whole_passes | scattered_dates | one_square | keyed_uploads | manifests

pub fn try_full_archive(filling: Filling, memory: Setting) {
  var server = start(memory: memory)
  people = sign_up_people()
  bad_passes = [upload_pass(people.station, 0), upload_pass(people.station, 1)]
  made = expecting<Manifest>(201, order(people.ann, first_pass))
  fill(people, filling)
  matched = expecting<Manifest>(200, order(people.ann, first_pass))
  check(matched == made, "an order wasn't matched")
  fill_with_keys(people.station)

  // Ann's manifest gets the reasons that take the most room as JSON.
  for (ids, size, filler) in [(bad_passes[0], 500, "\u{1}"), (bad_passes[1], 100, ".")] {
    taken = withdraw_all(people.quality, ids, size, filler, label_only: true)
    check(taken == pass_size, "two bad passes couldn't be withdrawn")
  }

  for ids in bad_passes {
    _ = withdraw_all(people.quality, ids, 500, ".", label_only: false)
  }

  check_service(people, made)
  stop(server)
  server = start(memory: memory)
  check_service(people, made)
  stop(server)
}

// Calls `add` with 0, 1, 2 and so on, several at once, until it says that there's no room.
fn until_full<E: Copy + Owned>(add: concurrent fn(Int) -> Bool fails E) fails E {
  var batch = 0
  while tasks.map_index(500, 32, i => add(batch * 500 + i)).all(it => it) { batch += 1 }
}

fn fill(people: People, filling: Filling) {
  if filling is :manifests { return fill_with_manifests(people.boss) }
  until_full(count => {
    number = 2 * pass_size + count
    (square, day) = match filling {
      :scattered_dates => (number % pass_size, -number)
      :one_square => (0, -number)
      else => (number % pass_size, number / pass_size)
    }

    key: Text? = if filling is :keyed_uploads { "tile {number}" } else { none }
    new_tile(upload_to_field(people.station, number, square, date_of(day), key)) is not none
  })
}

// A customer's quota holds 99 of them.
fn fill_with_manifests(boss: web.Client) {
  for number in 0..100 {
    customer = member(boss, "customer{number}", "customer")
    for max_cloud in 2..=100 {
      reply = order(customer, Order { ..any_pass, max_cloud })
      if reply.status == 507 { return }
      check_status(201, reply)
    }
  }

  panic("the memory never filled")
}

// The reply has to be 200, or else 507.
fn had_room(reply: web.Response) -> Bool {
  if reply.status != 507 { check_status(200, reply) }
  reply.status == 200
}

// A tile that's sent again adds nothing but its key.
fn fill_with_keys(station: web.Client) {
  until_full(count => had_room(upload_to_field(station, 0, 0, date_of(0), key: "again {count}")))
}

// Returns how many there was room for. Each has a key of its own.
fn withdraw_all(quality: web.Client, ids: [Text], size: Int, filler: Str, label_only: Bool) -> Int {
  were_taken = tasks.map(ids, 32, id => {
    reason = long_reason(id, size, filler)
    had_room(withdraw(quality, id, reason, label_only, key: "{id} {label_only}"))
  })

  were_taken.count(it => it)
}

fn check_service(people: People, made: Manifest) {
  _ = log_in("quality")
  flagged = show_manifest(people.ann, made.id).tiles.filter(it => it.withdrawn?.reason.size == 500)
  check(flagged.map(it => it.id) == made.tiles.map(it => it.id), "the flags are wrong")
  counts = list_manifests(people.ann).map(it => it.withdrawn_count)
  check(counts == [pass_size], "the list is wrong")
  all_time = Order { ..any_pass, from: "0001-01-01" }
  check(preview(people.ann, all_time).squares == pass_size, "a wrong preview")

  // An order gets its manifest, or else 507 and nothing is saved.
  for max_days in [none, some(60)] {
    reply = order(people.bob, Order { ..all_time, max_days })
    if reply.status != 507 {
      id = expecting<Manifest>(201, reply).id
      check_status(204, delete_manifest(people.bob, id))
    }

    check(list_manifests(people.bob).is_empty(), "a refused order was saved")
  }
}
