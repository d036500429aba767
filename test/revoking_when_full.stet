// Uploads tiles until the built server's memory is full. Previews, matching orders and whatever
// takes access away have to go on working then.
import tasks
import time
import web
import ./helpers/api {
  call, check, check_status, delete_manifest, download, expecting, give_role, Manifest, Order,
  order, People, preview, rectangle, show_manifest, sign_up_people, staggered_time, start, stop,
  Tile, upload, withdraw,
}

// Uploads to one row of squares, until there's no room.
fn fill_row(station: web.Client, y: Int) {
  taken_at = time.parse("2026-02-10T14:00:00Z") else panic("that's a time")
  for x in 0..100_000 {
    status = upload(station, x, y, taken_at, "picture").status
    if status == 507 { return }

    // An upload is put off if the others are holding the last of the memory.
    check(status == 201 or status == 503, "an upload failed")
  }

  panic("the memory never filled")
}

fn main() {
  server = start(memory: "100M")
  People { boss, station, quality, ann, .. } = sign_up_people()
  ids = List.filled_by(200, x => {
    expecting<Tile>(201, upload(station, x, 0, staggered_time(x, 0), "picture {x}")).id
  })

  row = Order { outline: rectangle(200.0, 1.0) }
  made = expecting<Manifest>(201, order(ann, row))

  twins = tasks.map_index(20_000, 8, i => {
    expecting<Tile>(201, upload(station, -1, 0, Moment.from_seconds(i), "blank")).id
  })

  // The last row takes the room that the uploads themselves were using.
  _ = tasks.map_index(32, i => fill_row(station, 1 + i))
  fill_row(station, -1)
  check(expecting<Manifest>(200, order(ann, row)).id == made.id, "a repeated order wasn't matched")

  // The rows that filled the memory lie under this field, and are all of one date.
  choices = preview(ann, Order { outline: rectangle(300.0, 33.0) }).choices
  check(choices.map(it => it.days) == [1, 2, 3], "the preview's windows are wrong")
  check(choices[2].tile_count - choices[0].tile_count == 133, "the preview's counts are wrong")

  reason = "x".repeat(500)
  for id in ids {
    check(withdraw(quality, id, reason).status == 200, "a withdrawal was refused")
    check(download(ann, id).status == 410, "a bad tile is still sent")
  }

  check_status(200, withdraw(quality, twins[0], reason))
  for id in twins {
    check(download(ann, id).status == 410, "a twin is still sent")
  }

  flagged = show_manifest(ann, made.id).tiles.count(it => it.withdrawn is not none)
  check(flagged == 200, "a tile isn't flagged")
  check(give_role(boss, "station", none).status == 204, "a role stayed")
  check(call(quality, "POST", "/logout").status == 204, "a session stayed")
  check(delete_manifest(ann, made.id).status == 204, "a manifest stayed")
  check(call(ann, "DELETE", "/me").status == 204, "an account stayed")
  stop(server, time_limit: 10s)
}
