// Crowds one square of the built server with tiles that share a label, and then with twins.
import tasks
import web
import ./helpers/api {
  check, check_status, expecting, list_tiles, People, sign_up_people, start, stop, Tile, upload,
  withdraw,
}

type Run = stuck_clock | one_picture

fn upload_one(station: web.Client, run: Run, x: Int, number: Int) -> web.Response {
  match run {
    :stuck_clock => upload(station, x, 0, Moment.epoch(), "picture {number}")
    :one_picture => upload(station, x, 0, Moment.from_seconds(1 + number), "blank")
  }
}

// Uploads 100 tiles of the run to square x,0, and returns how long that took.
fn upload_batch(station: web.Client, run: Run, x: Int, batch: Int) -> Duration {
  began = Clock.monotonic()
  _ = tasks.map_index(100, 8, i => {
    expecting<Tile>(201, upload_one(station, run, x, batch * 100 + i))
  })

  Clock.monotonic() - began
}

// Uploads 20,000 tiles to square 0,0. The last 5,000 take turns with the first 5,000 of the same
// run in square 1,0, so that whatever else the machine is doing slows both alike.
fn upload_run(station: web.Client, run: Run) {
  for batch in 0..150 { _ = upload_batch(station, run, 0, batch) }
  var first = 0s, last = 0s
  for batch in 0..50 {
    first += upload_batch(station, run, 1, batch)
    last += upload_batch(station, run, 0, 150 + batch)
  }

  Console.print("{run.name}: the first 5,000 took {first}, and the last {last}.")
  check(last < first * 2, "uploads slow down as the square fills")
}

fn main() {
  server = start()
  People { station, quality, .. } = sign_up_people()
  for run in Run.all { upload_run(station, run) }

  blank = expecting<Tile>(200, upload_one(station, :one_picture, 0, 12_345))
  check_status(200, withdraw(quality, blank.id, "blank"))
  tiles = list_tiles(quality, 0, 0)
  check(tiles.size == 40_000, "an upload wasn't stored")
  withdrawn = tiles.filter(it => it.withdrawn is not none)
  check(withdrawn.size == 20_000, "the wrong number of tiles were withdrawn")
  check(withdrawn.all(it => it.sha256 == blank.sha256), "another picture was withdrawn")
  stop(server, time_limit: 10s)
}
