// Fills the archive with passes. A pass is one tile for each square of the largest field.
import tasks
import time { Date }
import web
import ./api { check, expecting, largest_field, Order, preview, Tile, upload }

pub const pass_size = 10_000

// Pass 0 is on 2026-01-01, and there's one a day.
pub fn date_of(pass: Int) -> Date { Date.from_day_number(20_454 + pass) }

// Orders for the whole field, from any pass of 2026 or from just the first.
pub const any_pass = Order { outline: largest_field, max_cloud: 10 }
pub const first_pass = Order { ..any_pass, to: "2026-01-01" }

// Uploads to one of the field's squares, which count from 0. Its bytes are made from `number`.
pub fn upload_to_field(
  station: web.Client,
  number: Int,
  square: Int,
  date: Date,
  key: Str? = none,
) -> web.Response {
  taken_at = date.start_of_day() + 14h
  upload(station, square % 100, square / 100, taken_at, "picture {number}", cloud: 2, key: key)
}

// Returns the tile's id, or none if there was no room for it.
pub fn new_tile(reply: web.Response) -> Text? {
  if reply.status == 507 { none } else { expecting<Tile>(201, reply).id }
}

// Returns the ids of the tiles that fit.
pub fn upload_pass(station: web.Client, pass: Int) -> List<Text> {
  ids = tasks.map_index(pass_size, 32, square => {
    new_tile(upload_to_field(station, pass * pass_size + square, square, date_of(pass)))
  })

  ids.filter_map(id => id)
}

// The only choice has to be all of this pass.
pub fn check_preview(customer: web.Client, pass: Int) {
  [choice] = preview(customer, any_pass).choices else panic("there isn't just one choice")
  check(choice.days == 1 and choice.tile_count == pass_size, "the choice isn't one whole pass")
  check(choice.window.from == date_of(pass), "the choice isn't the newest whole pass")
}

// A reason for withdrawing this tile: its id, with enough of `filler` to make it `size` bytes.
pub fn long_reason(id: Str, size: Int, filler: Str = ".") -> Text {
  "{id}{filler.repeat(size - id.size)}"
}
