import json
import random
import tasks
import server/attachments
import ./labels { Label }
import ./previews { preview }
import ./state { Tile, Withdrawal }

fn add_tile(edit state: State, id: Str, x: Int, y: Int, when: Str) {
  taken_at = time.parse(when) else panic("that's a time")
  label = Label { square: Square { x, y }, taken_at, cloud: 0 }
  state.tiles.insert(id, Tile { label, image: attachments.fake_file(id), station: "station" })
}

pub fn withdraw(edit state: State, id: Str, with_twins: Bool) {
  tile = state.tiles.get(id) else panic("it was added")
  withdrawal = Withdrawal { at: Moment.epoch(), by: "quinn", reason: "haze" }
  if with_twins {
    state.withdrawn_pictures.insert(tile.picture(), withdrawal)
  } else {
    state.withdrawals.insert(id, withdrawal)
  }
}

// Orders the squares -1,0 and 0,0.
fn order(state: State, from: Str, to: Str, max_days: MaxDays? = none) -> Manifest {
  dates = [from, to].map(it => Date.parse(it) else panic("that's a date"))
  corners = json.decode<List<Corner>>("[[-1,0],[1,0],[1,1],[-1,1]]")
  assemble(state, corners, Terms { from: dates[0], to: dates[1], max_cloud: 0 }, max_days)
}

test "an order finds its own squares' tiles, to the very ends of its dates" {
  var state = State {}
  add_tile(edit state, "first", -1, 0, "1969-12-31T00:00:00Z")
  add_tile(edit state, "last", 0, 0, "1970-01-01T23:59:59.999999Z")
  add_tile(edit state, "neighbor", 0, -1, "1970-01-01T12:00:00Z")

  both = order(state, "1969-12-31", "1970-01-01")
  expect both.tiles == ["first", "last"]
  expect json.encode(both.window) == `{"from":"1969-12-31","to":"1970-01-01"}`
  expect order(state, "0000-01-01", "9999-12-31").tiles == ["first", "last"]
  expect order(state, "0000-01-01", "1969-12-30").tiles == []
  expect order(state, "1970-01-02", "9999-12-31").tiles == []
}

test "a tile that's withdrawn while an order is being assembled isn't used" {
  var state = State {}
  add_tile(edit state, "older", 0, 0, "2027-02-01T14:00:00Z")
  add_tile(edit state, "newer", 0, 0, "2027-02-02T14:00:00Z")
  draft = order(state, "2027-02-01", "2027-02-28")
  expect draft.tiles == ["newer"] and without_withdrawn(state, draft) == draft

  withdraw(edit state, "newer", with_twins: each(false, true))
  expect without_withdrawn(state, draft).tiles == ["older"]
}

test "an order that's assembled again keeps its limit" {
  var state = State {}
  add_tile(edit state, "west", -1, 0, "2027-02-09T14:00:00Z")
  add_tile(edit state, "far", 0, 0, "2027-02-01T14:00:00Z")
  add_tile(edit state, "near", 0, 0, "2027-02-08T14:00:00Z")
  draft = order(state, "2027-02-01", "2027-02-28", max_days: 2)
  expect draft.tiles == ["west", "near"]

  withdraw(edit state, "near", with_twins: each(false, true))
  again = without_withdrawn(state, draft)
  expect again.tiles == ["west"] and again.max_days == 2
  expect again.unavailable == [Unavailable { x: 0, y: 0, why: :outside_window }]
}

test "an order's squares may have 1,000,000 tiles in its dates, and no more" {
  set_time_limit(5m)
  var state = State {}
  for i in 0..1_000_000 {
    add_tile(edit state, "{i}", i % 2 - 1, 0, "2027-02-03T14:00:00Z")
  }

  add_tile(edit state, "neighbor", 1, 0, "2027-02-03T14:00:00Z")
  add_tile(edit state, "later", 0, 0, "2027-02-04T00:00:00Z")
  largest = order(state, "2027-02-03", "2027-02-03")
  expect largest.tiles == ["999998", "999999"]
  expect order(state, "2027-02-03", "2027-02-04") fails error.Error { status: 422, .. }

  Manifest { outline: corners, terms, .. } = largest
  expect preview(state, corners, terms).choices.map(it => it.tile_count) == [2]
  too_long = Terms { ..terms, to: Date.from_day_number(terms.to.day_number() + 1) }
  expect preview(state, corners, too_long) fails error.Error { status: 422, .. }
}

test "the index finds the same tiles as a scan of the whole archive" (seed: u32) {
  var rng = random.new(seed), state = State {}, scanned: List<List<Candidate>> = [[], []]
  for number in 0..rng.below(60) {
    (id, x, y) = ("tile {number}", rng.below(4) - 2, rng.below(3) - 1)
    when =
      "2027-02-0{1 + rng.below(7)}T{["00:00:00", "12:00:00", "23:59:59.999999"][rng.below(3)]}Z"
    add_tile(edit state, id, x, y, when)
    is_withdrawn = rng.below(4) == 0
    if is_withdrawn { withdraw(edit state, id, with_twins: number % 2 == 0) }
    if y == 0 and -1 <= x <= 0 {
      taken_at = time.parse(when) else panic("that's a time")
      scanned[x + 1].push(Candidate { id, taken_at, cloud: 0, is_withdrawn })
    }
  }

  manifest = order(state, "2027-02-03", "2027-02-05")
  expect manifest.tiles
    == picker.choose(manifest.terms, scanned, none).tiles.filter_map(it => it?.id)
  expect manifest.tiles.size + manifest.unavailable.size == 2
}

// A request may use 256 MiB. These tests have a 64th of that, and a 64th of the most tiles.
pub const scaled_memory = (256 << 20) / 64
pub const scaled_tiles = 1_000_000 / 64

// Its id is as long as a real one.
pub fn add_numbered_tile(edit state: State, number: Int, x: Int, second: Int) {
  add_tile(edit state, number.zero_pad(32), x, 0, "{Moment.from_seconds(second)}")
}

// Orders a row of squares from 0,0, on any day of 1970.
fn order_in_scaled_memory(state: State, width: Int, max_days: MaxDays? = none) -> Manifest {
  corners = json.decode<List<Corner>>("[[0,0],[{width},0],[{width},1],[0,1]]")
  terms = Terms { from: Date.from_day_number(0), to: Date.from_day_number(364), max_cloud: 0 }
  tasks.isolated(
    limits: tasks.Limits { memory: scaled_memory },
    () => assemble(state, corners, terms, max_days),
  )
}

test "an order fits in a request's memory when all of its tiles are of one square" {
  var state = State {}
  for i in 0..scaled_tiles { add_numbered_tile(edit state, i, 0, second: i) }
  expect order_in_scaled_memory(state, 1).tiles == [(scaled_tiles - 1).zero_pad(32)]
}

// The tiles crowd into some squares and instants. Two more squares may have a tile each, before and
// after all the others, so that the span has to take in every one.
test "an order fits in a request's memory, however its tiles lie" {
  set_time_limit(120s)
  (squares, instants) = (each(1, 2, 3, 10_000 / 64 - 2), each(1, 100, scaled_tiles))
  var state = State {}, width = squares
  for i in 2..scaled_tiles {
    add_numbered_tile(edit state, i, i % squares, second: i % instants + 1)
  }

  if each(false, true) {
    add_numbered_tile(edit state, 0, squares, second: 0)
    add_numbered_tile(edit state, 1, squares + 1, second: instants + 1)
    width += 2
  }

  for max_days in [none, some(60)] {
    expect order_in_scaled_memory(state, width, max_days).tiles.size == width
  }
}
