import random
import tasks
import time { Date }
import ./assembly { add_numbered_tile, scaled_memory, scaled_tiles, withdraw }

test "a preview and its orders fit in a request's memory when each tile has a date of its own" {
  set_time_limit(120s)
  var state = State {}
  for i in 0..scaled_tiles {
    add_numbered_tile(edit state, i, i % 100, second: i * 86_400)
  }

  corners = json.decode<List<Corner>>("[[0,0],[100,0],[100,1],[0,1]]")
  terms = Terms {
    from: Date.from_day_number(0),
    to: Date.from_day_number(scaled_tiles),
    max_cloud: 0,
  }

  limits = tasks.Limits { memory: scaled_memory }
  choices = tasks.isolated(limits: limits, () => preview(state, corners, terms)).choices
  expect choices.map(it => it.days) == List.filled_by(60, i => i + 1) + [100]
  expect choices.all(it => it.tile_count == it.days)

  made = tasks.isolated(limits: limits, () => assemble(state, corners, terms, 60))
  expect made.window == choices[59].window and made.tiles.size == 60
}

// The dates reach past 60 days, so that the window with no limit often fits none.
test "a preview lists just what the orders would get" (seed: u32) {
  var rng = random.new(seed), state = State {}
  reach = [4, 65, 200][rng.below(3)]
  for number in 0..rng.below(12) {
    add_numbered_tile(edit state, number, rng.below(5), second: rng.below(reach * 2) * 43_200)
    if rng.below(5) == 0 {
      withdraw(edit state, number.zero_pad(32), with_twins: number % 2 == 0)
    }
  }

  corners = json.decode<List<Corner>>("[[0,0],[5,0],[5,1],[0,1]]")
  terms = Terms { from: Date.from_day_number(1), to: Date.from_day_number(150), max_cloud: 0 }
  var offers = List<Offer>()
  for limit in 1..=61 {
    made = assemble(state, corners, terms, MaxDays.of(limit))
    window = made.window else continue
    days = window.to.day_number() - window.from.day_number() + 1
    offer = Offer { days, window, tile_count: made.tiles.size }
    if offers.has(offer) { continue }

    // Its own `days` is the first limit to get it, and 61 stands for none.
    expect min(days, 61) == limit
    offers.push(offer)
  }

  expect preview(state, corners, terms) == Preview { squares: 5, choices: offers }
}

// An archive that has outgrown its share of memory, as after an upgrade, has no room kept for
// requests. So the cap here is 2 bytes a tile, which is far too little for any list of them.
test "a preview needs little memory, however many tiles share a season's passes" {
  set_time_limit(120s)
  (squares, tiles) = (each(1, 1000), 100_000)
  var state = State {}, rng = random.new(1)
  for i in 0..tiles {
    add_numbered_tile(edit state, i, i % squares, second: rng.below(120 * 86_400))
  }

  corners = json.decode<List<Corner>>("[[0,0],[{squares},0],[{squares},1],[0,1]]")
  terms = Terms { from: Date.from_day_number(0), to: Date.from_day_number(364), max_cloud: 0 }
  shown =
    tasks.isolated(limits: tasks.Limits { memory: 2 * tiles }, () => preview(state, corners, terms))
  expect shown.choices.last()?.tile_count == squares
}
