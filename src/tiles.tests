import tasks

const plenty = Memory { limit: 1 << 30, used: 0 }
const crowd_size = 9_990  // There are only 10,001 different cloud covers.

// What a crowd of tiles have in common. They differ in everything else.
data Shared { square: Bool, time: Bool, cloud: Bool, bytes: Bool }

fn crowd_tile(common: Shared, number: Int) -> Tile {
  label = Label {
    square: Square { x: if common.square { 0 } else { number }, y: 0 },
    taken_at: Moment.from_seconds(if common.time { 0 } else { number }),
    cloud: if common.cloud { 0 } else { labels.Percent.units(number) },
  }

  image = attachments.fake_file("picture {if common.bytes { 0 } else { number }}")
  Tile { label, image, station: "station" }
}

// A test's CPU time is a count of calls and loop passes, so it's the same on every machine.
test "an upload costs little, whatever it shares with the tiles that are already there" {
  common = Shared {
    square: each(false, true),
    time: each(false, true),
    cloud: each(false, true),
    bytes: each(false, true),
  }

  // No two tiles share everything.
  if common.square and common.time and common.cloud and common.bytes { return }

  var state = State {}
  for number in 0..crowd_size { state.tiles.insert("{number}", crowd_tile(common, number)) }

  // Ten repeats and ten new tiles get too little time to look through the crowd.
  tasks.isolated(limits: tasks.Limits { cpu: :total(15ms) }, () => {
    var archive = copy state, tx = saved_state.fake_tx("station", Moment.epoch())
    for number in crowd_size - 10..crowd_size + 10 {
      reply = save_tile(edit archive, edit tx, crowd_tile(common, number), plenty)
      expect reply.status == if number < crowd_size { 200 } else { 201 }
    }
  })
}
