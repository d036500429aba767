import random

fn date(day: Int) -> Date { Date.of(2027, 2, day) else panic("February has that day") }

// `when` is a day and a time in February 2027, such as "03T14:00:00". It's the tile's id too.
fn tile(when: Str, cloud: CloudCover = 0) -> Candidate {
  taken_at = time.parse("2027-02-{when}Z") else panic("that's a time")
  Candidate { id: when, taken_at, cloud, is_withdrawn: false }
}

fn chosen(squares: [List<Candidate>]) -> Text {
  terms = Terms { from: date(2), to: date(20), max_cloud: 10 }
  choose(terms, squares, none).tiles.map(it => it?.id else "none").join(" ")
}

test "the dates and the cloud limit are inclusive" {
  expect chosen([[tile("01T23:59:59.999")], [tile("02T00:00:00")]]) == "none 02T00:00:00"
  expect chosen([[tile("20T23:59:59.999")], [tile("21T00:00:00")]]) == "20T23:59:59.999 none"
  expect chosen([[tile("05T12:00:00", 10)], [tile("05T12:00:00", 10.01)]]) == "05T12:00:00 none"
}

test "of two clear passes the newer wins, even if it took a few seconds longer" {
  west: List<Candidate> = [tile("03T14:00:00"), tile("13T14:00:00")]
  east: List<Candidate> = [tile("03T14:00:01"), tile("13T14:00:05")]
  expect chosen([west, east]) == "13T14:00:00 13T14:00:05"
}

test "two passes on one day aren't mixed if one will do" {
  west: List<Candidate> = [tile("03T12:00:00"), tile("03T18:00:00")]
  east: List<Candidate> = [tile("03T12:00:01"), tile("03T18:00:01", 80)]
  expect chosen([west, east]) == "03T12:00:00 03T12:00:01"
}

test "one date beats two, however close to midnight they are" {
  west: List<Candidate> = [tile("03T01:00:00"), tile("09T23:59:00")]
  east: List<Candidate> = [tile("03T23:00:00"), tile("10T00:01:00")]
  expect chosen([west, east]) == "03T01:00:00 03T23:00:00"
}

test "of tiles taken at one instant, the last upload wins" {
  (first, second) =
    (Candidate { ..tile("03T12:00:00"), id: "a" }, Candidate { ..tile("03T12:00:00"), id: "b" })
  expect chosen([[first, second], [second, first]]) == "b b"
}

// The model tries every way of giving each available square a tile, and ranks them.
data Shot { day: Int, hour: Int, id: Text }

fn rank(shots: [Shot]) -> (Int, Int, Int, Int, Int) {
  days = shots.map(it => it.day).sorted()
  hours = shots.map(it => it.day * 24 + it.hour).sorted()
  last = shots.size - 1
  (days[last] - days[0], -days[last], hours[last] - hours[0], -hours[last], -hours.sum())
}

test "the choice is the best of all possible ones" (seed: u32) {
  var rng = random.new(seed), squares = List<List<Candidate>>(), ways: List<List<Shot>> = [[]]
  for _ in 0..1 + rng.below(4) {
    var candidates = List<Candidate>(), acceptable = List<Shot>()
    for _ in 0..rng.below(8) {
      (day, hour) = (1 + rng.below(7), [0, 11, 12, 23][rng.below(4)])
      (is_cloudy, is_withdrawn) = (rng.below(5) == 0, rng.below(5) == 0)
      id = "{day.zero_pad(2)}T{hour.zero_pad(2)}:00:00"
      candidates.push(Candidate { ..tile(id, if is_cloudy { 11 } else { 10 }), is_withdrawn })
      if day >= 2 and not is_cloudy and not is_withdrawn { acceptable.push(Shot { day, hour, id }) }
    }

    squares.push(candidates)
    if not acceptable.is_empty() {
      ways = ways.flat_map(way => acceptable.map(shot => way + [shot]))
    }
  }

  best = if ways[0].is_empty() { [] } else { ways.min_by(way => rank(way)) else [] }
  expect chosen(squares).words().filter(it => it != "none").join(" ")
    == best.map(it => it.id).join(" ")
}
