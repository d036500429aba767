// Compares the whole server with a model, over generated steps in November 2026.
//
// The model is a plain list of tiles. It answers an order by trying every way of giving each square
// a tile or none, and ranking those that are within its limit. There are few times and places, so
// ties are common.
import json
import server/scenarios { Reply, TestClient, power_loss, start }
import ./helpers {
  delete_manifest, expect_match, member, Order, order, preview, tile_ids, upload, with_server,
  withdraw,
}

with scenarios

type Column = Int where -1 <= it <= 1
type Day = Int where 1 <= it <= 4
type Hour = Int where it == 0 or it == 23
type Cloud = Int where 9 <= it <= 11

// Nobody has sent a fresh image before. The other two come up often, and so make twins.
type Image = striped | blank | fresh

type Step =
  | upload(Column, Day, Hour, Cloud, Image)
  | withdraw(which: u8, label_only: Bool)
  | order(Column, Column, Day, Day, max_days: Day?)
  | order_all  // It's always the same order, so it often matches.
  | delete(which: u8)
  | lose_power

type Steps = List<Step> where it.size <= 30

data ModelTile {
  id: Text,
  number: Int,
  x: Int,
  day: Int,
  hour: Int,
  cloud: Int,
  image: Text,
  withdrawn: Text? = none,  // the reason
  bars_twins: Bool = false,
}

fn ModelTile.is_twin_of(self, other: ModelTile) -> Bool { @x == other.x and @image == other.image }

// Uploads a tile that has no id yet, and checks the answer.
fn upload_as_modeled(station: TestClient, edit tiles: List<ModelTile>, new: ModelTile) {
  when = "2026-11-0{new.day}T{new.hour.zero_pad(2)}:00:00Z"
  sent = upload(station, new.x, 0, when, cloud: "{new.cloud}", image: new.image)
  twins = tiles.filter(it => it.is_twin_of(new))
  same = twins.first_where(it => (it.day, it.hour, it.cloud) == (new.day, new.hour, new.cloud))
  if same is some(known) {
    expect sent.status() == 200 and sent.text_at("id") == known.id
  } else if twins.any(it => it.bars_twins) {
    expect sent.status() == 409 and sent.text_at("error") == "withdrawn_picture"
  } else {
    expect sent.status() == 201
    tiles.push(ModelTile { ..new, id: sent.text_at("id") })
  }
}

fn withdraw_as_modeled(
  staff: TestClient,
  edit tiles: List<ModelTile>,
  at: Int,
  reason: Str,
  label_only: Bool,
) {
  named = copy tiles[at]
  reply = withdraw(staff, named.id, reason, label_only)
  expect reply.status() == 200 and reply.text_at("id") == named.id
  if not label_only { tiles[at].bars_twins = true }
  for edit tile in tiles {
    is_taken = tile.id == named.id or (tile.is_twin_of(named) and not label_only)
    if is_taken and tile.withdrawn is none { tile.withdrawn = reason }
  }

  expect reply.text_at("withdrawn.reason") == tiles[at].withdrawn
}

fn rank(way: [ModelTile]) -> (Int, Int, Int, Int, Int, Int, Int) {
  days = way.map(it => it.day).sorted()
  hours = way.map(it => it.day * 24 + it.hour).sorted()
  last = way.size - 1
  (
    -way.size,
    days[last] - days[0],
    -days[last],
    hours[last] - hours[0],
    -hours[last],
    -hours.sum(),
    -way.sum(it => it.number),
  )
}

// Takes each square's tiles from the order's dates.
fn modeled_choice(squares: [List<ModelTile>], max_days: Int?) -> List<ModelTile> {
  var ways: List<List<ModelTile>> = [[]]
  for tiles in squares {
    usable = tiles.filter(it => it.cloud <= 10 and it.withdrawn is none)
    ways = ways + ways.flat_map(way => usable.map(tile => way + [tile]))
  }

  ways.retain(way => not way.is_empty())
  if max_days is some(limit) {
    ways.retain(way => way.all(a => way.all(b => a.day - b.day < limit)))
  }

  ways.min_by(way => rank(way)) else []
}

// The model has only four days, so a longer limit is the same as none.
fn modeled_preview(squares: [List<ModelTile>]) -> Text {
  var choices = List<Text>()
  for limit in 1..=4 {
    days = modeled_choice(squares, limit).map(it => it.day).sorted()
    (first, last) = (days.first() else continue, days[days.size - 1])
    window = json.object().put("from", "2026-11-0{first}").put("to", "2026-11-0{last}")
    choice = json.object().put("days", last - first + 1).object("window", window)
    choices.push_unique(choice.put("tile_count", days.size).finish())
  }

  "[{choices.join(",")}]"
}

// Takes an unavailable square's tiles from the order's dates.
fn modeled_why(tiles: [ModelTile]) -> Str {
  standing = tiles.filter(it => it.withdrawn is none)
  if tiles.is_empty() { return "no_tile" }
  if standing.is_empty() { return "withdrawn" }
  if standing.all(it => it.cloud > 10) { "too_cloudy" } else { "outside_window" }
}

// Orders the squares from left,0 to right,0, and checks the answer.
fn order_as_modeled(
  client: TestClient,
  tiles: [ModelTile],
  left: Int,
  right: Int,
  from: Int,
  to: Int,
  max_days: Int?,
) -> Reply {
  squares = List.filled_by(right + 1 - left, i => {
    tiles.filter(it => it.x == left + i and from <= it.day <= to)
  })

  best = modeled_choice(squares, max_days)
  var unavailable = List<Text>()
  for x in left..=right {
    if best.any(it => it.x == x) { continue }
    unavailable.push("\{\"x\":{x},\"y\":0,\"why\":\"{modeled_why(squares[x - left])}\"}")
  }

  outline = "[[{left}.000000,0.250000],[{right + 1}.000000,0.500000],[{left}.000000,0.750000]]"
  terms = Order { outline, from: "2026-11-0{from}", to: "2026-11-0{to}" }
  limit = json.encode(max_days)
  made = order(client, Order { ..terms, max_days: limit })
  expect made.json_at("max_days") == limit
  expect made.json_at("outline") == outline and made.json_at("max_cloud") == "10.00"
  expect made.text_at("from") == "2026-11-0{from}" and made.text_at("to") == "2026-11-0{to}"
  expect tile_ids(made) == best.map(it => it.id)
  expect made.json_at("unavailable") == "[{unavailable.join(",")}]"
  days = best.map(it => "\"2026-11-0{it.day}\"").sorted()
  expect preview(client, terms).json_at("choices") == modeled_preview(squares)
  expect made.json_at("window")
    == if days.is_empty() { "null" } else { "\{\"from\":{days[0]},\"to\":{days[days.size - 1]}}" }
  made
}

// An order gets a manifest that the customer still has, if that has the same terms and answer.
fn keep_as_modeled(edit manifests: List<Reply>, made: Reply) {
  fields = ["outline", "from", "to", "max_cloud", "max_days", "unavailable"]
  same = manifests.last_where(it => {
    tile_ids(it) == tile_ids(made) and fields.all(field => it.json_at(field) == made.json_at(field))
  })

  if same is some(known) {
    expect_match(made, known)
  } else {
    expect made.status() == 201
    manifests.push(made)
  }
}

test "the server agrees with a plain list of tiles" (steps: Steps) {
  set_time_limit(5m)
  with_server(() => {
    (station, quinn) = (member("station", "station"), member("quinn", "quality"))
    ann = member("ann", "customer")
    var tiles = List<ModelTile>(), manifests = List<Reply>()
    for number, step in steps + [:order(-1, 1, 1, 4, none), :order(-1, 1, 1, 4, 2)] {
      match step {
        :upload(x, day, hour, cloud, kind) => {
          image = if kind is :fresh { "picture {number}" } else { "{kind.name}" }
          new = ModelTile { id: "", number, x, day, hour, cloud, image }
          upload_as_modeled(station, edit tiles, new)
        }
        :withdraw(which, label_only) => if not tiles.is_empty() {
          withdraw_as_modeled(quinn, edit tiles, which % tiles.size, "reason {number}", label_only)
        }
        :order(a, b, c, d, max_days) => {
          made = order_as_modeled(ann, tiles, min(a, b), max(a, b), min(c, d), max(c, d), max_days)
          keep_as_modeled(edit manifests, made)
        }
        :order_all =>
          keep_as_modeled(edit manifests, order_as_modeled(ann, tiles, -1, 1, 1, 4, none))
        :delete(which) => if not manifests.is_empty() {
          delete_manifest(ann, manifests.remove(which % manifests.size).text_at("id"))
        }
        :lose_power => {
          power_loss()
          start([])
        }
      }
    }

    for tile in tiles {
      (shown, download) = (ann.get("/tiles/{tile.id}"), ann.get("/tiles/{tile.id}/image"))
      if tile.withdrawn is some(reason) {
        expect download.status() == 410 and shown.text_at("withdrawn.reason") == reason
      } else {
        expect download.body == tile.image and shown.json_at("withdrawn") == "null"
      }
    }

    // Only the flags have changed since each manifest was made.
    listed = ann.get("/manifests")
    expect listed.int_at("manifests.size") == manifests.size
    for at, made in manifests.reversed() {
      shown = ann.get("/manifests/{made.text_at("id")}")
      expect tile_ids(shown) == tile_ids(made)
      for field in [
        "created_at", "outline", "from", "to", "max_cloud", "max_days", "window", "unavailable",
      ] {
        expect shown.json_at(field) == made.json_at(field)
      }

      flags = tile_ids(made).map(id => tiles.any(it => it.id == id and it.withdrawn is not none))
      for i, flag in flags {
        expect (shown.json_at("tiles.{i}.withdrawn") != "null") == flag
      }

      expect shown.int_at("withdrawn_count") == flags.count(it => it)
      expect listed.int_at("manifests.{at}.withdrawn_count") == flags.count(it => it)
    }
  })
}
