// These tests run the real server on a simulated network, disk and clock, which starts on
// 2027-03-01.
import codec
import json
import tasks
import server/access_test { Customer }
import server/request_search
import server/two_worlds
import server/scenarios {
  Reply, TestClient, anonymous, as_user, becomes_true, checkpoint, count_files_containing, kill,
  move_clock, power_loss, start, stored_rows, wait,
}

fn with_server(scenario: fn()) {
  scenarios.run(main, settings: ["ADMIN_NAME=boss", "ADMIN_PASSWORD=boss password"], scenario)
}

fn sign_up(name: Str) -> TestClient {
  as_user(name).with_login(anonymous().post("/join", "name={name}&password={name}+password", :form))
}

fn log_in(name: Str) -> TestClient {
  as_user(name)
    .with_login(anonymous().post("/login", "name={name}&password={name}+password", :form))
}

fn give_role(giver: TestClient, name: Str, role: Str) -> Reply {
  giver.put("/members/{name}/role", "\{\"role\":\"{role}\"}")
}

fn member(name: Str, role: Str) -> TestClient {
  client = sign_up(name)
  expect give_role(log_in("boss"), name, role).status() == 204
  client
}

// `when` is a day and a time in February 2027, such as "03T14:00".
fn send_tile(station: TestClient, x: Int, y: Int, when: Str, cloud: Str, image: Str) -> Reply {
  path = "/tiles?x={x}&y={y}&taken_at=2027-02-{when}:00Z&cloud={cloud}"
  station.call_with_bytes("POST", path, image)
}

// Uploads a new tile, and returns its id.
fn add_tile(station: TestClient, x: Int, y: Int, when: Str, cloud: Str = "0") -> Text {
  reply = send_tile(station, x, y, when, cloud, "picture of {x},{y} at {when}")
  expect reply.status() == 201
  reply.text_at("id")
}

fn withdraw(client: TestClient, id: Str, reason: Str = "blurred") -> Reply {
  client.post("/tiles/{id}/withdrawal", json.object().put("reason", reason).finish())
}

fn withdraw_label(client: TestClient, id: Str, reason: Str = "wrong date") -> Reply {
  body = json.object().put("reason", reason).put("label_only", true).finish()
  client.post("/tiles/{id}/withdrawal", body)
}

// It overlaps the squares 0,0 and 1,0 and 2,0.
const strip = "[[0.5,0.2],[2.5,0.2],[2.5,0.8],[0.5,0.8]]"

fn order_body(outline: Str, from: Str, to: Str) -> Text {
  dates = `"from":"2027-02-` + from + `","to":"2027-02-` + to + `"`
  `{"outline":` + outline + "," + dates + `,"max_cloud":10}`
}

fn with_limit(body: Str, max_days: Str) -> Text {
  "{body.trim_suffix("}")},\"max_days\":{max_days}}"
}

fn order(client: TestClient, outline: Str = strip, from: Str = "02", to: Str = "20") -> Reply {
  client.post("/manifests", order_body(outline, from, to))
}

fn tile_ids(manifest: Reply) -> List<Text> {
  List.filled_by(manifest.int_at("tiles.size"), i => manifest.text_at("tiles.{i}.id"))
}

// Sends a tile of square 0,0 that was taken at 14:00 on this day.
fn send_image(station: TestClient, day: Int, cloud: Str, image: Str) -> Reply {
  send_tile(station, 0, 0, "{day.zero_pad(2)}T14:00", cloud, image)
}

fn created_id(reply: Reply) -> Text {
  expect reply.status() == 201
  reply.text_at("id")
}

// Orders square 0,0 for the whole month.
fn order_square(client: TestClient) -> Reply { order(client, row_of(1), "01", "28") }

fn flag_of(client: TestClient, id: Str) -> Text { client.get("/tiles/{id}").json_at("withdrawn") }

// A row of squares, which counts toward the quota along with its 4 corners.
fn row_of(squares: Int) -> Text { "[[0,0],[{squares},0],[{squares},1],[0,1]]" }

// Uploads a new picture of square x,0, and returns its id. `when` is in 2026, as in "11-03", and is
// at 14:00 unless it has a time.
fn add_2026_tile(station: TestClient, x: Int, when: Str, cloud: Str = "2") -> Text {
  taken_at = if when.contains("T") { "2026-{when}Z" } else { "2026-{when}T14:00:00Z" }
  path = "/tiles?x={x}&y=0&taken_at={taken_at}&cloud={cloud}"
  created_id(station.call_with_bytes("POST", path, path))
}

// The body of an order for the squares 0,0 to 3,0, up to the end of November 2026.
fn field_body(from: Str = "11-01") -> Text {
  "\{\"outline\":{row_of(4)},\"from\":\"2026-{from}\",\"to\":\"2026-11-30\",\"max_cloud\":10}"
}

fn order_field(client: TestClient) -> Reply { client.post("/manifests", field_body()) }

fn order_within(client: TestClient, max_days: Str, from: Str = "11-01") -> Reply {
  client.post("/manifests", with_limit(field_body(from), max_days))
}

fn dates_in_2026(from: Str, to: Str) -> Text {
  json.object().put("from", "2026-{from}").put("to", "2026-{to}").finish()
}

fn preview_field(client: TestClient, from: Str = "11-01") -> Reply {
  client.post("/previews", field_body(from))
}

// The reply to a preview of the field. Each choice is its days, its two dates and its tiles.
fn preview_of(choices: [(Int, Str, Str, Int)]) -> Text {
  written = choices.map(((days, from, to, tiles)) => {
    "\{\"days\":{days},\"window\":{dates_in_2026(from, to)},\"tile_count\":{tiles}}"
  })

  "\{\"squares\":4,\"choices\":[{written.join(",")}]}"
}

// Each unavailable square's x and reason, as in "1 too_cloudy, 3 no_tile".
fn reasons(manifest: Reply) -> Text {
  List
    .filled_by(manifest.int_at("unavailable.size"), i => {
      "{manifest.int_at("unavailable.{i}.x")} {manifest.text_at("unavailable.{i}.why")}"
    })
    .join(", ")
}

// Returns the ids, in this order.
fn add_scattered_tiles(station: TestClient) -> List<Text> {
  [(0, "03"), (0, "10"), (1, "03"), (1, "12"), (2, "12"), (3, "25")].map(
    ((x, day)) => add_2026_tile(station, x, "11-{day}")
  )
}

fn scattered_preview() -> Text {
  preview_of([(1, "11-12", "11-12", 2), (3, "11-10", "11-12", 3), (16, "11-10", "11-25", 4)])
}

const the_outline = "[[0,0],[3,0],[3,1],[0,1]]"

const the_order =
  `{"outline":[[0,0],[3,0],[3,1],[0,1]],"from":"2026-11-01","to":"2026-11-30","max_cloud":10}`

fn send_order(client: TestClient, body: Str = the_order) -> Reply {
  client.post("/manifests", body)
}

fn with_cloud(body: Str, max_cloud: Str) -> Text {
  body.replace(`"max_cloud":10`, `"max_cloud":` + max_cloud)
}

// Returns the ids of the tiles that `the_order` gets.
fn add_two_tiles(station: TestClient) -> List<Text> {
  [add_2026_tile(station, 0, "11-03"), add_2026_tile(station, 1, "11-05")]
}

fn expect_match(reply: Reply, first: Reply) {
  expect reply.status() == 200 and reply.body == first.body
}

fn manifest_count(client: TestClient) -> Int {
  client.get("/manifests?limit=200").int_at("manifests.size")
}

fn delete_manifest(client: TestClient, id: Str) {
  expect client.delete("/manifests/{id}").status() == 204
}

test "nobody else can tell that Ann has a manifest" with scenarios {
  set_time_limit(5m)
  two_worlds.run(with_server, worlds => {
    (station, quinn) = (member("station", "station"), member("quinn", "quality"))
    (ann, bo) = (member("ann", "customer"), member("bo", "customer"))
    used = add_tile(station, 0, 0, "03T14:00")
    _ = order(bo)
    outsiders = [bo, station, quinn, log_in("boss"), anonymous()]
    _ = worlds.secretly(owner: ann, outsiders: outsiders, () => order(ann))
    _ = order(bo)
    for outsider in outsiders {
      _ = outsider.post("/previews", order_body(strip, "02", "20"))
    }

    _ = withdraw(quinn, used)
    worlds.also_get(["/manifests?limit=1", "/tiles?x=0&y=0"])
  })
}

// The next two tests find each route by themselves, and copy the requests that are sent here.
fn set_up_customer(name: Str) -> Customer {
  (owner, spare) = (member(name, "customer"), log_in(name))
  station = member("{name}-station", "station")
  tile = send_tile(station, 0, 0, "03T14:00", "0", codec.hex(name)).text_at("id")
  _ = owner.get("/tiles/{tile}/image")
  _ = order(owner)
  _ = order_within(owner, "3")
  _ = preview_field(owner)
  quality = member("{name}-quality", "quality")
  _ = withdraw(quality, send_tile(station, 0, 0, "04T14:00", "0", codec.hex(name)).text_at("id"))
  _ = quality.get("/tiles?x=0&y=0")
  Customer {
    people: [owner],
    staff: [log_in("boss"), station, quality],
    staff_only: ["/members/*", "GET POST /tiles", "/tiles/:id/withdrawal"],
    leavers: [(spare, spare.new_request("POST", "/logout", ""))],
  }
}

test "each route keeps customers apart" with scenarios {
  set_time_limit(5m)
  access_test.run(with_server, set_up_customer, [:shared("/tiles/*"), :shared("/previews")])
}

test "no sequence of requests breaks a rule" (seed: request_search.Seed) with scenarios {
  request_search.run(with_server, seed, set_up_customer)
}

// The model is a plain list of tiles. It answers an order by trying every way of giving each square
// a tile or none, and ranking those that are within its limit. There are few times and places, so
// ties are common.
type Column = Int where -1 <= it <= 1
type Day = Int where 1 <= it <= 4
type Hour = Int where it == 0 or it == 23
type Cloud = Int where 9 <= it <= 11

// Nobody has sent a fresh image before. The other two come up often, and so make twins.
type Image = striped | blank | fresh

type Step =
  | upload(Column, Day, Hour, Cloud, Image)
  | withdraw(which: u8, label_only: Bool)
  | order(Column, Column, Day, Day, max_days: Day?)
  | order_all  // It's always the same order, so it often matches.
  | delete(which: u8)
  | lose_power

type Steps = List<Step> where it.size <= 30

data ModelTile {
  id: Text,
  number: Int,
  x: Int,
  day: Int,
  hour: Int,
  cloud: Int,
  image: Text,
  withdrawn: Text? = none,  // the reason
  bars_twins: Bool = false,
}

fn ModelTile.is_twin_of(self, other: ModelTile) -> Bool { @x == other.x and @image == other.image }

// Uploads a tile that has no id yet, and checks the answer.
fn upload_as_modeled(station: TestClient, edit tiles: List<ModelTile>, new: ModelTile) {
  when = "0{new.day}T{new.hour.zero_pad(2)}:00"
  sent = send_tile(station, new.x, 0, when, "{new.cloud}", new.image)
  twins = tiles.filter(it => it.is_twin_of(new))
  same = twins.first_where(it => (it.day, it.hour, it.cloud) == (new.day, new.hour, new.cloud))
  if same is some(known) {
    expect sent.status() == 200 and sent.text_at("id") == known.id
  } else if twins.any(it => it.bars_twins) {
    expect sent.status() == 409 and sent.text_at("error") == "withdrawn_picture"
  } else {
    expect sent.status() == 201
    tiles.push(ModelTile { ..new, id: sent.text_at("id") })
  }
}

fn withdraw_as_modeled(
  staff: TestClient,
  edit tiles: List<ModelTile>,
  at: Int,
  reason: Str,
  label_only: Bool,
) {
  named = copy tiles[at]
  reply = if label_only {
    withdraw_label(staff, named.id, reason)
  } else {
    withdraw(staff, named.id, reason)
  }

  expect reply.status() == 200 and reply.text_at("id") == named.id
  if not label_only { tiles[at].bars_twins = true }
  for edit tile in tiles {
    is_taken = tile.id == named.id or (tile.is_twin_of(named) and not label_only)
    if is_taken and tile.withdrawn is none { tile.withdrawn = reason }
  }

  expect reply.text_at("withdrawn.reason") == tiles[at].withdrawn
}

fn rank(way: [ModelTile]) -> (Int, Int, Int, Int, Int, Int, Int) {
  days = way.map(it => it.day).sorted()
  hours = way.map(it => it.day * 24 + it.hour).sorted()
  last = way.size - 1
  (
    -way.size,
    days[last] - days[0],
    -days[last],
    hours[last] - hours[0],
    -hours[last],
    -hours.sum(),
    -way.sum(it => it.number),
  )
}

// Takes each square's tiles from the order's dates.
fn modeled_choice(squares: [List<ModelTile>], max_days: Int?) -> List<ModelTile> {
  var ways: List<List<ModelTile>> = [[]]
  for tiles in squares {
    usable = tiles.filter(it => it.cloud <= 10 and it.withdrawn is none)
    ways = ways + ways.flat_map(way => usable.map(tile => way + [tile]))
  }

  ways.retain(way => not way.is_empty())
  if max_days is some(limit) {
    ways.retain(way => way.all(a => way.all(b => a.day - b.day < limit)))
  }

  ways.min_by(way => rank(way)) else []
}

// The model has only four days, so a longer limit is the same as none.
fn modeled_preview(squares: [List<ModelTile>]) -> Text {
  var choices = List<Text>()
  for limit in 1..=4 {
    days = modeled_choice(squares, limit).map(it => it.day).sorted()
    (first, last) = (days.first() else continue, days[days.size - 1])
    window = json.object().put("from", "2027-02-0{first}").put("to", "2027-02-0{last}")
    choice = json.object().put("days", last - first + 1).object("window", window)
    choices.push_unique(choice.put("tile_count", days.size).finish())
  }

  "[{choices.join(",")}]"
}

// Takes an unavailable square's tiles from the order's dates.
fn modeled_why(tiles: [ModelTile]) -> Str {
  standing = tiles.filter(it => it.withdrawn is none)
  if tiles.is_empty() { return "no_tile" }
  if standing.is_empty() { return "withdrawn" }
  if standing.all(it => it.cloud > 10) { "too_cloudy" } else { "outside_window" }
}

// Orders the squares from left,0 to right,0, and checks the answer.
fn order_as_modeled(
  client: TestClient,
  tiles: [ModelTile],
  left: Int,
  right: Int,
  from: Int,
  to: Int,
  max_days: Int?,
) -> Reply {
  squares = List.filled_by(right + 1 - left, i => {
    tiles.filter(it => it.x == left + i and from <= it.day <= to)
  })

  best = modeled_choice(squares, max_days)
  var unavailable = List<Text>()
  for x in left..=right {
    if best.any(it => it.x == x) { continue }
    unavailable.push("\{\"x\":{x},\"y\":0,\"why\":\"{modeled_why(squares[x - left])}\"}")
  }

  outline = "[[{left}.000000,0.250000],[{right + 1}.000000,0.500000],[{left}.000000,0.750000]]"
  (body, limit) = (order_body(outline, "0{from}", "0{to}"), json.encode(max_days))
  made = client.post("/manifests", with_limit(body, limit))
  expect made.json_at("max_days") == limit
  expect made.json_at("outline") == outline and made.json_at("max_cloud") == "10.00"
  expect made.text_at("from") == "2027-02-0{from}" and made.text_at("to") == "2027-02-0{to}"
  expect tile_ids(made) == best.map(it => it.id)
  expect made.json_at("unavailable") == "[{unavailable.join(",")}]"
  days = best.map(it => "\"2027-02-0{it.day}\"").sorted()
  expect client.post("/previews", body).json_at("choices") == modeled_preview(squares)
  expect made.json_at("window")
    == if days.is_empty() { "null" } else { "\{\"from\":{days[0]},\"to\":{days[days.size - 1]}}" }
  made
}

// An order gets a manifest that the customer still has, if that has the same terms and answer.
fn keep_as_modeled(edit manifests: List<Reply>, made: Reply) {
  fields = ["outline", "from", "to", "max_cloud", "max_days", "unavailable"]
  same = manifests.last_where(it => {
    tile_ids(it) == tile_ids(made) and fields.all(field => it.json_at(field) == made.json_at(field))
  })

  if same is some(known) {
    expect_match(made, known)
  } else {
    expect made.status() == 201
    manifests.push(made)
  }
}

test "the server agrees with a plain list of tiles" (steps: Steps) with scenarios {
  set_time_limit(5m)
  with_server(() => {
    (station, quinn) = (member("station", "station"), member("quinn", "quality"))
    ann = member("ann", "customer")
    var tiles = List<ModelTile>(), manifests = List<Reply>()
    for number, step in steps + [:order(-1, 1, 1, 4, none), :order(-1, 1, 1, 4, 2)] {
      match step {
        :upload(x, day, hour, cloud, kind) => {
          image = if kind is :fresh { "picture {number}" } else { "{kind.name}" }
          new = ModelTile { id: "", number, x, day, hour, cloud, image }
          upload_as_modeled(station, edit tiles, new)
        }
        :withdraw(which, label_only) => if not tiles.is_empty() {
          withdraw_as_modeled(quinn, edit tiles, which % tiles.size, "reason {number}", label_only)
        }
        :order(a, b, c, d, max_days) => {
          made = order_as_modeled(ann, tiles, min(a, b), max(a, b), min(c, d), max(c, d), max_days)
          keep_as_modeled(edit manifests, made)
        }
        :order_all =>
          keep_as_modeled(edit manifests, order_as_modeled(ann, tiles, -1, 1, 1, 4, none))
        :delete(which) => if not manifests.is_empty() {
          delete_manifest(ann, manifests.remove(which % manifests.size).text_at("id"))
        }
        :lose_power => {
          power_loss()
          start([])
        }
      }
    }

    for tile in tiles {
      (shown, download) = (ann.get("/tiles/{tile.id}"), ann.get("/tiles/{tile.id}/image"))
      if tile.withdrawn is some(reason) {
        expect download.status() == 410 and shown.text_at("withdrawn.reason") == reason
      } else {
        expect download.body == tile.image and shown.json_at("withdrawn") == "null"
      }
    }

    // Only the flags have changed since each manifest was made.
    listed = ann.get("/manifests")
    expect listed.int_at("manifests.size") == manifests.size
    for at, made in manifests.reversed() {
      shown = ann.get("/manifests/{made.text_at("id")}")
      expect tile_ids(shown) == tile_ids(made)
      for field in [
        "created_at", "outline", "from", "to", "max_cloud", "max_days", "window", "unavailable",
      ] {
        expect shown.json_at(field) == made.json_at(field)
      }

      flags = tile_ids(made).map(id => tiles.any(it => it.id == id and it.withdrawn is not none))
      for i, flag in flags {
        expect (shown.json_at("tiles.{i}.withdrawn") != "null") == flag
      }

      expect shown.int_at("withdrawn_count") == flags.count(it => it)
      expect listed.int_at("manifests.{at}.withdrawn_count") == flags.count(it => it)
    }
  })
}
