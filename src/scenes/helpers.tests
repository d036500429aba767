// What the scenes in this folder share. A scene runs the real server on a simulated network, disk
// and clock, which starts on 2027-03-01. There's one helper for each kind of request.
import json
import server/scenarios { Reply, TestClient, anonymous, as_user }
import /src/main

// Runs a scene on a new server, whose admin is boss.
pub fn with_server(scene: fn()) {
  scenarios.run(main.main, settings: ["ADMIN_NAME=boss", "ADMIN_PASSWORD=boss password"], scene)
}

pub fn sign_up(name: Str) -> TestClient {
  as_user(name).with_login(anonymous().post("/join", "name={name}&password={name}+password", :form))
}

pub fn log_in(name: Str) -> TestClient {
  as_user(name)
    .with_login(anonymous().post("/login", "name={name}&password={name}+password", :form))
}

// None takes the role away.
pub fn give_role(giver: TestClient, name: Str, role: Text?) -> Reply {
  giver.put("/members/{name.percent_encode()}/role", "\{\"role\":{json.encode(role)}}")
}

// Signs up someone new, whom boss gives this role.
pub fn member(name: Str, role: Str) -> TestClient {
  client = sign_up(name)
  expect give_role(log_in("boss"), name, role).status() == 204
  client
}

pub fn with_key(client: TestClient, key: Str) -> TestClient {
  client.with_header("idempotency-key", key)
}

// `taken` is a whole time, or else a date, which means 14:00 UTC. Unless it's given an image, each
// label has a picture of its own.
pub fn upload(
  station: TestClient,
  x: Int,
  y: Int,
  taken: Str,
  cloud: Str = "2",
  image: [u8]? = none,
) -> Reply {
  taken_at = if taken.contains("T") { "{taken}" } else { "{taken}T14:00:00Z" }
  label = "x={x}&y={y}&taken_at={taken_at}&cloud={cloud}"
  station.call_with_bytes("POST", "/tiles?{label}", image else label.bytes)
}

// An ordinary withdrawal leaves `label_only` out.
pub fn withdraw(
  client: TestClient,
  id: Str,
  reason: Str = "blurred",
  label_only: Bool = false,
) -> Reply {
  var body = json.object().put("reason", reason)
  if label_only { body = body.put("label_only", true) }
  client.post("/tiles/{id}/withdrawal", body.finish())
}

// The body of an order or a preview. Its numbers are text, so that a test can spell them.
pub data Order {
  outline: Text,
  from: Text = "2026-11-01",
  to: Text = "2026-11-30",
  max_cloud: Text = "10",
  max_days: Text? = none,
}

// An order for this many squares, from 0,0 eastward. Its outline has 4 corners.
pub fn row_of(squares: Int, max_days: Text? = none) -> Order {
  Order { outline: "[[0,0],[{squares},0],[{squares},1],[0,1]]", max_days }
}

// It overlaps the same squares as `row_of(3)`, but covers only a part of each.
pub const strip = Order { outline: "[[0.5,0.2],[2.5,0.2],[2.5,0.8],[0.5,0.8]]" }

fn Order.body(self) -> Text {
  dates = "\"from\":\"{@from}\",\"to\":\"{@to}\""
  limit = if @max_days is some(days) { ",\"max_days\":{days}" } else { "" }
  "\{\"outline\":{@outline},{dates},\"max_cloud\":{@max_cloud}{limit}}"
}

pub fn order(client: TestClient, sent: Order) -> Reply { client.post("/manifests", sent.body()) }

pub fn preview(client: TestClient, sent: Order) -> Reply { client.post("/previews", sent.body()) }

// The id of the tile or the manifest that a request made.
pub fn created_id(reply: Reply) -> Text {
  expect reply.status() == 201
  reply.text_at("id")
}

pub fn tile_ids(manifest: Reply) -> List<Text> {
  List.filled_by(manifest.int_at("tiles.size"), i => manifest.text_at("tiles.{i}.id"))
}

// A tile's `withdrawn`, as JSON.
pub fn flag_of(client: TestClient, id: Str) -> Text {
  client.get("/tiles/{id}").json_at("withdrawn")
}

// Each unavailable square's x and reason, as in "1 too_cloudy, 3 no_tile".
pub fn reasons(manifest: Reply) -> Text {
  List
    .filled_by(manifest.int_at("unavailable.size"), i => {
      "{manifest.int_at("unavailable.{i}.x")} {manifest.text_at("unavailable.{i}.why")}"
    })
    .join(", ")
}

// A `window`, as JSON.
pub fn dates(from: Str, to: Str) -> Text { json.object().put("from", from).put("to", to).finish() }

// The reply to a preview of `row_of(4)`. Each choice is its days, its two dates and its tiles.
pub fn preview_of(choices: [(Int, Str, Str, Int)]) -> Text {
  written = choices.map(((days, from, to, tiles)) => {
    "\{\"days\":{days},\"window\":{dates(from, to)},\"tile_count\":{tiles}}"
  })

  "\{\"squares\":4,\"choices\":[{written.join(",")}]}"
}

// Tiles for `row_of(4)` that no narrow window covers. Returns their ids, in this order.
pub fn add_scattered_tiles(station: TestClient) -> List<Text> {
  [(0, "03"), (0, "10"), (1, "03"), (1, "12"), (2, "12"), (3, "25")].map(
    ((x, day)) => created_id(upload(station, x, 0, "2026-11-{day}"))
  )
}

// The preview of those tiles.
pub fn scattered_preview() -> Text {
  preview_of([
    (1, "2026-11-12", "2026-11-12", 2),
    (3, "2026-11-10", "2026-11-12", 3),
    (16, "2026-11-10", "2026-11-25", 4),
  ])
}

// Tiles for two of the squares of `row_of(3)`. Returns their ids.
pub fn add_two_tiles(station: TestClient) -> List<Text> {
  [created_id(upload(station, 0, 0, "2026-11-03")), created_id(upload(station, 1, 0, "2026-11-05"))]
}

// The order got 200, and the manifest that an earlier reply showed.
pub fn expect_match(reply: Reply, earlier: Reply) {
  expect reply.status() == 200 and reply.body == earlier.body
}

pub fn manifest_count(client: TestClient) -> Int {
  client.get("/manifests?limit=200").int_at("manifests.size")
}

pub fn delete_manifest(client: TestClient, id: Str) {
  expect client.delete("/manifests/{id}").status() == 204
}
