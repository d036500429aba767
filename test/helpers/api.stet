// Starts the built server and calls it, for the scripts in test/ and slow/. A call that changes
// something returns its reply, since a script may expect a refusal. `expecting` reads one.
import exec
import io
import json { Json }
import settings
import time { Date }
import web

pub fn check(holds: Bool, what: Literal) {
  if not holds { panic(what) }
}

// Writes an embedded data folder where the server will look for it.
pub fn restore(files: [(Str, [u8])]) {
  folder: Path = "data"
  io.make_folders("{folder}/blobs")
  for (name, contents) in files {
    io.save(folder.inside(name) else panic("that's a file's name"), contents)
  }
}

// Starts the server, and waits until it says that it's ready. `memory` is its STET_MEMORY.
pub fn start(memory: Setting? = none) -> exec.Child {
  program = settings.program("PROGRAM") else panic("PROGRAM isn't set")
  var variables: List<exec.EnvVar> = [
    exec.EnvVar { name: "ADMIN_NAME", value: "boss" },
    exec.EnvVar { name: "ADMIN_PASSWORD", value: "a long password" },
  ]

  if memory is some(limit) {
    variables.push(exec.EnvVar { name: "STET_MEMORY", value: limit })
  }

  options = exec.Start { output: :pipe, overrides: exec.any_environment(), settings: variables }
  :started(server) = exec.start(program, options) else panic("the server didn't start")
  if Exec.stream(server, :output)?.next() is none { panic("the server didn't start") }
  server
}

pub fn stop(take server: exec.Child, time_limit: Duration = 60s) {
  check(exec.stop(server, :term, time_limit) is :exited(0), "the server didn't stop cleanly")
}

pub const largest_image = 256 << 20

// Returns the reply, whatever its status. `key` is an idempotency key.
pub fn call(
  client: web.Client,
  method: Str,
  path: Url,
  body: web.Body = :empty,
  key: Str? = none,
) -> web.Response {
  headers: List<(Str, Str)> = if key is some(sent) { [("idempotency-key", sent)] } else { [] }
  request = web.Request { method, headers, body, max_body: largest_image }
  :response(reply) = client.send(path, request) else panic("a call got no reply")
  reply
}

pub fn check_status(status: Int, reply: web.Response) {
  if reply.status != status {
    Log.line("expected {status}, and got {reply.status}: {reply.text().first_bytes(200)}")
    panic("a call got the wrong status")
  }
}

// Checks the reply's status, and reads its JSON.
pub fn expecting<T: Json + Owned>(status: Int, reply: web.Response) -> T {
  check_status(status, reply)
  reply.parse_json<T>()
}

data Login is Json { name: Text, password: Text = "a long password" }
data Session is Json { token: Text }

fn signed_in(path: Url, name: Str) -> web.Client {
  url = settings.url("URL") else panic("URL isn't set")
  var client = web.Client { site: web.site(url), timeout: 120s }
  token = client.post_json<Session>(path, json.encode(Login { name })).token
  client.auth = web.bearer_from_secret(copy token, url)
  client
}

pub fn log_in(name: Str) -> web.Client { signed_in("/login", name) }

// None takes the role away.
pub fn give_role(boss: web.Client, name: Str, role: Text?) -> web.Response {
  body = "\{\"role\":{json.encode(role)}}"
  call(boss, "PUT", "/members/{name}/role", :bytes("application/json", body))
}

// Signs up someone new, whom boss gives this role.
pub fn member(boss: web.Client, name: Str, role: Str) -> web.Client {
  client = signed_in("/join", name)
  check_status(204, give_role(boss, name, role))
  client
}

// Ann and Bob are customers. Each field is also its member's name.
pub data People {
  boss: web.Client,
  station: web.Client,
  quality: web.Client,
  ann: web.Client,
  bob: web.Client,
}

pub fn sign_up_people() -> People {
  boss = log_in("boss")
  People {
    station: member(boss, "station", "station"),
    quality: member(boss, "quality", "quality"),
    ann: member(boss, "ann", "customer"),
    bob: member(boss, "bob", "customer"),
    boss,
  }
}

pub data Withdrawn is Json { reason: Text }
pub data Tile is Json { id: Text, x: Int, y: Int, sha256: Text, withdrawn: Withdrawn? }
data TilePage is Json { tiles: List<Tile>, next: Text? }

pub fn upload(
  station: web.Client,
  x: Int,
  y: Int,
  taken_at: Moment,
  image: [u8],
  cloud: Int = 0,
  key: Str? = none,
) -> web.Response {
  path: Url = "/tiles?x={x}&y={y}&taken_at={time.format(taken_at)}&cloud={cloud}"
  call(station, "POST", path, :bytes("application/octet-stream", image), key)
}

// A time on 10, 11 or 12 February 2026, which spreads a field's squares evenly over those dates.
pub fn staggered_time(x: Int, y: Int) -> Moment {
  time.parse("2026-02-{10 + (x + y) % 3}T14:00:00Z") else panic("that's a time")
}

pub fn withdraw(
  quality: web.Client,
  id: Str,
  reason: Str,
  label_only: Bool = false,
  key: Str? = none,
) -> web.Response {
  body = json.object().put("reason", reason).put("label_only", label_only).finish()
  call(quality, "POST", "/tiles/{id}/withdrawal", :json(body), key)
}

pub fn show_tile(client: web.Client, id: Str) -> Tile {
  expecting<Tile>(200, call(client, "GET", "/tiles/{id}"))
}

pub fn download(client: web.Client, id: Str) -> web.Response {
  call(client, "GET", "/tiles/{id}/image")
}

// Returns the tiles of every page.
pub fn list_tiles(client: web.Client, x: Int, y: Int) -> List<Tile> {
  var tiles = List<Tile>(), cursor = ""
  loop {
    reply = call(client, "GET", "/tiles?x={x}&y={y}&limit=200&cursor={cursor}")
    page = expecting<TilePage>(200, reply)
    tiles.extend(page.tiles)
    cursor = page.next else return tiles
  }
}

// The body of an order or a preview.
pub data Order {
  outline: [(F64, F64)],
  from: Str = "2026-01-01",
  to: Str = "2026-12-31",
  max_cloud: Int = 0,
  max_days: Int? = none,
}

fn Order.body(self) -> Text {
  var body = json.object().put("from", @from).put("to", @to).put("max_cloud", @max_cloud)
  if @max_days is some(limit) { body = body.put("max_days", limit) }
  body.put("outline", copy @outline).finish()
}

// An outline of whole squares, from 0,0.
pub fn rectangle(width: F64, height: F64) -> List<(F64, F64)> {
  [(0.0, 0.0), (width, 0.0), (width, height), (0.0, height)]
}

pub const largest_field = rectangle(100.0, 100.0)

pub data Square is Json { x: Int, y: Int }

pub data Manifest is Json {
  id: Text,
  tiles: List<Tile>,
  unavailable: List<Square>,
  withdrawn_count: Int,
}

pub data Summary is Json { id: Text, withdrawn_count: Int }
data ManifestPage is Json { manifests: List<Summary> }

pub fn order(customer: web.Client, sent: Order, key: Str? = none) -> web.Response {
  call(customer, "POST", "/manifests", :json(sent.body()), key)
}

pub fn show_manifest(customer: web.Client, id: Str) -> Manifest {
  expecting<Manifest>(200, call(customer, "GET", "/manifests/{id}"))
}

// Returns the first page.
pub fn list_manifests(customer: web.Client, limit: Int = 50) -> List<Summary> {
  expecting<ManifestPage>(200, call(customer, "GET", "/manifests?limit={limit}")).manifests
}

pub fn delete_manifest(customer: web.Client, id: Str) -> web.Response {
  call(customer, "DELETE", "/manifests/{id}")
}

pub data Dates is Json { from: Date, to: Date }
pub data Choice is Json { days: Int, window: Dates, tile_count: Int }
pub data Preview is Json { squares: Int, choices: List<Choice> }

pub fn preview(customer: web.Client, sent: Order) -> Preview {
  expecting<Preview>(200, call(customer, "POST", "/previews", :json(sent.body())))
}
