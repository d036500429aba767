// Starts the built server and calls it, for the scripts here and in slow/.
import exec
import io
import json { Json }
import settings
import time { Date }
import web

data Login is Json { name: Text, password: Text }
data Joined is Json { token: Text }
pub data Withdrawn is Json { reason: Text }
pub data Tile is Json { id: Text, x: Int, y: Int, sha256: Text, withdrawn: Withdrawn? }
pub data Square is Json { x: Int, y: Int }

pub data Manifest is Json {
  id: Text,
  tiles: List<Tile>,
  unavailable: List<Square>,
  withdrawn_count: Int,
}

pub data Dates is Json { from: Date, to: Date }
pub data Choice is Json { days: Int, window: Dates, tile_count: Int }
pub data Preview is Json { squares: Int, choices: List<Choice> }

const password = "a long password"

// Writes an embedded data folder where the server will look for it.
pub fn restore(files: [(Str, [u8])]) {
  folder: Path = "data"
  io.make_folders("{folder}/blobs")
  for (name, contents) in files {
    io.save(folder.inside(name) else panic("that's a file's name"), contents)
  }
}

// Starts the server, and waits until it says that it's ready.
pub fn start(more_settings: List<exec.EnvVar> = []) -> exec.Child {
  program = settings.program("PROGRAM") else panic("PROGRAM isn't set")
  options = exec.Start {
    output: :pipe,
    overrides: exec.any_environment(),
    settings: [
      exec.EnvVar { name: "ADMIN_NAME", value: "boss" },
      exec.EnvVar { name: "ADMIN_PASSWORD", value: "a long password" },
    ] + more_settings,
  }

  :started(server) = exec.start(program, options) else panic("the server didn't start")
  if Exec.stream(server, :output)?.next() is none { panic("the server didn't start") }
  server
}

// `path` is /join or /login.
pub fn signed_in(path: Url, name: Str) -> web.Client {
  url = settings.url("URL") else panic("URL isn't set")
  var api = web.Client { site: web.site(url), timeout: 120s }
  token = api.post_json<Joined>(path, json.encode(Login { name, password })).token
  api.auth = web.bearer_from_secret(copy token, url)
  api
}

// Unless they're given a name, it's the same as their role.
pub fn member(boss: web.Client, role: Str, name: Str? = none) -> web.Client {
  api = signed_in("/join", name else role)
  body = json.object().put("role", role).finish()
  _ = boss.request("/members/{name else role}/role", web.Request {
    method: "PUT",
    body: :json(body),
  })

  api
}

pub fn upload(station: web.Client, x: Int, y: Int, image: [u8]) -> Tile {
  taken_at = time.parse("2026-02-{10 + (x + y) % 3}T14:00:00Z") else panic("that's a time")
  upload_at(station, x, y, taken_at, image)
}

pub fn upload_at(station: web.Client, x: Int, y: Int, taken_at: Moment, image: [u8]) -> Tile {
  path: Url = "/tiles?x={x}&y={y}&taken_at={time.format(taken_at)}&cloud=0"
  station.post(path, :bytes("application/octet-stream", image)).parse_json<Tile>()
}

pub fn order_body(outline: [(F64, F64)], max_cloud: Int = 0, max_days: Int? = none) -> Text {
  var terms =
    json.object().put("from", "2026-01-01").put("to", "2026-12-31").put("max_cloud", max_cloud)
  if max_days is some(limit) { terms = terms.put("max_days", limit) }
  terms.put("outline", copy outline).finish()
}

pub fn order(customer: web.Client, outline: [(F64, F64)], max_cloud: Int = 0) -> Manifest {
  customer.post_json<Manifest>("/manifests", order_body(outline, max_cloud))
}

pub fn order_within(customer: web.Client, outline: [(F64, F64)], max_days: Int) -> Manifest {
  customer.post_json<Manifest>("/manifests", order_body(outline, max_days: max_days))
}

pub fn preview(customer: web.Client, outline: [(F64, F64)]) -> Preview {
  customer.post_json<Preview>("/previews", order_body(outline))
}

pub fn check(holds: Bool, what: Literal) {
  if not holds { panic(what) }
}
