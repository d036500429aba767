// Runs the built server on real sockets and files, with the largest image, field and outline.
import codec
import exec
import json { Json }
import settings
import sha256
import streams
import tasks
import web

data Login is Json { name: Text, password: Text }
data Joined is Json { token: Text }
data Withdrawn is Json { reason: Text }
data Tile is Json { id: Text, x: Int, y: Int, sha256: Text, withdrawn: Withdrawn? }
data TilePage is Json { tiles: List<Tile> }
data Square is Json { x: Int, y: Int }
data Manifest is Json { id: Text, tiles: List<Tile>, unavailable: List<Square> }

const password = "a long password"
const largest_image = 256 << 20

// Starts the server, and waits until it says that it's ready.
fn start() -> exec.Child {
  program = settings.program("PROGRAM") else panic("PROGRAM isn't set")
  options = exec.Start {
    output: :pipe,
    overrides: exec.any_environment(),
    settings: [
      exec.EnvVar { name: "ADMIN_NAME", value: "boss" },
      exec.EnvVar { name: "ADMIN_PASSWORD", value: "a long password" },
    ],
  }

  :started(server) = exec.start(program, options) else panic("the server didn't start")
  if Exec.stream(server, :output)?.next() is none { panic("the server didn't start") }
  server
}

// `path` is /join or /login.
fn signed_in(path: Url, name: Str) -> web.Client {
  url = settings.url("URL") else panic("URL isn't set")
  var api = web.Client { site: web.site(url), timeout: 120s }
  token = api.post_json<Joined>(path, json.encode(Login { name, password })).token
  api.auth = web.bearer_from_secret(copy token, url)
  api
}

// The member's name is also their role.
fn member(boss: web.Client, role: Str) -> web.Client {
  api = signed_in("/join", role)
  body = json.object().put("role", role).finish()
  _ = boss.request("/members/{role}/role", web.Request { method: "PUT", body: :json(body) })
  api
}

fn upload(station: web.Client, x: Int, y: Int, image: [u8]) -> Tile {
  day = 10 + (x + y) % 3
  path: Url = "/tiles?x={x}&y={y}&taken_at=2026-02-{day}T14:00:00Z&cloud=0"
  station.post(path, :bytes("application/octet-stream", image)).parse_json<Tile>()
}

fn order(customer: web.Client, outline: [(F64, F64)]) -> Manifest {
  terms = json.object().put("from", "2026-01-01").put("to", "2026-12-31").put("max_cloud", 0)
  customer.post_json<Manifest>("/manifests", terms.put("outline", copy outline).finish())
}

fn check(holds: Bool, what: Literal) {
  if not holds { panic(what) }
}

fn try_largest_image(station: web.Client, customer: web.Client) {
  image = List.filled_by(largest_image, i => u8(i % 251))
  tile = upload(station, 500, 500, image)
  check(tile.sha256 == codec.hex(sha256.sha256(image)), "the image's hash is wrong")
  sent = customer.request("/tiles/{tile.id}/image", web.Request { max_body: largest_image })
  check(sent.body == image, "the image came back changed")
}

// Its size may be stated ahead, or only show as its chunks arrive.
fn try_oversized_image(station: web.Client) {
  image = List.filled(largest_image + 1, u8(7))
  path: Url = "/tiles?x=501&y=500&taken_at=2026-02-10T14:00:00Z&cloud=0"
  sizes: List<Int?> = [image.size, none]
  for size in sizes {
    call = web.Request { method: "POST" }
    sent = station.upload(path, call, size, (edit at) => streams.next_from(image, edit at))
    check(sent is :response(reply) and reply.status == 413, "an oversized image wasn't refused")
  }

  check(station.get_json<TilePage>("/tiles?x=501&y=500").tiles.is_empty(), "a part was kept")
}

// A comb with 1,000 corners, nearly all of whose edges run through each of 10,000 rows.
fn try_hardest_outline(customer: web.Client) {
  var comb = List.filled_by(999, i => (F64(900_000 + i) / 1000.0, F64(1 + i % 2 * 9999)))
  comb.push((900.5, 0.0))
  check(order(customer, comb).unavailable.size == 10_000, "the comb's squares are wrong")
}

fn main() {
  var server = start()
  boss = signed_in("/login", "boss")
  (station, quality) = (member(boss, "station"), member(boss, "quality"))
  customer = member(boss, "customer")
  try_largest_image(station, customer)
  try_oversized_image(station)
  try_hardest_outline(customer)

  ids = tasks.map_index(10_000, 32, i => upload(station, i % 100, i / 100, "picture {i}").id)
  made = order(customer, [(0.0, 0.0), (100.0, 0.0), (100.0, 100.0), (0.0, 100.0)])
  check(made.tiles.map(it => it.id) == ids and made.unavailable.is_empty(), "a tile is wrong")
  _ = quality.post_json<Tile>("/tiles/{ids[4321]}/withdrawal", `{"reason":"striped"}`)

  // It's all really on the disk.
  _ = exec.stop(server, :kill, 0s)
  server = start()
  kept = customer.get_json<Manifest>("/manifests/{made.id}")
  check(kept.tiles.map(it => it.id) == ids, "the manifest changed")
  flagged = kept.tiles.filter(it => it.withdrawn is not none).map(it => it.id)
  check(flagged == [ids[4321]], "the flags are wrong")
  check(customer.get("/tiles/{ids[77]}/image").text() == "picture 77", "an image is lost")
  check(exec.stop(server, :term, 10s) is :exited(0), "the server didn't stop cleanly")
}
