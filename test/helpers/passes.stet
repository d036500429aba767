// Fills the built server's archive with passes over the largest field, and orders that field.
import exec
import json { Json }
import tasks
import time { Date }
import web
import ./api { check, Manifest, member, Preview, signed_in, start, Tile }

pub const pass_size = 10_000

pub data Summary is Json { id: Text, withdrawn_count: Int }
data Page is Json { manifests: List<Summary> }

pub data People { station: web.Client, quality: web.Client, ann: web.Client, bob: web.Client }

pub fn start_with_memory(limit: Setting) -> exec.Child {
  start([exec.EnvVar { name: "STET_MEMORY", value: limit }])
}

pub fn stop(take server: exec.Child) {
  check(exec.stop(server, :term, 60s) is :exited(0), "the server didn't stop cleanly")
}

pub fn sign_up_people() -> People {
  boss = signed_in("/login", "boss")
  People {
    station: member(boss, "station"),
    quality: member(boss, "quality"),
    ann: member(boss, "customer", name: "ann"),
    bob: member(boss, "customer", name: "bob"),
  }
}

// Returns the reply, whatever its status.
pub fn call(
  client: web.Client,
  method: Str,
  path: Url,
  body: Str = "",
  key: Str? = none,
) -> web.Response {
  headers: List<(Str, Str)> = if key is some(sent) { [("idempotency-key", sent)] } else { [] }
  request = web.Request {
    method,
    headers,
    body: if body.is_empty() { :empty } else { :bytes("application/json", body) },
    max_body: 64 << 20,
  }

  :response(reply) = client.send(path, request) else panic("a call got no reply")
  reply
}

pub fn expecting(status: Int, take reply: web.Response) -> web.Response {
  if reply.status != status {
    Log.line("expected {status}, and got {reply.status}: {reply.text().first_bytes(200)}")
    panic("a call got the wrong status")
  }

  reply
}

// Pass 0 is on 2026-01-01, and there's one a day.
pub fn date_of(pass: Int) -> Date { Date.from_day_number(20_454 + pass) }

// Uploads to one of the field's squares. Its bytes are made from `number`.
pub fn send_tile(
  station: web.Client,
  number: Int,
  square: Int,
  date: Date,
  key: Str? = none,
) -> web.Response {
  path: Url = "/tiles?x={square % 100}&y={square / 100}&taken_at={date}T14:00:00Z&cloud=2"
  call(station, "POST", path, "picture {number}", key)
}

// Returns none if there was no room for it.
pub fn new_tile(take reply: web.Response) -> Text? {
  if reply.status == 507 { none } else { expecting(201, reply).parse_json<Tile>().id }
}

// Returns the ids of the tiles that fit.
pub fn upload_pass(station: web.Client, pass: Int) -> List<Text> {
  ids = tasks.map_index(pass_size, 32, square => {
    new_tile(send_tile(station, pass * pass_size + square, square, date_of(pass)))
  })

  ids.filter_map(id => id)
}

// An order for the whole field.
pub fn terms(
  from: Str = "2026-01-01",
  to: Str = "2026-12-31",
  max_cloud: Int = 10,
  max_days: Int? = none,
) -> Text {
  corners: List<(Int, Int)> = [(0, 0), (100, 0), (100, 100), (0, 100)]
  var body = json.object().put("outline", corners).put("from", from).put("to", to)
  if max_days is some(limit) { body = body.put("max_days", limit) }
  body.put("max_cloud", max_cloud).finish()
}

pub fn send_order(customer: web.Client, body: Str) -> web.Response {
  call(customer, "POST", "/manifests", body)
}

pub fn ordered(status: Int, customer: web.Client, body: Str) -> Manifest {
  expecting(status, send_order(customer, body)).parse_json<Manifest>()
}

pub fn shown(customer: web.Client, id: Str) -> Manifest {
  expecting(200, call(customer, "GET", "/manifests/{id}")).parse_json<Manifest>()
}

pub fn listed(customer: web.Client, limit: Int = 50) -> List<Summary> {
  expecting(200, call(customer, "GET", "/manifests?limit={limit}")).parse_json<Page>().manifests
}

pub fn previewed(customer: web.Client, body: Str) -> Preview {
  expecting(200, call(customer, "POST", "/previews", body)).parse_json<Preview>()
}

// The only choice has to be all of this pass.
pub fn check_preview(customer: web.Client, pass: Int) {
  [choice] = previewed(customer, terms()).choices else panic("there isn't just one choice")
  check(choice.days == 1 and choice.tile_count == pass_size, "the choice isn't one whole pass")
  check(choice.window.from == date_of(pass), "the choice isn't the newest whole pass")
}

// The reason is the tile's id, with enough of `filler` to make it `size` bytes.
pub fn withdrawal(id: Str, size: Int, filler: Str = ".", label_only: Bool = false) -> Text {
  reason = "{id}{filler.repeat(size - id.size)}"
  json.object().put("reason", reason).put("label_only", label_only).finish()
}
