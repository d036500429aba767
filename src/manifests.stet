// The routes for a customer's manifests, and for a preview of one.
import error
import json { Json }
import time { Date }
import server/http { Request, Response, SignedIn }
import server/private_rows { Private }
import server/saved_state { Tx }
import server/verbs { Verbs }
import ./access { Viewer }
import ./assembly
import ./coverage { MaxDays }
import ./labels { CloudCover }
import ./outline { Corner }
import ./picker { Terms }
import ./previews { Preview }
import ./room { Memory }
import ./state { database, Dates, Manifest, Saved, State, Unavailable }
import ./tiles { PageSize, TileView }

// This leaves room for the longest outline, even if it's written with indentation.
const max_order_bytes = 256 << 10

pub fn add_routes(edit router: http.Router<Text>) {
  // An order may run long as it is. A higher `cpu` would let its change hold up other writes.
  router.with(http.Options { max_body: max_order_bytes }, group => {
    group.write("POST /manifests", create)
  })

  // The library lets a read pass its limit only while memory is plentiful, so these get all of a
  // request's time. Their long work is in `database.read`, which takes turns with other requests.
  router.with(http.Options { cpu: 30s }, reads => {
    reads.read("GET /manifests", list)
    reads.stream("GET /manifests/:id", send)
    reads.with(http.Options { max_body: max_order_bytes }, group => {
      group.read("POST /previews", preview)
    })
  })

  router.write("DELETE /manifests/:id", delete)
}

data ManifestView {
  id: Text,
  created_at: Moment,
  outline: List<Corner>,
  from: Date,
  to: Date,
  max_cloud: CloudCover,
  max_days: MaxDays?,
  window: Dates?,
  tiles: List<TileView>,
  unavailable: List<Unavailable>,
  withdrawn_count: Int,
}

ManifestView is Json { writes_null = true }

// The flags aren't saved with a manifest. They're looked up each time, so none can be missed.
fn view(state: State, id: Str, saved: Saved) -> ManifestView {
  // It shows the manifest's own tiles, and flags just those that are withdrawn.
  claim result.tiles.size == saved.manifest.tiles.size
  claim every i, tile in result.tiles {
    tile.id == saved.manifest.tiles[i]
      and (tile.withdrawn is not none) == (state.withdrawal_of(tile.id) is not none)
  }

  claim every i, tile in result.tiles { tiles.shows(tile, state, saved.manifest.tiles[i]) }
  claim result.withdrawn_count
    == saved.manifest.tiles.count(it => state.withdrawal_of(it) is not none)

  // The rest is just as it was saved.
  claim result.id == id and result.created_at == saved.created_at
  claim result.outline == saved.manifest.outline
  claim Terms { from: result.from, to: result.to, max_cloud: result.max_cloud }
    == saved.manifest.terms
  claim result.max_days == saved.manifest.max_days
  claim result.window == saved.manifest.window and result.unavailable == saved.manifest.unavailable

  Manifest { terms, max_days, window, unavailable, .. } = saved.manifest
  ManifestView {
    id,
    created_at: saved.created_at,
    outline: saved.manifest.outline,
    from: terms.from,
    to: terms.to,
    max_cloud: terms.max_cloud,
    max_days,
    window,
    tiles: saved.manifest.tiles.map(
      tile => tiles.view(state, tile) else panic("tiles are never removed")
    ),
    unavailable,
    withdrawn_count: state.withdrawn_count(saved.manifest),
  }
}

// A manifest's JSON is sent a tile at a time, since with long reasons it may not fit in memory.
fn send(caller: SignedIn<Text>, edit out: http.Stream, request: Request, id: Str) {
  claim before in_pieces(whole) { show(caller, _, id) returned whole }

  pieces = in_pieces(show(caller, request, id))
  out.send_with(http.json(200, ""), to => {
    var length = 0
    pieces.write(piece => length += piece.size)
    to.set_length(length)
    pieces.write(piece => to.add(piece))
  })
}

// A manifest's tiles, and the JSON that comes before and after them.
data Pieces { head: Text, tiles: List<TileView>, tail: Text }

fn in_pieces(take shown: ManifestView) -> Pieces {
  listed = replace(edit shown.tiles, [])
  frame = json.encode(shown)
  (before, after) = frame.cut_text(`"tiles":[`)
  Pieces { head: before + `"tiles":[`, tiles: listed, tail: after else panic("it has that field") }
}

fn Pieces.write<E>(self, add: fn(Str) fails E) fails E {
  add(@head)
  for i, tile in @tiles {
    if i > 0 { add(",") }
    add(json.encode(tile))
  }

  add(@tail)
}

fn show(caller: SignedIn<Text>, request: Request, id: Str) -> ManifestView {
  claim if succeeds { view_own(_, caller, id) returned result }

  database.read(request, state => view_own(state, caller, id))
}

fn view_own(state: State, caller: SignedIn<Text>, id: Str) -> ManifestView {
  // It shows the row that's saved under this caller and id.
  claim before view(_, shown_id, saved) {
    shown_id == id and state.manifests.row((caller.id, id)) == Private(caller.id, saved)
  }

  claim if succeeds { view returned result }

  // A customer is never refused their own manifest, and a former customer always is.
  claim succeeds
    == (state.roles.row(caller.id) == :customer
      and state.manifests.row((caller.id, id))?.owner == caller.id)

  viewer = access.viewer_for(state, caller, :order)
  view(state, id, access.manifest(state, viewer, id))
}

type Outcome = shown(ManifestView) | refused(error.Error)

fn outcome_of_showing(state: State, caller: SignedIn<Text>, id: Str) -> Outcome {
  :shown(view_own(state, caller, id) catch refusal { return :refused(refusal) })
}

// Adding, changing or removing someone else's manifest makes no difference to what a caller is
// shown for any id, or to how they're refused. Nothing calls this: it's here to be proved.
pub fn others_manifests_are_hidden(
  edit state: State,
  caller: SignedIn<Text>,
  id: Str,
  others_key: (Text, Text),
  others_row: Private<Saved>?,
) -> ProofOnly<Bool> fails nothing {
  claim result

  if others_key.0 == caller.id { return proof_only(true) }
  before = outcome_of_showing(state, caller, id)
  match others_row {
    some(row) => state.manifests.put(others_key, row)
    none => state.manifests.remove(others_key)
  }

  after = outcome_of_showing(state, caller, id)
  proof_only(identical(before, after))
}

data Order is Json {
  outline: List<Corner>,
  from: Date,
  to: Date,
  max_cloud: CloudCover,
  max_days: MaxDays?,
}

spec fn is_for(order: Order, draft: Manifest) -> Bool {
  draft.outline == order.outline
    and draft.terms.from == order.from
    and draft.terms.to == order.to
    and draft.terms.max_cloud == order.max_cloud
    and draft.max_days == order.max_days
}

fn checked_terms(from: Date, to: Date, max_cloud: CloudCover) -> Terms {
  error.check(from <= to, "`from` is after `to`.", code: "bad_dates")
  Terms { from, to, max_cloud }
}

fn create(caller: SignedIn<Text>, request: Request, order: Order) -> Response {
  // What's saved was assembled from the outline and the terms that were sent.
  claim before save(_, _, draft, _) { is_for(order, draft) and assembly.assemble returned draft }

  terms = checked_terms(order.from, order.to, order.max_cloud)

  // The long work is done in a read, so that uploads don't wait for it.
  (draft, earlier) = database.read(request, state => {
    viewer = access.viewer_for(state, caller, :order)
    made = assembly.assemble(state, order.outline, terms, order.max_days)
    shown = find_copy(state, viewer, made).map(id => view_own(state, caller, id))
    (made, shown)
  }) catch error.Error(refusal) {
    if refusal.code != "too_many_tiles" { fail refusal }

    // The extra tiles may have come after this order was first answered. The write gives a repeat
    // its receipt, and refuses any other.
    return redeem(caller, request, database.write(request, caller, (_, _) => fail refusal), none)
  }

  memory = room.measure()
  fits_key = memory.fits_key_of(request)

  // A repeat under an idempotency key gets this response again, so it holds only the status and the
  // id. The reply is made from the current flags.
  receipt = database.write(request, caller, (state, tx) => {
    Placed { status, id } = save(edit state, edit tx, draft, memory)
    room.check(fits_key)
    http.text(status, id)
  })

  redeem(caller, request, receipt, earlier)
}

// `earlier` is the manifest that the order matched before its write. If it still did in the write,
// that's the reply, so that deleting it just then can't turn the order into a 404.
fn redeem(
  caller: SignedIn<Text>,
  request: Request,
  receipt: Response,
  earlier: ManifestView?,
) -> Response {
  id = receipt.bytes()?.utf8() else panic("the receipt is an id")
  if earlier is some(shown) and shown.id == id { return http.json_of(receipt.status, shown) }
  http.json_of(receipt.status, show(caller, request, id))
}

// The customer has this very manifest under this id.
spec fn holds(state: State, customer: Text, id: Text, manifest: Manifest) -> Bool {
  state.manifests.row((customer, id)) is some(stored)
    and stored.read(private_rows.read_as(customer)) is some(saved)
    and saved.manifest == manifest
}

// Returns the id of the customer's newest manifest that has this order and this answer. The order
// alone won't do, since an answer from before the archive changed may no longer keep its promises.
fn find_copy(state: State, viewer: Viewer, manifest: Manifest) -> Text? {
  claim match result {
    some(id) => holds(state, viewer.customer(), id, manifest)
    none => every id: Text { not holds(state, viewer.customer(), id, manifest) }
  }

  claim every id: Text {
    if holds(state, viewer.customer(), id, manifest) { result is some(found) and id <= found }
  }

  customer = viewer.customer()
  digest = manifest.digest(customer)
  keys = state.manifests.all_with_key(it => it.digest, digest).keys()
  prove every id: Text {
    if holds(state, customer, id, manifest) {
      state.manifests.rows_with(it => it.digest, digest).has((customer, id))
    }
  }

  prove every id: Text {
    if holds(state, customer, id, manifest) { keys.has((customer, id)) }
  }

  prove every i in 0..keys.size {
    every j in 0..i { keys[j] < keys[i] }
  }

  for at, key in reverse keys {
    invariant every id: Text {
      if holds(state, customer, id, manifest) {
        any i in 0..at { keys[i] == (customer, id) }
      }
    }

    (owner, found) = key
    if owner != customer { continue }
    stored = state.manifests.get(key) else panic("the index has just given its key")
    if access.read_manifest(viewer, stored)?.manifest == manifest { return found }
  }

  none
}

data Placed { status: u16, id: Text }

// Saves the manifest, unless the customer already has it.
fn save(edit state: State, edit tx: Tx, draft: Manifest, memory: Memory) -> Placed {
  // New or not, the manifest is the customer's own, and is just what the order would get now.
  claim if succeeds {
    holds(state, tx.user_id, result.id, assembly.without_withdrawn(old state, draft))
  }

  // It's a match if they already had that, and otherwise it's new.
  claim if succeeds {
    had_it = any id: Text {
      holds(old state, tx.user_id, id, assembly.without_withdrawn(old state, draft))
    }

    result.status == if had_it { 200 } else { 201 }
  }

  // A match changes nothing, so it can't take any quota.
  claim if succeeds and result.status == 200 { identical(state, old state) }
  claim if succeeds and result.status == 201 {
    state.manifests.row((tx.user_id, result.id)) == Private(tx.user_id, Saved {
      created_at: tx.now,
      manifest: assembly.without_withdrawn(old state, draft),
    })
  }

  // A new one is saved only if there's room, and a refusal saves nothing.
  claim if succeeds and result.status == 201 { memory.fits_tile_or_manifest(old state) }
  claim if fails { identical(state, old state) }

  viewer = access.writer_for(state, tx, :order)
  manifest = assembly.without_withdrawn(state, draft)
  if find_copy(state, viewer, manifest) is some(known) { return Placed { status: 200, id: known } }

  room.check(memory.fits_tile_or_manifest(state))
  id = tx.new_id()
  state.manifests.insert(
    viewer.key(id),
    Private(tx.user_id, Saved { created_at: tx.now, manifest }),
  )
  Placed { status: 201, id }
}

// An order without its `max_days`, which is refused here like any unknown field.
data Inquiry is Json { outline: List<Corner>, from: Date, to: Date, max_cloud: CloudCover }

fn preview(caller: SignedIn<Text>, request: Request, inquiry: Inquiry) -> Preview {
  // It's only for a customer, and is of the outline and the terms that were sent.
  claim before previews.preview(seen, corners, asked) {
    seen.roles.row(caller.id) == :customer
      and corners == inquiry.outline
      and asked == Terms { from: inquiry.from, to: inquiry.to, max_cloud: inquiry.max_cloud }
  }

  claim if succeeds { previews.preview returned result }

  terms = checked_terms(inquiry.from, inquiry.to, inquiry.max_cloud)
  database.read(request, state => {
    _ = access.viewer_for(state, caller, :order)
    previews.preview(state, inquiry.outline, terms)
  })
}

data Summary {
  id: Text,
  created_at: Moment,
  window: Dates?,
  tile_count: Int,
  unavailable_count: Int,
  withdrawn_count: Int,
}

data Wanted is http.Query { cursor: Text = "", limit: PageSize = 50 }
data ManifestPage { manifests: List<Summary>, next: Text? }
Summary is Json { writes_null = true }
ManifestPage is Json { writes_null = true }

fn summary(state: State, id: Str, saved: Saved) -> Summary {
  // A list has no other flag, so it counts each tile that's withdrawn, and no other.
  claim result.withdrawn_count
    == saved.manifest.tiles.count(it => state.withdrawal_of(it) is not none)
  claim result.id == id and result.created_at == saved.created_at
  claim result.window == saved.manifest.window
  claim result.tile_count == saved.manifest.tiles.size
  claim result.unavailable_count == saved.manifest.unavailable.size

  Saved { created_at, manifest } = saved
  Summary {
    id,
    created_at,
    window: manifest.window,
    tile_count: manifest.tiles.size,
    unavailable_count: manifest.unavailable.size,
    withdrawn_count: state.withdrawn_count(manifest),
  }
}

// Lists the caller's manifests, newest first.
fn list(caller: SignedIn<Text>, request: Request, wanted: Wanted) -> ManifestPage {
  // It only sums up the caller's own manifests, and only while they're a customer.
  claim before summary(seen, _, saved) {
    seen.roles.row(caller.id) == :customer
      and any access.read_manifest(_, stored) returned some(opened) {
        stored.owner == caller.id and identical(opened, saved)
      }
  }

  database.read(request, state => {
    viewer = access.viewer_for(state, caller, :order)
    rows = state.manifests.all().under(viewer.customer()).reversed()
    page = rows.page(wanted.cursor, wanted.limit, ((_, id), stored) => {
      summary(state, id, try access.read_manifest(viewer, stored))
    })

    ManifestPage { manifests: page.items, next: page.next }
  })
}

fn delete(caller: SignedIn<Text>, request: Request, id: Str) -> Response {
  database.write(request, caller, (state, tx) => {
    viewer = access.writer_for(state, tx, :order)
    if not state.manifests.has(viewer.key(id)) { fail error.not_found() }
    state.manifests.remove(viewer.key(id))
    http.empty(204)
  })
}
