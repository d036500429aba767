// The routes that show, list and delete a customer's manifests. orders.stet makes them.
import error
import json { Json }
import server/http { Request, Response, SignedIn }
import server/private_rows { Private }
import server/verbs { Verbs }
import ./access
import ./manifest_views { in_pieces, ManifestView, Summary, summary, view }
import ./state { database, Saved, State }
import ./tiles { PageSize }

part manifest_privacy

// The library lets a read pass its CPU limit only while memory is plentiful, so a long one gets all
// of a request's time. Its work is in `database.read`, which takes turns with other requests.
pub const long_read_cpu = 30s

pub fn add_routes(edit router: http.Router<Text>) {
  router.with(http.Options { cpu: long_read_cpu }, reads => {
    reads.read("GET /manifests", list)
    reads.stream("GET /manifests/:id", send)
  })

  router.write("DELETE /manifests/:id", delete)
}

// A manifest's JSON is sent a tile at a time, since with long reasons it may not fit in memory.
fn send(caller: SignedIn<Text>, edit out: http.Stream, request: Request, id: Str) {
  claim before in_pieces(whole) { show(caller, _, id) returned whole }

  pieces = in_pieces(show(caller, request, id))
  out.send_with(http.json(200, ""), to => {
    var length = 0
    pieces.write(piece => length += piece.size)
    to.set_length(length)
    pieces.write(piece => to.add(piece))
  })
}

pub fn show(caller: SignedIn<Text>, request: Request, id: Str) -> ManifestView {
  claim if succeeds { view_own(_, caller, id) returned result }

  database.read(request, state => view_own(state, caller, id))
}

pub fn view_own(state: State, caller: SignedIn<Text>, id: Str) -> ManifestView {
  // It shows the row that's saved under this caller and id.
  claim before view(_, shown_id, saved) {
    shown_id == id and state.manifests.row((caller.id, id)) == Private(caller.id, saved)
  }

  claim if succeeds { view returned result }

  // A customer is never refused their own manifest, and a former customer always is.
  claim succeeds
    == (state.roles.row(caller.id) == :customer
      and state.manifests.row((caller.id, id))?.owner == caller.id)

  viewer = access.viewer_for(state, caller, :order)
  view(state, id, access.manifest(state, viewer, id))
}

data Wanted is http.Query { cursor: Text = "", limit: PageSize = 50 }
data ManifestPage { manifests: List<Summary>, next: Text? }
ManifestPage is Json { writes_null = true }

// Lists the caller's manifests, newest first.
fn list(caller: SignedIn<Text>, request: Request, wanted: Wanted) -> ManifestPage {
  // It only sums up the caller's own manifests, and only while they're a customer.
  claim before summary(seen, _, saved) {
    seen.roles.row(caller.id) == :customer
      and any access.read_manifest(_, stored) returned some(opened) {
        stored.owner == caller.id and identical(opened, saved)
      }
  }

  database.read(request, state => {
    viewer = access.viewer_for(state, caller, :order)
    rows = state.manifests.all().under(viewer.customer()).reversed()
    page = rows.page(wanted.cursor, wanted.limit, ((_, id), stored) => {
      summary(state, id, try access.read_manifest(viewer, stored))
    })

    ManifestPage { manifests: page.items, next: page.next }
  })
}

fn delete(caller: SignedIn<Text>, request: Request, id: Str) -> Response {
  database.write(request, caller, (state, tx) => {
    viewer = access.writer_for(state, tx, :order)
    if not state.manifests.has(viewer.key(id)) { fail error.not_found() }
    state.manifests.remove(viewer.key(id))
    http.empty(204)
  })
}
