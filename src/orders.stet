// The routes that take a customer's order, and answer it with a manifest or a preview.
import error
import json { Json }
import time { Date }
import server/http { Request, Response, SignedIn }
import server/verbs { Verbs }
import ./access
import ./assembly
import ./coverage { MaxDays }
import ./labels { CloudCover }
import ./manifest_views { ManifestView }
import ./manifests
import ./matching { Placed }
import ./outline { Corner }
import ./picker { Terms }
import ./previews { Preview }
import ./room
import ./state { database, Manifest, State }

// This leaves room for the longest outline, even if it's written with indentation.
const max_order_bytes = 256 << 10

pub fn add_routes(edit router: http.Router<Text>) {
  router.with(http.Options { max_body: max_order_bytes }, group => {
    // An order may run long as it is. A higher `cpu` would let its change hold up other writes.
    group.write("POST /manifests", create)
    group.with(http.Options { cpu: manifests.long_read_cpu }, reads => {
      reads.read("POST /previews", preview)
    })
  })
}

data Order is Json {
  outline: List<Corner>,
  from: Date,
  to: Date,
  max_cloud: CloudCover,
  max_days: MaxDays?,
}

spec fn is_for(order: Order, draft: Manifest) -> Bool {
  draft.outline == order.outline
    and draft.terms.from == order.from
    and draft.terms.to == order.to
    and draft.terms.max_cloud == order.max_cloud
    and draft.max_days == order.max_days
}

fn checked_terms(from: Date, to: Date, max_cloud: CloudCover) -> Terms {
  error.check(from <= to, "`from` is after `to`.", code: "bad_dates")
  Terms { from, to, max_cloud }
}

// The long work is done in a read, so that uploads don't wait for it. A short write then saves it.
fn create(caller: SignedIn<Text>, request: Request, order: Order) -> Response {
  // What's saved was assembled from the outline and the terms that were sent.
  claim before matching.save(_, _, draft, _) {
    is_for(order, draft) and assembly.assemble returned draft
  }

  terms = checked_terms(order.from, order.to, order.max_cloud)
  attempt = database.read(request, state => try_order(state, caller, order, terms))
  placed = place(caller, request, attempt)

  // If the read's match was the write's too, the reply is ready. So deleting that manifest just now
  // can't turn the order into a 404.
  if attempt is :assembled(_, some(shown)) and shown.id == placed.id {
    return http.json_of(status_for(placed), shown)
  }

  http.json_of(status_for(placed), manifests.show(caller, request, placed.id))
}

// What an order's read hands to its write.
type Attempt =
  | assembled(draft: Manifest, shown_match: ManifestView?)
  // The extra tiles may have come after this order was first answered. Only the write can tell that
  // it's a repeat under an idempotency key, so this refusal waits until then.
  | too_many_tiles(error.Error)

fn try_order(state: State, caller: SignedIn<Text>, order: Order, terms: Terms) -> Attempt {
  viewer = access.viewer_for(state, caller, :order)
  draft = assembly.assemble(
    state, order.outline, terms, order.max_days,
  ) catch error.Error(refusal) {
    if refusal.code == "too_many_tiles" { return :too_many_tiles(refusal) }
    fail refusal
  }

  shown_match =
    matching.find_copy(state, viewer, draft).map(id => manifests.view_own(state, caller, id))
  :assembled(draft, shown_match)
}

// A repeat under an idempotency key skips the change, and gets the first one's receipt.
fn place(caller: SignedIn<Text>, request: Request, attempt: Attempt) -> Placed {
  memory = room.measure()
  receipt = database.write(request, caller, (state, tx) => match attempt {
    :too_many_tiles(refusal) => fail refusal
    :assembled(draft, _) => {
      placed = matching.save(edit state, edit tx, draft, memory)
      memory.check_key(request)
      receipt_for(placed)
    }
  })

  read_receipt(receipt)
}

fn status_for(placed: Placed) -> u16 {
  if placed.is_new { 201 } else { 200 }
}

// A write has to return a response, which the library stores under the idempotency key. This one
// isn't sent. It leaves out the manifest, so that a repeat's reply has the current flags. Receipts
// are saved for a day, so their form can't change.
fn receipt_for(placed: Placed) -> Response {
  claim result.status == if placed.is_new { 201 } else { 200 }

  http.text(status_for(placed), placed.id)
}

fn read_receipt(receipt: Response) -> Placed {
  id = receipt.bytes()?.utf8() else panic("a receipt's body is an id")
  Placed { id, is_new: receipt.status == 201 }
}

// An order without its `max_days`, which is refused here like any unknown field.
data Inquiry is Json { outline: List<Corner>, from: Date, to: Date, max_cloud: CloudCover }

fn preview(caller: SignedIn<Text>, request: Request, inquiry: Inquiry) -> Preview {
  // It's only for a customer, and is of the outline and the terms that were sent.
  claim before previews.preview(seen, corners, asked) {
    seen.roles.row(caller.id) == :customer
      and corners == inquiry.outline
      and asked == Terms { from: inquiry.from, to: inquiry.to, max_cloud: inquiry.max_cloud }
  }

  claim if succeeds { previews.preview returned result }

  terms = checked_terms(inquiry.from, inquiry.to, inquiry.max_cloud)
  database.read(request, state => {
    _ = access.viewer_for(state, caller, :order)
    previews.preview(state, inquiry.outline, terms)
  })
}
