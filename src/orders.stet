// The routes that take a customer's order, and answer it with a manifest or a preview.
import error
import json { Json }
import time { Date }
import server/http { Request, Response, SignedIn }
import server/verbs { Verbs }
import ./access
import ./assembly
import ./coverage { MaxDays }
import ./labels { CloudCover }
import ./manifest_views { ManifestView }
import ./manifests
import ./matching { Placed }
import ./outline { Corner }
import ./picker { Terms }
import ./previews { Preview }
import ./room
import ./state { database, Manifest }

// This leaves room for the longest outline, even if it's written with indentation.
const max_order_bytes = 256 << 10

pub fn add_routes(edit router: http.Router<Text>) {
  router.with(http.Options { max_body: max_order_bytes }, group => {
    // An order may run long as it is. A higher `cpu` would let its change hold up other writes.
    group.write("POST /manifests", create)
    group.with(http.Options { cpu: manifests.long_read_cpu }, reads => {
      reads.read("POST /previews", preview)
    })
  })
}

data Order is Json {
  outline: List<Corner>,
  from: Date,
  to: Date,
  max_cloud: CloudCover,
  max_days: MaxDays?,
}

spec fn is_for(order: Order, draft: Manifest) -> Bool {
  draft.outline == order.outline
    and draft.terms.from == order.from
    and draft.terms.to == order.to
    and draft.terms.max_cloud == order.max_cloud
    and draft.max_days == order.max_days
}

fn checked_terms(from: Date, to: Date, max_cloud: CloudCover) -> Terms {
  error.check(from <= to, "`from` is after `to`.", code: "bad_dates")
  Terms { from, to, max_cloud }
}

fn create(caller: SignedIn<Text>, request: Request, order: Order) -> Response {
  // What's saved was assembled from the outline and the terms that were sent.
  claim before matching.save(_, _, draft, _) {
    is_for(order, draft) and assembly.assemble returned draft
  }

  terms = checked_terms(order.from, order.to, order.max_cloud)

  // The long work is done in a read, so that uploads don't wait for it.
  (draft, earlier) = database.read(request, state => {
    viewer = access.viewer_for(state, caller, :order)
    made = assembly.assemble(state, order.outline, terms, order.max_days)
    shown = matching.find_copy(state, viewer, made).map(id => manifests.view_own(state, caller, id))
    (made, shown)
  }) catch error.Error(refusal) {
    if refusal.code != "too_many_tiles" { fail refusal }

    // The extra tiles may have come after this order was first answered. The write gives a repeat
    // its receipt, and refuses any other.
    return redeem(caller, request, database.write(request, caller, (_, _) => fail refusal), none)
  }

  memory = room.measure()
  fits_key = memory.fits_key_of(request)

  // A repeat under an idempotency key gets this response again, so it holds only the status and the
  // id. The reply is made from the current flags.
  receipt = database.write(request, caller, (state, tx) => {
    Placed { status, id } = matching.save(edit state, edit tx, draft, memory)
    room.check(fits_key)
    http.text(status, id)
  })

  redeem(caller, request, receipt, earlier)
}

// `earlier` is the manifest that the order matched before its write. If it still did in the write,
// that's the reply, so that deleting it just then can't turn the order into a 404.
fn redeem(
  caller: SignedIn<Text>,
  request: Request,
  receipt: Response,
  earlier: ManifestView?,
) -> Response {
  id = receipt.bytes()?.utf8() else panic("the receipt is an id")
  if earlier is some(shown) and shown.id == id { return http.json_of(receipt.status, shown) }
  http.json_of(receipt.status, manifests.show(caller, request, id))
}

// An order without its `max_days`, which is refused here like any unknown field.
data Inquiry is Json { outline: List<Corner>, from: Date, to: Date, max_cloud: CloudCover }

fn preview(caller: SignedIn<Text>, request: Request, inquiry: Inquiry) -> Preview {
  // It's only for a customer, and is of the outline and the terms that were sent.
  claim before previews.preview(seen, corners, asked) {
    seen.roles.row(caller.id) == :customer
      and corners == inquiry.outline
      and asked == Terms { from: inquiry.from, to: inquiry.to, max_cloud: inquiry.max_cloud }
  }

  claim if succeeds { previews.preview returned result }

  terms = checked_terms(inquiry.from, inquiry.to, inquiry.max_cloud)
  database.read(request, state => {
    _ = access.viewer_for(state, caller, :order)
    previews.preview(state, inquiry.outline, terms)
  })
}
