// Saves an order's manifest, unless it matches one that the customer already has.
import server/private_rows { Private }
import server/saved_state { Tx }
import ./access { Viewer }
import ./assembly
import ./room { Memory }
import ./state { Manifest, Saved, State }

// The customer has this very manifest under this id.
spec fn holds(state: State, customer: Text, id: Text, manifest: Manifest) -> Bool {
  state.manifests.row((customer, id)) is some(stored)
    and stored.read(private_rows.read_as(customer)) is some(saved)
    and saved.manifest == manifest
}

// Returns the id of the customer's newest manifest that has this order and this answer. The order
// alone won't do, since an answer from before the archive changed may no longer keep its promises.
pub fn find_copy(state: State, viewer: Viewer, manifest: Manifest) -> Text? {
  claim match result {
    some(id) => holds(state, viewer.customer(), id, manifest)
    none => every id: Text { not holds(state, viewer.customer(), id, manifest) }
  }

  claim every id: Text {
    if holds(state, viewer.customer(), id, manifest) { result is some(found) and id <= found }
  }

  customer = viewer.customer()
  digest = manifest.digest(customer)
  keys = state.manifests.all_with_key(it => it.digest, digest).keys()
  prove every id: Text {
    if holds(state, customer, id, manifest) {
      state.manifests.rows_with(it => it.digest, digest).has((customer, id))
    }
  }

  prove every id: Text {
    if holds(state, customer, id, manifest) { keys.has((customer, id)) }
  }

  prove every i in 0..keys.size {
    every j in 0..i { keys[j] < keys[i] }
  }

  for at, key in reverse keys {
    invariant every id: Text {
      if holds(state, customer, id, manifest) {
        any i in 0..at { keys[i] == (customer, id) }
      }
    }

    (owner, found) = key
    if owner != customer { continue }
    stored = state.manifests.get(key) else panic("the index has just given its key")
    if access.read_manifest(viewer, stored)?.manifest == manifest { return found }
  }

  none
}

// The manifest that an order got, which is either new or a match.
pub data Placed { id: Text, is_new: Bool }

// Saves the manifest, unless the customer already has it.
pub fn save(edit state: State, edit tx: Tx, draft: Manifest, memory: Memory) -> Placed {
  // New or not, the manifest is the customer's own, and is just what the order would get now.
  claim if succeeds {
    holds(state, tx.user_id, result.id, assembly.without_withdrawn(old state, draft))
  }

  // It's a match if they already had that, and otherwise it's new.
  claim if succeeds {
    had_it = any id: Text {
      holds(old state, tx.user_id, id, assembly.without_withdrawn(old state, draft))
    }

    result.is_new == not had_it
  }

  // A match changes nothing, so it can't take any quota.
  claim if succeeds and not result.is_new { identical(state, old state) }
  claim if succeeds and result.is_new {
    state.manifests.row((tx.user_id, result.id)) == Private(tx.user_id, Saved {
      created_at: tx.now,
      manifest: assembly.without_withdrawn(old state, draft),
    })
  }

  // A new one is saved only if there's room, and a refusal saves nothing.
  claim if succeeds and result.is_new { memory.fits_tile_or_manifest(old state) }
  claim if fails { identical(state, old state) }

  viewer = access.writer_for(state, tx, :order)
  manifest = assembly.without_withdrawn(state, draft)
  if find_copy(state, viewer, manifest) is some(known) {
    return Placed { id: known, is_new: false }
  }

  room.check(memory.fits_tile_or_manifest(state))
  id = tx.new_id()
  state.manifests.insert(
    viewer.key(id),
    Private(tx.user_id, Saved { created_at: tx.now, manifest }),
  )
  Placed { id, is_new: true }
}
