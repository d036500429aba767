// The stored data, and the rules that every change to it has to follow.
import fnv
import json { Json }
import time { Date }
import server/attachments
import server/private_rows { Private }
import server/saved_state { Tx }
import server/store
import ./coverage { MaxDays }
import ./labels { GridIndex, Label, Square }
import ./outline { Corner }
import ./picker { Terms, Why }

// The library's role for an admin. It's apart from a `Role`, which an admin hands out.
pub const admin_role = 1

pub type Role = customer | station | quality
pub Role is Json

pub data Tile { label: Label, image: attachments.File, station: Text }

// A square's number and an image's hash. Tiles that have the same picture are twins.
pub type Picture = (Int, Text)

pub fn Tile.picture(self) -> Picture { (@label.square.number(), @image.sha256) }

// A square, and a time when a tile of it was taken. It's a pair of numbers because a proof can
// follow a range of those, but not of triples.
pub type Place = (Int, Int)

pub fn place_of(square: Square, taken_at: Moment) -> Place { (square.number(), taken_at.micros()) }

// A label, and just the start of an image's hash, since each tile keeps one of these in memory.
// Different images may have the same start, though they hardly ever do.
pub type Fingerprint = (Int, Moment, Int, Text)

fn fingerprint_of(label: Label, sha256: Str) -> Fingerprint {
  (label.square.number(), label.taken_at, label.cloud.units, sha256.first_bytes(8))
}

pub data TileIndexes { place: store.Index<Place>, fingerprint: store.Index<Fingerprint> }

pub TileIndexes is store.Indexes<Text, Tile> {
  fn add_keys(edit self, _id: Text, tile: Tile) {
    @place.add(place_of(tile.label.square, tile.label.taken_at))
    @fingerprint.add(fingerprint_of(tile.label, tile.image.sha256))
  }
}

pub type Reason = Text where not it.is_blank() and it.size <= 500, "must be 1 to 500 bytes of text"
pub data Withdrawal { at: Moment, by: Text, reason: Reason }

pub data Dates { from: Date, to: Date }
pub Dates is Json

// A square that got no tile. It has no `why` if its manifest is from before they were saved.
pub data Unavailable { x: GridIndex, y: GridIndex, why: Why? }
pub Unavailable is Json { writes_null = true }

pub spec fn Unavailable.square(self) -> Square { Square { x: @x, y: @y } }

// An order and its answer. `tiles` has their ids, and there's no window if it's empty.
pub data Manifest {
  outline: List<Corner>,
  terms: Terms,
  max_days: MaxDays?,
  window: Dates?,
  tiles: List<Text>,
  unavailable: List<Unavailable>,
}

// A hash of the customer, the order and its tiles. Different manifests may have the same one,
// though they seldom do.
pub fn Manifest.digest(self, customer: Str) -> u64 {
  claim never panics
  claim terminates

  var hash = hash_pair(fnv.hash_64(customer), @terms.from.day_number(), @terms.to.day_number())
  hash = hash_pair(hash, @terms.max_cloud.units, @max_days else 0)
  for (x, y) in @outline { hash = hash_pair(hash, x.units, y.units) }
  for id in @tiles { hash = fnv.hash_64(id, hash) }
  hash
}

fn hash_pair(earlier: u64, a: Int, b: Int) -> u64 {
  fnv.hash_64(u64.wrap(b).le_bytes(), fnv.hash_64(u64.wrap(a).le_bytes(), earlier))
}

pub data Saved { created_at: Moment, manifest: Manifest }

// A customer's quota. A manifest's size is its number of squares and corners.
const max_manifests = 10_000
const max_total_size = 1_000_000

// Every manifest has the key 0 in `total_size`.
pub data ManifestIndexes {
  size: store.Index<Text>,
  total_size: store.Index<Int>,
  digest: store.Index<u64>,
}

pub ManifestIndexes is store.Indexes<(Text, Text), Private<Saved>> {
  fn add_keys(edit self, key: (Text, Text), stored: Private<Saved>) {
    claim @digest.has(stored.read_for_index(@size).manifest.digest(key.0))

    manifest = stored.read_for_index(@size).manifest
    size = manifest.tiles.size + manifest.unavailable.size + manifest.outline.size
    @size.add_amount(key.0, size)
    @total_size.add_amount(0, size)
    @digest.add(manifest.digest(key.0))
  }
}

pub type State {
  pub roles: store.Table<Text, Role> = store.Table(),  // by member id
  pub tiles: store.Table<Text, Tile, store.InMemory, TileIndexes> = store.Table(),
  // Tiles that were withdrawn as label only, by id.
  pub withdrawals: store.Table<Text, Withdrawal> = store.Table(),
  // One row withdraws all of a picture's tiles, so it's a small change however many there are.
  pub withdrawn_pictures: store.Table<Picture, Withdrawal> = store.Table(),
  // The key is the customer and the manifest's id.
  pub manifests: store.Table<(Text, Text), Private<Saved>, store.InMemory, ManifestIndexes> =
    store.Table(),
}

pub State is store.Tables

pub const database = saved_state.Database<State>.new()

pub spec fn State.is_copy(self, id: Text, label: Label, sha256: Text) -> Bool {
  @tiles.row(id) is some(tile) and tile.label == label and tile.image.sha256 == sha256
}

// Returns the id of the tile that has this label and image, as when two stations heard one pass.
pub fn State.find_copy(self, label: Label, sha256: Str) -> Text? {
  claim match result {
    some(id) => @is_copy(id, label, sha256)
    none => every id: Text { not @is_copy(id, label, sha256) }
  }

  for row in @tiles.all_with_key(it => it.fingerprint, fingerprint_of(label, sha256)) {
    tile = row.value()
    if tile.label == label and tile.image.sha256 == sha256 { return row.key() }
  }

  none
}

// What every claim means by a tile's withdrawal. If it has one of its own, the rules make sure that
// it came before its picture's.
pub spec fn State.withdrawal_of(self, id: Text) -> Withdrawal? {
  @withdrawals.row(id) else @withdrawn_pictures.row((try @tiles.row(id)).picture())
}

pub fn State.find_withdrawal(self, id: Str, tile: Tile) -> Withdrawal? {
  claim if @tiles.row(id) == tile { result == @withdrawal_of(id) }

  @withdrawals.get(id) else @withdrawn_pictures.get(tile.picture())
}

pub fn State.is_withdrawn(self, id: Str) -> Bool {
  claim result == (@withdrawal_of(id) is not none)

  @withdrawals.has(id) or (@tiles.get(id) is some(tile) and @withdrawn_pictures.has(tile.picture()))
}

pub fn State.withdrawn_count(self, manifest: Manifest) -> Size {
  claim result == manifest.tiles.count(id => @withdrawal_of(id) is not none)

  manifest.tiles.count(id => @is_withdrawn(id))
}

pub fn State.total_manifest_size(self) -> Size { @manifests.sum_by(it => it.total_size, 0) }

// Deletes what belongs to a member who has left. The library calls it as that member. A station's
// tiles stay, since manifests use them.
pub fn State.remove_member(edit self, edit tx: Tx, _member_id: Str) {
  // A new table won't compile until it's listed here.
  State { roles: _, tiles: _, withdrawals: _, withdrawn_pictures: _, manifests: _ } = self
  @roles.remove(tx.user_id)
  _ = @manifests.remove_range(:under(tx.user_id))
}

pub State is saved_state.Stored {
  keeps_members = true
  keeps_files = true

  // This runs after every change, whichever route made it. If a rule is broken, nothing is saved.
  fn rules(before: State, after: State, edit tx: Tx) {
    // A new table won't compile until it's listed here.
    State { roles, tiles, withdrawals, withdrawn_pictures, manifests } = after
    own_role = before.roles.get(tx.user_id)

    given_by_admin = roles.all_changes(before.roles, (member, _, role) => {
      tx.role >= admin_role or (member == tx.user_id and role is none)
    })

    kept_given_by_admin = tx.keeps_rule("only an admin gives roles", given_by_admin)
    proved require kept_given_by_admin

    added_by_station = tiles.all_changes(before.tiles, (_, earlier, _) => {
      earlier is none and own_role == :station
    })

    kept_added_by_station =
      tx.keeps_rule("only a station adds a tile, and it never changes", added_by_station)
    proved require kept_added_by_station

    is_no_late_twin = tiles.all_changes(before.tiles, (_, _, later) => {
      if later is some(tile) { not withdrawn_pictures.has(tile.picture()) } else { true }
    })

    kept_is_no_late_twin = tx.keeps_rule("a withdrawn picture gets no new tile", is_no_late_twin)
    proved require kept_is_no_late_twin

    tiles_by_quality = withdrawals.all_changes(before.withdrawals, (id, _, _) => {
      not before.is_withdrawn(id) and own_role == :quality and tiles.has(id)
    })

    pictures_by_quality = withdrawn_pictures.all_changes(
      before.withdrawn_pictures,
      (_, earlier, _) => { earlier is none and own_role == :quality },
    )

    withdrawn_by_quality = tiles_by_quality and pictures_by_quality
    kept_withdrawn_by_quality =
      tx.keeps_rule("only quality staff withdraw a tile, and that's final", withdrawn_by_quality)
    proved require kept_withdrawn_by_quality

    is_own_and_fixed = manifests.all_changes(before.manifests, ((owner, _), earlier, later) => {
      owner == tx.user_id
        and if later is some(row) {
          earlier is none and row.owner == owner and own_role == :customer
        } else {
          true
        }
    })

    kept_is_own_and_fixed =
      tx.keeps_rule("a manifest is its customer's, and never changes", is_own_and_fixed)
    proved require kept_is_own_and_fixed

    starts_unflagged = manifests.all_changes(before.manifests, (_, _, later) => {
      if later is some(row) and row.read(private_rows.read_as(row.owner)) is some(saved) {
        saved.manifest.tiles.all(id => not after.is_withdrawn(id))
      } else {
        true
      }
    })

    kept_starts_unflagged = tx.keeps_rule("a new manifest has no withdrawn tile", starts_unflagged)
    proved require kept_starts_unflagged

    // A request may break this rule. It has a message, so that gets 409.
    within_quota = manifests.all_changes(before.manifests, ((owner, _), _, later) => {
      later is none
        or (manifests.count_under(owner) <= max_manifests
          and manifests.sum_by(it => it.size, owner) <= max_total_size)
    })

    tx.guard_rule(
      "a customer's manifests fit their quota",
      within_quota,
      message: "Your manifests have filled your quota, so delete some first.",
    )
  }
}
