// Shares out the server's memory, so that a full archive still has room for requests and
// withdrawals. Each kind of data may grow until memory reaches its own line:
//
//   Line   What it stops                        What's kept above it
//   45%    tiles and manifests, as counted      room for idempotency keys and accounts
//   53%    those, and keys and accounts too     room for withdrawals
//   62%    withdrawals                          room for one large request
//   75%    large requests, by the library
//
// Left to itself, the library would let data take all of that 75%.
import error
import runtime
import server/http { Request, SignedIn }
import server/rules
import ./archive { max_candidates }
import ./state { State }

// The lines, in percent of the limit. The last is the library's, so changing it here won't move it.
const archive_line = 45
const keys_line = 53
const withdrawals_line = 62
const requests_line = 75

// What the server takes for itself, out of the archive's share.
const server_bytes = 15 << 20

// These sizes were measured, so run slow/all_room_used_by_tiles.stet again after upgrading Stet or
// changing a stored type.
//
// What the archive is reckoned to take. A manifest takes as much as a tile, and more for each of
// its squares and corners.
const bytes_per_tile = 630
const bytes_per_square = 63
const largest_manifest_bytes = 4 << 20

// What an order works with for each tile in its squares and dates, if no two share a date.
const order_bytes_per_tile = 250

// The server's limit, and how much of it was taken, not counting requests, just before a change.
pub data Memory { limit: Size, used: Size }

// A change can't read the runtime's figures, so a route measures first and hands this to it.
pub fn measure() -> Memory {
  limit = runtime.read(:memory_limit) else return Memory { limit: Size.largest(), used: 0 }
  Memory { limit, used: runtime.read(:memory_long_lived) else panic("it's known if the limit is") }
}

fn Memory.share(self, percent: Int) -> Int { @limit / 100 * percent }

// Tiles and manifests are counted, since `used` wavers by several MB, and a full archive should
// stay full.
fn Memory.left_for_archive(self, state: State) -> Int {
  counted = bytes_per_tile * (state.tiles.size() + state.manifests.size())
    + bytes_per_square * state.total_manifest_size()
  @share(archive_line) - server_bytes - counted
}

pub fn Memory.fits_tile_or_manifest(self, state: State) -> Bool {
  @left_for_archive(state) > 0 and @fits_key_or_member()
}

// The library keeps these, so they can only be measured.
pub fn Memory.fits_key_or_member(self) -> Bool { @used < @share(keys_line) }

// The withdrawals' line leaves room for the largest reply. They stop sooner if the largest order
// that this archive allows would need more than that.
pub fn Memory.fits_withdrawal(self, state: State) -> Bool {
  // This archive was filled by an older server, or with more memory. It may have no room to keep
  // for requests, and that's no reason to go on sending a bad tile.
  if @left_for_archive(state) < -largest_manifest_bytes { return true }

  largest_order = order_bytes_per_tile * min(state.tiles.size(), max_candidates)
  @used < min(@share(withdrawals_line), @share(requests_line) - largest_order)
}

// With 200M or more, withdrawals get 12 MiB past the last room for anything else, whatever the
// archive holds.
pub proof fn withdrawals_have_room(memory: Memory, state: State, later: Memory) {
  require memory.limit >= 200 << 20 and later.limit == memory.limit
  require later.used <= memory.used + (12 << 20)
  claim if memory.fits_key_or_member() or memory.fits_tile_or_manifest(state) {
    later.fits_withdrawal(state)
  }
}

// An idempotency key is stored with its change, so it needs room even if the change adds nothing
// else. An upload or an order is refused if there's none, since its key promises the first reply.
//
// Call this last in the change. A repeat under a stored key skips the change, and so isn't refused,
// and the change's own refusals come before a 507. Failing here undoes what the change has saved.
pub fn Memory.check_key(self, request: Request) {
  check(@fits_key_or_member() or request.header("idempotency-key") is none)
}

// A withdrawal drops its key instead, so that a lack of room for keys can't keep a bad tile in use.
// A key takes more room than its withdrawal, which is safe to repeat without one.
pub fn Memory.drop_key_if_full(self, caller: SignedIn<Text>) -> rules.Actor<Text> {
  author = rules.caller(caller)
  if @fits_key_or_member() { author } else { author.ignore_idempotency_key() }
}

// The client gets the same reply as when the library has no room.
pub fn check(fits: Bool) {
  claim succeeds == fits

  if not fits {
    fail error.new_with_cause(507, "the archive is full, so raise STET_MEMORY", :no_memory)
  }
}
