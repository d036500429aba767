// Shares out the server's memory, so that a full archive still has room for requests and
// withdrawals. The library would let data take 75% of it, but that's also where it begins to stop
// large requests.
import error
import runtime
import server/http { Request }
import ./archive { max_candidates }
import ./state { State }

// What the archive is reckoned to take. A manifest takes as much as a tile, and more for each of
// its squares and corners.
const bytes_per_tile = 630
const bytes_per_square = 63
const largest_manifest_bytes = 4 << 20

// What an order works with for each tile in its squares and dates, if no two share a date.
const order_bytes_per_tile = 250

// The server's limit, and how much of it was taken, not counting requests, just before a change.
pub data Memory { limit: Size, used: Size }

pub fn measure() -> Memory {
  limit = runtime.read(:memory_limit) else return Memory { limit: Size.largest(), used: 0 }
  Memory { limit, used: runtime.read(:memory_long_lived) else panic("it's known if the limit is") }
}

fn Memory.share(self, percent: Int) -> Int { @limit / 100 * percent }

// Tiles and manifests are counted, since `used` wavers by several MB, and a full archive should
// stay full. With the server's own memory, they then take about half of the limit.
fn Memory.left_for_archive(self, state: State) -> Int {
  counted = bytes_per_tile * (state.tiles.size() + state.manifests.size())
    + bytes_per_square * state.total_manifest_size()
  @share(45) - (15 << 20) - counted
}

pub fn Memory.fits_tile_or_manifest(self, state: State) -> Bool {
  @left_for_archive(state) > 0 and @fits_key_or_member()
}

// The library keeps these, so they can only be measured.
pub fn Memory.fits_key_or_member(self) -> Bool { @used < @share(53) }

// Withdrawals may take all but what the largest order, or the largest reply, needs.
pub fn Memory.fits_withdrawal(self, state: State) -> Bool {
  // This archive was filled by an older server, or with more memory. It may have no room to keep
  // for requests, and that's no reason to go on sending a bad tile.
  if @left_for_archive(state) < -largest_manifest_bytes { return true }

  largest_order = order_bytes_per_tile * min(state.tiles.size(), max_candidates)
  @used < min(@share(62), @share(75) - largest_order)
}

// With 200M or more, withdrawals get 12 MiB past the last room for anything else, whatever the
// archive holds.
pub proof fn withdrawals_have_room(memory: Memory, state: State, later: Memory) {
  require memory.limit >= 200 << 20 and later.limit == memory.limit
  require later.used <= memory.used + (12 << 20)
  claim if memory.fits_key_or_member() or memory.fits_tile_or_manifest(state) {
    later.fits_withdrawal(state)
  }
}

// A change that adds nothing else still stores its idempotency key.
pub fn Memory.fits_key_of(self, request: Request) -> Bool {
  @fits_key_or_member() or request.header("idempotency-key") is none
}

// The client gets the same reply as when the library has no room.
pub fn check(fits: Bool) {
  claim succeeds == fits

  if not fits {
    fail error.new_with_cause(507, "the archive is full, so raise STET_MEMORY", :no_memory)
  }
}
