// How a saved manifest is shown to its customer: whole, in pieces, or summed up in a list.
import json { Json }
import time { Date }
import ./coverage { MaxDays }
import ./labels { CloudCover }
import ./outline { Corner }
import ./picker { Terms }
import ./state { Dates, Manifest, Saved, State, Unavailable }
import ./tiles { TileView }

pub data ManifestView {
  id: Text,
  created_at: Moment,
  outline: List<Corner>,
  from: Date,
  to: Date,
  max_cloud: CloudCover,
  max_days: MaxDays?,
  window: Dates?,
  tiles: List<TileView>,
  unavailable: List<Unavailable>,
  withdrawn_count: Int,
}

pub ManifestView is Json { writes_null = true }

// The flags aren't saved with a manifest. They're looked up each time, so none can be missed.
pub fn view(state: State, id: Str, saved: Saved) -> ManifestView {
  // It shows the manifest's own tiles, and flags just those that are withdrawn.
  claim result.tiles.size == saved.manifest.tiles.size
  claim every i, tile in result.tiles {
    tile.id == saved.manifest.tiles[i]
      and (tile.withdrawn is not none) == (state.withdrawal_of(tile.id) is not none)
  }

  claim every i, tile in result.tiles { tiles.shows(tile, state, saved.manifest.tiles[i]) }
  claim result.withdrawn_count
    == saved.manifest.tiles.count(it => state.withdrawal_of(it) is not none)

  // The rest is just as it was saved.
  claim result.id == id and result.created_at == saved.created_at
  claim result.outline == saved.manifest.outline
  claim Terms { from: result.from, to: result.to, max_cloud: result.max_cloud }
    == saved.manifest.terms
  claim result.max_days == saved.manifest.max_days
  claim result.window == saved.manifest.window and result.unavailable == saved.manifest.unavailable

  Manifest { terms, max_days, window, unavailable, .. } = saved.manifest
  ManifestView {
    id,
    created_at: saved.created_at,
    outline: saved.manifest.outline,
    from: terms.from,
    to: terms.to,
    max_cloud: terms.max_cloud,
    max_days,
    window,
    tiles: saved.manifest.tiles.map(
      tile => tiles.view(state, tile) else panic("tiles are never removed")
    ),
    unavailable,
    withdrawn_count: state.withdrawn_count(saved.manifest),
  }
}

// A manifest's tiles, and the JSON that comes before and after them.
pub type Pieces { head: Text, tiles: List<TileView>, tail: Text }

// Encodes the manifest with no tiles, and cuts that where they belong. The text that it cuts at can
// only be this field's: a quote inside a JSON string is escaped, and no other field has that name.
pub fn in_pieces(take shown: ManifestView) -> Pieces {
  listed = replace(edit shown.tiles, [])
  frame = json.encode(shown)
  (before, after) = frame.cut_text(`"tiles":[`)
  Pieces { head: before + `"tiles":[`, tiles: listed, tail: after else panic("it has that field") }
}

// Passes the pieces to `add`. Together they are the JSON of the whole ManifestView.
pub fn Pieces.write<E>(self, add: fn(Str) fails E) fails E {
  add(@head)
  for i, tile in @tiles {
    if i > 0 { add(",") }
    add(json.encode(tile))
  }

  add(@tail)
}

pub data Summary {
  id: Text,
  created_at: Moment,
  window: Dates?,
  tile_count: Int,
  unavailable_count: Int,
  withdrawn_count: Int,
}

pub Summary is Json { writes_null = true }

pub fn summary(state: State, id: Str, saved: Saved) -> Summary {
  // A list has no other flag, so it counts each tile that's withdrawn, and no other.
  claim result.withdrawn_count
    == saved.manifest.tiles.count(it => state.withdrawal_of(it) is not none)
  claim result.id == id and result.created_at == saved.created_at
  claim result.window == saved.manifest.window
  claim result.tile_count == saved.manifest.tiles.size
  claim result.unavailable_count == saved.manifest.unavailable.size

  Saved { created_at, manifest } = saved
  Summary {
    id,
    created_at,
    window: manifest.window,
    tile_count: manifest.tiles.size,
    unavailable_count: manifest.unavailable.size,
    withdrawn_count: state.withdrawn_count(manifest),
  }
}
