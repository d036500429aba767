// The routes that add tiles to the archive, read them back and withdraw them.
import error
import json { Json }
import server/attachments
import server/http { Request, Response, SignedIn }
import server/rules
import server/saved_state { Tx }
import server/verbs { Verbs }
import ./access
import ./labels { CloudCover, GridIndex, Label, Square }
import ./room { Memory }
import ./state { database, Picture, Reason, State, Tile, Withdrawal }

const max_image_bytes = 256 << 20

// A tile from the future would win every tie, so a station's clock may be only this far ahead.
const max_clock_lead = 5m

pub fn add_routes(edit router: http.Router<Text>) {
  router.read("GET /tiles", list)
  router.read("GET /tiles/:id", show)
  router.write("POST /tiles/:id/withdrawal", withdraw)
  router.stream("GET /tiles/:id/image", download)
  router.with(http.Options { max_body: max_image_bytes, stream_body: true }, group => {
    group.write_stream("POST /tiles", upload)
  })
}

// It leaves out who withdrew the tile, since customers see it.
pub data WithdrawalView is Json { at: Moment, reason: Text }

fn withdrawal_view(state: State, id: Str, tile: Tile) -> WithdrawalView? {
  withdrawal = try state.find_withdrawal(id, tile)
  WithdrawalView { at: withdrawal.at, reason: withdrawal.reason }
}

pub data TileView {
  id: Text,
  x: Int,
  y: Int,
  taken_at: Moment,
  cloud: CloudCover,
  bytes: Int,
  sha256: Text,
  url: Text,
  withdrawn: WithdrawalView?,
}

pub TileView is Json { writes_null = true }

// The view has this tile's own label, picture and withdrawal.
pub spec fn shows(shown: TileView, state: State, id: Text) -> Bool {
  state.tiles.row(id) is some(tile)
    and shown.id == id
    and (shown.x == tile.label.square.x and shown.y == tile.label.square.y)
    and (shown.taken_at == tile.label.taken_at and shown.cloud == tile.label.cloud)
    and (shown.bytes == tile.image.blob.size and shown.sha256 == tile.image.sha256)
    and shown.url == "/tiles/{id}/image"
    and shown.withdrawn?.at == state.withdrawal_of(id)?.at
    and shown.withdrawn?.reason == state.withdrawal_of(id)?.reason
}

pub fn view(state: State, id: Str) -> TileView? {
  claim if result is some(shown) { shows(shown, state, id) } else { state.tiles.row(id) is none }

  tile = try state.tiles.get(id)
  Tile { label, image, .. } = tile
  TileView {
    id,
    x: label.square.x,
    y: label.square.y,
    taken_at: label.taken_at,
    cloud: label.cloud,
    bytes: image.blob.size,
    sha256: image.sha256,
    url: "/tiles/{id}/image",
    withdrawn: withdrawal_view(state, id, tile),
  }
}

data SentLabel is http.Query { x: GridIndex, y: GridIndex, taken_at: Moment, cloud: CloudCover }

fn upload(caller: SignedIn<Text>, edit out: http.Stream, request: Request, sent: SentLabel) {
  label = Label {
    square: Square { x: sent.x, y: sent.y },
    taken_at: sent.taken_at,
    cloud: sent.cloud,
  }

  memory = room.measure()
  attachments.receive(
    request,
    rules.caller(caller),
    database.upload_folder(),
    max_image_bytes,
    edit out,
    database,
    (state, tx) => {
      _ = access.writer_for(state, tx, :upload)
      is_past = label.taken_at <= tx.now + max_clock_lead
      error.check(is_past, "taken_at is in the future.", code: "future_tile")
      tx.user_id
    },
    (state, tx, image) => {
      _ = access.writer_for(state, tx, :upload)
      error.check(image.blob.size > 0, "The body has to be the tile's image.", code: "empty_tile")
      reply = save_tile(edit state, edit tx, Tile { label, image, station: tx.user_id }, memory)
      memory.check_key(request)
      reply
    },
  )
}

fn save_tile(edit state: State, edit tx: Tx, take tile: Tile, memory: Memory) -> Response {
  // It refuses just a new tile that has a withdrawn picture, or that there's no room for.
  claim fails
    == (((old state).withdrawn_pictures.row(tile.picture()) is not none
        or not memory.fits_tile_or_manifest(old state))
      and every stored: Text {
        not (old state).is_copy(stored, tile.label, tile.image.sha256)
      })

  if state.find_copy(tile.label, tile.image.sha256) is some(known) {
    return respond(state, 200, known)
  }

  if state.withdrawn_pictures.has(tile.picture()) {
    fail error.conflict("Quality staff have withdrawn this picture.", code: "withdrawn_picture")
  }

  room.check(memory.fits_tile_or_manifest(state))
  id = tx.new_id()
  state.tiles.insert(id, tile)
  respond(state, 201, id)
}

fn respond(state: State, status: u16, id: Str) -> Response {
  http.json_of(status, view(state, id) else panic("the tile was just found or saved"))
}

fn show(caller: SignedIn<Text>, request: Request, id: Str) -> TileView {
  database.read(request, state => {
    _ = access.viewer_for(state, caller, :get_tile)
    error.found(view(state, id))
  })
}

fn download(caller: SignedIn<Text>, edit out: http.Stream, request: Request, id: Str) {
  // It sends no file but the image of the tile that this caller was allowed.
  claim before attachments.send(_, _, file) {
    any tile_to_download(_, asker, asked_id) returned allowed {
      asker.id == caller.id and asked_id == id and file == allowed.image
    }
  }

  tile = database.read(request, state => tile_to_download(state, caller, id))
  folder = database.upload_folder()
  attachments.send(request, folder, tile.image, "application/octet-stream", "{id}.tile", edit out)
}

fn tile_to_download(state: State, caller: SignedIn<Text>, id: Str) -> Tile {
  // Anyone with a role gets the tile that they asked for, but only quality staff a withdrawn one.
  claim if succeeds { state.tiles.row(id) == result }
  claim succeeds
    == (state.tiles.row(id) is not none
      and state.roles.row(caller.id) is some(role)
      and (role is :quality or state.withdrawal_of(id) is none))

  viewer = access.viewer_for(state, caller, :get_tile)
  if state.is_withdrawn(id) and not viewer.may(:get_withdrawn_image) {
    fail error.new(410, "Quality staff have withdrawn this tile.", code: "withdrawn")
  }

  error.found(state.tiles.get(id))
}

pub type PageSize = Int where 1 <= it <= 200
data Wanted is http.Query { x: GridIndex, y: GridIndex, cursor: Text = "", limit: PageSize = 50 }
data TilePage { tiles: List<TileView>, next: Text? }
TilePage is Json { writes_null = true }

// Lists one square's tiles, newest first.
fn list(caller: SignedIn<Text>, request: Request, wanted: Wanted) -> TilePage {
  database.read(request, state => {
    _ = access.viewer_for(state, caller, :browse)
    square = Square { x: wanted.x, y: wanted.y }
    rows = state.tiles.all_by(it => it.place).under(square.number()).reversed()
    page = rows.page(wanted.cursor, wanted.limit, (id, _) => view(state, id))
    TilePage { tiles: page.items, next: page.next }
  })
}

data NewWithdrawal is Json { reason: Reason, label_only: Bool = false }

fn withdraw(caller: SignedIn<Text>, request: Request, id: Str, new: NewWithdrawal) -> Response {
  memory = room.measure()
  database.write(request, memory.drop_key_if_full(caller), (state, tx) => {
    save_withdrawal(edit state, edit tx, id, new, memory)
    respond(state, 200, id)
  })
}

// They have the same square and the same bytes. A tile is its own twin.
spec fn are_twins(state: State, id: Text, other: Text) -> Bool {
  state.tiles.row(id) is some(tile)
    and state.tiles.row(other) is some(twin)
    and tile.label.square == twin.label.square
    and tile.image.sha256 == twin.image.sha256
}

fn save_withdrawal(edit state: State, edit tx: Tx, id: Str, new: NewWithdrawal, memory: Memory) {
  // One that changes nothing needs no room.
  claim succeeds
    == ((old state).roles.row(tx.user_id) == :quality
      and (old state).tiles.row(id) is some(tile)
      and (memory.fits_withdrawal(old state)
        or (old state).withdrawn_pictures.row(tile.picture()) is not none
        or (new.label_only and (old state).withdrawal_of(id) is not none)))

  // It takes the tile and, unless it's label only, all of its twins. It takes no other, and a tile
  // that's already withdrawn keeps its first time and reason.
  claim if succeeds {
    every other: Text {
      is_taken = if new.label_only { other == id } else { are_twins(state, id, other) }
      if is_taken and (old state).withdrawal_of(other) is none {
        state.withdrawal_of(other) == Withdrawal { at: tx.now, by: tx.user_id, reason: new.reason }
      } else {
        state.withdrawal_of(other) == (old state).withdrawal_of(other)
      }
    }
  }

  // Only an ordinary withdrawal bars later uploads, and only those of its tile's picture.
  claim if succeeds {
    every barred: Picture {
      (state.withdrawn_pictures.row(barred) is not none)
        == ((old state).withdrawn_pictures.row(barred) is not none
          or (not new.label_only and state.tiles.row(id)?.picture() == barred))
    }
  }

  _ = access.writer_for(state, tx, :withdraw)
  picture = error.found(state.tiles.get(id)).picture()
  withdrawal = Withdrawal { at: tx.now, by: tx.user_id, reason: new.reason }

  // A bad tile has to be stopped even when the library would refuse other writes. That leaves it to
  // room.stet, which refuses a withdrawal only once it would take the room that requests need.
  tx.allow_when_full()
  is_repeat = if new.label_only {
    state.is_withdrawn(id)
  } else {
    state.withdrawn_pictures.has(picture)
  }

  if is_repeat { return }

  room.check(memory.fits_withdrawal(state))
  if new.label_only {
    state.withdrawals.insert(id, withdrawal)
  } else {
    state.withdrawn_pictures.insert(picture, withdrawal)
  }
}
