# Clear Sky Tile Picker
An HTTP service that stores satellite tiles, and assembles a customer's field from clear ones that
were taken as close together in time as possible. Ground stations upload tiles, customers order
manifests, and quality staff withdraw bad tiles. NOTES.md has the rules.

## Running it
```sh
stet build
ADMIN_NAME=boss ADMIN_PASSWORD='a long password' tmp/main
```
It listens on `HOST` and `PORT` (127.0.0.1:8080), and keeps its data in `DATA` (data/). In another
shell:
```sh
api=http://127.0.0.1:8080
field() { grep -o "\"$1\":\"[^\"]*" | head -1 | cut -d'"' -f4; }
enter() { curl -s $api/$1 -d "name=$2&password=a+long+password" | field token; }
as() { token=$1; shift; curl -s -H "Authorization: Bearer $token" "$@"; }

# Anyone can join, and the admin gives them a role.
boss=$(enter login boss) ann=$(enter join ann) cordoba=$(enter join cordoba) quinn=$(enter join quinn)
as $boss -X PUT $api/members/ann/role --json '{"role":"customer"}'
as $boss -X PUT $api/members/cordoba/role --json '{"role":"station"}'
as $boss -X PUT $api/members/quinn/role --json '{"role":"quality"}'

tile=$(as $cordoba "$api/tiles?x=0&y=0&taken_at=2026-11-03T14:00:00Z&cloud=2.5" \
  --data-binary 'any bytes' | field id)
manifest=$(as $ann $api/manifests --json '{"outline":[[0.2,0.2],[1.6,0.3],[0.4,0.9]],
  "from":"2026-11-01","to":"2026-11-30","max_cloud":10}' | field id)
as $ann $api/tiles/$tile/image
as $quinn $api/tiles/$tile/withdrawal --json '{"reason":"striped"}'
as $ann $api/manifests/$manifest
```
The last call shows the manifest, with its one tile now flagged:
```json
{"id":"…","created_at":"…","outline":[…],"from":"2026-11-01","to":"2026-11-30","max_cloud":10.00,
 "max_days":null,"window":{"from":"2026-11-03","to":"2026-11-03"},
 "tiles":[{"id":"…","x":0,"y":0,"taken_at":"2026-11-03T14:00:00.000Z","cloud":2.50,"bytes":9,
   "sha256":"…","url":"/tiles/…/image","withdrawn":{"at":"…","reason":"striped"}}],
 "unavailable":[{"x":1,"y":0,"why":"no_tile"}],"withdrawn_count":1}
```

A customer can trade a few squares for closer dates. Here one square of three was only seen late:
```sh
for shot in 0,12 1,12 2,25; do
  as $cordoba "$api/tiles?x=${shot%,*}&y=5&taken_at=2026-11-${shot#*,}T14:00:00Z&cloud=2" \
    --data-binary "picture $shot"
done
terms='"outline":[[0,5],[3,5],[3,6],[0,6]],"from":"2026-11-01","to":"2026-11-30","max_cloud":10'
as $ann $api/previews --json "{$terms}"
as $ann $api/manifests --json "{$terms,\"max_days\":1}"
```
The preview shows two choices, and the order takes the first by sending its `days` as `max_days`:
```json
{"squares":3,"choices":[
 {"days":1,"window":{"from":"2026-11-12","to":"2026-11-12"},"tile_count":2},
 {"days":14,"window":{"from":"2026-11-12","to":"2026-11-25"},"tile_count":3}]}

{"id":"…",…,"max_days":1,"window":{"from":"2026-11-12","to":"2026-11-12"},"tiles":[{…},{…}],
 "unavailable":[{"x":2,"y":5,"why":"outside_window"}],"withdrawn_count":0}
```

## Memory
Images are on disk, but the rest of the archive is in memory. `STET_MEMORY` sets the limit, which is
otherwise the container's or the machine's. **The least that's supported is 200M, which holds 120,000
tiles. Add 14M for each further 10,000.**

| Tiles | `STET_MEMORY` |
|-|-|
| 120,000 | 200M |
| 260,000 | 400M |
| 500,000 | 740M |
| 1,000,000 | 1450M |

Count each manifest as a tile, and one more for every ten of its squares and corners, so the largest
field's is about 1,000. Count a day's idempotency keys as a tile each, and withdrawals as half of one,
or a whole one if their reasons are long.

- **The archive is full** at about half of the limit, and new tiles and new manifests then get 507. The
  rest is kept for requests and withdrawals, so customers can still read, list and preview, and staff
  can log in. To make room, restart with more memory, or delete manifests.
- **A full archive takes at least 20,000 withdrawals** with reasons of 100 bytes. Full of tiles at 200M,
  it took about 70,000 of those, or 28,000 with reasons of 500 bytes, and more memory takes more. After
  that they get 507, so that customers' requests still fit.
- **Many large requests at once** may not all fit, since room is kept for just one. A read, a preview
  or a login may then get 503, a manifest's reply may be cut short, and an order may get 503 or 500
  `unsure`. Send it again, since an order that was saved is matched.

### Known limits
- **A customer's idempotency keys can fill the archive for a day,** since no caller has a limit on their
  number of keys.
- **An order that's repeated under its key can get 500** even when it's the only request, if thousands
  of its tiles have since been withdrawn with long reasons full of quotes or control characters.
  `GET /manifests/:id` still shows its manifest.

### Upgrading
**When you upgrade a server from before room was kept,** first set `STET_MEMORY` as above. If its
archive is full, raising it by three quarters will do, as from 200M to 350M, though one that's mostly
manifests may then still be full. With less, its data opens, but uploads and new orders get 507 sooner
than they did, and large requests may fail as they used to. Each manifest takes up to 100 more bytes,
and tiles take no more.

A server that's older still needs more on top of that, if its memory is full or nearly so. Otherwise
withdrawals may get 507, or it may not start.
- *From before repeated orders were matched,* add 2 MB for each 10,000 manifests.
- *From before `max_days`,* add a quarter, since each unavailable square takes about 4 more bytes. The
  older server won't start once a manifest has a `why` or a `max_days`.
- *From before `label_only`,* add a tenth, since tiles take about 6% more.

## The API
| Route | Who | What it does |
|-|-|-|
| `POST /join`, `POST /login` | anyone | Takes `name` and `password`, and returns a `token` that lasts 30 days. An account may have 20 sessions, and a login beyond that ends the one that was used longest ago |
| `GET /me`, `POST /logout`, `DELETE /me` | a member | Shows their role, logs out, or deletes the account. That needs `password` ten minutes after a login |
| `PUT /members/:name/role` | an admin | Sets `role` to `customer`, `station`, `quality` or null |
| `POST /tiles?x&y&taken_at&cloud` | a station | Stores the body as a tile, with 201. The same label and bytes again get 200 and the first tile. A withdrawn picture under a new label gets 409 `withdrawn_picture` |
| `GET /tiles?x&y` | a station, quality staff | Lists a square's tiles, newest first |
| `GET /tiles/:id`, `GET /tiles/:id/image` | any role | Shows a tile, or downloads it. A withdrawn tile's image gets 410, except for quality staff |
| `POST /tiles/:id/withdrawal` | quality staff | Withdraws a tile and its twins for good, with a `reason` that customers see. With `"label_only": true`, just that tile |
| `POST /manifests` | a customer | Makes a manifest from `outline`, `from`, `to`, `max_cloud` and an optional `max_days`, with 201. The same order again gets 200 and that manifest, if its answer is the same |
| `POST /previews` | a customer | Takes an order without `max_days`, and lists the windows that it could get. It saves nothing |
| `GET /manifests` | a customer | Lists theirs, newest first, each with its `withdrawn_count` |
| `GET /manifests/:id`, `DELETE /manifests/:id` | its customer | Shows it with the current flags, or deletes it |
| `GET /healthz` | anyone | Says that the server is up |

A list takes `limit` (up to 200) and `cursor`, which is the last page's `next`. An error is
`{"error":"code","message":"…"}`. An order that's repeated with the same `idempotency-key` header
gets the manifest and the status of its first reply. A key lasts a day.

- **The grid.** Square x,y reaches from (x, y) to (x + 1, y + 1), and the grid reaches 1,000,000 each
  way. An outline is one ring of `[x, y]` corners with up to 6 decimal places, which mustn't cross
  or touch itself. It overlaps a square if they share some area, however little, and not if it only
  grazes an edge or a corner.
- **Dates and clouds.** Dates are in UTC, cloud cover is a percentage with up to 2 places, and an
  order's limits are inclusive. A `taken_at` more than 5 minutes ahead is refused.
- **The choice.** The window is the fewest dates that cover every square that can be covered. Within
  it, the tiles span the shortest time. Ties go to the newest, and then to the last upload. If no
  square can be covered, `window` is null.
- **A limit.** With a `max_days` from 1 to 60, the window has at most that many dates, counting both
  ends, and covers as many squares as it can. Ties go to the fewest dates, and then to the newest.
  Its tiles are chosen as above, and the other squares are unavailable.
- **Why a square is unavailable.** Of its tiles in the order's dates, one is acceptable but none is in
  the window (`outside_window`), or else one isn't withdrawn (`too_cloudy`), or all are withdrawn
  (`withdrawn`), or there are none (`no_tile`). A `why` is saved with its manifest, and never changes.
  Manifests from before `max_days` show null for it and for each `why`.
- **A repeated order** gets 200 and a manifest that the customer already has, as `GET /manifests/:id`
  shows it. No manifest is added, so that works when the quota is full. It needs both of these:
  - *The order is the same,* in its `outline`, `from`, `to`, `max_cloud` and `max_days`. Numbers are
    compared by value, and a `max_days` of null is the same as none. The outline has the same corners
    in the same order, counting any that repeat.
  - *Its answer is the same:* a new manifest would have just the same tiles and each `why`. If an
    upload or a withdrawal has changed those, the order gets 201 and a new manifest. So ordering again
    still replaces a withdrawn tile, or picks up a better one, even one that only wins a tie.

  If several manifests match, the order gets the newest. One with a `why` of null never matches. An
  order under a new `idempotency-key` is matched like any other.
- **A preview** has the field's number of `squares`, and its `choices`: each window that the order
  would get with some limit or with none, narrowest first. To order one, send its `days` as
  `max_days`, or no limit if that's over 60. A preview is refused as its order would be, but works
  when the quota or the archive is full.
- **Withdrawals.** Tiles are *twins* if they have the same square and the same bytes, whatever their
  time, cloud cover or station. Quality staff choose between two kinds:
  - *If the picture is bad,* leave `label_only` out. This ordinary withdrawal takes all the twins too,
    and no station can send those bytes for that square under a new label. **A square's identical
    blank pictures are twins too,** even from different passes, so withdrawing one takes them all and
    refuses later ones.
  - *If the picture is good and only its label is wrong,* send `"label_only": true`. The twins stay,
    and the station can send the picture again with the right label. If the picture proves bad after
    all, withdraw the same tile again without `label_only`.

  A tile keeps the time and reason of the first withdrawal that took it, and no withdrawal undoes
  another. Those that were stored before `label_only` existed count as label only, so repeat one to
  take its twins.
- **Sizes.** An image may have 256 MiB. An order may have 1,000 corners, 10,000 squares, and
  1,000,000 tiles in those squares and dates, which takes a second or two, as does its preview. A
  customer may keep 10,000 manifests, with 1,000,000 squares and corners in all.

## What's proved, and what's tested
The proofs trust the library's store, its indexes and its sign-in. They say what's true of a request
that succeeds, and not that it will succeed: it may still be refused, or run out of memory or time.

**Proved of every order,** against the whole archive as it was when the order was assembled
(src/promises.stet):
- Each square that the outline overlaps is listed once, with a tile of that square or as unavailable,
  and no other square is. Here "overlaps" means that an edge passes through the square's inside, or
  that the outline goes around its center (src/overlap.stet). That this is the same as sharing some
  area is only tested, down to slivers of a millionth and out to the grid's edges.
- No tile is withdrawn, too cloudy or outside the order's dates. A square is unavailable only if it
  has no acceptable tile or, with a `max_days`, none in the window.
- The window has no more dates than `max_days`, and no window within that limit covers more squares.
  Of those that cover as many, none has fewer dates, or as few and is newer.
- Each `why` is the first reason that fits that square's tiles in the order's dates.
- The window runs from the earliest tile's date to the latest's. No narrower window of dates serves
  the same squares, and none as narrow is newer. The same holds for the span of time within those
  dates.
- Within that span each square gets its newest tile, and a tie goes to the last upload. The proof
  takes the greatest id to be the last. That ids rise is only tested.

**Proved of every preview** (src/assembly.stet):
- Only a customer gets one, and it's for the outline, dates and cloud limit that were sent.
- It counts the field's squares. Its choices are just the windows that the order would get with some
  `max_days` or with none, each once and narrowest first.
- If the archive hasn't changed, ordering a choice gives just that window and that number of tiles.

**Proved of saving and showing:**
- The manifest that an order saves is for the outline, dates and limits that were sent. If one of its
  tiles was withdrawn meanwhile, it's assembled again, and keeps all of the promises above.
- An order is matched if, and only if, its customer already has a manifest with the same outline,
  dates, limits and answer. A match adds no manifest and takes no quota. Of several, it gets the
  newest, again going by id.
- Those two are proved of the step that saves or matches. That the reply then has that manifest, and
  its 200 or 201, is only tested. So are repeats under an idempotency key.
- `GET /manifests/:id` shows a manifest as it was saved, with each tile's own label. Just the withdrawn
  tiles are flagged, and `withdrawn_count` is their number.
- A manifest's counts in a list are right too. That a page has the right manifests, under the right
  ids, is only tested.
- A saved manifest is shown or listed only to its customer, and only while they have that role.
- `GET /manifests/:id` gives away nothing about someone else's manifest, timing aside. For the other
  routes that's only tested.
- A download is the image of the tile that was asked for. Any member with a role is allowed it, but
  only quality staff if it's withdrawn. Sending its bytes is only tested.

**Proved of the steps that save a withdrawal and an upload,** where "the same bytes" means the same
SHA-256:
- A withdrawal gives its time and reason to the named tile and, unless it's label only, to all of its
  twins. It takes no other tile, and one that was already withdrawn keeps its first time and reason.
- An ordinary withdrawal *bars* its picture in that square, and a label-only one bars nothing.
- A barred picture is refused under a new label, but not under one that it's already stored with.
- Otherwise, a tile or quality staff's withdrawal of a stored tile is refused just when it would add
  something and src/room.stet finds no room for it.

That the routes hand these steps what was sent is only tested. So is that an upload is stored with its
own square, time, cloud cover and bytes.

**Proved of every route,** and also checked at each change:
- Only an admin gives a role, only a station adds a tile, and only quality staff withdraw one.
- A manifest has no withdrawn tile at the moment that it's saved, even if the order raced a withdrawal.
- Once a picture is barred it stays so, and gets no new tile, even if the upload raced the withdrawal.
- A tile, a withdrawal or a manifest never changes, and only its customer can delete a manifest.

**Proved of memory:** a new manifest is saved only if src/room.stet finds room for it. From 200M up, it
allows withdrawals for 12 MiB past the last point at which it allows a tile, a manifest, a key or a
sign-up. That 20,000 withdrawals fit in that, and requests in what's left, is only tested.

**Checked at each change,** but not proved: the quota.

**Only tested:**
- Which orders and previews are refused, for a bad outline or for too many corners, squares or tiles.
- What still works when the quota or the archive is full, and the figures under Memory.
- How requests and replies are read and written, the roles that the other routes ask for, the limits
  on an upload, and what goes when an account is deleted.
- Races, that uploads don't wait for a preview, and that crashes and disk faults lose nothing that was
  acknowledged.

The whole server is also compared with a plain list of tiles, over generated uploads, withdrawals,
orders, deletions, previews and power losses.

test/largest_inputs.stet runs the largest image, field and outline through the built server. test/revoking_when_full.stet
and test/all_room_used_by_manifests.stet fill its memory, and test/long_reads.stet lists a full quota with too
little. test/crowded_square.stet times 40,000 uploads to one square, and the three test/upgrade scripts
start on older servers' data. The gate leaves out the scripts in slow/, which take minutes each, and up
to 5 GB of disk. Each says at its top what it tries.
```sh
stet build
export PROGRAM=$PWD/tmp/main PORT=8099 URL=http://127.0.0.1:8099
for script in busy_station orders_as_archive_fills two_bad_passes upgrade_from_before_room largest_order; do
  DATA=$(mktemp -d) stet run slow/$script.stet
done
for filling in whole_passes scattered_dates one_square keyed_uploads; do
  DATA=$(mktemp -d) FILLING=$filling stet run slow/all_room_used_by_tiles.stet
done
```
