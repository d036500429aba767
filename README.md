# Clear Sky Tile Picker
This is an HTTP service that stores satellite pictures of farmland, and puts a customer's field together
from clear ones that were taken as close together in time as possible.

The land is divided into a grid of *squares*, and a *tile* is one picture of one square. Ground stations
upload tiles, each with its time and cloud cover. A customer sends an *order*, which has a field's
outline, a range of dates and a cloud limit. They get a *manifest*, which is a fixed list of one tile to
download for each square, and of the squares that have none. Quality staff withdraw bad tiles, which are
then flagged in every manifest that used them.

This page has [an example](#trying-it), [the API](#the-api), [what's proved](#whats-proved-and-whats-tested),
[memory and upgrades](#operating-a-server) and [a guide to the code](#working-on-it). SPEC.md is the
owner's brief, and NOTES.md has the rules that must always hold.

## Trying it
Build the server, and start it with a name and a password for its admin.
```sh
stet build
ADMIN_NAME=boss ADMIN_PASSWORD='a long password' tmp/main
```
The server listens on `HOST` and `PORT` (127.0.0.1:8080), and keeps its data in `DATA` (data/). Run this
in another shell. It signs up three members, uploads a tile, orders a field and withdraws the tile.
```sh
api=http://127.0.0.1:8080
field() { grep -o "\"$1\":\"[^\"]*" | head -1 | cut -d'"' -f4; }
enter() { curl -s $api/$1 -d "name=$2&password=a+long+password" | field token; }
as() { token=$1; shift; curl -s -w '\n' -H "Authorization: Bearer $token" "$@"; }

# Anyone can join, and the admin gives them a role.
boss=$(enter login boss) ann=$(enter join ann) cordoba=$(enter join cordoba) quinn=$(enter join quinn)
as $boss -X PUT $api/members/ann/role --json '{"role":"customer"}'
as $boss -X PUT $api/members/cordoba/role --json '{"role":"station"}'
as $boss -X PUT $api/members/quinn/role --json '{"role":"quality"}'

tile=$(as $cordoba "$api/tiles?x=0&y=0&taken_at=2026-11-03T14:00:00Z&cloud=2.5" \
  --data-binary 'any bytes' | field id)
manifest=$(as $ann $api/manifests --json '{"outline":[[0.2,0.2],[1.6,0.3],[0.4,0.9]],
  "from":"2026-11-01","to":"2026-11-30","max_cloud":10}' | field id)
as $ann $api/tiles/$tile/image
as $quinn $api/tiles/$tile/withdrawal --json '{"reason":"striped"}'
as $ann $api/manifests/$manifest
```
The last call shows the manifest, with its one tile now flagged:
```json
{"id":"…","created_at":"…","outline":[…],"from":"2026-11-01","to":"2026-11-30","max_cloud":10.00,
 "max_days":null,"window":{"from":"2026-11-03","to":"2026-11-03"},
 "tiles":[{"id":"…","x":0,"y":0,"taken_at":"2026-11-03T14:00:00.000Z","cloud":2.50,"bytes":9,
   "sha256":"…","url":"/tiles/…/image","withdrawn":{"at":"…","reason":"striped"}}],
 "unavailable":[{"x":1,"y":0,"why":"no_tile"}],"withdrawn_count":1}
```

A customer can trade a few squares for closer dates. Here one square of three was only seen late:
```sh
for shot in 0,12 1,12 2,25; do
  as $cordoba "$api/tiles?x=${shot%,*}&y=5&taken_at=2026-11-${shot#*,}T14:00:00Z&cloud=2" \
    --data-binary "picture $shot"
done
terms='"outline":[[0,5],[3,5],[3,6],[0,6]],"from":"2026-11-01","to":"2026-11-30","max_cloud":10'
as $ann $api/previews --json "{$terms}"
as $ann $api/manifests --json "{$terms,\"max_days\":1}"
```
The preview shows two choices, and the order takes the first by sending its `days` as `max_days`:
```json
{"squares":3,"choices":[
 {"days":1,"window":{"from":"2026-11-12","to":"2026-11-12"},"tile_count":2},
 {"days":14,"window":{"from":"2026-11-12","to":"2026-11-25"},"tile_count":3}]}

{"id":"…",…,"max_days":1,"window":{"from":"2026-11-12","to":"2026-11-12"},"tiles":[{…},{…}],
 "unavailable":[{"x":2,"y":5,"why":"outside_window"}],"withdrawn_count":0}
```

## The API
| Route | Who | What it does |
|-|-|-|
| `POST /join`, `POST /login` | anyone | Takes `name` and `password`, and returns a `token` that lasts 30 days. An account may have 20 sessions, and a login beyond that ends the one that was used longest ago |
| `GET /me`, `POST /logout`, `DELETE /me` | a member | Shows their role, logs out, or deletes the account. That needs `password` ten minutes after a login |
| `PUT /members/:name/role` | an admin | Sets `role` to `customer`, `station`, `quality` or null |
| `POST /tiles?x&y&taken_at&cloud` | a station | Stores the body as a tile, with 201. The same label and bytes again get 200 and the first tile. A withdrawn picture under a new label gets 409 `withdrawn_picture` |
| `GET /tiles?x&y` | a station, quality staff | Lists a square's tiles, newest first |
| `GET /tiles/:id`, `GET /tiles/:id/image` | any role | Shows a tile, or downloads it. A withdrawn tile's image gets 410, except for quality staff |
| `POST /tiles/:id/withdrawal` | quality staff | Withdraws a tile and its twins for good, with a `reason` that customers see. With `"label_only": true`, just that tile |
| `POST /manifests` | a customer | Makes a manifest from `outline`, `from`, `to`, `max_cloud` and an optional `max_days`, with 201. The same order again gets 200 and that manifest, if its answer is the same |
| `POST /previews` | a customer | Takes an order without `max_days`, and lists the windows that it could get. It saves nothing |
| `GET /manifests` | a customer | Lists theirs, newest first, each with its `withdrawn_count` |
| `GET /manifests/:id`, `DELETE /manifests/:id` | its customer | Shows it with the current flags, or deletes it |
| `GET /healthz` | anyone | Says that the server is up |

A member sends their token as `Authorization: Bearer`. A list takes a `limit` from 1 to 200, and a
`cursor`, which is the last page's `next`. An error looks like `{"error":"code","message":"…"}`.

### Fields, dates and clouds
Square x,y reaches from (x, y) to (x + 1, y + 1), and the grid reaches 1,000,000 each way. An outline is
one ring of `[x, y]` corners with up to 6 decimal places, which mustn't cross or touch itself. It
overlaps a square if they share some area, however little, and not if it only grazes an edge or a corner.

Dates are in UTC, and cloud cover is a percentage with up to 2 places. An upload is refused if its
`taken_at` is more than 5 minutes ahead.

### How tiles are chosen
A tile is *acceptable* if it isn't withdrawn, and is within the order's dates and cloud limit. Those
limits are inclusive.

1. **The window** is the fewest dates that cover every square that has an acceptable tile, and a tie
   goes to the newest. If no square has one, `window` is null.
2. **A `max_days`** from 1 to 60 changes that. The window then has at most that many dates, counting both
   ends, and covers as many squares as it can. Ties go to the fewest dates, and then to the newest.
3. **Within the window,** the tiles span the shortest time. Ties go to the newest, and then to the last
   upload.

A square that gets no tile is listed as unavailable, with the first `why` that fits its tiles in the
order's dates.

| `why` | What it means |
|-|-|
| `outside_window` | It has an acceptable tile, but none in the window |
| `too_cloudy` | It has a tile that isn't withdrawn, but each of those is too cloudy |
| `withdrawn` | It has tiles, but all of them are withdrawn |
| `no_tile` | It has no tiles |

A `why` is saved with its manifest, and never changes. Manifests from before `max_days` show null for it
and for each `why`.

### Previews
A preview has the field's number of `squares`, and its `choices`. Those are the windows that the order
would get with some `max_days` or with none, narrowest first. To order one, send its `days` as
`max_days`, or no limit if that's over 60. A preview is refused as its order would be, but works when
the quota or the archive is full.

### Repeated orders
A repeated order gets 200 and a manifest that the customer already has, as `GET /manifests/:id` shows
it. No manifest is added, so that works when the quota is full. It needs both of these:
- **The order is the same,** in its `outline`, `from`, `to`, `max_cloud` and `max_days`. Numbers are
  compared by value, and a `max_days` of null is the same as none. The outline has the same corners in
  the same order, counting any that repeat.
- **Its answer is the same,** so a new manifest would have just the same tiles and each `why`. If an
  upload or a withdrawal has changed those, the order gets 201 and a new manifest. So ordering again
  still replaces a withdrawn tile, or picks up a better one, even one that only wins a tie.

If several manifests match, the order gets the newest. One with a `why` of null never matches.

An order that's repeated with the same `idempotency-key` header gets the manifest and the status of its
first reply. A key lasts a day. An order under a new key is matched like any other.

### Withdrawals
Tiles are *twins* if they have the same square and the same bytes, whatever their time, cloud cover or
station. Quality staff choose between two kinds of withdrawal:
- **If the picture is bad,** leave `label_only` out. This ordinary withdrawal takes all the twins too,
  and no station can send those bytes for that square under a new label. A square's identical blank
  pictures are twins too, even from different passes, so withdrawing one takes them all and refuses
  later ones.
- **If the picture is good and only its label is wrong,** send `"label_only": true`. The twins stay, and
  the station can send the picture again with the right label. If the picture proves bad after all,
  withdraw the same tile again without `label_only`.

A tile keeps the time and reason of the first withdrawal that took it, and no withdrawal undoes another.

### Sizes
An image may have 256 MiB, and a withdrawal's reason 500 bytes. An order may have 1,000 corners, 10,000
squares, and 1,000,000 tiles in those squares and dates, which takes a second or two, as does its
preview. A customer's *quota* is 10,000 manifests, with 1,000,000 squares and corners in all.

## What's proved, and what's tested
The proofs trust the library's store, its indexes and its sign-in. They say what's true of a request
that succeeds, and not that it will succeed: it may still be refused, or run out of memory or time.

### Proved of every order
These hold against the whole archive as it was when the order was assembled. They're defined in
src/promises.stet.
- Each square that the outline overlaps is listed once, with a tile of that square or as unavailable,
  and no other square is. Here "overlaps" means that an edge passes through the square's inside, or
  that the outline goes around its center (src/overlap.stet). That this is the same as sharing some
  area is only tested, down to slivers of a millionth and out to the grid's edges.
- No tile is withdrawn, too cloudy or outside the order's dates. A square is unavailable only if it
  has no acceptable tile or, with a `max_days`, none in the window.
- The window has no more dates than `max_days`, and no window within that limit covers more squares.
  Of those that cover as many, none has fewer dates, or as few and is newer.
- Each `why` is the first reason that fits that square's tiles in the order's dates.
- The window runs from the earliest tile's date to the latest's. No narrower window of dates serves
  the same squares, and none as narrow is newer. The same holds for the span of time within those
  dates.
- Within that span each square gets its newest tile, and a tie goes to the last upload. The proof
  takes the greatest id to be the last. That ids rise is only tested.

### Proved of every preview
These claims are in src/previews.stet and src/orders.stet.
- Only a customer gets one, and it's for the outline, dates and cloud limit that were sent.
- It counts the field's squares. Its choices are just the windows that the order would get with some
  `max_days` or with none, each once and narrowest first.
- If the archive hasn't changed, ordering a choice gives just that window and that number of tiles.

### Proved of saving and showing
- The manifest that an order saves is for the outline, dates and limits that were sent. If one of its
  tiles was withdrawn meanwhile, it's assembled again, and keeps all of the promises above.
- An order is matched if, and only if, its customer already has a manifest with the same outline,
  dates, limits and answer. A match adds no manifest and takes no quota. Of several, it gets the
  newest, again going by id.
- Those two are proved of the step that saves or matches. That the reply then has that manifest, and
  its 200 or 201, is only tested. So are repeats under an idempotency key.
- `GET /manifests/:id` shows a manifest as it was saved, with each tile's own label. Just the withdrawn
  tiles are flagged, and `withdrawn_count` is their number. Sending that as JSON, in pieces, is only
  tested.
- A manifest's counts in a list are right too. That a page has the right manifests, under the right
  ids, is only tested.
- A saved manifest is shown or listed only to its customer, and only while they have that role.
- `GET /manifests/:id` gives away nothing about someone else's manifest, timing aside. For the other
  routes that's only tested.
- A download is the image of the tile that was asked for. Any member with a role is allowed it, but
  only quality staff if it's withdrawn. Sending its bytes is only tested.

### Proved of the steps that save a withdrawal and an upload
Here two images count as the same bytes if they have the same SHA-256.
- A withdrawal gives its time and reason to the named tile and, unless it's label only, to all of its
  twins. It takes no other tile, and one that was already withdrawn keeps its first time and reason.
- An ordinary withdrawal *bars* its picture in that square, and a label-only one bars nothing.
- A barred picture is refused under a new label, but not under one that it's already stored with.
- Otherwise, a tile or quality staff's withdrawal of a stored tile is refused just when it would add
  something and src/room.stet finds no room for it.

That the routes hand these steps what was sent is only tested. So is that an upload is stored with its
own square, time, cloud cover and bytes.

### Proved of every route
The server also checks these at each change (src/state.stet).
- Only an admin gives a role, only a station adds a tile, and only quality staff withdraw one.
- A manifest has no withdrawn tile at the moment that it's saved, even if the order raced a withdrawal.
- Once a picture is barred it stays so, and gets no new tile, even if the upload raced the withdrawal.
- A tile, a withdrawal or a manifest never changes, and only its customer can delete a manifest.

### Proved of memory
A new manifest is saved only if src/room.stet finds room for it. From 200M up, it allows withdrawals
for 12 MiB past the last point at which it allows a tile, a manifest, a key or a sign-up. That 20,000
withdrawals fit in that, and requests in what's left, is only tested.

### Checked, or only tested
The quota is checked at each change, but isn't proved. These are only tested:
- An order or a preview is refused for a bad outline, or for too many corners, squares or tiles.
- The server goes on working as this page says when the quota or the archive is full, and the figures
  under Memory hold.
- Requests and replies are read and written correctly, the other routes ask for the right roles, an
  upload keeps to its limits, and deleting an account takes just what it should.
- Requests that race get right answers, uploads don't wait for a preview, and crashes and disk faults
  lose nothing that was acknowledged.

The whole server is also compared with a plain list of tiles, over generated uploads, withdrawals,
orders, deletions, previews and power losses.

## Operating a server
### Memory
Images are on disk, but the rest of the archive is in memory. `STET_MEMORY` sets the limit, which is
otherwise the container's or the machine's. **The least that's supported is 200M, which holds 120,000
tiles. Add 14M for each further 10,000.**

| Tiles | `STET_MEMORY` |
|-|-|
| 120,000 | 200M |
| 260,000 | 400M |
| 500,000 | 740M |
| 1,000,000 | 1450M |

Count each manifest as a tile, and one more for every ten of its squares and corners, so the largest
field's is about 1,000. Count a day's idempotency keys as a tile each, and withdrawals as half of one,
or a whole one if their reasons are long.

- **The archive is full** at about half of the limit, and new tiles and new manifests then get 507. The
  rest is kept for requests and withdrawals, so customers can still read, list and preview, and staff
  can log in. To make room, restart with more memory, or delete manifests.
- **A full archive takes at least 20,000 withdrawals** with reasons of 100 bytes. Full of tiles at 200M,
  it took about 70,000 of those, or 28,000 with reasons of 500 bytes, and more memory takes more. After
  that they get 507, so that customers' requests still fit.
- **Many large requests at once** may not all fit, since room is kept for just one. A read, a preview
  or a login may then get 503, a manifest's reply may be cut short, and an order may get 503 or 500
  `unsure`. Send it again, since an order that was saved is matched.

### Known limits
- **A customer's idempotency keys can fill the archive for a day,** since no caller has a limit on their
  number of keys.
- **An order that's repeated under its key can get 500** even when it's the only request, if thousands
  of its tiles have since been withdrawn with long reasons full of quotes or control characters.
  `GET /manifests/:id` still shows its manifest.

### Upgrading
A new server opens any older one's data, but may need more memory.

**From before room was kept for requests,** first set `STET_MEMORY` as above. If the archive is full,
raising it by three quarters will do, as from 200M to 350M, though one that's mostly manifests may then
still be full. With less, its data opens, but uploads and new orders get 507 sooner than they did, and
large requests may fail as they used to. Each manifest takes up to 100 more bytes, and tiles take no
more.

A server that's older still needs more on top of that, if its memory is full or nearly so. Otherwise
withdrawals may get 507, or it may not start.
- **From before repeated orders were matched,** add 2 MB for each 10,000 manifests.
- **From before `max_days`,** add a quarter, since each unavailable square takes about 4 more bytes. The
  older server won't start once a manifest has a `why` or a `max_days`.
- **From before `label_only`,** add a tenth, since tiles take about 6% more. Its withdrawals count as
  label only, so repeat one to take its twins.

## Working on it
| In src/ | What's there |
|-|-|
| main | The server starts here |
| accounts, tiles, orders, manifests | These have the routes, and manifest_views has what a manifest's reply shows |
| state, labels, access, room | These say what's stored, who may do what, and how memory is divided |
| assembly, previews, matching | These make a manifest or a preview, and save or match the manifest |
| outline, archive | These find a field's squares, and then their tiles |
| picker, window, coverage | These choose the window and the tiles |
| promises, overlap, manifest_privacy, `*_lemmas` | Only the proofs use these |
| scenes/ | These tests run the whole server on a simulated machine, with a file for each subject |

A module's own tests are beside it, in a .tests file. A change has to pass both of these:
```sh
stet prove --thorough
stet test --thorough --scripts
```
The second also runs the scripts in test/, which call the built server through test/helpers/api.stet.
They try the largest inputs, a crowded square, full memory and older servers' data, and each says at its
top what it does. The scripts in slow/ take minutes each, and up to 5 GB of disk, so run them by hand:
```sh
stet build
export PROGRAM=$PWD/tmp/main PORT=8099 URL=http://127.0.0.1:8099
for script in busy_station largest_order orders_as_archive_fills two_bad_passes \
    upgrade_from_before_room; do
  DATA=$(mktemp -d) stet run slow/$script.stet
done
for filling in whole_passes scattered_dates one_square keyed_uploads; do
  DATA=$(mktemp -d) FILLING=$filling stet run slow/all_room_used_by_tiles.stet
done
```
