# Reviews

## 2027-01-08, at 8bf98a4
Two bugs, both seen only once the archive has filled memory. I found no wrong manifest, no lost data,
and no way to reach what's someone else's.

### Bugs, worst first
Both begin this way, and came out the same in two runs from an empty folder:
- Start the server with `STET_MEMORY=200M`. Upload a small tile for each square from 0,0 to 99,99,
  with `taken_at=2026-11-03T14:00:00Z&cloud=2`.
- Order `{"outline":[[0,0],[100,0],[100,H],[0,H]],"from":"2026-11-01","to":"2026-11-30","max_cloud":10}`
  with an H of 20, 50 and 100, which makes three manifests.
- Upload tiles to other squares until they get 507, which takes about 200,000. Withdraw the tile of
  99,99. From then on, send one request at a time.

1. **A customer can't read a large manifest that they already have.**
   - *Input:* `GET /manifests/:id` for the one with 5,000 tiles, or the one with 10,000.
   - *Right answer:* 200 and the manifest, with its flag. It was acknowledged and is within the limits,
     and it's where the customer finds their downloads and which tile was withdrawn (SPEC.md, and
     rule 5). NOTES.md has a full archive refuse only uploads and orders, and README.md warns of a 503
     only for a preview.
   - *What it did:* 503 `unavailable`, "the service is low on memory right now", and the same after 30
     idle seconds. The list shows a `withdrawn_count` of 1, but not which tile. The one with 10,000
     still got 503 after a restart, and was shown at 260M. The one with 2,000 was always shown. After
     many more withdrawals, one with 3,000 got 503 too.
2. **A large order gets 500, and is told that it may have been saved.**
   - *Input:* (a) the order with an H of 50 again, with no key; (b) the order with an H of 100 and a
     `max_cloud` of 11.
   - *Right answer:* by NOTES.md, (a) gets 200 and its manifest, and (b) gets 507. There is room to
     assemble (a), since that field with a `max_cloud` of 11 gets as far as its 507.
   - *What it did:* both got 500 `unsure`, "it may have been done, so check before you try again".
     Nothing was saved. Half a minute later a new order for (a)'s field got 201, while (a) still got
     500. An earlier closing note reported (b), but NOTES.md still promises 507.

### For the owner to decide
I saw each of these. They're deliberate or the library's way, but could hurt someone.
- **Withdrawals can use up their reserve.** In the full archive above, about 19,000 withdrawals with a
  one-line reason worked. The next got 507, and its tile could still be downloaded. That's less than
  two passes over the largest field. NOTES.md says that the reserve "keeps withdrawals working".
- **A station that sends an `idempotency-key` can upload only 100,000 tiles a day.** The next got 429
  `too_many` with a `retry-after` of nearly 24 hours, and got 429 after a restart too. With no key it
  got 201. README.md doesn't give this limit, and NOTES.md says "There's no rate limit".
- **A tile whose image is lost or damaged still goes into new manifests.** I changed, cut short and
  removed image files. No wrong bytes were sent, but each download got 503 "it can't be done now".
  The station's good copy got 200 and mended nothing, and a new order chose that tile over a sound one.
- **A keyed repeat of an upload shows a withdrawn tile as good.** It got 201 and `"withdrawn":null`,
  after the tile was withdrawn and the station had lost its role.
- **An order's own reply can have a flagged tile,** though NOTES.md says that a new manifest "never
  starts out flagged". With withdrawals racing them, 267 of 1,926 replies of 201 had one. No such
  withdrawal was dated before its manifest, and the flag is true, but a client has to look for it.
- **The largest order doesn't survive a race with a withdrawal.** With 1,000,000 tiles over six years,
  it got the 422 that NOTES.md allows in four tries of four. The message says to "ask for less at
  once", where NOTES.md says to send it again.

### What else I tried, with nothing wrong
All of it was on the built server.
- **A model of my own,** with exact clipping and a search of every window. It agreed on 4,845 orders
  and their previews: squares, tiles, each `why`, flags, and 200 or 201. They had slivers, the grid's
  corners, ties, midnight to the microsecond, 1969, a leap day, 60 and 61 dates, both kinds of
  withdrawal, deletions and kills.
- **Odd input:** time zones, leap seconds, the years 0 and 9999, exponents, 40,000 repeated corners,
  accented names, odd reasons, another list's cursor, and a key reused for another body.
- **Strangers:** each other role and another customer on a manifest, a leaver's name taken again, a role
  or an account removed during an upload, and a resumed download of a withdrawn tile.
- **Races and restarts:** 40 copies of an order or an upload at once, and ten kills while eight callers
  uploaded, ordered and withdrew. All that was acknowledged was still there.
- **Files:** uploads that were cut short, chunked, gzipped or 45 seconds long. A journal that's cut
  short, or in use by another server, stops the start with a clear message.
- **The limits:** a 256 MiB image, 1,000 corners over 10,000 rows, and 10,000 manifests. With 1,000,000
  tiles at scattered times, an order or a preview took 2 to 2.6 s, and a restart 5 s.

I didn't try a full disk, a power loss or an upgrade.

## 2027-01-08, second review, at 14a7659
The code is the same, so the two bugs above still stand. I found two more, and both begin while the
archive still has room. I found no wrong manifest and no lost data.

### Bugs, worst first
Both begin this way, and came out the same in two runs from an empty folder:
- Start the server with `STET_MEMORY=400M`. A *pass* is a small tile for each square from 0,0 to 99,99,
  at 14:00:00Z with `cloud=2`. There's one a day from 2026-01-01.
- *The order* is `{"outline":[[0,0],[100,0],[100,100],[0,100]],"from":"2026-01-01","to":"2026-12-31",
  "max_cloud":10}`.
- After the first pass, Bob sends it with each whole `max_cloud` from 2 to 51, which makes 50 manifests.
- Upload the other passes, and then send one request at a time. The archive is full at about 410,000
  tiles, or 41 passes.

1. **An order that's within the limits gets 500, though the archive isn't full.**
   - *Input:* after 33 passes, Ann sends the order.
   - *Right answer:* 201 and a manifest. It has a third of the 1,000,000 tiles that README.md allows,
     and README.md says that the largest "fit in memory while the archive isn't full". Uploads still
     get 201, and the archive has a fifth of its room left.
   - *What it did:* 500 `unsure`, "the service is low on memory right now: it may have been done", on
     every try. Nothing was saved. After 30 passes it got 201, and so it did at 600M.
   - *On a larger server:* with 950,000 to 1,000,000 tiles and uploads still working, an order over
     about 950,000 of them got 500 every time at 900M. At 850M, so did one over just 110,000. At 1G it
     usually worked alone, but of two at once, one got 500. README.md's "about 650 MB" for a million
     tiles would lead an operator to such a size.
2. **Previews and a customer's list get 500 once memory is nearly full, and from then on.**
   - *Input:* after 36 passes, Bob sends (a) the order to `POST /previews`, and (b) `GET /manifests`.
   - *Right answer:* 200 for both. README.md says that a preview "works when the quota or the archive
     is full", and that one which needs more memory gets 503. NOTES.md has a full archive refuse only
     uploads and orders. The list is how Bob learns which of his manifests have a withdrawn tile, and
     he has used half of his quota.
   - *What it did:* both got 500 `over_cpu`, "this needs more CPU time than a request's limit of
     250 ms", though nothing else was running and uploads got 201. Once the archive was full, neither
     an idle minute nor a restart helped. A list with `limit=20` worked, and so did a preview of ten
     dates. At 600M both worked, in under a second.
   - *At README.md's own figure:* it says that 200 MB is "enough for 10,000 squares with tiles on any
     of 120 dates". I filled 200M with passes, which took 20, and the preview got 500 in ten tries of ten.
   - *One customer can set it off for another:* after 33 passes, Bob's preview and list work, but both
     get that 500 for a second or two after Ann's order fails as in bug 1.
   - A faster machine may need more tiles or manifests to show this.

### For the owner to decide
I saw each of these. They're the library's way, but could hurt someone.
- **A 21st login ends one of the account's other sessions.** README.md says that a token lasts 30 days.
  After 21 more logins as a station, its first token got 401 on an upload. Stations that share an
  account, or a script that logs in at each run, could meet that.
- **An idempotency key lasts a day,** and README.md gives no limit. After a newer tile came, a keyed
  repeat got its first manifest at 23 hours, and a second manifest at 25.
- **A download that has begun outlasts a withdrawal.** A slow one of 64 MiB still finished 40 seconds
  after its tile was withdrawn and its customer had lost their role.
- **The server starts without its images.** With `blobs` moved out of the data folder, `/healthz` said
  "ok" and a download got 503. Putting the folder back mended it.
- **With a `STET_MEMORY` of 100M or less, nobody could log in once the archive had filled.** A login got
  503, so staff with no token couldn't withdraw a tile. At 200M and 400M logins worked.

### What else I tried, with nothing wrong
- **Upgrades,** from builds of b43ba33, 19e146a and c6e5187, each filled to its 507 at 64M and then given
  the extra memory that README.md asks for. Each started twice, showed an old manifest as it was, and
  took 200 withdrawals. Going back to b43ba33 was refused, since it would have lost those.
- **A full archive at 200M:** deleting the largest manifests, and deleting accounts with 10,000 small
  manifests or 30 large ones, which freed their memory. Logins and a change of role still worked after
  withdrawals had used up their reserve.
- **Load, with memory to spare:** twelve orders at once over 950,000 tiles, such orders during steady
  uploads, a list of a full quota, and deleting that account during uploads.
- **Files:** resumed downloads of a sound and a damaged image, a kill during an upload, and `blobs`
  behind a link. Repeated and refused uploads left no files behind. Starting with an older journal, or
  with none, for some seconds deleted no images.
- **Odd input:** corners such as `5e-05`, times with nanoseconds, and names such as `..`, `a%2Fb` and `ANN`.
- **A full disk and then a power loss,** both simulated in a scene. Writes got 507, reads and a matching
  order got 200, and writes worked again once there was room. That disk refuses every write, even a
  withdrawal, so it says nothing about the reserve on a real one.

I didn't try a real full disk, a real power loss or a backup.
