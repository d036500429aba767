# Notes

## Open questions about the spec
None.

## Rules that must always hold
"I" is a customer. "When I ordered" is the one moment, between the request and its reply, at which the
order was assembled.

1. Every square that overlaps my field is in my manifest once, and no other square is.
2. Each of them has one tile of that square, from my dates, within my cloud limit and not withdrawn
   when I ordered. A square is called unavailable only if it had no such tile or, if I gave a
   `max_days`, none in my window. Its `why` was true when I ordered.
3. My window never has more dates than my `max_days`, and no window within that limit would have
   covered more of my squares. No narrower one covers the same squares, and of those as narrow I get
   the newest. That holds too if my order is assembled again after a withdrawal.
4. If the archive hasn't changed, ordering a choice gives me just the window and the number of tiles
   that the preview showed.
5. The manifest that I get is for just the outline, dates and limits that I sent. It's my own, and only
   I see it.
6. An order that gets 200 adds no manifest, and takes none of my quota.
7. My manifest never changes, including each `why`, and nor does a tile's picture or label.
8. A withdrawn tile is flagged in every manifest that used it.
9. A withdrawal takes just the tile that was named and, unless it's label only, all of its twins (every
   tile with that square and those bytes). Once it's acknowledged they stay withdrawn, also after a
   restart, and whichever uploads or orders raced it.
10. Only ground stations add tiles, and only quality staff withdraw them.
11. An upload, a withdrawal or a manifest that was acknowledged is never lost.
12. An order within the limits gets its manifest, or 507 because the archive is full, and then nothing
    was saved. The one exception is the repeat under an idempotency key that README.md describes under
    Known limits.
13. However full the archive is, I can read and list the manifests that I have, with their flags, and
    preview an order. Quality staff can still log in and withdraw two passes over the largest field.

Rules 12 and 13 are for one request at a time, with the memory that README.md asks for.

## Other rules
The owner decided those that are marked (owner).

### Accounts
- A member has one role at a time. Being an admin isn't a role, and only lets one give roles.
- Names aren't confirmed. A name goes to whoever asks first, even an email address or a leaver's old
  name, so an admin should hear from the person before giving it a role. (owner)
- A member who is no longer a customer can't reach their manifests until they're one again.
- Deleting an account deletes its manifests, but not the tiles that it uploaded.
- The last admin may delete their account. To get another, restart with a new `ADMIN_NAME`.

### Tiles
- An upload takes about as long however many tiles share its square and time, or its square and bytes.
- A `label_only` of null gets 400, like any other value but true or false.
- A download that has begun may finish after its tile is withdrawn. (owner)
- An image that's lost or damaged gets 503, and its tile can still be chosen. Sending the tile again
  doesn't mend it, so that takes a backup. The health check doesn't look at images. (owner)

### Orders, previews and lists
- A customer may order any area, and there's no rate limit. An order's 1,000,000 tiles include cloudy
  and withdrawn ones. (owner)
- A corner that repeats the one before it counts toward the quota, but not toward an order's 1,000.
- A `max_days` may be written as 3.0, but not with an exponent or in quotes. A preview gets 400 even
  for one of null.
- A matching order is assembled like any other, so it takes as long, and gets 422 if its squares now
  have too many tiles.
- A list starts from its first page if it doesn't recognize the cursor.

### Orders that race other requests
- An upload, or a withdrawal of a tile that wasn't chosen, may land between an order's assembly and its
  reply, and doesn't change the window or a `why`.
- A manifest is unflagged when it's saved, but the order's reply may have a flag, from a withdrawal just
  after. If a chosen tile is withdrawn before the save, the order is assembled again while other writes
  wait. A very large one needs more than a second for that, so it gets 422, and can be sent again
  unchanged. (owner)
- Matching orders that arrive together may make more than one manifest if an upload or a withdrawal
  changes their answer meanwhile.
- An order may get 404 if its manifest is both made and deleted while it waits for its reply.

### Repeats under an idempotency key
- A repeated order gets 404 if its manifest has been deleted.
- A repeated upload gets its first reply, even if the tile has since been withdrawn or the station has
  lost its role.

### Memory
- In a full archive, a matching order and a tile that's sent again still get their 200. Under a new
  `idempotency-key` they may get 507, since the key has to be stored, and so may a sign-up. Changes of
  role and deletions go on working.
- When there's no room for a key, a withdrawal ignores its own, and is answered as if it had none.
- If it's keys or accounts that have filled the archive, its 507s may come and go.
- An upgrade may need more memory, so long as README.md says how much. (owner)
