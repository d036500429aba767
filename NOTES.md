# Notes

## Open questions about the spec
None.

## Rules that must always hold
1. Every square that overlaps my field is in my manifest once, and no other square is.
2. Each of them has one tile of that square, from my dates, within my cloud limit and not withdrawn
   when I ordered. A square is called unavailable only if it has no such tile or, if I gave a
   `max_days`, none in my window.
3. No narrower window of dates covers the same squares, and of those as narrow I get the newest.
4. My manifest never changes, and nor does a tile's picture or label.
5. A withdrawn tile is flagged in every manifest that used it.
6. Only ground stations add tiles, only quality staff withdraw them, and only I see my manifests.
7. An upload, a withdrawal or a manifest that was acknowledged is never lost.
8. Once an ordinary withdrawal is acknowledged, the tile's twins (every tile with that square and
   those bytes) are withdrawn, always: also after a restart, and whichever uploads or orders raced it.
9. A withdrawal takes no tile but the one that was named and, unless it's label only, its twins.
10. My window never has more dates than my `max_days`, and no window within that limit would have
    covered more of my squares. That holds too if my order is assembled again after a withdrawal.
11. Each `why` was true when I ordered, and never changes.
12. If the archive hasn't changed, ordering a choice gives me just the window and the number of tiles
    that the preview showed.
13. An order that gets 200 adds no manifest, and takes none of my quota.
14. The manifest that I get is my own, and is for just the outline, dates and limits that I sent.
15. However full the archive is, I can read and list the manifests that I have, with their flags, and
    preview an order.
16. An order within the limits gets its manifest, or 507 because the archive is full, and then nothing
    was saved.
17. A full archive still lets quality staff log in and withdraw two passes over the largest field.

Rules 15 to 17 are for one request at a time, with the memory that README.md asks for.

## Other rules
- A member has one role at a time. Being an admin isn't a role, and only lets one give roles.
- A station's tiles stay when its account is deleted.
- An upload takes about as long however many tiles share its square and time, or its square and bytes.
- A `label_only` of null gets 400, like any other value but true or false.
- "When I ordered" is the one moment, between the request and its reply, at which the order was
  assembled. An upload, or a withdrawal of a tile that wasn't chosen, may land between then and the
  reply, and doesn't change the window or a `why`.
- Matching orders that arrive together may make more than one manifest if an upload or a withdrawal
  changes their answer meanwhile.
- An order may get 404 if its manifest is both made and deleted while it waits for its reply.
- A matching order is assembled like any other, so it takes as long, and gets 422 if its squares now
  have too many tiles.
- A preview gets 400 even for a `max_days` of null, since the field is there.
- A `max_days` may be written as 3.0, but not with an exponent or in quotes.
- A list of manifests doesn't show `max_days`, just as it doesn't show an order's other terms.
- In a full archive, a matching order and a tile that's sent again still get their 200. Under a new
  `idempotency-key` they may get 507, since the key has to be stored, and so may a sign-up. Changes of
  role and deletions go on working.
- When there's no room for a key, a withdrawal ignores its own, and is answered as if it had none.
- If it's keys or accounts that have filled the archive, its 507s may come and go.
- No caller has a limit on their number of idempotency keys, so a customer's can fill the archive too.
- A member who is no longer a customer can't reach their manifests until they're one again.
  Deleting an account deletes its manifests.
- An order that's repeated under an idempotency key gets 404 if its manifest has been deleted.
- An upload that's repeated under an idempotency key gets its first reply, even if the tile has since
  been withdrawn or the station has lost its role.
- A corner that repeats the one before it counts toward the quota, but not toward an order's 1,000.
- A list starts from its first page if it doesn't recognize the cursor.
- The last admin may delete their account. To get another, restart with a new `ADMIN_NAME`.

### Decided by the owner
- A square counts if it shares some area with the field, however little. One that's only grazed, at
  an edge or a corner, doesn't.
- A window is measured in UTC dates first, and then in time.
- Only quality staff may download a withdrawn tile, and a withdrawal is final.
- A download that has begun may finish after its tile is withdrawn.
- A manifest is unflagged when it's saved, but the order's reply may have a flag, from a withdrawal just
  after. If a chosen tile is withdrawn before the save, the order is assembled again while other writes
  wait. A very large one needs more than a second for that, so it gets 422, and can be sent again
  unchanged.
- An image that's lost or damaged gets 503, and its tile can still be chosen. Sending the tile again
  doesn't mend it, so that takes a backup. The health check doesn't look at images.
- The limits on an order stay, and its 1,000,000 tiles include cloudy and withdrawn ones. There's no
  rate limit.
- An admin gives the roles, and names aren't confirmed. A name goes to whoever asks first, even an
  email address or a leaver's old name, so an admin should hear from the person before giving it a
  role. A customer may order any area.
- An upgrade may need more memory, so long as README.md says how much.
