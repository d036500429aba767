# Notes

## Open questions about the spec
- **Does a square that the outline only grazes count?** The spec says both "touches" and
  "overlapping". Here a square counts if it shares some area with the field, however little. One
  that shares only an edge or a corner doesn't.
- **Is a window measured in dates or in time?** The spec asks for the tightest "window of dates",
  and for tiles "as close together in time as possible". Here dates come first: the fewest UTC
  dates, and the newest of such windows. Within those dates, the tiles are the closest together in
  time, and again the newest win a tie.
- **May a withdrawn tile still be downloaded?** The spec only says that it's flagged. Here only
  quality staff can download it, and others get 410, so that a customer who saved a manifest earlier
  doesn't use a bad picture unawares. A withdrawal can't be undone.
- **May a new manifest start out flagged?** Here it may not. If a chosen tile is withdrawn while its
  order is being assembled, the order is assembled again, and all other writes wait. One of the
  largest holds them up for most of a second, and several hold them up in turn. If it needs more than
  a second it gets 422, and can be sent again. Saving it with the flag would hold up nobody.
- **How large may an order be, and how many may run at once?** The spec sets no limits. The
  1,000,000 tiles that are allowed here include cloudy and withdrawn ones, so the largest field can
  only look through 100 passes. A customer's orders have no rate limit, and dozens of the largest at
  once can keep other customers' orders waiting for seconds.
- **Who may order?** The spec has no billing or sign-up. Here anyone can join, but can do nothing
  until an admin gives them a role. A customer may then order any area. A name goes to whoever asks
  first, even if it's an email address or a leaver's old name, so an admin should hear from the
  person that they've joined before giving it a role.

## Rules that must always hold
1. Every square that overlaps my field is in my manifest once, and no other square is.
2. Each of them has one tile of that square, from my dates, within my cloud limit and not withdrawn
   when I ordered. A square is called unavailable only if it has no such tile.
3. No narrower window of dates covers the same squares, and of those as narrow I get the newest.
4. My manifest never changes, and nor does a tile's picture or label.
5. A withdrawn tile is flagged in every manifest that used it.
6. Only ground stations add tiles, only quality staff withdraw them, and only I see my manifests.
7. An upload, a withdrawal or a manifest that was acknowledged is never lost.
8. Once an ordinary withdrawal is acknowledged, the tile's twins (every tile with that square and
   those bytes) are withdrawn, always: also after a restart, and whichever uploads or orders raced it.
9. A withdrawal takes no tile but the one that was named and, unless it's label only, its twins.

## Other rules
- A member has one role at a time. Being an admin isn't a role, and only lets one give roles.
- A station's tiles stay when its account is deleted.
- An upload takes about as long however many tiles share its square and time, or its square and bytes.
- A `label_only` of null gets 400, like any other value but true or false.
- When the archive has filled the server's memory, uploads and orders get 507. A small reserve keeps
  withdrawals, changes of role and deletions working.
- A member who is no longer a customer can't reach their manifests until they're one again.
  Deleting an account deletes its manifests.
- An order that's repeated under an idempotency key gets 404 if its manifest has been deleted.
- An upload that's repeated under an idempotency key gets its first reply, even if the tile has since
  been withdrawn or the station has lost its role.
- Sending a tile again doesn't mend an image that the disk has lost. That takes a backup.
- A corner that repeats the one before it counts toward the quota, but not toward an order's 1,000.
- A list starts from its first page if it doesn't recognize the cursor.
- The last admin may delete their account. To get another, restart with a new `ADMIN_NAME`.
