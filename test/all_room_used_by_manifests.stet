// Uses up all of the server's room, mostly with manifests, and checks what has to go on working.
// Tiles take longer, so slow/all_room_used_by_tiles.stet tries those.
import ./helpers/use_all_room

fn main() { use_all_room.try_full_archive(:manifests, "200M") }
