// Uses up all of the server's room, and checks what has to go on working. FILLING names the
// `Filling` to try, and MEMORY gives the server's STET_MEMORY, which is otherwise 200M.
import settings
import /test/helpers/use_all_room { Filling, try_full_archive }

fn main() {
  filling =
    Filling.from_name(settings.text("FILLING") else "") else panic("FILLING isn't a Filling")
  try_full_archive(filling, settings.text("MEMORY") else "200M")
}
