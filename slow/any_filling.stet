// Tries the `Filling` that FILLING names, in the STET_MEMORY that MEMORY gives, or else 200M.
import settings
import /test/fillings { Filling, try_full_archive }

fn main() {
  filling =
    Filling.from_name(settings.text("FILLING") else "") else panic("FILLING isn't a Filling")
  try_full_archive(filling, settings.text("MEMORY") else "200M")
}
