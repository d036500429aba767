// One station uploads over 100,000 tiles in a day, each under an idempotency key of its own.
import tasks
import web
import /test/helpers/api { check, expecting, sign_up_people, start, stop, Tile }
import /test/helpers/passes { date_of, pass_size, upload_to_field }

fn upload_with_key(station: web.Client, number: Int) -> Text {
  date = date_of(number / pass_size)
  reply = upload_to_field(station, number, number % pass_size, date, key: "key {number}")
  expecting<Tile>(201, reply).id
}

fn main() {
  var server = start(memory: "1G")
  station = sign_up_people().station
  ids = tasks.map_index(100_001, 32, number => upload_with_key(station, number))
  check(upload_with_key(station, 0) == ids[0], "a repeat didn't get its first tile")

  stop(server)
  server = start(memory: "1G")
  check(not ids.has(upload_with_key(station, 100_001)), "a new key didn't get a new tile")
  stop(server)
}
