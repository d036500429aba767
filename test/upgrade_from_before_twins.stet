// Starts the built server on data from before withdrawals took twins. The server of commit b43ba33
// wrote it: a member for each role, and two twins, of which the second was withdrawn.
import web
import ./helpers/api {
  check, check_status, expecting, log_in, Manifest, Order, order, rectangle, restore, show_manifest,
  show_tile, start, stop, withdraw,
}

const old_data = embed "data_from_before_twins/"
const first = "0664853922aa293c515523acd27486f1"
const second = "0664853922b1f82c13c5d3b414898311"

fn reason_of(client: web.Client, id: Str) -> Text? { show_tile(client, id).withdrawn?.reason }

fn main() {
  restore(old_data)
  server = start()
  (quality, customer) = (log_in("quality"), log_in("customer"))

  // The old withdrawal counts as label only.
  check(reason_of(customer, first) is none, "the upgrade withdrew a twin")
  check(reason_of(customer, second) == "striped", "the upgrade lost a withdrawal")
  one_square = Order { outline: rectangle(1.0, 1.0), max_cloud: 10 }
  made = expecting<Manifest>(201, order(customer, one_square))
  check(made.tiles.map(it => it.id) == [first], "the order didn't get the twin")

  check_status(200, withdraw(quality, second, "bands"))
  check(reason_of(customer, first) == "bands", "the twin wasn't withdrawn")
  check(reason_of(customer, second) == "striped", "the first reason didn't stand")
  check(show_manifest(customer, made.id).withdrawn_count == 1, "it isn't flagged")
  stop(server, time_limit: 10s)
}
