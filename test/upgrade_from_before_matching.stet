// Starts the built server on data from before orders were matched. The server of commit c6e5187
// wrote it: a station, a customer, two tiles, and two manifests for the same order.
import ./helpers/api {
  check, check_status, delete_manifest, list_manifests, log_in, Order, order, rectangle, restore,
  start, stop,
}

const old_data = embed "data_from_before_matching/"
const older = "06648b793acb80f2bfe155c9d0e0ee47"
const newer = "06648b793acb814acfe94f2f17b24ce8"

const old_order = Order {
  outline: rectangle(3.0, 1.0),
  from: "2026-11-01",
  to: "2026-11-30",
  max_cloud: 10,
}

fn main() {
  restore(old_data)
  server = start()
  customer = log_in("customer")
  listed = list_manifests(customer).map(it => it.id)
  check(listed == [newer, older], "the list changed")
  for id in listed {
    reply = order(customer, old_order)
    check(reply.status == 200, "the order wasn't matched")
    check(reply.body == customer.get("/manifests/{id}").body, "it didn't get the newest")
    check_status(204, delete_manifest(customer, id))
  }

  check(order(customer, old_order).status == 201, "a deleted manifest was matched")
  stop(server, time_limit: 10s)
}
