// Starts the built server on data from before manifests had `why` and `max_days`. The server of
// commit 19e146a wrote it: a station, a customer, a tile of square 0,0 and one manifest.
import json
import ./helpers/api { check, log_in, Order, order, rectangle, restore, start, stop }

const old_data = embed "data_from_before_max_days/"
const id = "066489132bb6a8b109df7b98f209a352"
const tile = "066489132b9f392a9b7f59808fd2d71f"

const old_order = Order {
  outline: rectangle(4.0, 1.0),
  from: "2026-11-01",
  to: "2026-11-30",
  max_cloud: 10,
}

fn unavailable(why: Str) -> Text {
  "[{[1, 2, 3].map(x => "\{\"x\":{x},\"y\":0,\"why\":{why}}").join(",")}]"
}

fn main() {
  restore(old_data)

  // The second start reads what the upgrade left, with a new manifest beside the old one. Only the
  // new one can be matched, since the old one has no reasons.
  for status in [201, 200] {
    server = start()
    customer = log_in("customer")
    kept = json.parse(customer.get("/manifests/{id}").body)
    check(kept.at("id").text() == id, "the id changed")
    check(kept.at("created_at").text() == "2027-01-08T06:29:15.193Z", "the time changed")
    check(
      kept.at("window").json() == `{"from":"2026-11-03","to":"2026-11-03"}`,
      "the window changed",
    )
    check(kept.at("tiles").item(0).at("id").text() == tile, "the tile changed")
    check(kept.at("max_days").json() == "null", "it has a limit")
    check(kept.at("unavailable").json() == unavailable("null"), "the old squares are wrong")

    reply = order(customer, old_order)
    check(reply.status == status, "the order got the wrong status")
    made = json.parse(reply.body)
    check(made.at("tiles").json() == kept.at("tiles").json(), "a new order has other tiles")
    check(made.at("unavailable").json() == unavailable(`"no_tile"`), "the new squares are wrong")
    stop(server, time_limit: 10s)
  }
}
