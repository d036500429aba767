// Starts the built server on data from before withdrawals took twins. The server of commit b43ba33
// wrote it: a member for each role, and two twins, of which the second was withdrawn.
import exec
import json { Json }
import web
import ./helpers/api { check, order, restore, signed_in, start, Tile }

const old_data = embed "data_from_before_twins/"
const first = "0664853922aa293c515523acd27486f1"
const second = "0664853922b1f82c13c5d3b414898311"

data Flags is Json { withdrawn_count: Int }

fn reason_of(client: web.Client, id: Str) -> Text? {
  client.get_json<Tile>("/tiles/{id}").withdrawn?.reason
}

fn main() {
  restore(old_data)
  server = start()
  (quality, customer) = (signed_in("/login", "quality"), signed_in("/login", "customer"))

  // The old withdrawal counts as label only.
  check(reason_of(customer, first) is none, "the upgrade withdrew a twin")
  check(reason_of(customer, second) == "striped", "the upgrade lost a withdrawal")
  made = order(customer, [(0.0, 0.0), (1.0, 0.0), (1.0, 1.0), (0.0, 1.0)], max_cloud: 10)
  check(made.tiles.map(it => it.id) == [first], "the order didn't get the twin")

  _ = quality.post_json<Tile>("/tiles/{second}/withdrawal", `{"reason":"bands"}`)
  check(reason_of(customer, first) == "bands", "the twin wasn't withdrawn")
  check(reason_of(customer, second) == "striped", "the first reason didn't stand")
  check(customer.get_json<Flags>("/manifests/{made.id}").withdrawn_count == 1, "it isn't flagged")
  check(exec.stop(server, :term, 10s) is :exited(0), "the server didn't stop cleanly")
}
