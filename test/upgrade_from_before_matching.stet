// Starts the built server on data from before orders were matched. The server of commit c6e5187
// wrote it: a station, a customer, two tiles, and two manifests for the same order.
import exec
import json { Json }
import web
import ./helpers/api { check, restore, signed_in, start }

const old_data = embed "data_from_before_matching/"
const older = "06648b793acb80f2bfe155c9d0e0ee47"
const newer = "06648b793acb814acfe94f2f17b24ce8"

const order = """
  \{"outline":[[0,0],[3,0],[3,1],[0,1]],"from":"2026-11-01","to":"2026-11-30","max_cloud":10}
  """

data Summary is Json { id: Text }
data Page is Json { manifests: List<Summary> }

fn main() {
  restore(old_data)
  server = start()
  customer = signed_in("/login", "customer")
  listed = customer.get_json<Page>("/manifests").manifests.map(it => it.id)
  check(listed == [newer, older], "the list changed")
  for id in listed {
    reply = customer.post("/manifests", :json(order))
    check(reply.status == 200, "the order wasn't matched")
    check(reply.body == customer.get("/manifests/{id}").body, "it didn't get the newest")
    _ = customer.request("/manifests/{id}", web.Request { method: "DELETE" })
  }

  check(customer.post("/manifests", :json(order)).status == 201, "a deleted manifest was matched")
  check(exec.stop(server, :term, 10s) is :exited(0), "the server didn't stop cleanly")
}
