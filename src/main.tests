// These tests run the real server on a simulated network, disk and clock, which starts on
// 2027-03-01.
import server/access_test { Customer }
import server/request_search
import server/scenarios { Reply, TestClient, anonymous, as_user }

fn with_server(scenario: fn()) {
  scenarios.run(main, settings: ["ADMIN_NAME=boss", "ADMIN_PASSWORD=boss password"], scenario)
}

fn sign_up(name: Str) -> TestClient {
  as_user(name).with_login(anonymous().post("/join", "name={name}&password={name}+password", :form))
}

fn log_in(name: Str) -> TestClient {
  as_user(name)
    .with_login(anonymous().post("/login", "name={name}&password={name}+password", :form))
}

fn give_role(giver: TestClient, name: Str, role: Str) -> Reply {
  giver.put("/members/{name}/role", "\{\"role\":\"{role}\"}")
}

fn member(name: Str, role: Str) -> TestClient {
  client = sign_up(name)
  expect give_role(log_in("boss"), name, role).status() == 204
  client
}

test "only an admin gives a role, and only a known one to a known member" with scenarios {
  with_server(() => {
    (boss, ann) = (log_in("boss"), sign_up("ann"))
    expect give_role(ann, "ann", "quality").status() == 403
    expect give_role(anonymous(), "ann", "quality").status() == 401
    expect give_role(boss, "nobody", "quality").status() == 404
    expect give_role(boss, "ann", "king").status() == 400
    expect boss.put("/members/ann/role", `{}`).status() == 400
    expect give_role(boss, "ann", "quality").status() == 204
    expect ann.get("/me").text_at("role") == "quality"
    expect boss.put("/members/ann/role", `{"role":null}`).status() == 204
    expect ann.get("/me").json_at("role") == "null"
  })
}

// The next two tests find each route by themselves, and copy the requests that are sent here.
fn set_up_customer(name: Str) -> Customer {
  (owner, spare) = (member(name, "customer"), log_in(name))
  Customer {
    people: [owner],
    staff: [log_in("boss")],
    staff_only: ["/members/*"],
    leavers: [(spare, spare.new_request("POST", "/logout", ""))],
  }
}

test "each route keeps customers apart" with scenarios {
  set_time_limit(5m)
  access_test.run(with_server, set_up_customer)
}

test "no sequence of requests breaks a rule" (seed: request_search.Seed) with scenarios {
  request_search.run(with_server, seed, set_up_customer)
}
