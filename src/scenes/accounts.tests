// Joining, leaving, and the roles that an admin gives.
import json
import server/scenarios { anonymous, as_user, start, stored_rows, wait }
import ./helpers {
  created_id, give_role, log_in, member, order, row_of, sign_up, strip, upload, with_key,
  with_server, withdraw,
}

with scenarios

test "only an admin gives a role, and only a known one to a known member" {
  with_server(() => {
    (boss, ann) = (log_in("boss"), sign_up("ann"))
    expect give_role(ann, "ann", "quality").status() == 403
    expect give_role(anonymous(), "ann", "quality").status() == 401
    expect give_role(boss, "nobody", "quality").status() == 404
    expect give_role(boss, "ann", "king").status() == 400
    expect boss.put("/members/ann/role", `{}`).status() == 400
    expect give_role(boss, "ann", "quality").status() == 204
    expect ann.get("/me").text_at("role") == "quality"
    expect give_role(boss, "ann", none).status() == 204
    expect ann.get("/me").json_at("role") == "null"
  })
}

test "an admin has no role, and can be replaced" {
  with_server(() => {
    (station, ann) = (member("station", "station"), member("ann", "customer"))
    id = created_id(upload(station, 0, 0, "2026-11-03", image: "wheat"))
    boss = log_in("boss")
    for refused in [boss.get("/tiles/{id}"), order(boss, row_of(1))] {
      expect refused.status() == 403 and refused.text_at("error") == "no_role"
    }

    expect log_in("boss").delete("/me").status() == 204
    start(["ADMIN_NAME=chief", "ADMIN_PASSWORD=chief password"])
    expect give_role(log_in("chief"), "ann", "quality").status() == 204
    expect ann.get("/me").text_at("role") == "quality"
  })
}

test "a member who joined under an email address can be given a role" {
  with_server(() => {
    expect order(member("ann@example.com", "customer"), strip).status() == 201
  })
}

const name_parts: List<Text> = [
  "ann", "@example.com", "@", "Ñandú", "İ", "ß", " ", ".", "/", "%2F", "+", ";", "?", "#",
]

type NamePart = Int where 0 <= it < 14
type NameParts = List<NamePart> where it.size <= 4

test "whoever can join can be given a role, and lose it" (parts: NameParts) {
  with_server(() => {
    name = parts.map(it => name_parts[it]).join("")
    login = json.object().put("name", name).put("password", "a long password").finish()
    joined = anonymous().post("/join", login)
    if joined.status() == 400 {
      expect joined.text_at("error") == "bad_name"
      return
    }

    (boss, newcomer) = (log_in("boss"), as_user("newcomer").with_login(joined))
    roles: List<Text?> = ["station", none]
    for role in roles {
      expect give_role(boss, name, role).status() == 204
      expect newcomer.get("/me").json_at("role") == json.encode(role)
    }
  })
}

test "a former customer can't reach their manifests until they're a customer again" {
  with_server(() => {
    (boss, ann) = (log_in("boss"), member("ann", "customer"))
    keyed = with_key(ann, "k")
    made = order(keyed, strip)
    path = "/manifests/{made.text_at("id")}"
    roles: List<Text?> = [none, "station", "quality"]
    for role in roles {
      expect give_role(boss, "ann", role).status() == 204
      for refused in [ann.get(path), ann.get("/manifests"), ann.delete(path), order(keyed, strip)] {
        expect refused.status() == 403
      }
    }

    expect give_role(boss, "ann", "customer").status() == 204
    expect ann.get(path).body == made.body
  })
}

test "a member who leaves takes their manifests, but not their tiles or withdrawals" {
  with_server(() => {
    (station, quinn) = (member("station", "station"), member("quinn", "quality"))
    (ann, bo) = (member("ann", "customer"), member("bo", "customer"))
    good = created_id(upload(station, 0, 0, "2026-11-03", image: "wheat"))
    bad = created_id(upload(station, 1, 0, "2026-11-03"))
    (anns, bos) = (order(ann, strip).text_at("id"), order(bo, strip).text_at("id"))
    expect withdraw(quinn, bad).status() == 200
    shown = bo.get("/manifests/{bos}")
    for client in [ann, station, quinn] { expect client.delete("/me").status() == 204 }

    // This is long enough for the store to sweep up any files that it takes to be unused.
    wait(48h)
    start([])
    expect stored_rows("manifests").size == 1 and bo.get("/manifests/{bos}").body == shown.body
    expect bo.get("/tiles/{good}/image").body == "wheat"
    expect sign_up("quinn").get("/me").json_at("role") == "null"
    expect member("ann", "customer").get("/manifests/{anns}").status() == 404
  })
}
