// Each of these runs many times, with a different crash, power loss or disk fault.
import server/scenarios
import ./helpers {
  created_id, flag_of, member, order, strip, tile_ids, upload, with_key, with_server, withdraw,
}

with scenarios

test "whatever fails, what was acknowledged is kept, and a retry doesn't repeat it" {
  set_time_limit(5m)
  with_server(() => {
    (station, quinn) = (member("station", "station"), member("quinn", "quality"))
    ann = with_key(member("ann", "customer"), "k")
    bad = created_id(upload(station, 0, 0, "2026-11-03"))
    [sent, made, withdrawal] = simulate(() => [
      upload(station, 1, 0, "2026-11-03", image: "picture"),
      order(ann, strip),
      withdraw(quinn, bad),
    ])

    // The server is running again now. A call that was cut off has no status.
    if sent.end is :status(201) { expect ann.get(sent.text_at("url")).body == "picture" }
    if made.end is :status(201) {
      expect tile_ids(ann.get("/manifests/{made.text_at("id")}")) == tile_ids(made)
    }

    if withdrawal.end is :status(200) { expect ann.get("/tiles/{bad}/image").status() == 410 }

    retry = upload(station, 1, 0, "2026-11-03", image: "picture")
    expect ann.get(retry.text_at("url")).body == "picture"
    expect station.get("/tiles?x=1&y=0").int_at("tiles.size") == 1
    expect order(ann, strip).status() == 201 and ann.get("/manifests").int_at("manifests.size") == 1
  })
}

test "whatever fails, a withdrawal takes all of the twins or none" {
  set_time_limit(5m)
  with_server(() => {
    (station, quinn) = (member("station", "station"), member("quinn", "quality"))
    twins =
      [1, 2, 3].map(day => created_id(upload(station, 0, 0, "2026-11-0{day}", image: "striped")))
    reply = simulate(() => withdraw(quinn, twins[1]))

    flag = flag_of(quinn, twins[1])
    if reply.end is :status(200) { expect flag != "null" }
    for id in twins { expect flag_of(quinn, id) == flag }
    expect upload(station, 0, 0, "2026-11-04", image: "striped").status()
      == if flag == "null" { 201 } else { 409 }
  })
}
