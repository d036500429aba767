// These tests break each rule in `State.rules` on purpose. The routes never do, so nothing else
// would notice if a rule were weakened or removed.

fn tile(image: Str) -> Tile {
  label = Label { square: Square { x: 0, y: 0 }, taken_at: Moment.epoch(), cloud: 0 }
  Tile { label, image: attachments.fake_file(image), station: "station" }
}

fn withdraw(edit state: State, id: Str, reason: Reason = "blurred") {
  state.withdrawals.put(id, Withdrawal { at: Moment.epoch(), by: "quality", reason })
}

fn withdraw_picture(edit state: State, image: Str, reason: Reason = "blurred") {
  withdrawal = Withdrawal { at: Moment.epoch(), by: "quality", reason }
  state.withdrawn_pictures.put(tile(image).picture(), withdrawal)
}

fn contents(tiles: [Text]) -> Manifest {
  date = time.date(Moment.epoch())
  terms = Terms { from: date, to: date, max_cloud: 0 }
  Manifest { outline: [], terms, max_days: none, window: none, tiles, unavailable: [] }
}

fn manifest(owner: Str, tiles: [Text] = ["good"]) -> Private<Saved> {
  Private(owner, Saved { created_at: Moment.epoch(), manifest: contents(tiles) })
}

fn sample_state() -> State {
  var state = State {}
  state.roles.put("ann", :customer)
  state.roles.put("bo", :customer)
  state.roles.put("station", :station)
  state.roles.put("quality", :quality)
  state.tiles.put("good", tile("good"))
  state.tiles.put("bad", tile("bad"))
  withdraw(edit state, "bad")
  state.tiles.put("striped", tile("striped"))
  withdraw_picture(edit state, "striped")
  state.manifests.put(("ann", "first"), manifest("ann"))
  state
}

// Returns whether the rules let `user_id` make this edit to the sample.
fn is_allowed(user_id: Str, make_edit: fn(edit State)) -> Bool {
  before = sample_state()
  role = if user_id == "admin" { admin_role } else { 0 }
  var after = copy before, tx = saved_state.fake_tx(user_id, Moment.epoch(), role)
  make_edit(edit after)
  saved_state.run_rules(before, after, edit tx)
  tx.broken_rule is none
}

test "only an admin gives roles" {
  expect is_allowed("admin", state => state.roles.put("ann", :quality))
  expect is_allowed("ann", state => state.roles.remove("ann"))
  expect not is_allowed("ann", state => state.roles.put("ann", :quality))
  expect not is_allowed("ann", state => state.roles.remove("bo"))
}

test "only a station adds a tile, and it never changes" {
  expect is_allowed("station", state => state.tiles.put("new", tile("new")))
  expect not is_allowed(
    each("ann", "quality", "admin"),
    state => state.tiles.put("new", tile("new")),
  )
  expect not is_allowed("station", state => state.tiles.put("good", tile("other")))
  expect not is_allowed("station", state => state.tiles.remove("good"))
}

test "only quality staff withdraw a tile, and that's final" {
  expect is_allowed("quality", state => withdraw(edit state, "good"))
  expect not is_allowed(each("ann", "station", "admin"), state => withdraw(edit state, "good"))
  expect not is_allowed("quality", state => withdraw(edit state, "unknown"))
  expect not is_allowed("quality", state => withdraw(edit state, "bad", "another reason"))
  expect not is_allowed("quality", state => state.withdrawals.remove("bad"))
}

test "only quality staff withdraw a picture, and that's final" {
  expect is_allowed("quality", state => withdraw_picture(edit state, each("good", "bad")))
  for user in ["ann", "station", "admin"] {
    expect not is_allowed(user, state => withdraw_picture(edit state, "good"))
  }

  striped = tile("striped").picture()
  expect not is_allowed("quality", state => withdraw_picture(edit state, "striped", "other"))
  expect not is_allowed("quality", state => withdraw(edit state, "striped", "other"))
  expect not is_allowed("quality", state => state.withdrawn_pictures.remove(striped))
}

test "a withdrawn picture gets no new tile" {
  expect not is_allowed("station", state => state.tiles.put("new", tile("striped")))
  expect is_allowed("station", state => state.tiles.put("new", tile("bad")))
}

test "a manifest is its customer's, and never changes" {
  expect is_allowed("ann", state => state.manifests.put(("ann", "new"), manifest("ann")))
  expect is_allowed("ann", state => state.manifests.remove(("ann", "first")))
  expect not is_allowed("ann", state => state.manifests.put(("ann", "first"), manifest("ann", [])))
  expect not is_allowed("ann", state => state.manifests.put(("ann", "new"), manifest("bo")))
  expect not is_allowed("bo", state => state.manifests.put(("ann", "new"), manifest("ann")))
  expect not is_allowed("bo", state => state.manifests.remove(("ann", "first")))
  expect not is_allowed(
    "station",
    state => state.manifests.put(("station", "new"), manifest("station")),
  )
}

test "a new manifest has no withdrawn tile" {
  flawed = manifest("ann", ["good", each("bad", "striped")])
  expect not is_allowed("ann", state => state.manifests.put(("ann", "new"), flawed))
}

test "a member who leaves takes only their own role and manifests" {
  var state = sample_state(), tx = saved_state.fake_tx("ann", Moment.epoch())
  state.manifests.put(("bo", "first"), manifest("bo"))
  state.remove_member(edit tx, "ann")
  expect state.manifests.all().keys() == [("bo", "first")]
  expect not state.roles.has("ann") and state.roles.size() == 3
}

fn add_manifests(edit state: State, owner: Str, count: Int, tiles_in_each: Int) {
  row = manifest(owner, List.filled(tiles_in_each, "good"))
  for i in 0..count { state.manifests.insert((owner, "{i}"), row) }
}

test "a customer's manifests fit their quota" {
  set_time_limit(120s)
  expect is_allowed("bo", state => add_manifests(edit state, "bo", 10_000, 100))
  expect not is_allowed("bo", state => add_manifests(edit state, "bo", 10_001, 1))
  expect not is_allowed("ann", state => add_manifests(edit state, "ann", 100, 10_000))
}

test "a digest finds a manifest among those that differ from it in one way" {
  first = Manifest { ..contents(["good"]), outline: [(1, 2), (3, 4)] }
  (terms, later) = (first.terms, Date.from_day_number(1))
  all = [
    first,
    Manifest { ..first, outline: [(3, 4), (1, 2)] },
    Manifest { ..first, outline: [(-1, 2), (3, 4)] },
    Manifest { ..first, outline: [(1, 2), (3, 4.000001)] },
    Manifest { ..first, terms: Terms { ..terms, from: later } },
    Manifest { ..first, terms: Terms { ..terms, to: later } },
    Manifest { ..first, terms: Terms { ..terms, max_cloud: 0.01 } },
    Manifest { ..first, max_days: 1 },
    Manifest { ..first, tiles: ["better"] },
  ]

  var state = State {}
  for i, it in all {
    state.manifests.put(("ann", "{i}"), Private("ann", Saved {
      created_at: Moment.epoch(),
      manifest: it,
    }))
  }

  for i, wanted in all {
    expect state.manifests.all_with_key(it => it.digest, wanted.digest("ann")).keys()
      == [("ann", "{i}")]
  }
}
