// These tests break each rule in `State.rules` on purpose. The routes never do, so nothing else
// would notice if a rule were weakened or removed.

const now = Moment.epoch()
const key: CredentialKey = ("ann", "db")

// A State in which Ann has one credential.
fn fresh() -> State {
  var state = State {}
  state.credentials.insert(key, Credential { name: "db" })
  state
}

// The same, while version 1 overlaps with version 2.
fn rotating() -> State {
  var state = fresh()
  set_version(edit state, 2)
  state
}

fn set_version(
  edit state: State,
  version: Version,
  deadline: Moment = now + 1h,
  retired_at: Moment? = none,
) {
  rotation = Rotation { started_at: now, deadline, retired_at }
  state.credentials.put(key, Credential { name: "db", version, rotation })
}

// Returns whether the rules let `user_id` make this edit.
fn is_allowed(before: State, user_id: Str, make_edit: fn(edit State)) -> Bool {
  var after = copy before, tx = saved_state.fake_tx(user_id, now)
  make_edit(edit after)
  saved_state.run_rules(before, after, edit tx)
  tx.broken_rule is none
}

fn add_credentials(edit state: State, count: Int) {
  for i in 0..count {
    state.credentials.insert(("ann", "{i}"), Credential { name: "more" })
  }
}

test "a new version only comes when a single one is valid" {
  expect is_allowed(fresh(), "ann", state => set_version(edit state, 2))
  expect not is_allowed(fresh(), "ann", state => set_version(edit state, 3))
  expect not is_allowed(rotating(), "ann", state => set_version(edit state, 3))
}

test "a deadline never moves, and a retirement is never undone" {
  expect not is_allowed(
    rotating(),
    "ann",
    state => set_version(edit state, 2, deadline: now + each(1m, 2h)),
  )

  var retired = fresh()
  set_version(edit retired, 2, retired_at: now)
  expect not is_allowed(retired, "ann", state => set_version(edit state, 2))
}

test "a rotation ends early only if it has no stragglers" {
  var before = rotating()
  before.record_use(key, "cron", Use { version: 1, at: now - 1h }, now)
  expect not is_allowed(before, "ann", state => set_version(edit state, 2, retired_at: now))
  expect not is_allowed(before, "ann", state => state.credentials.remove(key))

  before.record_use(key, "cron", Use { version: 2, at: now }, now)
  expect is_allowed(before, "ann", state => set_version(edit state, 2, retired_at: now))
}

test "only its owner adds, rotates or deletes a credential" {
  expect not is_allowed(fresh(), "bo", state => set_version(edit state, 2))
  expect is_allowed(fresh(), "ann", state => state.credentials.remove(key))
  expect not is_allowed(fresh(), "bo", state => state.credentials.remove(key))
  expect not is_allowed(fresh(), "bo", state => add_credentials(edit state, 1))
}

test "only its owner writes a client off" {
  var before = rotating()
  before.record_use(key, "cron", Use { version: 1, at: now }, now)
  written_off = Client { ..Client.first_seen(Use { version: 1, at: now }, now), written_off_for: 2 }
  user = each("ann", "key:gateway", "")
  expect is_allowed(before, user, state => state.clients.put(("ann", "db", "cron"), written_off))
    == (user == "ann")
}

test "a rotation never forgets a straggler, and only the owner forgets another client" {
  var before = rotating()
  before.record_use(key, "cron", Use { version: 1, at: now }, now)
  before.record_use(key, "web", Use { version: 2, at: now }, now)
  expect not is_allowed(before, "ann", state => state.clients.remove(("ann", "db", "cron")))
  expect is_allowed(before, "ann", state => state.clients.remove(("ann", "db", "web")))
  expect not is_allowed(before, "key:gateway", state => state.clients.remove(("ann", "db", "web")))
}

test "an owner has at most 1,000 credentials" {
  expect is_allowed(fresh(), "ann", state => add_credentials(edit state, 999))
  expect not is_allowed(fresh(), "ann", state => add_credentials(edit state, 1_000))
}

fn add_clients(edit state: State, id: Str, count: Int) {
  for i in 0..count {
    state.record_use(("ann", id), "{i}", Use { version: 1, at: now }, now)
  }
}

test "a credential has at most 10,000 clients, and an owner 100,000" {
  set_time_limit(120s)
  var full = fresh()
  add_credentials(edit full, 10)
  for id in 0..9 { add_clients(edit full, "{id}", 10_000) }
  expect not is_allowed(fresh(), "ann", state => add_clients(edit state, "db", 10_001))
  expect is_allowed(full, "ann", state => add_clients(edit state, "db", 10_000))

  add_clients(edit full, "db", 10_000)
  expect not is_allowed(full, "ann", state => add_clients(edit state, "9", 1))
}
