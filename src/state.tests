// These tests break each rule in `State.rules` on purpose. The routes never do, so nothing else
// would notice if a rule were weakened or removed.
import random

const now = Moment.epoch()
const key: CredentialKey = ("ann", "db")

// A State in which Ann has one credential.
fn fresh() -> State {
  var state = State {}
  state.credentials.insert(key, Credential { name: "db" })
  state
}

// The same, while version 1 overlaps with version 2.
fn rotating() -> State {
  var state = fresh()
  set_version(edit state, 2)
  state
}

fn set_version(
  edit state: State,
  version: Version,
  deadline: Moment = now + 1h,
  retired_at: Moment? = none,
) {
  rotation = Rotation { started_at: now, deadline, retired_at }
  state.credentials.put(key, Credential { name: "db", version, rotation })
}

// Returns the rule that's broken if `user_id` makes this edit. The tests name it, so that one rule
// can't pass a test for another.
fn broken_by(before: State, user_id: Str, make_edit: fn(edit State)) -> Text? {
  var after = copy before, tx = saved_state.fake_tx(user_id, now)
  make_edit(edit after)
  saved_state.run_rules(before, after, edit tx)
  tx.broken_rule.map(rule => copy Str(rule.text()))
}

fn add_credentials(edit state: State, count: Int) {
  for i in 0..count {
    state.credentials.insert(("ann", "{i}"), Credential { name: "more" })
  }
}

fn report(edit state: State, uses: [ReportedUse], id: Str = "db", arrived: Moment = now) {
  var tx = saved_state.fake_tx("key:gateway", arrived)
  _ = state.take_report(edit tx, ("ann", id), uses) catch _ { panic("the report was refused") }
}

// Records a use that no report has brought.
fn State.record_use(edit self, at_key: CredentialKey, name: Str, use: Use, arrived: Moment) {
  @record_uses(at_key, name, [use], arrived)
}

test "a new version only comes when a single one is valid" {
  rule = "a new version only comes when a single one is valid"
  expect broken_by(fresh(), "ann", state => set_version(edit state, 2)) is none
  expect broken_by(fresh(), "ann", state => set_version(edit state, 3)) == rule
  expect broken_by(rotating(), "ann", state => set_version(edit state, 3)) == rule
}

test "a deadline never moves, and a retirement is never undone" {
  rule = "a deadline never moves, and a retirement is never undone"
  deadline = now + each(1m, 2h)
  expect broken_by(rotating(), "ann", state => set_version(edit state, 2, deadline)) == rule

  var retired = fresh()
  set_version(edit retired, 2, retired_at: now)
  expect broken_by(retired, "ann", state => set_version(edit state, 2)) == rule
}

test "a rotation ends early only if it has no stragglers" {
  rule = "a rotation ends early only if it has no stragglers"
  var before = rotating()
  before.record_use(key, "cron", Use { version: 1, at: now - 1h }, now)
  expect broken_by(before, "ann", state => set_version(edit state, 2, retired_at: now)) == rule
  expect broken_by(before, "ann", state => state.credentials.remove(key)) == rule

  before.record_use(key, "cron", Use { version: 2, at: now }, now)
  expect broken_by(before, "ann", state => set_version(edit state, 2, retired_at: now)) is none
}

test "a settling client is a straggler, by the times that a change leaves" {
  var before = rotating()
  before.record_use(key, "web", Use { version: 2, at: now - 1h }, now - 1m)
  _ = before.credentials.update(key, credential => { credential.settle_seconds = 61 })
  seconds = each(0, 60, 61)
  broken = broken_by(before, "ann", state => {
    set_version(edit state, 2, retired_at: now)
    _ = state.credentials.update(key, credential => { credential.settle_seconds = seconds })
  })

  if seconds <= 60 {
    expect broken is none
  } else {
    expect broken == "a rotation ends early only if it has no stragglers"
  }

  expect broken_by(before, "ann", state => state.clients.remove(("ann", "db", "web")))
    == "a rotation never forgets a straggler"
}

test "gateways get a minute to catch up after a start" {
  (up_for, seconds, is_written_off) = (each(0s, 60s - 1ms, 60s), each(0, 1), each(true, false))
  var before = rotating()
  before.start_run(now - up_for)
  before.record_use(key, "web", Use { version: 2, at: now - 1h }, now - 1h)
  _ = before.clients.update(("ann", "db", "web"), client => {
    client.settle_seconds = seconds
    if is_written_off { client.written_off_for = 2 }
  })

  broken = broken_by(before, "ann", state => set_version(edit state, 2, retired_at: now))
  if up_for < 60s and seconds > 0 and not is_written_off {
    expect broken == "gateways get a minute to catch up after a start"
  } else {
    expect broken is none
  }
}

test "a new version can't skip its overlap" {
  var before = fresh()
  before.record_use(key, "cron", Use { version: 1, at: now }, now)
  rotation: Rotation? = each(
    none,
    Rotation { started_at: now, deadline: now },
    Rotation { started_at: now, deadline: now + 1h, retired_at: now },
  )
  expect broken_by(before, "ann", state => {
    state.credentials.put(key, Credential { name: "db", version: 2, rotation })
  }) == "a new version leaves the old one valid"
}

test "a rotation with no known client isn't retired early" {
  expect broken_by(rotating(), "ann", state => set_version(edit state, 2, retired_at: now))
    == "a rotation with no known client isn't retired early"
  expect broken_by(rotating(), "ann", state => state.credentials.remove(key)) is none
}

const only_reported = "a client moves only by a use that's reported for it"

// A rotation that's waiting for "cron".
fn waiting() -> State {
  var state = rotating()
  state.record_use(key, "cron", Use { version: 1, at: now - 1h }, now)
  state
}

test "a reported use moves a client, but not even its owner can make one up" {
  move = ReportedUse { client: each("cron", "new"), version: 2, at: now + each(0s, 1m) }
  expect broken_by(waiting(), "key:gateway", state => report(edit state, [move])) is none
  expect broken_by(waiting(), "ann", state => state.record_use(key, move.client, move.use(), now))
    == only_reported
}

type Minutes = Int where -2 <= it <= 2

test "within one report, the dates alone say whether a client has moved" (
  drawn: List<(Bool, Minutes)>,
) {
  arrived = now + 30m
  uses = drawn.map(((is_new, minutes)) => {
    ReportedUse { client: "cron", version: if is_new { 2 } else { 1 }, at: arrived + 1m * minutes }
  })

  has_moved = uses.any(move => {
    move.version == 2 and uses.all(other => other.version == 2 or other.at < move.at)
  })

  var state = waiting()
  report(edit state, uses, arrived: arrived)
  expect state.credential(key).valid_versions(arrived).has(1) == not has_moved
}

test "neither of a client's last uses can be made up" {
  var client = Client.first_seen(Use { version: 1, at: now - 1h }, now)
  made_up = Use { version: 2, at: now }
  if each(true, false) {
    client.last_counted = made_up
  } else {
    client.last_dated_if_saved = made_up
  }

  expect broken_by(waiting(), "ann", state => state.clients.put(("ann", "db", "cron"), client))
    == only_reported
}

test "a use can't be borrowed from another client, credential or report" {
  var before = waiting()
  before.credentials.put(("ann", "other"), Credential { name: "other", version: 2 })
  move = ReportedUse { client: "cron", version: 2, at: now }
  (reported, id, arrived) = each(
    (ReportedUse { ..move, client: "web" }, "db", now),
    (ReportedUse { ..move, version: 1 }, "db", now),
    (move, "other", now),
    (move, "db", now - 1s),
  )
  report(edit before, [reported], id, arrived)
  expect broken_by(before, "ann", state => {
    state.clients.put(("ann", "db", "cron"), Client.first_seen(move.use(), now))
  }) == only_reported
}

test "a slip is undone only by a use that's dated after it" {
  var before = rotating()
  before.record_use(key, "cron", Use { version: 1, at: now + 1m }, now)
  move = ReportedUse { client: "cron", version: 2, at: now + each(0s, 1m) }
  expect broken_by(before, "key:gateway", state => {
    report(edit state, [move])
    state.clients.put(("ann", "db", "cron"), Client.first_seen(move.use(), now))
  }) == "a slip is undone only by a use that's dated after it"
}

test "a wait starts with a move, and is never backdated" {
  var before = waiting()
  before.record_use(key, "web", Use { version: 2, at: now - 1h }, now)
  client = each("cron", "web", "new")
  expect broken_by(before, "key:gateway", state => {
    report(edit state, [ReportedUse { client, version: 2, at: now }])
    _ = state.clients.update(("ann", "db", client), row => { row.waiting_since = now - 1ms })
  }) == "a wait starts with a move, and is never backdated"
}

test "only its owner adds, rotates or deletes a credential" {
  rule = "only its owner adds, rotates or deletes a credential"
  expect broken_by(fresh(), "bo", state => set_version(edit state, 2)) == rule
  expect broken_by(fresh(), "ann", state => state.credentials.remove(key)) is none
  expect broken_by(fresh(), "bo", state => state.credentials.remove(key)) == rule
  expect broken_by(fresh(), "bo", state => add_credentials(edit state, 1)) == rule
}

const cleared_by_owner = "only its owner writes a client off or forgets it"

test "only its owner writes a client off" {
  var before = rotating()
  before.record_use(key, "cron", Use { version: 1, at: now }, now)
  written_off = Client { ..Client.first_seen(Use { version: 1, at: now }, now), written_off_for: 2 }
  user = each("ann", "key:gateway", "")
  broken = broken_by(before, user, state => state.clients.put(("ann", "db", "cron"), written_off))
  if user == "ann" { expect broken is none } else { expect broken == cleared_by_owner }
}

test "only its owner sets a settling time" {
  (user, is_clients_own) = (each("ann", "bo", "key:gateway", ""), each(true, false))
  broken = broken_by(waiting(), user, state => {
    if is_clients_own {
      _ = state.clients.update(("ann", "db", "cron"), client => { client.settle_seconds = 60 })
    } else {
      _ = state.credentials.update(key, credential => { credential.settle_seconds = 60 })
    }
  })

  if user == "ann" {
    expect broken is none
  } else {
    expect broken == "only its owner sets a settling time"
  }
}

test "a rotation never forgets a straggler, and only the owner forgets another client" {
  var before = rotating()
  before.record_use(key, "cron", Use { version: 1, at: now }, now)
  before.record_use(key, "web", Use { version: 2, at: now }, now)
  expect broken_by(before, "ann", state => state.clients.remove(("ann", "db", "cron")))
    == "a rotation never forgets a straggler"
  expect broken_by(before, "ann", state => state.clients.remove(("ann", "db", "web"))) is none
  expect broken_by(before, "key:gateway", state => state.clients.remove(("ann", "db", "web")))
    == cleared_by_owner
}

test "a straggler that's forgotten at the deadline isn't left out of a reopened rotation" {
  var state = waiting(), tx = saved_state.fake_tx("ann", now + 1h)
  if each(true, false) {
    state.forget_client(edit tx, key, "cron")
  } else {
    expect state.sweep(edit tx, key, Sweep { silent_since: now, prefix: "" }) == ["cron"]
  }

  expect state.credential(key).valid_versions(now) == [2]
}

test "an owner has at most 1,000 credentials" {
  expect broken_by(fresh(), "ann", state => add_credentials(edit state, 999)) is none
  expect broken_by(fresh(), "ann", state => add_credentials(edit state, 1_000))
    == "You have too many credentials."
}

fn add_clients(edit state: State, id: Str, count: Int) {
  report(
    edit state,
    List.filled_by(count, i => ReportedUse { client: "{i}", version: 1, at: now }),
    id,
  )
}

// Ann has this many clients in "db", and this many in her other credentials.
fn with_clients(own: Int, others: Int) -> State {
  var state = fresh()
  add_credentials(edit state, 10)
  for id in 0..10 {
    add_clients(edit state, "{id}", (others - id * 10_000).clamp(0, 10_000))
  }

  add_clients(edit state, "db", own)
  state
}

test "a credential has at most 10,000 clients, and an owner 100,000" {
  set_time_limit(120s)
  (own, others) = each((9_999, 0), (9_999, 90_000), (0, 99_999))
  before = with_clients(own, others)
  uses = ["x", "y"].map(client => ReportedUse { client, version: 1, at: now })
  expect broken_by(before, "ann", state => report(edit state, uses)) is none
  expect broken_by(before, "ann", state => {
    report(edit state, uses)
    state.record_use(key, "y", uses[1].use(), now)
  }) == "an owner's clients are within the quotas"
}

test "with two places left in either quota, any report's first two newcomers get them" {
  set_time_limit(120s)
  (own, others) = each((9_998, 0), (2, 99_996))
  before = with_clients(own, others)
  (known, unknown) = (["0", "1"], ["w", "x", "y", "z"])

  // The state takes a while to fill, so one run draws all of the reports.
  var rng = random.new(1)
  for _ in 0..300 {
    uses = List.filled_by(rng.below(12), _ => ReportedUse {
      client: if rng.below(3) == 0 { known[rng.below(2)] } else { unknown[rng.below(4)] },
      version: 1,
      at: now + 1m * rng.below(60),
    })

    var newcomers = List<Text>()
    for use in uses {
      if unknown.has(use.client) { newcomers.push_unique(use.client) }
    }

    taken = min(newcomers.size, 2)
    var state = copy before, tx = saved_state.fake_tx("key:gateway", now + 1h)
    expect state.take_report(edit tx, key, uses).turned_away == newcomers[taken..]
    expect state.clients.count_under(key) == own + taken
  }
}
