// These tests break each rule in `State.rules` on purpose. The routes never do, so nothing else
// would notice if a rule were weakened or removed.

const key: CredentialKey = ("ann", "db")

// A State in which Ann has one credential.
fn fresh() -> State {
  var state = State {}
  state.credentials.insert(key, Credential { name: "db" })
  state
}

// Returns whether the rules let `user_id` make this edit.
fn is_allowed(before: State, user_id: Str, make_edit: fn(edit State)) -> Bool {
  var after = copy before, tx = saved_state.fake_tx(user_id, Moment.epoch())
  make_edit(edit after)
  saved_state.run_rules(before, after, edit tx)
  tx.broken_rule is none
}

fn add_credentials(edit state: State, count: Int) {
  for i in 0..count {
    state.credentials.insert(("ann", "{i}"), Credential { name: "more" })
  }
}

test "only its owner adds or deletes a credential" {
  expect is_allowed(fresh(), "ann", state => state.credentials.remove(key))
  expect not is_allowed(fresh(), "bo", state => state.credentials.remove(key))
  expect not is_allowed(fresh(), "bo", state => add_credentials(edit state, 1))
}

test "an owner has at most 1,000 credentials" {
  expect is_allowed(fresh(), "ann", state => add_credentials(edit state, 999))
  expect not is_allowed(fresh(), "ann", state => add_credentials(edit state, 1_000))
}
