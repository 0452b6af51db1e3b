// Forgets many silent clients at once.
part of state

// Which clients a sweep asks for. An empty prefix takes any name.
pub data Sweep { silent_since: Moment, prefix: Text }

// The clients that a sweep would forget, in the order of their names. It leaves any that a rotation
// is waiting for, since those can't be forgotten by name either.
pub fn State.sweepable(self, key: CredentialKey, sweep: Sweep, now: Moment) -> List<Text> {
  claim succeeds == (@credentials.row(key) is not none and sweep.silent_since <= now)
  claim if succeeds {
    every name: Text { result.has(name) == @is_due_for(key, name, sweep, now) }
  }

  credential = @credential(key)
  if sweep.silent_since > now {
    fail error.with_field(
      error.bad_request("that time is in the future", code: "in_the_future"),
      "silent_since",
    )
  }

  var names = List<Text>()
  for row in @clients.all().under(key) {
    invariant every seen: Text {
      names.has(seen)
        == (@is_due_for(key, seen, sweep, now) and not _rest.rows_left().has(client_key(key, seen)))
    }

    (name, client) = (row.key().2, row.value())
    if name.starts_with(sweep.prefix)
        and client.is_silent_since(sweep.silent_since)
        and not client.is_waited_for(credential, now) {
      names.push(name)
    }
  }

  names
}

// Forgets those clients, and returns their names.
pub fn State.sweep(edit self, edit tx: Tx, key: CredentialKey, sweep: Sweep) -> List<Text> {
  claim succeeds == ((old self).credentials.row(key) is not none and sweep.silent_since <= tx.now)
  claim if succeeds {
    every name: Text {
      result.has(name) == (old self).is_due_for(key, name, sweep, tx.now)
    }
  }

  // The clients that it names are gone, and no other changes.
  claim every other: ClientKey {
    if succeeds and (other.0, other.1) == key and result.has(other.2) {
      @clients.row(other) is none
    } else {
      @clients.row(other) == (old self).clients.row(other)
    }
  }

  // The harm: losing a client that's still in use, or that wasn't asked for.
  claim every name: Text, use: Use, arrived: Moment {
    if (old self).has_recorded(key, name, use, arrived)
        and (use.counted(arrived).at >= sweep.silent_since or not name.starts_with(sweep.prefix)) {
      @has_recorded(key, name, use, arrived)
    }
  }

  claim @credentials.row(key)?.last_turned_away_at
    == (old self).credentials.row(key)?.last_turned_away_at

  names = @sweepable(key, sweep, tx.now)
  for name in names { @clients.remove(client_key(key, name)) }
  @retire_if_due(edit tx, key)
  names
}
