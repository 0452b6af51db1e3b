// Decides when a rotation's old version is retired.
part of state

// Gateways can't report while the service is down, so they get this long once it has started.
const catch_up_time = 60s

pub fn State.start_run(edit self, now: Moment) { @run.put("started_at", now) }

// Puts a time off until the gateways have had their minute to catch up.
pub fn State.after_catching_up(self, at: Moment) -> Moment {
  if @run.get("started_at") is some(started_at) { max(at, started_at + catch_up_time) } else { at }
}

// Retires the old version if no straggler is left or the deadline has come. Saving the latter keeps
// it retired even if the clock is set back. If only time has to pass, it saves when to look again.
pub fn State.retire_if_due(edit self, edit tx: Tx, key: CredentialKey) {
  claim identical(@clients, old @clients)

  claim @credentials.differs_only_at(old @credentials, key)
  claim not @waits_for_nobody(key)

  // It ends no sooner than it may, and no later than it should.
  claim if (old self).credentials.row(key) is some(was) {
    succeeds
      and @credentials.row(key) is some(next)
      and next.version == was.version
      and next.settle_seconds == was.settle_seconds
      and next.is_rotating(tx.now) == (was.is_rotating(tx.now) and not @may_end(key, was, tx.now))
  }

  // If it goes on, the job is due just when it may end, or else at the deadline.
  claim if @credentials.row(key) is some(next)
      and next.is_rotating(tx.now)
      and next.rotation is some(rotation) {
    every at: Moment {
      if at >= tx.now {
        (rotation.due_at() <= at) == (@may_end(key, next, at) or rotation.deadline <= at)
      }
    }
  }

  var credential = @credential(key)
  rotation = credential.rotation else return
  if rotation.retired_at is not none { return }

  if credential.is_rotating(tx.now) {
    may_end_at = @earliest_end(key, credential, tx.now)
    if may_end_at is not some(end) or end > tx.now {
      if may_end_at != rotation.may_end_at {
        @credentials.put(key, Credential {
          ..credential,
          rotation: Rotation { ..rotation, may_end_at },
        })
      }

      return
    }
  }

  credential.retire_old_version(tx.now)
  @credentials.put(key, credential)
}

// When the old version can be retired early if nothing more happens, or none if it can't.
fn State.earliest_end(self, key: CredentialKey, credential: Credential, now: Moment) -> Moment? {
  claim (result is none)
    == (@clients.count_under(key) == 0 or not @all_have_moved(key, credential.version))
  claim if result is some(end) {
    end == now or (end > now and @any_must_settle(key, credential))
  }

  claim every at: Moment {
    if at >= now {
      @may_end(key, credential, at) == (result is some(end) and end <= at)
    }
  }

  // With no client known, the gateways probably haven't reported yet.
  if @clients.count_under(key) == 0 { return none }

  caught_up_at = @after_catching_up(now)
  var end = now
  spec var slowest = ""
  for row in @clients.all().under(key) {
    invariant every name: Text {
      if @clients.row(client_key(key, name)) is some(seen)
          and not _rest.rows_left().has(client_key(key, name))
          and seen.written_off_for != credential.version {
        seen.version() == credential.version
          and (seen.wait_end(credential) is not some(its_end) or max(its_end, caught_up_at) <= end)
      }
    }

    // `slowest` is the client that's waited for the longest so far.
    invariant end == now
      or (end > now
        and @clients.row(client_key(key, slowest)) is some(last)
        and last.written_off_for != credential.version
        and last.wait_end(credential) is some(its_end)
        and end == max(its_end, caught_up_at))

    client = row.value()
    prove @clients.row(client_key(key, row.key().2)) == client
    if client.written_off_for == credential.version { continue }
    if client.version() != credential.version { return none }
    if client.wait_end(credential) is some(own) and max(own, caught_up_at) > end {
      end = max(own, caught_up_at)
      spec slowest = row.key().2
    }
  }

  end
}

// Whether any known client is unmoved or settling.
fn State.has_stragglers(self, key: CredentialKey, credential: Credential, now: Moment) -> Bool {
  claim if credential.is_rotating(now) {
    result
      == not (@all_have_moved(key, credential.version) and @all_have_waited(key, credential, now))
  }

  for row in @clients.all().under(key) {
    if row.value().status(credential, now).is_straggler {
      prove @clients.row(client_key(key, row.key().2)) == row.value()
      return true
    }
  }

  false
}
