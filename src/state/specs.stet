// The terms that the claims and the rules' proofs are stated in. None of this runs. It restates the
// spec apart from the code that it checks, so don't merge the two, however alike they look.
part of state

// ## Reports

// How many more clients the quotas allow, in the numbers that README.md gives.
spec fn State.places_left(self, key: CredentialKey) -> Int {
  min(10_000 - @clients.count_in(:under(key)), 100_000 - @clients.count_in(:under(key.0)))
}

spec fn State.knows(self, key: CredentialKey, name: Str) -> Bool {
  @clients.row(client_key(key, name)) is not none
}

// Whether a client is unknown, and one of the quotas that README.md gives is full.
spec fn State.shuts_out(self, key: CredentialKey, name: Str) -> Bool {
  not @knows(key, name)
    and (@clients.count_in(:under(key)) >= 10_000 or @clients.count_in(:under(key.0)) >= 100_000)
}

spec fn State.has_recorded(self, key: CredentialKey, name: Str, use: Use, now: Moment) -> Bool {
  @clients.row(client_key(key, name)) is some(client) and client.has_recorded(use, now)
}

spec fn State.waits_out(self, key: ClientKey, use: Use) -> Bool {
  @clients.row(key) is some(client) and client.waits_out(use)
}

// Whether a use is dated after its client's others in the report, and is later than those on
// record, both as dated and as counted.
spec fn State.comes_last(
  self,
  key: CredentialKey,
  uses: [ReportedUse],
  last: ReportedUse,
  now: Moment,
) -> Bool {
  (every other in uses {
    other.client != last.client or other.at < last.at or other == last
  })
    and (@clients.row(client_key(key, last.client)) is not some(client)
      or client.is_before(last.use(), now))
}

// ## Sweeps

// Whether a sweep should take a client.
spec fn State.is_due_for(self, key: CredentialKey, name: Str, sweep: Sweep, now: Moment) -> Bool {
  @credentials.row(key) is some(credential)
    and @clients.row(client_key(key, name)) is some(client)
    and name.starts_with(sweep.prefix)
    and client.has_no_use_since(sweep.silent_since)
    and (not credential.is_rotating(now)
      or client.written_off_for == credential.version
      or (client.version() == credential.version and client.has_waited(credential, now)))
}

// ## Retirement

// Whether the old version may be retired early at this time, if nothing changes before then.
spec fn State.may_end(self, key: CredentialKey, credential: Credential, at: Moment) -> Bool {
  @clients.count_under(key) > 0
    and @all_have_moved(key, credential.version)
    and @all_have_waited(key, credential, at)
    and not (@has_just_started(at) and @any_must_settle(key, credential))
}

spec fn State.all_have_moved(self, key: CredentialKey, version: Int) -> Bool {
  every name: Text {
    if @clients.row(client_key(key, name)) is some(client) {
      min(client.last_counted.version, client.last_dated().version) == version
        or client.written_off_for == version
    }
  }
}

spec fn State.all_have_waited(
  self,
  key: CredentialKey,
  credential: Credential,
  now: Moment,
) -> Bool {
  every name: Text {
    if @clients.row(client_key(key, name)) is some(client) {
      client.has_waited(credential, now) or client.written_off_for == credential.version
    }
  }
}

// Whether a client that isn't written off has a settling time above 0.
spec fn State.any_must_settle(self, key: CredentialKey, credential: Credential) -> Bool {
  any name: Text {
    @clients.row(client_key(key, name)) is some(client)
      and client.written_off_for != credential.version
      and client.has_settling_time(credential)
  }
}

spec fn State.has_just_started(self, now: Moment) -> Bool {
  @run.row("started_at") is some(started_at) and now < started_at + 60s
}

// ## Every change

// What's true between changes.
spec fn State.is_consistent(self) -> Bool {
  @has_only_issued_versions() and every key: CredentialKey { not @waits_for_nobody(key) }
}

pub proof fn new_state_is_consistent() { claim State {}.is_consistent() }

// So a rotation begins with every client unmoved, and a deleted credential leaves none behind.
spec fn State.has_only_issued_versions(self) -> Bool {
  every key: ClientKey {
    if @clients.row(key) is some(client) {
      @credentials.row((key.0, key.1)) is some(credential)
        and client.last_counted.version <= credential.version
        and client.last_dated().version <= credential.version
        and (client.written_off_for else 1) <= credential.version
    }
  }
}

// Whether the old version hasn't been retired, though there are clients and all have moved, and
// either none has to settle or no time is set for the job.
spec fn State.waits_for_nobody(self, key: CredentialKey) -> Bool {
  @credentials.row(key) is some(credential)
    and credential.rotation is some(Rotation { retired_at: none, may_end_at, .. })
    and (may_end_at is none or not @any_must_settle(key, credential))
    and (any name: Text { @clients.row(client_key(key, name)) is not none })
    and @all_have_moved(key, credential.version)
}

// A use that holds a client up goes on doing so, for as long as the client is known.
spec fn State.remembers_old_uses(self, before: State) -> Bool {
  every key: ClientKey, use: Use {
    if before.waits_out(key, use) and @clients.row(key) is not none { @waits_out(key, use) }
  }
}

// The harm that settling prevents: an early retirement within a client's settling time of a use of
// an older version.
spec fn State.spares_old_uses(self, before: State, now: Moment) -> Bool {
  every key: ClientKey, use: Use {
    if before.credentials.row((key.0, key.1))?.is_rotating(now) == true
        and @credentials.row((key.0, key.1)) is some(credential)
        and not credential.is_rotating(now)
        and @clients.row(key) is some(client)
        and client.written_off_for != credential.version
        and client.has_settling_time(credential)
        and client.waits_out(use)
        and use.version < credential.version {
      use.at + client.settling_time(credential) <= now
    }
  }
}
