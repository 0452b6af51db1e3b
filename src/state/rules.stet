// The rules that `State.rules` checks on every change. Each is inline, so that its proof sees what
// a route has done. state.tests breaks each of them on purpose.
part of state

// ## Rotations

inline fn check_one_new_version(before: State, after: State, edit tx: Tx) {
  holds = after.credentials.all_changes(before.credentials, (_, was, next) => {
    match (was, next) {
      (some(earlier), some(later)) => earlier.version == later.version
        or (later.version - 1 == earlier.version and not earlier.is_rotating(tx.now))
      else => true
    }
  })

  is_kept = tx.keeps_rule("a new version only comes when a single one is valid", holds)
  proved require is_kept
}

inline fn check_overlap(before: State, after: State, edit tx: Tx) {
  holds = after.credentials.all_changes(before.credentials, (_, was, next) => {
    match (was, next) {
      (some(earlier), some(later)) if earlier.version != later.version =>
        later.valid_versions(tx.now).has(earlier.version)
      else => true
    }
  })

  is_kept = tx.keeps_rule("a new version leaves the old one valid", holds)
  proved require is_kept
}

inline fn check_ending_is_fixed(before: State, after: State, edit tx: Tx) {
  holds = after.credentials.all_changes(before.credentials, (_, was, next) => {
    match (was, next) {
      (some(earlier), some(later)) if earlier.version == later.version => {
        earlier.rotation?.deadline == later.rotation?.deadline
          and (earlier.rotation?.retired_at is none or earlier.rotation == later.rotation)
      }
      else => true
    }
  })

  is_kept = tx.keeps_rule("a deadline never moves, and a retirement is never undone", holds)
  proved require is_kept
}

inline fn check_nobody_is_cut_off(before: State, after: State, edit tx: Tx) {
  holds = after.credentials.all_changes(before.credentials, (key, was, next) => {
    was is not some(earlier)
      or not earlier.is_rotating(tx.now)
      or (next is some(later) and later.is_rotating(tx.now))
      // A settling time that this change has set applies at once.
      or not after.has_stragglers(
        key,
        Credential { ..earlier, settle_seconds: next?.settle_seconds else earlier.settle_seconds },
        tx.now,
      )
  })

  is_kept = tx.keeps_rule("a rotation ends early only if it has no stragglers", holds)
  proved require is_kept
}

inline fn check_a_client_is_known(before: State, after: State, edit tx: Tx) {
  holds = after.credentials.all_changes(before.credentials, (key, was, next) => {
    match (was, next) {
      (some(earlier), some(later)) if earlier.is_rotating(tx.now) =>
        later.is_rotating(tx.now) or after.clients.count_under(key) > 0
      else => true
    }
  })

  is_kept = tx.keeps_rule("a rotation with no known client isn't retired early", holds)
  proved require is_kept
}

inline fn check_gateways_caught_up(before: State, after: State, edit tx: Tx) {
  holds = after.credentials.all_changes(before.credentials, (key, was, next) => {
    match (was, next) {
      (some(earlier), some(later)) if earlier.is_rotating(tx.now) =>
        later.is_rotating(tx.now) or not after.is_catching_up(key, later, tx.now)
      else => true
    }
  })

  is_kept = tx.keeps_rule("gateways get a minute to catch up after a start", holds)
  proved require is_kept
}

// Whether the service started under a minute ago, and a client that isn't written off has a
// settling time. Only the rules use this, which check `earliest_end`.
fn State.is_catching_up(self, key: CredentialKey, credential: Credential, now: Moment) -> Bool {
  claim result == (@has_just_started(now) and @any_must_settle(key, credential))

  if @run.get("started_at") is not some(started_at) or now >= started_at + 60s { return false }
  for row in @clients.all().under(key) {
    client = row.value()
    if client.written_off_for != credential.version and client.wait_end(credential) is not none {
      prove @clients.row(client_key(key, row.key().2)) == client
      return true
    }
  }

  false
}

// ## Clients

inline fn check_stragglers_are_kept(before: State, after: State, edit tx: Tx) {
  holds = after.clients.all_changes(before.clients, ((owner, id, _), was, next) => {
    next is not none
      or before.credentials.get((owner, id)) is not some(credential)
      or not credential.is_rotating(tx.now)
      or was?.status(credential, tx.now) is not some(:unmoved | :settling)
  })

  is_kept = tx.keeps_rule("a rotation never forgets a straggler", holds)
  proved require is_kept
}

inline fn check_uses_were_reported(before: State, after: State, edit tx: Tx) {
  holds = after.clients.all_changes(before.clients, (key, was, next) => {
    next is not some(client) or after.has_only_reported_uses(key, was, client, tx.now)
  })

  is_kept = tx.keeps_rule("a client moves only by a use that's reported for it", holds)
  proved require is_kept
}

// Whether each of a client's two last uses is as it was, or is in a report that has just come.
fn State.has_only_reported_uses(
  self,
  key: ClientKey,
  was: Client?,
  client: Client,
  now: Moment,
) -> Bool {
  uses = @just_reported(key, now)
  (client.last_dated() == was?.last_dated() or uses.any(use => use == client.last_dated()))
    and (client.last_counted == was?.last_counted
      or uses.any(use => use.counted(now) == client.last_counted))
}

fn State.just_reported(self, key: ClientKey, now: Moment) -> List<Use> {
  @last_report.read((key.0, key.1, now), by_client => copy by_client.get(key.2) else []) else []
}

inline fn check_slips_are_kept(before: State, after: State, edit tx: Tx) {
  holds = after.clients.all_changes(before.clients, (_, was, next) => {
    match (was?.last_dated(), next?.last_dated()) {
      (some(earlier), some(later)) =>
        later.at > earlier.at or (later.at == earlier.at and later.version <= earlier.version)
      else => true
    }
  })

  is_kept = tx.keeps_rule("a slip is undone only by a use that's dated after it", holds)
  proved require is_kept
}

inline fn check_waits_are_kept(before: State, after: State, edit tx: Tx) {
  holds = after.clients.all_changes(before.clients, (_, was, next) => {
    match (was, next) {
      (_, none) => true
      (some(earlier), some(later)) if later.version() <= earlier.version() =>
        later.wait_start() >= earlier.wait_start()
      (_, some(later)) => later.wait_start() >= tx.now
    }
  })

  is_kept = tx.keeps_rule("a wait starts with a move, and is never backdated", holds)
  proved require is_kept
}

// ## Owners

inline fn check_who_rotates(before: State, after: State, edit tx: Tx) {
  holds = after.credentials.all_changes(before.credentials, ((owner, _), was, next) => {
    owner == tx.user_id or was?.version == next?.version
  })

  is_kept = tx.keeps_rule("only its owner adds, rotates or deletes a credential", holds)
  proved require is_kept
}

inline fn check_who_clears(before: State, after: State, edit tx: Tx) {
  holds = after.clients.all_changes(before.clients, ((owner, _, _), was, next) => {
    owner == tx.user_id or (next is some(client) and client.written_off_for == was?.written_off_for)
  })

  is_kept = tx.keeps_rule("only its owner writes a client off or forgets it", holds)
  proved require is_kept
}

inline fn check_who_sets_times(before: State, after: State, edit tx: Tx) {
  holds = after.credentials.all_changes(before.credentials, ((owner, _), was, next) => {
    owner == tx.user_id or was?.settle_seconds == next?.settle_seconds
  })
    and after.clients.all_changes(before.clients, ((owner, _, _), was, next) => {
      owner == tx.user_id or was?.settle_seconds == next?.settle_seconds
    })

  is_kept = tx.keeps_rule("only its owner sets a settling time", holds)
  proved require is_kept
}

// ## Quotas

const max_credentials_per_owner = 1_000

inline fn check_credential_quota(before: State, after: State, edit tx: Tx) {
  holds = after.credentials.all_changes(before.credentials, ((owner, _), was, _) => {
    was is not none or after.credentials.count_under(owner) <= max_credentials_per_owner
  })

  tx.guard_rule(
    "an owner's credentials are within the quota",
    holds,
    message: "You have too many credentials.",
  )
}

inline fn check_client_quotas(before: State, after: State, edit tx: Tx) {
  // These are README.md's numbers, written apart from the constants that `free_places` goes by.
  // As there, a credential is counted once, and not for each of its new clients.
  var counted: CredentialKey? = none
  holds = after.clients.all_changes(before.clients, ((owner, id, _), was, _) => {
    if was is not none or counted == (owner, id) { return true }
    if after.clients.count_under((owner, id)) > 10_000
        or after.clients.count_under(owner) > 100_000 {
      return false
    }

    counted = (owner, id)
    true
  })

  // Since this is proved, it never refuses a report, which would lose the other clients' uses.
  is_kept = tx.keeps_rule("an owner's clients are within the quotas", holds)
  proved require is_kept
}
