// The stored data, and the rules that every change to it has to follow.
part state/reports, state/specs, state/sweeps

import error
import server/saved_state { Tx }
import server/store
import ./client { Client, ReportedUse, Use, UseRefusal }
import ./credential { Credential, Rotation, SettleSeconds, Version }

const max_credentials_per_owner = 1_000

// Gateways can't report while the service is down, so they get this long once it has started.
const catch_up_time = 60s

// The owner's id, and the credential's.
pub type CredentialKey = (Text, Text)

// The same, and then the client's name.
pub type ClientKey = (Text, Text, Text)

pub data CredentialIndexes { due: store.Due }

pub CredentialIndexes is store.Indexes<CredentialKey, Credential> {
  fn add_keys(edit self, _key: CredentialKey, credential: Credential) {
    if credential.rotation is some(rotation) and rotation.retired_at is none {
      @due.add(rotation.due_at())
    }
  }
}

pub type State {
  pub credentials: store.Table<CredentialKey, Credential, store.InMemory, CredentialIndexes> =
    store.Table(),
  pub clients: store.Table<ClientKey, Client> = store.Table(),

  // The latest report's uses by client, under its credential and the time that it came. Only
  // `take_report` can set this, so the rules can tell a reported use from one that a route made up.
  last_report: store.Table<(Text, Text, Moment), Map<Text, List<Use>>, store.Unsaved> =
    store.Table(),

  // One row, with when this run of the service began. It isn't saved, so a full disk can't stop a
  // start.
  run: store.Table<Text, Moment, store.Unsaved> = store.Table(),
}

pub State is store.Tables

pub const database = saved_state.Database<State>.new()

// Fails with 404 if there's none, as when the id is another owner's.
pub fn State.credential(self, key: CredentialKey) -> Credential {
  error.found(@credentials.get(key))
}

pub fn State.start_run(edit self, now: Moment) { @run.put("started_at", now) }

// Puts a time off until the gateways have had their minute to catch up.
pub fn State.after_catching_up(self, at: Moment) -> Moment {
  if @run.get("started_at") is some(started_at) { max(at, started_at + catch_up_time) } else { at }
}

// Writes a client off for the rotation that's under way, or takes that back.
pub fn State.set_written_off(
  edit self,
  edit tx: Tx,
  key: CredentialKey,
  name: Str,
  is_written_off: Bool,
) {
  credential = @credential(key)
  var client = error.found(@clients.get((key.0, key.1, name)))
  if not credential.is_rotating(tx.now) {
    fail error.conflict("no rotation is under way", code: "not_rotating")
  }

  client.written_off_for = if is_written_off { credential.version } else { none }
  @clients.put((key.0, key.1, name), client)
  @retire_if_due(edit tx, key)
}

// Sets the settling time of each client that has none of its own.
pub fn State.set_settling(edit self, edit tx: Tx, key: CredentialKey, seconds: SettleSeconds) {
  @credentials.put(key, Credential { ..@credential(key), settle_seconds: seconds })
  @retire_if_due(edit tx, key)
}

// Sets a client's own settling time, or removes it.
pub fn State.set_client_settling(
  edit self,
  edit tx: Tx,
  key: CredentialKey,
  name: Str,
  seconds: SettleSeconds?,
) {
  client = error.found(@clients.get((key.0, key.1, name)))
  @clients.put((key.0, key.1, name), Client { ..client, settle_seconds: seconds })
  @retire_if_due(edit tx, key)
}

// Forgets a client that's gone for good, so that later rotations don't wait for it. A straggler has
// to be written off first.
pub fn State.forget_client(edit self, edit tx: Tx, key: CredentialKey, name: Str) {
  credential = @credential(key)
  client = error.found(@clients.get((key.0, key.1, name)))
  if client.is_waited_for(credential, tx.now) {
    fail error.conflict("the rotation is waiting for this client", code: "straggler")
  }

  @clients.remove((key.0, key.1, name))

  // It may be a straggler whose deadline has just come. If that wasn't saved, setting the clock
  // back would reopen the rotation without it.
  @retire_if_due(edit tx, key)
}

// Deleting a credential ends all of its versions, so the stragglers have to be written off first.
pub fn State.delete_credential(edit self, key: CredentialKey, now: Moment) {
  credential = @credential(key)
  if credential.is_rotating(now) and @has_stragglers(key, credential, now) {
    fail error.conflict("the rotation is waiting for a client", code: "straggler")
  }

  _ = @clients.remove_range(:under(key))
  @credentials.remove(key)
}

// Whether the service started under a minute ago, and a client that isn't written off has a
// settling time. Only the rules use this, which check `earliest_end`.
fn State.is_catching_up(self, key: CredentialKey, credential: Credential, now: Moment) -> Bool {
  claim result == (@has_just_started(now) and @any_must_settle(key, credential))

  if @run.get("started_at") is not some(started_at) or now >= started_at + 60s { return false }
  for row in @clients.all().under(key) {
    client = row.value()
    if client.written_off_for != credential.version and client.wait_end(credential) is not none {
      prove @clients.row((key.0, key.1, row.key().2)) == client
      return true
    }
  }

  false
}

// Whether any known client is unmoved or settling.
fn State.has_stragglers(self, key: CredentialKey, credential: Credential, now: Moment) -> Bool {
  claim if credential.is_rotating(now) {
    result
      == not (@all_have_moved(key, credential.version) and @all_have_waited(key, credential, now))
  }

  for row in @clients.all().under(key) {
    if row.value().status(credential, now).is_straggler {
      prove @clients.row((key.0, key.1, row.key().2)) == row.value()
      return true
    }
  }

  false
}

// When the old version can be retired early if nothing more happens, or none if it can't.
fn State.earliest_end(self, key: CredentialKey, credential: Credential, now: Moment) -> Moment? {
  claim (result is none)
    == (@clients.count_under(key) == 0 or not @all_have_moved(key, credential.version))
  claim if result is some(end) {
    end == now or (end > now and @any_must_settle(key, credential))
  }

  claim every at: Moment {
    if at >= now {
      @may_end(key, credential, at) == (result is some(end) and end <= at)
    }
  }

  // With no client known, the gateways probably haven't reported yet.
  if @clients.count_under(key) == 0 { return none }

  caught_up_at = @after_catching_up(now)
  var end = now
  spec var slowest = ""
  for row in @clients.all().under(key) {
    invariant every name: Text {
      if @clients.row((key.0, key.1, name)) is some(seen)
          and not _rest.rows_left().has((key.0, key.1, name))
          and seen.written_off_for != credential.version {
        seen.version() == credential.version
          and (seen.wait_end(credential) is not some(its_end) or max(its_end, caught_up_at) <= end)
      }
    }

    // `slowest` is the client that's waited for the longest so far.
    invariant end == now
      or (end > now
        and @clients.row((key.0, key.1, slowest)) is some(last)
        and last.written_off_for != credential.version
        and last.wait_end(credential) is some(its_end)
        and end == max(its_end, caught_up_at))

    client = row.value()
    prove @clients.row((key.0, key.1, row.key().2)) == client
    if client.written_off_for == credential.version { continue }
    if client.version() != credential.version { return none }
    if client.wait_end(credential) is some(own) and max(own, caught_up_at) > end {
      end = max(own, caught_up_at)
      spec slowest = row.key().2
    }
  }

  end
}

// Retires the old version if no straggler is left or the deadline has come. Saving the latter keeps
// it retired even if the clock is set back. If only time has to pass, it saves when to look again.
pub fn State.retire_if_due(edit self, edit tx: Tx, key: CredentialKey) {
  claim identical(@clients, old @clients)

  claim @credentials.differs_only_at(old @credentials, key)
  claim not @waits_for_nobody(key)

  // It ends no sooner than it may, and no later than it should.
  claim if (old self).credentials.row(key) is some(was) {
    succeeds
      and @credentials.row(key) is some(next)
      and next.version == was.version
      and next.settle_seconds == was.settle_seconds
      and next.is_rotating(tx.now) == (was.is_rotating(tx.now) and not @may_end(key, was, tx.now))
  }

  // If it goes on, the job is due just when it may end, or else at the deadline.
  claim if @credentials.row(key) is some(next)
      and next.is_rotating(tx.now)
      and next.rotation is some(rotation) {
    every at: Moment {
      if at >= tx.now {
        (rotation.due_at() <= at) == (@may_end(key, next, at) or rotation.deadline <= at)
      }
    }
  }

  var credential = @credential(key)
  rotation = credential.rotation else return
  if rotation.retired_at is not none { return }

  if credential.is_rotating(tx.now) {
    may_end_at = @earliest_end(key, credential, tx.now)
    if may_end_at is not some(end) or end > tx.now {
      if may_end_at != rotation.may_end_at {
        @credentials.put(key, Credential {
          ..credential,
          rotation: Rotation { ..rotation, may_end_at },
        })
      }

      return
    }
  }

  credential.retire_old_version(tx.now)
  @credentials.put(key, credential)
}

// Whether each of a client's two last uses is as it was, or is in a report that has just come.
fn State.has_only_reported_uses(
  self,
  key: ClientKey,
  was: Client?,
  client: Client,
  now: Moment,
) -> Bool {
  uses = @just_reported(key, now)
  (client.last_dated() == was?.last_dated() or uses.any(use => use == client.last_dated()))
    and (client.last_counted == was?.last_counted
      or uses.any(use => use.counted(now) == client.last_counted))
}

fn State.just_reported(self, key: ClientKey, now: Moment) -> List<Use> {
  @last_report.read((key.0, key.1, now), by_client => copy by_client.get(key.2) else []) else []
}

pub State is saved_state.Stored {
  keeps_members = true

  // This runs after every change, whichever route or job made it. If a rule is broken, nothing is
  // saved. All but the quota on credentials are also proved, for every route and job.
  fn rules(before: State, after: State, edit tx: Tx) {
    State { credentials, clients, last_report: _, run: _ } = after

    one_at_a_time = credentials.all_changes(before.credentials, (_, was, next) => {
      match (was, next) {
        (some(earlier), some(later)) => earlier.version == later.version
          or (later.version - 1 == earlier.version and not earlier.is_rotating(tx.now))
        else => true
      }
    })

    kept_one_at_a_time =
      tx.keeps_rule("a new version only comes when a single one is valid", one_at_a_time)
    proved require kept_one_at_a_time

    overlaps = credentials.all_changes(before.credentials, (_, was, next) => {
      match (was, next) {
        (some(earlier), some(later)) if earlier.version != later.version =>
          later.valid_versions(tx.now).has(earlier.version)
        else => true
      }
    })

    kept_overlaps = tx.keeps_rule("a new version leaves the old one valid", overlaps)
    proved require kept_overlaps

    ending_is_fixed = credentials.all_changes(before.credentials, (_, was, next) => {
      match (was, next) {
        (some(earlier), some(later)) if earlier.version == later.version =>
          earlier.rotation?.deadline == later.rotation?.deadline
            and (earlier.rotation?.retired_at is none or earlier.rotation == later.rotation)
        else => true
      }
    })

    kept_ending_is_fixed =
      tx.keeps_rule("a deadline never moves, and a retirement is never undone", ending_is_fixed)
    proved require kept_ending_is_fixed

    nobody_cut_off = credentials.all_changes(before.credentials, (key, was, next) => {
      was is not some(earlier)
        or not earlier.is_rotating(tx.now)
        or (next is some(later) and later.is_rotating(tx.now))
        // A settling time that this change has set applies at once.
        or not after.has_stragglers(
          key,
          Credential {
            ..earlier,
            settle_seconds: next?.settle_seconds else earlier.settle_seconds,
          },
          tx.now,
        )
    })

    kept_nobody_cut_off =
      tx.keeps_rule("a rotation ends early only if it has no stragglers", nobody_cut_off)
    proved require kept_nobody_cut_off

    waits_for_a_client = credentials.all_changes(before.credentials, (key, was, next) => {
      match (was, next) {
        (some(earlier), some(later)) if earlier.is_rotating(tx.now) =>
          later.is_rotating(tx.now) or clients.count_under(key) > 0
        else => true
      }
    })

    kept_waits_for_a_client =
      tx.keeps_rule("a rotation with no known client isn't retired early", waits_for_a_client)
    proved require kept_waits_for_a_client

    waits_for_gateways = credentials.all_changes(before.credentials, (key, was, next) => {
      match (was, next) {
        (some(earlier), some(later)) if earlier.is_rotating(tx.now) =>
          later.is_rotating(tx.now) or not after.is_catching_up(key, later, tx.now)
        else => true
      }
    })

    kept_waits_for_gateways =
      tx.keeps_rule("gateways get a minute to catch up after a start", waits_for_gateways)
    proved require kept_waits_for_gateways

    stragglers_kept = clients.all_changes(before.clients, ((owner, id, _), was, next) => {
      next is not none
        or before.credentials.get((owner, id)) is not some(credential)
        or not credential.is_rotating(tx.now)
        or was?.status(credential, tx.now) is not some(:unmoved | :settling)
    })

    kept_stragglers_kept = tx.keeps_rule("a rotation never forgets a straggler", stragglers_kept)
    proved require kept_stragglers_kept

    only_reported = clients.all_changes(before.clients, (key, was, next) => {
      next is not some(client) or after.has_only_reported_uses(key, was, client, tx.now)
    })

    kept_only_reported =
      tx.keeps_rule("a client moves only by a use that's reported for it", only_reported)
    proved require kept_only_reported

    slips_kept = clients.all_changes(before.clients, (_, was, next) => {
      match (was?.last_dated(), next?.last_dated()) {
        (some(earlier), some(later)) =>
          later.at > earlier.at or (later.at == earlier.at and later.version <= earlier.version)
        else => true
      }
    })

    kept_slips_kept =
      tx.keeps_rule("a slip is undone only by a use that's dated after it", slips_kept)
    proved require kept_slips_kept

    waits_kept = clients.all_changes(before.clients, (_, was, next) => {
      match (was, next) {
        (_, none) => true
        (some(earlier), some(later)) if later.version() <= earlier.version() =>
          later.wait_start() >= earlier.wait_start()
        (_, some(later)) => later.wait_start() >= tx.now
      }
    })

    kept_waits_kept = tx.keeps_rule("a wait starts with a move, and is never backdated", waits_kept)
    proved require kept_waits_kept

    only_by_owner = credentials.all_changes(before.credentials, ((owner, _), was, next) => {
      owner == tx.user_id or was?.version == next?.version
    })

    kept_only_by_owner =
      tx.keeps_rule("only its owner adds, rotates or deletes a credential", only_by_owner)
    proved require kept_only_by_owner

    cleared_by_owner = clients.all_changes(before.clients, ((owner, _, _), was, next) => {
      owner == tx.user_id
        or (next is some(client) and client.written_off_for == was?.written_off_for)
    })

    kept_cleared_by_owner =
      tx.keeps_rule("only its owner writes a client off or forgets it", cleared_by_owner)
    proved require kept_cleared_by_owner

    timed_by_owner = credentials.all_changes(before.credentials, ((owner, _), was, next) => {
      owner == tx.user_id or was?.settle_seconds == next?.settle_seconds
    })
      and clients.all_changes(before.clients, ((owner, _, _), was, next) => {
        owner == tx.user_id or was?.settle_seconds == next?.settle_seconds
      })

    kept_timed_by_owner = tx.keeps_rule("only its owner sets a settling time", timed_by_owner)
    proved require kept_timed_by_owner

    few_credentials = credentials.all_changes(before.credentials, ((owner, _), was, _) => {
      was is not none or credentials.count_under(owner) <= max_credentials_per_owner
    })

    tx.guard_rule(
      "an owner's credentials are within the quota",
      few_credentials,
      message: "You have too many credentials.",
    )

    // These are README.md's numbers, written apart from the constants that `free_places` goes by.
    // As there, a credential is counted once, and not for each of its new clients.
    var counted: CredentialKey? = none
    few_clients = clients.all_changes(before.clients, ((owner, id, _), was, _) => {
      if was is not none or counted == (owner, id) { return true }
      if clients.count_under((owner, id)) > 10_000 or clients.count_under(owner) > 100_000 {
        return false
      }

      counted = (owner, id)
      true
    })

    // Since this is proved, it never refuses a report, which would lose the other clients' uses.
    kept_few_clients = tx.keeps_rule("an owner's clients are within the quotas", few_clients)
    proved require kept_few_clients

    if not tx.skips_proof {
      proved require after.remembers_old_uses(before)
      proved require after.spares_old_uses(before, tx.now)
      proved require if before.is_consistent() { after.is_consistent() }
    }
  }
}
