// The stored data, and the rules that every change to it has to follow.
part state/owner_changes, state/reports, state/retirement, state/specs, state/sweeps

import error
import server/saved_state { Tx }
import server/store
import ./client { Client, ReportedUse, Use, UseRefusal }
import ./credential { Credential, Rotation, SettleSeconds, Version }

const max_credentials_per_owner = 1_000

// The owner's id, and the credential's.
pub type CredentialKey = (Text, Text)

// The same, and then the client's name.
pub type ClientKey = (Text, Text, Text)

// The claims and the rules use these two as well as the code, so each has a claim of its own.
pub fn client_key(credential: CredentialKey, name: Str) -> ClientKey {
  claim result.0 == credential.0 and result.1 == credential.1 and result.2 == name

  (credential.0, credential.1, name)
}

pub fn credential_key(client: ClientKey) -> CredentialKey {
  claim result.0 == client.0 and result.1 == client.1

  (client.0, client.1)
}

pub data CredentialIndexes { due: store.Due }

pub CredentialIndexes is store.Indexes<CredentialKey, Credential> {
  fn add_keys(edit self, _key: CredentialKey, credential: Credential) {
    if credential.rotation is some(rotation) and rotation.retired_at is none {
      @due.add(rotation.due_at())
    }
  }
}

pub type State {
  pub credentials: store.Table<CredentialKey, Credential, store.InMemory, CredentialIndexes> =
    store.Table(),
  pub clients: store.Table<ClientKey, Client> = store.Table(),

  // The latest report's uses by client, under its credential and the time that it came. Only
  // `take_report` can set this, so the rules can tell a reported use from one that a route made up.
  last_report: store.Table<(Text, Text, Moment), Map<Text, List<Use>>, store.Unsaved> =
    store.Table(),

  // One row, with when this run of the service began. It isn't saved, so a full disk can't stop a
  // start.
  run: store.Table<Text, Moment, store.Unsaved> = store.Table(),
}

pub State is store.Tables

pub const database = saved_state.Database<State>.new()

// Fails with 404 if there's none, as when the id is another owner's.
pub fn State.credential(self, key: CredentialKey) -> Credential {
  error.found(@credentials.get(key))
}

// The same for one of its clients.
fn State.client(self, key: CredentialKey, name: Str) -> Client {
  error.found(@clients.get(client_key(key, name)))
}

// Whether the service started under a minute ago, and a client that isn't written off has a
// settling time. Only the rules use this, which check `earliest_end`.
fn State.is_catching_up(self, key: CredentialKey, credential: Credential, now: Moment) -> Bool {
  claim result == (@has_just_started(now) and @any_must_settle(key, credential))

  if @run.get("started_at") is not some(started_at) or now >= started_at + 60s { return false }
  for row in @clients.all().under(key) {
    client = row.value()
    if client.written_off_for != credential.version and client.wait_end(credential) is not none {
      prove @clients.row(client_key(key, row.key().2)) == client
      return true
    }
  }

  false
}

// Whether each of a client's two last uses is as it was, or is in a report that has just come.
fn State.has_only_reported_uses(
  self,
  key: ClientKey,
  was: Client?,
  client: Client,
  now: Moment,
) -> Bool {
  uses = @just_reported(key, now)
  (client.last_dated() == was?.last_dated() or uses.any(use => use == client.last_dated()))
    and (client.last_counted == was?.last_counted
      or uses.any(use => use.counted(now) == client.last_counted))
}

fn State.just_reported(self, key: ClientKey, now: Moment) -> List<Use> {
  @last_report.read((key.0, key.1, now), by_client => copy by_client.get(key.2) else []) else []
}

pub State is saved_state.Stored {
  keeps_members = true

  // This runs after every change, whichever route or job made it. If a rule is broken, nothing is
  // saved. All but the quota on credentials are also proved, for every route and job.
  fn rules(before: State, after: State, edit tx: Tx) {
    State { credentials, clients, last_report: _, run: _ } = after

    one_at_a_time = credentials.all_changes(before.credentials, (_, was, next) => {
      match (was, next) {
        (some(earlier), some(later)) => earlier.version == later.version
          or (later.version - 1 == earlier.version and not earlier.is_rotating(tx.now))
        else => true
      }
    })

    kept_one_at_a_time =
      tx.keeps_rule("a new version only comes when a single one is valid", one_at_a_time)
    proved require kept_one_at_a_time

    overlaps = credentials.all_changes(before.credentials, (_, was, next) => {
      match (was, next) {
        (some(earlier), some(later)) if earlier.version != later.version =>
          later.valid_versions(tx.now).has(earlier.version)
        else => true
      }
    })

    kept_overlaps = tx.keeps_rule("a new version leaves the old one valid", overlaps)
    proved require kept_overlaps

    ending_is_fixed = credentials.all_changes(before.credentials, (_, was, next) => {
      match (was, next) {
        (some(earlier), some(later)) if earlier.version == later.version =>
          earlier.rotation?.deadline == later.rotation?.deadline
            and (earlier.rotation?.retired_at is none or earlier.rotation == later.rotation)
        else => true
      }
    })

    kept_ending_is_fixed =
      tx.keeps_rule("a deadline never moves, and a retirement is never undone", ending_is_fixed)
    proved require kept_ending_is_fixed

    nobody_cut_off = credentials.all_changes(before.credentials, (key, was, next) => {
      was is not some(earlier)
        or not earlier.is_rotating(tx.now)
        or (next is some(later) and later.is_rotating(tx.now))
        // A settling time that this change has set applies at once.
        or not after.has_stragglers(
          key,
          Credential {
            ..earlier,
            settle_seconds: next?.settle_seconds else earlier.settle_seconds,
          },
          tx.now,
        )
    })

    kept_nobody_cut_off =
      tx.keeps_rule("a rotation ends early only if it has no stragglers", nobody_cut_off)
    proved require kept_nobody_cut_off

    waits_for_a_client = credentials.all_changes(before.credentials, (key, was, next) => {
      match (was, next) {
        (some(earlier), some(later)) if earlier.is_rotating(tx.now) =>
          later.is_rotating(tx.now) or clients.count_under(key) > 0
        else => true
      }
    })

    kept_waits_for_a_client =
      tx.keeps_rule("a rotation with no known client isn't retired early", waits_for_a_client)
    proved require kept_waits_for_a_client

    waits_for_gateways = credentials.all_changes(before.credentials, (key, was, next) => {
      match (was, next) {
        (some(earlier), some(later)) if earlier.is_rotating(tx.now) =>
          later.is_rotating(tx.now) or not after.is_catching_up(key, later, tx.now)
        else => true
      }
    })

    kept_waits_for_gateways =
      tx.keeps_rule("gateways get a minute to catch up after a start", waits_for_gateways)
    proved require kept_waits_for_gateways

    stragglers_kept = clients.all_changes(before.clients, ((owner, id, _), was, next) => {
      next is not none
        or before.credentials.get((owner, id)) is not some(credential)
        or not credential.is_rotating(tx.now)
        or was?.status(credential, tx.now) is not some(:unmoved | :settling)
    })

    kept_stragglers_kept = tx.keeps_rule("a rotation never forgets a straggler", stragglers_kept)
    proved require kept_stragglers_kept

    only_reported = clients.all_changes(before.clients, (key, was, next) => {
      next is not some(client) or after.has_only_reported_uses(key, was, client, tx.now)
    })

    kept_only_reported =
      tx.keeps_rule("a client moves only by a use that's reported for it", only_reported)
    proved require kept_only_reported

    slips_kept = clients.all_changes(before.clients, (_, was, next) => {
      match (was?.last_dated(), next?.last_dated()) {
        (some(earlier), some(later)) =>
          later.at > earlier.at or (later.at == earlier.at and later.version <= earlier.version)
        else => true
      }
    })

    kept_slips_kept =
      tx.keeps_rule("a slip is undone only by a use that's dated after it", slips_kept)
    proved require kept_slips_kept

    waits_kept = clients.all_changes(before.clients, (_, was, next) => {
      match (was, next) {
        (_, none) => true
        (some(earlier), some(later)) if later.version() <= earlier.version() =>
          later.wait_start() >= earlier.wait_start()
        (_, some(later)) => later.wait_start() >= tx.now
      }
    })

    kept_waits_kept = tx.keeps_rule("a wait starts with a move, and is never backdated", waits_kept)
    proved require kept_waits_kept

    only_by_owner = credentials.all_changes(before.credentials, ((owner, _), was, next) => {
      owner == tx.user_id or was?.version == next?.version
    })

    kept_only_by_owner =
      tx.keeps_rule("only its owner adds, rotates or deletes a credential", only_by_owner)
    proved require kept_only_by_owner

    cleared_by_owner = clients.all_changes(before.clients, ((owner, _, _), was, next) => {
      owner == tx.user_id
        or (next is some(client) and client.written_off_for == was?.written_off_for)
    })

    kept_cleared_by_owner =
      tx.keeps_rule("only its owner writes a client off or forgets it", cleared_by_owner)
    proved require kept_cleared_by_owner

    timed_by_owner = credentials.all_changes(before.credentials, ((owner, _), was, next) => {
      owner == tx.user_id or was?.settle_seconds == next?.settle_seconds
    })
      and clients.all_changes(before.clients, ((owner, _, _), was, next) => {
        owner == tx.user_id or was?.settle_seconds == next?.settle_seconds
      })

    kept_timed_by_owner = tx.keeps_rule("only its owner sets a settling time", timed_by_owner)
    proved require kept_timed_by_owner

    few_credentials = credentials.all_changes(before.credentials, ((owner, _), was, _) => {
      was is not none or credentials.count_under(owner) <= max_credentials_per_owner
    })

    tx.guard_rule(
      "an owner's credentials are within the quota",
      few_credentials,
      message: "You have too many credentials.",
    )

    // These are README.md's numbers, written apart from the constants that `free_places` goes by.
    // As there, a credential is counted once, and not for each of its new clients.
    var counted: CredentialKey? = none
    few_clients = clients.all_changes(before.clients, ((owner, id, _), was, _) => {
      if was is not none or counted == (owner, id) { return true }
      if clients.count_under((owner, id)) > 10_000 or clients.count_under(owner) > 100_000 {
        return false
      }

      counted = (owner, id)
      true
    })

    // Since this is proved, it never refuses a report, which would lose the other clients' uses.
    kept_few_clients = tx.keeps_rule("an owner's clients are within the quotas", few_clients)
    proved require kept_few_clients

    if not tx.skips_proof {
      proved require after.remembers_old_uses(before)
      proved require after.spares_old_uses(before, tx.now)
      proved require if before.is_consistent() { after.is_consistent() }
    }
  }
}
