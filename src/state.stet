// The stored data, and the list of rules that every change to it has to follow. The changes and the
// rules themselves are in state/.
part state/owner_changes, state/reports, state/retirement, state/rules, state/specs, state/sweeps

import error
import server/saved_state { Tx }
import server/store
import ./client { Client, ReportedUse, Use, UseRefusal }
import ./credential { Credential, Rotation, SettleSeconds, Version }

// The owner's id, and the credential's.
pub type CredentialKey = (Text, Text)

// The same, and then the client's name.
pub type ClientKey = (Text, Text, Text)

pub fn client_key(credential: CredentialKey, name: Str) -> ClientKey {
  (credential.0, credential.1, name)
}

// The claims use that function as well as the code, so this says what it gives.
claim every key: ClientKey { client_key((key.0, key.1), key.2) == key }

pub data CredentialIndexes { due: store.Due }

pub CredentialIndexes is store.Indexes<CredentialKey, Credential> {
  fn add_keys(edit self, _key: CredentialKey, credential: Credential) {
    if credential.rotation is some(rotation) and rotation.retired_at is none {
      @due.add(rotation.due_at())
    }
  }
}

pub type State {
  pub credentials: store.Table<CredentialKey, Credential, store.InMemory, CredentialIndexes> =
    store.Table(),
  pub clients: store.Table<ClientKey, Client> = store.Table(),

  // The latest report's uses by client, under its credential and the time that it came. Only
  // `take_report` can set this, so the rules can tell a reported use from one that a route made up.
  last_report: store.Table<(Text, Text, Moment), Map<Text, List<Use>>, store.Unsaved> =
    store.Table(),

  // One row, with when this run of the service began. It isn't saved, so a full disk can't stop a
  // start.
  run: store.Table<Text, Moment, store.Unsaved> = store.Table(),
}

pub State is store.Tables

pub const database = saved_state.Database<State>.new()

// Fails with 404 if there's none, as when the id is another owner's.
pub fn State.credential(self, key: CredentialKey) -> Credential {
  error.found(@credentials.get(key))
}

// The same for one of its clients.
fn State.client(self, key: CredentialKey, name: Str) -> Client {
  error.found(@clients.get(client_key(key, name)))
}

pub State is saved_state.Stored {
  keeps_members = true

  // This runs after every change, whichever route or job made it. If a rule is broken, nothing is
  // saved. All but the quota on credentials are also proved, for every route and job.
  fn rules(before: State, after: State, edit tx: Tx) {
    // A new table has to be named here, as a reminder to give it rules.
    State { credentials: _, clients: _, last_report: _, run: _ } = after

    // Rotations
    check_one_new_version(before, after, edit tx)
    check_overlap(before, after, edit tx)
    check_ending_is_fixed(before, after, edit tx)
    check_nobody_is_cut_off(before, after, edit tx)
    check_a_client_is_known(before, after, edit tx)
    check_gateways_caught_up(before, after, edit tx)

    // Clients
    check_stragglers_are_kept(before, after, edit tx)
    check_uses_were_reported(before, after, edit tx)
    check_slips_are_kept(before, after, edit tx)
    check_waits_are_kept(before, after, edit tx)

    // Owners
    check_who_rotates(before, after, edit tx)
    check_who_clears(before, after, edit tx)
    check_who_sets_times(before, after, edit tx)

    // Quotas
    check_credential_quota(before, after, edit tx)
    check_client_quotas(before, after, edit tx)

    // These speak of rows that a change doesn't read, so they're only proved.
    if not tx.skips_proof {
      proved require after.remembers_old_uses(before)
      proved require after.spares_old_uses(before, tx.now)
      proved require if before.is_consistent() { after.is_consistent() }
    }
  }
}
