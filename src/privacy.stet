// Proves that what an owner or a gateway is told about a credential doesn't depend on another
// owner's data. Nothing calls this code.
import error
import ./access { Owner }
import ./client { Client }
import ./credential { Credential }
import ./credential_routes { CredentialResponse }
import ./gateway_routes { VersionsResponse }
import ./state { ClientKey, State }

// The routes that look up one credential. The lists are tested instead, in main.tests.
pub type Get = credential | versions

type Outcome = credential(CredentialResponse) | versions(VersionsResponse) | refused(error.Error)

fn outcome_of(state: State, owner: Owner, get: Get, id: Str, now: Moment) -> Outcome {
  match get {
    :credential => Outcome.credential(credential_routes.shown_to(owner, state, id, now))
    :versions => Outcome.versions(gateway_routes.versions_for(owner, state, id, now))
  } catch refusal {
    :refused(refusal)
  }
}

// Adding, changing or removing another owner's credential or client changes no reply or refusal.
pub fn others_change_no_reply(
  edit state: State,
  owner: Owner,
  get: Get,
  id: Str,
  now: Moment,
  hidden: ClientKey,
  credential: Credential?,
  client: Client?,
) -> ProofOnly<Bool> fails nothing {
  claim result

  if hidden.0 == owner.id { return proof_only(true) }
  before = outcome_of(state, owner, get, id, now)
  key = (hidden.0, hidden.1)
  if credential is some(row) {
    state.credentials.put(key, row)
  } else {
    state.credentials.remove(key)
  }

  if client is some(row) { state.clients.put(hidden, row) } else { state.clients.remove(hidden) }
  after = outcome_of(state, owner, get, id, now)
  proof_only(identical(before, after))
}
