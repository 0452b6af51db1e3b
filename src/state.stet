// The stored data, and the rules that every change to it has to follow.
import server/saved_state { Tx }
import server/store
import ./credential { Credential }

const max_credentials = 1_000  // for each owner

// The owner's id, and the credential's.
pub type CredentialKey = (Text, Text)

pub type State { pub credentials: store.Table<CredentialKey, Credential> = store.Table() }
pub State is store.Tables

pub const database = saved_state.Database<State>.new()

pub State is saved_state.Stored {
  keeps_members = true

  // This runs after every change, whichever route or job made it. If a rule is broken, nothing is
  // saved.
  fn rules(before: State, after: State, edit tx: Tx) {
    State { credentials } = after

    only_by_owner = credentials.all_changes(before.credentials, ((owner, _), was, now) => {
      owner == tx.user_id or was?.version == now?.version
    })

    tx.guard_rule("only its owner adds, rotates or deletes a credential", only_by_owner)

    few_credentials = credentials.all_changes(before.credentials, ((owner, _), was, _) => {
      was is not none or credentials.count_under(owner) <= max_credentials
    })

    tx.guard_rule(
      "an owner's credentials are within the quota",
      few_credentials,
      message: "You have too many credentials.",
    )
  }
}
