// Whose credentials a caller works with. Every row's key begins with its owner's id, and handlers
// get their keys from here.
import server/api_keys
import server/http { SignedIn }
import server/members
import server/saved_state { Tx }
import ./state { CredentialKey }

pub check Owner { pub readonly id: Text }

pub fn owner(caller: SignedIn<Text>) -> Owner { Owner { id: caller.id } }

// Use this inside a change, so that the rules' proofs know who it's for.
pub fn writer(tx: Tx) -> Owner { Owner { id: tx.user_id } }

// The owner whose gateway is calling, or else the caller.
pub fn served_owner(all: members.Members, caller: SignedIn<Text>) -> Owner {
  Owner { id: api_keys.team_of(all, caller) else caller.id }
}

pub fn Owner.key(self, credential_id: Str) -> CredentialKey { (@id, credential_id) }
