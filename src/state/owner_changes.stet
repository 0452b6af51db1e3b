// An owner's changes to one client or credential: write-offs, settling times and deletions.
part of state

// Writes a client off for the rotation that's under way, or takes that back.
pub fn State.set_written_off(
  edit self,
  edit tx: Tx,
  key: CredentialKey,
  name: Str,
  is_written_off: Bool,
) {
  credential = @credential(key)
  var client = @client(key, name)
  if not credential.is_rotating(tx.now) {
    fail error.conflict("no rotation is under way", code: "not_rotating")
  }

  client.written_off_for = if is_written_off { credential.version } else { none }
  @clients.put(client_key(key, name), client)
  @retire_if_due(edit tx, key)
}

// Sets the settling time of each client that has none of its own.
pub fn State.set_settling(edit self, edit tx: Tx, key: CredentialKey, seconds: SettleSeconds) {
  @credentials.put(key, Credential { ..@credential(key), settle_seconds: seconds })
  @retire_if_due(edit tx, key)
}

// Sets a client's own settling time, or removes it.
pub fn State.set_client_settling(
  edit self,
  edit tx: Tx,
  key: CredentialKey,
  name: Str,
  seconds: SettleSeconds?,
) {
  client = @client(key, name)
  @clients.put(client_key(key, name), Client { ..client, settle_seconds: seconds })
  @retire_if_due(edit tx, key)
}

// Forgets a client that's gone for good, so that later rotations don't wait for it. A straggler has
// to be written off first.
pub fn State.forget_client(edit self, edit tx: Tx, key: CredentialKey, name: Str) {
  credential = @credential(key)
  client = @client(key, name)
  if client.is_waited_for(credential, tx.now) {
    fail error.conflict("the rotation is waiting for this client", code: "straggler")
  }

  @clients.remove(client_key(key, name))

  // It may be a straggler whose deadline has just come. If that wasn't saved, setting the clock
  // back would reopen the rotation without it.
  @retire_if_due(edit tx, key)
}

// Deleting a credential ends all of its versions, so the stragglers have to be written off first.
pub fn State.delete_credential(edit self, key: CredentialKey, now: Moment) {
  credential = @credential(key)
  if credential.is_rotating(now) and @has_stragglers(key, credential, now) {
    fail error.conflict("the rotation is waiting for a client", code: "straggler")
  }

  _ = @clients.remove_range(:under(key))
  @credentials.remove(key)
}
