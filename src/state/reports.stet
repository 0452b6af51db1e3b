// Records gateways' reports, within the quotas on clients.
part of state

const max_clients_per_credential = 10_000
const max_clients_per_owner = 100_000

pub data BadUse { index: Int, refusal: UseRefusal }

// The versions that are valid after a report, and the new clients that there was no room for.
pub data Receipt { valid_versions: List<Int>, turned_away: List<Text> }

// Records a gateway's report. New clients are taken in its order, while the quotas have room.
pub fn State.take_report(
  edit self,
  edit tx: Tx,
  key: CredentialKey,
  uses: [ReportedUse],
) -> Receipt {
  // A report is refused only for a bad use, or a credential that isn't there.
  claim succeeds
    == ((old self).credentials.row(key) is some(was) and every reported in uses {
      reported.version <= was.version and reported.at <= tx.now + 5m
    })

  claim if succeeds {
    every reported in uses {
      @has_recorded(key, reported.client, reported.use(), tx.now)
        or result.turned_away.has(reported.client)
    }
  }

  // A client that's on a newer version has waited only since that use, or since later.
  claim if succeeds {
    every reported in uses {
      @waits_out(client_key(key, reported.client), reported.use().counted(tx.now))
        or result.turned_away.has(reported.client)
    }
  }

  // A client is turned away only at a quota, and only if it wasn't known. It stays unknown.
  claim if succeeds {
    every name in result.turned_away { not (old self).knows(key, name) and @shuts_out(key, name) }
  }

  claim if succeeds and (old self).credentials.row(key) is some(was) {
    @credentials.row(key) is some(next)
      and next.last_turned_away_at
        == if result.turned_away.is_empty() { was.last_turned_away_at } else { some(tx.now) }
  }

  // A client's last use says which version it's on, even if the gateway's clock is fast.
  claim if succeeds {
    every reported in uses {
      if (old self).comes_last(key, uses, reported, tx.now)
          and not result.turned_away.has(reported.client) {
        @clients.row(client_key(key, reported.client))?.version() == reported.version
      }
    }
  }

  claim if succeeds {
    @credentials.row(key)?.valid_versions(tx.now) == result.valid_versions
  }

  claim if succeeds and (old self).is_consistent() { @is_consistent() }

  // Every use is checked first, since a later one may stand in for an earlier one.
  newest = @credential(key).version
  for index, reported in uses {
    if reported.use().refusal(newest, tx.now) is some(refusal) { fail BadUse { index, refusal } }
  }

  by_client = uses_by_client(uses)
  @last_report.clear()
  @last_report.put((key.0, key.1, tx.now), by_client)
  var turned_away = List<Text>(), places = @free_places(key)
  for name, own in by_client {
    // Each client is dealt with once, and no other row changes.
    invariant every other: ClientKey {
      if (other.0, other.1) == key
          and by_client.get(other.2) is some(its_uses)
          and not _rest.has(other.2)
          and not turned_away.has(other.2) {
        @clients.row(other) is some(client)
          and client.follows((old self).clients.row(other), its_uses, tx.now)
      } else {
        @clients.row(other) == (old self).clients.row(other)
      }
    }

    // No client is added without a place.
    invariant places == @places_left(key)
    invariant places >= 0 or every other: ClientKey {
      (old self).clients.row(other) is not none or @clients.row(other) is none
    }

    // A quota that's full stays full.
    invariant every other in turned_away { @shuts_out(key, other) and not _rest.has(other) }

    is_new = not @clients.has(client_key(key, name))
    if is_new and places <= 0 {
      turned_away.push(name)
    } else {
      @record_uses(key, name, own, tx.now)
      if is_new { places -= 1 }
    }
  }

  if not turned_away.is_empty() {
    @credentials.put(key, Credential { ..@credential(key), last_turned_away_at: tx.now })
  }

  // This waits for the whole report, which may show that a client moved and then slipped back.
  @retire_if_due(edit tx, key)
  Receipt { valid_versions: @credential(key).valid_versions(tx.now), turned_away }
}

// How many more clients the quotas allow. While changes overlap, a count takes time for each row
// that its change has edited. So don't count once for each client, or a large report runs out of
// CPU time.
fn State.free_places(self, key: CredentialKey) -> Int {
  claim result == @places_left(key)

  min(
    max_clients_per_credential - @clients.count_under(key),
    max_clients_per_owner - @clients.count_under(key.0),
  )
}

// The clients are in the order that they first appear.
fn uses_by_client(uses: [ReportedUse]) -> Map<Text, List<Use>> {
  claim every reported in uses {
    result.get(reported.client) is some(own) and own.has(reported.use())
  }

  claim every name, own in result {
    every use in own {
      any reported in uses { reported.client == name and reported.use() == use }
    }
  }

  var by_client = Map<Text, List<Use>>()
  for reported in uses {
    by_client.get_or_insert(reported.client, []).push(reported.use())
  }

  by_client
}

// Records one client's uses in a report. It becomes known by its first.
fn State.record_uses(edit self, key: CredentialKey, name: Str, uses: [Use], now: Moment) {
  claim @clients.differs_only_at(old @clients, client_key(key, name))
  claim @clients.row(client_key(key, name)) is some(recorded)
    and recorded.follows((old self).clients.row(client_key(key, name)), uses, now)
  claim @places_left(key)
    == (old self).places_left(key) - if (old self).knows(key, name) { 0 } else { 1 }

  var client =
    @clients.get(client_key(key, name)) else Client.first_seen(uses[0].stand_in(uses, now), now)
  client.record_report(uses, now)
  @clients.put(client_key(key, name), client)
}
