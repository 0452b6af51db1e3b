// The routes by which an owner follows a credential's clients.
import json { Json }
import server/http { Request, SignedIn }
import server/verbs { Verbs }
import ./access
import ./client { Client, Status }
import ./credential { Credential }
import ./rhythm
import ./state { client_key, CredentialKey, database, State }

// The quota on clients keeps each list short enough for one response.
pub fn add_routes(edit router: http.Router<Text>) {
  router.read("GET /credentials/:id/clients", list_clients)
  router.read("GET /credentials/:id/stragglers", list_stragglers)
}

// It has one of the two periods.
data RhythmResponse is Json {
  every_seconds: F64? = none,
  every_months: Int? = none,
  missed_runs: Int,
}

fn describe_rhythm(forecast: rhythm.Forecast) -> RhythmResponse {
  missed_runs = forecast.missed_runs
  match forecast.period {
    :fixed(interval) => RhythmResponse { every_seconds: interval.float_seconds(), missed_runs }
    :months(count, _) => RhythmResponse { every_months: count, missed_runs }
  }
}

data ClientResponse {
  client: Text,
  status: Status,
  last_version: Int,
  last_used_at: Moment,
  rhythm: RhythmResponse?,
  next_expected_at: Moment?,
  expected_before_deadline: Bool?,
  settle_seconds: Int?,
  settles_at: Moment?,
}

ClientResponse is Json { writes_null = true }

fn describe(name: Str, client: Client, credential: Credential, now: Moment) -> ClientResponse {
  claim result.client == name and result.status == client.status(credential, now)

  forecast = rhythm.forecast(client.history, now)
  deadline = if credential.is_rotating(now) { credential.rotation?.deadline } else { none }
  status = client.status(credential, now)
  ClientResponse {
    client: name,
    status,
    last_version: client.version(),
    last_used_at: client.last_counted.at,
    rhythm: forecast.map(describe_rhythm),
    next_expected_at: forecast?.next_at,
    expected_before_deadline: if forecast is some(next) and deadline is some(end) {
      next.is_before(end)
    } else {
      none
    },
    settle_seconds: client.settle_seconds,
    settles_at: if status is :settling { client.wait_end(credential) } else { none },
  }
}

// In the order of their names.
fn describe_all(
  state: State,
  key: CredentialKey,
  now: Moment,
  is_wanted: fn(Status) -> Bool,
) -> List<ClientResponse> {
  // Every client that's wanted is listed with its status, and nobody else is.
  claim if state.credentials.row(key) is some(stored) {
    succeeds
      and (every listed in result {
        state.clients.row(client_key(key, listed.client))?.status(stored, now) == listed.status
          and is_wanted(listed.status)
      })
      and every name: Text {
        if state.clients.row(client_key(key, name)) is some(client)
            and is_wanted(client.status(stored, now)) {
          any listed in result { listed.client == name }
        }
      }
  }

  credential = state.credential(key)
  var described = List<ClientResponse>()
  for row in state.clients.all().under(key) {
    invariant every name: Text {
      if state.clients.row(client_key(key, name)) is some(seen)
          and not _rest.rows_left().has(client_key(key, name))
          and is_wanted(seen.status(credential, now)) {
        any listed in described { listed.client == name }
      }
    }

    client = row.value()
    if is_wanted(client.status(credential, now)) {
      described.push(describe(row.key().2, client, credential, now))
    }
  }

  described
}

data ClientsResponse is Json { clients: List<ClientResponse> }

fn list_clients(caller: SignedIn<Text>, request: Request, id: Str) -> ClientsResponse {
  (key, now) = (access.owner(caller).key(id), Clock.now())
  database.read(request, state => ClientsResponse {
    clients: describe_all(state, key, now, _ => true),
  })
}

data StragglersResponse is Json { stragglers: List<ClientResponse> }

// The most worrying come first: the unmoved with no prediction, the unmoved that are furthest off,
// and then those that have the longest to settle. Once a rotation is over, these are the clients
// that it left behind.
fn list_stragglers(caller: SignedIn<Text>, request: Request, id: Str) -> StragglersResponse {
  (key, now) = (access.owner(caller).key(id), Clock.now())
  database.read(request, state => {
    var stragglers = describe_all(state, key, now, status => status.is_straggler)
    stragglers.sort_by(client => match (client.settles_at, client.next_expected_at) {
      (none, none) => (0, 0s)
      (none, some(expected)) => (1, now - expected)
      (some(settles), _) => (2, now - settles)
    })

    StragglersResponse { stragglers }
  })
}
