// The routes by which owners manage their credentials and rotate them.
import error
import json { Json }
import server/http { Created, Reply, Request, Response, SignedIn }
import server/jobs
import server/saved_state
import server/verbs { Verbs }
import ./access { Owner }
import ./credential { Credential, Name, Rotation, SettleSeconds }
import ./state { database, State, Sweep }

pub fn add_routes(edit router: http.Router<Text>) {
  router.write("POST /credentials", create)
  router.read("GET /credentials", list)
  router.read("GET /credentials/:id", show)
  router.write("DELETE /credentials/:id", delete)
  router.write("POST /credentials/:id/rotations", start_rotation)
  router.write("POST /credentials/:id/write-offs", write_off)
  router.write("DELETE /credentials/:id/write-offs", undo_write_off)
  router.write("DELETE /credentials/:id/clients", forget_client)
  router.write("PUT /credentials/:id/settling", set_settling)
  router.write("DELETE /credentials/:id/settling", remove_client_settling)

  // A sweep is a single change, even if it takes all 10,000 clients.
  router.with(http.Options { cpu: 5s }, group => {
    group.write("POST /credentials/:id/sweeps", sweep_clients)
  })

  router.background(() => {
    jobs.when_due(database, s => s.credentials.times(it => it.due), State.retire_if_due)
  })
}

type RotationStatus = overlapping | all_moved | deadline_reached

data RotationResponse {
  status: RotationStatus,
  started_at: Moment,
  deadline: Moment,
  retired_at: Moment?,
  retires_at: Moment?,
}

RotationResponse is Json { writes_null = true }

fn describe_rotation(state: State, rotation: Rotation, now: Moment) -> RotationResponse {
  retired_at = rotation.ended_at(now)
  status: RotationStatus = match retired_at {
    none => :overlapping
    some(at) => if at < rotation.deadline { :all_moved } else { :deadline_reached }
  }

  // Just after a start, the job may not have put the saved time off yet.
  retires_at = min(state.after_catching_up(rotation.due_at()), rotation.deadline)
  RotationResponse {
    status,
    started_at: rotation.started_at,
    deadline: rotation.deadline,
    retired_at,
    retires_at: if retired_at is none { retires_at } else { none },
  }
}

pub data CredentialResponse {
  id: Text,
  name: Text,
  valid_versions: List<Int>,
  rotation: RotationResponse?,
  last_turned_away_at: Moment?,
  settle_seconds: Int,
}

CredentialResponse is Json { writes_null = true }

fn describe(state: State, id: Str, credential: Credential, now: Moment) -> CredentialResponse {
  CredentialResponse {
    id,
    name: credential.name,
    valid_versions: credential.valid_versions(now),
    rotation: credential.rotation.map(rotation => describe_rotation(state, rotation, now)),
    last_turned_away_at: credential.last_turned_away_at,
    settle_seconds: credential.settle_seconds,
  }
}

data NewCredential is Json { name: Name }

fn create(caller: SignedIn<Text>, request: Request, new: NewCredential) -> Response {
  database.write(request, caller, (state, tx) => {
    id = tx.new_id()
    created = Credential { name: new.name }
    state.credentials.insert(access.writer(tx).key(id), created)
    Created(describe(state, id, created, tx.now)).respond()
  })
}

data CredentialsResponse is Json { credentials: List<CredentialResponse> }

// The quota keeps this short enough for one response.
fn list(caller: SignedIn<Text>, request: Request) -> CredentialsResponse {
  now = Clock.now()
  database.read(request, state => {
    rows = state.credentials.all().under(access.owner(caller).id)
    CredentialsResponse {
      credentials: rows.map(row => describe(state, row.key().1, row.value(), now)),
    }
  })
}

fn show(caller: SignedIn<Text>, id: Str) -> CredentialResponse {
  shown_to(access.owner(caller), database.state(), id, Clock.now())
}

// privacy.stet's proof covers this and not its handler, so put any new logic here.
pub fn shown_to(owner: Owner, state: State, id: Str, now: Moment) -> CredentialResponse {
  claim match state.credentials.row((owner.id, id)) {
    some(stored) => succeeds and result.valid_versions == stored.valid_versions(now)
    none => fails
  }

  describe(state, id, state.credential(owner.key(id)), now)
}

fn delete(caller: SignedIn<Text>, request: Request, id: Str) -> Response {
  database.write(request, caller, (state, tx) => {
    state.delete_credential(access.writer(tx).key(id), tx.now)
    http.empty(204)
  })
}

// RFC 3339 has no later year, but a time with an offset can reach one.
const start_of_year_10000 = Moment.from_seconds(253_402_300_800)

type Deadline = Moment where it < start_of_year_10000, "must be before the year 10000 in UTC"
data NewRotation is Json { deadline: Deadline }

fn start_rotation(caller: SignedIn<Text>, request: Request, id: Str, new: NewRotation) -> Response {
  database.write(request, caller, (state, tx) => {
    key = access.writer(tx).key(id)
    var rotated = state.credential(key)
    rotated.start_rotation(new.deadline, tx.now) catch refusal {
      fail match refusal {
        :already_rotating => error.conflict("two versions are valid already", code: "rotating")
        :deadline_passed => error.bad_request("the deadline has passed", code: "deadline_passed")
      }
    }

    state.credentials.put(key, rotated)
    Created(describe(state, id, rotated, tx.now)).respond()
  })
}

// A client's name may be anything that a gateway reports, such as a URL, so it's never in a path.
data ClientInBody is Json { client: Name }
data ClientInQuery is http.Query { client: Name }

fn write_off(caller: SignedIn<Text>, request: Request, id: Str, named: ClientInBody) -> Response {
  set_written_off(caller, request, id, named.client, true)
}

fn undo_write_off(
  caller: SignedIn<Text>,
  request: Request,
  id: Str,
  named: ClientInQuery,
) -> Response {
  set_written_off(caller, request, id, named.client, false)
}

fn set_written_off(
  caller: SignedIn<Text>,
  request: Request,
  id: Str,
  client: Str,
  is_written_off: Bool,
) -> Response {
  database.write(request, caller, (state, tx) => {
    key = access.writer(tx).key(id)
    state.set_written_off(edit tx, key, client, is_written_off)
    http.json_of(200, describe(state, id, state.credential(key), tx.now))
  })
}

fn forget_client(
  caller: SignedIn<Text>,
  request: Request,
  id: Str,
  named: ClientInQuery,
) -> Response {
  database.write(request, caller, (state, tx) => {
    state.forget_client(edit tx, access.writer(tx).key(id), named.client)
    http.empty(204)
  })
}

// A null prefix is refused, since taking it for none would sweep clients of every name.
data NewSweep { silent_since: Moment, prefix: Name? = none, preview: Bool = false }
NewSweep is Json { null_is_none = false }

data SweepResponse is Json { forgotten: List<Text> }

fn sweep_clients(caller: SignedIn<Text>, request: Request, id: Str, new: NewSweep) -> Response {
  claim if new.preview {
    saved_state.Database.write never called and saved_state.Database.change never called
  }

  sweep = Sweep { silent_since: new.silent_since, prefix: new.prefix else "" }

  // A preview is a read, so it doesn't even use up an idempotency key.
  if new.preview {
    (key, now) = (access.owner(caller).key(id), Clock.now())
    return database.read(request, state => {
      http.json_of(200, SweepResponse { forgotten: state.sweepable(key, sweep, now) })
    })
  }

  database.write(request, caller, (state, tx) => {
    forgotten = state.sweep(edit tx, access.writer(tx).key(id), sweep)
    http.json_of(200, SweepResponse { forgotten })
  })
}

data NewSettling is Json { seconds: SettleSeconds, client: Name? = none }

fn set_settling(caller: SignedIn<Text>, request: Request, id: Str, new: NewSettling) -> Response {
  database.write(request, caller, (state, tx) => {
    key = access.writer(tx).key(id)
    match new.client {
      some(name) => state.set_client_settling(edit tx, key, name, new.seconds)
      none => state.set_settling(edit tx, key, new.seconds)
    }

    http.json_of(200, describe(state, id, state.credential(key), tx.now))
  })
}

fn remove_client_settling(
  caller: SignedIn<Text>,
  request: Request,
  id: Str,
  named: ClientInQuery,
) -> Response {
  database.write(request, caller, (state, tx) => {
    key = access.writer(tx).key(id)
    state.set_client_settling(edit tx, key, named.client, none)
    http.json_of(200, describe(state, id, state.credential(key), tx.now))
  })
}
