// What the scripts in this folder share.
import exec
import json { Json }
import settings
import web

pub data Created is Json { id: Text }
pub data Use is Json { client: Text, version: Int, at: Moment }
pub data Receipt is Json { valid_versions: List<Int>, turned_away: List<Text> }

// Starts the server, and waits until it says that it's ready. It logs two lines for each write.
pub fn start(log: exec.Stdio = :inherit, variables: List<exec.EnvVar> = []) -> exec.Child {
  program = settings.program("PROGRAM") else panic("PROGRAM isn't set")
  options = exec.Start {
    output: :pipe,
    error: log,
    settings: variables,
    overrides: exec.any_environment(),
  }

  :started(server) = exec.start(program, options) else panic("the server didn't start")
  if Exec.stream(server, :output)?.next() is none { panic("the server didn't start") }
  server
}

pub fn check(holds: Bool, what: Str) {
  if not holds { panic("expected that {what}") }
}

pub fn timed<E>(step: Str, work: fn() fails E) {
  began = Clock.monotonic()
  work()
  Console.print("{step}: {(Clock.monotonic() - began).ms()} ms")
}

fn caller(token: Text?) -> web.Client {
  url = settings.url("URL") else panic("URL isn't set")
  web.Client {
    site: web.site(url),
    auth: token.map(text => web.bearer_from_secret(copy text, url)),
  }
}

data Joined is Json { token: Text }

pub fn sign_up() -> web.Client {
  body = `{"name":"ann","password":"a long password"}`
  caller(caller(none).post_json<Joined>("/join", body).token)
}

data Gateway is Json { key: Text }

pub fn add_gateway(owner: web.Client) -> web.Client {
  caller(owner.post_json<Gateway>("/gateways", `{"label":"edge"}`).key)
}

// Returns the new credential's id.
pub fn register(owner: web.Client) -> Text {
  owner.post_json<Created>("/credentials", `{"name":"db"}`).id
}

pub fn rotate(owner: web.Client, id: Str, deadline: Moment) {
  body = json.object().put("deadline", deadline).finish()
  _ = owner.post_json<Created>("/credentials/{id}/rotations", body)
}

// Reports the uses, and returns the versions that are then valid. It fails if they're refused.
pub fn report(api: web.Client, id: Str, uses: List<Use>, key: Text? = none) -> List<Int> {
  body = json.object().put("uses", uses).finish()
  headers: List<(Str, Str)> = if key is some(text) { [("idempotency-key", text)] } else { [] }
  request = web.Request { method: "POST", body: :json(body), headers }
  json.decode<Receipt>(api.request("/credentials/{id}/uses", request).body).valid_versions
}

pub data Listed is Json { client: Text, next_expected_at: Moment?, settles_at: Moment? }
data Clients is Json { clients: List<Listed> }
data Stragglers is Json { stragglers: List<Listed> }

pub fn clients(owner: web.Client, id: Str) -> List<Listed> {
  owner.get_json<Clients>("/credentials/{id}/clients").clients
}

pub fn stragglers(owner: web.Client, id: Str) -> List<Listed> {
  owner.get_json<Stragglers>("/credentials/{id}/stragglers").stragglers
}
