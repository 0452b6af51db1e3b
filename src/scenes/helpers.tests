// What the scenes share. A scene runs the real server on a simulated network, disk and clock, and
// begins on Monday 2027-03-01, just after 09:00 UTC.
import json
import server/scenarios {
  Reply, TestClient, anonymous, as_user, checkpoint, day, kill, move_clock, set_disk_fault, start,
  wait,
}
import /src/main { with_server }
import /src/times { on }

// ## The clock

// The server's date.
pub fn now() -> Moment { Moment.from_ms(checkpoint().at) }

// A time such as "10:00" or "10:14:59", on the day after a scene begins.
pub fn today(clock: Str) -> Moment { on("2027-03-02T{clock}") }

// After the clock jumps, a job may be two seconds late, so a short time really passes.
pub fn go_to(clock: Str) {
  left = today(clock) - now()
  if left > 10m { move_clock(left) } else { wait(left) }
}

// ## What an owner does

pub fn sign_up(name: Str) -> TestClient {
  as_user(name).with_login(anonymous().post("/join", "name={name}&password={name}+password", :form))
}

pub fn log_in(name: Str) -> TestClient {
  as_user(name)
    .with_login(anonymous().post("/login", "name={name}&password={name}+password", :form))
}

pub fn add_gateway(owner: TestClient) -> TestClient {
  created = owner.post("/gateways", json.object().put("label", "{owner.name} edge").finish())
  as_user("{owner.name}-gateway").with_login(created, token_at: "key")
}

// Registers a credential, and returns its path.
pub fn register(owner: TestClient, name: Str = "db") -> Text {
  id = owner.post("/credentials", json.object().put("name", name).finish()).text_at("id")
  "/credentials/{id}"
}

pub fn rotate(owner: TestClient, path: Str, deadline: Moment) -> Reply {
  owner.post("{path}/rotations", json.object().put("deadline", deadline).finish())
}

pub fn write_off(owner: TestClient, path: Str, client: Str) -> Reply {
  owner.post("{path}/write-offs", json.object().put("client", client).finish())
}

data Settling is json.Json { seconds: Int, client: Text? }

pub fn set_settling(owner: TestClient, path: Str, seconds: Int, client: Text? = none) -> Reply {
  owner.put("{path}/settling", json.encode(Settling { seconds, client }))
}

data SentSweep is json.Json { silent_since: Moment, prefix: Text?, preview: Bool? }

// `since` is a week ago, unless it's given.
pub fn sweep(
  owner: TestClient,
  path: Str,
  prefix: Text? = none,
  since: Moment? = none,
  preview: Bool? = none,
) -> Reply {
  silent_since = since else (now() - day * 7)
  owner.post("{path}/sweeps", json.encode(SentSweep { silent_since, prefix, preview }))
}

// ## Reports

pub data Sent is json.Json { client: Text, version: Int, at: Moment? = none }

pub fn used_ago(client: Str, ago: Duration) -> Sent { Sent { client, version: 1, at: now() - ago } }

// A build runner's name, which has 40 bytes.
pub fn runner(number: Int) -> Text { "ci-runner-{number.zero_pad(30)}" }

pub fn runners(from: Int, count: Int, version: Int) -> List<Sent> {
  List.filled_by(count, i => Sent { client: runner(from + i), version })
}

// A use that has no time is sent with the present one.
pub fn report(gateway: TestClient, path: Str, uses: List<Sent>) -> Reply {
  dated = uses.map(sent => Sent { ..sent, at: sent.at else now() })
  gateway.post("{path}/uses", json.object().put("uses", dated).finish())
}

// Sends any number of uses, in reports that are as large as they may be.
pub fn report_all(gateway: TestClient, path: Str, uses: List<Sent>) {
  for batch in uses.chunks(1_000) { expect report(gateway, path, copy batch).status() == 200 }
}

// Reports one use, a second after the last step so that it's no tie.
pub fn use(gateway: TestClient, path: Str, client: Str, version: Int, at: Moment? = none) -> Reply {
  wait(1s)
  report(gateway, path, [Sent { client, version, at }])
}

// ## Reading replies

pub fn versions(reply: Reply) -> Text { reply.json_at("valid_versions") }

pub fn turned_away(reply: Reply) -> Text { reply.json_at("turned_away") }

data Swept is json.Json { forgotten: List<Text> }

pub fn forgotten(reply: Reply) -> List<Text> {
  expect reply.status() == 200
  json.decode<Swept>(reply.body).forgotten
}

// A time in a reply, without its date and the moment that a request takes, as in "10:15:00".
pub fn clock_at(reply: Reply, field: Str) -> Text { copy reply.text_at(field)[11..19] }

// Each client's name, its status and any `settles_at`, as in "cron=unmoved web=settling@10:10:00".
pub fn statuses(owner: TestClient, path: Str) -> Text {
  listed = owner.get("{path}/clients")
  clients = List.filled_by(listed.int_at("clients.size"), i => {
    (name, status) = (listed.text_at("clients.{i}.client"), listed.text_at("clients.{i}.status"))
    "{name}={status}{time_suffix(listed, "clients.{i}.settles_at")}"
  })

  clients.join(" ")
}

// The valid versions and any `retires_at`, and then the statuses, as in "[1,2]@18:00:00 web=moved".
pub fn outlook(owner: TestClient, path: Str) -> Text {
  reply = owner.get(path)
  if reply.status() == 404 { return "gone" }
  "{versions(reply)}{time_suffix(reply, "rotation.retires_at")} {statuses(owner, path)}"
}

fn time_suffix(reply: Reply, field: Str) -> Text {
  if reply.json_at(field) == "null" { "" } else { "@{clock_at(reply, field)}" }
}

// For a scene that doesn't set the clock.
pub fn without_times(shown: Str) -> Text { shown.words().map(word => word.cut('@').0).join(" ") }

pub fn stragglers(owner: TestClient, path: Str) -> Text {
  listed = owner.get("{path}/stragglers")
  List
    .filled_by(listed.int_at("stragglers.size"), i => listed.text_at("stragglers.{i}.client"))
    .join(" ")
}

// ## Openings

// Ann's credential, whose clients "cron" and "web" use version 1, a day before its deadline.
pub fn with_rotation(scene: fn(TestClient, TestClient, Str)) {
  with_server(() => {
    ann = sign_up("ann")
    (db, gateway) = (register(ann), add_gateway(ann))
    for client in ["cron", "web"] { expect use(gateway, db, client, 1).status() == 200 }
    expect rotate(ann, db, now() + day).status() == 201
    scene(ann, gateway, db)
  })
}

// A rotation whose only client is "web".
pub fn with_one_client(scene: fn(TestClient, Str)) {
  with_server(() => {
    ann = sign_up("ann")
    db = register(ann)
    _ = use(ann, db, "web", 1)
    expect rotate(ann, db, now() + day).status() == 201
    wait(1s)
    scene(ann, db)
  })
}

// The same, but this many runners have joined it and moved, so it's waiting only for "web".
pub fn with_runners(count: Int, scene: fn(TestClient, Str)) {
  with_one_client((ann, db) => {
    report_all(ann, db, runners(0, count, version: 2))
    wait(1s)
    scene(ann, db)
  })
}

// These clients used version 1 at 08:30, and the credential's time is 600. A rotation began at
// 09:00.
pub fn with_settling(clients: Str, deadline: Str = "18:00", scene: fn(TestClient, Str)) {
  with_server(() => {
    go_to("08:30")
    ann = sign_up("ann")
    db = register(ann)
    _ = report(ann, db, clients.words().map(client => Sent { client, version: 1 }))
    expect set_settling(ann, db, 600).int_at("settle_seconds") == 600
    go_to("09:00")
    expect rotate(ann, db, today(deadline)).status() == 201
    scene(ann, db)
  })
}

// "web" uses version 2 at 10:00, and the server is down from 10:05 to 10:20.
pub fn have_outage(gateway: TestClient, path: Str, disk: scenarios.DiskFault = :ok) {
  go_to("10:00")
  _ = report(gateway, path, [Sent { client: "web", version: 2 }])
  go_to("10:05")
  kill()
  move_clock(today("10:20") - now())
  set_disk_fault(disk)
  start([])
}
