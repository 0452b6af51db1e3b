// These tests run the real server on a simulated network, disk and clock.
import json
import random
import tasks
import time
import server/access_test { Customer }
import server/request_search
import server/scenarios {
  TestClient, anonymous, becomes_true, day, kill, move_clock, power_loss, set_disk_fault, start,
  stored_rows, wait,
}
import server/two_worlds
import ./scenes/helpers {
  Sent, add_gateway, clock_at, forgotten, go_to, have_outage, log_in, now, outlook, register,
  report, rotate, set_settling, sign_up, statuses, stragglers, sweep, today, use, used_ago,
  versions, with_rotation, with_settling, without_times, write_off,
}

pub fn with_server(scene: fn()) { with_settings([], scene: scene) }

// Each setting is an environment variable, as "NAME=value".
pub fn with_settings(settings: [Str], autostart: Bool = true, scene: fn()) {
  scenarios.run(main, autostart, settings, scene: scene)
}

// ## Settling

test "a settling time is a whole number of seconds, up to 30 days" with scenarios {
  with_settling("web", scene: (ann, db) => {
    for body in [
      `{"seconds":-1}`,
      `{"seconds":1.5}`,
      `{"seconds":2592001}`,
      `{}`,
      `{"client":"web"}`,
    ] {
      expect ann.put("{db}/settling", body).status() == 400
    }

    expect ann.delete("{db}/settling").status() == 400
    expect ann.get(db).int_at("settle_seconds") == 600
    expect set_settling(ann, db, 2_592_000).status() == 200
    expect ann.get(db).int_at("settle_seconds") == 2_592_000
    expect ann.get(register(ann)).int_at("settle_seconds") == 0
  })
}

test "only the owner sets a settling time, and only for a known client" with scenarios {
  with_settling("web", scene: (ann, db) => {
    expect set_settling(ann, db, 60, "ghost").status() == 404
    expect ann.delete("{db}/settling?client=ghost").status() == 404
    expect statuses(ann, db) == "web=unmoved"
    for (other, status) in [(sign_up("bo"), 404), (add_gateway(log_in("ann")), 401)] {
      expect set_settling(other, db, 60).status() == status
      expect set_settling(other, db, 60, "web").status() == status
      expect other.delete("{db}/settling?client=web").status() == status
    }

    expect ann.delete("{db}/settling?client=web").status() == 200
  })
}

test "a client's own time lasts across rotations, until it's removed or the client is forgotten"
    with scenarios {
  with_settling("job web", scene: (ann, db) => {
    for client in ["job", "web"] {
      expect set_settling(ann, db, 60, client).int_at("settle_seconds") == 600
    }

    _ = write_off(ann, db, "job")
    expect ann.delete("{db}/clients?client=job").status() == 204
    _ = use(ann, db, "job", 1)
    expect ann.get("{db}/clients").json_at("clients.0.settle_seconds") == "null"

    go_to("18:00")
    expect rotate(ann, db, now() + day).int_at("settle_seconds") == 600
    expect ann.get("{db}/clients").int_at("clients.1.settle_seconds") == 60
    expect ann.delete("{db}/settling?client=web").int_at("settle_seconds") == 600
    expect ann.get("{db}/clients").json_at("clients.1.settle_seconds") == "null"
  })
}

// Reports a use of version 1 and a later one of version 2.
fn report_both(gateway: TestClient, path: Str, client: Str, slipped: Str, moved: Str) {
  uses = [
    Sent { client, version: 1, at: today(slipped) },
    Sent { client, version: 2, at: today(moved) },
  ]
  expect report(gateway, path, uses).status() == 200
}

// The old version is valid a second before this time, and is retired a second after it, with no
// request in between.
fn expect_retirement(owner: TestClient, path: Str, clock: Str) {
  wait(today(clock) - 1s - now())
  expect versions(owner.get(path)) == "[1,2]"
  wait(today(clock) + 1s - now())
  reply = owner.get(path)
  expect versions(reply) == "[2]" and reply.text_at("rotation.status") == "all_moved"
  expect clock_at(reply, "rotation.retired_at") == "{clock}:00"
  expect reply.json_at("rotation.retires_at") == "null"
}

test "the old version is retired when the last client has settled, with no request" with scenarios {
  with_settling("web", scene: (ann, db) => {
    go_to("10:00")
    expect report(ann, db, [Sent { client: "web", version: 2 }]).body
      == `{"valid_versions":[1,2],"turned_away":[]}`
    expect outlook(ann, db) == "[1,2]@10:10:00 web=settling@10:10:00"
    go_to("10:04")
    _ = report(ann, db, [Sent { client: "web", version: 1 }])
    expect outlook(ann, db) == "[1,2]@18:00:00 web=unmoved"
    for clock in ["10:05", "10:12"] {
      go_to(clock)
      _ = report(ann, db, [Sent { client: "web", version: 2 }])
      expect outlook(ann, db) == "[1,2]@10:15:00 web=settling@10:15:00"
    }

    expect_retirement(ann, db, "10:15")
    go_to("10:16")
    expect versions(report(ann, db, [Sent { client: "web", version: 1 }])) == "[2]"
  })
}

test "an old use restarts a wait, even if it's late, dated ahead or beside a newer one"
    with scenarios {
  with_settling("web", scene: (ann, db) => {
    go_to("10:00")
    _ = report(ann, db, [Sent { client: "web", version: 2, at: today("09:30") }])
    expect outlook(ann, db) == "[1,2]@10:10:00 web=settling@10:10:00"
    go_to("10:06")
    report_both(ann, db, "web", "10:03", "10:05")
    expect outlook(ann, db) == "[1,2]@10:13:00 web=settling@10:13:00"
    go_to("10:07")
    _ = report(ann, db, [Sent { client: "web", version: 1, at: today("09:59") }])
    expect outlook(ann, db) == "[1,2]@10:13:00 web=settling@10:13:00"
    go_to("10:08")
    report_both(ann, db, "web", "10:10", "10:11")
    expect outlook(ann, db) == "[1,2]@10:18:00 web=settling@10:18:00"
  })
}

test "a client's own time overrides the credential's, and the settling are listed last"
    with scenarios {
  with_settling("cron etl job web", scene: (ann, db) => {
    _ = set_settling(ann, db, 3600, "web")
    _ = set_settling(ann, db, 0, "cron")
    go_to("10:00")
    _ = report(ann, db, ["cron", "etl", "web"].map(client => Sent { client, version: 2 }))
    expect outlook(ann, db)
      == "[1,2]@18:00:00 cron=moved etl=settling@10:10:00 job=unmoved web=settling@11:00:00"
    expect stragglers(ann, db) == "job web etl"
    go_to("10:20")
    expect statuses(ann, db) == "cron=moved etl=moved job=unmoved web=settling@11:00:00"
    go_to("10:25")
    report_both(ann, db, "etl", "10:21", "10:22")
    expect outlook(ann, db).contains("etl=settling@10:31:00")

    go_to("10:40")
    reply = write_off(ann, db, "job")
    expect versions(reply) == "[1,2]" and clock_at(reply, "rotation.retires_at") == "11:00:00"
    go_to("10:45")
    expect versions(ann.delete("{db}/settling?client=web")) == "[2]"
  })
}

test "clients that settle together are listed by name, whatever their predictions" with scenarios {
  with_settling("a c z", scene: (ann, db) => {
    go_to("09:30")
    _ = report(ann, db, [Sent { client: "z", version: 1 }])
    go_to("10:00")
    _ = report(ann, db, ["c", "b", "a"].map(client => Sent { client, version: 2 }))
    expect stragglers(ann, db) == "z a b c"
  })
}

test "a changed time applies at once, to waits that have started or ended" with scenarios {
  with_settling("job web", scene: (ann, db) => {
    go_to("09:30")
    _ = set_settling(ann, db, 0)
    go_to("10:00")
    _ = report(ann, db, [Sent { client: "web", version: 2 }])
    expect statuses(ann, db) == "job=unmoved web=moved"
    go_to("10:05")
    _ = set_settling(ann, db, 1800)
    expect outlook(ann, db) == "[1,2]@18:00:00 job=unmoved web=settling@10:30:00"
    go_to("10:06")
    expect versions(write_off(ann, db, "job")) == "[1,2]"
    go_to("10:20")
    lowered = set_settling(ann, db, 900)
    expect versions(lowered) == "[2]" and clock_at(lowered, "rotation.retired_at") == "10:20:00"
    _ = set_settling(ann, db, 3600)
    expect outlook(ann, db) == "[2] job=written_off web=moved"

    _ = rotate(ann, db, today("18:00"))
    go_to("12:00")
    _ = report(ann, db, [Sent { client: "web", version: 3 }])
    expect outlook(ann, db) == "[2,3]@18:00:00 job=unmoved web=settling@13:00:00"
  })
}

test "a settling client is a straggler, unless it's written off" with scenarios {
  with_settling("job web", scene: (ann, db) => {
    go_to("10:00")
    _ = report(ann, db, [Sent { client: "web", version: 2 }])
    go_to("10:01")
    expect ann.delete("{db}/clients?client=web").status() == 409
    _ = write_off(ann, db, "web")
    expect outlook(ann, db) == "[1,2]@18:00:00 job=unmoved web=written_off"
    go_to("10:03")
    _ = ann.delete("{db}/write-offs?client=web")
    _ = write_off(ann, db, "job")
    expect outlook(ann, db) == "[1,2]@10:10:00 job=written_off web=settling@10:10:00"
    expect ann.delete(db).status() == 409

    go_to("10:05")
    _ = report(ann, db, [Sent { client: "new", version: 2 }])
    expect clock_at(ann.get(db), "rotation.retires_at") == "10:15:00"
    go_to("10:11")
    expect versions(write_off(ann, db, "new")) == "[2]"
  })
}

test "the deadline ends a wait" with scenarios {
  with_settling("web", scene: (ann, db) => {
    go_to("17:55")
    _ = report(ann, db, [Sent { client: "web", version: 2 }])
    expect outlook(ann, db) == "[1,2]@18:00:00 web=settling@18:05:00"
    go_to("18:00")
    expect outlook(ann, db) == "[2] web=moved" and stragglers(ann, db) == ""
    expect ann.get(db).text_at("rotation.status") == "deadline_reached"
  })
}

test "after a start, gateways get a minute before a settled rotation ends" with scenarios {
  with_settling("web", scene: (ann, db) => {
    have_outage(ann, db)
    expect outlook(ann, db) == "[1,2]@10:21:00 web=moved"
    expect_retirement(ann, db, "10:21")
  })
}

test "a slip from an outage that's reported in that minute restarts the wait" with scenarios {
  with_settling("web", scene: (ann, db) => {
    have_outage(ann, db)
    go_to("10:20:30")
    report_both(ann, db, "web", "10:15", "10:19")
    expect outlook(ann, db) == "[1,2]@10:25:00 web=settling@10:25:00"
    expect_retirement(ann, db, "10:25")
  })
}

test "that minute doesn't outlast the deadline" with scenarios {
  (deadline, expected) = each(("10:15", "[2]"), ("10:20:30", "[1,2]@10:20:30"))
  with_settling("web", deadline, (ann, db) => {
    have_outage(ann, db)
    expect outlook(ann, db) == "{expected} web=moved"
    go_to("10:20:30")
    expect ann.get(db).text_at("rotation.status") == "deadline_reached"
  })
}

test "in that minute, no request retires the old version while a client has a time that counts"
    with scenarios {
  with_settling("job web", scene: (ann, db) => {
    _ = set_settling(ann, db, 0, "job")
    have_outage(ann, db)
    expect versions(use(ann, db, "job", 2)) == "[1,2]"
    expect versions(set_settling(ann, db, 1)) == "[1,2]"
    expect outlook(ann, db) == "[1,2]@10:21:00 job=moved web=moved"
    last = if each(true, false) { set_settling(ann, db, 0) } else { write_off(ann, db, "web") }
    expect versions(last) == "[2]"
  })
}

test "the server starts on a full disk, and retires the old version once it can save that"
    with scenarios {
  with_settling("web", scene: (ann, db) => {
    have_outage(ann, db, :full)
    expect outlook(ann, db) == "[1,2]@10:21:00 web=moved"
    wait(2m)
    set_disk_fault(:ok)
    expect becomes_true(2m, () => versions(ann.get(db)) == "[2]")
  })
}

test "the old version outlasts a deploy of ten replicas, in any order" (seed: u64) with scenarios {
  set_time_limit(120s)
  with_settling("web", scene: (ann, db) => {
    var rng = random.new(seed), replicas = List.filled_by(10, i => i)

    // One more is replaced each minute, and each makes a call in every minute.
    for minute in 0..10 {
      go_to("10:0{minute}")
      rng.shuffle(edit replicas)
      uses = List.filled_by(10, i => Sent {
        client: "web",
        version: if replicas[i] <= minute { 2 } else { 1 },
        at: now() - 1s * i,
      })

      for batch in uses.chunks(1 + rng.below(10)) {
        expect versions(report(ann, db, copy batch)) == "[1,2]"
      }
    }

    go_to("10:17:50")
    expect versions(ann.get(db)) == "[1,2]"
    go_to("10:19:01")
    expect versions(ann.get(db)) == "[2]"
  })
}

test "a wait that ends between two milliseconds still ends" with scenarios {
  with_settling("web", scene: (ann, db) => {
    go_to("10:00")
    _ = report(ann, db, [Sent { client: "web", version: 2 }])
    go_to("10:02")
    report_both(ann, db, "web", "10:01:00.000500", "10:01:30")
    expect_retirement(ann, db, "10:11")
  })
}

test "a slip and a longer time that race the end of a wait hold the rotation open, or are too late"
    with scenarios {
  offset = each(-1ms, 0ms, 10ms, 20ms)
  with_settling("web", scene: (ann, db) => {
    _ = set_settling(ann, db, 5)
    go_to("10:00")
    _ = report(ann, db, [Sent { client: "web", version: 2 }])
    answers = simulate(only: [], () => tasks.map_index(2, task => {
      wait(5s + offset)
      versions(
        if task == 0 {
          report(ann, db, [Sent { client: "web", version: 1 }])
        } else {
          set_settling(ann, db, 600)
        }
      )
    }))

    wait(10s)
    expect answers[0] == answers[1] and versions(ann.get(db)) == answers[0]
  })
}

test "whatever fails, a settled rotation ends, and an end that was shown is never undone"
    with scenarios {
  set_time_limit(120s)
  with_settling("web", scene: (ann, db) => {
    _ = set_settling(ann, db, 1)
    go_to("10:00")
    _ = report(ann, db, [Sent { client: "web", version: 2 }])
    seen = simulate(() => {
      wait(2s)
      ann.get(db)
    })

    power_loss()
    start([])
    if seen.end is :status(200) and versions(seen) == "[2]" {
      expect versions(use(ann, db, "web", 1)) == "[2]"
    } else {
      wait(61s)
      expect versions(ann.get(db)) == "[2]"
    }
  })
}

// ## Faults

type Change =
  | write_off
  | last_write_off
  | take_back
  | forget
  | rotate
  | delete
  | raise_time
  | lower_time

test "whatever fails, an owner's change is saved whole or not at all, and kept if it's acknowledged"
    with scenarios {
  set_time_limit(120s)
  change = each(Change.all)
  with_rotation((ann, gateway, db) => {
    _ = write_off(ann, db, "cron")
    if change is :write_off { _ = use(gateway, db, "new", 1) }
    if change is :rotate | :delete { _ = use(gateway, db, "web", 2) }

    if change is :raise_time | :lower_time {
      _ = use(gateway, db, "new", 1)
      if change is :lower_time { _ = set_settling(ann, db, 600, "web") }
      _ = use(gateway, db, "web", 2)
      if change is :lower_time { _ = use(gateway, db, "new", 2) }
    }

    before = without_times(outlook(ann, db))
    (reply, status, after) = simulate(() => match change {
      :write_off =>
        (write_off(ann, db, "new"), 200, "[1,2] cron=written_off new=written_off web=unmoved")
      :last_write_off => (write_off(ann, db, "web"), 200, "[2] cron=written_off web=written_off")
      :take_back =>
        (ann.delete("{db}/write-offs?client=cron"), 200, "[1,2] cron=unmoved web=unmoved")
      :forget => (ann.delete("{db}/clients?client=cron"), 204, "[1,2] web=unmoved")
      :rotate => (rotate(ann, db, now() + day), 201, "[2,3] cron=unmoved web=unmoved")
      :delete => (ann.delete(db), 204, "gone")
      :raise_time =>
        (set_settling(ann, db, 600), 200, "[1,2] cron=written_off new=unmoved web=settling")
      :lower_time =>
        (ann.delete("{db}/settling?client=web"), 200, "[2] cron=written_off new=moved web=moved")
    })

    power_loss()
    start([])
    found = without_times(outlook(ann, db))
    expect found == after or (found == before and reply.end != :status(status))
    if found == "gone" { expect stored_rows("clients").is_empty() }
  })
}

// ## A model

type Who = cron | web | batch

// Each action takes a minute, so these dates often tie, and one that's ahead stays so for a while.
table When        | minutes: Int {
  two_hours_ago   | -120
  an_hour_ago     | -60
  a_minute_ago    | -1
  just_now        | 0
  a_minute_ahead  | 1
  a_little_ahead  | 2
  as_far_as_taken | 5
  too_far_ahead   | 6
}

// A wait never ends near the start of a minute, when the server is compared with the model.
table Wait          | seconds: Int {
  no_wait           | 0
  under_a_minute    | 30
  a_few_minutes     | 150
  half_an_hour      | 1_830
  past_the_deadline | 9_030
}

data Seen { who: Who, is_newest: Bool, when: When }

type Action =
  | begin
  | see(Seen)
  | see_two(Seen, Seen)
  | slip_and_move(Who, When, When)  // in two reports, a minute apart
  | all_move(but: Who?)
  | resend(which: u8)  // an earlier report, under its idempotency key
  | give_up(Who)
  | take_back(Who)
  | forget(Who)
  | sweep(since: When, only: Who?, is_preview: Bool)  // by the first letter of that name
  | set_time(Wait)
  | set_own_time(Who, Wait?)
  | a_minute_passes
  | delete
  | an_hour_passes
  | crash

type Actions = List<Action> where it.size <= 24

// A use's two times, in seconds. One that's dated ahead counts from just after its minute began, so
// it can tie only with others in its report, and then their dates decide.
data ModelUse { who: Who, version: Int, dated: Int, counted: Int }

// The spec's rules for one credential, over a list of every use. It calls nothing of the server's,
// and each action returns the status that the server should.
data Model {
  minute: Int = 0,
  valid: List<Int> = [1],
  deadline_minute: Int = 0,
  uses: List<ModelUse> = [],
  written_off: List<Who> = [],
  seconds: Int = 0,
  own_seconds: Map<Who, Int> = Map(),
  moved_at: Map<Who, Int> = Map(),  // in seconds, as is the next
  caught_up_at: Int = 0,
}

fn Model.newest(self) -> Int { @valid[@valid.size - 1] }
fn Model.is_rotating(self) -> Bool { @valid.size == 2 }
fn Model.known(self) -> List<Who> { Who.all.filter(who => @uses.any(each => each.who == who)) }
fn Model.time_of(self, who: Who) -> Int { @own_seconds.get(who) else @seconds }

fn Model.stragglers(self) -> List<Who> {
  @known().filter(who => @status(who) is "unmoved" | "settling")
}

fn Model.version_in(self, seen: Seen) -> Int {
  if seen.is_newest { @newest() } else { max(@newest() - 1, 1) }
}

fn Model.is_on_newest(self, who: Who) -> Bool {
  new = @uses.filter(each => each.who == who and each.version == @newest())
  older = @uses.filter(each => each.who == who and each.version < @newest())
  not new.is_empty() and older.all(slip => {
    new.any(move => move.dated > slip.dated)
      and new.any(move => (move.counted, move.dated) > (slip.counted, slip.dated))
  })
}

// For a client that's on the newest version.
fn Model.settles_at(self, who: Who) -> Int {
  older = @uses.filter(each => each.who == who and each.version < @newest())
  starts = older.map(slip => slip.counted) + [@moved_at.get(who) else panic("it has moved")]
  (starts.max() else panic("there's a start")) + @time_of(who)
}

fn Model.status(self, who: Who) -> Str {
  if @is_on_newest(who) {
    if not @is_rotating() or @time_of(who) == 0 or @settles_at(who) <= @minute * 60 {
      return "moved"
    }

    if not @written_off.has(who) { return "settling" }
  }

  if @written_off.has(who) { "written_off" } else { "unmoved" }
}

fn Model.retires_at(self) -> Int {
  awaited = @known().filter(who => not @written_off.has(who))
  if @known().is_empty() or not awaited.all(who => @is_on_newest(who)) {
    return @deadline_minute * 60
  }

  ends = awaited.filter(who => @time_of(who) > 0).map(who => max(@settles_at(who), @caught_up_at))
  min(ends.max() else @minute * 60, @deadline_minute * 60)
}

fn Model.settle(edit self) {
  if @retires_at() <= @minute * 60 { @valid = [@newest()] }
}

fn Model.begin(edit self, deadline_minute: Int) -> Int {
  if @is_rotating() { return 409 }
  @valid.push(@newest() + 1)
  @deadline_minute = deadline_minute
  @written_off = []
  201
}

fn Model.see(edit self, uses: [Seen]) -> Int {
  if uses.any(seen => seen.when.minutes > 5) { return 400 }
  elsewhere = Who.all.filter(who => not @is_on_newest(who))
  for seen in uses {
    dated = (@minute + seen.when.minutes) * 60
    counted = min(dated, @minute * 60 + 1)
    @uses.push(ModelUse { who: seen.who, version: @version_in(seen), dated, counted })
  }

  for who in elsewhere {
    if @is_on_newest(who) { @moved_at[who] = @minute * 60 }
  }

  200
}

fn Model.set_own_time(edit self, who: Who, wait: Wait?) -> Int {
  if not @known().has(who) { return 404 }
  @own_seconds.retain((other, _) => other != who)
  if wait is some(own) { @own_seconds[who] = own.seconds }
  200
}

fn Model.set_written_off(edit self, who: Who, is_written_off: Bool) -> Int {
  if not @known().has(who) { return 404 }
  if not @is_rotating() { return 409 }
  @written_off.retain(other => other != who)
  if is_written_off { @written_off.push(who) }
  200
}

fn Model.forget(edit self, who: Who) -> Int {
  if not @known().has(who) { return 404 }
  if @is_rotating() and @stragglers().has(who) { return 409 }
  @uses.retain(each => each.who != who)
  @own_seconds.retain((other, _) => other != who)
  @written_off.retain(other => other != who)
  204
}

// Returns the clients that it forgets, or none if it's refused.
fn Model.sweep(edit self, since: When, only: Who?) -> List<Text>? {
  if since.minutes > 0 { return none }
  var gone = List<Text>()
  for who in @known() {
    is_heard = @uses.any(each => each.who == who and each.counted >= (@minute + since.minutes) * 60)
    if not is_heard and (only else who) == who and @forget(who) == 204 { gone.push(who.name) }
  }

  gone.sorted()
}

fn Model.delete(edit self) -> Int {
  if @is_rotating() and not @stragglers().is_empty() { return 409 }
  self = Model { minute: @minute, caught_up_at: @caught_up_at }
  204
}

// One of the server's credentials, beside its model.
data Pair {
  owner: TestClient,
  gateway: TestClient,
  path: Text,
  began: Moment,
  model: Model,
  accepted: List<(TestClient, List<Sent>)> = [],  // each report, and a gateway that has its key
}

fn Pair.at(self, minute: Int) -> Moment { @began + 1m * minute }

fn Pair.pass(edit self, minutes: Int) {
  @model.minute += minutes

  // A job may take two seconds to notice that the clock has jumped.
  move_clock(@at(@model.minute) - 3s - now())
  wait(3s + 1ms)
  @model.settle()
}

fn Pair.see(edit self, uses: [Seen]) {
  sent = uses.map(seen => Sent {
    client: seen.who.name,
    version: @model.version_in(seen),
    at: @at(@model.minute + seen.when.minutes),
  })

  sender = @gateway.with_header("idempotency-key", "minute-{@model.minute}")
  reply = report(sender, @path, sent)
  expect reply.status() == @model.see(uses)
  @model.settle()
  if reply.status() == 200 {
    expect versions(reply) == json.encode(@model.valid)
    @accepted.push((sender, sent))
  }
}

fn Pair.act(edit self, action: Action) {
  match action {
    :begin => {
      deadline = @model.minute + 2 * 61  // Two hours and two actions reach it exactly.
      expect rotate(@owner, @path, @at(deadline)).status() == @model.begin(deadline)
    }
    :see(one) => @see([one])
    :see_two(one, other) => @see([one, other])
    :slip_and_move(who, slipped, moved) => {
      @see([Seen { who, is_newest: false, when: slipped }])
      @pass(1)
      @see([Seen { who, is_newest: true, when: moved }])
    }
    :all_move(but) => {
      movers = Who.all.filter(who => but != who)
      @see(movers.map(who => Seen { who, is_newest: true, when: :just_now }))
    }
    :resend(which) => if not @accepted.is_empty() {
      (sender, sent) = @accepted[Int(which) % @accepted.size]
      expect versions(report(sender, @path, sent)) == json.encode(@model.valid)
    }
    :give_up(who) => {
      expect write_off(@owner, @path, who.name).status() == @model.set_written_off(who, true)
    }
    :take_back(who) => {
      reply = @owner.delete("{@path}/write-offs?client={who.name}")
      expect reply.status() == @model.set_written_off(who, false)
    }
    :forget(who) => {
      expect @owner.delete("{@path}/clients?client={who.name}").status() == @model.forget(who)
    }
    :sweep(since, only, is_preview) => {
      prefix = only.map(who => copy who.name[..1])
      reply = sweep(@owner, @path, prefix, @at(@model.minute + since.minutes), is_preview)
      var swept = copy @model
      match swept.sweep(since, only) {
        some(names) => expect forgotten(reply) == names
        none => expect reply.status() == 400
      }

      if not is_preview { @model = swept }
    }
    :set_time(chosen) => {
      expect set_settling(@owner, @path, chosen.seconds).status() == 200
      @model.seconds = chosen.seconds
    }
    :set_own_time(who, chosen) => {
      reply = match chosen {
        some(own) => set_settling(@owner, @path, own.seconds, who.name)
        none => @owner.delete("{@path}/settling?client={who.name}")
      }

      expect reply.status() == @model.set_own_time(who, chosen)
    }
    :a_minute_passes => {}
    :delete => {
      status = @owner.delete(@path).status()
      expect status == @model.delete()
      if status == 204 {
        expect @gateway.get("{@path}/versions").status() == 404
        @path = register(@owner)
        @accepted.clear()
      }
    }
    :an_hour_passes => @pass(60)
    :crash => {
      if @model.minute % 2 == 0 { kill() } else { power_loss() }
      move_clock(15s)
      start([])
      @model.caught_up_at = @model.minute * 60 + 15 + 60
    }
  }

  @model.settle()
}

fn compare_with_model(actions: [Action]) {
  with_server(() => {
    ann = sign_up("ann")
    gateway = add_gateway(ann)

    // Nothing that's done to the first credential may touch this one, which has the same clients.
    other = register(ann, "other")
    _ = report(gateway, other, Who.all.map(who => Sent { client: who.name, version: 1 }))
    _ = rotate(ann, other, now() + day * 7)

    var pair = Pair { owner: ann, gateway, path: register(ann), began: now(), model: Model {} }
    for action in actions {
      pair.pass(1)
      pair.act(action)

      Pair { path, model, .. } = pair
      expect versions(gateway.get("{path}/versions")) == json.encode(model.valid)
      expect without_times(statuses(ann, path))
        == model.known().map(who => "{who.name}={model.status(who)}").sorted().join(" ")
      expect ann.get("{path}/stragglers").int_at("stragglers.size") == model.stragglers().size
      expect stored_rows("clients").size == model.known().size + Who.all.size
      if model.is_rotating() {
        retires_at =
          time.parse(ann.get(path).text_at("rotation.retires_at")) else panic("a bad time")
        expect ((retires_at - pair.began).seconds() - model.retires_at()).abs() <= 1
      }
    }

    expect versions(ann.get(other)) == "[1,2]"
    expect statuses(ann, other) == "batch=unmoved cron=unmoved web=unmoved"
  })
}

test "the server agrees with a plain model of the spec" (is_midway: Bool, actions: Actions)
    with scenarios {
  set_time_limit(120s)

  // Drawn actions are slow to reach a rotation that has clients, so half of the runs begin in one.
  opening: List<Action> = if is_midway { [:all_move(none), :begin] } else { [] }
  compare_with_model(opening + actions)
}

test "it agrees too once clients are settling" (chosen: Wait, but: Who?, actions: Actions)
    with scenarios {
  set_time_limit(120s)
  opening: List<Action> = [:all_move(none), :set_time(chosen), :begin, :all_move(but)]
  compare_with_model(opening + actions)
}

test "it agrees too on a sweep in the middle of a rotation" (
  chosen: Wait,
  but: Who?,
  only: Who?,
  actions: Actions,
) with scenarios {
  set_time_limit(120s)
  opening: List<Action> = [:all_move(none), :set_time(chosen), :begin, :all_move(but)]
  sweeps: List<Action> = [:sweep(:just_now, only, true), :sweep(:just_now, only, false)]
  (first, rest) = (actions.first_items(3), actions[min(3, actions.size)..])
  compare_with_model(opening + first + sweeps + rest)
}

// ## Every route

// Creates one owner. The next tests find each route by themselves.
fn set_up_customer(name: Str) -> Customer {
  (owner, spare) = (sign_up(name), log_in(name))
  gateway = add_gateway(owner)
  db = register(owner, "{name} db")
  _ = report(gateway, db, [
    Sent { client: "{name} cron", version: 1 },
    Sent { client: "{name} web", version: 1 },
  ])
  _ = use(gateway, db, "{name} gone", 1)
  _ = owner.delete("{db}/clients?client={name}%20gone")
  _ = report(gateway, db, [used_ago("{name} runner", day * 10)])
  _ = sweep(owner, db, "{name} run")
  _ = rotate(owner, db, now() + day)
  _ = write_off(owner, db, "{name} cron")
  _ = owner.delete("{db}/write-offs?client={name}%20cron")
  _ = set_settling(owner, db, 600)
  _ = set_settling(owner, db, 60, "{name} cron")
  _ = owner.delete("{db}/settling?client={name}%20cron")
  Customer {
    people: [owner, gateway],
    refused: [
      (gateway, "/* except /credentials/:id/versions /credentials/:id/uses /join /login /healthz"),
    ],
    leavers: [(spare, spare.new_request("POST", "/logout", ""))],
  }
}

test "each route keeps owners apart" with scenarios {
  set_time_limit(5m)
  access_test.run(with_server, set_up_customer)
}

// This sends thousands of generated requests, and fails if one breaks a rule in state.stet, causes
// a panic or gets a 500.
test "no sequence of requests breaks a rule" (seed: request_search.Seed) with scenarios {
  request_search.run(with_server, seed, set_up_customer)
}

// These run in two worlds, and fail if Bo, his gateway or a guest is sent anything different in
// them.
test "nobody else can tell that Ann has a credential" with scenarios {
  two_worlds.run(with_server, worlds => {
    (ann, others) = (set_up_customer("ann").people[0], set_up_customer("bo").people)
    created = worlds.secretly(
      owner: ann,
      outsiders: others + [anonymous()],
      () => ann.post("/credentials", `{"name":"payroll"}`),
    )
    for other in others + [anonymous()] { _ = other.delete("/credentials/{created.text_at("id")}") }
  })
}

test "nobody else can tell who uses Ann's credential, or how its rotation is going" with scenarios {
  set_time_limit(120s)
  two_worlds.run(with_server, worlds => {
    (ann, others) = (sign_up("ann"), set_up_customer("bo").people)
    db = register(ann)
    _ = worlds.secretly(owner: ann, outsiders: others + [anonymous()], () => {
      // One of her clients has the same name as one of Bo's.
      _ = report(ann, db, ["bo cron", "payroll"].map(client => Sent { client, version: 1 }))
      _ = rotate(ann, db, now() + day)
      _ = set_settling(ann, db, 60, "bo cron")
      write_off(ann, db, "payroll")
    })

    for other in others + [anonymous()] {
      _ = report(other, db, [Sent { client: "bo cron", version: 2 }])
      _ = write_off(other, db, "bo cron")
      _ = set_settling(other, db, 0)
      _ = set_settling(other, db, 0, "bo cron")
      _ = other.delete("{db}/settling?client=bo%20cron")
      _ = other.delete("{db}/clients?client=payroll")
      for preview in [true, false] { _ = sweep(other, db, since: now(), preview: preview) }
      _ = other.delete(db)
    }
  })
}
