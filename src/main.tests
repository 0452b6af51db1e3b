// These tests run the real server on a simulated network, disk and clock.
import json
import random
import tasks
import time
import server/access_test { Customer }
import server/request_search
import server/scenarios {
  TestClient, anonymous, becomes_true, day, kill, move_clock, power_loss, set_disk_fault, start,
  stored_rows, wait,
}
import server/two_worlds
import ./times { on, on_each }
import ./scenes/helpers {
  Sent, add_gateway, clock_at, forgotten, go_to, have_outage, log_in, now, outlook, register,
  report, report_all, rotate, set_settling, sign_up, statuses, stragglers, sweep, today,
  turned_away, use, used_ago, versions, with_one_client, with_rotation, with_settling,
  without_times, write_off,
}

pub fn with_server(scene: fn()) { with_settings([], scene: scene) }

// Each setting is an environment variable, as "NAME=value".
pub fn with_settings(settings: [Str], autostart: Bool = true, scene: fn()) {
  scenarios.run(main, autostart, settings, scene: scene)
}

// ## Stragglers

// A scene begins on 2027-03-01, just after 09:00.
fn past_uses(client: Str, times: Str) -> List<Sent> {
  on_each(times).map(at => Sent { client, version: 1, at })
}

test "stragglers are listed with when each will next appear, the most worrying first"
    with scenarios {
  with_server(() => {
    ann = sign_up("ann")
    db = register(ann)
    history = past_uses("backup", "2027-02-27T03 2027-02-28T03 2027-03-01T03")
      + past_uses("invoices", "2026-12-20T02 2027-01-20T02 2027-02-20T02")
      + past_uses("script", "2027-02-02T15")
      + past_uses("web", "2027-03-01T07 2027-03-01T08")
    expect report(ann, db, history).status() == 200
    expect ann.get("{db}/stragglers").int_at("stragglers.size") == 0

    _ = rotate(ann, db, now() + day * 7)
    _ = use(ann, db, "web", 2)
    listed = ann.get("{db}/stragglers")
    expect listed.int_at("stragglers.size") == 3
    expect listed.json_at("stragglers.0")
      == `{"client":"script","status":"unmoved","last_version":1,"last_used_at":"2027-02-02T15:00:00.000Z",`
        + `"rhythm":null,"next_expected_at":null,"expected_before_deadline":null,`
        + `"settle_seconds":null,"settles_at":null}`
    expect listed.json_at("stragglers.1")
      == `{"client":"invoices","status":"unmoved","last_version":1,"last_used_at":"2027-02-20T02:00:00.000Z",`
        + `"rhythm":{"every_months":1,"missed_runs":0},"next_expected_at":"2027-03-20T02:00:00.000Z","expected_before_deadline":false,`
        + `"settle_seconds":null,"settles_at":null}`
    expect listed.json_at("stragglers.2")
      == `{"client":"backup","status":"unmoved","last_version":1,"last_used_at":"2027-03-01T03:00:00.000Z",`
        + `"rhythm":{"every_seconds":86400,"missed_runs":0},"next_expected_at":"2027-03-02T03:00:00.000Z","expected_before_deadline":true,`
        + `"settle_seconds":null,"settles_at":null}`
  })
}

test "after the deadline, the stragglers are the clients that were left behind" with scenarios {
  with_rotation((ann, gateway, db) => {
    _ = use(gateway, db, "web", 2)
    move_clock(day)
    expect versions(gateway.get("{db}/versions")) == "[2]"
    listed = ann.get("{db}/stragglers")
    expect listed.int_at("stragglers.size") == 1 and listed.text_at("stragglers.0.client") == "cron"
  })
}

// ## Predictions

// Reports the uses on Wednesday 2027-01-06 at 06:30, two weeks before a deadline, and returns the
// straggler's last use, rhythm, next use and whether that's before the deadline.
fn predicted(uses: List<Moment>) -> Text {
  move_clock(on("2027-01-06T06:30") - now())
  ann = sign_up("ann")
  db = register(ann)
  expect rotate(ann, db, on("2027-01-20T00")).status() == 201
  for batch in uses.chunks(1_000) {
    sent = batch.map(used_at => Sent { client: "job", version: 1, at: used_at })
    expect versions(report(ann, db, sent)) == "[1,2]"
  }

  straggler = ann.get("{db}/stragglers")
  expect straggler.text_at("stragglers.0.status") == "unmoved"
  ["last_used_at", "rhythm", "next_expected_at", "expected_before_deadline"]
    .map(field => straggler.json_at("stragglers.0.{field}"))
    .join(" ")
    .replace(":00.000Z", "")
    .replace(`"`, "")
}

// Each run is ten uses, a minute apart.
fn runs(starts: List<Moment>) -> List<Moment> {
  starts.flat_map(first => List.filled_by(10, minutes => first + 1m * minutes))
}

fn each_month_of_2026(date: Str) -> List<Moment> {
  List.filled_by(12, i => on("2026-{(i + 1).zero_pad(2)}-{date}T02"))
}

test "one rerun doesn't take a steady job off its schedule" with scenarios {
  sundays = List.filled_by(12, weeks => on("2026-10-18T02") + day * 7 * weeks)
  (scheduled, rerun, expected) = each(
    (
      each_month_of_2026("01") + [on("2027-01-01T02")],
      "2026-12-25T14",
      `2027-01-01T02:09 {every_months:1,missed_runs:0} 2027-02-01T02:00 false`,
    ),
    (
      each_month_of_2026("10"),
      "2026-12-16T14",
      `2026-12-16T14:09 {every_months:1,missed_runs:0} 2027-01-10T02:00 true`,
    ),
    (
      each_month_of_2026("10"),
      "2027-01-05T14",
      `2027-01-05T14:09 {every_months:1,missed_runs:0} 2027-01-10T02:00 true`,
    ),
    (
      each_month_of_2026("21"),
      "2026-12-19T14",
      `2026-12-21T02:09 {every_months:1,missed_runs:0} 2027-01-21T02:00 false`,
    ),
    (
      sundays,
      "2027-01-05T14",
      `2027-01-05T14:09 {every_seconds:604800,missed_runs:0} 2027-01-10T02:00 true`,
    ),
  )
  with_server(() => { expect predicted(runs(scheduled + [on(rerun)])) == expected })
}

test "a monthly job that has become daily is daily" with scenarios {
  daily = List.filled_by(18, days => on("2026-12-20T02") + day * days)
  with_server(() => {
    expect predicted(runs(each_month_of_2026("01") + daily))
      == `2027-01-06T02:09 {every_seconds:86400,missed_runs:0} 2027-01-07T02:00 true`
  })
}

test "half a year of office hours is daily" with scenarios {
  with_server(() => {
    var uses = List<Moment>()
    for days in 0..184 {
      if days % 7 >= 5 { continue }
      for hours in 0..=8 { uses.push(on("2026-07-06T09") + day * days + 1h * hours) }
    }

    expect predicted(uses)
      == `2027-01-05T17:00 {every_seconds:86400,missed_runs:0} 2027-01-06T09:00 true`
  })
}

// Returns when a client with these uses is next expected, and the answer for each deadline.
fn promised(uses: List<Moment>, deadlines: List<Moment>) -> (Moment?, Text) {
  ann = sign_up("ann")
  listed = deadlines.map(deadline => {
    db = register(ann)
    _ = report(ann, db, uses.map(at => Sent { client: "job", version: 1, at }))
    _ = rotate(ann, db, deadline)
    ann.get("{db}/stragglers")
  })

  (
    time.parse(listed[0].text_at("stragglers.0.next_expected_at")),
    listed.map(reply => reply.json_at("stragglers.0.expected_before_deadline")).join(" "),
  )
}

test "only a steady client is promised before its longest gap has ended" with scenarios {
  (days_ago, next_in, deadlines, answers): (List<Int>, Int, List<Duration>, Text) = each(
    // The last Friday of the month.
    ([202, 167, 139, 111, 76, 48, 20], 8, [day * 5, day * 10, day * 16], "false null true"),
    // Twice a month.
    ([93, 70, 62, 39, 32, 9, 1], 7, [day * 10, day * 25], "null true"),
    // Weekly, with an extra run.
    ([44, 37, 30, 23, 16, 9, 2, 1], 5, [day * 5 + 12h], "true"),
  )
  with_server(() => {
    today = on("2027-03-01T09")
    expect promised(days_ago.map(n => today - day * n), deadlines.map(left => today + left))
      == (some(today + day * next_in), answers)
  })
}

test "a client that rests on weekends isn't promised before Monday" with scenarios {
  weekdays = List.filled_by(40, i => on("2027-01-11T02") + day * (i / 5 * 7 + i % 5))
  with_server(() => {
    move_clock(on("2027-03-05T12") - now())
    expect promised(weekdays, [on("2027-03-07T12"), on("2027-03-08T12")])
      == (some(on("2027-03-06T02")), "null true")
  })
}

// ## Forgetting

test "a straggler can only be forgotten once it's written off, and is known again if it returns"
    with scenarios {
  with_rotation((ann, gateway, db) => {
    expect ann.delete("{db}/clients?client=cron").text_at("error") == "straggler"
    _ = write_off(ann, db, "cron")
    expect ann.delete("{db}/clients?client=cron").status() == 204
    expect statuses(ann, db) == "web=unmoved"
    _ = use(gateway, db, "cron", 1)
    expect statuses(ann, db) == "cron=unmoved web=unmoved"
  })
}

test "a credential is deleted with its clients, but not while it waits for one" with scenarios {
  with_rotation((ann, gateway, db) => {
    _ = use(gateway, register(ann, "queue"), "web", 1)
    expect ann.delete(db).text_at("error") == "straggler"
    for client in ["cron", "web"] { _ = use(gateway, db, client, 2) }
    expect ann.delete(db).status() == 204
    expect gateway.get("{db}/versions").status() == 404
    expect stored_rows("clients").size == 1
  })
}

// ## Settling

test "a settling time is a whole number of seconds, up to 30 days" with scenarios {
  with_settling("web", scene: (ann, db) => {
    for body in [
      `{"seconds":-1}`,
      `{"seconds":1.5}`,
      `{"seconds":2592001}`,
      `{}`,
      `{"client":"web"}`,
    ] {
      expect ann.put("{db}/settling", body).status() == 400
    }

    expect ann.delete("{db}/settling").status() == 400
    expect ann.get(db).int_at("settle_seconds") == 600
    expect set_settling(ann, db, 2_592_000).status() == 200
    expect ann.get(db).int_at("settle_seconds") == 2_592_000
    expect ann.get(register(ann)).int_at("settle_seconds") == 0
  })
}

test "only the owner sets a settling time, and only for a known client" with scenarios {
  with_settling("web", scene: (ann, db) => {
    expect set_settling(ann, db, 60, "ghost").status() == 404
    expect ann.delete("{db}/settling?client=ghost").status() == 404
    expect statuses(ann, db) == "web=unmoved"
    for (other, status) in [(sign_up("bo"), 404), (add_gateway(log_in("ann")), 401)] {
      expect set_settling(other, db, 60).status() == status
      expect set_settling(other, db, 60, "web").status() == status
      expect other.delete("{db}/settling?client=web").status() == status
    }

    expect ann.delete("{db}/settling?client=web").status() == 200
  })
}

test "a client's own time lasts across rotations, until it's removed or the client is forgotten"
    with scenarios {
  with_settling("job web", scene: (ann, db) => {
    for client in ["job", "web"] {
      expect set_settling(ann, db, 60, client).int_at("settle_seconds") == 600
    }

    _ = write_off(ann, db, "job")
    expect ann.delete("{db}/clients?client=job").status() == 204
    _ = use(ann, db, "job", 1)
    expect ann.get("{db}/clients").json_at("clients.0.settle_seconds") == "null"

    go_to("18:00")
    expect rotate(ann, db, now() + day).int_at("settle_seconds") == 600
    expect ann.get("{db}/clients").int_at("clients.1.settle_seconds") == 60
    expect ann.delete("{db}/settling?client=web").int_at("settle_seconds") == 600
    expect ann.get("{db}/clients").json_at("clients.1.settle_seconds") == "null"
  })
}

// Reports a use of version 1 and a later one of version 2.
fn report_both(gateway: TestClient, path: Str, client: Str, slipped: Str, moved: Str) {
  uses = [
    Sent { client, version: 1, at: today(slipped) },
    Sent { client, version: 2, at: today(moved) },
  ]
  expect report(gateway, path, uses).status() == 200
}

// The old version is valid a second before this time, and is retired a second after it, with no
// request in between.
fn expect_retirement(owner: TestClient, path: Str, clock: Str) {
  wait(today(clock) - 1s - now())
  expect versions(owner.get(path)) == "[1,2]"
  wait(today(clock) + 1s - now())
  reply = owner.get(path)
  expect versions(reply) == "[2]" and reply.text_at("rotation.status") == "all_moved"
  expect clock_at(reply, "rotation.retired_at") == "{clock}:00"
  expect reply.json_at("rotation.retires_at") == "null"
}

test "the old version is retired when the last client has settled, with no request" with scenarios {
  with_settling("web", scene: (ann, db) => {
    go_to("10:00")
    expect report(ann, db, [Sent { client: "web", version: 2 }]).body
      == `{"valid_versions":[1,2],"turned_away":[]}`
    expect outlook(ann, db) == "[1,2]@10:10:00 web=settling@10:10:00"
    go_to("10:04")
    _ = report(ann, db, [Sent { client: "web", version: 1 }])
    expect outlook(ann, db) == "[1,2]@18:00:00 web=unmoved"
    for clock in ["10:05", "10:12"] {
      go_to(clock)
      _ = report(ann, db, [Sent { client: "web", version: 2 }])
      expect outlook(ann, db) == "[1,2]@10:15:00 web=settling@10:15:00"
    }

    expect_retirement(ann, db, "10:15")
    go_to("10:16")
    expect versions(report(ann, db, [Sent { client: "web", version: 1 }])) == "[2]"
  })
}

test "an old use restarts a wait, even if it's late, dated ahead or beside a newer one"
    with scenarios {
  with_settling("web", scene: (ann, db) => {
    go_to("10:00")
    _ = report(ann, db, [Sent { client: "web", version: 2, at: today("09:30") }])
    expect outlook(ann, db) == "[1,2]@10:10:00 web=settling@10:10:00"
    go_to("10:06")
    report_both(ann, db, "web", "10:03", "10:05")
    expect outlook(ann, db) == "[1,2]@10:13:00 web=settling@10:13:00"
    go_to("10:07")
    _ = report(ann, db, [Sent { client: "web", version: 1, at: today("09:59") }])
    expect outlook(ann, db) == "[1,2]@10:13:00 web=settling@10:13:00"
    go_to("10:08")
    report_both(ann, db, "web", "10:10", "10:11")
    expect outlook(ann, db) == "[1,2]@10:18:00 web=settling@10:18:00"
  })
}

test "a client's own time overrides the credential's, and the settling are listed last"
    with scenarios {
  with_settling("cron etl job web", scene: (ann, db) => {
    _ = set_settling(ann, db, 3600, "web")
    _ = set_settling(ann, db, 0, "cron")
    go_to("10:00")
    _ = report(ann, db, ["cron", "etl", "web"].map(client => Sent { client, version: 2 }))
    expect outlook(ann, db)
      == "[1,2]@18:00:00 cron=moved etl=settling@10:10:00 job=unmoved web=settling@11:00:00"
    expect stragglers(ann, db) == "job web etl"
    go_to("10:20")
    expect statuses(ann, db) == "cron=moved etl=moved job=unmoved web=settling@11:00:00"
    go_to("10:25")
    report_both(ann, db, "etl", "10:21", "10:22")
    expect outlook(ann, db).contains("etl=settling@10:31:00")

    go_to("10:40")
    reply = write_off(ann, db, "job")
    expect versions(reply) == "[1,2]" and clock_at(reply, "rotation.retires_at") == "11:00:00"
    go_to("10:45")
    expect versions(ann.delete("{db}/settling?client=web")) == "[2]"
  })
}

test "clients that settle together are listed by name, whatever their predictions" with scenarios {
  with_settling("a c z", scene: (ann, db) => {
    go_to("09:30")
    _ = report(ann, db, [Sent { client: "z", version: 1 }])
    go_to("10:00")
    _ = report(ann, db, ["c", "b", "a"].map(client => Sent { client, version: 2 }))
    expect stragglers(ann, db) == "z a b c"
  })
}

test "a changed time applies at once, to waits that have started or ended" with scenarios {
  with_settling("job web", scene: (ann, db) => {
    go_to("09:30")
    _ = set_settling(ann, db, 0)
    go_to("10:00")
    _ = report(ann, db, [Sent { client: "web", version: 2 }])
    expect statuses(ann, db) == "job=unmoved web=moved"
    go_to("10:05")
    _ = set_settling(ann, db, 1800)
    expect outlook(ann, db) == "[1,2]@18:00:00 job=unmoved web=settling@10:30:00"
    go_to("10:06")
    expect versions(write_off(ann, db, "job")) == "[1,2]"
    go_to("10:20")
    lowered = set_settling(ann, db, 900)
    expect versions(lowered) == "[2]" and clock_at(lowered, "rotation.retired_at") == "10:20:00"
    _ = set_settling(ann, db, 3600)
    expect outlook(ann, db) == "[2] job=written_off web=moved"

    _ = rotate(ann, db, today("18:00"))
    go_to("12:00")
    _ = report(ann, db, [Sent { client: "web", version: 3 }])
    expect outlook(ann, db) == "[2,3]@18:00:00 job=unmoved web=settling@13:00:00"
  })
}

test "a settling client is a straggler, unless it's written off" with scenarios {
  with_settling("job web", scene: (ann, db) => {
    go_to("10:00")
    _ = report(ann, db, [Sent { client: "web", version: 2 }])
    go_to("10:01")
    expect ann.delete("{db}/clients?client=web").status() == 409
    _ = write_off(ann, db, "web")
    expect outlook(ann, db) == "[1,2]@18:00:00 job=unmoved web=written_off"
    go_to("10:03")
    _ = ann.delete("{db}/write-offs?client=web")
    _ = write_off(ann, db, "job")
    expect outlook(ann, db) == "[1,2]@10:10:00 job=written_off web=settling@10:10:00"
    expect ann.delete(db).status() == 409

    go_to("10:05")
    _ = report(ann, db, [Sent { client: "new", version: 2 }])
    expect clock_at(ann.get(db), "rotation.retires_at") == "10:15:00"
    go_to("10:11")
    expect versions(write_off(ann, db, "new")) == "[2]"
  })
}

test "the deadline ends a wait" with scenarios {
  with_settling("web", scene: (ann, db) => {
    go_to("17:55")
    _ = report(ann, db, [Sent { client: "web", version: 2 }])
    expect outlook(ann, db) == "[1,2]@18:00:00 web=settling@18:05:00"
    go_to("18:00")
    expect outlook(ann, db) == "[2] web=moved" and stragglers(ann, db) == ""
    expect ann.get(db).text_at("rotation.status") == "deadline_reached"
  })
}

test "after a start, gateways get a minute before a settled rotation ends" with scenarios {
  with_settling("web", scene: (ann, db) => {
    have_outage(ann, db)
    expect outlook(ann, db) == "[1,2]@10:21:00 web=moved"
    expect_retirement(ann, db, "10:21")
  })
}

test "a slip from an outage that's reported in that minute restarts the wait" with scenarios {
  with_settling("web", scene: (ann, db) => {
    have_outage(ann, db)
    go_to("10:20:30")
    report_both(ann, db, "web", "10:15", "10:19")
    expect outlook(ann, db) == "[1,2]@10:25:00 web=settling@10:25:00"
    expect_retirement(ann, db, "10:25")
  })
}

test "that minute doesn't outlast the deadline" with scenarios {
  (deadline, expected) = each(("10:15", "[2]"), ("10:20:30", "[1,2]@10:20:30"))
  with_settling("web", deadline, (ann, db) => {
    have_outage(ann, db)
    expect outlook(ann, db) == "{expected} web=moved"
    go_to("10:20:30")
    expect ann.get(db).text_at("rotation.status") == "deadline_reached"
  })
}

test "in that minute, no request retires the old version while a client has a time that counts"
    with scenarios {
  with_settling("job web", scene: (ann, db) => {
    _ = set_settling(ann, db, 0, "job")
    have_outage(ann, db)
    expect versions(use(ann, db, "job", 2)) == "[1,2]"
    expect versions(set_settling(ann, db, 1)) == "[1,2]"
    expect outlook(ann, db) == "[1,2]@10:21:00 job=moved web=moved"
    last = if each(true, false) { set_settling(ann, db, 0) } else { write_off(ann, db, "web") }
    expect versions(last) == "[2]"
  })
}

test "the server starts on a full disk, and retires the old version once it can save that"
    with scenarios {
  with_settling("web", scene: (ann, db) => {
    have_outage(ann, db, :full)
    expect outlook(ann, db) == "[1,2]@10:21:00 web=moved"
    wait(2m)
    set_disk_fault(:ok)
    expect becomes_true(2m, () => versions(ann.get(db)) == "[2]")
  })
}

test "the old version outlasts a deploy of ten replicas, in any order" (seed: u64) with scenarios {
  set_time_limit(120s)
  with_settling("web", scene: (ann, db) => {
    var rng = random.new(seed), replicas = List.filled_by(10, i => i)

    // One more is replaced each minute, and each makes a call in every minute.
    for minute in 0..10 {
      go_to("10:0{minute}")
      rng.shuffle(edit replicas)
      uses = List.filled_by(10, i => Sent {
        client: "web",
        version: if replicas[i] <= minute { 2 } else { 1 },
        at: now() - 1s * i,
      })

      for batch in uses.chunks(1 + rng.below(10)) {
        expect versions(report(ann, db, copy batch)) == "[1,2]"
      }
    }

    go_to("10:17:50")
    expect versions(ann.get(db)) == "[1,2]"
    go_to("10:19:01")
    expect versions(ann.get(db)) == "[2]"
  })
}

test "a wait that ends between two milliseconds still ends" with scenarios {
  with_settling("web", scene: (ann, db) => {
    go_to("10:00")
    _ = report(ann, db, [Sent { client: "web", version: 2 }])
    go_to("10:02")
    report_both(ann, db, "web", "10:01:00.000500", "10:01:30")
    expect_retirement(ann, db, "10:11")
  })
}

test "a slip and a longer time that race the end of a wait hold the rotation open, or are too late"
    with scenarios {
  offset = each(-1ms, 0ms, 10ms, 20ms)
  with_settling("web", scene: (ann, db) => {
    _ = set_settling(ann, db, 5)
    go_to("10:00")
    _ = report(ann, db, [Sent { client: "web", version: 2 }])
    answers = simulate(only: [], () => tasks.map_index(2, task => {
      wait(5s + offset)
      versions(
        if task == 0 {
          report(ann, db, [Sent { client: "web", version: 1 }])
        } else {
          set_settling(ann, db, 600)
        }
      )
    }))

    wait(10s)
    expect answers[0] == answers[1] and versions(ann.get(db)) == answers[0]
  })
}

test "whatever fails, a settled rotation ends, and an end that was shown is never undone"
    with scenarios {
  set_time_limit(120s)
  with_settling("web", scene: (ann, db) => {
    _ = set_settling(ann, db, 1)
    go_to("10:00")
    _ = report(ann, db, [Sent { client: "web", version: 2 }])
    seen = simulate(() => {
      wait(2s)
      ann.get(db)
    })

    power_loss()
    start([])
    if seen.end is :status(200) and versions(seen) == "[2]" {
      expect versions(use(ann, db, "web", 1)) == "[2]"
    } else {
      wait(61s)
      expect versions(ann.get(db)) == "[2]"
    }
  })
}

// ## Sweeps

const the_five = "CI-4=moved ci-1=moved ci-2=moved ci-3=moved invoices=moved"

fn with_the_five(scene: fn(TestClient, Str)) {
  with_server(() => {
    ann = sign_up("ann")
    db = register(ann)
    _ = report(ann, db, [
      used_ago("ci-1", day * 10),
      used_ago("ci-2", day * 8),
      used_ago("ci-3", 1h),
      used_ago("CI-4", day * 10),
      used_ago("invoices", day * 20),
    ])
    scene(ann, db)
  })
}

test "a sweep forgets the silent clients whose names begin with its prefix" with scenarios {
  with_the_five((ann, db) => {
    expect sweep(ann, db, "i-").body == `{"forgotten":[]}`
    expect sweep(ann, db, "ci-").body == `{"forgotten":["ci-1","ci-2"]}`
    expect statuses(ann, db) == "CI-4=moved ci-3=moved invoices=moved"
    expect forgotten(sweep(ann, db, "ci-")) == []
    expect forgotten(sweep(ann, db)) == ["CI-4", "invoices"]
    expect statuses(ann, db) == "ci-3=moved"
  })
}

test "a client is silent by when its last use happened, and not at a tie" with scenarios {
  with_server(() => {
    ann = sign_up("ann")
    (db, nine) = (register(ann), on("2027-02-28T09"))
    for sent in [
      Sent { client: "a", version: 1, at: nine },
      Sent { client: "b", version: 1, at: nine - 1s },
      used_ago("c", 1h),
      used_ago("c", day * 30),
      used_ago("d", day * 30),
    ] {
      _ = report(ann, db, [sent])
    }

    expect forgotten(sweep(ann, db, since: nine)) == ["b", "d"]
  })
}

test "a use that's dated ahead keeps a client as of its arrival" with scenarios {
  with_server(() => {
    ann = sign_up("ann")
    (db, sent_at) = (register(ann), now())
    _ = report(ann, db, [Sent { client: "web", version: 1, at: sent_at + 4m }])
    wait(1m)
    expect forgotten(sweep(ann, db, since: sent_at)) == []
    expect forgotten(sweep(ann, db, since: now())) == ["web"]
  })
}

test "a use on record keeps a client, even if setting the clock back has hidden it" with scenarios {
  with_one_client((ann, db) => {
    moved_at = now()
    _ = use(ann, db, "web", 2)
    move_clock(-1h)
    _ = report(ann, db, [used_ago("web", day * 10)])
    move_clock(2h)
    expect ann.get("{db}/clients").text_at("clients.0.last_used_at").starts_with("2027-02-19")
    expect forgotten(sweep(ann, db, since: moved_at)) == []
  })
}

test "a swept client loses its history and its own time, on that credential alone" with scenarios {
  with_server(() => {
    ann = sign_up("ann")
    (db, other) = (register(ann), register(ann))
    for path in [db, other] {
      _ = report(ann, path, [12, 11, 10].map(days => used_ago("ci-1", day * days)))
      expect set_settling(ann, path, 60, "ci-1").status() == 200
    }

    expect forgotten(sweep(ann, db, "ci-1")) == ["ci-1"]
    kill()
    start([])
    expect statuses(ann, db) == ""
    kept = ann.get("{other}/clients")
    expect kept.int_at("clients.0.settle_seconds") == 60
    expect kept.int_at("clients.0.rhythm.every_seconds") == 86_400

    _ = use(ann, db, "ci-1", 1)
    for field in ["rhythm", "settle_seconds"] {
      expect ann.get("{db}/clients").json_at("clients.0.{field}") == "null"
    }
  })
}

test "a sweep of a full credential frees its places at once" with scenarios {
  set_time_limit(120s)
  with_server(() => {
    ann = sign_up("ann")
    (db, names) = (register(ann), List.filled_by(10_000, i => "ci-{i}"))
    report_all(ann, db, names.map(name => used_ago(name, day * 10)))
    expect turned_away(use(ann, db, "web", 1)) == `["web"]`
    turned_away_at = ann.get(db).text_at("last_turned_away_at")
    wait(1m)
    swept = forgotten(sweep(ann, db))
    expect swept == names.sorted() and swept[..3] == ["ci-0", "ci-1", "ci-10"]
    expect ann.get(db).text_at("last_turned_away_at") == turned_away_at
    expect turned_away(use(ann, db, "web", 1)) == "[]" and statuses(ann, db) == "web=moved"
  })
}

test "a sweep that's repeated under its key gets its first reply, and forgets no more"
    with scenarios {
  with_the_five((ann, db) => {
    (keyed, since) = (ann.with_header("idempotency-key", "k"), now() - day * 7)
    expect forgotten(sweep(keyed, db, "ci-", since)) == ["ci-1", "ci-2"]
    _ = report(ann, db, [used_ago("ci-9", day * 10)])
    expect forgotten(sweep(keyed, db, "ci-", since)) == ["ci-1", "ci-2"]
    expect statuses(ann, db) == "CI-4=moved ci-3=moved ci-9=moved invoices=moved"
  })
}

test "a preview says what a sweep would forget now, and changes nothing" with scenarios {
  with_the_five((ann, db) => {
    before = ann.get("{db}/clients").body
    expect forgotten(sweep(ann, db, "ci-", preview: true)) == ["ci-1", "ci-2"]
    expect ann.get("{db}/clients").body == before
    _ = use(ann, db, "ci-1", 1)
    expect forgotten(sweep(ann, db, "ci-", preview: false)) == ["ci-2"]
  })
}

test "a preview doesn't use up its idempotency key, and works on a full disk" with scenarios {
  with_the_five((ann, db) => {
    (keyed, since) = (ann.with_header("idempotency-key", "k"), now() - day * 7)
    set_disk_fault(:full)
    expect use(ann, db, "web", 1).status() == 507
    expect forgotten(sweep(keyed, db, "ci-", since, preview: true)) == ["ci-1", "ci-2"]
    set_disk_fault(:ok)
    _ = use(ann, db, "ci-1", 1)
    expect forgotten(sweep(keyed, db, "ci-", since, preview: true)) == ["ci-2"]
    expect forgotten(sweep(keyed, db, "ci-", since)) == ["ci-2"]
    expect statuses(ann, db) == "CI-4=moved ci-1=moved ci-3=moved invoices=moved"
  })
}

test "a sweep needs a time that has come, a prefix of 1 to 200 bytes if any, and the owner"
    with scenarios {
  with_the_five((ann, db) => {
    since = `"silent_since":"2027-02-22T09:00:00Z"`
    for (fields, bad) in [
      ("", "silent_since"),
      (`"silent_since":"last week"`, "silent_since"),
      (`"silent_since":"2027-03-01T10:01:00Z"`, "silent_since"),
      (since + `,"prefix":""`, "prefix"),
      (since + `,"prefix":null`, "prefix"),
      (since + `,"prefix":"` + "é".repeat(100) + `x"`, "prefix"),
      (since + `,"preview":"yes"`, "preview"),
      (since + `,"preview":null`, "preview"),
    ] {
      refused = ann.post("{db}/sweeps", "\{{fields}}")
      expect refused.status() == 400 and refused.text_at("field") == bad
    }

    preview = each(true, false)
    expect sweep(ann, db, since: now() + 1s, preview: preview).text_at("error") == "in_the_future"
    expect forgotten(sweep(ann, db, "é".repeat(100), preview: preview)) == []
    expect sweep(sign_up("bo"), db, preview: preview).status() == 404
    expect sweep(add_gateway(ann), db, preview: preview).status() == 401
    expect statuses(ann, db) == the_five
    expect forgotten(sweep(ann, register(ann), preview: preview)) == []
  })
}

test "a sweep leaves the clients that a rotation is waiting for, until its deadline"
    with scenarios {
  with_settling("cron etl job web", scene: (ann, db) => {
    go_to("10:00")
    _ = report(ann, db, [Sent { client: "etl", version: 2 }])
    _ = write_off(ann, db, "job")
    go_to("10:15")
    _ = report(ann, db, [Sent { client: "web", version: 2 }])
    go_to("10:20")
    expect statuses(ann, db) == "cron=unmoved etl=moved job=written_off web=settling@10:25:00"
    for preview in [true, false] {
      expect forgotten(sweep(ann, db, since: now(), preview: preview)) == ["etl", "job"]
    }

    expect outlook(ann, db) == "[1,2]@18:00:00 cron=unmoved web=settling@10:25:00"
    go_to("18:00")
    expect forgotten(sweep(ann, db, since: now())) == ["cron", "web"]
  })
}

test "in the minute after a start, a sweep retires the old version only if it leaves a client"
    with scenarios {
  (prefix, expected): (Text?, Text) = each(("web", "[2] job=moved"), (none, "[1,2]@18:00:00 "))
  with_settling("job web", scene: (ann, db) => {
    _ = set_settling(ann, db, 0, "job")
    go_to("09:30")
    _ = report(ann, db, [Sent { client: "job", version: 2 }])
    have_outage(ann, db)
    expect sweep(ann, db, prefix, now()).status() == 200
    expect outlook(ann, db) == expected
  })
}

test "of two sweeps and a use at once, each client is forgotten once, and the use is kept"
    with scenarios {
  with_the_five((ann, db) => {
    _ = set_settling(ann, db, 60, "ci-1")
    answers = simulate(only: [], () => tasks.map_index(3, task => {
      if task > 0 { return forgotten(sweep(ann, db, "ci-")) }
      expect report(ann, db, [used_ago("ci-1", 0s)]).status() == 200
      []
    }))

    // If it was swept before its use came, it's new, and has no time of its own.
    expect statuses(ann, db) == "CI-4=moved ci-1=moved ci-3=moved invoices=moved"
    is_new = ann.get("{db}/clients").json_at("clients.1.settle_seconds") == "null"
    expect answers.sorted() == [[], [], if is_new { ["ci-1", "ci-2"] } else { ["ci-2"] }]
  })
}

test "whatever fails, a sweep is saved whole or not at all, and its repeat names whom it forgot"
    with scenarios {
  set_time_limit(120s)
  with_the_five((ann, db) => {
    (keyed, since) = (ann.with_header("idempotency-key", "k"), now() - day * 7)
    reply = simulate(() => sweep(keyed, db, since: since))
    power_loss()
    start([])
    found = statuses(ann, db)
    expect found == "ci-3=moved" or (found == the_five and reply.end is not :status(200))
    expect forgotten(sweep(keyed, db, since: since)) == ["CI-4", "ci-1", "ci-2", "invoices"]
    expect statuses(ann, db) == "ci-3=moved"
  })
}

// ## Faults

type Change =
  | write_off
  | last_write_off
  | take_back
  | forget
  | rotate
  | delete
  | raise_time
  | lower_time

test "whatever fails, an owner's change is saved whole or not at all, and kept if it's acknowledged"
    with scenarios {
  set_time_limit(120s)
  change = each(Change.all)
  with_rotation((ann, gateway, db) => {
    _ = write_off(ann, db, "cron")
    if change is :write_off { _ = use(gateway, db, "new", 1) }
    if change is :rotate | :delete { _ = use(gateway, db, "web", 2) }

    if change is :raise_time | :lower_time {
      _ = use(gateway, db, "new", 1)
      if change is :lower_time { _ = set_settling(ann, db, 600, "web") }
      _ = use(gateway, db, "web", 2)
      if change is :lower_time { _ = use(gateway, db, "new", 2) }
    }

    before = without_times(outlook(ann, db))
    (reply, status, after) = simulate(() => match change {
      :write_off =>
        (write_off(ann, db, "new"), 200, "[1,2] cron=written_off new=written_off web=unmoved")
      :last_write_off => (write_off(ann, db, "web"), 200, "[2] cron=written_off web=written_off")
      :take_back =>
        (ann.delete("{db}/write-offs?client=cron"), 200, "[1,2] cron=unmoved web=unmoved")
      :forget => (ann.delete("{db}/clients?client=cron"), 204, "[1,2] web=unmoved")
      :rotate => (rotate(ann, db, now() + day), 201, "[2,3] cron=unmoved web=unmoved")
      :delete => (ann.delete(db), 204, "gone")
      :raise_time =>
        (set_settling(ann, db, 600), 200, "[1,2] cron=written_off new=unmoved web=settling")
      :lower_time =>
        (ann.delete("{db}/settling?client=web"), 200, "[2] cron=written_off new=moved web=moved")
    })

    power_loss()
    start([])
    found = without_times(outlook(ann, db))
    expect found == after or (found == before and reply.end != :status(status))
    if found == "gone" { expect stored_rows("clients").is_empty() }
  })
}

// ## A model

type Who = cron | web | batch

// Each action takes a minute, so these dates often tie, and one that's ahead stays so for a while.
table When        | minutes: Int {
  two_hours_ago   | -120
  an_hour_ago     | -60
  a_minute_ago    | -1
  just_now        | 0
  a_minute_ahead  | 1
  a_little_ahead  | 2
  as_far_as_taken | 5
  too_far_ahead   | 6
}

// A wait never ends near the start of a minute, when the server is compared with the model.
table Wait          | seconds: Int {
  no_wait           | 0
  under_a_minute    | 30
  a_few_minutes     | 150
  half_an_hour      | 1_830
  past_the_deadline | 9_030
}

data Seen { who: Who, is_newest: Bool, when: When }

type Action =
  | begin
  | see(Seen)
  | see_two(Seen, Seen)
  | slip_and_move(Who, When, When)  // in two reports, a minute apart
  | all_move(but: Who?)
  | resend(which: u8)  // an earlier report, under its idempotency key
  | give_up(Who)
  | take_back(Who)
  | forget(Who)
  | sweep(since: When, only: Who?, is_preview: Bool)  // by the first letter of that name
  | set_time(Wait)
  | set_own_time(Who, Wait?)
  | a_minute_passes
  | delete
  | an_hour_passes
  | crash

type Actions = List<Action> where it.size <= 24

// A use's two times, in seconds. One that's dated ahead counts from just after its minute began, so
// it can tie only with others in its report, and then their dates decide.
data ModelUse { who: Who, version: Int, dated: Int, counted: Int }

// The spec's rules for one credential, over a list of every use. It calls nothing of the server's,
// and each action returns the status that the server should.
data Model {
  minute: Int = 0,
  valid: List<Int> = [1],
  deadline_minute: Int = 0,
  uses: List<ModelUse> = [],
  written_off: List<Who> = [],
  seconds: Int = 0,
  own_seconds: Map<Who, Int> = Map(),
  moved_at: Map<Who, Int> = Map(),  // in seconds, as is the next
  caught_up_at: Int = 0,
}

fn Model.newest(self) -> Int { @valid[@valid.size - 1] }
fn Model.is_rotating(self) -> Bool { @valid.size == 2 }
fn Model.known(self) -> List<Who> { Who.all.filter(who => @uses.any(each => each.who == who)) }
fn Model.time_of(self, who: Who) -> Int { @own_seconds.get(who) else @seconds }

fn Model.stragglers(self) -> List<Who> {
  @known().filter(who => @status(who) is "unmoved" | "settling")
}

fn Model.version_in(self, seen: Seen) -> Int {
  if seen.is_newest { @newest() } else { max(@newest() - 1, 1) }
}

fn Model.is_on_newest(self, who: Who) -> Bool {
  new = @uses.filter(each => each.who == who and each.version == @newest())
  older = @uses.filter(each => each.who == who and each.version < @newest())
  not new.is_empty() and older.all(slip => {
    new.any(move => move.dated > slip.dated)
      and new.any(move => (move.counted, move.dated) > (slip.counted, slip.dated))
  })
}

// For a client that's on the newest version.
fn Model.settles_at(self, who: Who) -> Int {
  older = @uses.filter(each => each.who == who and each.version < @newest())
  starts = older.map(slip => slip.counted) + [@moved_at.get(who) else panic("it has moved")]
  (starts.max() else panic("there's a start")) + @time_of(who)
}

fn Model.status(self, who: Who) -> Str {
  if @is_on_newest(who) {
    if not @is_rotating() or @time_of(who) == 0 or @settles_at(who) <= @minute * 60 {
      return "moved"
    }

    if not @written_off.has(who) { return "settling" }
  }

  if @written_off.has(who) { "written_off" } else { "unmoved" }
}

fn Model.retires_at(self) -> Int {
  awaited = @known().filter(who => not @written_off.has(who))
  if @known().is_empty() or not awaited.all(who => @is_on_newest(who)) {
    return @deadline_minute * 60
  }

  ends = awaited.filter(who => @time_of(who) > 0).map(who => max(@settles_at(who), @caught_up_at))
  min(ends.max() else @minute * 60, @deadline_minute * 60)
}

fn Model.settle(edit self) {
  if @retires_at() <= @minute * 60 { @valid = [@newest()] }
}

fn Model.begin(edit self, deadline_minute: Int) -> Int {
  if @is_rotating() { return 409 }
  @valid.push(@newest() + 1)
  @deadline_minute = deadline_minute
  @written_off = []
  201
}

fn Model.see(edit self, uses: [Seen]) -> Int {
  if uses.any(seen => seen.when.minutes > 5) { return 400 }
  elsewhere = Who.all.filter(who => not @is_on_newest(who))
  for seen in uses {
    dated = (@minute + seen.when.minutes) * 60
    counted = min(dated, @minute * 60 + 1)
    @uses.push(ModelUse { who: seen.who, version: @version_in(seen), dated, counted })
  }

  for who in elsewhere {
    if @is_on_newest(who) { @moved_at[who] = @minute * 60 }
  }

  200
}

fn Model.set_own_time(edit self, who: Who, wait: Wait?) -> Int {
  if not @known().has(who) { return 404 }
  @own_seconds.retain((other, _) => other != who)
  if wait is some(own) { @own_seconds[who] = own.seconds }
  200
}

fn Model.set_written_off(edit self, who: Who, is_written_off: Bool) -> Int {
  if not @known().has(who) { return 404 }
  if not @is_rotating() { return 409 }
  @written_off.retain(other => other != who)
  if is_written_off { @written_off.push(who) }
  200
}

fn Model.forget(edit self, who: Who) -> Int {
  if not @known().has(who) { return 404 }
  if @is_rotating() and @stragglers().has(who) { return 409 }
  @uses.retain(each => each.who != who)
  @own_seconds.retain((other, _) => other != who)
  @written_off.retain(other => other != who)
  204
}

// Returns the clients that it forgets, or none if it's refused.
fn Model.sweep(edit self, since: When, only: Who?) -> List<Text>? {
  if since.minutes > 0 { return none }
  var gone = List<Text>()
  for who in @known() {
    is_heard = @uses.any(each => each.who == who and each.counted >= (@minute + since.minutes) * 60)
    if not is_heard and (only else who) == who and @forget(who) == 204 { gone.push(who.name) }
  }

  gone.sorted()
}

fn Model.delete(edit self) -> Int {
  if @is_rotating() and not @stragglers().is_empty() { return 409 }
  self = Model { minute: @minute, caught_up_at: @caught_up_at }
  204
}

// One of the server's credentials, beside its model.
data Pair {
  owner: TestClient,
  gateway: TestClient,
  path: Text,
  began: Moment,
  model: Model,
  accepted: List<(TestClient, List<Sent>)> = [],  // each report, and a gateway that has its key
}

fn Pair.at(self, minute: Int) -> Moment { @began + 1m * minute }

fn Pair.pass(edit self, minutes: Int) {
  @model.minute += minutes

  // A job may take two seconds to notice that the clock has jumped.
  move_clock(@at(@model.minute) - 3s - now())
  wait(3s + 1ms)
  @model.settle()
}

fn Pair.see(edit self, uses: [Seen]) {
  sent = uses.map(seen => Sent {
    client: seen.who.name,
    version: @model.version_in(seen),
    at: @at(@model.minute + seen.when.minutes),
  })

  sender = @gateway.with_header("idempotency-key", "minute-{@model.minute}")
  reply = report(sender, @path, sent)
  expect reply.status() == @model.see(uses)
  @model.settle()
  if reply.status() == 200 {
    expect versions(reply) == json.encode(@model.valid)
    @accepted.push((sender, sent))
  }
}

fn Pair.act(edit self, action: Action) {
  match action {
    :begin => {
      deadline = @model.minute + 2 * 61  // Two hours and two actions reach it exactly.
      expect rotate(@owner, @path, @at(deadline)).status() == @model.begin(deadline)
    }
    :see(one) => @see([one])
    :see_two(one, other) => @see([one, other])
    :slip_and_move(who, slipped, moved) => {
      @see([Seen { who, is_newest: false, when: slipped }])
      @pass(1)
      @see([Seen { who, is_newest: true, when: moved }])
    }
    :all_move(but) => {
      movers = Who.all.filter(who => but != who)
      @see(movers.map(who => Seen { who, is_newest: true, when: :just_now }))
    }
    :resend(which) => if not @accepted.is_empty() {
      (sender, sent) = @accepted[Int(which) % @accepted.size]
      expect versions(report(sender, @path, sent)) == json.encode(@model.valid)
    }
    :give_up(who) => {
      expect write_off(@owner, @path, who.name).status() == @model.set_written_off(who, true)
    }
    :take_back(who) => {
      reply = @owner.delete("{@path}/write-offs?client={who.name}")
      expect reply.status() == @model.set_written_off(who, false)
    }
    :forget(who) => {
      expect @owner.delete("{@path}/clients?client={who.name}").status() == @model.forget(who)
    }
    :sweep(since, only, is_preview) => {
      prefix = only.map(who => copy who.name[..1])
      reply = sweep(@owner, @path, prefix, @at(@model.minute + since.minutes), is_preview)
      var swept = copy @model
      match swept.sweep(since, only) {
        some(names) => expect forgotten(reply) == names
        none => expect reply.status() == 400
      }

      if not is_preview { @model = swept }
    }
    :set_time(chosen) => {
      expect set_settling(@owner, @path, chosen.seconds).status() == 200
      @model.seconds = chosen.seconds
    }
    :set_own_time(who, chosen) => {
      reply = match chosen {
        some(own) => set_settling(@owner, @path, own.seconds, who.name)
        none => @owner.delete("{@path}/settling?client={who.name}")
      }

      expect reply.status() == @model.set_own_time(who, chosen)
    }
    :a_minute_passes => {}
    :delete => {
      status = @owner.delete(@path).status()
      expect status == @model.delete()
      if status == 204 {
        expect @gateway.get("{@path}/versions").status() == 404
        @path = register(@owner)
        @accepted.clear()
      }
    }
    :an_hour_passes => @pass(60)
    :crash => {
      if @model.minute % 2 == 0 { kill() } else { power_loss() }
      move_clock(15s)
      start([])
      @model.caught_up_at = @model.minute * 60 + 15 + 60
    }
  }

  @model.settle()
}

fn compare_with_model(actions: [Action]) {
  with_server(() => {
    ann = sign_up("ann")
    gateway = add_gateway(ann)

    // Nothing that's done to the first credential may touch this one, which has the same clients.
    other = register(ann, "other")
    _ = report(gateway, other, Who.all.map(who => Sent { client: who.name, version: 1 }))
    _ = rotate(ann, other, now() + day * 7)

    var pair = Pair { owner: ann, gateway, path: register(ann), began: now(), model: Model {} }
    for action in actions {
      pair.pass(1)
      pair.act(action)

      Pair { path, model, .. } = pair
      expect versions(gateway.get("{path}/versions")) == json.encode(model.valid)
      expect without_times(statuses(ann, path))
        == model.known().map(who => "{who.name}={model.status(who)}").sorted().join(" ")
      expect ann.get("{path}/stragglers").int_at("stragglers.size") == model.stragglers().size
      expect stored_rows("clients").size == model.known().size + Who.all.size
      if model.is_rotating() {
        retires_at =
          time.parse(ann.get(path).text_at("rotation.retires_at")) else panic("a bad time")
        expect ((retires_at - pair.began).seconds() - model.retires_at()).abs() <= 1
      }
    }

    expect versions(ann.get(other)) == "[1,2]"
    expect statuses(ann, other) == "batch=unmoved cron=unmoved web=unmoved"
  })
}

test "the server agrees with a plain model of the spec" (is_midway: Bool, actions: Actions)
    with scenarios {
  set_time_limit(120s)

  // Drawn actions are slow to reach a rotation that has clients, so half of the runs begin in one.
  opening: List<Action> = if is_midway { [:all_move(none), :begin] } else { [] }
  compare_with_model(opening + actions)
}

test "it agrees too once clients are settling" (chosen: Wait, but: Who?, actions: Actions)
    with scenarios {
  set_time_limit(120s)
  opening: List<Action> = [:all_move(none), :set_time(chosen), :begin, :all_move(but)]
  compare_with_model(opening + actions)
}

test "it agrees too on a sweep in the middle of a rotation" (
  chosen: Wait,
  but: Who?,
  only: Who?,
  actions: Actions,
) with scenarios {
  set_time_limit(120s)
  opening: List<Action> = [:all_move(none), :set_time(chosen), :begin, :all_move(but)]
  sweeps: List<Action> = [:sweep(:just_now, only, true), :sweep(:just_now, only, false)]
  (first, rest) = (actions.first_items(3), actions[min(3, actions.size)..])
  compare_with_model(opening + first + sweeps + rest)
}

// ## Every route

// Creates one owner. The next tests find each route by themselves.
fn set_up_customer(name: Str) -> Customer {
  (owner, spare) = (sign_up(name), log_in(name))
  gateway = add_gateway(owner)
  db = register(owner, "{name} db")
  _ = report(gateway, db, [
    Sent { client: "{name} cron", version: 1 },
    Sent { client: "{name} web", version: 1 },
  ])
  _ = use(gateway, db, "{name} gone", 1)
  _ = owner.delete("{db}/clients?client={name}%20gone")
  _ = report(gateway, db, [used_ago("{name} runner", day * 10)])
  _ = sweep(owner, db, "{name} run")
  _ = rotate(owner, db, now() + day)
  _ = write_off(owner, db, "{name} cron")
  _ = owner.delete("{db}/write-offs?client={name}%20cron")
  _ = set_settling(owner, db, 600)
  _ = set_settling(owner, db, 60, "{name} cron")
  _ = owner.delete("{db}/settling?client={name}%20cron")
  Customer {
    people: [owner, gateway],
    refused: [
      (gateway, "/* except /credentials/:id/versions /credentials/:id/uses /join /login /healthz"),
    ],
    leavers: [(spare, spare.new_request("POST", "/logout", ""))],
  }
}

test "each route keeps owners apart" with scenarios {
  set_time_limit(5m)
  access_test.run(with_server, set_up_customer)
}

// This sends thousands of generated requests, and fails if one breaks a rule in state.stet, causes
// a panic or gets a 500.
test "no sequence of requests breaks a rule" (seed: request_search.Seed) with scenarios {
  request_search.run(with_server, seed, set_up_customer)
}

// These run in two worlds, and fail if Bo, his gateway or a guest is sent anything different in
// them.
test "nobody else can tell that Ann has a credential" with scenarios {
  two_worlds.run(with_server, worlds => {
    (ann, others) = (set_up_customer("ann").people[0], set_up_customer("bo").people)
    created = worlds.secretly(
      owner: ann,
      outsiders: others + [anonymous()],
      () => ann.post("/credentials", `{"name":"payroll"}`),
    )
    for other in others + [anonymous()] { _ = other.delete("/credentials/{created.text_at("id")}") }
  })
}

test "nobody else can tell who uses Ann's credential, or how its rotation is going" with scenarios {
  set_time_limit(120s)
  two_worlds.run(with_server, worlds => {
    (ann, others) = (sign_up("ann"), set_up_customer("bo").people)
    db = register(ann)
    _ = worlds.secretly(owner: ann, outsiders: others + [anonymous()], () => {
      // One of her clients has the same name as one of Bo's.
      _ = report(ann, db, ["bo cron", "payroll"].map(client => Sent { client, version: 1 }))
      _ = rotate(ann, db, now() + day)
      _ = set_settling(ann, db, 60, "bo cron")
      write_off(ann, db, "payroll")
    })

    for other in others + [anonymous()] {
      _ = report(other, db, [Sent { client: "bo cron", version: 2 }])
      _ = write_off(other, db, "bo cron")
      _ = set_settling(other, db, 0)
      _ = set_settling(other, db, 0, "bo cron")
      _ = other.delete("{db}/settling?client=bo%20cron")
      _ = other.delete("{db}/clients?client=payroll")
      for preview in [true, false] { _ = sweep(other, db, since: now(), preview: preview) }
      _ = other.delete(db)
    }
  })
}
