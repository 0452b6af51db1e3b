// What the list of stragglers shows. src/rhythm/ has the tests of the predictions themselves.
import time
import server/scenarios { day, move_clock }
import /src/main { with_server }
import /src/times { on, on_each }
import ./helpers { Sent, now, register, report, rotate, sign_up, use, versions, with_rotation }

// ## Stragglers

// A scene begins on 2027-03-01, just after 09:00.
fn past_uses(client: Str, times: Str) -> List<Sent> {
  on_each(times).map(at => Sent { client, version: 1, at })
}

test "stragglers are listed with when each will next appear, the most worrying first"
    with scenarios {
  with_server(() => {
    ann = sign_up("ann")
    db = register(ann)
    history = past_uses("backup", "2027-02-27T03 2027-02-28T03 2027-03-01T03")
      + past_uses("invoices", "2026-12-20T02 2027-01-20T02 2027-02-20T02")
      + past_uses("script", "2027-02-02T15")
      + past_uses("web", "2027-03-01T07 2027-03-01T08")
    expect report(ann, db, history).status() == 200
    expect ann.get("{db}/stragglers").int_at("stragglers.size") == 0

    _ = rotate(ann, db, now() + day * 7)
    _ = use(ann, db, "web", 2)
    listed = ann.get("{db}/stragglers")
    expect listed.int_at("stragglers.size") == 3
    expect listed.json_at("stragglers.0")
      == `{"client":"script","status":"unmoved","last_version":1,"last_used_at":"2027-02-02T15:00:00.000Z",`
        + `"rhythm":null,"next_expected_at":null,"expected_before_deadline":null,`
        + `"settle_seconds":null,"settles_at":null}`
    expect listed.json_at("stragglers.1")
      == `{"client":"invoices","status":"unmoved","last_version":1,"last_used_at":"2027-02-20T02:00:00.000Z",`
        + `"rhythm":{"every_months":1,"missed_runs":0},"next_expected_at":"2027-03-20T02:00:00.000Z","expected_before_deadline":false,`
        + `"settle_seconds":null,"settles_at":null}`
    expect listed.json_at("stragglers.2")
      == `{"client":"backup","status":"unmoved","last_version":1,"last_used_at":"2027-03-01T03:00:00.000Z",`
        + `"rhythm":{"every_seconds":86400,"missed_runs":0},"next_expected_at":"2027-03-02T03:00:00.000Z","expected_before_deadline":true,`
        + `"settle_seconds":null,"settles_at":null}`
  })
}

test "after the deadline, the stragglers are the clients that were left behind" with scenarios {
  with_rotation((ann, gateway, db) => {
    _ = use(gateway, db, "web", 2)
    move_clock(day)
    expect versions(gateway.get("{db}/versions")) == "[2]"
    listed = ann.get("{db}/stragglers")
    expect listed.int_at("stragglers.size") == 1 and listed.text_at("stragglers.0.client") == "cron"
  })
}

// ## Predictions

// Reports the uses on Wednesday 2027-01-06 at 06:30, two weeks before a deadline, and returns the
// straggler's last use, rhythm, next use and whether that's before the deadline.
fn predicted(uses: List<Moment>) -> Text {
  move_clock(on("2027-01-06T06:30") - now())
  ann = sign_up("ann")
  db = register(ann)
  expect rotate(ann, db, on("2027-01-20T00")).status() == 201
  for batch in uses.chunks(1_000) {
    sent = batch.map(used_at => Sent { client: "job", version: 1, at: used_at })
    expect versions(report(ann, db, sent)) == "[1,2]"
  }

  straggler = ann.get("{db}/stragglers")
  expect straggler.text_at("stragglers.0.status") == "unmoved"
  ["last_used_at", "rhythm", "next_expected_at", "expected_before_deadline"]
    .map(field => straggler.json_at("stragglers.0.{field}"))
    .join(" ")
    .replace(":00.000Z", "")
    .replace(`"`, "")
}

// Each run is ten uses, a minute apart.
fn runs(starts: List<Moment>) -> List<Moment> {
  starts.flat_map(first => List.filled_by(10, minutes => first + 1m * minutes))
}

fn each_month_of_2026(date: Str) -> List<Moment> {
  List.filled_by(12, i => on("2026-{(i + 1).zero_pad(2)}-{date}T02"))
}

test "one rerun doesn't take a steady job off its schedule" with scenarios {
  sundays = List.filled_by(12, weeks => on("2026-10-18T02") + day * 7 * weeks)
  (scheduled, rerun, expected) = each(
    (
      each_month_of_2026("01") + [on("2027-01-01T02")],
      "2026-12-25T14",
      `2027-01-01T02:09 {every_months:1,missed_runs:0} 2027-02-01T02:00 false`,
    ),
    (
      each_month_of_2026("10"),
      "2026-12-16T14",
      `2026-12-16T14:09 {every_months:1,missed_runs:0} 2027-01-10T02:00 true`,
    ),
    (
      each_month_of_2026("10"),
      "2027-01-05T14",
      `2027-01-05T14:09 {every_months:1,missed_runs:0} 2027-01-10T02:00 true`,
    ),
    (
      each_month_of_2026("21"),
      "2026-12-19T14",
      `2026-12-21T02:09 {every_months:1,missed_runs:0} 2027-01-21T02:00 false`,
    ),
    (
      sundays,
      "2027-01-05T14",
      `2027-01-05T14:09 {every_seconds:604800,missed_runs:0} 2027-01-10T02:00 true`,
    ),
  )
  with_server(() => { expect predicted(runs(scheduled + [on(rerun)])) == expected })
}

test "a monthly job that has become daily is daily" with scenarios {
  daily = List.filled_by(18, days => on("2026-12-20T02") + day * days)
  with_server(() => {
    expect predicted(runs(each_month_of_2026("01") + daily))
      == `2027-01-06T02:09 {every_seconds:86400,missed_runs:0} 2027-01-07T02:00 true`
  })
}

test "half a year of office hours is daily" with scenarios {
  with_server(() => {
    var uses = List<Moment>()
    for days in 0..184 {
      if days % 7 >= 5 { continue }
      for hours in 0..=8 { uses.push(on("2026-07-06T09") + day * days + 1h * hours) }
    }

    expect predicted(uses)
      == `2027-01-05T17:00 {every_seconds:86400,missed_runs:0} 2027-01-06T09:00 true`
  })
}

// Returns when a client with these uses is next expected, and the answer for each deadline.
fn promised(uses: List<Moment>, deadlines: List<Moment>) -> (Moment?, Text) {
  ann = sign_up("ann")
  listed = deadlines.map(deadline => {
    db = register(ann)
    _ = report(ann, db, uses.map(at => Sent { client: "job", version: 1, at }))
    _ = rotate(ann, db, deadline)
    ann.get("{db}/stragglers")
  })

  (
    time.parse(listed[0].text_at("stragglers.0.next_expected_at")),
    listed.map(reply => reply.json_at("stragglers.0.expected_before_deadline")).join(" "),
  )
}

test "only a steady client is promised before its longest gap has ended" with scenarios {
  (days_ago, next_in, deadlines, answers): (List<Int>, Int, List<Duration>, Text) = each(
    // The last Friday of the month.
    ([202, 167, 139, 111, 76, 48, 20], 8, [day * 5, day * 10, day * 16], "false null true"),
    // Twice a month.
    ([93, 70, 62, 39, 32, 9, 1], 7, [day * 10, day * 25], "null true"),
    // Weekly, with an extra run.
    ([44, 37, 30, 23, 16, 9, 2, 1], 5, [day * 5 + 12h], "true"),
  )
  with_server(() => {
    today = on("2027-03-01T09")
    expect promised(days_ago.map(n => today - day * n), deadlines.map(left => today + left))
      == (some(today + day * next_in), answers)
  })
}

test "a client that rests on weekends isn't promised before Monday" with scenarios {
  weekdays = List.filled_by(40, i => on("2027-01-11T02") + day * (i / 5 * 7 + i % 5))
  with_server(() => {
    move_clock(on("2027-03-05T12") - now())
    expect promised(weekdays, [on("2027-03-07T12"), on("2027-03-08T12")])
      == (some(on("2027-03-06T02")), "null true")
  })
}
