// What the list of stragglers shows. src/rhythm/ has the tests of the predictions themselves.
import server/scenarios { TestClient, day, move_clock }
import /src/main { with_server }
import /src/times { on, on_each, regular }
import ./helpers { Sent, now, register, report, rotate, sign_up, use, versions, with_rotation }

// ## Stragglers

// A scene begins on 2027-03-01, just after 09:00.
fn past_uses(client: Str, times: Str) -> List<Sent> {
  on_each(times).map(at => Sent { client, version: 1, at })
}

test "stragglers are listed with when each will next appear, the most worrying first"
    with scenarios {
  with_server(() => {
    ann = sign_up("ann")
    db = register(ann)
    history = past_uses("backup", "2027-02-27T03 2027-02-28T03 2027-03-01T03")
      + past_uses("invoices", "2026-12-20T02 2027-01-20T02 2027-02-20T02")
      + past_uses("script", "2027-02-02T15")
      + past_uses("web", "2027-03-01T07 2027-03-01T08")
    expect report(ann, db, history).status() == 200
    expect ann.get("{db}/stragglers").int_at("stragglers.size") == 0

    _ = rotate(ann, db, now() + day * 7)
    _ = use(ann, db, "web", 2)
    listed = ann.get("{db}/stragglers")
    expect listed.int_at("stragglers.size") == 3
    expect listed.json_at("stragglers.0")
      == `{"client":"script","status":"unmoved","last_version":1,"last_used_at":"2027-02-02T15:00:00.000Z",`
        + `"rhythm":null,"next_expected_at":null,"expected_before_deadline":null,`
        + `"settle_seconds":null,"settles_at":null}`
    expect listed.json_at("stragglers.1")
      == `{"client":"invoices","status":"unmoved","last_version":1,"last_used_at":"2027-02-20T02:00:00.000Z",`
        + `"rhythm":{"every_months":1,"missed_runs":0},"next_expected_at":"2027-03-20T02:00:00.000Z","expected_before_deadline":false,`
        + `"settle_seconds":null,"settles_at":null}`
    expect listed.json_at("stragglers.2")
      == `{"client":"backup","status":"unmoved","last_version":1,"last_used_at":"2027-03-01T03:00:00.000Z",`
        + `"rhythm":{"every_seconds":86400,"missed_runs":0},"next_expected_at":"2027-03-02T03:00:00.000Z","expected_before_deadline":true,`
        + `"settle_seconds":null,"settles_at":null}`
  })
}

test "after the deadline, the stragglers are the clients that were left behind" with scenarios {
  with_rotation((ann, gateway, db) => {
    _ = use(gateway, db, "web", 2)
    move_clock(day)
    expect versions(gateway.get("{db}/versions")) == "[2]"
    listed = ann.get("{db}/stragglers")
    expect listed.int_at("stragglers.size") == 1 and listed.text_at("stragglers.0.client") == "cron"
  })
}

// ## Predictions

// Reports the uses during a new credential's rotation. Returns the straggler's last use, its
// rhythm, its next use and whether that's before the deadline.
fn prediction_shown(owner: TestClient, uses: List<Moment>, deadline: Moment) -> Text {
  db = register(owner)
  expect rotate(owner, db, deadline).status() == 201
  for batch in uses.chunks(1_000) {
    sent = batch.map(at => Sent { client: "job", version: 1, at })
    expect versions(report(owner, db, sent)) == "[1,2]"
  }

  straggler = owner.get("{db}/stragglers")
  expect straggler.text_at("stragglers.0.status") == "unmoved"
  ["last_used_at", "rhythm", "next_expected_at", "expected_before_deadline"]
    .map(field => straggler.json_at("stragglers.0.{field}"))
    .join(" ")
    .replace(":00.000Z", "")
    .replace(`"`, "")
}

fn with_owner_at(date: Str, scene: fn(TestClient)) {
  with_server(() => {
    move_clock(on(date) - now())
    scene(sign_up("ann"))
  })
}

// A Wednesday morning, and a deadline that's two weeks later.
const wednesday = "2027-01-06T06:30"
const in_two_weeks = on("2027-01-20T00")

// Each run is ten uses, a minute apart.
fn runs(starts: List<Moment>) -> List<Moment> { starts.flat_map(first => regular(first, 1m, 10)) }

fn each_month_of_2026(date: Str) -> List<Moment> {
  List.filled_by(12, i => on("2026-{(i + 1).zero_pad(2)}-{date}T02"))
}

test "one rerun doesn't take a steady job off its schedule" with scenarios {
  sundays = regular(on("2026-10-18"), day * 7, 12)
  (scheduled, rerun, expected) = each(
    (
      each_month_of_2026("01") + [on("2027-01-01T02")],
      "2026-12-25T14",
      `2027-01-01T02:09 {every_months:1,missed_runs:0} 2027-02-01T02:00 false`,
    ),
    (
      each_month_of_2026("10"),
      "2026-12-16T14",
      `2026-12-16T14:09 {every_months:1,missed_runs:0} 2027-01-10T02:00 true`,
    ),
    (
      each_month_of_2026("10"),
      "2027-01-05T14",
      `2027-01-05T14:09 {every_months:1,missed_runs:0} 2027-01-10T02:00 true`,
    ),
    (
      each_month_of_2026("21"),
      "2026-12-19T14",
      `2026-12-21T02:09 {every_months:1,missed_runs:0} 2027-01-21T02:00 false`,
    ),
    (
      sundays,
      "2027-01-05T14",
      `2027-01-05T14:09 {every_seconds:604800,missed_runs:0} 2027-01-10T02:00 true`,
    ),
  )
  with_owner_at(wednesday, ann => {
    expect prediction_shown(ann, runs(scheduled + [on(rerun)]), in_two_weeks) == expected
  })
}

test "a monthly job that has become daily is daily" with scenarios {
  daily = regular(on("2026-12-20"), day, 18)
  with_owner_at(wednesday, ann => {
    expect prediction_shown(ann, runs(each_month_of_2026("01") + daily), in_two_weeks)
      == `2027-01-06T02:09 {every_seconds:86400,missed_runs:0} 2027-01-07T02:00 true`
  })
}

test "half a year of office hours is daily" with scenarios {
  with_owner_at(wednesday, ann => {
    var uses = List<Moment>()
    for days in 0..184 {
      if days % 7 >= 5 { continue }
      for hours in 0..=8 { uses.push(on("2026-07-06T09") + day * days + 1h * hours) }
    }

    expect prediction_shown(ann, uses, in_two_weeks)
      == `2027-01-05T17:00 {every_seconds:86400,missed_runs:0} 2027-01-06T09:00 true`
  })
}

test "missed runs are shown, and after three there's no prediction" with scenarios {
  (first, expected) = each(
    ("2026-12-30", `2027-01-04T02:00 {every_seconds:86400,missed_runs:2} 2027-01-07T02:00 true`),
    ("2026-12-29", `2027-01-03T02:00 {every_seconds:86400,missed_runs:3} null null`),
  )
  with_owner_at(wednesday, ann => {
    expect prediction_shown(ann, regular(on(first), day, 6), in_two_weeks) == expected
  })
}

test "only a steady client is promised before its longest gap has ended" with scenarios {
  (days_ago, next, answers): (List<Int>, Text, List<(Duration, Text)>) = each(
    // The last Friday of the month.
    (
      [202, 167, 139, 111, 76, 48, 20],
      "2027-03-09T09:00",
      [(day * 5, "false"), (day * 10, "null"), (day * 16, "true")],
    ),
    // Twice a month.
    ([93, 70, 62, 39, 32, 9, 1], "2027-03-08T09:00", [(day * 10, "null"), (day * 25, "true")]),
    // Weekly, with an extra run.
    ([44, 37, 30, 23, 16, 9, 2, 1], "2027-03-06T09:00", [(day * 5 + 12h, "true")]),
  )
  with_server(() => {
    (ann, monday) = (sign_up("ann"), on("2027-03-01T09"))
    uses = days_ago.map(n => monday - day * n)
    for (left, answer) in answers {
      expect prediction_shown(ann, uses, monday + left).ends_with(" {next} {answer}")
    }
  })
}

test "a client that rests on weekends isn't promised before Monday" with scenarios {
  weekdays = List.filled_by(40, i => on("2027-01-11") + day * (i / 5 * 7 + i % 5))
  with_owner_at("2027-03-05T12", ann => {
    for (deadline, answer) in [("2027-03-07T12", "null"), ("2027-03-08T12", "true")] {
      expect prediction_shown(ann, weekdays, on(deadline)).ends_with(" 2027-03-06T02:00 {answer}")
    }
  })
}
