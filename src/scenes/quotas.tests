// Full quotas, and large reports that overlap.
import json
import random
import tasks
import server/scenarios { day, power_loss, set_disk_fault, start, wait }
import /src/main { with_server }
import ./helpers {
  Sent, now, register, report, report_all, rotate, runner, runners, sign_up, statuses, stragglers,
  turned_away, use, versions, with_runners,
}

// ## Quotas

test "an owner has at most 100 gateways' keys, and revoking one makes room" with scenarios {
  with_server(() => {
    ann = sign_up("ann")
    for _ in 0..100 {
      expect ann.post("/gateways", `{"label":"edge"}`).status() == 201
    }

    refused = ann.post("/gateways", `{"label":"edge"}`)
    expect refused.status() == 409 and refused.text_at("error") == "too_many_keys"

    expect ann.delete("/gateways/{ann.get("/gateways").text_at("gateways.0.id")}").status() == 204
    expect ann.post("/gateways", `{"label":"edge"}`).status() == 201
  })
}

test "an owner has at most 1,000 credentials, and deleting one makes room" with scenarios {
  set_time_limit(120s)
  with_server(() => {
    ann = sign_up("ann")
    paths = List.filled_by(1_000, _ => register(ann, "db"))
    refused = ann.post("/credentials", `{"name":"db"}`)
    expect refused.status() == 409 and refused.text_at("error") == "conflict"

    expect ann.delete(paths[0]).status() == 204
    expect ann.post("/credentials", `{"name":"db"}`).status() == 201
  })
}

fn slip_and_newcomer() -> List<Sent> {
  [Sent { client: runner(0), version: 1 }, Sent { client: "newcomer", version: 1 }]
}

test "at the quota, a slip that's reported with a newcomer holds the rotation open" with scenarios {
  set_time_limit(120s)
  with_runners(9_999, (ann, db) => {
    slip = report(ann, db, slip_and_newcomer())
    expect stragglers(ann, db) == "web {runner(0)}"  // web has no prediction, so it comes first.
    expect slip.status() == 200
    expect slip.body == `{"valid_versions":[1,2],"turned_away":["newcomer"]}`
    expect use(ann, db, "web", 2).body == `{"valid_versions":[1,2],"turned_away":[]}`
    expect versions(use(ann, db, runner(0), 2)) == "[2]"
  })
}

test "at the quota, a bad use still refuses its whole report" with scenarios {
  set_time_limit(120s)
  with_runners(9_999, (ann, db) => {
    expect report(ann, db, slip_and_newcomer() + [Sent { client: "other", version: 3 }]).status()
      == 400
    expect stragglers(ann, db) == "web"
    expect ann.get(db).json_at("last_turned_away_at") == "null"
  })
}

test "new clients are taken in a report's order, and a repeat is told of the same ones"
    with scenarios {
  set_time_limit(120s)
  with_server(() => {
    ann = sign_up("ann")
    (db, keyed) = (register(ann), ann.with_header("idempotency-key", "k"))
    report_all(ann, db, runners(0, 9_998, version: 1))
    (names, began) = (["z", "y", "x", "z", "w", "x"], now() - 1h)
    uses = List.filled_by(6, i => Sent { client: names[i], version: 1, at: began + 1m * i })
    expect turned_away(report(keyed, db, uses)) == `["x","w"]`
    expect ann.delete("{db}/clients?client=y").status() == 204

    expect turned_away(report(keyed, db, uses)) == `["x","w"]`
    listed = ann.get("{db}/clients")
    expect listed.int_at("clients.size") == 9_999 and listed.text_at("clients.9998.client") == "z"
    expect listed.text_at("clients.9998.last_used_at") == "{began + 3m}"

    expect turned_away(report(ann, db, uses)) == `["x","w"]`
    expect ann.get("{db}/clients").text_at("clients.9998.client") == "y"

    // A repeat has the versions that are valid now, and doesn't count as turning anyone away.
    last_turned_away_at = rotate(ann, db, now() + day).text_at("last_turned_away_at")
    wait(1m)
    expect report(keyed, db, uses).body == `{"valid_versions":[1,2],"turned_away":["x","w"]}`
    expect ann.get(db).text_at("last_turned_away_at") == last_turned_away_at
  })
}

test "an owner who has 100,000 clients sees which credential turned one away, and when"
    with scenarios {
  set_time_limit(120s)
  with_server(() => {
    ann = sign_up("ann")
    for _ in 0..10 {
      report_all(ann, register(ann), runners(0, 10_000, version: 1))
    }

    db = register(ann)
    expect ann.get(db).json_at("last_turned_away_at") == "null"

    wait(1m)
    expect turned_away(report(ann, db, [Sent { client: "x", version: 1, at: now() - 1h }]))
      == `["x"]`
    expect ann.get(db).is_time_near("last_turned_away_at", 0s) and statuses(ann, db) == ""
    arrived = ann.get(db).json_at("last_turned_away_at")

    power_loss()
    start([])
    listed = ann.get("/credentials")
    for i in 0..=10 {
      expect listed.json_at("credentials.{i}.last_turned_away_at")
        == if i == 10 { arrived } else { "null" }
    }
  })
}

test "of three newcomers that are reported at once, only one gets the last place" with scenarios {
  set_time_limit(120s)
  with_server(() => {
    ann = sign_up("ann")
    db = register(ann)
    report_all(ann, db, runners(0, 9_999, version: 1))
    names = ["x", "y", "z"]
    answers = tasks.map(names, name => turned_away(use(ann, db, name, 1)))
    listed = ann.get("{db}/clients")
    taken = listed.text_at("clients.9999.client")
    expect listed.int_at("clients.size") == 10_000
    expect answers == names.map(name => if name == taken { "[]" } else { json.encode([name]) })
  })
}

// ## Reports that overlap

test "a slip in one of two large reports at once holds the rotation open" with scenarios {
  set_time_limit(120s)
  with_runners(7_000, (ann, db) => {
    slip = Sent { client: runner(0), version: 1 }
    reports = [runners(7_000, 999, version: 2), runners(8_000, 999, version: 2) + [slip]]
    set_disk_fault(:slow(100ms))  // so that the first is still being saved when the second comes
    expect tasks.map(reports, uses => report(ann, db, uses).status()) == [200, 200]
    expect versions(use(ann, db, "web", 2)) == "[1,2]"
  })
}

test "ten large reports at once fill a credential" with scenarios {
  set_time_limit(120s)
  with_server(() => {
    ann = sign_up("ann")
    db = register(ann)
    set_disk_fault(:slow(100ms))
    codes =
      tasks.map_index(10, n => report(ann, db, runners(n * 1_000, 1_000, version: 1)).status())
    expect codes == List.filled(10, 200)
    expect ann.get("{db}/clients").int_at("clients.size") == 10_000
  })
}

// Whether these replies are the ones that the reports would get one at a time, in some order.
// `known` has the clients' names, and `reports` has each report's clients and its `turned_away`.
fn fit_an_order(known: Set<Text>, reports: [(List<Text>, Text)]) -> Bool {
  if reports.is_empty() { return true }
  for first, (names, answer) in reports {
    var after = copy known
    for name in names {
      if after.size < 10_000 { after.add(name) }
    }

    if answer == json.encode(names.filter(name => not after.has(name)))
        and fit_an_order(after, reports[..first] + reports[first + 1..]) {
      return true
    }
  }

  false
}

test "reports of any size that overlap get the answers that they'd get in some order"
    with scenarios {
  set_time_limit(120s)
  var rng = random.new(each(1, 2, 3))
  with_runners(7_000, (ann, db) => {
    // Some of their clients are known, some are in several reports, and some won't fit.
    reports = List.filled_by(6, n => {
      runners(6_500 + n * 700 + rng.below(300), [1_000, 1_000, rng.below(1_000)][n % 3], version: 2)
    })

    set_disk_fault(:slow(100ms))
    replies = tasks.map(reports, uses => report(ann, db, uses))
    for reply in replies { expect reply.status() == 200 and versions(reply) == "[1,2]" }

    known = Set.of(runners(0, 7_000, version: 2).map(sent => sent.client) + ["web"])
    expect fit_an_order(known, List.filled_by(reports.size, n => {
      (reports[n].map(sent => sent.client), turned_away(replies[n]))
    }))
  })
}

test "reports are taken however many overlap, and however long they wait for each other"
    with scenarios {
  set_time_limit(120s)
  (count, delay) = each((20, 40s), (1_200, 10s))
  with_server(() => {
    ann = sign_up("ann").with_timeout(day)
    db = register(ann)
    set_disk_fault(:slow(delay))
    ends = tasks.map_index(count, n => report(ann, db, runners(n, 1, version: 1)).end)
    expect ends.first_where(end => end is not :status(200)) == none
    expect ann.get("{db}/clients").int_at("clients.size") == count
  })
}
