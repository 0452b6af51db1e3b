// Settling times, and the gateways' minute after a start.
import random
import tasks
import server/scenarios { TestClient, becomes_true, day, power_loss, set_disk_fault, start, wait }
import /src/main { with_server }
import ./helpers {
  Sent, add_gateway, clock_at, go_to, have_outage, log_in, now, outlook, register, report, rotate,
  set_settling, sign_up, statuses, stragglers, today, use, used_ago, versions, with_settling,
  write_off,
}

test "a settling time is a whole number of seconds, up to 30 days" with scenarios {
  with_settling("web", scene: (ann, db) => {
    for body in [
      `{"seconds":-1}`,
      `{"seconds":1.5}`,
      `{"seconds":2592001}`,
      `{}`,
      `{"client":"web"}`,
    ] {
      expect ann.put("{db}/settling", body).status() == 400
    }

    expect ann.delete("{db}/settling").status() == 400
    expect ann.get(db).int_at("settle_seconds") == 600
    expect set_settling(ann, db, 2_592_000).status() == 200
    expect ann.get(db).int_at("settle_seconds") == 2_592_000
    expect ann.get(register(ann)).int_at("settle_seconds") == 0
  })
}

test "a misspelled client is refused, and one of null means the credential" with scenarios {
  with_server(() => {
    ann = sign_up("ann")
    db = register(ann)
    _ = report(ann, db, [used_ago("web", 1h)])
    refused = ann.put("{db}/settling", `{"seconds":60,"clinet":"web"}`)
    expect refused.status() == 400 and refused.text_at("error") == "unknown_name"
    expect ann.get(db).int_at("settle_seconds") == 0

    expect ann.put("{db}/settling", `{"seconds":60,"client":null}`).int_at("settle_seconds") == 60
    expect ann.get("{db}/clients").json_at("clients.0.settle_seconds") == "null"
  })
}

test "only the owner sets a settling time, and only for a known client" with scenarios {
  with_settling("web", scene: (ann, db) => {
    expect set_settling(ann, db, 60, "ghost").status() == 404
    expect ann.delete("{db}/settling?client=ghost").status() == 404
    expect statuses(ann, db) == "web=unmoved"
    for (other, status) in [(sign_up("bo"), 404), (add_gateway(log_in("ann")), 401)] {
      expect set_settling(other, db, 60).status() == status
      expect set_settling(other, db, 60, "web").status() == status
      expect other.delete("{db}/settling?client=web").status() == status
    }

    expect ann.delete("{db}/settling?client=web").status() == 200
  })
}

test "a client's own time lasts across rotations, until it's removed or the client is forgotten"
    with scenarios {
  with_settling("job web", scene: (ann, db) => {
    for client in ["job", "web"] {
      expect set_settling(ann, db, 60, client).int_at("settle_seconds") == 600
    }

    _ = write_off(ann, db, "job")
    expect ann.delete("{db}/clients?client=job").status() == 204
    _ = use(ann, db, "job", 1)
    expect ann.get("{db}/clients").json_at("clients.0.settle_seconds") == "null"

    go_to("18:00")
    expect rotate(ann, db, now() + day).int_at("settle_seconds") == 600
    expect ann.get("{db}/clients").int_at("clients.1.settle_seconds") == 60
    expect ann.delete("{db}/settling?client=web").int_at("settle_seconds") == 600
    expect ann.get("{db}/clients").json_at("clients.1.settle_seconds") == "null"
  })
}

// Reports a use of version 1 and a later one of version 2.
fn report_both(gateway: TestClient, path: Str, client: Str, slipped: Str, moved: Str) {
  uses = [
    Sent { client, version: 1, at: today(slipped) },
    Sent { client, version: 2, at: today(moved) },
  ]
  expect report(gateway, path, uses).status() == 200
}

// The old version is valid a second before this time, and is retired a second after it, with no
// request in between.
fn expect_retirement(owner: TestClient, path: Str, clock: Str) {
  wait(today(clock) - 1s - now())
  expect versions(owner.get(path)) == "[1,2]"
  wait(today(clock) + 1s - now())
  reply = owner.get(path)
  expect versions(reply) == "[2]" and reply.text_at("rotation.status") == "all_moved"
  expect clock_at(reply, "rotation.retired_at") == "{clock}:00"
  expect reply.json_at("rotation.retires_at") == "null"
}

test "the old version is retired when the last client has settled, with no request" with scenarios {
  with_settling("web", scene: (ann, db) => {
    go_to("10:00")
    expect report(ann, db, [Sent { client: "web", version: 2 }]).body
      == `{"valid_versions":[1,2],"turned_away":[]}`
    expect outlook(ann, db) == "[1,2]@10:10:00 web=settling@10:10:00"
    go_to("10:04")
    _ = report(ann, db, [Sent { client: "web", version: 1 }])
    expect outlook(ann, db) == "[1,2]@18:00:00 web=unmoved"
    for clock in ["10:05", "10:12"] {
      go_to(clock)
      _ = report(ann, db, [Sent { client: "web", version: 2 }])
      expect outlook(ann, db) == "[1,2]@10:15:00 web=settling@10:15:00"
    }

    expect_retirement(ann, db, "10:15")
    go_to("10:16")
    expect versions(report(ann, db, [Sent { client: "web", version: 1 }])) == "[2]"
  })
}

test "an old use restarts a wait, even if it's late, dated ahead or beside a newer one"
    with scenarios {
  with_settling("web", scene: (ann, db) => {
    go_to("10:00")
    _ = report(ann, db, [Sent { client: "web", version: 2, at: today("09:30") }])
    expect outlook(ann, db) == "[1,2]@10:10:00 web=settling@10:10:00"
    go_to("10:06")
    report_both(ann, db, "web", "10:03", "10:05")
    expect outlook(ann, db) == "[1,2]@10:13:00 web=settling@10:13:00"
    go_to("10:07")
    _ = report(ann, db, [Sent { client: "web", version: 1, at: today("09:59") }])
    expect outlook(ann, db) == "[1,2]@10:13:00 web=settling@10:13:00"
    go_to("10:08")
    report_both(ann, db, "web", "10:10", "10:11")
    expect outlook(ann, db) == "[1,2]@10:18:00 web=settling@10:18:00"
  })
}

test "a client's own time overrides the credential's, and the settling are listed last"
    with scenarios {
  with_settling("cron etl job web", scene: (ann, db) => {
    _ = set_settling(ann, db, 3600, "web")
    _ = set_settling(ann, db, 0, "cron")
    go_to("10:00")
    _ = report(ann, db, ["cron", "etl", "web"].map(client => Sent { client, version: 2 }))
    expect outlook(ann, db)
      == "[1,2]@18:00:00 cron=moved etl=settling@10:10:00 job=unmoved web=settling@11:00:00"
    expect stragglers(ann, db) == "job web etl"
    go_to("10:20")
    expect statuses(ann, db) == "cron=moved etl=moved job=unmoved web=settling@11:00:00"
    go_to("10:25")
    report_both(ann, db, "etl", "10:21", "10:22")
    expect outlook(ann, db).contains("etl=settling@10:31:00")

    go_to("10:40")
    reply = write_off(ann, db, "job")
    expect versions(reply) == "[1,2]" and clock_at(reply, "rotation.retires_at") == "11:00:00"
    go_to("10:45")
    expect versions(ann.delete("{db}/settling?client=web")) == "[2]"
  })
}

test "clients that settle together are listed by name, whatever their predictions" with scenarios {
  with_settling("a c z", scene: (ann, db) => {
    go_to("09:30")
    _ = report(ann, db, [Sent { client: "z", version: 1 }])
    go_to("10:00")
    _ = report(ann, db, ["c", "b", "a"].map(client => Sent { client, version: 2 }))
    expect stragglers(ann, db) == "z a b c"
  })
}

test "a changed time applies at once, to waits that have started or ended" with scenarios {
  with_settling("job web", scene: (ann, db) => {
    go_to("09:30")
    _ = set_settling(ann, db, 0)
    go_to("10:00")
    _ = report(ann, db, [Sent { client: "web", version: 2 }])
    expect statuses(ann, db) == "job=unmoved web=moved"
    go_to("10:05")
    _ = set_settling(ann, db, 1800)
    expect outlook(ann, db) == "[1,2]@18:00:00 job=unmoved web=settling@10:30:00"
    go_to("10:06")
    expect versions(write_off(ann, db, "job")) == "[1,2]"
    go_to("10:20")
    lowered = set_settling(ann, db, 900)
    expect versions(lowered) == "[2]" and clock_at(lowered, "rotation.retired_at") == "10:20:00"
    _ = set_settling(ann, db, 3600)
    expect outlook(ann, db) == "[2] job=written_off web=moved"

    _ = rotate(ann, db, today("18:00"))
    go_to("12:00")
    _ = report(ann, db, [Sent { client: "web", version: 3 }])
    expect outlook(ann, db) == "[2,3]@18:00:00 job=unmoved web=settling@13:00:00"
  })
}

test "a settling client is a straggler, unless it's written off" with scenarios {
  with_settling("job web", scene: (ann, db) => {
    go_to("10:00")
    _ = report(ann, db, [Sent { client: "web", version: 2 }])
    go_to("10:01")
    expect ann.delete("{db}/clients?client=web").status() == 409
    _ = write_off(ann, db, "web")
    expect outlook(ann, db) == "[1,2]@18:00:00 job=unmoved web=written_off"
    go_to("10:03")
    _ = ann.delete("{db}/write-offs?client=web")
    _ = write_off(ann, db, "job")
    expect outlook(ann, db) == "[1,2]@10:10:00 job=written_off web=settling@10:10:00"
    expect ann.delete(db).status() == 409

    go_to("10:05")
    _ = report(ann, db, [Sent { client: "new", version: 2 }])
    expect clock_at(ann.get(db), "rotation.retires_at") == "10:15:00"
    go_to("10:11")
    expect versions(write_off(ann, db, "new")) == "[2]"
  })
}

test "the deadline ends a wait" with scenarios {
  with_settling("web", scene: (ann, db) => {
    go_to("17:55")
    _ = report(ann, db, [Sent { client: "web", version: 2 }])
    expect outlook(ann, db) == "[1,2]@18:00:00 web=settling@18:05:00"
    go_to("18:00")
    expect outlook(ann, db) == "[2] web=moved" and stragglers(ann, db) == ""
    expect ann.get(db).text_at("rotation.status") == "deadline_reached"
  })
}

test "after a start, gateways get a minute before a settled rotation ends" with scenarios {
  with_settling("web", scene: (ann, db) => {
    have_outage(ann, db)
    expect outlook(ann, db) == "[1,2]@10:21:00 web=moved"
    expect_retirement(ann, db, "10:21")
  })
}

test "a slip from an outage that's reported in that minute restarts the wait" with scenarios {
  with_settling("web", scene: (ann, db) => {
    have_outage(ann, db)
    go_to("10:20:30")
    report_both(ann, db, "web", "10:15", "10:19")
    expect outlook(ann, db) == "[1,2]@10:25:00 web=settling@10:25:00"
    expect_retirement(ann, db, "10:25")
  })
}

test "that minute doesn't outlast the deadline" with scenarios {
  (deadline, expected) = each(("10:15", "[2]"), ("10:20:30", "[1,2]@10:20:30"))
  with_settling("web", deadline, (ann, db) => {
    have_outage(ann, db)
    expect outlook(ann, db) == "{expected} web=moved"
    go_to("10:20:30")
    expect ann.get(db).text_at("rotation.status") == "deadline_reached"
  })
}

test "in that minute, no request retires the old version while a client has a time that counts"
    with scenarios {
  with_settling("job web", scene: (ann, db) => {
    _ = set_settling(ann, db, 0, "job")
    have_outage(ann, db)
    expect versions(use(ann, db, "job", 2)) == "[1,2]"
    expect versions(set_settling(ann, db, 1)) == "[1,2]"
    expect outlook(ann, db) == "[1,2]@10:21:00 job=moved web=moved"
    last = if each(true, false) { set_settling(ann, db, 0) } else { write_off(ann, db, "web") }
    expect versions(last) == "[2]"
  })
}

test "the server starts on a full disk, and retires the old version once it can save that"
    with scenarios {
  with_settling("web", scene: (ann, db) => {
    have_outage(ann, db, :full)
    expect outlook(ann, db) == "[1,2]@10:21:00 web=moved"
    wait(2m)
    set_disk_fault(:ok)
    expect becomes_true(2m, () => versions(ann.get(db)) == "[2]")
  })
}

test "the old version outlasts a deploy of ten replicas, in any order" (seed: u64) with scenarios {
  set_time_limit(120s)
  with_settling("web", scene: (ann, db) => {
    var rng = random.new(seed), replicas = List.filled_by(10, i => i)

    // One more is replaced each minute, and each makes a call in every minute.
    for minute in 0..10 {
      go_to("10:0{minute}")
      rng.shuffle(edit replicas)
      uses = List.filled_by(10, i => Sent {
        client: "web",
        version: if replicas[i] <= minute { 2 } else { 1 },
        at: now() - 1s * i,
      })

      for batch in uses.chunks(1 + rng.below(10)) {
        expect versions(report(ann, db, copy batch)) == "[1,2]"
      }
    }

    go_to("10:17:50")
    expect versions(ann.get(db)) == "[1,2]"
    go_to("10:19:01")
    expect versions(ann.get(db)) == "[2]"
  })
}

test "a wait that ends between two milliseconds still ends" with scenarios {
  with_settling("web", scene: (ann, db) => {
    go_to("10:00")
    _ = report(ann, db, [Sent { client: "web", version: 2 }])
    go_to("10:02")
    report_both(ann, db, "web", "10:01:00.000500", "10:01:30")
    expect_retirement(ann, db, "10:11")
  })
}

test "a slip and a longer time that race the end of a wait hold the rotation open, or are too late"
    with scenarios {
  offset = each(-1ms, 0ms, 10ms, 20ms)
  with_settling("web", scene: (ann, db) => {
    _ = set_settling(ann, db, 5)
    go_to("10:00")
    _ = report(ann, db, [Sent { client: "web", version: 2 }])
    answers = simulate(only: [], () => tasks.map_index(2, task => {
      wait(5s + offset)
      versions(
        if task == 0 {
          report(ann, db, [Sent { client: "web", version: 1 }])
        } else {
          set_settling(ann, db, 600)
        }
      )
    }))

    wait(10s)
    expect answers[0] == answers[1] and versions(ann.get(db)) == answers[0]
  })
}

test "whatever fails, a settled rotation ends, and an end that was shown is never undone"
    with scenarios {
  set_time_limit(120s)
  with_settling("web", scene: (ann, db) => {
    _ = set_settling(ann, db, 1)
    go_to("10:00")
    _ = report(ann, db, [Sent { client: "web", version: 2 }])
    seen = simulate(() => {
      wait(2s)
      ann.get(db)
    })

    power_loss()
    start([])
    if seen.end is :status(200) and versions(seen) == "[2]" {
      expect versions(use(ann, db, "web", 1)) == "[2]"
    } else {
      wait(61s)
      expect versions(ann.get(db)) == "[2]"
    }
  })
}
