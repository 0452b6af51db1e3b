// Forgetting clients, by name or in a sweep, and deleting a credential.
import json
import tasks
import server/scenarios {
  TestClient, day, kill, move_clock, power_loss, set_disk_fault, start, stored_rows, wait,
}
import /src/main { with_server }
import /src/times { on }
import ./helpers {
  Sent, add_gateway, forgotten, go_to, have_outage, now, outlook, register, report, report_all,
  set_settling, sign_up, statuses, sweep, turned_away, use, used_ago, with_one_client,
  with_rotation, with_settling, write_off,
}

// ## Forgetting

test "a straggler can only be forgotten once it's written off, and is known again if it returns"
    with scenarios {
  with_rotation((ann, gateway, db) => {
    expect ann.delete("{db}/clients?client=cron").text_at("error") == "straggler"
    _ = write_off(ann, db, "cron")
    expect ann.delete("{db}/clients?client=cron").status() == 204
    expect statuses(ann, db) == "web=unmoved"
    _ = use(gateway, db, "cron", 1)
    expect statuses(ann, db) == "cron=unmoved web=unmoved"
  })
}

test "a credential is deleted with its clients, but not while it waits for one" with scenarios {
  with_rotation((ann, gateway, db) => {
    _ = use(gateway, register(ann, "queue"), "web", 1)
    expect ann.delete(db).text_at("error") == "straggler"
    for client in ["cron", "web"] { _ = use(gateway, db, client, 2) }
    expect ann.delete(db).status() == 204
    expect gateway.get("{db}/versions").status() == 404
    expect stored_rows("clients").size == 1
  })
}

// ## Sweeps

const the_five = "CI-4=moved ci-1=moved ci-2=moved ci-3=moved invoices=moved"

fn with_the_five(scene: fn(TestClient, Str)) {
  with_server(() => {
    ann = sign_up("ann")
    db = register(ann)
    _ = report(ann, db, [
      used_ago("ci-1", day * 10),
      used_ago("ci-2", day * 8),
      used_ago("ci-3", 1h),
      used_ago("CI-4", day * 10),
      used_ago("invoices", day * 20),
    ])
    scene(ann, db)
  })
}

test "a sweep forgets the silent clients whose names begin with its prefix" with scenarios {
  with_the_five((ann, db) => {
    expect sweep(ann, db, "i-").body == `{"forgotten":[]}`
    expect sweep(ann, db, "ci-").body == `{"forgotten":["ci-1","ci-2"]}`
    expect statuses(ann, db) == "CI-4=moved ci-3=moved invoices=moved"
    expect forgotten(sweep(ann, db, "ci-")) == []
    expect forgotten(sweep(ann, db)) == ["CI-4", "invoices"]
    expect statuses(ann, db) == "ci-3=moved"
  })
}

test "a client is silent by when its last use happened, and not at a tie" with scenarios {
  with_server(() => {
    ann = sign_up("ann")
    (db, nine) = (register(ann), on("2027-02-28T09"))
    for sent in [
      Sent { client: "a", version: 1, at: nine },
      Sent { client: "b", version: 1, at: nine - 1s },
      used_ago("c", 1h),
      used_ago("c", day * 30),
      used_ago("d", day * 30),
    ] {
      _ = report(ann, db, [sent])
    }

    expect forgotten(sweep(ann, db, since: nine)) == ["b", "d"]
  })
}

test "a use that's dated ahead keeps a client as of its arrival" with scenarios {
  with_server(() => {
    ann = sign_up("ann")
    (db, sent_at) = (register(ann), now())
    _ = report(ann, db, [Sent { client: "web", version: 1, at: sent_at + 4m }])
    wait(1m)
    expect forgotten(sweep(ann, db, since: sent_at)) == []
    expect forgotten(sweep(ann, db, since: now())) == ["web"]
  })
}

test "a use on record keeps a client, even if setting the clock back has hidden it" with scenarios {
  with_one_client((ann, db) => {
    moved_at = now()
    _ = use(ann, db, "web", 2)
    move_clock(-1h)
    _ = report(ann, db, [used_ago("web", day * 10)])
    move_clock(2h)
    expect ann.get("{db}/clients").text_at("clients.0.last_used_at").starts_with("2027-02-19")
    expect forgotten(sweep(ann, db, since: moved_at)) == []
  })
}

test "a swept client loses its history and its own time, on that credential alone" with scenarios {
  with_server(() => {
    ann = sign_up("ann")
    (db, other) = (register(ann), register(ann))
    for path in [db, other] {
      _ = report(ann, path, [12, 11, 10].map(days => used_ago("ci-1", day * days)))
      expect set_settling(ann, path, 60, "ci-1").status() == 200
    }

    expect forgotten(sweep(ann, db, "ci-1")) == ["ci-1"]
    kill()
    start([])
    expect statuses(ann, db) == ""
    kept = ann.get("{other}/clients")
    expect kept.int_at("clients.0.settle_seconds") == 60
    expect kept.int_at("clients.0.rhythm.every_seconds") == 86_400

    _ = use(ann, db, "ci-1", 1)
    for field in ["rhythm", "settle_seconds"] {
      expect ann.get("{db}/clients").json_at("clients.0.{field}") == "null"
    }
  })
}

test "a sweep of a full credential frees its places at once" with scenarios {
  set_time_limit(120s)
  with_server(() => {
    ann = sign_up("ann")
    (db, names) = (register(ann), List.filled_by(10_000, i => "ci-{i}"))
    report_all(ann, db, names.map(name => used_ago(name, day * 10)))
    expect turned_away(use(ann, db, "web", 1)) == `["web"]`
    turned_away_at = ann.get(db).text_at("last_turned_away_at")
    wait(1m)
    swept = forgotten(sweep(ann, db))
    expect swept == names.sorted() and swept[..3] == ["ci-0", "ci-1", "ci-10"]
    expect ann.get(db).text_at("last_turned_away_at") == turned_away_at
    expect turned_away(use(ann, db, "web", 1)) == "[]" and statuses(ann, db) == "web=moved"
  })
}

test "a sweep that's repeated under its key gets its first reply, and forgets no more"
    with scenarios {
  with_the_five((ann, db) => {
    (keyed, since) = (ann.with_header("idempotency-key", "k"), now() - day * 7)
    expect forgotten(sweep(keyed, db, "ci-", since)) == ["ci-1", "ci-2"]
    _ = report(ann, db, [used_ago("ci-9", day * 10)])
    expect forgotten(sweep(keyed, db, "ci-", since)) == ["ci-1", "ci-2"]
    expect statuses(ann, db) == "CI-4=moved ci-3=moved ci-9=moved invoices=moved"
  })
}

test "a preview says what a sweep would forget now, and changes nothing" with scenarios {
  with_the_five((ann, db) => {
    before = ann.get("{db}/clients").body
    expect forgotten(sweep(ann, db, "ci-", preview: true)) == ["ci-1", "ci-2"]
    expect ann.get("{db}/clients").body == before
    _ = use(ann, db, "ci-1", 1)
    expect forgotten(sweep(ann, db, "ci-", preview: false)) == ["ci-2"]
  })
}

test "a preview doesn't use up its idempotency key, and works on a full disk" with scenarios {
  with_the_five((ann, db) => {
    (keyed, since) = (ann.with_header("idempotency-key", "k"), now() - day * 7)
    set_disk_fault(:full)
    expect use(ann, db, "web", 1).status() == 507
    expect forgotten(sweep(keyed, db, "ci-", since, preview: true)) == ["ci-1", "ci-2"]
    set_disk_fault(:ok)
    _ = use(ann, db, "ci-1", 1)
    expect forgotten(sweep(keyed, db, "ci-", since, preview: true)) == ["ci-2"]
    expect forgotten(sweep(keyed, db, "ci-", since)) == ["ci-2"]
    expect statuses(ann, db) == "CI-4=moved ci-1=moved ci-3=moved invoices=moved"
  })
}

test "a sweep needs a time that has come, a prefix of 1 to 200 bytes if any, and the owner"
    with scenarios {
  with_the_five((ann, db) => {
    since = `"silent_since":"2027-02-22T09:00:00Z"`
    for (fields, bad) in [
      ("", "silent_since"),
      (`"silent_since":"last week"`, "silent_since"),
      (`"silent_since":"2027-03-01T10:01:00Z"`, "silent_since"),
      (since + `,"prefix":""`, "prefix"),
      (since + `,"prefix":null`, "prefix"),
      (since + `,"prefix":"` + "é".repeat(100) + `x"`, "prefix"),
      (since + `,"preview":"yes"`, "preview"),
      (since + `,"preview":null`, "preview"),
    ] {
      refused = ann.post("{db}/sweeps", "\{{fields}}")
      expect refused.status() == 400 and refused.text_at("field") == bad
    }

    preview = each(true, false)
    expect sweep(ann, db, since: now() + 1s, preview: preview).text_at("error") == "in_the_future"
    expect forgotten(sweep(ann, db, "é".repeat(100), preview: preview)) == []
    expect sweep(sign_up("bo"), db, preview: preview).status() == 404
    expect sweep(add_gateway(ann), db, preview: preview).status() == 401
    expect statuses(ann, db) == the_five
    expect forgotten(sweep(ann, register(ann), preview: preview)) == []
  })
}

test "a sweep with a misspelled prefix is refused, and doesn't take every name" with scenarios {
  with_server(() => {
    ann = sign_up("ann")
    db = register(ann)
    _ = report(ann, db, [used_ago("web", 1h)])
    body = json.object().put("silent_since", now()).put("prefx", "ci-").finish()
    refused = ann.post("{db}/sweeps", body)
    expect refused.status() == 400 and refused.text_at("error") == "unknown_name"
    expect statuses(ann, db) == "web=moved"
  })
}

test "a sweep leaves the clients that a rotation is waiting for, until its deadline"
    with scenarios {
  with_settling("cron etl job web", scene: (ann, db) => {
    go_to("10:00")
    _ = report(ann, db, [Sent { client: "etl", version: 2 }])
    _ = write_off(ann, db, "job")
    go_to("10:15")
    _ = report(ann, db, [Sent { client: "web", version: 2 }])
    go_to("10:20")
    expect statuses(ann, db) == "cron=unmoved etl=moved job=written_off web=settling@10:25:00"
    for preview in [true, false] {
      expect forgotten(sweep(ann, db, since: now(), preview: preview)) == ["etl", "job"]
    }

    expect outlook(ann, db) == "[1,2]@18:00:00 cron=unmoved web=settling@10:25:00"
    go_to("18:00")
    expect forgotten(sweep(ann, db, since: now())) == ["cron", "web"]
  })
}

test "in the minute after a start, a sweep retires the old version only if it leaves a client"
    with scenarios {
  (prefix, expected): (Text?, Text) = each(("web", "[2] job=moved"), (none, "[1,2]@18:00:00 "))
  with_settling("job web", scene: (ann, db) => {
    _ = set_settling(ann, db, 0, "job")
    go_to("09:30")
    _ = report(ann, db, [Sent { client: "job", version: 2 }])
    have_outage(ann, db)
    expect sweep(ann, db, prefix, now()).status() == 200
    expect outlook(ann, db) == expected
  })
}

test "of two sweeps and a use at once, each client is forgotten once, and the use is kept"
    with scenarios {
  with_the_five((ann, db) => {
    _ = set_settling(ann, db, 60, "ci-1")
    answers = simulate(only: [], () => tasks.map_index(3, task => {
      if task > 0 { return forgotten(sweep(ann, db, "ci-")) }
      expect report(ann, db, [used_ago("ci-1", 0s)]).status() == 200
      []
    }))

    // If it was swept before its use came, it's new, and has no time of its own.
    expect statuses(ann, db) == "CI-4=moved ci-1=moved ci-3=moved invoices=moved"
    is_new = ann.get("{db}/clients").json_at("clients.1.settle_seconds") == "null"
    expect answers.sorted() == [[], [], if is_new { ["ci-1", "ci-2"] } else { ["ci-2"] }]
  })
}

test "whatever fails, a sweep is saved whole or not at all, and its repeat names whom it forgot"
    with scenarios {
  set_time_limit(120s)
  with_the_five((ann, db) => {
    (keyed, since) = (ann.with_header("idempotency-key", "k"), now() - day * 7)
    reply = simulate(() => sweep(keyed, db, since: since))
    power_loss()
    start([])
    found = statuses(ann, db)
    expect found == "ci-3=moved" or (found == the_five and reply.end is not :status(200))
    expect forgotten(sweep(keyed, db, since: since)) == ["CI-4", "ci-1", "ci-2", "invoices"]
    expect statuses(ann, db) == "ci-3=moved"
  })
}
