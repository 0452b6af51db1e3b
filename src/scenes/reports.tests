// What a report's uses do, and which reports are refused.
import json
import server/scenarios { day, kill, start, wait }
import /src/main { with_server }
import ./helpers {
  Sent, now, register, report, runners, sign_up, statuses, use, used_ago, versions, with_one_client,
  with_rotation,
}

test "a client that slips back is unmoved, and a late report doesn't undo that" with scenarios {
  with_rotation((ann, gateway, db) => {
    _ = use(gateway, db, "web", 2)
    moved_at = now()
    expect statuses(ann, db) == "cron=unmoved web=moved"
    _ = use(gateway, db, "web", 1)
    expect report(gateway, db, [Sent { client: "web", version: 2, at: moved_at }]).status() == 200
    expect statuses(ann, db) == "cron=unmoved web=unmoved"
  })
}

test "a slip that's dated ahead counts, until a use that's dated after it" with scenarios {
  with_one_client((ann, db) => {
    began = now()
    expect versions(use(ann, db, "web", 1, began + 30s)) == "[1,2]"
    expect versions(use(ann, db, "web", 2, began + 20s)) == "[1,2]"
    expect ann.get("{db}/stragglers").int_at("stragglers.0.last_version") == 1

    // Its date is saved, and still counts once it has passed.
    kill()
    start([])
    wait(1m)
    expect versions(use(ann, db, "web", 2, began + 30s)) == "[1,2]"
    expect versions(use(ann, db, "web", 2, began + 31s)) == "[2]"
  })
}

test "a gateway whose clock is fast doesn't hold up a client that has moved" with scenarios {
  with_one_client((ann, db) => {
    expect versions(use(ann, db, "web", 1, now() + 4m)) == "[1,2]"
    expect versions(use(ann, db, "web", 2, now() + 4m)) == "[2]"
  })
}

test "a fast gateway's report of an old use and then a new one moves the client" with scenarios {
  with_one_client((ann, db) => {
    uses = [
      Sent { client: "web", version: 1, at: now() + 10s },
      Sent { client: "web", version: 2, at: now() + 20s },
    ]
    expect versions(report(ann, db, uses)) == "[2]"
  })
}

test "a move that's dated ahead doesn't hide a slip that comes before that date" with scenarios {
  with_rotation((ann, gateway, db) => {
    _ = use(gateway, db, "web", 2, now() + 4m)
    expect statuses(ann, db) == "cron=unmoved web=moved"
    _ = use(gateway, db, "web", 1)
    expect versions(use(gateway, db, "cron", 2)) == "[1,2]"
    expect versions(use(gateway, db, "web", 2)) == "[2]"
  })
}

test "a report with a bad use saves nothing, and says which use it is" with scenarios {
  with_rotation((ann, gateway, db) => {
    good = Sent { client: "new", version: 2 }
    for (bad, field) in [
      (Sent { client: "web", version: 3 }, "version"),
      (Sent { client: "web", version: 0 }, "version"),
      (Sent { client: "", version: 2 }, "client"),
      (Sent { client: "web", version: 2, at: now() + day }, "at"),
    ] {
      refused = report(gateway, db, [good, bad])
      expect refused.status() == 400 and refused.text_at("field") == "uses[1].{field}"
    }

    expect statuses(ann, db) == "cron=unmoved web=unmoved"
  })
}

test "a use has to say when it happened" with scenarios {
  with_rotation((_, gateway, db) => {
    refused = gateway.post("{db}/uses", `{"uses":[{"client":"web","version":2}]}`)
    expect refused.status() == 400 and refused.text_at("field") == "uses[0].at"
  })
}

test "a use from before 1970 is refused" with scenarios {
  with_server(() => {
    ann = sign_up("ann")
    db = register(ann)
    early = `{"uses":[{"client":"web","version":1,"at":"0000-01-01T00:00:00+05:00"}]}`
    expect ann.post("{db}/uses", early).status() == 400
  })
}

test "a report has at most 1,000 uses and 1 MiB" with scenarios {
  with_server(() => {
    ann = sign_up("ann")
    db = register(ann)
    refused = report(ann, db, runners(0, 1_001, version: 1))
    expect refused.status() == 400 and refused.text_at("field") == "uses"

    body = json.object().put("uses", [used_ago("web", 0s)]).finish()
    expect ann.post("{db}/uses", body.pad_end(1_048_577)).status() == 413
    expect statuses(ann, db) == ""
    expect ann.post("{db}/uses", body.pad_end(1_048_576)).status() == 200
    expect statuses(ann, db) == "web=moved"
  })
}
