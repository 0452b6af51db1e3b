// Starting a rotation, and the ways in which it ends.
import json
import tasks
import time
import server/scenarios { day, kill, move_clock, start, wait }
import /src/main { with_server }
import ./helpers {
  Sent, add_gateway, now, register, report, rotate, sign_up, statuses, stragglers, use, versions,
  with_one_client, with_rotation, write_off,
}

// ## Credentials

test "a credential is saved once for each idempotency key, and survives a crash" with scenarios {
  with_server(() => {
    ann = sign_up("ann")
    for _ in 0..2 {
      created = ann.with_header("idempotency-key", "k").post("/credentials", `{"name":"db"}`)
      expect created.status() == 201 and versions(created) == "[1]"
    }

    kill()
    start([])
    expect ann.get("/credentials").int_at("credentials.size") == 1
  })
}

// ## Rotations

test "the old version is retired at the deadline, and setting the clock back doesn't revive it"
    with scenarios {
  with_server(() => {
    ann = sign_up("ann")
    db = register(ann)
    deadline = now() + 1m
    expect versions(rotate(ann, db, deadline)) == "[1,2]"
    wait(55s)
    expect ann.get(db).text_at("rotation.status") == "overlapping"

    wait(10s)
    move_clock(-1h)
    shown = ann.get(db)
    expect versions(shown) == "[2]" and shown.text_at("rotation.status") == "deadline_reached"
    expect shown.text_at("rotation.retired_at") == "{deadline}"
  })
}

test "a deadline that passes while the server is down still counts" with scenarios {
  with_server(() => {
    ann = sign_up("ann")
    db = register(ann)
    expect rotate(ann, db, now() + 1h).status() == 201
    kill()
    move_clock(2h)
    start([])
    expect versions(ann.get(db)) == "[2]"
    expect rotate(ann, db, now() - 1s).text_at("error") == "deadline_passed"
    expect versions(rotate(ann, db, now() + 1h)) == "[2,3]"
  })
}

test "a deadline that's after the year 9999 in UTC is refused" with scenarios {
  with_server(() => {
    ann = sign_up("ann")
    refused = ann.post("{register(ann)}/rotations", `{"deadline":"9999-12-31T23:59:59-05:00"}`)
    expect refused.status() == 400 and refused.text_at("field") == "deadline"
  })
}

test "a deadline is taken just if it's ahead and can be written, and then it reads back"
    with scenarios {
  with_server(() => {
    ann = sign_up("ann")
    for local in ["0000-01-01T00:00:00", "2030-06-30T23:59:60", "9999-12-31T23:59:59.999999999"] {
      for offset in ["Z", "+00:01", "-00:01", "+23:59", "-23:59"] {
        (db, sent) = (register(ann), "{local}{offset}")
        status = ann.post("{db}/rotations", json.object().put("deadline", sent).finish()).status()
        if time.parse(sent) is some(deadline)
            and deadline > now()
            and time.parse("{deadline}") is not none {
          expect status == 201 and time.parse(ann.get(db).text_at("rotation.deadline")) == deadline
        } else {
          expect status == 400
        }
      }
    }
  })
}

test "of three rotations that are started at once, only one begins" with scenarios {
  with_server(() => {
    ann = sign_up("ann")
    db = register(ann)
    codes = simulate(only: [], () => tasks.map_index(3, _ => rotate(ann, db, now() + day).status()))
    expect codes.sorted() == [201, 409, 409]
    expect versions(ann.get(db)) == "[1,2]"
  })
}

// ## Retiring early

test "the old version is retired when the last client moves, and stays retired" with scenarios {
  with_rotation((ann, gateway, db) => {
    expect versions(use(gateway, db, "web", 2)) == "[1,2]"
    expect versions(use(gateway, db, "cron", 2)) == "[2]"
    expect ann.get(db).text_at("rotation.status") == "all_moved"

    expect versions(use(gateway, db, "cron", 1)) == "[2]"
    expect statuses(ann, db) == "cron=unmoved web=moved"
  })
}

test "a client that slips back, or is first seen during the rotation, holds it open"
    with scenarios {
  with_rotation((_, gateway, db) => {
    for (client, version) in [("web", 2), ("web", 1), ("cron", 2), ("late", 1), ("web", 2)] {
      expect versions(use(gateway, db, client, version)) == "[1,2]"
    }

    expect versions(use(gateway, db, "late", 2)) == "[2]"
  })
}

test "a slip later in the same report holds the rotation open" with scenarios {
  with_rotation((_, gateway, db) => {
    _ = use(gateway, db, "web", 2)
    uses = [Sent { client: "cron", version: 2 }, Sent { client: "web", version: 1 }]
    wait(1s)
    expect versions(report(gateway, db, uses)) == "[1,2]"
  })
}

test "a client that's two versions behind holds the rotation open until it uses the newest"
    with scenarios {
  with_one_client((ann, db) => {
    for client in ["job", "web"] { _ = use(ann, db, client, 2) }
    expect versions(rotate(ann, db, now() + day)) == "[2,3]"
    wait(1s)
    reply =
      report(ann, db, [Sent { client: "job", version: 1 }, Sent { client: "web", version: 3 }])
    expect reply.status() == 200 and versions(reply) == "[2,3]"
    expect stragglers(ann, db) == "job"
    listed = ann.get("{db}/stragglers")
    expect listed.text_at("stragglers.0.status") == "unmoved"
    expect listed.int_at("stragglers.0.last_version") == 1

    expect versions(use(ann, db, "job", 2)) == "[2,3]"
    expect versions(use(ann, db, "job", 3)) == "[3]"
  })
}

test "a rotation with no known client stays open" with scenarios {
  with_server(() => {
    ann = sign_up("ann")
    db = register(ann)
    expect versions(rotate(ann, db, now() + day)) == "[1,2]"
    expect versions(report(ann, db, [])) == "[1,2]"
  })
}

test "the last two clients move at once, through two gateways" with scenarios {
  with_rotation((ann, gateway, db) => {
    senders = [(gateway, "cron"), (add_gateway(ann), "web")]
    answers = simulate(only: [], () => {
      tasks.map(senders, ((sender, client)) => versions(use(sender, db, client, 2)))
    })

    expect answers.sorted() == ["[1,2]", "[2]"]
  })
}

test "a slip or a take-back that races the last move either holds the rotation open or is too late"
    with scenarios {
  is_slip = each(true, false)
  with_rotation((ann, gateway, db) => {
    _ = if is_slip { use(gateway, db, "web", 2) } else { write_off(ann, db, "web") }
    answers = simulate(only: [], () => tasks.map_index(2, task => {
      wait(1s)
      if task == 0 {
        return versions(report(gateway, db, [Sent { client: "cron", version: 2 }]))
      }

      if is_slip {
        return versions(report(gateway, db, [Sent { client: "web", version: 1 }]))
      }

      taken_back = ann.delete("{db}/write-offs?client=web")
      if taken_back.status() == 200 { versions(taken_back) } else { taken_back.text_at("error") }
    }))

    too_late = if is_slip { "[2]" } else { "not_rotating" }
    expect answers == ["[1,2]", "[1,2]"] or answers == ["[2]", too_late]
    expect versions(ann.get(db)) == answers[0]
  })
}

// This runs many times, with a crash, a power loss or a disk fault at each write and sync in turn.
test "whatever fails, an acknowledged slip is kept and holds the rotation open" with scenarios {
  with_rotation((ann, gateway, db) => {
    _ = use(gateway, db, "web", 2)
    slip = simulate(() => use(gateway, db, "web", 1))

    // A gateway that got no answer sends its report again.
    if slip.end is not :status(200) { expect use(gateway, db, "web", 1).status() == 200 }
    expect versions(use(gateway, db, "cron", 2)) == "[1,2]"
    expect statuses(ann, db) == "cron=moved web=unmoved"
  })
}

test "whatever fails, the last move and the retirement are saved together" with scenarios {
  with_rotation((ann, gateway, db) => {
    _ = use(gateway, db, "web", 2)
    last = simulate(() => use(gateway, db, "cron", 2))
    is_retired = versions(ann.get(db)) == "[2]"
    expect is_retired == (statuses(ann, db) == "cron=moved web=moved")
    if last.end is :status(200) { expect is_retired }
  })
}

// ## Write-offs

test "writing off the last straggler retires the old version" with scenarios {
  with_rotation((ann, gateway, db) => {
    _ = use(gateway, db, "web", 2)
    expect write_off(gateway, db, "cron").status() == 401
    expect write_off(ann, db, "nobody").status() == 404
    expect versions(write_off(ann, db, "cron")) == "[2]"
    expect ann.delete("{db}/write-offs?client=cron").text_at("error") == "not_rotating"
  })
}

test "a write-off outlasts more uses of the old version, but not its rotation" with scenarios {
  with_rotation((ann, gateway, db) => {
    expect versions(write_off(ann, db, "cron")) == "[1,2]"
    _ = use(gateway, db, "cron", 1)
    expect statuses(ann, db) == "cron=written_off web=unmoved"
    expect versions(use(gateway, db, "web", 2)) == "[2]"

    expect rotate(ann, db, now() + day).status() == 201
    expect statuses(ann, db) == "cron=unmoved web=unmoved"
  })
}

test "a write-off can be taken back, whatever the client's name" with scenarios {
  with_rotation((ann, gateway, db) => {
    name = each("spiffe://prod/../a b?c&d+e", "..", "café\n")
    _ = use(gateway, db, name, 1)
    _ = write_off(ann, db, name)
    expect statuses(ann, db).contains("{name}=written_off")
    expect ann.delete("{db}/write-offs?client={name.percent_encode()}").status() == 200
    _ = use(gateway, db, "web", 2)
    expect versions(use(gateway, db, "cron", 2)) == "[1,2]"
  })
}
