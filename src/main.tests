// Starts the server for a scene, and tries every route. Each feature's scenes are in src/scenes/.
import server/access_test { Customer }
import server/request_search
import server/scenarios { anonymous, day }
import server/two_worlds
import ./scenes/helpers {
  Sent, add_gateway, log_in, now, register, report, rotate, set_settling, sign_up, sweep, use,
  used_ago, write_off,
}

pub fn with_server(scene: fn()) { with_settings([], scene: scene) }

// Each setting is an environment variable, as "NAME=value".
pub fn with_settings(settings: [Str], autostart: Bool = true, scene: fn()) {
  scenarios.run(main, autostart, settings, scene: scene)
}

// ## Every route

// Creates one owner. The next tests find each route by themselves.
fn set_up_customer(name: Str) -> Customer {
  (owner, spare) = (sign_up(name), log_in(name))
  gateway = add_gateway(owner)
  db = register(owner, "{name} db")
  _ = report(gateway, db, [
    Sent { client: "{name} cron", version: 1 },
    Sent { client: "{name} web", version: 1 },
  ])
  _ = use(gateway, db, "{name} gone", 1)
  _ = owner.delete("{db}/clients?client={name}%20gone")
  _ = report(gateway, db, [used_ago("{name} runner", day * 10)])
  _ = sweep(owner, db, "{name} run")
  _ = rotate(owner, db, now() + day)
  _ = write_off(owner, db, "{name} cron")
  _ = owner.delete("{db}/write-offs?client={name}%20cron")
  _ = set_settling(owner, db, 600)
  _ = set_settling(owner, db, 60, "{name} cron")
  _ = owner.delete("{db}/settling?client={name}%20cron")
  Customer {
    people: [owner, gateway],
    refused: [
      (gateway, "/* except /credentials/:id/versions /credentials/:id/uses /join /login /healthz"),
    ],
    leavers: [(spare, spare.new_request("POST", "/logout", ""))],
  }
}

test "each route keeps owners apart" with scenarios {
  set_time_limit(5m)
  access_test.run(with_server, set_up_customer)
}

// This sends thousands of generated requests, and fails if one breaks a rule in state.stet, causes
// a panic or gets a 500.
test "no sequence of requests breaks a rule" (seed: request_search.Seed) with scenarios {
  request_search.run(with_server, seed, set_up_customer)
}

// These run in two worlds, and fail if Bo, his gateway or a guest is sent anything different in
// them.
test "nobody else can tell that Ann has a credential" with scenarios {
  two_worlds.run(with_server, worlds => {
    (ann, others) = (set_up_customer("ann").people[0], set_up_customer("bo").people)
    created = worlds.secretly(
      owner: ann,
      outsiders: others + [anonymous()],
      () => ann.post("/credentials", `{"name":"payroll"}`),
    )
    for other in others + [anonymous()] { _ = other.delete("/credentials/{created.text_at("id")}") }
  })
}

test "nobody else can tell who uses Ann's credential, or how its rotation is going" with scenarios {
  set_time_limit(120s)
  two_worlds.run(with_server, worlds => {
    (ann, others) = (sign_up("ann"), set_up_customer("bo").people)
    db = register(ann)
    _ = worlds.secretly(owner: ann, outsiders: others + [anonymous()], () => {
      // One of her clients has the same name as one of Bo's.
      _ = report(ann, db, ["bo cron", "payroll"].map(client => Sent { client, version: 1 }))
      _ = rotate(ann, db, now() + day)
      _ = set_settling(ann, db, 60, "bo cron")
      write_off(ann, db, "payroll")
    })

    for other in others + [anonymous()] {
      _ = report(other, db, [Sent { client: "bo cron", version: 2 }])
      _ = write_off(other, db, "bo cron")
      _ = set_settling(other, db, 0)
      _ = set_settling(other, db, 0, "bo cron")
      _ = other.delete("{db}/settling?client=bo%20cron")
      _ = other.delete("{db}/clients?client=payroll")
      for preview in [true, false] { _ = sweep(other, db, since: now(), preview: preview) }
      _ = other.delete(db)
    }
  })
}
