// Sends the built server more reports than it can remember the idempotency keys of.
import exec
import tasks
import web
import ./harness {
  Use, add_gateway, check, register, report, rotate, sign_up, start, stragglers, timed,
}

fn use_by(client: Str, version: Int) -> List<Use> { [Use { client, version, at: Clock.now() }] }

// Each report has a key of its own.
fn keep_busy(gateway: web.Client, id: Str, reports: Int) {
  _ = tasks.map_index(reports, max_tasks: 50, number => {
    _ = report(gateway, id, use_by("busy", 1), "busy-{number}")
  })
}

fn slip_after_a_busy_day() {
  var server = start(log: :discard)
  owner = sign_up()
  (gateway, db) = (add_gateway(owner), register(owner))
  _ = report(owner, db, use_by("web", 1) + use_by("job", 1))
  rotate(owner, db, Clock.now() + 24h)
  _ = report(owner, db, use_by("web", 2))
  timed("100,000 reports", () => keep_busy(gateway, register(owner), 100_000))

  slip = use_by("web", 1)
  for _ in 0..2 {
    check(report(gateway, db, slip, "slip") == [1, 2], "the slip is taken")
  }

  check(report(owner, db, use_by("job", 2)) == [1, 2], "the slip holds the rotation open")
  check(stragglers(owner, db) == ["web"], "web is the only straggler")

  _ = exec.stop(server, :kill, 0s)
  server = start(log: :discard)
  check(report(gateway, db, use_by("web", 2), "move") == [2], "a move is taken after a restart")
  _ = exec.stop(server, :kill, 0s)
}

// Here the keys fill their share of memory before the second gateway has sent its 100,000.
fn reports_in_little_memory() {
  server = start(log: :discard, variables: [
    exec.EnvVar { name: "STET_MEMORY", value: "64M" },
    exec.EnvVar { name: "DATA", value: "little" },
  ])
  owner = sign_up()
  (gateway, db) = (add_gateway(owner), register(owner))
  timed("200,000 reports in 64 MB", () => {
    keep_busy(add_gateway(owner), db, 100_000)
    keep_busy(gateway, db, 100_000)
  })

  rotate(owner, db, Clock.now() + 24h)
  check(report(gateway, db, use_by("web", 1), "new") == [1, 2], "a new client is taken")
  check(stragglers(owner, db).has("web"), "it's a straggler")
  _ = exec.stop(server, :kill, 0s)
}

fn main() {
  slip_after_a_busy_day()
  reports_in_little_memory()
}
