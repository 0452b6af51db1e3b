// Sends the built server more reports than it can remember the idempotency keys of.
import exec
import tasks
import web
import ./harness {
  Use, add_gateway, check, register, report, rotate, sign_up, start, stragglers, timed,
}

fn use_by(client: Str, version: Int) -> List<Use> { [Use { client, version, at: Clock.now() }] }

// One use by each of these clients, whose names have 200 bytes.
fn runners(from: Int, count: Int) -> List<Use> {
  List.filled_by(count, i => Use { client: (from + i).zero_pad(200), version: 1, at: Clock.now() })
}

// Each report has a key of its own.
fn keep_busy(gateway: web.Client, id: Str, reports: Int, uses: List<Use>) {
  _ = tasks.map_index(reports, max_tasks: 50, number => report(gateway, id, uses, "busy-{number}"))
}

// Another report under a key that's remembered gets 409.
fn is_used(gateway: web.Client, id: Str, key: Str) -> Bool {
  request = web.Request {
    method: "POST",
    body: :json(`{"uses":[]}`),
    headers: [("idempotency-key", key)],
  }

  gateway.send("/credentials/{id}/uses", request).status() == 409
}

fn slip_after_a_busy_day() {
  var server = start(log: :discard)
  owner = sign_up()
  (gateway, db) = (add_gateway(owner), register(owner))
  _ = report(owner, db, use_by("web", 1) + use_by("job", 1))
  rotate(owner, db, Clock.now() + 24h)
  _ = report(owner, db, use_by("web", 2))
  timed("100,000 reports", () => keep_busy(gateway, register(owner), 100_000, use_by("busy", 1)))
  for key in ["busy-0", "busy-99999"] { check(is_used(gateway, db, key), "{key} is remembered") }

  slip = use_by("web", 1)
  for _ in 0..2 {
    check(report(gateway, db, slip, "slip") == [1, 2], "the slip is taken")
  }

  check(report(owner, db, use_by("job", 2)) == [1, 2], "the slip holds the rotation open")
  left = stragglers(owner, db).map(listed => listed.client)
  check(left == ["web"], "web is the only straggler")

  _ = exec.stop(server, :kill, 0s)
  server = start(log: :discard)
  check(report(gateway, db, use_by("web", 2), "move") == [2], "a move is taken after a restart")
  _ = exec.stop(server, :kill, 0s)
}

// Each key is kept with a long `turned_away`, so these would fill the memory well before 100,000.
fn reports_in_little_memory() {
  server = start(log: :discard, variables: [
    exec.EnvVar { name: "STET_MEMORY", value: "128M" },
    exec.EnvVar { name: "DATA", value: "little" },
  ])
  owner = sign_up()
  (gateway, full, db) = (add_gateway(owner), register(owner), register(owner))
  for batch in 0..10 { _ = report(gateway, full, runners(batch * 1_000, 1_000)) }
  timed("50,000 reports in 128 MB", () => keep_busy(gateway, full, 50_000, runners(10_000, 9)))

  // The keys have to leave room for a full credential.
  rotate(owner, db, Clock.now() + 24h)
  for batch in 0..10 {
    _ = report(gateway, db, runners(batch * 1_000, 1_000), "new-{batch}")
  }

  check(stragglers(owner, db).size == 10_000, "the new clients are known")

  // Memory is still short, so a key that's held counts, and a new one isn't added.
  check(is_used(gateway, full, "busy-0"), "an early key is still remembered")
  check(not is_used(gateway, db, "new-9"), "a late key isn't remembered")
  _ = exec.stop(server, :kill, 0s)
}

fn main() {
  slip_after_a_busy_day()
  reports_in_little_memory()
}
