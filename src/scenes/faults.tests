// An owner's changes, while the server crashes and its disk fails.
import server/scenarios { day, power_loss, start, stored_rows }
import ./helpers {
  now, outlook, rotate, set_settling, use, with_rotation, without_times, write_off,
}

type Change =
  | write_off
  | last_write_off
  | take_back
  | forget
  | rotate
  | delete
  | raise_time
  | lower_time

test "whatever fails, an owner's change is saved whole or not at all, and kept if it's acknowledged"
    with scenarios {
  set_time_limit(120s)
  change = each(Change.all)
  with_rotation((ann, gateway, db) => {
    _ = write_off(ann, db, "cron")
    if change is :write_off { _ = use(gateway, db, "new", 1) }
    if change is :rotate | :delete { _ = use(gateway, db, "web", 2) }

    if change is :raise_time | :lower_time {
      _ = use(gateway, db, "new", 1)
      if change is :lower_time { _ = set_settling(ann, db, 600, "web") }
      _ = use(gateway, db, "web", 2)
      if change is :lower_time { _ = use(gateway, db, "new", 2) }
    }

    before = without_times(outlook(ann, db))
    (reply, status, after) = simulate(() => match change {
      :write_off =>
        (write_off(ann, db, "new"), 200, "[1,2] cron=written_off new=written_off web=unmoved")
      :last_write_off => (write_off(ann, db, "web"), 200, "[2] cron=written_off web=written_off")
      :take_back =>
        (ann.delete("{db}/write-offs?client=cron"), 200, "[1,2] cron=unmoved web=unmoved")
      :forget => (ann.delete("{db}/clients?client=cron"), 204, "[1,2] web=unmoved")
      :rotate => (rotate(ann, db, now() + day), 201, "[2,3] cron=unmoved web=unmoved")
      :delete => (ann.delete(db), 204, "gone")
      :raise_time =>
        (set_settling(ann, db, 600), 200, "[1,2] cron=written_off new=unmoved web=settling")
      :lower_time =>
        (ann.delete("{db}/settling?client=web"), 200, "[2] cron=written_off new=moved web=moved")
    })

    power_loss()
    start([])
    found = without_times(outlook(ann, db))
    expect found == after or (found == before and reply.end != :status(status))
    if found == "gone" { expect stored_rows("clients").is_empty() }
  })
}
