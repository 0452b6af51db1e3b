// Fills an owner's quota on the built server, with the largest reports all at once.
import exec
import tasks
import ./harness { Use, add_gateway, check, clients, register, report, sign_up, start, timed }

fn main() {
  server = start(log: :discard)
  owner = sign_up()
  (gateway, ids) = (add_gateway(owner), List.filled_by(10, _ => register(owner)))
  timed("100 reports of 1,000 new clients at once", () => {
    _ = tasks.map_index(100, number => {
      report(gateway, ids[number / 10], List.filled_by(1_000, i => Use {
        client: (number * 1_000 + i).zero_pad(200),
        version: 1,
        at: Clock.now(),
      }))
    })
  })

  for id in ids {
    check(clients(owner, id).size == 10_000, "every client is known")
  }

  _ = exec.stop(server, :kill, 0s)
}
