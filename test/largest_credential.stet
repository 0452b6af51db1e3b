// Takes the largest credential through a rotation on the built server: the most clients, with the
// longest names and full histories, in the largest reports.
import exec
import json { Json }
import tasks
import unix
import web
import ./harness {
  Receipt, Use, check, register, report, rotate, sign_up, start, stragglers, timed,
}

const clients = 10_000
const uses_per_report = 1_000
const days_of_history = 66

data Sweep is Json { silent_since: Moment, preview: Bool }
data Swept is Json { forgotten: List<Text> }

fn client_name(number: Int) -> Text { number.zero_pad(5).pad_start(200, 'c') }

// Four gateways report at once that each client has run daily, up to `latest`.
fn report_history(api: web.Client, id: Str, latest: Moment) {
  reports_each = clients * days_of_history / uses_per_report / 4
  _ = tasks.map_index(4, gateway => {
    for number in gateway * reports_each..(gateway + 1) * reports_each {
      _ = report(api, id, List.filled_by(uses_per_report, i => {
        n = number * uses_per_report + i
        Use {
          client: client_name(n / days_of_history),
          version: 1,
          at: latest - 24h * (n % days_of_history),
        }
      }))
    }
  })
}

// Sends a report whose reply takes nearly 1 MiB, and repeats it. A control character takes six
// bytes.
fn turn_away(api: web.Client, id: Str, at: Moment) {
  names = List.filled_by(uses_per_report, i => "\u{1}".repeat(164) + i.zero_pad(3))
  body = json.object().put("uses", names.map(client => Use { client, version: 1, at })).finish()
  for _ in 0..2 {
    request = web.Request { method: "POST", body: :json(body), headers: [("idempotency-key", "k")] }
    receipt = json.decode<Receipt>(api.request("/credentials/{id}/uses", request).body)
    check(receipt.turned_away == names, "each further client is turned away")
  }
}

fn set_settling(api: web.Client, id: Str, seconds: Int) {
  body = json.object().put("seconds", seconds).finish()
  _ = api.request("/credentials/{id}/settling", web.Request { method: "PUT", body: :json(body) })
}

// A second rotation, in which every client has to settle.
fn settle_everyone(api: web.Client, id: Str) {
  set_settling(api, id, 600)
  rotate(api, id, Clock.now() + 48h)
  timed("start every wait", () => {
    for batch in List
        .filled_by(clients, i => Use { client: client_name(i), version: 3, at: Clock.now() })
        .chunks(uses_per_report) {
      check(report(api, id, copy batch) == [2, 3], "the old version is still valid")
    }
  })

  timed("100 small reports while they settle", () => {
    for i in 0..100 {
      _ = report(api, id, [Use { client: client_name(i), version: 3, at: Clock.now() }])
    }
  })

  timed("list the settling", () => {
    listed = stragglers(api, id)
    check(listed.size == clients, "every client is settling")
    check(listed.all(each => each.settles_at is not none), "each says when it settles")
  })

  timed("set the time to 0", () => set_settling(api, id, 0))
  check(report(api, id, []) == [3], "a time of 0 retires the old version")
}

// Sweeps a full credential whose names give the longest reply, of nearly 12 MB.
fn sweep_everyone(api: web.Client, at: Moment) {
  id = register(api)
  names = List.filled_by(clients, i => {
    // Each digit is a control character too, from 0x10 to 0x19.
    var name = "\u{1}".repeat(196)
    for digit in i.zero_pad(4).bytes { name.push_char(Char(digit - '0' + 0x10)) }
    name
  })

  for batch in names.chunks(500) {
    _ = report(api, id, batch.map(client => Use { client, version: 1, at }))
  }

  for (step, preview) in [("preview", true), ("sweep", false), ("repeat the sweep", false)] {
    body = json.encode(Sweep { silent_since: at + 1s, preview })
    request = web.Request { method: "POST", body: :json(body), headers: [("idempotency-key", "s")] }
    timed(step, () => {
      swept = json.decode<Swept>(api.request("/credentials/{id}/sweeps", request).body)
      check(swept.forgotten == names, "every client is named")
    })
  }

  left = api.get("/credentials/{id}/clients").body
  check(left.utf8() == `{"clients":[]}`, "no client is left")
}

fn main() {
  var server = start()
  api = sign_up()
  id = register(api)
  latest = Clock.now().round_down(1s)
  timed("report the history", () => report_history(api, id, latest))

  timed("turn clients away, twice", () => turn_away(api, id, latest))

  rotate(api, id, latest + 48h)

  // It's all really on the disk.
  _ = exec.stop(server, :kill, 0s)
  timed("restart", () => { server = start() })

  timed("list the stragglers", () => {
    listed = stragglers(api, id)
    check(listed.size == clients, "every client is a straggler")
    check(listed.all(each => each.next_expected_at == latest + 24h), "each is expected tomorrow")
  })

  timed("list the clients", () => { _ = api.get("/credentials/{id}/clients") })

  timed("move all but one", () => {
    for batch in List
        .filled_by(clients - 1, i => Use { client: client_name(i), version: 2, at: Clock.now() })
        .chunks(uses_per_report) {
      check(report(api, id, copy batch) == [1, 2], "the old version is still valid")
    }
  })

  // Each of these has to look through every client to find the straggler.
  timed("100 small reports", () => {
    for i in 0..100 {
      _ = report(api, id, [Use { client: client_name(i), version: 2, at: Clock.now() }])
    }
  })

  last = Use { client: client_name(clients - 1), version: 2, at: Clock.now() }
  check(report(api, id, [last]) == [2], "the last move retires the old version")
  settle_everyone(api, id)
  timed("delete", () => {
    _ = api.request("/credentials/{id}", web.Request { method: "DELETE" })
  })

  sweep_everyone(api, latest - 24h)

  // On Windows, :term is a kill.
  stopped = exec.stop(server, :term, 10s)
  if stopped is not :exited(0) and Process.system() is not :windows {
    panic("the server didn't stop cleanly")
  }
}
