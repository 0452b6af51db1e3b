import ./credential { Rotation }

const noon = Moment.epoch() + 12h

type Few = Int where 1 <= it <= 3

fn use_at(version: Version, hour: Int) -> Use { Use { version, at: Moment.epoch() + 1h * hour } }

fn rotating_to(version: Version) -> Credential {
  Credential {
    name: "db",
    version,
    rotation: Rotation { started_at: noon - 12h, deadline: noon + 12h },
  }
}

test "in any order of reports, a client has moved only if its new use is after all its old ones" (
  first: (Few, Few),
  rest: List<(Few, Few)>,
) {
  var client = Client.first_seen(use_at(first.0, first.1), noon)
  for (version, hour) in rest { client.record_report([use_at(version, hour)], noon) }
  all = rest + [first]
  has_moved = all.any(((version, hour)) => {
    version == 3 and all.all(((other, other_hour)) => other == 3 or other_hour < hour)
  })

  expect (client.status(rotating_to(3), noon) is :moved) == has_moved
}

test "a slip counts even if the clock has been set back since the client moved" {
  var client = Client.first_seen(use_at(2, 13), noon + 1h)
  client.record_report([use_at(1, 12)], noon)
  expect client.status(rotating_to(2), noon) is :unmoved
}

test "a row that was saved with one last use goes by that use" {
  var client = Client { last_counted: use_at(1, 10), history: History.empty() }
  client.record_report([use_at(2, 9)], noon)
  expect client.last_dated() == use_at(1, 10) and client.status(rotating_to(2), noon) is :unmoved
  client.record_report([use_at(2, 11)], noon)
  expect client.status(rotating_to(2), noon) is :moved
}

test "a use that's a little ahead counts as now, and one that's far ahead is refused" {
  use = Use { version: 1, at: noon + 5m }
  expect use.refusal(1, noon) is none
  ahead = Client.first_seen(use, noon)
  expect ahead.last_counted.at == noon and ahead.history.spans[0].last == noon
  expect Use { ..use, at: use.at + 1ms }.refusal(1, noon) == :in_the_future
  expect Use { version: 2, at: noon }.refusal(1, noon) == :unknown_version
}

// Returns the hour at which a client's wait starts after these reports, which come at 10:00, 11:00
// and so on. Each use is a version and an hour. The client used version 1 at 08:00.
fn wait_starts(reports: List<List<(Version, Int)>>) -> Int {
  var client = Client.first_seen(use_at(1, 8), noon - 4h)
  for index, uses in reports {
    client.record_report(
      uses.map(((version, hour)) => use_at(version, hour)),
      noon + 1h * (index - 2),
    )
  }

  (client.wait_start() - Moment.epoch()) / 1h
}

test wait_starts {
  [[(2, 9)]]                            => 10  // from its arrival
  [[(2, 10)], [(2, 11)]]                => 10
  [[(2, 10)], [(1, 9)]]                 => 10  // a late use, from before the wait
  [[(2, 10)], [(1, 11)], [(2, 12)]]     => 12  // a slip, and a new move
  [[(2, 10)], [], [(1, 11), (2, 12)]]   => 11  // a slip beside a newer use
  [[(2, 10)], [], [(2, 12)], [(1, 11)]] => 11  // a slip that's reported late
  [[(2, 10)], [(1, 12), (2, 13)]]       => 11  // a slip that's dated ahead
  [[(2, 10)], [], [(3, 11)]]            => 12  // the next rotation
}

test "a client that had moved in an older row has waited since its last saved use" {
  var client = Client { last_counted: use_at(2, 10), history: History.empty() }
  expect client.wait_start() == noon - 2h
  client.record_report([use_at(2, 12), use_at(1, 9)], noon)
  expect client.wait_start() == noon - 2h
  client.record_report([use_at(1, 11)], noon)
  expect client.wait_start() == noon - 1h
}

test "setting the clock back doesn't start a wait before a use of the old version" {
  var client = Client.first_seen(Use { version: 1, at: noon }, noon)
  client.record_report([Use { version: 1, at: noon + 2m }], noon + 1m)
  client.record_report([Use { version: 2, at: noon + 90s }], noon + 90s)
  client.record_report([Use { version: 2, at: noon + 3m }], noon)
  expect client.version() == 2 and client.wait_start() == noon + 90s
}

test "a client settles just as its time ends, and with a time of 0 even if the clock is set back" {
  var client = Client.first_seen(use_at(2, 12), noon)
  expect client.status(rotating_to(2), noon - 1h) is :moved
  client.settle_seconds = 600
  expect client.status(rotating_to(2), noon + 10m - 1us) is :settling
  expect client.status(rotating_to(2), noon + 10m) is :moved
}
