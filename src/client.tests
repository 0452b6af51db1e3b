const noon = Moment.epoch() + 12h

type Few = Int where 1 <= it <= 3

fn use_at(version: Version, hour: Int) -> Use { Use { version, at: Moment.epoch() + 1h * hour } }

test "in any order of reports, a client has moved only if its new use is after all its old ones" (
  first: (Few, Few),
  rest: List<(Few, Few)>,
) {
  var client = Client.first_seen(use_at(first.0, first.1), noon)
  for (version, hour) in rest { client.record(use_at(version, hour), noon) }

  all = rest + [first]
  has_moved = all.any(((version, hour)) => {
    version == 3 and all.all(((other, other_hour)) => other == 3 or other_hour < hour)
  })

  expect (client.status(3) is :moved) == has_moved
}

test "a slip counts even if the clock has been set back since the client moved" {
  var client = Client.first_seen(use_at(2, 13), noon + 1h)
  client.record(use_at(1, 12), noon)
  expect client.status(2) is :unmoved
}

test "a row that was saved with one last use goes by that use" {
  var client = Client { latest: use_at(1, 10), history: History.empty() }
  client.record(use_at(2, 9), noon)
  expect client.last_dated() == use_at(1, 10) and client.status(2) is :unmoved
  client.record(use_at(2, 11), noon)
  expect client.status(2) is :moved
}

test "a use that's a little ahead counts as now, and one that's far ahead is refused" {
  ahead = Client.first_seen(reported_use(1, noon + 5m, 1, noon), noon)
  expect ahead.latest.at == noon and ahead.history.spans[0].last == noon
  expect reported_use(1, noon + 5m + 1ms, 1, noon) fails :in_the_future
  expect reported_use(2, noon, 1, noon) fails :unknown_version
}
