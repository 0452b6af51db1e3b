import /src/times { on, on_each, regular }

test "a monthly job is monthly, however many calls each run makes" {
  (calls, pause) = each((3, 1h), (500, 1s), (100, 20m))
  uses = on_each("2026-11-01 12-01 2027-01-01 02-01").flat_map(at => regular(at, pause, calls))
  expect predict(uses, uses[uses.size - 1] + each(0s, day * 10)) == Forecast {
    period: :months(1, 1),
    missed_runs: 0,
    next_at: on("2027-03-01"),
    promise: :after(on("2027-03-04")),
  }
}

test "a monthly job that takes a week of nights is monthly" {
  months = on_each("2026-10-01 11-01 12-01 2027-01-01")
  uses = months.last_items(each(2..=4)).flat_map(at => regular(at, day, 7))
  expect predict(uses, each(on("2027-01-08"), on("2027-01-20")))?.next_at == on("2027-02-01")
}

test "a client that was tried out once, and has now gone live, has its new rhythm" {
  live = regular(on("2027-01-08"), 1m, each(5, 1_000))
  last = live[live.size - 1]
  expect predict([on("2027-01-01")] + live, last)?.next_at == last + 1m
}

test "a rerun that's still going is one run, until it has lasted over an hour" {
  (sundays, extra_at) = (regular(on("2026-10-18"), day * 7, 12), on("2027-01-05"))
  minutes = each(0, 2, 9, 60, 61)
  expect predict(sundays + regular(extra_at, 1m, minutes + 1), extra_at + 1m * minutes)?.next_at
    == if minutes <= 60 { on("2027-01-10") } else { extra_at + 62m }
}

test "a long outage is outgrown" {
  uses = regular(on("2026-01-01"), day, 10) + regular(on("2026-03-01"), day, 100)
  expect predict(uses, uses[109] + day * 30)?.period == :fixed(day)
}
