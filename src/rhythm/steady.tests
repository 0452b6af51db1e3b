import random
import /src/times { on, on_each, regular }

// Returns the answer, a minute after the last use, for a deadline that's just after the prediction.
fn is_promised(uses: [Moment]) -> Bool {
  now = (uses.max() else panic("there's a use")) + 1m
  predicted = predict(uses, now)
  next = predicted?.next_at else panic("there's a prediction")
  predicted?.is_before(next + 1s) == true
}

fn is_promised_after(dates: Str) -> Bool { is_promised(on_each(dates)) }

test is_promised_after {
  "2026-01-10 02-10 03-10 04-10 05-10 06-10"             => true  // steady, so it needn't wait for 31 days
  "2026-02-10 03-10 04-10 05-10 06-10"                   => false  // only five runs
  "2026-01-31 02-28 03-31 04-30 05-31 06-30 07-31 08-31" => true  // each month's last day
  "2026-01-10 02-10 03-10 04-10 05-11 06-10"             => false  // one was on another date
  "2026-01-10 02-10 03-10 04-10 05-10 06-10 06-20"       => true  // an extra run
  "2026-02-10 03-10 04-10 05-10 06-10 06-20"             => false  // an extra run, and five scheduled ones
  "2026-01-01 01-08 01-15 01-22 01-29 01-30"             => false  // the same, weekly
  "2026-01-01 01-08 01-15 01-22 01-29 02-05 02-13"       => false  // the latest was a day late
  "2026-01-01 01-08 01-22 01-29 02-05 02-12 02-19"       => false  // one of the last six was skipped
  "2026-01-01 01-15 01-22 01-29 02-05 02-12 02-19"       => true  // one before those was
}

test "a steady job whose runs start a little late keeps its answer after an extra run" (seed: u64) {
  var rng = random.new(seed)
  interval = each(1h, day, day * 7, day * 14)
  starts = List.filled_by(6 + rng.below(20), i => {
    on("2026-01-05") + interval * i + 1s * rng.below(interval.seconds() / 50)
  })

  extra = starts[starts.size - 1 - rng.below(6)] + interval * (15 + rng.below(70)) / 100
  expect is_promised(starts) and is_promised(starts + [extra])
}

test "a six-day week isn't steady, even on its sixth day" {
  days_a_week = each(6, 7)
  starts =
    List.filled_by(27, n => n).filter(n => n % 7 < days_a_week).map(n => on("2026-01-05") + day * n)
  expect is_promised(starts + [on("2026-01-31") + 8h]) == (days_a_week == 7)
}

test "a steady job keeps its answer, after one rerun or a slower past" {
  rerun = predict(on_each("{the_5th} 01-06"), thursday)
  expect rerun?.next_at == on("2027-02-05") and rerun?.answers("01-21") == "false"

  months = List.filled_by(12, i => on("2026-{(i + 1).zero_pad(2)}-01"))
  for uses in [
    List.filled_by(30, n => on("2027-01-07") - day * n),
    List.filled_by(200, n => thursday - 1h * n),
    months + List.filled_by(19, n => on("2026-12-20") + day * n),
  ] {
    expect predict(uses, thursday)?.answers("01-09") == "true"
  }
}

test "a nightly job that's back from a long break isn't promised until its sixth night" {
  before = regular(on("2026-10-01"), day, 35)
  (back_on, nights, deadlines, expected) = each(
    ("2027-01-04", 4, "01-09 03-09 04-15", "null null true"),
    ("2027-01-03", 5, "01-09", "null"),
    ("2027-01-02", 6, "01-09", "true"),
  )
  uses = before + regular(on(back_on), day, nights)
  predicted = predict(uses, thursday)
  expect predicted?.period == :fixed(day) and predicted?.missed_runs == 0
  expect predicted?.next_at == on("2027-01-08")
  expect predicted?.answers(deadlines) == expected
}

test "two reruns aren't taken for part of a steady job's run, however long ago they were" {
  (step, waited) = (each(3h, day), each(1h, day * 10))
  due = List.filled_by(8, i => on("2026-0{i + 2}-05"))
  uses = due + [due[7] + step, due[7] + step * 2]
  expect predict(uses, uses[9] + waited)?.is_before(expected_gap_end(uses)) == none
}
