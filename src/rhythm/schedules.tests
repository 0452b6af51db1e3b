import random
import /src/times { on, regular }

// When a job's runs are due, and about how far apart that is.
data Job { period: Period, interval: Duration, due: List<Moment> }

// The first run is in the month of `from`, or at `from` if the interval is fixed.
fn draw_job(edit rng: random.Rng, from: Moment, count: Int) -> Job {
  if rng.below(3) == 0 {
    (months, date) = ([1, 1, 1, 2, 3, 6][rng.below(6)], 1 + rng.below(31))
    due = List.filled_by(count, i => {
      month = time.date(from).plus_months(months * i) else panic("a bad date")
      month.with_day(date).at(time.time_of_day(from))
    })

    // A date that's too late for all of its months means the same as the longest one's last day.
    latest_date = due.map(at => time.date(at).day).max() else panic("there's a run")
    return Job { period: :months(months, latest_date), interval: day * 30 * months, due }
  }

  hours = [1, 2, 6, 12, 24, 36, 24 * 7, 24 * 14, 24 * 28, 24 * 30, 24 * 31, 1 + rng.below(1_000)]
  interval = 1h * hours[rng.below(hours.size)]
  Job { period: :fixed(interval), interval, due: regular(from, interval, count) }
}

// Each run makes this many calls, in less than ten minutes.
fn calls(starts: [Moment], count: Int) -> List<Moment> {
  starts.flat_map(start => regular(start, 10m / count, count))
}

// What the owner should be told if no run that's due by `seen` is still awaited. A run is missed
// once it's a tenth of the interval late.
fn Job.expected(self, seen: Moment, now: Moment) -> Forecast {
  later = @due.filter(at => at > seen)
  missed_runs = later.count(at => at + @interval / 10 <= now)
  Forecast { period: @period, missed_runs, next_at: max(later[missed_runs], now), promise: :steady }
}

// Adds a run anywhere among or after the last six of the job's first `kept` runs, and asks at a
// time when up to `overdue` more have been missed. Each scheduled run makes `size` calls.
fn expect_steady(
  edit rng: random.Rng,
  earlier: [Moment],
  job: Job,
  kept: Int,
  size: Int,
  overdue: Int,
) {
  scheduled = calls(job.due[..kept], size)

  // This is never close to a tenth of the interval, which isn't exact for months.
  after = job.due[kept - 1 + rng.below(overdue + 1)] + job.interval / 40 * (1 + 2 * rng.below(18))
  now = max(after, scheduled[scheduled.size - 1])

  from = job.due[kept - 6]
  extra_at = from + 1s * rng.below((now - 10m - from).seconds())
  uses = scheduled + calls([extra_at], [size, size, 1, 10][rng.below(4)])
  last_use = uses.max() else panic("there's a use")

  predicted = predict(earlier + uses, now)

  // A job that runs only after missing a run isn't steady, unless it's close enough to be that run.
  late_by = extra_at - job.due[kept]
  is_steady =
    late_by <= 0s or (late_by <= job.interval / 10 + 10m and predicted?.promise is some(:steady))
  starts = job.due[kept - 5..kept] + [extra_at]
  promise: Promise = if is_steady { :steady } else { :after(expected_gap_end(starts)) }

  may_stand_for = job.due.first_where(at => last_use < at <= extra_at + job.interval / 10)
  if may_stand_for is some(at) and predicted == Forecast { ..job.expected(at, now), promise } {
    return
  }

  expect predicted == Forecast { ..job.expected(last_use, now), promise }
}

type Kept = Int where 6 <= it <= 40

test "one extra run doesn't change a steady client's period, or take it off its schedule" (
  kept: Kept,
  seed: u64,
) {
  var rng = random.new(seed)
  job = draw_job(edit rng, draw_start(edit rng), kept + 4)
  expect_steady(edit rng, [], job, kept, size: each(1, 2, 10, 100), overdue: 2)
}

test "a new schedule is learned in six runs, with or without an extra one" (kept: Kept, seed: u64) {
  var rng = random.new(seed)
  before = draw_job(edit rng, draw_start(edit rng), kept)
  ended = before.due[kept - 1]
  job = draw_job(edit rng, ended + 1h * (1 + rng.below(before.interval / 1h)), 10)
  earlier = calls(before.due.filter(at => at + 1h <= job.due[0]), 10)
  now = job.due[5] + job.interval / 2
  expect predict(earlier + calls(job.due[..6], 10), now) == job.expected(now, now)
  expect_steady(edit rng, earlier, job, kept: 6, size: each(1, 2, 10), overdue: 0)
}

test "a schedule that's some times faster or slower is learned in six runs, though each starts late" (
  kept: Kept,
  seed: u64,
) {
  var rng = random.new(seed)
  unit = 30m * (1 + rng.below(48))
  (was, interval) = each((unit * each(1..=12), unit), (unit, unit * each(2..=12)))
  before = regular(draw_start(edit rng), was, kept)
  due = regular(before[kept - 1] + was * (1 + rng.below(10)) / 10, interval, 7)

  delay = unit / each(1_000, 25)
  starts = (before + due[..6]).map(at => at + 1ms * rng.below(delay.ms()))
  predicted = predict(starts, due[5] + interval / 2)
  expect predicted?.missed_runs == 0

  // A run is on its schedule if it's within a tenth of the period.
  expect predicted?.next_at is some(next) and (next - due[6]).abs() <= interval / 10 + delay
}

test "a daily job that now runs every six hours is learned, though it starts seconds late" {
  starts = regular(on("2026-12-01"), day, 30) + regular(on("2026-12-31"), 6h, 6)
  uses = List.filled_by(starts.size, i => starts[i] + 1s * (i * 7 % 4))
  next = predict(uses, uses[35] + 1h)?.next_at else panic("there's a prediction")
  expect (next - (starts[35] + 6h)).abs() <= 10s
}

test "a new time is learned once five of the last six runs keep to it, and one run isn't enough" {
  before = regular(on("2026-01-01"), day * 7, 20)
  moved = regular(before[19] + day * 10, day * 7, 6)
  expect predict(before + moved[..1], moved[0] + 1h)?.next_at == before[19] + day * 14
  expect predict(before + moved[..5], moved[4] + 1h)?.next_at == moved[5]
}

test "a run that's a little early stands for the one that was due, and one that's earlier doesn't" {
  (early_by, next) = each((1s, "2027-01-12"), (2h, "2027-01-12"), (150m, "2027-01-11"))
  start = on("2027-01-11") - early_by
  uses = regular(on("2027-01-01"), day, 10) + regular(start, 1m, if early_by < 1h { 1 } else { 30 })
  expect predict(uses, on("2027-01-11"))
    == Forecast { period: :fixed(day), missed_runs: 0, next_at: on(next), promise: :steady }
}

test "a monthly job on any date keeps to it, with a rerun on any of the last 30 days" {
  (date, days_ago) = (each(1..=28), each(1..=30))
  now = on("2027-01-06") + 270m
  due = List.filled_by(15, i => on("{2026 + i / 12}-{(i % 12 + 1).zero_pad(2)}-{date.zero_pad(2)}"))
  rerun = on("2027-01-06") - day * days_ago + 12h
  next = due.first_where(at => at > now) else panic("there's a next run")

  // A rerun that's this close may be taken for the next run.
  if next - rerun <= day * 3 { return }
  expect predict(calls(due.filter(at => at < now) + [rerun], 10), now)
    == Forecast { period: :months(1, date), missed_runs: 0, next_at: next, promise: :steady }
}

test "a daily job that starts up to ten minutes late stays within twenty after an extra run" (
  seed: u64,
) {
  var rng = random.new(seed)
  starts = List.filled_by(30, i => on("2026-01-01") + day * i + 1s * rng.below(600))
  extra_at = on("2026-01-25") + day * rng.below(6) + 3h + 1m * rng.below(18 * 60)
  predicted = predict(calls(starts + [extra_at], 10), on("2026-01-31") - 1h)
  next = predicted?.next_at else panic("there's a prediction")
  expect (next - on("2026-01-31")).abs() <= 20m
}

test "a job on every second month's 2nd keeps its date, though 61 days also fit with an old run" {
  dates = "2028-01-18 2028-02-01 2028-02-02 2028-03-30 2028-04-02 2028-06-02 2028-08-02 2028-10-02 2028-12-02"
  expect next_date(dates) == "2029-02-02"
}
