import random
import ./times { on, on_each, regular }

const day = 24h

fn predict(uses: [Moment], now: Moment) -> Forecast? {
  var history = History.empty()
  for at in uses { history.add(at) }
  forecast(history, now)
}

// The gaps between the last six of these starts.
fn recent_gaps(starts: [Moment]) -> List<Duration> {
  recent = starts.last_items(6)
  List.filled_by(recent.size - 1, i => recent[i + 1] - recent[i])
}

// Rule 9's time, for one way of counting runs. It's worked out apart from the code that it checks.
fn expected_gap_end(starts: [Moment]) -> Moment {
  starts[starts.size - 1] + (recent_gaps(starts).max() else panic("there are two runs"))
}

// Takes the dates of runs at 02:00, and returns that of the next, as predicted an hour later.
fn next_date(dates: Str) -> Text {
  uses = on_each(dates)
  next = predict(uses, uses[uses.size - 1] + 1h)?.next_at else return "none"
  time.format(next).replace("T02:00:00Z", "").replace("T02:00:00.000Z", "")
}

test next_date {
  "2026-12-01"                                  => "none"
  "2026-12-01 2026-12-01"                       => "none"
  "2026-12-01 2026-12-08"                       => "2026-12-15"
  "2026-12-01 2026-12-02 2026-12-04 2026-12-05" => "2026-12-06"  // one day was skipped
  "2027-01-01 2027-02-01"                       => "2027-03-01"
  "2026-11-30 2026-12-31 2027-01-31"            => "2027-02-28"
  "2026-12-31 2027-01-31 2027-02-28"            => "2027-03-31"
  "2026-12-28 2027-01-28 2027-02-28"            => "2027-03-28"
  "2026-10-01 2026-11-01 2026-12-12 2027-01-01 2027-02-01" => "2027-03-01"  // one ran late
  "2027-01-01 2027-01-16 2027-02-01"            => "2027-02-16"             // twice a month
  "2026-04-15 2026-07-15 2026-10-15"            => "2027-01-15"
  "2025-02-01 2026-02-01 2027-02-01"            => "2028-02-01"
  "2026-12-07 2027-01-04 2027-02-01 2027-03-01" => "2027-03-29"  // every four weeks
}

type Seconds = Int where 1 <= it <= 2_000_000
type Count = Int where 2 <= it <= 300

test "a regular client is predicted exactly, in any order of reports" (
  seconds: Seconds,
  count: Count,
  seed: u64,
) {
  (first, interval) = (on("2000-01-01"), 1s * seconds)
  var uses = regular(first, interval, count), rng = random.new(seed)
  rng.shuffle(edit uses)
  next_at = first + interval * count
  promise: Promise = if count < 6 { :after(next_at) } else { :steady }
  expect predict(uses, next_at - interval)
    == Forecast { period: :fixed(interval), missed_runs: 0, next_at, promise }
}

test "a monthly job is monthly, however many calls each run makes" {
  (calls, pause) = each((3, 1h), (500, 1s), (100, 20m))
  uses = on_each("2026-11-01 12-01 2027-01-01 02-01").flat_map(at => regular(at, pause, calls))
  expect predict(uses, uses[uses.size - 1] + each(0s, day * 10)) == Forecast {
    period: :months(1, 1),
    missed_runs: 0,
    next_at: on("2027-03-01"),
    promise: :after(on("2027-03-04")),
  }
}

test "a daily job that starts up to ten minutes late is predicted to within twenty" (seed: u64) {
  var rng = random.new(seed)
  uses = List.filled_by(100, i => on("2026-01-01") + day * i + 1s * rng.below(600))
  next = predict(uses, uses[99])?.next_at else panic("there's a prediction")
  expect (next - (on("2026-01-01") + day * 100)).abs() <= 20m
}

// Returns a use at each step of every working day, for this many days from a Monday.
fn working_days(
  days: Int,
  opens: Moment,
  length: Duration,
  step: Duration,
  days_a_week: Int = 5,
) -> List<Moment> {
  List
    .filled_by(days, n => n)
    .filter(n => n % 7 < days_a_week)
    .flat_map(n => regular(opens + day * n, step, length / step + 1))
}

type Days = Int where 10 <= it <= 400
type HoursOpen = Int where 0 <= it <= 16

test "a client that's used every working day is daily, however long its history" (
  days: Days,
  hours: HoursOpen,
  seed: u64,
) {
  var rng = random.new(seed)
  opens = on("2026-01-05") + 1h * rng.below(24)

  // It may be used just at opening and closing, as long as its night is clearly the longer silence.
  pauses = [20m, 1h, 2h, 4h, 6h, 8h, 1h * max(hours, 1)]
  step = each(pauses.filter(pause => pause + 2h <= day - pause * (1h * hours / pause)))

  // It's asked about at any time of the last day, and has been used up to then.
  now = opens + day * days + 1m * rng.below(24 * 60)
  uses = working_days(days + 1, opens, 1h * hours, step, days_a_week: each(4..=6))
    .filter(at => at <= now)

  // It's expected each day, Saturdays and Sundays too.
  later = regular(opens, day, days + 2).filter(at => at > uses[uses.size - 1])
  missed_runs = later.count(at => at + day / 10 <= now)
  next_at = if missed_runs < 3 { max(later[missed_runs], now) } else { none }
  worked = regular(opens, day, days + 1).last_items(14).filter(at => uses.has(at)).last_items(6)

  // After one day off and then six of over 13 hours, nothing shows yet that it rests every week.
  is_steady = step * (1h * hours / step) > 13h and worked == regular(opens + day * 7, day, 6)
  promise: Promise = if is_steady { :steady } else { :after(expected_gap_end(worked)) }
  expect predict(uses, now) == Forecast { period: :fixed(day), missed_runs, next_at, promise }
}

test "a client is daily even if people use it at odd times, and take a holiday each month" (
  days: Days,
  seed: u64,
) {
  var rng = random.new(seed)
  (opens, holiday) = (on("2026-01-05") + 7h, rng.below(30))
  uses = working_days(days, opens, 1h * rng.below(11), 1h)
    .filter(at => (at - opens) / day % 30 != holiday)
    .map(at => at + 1m * rng.below(60))
  period = predict(uses, uses[uses.size - 1] + 1h * rng.below(16))?.period
  expect period is some(:fixed(interval)) and (interval - day).abs() <= 1h
}

test "a long, busy working day is daily, though the history keeps only its latest nights" {
  (opens, days) = (on("2026-01-05") + 4h, each(280..287))
  uses = working_days(days, opens, each(16h, 17h), 5m)
  expect predict(uses, uses[uses.size - 1] + 2h)?.period == :fixed(day)
}

test "an office that works from Monday to Thursday is daily" {
  opens = on("2026-11-09") + 7h
  uses = working_days(59, opens, 8h, 1h, days_a_week: 4)
  expect predict(uses, on("2027-01-07")) == Forecast {
    period: :fixed(day),
    missed_runs: 0,
    next_at: on("2027-01-07") + 7h,
    promise: :after(on("2027-01-10") + 7h),
  }
}

test "a client that's used at 08:00 and 18:00 on working days is daily" {
  uses = working_days(58, on("2026-11-09") + 6h, 10h, 10h)
  expect predict(uses, on("2027-01-06")) == Forecast {
    period: :fixed(day),
    missed_runs: 0,
    next_at: on("2027-01-06") + 6h,
    promise: :after(on("2027-01-08") + 6h),
  }
}

test "a client that was tried out once, and has now gone live, has its new rhythm" {
  live = regular(on("2027-01-08"), 1m, each(5, 1_000))
  last = live[live.size - 1]
  expect predict([on("2027-01-01")] + live, last)?.next_at == last + 1m
}

test "a long outage is outgrown" {
  uses = regular(on("2026-01-01"), day, 10) + regular(on("2026-03-01"), day, 100)
  expect predict(uses, uses[109] + day * 30)?.period == :fixed(day)
}

test "a late run is due now, a missed one is counted, and after three nothing is predicted" {
  uses = regular(on("2027-01-01"), day, 5)
  (late_by, missed_runs, next_at): (Duration, Int, Moment?) = each(
    (1h, 0, some(on("2027-01-06") + 1h)),
    (3h, 1, some(on("2027-01-07"))),
    (day + 3h, 2, some(on("2027-01-08"))),
    (day * 2 + 3h, 3, none),
  )
  expect predict(uses, on("2027-01-06") + late_by)
    == Forecast { period: :fixed(day), missed_runs, next_at, promise: :after(on("2027-01-06")) }
}

test "a busy client isn't taken to be quiet between its gateway's reports" {
  uses = regular(on("2027-01-01"), 1s, 100)
  expect predict(uses, uses[99] + 10m)?.next_at == uses[99] + 10m
}

test "whatever the history, a prediction is after the last use and not in the past" (
  offsets: List<u32>,
  clock: u32,
) {
  unit = each(1us, 1s)
  (uses, now) =
    (offsets.map(n => Moment.epoch() + unit * Int(n)), Moment.epoch() + unit * Int(clock))
  predicted = predict(uses, now)
  expect (predicted is none) == (Set.of(offsets).size < 2)
  if predicted is some(found) {
    expect found.missed_runs >= 0
    if found.next_at is some(next) { expect next >= now and uses.all(at => at < next) }
  }
}

// ## Extra runs, and new schedules

// When a job's runs are due, and about how far apart that is.
data Job { period: Period, interval: Duration, due: List<Moment> }

// The first run is in the month of `from`, or at `from` if the interval is fixed.
fn draw_job(edit rng: random.Rng, from: Moment, count: Int) -> Job {
  if rng.below(3) == 0 {
    (months, date) = ([1, 1, 1, 2, 3, 6][rng.below(6)], 1 + rng.below(31))
    due = List.filled_by(count, i => {
      month = time.date(from).plus_months(months * i) else panic("a bad date")
      month.with_day(date).at(time.time_of_day(from))
    })

    // A date that's too late for all of its months means the same as the longest one's last day.
    latest_date = due.map(at => time.date(at).day).max() else panic("there's a run")
    return Job { period: :months(months, latest_date), interval: day * 30 * months, due }
  }

  hours = [1, 2, 6, 12, 24, 36, 24 * 7, 24 * 14, 24 * 28, 24 * 30, 24 * 31, 1 + rng.below(1_000)]
  interval = 1h * hours[rng.below(hours.size)]
  Job { period: :fixed(interval), interval, due: regular(from, interval, count) }
}

fn draw_start(edit rng: random.Rng) -> Moment { on("2026-01-01") + 1h * rng.below(24 * 365) }

// Each run makes this many calls, in less than ten minutes.
fn calls(starts: [Moment], count: Int) -> List<Moment> {
  starts.flat_map(start => regular(start, 10m / count, count))
}

// What the owner should be told if no run that's due by `seen` is still awaited. A run is missed
// once it's a tenth of the interval late.
fn Job.expected(self, seen: Moment, now: Moment) -> Forecast {
  later = @due.filter(at => at > seen)
  missed_runs = later.count(at => at + @interval / 10 <= now)
  Forecast { period: @period, missed_runs, next_at: max(later[missed_runs], now), promise: :steady }
}

// Adds a run anywhere among or after the last six of the job's first `kept` runs, and asks at a
// time when up to `overdue` more have been missed. Each scheduled run makes `size` calls.
fn expect_steady(
  edit rng: random.Rng,
  earlier: [Moment],
  job: Job,
  kept: Int,
  size: Int,
  overdue: Int,
) {
  scheduled = calls(job.due[..kept], size)

  // This is never close to a tenth of the interval, which isn't exact for months.
  after = job.due[kept - 1 + rng.below(overdue + 1)] + job.interval / 40 * (1 + 2 * rng.below(18))
  now = max(after, scheduled[scheduled.size - 1])

  from = job.due[kept - 6]
  extra_at = from + 1s * rng.below((now - 10m - from).seconds())
  uses = scheduled + calls([extra_at], [size, size, 1, 10][rng.below(4)])
  last_use = uses.max() else panic("there's a use")

  predicted = predict(earlier + uses, now)

  // A job that runs only after missing a run isn't steady, unless it's close enough to be that run.
  late_by = extra_at - job.due[kept]
  is_steady =
    late_by <= 0s or (late_by <= job.interval / 10 + 10m and predicted?.promise is some(:steady))
  starts = job.due[kept - 5..kept] + [extra_at]
  promise: Promise = if is_steady { :steady } else { :after(expected_gap_end(starts)) }

  may_stand_for = job.due.first_where(at => last_use < at <= extra_at + job.interval / 10)
  if may_stand_for is some(at) and predicted == Forecast { ..job.expected(at, now), promise } {
    return
  }

  expect predicted == Forecast { ..job.expected(last_use, now), promise }
}

type Kept = Int where 6 <= it <= 40

test "one extra run doesn't change a steady client's period, or take it off its schedule" (
  kept: Kept,
  seed: u64,
) {
  var rng = random.new(seed)
  job = draw_job(edit rng, draw_start(edit rng), kept + 4)
  expect_steady(edit rng, [], job, kept, size: each(1, 2, 10, 100), overdue: 2)
}

test "a new schedule is learned in six runs, with or without an extra one" (kept: Kept, seed: u64) {
  var rng = random.new(seed)
  before = draw_job(edit rng, draw_start(edit rng), kept)
  ended = before.due[kept - 1]
  job = draw_job(edit rng, ended + 1h * (1 + rng.below(before.interval / 1h)), 10)
  earlier = calls(before.due.filter(at => at + 1h <= job.due[0]), 10)
  now = job.due[5] + job.interval / 2
  expect predict(earlier + calls(job.due[..6], 10), now) == job.expected(now, now)
  expect_steady(edit rng, earlier, job, kept: 6, size: each(1, 2, 10), overdue: 0)
}

test "a schedule that's some times faster or slower is learned in six runs, though each starts late" (
  kept: Kept,
  seed: u64,
) {
  var rng = random.new(seed)
  unit = 30m * (1 + rng.below(48))
  (was, interval) = each((unit * each(1..=12), unit), (unit, unit * each(2..=12)))
  before = regular(draw_start(edit rng), was, kept)
  due = regular(before[kept - 1] + was * (1 + rng.below(10)) / 10, interval, 7)

  delay = unit / each(1_000, 25)
  starts = (before + due[..6]).map(at => at + 1ms * rng.below(delay.ms()))
  predicted = predict(starts, due[5] + interval / 2)
  expect predicted?.missed_runs == 0

  // A run is on its schedule if it's within a tenth of the period.
  expect predicted?.next_at is some(next) and (next - due[6]).abs() <= interval / 10 + delay
}

test "a working day that becomes a schedule round the clock is learned, though each run starts late" (
  days: Days,
  seed: u64,
) {
  var rng = random.new(seed)
  before = working_days(days, draw_start(edit rng), 1h * rng.below(17), 1h)
  interval = each(6h, 8h, 12h)
  due = regular(before[before.size - 1] + 1h * (1 + rng.below(24)), interval, 7)
  starts = (before + due[..6]).map(at => at + 1ms * rng.below(5_000))
  next = predict(starts, due[5] + interval / 2)?.next_at
  expect next is some(at) and (at - due[6]).abs() <= 1m
}

test "a daily job that now runs every six hours is learned, though it starts seconds late" {
  starts = regular(on("2026-12-01"), day, 30) + regular(on("2026-12-31"), 6h, 6)
  uses = List.filled_by(starts.size, i => starts[i] + 1s * (i * 7 % 4))
  next = predict(uses, uses[35] + 1h)?.next_at else panic("there's a prediction")
  expect (next - (starts[35] + 6h)).abs() <= 10s
}

test "a new time is learned once five of the last six runs keep to it, and one run isn't enough" {
  before = regular(on("2026-01-01"), day * 7, 20)
  moved = regular(before[19] + day * 10, day * 7, 6)
  expect predict(before + moved[..1], moved[0] + 1h)?.next_at == before[19] + day * 14
  expect predict(before + moved[..5], moved[4] + 1h)?.next_at == moved[5]
}

test "a rerun that's still going is one run, until it has lasted over an hour" {
  (sundays, extra_at) = (regular(on("2026-10-18"), day * 7, 12), on("2027-01-05"))
  minutes = each(0, 2, 9, 60, 61)
  expect predict(sundays + regular(extra_at, 1m, minutes + 1), extra_at + 1m * minutes)?.next_at
    == if minutes <= 60 { on("2027-01-10") } else { extra_at + 62m }
}

test "a run that's a little early stands for the one that was due, and one that's earlier doesn't" {
  (early_by, next) = each((1s, "2027-01-12"), (2h, "2027-01-12"), (150m, "2027-01-11"))
  start = on("2027-01-11") - early_by
  uses = regular(on("2027-01-01"), day, 10) + regular(start, 1m, if early_by < 1h { 1 } else { 30 })
  expect predict(uses, on("2027-01-11"))
    == Forecast { period: :fixed(day), missed_runs: 0, next_at: on(next), promise: :steady }
}

test "a monthly job that takes a week of nights is monthly" {
  months = on_each("2026-10-01 11-01 12-01 2027-01-01")
  uses = months.last_items(each(2..=4)).flat_map(at => regular(at, day, 7))
  expect predict(uses, each(on("2027-01-08"), on("2027-01-20")))?.next_at == on("2027-02-01")
}

test "a monthly job on any date keeps to it, with a rerun on any of the last 30 days" {
  (date, days_ago) = (each(1..=28), each(1..=30))
  now = on("2027-01-06") + 270m
  due = List.filled_by(15, i => on("{2026 + i / 12}-{(i % 12 + 1).zero_pad(2)}-{date.zero_pad(2)}"))
  rerun = on("2027-01-06") - day * days_ago + 12h
  next = due.first_where(at => at > now) else panic("there's a next run")

  // A rerun that's this close may be taken for the next run.
  if next - rerun <= day * 3 { return }
  expect predict(calls(due.filter(at => at < now) + [rerun], 10), now)
    == Forecast { period: :months(1, date), missed_runs: 0, next_at: next, promise: :steady }
}

test "a daily job that starts up to ten minutes late stays within twenty after an extra run" (
  seed: u64,
) {
  var rng = random.new(seed)
  starts = List.filled_by(30, i => on("2026-01-01") + day * i + 1s * rng.below(600))
  extra_at = on("2026-01-25") + day * rng.below(6) + 3h + 1m * rng.below(18 * 60)
  predicted = predict(calls(starts + [extra_at], 10), on("2026-01-31") - 1h)
  next = predicted?.next_at else panic("there's a prediction")
  expect (next - on("2026-01-31")).abs() <= 20m
}

test "an extra use doesn't move a working day" {
  (opens, days) = (on("2026-01-05") + 7h, each(57..64))
  extra_at = opens + day * days - 1h * each(3..72) + 30m
  uses = working_days(days, opens, 8h, 1h) + [extra_at]
  predicted = predict(uses, opens + day * days - 2h)
  expect predicted?.period == :fixed(day) and predicted?.next_at == opens + day * days
}

test "a job on every second month's 2nd keeps its date, though 61 days also fit with an old run" {
  dates = "2028-01-18 2028-02-01 2028-02-02 2028-03-30 2028-04-02 2028-06-02 2028-08-02 2028-10-02 2028-12-02"
  expect next_date(dates) == "2029-02-02"
}
