import random

const day = 24h

fn on(date: Str) -> Moment { time.parse("{date}T02:00:00Z") else panic("a bad date") }

fn regular(first: Moment, interval: Duration, count: Int) -> List<Moment> {
  List.filled_by(count, i => first + interval * i)
}

fn predict(uses: [Moment], now: Moment) -> Forecast? {
  var history = History.empty()
  for at in uses { history.add(at) }
  forecast(history, now)
}

// Takes the dates of runs at 02:00, and returns that of the next, as predicted an hour later.
fn next_date(dates: Str) -> Text {
  uses = dates.words().map(date => on(date))
  next = predict(uses, uses[uses.size - 1] + 1h)?.next_at else return "none"
  time.format(next).replace("T02:00:00Z", "").replace("T02:00:00.000Z", "")
}

test next_date {
  "2026-12-01"                                  => "none"
  "2026-12-01 2026-12-01"                       => "none"
  "2026-12-01 2026-12-08"                       => "2026-12-15"
  "2026-12-01 2026-12-02 2026-12-04 2026-12-05" => "2026-12-06"  // one day was skipped
  "2027-01-01 2027-02-01"                       => "2027-03-01"
  "2026-11-30 2026-12-31 2027-01-31"            => "2027-02-28"
  "2026-12-31 2027-01-31 2027-02-28"            => "2027-03-31"
  "2026-12-28 2027-01-28 2027-02-28"            => "2027-03-28"
  "2026-10-01 2026-11-01 2026-12-12 2027-01-01 2027-02-01" => "2027-03-01"  // one ran late
  "2027-01-01 2027-01-16 2027-02-01"            => "2027-02-16"             // twice a month
  "2026-04-15 2026-07-15 2026-10-15"            => "2027-01-15"
  "2025-02-01 2026-02-01 2027-02-01"            => "2028-02-01"
  "2026-12-07 2027-01-04 2027-02-01 2027-03-01" => "2027-03-29"  // every four weeks
}

type Seconds = Int where 1 <= it <= 2_000_000
type Count = Int where 2 <= it <= 300

test "a regular client is predicted exactly, in any order of reports" (
  seconds: Seconds,
  count: Count,
  seed: u64,
) {
  (first, interval) = (on("2000-01-01"), 1s * seconds)
  var uses = regular(first, interval, count), rng = random.new(seed)
  rng.shuffle(edit uses)
  expect predict(uses, first + interval * (count - 1))
    == Forecast { period: :fixed(interval), missed_runs: 0, next_at: first + interval * count }
}

test "a monthly job is monthly, however many calls each run makes" {
  (calls, pause) = each((3, 1h), (500, 1s), (100, 20m))
  uses = ["2026-11-01", "2026-12-01", "2027-01-01", "2027-02-01"].flat_map(
    date => regular(on(date), pause, calls)
  )
  expect predict(uses, uses[uses.size - 1] + each(0s, day * 10))
    == Forecast { period: :months(1, 1), missed_runs: 0, next_at: on("2027-03-01") }
}

test "a daily job that starts up to ten minutes late is predicted to within twenty" (seed: u64) {
  var rng = random.new(seed)
  uses = List.filled_by(100, i => on("2026-01-01") + day * i + 1s * rng.below(600))
  next = predict(uses, uses[99])?.next_at else panic("there's a prediction")
  expect (next - (on("2026-01-01") + day * 100)).abs() <= 20m
}

// Returns a use at each step of every working day, for this many days from a Monday.
fn working_days(days: Int, opens: Moment, length: Duration, step: Duration) -> List<Moment> {
  List
    .filled_by(days, n => n)
    .filter(n => n % 7 < 5)
    .flat_map(n => regular(opens + day * n, step, length / step + 1))
}

type Days = Int where 10 <= it <= 400
type HoursOpen = Int where 0 <= it <= 16

test "a client that's used every working day is daily, however long its history" (
  days: Days,
  hours: HoursOpen,
  seed: u64,
) {
  var rng = random.new(seed)
  opens = on("2026-01-05") + 1h * rng.below(24)
  step = [20m, 1h, 2h, 4h, 8h][rng.below(if hours <= 8 { 5 } else { 4 })]

  // It's asked about at any time of the last day, and has been used up to then.
  now = opens + day * days + 1m * rng.below(24 * 60)
  uses = working_days(days + 1, opens, 1h * hours, step).filter(at => at <= now)

  // It's expected each day, Saturdays and Sundays too.
  later = regular(opens, day, days + 2).filter(at => at > uses[uses.size - 1])
  missed_runs = later.count(at => at + day / 10 <= now)
  expect predict(uses, now)
    == Forecast { period: :fixed(day), missed_runs, next_at: max(later[missed_runs], now) }
}

test "a client is daily even if people use it at odd times, and take a holiday each month" (
  days: Days,
  seed: u64,
) {
  var rng = random.new(seed)
  (opens, holiday) = (on("2026-01-05") + 7h, rng.below(30))
  uses = working_days(days, opens, 1h * rng.below(11), 1h)
    .filter(at => (at - opens) / day % 30 != holiday)
    .map(at => at + 1m * rng.below(60))
  period = predict(uses, uses[uses.size - 1] + 1h * rng.below(16))?.period
  expect period is some(:fixed(interval)) and (interval - day).abs() <= 1h
}

test "a client that was tried out once, and has now gone live, has its new rhythm" {
  live = regular(on("2027-01-08"), 1m, each(5, 1_000))
  last = live[live.size - 1]
  expect predict([on("2027-01-01")] + live, last)?.next_at == last + 1m
}

test "a long outage is outgrown" {
  uses = regular(on("2026-01-01"), day, 10) + regular(on("2026-03-01"), day, 100)
  expect predict(uses, uses[109] + day * 30)?.period == :fixed(day)
}

test "a late run is due now, a missed one is counted, and after three nothing is predicted" {
  uses = regular(on("2027-01-01"), day, 5)
  (late_by, missed_runs, next_at): (Duration, Int, Moment?) = each(
    (1h, 0, some(on("2027-01-06") + 1h)),
    (3h, 1, some(on("2027-01-07"))),
    (day + 3h, 2, some(on("2027-01-08"))),
    (day * 2 + 3h, 3, none),
  )
  expect predict(uses, on("2027-01-06") + late_by)
    == Forecast { period: :fixed(day), missed_runs, next_at }
}

test "a busy client isn't taken to be quiet between its gateway's reports" {
  uses = regular(on("2027-01-01"), 1s, 100)
  expect predict(uses, uses[99] + 10m)?.next_at == uses[99] + 10m
}

test "whatever the history, a prediction is after the last use and not in the past" (
  offsets: List<u32>,
  clock: u32,
) {
  unit = each(1us, 1s)
  (uses, now) =
    (offsets.map(n => Moment.epoch() + unit * Int(n)), Moment.epoch() + unit * Int(clock))
  predicted = predict(uses, now)
  expect (predicted is none) == (Set.of(offsets).size < 2)
  if predicted is some(found) {
    expect found.missed_runs >= 0
    if found.next_at is some(next) { expect next >= now and uses.all(at => at < next) }
  }
}
