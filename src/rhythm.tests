// Tests of any forecast, and what the tests in rhythm/ share.
import json
import random
import ./times { on, on_each, regular }

const day = 24h

// The moment at which the tests with fixed dates ask.
const thursday = on("2027-01-07T09")

// A monthly job's runs, up to that day.
const the_5th = "2026-07-05 08-05 09-05 10-05 11-05 12-05 2027-01-05"

fn predict(uses: [Moment], now: Moment) -> Forecast? {
  var history = History.empty()
  for at in uses { history.add(at) }
  forecast(history, now)
}

fn draw_start(edit rng: random.Rng) -> Moment { on("2026-01-01") + 1h * rng.below(24 * 365) }

// Whether it's expected before the start of each of these days of 2027, as in "null true".
fn Forecast.answers(self, deadlines: Str) -> Text {
  deadlines.words().map(date => json.encode(@is_before(on("2027-{date}T00")))).join(" ")
}

// The gaps between the last six of these starts.
fn recent_gaps(starts: [Moment]) -> List<Duration> {
  recent = starts.last_items(6)
  List.filled_by(recent.size - 1, i => recent[i + 1] - recent[i])
}

// Rule 9's time, for one way of counting runs. It's worked out apart from the code that it checks.
fn expected_gap_end(starts: [Moment]) -> Moment {
  starts[starts.size - 1] + (recent_gaps(starts).max() else panic("there are two runs"))
}

// Takes the dates of runs at 02:00, and returns that of the next, as predicted an hour later.
fn next_date(dates: Str) -> Text {
  uses = on_each(dates)
  next = predict(uses, uses[uses.size - 1] + 1h)?.next_at else return "none"
  time.format(next).replace("T02:00:00Z", "").replace("T02:00:00.000Z", "")
}

test next_date {
  "2026-12-01"                                  => "none"
  "2026-12-01 2026-12-01"                       => "none"
  "2026-12-01 2026-12-08"                       => "2026-12-15"
  "2026-12-01 2026-12-02 2026-12-04 2026-12-05" => "2026-12-06"  // one day was skipped
  "2027-01-01 2027-02-01"                       => "2027-03-01"
  "2026-11-30 2026-12-31 2027-01-31"            => "2027-02-28"
  "2026-12-31 2027-01-31 2027-02-28"            => "2027-03-31"
  "2026-12-28 2027-01-28 2027-02-28"            => "2027-03-28"
  "2026-10-01 2026-11-01 2026-12-12 2027-01-01 2027-02-01" => "2027-03-01"  // one ran late
  "2027-01-01 2027-01-16 2027-02-01"            => "2027-02-16"             // twice a month
  "2026-04-15 2026-07-15 2026-10-15"            => "2027-01-15"
  "2025-02-01 2026-02-01 2027-02-01"            => "2028-02-01"
  "2026-12-07 2027-01-04 2027-02-01 2027-03-01" => "2027-03-29"  // every four weeks
}

type Seconds = Int where 1 <= it <= 2_000_000
type Count = Int where 2 <= it <= 300

test "a regular client is predicted exactly, in any order of reports" (
  seconds: Seconds,
  count: Count,
  seed: u64,
) {
  (first, interval) = (on("2000-01-01"), 1s * seconds)
  var uses = regular(first, interval, count), rng = random.new(seed)
  rng.shuffle(edit uses)
  next_at = first + interval * count
  promise: Promise = if count < 6 { :after(next_at) } else { :steady }
  expect predict(uses, next_at - interval)
    == Forecast { period: :fixed(interval), missed_runs: 0, next_at, promise }
}

test "a daily job that starts up to ten minutes late is predicted to within twenty" (seed: u64) {
  var rng = random.new(seed)
  uses = List.filled_by(100, i => on("2026-01-01") + day * i + 1s * rng.below(600))
  next = predict(uses, uses[99])?.next_at else panic("there's a prediction")
  expect (next - (on("2026-01-01") + day * 100)).abs() <= 20m
}

test "a late run is due now, a missed one is counted, and after three nothing is predicted" {
  uses = regular(on("2027-01-01"), day, 5)
  (late_by, missed_runs, next_at): (Duration, Int, Moment?) = each(
    (1h, 0, some(on("2027-01-06") + 1h)),
    (3h, 1, some(on("2027-01-07"))),
    (day + 3h, 2, some(on("2027-01-08"))),
    (day * 2 + 3h, 3, none),
  )
  expect predict(uses, on("2027-01-06") + late_by)
    == Forecast { period: :fixed(day), missed_runs, next_at, promise: :after(on("2027-01-06")) }
}

test "a busy client isn't taken to be quiet between its gateway's reports" {
  uses = regular(on("2027-01-01"), 1s, 100)
  expect predict(uses, uses[99] + 10m)?.next_at == uses[99] + 10m
}

test "whatever the history, a prediction is after the last use and not in the past" (
  offsets: List<u32>,
  clock: u32,
) {
  unit = each(1us, 1s)
  (uses, now) =
    (offsets.map(n => Moment.epoch() + unit * Int(n)), Moment.epoch() + unit * Int(clock))
  predicted = predict(uses, now)
  expect (predicted is none) == (Set.of(offsets).size < 2)
  if predicted is some(found) {
    expect found.missed_runs >= 0
    if found.next_at is some(next) { expect next >= now and uses.all(at => at < next) }
  }
}
