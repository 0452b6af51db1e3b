import random
import /src/times { on, on_each, regular }

// Returns a use at each step of every working day, for this many days from a Monday.
fn working_days(
  days: Int,
  opens: Moment,
  length: Duration,
  step: Duration,
  days_a_week: Int = 5,
) -> List<Moment> {
  List
    .filled_by(days, n => n)
    .filter(n => n % 7 < days_a_week)
    .flat_map(n => regular(opens + day * n, step, length / step + 1))
}

type Days = Int where 10 <= it <= 400
type HoursOpen = Int where 0 <= it <= 16

test "a client that's used every working day is daily, however long its history" (
  days: Days,
  hours: HoursOpen,
  seed: u64,
) {
  var rng = random.new(seed)
  opens = on("2026-01-05") + 1h * rng.below(24)

  // It may be used just at opening and closing, as long as its night is clearly the longer silence.
  pauses = [20m, 1h, 2h, 4h, 6h, 8h, 1h * max(hours, 1)]
  step = each(pauses.filter(pause => pause + 2h <= day - pause * (1h * hours / pause)))

  // It's asked about at any time of the last day, and has been used up to then.
  now = opens + day * days + 1m * rng.below(24 * 60)
  uses = working_days(days + 1, opens, 1h * hours, step, days_a_week: each(4..=6))
    .filter(at => at <= now)

  // It's expected each day, Saturdays and Sundays too.
  later = regular(opens, day, days + 2).filter(at => at > uses[uses.size - 1])
  missed_runs = later.count(at => at + day / 10 <= now)
  next_at = if missed_runs < 3 { max(later[missed_runs], now) } else { none }
  worked = regular(opens, day, days + 1).last_items(14).filter(at => uses.has(at)).last_items(6)

  // After one day off and then six of over 13 hours, nothing shows yet that it rests every week.
  is_steady = step * (1h * hours / step) > 13h and worked == regular(opens + day * 7, day, 6)
  promise: Promise = if is_steady { :steady } else { :after(expected_gap_end(worked)) }
  expect predict(uses, now) == Forecast { period: :fixed(day), missed_runs, next_at, promise }
}

test "a client is daily even if people use it at odd times, and take a holiday each month" (
  days: Days,
  seed: u64,
) {
  var rng = random.new(seed)
  (opens, holiday) = (on("2026-01-05") + 7h, rng.below(30))
  uses = working_days(days, opens, 1h * rng.below(11), 1h)
    .filter(at => (at - opens) / day % 30 != holiday)
    .map(at => at + 1m * rng.below(60))
  period = predict(uses, uses[uses.size - 1] + 1h * rng.below(16))?.period
  expect period is some(:fixed(interval)) and (interval - day).abs() <= 1h
}

test "a long, busy working day is daily, though the history keeps only its latest nights" {
  (opens, days) = (on("2026-01-05") + 4h, each(280..287))
  uses = working_days(days, opens, each(16h, 17h), 5m)
  expect predict(uses, uses[uses.size - 1] + 2h)?.period == :fixed(day)
}

test "an office that works from Monday to Thursday is daily" {
  opens = on("2026-11-09") + 7h
  uses = working_days(59, opens, 8h, 1h, days_a_week: 4)
  expect predict(uses, on("2027-01-07")) == Forecast {
    period: :fixed(day),
    missed_runs: 0,
    next_at: on("2027-01-07") + 7h,
    promise: :after(on("2027-01-10") + 7h),
  }
}

test "a client that's used at 08:00 and 18:00 on working days is daily" {
  uses = working_days(58, on("2026-11-09") + 6h, 10h, 10h)
  expect predict(uses, on("2027-01-06")) == Forecast {
    period: :fixed(day),
    missed_runs: 0,
    next_at: on("2027-01-06") + 6h,
    promise: :after(on("2027-01-08") + 6h),
  }
}

test "an extra use doesn't move a working day" {
  (opens, days) = (on("2026-01-05") + 7h, each(57..64))
  extra_at = opens + day * days - 1h * each(3..72) + 30m
  uses = working_days(days, opens, 8h, 1h) + [extra_at]
  predicted = predict(uses, opens + day * days - 2h)
  expect predicted?.period == :fixed(day) and predicted?.next_at == opens + day * days
}

test "a working day that becomes a schedule round the clock is learned, though each run starts late" (
  days: Days,
  seed: u64,
) {
  var rng = random.new(seed)
  before = working_days(days, draw_start(edit rng), 1h * rng.below(17), 1h)
  interval = each(6h, 8h, 12h)
  due = regular(before[before.size - 1] + 1h * (1 + rng.below(24)), interval, 7)
  starts = (before + due[..6]).map(at => at + 1ms * rng.below(5_000))
  next = predict(starts, due[5] + interval / 2)?.next_at
  expect next is some(at) and (at - due[6]).abs() <= 1m
}

// ## At varying hours

test "a client that's used once a day from Monday to Thursday, at varying hours, is daily" {
  dates = each("", "2026-12-21T13 12-22T16 ")
    + "2026-12-23T11 12-24T10 12-28T17 12-29T17 12-30T14 12-31T11 2027-01-04T14 01-05T17 01-06T17"
  uses = on_each(dates)
  predicted = predict(uses, thursday)
  expect predicted?.period == :fixed(day) and predicted?.missed_runs == 0
  expect predicted?.next_at == on("2027-01-07T17")
  expect predicted?.answers("01-09 01-13") == "null true"
  expect predicted?.is_before(on("2027-01-10T20")) == none
  expect predicted?.is_before(on("2027-01-10T20") + 1s) == true
}

// How a client is used on one working day.
type Habit = once | a_few_times | at_either_end | at_both_ends | hourly | in_flurries

// Returns how long after opening each use comes.
fn Habit.draw_day(self, edit rng: random.Rng, open_for: Duration) -> List<Duration> {
  times = List.filled_by(1 + rng.below(5), _ => open_for * rng.below(781) / 780)
  match self {
    :once => [times[0]]
    :a_few_times => times
    :at_either_end => [open_for * rng.below(2)]
    :at_both_ends => [0s, max(open_for - 1s * rng.below(120), 0s)]
    :hourly => List.filled_by(open_for / 1h + 1, n => 1h * n).filter(time => time >= times[0] - 1h)
    :in_flurries =>
      times.flat_map(time => List.filled_by(8, n => min(time + 1s * (1 << n), open_for)))
  }
}

type Weeks = Int where 0 <= it <= 26

test "a client that's been used on each working day for 14 days, within 13 hours, is daily" (
  habit: Habit,
  weeks_before: Weeks,
  seed: u64,
) {
  var rng = random.new(seed), week = List.filled_by(7, n => n)
  if rng.below(4) == 0 { rng.shuffle(edit week) }
  working = week[..each(4..=6)]
  (opens, open_for) =
    (on("2026-01-05") + 30m * rng.below(48), 1h * [13, 13, 12, 8, rng.below(14)][rng.below(5)])
  now = opens + day * 7 * (weeks_before + 2) + 1m * rng.below(7 * 24 * 60)

  // Before those 14 days, it may have done the same or anything else.
  (since, is_changed) = (now - day * 14, rng.below(3) == 0)
  var uses = List<Moment>()
  for n in 0..=(now - opens) / day {
    if not working.has(n % 7) or (is_changed and opens + day * n + open_for < since) { continue }
    uses.extend(habit.draw_day(edit rng, open_for).map(time => opens + day * n + time))
  }

  if is_changed {
    step = 1m * (1 + rng.below([60, 1_440, 50_000][rng.below(3)]))
    uses.extend(List.filled_by(rng.below(100), n => since - 1s - step * n))
  }

  uses.retain(at => at <= now)
  if rng.below(2) == 0 { uses.sort() } else { rng.shuffle(edit uses) }
  period = predict(uses, now)?.period
  expect period is some(:fixed(interval)) and 12h <= interval <= 36h

  // Rule 9 holds too, with each day as a run, unless six happen to be evenly a day and a half
  // apart.
  days = uses.filter(at => at >= since - day).sorted().chunks_by(at => (at - opens) / day)
  too_soon = expected_gap_end(days.map(of_day => of_day[0]))
  is_steady = period is some(:fixed(interval)) and interval >= 34h + 30m
  expect is_steady or now >= too_soon or predict(uses, now)?.is_before(too_soon) != true
}
