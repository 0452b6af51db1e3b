// Works out a client's rhythm from its history, and predicts when it will next appear. This only
// informs the owner. No version is ever retired because of it.
part gaps, steady, working_week

import time
import ./history { History, Span }

// A silence that's this many times shorter than the usual one is only a pause within a run.
const pause_ratio = 4

// Only the latest runs set the period, so that a new schedule is soon learned.
const runs_considered = 12

// Gateways report in batches, so a silence this short says nothing.
const report_delay = 15m

const missed_runs_when_quiet = 3

// This allows for a February whose run began late.
const shortest_month = 24h * 27

// A run that's longer than this was more likely a stretch of regular use, which an outage ended.
const longest_usual_run = 48h

// The silences of a client that's used on working days. One that's longer than a night is time off,
// such as a Sunday between two long days.
const shortest_night = 6h
const longest_night = 30h
const longest_weekend = 24h * 4

// A working day's uses are all within this many hours of the day.
const longest_day = 13h

// How far apart a client's runs begin. In a month that's too short for `day`, it's the last day.
pub type Period = fixed(Duration) | months(count: Int, day: Int)

pub data Forecast {
  period: Period,
  missed_runs: Int,                  // since the last use
  next_at: Moment?,                  // none once the client has gone quiet
  longest_gap_ends: Moment? = none,  // none for a steady client, which keeps to its period
}

// Returns none if the service can't say.
pub fn Forecast.is_before(self, deadline: Moment) -> Bool? {
  if (try @next_at) >= deadline { return false }
  if @longest_gap_ends is some(end) and end >= deadline { none } else { true }
}

data Schedule {
  period: Period,
  interval: Duration,         // the usual time between runs, even if the period is in months
  anchor: Moment,             // when one of its runs began
  seen: Moment,               // Runs that were due by then are neither missed nor awaited.
  longest_gap_ends: Moment?,  // going by the runs that it was found in
}

// Returns none if the client has only been seen at one moment.
pub fn forecast(history: History, now: Moment) -> Forecast? {
  Grouping { runs, usual_pause, .. } = try current_runs(history.spans, now)
  fitted = steady_schedule(history.spans, usual_pause, now)
  var schedule = fitted else rough_schedule(history.spans, runs)
  if working_week(history.spans, now) is some(week) {
    schedule = week.schedule(schedule, is_fit: fitted is not none)
  }

  Schedule { period, interval, anchor, seen, longest_gap_ends } = schedule

  // A run isn't missed until it's late by a tenth of the interval.
  passed = period.runs_between(anchor, max(now - interval / 10, seen))
  missed_runs = passed - period.runs_between(anchor, seen)
  last_use = runs[runs.size - 1].last
  is_quiet = missed_runs >= missed_runs_when_quiet and now - last_use > report_delay
  next_at = max(period.run_after(anchor, passed + 1), now)
  Forecast {
    period,
    missed_runs,
    next_at: if is_quiet { none } else { next_at },
    longest_gap_ends: longest_gap_ends.map(end => max(end, latest_gap_end(history.spans))),
  }
}

// For a client that keeps to no schedule, the best guess is its usual interval from its latest run.
fn rough_schedule(spans: [Span], runs: [Span]) -> Schedule {
  (starts, latest) = (latest_starts(runs), runs[runs.size - 1])
  period = usual_period(starts)
  Schedule {
    period,
    interval: median_interval(starts),
    anchor: latest.first,
    seen: latest.last,
    longest_gap_ends: if period.is_kept_by(spans, runs) { none } else { end_of_longest_gap(runs) },
  }
}

// ## Finding the runs

// Two or more runs, and how long one can be. An interval of up to `usual_pause` is only that of the
// calls within a run.
data Grouping { runs: List<Span>, usual_pause: Duration, longest_run: Duration }

// Groups uses into runs, such as all the calls that a job makes in one night.
fn current_runs(all: [Span], now: Moment) -> Grouping? {
  var spans = all
  loop {
    grouping = try group_into_runs(spans)
    Grouping { runs, longest_run, .. } = grouping
    latest = runs[runs.size - 1]
    inside = spans_from(spans, latest.first)
    if inside.size < 3 { return grouping }

    // What looks like one long run may be a new, faster rhythm, as when a client that was tried out
    // last week has now gone live. Then only the uses inside it matter.
    is_unusual = runs[..runs.size - 1].last_items(runs_considered)
      .all(run => run.length() * 2 < latest.length() or run.length() > longest_usual_run)
    if latest.length() <= longest_run and not (is_unusual and is_going_on(inside, now)) {
      return grouping
    }

    spans = inside
  }
}

fn spans_from(spans: [Span], start: Moment) -> [Span] {
  spans[spans.partition_point(span => span.first < start)..]
}

// Whether the silence since these uses may be just another of their pauses.
fn is_going_on(spans: [Span], now: Moment) -> Bool {
  usual_silence(silences_between(spans)) is some(pause)
    and now - spans[spans.size - 1].last <= pause * pause_ratio + report_delay
}

fn group_into_runs(spans: [Span]) -> Grouping? {
  silences = silences_between(spans)
  usual = try usual_silence(silences)

  // A weekend may be as long as a week's nights together, and the history remembers it for longer.
  // But if the nights divide the uses into days, then those are the runs, and not the weeks.
  has_days_off = usual <= longest_weekend and silences.any(silence => silence > longest_night)
  nights = silences.filter(silence => shortest_night <= silence <= longest_night)
  if has_days_off and usual_silence(nights) is some(night) {
    // This is over half, since a new schedule may be just half, and its delays would split it at
    // random.
    if group_into_days(spans, night * 7 / 12) is some(days) { return days }

    // A day's own pause may be nearly as long as its night, and then half of these aren't nights.
    long_night = nights[nights.size * 3 / 4]
    if group_into_days(spans, long_night * 7 / 8) is some(days) { return days }
  }

  // An interval that's close to the longest pause may be a new schedule, whose delays put some of
  // its silences on each side.
  longest_pause = usual / pause_ratio
  Grouping {
    runs: join_pauses(spans, longest_pause),
    usual_pause: longest_pause * 3 / 4,
    longest_run: usual,
  }
}

fn group_into_days(spans: [Span], longest_pause: Duration) -> Grouping? {
  var days = join_pauses(spans, longest_pause)

  // Further back, the nights have been forgotten.
  if days[..days.size - 1].find_last_where(day => day.length() > 24h) is some(forgotten) {
    days.remove_range(0, forgotten + 1)
  }

  if days.size < 3 or (median_interval(latest_starts(days)) - 24h).abs() > shortest_night {
    return none
  }

  Grouping { runs: days, usual_pause: longest_pause, longest_run: 24h }
}

// Shortest first.
fn silences_between(spans: [Span]) -> List<Duration> {
  if spans.is_empty() { return [] }
  List.filled_by(spans.size - 1, i => spans[i + 1].first - spans[i].last).sorted()
}

// The client spends half of its quiet time in silences at least this long. A plain median would
// take a monthly job that makes many calls for a client that calls every second.
fn usual_silence(silences: [Duration]) -> Duration? {
  if silences.is_empty() { return none }
  var total = 0s, so_far = 0s
  for silence in silences { total += silence }

  for silence in silences {
    so_far += silence
    if so_far * 2 >= total { return silence }
  }

  panic("the silences add up to their total")
}

fn join_pauses(spans: [Span], longest_pause: Duration) -> List<Span> {
  var runs = List<Span>()
  for span in spans {
    if runs.last() is some(run) and span.first - run.last <= longest_pause {
      runs[runs.size - 1].last = span.last
    } else {
      runs.push(span)
    }
  }

  runs
}

fn latest_starts(runs: [Span]) -> List<Moment> {
  runs.last_items(runs_considered).map(run => run.first)
}

// ## Finding the period

fn usual_period(starts: [Moment]) -> Period {
  calendar_period(starts) else :fixed(median_interval(starts))
}

// Of two in the middle, this takes the shorter, since the longer may hide a missed run.
fn median_interval(starts: [Moment]) -> Duration {
  intervals = List.filled_by(starts.size - 1, i => starts[i + 1] - starts[i]).sorted()
  intervals[(intervals.size - 1) / 2]
}

// Months differ in length, so a fixed interval would be days off for a job that runs on a date.
// This finds one if most of the runs, including the latest, are on the same day of their months.
fn calendar_period(starts: [Moment]) -> Period? {
  interval = median_interval(starts)
  if interval < shortest_month { return none }

  dates = starts.map(start => time.date(start))
  latest = dates[dates.size - 1]

  // A run on a short month's last day may stand for a later day.
  fitting = dates.map(date => date.day).filter(day => latest.with_day(day) == latest)
  day = try fitting.max_by(day => dates.count(date => date.with_day(day) == date))
  on_day = dates.filter(date => date.with_day(day) == date)
  if on_day.size * 2 <= dates.size { return none }

  steps = List.filled_by(on_day.size - 1, i => months_between(on_day[i], on_day[i + 1])).sorted()
  count = steps[(steps.size - 1) / 2]

  // A client that comes more often also falls on the same date now and then.
  if count == 0 or interval < shortest_month * count { return none }
  :months(count, day)
}

fn months_between(from: time.Date, to: time.Date) -> Int {
  from.year_month().months_until(to.year_month())
}

// Returns when the nth run after the one at `anchor` should begin.
fn Period.run_after(self, anchor: Moment, n: Int) -> Moment {
  match self {
    :fixed(interval) => anchor + interval * n
    :months(count, day) => {
      month = time.date(anchor).plus_months(count * n) else panic("the clock is near the year 9999")
      month.with_day(day).at(time.time_of_day(anchor))
    }
  }
}

// Returns how many runs should have begun after the one at `anchor`, up to and including `end`.
fn Period.runs_between(self, anchor: Moment, end: Moment) -> Int {
  match self {
    :fixed(interval) => (end - anchor) / interval
    :months(count, _) => {
      n = months_between(time.date(anchor), time.date(end)) / count
      if @run_after(anchor, n) > end { n - 1 } else { n }
    }
  }
}
