// Works out a client's rhythm from its history, and predicts when it will next appear. This only
// informs the owner. No version is ever retired because of it.
part rhythm/gaps, rhythm/periods, rhythm/runs, rhythm/steady, rhythm/thresholds, rhythm/working_days

import time
import ./history { History, Span }

// How far apart a client's runs begin. In a month that's too short for `day`, it's the last day.
pub type Period = fixed(Duration) | months(count: Int, day: Int)

pub data Forecast {
  period: Period,
  missed_runs: Int,                  // since the last use
  next_at: Moment?,                  // none once the client has gone quiet
  longest_gap_ends: Moment? = none,  // none for a steady client, which keeps to its period
}

// Returns none if the service can't say.
pub fn Forecast.is_before(self, deadline: Moment) -> Bool? {
  if (try @next_at) >= deadline { return false }
  if @longest_gap_ends is some(end) and end >= deadline { none } else { true }
}

data Schedule {
  period: Period,
  interval: Duration,         // the usual time between runs, even if the period is in months
  anchor: Moment,             // when one of its runs began
  seen: Moment,               // Runs that were due by then are neither missed nor awaited.
  longest_gap_ends: Moment?,  // going by the runs that it was found in
}

// Returns none if the client has only been seen at one moment.
pub fn forecast(history: History, now: Moment) -> Forecast? {
  UsualRuns { runs, usual_pause, .. } = try current_runs(history.spans, now)
  fitted = steady_schedule(history.spans, usual_pause, now)
  var schedule = fitted else rough_schedule(history.spans, runs)
  if working_week(history.spans, now) is some(week) {
    schedule = week.schedule(schedule, is_fit: fitted is not none)
  }

  Schedule { period, interval, anchor, seen, longest_gap_ends } = schedule

  // A run isn't missed until it's late by a tenth of the interval.
  passed = period.runs_between(anchor, max(now - interval / 10, seen))
  missed_runs = passed - period.runs_between(anchor, seen)
  last_use = runs[runs.size - 1].last
  is_quiet = missed_runs >= missed_runs_when_quiet and now - last_use > report_delay
  next_at = max(period.run_after(anchor, passed + 1), now)
  Forecast {
    period,
    missed_runs,
    next_at: if is_quiet { none } else { next_at },
    longest_gap_ends: longest_gap_ends.map(end => max(end, latest_gap_end(history.spans))),
  }
}

// For a client that keeps to no schedule, the best guess is its usual interval from its latest run.
fn rough_schedule(spans: [Span], runs: [Span]) -> Schedule {
  (starts, latest) = (latest_starts(runs), runs[runs.size - 1])
  period = usual_period(starts)
  Schedule {
    period,
    interval: median_interval(starts),
    anchor: latest.first,
    seen: latest.last,
    longest_gap_ends: if period.is_kept_by(spans, runs) { none } else { end_of_longest_gap(runs) },
  }
}
