// Works out a client's rhythm from its history, and predicts when it will next appear. This only
// informs the owner. No version is ever retired because of it.
//
// A forecast looks at the uses in two ways, and neither decides anything:
// - `find_schedule` goes by the silences between them (schedules.stet).
// - `working_week` goes by their hours of the day (working_days.stet).
//
// Each decision is then made once, from those two:
// - `choose_schedule` gives the period and the next run (below).
// - `is_steady` says whether that run can be promised as it is (steady.stet).
// - If not, `longest_gap_end` says how late the client may come (gaps.stet).
part rhythm/gaps, rhythm/periods, rhythm/runs, rhythm/schedules, rhythm/steady
part rhythm/thresholds, rhythm/working_days

import time
import ./history { History, Span }

// How far apart a client's runs begin. In a month that's too short for `day`, it's the last day.
pub type Period = fixed(Duration) | months(count: Int, day: Int)

// A steady client is promised for its next run. Any other is promised only after its longest gap.
pub type Promise = steady | after(gap_end: Moment)

pub data Forecast {
  period: Period,
  missed_runs: Int,  // since the last use
  next_at: Moment?,  // none once the client has gone quiet
  promise: Promise,
}

// Returns none if the service can't say.
pub fn Forecast.is_before(self, deadline: Moment) -> Bool? {
  if (try @next_at) >= deadline { return false }
  if @promise is :after(gap_end) and gap_end >= deadline { none } else { true }
}

// Returns none if the client has only been seen at one moment.
pub fn forecast(history: History, now: Moment) -> Forecast? {
  spans = history.spans
  found = try find_schedule(spans, now)

  // A job that runs every day keeps to a few hours too. So if the client has a real schedule, only
  // a day off makes that a working week.
  week = working_week(spans, now, needs_day_off: found.is_fit or found.is_kept)

  schedule = choose_schedule(found, week)
  (missed_runs, due) = schedule.missed_and_due(now)
  last_use = spans[spans.size - 1].last
  is_quiet = missed_runs >= missed_runs_when_quiet and now - last_use > report_delay
  Forecast {
    period: schedule.period,
    missed_runs,
    next_at: if is_quiet { none } else { max(due, now) },
    promise: if is_steady(found, week) {
      :steady
    } else {
      :after(longest_gap_end(spans, found, week))
    },
  }
}

// A client that has a working week is daily, and any other has the schedule that was found.
fn choose_schedule(found: Finding, week: WorkingWeek?) -> Schedule {
  Schedule { period, .. } = found.schedule
  latest_day = week?.latest_day else return found.schedule

  // A fit that's daily too says more than the week does, since it looks past an extra run. But
  // varying hours can fit an odd period by chance, and so can the calls within a day.
  is_daily_fit = found.is_fit and (period.is_about(24h) or period.is_about(12h))
  if period is :fixed(interval) and (is_daily_fit or is_steady(found, week)) {
    // Late starts mustn't put its period just over 12 hours from a day.
    return Schedule { ..found.schedule, period: :fixed(min(max(interval, 12h), 36h)) }
  }

  Schedule { period: :fixed(24h), interval: 24h, anchor: latest_day.first, seen: latest_day.last }
}

data Schedule {
  period: Period,
  interval: Duration,  // the usual time between runs, even if the period is in months
  anchor: Moment,      // when one of its runs began
  seen: Moment,        // Runs that were due by then are neither missed nor awaited.
}

// Returns how many runs have been missed, and when the one after them is due. A run isn't missed
// until it's late by a tenth of the interval.
fn Schedule.missed_and_due(self, now: Moment) -> (Int, Moment) {
  passed = @period.runs_between(@anchor, max(now - @interval / 10, @seen))
  (passed - @period.runs_between(@anchor, @seen), @period.run_after(@anchor, passed + 1))
}
