// Finds the usual period between runs, and counts by it.
part of rhythm

fn usual_period(starts: [Moment]) -> Period {
  calendar_period(starts) else :fixed(median_interval(starts))
}

// Of two in the middle, this takes the shorter, since the longer may hide a missed run.
fn median_interval(starts: [Moment]) -> Duration {
  intervals = List.filled_by(starts.size - 1, i => starts[i + 1] - starts[i]).sorted()
  intervals[(intervals.size - 1) / 2]
}

// Months differ in length, so a fixed interval would be days off for a job that runs on a date.
// This finds one if most of the runs, including the latest, are on the same day of their months.
fn calendar_period(starts: [Moment]) -> Period? {
  interval = median_interval(starts)
  if interval < shortest_month { return none }

  dates = starts.map(start => time.date(start))
  latest = dates[dates.size - 1]

  // A run on a short month's last day may stand for a later day.
  fitting = dates.map(date => date.day).filter(day => latest.with_day(day) == latest)
  day = try fitting.max_by(day => dates.count(date => date.with_day(day) == date))
  on_day = dates.filter(date => date.with_day(day) == date)
  if on_day.size * 2 <= dates.size { return none }

  steps = List.filled_by(on_day.size - 1, i => months_between(on_day[i], on_day[i + 1])).sorted()
  count = steps[(steps.size - 1) / 2]

  // A client that comes more often also falls on the same date now and then.
  if count == 0 or interval < shortest_month * count { return none }
  :months(count, day)
}

fn months_between(from: time.Date, to: time.Date) -> Int {
  from.year_month().months_until(to.year_month())
}

// Returns when the nth run after the one at `anchor` should begin.
fn Period.run_after(self, anchor: Moment, n: Int) -> Moment {
  match self {
    :fixed(interval) => anchor + interval * n
    :months(count, day) => {
      month = time.date(anchor).plus_months(count * n) else panic("the clock is near the year 9999")
      month.with_day(day).at(time.time_of_day(anchor))
    }
  }
}

// Returns how many runs should have begun after the one at `anchor`, up to and including `end`.
fn Period.runs_between(self, anchor: Moment, end: Moment) -> Int {
  match self {
    :fixed(interval) => (end - anchor) / interval
    :months(count, _) => {
      n = months_between(time.date(anchor), time.date(end)) / count
      if @run_after(anchor, n) > end { n - 1 } else { n }
    }
  }
}

// How far from its time a scheduled run may begin.
fn Period.tolerance(self) -> Duration {
  match self {
    :fixed(interval) => interval / 10
    :months(count, _) => shortest_month * count / 10
  }
}

fn Period.is_about(self, usual: Duration) -> Bool {
  self is :fixed(interval) and (interval - usual).abs() <= usual / 24
}
