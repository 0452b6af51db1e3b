// Finds the schedule that a client has kept to, if there is one, so that a run that's off it can't
// move the prediction.
part of rhythm

// A schedule that the latest runs keep to, and the most that one of them is off.
data Fit { period: Period, interval: Duration, anchor: Moment, error: Duration }

// An extra run changes the silences, so the usual one can't say which uses make a run. Instead this
// tries each way to group them, from the coarsest down, and takes the slowest schedule that fits.
// An interval that's within `usual_pause` is only that of the calls within a run.
fn steady_schedule(spans: [Span], usual_pause: Duration, now: Moment) -> Schedule? {
  var fits = List<Fit>(), latest = spans[spans.size - 1], too_fast = min(usual_pause, nearly_a_day)
  var kept = List<Fit>(), gap_ends = latest.first
  for grouping in groupings(spans) {
    runs = grouping.runs
    interval = median_interval(latest_starts(runs.last_items(recent_runs)))
    if interval <= too_fast { break }
    if not grouping.has_distinct_runs(spans, interval, now) { continue }

    found = find_fits(latest_starts(runs))
    if found.is_empty() { continue }
    fits.append(found)
    latest = runs[runs.size - 1]
    kept.append(found.filter(fit => fit.period.is_kept_by(spans, runs)))

    // If several groupings fit, the most cautious counts. A pause between calls isn't a gap,
    // though.
    gap_ends = max(gap_ends, end_of_longest_gap(join_pauses(runs, interval / 10)))

    // A finer grouping may have the same period, and part an extra run from its neighbor.
    too_fast = interval * 2 / 3
  }

  // No job is exactly on time, so a later fit that's only a little better is chance. Of those that
  // are as good, one that makes the client steady comes first.
  least = try fits.map(fit => fit.error).min()
  candidates = kept + fits
  Fit { period, interval, anchor, .. } = try candidates.first_where(fit => fit.error <= least * 3)

  // A run that's a little early stands for the one that was due.
  seen = max(latest.last, latest.first + period.tolerance())
  Schedule {
    period,
    interval,
    anchor,
    seen,
    longest_gap_ends: if kept.is_empty() { gap_ends } else { none },
  }
}

// Whether these look like a job's runs: they have far more silence between them than within them,
// and the latest isn't a new, faster rhythm.
fn Grouping.has_distinct_runs(self, spans: [Span], interval: Duration, now: Moment) -> Bool {
  Grouping { runs, longest_pause: pause, .. } = self
  latest = runs[runs.size - 1]
  lengths = runs[..runs.size - 1].last_items(recent_runs - 1).map(run => run.length()).sorted()

  // The longest may have an extra run in it.
  length = lengths[lengths.size * 3 / 4]
  if length * 2 > interval or pause * pause_ratio > interval - length { return false }
  if is_week_of_days(length, pause, silence: interval - length) { return false }

  // Two long ones are as likely to be regular use with a break in it.
  if runs.size == 2 and length * 4 > interval { return false }

  // An extra run would make the latest about twice as long.
  if latest.length() <= length * 3 { return true }
  latest.length() * 2 <= interval
    and (latest.length() <= rerun_grace or not is_going_on(spans_from(spans, latest.first), now))
}

// Tries all of the latest runs, and then all but each one. The plainest fit comes first.
fn find_fits(starts: [Moment]) -> List<Fit> {
  first_recent = max(starts.size - recent_runs, 0)
  var choices: List<List<Moment>> = [copy starts], fits = List<Fit>()

  // With fewer runs, it's too soon to tell an exception from the rule.
  allows_exception = starts.size >= recent_runs
  if allows_exception {
    for i in first_recent..starts.size { choices.push(starts[..i] + starts[i + 1..]) }
  }

  for kept in choices {
    recent = kept[first_recent..]
    interval = median_interval(recent)

    // Older runs even out a job's delays, but they may be from an earlier schedule.
    for period in [calendar_period(recent) else usual_period(kept), :fixed(interval)] {
      if starts.size == 2 and period is :fixed(_) { continue }  // Any two runs would fit.
      error = period.worst_error(recent, allows_exception) else continue
      fits.push(Fit { period, interval, anchor: recent[recent.size - 1], error })
      if error == 0s { return fits }
    }
  }

  fits
}

// How far from its time a scheduled run may begin.
fn Period.tolerance(self) -> Duration {
  match self {
    :fixed(interval) => interval / 10
    :months(count, _) => shortest_month * count / 10
  }
}

// Returns the most that a run is off, going by the one before, or none if they don't keep to this
// period. A gap is a few runs that were skipped together, as over a weekend.
fn Period.worst_error(self, starts: [Moment], allows_gap: Bool) -> Duration? {
  var worst = (starts[0] - @run_after(starts[0], 0)).abs(), may_skip = allows_gap
  for i in 1..starts.size {
    steps = @runs_between(starts[i - 1], starts[i] + @tolerance())
    if steps != 1 {
      if not (may_skip and 1 <= steps - 1 <= missed_runs_when_quiet) { return none }
      may_skip = false
    }

    worst = max(worst, (starts[i] - @run_after(starts[i - 1], steps)).abs())
  }

  if worst <= @tolerance() { worst } else { none }
}

// ## Steady clients

// Whether the last six scheduled runs all came, with at most one extra run. That's more than a fit
// needs, which lets runs be few, skipped or days late.
fn Period.is_kept_by(self, spans: [Span], groups: [Span]) -> Bool {
  runs = split_off_reruns(spans, groups.last_items(recent_runs + 1))
  if runs.size < recent_runs or rests_on_weekends(spans, runs[runs.size - 1].first) { return false }
  if @are_consecutive(runs.last_items(recent_runs)) { return true }
  if runs.size == recent_runs { return false }

  recent = runs.last_items(recent_runs + 1)
  for extra in 1..recent.size {
    scheduled = recent[..extra] + recent[extra + 1..]

    // One that comes after the next was due is a late run, and not an extra one.
    is_late = recent[extra].first > @run_after(scheduled[recent_runs - 1].last, 1)
    if @are_consecutive(scheduled) and not is_late { return true }
  }

  false
}

// Splits the runs at each pause that may be more than one between calls, since it's nearly a day,
// or far longer than a usual run.
fn split_off_reruns(spans: [Span], runs: [Span]) -> List<Span> {
  usual_length = runs.map(run => run.length()).sorted()[runs.size / 2]
  longest_pause = min(max(usual_length * 2, harmless_pause), nearly_a_day)
  runs.flat_map(run => {
    until_end = spans[..spans.partition_point(span => span.last <= run.last)]
    join_pauses(spans_from(until_end, run.first), longest_pause)
  })
}

// The history may have joined an extra run to one end of a scheduled run, so either end will do.
fn Period.are_consecutive(self, runs: [Span]) -> Bool {
  for i in 1..runs.size {
    (run, next) = (runs[i - 1], runs[i])
    if not @separates(run.first, next.first) and not @separates(run.last, next.last) {
      return false
    }
  }

  true
}

fn Period.separates(self, earlier: Moment, later: Moment) -> Bool {
  match self {
    :fixed(interval) => (later - earlier - interval).abs() <= min(@tolerance(), max_steady_drift)
    :months(_, _) => time.date(earlier) == time.date(@run_after(earlier, 0))
      and time.date(later) == time.date(@run_after(earlier, 1))
  }
}
