// Finds a client's schedule by the silences between its uses.
part of rhythm

data Finding {
  schedule: Schedule,
  is_fit: Bool,     // The recent runs fit it, give or take one. Otherwise it's only a guess.
  is_kept: Bool,    // A schedule that was found passes the stricter `Period.is_kept_by`.
  gap_end: Moment,  // when the longest gap ends, going by the runs that it was found in
}

// Returns none if the client has only been seen at one moment.
fn find_schedule(spans: [Span], now: Moment) -> Finding? {
  UsualRuns { runs, usual_pause, .. } = try current_runs(spans, now)
  fit_schedule(spans, usual_pause, now) else guess_schedule(spans, runs)
}

// Where no schedule fits, the best guess is the client's usual interval from its latest run.
fn guess_schedule(spans: [Span], runs: [Span]) -> Finding {
  (starts, latest) = (latest_starts(runs), runs[runs.size - 1])
  (period, interval) = (usual_period(starts), median_interval(starts))
  Finding {
    schedule: Schedule { period, interval, anchor: latest.first, seen: latest.last },
    is_fit: false,
    is_kept: period.is_kept_by(spans, runs),
    gap_end: gap_end_of(runs),
  }
}

// A schedule that the latest runs keep to, and the most that one of them is off.
data Fit { period: Period, interval: Duration, anchor: Moment, error: Duration }

// Finds the schedule that most runs fit, so that one that's off it can't move the prediction. An
// extra run changes the silences, so the usual one can't say which uses make a run. Instead this
// tries each way to group them, from the coarsest down, and takes the slowest schedule that fits.
// An interval that's within `usual_pause` is only that of the calls within a run.
fn fit_schedule(spans: [Span], usual_pause: Duration, now: Moment) -> Finding? {
  var fits = List<Fit>(), latest = spans[spans.size - 1], too_fast = min(usual_pause, nearly_a_day)
  var kept = List<Fit>(), gap_end = latest.first
  for grouping in groupings(spans) {
    runs = grouping.runs
    interval = median_interval(latest_starts(runs.last_items(recent_runs)))
    if interval <= too_fast { break }
    if not grouping.has_distinct_runs(spans, interval, now) { continue }

    found = find_fits(latest_starts(runs))
    if found.is_empty() { continue }
    fits.append(found)
    latest = runs[runs.size - 1]
    kept.append(found.filter(fit => fit.period.is_kept_by(spans, runs)))

    // If several groupings fit, the most cautious counts. A pause between calls isn't a gap.
    gap_end = max(gap_end, gap_end_of(join_pauses(runs, interval / 10)))

    // A finer grouping may have the same period, and part an extra run from its neighbor.
    too_fast = interval * 2 / 3
  }

  // No job is exactly on time, so a later fit that's only a little better is chance. Of those that
  // are as good, one that the client has kept comes first.
  least = try fits.map(fit => fit.error).min()
  candidates = kept + fits
  Fit { period, interval, anchor, .. } = try candidates.first_where(fit => fit.error <= least * 3)

  // A run that's a little early stands for the one that was due.
  seen = max(latest.last, latest.first + period.tolerance())
  Finding {
    schedule: Schedule { period, interval, anchor, seen },
    is_fit: true,
    is_kept: not kept.is_empty(),
    gap_end,
  }
}

// Whether these look like a job's runs: they have far more silence between them than within them,
// and the latest isn't a new, faster rhythm.
fn Grouping.has_distinct_runs(self, spans: [Span], interval: Duration, now: Moment) -> Bool {
  Grouping { runs, longest_pause: pause, .. } = self
  latest = runs[runs.size - 1]
  lengths = runs[..runs.size - 1].last_items(recent_runs - 1).map(run => run.length()).sorted()

  // The longest may have an extra run in it.
  length = lengths[lengths.size * 3 / 4]
  if length * 2 > interval or pause * pause_ratio > interval - length { return false }
  if is_week_of_days(length, pause, silence: interval - length) { return false }

  // Two long ones are as likely to be regular use with a break in it.
  if runs.size == 2 and length * 4 > interval { return false }

  // An extra run would make the latest about twice as long.
  if latest.length() <= length * 3 { return true }
  latest.length() * 2 <= interval
    and (latest.length() <= rerun_grace or not is_going_on(spans_from(spans, latest.first), now))
}

// Tries all of the latest runs, and then all but each one. The plainest fit comes first.
fn find_fits(starts: [Moment]) -> List<Fit> {
  first_recent = max(starts.size - recent_runs, 0)
  var choices: List<List<Moment>> = [copy starts], fits = List<Fit>()

  // With fewer runs, it's too soon to tell an exception from the rule.
  allows_exception = starts.size >= recent_runs
  if allows_exception {
    for i in first_recent..starts.size { choices.push(starts[..i] + starts[i + 1..]) }
  }

  for kept in choices {
    recent = kept[first_recent..]
    interval = median_interval(recent)

    // Older runs even out a job's delays, but they may be from an earlier schedule.
    for period in [calendar_period(recent) else usual_period(kept), :fixed(interval)] {
      if starts.size == 2 and period is :fixed(_) { continue }  // Any two runs would fit.
      error = period.worst_error(recent, allows_exception) else continue
      fits.push(Fit { period, interval, anchor: recent[recent.size - 1], error })
      if error == 0s { return fits }
    }
  }

  fits
}

// Returns the most that a run is off, going by the one before, or none if they don't keep to this
// period. A gap is a few runs that were skipped together, as over a weekend.
fn Period.worst_error(self, starts: [Moment], allows_gap: Bool) -> Duration? {
  var worst = (starts[0] - @run_after(starts[0], 0)).abs(), may_skip = allows_gap
  for i in 1..starts.size {
    steps = @runs_between(starts[i - 1], starts[i] + @tolerance())
    if steps != 1 {
      if not (may_skip and 1 <= steps - 1 <= missed_runs_when_quiet) { return none }
      may_skip = false
    }

    worst = max(worst, (starts[i] - @run_after(starts[i - 1], steps)).abs())
  }

  if worst <= @tolerance() { worst } else { none }
}
