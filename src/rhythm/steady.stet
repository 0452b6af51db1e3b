// Says whether a client is steady, and so can be promised for its next run.
part of rhythm

// A steady client has kept to its schedule, and doesn't rest on weekends.
fn is_steady(found: Finding, week: WorkingWeek?) -> Bool {
  if not found.is_kept { return false }
  days_a_week = week?.days_a_week else return true

  // A day off usually means that it rests. But a shorter week has no six days in a row, so those
  // are a new schedule. And runs that are a day and a half apart keep to 13 hours too, and skip
  // days.
  period = found.schedule.period
  (period.is_about(24h) and days_a_week < 6) or period.is_about(36h)
}

// Whether the last six scheduled runs all came, with at most one extra run, and the silences show
// no weekends. That's more than a fit needs, which lets runs be few, skipped or days late.
fn Period.is_kept_by(self, spans: [Span], groups: [Span]) -> Bool {
  runs = split_off_reruns(spans, groups.last_items(recent_runs + 1))
  if runs.size < recent_runs or rests_on_weekends(spans, runs[runs.size - 1].first) { return false }
  if @are_consecutive(runs.last_items(recent_runs)) { return true }
  if runs.size == recent_runs { return false }

  recent = runs.last_items(recent_runs + 1)
  for extra in 1..recent.size {
    scheduled = recent[..extra] + recent[extra + 1..]

    // One that comes after the next was due is a late run, and not an extra one.
    is_late = recent[extra].first > @run_after(scheduled[recent_runs - 1].last, 1)
    if @are_consecutive(scheduled) and not is_late { return true }
  }

  false
}

// Splits the runs at each pause that may be more than one between calls, since it's nearly a day,
// or far longer than a usual run.
fn split_off_reruns(spans: [Span], runs: [Span]) -> List<Span> {
  usual_length = runs.map(run => run.length()).sorted()[runs.size / 2]
  longest_pause = min(max(usual_length * 2, harmless_pause), nearly_a_day)
  runs.flat_map(run => {
    until_end = spans[..spans.partition_point(span => span.last <= run.last)]
    join_pauses(spans_from(until_end, run.first), longest_pause)
  })
}

// The history may have joined an extra run to one end of a scheduled run, so either end will do.
fn Period.are_consecutive(self, runs: [Span]) -> Bool {
  for i in 1..runs.size {
    (run, next) = (runs[i - 1], runs[i])
    if not @separates(run.first, next.first) and not @separates(run.last, next.last) {
      return false
    }
  }

  true
}

fn Period.separates(self, earlier: Moment, later: Moment) -> Bool {
  match self {
    :fixed(interval) => (later - earlier - interval).abs() <= min(@tolerance(), max_steady_drift)
    :months(_, _) => time.date(earlier) == time.date(@run_after(earlier, 0))
      and time.date(later) == time.date(@run_after(earlier, 1))
  }
}
