// Groups a client's uses into runs, such as all the calls that a job makes in one night.
part of rhythm

// Two or more runs, and how long one can be. An interval of up to `usual_pause` is only that of the
// calls within a run.
data Grouping { runs: List<Span>, usual_pause: Duration, max_length: Duration }

// Groups uses into runs, such as all the calls that a job makes in one night.
fn current_runs(all: [Span], now: Moment) -> Grouping? {
  var spans = all
  loop {
    grouping = try group_into_runs(spans)
    Grouping { runs, max_length, .. } = grouping
    latest = runs[runs.size - 1]
    inside = spans_from(spans, latest.first)
    if inside.size < 3 { return grouping }

    // What looks like one long run may be a new, faster rhythm, as when a client that was tried out
    // last week has now gone live. Then only the uses inside it matter.
    is_unusual = runs[..runs.size - 1].last_items(runs_for_period)
      .all(run => run.length() * 2 < latest.length() or run.length() > stretch_after)
    if latest.length() <= max_length and not (is_unusual and is_going_on(inside, now)) {
      return grouping
    }

    spans = inside
  }
}

fn spans_from(spans: [Span], start: Moment) -> [Span] {
  spans[spans.partition_point(span => span.first < start)..]
}

// Whether the silence since these uses may be just another of their pauses.
fn is_going_on(spans: [Span], now: Moment) -> Bool {
  usual_silence(silences_between(spans)) is some(pause)
    and now - spans[spans.size - 1].last <= pause * pause_ratio + report_delay
}

fn group_into_runs(spans: [Span]) -> Grouping? {
  silences = silences_between(spans)
  usual = try usual_silence(silences)

  // A weekend may be as long as a week's nights together, and the history remembers it for longer.
  // But if the nights divide the uses into days, then those are the runs, and not the weeks.
  has_days_off = usual <= longest_weekend and silences.any(silence => silence > longest_night)
  nights = silences.filter(silence => shortest_night <= silence <= longest_night)
  if has_days_off and usual_silence(nights) is some(night) {
    // This is over half, since a new schedule may be just half, and its delays would split it at
    // random.
    if group_into_days(spans, night * 7 / 12) is some(days) { return days }

    // A day's own pause may be nearly as long as its night, and then half of these aren't nights.
    long_night = nights[nights.size * 3 / 4]
    if group_into_days(spans, long_night * 7 / 8) is some(days) { return days }
  }

  // An interval that's close to the longest pause may be a new schedule, whose delays put some of
  // its silences on each side.
  longest_pause = usual / pause_ratio
  Grouping {
    runs: join_pauses(spans, longest_pause),
    usual_pause: longest_pause * 3 / 4,
    max_length: usual,
  }
}

fn group_into_days(spans: [Span], longest_pause: Duration) -> Grouping? {
  var days = join_pauses(spans, longest_pause)

  // Further back, the nights have been forgotten.
  if days[..days.size - 1].find_last_where(day => day.length() > 24h) is some(forgotten) {
    days.remove_range(0, forgotten + 1)
  }

  if days.size < 3 or (median_interval(latest_starts(days)) - 24h).abs() > shortest_night {
    return none
  }

  Grouping { runs: days, usual_pause: longest_pause, max_length: 24h }
}

// Shortest first.
fn silences_between(spans: [Span]) -> List<Duration> {
  if spans.is_empty() { return [] }
  List.filled_by(spans.size - 1, i => spans[i + 1].first - spans[i].last).sorted()
}

// The client spends half of its quiet time in silences at least this long. A plain median would
// take a monthly job that makes many calls for a client that calls every second.
fn usual_silence(silences: [Duration]) -> Duration? {
  if silences.is_empty() { return none }
  var total = 0s, so_far = 0s
  for silence in silences { total += silence }

  for silence in silences {
    so_far += silence
    if so_far * 2 >= total { return silence }
  }

  panic("the silences add up to their total")
}

fn join_pauses(spans: [Span], longest_pause: Duration) -> List<Span> {
  var runs = List<Span>()
  for span in spans {
    if runs.last() is some(run) and span.first - run.last <= longest_pause {
      runs[runs.size - 1].last = span.last
    } else {
      runs.push(span)
    }
  }

  runs
}

fn latest_starts(runs: [Span]) -> List<Moment> {
  runs.last_items(runs_for_period).map(run => run.first)
}
