// Groups a client's uses into runs, such as all the calls that a job makes in one night.
part of rhythm

// ## By the usual silence

// Two or more runs.
data UsualRuns {
  runs: List<Span>,
  usual_pause: Duration,  // An interval of up to this is only that of the calls within a run.
  max_length: Duration,   // A latest run that's longer than this is a new, faster rhythm.
}

// The likeliest runs of the client's present rhythm, or none if it was only seen at one moment.
fn current_runs(all: [Span], now: Moment) -> UsualRuns? {
  var spans = all
  loop {
    usual = try group_into_runs(spans)
    UsualRuns { runs, max_length, .. } = usual
    latest = runs[runs.size - 1]
    inside = spans_from(spans, latest.first)
    if inside.size < 3 { return usual }

    // What looks like one long run may be a new, faster rhythm, as when a client that was tried out
    // last week has now gone live. Then only the uses inside it matter.
    is_unusual = runs[..runs.size - 1].last_items(runs_for_period)
      .all(run => run.length() * 2 < latest.length() or run.length() > stretch_after)
    if latest.length() <= max_length and not (is_unusual and is_going_on(inside, now)) {
      return usual
    }

    spans = inside
  }
}

// Whether the silence since these uses may be just another of their pauses.
fn is_going_on(spans: [Span], now: Moment) -> Bool {
  usual_silence(silences_between(spans)) is some(pause)
    and now - spans[spans.size - 1].last <= pause * pause_ratio + report_delay
}

fn group_into_runs(spans: [Span]) -> UsualRuns? {
  silences = silences_between(spans)
  usual = try usual_silence(silences)

  if days_between_nights(spans, silences, usual) is some(days) { return days }

  // An interval that's close to the longest pause may be a new schedule, whose delays put some of
  // its silences on each side.
  longest_pause = usual / pause_ratio
  UsualRuns {
    runs: join_pauses(spans, longest_pause),
    usual_pause: longest_pause * 3 / 4,
    max_length: usual,
  }
}

// Shortest first.
fn silences_between(spans: [Span]) -> List<Duration> {
  if spans.is_empty() { return [] }
  List.filled_by(spans.size - 1, i => spans[i + 1].first - spans[i].last).sorted()
}

// The client spends half of its quiet time in silences at least this long. A plain median would
// take a monthly job that makes many calls for a client that calls every second.
fn usual_silence(silences: [Duration]) -> Duration? {
  if silences.is_empty() { return none }
  var total = 0s, so_far = 0s
  for silence in silences { total += silence }

  for silence in silences {
    so_far += silence
    if so_far * 2 >= total { return silence }
  }

  panic("the silences add up to their total")
}

// ## In every way

// One way to group the uses, into two or more runs.
data Grouping {
  runs: List<Span>,
  limit: Duration,          // Each silence of up to this is a pause within a run.
  longest_pause: Duration,  // within the recent runs
}

// Goes through the groupings from the coarsest down, until each recent run is a single span.
type Groupings { spans: [Span], longest_pause: Duration }

fn groupings(spans: [Span]) -> Groupings {
  Groupings { spans, longest_pause: longest_pause_in(spans, forever) }
}

Groupings is Iterator {
  fn next(edit self) -> Grouping? {
    if @longest_pause == 0s { return none }

    // This splits the recent runs at their longest pause, and at any that are much alike.
    limit = @longest_pause * 3 / 4
    runs = join_pauses(@spans, limit)
    recent = spans_from(@spans, runs.last_items(recent_runs)[0].first)
    @longest_pause = longest_pause_in(recent, limit)
    Grouping { runs, limit, longest_pause: @longest_pause }
  }
}

// ## Spans

fn join_pauses(spans: [Span], longest_pause: Duration) -> List<Span> {
  var runs = List<Span>()
  for span in spans {
    if runs.last() is some(run) and span.first - run.last <= longest_pause {
      runs[runs.size - 1].last = span.last
    } else {
      runs.push(span)
    }
  }

  runs
}

fn spans_from(spans: [Span], start: Moment) -> [Span] {
  spans[spans.partition_point(span => span.first < start)..]
}

fn latest_starts(runs: [Span]) -> List<Moment> {
  runs.last_items(runs_for_period).map(run => run.first)
}

// Returns the longest silence that's within `limit`, or zero.
fn longest_pause_in(spans: [Span], limit: Duration) -> Duration {
  var longest = 0s
  for i in 1..spans.size {
    silence = spans[i].first - spans[i - 1].last
    if silence <= limit { longest = max(longest, silence) }
  }

  longest
}
