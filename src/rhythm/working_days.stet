// Recognizes a client that's used on working days. The forecast has five questions about that, and
// one test can't answer them all:
// - `working_week` says whether the client is sure to be daily. It goes by the hours of the day, as
//   a night may be anything from 11 to 37 hours, and a day's own pause may be 13. So it needs two
//   weeks of history, with no day missed and none of over 13 hours.
// - `days_between_nights` makes each day a run. It goes by the silences, so it also finds longer
//   days, and those of a client that's new or has had a holiday. But it needs clear nights.
// - `is_week_of_days` keeps a working week from fitting a weekly schedule. It asks for nights too,
//   so that a weekly job that runs for three days on end keeps its schedule.
// - `may_be_working_week` keeps a week from counting as one gap. It looks at a single stretch of
//   use, whose nights the history may have forgotten, so it doesn't ask for any.
// - `rests_on_weekends` keeps a client from being steady. It goes by time off alone, so it also
//   finds one that runs round the clock on weekdays.
part of rhythm

// ## By the hours of the day

// Each day's uses are one run. A day off is one that the client had in both of the last two weeks.
data WorkingWeek { latest_day: Span, gap_end: Moment, days_a_week: Int, has_day_off: Bool }

// Returns none unless the last 14 days' uses are all within the same hours of the day, and on four
// or more of the same days in each week. With `needs_day_off`, they also have to leave a day off.
fn working_week(all: [Span], now: Moment, needs_day_off: Bool) -> WorkingWeek? {
  since = max(now, all[all.size - 1].last) - two_weeks
  spans = all[all.partition_point(span => span.last < since)..]
  var times = List<Duration>()
  for span in spans {
    for at in [span.first, span.last] {
      if at >= since { times.push(at - since - 24h * ((at - since) / 24h)) }
    }
  }

  // Two parts of the day may be empty for long enough. The longer is more likely the night, but
  // nothing is promised that the other wouldn't allow.
  times.sort()
  lulls =
    List.filled_by(times.size, i => ((times.get(i + 1) else (times[0] + 24h)) - times[i], times[i]))
  nights = lulls.filter(lull => lull.0 >= 24h - longest_day).sorted()
  var weeks =
    nights.filter_map(((night, closes)) => week_in_hours(spans, since, closes, 24h - night))

  // Taking the day for the night spreads the uses over more days, and can hide the day off.
  if needs_day_off or weeks.any(week => week.has_day_off) { weeks.retain(week => week.has_day_off) }
  likeliest = try weeks.last()
  WorkingWeek { ..likeliest, gap_end: try weeks.map(week => week.gap_end).max() }
}

// The first day's hours end `closes` after `since`, and have lasted for `open_for`.
fn week_in_hours(
  spans: [Span],
  since: Moment,
  closes: Duration,
  open_for: Duration,
) -> WorkingWeek? {
  first_dawn = since + closes - longest_day
  var days = List<Span>(), numbers = List<Int>()
  for span in spans {
    first = max(span.first, since)

    // A span that has forgotten its nights is taken to fill each of its days.
    (from, to) = ((first - first_dawn) / 24h, (span.last - first_dawn) / 24h)
    for number in from..=to {
      closed = since + closes + 24h * number
      last = min(span.last, closed)
      if numbers.last() == number {
        days[days.size - 1].last = last
      } else {
        days.push(Span { first: if number == from { first } else { closed - open_for }, last })
        numbers.push(number)
      }
    }
  }

  // Today's use may be still to come.
  today = (since + two_weeks - first_dawn) / 24h
  days_a_week = numbers.count(
    number => number + 7 == today or (number + 14 > today and numbers.has(number + 7))
  )
  if days_a_week < fewest_working_days { return none }

  // Use round the clock leaves one long span too, so the latest nights have to be on record.
  on_record = days[days.size - 3].first
  if spans.any(span => span.last >= on_record and span.length() > longest_day) { return none }

  has_day_off =
    List.filled_by(7, n => today - n).any(day => not numbers.has(day) and not numbers.has(day - 7))
  WorkingWeek {
    latest_day: days[days.size - 1],
    gap_end: gap_end_of(days),
    days_a_week,
    has_day_off,
  }
}

// ## By the silences

// A weekend may be as long as a week's nights together, and the history remembers it for longer. So
// it may be the `usual` one of the `silences`. But if the nights divide the uses into days, then
// those are the runs, and not the weeks.
fn days_between_nights(spans: [Span], silences: [Duration], usual: Duration) -> UsualRuns? {
  has_days_off = usual <= longest_weekend and silences.any(silence => silence > longest_night)
  if not has_days_off { return none }
  nights = silences.filter(silence => shortest_night <= silence <= longest_night)
  night = try usual_silence(nights)

  // This is over half, since a new schedule may be just half, and its delays would split it at
  // random.
  if group_into_days(spans, night * 7 / 12) is some(days) { return days }

  // A day's own pause may be nearly as long as its night, and then half of these aren't nights.
  long_night = nights[nights.size * 3 / 4]
  group_into_days(spans, long_night * 7 / 8)
}

fn group_into_days(spans: [Span], longest_pause: Duration) -> UsualRuns? {
  var days = join_pauses(spans, longest_pause)

  // Further back, the nights have been forgotten.
  if days[..days.size - 1].find_last_where(day => day.length() > 24h) is some(forgotten) {
    days.remove_range(0, forgotten + 1)
  }

  if days.size < 3 or (median_interval(latest_starts(days)) - 24h).abs() > shortest_night {
    return none
  }

  UsualRuns { runs: days, usual_pause: longest_pause, max_length: 24h }
}

// Whether a usual run is really days of use with nights between them, and then a weekend.
fn is_week_of_days(length: Duration, longest_pause: Duration, silence: Duration) -> Bool {
  length > stretch_after and longest_pause >= shortest_night and silence <= longest_weekend
}

// The same for one stretch of use, and the silence after it. That's longer than a usual weekend if
// the week's last use was early in its day, or the next week's first was late.
fn may_be_working_week(length: Duration, silence: Duration) -> Bool {
  length > stretch_after and silence <= longest_weekend + longest_day
}

// Whether the client came back from time off within its latest week, and a week before that too.
fn rests_on_weekends(spans: [Span], latest_start: Moment) -> Bool {
  var returns = List<Moment>()
  for i in 1..spans.size {
    if longest_night < spans[i].first - spans[i - 1].last <= longest_weekend {
      returns.push(spans[i].first)
    }
  }

  [earlier, later] = returns.last_items(2) else return false
  week = 24h * 7
  (later - earlier - week).abs() <= nearly_a_day and latest_start - later < week - nearly_a_day
}
