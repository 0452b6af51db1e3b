// Finds when a client's longest recent gap ends, before which it isn't promised unless it's steady.
part of rhythm

// The runs are the client's working days if it has any, and otherwise those of its schedule. But
// close uses may be one run or several, and the best guess may have them the wrong way. So this
// also tries each way to group them, down to a run for each use, and takes the latest end.
fn longest_gap_end(spans: [Span], found: Finding, week: WorkingWeek?) -> Moment {
  var end = max(week?.gap_end else found.gap_end, spans[spans.size - 1].first)
  for grouping in groupings(spans) {
    if grouping.gap_end_if_runs(spans) is some(its_end) { end = max(end, its_end) }
  }

  end
}

// Takes the longest gap between the starts of the last six runs, and counts it from the latest.
fn gap_end_of(runs: [Span]) -> Moment {
  recent = runs.last_items(recent_runs)
  var longest = 0s
  for i in 1..recent.size {
    longest = max(longest, recent[i].first - recent[i - 1].first)
  }

  recent[recent.size - 1].first + longest
}

// Returns none unless these groups of uses could be a job's runs.
fn Grouping.gap_end_if_runs(self, spans: [Span]) -> Moment? {
  groups = @runs.last_items(recent_runs)
  latest = groups[groups.size - 1]
  var earliest = latest, longest_gap = 0s, longest_silence = 0s
  var longest_earlier = 0s, longest_whole = latest.length()
  for group in reverse groups[..groups.size - 1] {
    silence = earliest.first - group.last
    longest_silence = max(longest_silence, silence)

    // A stretch of regular use is many runs, so the gap after it begins at its end.
    if group.length() > silence or may_be_working_week(group.length(), silence) {
      longest_gap = max(longest_gap, silence)
      break
    }

    // The history may have forgotten where this group splits. Its last run is then taken to be no
    // longer than the later ones.
    is_whole = spans[spans.partition_point(span => span.last < group.last)].length() <= @limit
    if is_whole { longest_whole = max(longest_whole, group.length()) }
    longest_gap = max(longest_gap, silence + min(group.length(), longest_whole))
    longest_earlier = max(longest_earlier, group.length())
    earliest = group
  }

  pause = longest_pause_in(spans_from(spans, earliest.first), @limit)
  if pause * pause_ratio > longest_silence { return none }
  if latest.length() > max(lasting_change_after, longest_earlier * 3) { return none }
  latest.first + longest_gap
}
