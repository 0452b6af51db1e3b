import random
import /src/times { on, on_each, regular }

type Uneven =
  | in_the_last_week
  | twice_a_month
  | on_the_1st_and_16th
  | on_working_days
  | twice_a_week

// Returns when each of three years' runs begins.
fn Uneven.draw_starts(self, edit rng: random.Rng) -> List<Moment> {
  first = Moment.epoch() + day * (20_000 + rng.below(365)) + 1h * rng.below(24)
  (date, apart, days_a_week) = (1 + rng.below(8), 8 + rng.below(13), 4 + rng.below(2))
  List.filled_by(3 * 365, n => first + day * n).filter(at => {
    (of_week, of_month) = ((at - first) / day % 7, time.date(at).day)
    match self {
      :in_the_last_week => of_week == 0 and time.date(at + day * 7).day < of_month
      :twice_a_month => of_month == date or of_month == date + apart
      :on_the_1st_and_16th => of_month == 1 or of_month == 16
      :on_working_days => of_week < days_a_week
      :twice_a_week => of_week == 0 or of_week == 3
    }
  })
}

type Runs = Int where 2 <= it <= 30

test "a job with uneven gaps is promised once its longest has ended, and then it does come" (
  kind: Uneven,
  runs: Runs,
  seed: u64,
) {
  var rng = random.new(seed)
  starts = kind.draw_starts(edit rng)
  (latest, next, calls) = (starts[runs - 1], starts[runs], each(1, 10))
  uses = starts[..runs].flat_map(start => List.filled_by(calls, i => start + 1m * i))
  now = latest + 10m + (next - latest) * rng.below(10) / 10

  predicted = predict(uses, now)
  for gap in recent_gaps(starts[..runs]) + [next - latest] {
    for deadline in [latest + gap, latest + gap + 1s].filter(at => at > now) {
      answer = predicted?.is_before(deadline)
      expected: Bool? = match predicted?.next_at {
        some(at) if at >= deadline => false
        some(_) if expected_gap_end(starts[..runs]) < deadline => true
        else => none
      }

      expect answer == expected

      // Six runs are enough to show each of these jobs' longest gap.
      if runs >= 6 and answer == true { expect next < deadline }
    }
  }
}

// ## Slow jobs with close uses

test "a monthly job that was rerun twice isn't promised before its longest gap has ended" {
  dates = each(
    "{the_5th} 01-06 01-07",
    "2026-12-05 2027-01-05 01-06 01-07",
    "2026-07-07 08-07 09-07 10-07 11-07 12-07 2027-01-07 01-07T05 01-07T08",
  )
  expect predict(on_each(dates), thursday)?.answers("01-21 02-07 02-08 02-15")
    == "null null true true"
}

test "a job that takes four nights each month has the longer gap of its nights and its months" {
  nights = on_each("2026-11-02 12-07 2027-01-04").flat_map(first => regular(first, day, 4))
  expect predict(nights, thursday)?.answers("01-21 02-08 02-09 02-15") == "null null true true"
}

test "a job's longest gap is counted from its latest run, even if that came early" {
  (dates, deadlines) = each(
    ("2026-09-21 10-14 10-22 11-14 11-22 12-15 12-20", "01-09 01-13"),
    ("2026-11-04 12-02 12-30 2027-01-06", "02-01 02-15"),
  )
  expect predict(on_each(dates), thursday)?.answers(deadlines) == "null true"
}

// Whether six of the last seven come in a row, at gaps that are within a tenth of one interval.
fn may_be_steady(starts: [Moment]) -> Bool {
  recent = starts.last_items(7)
  List.filled_by(recent.size + 1, n => n).any(extra => {
    gaps = recent_gaps(recent[..extra] + recent[min(extra + 1, recent.size)..]).sorted()
    gaps.size == 5 and gaps[4] * 9 <= gaps[0] * 11
  })
}

type Gaps = List<u16> where 1 <= it.size <= 40

test "whatever its gaps, an unsteady client is promised only once the longest has ended" (
  gaps: Gaps,
  waited: u16,
) {
  // Uses that are a day apart can always be counted as separate runs.
  var uses = [on("2026-01-01")].list()
  spread = each(100, 2_000)
  for hours in gaps {
    uses.push(uses[uses.size - 1] + day + 1h * (Int(hours) % spread))
  }

  now = uses[uses.size - 1] + 1m * Int(waited)
  if not may_be_steady(uses) and now < expected_gap_end(uses) {
    expect predict(uses, now)?.is_before(expected_gap_end(uses)) != true
  }
}

test "a job that runs in bursts is promised only once its longest gap has ended, both ways" (
  bursts: Runs,
  seed: u64,
) {
  var rng = random.new(seed), firsts = [on("2026-01-01") + 1h * rng.below(24 * 28)].list()
  (apart, step) = each((day * 7, 3h), (day * 28, 3h), (day * 28, day), (day * 91, day * 2))
  for _ in 1..bursts {
    firsts.push(firsts[firsts.size - 1] + apart + apart / 4 * rng.below(2))
  }

  // The earlier bursts are much alike, and the latest may be cut short or have reruns.
  (usual, is_punctual, calls) = (1 + rng.below(4), rng.below(2) == 0, each(1, 30))
  var runs = List<Moment>()
  for i, first in firsts {
    runs.push(first)
    for n in 1..if i == bursts - 1 { 1 + rng.below(5) } else { usual } {
      runs.push(first + step * n + if is_punctual { 0s } else { step * rng.below(20) / 100 })
    }
  }

  uses = runs.flat_map(start => List.filled_by(calls, i => start + 1s * i))
  now = uses[uses.size - 1] + step * rng.below(40) / 10

  // Even calls that are still going on may pass for a steady schedule, as README.md says.
  is_calling = calls >= 6 and now - uses[uses.size - 1] <= 16m
  if not is_calling and not may_be_steady(runs) and (step >= day or not may_be_steady(firsts)) {
    too_soon = max(expected_gap_end(runs), expected_gap_end(firsts))
    expect now >= too_soon or predict(uses, now)?.is_before(too_soon) != true
  }

  // It's null only for a reason.
  late = uses[uses.size - 1] + apart * 5 / 4 + 1s
  predicted = predict(uses, now)
  expect predicted?.is_before(late) == predicted?.next_at.map(at => at < late)
}
