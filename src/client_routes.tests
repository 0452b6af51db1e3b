import random
import time
import ./client { Use }
import ./credential { Rotation }
import ./times { on, on_each, regular }

const day = 24h

// What the owner is told of a client with these uses.
fn told(uses: [Moment], now: Moment, deadline: Moment) -> ClientResponse {
  var job = Client.first_seen(Use { version: 1, at: uses[0] }, now)
  for at in uses { job.record(Use { version: 1, at }, now) }
  rotation = Rotation { started_at: now, deadline }
  describe("job", job, Credential { name: "db", version: 2, rotation }, now)
}

type Uneven =
  | in_the_last_week
  | twice_a_month
  | on_the_1st_and_16th
  | on_working_days
  | twice_a_week

// Returns when each of three years' runs begins.
fn Uneven.draw_starts(self, edit rng: random.Rng) -> List<Moment> {
  first = Moment.epoch() + day * (20_000 + rng.below(365)) + 1h * rng.below(24)
  (date, apart, days_a_week) = (1 + rng.below(8), 8 + rng.below(13), 4 + rng.below(2))
  List.filled_by(3 * 365, n => first + day * n).filter(at => {
    (of_week, of_month) = ((at - first) / day % 7, time.date(at).day)
    match self {
      :in_the_last_week => of_week == 0 and time.date(at + day * 7).day < of_month
      :twice_a_month => of_month == date or of_month == date + apart
      :on_the_1st_and_16th => of_month == 1 or of_month == 16
      :on_working_days => of_week < days_a_week
      :twice_a_week => of_week == 0 or of_week == 3
    }
  })
}

type Runs = Int where 2 <= it <= 30

test "a job with uneven gaps is promised once its longest has ended, and then it does come" (
  kind: Uneven,
  runs: Runs,
  seed: u64,
) {
  var rng = random.new(seed)
  starts = kind.draw_starts(edit rng)
  (latest, next, calls) = (starts[runs - 1], starts[runs], each(1, 10))
  uses = starts[..runs].flat_map(start => List.filled_by(calls, i => start + 1m * i))
  now = latest + 10m + (next - latest) * rng.below(10) / 10

  recent = starts[..runs].last_items(6)
  gaps = List.filled_by(recent.size - 1, i => recent[i + 1] - recent[i])
  for gap in gaps + [next - latest] {
    for deadline in [latest + gap, latest + gap + 1s].filter(at => at > now) {
      answer = told(uses, now, deadline)
      expected: Bool? = match answer.next_expected_at {
        some(at) if at >= deadline => false
        some(_) if gaps.all(other => latest + other < deadline) => true
        else => none
      }

      expect answer.expected_before_deadline == expected

      // Six runs are enough to show each of these jobs' longest gap.
      if runs >= 6 and answer.expected_before_deadline == true { expect next < deadline }
    }
  }
}

// Returns the answer, a minute after the last use, for a deadline that's just after the prediction.
fn is_promised(uses: [Moment]) -> Bool {
  now = (uses.max() else panic("there's a use")) + 1m
  next = told(uses, now, now + day).next_expected_at else panic("there's a prediction")
  told(uses, now, next + 1s).expected_before_deadline == true
}

fn is_promised_after(dates: Str) -> Bool { is_promised(on_each(dates)) }

test is_promised_after {
  "2026-01-10 02-10 03-10 04-10 05-10 06-10"             => true  // steady, so it needn't wait for 31 days
  "2026-02-10 03-10 04-10 05-10 06-10"                   => false  // only five runs
  "2026-01-31 02-28 03-31 04-30 05-31 06-30 07-31 08-31" => true  // each month's last day
  "2026-01-10 02-10 03-10 04-10 05-11 06-10"             => false  // one was on another date
  "2026-01-10 02-10 03-10 04-10 05-10 06-10 06-20"       => true  // an extra run
  "2026-02-10 03-10 04-10 05-10 06-10 06-20"             => false  // an extra run, and five scheduled ones
  "2026-01-01 01-08 01-15 01-22 01-29 01-30"             => false  // the same, weekly
  "2026-01-01 01-08 01-15 01-22 01-29 02-05 02-13"       => false  // the latest was a day late
  "2026-01-01 01-08 01-22 01-29 02-05 02-12 02-19"       => false  // one of the last six was skipped
  "2026-01-01 01-15 01-22 01-29 02-05 02-12 02-19"       => true  // one before those was
}

test "a steady job whose runs start a little late keeps its answer after an extra run" (seed: u64) {
  var rng = random.new(seed)
  interval = each(1h, day, day * 7, day * 14)
  starts = List.filled_by(6 + rng.below(20), i => {
    on("2026-01-05") + interval * i + 1s * rng.below(interval.seconds() / 50)
  })

  extra = starts[starts.size - 1 - rng.below(6)] + interval * (15 + rng.below(70)) / 100
  expect is_promised(starts) and is_promised(starts + [extra])
}

test "a six-day week isn't steady, even on its sixth day" {
  days_a_week = each(6, 7)
  starts =
    List.filled_by(27, n => n).filter(n => n % 7 < days_a_week).map(n => on("2026-01-05") + day * n)
  expect is_promised(starts + [on("2026-01-31") + 8h]) == (days_a_week == 7)
}

// ## Slow jobs with close uses

// Returns the answers on Thursday 2027-01-07 at 09:00, for deadlines at the start of these days of
// 2027.
fn answers(uses: [Moment], deadlines: Str) -> Text {
  deadlines.words()
    .map(date => told(uses, on("2027-01-07T09"), on("2027-{date}T00")).expected_before_deadline)
    .map(answer => json.encode(answer))
    .join(" ")
}

const the_5th = "2026-07-05 08-05 09-05 10-05 11-05 12-05 2027-01-05"

test "a monthly job that was rerun twice isn't promised before its longest gap has ended" {
  dates = each(
    "{the_5th} 01-06 01-07",
    "2026-12-05 2027-01-05 01-06 01-07",
    "2026-07-07 08-07 09-07 10-07 11-07 12-07 2027-01-07 01-07T05 01-07T08",
  )
  expect answers(on_each(dates), "01-21 02-07 02-08 02-15") == "null null true true"
}

test "a job that takes four nights each month has the longer gap of its nights and its months" {
  nights = on_each("2026-11-02 12-07 2027-01-04").flat_map(first => regular(first, day, 4))
  expect answers(nights, "01-21 02-08 02-09 02-15") == "null null true true"
}

test "a job's longest gap is counted from its latest run, even if that came early" {
  expect answers(on_each("2026-09-21 10-14 10-22 11-14 11-22 12-15 12-20"), "01-09 01-13")
    == "null true"
  expect answers(on_each("2026-11-04 12-02 12-30 2027-01-06"), "02-01 02-15") == "null true"
}

test "a steady job keeps its answer, after one rerun or a slower past" {
  rerun = told(on_each("{the_5th} 01-06"), on("2027-01-07T09"), on("2027-01-21T00"))
  expect rerun.next_expected_at == on("2027-02-05") and rerun.expected_before_deadline == false

  months = List.filled_by(12, i => on("2026-{(i + 1).zero_pad(2)}-01"))
  for uses in [
    List.filled_by(30, n => on("2027-01-07") - day * n),
    List.filled_by(200, n => on("2027-01-07T09") - 1h * n),
    months + List.filled_by(19, n => on("2026-12-20") + day * n),
  ] {
    expect answers(uses, "01-09") == "true"
  }
}

test "a nightly job that's back from a long break isn't promised until its sixth night" {
  before = regular(on("2026-10-01"), day, 35)
  (back_on, nights, deadlines, expected) = each(
    ("2027-01-04", 4, "01-09 03-09 04-15", "null null true"),
    ("2027-01-03", 5, "01-09", "null"),
    ("2027-01-02", 6, "01-09", "true"),
  )
  uses = before + regular(on(back_on), day, nights)
  answer = told(uses, on("2027-01-07T09"), on("2027-01-09T00"))
  expect answer.rhythm == RhythmResponse { every_seconds: 86_400, missed_runs: 0 }
  expect answer.next_expected_at == on("2027-01-08")
  expect answers(uses, deadlines) == expected
}

// Rule 9's time, for one way of counting runs.
fn gap_end(starts: [Moment]) -> Moment {
  recent = starts.last_items(6)
  ends = List.filled_by(recent.size - 1, i => recent[recent.size - 1] + (recent[i + 1] - recent[i]))
  ends.max() else panic("there are two runs")
}

// Whether six of the last seven come in a row, at gaps that are within a tenth of one interval.
fn may_be_steady(starts: [Moment]) -> Bool {
  recent = starts.last_items(7)
  List.filled_by(recent.size + 1, n => n).any(extra => {
    kept = (recent[..extra] + recent[min(extra + 1, recent.size)..]).last_items(6)
    gaps = List.filled_by(kept.size - 1, i => kept[i + 1] - kept[i]).sorted()
    gaps.size == 5 and gaps[4] * 9 <= gaps[0] * 11
  })
}

type Gaps = List<u16> where 1 <= it.size <= 40

test "whatever its gaps, an unsteady client is promised only once the longest has ended" (
  gaps: Gaps,
  waited: u16,
) {
  // Uses that are a day apart can always be counted as separate runs.
  var uses = [on("2026-01-01")].list()
  spread = each(100, 2_000)
  for hours in gaps {
    uses.push(uses[uses.size - 1] + day + 1h * (Int(hours) % spread))
  }

  now = uses[uses.size - 1] + 1m * Int(waited)
  if not may_be_steady(uses) and now < gap_end(uses) {
    expect told(uses, now, gap_end(uses)).expected_before_deadline != true
  }
}

test "two reruns aren't taken for part of a steady job's run, however long ago they were" {
  (step, waited) = (each(3h, day), each(1h, day * 10))
  due = List.filled_by(8, i => on("2026-0{i + 2}-05"))
  uses = due + [due[7] + step, due[7] + step * 2]
  expect told(uses, uses[9] + waited, gap_end(uses)).expected_before_deadline == none
}

test "a job that runs in bursts is promised only once its longest gap has ended, both ways" (
  bursts: Runs,
  seed: u64,
) {
  var rng = random.new(seed), firsts = [on("2026-01-01") + 1h * rng.below(24 * 28)].list()
  (apart, step) = each((day * 7, 3h), (day * 28, 3h), (day * 28, day), (day * 91, day * 2))
  for _ in 1..bursts {
    firsts.push(firsts[firsts.size - 1] + apart + apart / 4 * rng.below(2))
  }

  // The earlier bursts are much alike, and the latest may be cut short or have reruns.
  (usual, is_punctual, calls) = (1 + rng.below(4), rng.below(2) == 0, each(1, 30))
  var runs = List<Moment>()
  for i, first in firsts {
    runs.push(first)
    for n in 1..if i == bursts - 1 { 1 + rng.below(5) } else { usual } {
      runs.push(first + step * n + if is_punctual { 0s } else { step * rng.below(20) / 100 })
    }
  }

  uses = runs.flat_map(start => List.filled_by(calls, i => start + 1s * i))
  now = uses[uses.size - 1] + step * rng.below(40) / 10

  // Even calls that are still going on may pass for a steady schedule, as README.md says.
  is_calling = calls >= 6 and now - uses[uses.size - 1] <= 16m
  if not is_calling and not may_be_steady(runs) and (step >= day or not may_be_steady(firsts)) {
    too_soon = max(gap_end(runs), gap_end(firsts))
    expect now >= too_soon or told(uses, now, too_soon).expected_before_deadline != true
  }

  // It's null only for a reason.
  late = uses[uses.size - 1] + apart * 5 / 4 + 1s
  answer = told(uses, now, late)
  expect answer.expected_before_deadline == answer.next_expected_at.map(at => at < late)
}

// ## Working days

test "a client that's used once a day from Monday to Thursday, at varying hours, is daily" {
  dates = each("", "2026-12-21T13 12-22T16 ")
    + "2026-12-23T11 12-24T10 12-28T17 12-29T17 12-30T14 12-31T11 2027-01-04T14 01-05T17 01-06T17"
  uses = on_each(dates)
  answer = told(uses, on("2027-01-07T09"), on("2027-01-09T00"))
  expect answer.rhythm == RhythmResponse { every_seconds: 86_400, missed_runs: 0 }
  expect answer.next_expected_at == on("2027-01-07T17")
  expect answers(uses, "01-09 01-13") == "null true"
  expect told(uses, on("2027-01-07T09"), on("2027-01-10T20")).expected_before_deadline == none
  expect told(uses, on("2027-01-07T09"), on("2027-01-10T20") + 1s).expected_before_deadline == true
}

// How a client is used on one working day.
type Habit = once | a_few_times | at_either_end | at_both_ends | hourly | in_flurries

// Returns how long after opening each use comes.
fn Habit.draw_day(self, edit rng: random.Rng, open_for: Duration) -> List<Duration> {
  times = List.filled_by(1 + rng.below(5), _ => open_for * rng.below(781) / 780)
  match self {
    :once => [times[0]]
    :a_few_times => times
    :at_either_end => [open_for * rng.below(2)]
    :at_both_ends => [0s, max(open_for - 1s * rng.below(120), 0s)]
    :hourly => List.filled_by(open_for / 1h + 1, n => 1h * n).filter(time => time >= times[0] - 1h)
    :in_flurries =>
      times.flat_map(time => List.filled_by(8, n => min(time + 1s * (1 << n), open_for)))
  }
}

type Weeks = Int where 0 <= it <= 26

test "a client that's been used on each working day for 14 days, within 13 hours, is daily" (
  habit: Habit,
  weeks_before: Weeks,
  seed: u64,
) {
  var rng = random.new(seed), week = List.filled_by(7, n => n)
  if rng.below(4) == 0 { rng.shuffle(edit week) }
  working = week[..each(4..=6)]
  (opens, open_for) =
    (on("2026-01-05") + 30m * rng.below(48), 1h * [13, 13, 12, 8, rng.below(14)][rng.below(5)])
  now = opens + day * 7 * (weeks_before + 2) + 1m * rng.below(7 * 24 * 60)

  // Before those 14 days, it may have done the same or anything else.
  (since, is_changed) = (now - day * 14, rng.below(3) == 0)
  var uses = List<Moment>()
  for n in 0..=(now - opens) / day {
    if not working.has(n % 7) or (is_changed and opens + day * n + open_for < since) { continue }
    uses.extend(habit.draw_day(edit rng, open_for).map(time => opens + day * n + time))
  }

  if is_changed {
    step = 1m * (1 + rng.below([60, 1_440, 50_000][rng.below(3)]))
    uses.extend(List.filled_by(rng.below(100), n => since - 1s - step * n))
  }

  uses.retain(at => at <= now)
  if rng.below(2) == 0 { uses.sort() } else { rng.shuffle(edit uses) }
  every = told(uses, now, now + day).rhythm?.every_seconds
  expect every is some(seconds) and 43_200 <= seconds <= 129_600

  // Rule 9 holds too, with each day as a run, unless six happen to be evenly a day and a half
  // apart.
  days = uses.filter(at => at >= since - day).sorted().chunks_by(at => (at - opens) / day)
  too_soon = gap_end(days.map(of_day => of_day[0]))
  is_steady = (every else panic("it has a rhythm")) >= 124_200
  expect is_steady or now >= too_soon or told(uses, now, too_soon).expected_before_deadline != true
}
