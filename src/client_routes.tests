import random
import time
import ./client { Use }
import ./credential { Rotation }

const day = 24h

// What the owner is told of a client with these uses.
fn told(uses: [Moment], now: Moment, deadline: Moment) -> ClientResponse {
  var job = Client.first_seen(Use { version: 1, at: uses[0] }, now)
  for at in uses { job.record(Use { version: 1, at }, now) }
  rotation = Rotation { started_at: now, deadline }
  describe("job", job, Credential { name: "db", version: 2, rotation }, now)
}

type Uneven =
  | in_the_last_week
  | twice_a_month
  | on_the_1st_and_16th
  | on_working_days
  | twice_a_week

// Returns when each of three years' runs begins.
fn Uneven.draw_starts(self, edit rng: random.Rng) -> List<Moment> {
  first = Moment.epoch() + day * (20_000 + rng.below(365)) + 1h * rng.below(24)
  (date, apart, days_a_week) = (1 + rng.below(8), 8 + rng.below(13), 4 + rng.below(2))
  List.filled_by(3 * 365, n => first + day * n).filter(at => {
    (of_week, of_month) = ((at - first) / day % 7, time.date(at).day)
    match self {
      :in_the_last_week => of_week == 0 and time.date(at + day * 7).day < of_month
      :twice_a_month => of_month == date or of_month == date + apart
      :on_the_1st_and_16th => of_month == 1 or of_month == 16
      :on_working_days => of_week < days_a_week
      :twice_a_week => of_week == 0 or of_week == 3
    }
  })
}

type Runs = Int where 2 <= it <= 30

test "a job with uneven gaps is promised once its longest has ended, and then it does come" (
  kind: Uneven,
  runs: Runs,
  seed: u64,
) {
  var rng = random.new(seed)
  starts = kind.draw_starts(edit rng)
  (latest, next, calls) = (starts[runs - 1], starts[runs], each(1, 10))
  uses = starts[..runs].flat_map(start => List.filled_by(calls, i => start + 1m * i))
  now = latest + 10m + (next - latest) * rng.below(10) / 10

  recent = starts[..runs].last_items(6)
  gaps = List.filled_by(recent.size - 1, i => recent[i + 1] - recent[i])
  for gap in gaps + [next - latest] {
    for deadline in [latest + gap, latest + gap + 1s].filter(at => at > now) {
      answer = told(uses, now, deadline)
      expected: Bool? = match answer.next_expected_at {
        some(at) if at >= deadline => false
        some(_) if gaps.all(other => latest + other < deadline) => true
        else => none
      }

      expect answer.expected_before_deadline == expected

      // Six runs are enough to show each of these jobs' longest gap.
      if runs >= 6 and answer.expected_before_deadline == true { expect next < deadline }
    }
  }
}
