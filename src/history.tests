import random

const start = Moment.epoch()

test "in any order, every use is in one of a few spans that are in order" (seed: u64) {
  var rng = random.new(seed), history = History.empty()
  uses = List.filled_by(200, _ => start + 1s * rng.below(1 << (1 + rng.below(24))))
  for at in uses { history.add(at) }

  spans = history.spans
  expect spans.size <= 64
  expect uses.all(at => spans.count(span => span.first <= at <= span.last) == 1)
  expect spans.all(span => uses.has(span.first) and uses.has(span.last))
  for i in 1..spans.size { expect spans[i - 1].last < spans[i].first }

  var again = copy history
  for at in uses { again.add(at) }
  expect again == history
}

test "a busy run doesn't push out the earlier months" {
  var history = History.empty()
  for month in 0..12 {
    for second in 0..500 { history.add(start + 720h * month + 1s * second) }
  }

  for month in 0..12 {
    expect history.spans.any(span => span.first == start + 720h * month)
  }
}
