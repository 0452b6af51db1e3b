// When a client has used a credential, in a fixed amount of space.
//
// Keeping only the latest uses won't do, since one busy run of a monthly job would push out every
// earlier month. So this keeps the silences between uses that say the most: short ones while
// they're recent, and long ones for much longer.
import server/store

const max_spans = 64

// One use, or several whose silences have been forgotten.
pub data Span { first: Moment, last: Moment }

pub fn Span.length(self) -> Duration { @last - @first }

// The spans are oldest first, with a silence between each and the next.
pub type History { pub readonly spans: List<Span> = [] }
  claim @spans.size <= max_spans
  claim every span in @spans { span.first <= span.last }
  claim every i in 1..@spans.size { @spans[i - 1].last < @spans[i].first }

pub History is store.Row
pub History is Equal

pub fn History.empty() -> History { History {} }

spec fn are_in_order(spans: [Span]) -> Bool {
  (every span in spans { span.first <= span.last })
    and every i in 1..spans.size { spans[i - 1].last < spans[i].first }
}

spec fn is_covered(spans: [Span], at: Moment) -> Bool {
  any span in spans { span.first <= at <= span.last }
}

pub spec fn History.covers(self, at: Moment) -> Bool { is_covered(@spans, at) }

pub fn History.last_use(self) -> Moment? {
  claim every at: Moment {
    if @covers(at) { result is some(last) and at <= last }
  }

  @spans.last()?.last
}

// Uses may come in any order, and a repeat changes nothing.
pub fn History.add(edit self, at: Moment) {
  claim @covers(at)
  claim every earlier: Moment {
    if (old self).covers(earlier) { @covers(earlier) }
  }

  index = @spans.partition_point(span => span.last < at)
  if @spans.get(index) is some(next) and next.first <= at { return }
  @spans.insert(index, Span { first: at, last: at })
  if @spans.size > max_spans { forget_a_silence(edit @spans) }
}

// Joins the two spans whose silence is the shortest for its age.
fn forget_a_silence(edit spans: List<Span>) {
  proved require spans.size >= 2 and are_in_order(spans)
  claim spans.size == old spans.size - 1 and are_in_order(spans)
  claim every at: Moment {
    if is_covered(old spans, at) { is_covered(spans, at) }
  }

  latest = spans[spans.size - 1].last
  var chosen = 1, highest = 0
  for i in 1..spans.size {
    began = spans[i - 1].last
    age_in_lengths = (latest - began) / (spans[i].first - began)
    if age_in_lengths > highest {
      chosen = i
      highest = age_in_lengths
    }
  }

  spans[chosen - 1].last = spans[chosen].last
  spans.remove(chosen)
}
