// When a client has used a credential, in a fixed amount of space.
//
// Keeping only the latest uses won't do, since one busy run of a monthly job would push out every
// earlier month. So this keeps the silences between uses that say the most: short ones while
// they're recent, and long ones for much longer.
import server/store

const max_spans = 64

// One use, or several whose silences have been forgotten.
pub data Span { first: Moment, last: Moment }

pub fn Span.length(self) -> Duration { @last - @first }

// The spans are oldest first, with a silence between each and the next.
pub type History { pub readonly spans: List<Span> = [] }
pub History is store.Row
pub History is Equal

pub fn History.empty() -> History { History {} }

// Uses may come in any order, and a repeat changes nothing.
pub fn History.add(edit self, at: Moment) {
  index = @spans.partition_point(span => span.last < at)
  if @spans.get(index) is some(next) and next.first <= at { return }
  @spans.insert(index, Span { first: at, last: at })
  if @spans.size > max_spans { @forget_a_silence() }
}

// Joins the two spans whose silence is the shortest for its age.
fn History.forget_a_silence(edit self) {
  latest = @spans[@spans.size - 1].last
  var chosen = 1, highest = 0
  for i in 1..@spans.size {
    began = @spans[i - 1].last
    age_in_lengths = (latest - began) / (@spans[i].first - began)
    if age_in_lengths > highest {
      chosen = i
      highest = age_in_lengths
    }
  }

  @spans[chosen - 1].last = @spans[chosen].last
  @spans.remove(chosen)
}
