// The times that tests share.
import time

// A time in UTC, such as "2027-01-07T09", "2027-01-07T09:30" or "2027-01-07T09:30:15.5". A date
// alone is at 02:00, when most of the tests' jobs run.
pub fn on(text: Str) -> Moment {
  (date, given) = text.cut('T')
  clock = given else "02"
  time.parse("{date}T{clock}{":00".repeat(2 - clock.count(":"))}Z") else panic("a bad time")
}

// Several of those. One that has no year is in that of the one before, as in "2026-11-05 12-05".
pub fn on_each(texts: Str) -> List<Moment> {
  var times = List<Moment>(), year = ""
  for text in texts.words() {
    has_year = text.count("-") == 2
    if has_year { year = text[..4] }
    times.push(if has_year { on(text) } else { on("{year}-{text}") })
  }

  times
}

pub fn regular(first: Moment, interval: Duration, count: Int) -> List<Moment> {
  List.filled_by(count, i => first + interval * i)
}

test "a time may leave out its year, its hour, its minutes or its seconds" {
  expect on_each("2026-12-05 12-06T09 2027-01-07T09:30 01-08T09:30:15").map(at => "{at}") == [
    "2026-12-05T02:00:00.000Z",
    "2026-12-06T09:00:00.000Z",
    "2027-01-07T09:30:00.000Z",
    "2027-01-08T09:30:15.000Z",
  ]
}
