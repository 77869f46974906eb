import messages

with Intl = messages.English {}

fn labels(from: Str, to: Str) -> List<Text> {
  (first, last) = (Date.parse(from) else never, Date.parse(to) else never)
  along(Span { from: first.day_number(), to: last.day_number() }).map(tick => tick.label)
}

test "a short axis has Mondays, and a longer one has months, quarters or years" {
  expect labels("2027-03-01", "2027-03-28") == ["Mar 1", "Mar 8", "Mar 15", "Mar 22"]
  expect labels("2027-03-02", "2027-07-01") == ["Apr 2027", "May 2027", "Jun 2027", "Jul 2027"]
  expect labels("2027-03-02", "2028-05-01")
    == ["Apr 2027", "Jul 2027", "Oct 2027", "Jan 2028", "Apr 2028"]
  expect labels("2027-03-02", "2034-05-01") == ["Jan 2028", "Jan 2030", "Jan 2032", "Jan 2034"]
}

test "an axis has from two to six labels" (start: u8, length: u16) {
  from = 21_000 + Int(start)
  expect 2 <= along(Span { from, to: from + 27 + Int(length) % 9_000 }).size <= 6
}

test "twelve weeks from Monday to Monday don't get a seventh label" {
  expect labels("2028-01-31", "2028-04-24") == ["Feb 2028", "Mar 2028", "Apr 2028"]
}

// Generated lengths seldom land where Mondays give way to months.
test "every axis of up to four months has from two to six labels, whichever day it starts on" {
  for from in 21_000..21_014 {
    for length in 27..=120 {
      expect 2 <= along(Span { from, to: from + length }).size <= 6
    }
  }
}
