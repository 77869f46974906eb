import messages

with Intl = messages.English {}

fn labels(from: Str, to: Str) -> List<Text> {
  (first, last) = (Date.parse(from) else never, Date.parse(to) else never)
  along(Span { from: first.day_number(), to: last.day_number() }).map(tick => tick.label)
}

test "a short axis has Mondays, and a longer one has months, quarters or years" {
  expect labels("2027-03-01", "2027-03-28") == ["Mar 1", "Mar 8", "Mar 15", "Mar 22"]
  expect labels("2027-03-02", "2027-07-01") == ["Apr ’27", "May ’27", "Jun ’27", "Jul ’27"]
  expect labels("2027-03-02", "2028-05-01")
    == ["Apr ’27", "Jul ’27", "Oct ’27", "Jan ’28", "Apr ’28"]
  expect labels("2027-03-02", "2034-05-01") == ["Jan ’28", "Jan ’30", "Jan ’32", "Jan ’34"]
}

test "an axis has from two to six labels" (start: u8, length: u16) {
  from = 21_000 + Int(start)
  expect 2 <= along(Span { from, to: from + 27 + Int(length) % 9_000 }).size <= 6
}
