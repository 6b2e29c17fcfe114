fn rewritten(text: Str) -> Text? {
  (at, zone) = try parse(text)
  zone.format(at)
}

test "a time is written back in its own zone" {
  expect rewritten("2027-01-09 10:30") == "2027-01-09T10:30:00"
  expect rewritten("2027-01-09T10:30:15.999") == "2027-01-09T10:30:15"
  expect rewritten("2027-01-09T10:30+09:00") == "2027-01-09T10:30:00+09:00"
  expect rewritten("2027-01-09 10:30:15-05:00") == "2027-01-09T10:30:15-05:00"
  expect rewritten("0000-01-01T00:00:00Z") == "0000-01-01T00:00:00Z"
  expect rewritten("9999-12-31 23:59:59") == "9999-12-31T23:59:59"
}

test "an offset moves the moment" { expect parse("1970-01-01T09:01+09:00") == (60, :offset(540)) }

test "what isn't a time is refused" {
  expect parse(
    each("", "10:30", "2027-01-09", "2027-02-30 10:30", "2027-01-09 25:00", "２０２７年１月")
  ) is none
}

test "no text makes the parser panic" (text: Text) { _ = parse(text) }

expect whole_seconds(90m) == 5400
expect whole_seconds(1.5s) is none
expect whole_seconds(-1s) is none
expect format_length(0) == "0s"
expect format_length(7200) == "2h"
expect format_length(90_061) == "25h1m1s"
