expect parse_time("00:00") == 0
expect parse_time("06:30") == 23_400
expect parse_time("23:59") == 86_340

test "a time of day has just the form HH:MM" {
  expect parse_time(
    each(
      "",
      "24:00",
      "23:60",
      "6:00",
      "06:0",
      "0600",
      "06:00:00",
      "+6:00",
      "06:-0",
      " 06:00",
      "06:00Z",
      "０６:００",
    )
  ) is none
}

expect parse_hours("18:00-02:00") == Hours { opens: 64_800, closes: 7200 }

test "opening hours are two different times" {
  expect parse_hours(each("06:00-06:00", "06:00", "06:00-", "06:00-24:00", "06:00-07:00-08:00"))
    is none
}

test "no text makes the parsers panic" (text: Text) {
  _ = parse_time(text)
  _ = parse_hours(text)
}

expect next(100, 100) == 100
expect next(100, 101) == day + 100
expect next(100, -day - 5) == 100 - day
