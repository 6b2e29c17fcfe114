expect parse_time("00:00") == 0
expect parse_time("06:30") == 23_400
expect parse_time("23:59") == 86_340

test "a time of day has just the form HH:MM" {
  expect parse_time(
    each(
      "",
      "24:00",
      "23:60",
      "6:00",
      "06:0",
      "0600",
      "06:00:00",
      "+6:00",
      "06:-0",
      " 06:00",
      "06:00Z",
      "０６:００",
    )
  ) is none
}

test "no text makes the parser panic" (text: Text) { _ = parse_time(text) }

expect next(100, 100) == 100
expect next(100, 101) == day + 100
expect next(100, -day - 5) == 100 - day
