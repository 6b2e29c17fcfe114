test "a name is quoted only if it has a comma, a double quote or a line break" {
  expect cell("wings, hot") == `"wings, hot"`
  expect cell(`6" "sub"`) == `"6"" ""sub"""`
  expect cell("hot\nwings") == "\"hot\nwings\""
  expect cell("hot\rwings") == "\"hot\rwings\""

  plain = each("hot wings", "からあげ", "a\tb;'c'", "=wings", "\u{feff}wings")
  expect cell(plain) == plain
}

test "a name can't add a line to the message about what's left out" {
  sales = Unlisted { product: "hot\nwings", verdict: each(Verdict.all), pieces: 1 }
  expect sales.message().lines().size == 1
}
