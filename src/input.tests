import ./samples { Sample, cook, count, discard, sale }

const header = "time,product,event,quantity\n"

fn refusal(text: Str) -> Text {
  _ = read_log(text) catch e { return "{e.line}: {e.message}" }
  "accepted"
}

test "records are grouped by product, and the latest ends the log" {
  log = read_log(
    header + """
      1970-01-01 00:03,wings,discard,1
      1970-01-01 00:01,"rolls, spring",cook,6
      1970-01-01 00:02,wings,sale,0
      """
  )
  expect log.products
    == Map.of_pairs([("wings", [discard(180, 1), sale(120, 0)]), ("rolls, spring", [cook(60, 6)])])
  expect log.end == 180
}

test "a spreadsheet's export is read" {
  log = read_log(
    "\u{feff}Till, Quantity,Event,Product,Time\r\n7, 2, Sale, wings ,1970-01-01 00:01\r\n"
  )
  expect log.products == Map.of_pairs([("wings", [sale(60, 2)])])
}

test "any kind of space around a name is ignored" {
  space = each("\u{3000}", "\u{a0}")  // A full-width space, and a no-break one.
  log = read_log(
    "time,product{space},event,quantity\n"
      + "1970-01-01 00:01,からあげ,cook,2\n1970-01-01 00:02,からあげ{space},sale,2\n"
  )
  expect log.products == Map.of_pairs([("からあげ", [cook(60, 2), sale(120, 2)])])
  expect read_holds("product,hold\n{space}からあげ,2h") == Map.of_pairs([("からあげ", 7200)])
  expect refusal(header + "2027-01-09 10:30,{space},sale,1") == "2: the product is blank"
}

test "the zone is the latest record's, in any order" {
  rows = ["1970-01-01 02:00+02:00,a,cook,1", "1970-01-01 01:00+01:00,a,cook,1"]
  expect read_log(header + rows.join("\n")).zone == :offset(120)
  expect read_log(header + rows.reversed().join("\n")).zone == :offset(120)
}

test "a bad row is refused, with its line" {
  expect refusal("") == `1: the header has no "time" column`
  expect refusal("time,product,event\n") == `1: the header has no "quantity" column`
  expect refusal(header + "noon,a,cook,1")
    == `2: the time is "noon", but should be a time such as 2027-01-09 10:30`
  expect refusal(header + "2027-01-09 10:30,a,refund,1")
    == `2: the event is "refund", but should be cook, sale, discard or count`
  expect refusal(header + "2027-01-09 10:30,a,sale,-1")
    == `2: the quantity is "-1", but should be a whole number of pieces, 0 or more`
  expect refusal(header + "2027-01-09 10:30, ,sale,1") == "2: the product is blank"
  expect refusal(header + "2027-01-09 10:30,a,sale").starts_with("2: ")
  expect refusal(header + "2027-01-09 10:30,a,cook,1\n2027-01-09 10:31Z,a,sale,1")
    == "3: times with and without a UTC offset can't be mixed"
  expect refusal(header + "2027-01-09 10:30,a,cook,{Int.max_value()}\n2027-01-09 10:31,a,sale,1")
    == "3: the quantities add up to more than 9223372036854775807"
}

test "a row with several faults is refused for the first, in a fixed order" {
  start = "store,{header}Ueno,2027-01-09 10:30,a,count,1\n"
  huge = Int.max_value()

  // Each row mends one more of the first row's faults.
  (row, problem) = each(
    ("Kanda,noon,,refund,-1", "the log has two stores"),
    ("Ueno,noon,,refund,-1", "the time is"),
    ("Ueno,2027-01-09 10:30Z,,refund,-1", "the event is"),
    ("Ueno,2027-01-09 10:30Z,,count,-1", "the quantity is"),
    ("Ueno,2027-01-09 10:30Z,,count,{huge}", "the quantities add up"),
    ("Ueno,2027-01-09 10:30Z,,count,2", "times with and without a UTC offset"),
    ("Ueno,2027-01-09 10:30,,count,2", "the product is blank"),
    ("Ueno,2027-01-09 10:30,a,count,2", `"a" is counted as both`),
  )
  expect refusal(start + row).starts_with("3: {problem}")
}

test "a product's counts in one second have to be equal" {
  first = header + "1970-01-01 00:01Z,wings,count,3\n1970-01-01 00:01Z,rolls,count,2\n"
  expect read_log(
    first + "1970-01-01 00:01Z,wings,Count,3\n1970-01-01 00:01:01Z,wings,count,2"
  ).products["wings"] == [count(60, 3), count(60, 3), count(61, 2)]
  expect refusal(first + "1970-01-01 {each("00:01:00.9Z", "09:01+09:00")},wings,count,2")
    == `4: "wings" is counted as both 3 and 2 in one second`
}

test "holding times are read by product" {
  expect read_holds("product,hold\nwings,2h\nrolls,1h30m\n")
    == Map.of_pairs([("wings", 7200), ("rolls", 5400)])
  expect read_holds("product,hold\nwings,{each("120", "0s", "-1h", "1.5s", "")}") fails BadInput {
    line: 2,
    ..,
  }

  expect read_holds("product,hold\nwings,2h\nwings,3h") fails BadInput { line: 3, .. }
}

// Ways to fill a cell of the store column, and the store that each names.
table StoreCell | written: Str  | store: Str {
  empty         | ""            | ""
  spaces        | " \u{3000}"   | ""
  ueno          | "Ueno"        | "Ueno"
  padded        | "\u{a0}Ueno " | "Ueno"
  quoted        | `"Ueno"`      | "Ueno"
  lowercase     | "ueno"        | "ueno"
  longer        | "Ueno 2"      | "Ueno 2"
}

test "a log is read as one hot case just when its rows name at most one store" (
  rows: List<(StoreCell, Sample)>,
) {
  var plain: Text = header, text = "{each("store", "STORE", " Store ")},{header}"
  for index, (cell, sample) in rows {
    // Each row has a product of its own, since stores needn't sell the same things.
    row = "1970-01-01 00:{sample.at.zero_pad(2)},p{index},{sample.event.name},{sample.pieces}\n"
    plain.add(row)
    text.add("{cell.written},{row}")
  }

  stores = rows.map(((cell, _)) => cell.store)
  named = Set.of(stores.filter(store => store != "")).keys()
  if named.size <= 1 {
    expect read_log(text) == read_log(plain)
    return
  }

  line = 2 + (stores.find(named[1]) else panic("a row named it"))
  expect refusal(text)
    .starts_with("{line}: the log has two stores, \"{named[0]}\" and \"{named[1]}\"")
}
