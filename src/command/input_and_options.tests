// Which logs and options are refused, and how a run ends.
import random
import server/scenarios { run_command, start_command, write_file }
import ../main { Rows, header, listed, log_of, log_of_rows, printed, refused, run_on, with_tool }
import ../samples { SmallHold }

// The log

test "bad input is refused before anything is printed" with scenarios {
  with_tool(() => {
    expect run_command("log.csv")
      == refused(1, `"wings" has no holding time: give --hold, or list it in --holds`)
    expect run_on(log_of(["10:00,wings,cook,1", "10:01,,sale,1"]), "--hold 1h")
      == refused(1, "standard input, line 3: the product is blank")
    expect run_command("log.csv --holds log.csv")
      == refused(1, `log.csv, line 1: the header has no "hold" column`)
    expect run_on(log_of(["10:00,wings,count,3", "10:00,wings,count,2"]), "--hold 1h")
      == refused(1, `standard input, line 3: "wings" is counted as both 3 and 2 in one second`)
    write_file("latin.csv", [u8(0xe9)])
    expect run_command("latin.csv") == refused(1, "latin.csv isn't UTF-8")
    expect run_command("missing.csv") == refused(2, `"missing.csv": no such file or folder`)
    expect run_command("log.csv --hold {each("0s", "1.5s", "120")}").exit_code == 2
  })
}

test "a missing holding time is reported before mixed offsets" with scenarios {
  log = log_of(["2027-01-09T08:00+09:00,karaage,cook,2", "2027-01-09T03:00Z,croquette,cook,1"])
  with_tool(() => {
    write_file("holds.csv", "product,hold\nkaraage,2h\n")
    expect run_on(log, "--holds holds.csv --emptied 23:00 --receipts")
      == refused(1, `"croquette" has no holding time: give --hold, or list it in --holds`)
  })
}

test "an export's own columns, capitals, offsets and fractions of a second are read"
    with scenarios {
  log = [
    "\u{feff}Quantity, Event ,PRODUCT,Time\r\n",
    "3,Cook,karaage,2027-01-08T23:00:00.1Z\r\n",
    "1,SALE, karaage ,2027-01-09T01:00:00.9Z\r\n",
    "1,sale,karaage,2027-01-09T01:00:01Z\r\n",
    "1,sale,karaage,2027-01-09T11:00+09:00\r\n",
  ].join("")
  with_tool(() => {
    expect run_on(log, "--hold 2h --receipts")
      == listed(["10:00:01+09:00,karaage,1", "11:00:00+09:00,karaage,1"])
  })
}

test "a log of two stores is refused" with scenarios {
  log = """
    Store,time,product,event,quantity
    Ueno,2027-01-09 08:00,karaage,cook,2
    Kanda,2027-01-09 10:30,karaage,cook,2
    Ueno,2027-01-09 11:00,karaage,sale,2
    """
  message = `the log has two stores, "Ueno" and "Kanda": give each a log of its own`
  with_tool(() => {
    expect run_on(log, "--hold 2h{each(" --receipts", " --json", "")}")
      == refused(1, "standard input, line 3: {message}")
  })
}

test "spaces and blank cells don't make a second store, and nor do other columns" with scenarios {
  log = """
    time,product,event,quantity,store,till
    2027-01-09T07:00+09:00,karaage,cook,2,Ueno,1
    2027-01-09T10:00+09:00,karaage,sale,2, Ueno ,2
    2027-01-10T07:00+09:00,karaage,discard,1,,3
    """
  with_tool(() => {
    expect run_on(log, "--hold 2h --emptied 23:00 --receipts")
      == listed(["10:00:00+09:00,karaage,2"])
  })
}

test "shuffling the rows changes nothing that's printed" (
  rows: Rows,
  hold: SmallHold,
  has_offsets: Bool,
  seed: u64,
) with scenarios {
  var shuffled = copy rows, rng = random.new(seed)
  rng.shuffle(edit shuffled)
  log = log_of_rows(rows, has_offsets)
  shuffled_log = log_of_rows(shuffled, has_offsets)
  with_tool(() => {
    for options in ["--hold {hold}m", "--hold {hold}m --lookback 2m --json"] {
      expect printed(shuffled_log, options) == printed(log, options)
    }

    list = "--hold {hold}m --lookback 2m --receipts"
    expect run_on(shuffled_log, list) == run_on(log, list)
  })
}

// The options

test "a daily time in any other form is a wrong option" with scenarios {
  with_tool(() => {
    expect run_command("log.csv --hold 1h --emptied {each("24:00", "9:00")}")
      == refused(2, "--emptied: must be HH:MM, from 00:00 to 23:59 (see --help)")
    expect run_command("log.csv --hold 1h --open {each("06:00-06:00", "6-22")}")
      == refused(2, "--open: must be HH:MM-HH:MM, with two different times (see --help)")
  })
}

test "a length of time has to have a unit, and be whole seconds" with scenarios {
  (option, problem) = each(
    ("--hold 0s", "--hold: must be whole seconds, and more than 0"),
    ("--hold 1.5s", "--hold: must be whole seconds, and more than 0"),
    ("--hold 120", "--hold has to be a length of time, such as 250ms, 30s or 1h30m"),
    ("--lookback 1.5s", "--lookback: must be whole seconds, and not negative"),
    ("--lookback -1h", "--lookback has to be a length of time, such as 250ms, 30s or 1h30m"),
  )
  with_tool(() => {
    expect run_command("log.csv {option}") == refused(2, "{problem} (see --help)")
  })
}

test "an option that's given twice is a wrong option" with scenarios {
  (name, first, second) = each(
    ("--emptied", "14:00", "23:00"),
    ("--holds", "holds.csv", "other.csv"),
    ("--hold", "2h", "9h"),
    ("--lookback", "1h", "6h"),
    ("--open", "06:00-11:00", "12:00-22:00"),
  )
  log = log_of(["12:00,karaage,cook,2", "17:00,karaage,sale,2"])
  with_tool(() => {
    write_file("other.csv", "product,hold\ncroquette,3h\n")
    hold = if name == "--hold" { "" } else { "--hold 2h" }
    again = each("{name} {second}", "{name} {first}", "{name}={second}")
    run = run_on(log, "{hold} {name} {first} --receipts {again}")
    expect (run.exit_code, run.stdout) == (2, "") and run.stderr.contains("{name} was given twice")
  })
}

test "--receipts with --json is a wrong option" with scenarios {
  with_tool(() => {
    run = run_on(log_of(["08:00,karaage,cook,2"]), "--hold 2h --receipts --json")
    expect (run.exit_code, run.stdout) == (2, "")
    expect run.stderr.contains("--receipts can't be used with --json")
  })
}

test "--help explains each option" with scenarios {
  with_tool(() => {
    help = run_command("--help").stdout
    options = help.lines().filter(line => line.starts_with("  --"))
    expect options.size == 7 and options.all(line => line.words().count() > 5)
  })
}

// The output

test "a reader that goes away ends the tool with 141" with scenarios {
  with_tool(() => {
    process = start_command("log.csv --hold 1h{each("", " --receipts")}")
    process.close_output()
    expect process.wait_for_exit(1m) == 141
  })
}
