// The list of overdue sales that --receipts prints.
import csv
import server/scenarios { CommandResult, run_command, write_file }
import ../main {
  Rows, example_holds, example_log, header, left_out, listed, log_of, log_of_rows, minute_of,
  mixed_offsets, printed, reports_in, run_on, with_tool,
}
import ../samples { SmallHold }

data Receipt is csv.Csv { time: Text, product: Text, pieces: Int }

test "--receipts lists each second's overdue sales" with scenarios {
  with_tool(() => {
    log = log_of([
      "10:00,karaage,cook,6", "11:00,karaage,sale,1", "12:00,karaage,sale,1",
      "12:00:01,karaage,sale,1", "12:10,karaage,sale,2", "12:30,karaage,discard,1",
    ])
    expect run_on(log, "--hold 2h --receipts")
      == listed(["12:00:01,karaage,1", "12:10:00,karaage,2"])
  })
}

test "a row leaves out the pieces that can have been fresh" with scenarios {
  with_tool(() => {
    log = log_of(["08:00,karaage,cook,2", "11:00,karaage,cook,2", "11:30,karaage,sale,3"])
    expect run_on(log, "--hold 2h --receipts") == listed(["11:30:00,karaage,1"])
  })
}

test "the header is printed even if no row follows" with scenarios {
  with_tool(() => {
    in_time = log_of([
      "08:00,karaage,cook,3", "09:00,karaage,sale,1", "11:00,karaage,cook,2",
      "11:30,karaage,sale,2", "12:00,karaage,discard,2",
    ])
    expect run_on(each(in_time, header), "--hold 2h --receipts") == listed([])
  })
}

test "rows are by time and then by product, whatever the opening hours" with scenarios {
  with_tool(() => {
    write_file("holds.csv", "product,hold\ncroquette,3h\n")
    log = log_of([
      `12:00,"wings, ""hot""",sale,1`,
      "12:00,croquette,sale,1",
      "08:00,croquette,cook,5",
      `08:00,"wings, ""hot""",cook,2`,
      "10:30,croquette,sale,1",
      `10:30,"wings, ""hot""",sale,1`,
      "12:00,croquette,sale,2",
    ])
    expect run_on(log, "--holds holds.csv --hold 2h --receipts --open 06:00-11:00") == listed([
      `10:30:00,"wings, ""hot""",1`,
      "12:00:00,croquette,3",
      `12:00:00,"wings, ""hot""",1`,
    ])
  })
}

test "a suspect sale is left out, unless --emptied or --lookback makes it overdue" with scenarios {
  mixed = log_of([
    "2027-01-09T08:00:00+09:00,karaage,cook,2",
    "2027-01-09T09:00:00+09:00,karaage,sale,1",
    "2027-01-09T02:00:00Z,karaage,sale,1",
    "2027-01-10T09:00:00+09:00,karaage,discard,1",
  ])
  local = mixed.replace("02:00:00Z", "11:00:00+09:00")
  with_tool(() => {
    options = "--hold 2h --receipts"
    overdue = listed(["11:00:00+09:00,karaage,1"])
    expect run_on(mixed, options)
      == CommandResult { ..listed([]), stderr: left_out("1 suspect sale", "karaage") }
    expect run_on(mixed, "{options} --lookback 6h") == overdue
    expect run_on(local, "{options} --emptied 23:00") == overdue
    expect run_on(mixed, "{options} --emptied 23:00") == mixed_offsets("+00:00", "+09:00")
  })
}

test "a sale that can have been in time isn't listed, though the summary counts it" with scenarios {
  with_tool(() => {
    write_file("log.csv", example_log)
    write_file("holds.csv", example_holds)
    expect run_command("log.csv --holds holds.csv --receipts")
      == CommandResult { ..listed([]), stderr: left_out("1 overdue sale", "croquette") }

    // Either sale of wings could have had the fresh pieces, and either pie the unlogged one.
    log = log_of([
      "08:00,wings,cook,4", "10:00,wings,cook,2", "10:10,wings,sale,3", "10:20,wings,sale,3",
      "08:00,pies,cook,2", "10:00,pies,sale,1", "12:00,pies,sale,1", "14:00,pies,discard,1",
    ])
    expect run_on(log, "--hold 1h --receipts") == CommandResult {
      ..listed(["10:10:00,wings,1", "10:20:00,wings,1"]),
      stderr: left_out("1 overdue sale", "pies")
        + left_out("1 suspect sale", "pies")
        + left_out("2 overdue sales", "wings"),
    }
  })
}

test "with --lookback, the list can have a sale that the report calls suspect" with scenarios {
  log = log_of([
    "08:00,karaage,cook,2", "11:00,karaage,sale,1", "18:00,karaage,sale,1", "19:00,karaage,sale,2",
  ])
  with_tool(() => {
    expect run_on(log, "--hold 2h --lookback 1h --receipts") == CommandResult {
      ..listed(["11:00:00,karaage,1"]),
      stderr: left_out("1 overdue sale", "karaage"),
    }

    expect printed(log, "--hold 2h --lookback 1h").contains("T11:00:00  suspect ")
  })
}

test "a list that leaves out suspect sales says so" with scenarios {
  log = log_of([
    "2027-01-09 08:00,karaage,cook,1",
    "2027-01-09 14:00,karaage,sale,1",
    "2027-02-09 14:00,karaage,discard,1",
  ])
  with_tool(() => {
    expect run_on(log, "--hold 2h --receipts")
      == CommandResult { ..listed([]), stderr: left_out("1 suspect sale", "karaage") }
    expect run_on(log.replace(",1", ",1200"), "--hold 2h --receipts").stderr
      == left_out("1,200 suspect sales", "karaage")
  })
}

test "--receipts refuses what the report does, and prints no header" with scenarios {
  with_tool(() => {
    command = each("log.csv", "holds.csv --hold 1h", "missing.csv", "log.csv --hold 1h --open 6-22")
    run = run_command("{command} --receipts")
    expect run == run_command(command) and run.exit_code != 0 and run.stdout == ""
  })
}

test "the rows are in order, were sold, and make up each summary with what's left out" (
  rows: Rows,
  hold: SmallHold,
  lookback: SmallHold,
) with scenarios {
  with_tool(() => {
    options = "--hold {hold}m{each("", " --lookback {lookback}m", " --emptied 10:08")}"
    log = log_of_rows(rows)
    run = run_on(log, "{options} --receipts")
    list = csv.decode<Receipt>(run.stdout, ',')
    for index, receipt in list {
      sales = rows.filter(row => {
        row.product.name == receipt.product
          and row.sample.event == :sale
          and row.sample.at == minute_of(receipt.time)
      })

      expect 0 < receipt.pieces <= sales.sum(row => Int(row.sample.pieces))
      expect index == 0
        or (list[index - 1].time, list[index - 1].product) < (receipt.time, receipt.product)
    }

    var notes = ""
    for report in reports_in(printed(log, "{options} --json")) {
      own = list.filter(receipt => receipt.product == report.product)
      unlisted = report.totals.overdue - own.sum(receipt => receipt.pieces)
      if unlisted != 0 {
        notes.add(left_out(unlisted.with_noun("overdue sale", "overdue sales"), report.product))
      }

      suspect = report.totals.suspect
      if suspect != 0 {
        notes.add(left_out(suspect.with_noun("suspect sale"), report.product))
      }
    }

    expect (run.exit_code, run.stderr) == (0, notes)
  })
}
