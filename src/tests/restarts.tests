// What a restart decides about a sale that was interrupted.
import server/scenarios { main_host, write_file }
import ./helpers/audit { audit }
import ./helpers/shop { journal_bytes, run_till, with_shop }

// Cuts the power before a stage is saved, and returns the lines that the restart prints.
fn restart_after_cut(commands: Str, stage: Str) -> List<Text> {
  expect run_till(commands, "--cut-before {stage}").exit_code == 137
  main_host().power_loss()
  restart = run_till("")
  expect restart.exit_code == 0
  expect run_till("").stdout == ""  // Nothing is left for a second restart.
  restart.stdout.lines().map(line => "{line}")
}

test "a restart reverses a request whose approval wasn't saved" with scenarios {
  with_shop(() => {
    expect restart_after_cut("sale 5; card ann", "approved") == [
      "sale 1-1: left unfinished, decided to cancel",
      "sale 1-1: canceled",
      "1-1-1 ann 5.00: reversed",
    ]
  })
}

test "a restart reverses every part of a half-paid bill" with scenarios {
  stage = each("unanswered", "reversed")
  with_shop(() => {
    expect restart_after_cut("sale 5; card ann 2; card silent", stage).last_items(2)
      == ["1-1-1 ann 2.00: reversed", "1-1-2 silent 3.00: reversed"]
  })
}

test "a restart confirms a paid bill, and prints its receipt" with scenarios {
  with_shop(() => {
    lines = restart_after_cut("sale 5; card ann 2; card bob", "confirmed")
    expect lines.first_items(3) == [
      "sale 1-1: left unfinished, decided to confirm",
      "1-1-1 ann 2.00: confirmed",
      "1-1-2 bob 3.00: confirmed",
    ]

    expect lines.has("RECEIPT 1-1")
  })
}

test "a restart marks a receipt as a copy if it may have come out already" with scenarios {
  (stage, title) = each(("printing", "RECEIPT 1-1"), ("printed", "RECEIPT 1-1 (COPY)"))
  with_shop(() => {
    lines = restart_after_cut("sale 5; card ann", stage)
    expect lines[0] == "sale 1-1: left unfinished, decided to reprint"
    expect lines[2] == title
  })
}

test "a receipt is a copy each time that the power fails again" with scenarios {
  with_shop(() => {
    first = run_till("sale 5; card declined; card ann", "--cut-before printed").stdout
    original = first.lines().last_items(5).join("\n")
    expect original.contains("RECEIPT 1-1\n")
    for _ in 0..3 {
      main_host().power_loss()
      again = run_till("", "--cut-before printed").stdout
      expect again.lines()[1..].join("\n") == original.replace("1-1", "1-1 (COPY)")
    }
  })
}

// Cuts short the mark with which the journal follows a sync, so a restart has to sync it again.
fn tear_journal_end() {
  journal = journal_bytes("shop/till.0")
  end = journal.find_last_where(byte => byte != 0) else panic("the journal is blank")
  write_file("shop/till.0", journal[..end])
}

test "a restart decides nothing until the disk has room to make the journal safe" with scenarios {
  with_shop(() => {
    expect run_till("sale 5; card ann", "--cut-before confirmed").exit_code == 137
    tear_journal_end()
    main_host().edit_disk(disk => disk.free_bytes = 0)
    full = run_till("")
    expect full.exit_code == 3 and full.stdout == "" and full.stderr.contains("no room")

    main_host().edit_disk(disk => disk.free_bytes = 1_000_000)
    expect audit("", 1, 5) == [0]
  })
}

test "whatever fails, the next run's sale gets a reference of its own" with scenarios {
  with_shop(() => {
    first = simulate(() => run_till("sale 5; card declined"))
    second = run_till("sale 5; card ann")
    expect audit(first.stdout + second.stdout, 2, 5).size == 1
  })
}

test "whatever fails during a recovery, its decision stands" with scenarios {
  (stage, is_sold) = each(("approved", false), ("confirmed", true), ("printed", true))
  with_shop(() => {
    cut = run_till("sale 5; card ann", "--cut-before {stage}")
    recovery = simulate(() => run_till(""))
    expect audit(cut.stdout + recovery.stdout, 1, 5).has(0) == is_sold
  })
}
