// Listing a journal, and the errors for one that can't be used.
import server/scenarios {
  CommandResult, check_concurrent, main_host, run_command, start_command, wait, write_file,
}
import ./helpers/shop { journal_bytes, run_till, with_machine, with_shop }

test "the journal shows each stage, even while the till is running" with scenarios {
  with_shop(() => {
    process = start_command("run shop")
    process.type_text("sale 5\ncard declined\ncard lost\nabandon\nsale 7\ncard ann\nclose\n")
    wait(1m)
    expect run_command("journal shop").stdout.trim() == """
      began      sale 1-1 5.00
      requested  1-1-1 declined 5.00
      declined   1-1-1 declined 5.00
      requested  1-1-2 lost 5.00
      unanswered 1-1-2 lost 5.00
      reversed   1-1-2 lost 5.00
      abandoned  sale 1-1
      began      sale 1-2 7.00
      requested  1-2-1 ann 7.00
      approved   1-2-1 ann 7.00
      confirmed  1-2-1 ann 7.00
      printing   sale 1-2
      printed    sale 1-2
      closed     day 1
      """

    expect run_command("journal nowhere").exit_code == 3
  })
}

test "the error for a missing journal names its folder" with scenarios {
  with_machine(() => {
    expect run_command("journal nope")
      == CommandResult { exit_code: 3, stderr: "till: \"nope\": the till's journal is missing\n" }
  })
}

fn damage(path: Str) {
  journal = journal_bytes(path)
  write_file(path, journal.replace("ann", "eve"))
}

table Trouble  | why: Str {
  missing      | "is missing"
  damaged      | "is damaged. Keep till.0 and till.1 unchanged, and restore a backup"
  in_use       | "is in use by another process"
  in_a_file    | "can't be there, since that is not a folder"
  below_a_file | "can't be there, since that is not a folder"
}

test "whatever stops a command from using the journal, it names the folder and says why"
    with scenarios {
  (command, trouble) = (each("run", "journal"), each(Trouble.all))
  folder = each("town/shop", "town/café")
  with_machine(() => {
    match trouble {
      :missing => {}
      :damaged => {
        expect run_command("run {folder}", input: "sale 5\ncard ann\n").exit_code == 0
        damage("{folder}/till.0")
      }
      :in_use => {
        _ = start_command("run {folder}")
        wait(1s)
      }
      :in_a_file => write_file(folder, "")
      :below_a_file => write_file("town", "")
    }

    // A till starts a journal that's missing, and `journal` can read one that's in use.
    result = run_command("{command} {folder}")
    if (command, trouble) is ("run", :missing) | ("journal", :in_use) {
      expect result.exit_code == 0
    } else {
      stderr = "till: \"{folder}\": the till's journal {trouble.why}\n"
      expect result == CommandResult { exit_code: 3, stderr }
    }
  })
}

test "the stand-in's own damaged journal isn't blamed on the till's" with scenarios {
  with_shop(() => {
    expect run_till("sale 5; card ann").exit_code == 0
    damage("shop/processor.0")
    expect run_till("close").stderr
      .starts_with("till: \"shop\": the processor's journal is damaged")
  })
}

test "a till that can't save names the folder too" with scenarios {
  with_shop(() => {
    process = start_command("run shop")
    wait(1s)
    main_host().edit_disk(disk => disk.syncs_before_failure = 0)
    process.type_text("sale 5\n")
    expect process.wait_for_exit(1m) == 3
    expect process.stderr().contains("till: \"shop\": the till's journal ")
  })
}

test "two tills can't use one folder at once" with scenarios {
  with_shop(
    () => check_concurrent(
      "run shop",
      "run shop",
      reads: ["journal shop"],
      busy: ["another process"],
      first_input: "sale 5\ncard ann\n",
      second_input: "sale 7\ncard bob\n",
    )
  )
}
