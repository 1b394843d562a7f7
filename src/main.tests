// The command line and its exit codes. The other tests of the whole program are in tests/.
import server/scenarios { run_command, start_command }
import ./tests/helpers/shop { run_till, with_machine, with_shop }

test "a wrong command line and a garbled call have their own exit codes" with scenarios {
  with_machine(() => {
    expect run_command("dance").exit_code == 2
    expect run_command("processor shop", input: "hello\n").exit_code == 3
  })
}

test "a timeout has to be above zero" with scenarios {
  with_machine(() => {
    result = run_command("run shop --timeout 0s")
    expect result.exit_code == 2 and result.stdout == "" and result.stderr.contains("above zero")
  })
}

test "a till that can't print stops" with scenarios {
  with_shop(() => {
    process = start_command("run shop")
    process.close_output()
    process.type_text("sale 5\ncard ann\n")
    expect process.wait_for_exit(1m) == 3
    expect run_till("").stdout
      == "sale 1-1: left unfinished, decided to cancel\nsale 1-1: canceled\n"
  })
}
