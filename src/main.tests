// These tests run the real main on a simulated machine.
import server/scenarios { CommandResult, run_command, start_command }

const valley: [u8] = embed "../examples/valley.txt"

fn with_tool(scene: fn()) {
  scenarios.run(main, autostart: false, files: [("valley.txt", valley.utf8_lossy())], scene)
}

test "the example's report, from a file or from standard input" with scenarios {
  stdout = """
    After day 7: 13 visits, 4 cut short.

    Delivered: 2
      lullaby  day 4  ana > ben > cai > vault
      gossip   day 4  ana > ben > cai > vault  (withdrawn)

    Blocked: 2
      ceremony     the archive isn't permitted     held by ana
      plant-names  no chain of permitted carriers  held by eli

    On the way: 1
      riddles  held by dev (1 of 2 pieces), eli

    Withdrawals: 2
      gossip  asked at ana on day 3  complete on day 7, confirmed by ana, ben, cai, vault
      lament  asked at ana on day 7  open, waiting for ben

    Copies unaccounted for: 2
      lament  ben  still has a whole copy
      lament  cai  still has 2 of 3 pieces

    """
  with_tool(() => {
    expect run_command("run valley.txt") == CommandResult { stdout }
    expect run_command("run -", input: valley.utf8_lossy()) == CommandResult { stdout }
  })
}

test "each exit code" with scenarios {
  with_tool(() => {
    expect run_command("run -", input: "archive vault\nvisit vault ana\n")
      == CommandResult { exit_code: 1, stderr: "carriers: line 2: there's no device named `ana`\n" }
    expect run_command("run x")
      == CommandResult { exit_code: 2, stderr: "carriers: \"x\": no such file or folder\n" }
    expect run_command("").exit_code == 2
    expect run_command("--help").stdout.contains("usage")
  })
}

test "a reader that goes away ends the tool with 141" with scenarios {
  with_tool(() => {
    process = start_command("run valley.txt")
    process.close_output()
    expect process.wait_for_exit(1m) == 141
  })
}
