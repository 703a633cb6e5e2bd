// These tests run the real main on a simulated machine.
import server/scenarios { CommandResult, run_command, start_command }
import ./model { printed_for }

const valley: [u8] = embed "../examples/valley.txt"

fn with_tool(scene: fn()) {
  scenarios.run(main, autostart: false, files: [("valley.txt", valley.utf8_lossy())], scene)
}

// With --diary, the command prints these entries, and then the report that it prints without.
fn expect_diary(input: Str, entries: Str) {
  with_tool(() => {
    plain = run_command("run -", input: input).stdout
    expect run_command("run - --diary", input: input)
      == CommandResult { stdout: "{entries}\n\n{plain}" }
  })
}

test "the example's report, from a file or from standard input" with scenarios {
  stdout = """
    After day 7: 13 visits, 4 cut short.

    Delivered: 2
      lullaby  day 4  ana > ben > cai > vault
      gossip   day 4  ana > ben > cai > vault  (withdrawn)

    Blocked: 2
      ceremony     the archive isn't permitted     held by ana
      plant-names  no chain of permitted carriers  held by eli  could go via dev

    On the way: 1
      riddles  held by dev (1 of 2 pieces), eli

    Withdrawals: 2
      gossip  asked at ana on day 3  complete on day 7, confirmed by ana, ben, cai, vault
      lament  asked at ana on day 7  open, waiting for ben

    Copies unaccounted for: 2
      lament  ben  still has a whole copy
      lament  cai  still has 2 of 3 pieces

    """
  with_tool(() => {
    expect run_command("run valley.txt") == CommandResult { stdout }
    expect run_command("run -", input: valley.utf8_lossy()) == CommandResult { stdout }
  })
}

test "the diary comes before the same report" with scenarios {
  input = """
    archive vault
    laptops ana ben
    record song on ana pieces 2 permit ana ben vault
    visit ben vault
    day 2
    visit ana ben cut piece
    visit ana ben cut ack
    day 3
    withdraw song at vault
    visit vault ana
    visit ben vault
    """
  entries = """
    Day 1: ana records song
    Day 1: ben meets vault
    Day 2: ana meets ben
      ana sends 1 piece of song to ben, which has nothing
      the link drops, and the last piece is lost
    Day 2: ana meets ben
      ana sends 1 piece of song to ben, which has 1 of 2 pieces
      the link drops, and the last ack is lost
    Day 3: song is withdrawn at vault
      vault learns that song is withdrawn, and has no copy
    Day 3: vault meets ana
      ana learns that song is withdrawn, and deletes its copy
    Day 3: ben meets vault
      ben learns that song is withdrawn, and deletes its copy
      vault declares the withdrawal of song complete
    """
  expect_diary(input, entries)
}

test "the diary tells of each change, deletion and completion once" with scenarios {
  input = """
    archive vault
    laptops ana ben
    record song on ana permit ana vault
    visit ben vault
    allow ben for song at ana
    visit ana ben
    day 2
    drop ben from song at ana
    withdraw song at ana
    visit ana ben
    drop ben from song at ana
    drop ben from song at ben
    """
  entries = """
    Day 1: ana records song
    Day 1: ben meets vault
    Day 1: ben is allowed for song at ana
      ana learns that ben is allowed for song
    Day 1: ana meets ben
      ben learns that ben is allowed for song
      ana sends 1 piece of song to ben, which has a whole copy
    Day 2: ben is dropped from song at ana
      ana learns that ben is dropped from song
    Day 2: song is withdrawn at ana
      ana learns that song is withdrawn, and deletes its copy
    Day 2: ana meets ben
      ben learns that it's dropped from song, and deletes its copy
      ben learns that song is withdrawn, and has no copy
      ana declares the withdrawal of song complete
      ana declares the drop of ben from song complete
    Day 2: ben is dropped from song at ana
    Day 2: ben is dropped from song at ben
      ben declares the drop of ben from song complete
    """
  expect_diary(input, entries)
}

test "the diary tells of each clearing once, where it happens" with scenarios {
  input = """
    archive vault
    laptops ana ben cai
    visit ben vault
    visit cai vault
    record song on ana pieces 2 permit ana ben cai vault
    record tale on ana permit ana ben vault
    visit ana ben
    visit ana cai cut piece 2
    day 2
    visit ben vault cut ack 3
    visit cai vault
    visit ben vault
    withdraw song at cai
    """
  entries = """
    Day 1: ben meets vault
    Day 1: cai meets vault
    Day 1: ana records song
    Day 1: ana records tale
    Day 1: ana meets ben
      ana sends 2 pieces of song to ben, which has a whole copy
      ana sends 1 piece of tale to ben, which has a whole copy
    Day 1: ana meets cai
      ana sends 2 pieces of song to cai, which has 1 of 2 pieces
      the link drops, and the last piece is lost
    Day 2: ben meets vault
      ben sends 2 pieces of song to vault, which has a whole copy
      ben learns that song is delivered, and clears its copy
      ben sends 1 piece of tale to vault, which has a whole copy
      the link drops, and the last ack is lost
    Day 2: cai meets vault
      cai learns that song is delivered, and clears its copy
    Day 2: ben meets vault
      ben learns that tale is delivered, and clears its copy
    Day 2: song is withdrawn at cai
      cai learns that song is withdrawn, and has no copy
    """
  expect_diary(input, entries)
}

test "nothing is sent back to where it came from, or to its first device" with scenarios {
  input = """
    archive vault
    laptops ana ben cai
    visit ana vault
    visit ben vault
    visit cai vault
    record song on ana pieces 2 permit ana ben cai vault
    visit ana ben
    visit ben cai  # Cai sends nothing back to Ben.
    visit cai ana  # Nor anything to the song's first device.
    """
  stdout = """
    Day 1: ana meets vault
    Day 1: ben meets vault
    Day 1: cai meets vault
    Day 1: ana records song
    Day 1: ana meets ben
      ana sends 2 pieces of song to ben, which has a whole copy
    Day 1: ben meets cai
      ben sends 2 pieces of song to cai, which has a whole copy
    Day 1: cai meets ana
      ana sends 1 piece of song to cai, which has a whole copy

    After day 1: 6 visits, 0 cut short.

    Delivered: none

    Blocked: none

    On the way: 1
      song  held by ana, ben, cai

    Withdrawals: none

    Copies unaccounted for: none

    """
  with_tool(() => {
    expect run_command("run - --diary", input: input) == CommandResult { stdout }
  })
}

test "what's invented can be run" with scenarios {
  with_tool(() => {
    invented = run_command("invent --seed 7 --laptops 3 --recordings 4 --days 9").stdout
    expect invented.starts_with("archive vault\nlaptops ana ben cai\n")
      and invented.count("record ") == 4
    expect run_command("run -", input: invented).stdout.starts_with("After day 9: ")
    expect run_command("invent {each("--laptops 0", "--days 0", "--recordings -1")}").exit_code == 2
  })
}

test "the command prints what the model does, with and without a diary" (seed: u32) with scenarios {
  with_tool(() => {
    input = run_command("invent --seed {seed}").stdout
    expected = printed_for(input)
    expect run_command("run -", input: input) == CommandResult { stdout: expected.report }
    expect run_command("run - --diary", input: input)
      == CommandResult { stdout: "{expected.diary}\n{expected.report}" }
  })
}

test "each exit code" with scenarios {
  with_tool(() => {
    expect run_command("run -", input: "archive vault\nvisit vault ana\n")
      == CommandResult { exit_code: 1, stderr: "carriers: line 2: there's no device named `ana`\n" }
    expect run_command("run x")
      == CommandResult { exit_code: 2, stderr: "carriers: \"x\": no such file or folder\n" }
    expect run_command("").exit_code == 2
    expect run_command("--help").stdout.contains("usage")
  })
}

test "a reader that goes away ends the tool with 141" with scenarios {
  with_tool(() => {
    process = start_command("run valley.txt")
    process.close_output()
    expect process.wait_for_exit(1m) == 141
  })
}
