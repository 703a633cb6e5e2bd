// These tests run the real main on a simulated machine.
import server/scenarios { CommandResult, run_command, start_command }
import ./model { printed_for }

const valley: [u8] = embed "../examples/valley.txt"

fn with_tool(scene: fn()) {
  scenarios.run(main, autostart: false, files: [("valley.txt", valley.utf8_lossy())], scene)
}

// With --diary, the command prints these entries, and then the report that it prints without.
fn expect_diary(input: Str, entries: Str) {
  with_tool(() => {
    plain = run_command("run -", input: input).stdout
    expect run_command("run - --diary", input: input)
      == CommandResult { stdout: "{entries}\n\n{plain}" }
  })
}

test "the example's report, from a file or from standard input" with scenarios {
  stdout = """
    After day 7: 13 visits, 4 cut short.

    Delivered: 2
      lullaby  day 4  ana > ben > cai > vault
      gossip   day 4  ana > ben > cai > vault  (withdrawn)

    Blocked: 2
      ceremony     the archive isn't permitted     held by ana
      plant-names  no chain of permitted carriers  held by eli  could go via dev

    On the way: 1
      riddles  held by dev (1 of 2 pieces), eli

    Withdrawals: 2
      gossip  asked at ana on day 3  complete on day 7, confirmed by ana, ben, cai, vault
      lament  asked at ana on day 7  open, waiting for ben

    Copies unaccounted for: 2
      lament  ben  still has a whole copy
      lament  cai  still has 2 of 3 pieces

    """
  with_tool(() => {
    expect run_command("run valley.txt") == CommandResult { stdout }
    expect run_command("run -", input: valley.utf8_lossy()) == CommandResult { stdout }
  })
}

test "a file from Windows is read, and names in other scripts line up" with scenarios {
  lines = """
    archive lab#1  # in town
    laptops Kaʻiu ben

    day 2
    record 子守歌 on Kaʻiu permit Kaʻiu lab#1
    record oli on Kaʻiu pieces 2 permit Kaʻiu lab#1
    record mele on ben permit ben
    visit Kaʻiu lab#1

    """
  stdout = """
    After day 2: 1 visit, 0 cut short.

    Delivered: 2
      子守歌  day 2  Kaʻiu > lab#1
      oli     day 2  Kaʻiu > lab#1

    Blocked: 1
      mele  the archive isn't permitted  held by ben

    On the way: none

    Withdrawals: none

    Copies unaccounted for: none

    """
  contents = "\u{feff}{lines.replace("\n", "\r\n")}"
  scenarios.run(main, autostart: false, files: [("field/trip.txt", contents)], () => {
    expect run_command("run field/trip.txt") == CommandResult { stdout }
  })
}

test "the diary comes before the same report" with scenarios {
  input = """
    archive vault
    laptops ana ben
    record song on ana pieces 2 permit ana ben vault
    visit ben vault
    day 2
    visit ana ben cut piece
    visit ana ben cut ack
    day 3
    withdraw song at vault
    visit vault ana
    visit ben vault
    """
  entries = """
    Day 1: ana records song
    Day 1: ben meets vault
    Day 2: ana meets ben
      ana sends 1 piece of song to ben, which has nothing
      the link drops, and the last piece is lost
    Day 2: ana meets ben
      ana sends 1 piece of song to ben, which has 1 of 2 pieces
      the link drops, and the last ack is lost
    Day 3: song is withdrawn at vault
      vault learns that song is withdrawn, and has no copy
    Day 3: vault meets ana
      ana learns that song is withdrawn, and deletes its copy
    Day 3: ben meets vault
      ben learns that song is withdrawn, and deletes its copy
      vault declares the withdrawal of song complete
    """
  expect_diary(input, entries)
}

test "the diary tells of each change, deletion and completion once" with scenarios {
  input = """
    archive vault
    laptops ana ben
    record song on ana permit ana vault
    visit ben vault
    allow ben for song at ana
    visit ana ben
    day 2
    drop ben from song at ana
    withdraw song at ana
    visit ana ben
    drop ben from song at ana
    drop ben from song at ben
    """
  entries = """
    Day 1: ana records song
    Day 1: ben meets vault
    Day 1: ben is allowed for song at ana
      ana learns that ben is allowed for song
    Day 1: ana meets ben
      ben learns that ben is allowed for song
      ana sends 1 piece of song to ben, which has a whole copy
    Day 2: ben is dropped from song at ana
      ana learns that ben is dropped from song
    Day 2: song is withdrawn at ana
      ana learns that song is withdrawn, and deletes its copy
    Day 2: ana meets ben
      ben learns that it's dropped from song, and deletes its copy
      ben learns that song is withdrawn, and has no copy
      ana declares the withdrawal of song complete
      ana declares the drop of ben from song complete
    Day 2: ben is dropped from song at ana
    Day 2: ben is dropped from song at ben
      ben declares the drop of ben from song complete
    """
  expect_diary(input, entries)
}

test "the diary tells of each clearing once, where it happens" with scenarios {
  input = """
    archive vault
    laptops ana ben cai
    visit ben vault
    visit cai vault
    record song on ana pieces 2 permit ana ben cai vault
    record tale on ana permit ana ben vault
    visit ana ben
    visit ana cai cut piece 2
    day 2
    visit ben vault cut ack 3
    visit cai vault
    visit ben vault
    withdraw song at cai
    """
  entries = """
    Day 1: ben meets vault
    Day 1: cai meets vault
    Day 1: ana records song
    Day 1: ana records tale
    Day 1: ana meets ben
      ana sends 2 pieces of song to ben, which has a whole copy
      ana sends 1 piece of tale to ben, which has a whole copy
    Day 1: ana meets cai
      ana sends 2 pieces of song to cai, which has 1 of 2 pieces
      the link drops, and the last piece is lost
    Day 2: ben meets vault
      ben sends 2 pieces of song to vault, which has a whole copy
      ben learns that song is delivered, and clears its copy
      ben sends 1 piece of tale to vault, which has a whole copy
      the link drops, and the last ack is lost
    Day 2: cai meets vault
      cai learns that song is delivered, and clears its copy
    Day 2: ben meets vault
      ben learns that tale is delivered, and clears its copy
    Day 2: song is withdrawn at cai
      cai learns that song is withdrawn, and has no copy
    """
  expect_diary(input, entries)
}

test "the diary tells of a song's allow, drop, clearing and withdrawal in order" with scenarios {
  input = """
    archive vault
    laptops ana ben cai
    visit ben vault
    visit cai vault
    record song on ana pieces 2 permit ana cai vault
    allow ben for song at ana
    visit ana ben
    visit ana cai cut ack
    day 2
    drop cai from song at ana
    visit ben vault
    day 3
    withdraw song at ana
    visit ana cai
    visit ben vault
    visit ana vault
    """
  stdout = """
    Day 1: ben meets vault
    Day 1: cai meets vault
    Day 1: ana records song
    Day 1: ben is allowed for song at ana
      ana learns that ben is allowed for song
    Day 1: ana meets ben
      ben learns that ben is allowed for song
      ana sends 2 pieces of song to ben, which has a whole copy
    Day 1: ana meets cai
      cai learns that ben is allowed for song
      ana sends 1 piece of song to cai, which has 1 of 2 pieces
      the link drops, and the last ack is lost
    Day 2: cai is dropped from song at ana
      ana learns that cai is dropped from song
    Day 2: ben meets vault
      vault learns that ben is allowed for song
      ben sends 2 pieces of song to vault, which has a whole copy
      ben learns that song is delivered, and clears its copy
    Day 3: song is withdrawn at ana
      ana learns that song is withdrawn, and deletes its copy
    Day 3: ana meets cai
      cai learns that it's dropped from song, and deletes its copy
      cai learns that song is withdrawn, and has no copy
      ana declares the drop of cai from song complete
    Day 3: ben meets vault
    Day 3: ana meets vault
      vault learns that cai is dropped from song
      vault learns that song is withdrawn, and deletes its copy
      ana declares the withdrawal of song complete

    After day 3: 8 visits, 1 cut short.

    Delivered: 1
      song  day 2  ana > ben > vault  (withdrawn)

    Blocked: none

    On the way: none

    Withdrawals: 1
      song  asked at ana on day 3  complete on day 3, confirmed by ana, ben, cai, vault

    Dropped carriers: 1
      song  cai dropped at ana on day 2  complete on day 3

    Copies unaccounted for: none

    """
  with_tool(() => {
    expect run_command("run - --diary", input: input) == CommandResult { stdout }
  })
}

test "nothing is sent back to where it came from, or to its first device" with scenarios {
  input = """
    archive vault
    laptops ana ben cai
    visit ana vault
    visit ben vault
    visit cai vault
    record song on ana pieces 2 permit ana ben cai vault
    visit ana ben
    visit ben cai  # Cai sends nothing back to Ben.
    visit cai ana  # Nor anything to the song's first device.
    """
  stdout = """
    Day 1: ana meets vault
    Day 1: ben meets vault
    Day 1: cai meets vault
    Day 1: ana records song
    Day 1: ana meets ben
      ana sends 2 pieces of song to ben, which has a whole copy
    Day 1: ben meets cai
      ben sends 2 pieces of song to cai, which has a whole copy
    Day 1: cai meets ana
      ana sends 1 piece of song to cai, which has a whole copy

    After day 1: 6 visits, 0 cut short.

    Delivered: none

    Blocked: none

    On the way: 1
      song  held by ana, ben, cai

    Withdrawals: none

    Copies unaccounted for: none

    """
  with_tool(() => {
    expect run_command("run - --diary", input: input) == CommandResult { stdout }
  })
}

test "a seed always invents the same scenario" with scenarios {
  stdout = """
    archive vault
    laptops ana ben cai

    day 1

    day 2
    record riddle-4 on cai pieces 3 permit vault cai

    day 3
    record story-2 on ana pieces 1 permit vault ana
    visit ben vault cut ack 2

    day 4
    record song-1 on cai pieces 1 permit ana ben cai
    record lullaby-3 on ben pieces 1 permit ben cai
    withdraw lullaby-3 at ben
    visit ana vault

    """
  with_tool(() => {
    expect run_command("invent --seed 3 --laptops 3 --recordings 4 --days 4")
      == CommandResult { stdout }
  })
}

test "what's invented can be run" with scenarios {
  with_tool(() => {
    invented = run_command("invent --seed 7 --laptops 3 --recordings 4 --days 9").stdout
    expect invented.starts_with("archive vault\nlaptops ana ben cai\n")
      and invented.count("record ") == 4
    expect run_command("run -", input: invented).stdout.starts_with("After day 9: ")
    expect run_command("invent {each("--laptops 0", "--days 0", "--recordings -1")}").exit_code == 2
  })
}

test "the command prints what the model does, with and without a diary" (seed: u32) with scenarios {
  with_tool(() => {
    input = run_command("invent --seed {seed}").stdout
    expected = printed_for(input)
    expect run_command("run -", input: input) == CommandResult { stdout: expected.report }
    expect run_command("run - --diary", input: input)
      == CommandResult { stdout: "{expected.diary}\n{expected.report}" }
  })
}

test "each exit code" with scenarios {
  with_tool(() => {
    expect run_command("run -", input: "archive vault\nvisit vault ana\n")
      == CommandResult { exit_code: 1, stderr: "carriers: line 2: there's no device named `ana`\n" }
    expect run_command("run x")
      == CommandResult { exit_code: 2, stderr: "carriers: \"x\": no such file or folder\n" }
    expect run_command("").exit_code == 2
    expect run_command("--help").stdout.contains("usage")
  })
}

test "a withdrawal that a stray line break would hide is refused" with scenarios {
  input = """
    archive vault
    laptops ana
    record song on ana permit ana vault
    # She has changed her mind.\rwithdraw song at ana
    """
  stderr = "carriers: line 4: the line has a line break in it that isn't LF or CR LF\n"
  with_tool(() => {
    expect run_command("run -", input: input) == CommandResult { exit_code: 1, stderr }
  })
}

test "a missing file is named" with scenarios {
  stderr = "carriers: \"missing.txt\": no such file or folder\n"
  with_tool(() => {
    expect run_command("run missing.txt") == CommandResult { exit_code: 2, stderr }
  })
}

test "a reader that goes away ends the tool with 141" with scenarios {
  with_tool(() => {
    process = start_command("run valley.txt")
    process.close_output()
    expect process.wait_for_exit(1m) == 141
  })
}
