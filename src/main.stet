// The command. README.md says how to use it.
import cli
import io
import system
import ./diary
import ./invent { AtLeastOne, Sizes, invent }
import ./report { report }
import ./scenario { Mistake, Scenario, parse }
import ./simulation { Simulation, run }

// Simulates laptops that carry language recordings to an archive, through permitted carriers only.
type Command =
  | run(Run)        // play a scenario, and report where every recording ended up
  | invent(Invent)  // print a made-up scenario

data Run {
  file: cli.FileOrDash,  // the scenario, or - for standard input
  diary: Bool,           // first tell what happened at each event
}

data Invent {
  seed: Int = 1,            // the same seed gives the same scenario
  laptops: AtLeastOne = 6,  // how many laptops there are, besides the archive
  recordings: Size = 12,    // how many recordings are made
  days: AtLeastOne = 20,    // how long it lasts
}

Command is cli.Cli
Invent is cli.Cli
Run is cli.Cli { file as "FILE" }

type Failure = bad_scenario(Text) | read_failed(Text) | write_failed(Text)

fn read_scenario(file: cli.FileOrDash) -> Scenario {
  input = io.reader_or_stdin(file.path()).read_all() catch e { fail Failure.read_failed("{e}") }
  text = input.utf8() else fail Failure.bad_scenario("the scenario isn't UTF-8")
  parse(text) catch Mistake(mistake) {
    fail Failure.bad_scenario("line {mistake.line_number}: {mistake.message}")
  }
}

fn print(text: Str) {
  io.with_stdout(add => add(text)) catch e {
    fail Failure.write_failed("the output is incomplete: {e.text()}")
  }
}

fn run_scenario(options: Run) {
  scenario = read_scenario(options.file)
  if not options.diary { return print(report(scenario, run(scenario))) }

  var simulation = Simulation(scenario), entries = ""
  for event in scenario.events {
    entries.add(diary.play_and_tell(edit simulation, scenario, event))
  }

  print("{entries}\n{report(scenario, simulation)}")
}

fn report_error(exit_code: u8, message: Str) -> u8 {
  io.report(exit_code, "carriers: {system.unquoted_line(message)}")
}

fn main() -> u8 {
  command = cli.read<Command>("carriers") catch e { return cli.report(e) }
  {
    match command {
      :run(options) => run_scenario(options)
      :invent(Invent { seed, laptops, recordings, days }) =>
        print(invent(Sizes { laptops, recordings, days }, seed))
    }
  } catch failure {
    return match failure {
      :bad_scenario(message) => report_error(1, message)
      :read_failed(message) => report_error(2, message)
      :write_failed(message) => report_error(3, message)
    }
  }

  0
}
