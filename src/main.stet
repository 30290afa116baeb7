// The command line. All input and output is here.
import cli
import io
import system
import ./catalog { Catalog }
import ./report

// Says where and when an archive's programs may be shown.
type Command =
  | windows(catalog: cli.File, Selection)  // list each window, and the contracts at its ends

data Selection {
  programs: List<Text>,     // only this program
  territories: List<Text>,  // only this territory
  outlets: List<Text>,      // only this outlet
}

Command is cli.Cli

Selection is cli.Cli {
  programs as "-p --program ID", territories as "-t --territory CODE", outlets as "-o --outlet NAME"
}

type Failure = bad_input(Text) | no_answer(Text)

fn load(file: cli.File, selection: Selection) -> Catalog {
  source = io.read(file.path()) catch e { fail Failure.bad_input("{e}") }
  {
    var loaded = catalog.read(source)
    loaded.narrow(selection.programs, selection.territories, selection.outlets)
    loaded
  } catch e {
    fail Failure.bad_input("{file}: {e.message}")
  }
}

fn print(text: Str) {
  io.with_stdout(add => add(text)) catch e {
    fail Failure.no_answer("the output is incomplete: {e}")
  }
}

fn list_windows(loaded: Catalog) -> u8 {
  for program in loaded.programs { print(report.windows(loaded, program)) }
  0
}

fn run(command: Command) -> u8 {
  match command {
    :windows(file, selection) => list_windows(load(file, selection))
  }
}

fn main() -> u8 {
  command = cli.read<Command>("cleared") catch e { return cli.report(e) }
  run(command) catch failure {
    match failure {
      :bad_input(message) => io.report(2, "cleared: {system.unquoted_line(message)}")
      :no_answer(message) => io.report(3, "cleared: {system.unquoted_line(message)}")
    }
  }
}
