// The cutplan command. Only this module reads files and prints.
import cli
import io
import system
import ./notation
import ./problems { Problem }
import ./tree { LargeCut }

// Checks a cutting specification.
type Command =
  | check(spec: cli.File)  // check the notation, and that the yields add up

Command is cli.Cli

table Exit   | code: u8 {
  done       | 0
  bad_input  | 1
  unreadable | 2  // A wrong command line has this code too.
}

// The run can't go on, and the reason has been printed.
type Stopped { exit: Exit }

fn read_text(file: cli.File) -> Text {
  io.read_text(file.path()) catch e {
    Log.line("cutplan: {e}")
    fail Stopped { exit: :unreadable }
  }
}

fn print_problems(file: cli.File, problems: [Problem]) {
  for problem in problems {
    Log.line(system.unquoted_line("{file.text()}:{problem.line}: {problem.message}"))
  }
}

fn read_cuts(file: cli.File) -> List<LargeCut> {
  text = read_text(file)
  notation.parse(text) catch problems {
    print_problems(file, problems.list)
    fail Stopped { exit: :bad_input }
  }
}

fn run(command: Command) -> Exit {
  match command {
    :check(spec_file) => {
      _ = read_cuts(spec_file)
      Console.print("Every method's yields add up.")
      :done
    }
  }
}

fn main() -> u8 {
  command = cli.read<Command>("cutplan") catch e { return cli.report(e) }
  exit = run(command) catch stopped { stopped.exit }
  exit.code
}
