// The cutplan command. Only this module reads files and prints.
import cli
import io
import system
import ./notation
import ./planner
import ./prices { Prices }
import ./problems { Problem }
import ./report { CutResult }
import ./tree { LargeCut }

// Picks the most valuable way to cut a carcass.
type Command =
  | plan(spec: cli.File, prices: cli.File)  // print the best plan at these prices
  | check(spec: cli.File)                   // check the notation, and that the yields add up

Command is cli.Cli

table Exit   | code: u8 {
  done       | 0
  bad_input  | 1
  unreadable | 2  // A wrong command line has this code too.
  unpriced   | 3
}

// The run can't go on, and the reason has been printed.
type Stopped { exit: Exit }

fn read_text(file: cli.File) -> Text {
  io.read_text(file.path()) catch e {
    Log.line("cutplan: {e}")
    fail Stopped { exit: :unreadable }
  }
}

fn print_problems(file: cli.File, problems: [Problem]) {
  for problem in problems {
    Log.line(system.unquoted_line("{file.text()}:{problem.line}: {problem.message}"))
  }
}

fn read_cuts(file: cli.File) -> List<LargeCut> {
  text = read_text(file)
  notation.parse(text) catch problems {
    print_problems(file, problems.list)
    fail Stopped { exit: :bad_input }
  }
}

fn read_prices(file: cli.File) -> Prices {
  text = read_text(file)
  prices.parse(text) catch problems {
    print_problems(file, problems.list)
    fail Stopped { exit: :bad_input }
  }
}

fn print_plan(spec_file: cli.File, prices_file: cli.File) -> Exit {
  cuts = read_cuts(spec_file)
  price_list = read_prices(prices_file)
  results = cuts.map(cut => CutResult { cut, outcome: planner.plan_cut(cut, price_list) })
  missing = report.missing_prices(results)
  print_problems(spec_file, missing)
  Console.print(report.render(results).trim_end())
  if missing.is_empty() { :done } else { :unpriced }
}

fn run(command: Command) -> Exit {
  match command {
    :plan(spec_file, prices_file) => print_plan(spec_file, prices_file)
    :check(spec_file) => {
      _ = read_cuts(spec_file)
      Console.print("Every method's yields add up.")
      :done
    }
  }
}

fn main() -> u8 {
  command = cli.read<Command>("cutplan") catch e { return cli.report(e) }
  exit = run(command) catch stopped { stopped.exit }
  exit.code
}
