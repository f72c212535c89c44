// The cutplan command. Only this module reads files and prints.
import cli
import io
import system
import ./day_run { plan_run }
import ./each_cut { plan_each_cut }
import ./missing_prices { names_each_missing_price }
import ./notation
import ./prices { Prices }
import ./problems { Problem, Problems }
import ./readings { Precision }
import ./report
import ./schedule { Batch }
import ./sheet { Sheet }
import ./tree { LargeCut, Product }

// Picks the most valuable way to cut a carcass.
// After plan or run, --tenths shows the weights in tenths of a kilogram.
type Command =
  // print the best plan at these prices
  | plan(spec: cli.File, prices: cli.File, Options)
  // plan a day's lots, within its limits
  | run(spec: cli.File, prices: cli.File, sheet: cli.File, Options)
  // check the notation, and that the yields add up
  | check(spec: cli.File)

Command is cli.Cli

data Options {
  tenths: Bool,  // show the weights in tenths of a kilogram
}

fn Options.precision(self) -> Precision {
  if @tenths { :tenths } else { :grams }
}

table Exit    | code: u8 {
  done        | 0
  bad_input   | 1
  unreadable  | 2  // A wrong command line has this code too.
  unpriced    | 3
  no_method   | 4
  unwritten   | 101
  closed_pipe | 141
}

// The command can't go on, and any message about it has been printed.
type Stopped { exit: Exit }

fn read_text(file: cli.File) -> Text {
  io.read_text(file.path()) catch e {
    Log.line("cutplan: {e}")
    fail Stopped { exit: :unreadable }
  }
}

// Stops the command if the file has mistakes, once they're all printed.
fn read_file<T: Owned>(file: cli.File, parse: fn(Str) -> T fails Problems) -> T {
  text = read_text(file)
  parse(text) catch problems {
    for problem in problems.list { Log.line(located(file, problem)) }
    fail Stopped { exit: :bad_input }
  }
}

fn read_cuts(file: cli.File) -> List<LargeCut> { read_file(file, notation.parse) }

fn read_prices(file: cli.File) -> Prices { read_file(file, prices.parse) }

fn read_sheet(file: cli.File, cuts: [LargeCut]) -> Sheet {
  read_file(file, text => sheet.parse(text, cuts))
}

fn write_output(text: Str) {
  io.write_stdout(text) catch e {
    if e.reason is :closed { fail Stopped { exit: :closed_pipe } }
    Log.line("cutplan: the output couldn't be written: {e}")
    fail Stopped { exit: :unwritten }
  }
}

fn located(file: cli.File, problem: Problem) -> LogLine {
  system.unquoted_line("{file.text()}:{problem.line}: {problem.message}")
}

fn no_price(product: Product) -> Problem {
  Problem { line: product.line, message: "no price for \"{product.name.text}\"" }
}

fn print_plan(spec_file: cli.File, prices_file: cli.File, precision: Precision) -> Exit {
  // Each missing price is printed once, and before the plan, which may not get written.
  claim print_unpriced.calls.size <= 1
  claim before write_output(_) {
    any read_cuts(_) returned cuts {
      any read_prices(_) returned price_list {
        any print_unpriced(_, unpriced) returned _ {
          names_each_missing_price(unpriced, cuts, price_list)
        }
      }
    }
  }

  // The command is done only if there are none.
  claim if succeeds {
    write_output returned _ and any print_unpriced(_, unpriced) returned _ {
      result == if unpriced.is_empty() { Exit.done } else { Exit.unpriced }
    }
  }

  cuts = read_cuts(spec_file)
  schedule = plan_each_cut(cuts, read_prices(prices_file))
  print_unpriced(spec_file, schedule.unpriced)
  write_output(report.render_plan(schedule, cuts, precision))
  if schedule.unpriced.is_empty() { :done } else { :unpriced }
}

fn print_run(
  spec_file: cli.File,
  prices_file: cli.File,
  sheet_file: cli.File,
  precision: Precision,
) -> Exit {
  claim before read_sheet(_, _) { read_cuts returned _ and read_prices returned _ }

  // The missing prices are printed once, and before the run that was planned from the three files.
  claim print_unpriced.calls.size <= 1
  claim before plan_run(given_sheet, given_cuts, given_prices) {
    (any read_cuts(_) returned cuts { cuts == given_cuts })
      and (any read_prices(_) returned price_list { identical(price_list, given_prices) })
      and any read_sheet(_, _) returned day_sheet { identical(day_sheet, given_sheet) }
  }

  claim before write_output(_) {
    any plan_run(_, _, _) returned run {
      any print_unpriced(_, unpriced) returned _ { unpriced == run.schedule.unpriced }
    }
  }

  claim if succeeds {
    write_output returned _
      and any plan_run(_, _, _) returned run { result == exit_after(run.schedule.batches) }
  }

  cuts = read_cuts(spec_file)
  price_list = read_prices(prices_file)
  day_sheet = read_sheet(sheet_file, cuts)
  run = plan_run(day_sheet, cuts, price_list)
  print_unpriced(spec_file, run.schedule.unpriced)
  write_output(report.render_run(run, day_sheet, cuts, precision))
  exit_after(run.schedule.batches)
}

// A missing price only counts here if it held up a carcass.
fn exit_after(batches: [Batch]) -> Exit {
  claim (result == :done) == every batch in batches { batch.outcome is :planned(_) }
  claim (result == :unpriced) == any batch in batches { batch.outcome is :unpriced }
  claim result is :done | :unpriced | :no_method

  if batches.any(batch => batch.outcome is :unpriced) { return :unpriced }
  if batches.any(batch => batch.outcome is :no_method_left) { :no_method } else { :done }
}

fn print_unpriced(file: cli.File, products: [Product]) {
  claim Log.line.calls.size == products.size
  claim before Log.line(line) {
    line == located(file, no_price(products[Log.line.calls.size]))
  }

  for product in products { Log.line(located(file, no_price(product))) }
}

fn dispatch(command: Command) -> Exit {
  // A command only gets to its own exit code if all of its output was written. A print that's
  // lost doesn't fail, so there are none.
  claim succeeds == (io.write_stdout returned _)
  claim io.write_stdout.calls.size <= 1
  claim Console.print never called

  match command {
    :plan(spec_file, prices_file, options) =>
      print_plan(spec_file, prices_file, options.precision())
    :run(spec_file, prices_file, sheet_file, options) =>
      print_run(spec_file, prices_file, sheet_file, options.precision())
    :check(spec_file) => {
      _ = read_cuts(spec_file)
      write_output("Every method's yields add up.\n")
      :done
    }
  }
}

fn main() -> u8 {
  claim (result == 3) == (print_plan returned :unpriced or print_run returned :unpriced)
  claim (result == 4) == (print_run returned :no_method)

  command = cli.read<Command>("cutplan") catch e { return cli.report(e) }
  exit = dispatch(command) catch stopped { stopped.exit }
  exit.code
}
