// spare-trucks [--exact] [PLAN]
//
// Exits with 1 if the plan is refused, 2 if it can't be read, and 3 if output was lost.
import cli
import io
import system
import ./plan_file
import ./report

// Solves a leased fleet's circulation exactly, and prices spare trucks against extra bays.
data Options {
  plan: cli.FileOrDash?,  // the plan, or else standard input
  exact: Bool,            // also print the results as exact fractions
}

Options is cli.Cli { plan as "PLAN" }

fn read_input(file: cli.FileOrDash?) -> List<u8> { io.reader_or_stdin(file?.path()).read_all() }

fn report_error(exit_code: u8, message: Str) -> u8 {
  io.report(exit_code, "spare-trucks: {system.unquoted_line(message)}")
}

fn main() -> u8 {
  options = cli.read<Options>("spare-trucks") catch e { return cli.report(e) }
  input = read_input(options.plan) catch e { return report_error(2, "{e}") }
  text = input.utf8() else return report_error(1, "the plan isn't UTF-8 text")
  plan = plan_file.parse(text) catch refusal {
    place = refusal.line.map(line => "line {line}: ") else ""
    return report_error(1, "{place}{refusal.message}")
  }

  output = report.write(plan, options.exact)
  io.with_stdout(printer => printer(output)) catch e {
    return report_error(3, "the output is incomplete: {e.text()}")
  }

  0
}
