// catchup [SCENARIO] [--seed N] [--brief]
//
// Exits with 1 if a node is left behind or a change of members is unfinished, with 2 if the
// scenario can't be read or played, and with 3 if output was lost.
import cli
import io
import system
import ./report
import ./scenario
import ./simulation

// Simulates replicas of a product catalog that trim their logs and catch up by snapshot.
data Options {
  file: cli.File?,  // the scenario to play, or else standard input
  seed: Int = 1,    // decides the delays, the losses and the background writes
  brief: Bool,      // leave out the catalogs' records
}

Options is cli.Cli { file as "SCENARIO", seed as "--seed N" }

fn read_scenario(file: cli.File?) -> List<u8> { io.reader_or_stdin(file?.path()).read_all() }

// Prints the message on standard error, with any control characters escaped, and returns the code.
fn report_error(exit_code: u8, message: Str) -> u8 {
  io.report(exit_code, "catchup: {system.unquoted_line(message)}")
}

fn main() -> u8 {
  options = cli.read<Options>("catchup") catch e { return cli.report(e) }
  input = read_scenario(options.file) catch e { return report_error(2, "{e}") }
  text = input.utf8() else return report_error(2, "the scenario isn't UTF-8")
  cluster = simulation.run(scenario.parse(text), options.seed) catch e {
    return report_error(2, "line {e.line_number}: {e.message}")
  }

  io.with_stdout(print => print(report.describe(cluster, options.brief))) catch e {
    return report_error(3, "the output is incomplete: {e.text()}")
  }

  if report.has_caught_up(cluster) { 0 } else { 1 }
}
