// trunks FILE [--max-iterations N]
//
// Reads a network, finds a plan for it, and prints the order list and each route's blocking.
import cli
import io
import system
import ./fixed_point
import ./input
import ./report
import ./search

type Iterations = u32 where it >= 1

// Works out which circuit modules to order, so that every route meets its blocking target.
//
// FILE, or - for standard input, has a line for each trunk group and each route:
//
//   trunk NAME installed=N [reserved=N] module=N price=KRONOR
//   route NAME via=TRUNK,TRUNK traffic=ERLANGS target=PERCENT% [class=priority]
data Options {
  file: cli.FileOrDash,
  max_iterations: Iterations = 10_000,  // give up on a calculation after N iterations
  effort: u32 = 300,                    // how long to go on looking for a cheaper order
}

Options is cli.Cli { file as "FILE" }

table Failure | exit_code: u8 {
  no_plan     | 1
  bad_input   | 2
  lost_output | 3
}

fn stop(failure: Failure, message: Str) -> u8 {
  io.report(failure.exit_code, "trunks: {system.unquoted_line(message)}")
}

fn main() -> u8 {
  options = cli.read<Options>("trunks") catch e { return cli.report(e) }
  bytes = io.reader_or_stdin(options.file.path()).read_all() catch e {
    return stop(:bad_input, "{e}")
  }

  network = input.parse(bytes) catch e {
    place = if e.line is some(line) { "line {line}: " } else { "" }
    return stop(:bad_input, "{place}{e.message}")
  }

  limit = options.max_iterations
  found = search.find_plan(network, limit, options.effort) catch search.NotConverged(_) {
    return stop(:no_plan, "no plan: the calculation didn't converge with --max-iterations {limit}")
  }

  today = fixed_point.solve(network, network.installed(), limit)
  io.with_stdout(print => print(report.text(found.plan, found.is_cheapest, today))) catch e {
    return stop(:lost_output, "the output is incomplete: {e}")
  }

  0
}
