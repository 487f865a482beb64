// trunks FILE [--max-iterations N] [--effort N]
//
// Reads a network, finds a plan for it, and prints the order list and each route's blocking.
import cli
import io
import system
import ./budget { default_effort }
import ./busy_hours { BusyHours }
import ./exhaustive
import ./fixed_point { Solution, default_iterations }
import ./input
import ./needs { NeededFor }
import ./no_plan { NoRoom, NotConverged }
import ./report
import ./search { Found }
import ./spare_modules { has_no_spare_module }

type Iterations = u32 where it >= 1

// Works out which circuit modules to order, so that every route meets its blocking target.
//
// FILE, or - for standard input, has a line for each trunk group and each route:
//
//   trunk NAME installed=N [reserved=N] [max=N] module=N price=KRONOR
//   route NAME via=TRUNK,TRUNK traffic=ERLANGS target=PERCENT% [class=priority]
//
// max is the most circuits that a trunk can have in all, counting the installed and reserved ones.
// No module is ordered that would take it past that. A trunk without max has no ceiling.
//
// For one order that serves several busy hours, declare each with a line `hour NAME`. Then traffic,
// target and reserved each take one value for all hours, or a list that names every hour once:
//
//   hour day
//   hour evening
//   route offices via=north traffic=day:40,evening:12.5 target=1%
data Options {
  file: cli.FileOrDash,
  max_iterations: Iterations = default_iterations,  // give up on a calculation after N iterations
  effort: u32 = default_effort,                     // how long to go on looking for a cheaper order
}

Options is cli.Cli { file as "FILE" }

table Failure | exit_code: u8 {
  no_plan     | 1
  bad_input   | 2
  lost_output | 3
}

fn stop(failure: Failure, message: Str) -> u8 {
  io.report(failure.exit_code, "trunks: {system.unquoted_line(message)}")
}

fn not_converged_reason(hours: BusyHours, hour: Size, limit: Iterations) -> Text {
  when = if hours.are_named() { " for hour {hours.names[hour]}" } else { "" }
  "the calculation{when} didn't converge with --max-iterations {limit}"
}

fn no_room_reason(hours: BusyHours, no_room: NoRoom, limit: Iterations) -> Text {
  miss = no_room.miss
  outlook = match no_room.outlook {
    :ruled_out => "No order that fits meets every target."
    :open => "More --effort or --max-iterations may find an order that fits."
    :unsolved => return not_converged_reason(hours, miss.hour, limit)
  }

  route = hours.networks[miss.hour].routes[miss.route]
  when = if hours.are_named() { " in hour {hours.names[miss.hour]}" } else { "" }
  "the search reached max with route {route.name} still over its target{when}. {outlook}"
}

fn print_report(found: Found, today: [Solution], needed_for: NeededFor?) fails io.Error {
  proved require report.are_for_today(found.plan, today)

  claim if succeeds {
    io.printed() == report.text(found.plan, found.is_cheapest, today, needed_for).bytes
  }

  io.with_stdout(print => print(report.text(found.plan, found.is_cheapest, today, needed_for)))
}

fn main() -> u8 {
  // The report is for the network that was read, and its last line is true.
  claim before print_report(shown, _, _) {
    any input.parse(_) returned parsed { identical(shown.plan.hours, parsed) }
  }

  claim before print_report(shown, _, _) {
    any search.find_plan(_, allowed, _) returned _ {
      has_no_spare_module(shown.plan, allowed)
        and (not shown.is_cheapest
          or exhaustive.is_unbeaten(shown.plan.hours, allowed, shown.plan.order))
    }
  }

  // An hour's figures, as planned and today, are those of solving that hour by itself.
  claim before print_report(shown, solutions, _) {
    any search.find_plan(_, allowed, _) returned _ {
      shown.plan.is_solved_in(allowed) and every hour, network in shown.plan.hours.networks {
        identical(solutions[hour], fixed_point.solve(network, network.installed(), allowed))
      }
    }
  }

  // `Needed for` is shown just if the hours are named. It has exactly the hours that need a trunk's
  // last module, and is never empty.
  claim before print_report(shown, _, needing) {
    (needing is not none) == shown.plan.hours.are_named()
  }

  claim before print_report(shown, _, needing) {
    needing is none or any search.find_plan(_, allowed, _) returned _ {
      needing is some(listed) and needs.are_exact(shown.plan, allowed, listed)
    }
  }

  // It exits with 0 only after the whole report or the help, and with 1 only if there's no plan.
  claim if result == 0 { print_report returned _ or cli.report returned 0 }
  claim if result == 1 { search.find_plan failed }

  // Nothing else is printed, apart from the help.
  claim never uses Stdout except [print_report, cli.read, cli.report]

  options = cli.read<Options>("trunks") catch e { return cli.report(e) }
  bytes = io.reader_or_stdin(options.file.path()).read_all() catch e {
    return stop(:bad_input, "{e}")
  }

  hours = input.parse(bytes) catch e {
    place = if e.line is some(line) { "line {line}: " } else { "" }
    return stop(:bad_input, "{place}{e.message}")
  }

  limit = options.max_iterations
  found = search.find_plan(hours, limit, options.effort) catch e {
    reason = match e {
      NotConverged(stalled) => not_converged_reason(hours, stalled.hour, limit)
      NoRoom(no_room) => no_room_reason(hours, no_room, limit)
    }

    return stop(:no_plan, "no plan: {reason}")
  }

  today = hours.networks.map(network => fixed_point.solve(network, network.installed(), limit))
  needed_for = if hours.are_named() { needs.by_trunk(found.plan, limit) } else { none }
  print_report(found, today, needed_for) catch e {
    return stop(:lost_output, "the output is incomplete: {e}")
  }

  0
}
