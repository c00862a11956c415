// Exits with 0 if the honest banks agree, 1 if they don't, 2 for a wrong option or file, and 3 if
// a real book doesn't close.
import cli
import io
import system { Stdout }
import ./allotments { Allotments }
import ./options { Options, command_name }
import ./report
import ./simulation
import ./warnings { Warning, find_warnings }

fn main() -> u8 {
  options = cli.read<Options>(command_name) catch e { return cli.report(e) }
  setup = options.setup() catch e { return cli.report(e) }
  outcome = simulation.run(setup)
  verdict = outcome.verdict(setup)
  shown = if options.allotments { outcome.honest[0] } else { report.furthest_ahead(outcome.honest) }
  allotted: Allotments? = if setup.kind is :real(real) {
    Allotments(real.lines, shown.ledger, options.issue)
  } else {
    none
  }

  if not options.allotments {
    Console.print(report.describe(setup, outcome, options.issue, verdict, allotted))
  } else if verdict is :agreed {
    closed = allotted else panic("--allotments is refused without a book")

    // Printing adds the last line feed back.
    Console.print(closed.to_csv().trim_suffix("\n"))
  } else {
    io.print_error(report.verdict_text(verdict))
  }

  if verdict is :agreed and allotted is some(closed) {
    warn(find_warnings(closed.lines, closed.shares))
  }

  match verdict {
    :agreed => 0
    :broken(_) => 1
    :not_closed(_) => 3
  }
}

fn warn(found: [Warning]) {
  // A run that has lost its output won't exit with 0, so it gives no warnings.
  if not found.is_empty() and Stdout.flush() is :done {
    io.print_error(found.map(warning => warning.message()).join("\n"))
  }
}
