// Exits with 0 if the honest banks agree, 1 if they don't, 2 for a wrong option or file, and 3 if
// a real book doesn't close.
import cli
import io
import system { Stdout }
import ./allotments { Allotments }
import ./book_file { Line }
import ./options { Options }
import ./report
import ./simulation
import ./warnings { find_warnings }

fn main() -> u8 {
  options = cli.read<Options>("bondbook") catch e { return cli.report(e) }
  setup = options.setup() catch e { return cli.report(e) }
  outcome = simulation.run(setup)
  verdict = outcome.verdict(setup)
  if not options.allotments {
    Console.print(report.describe(setup, outcome, options.issue, verdict))
    if verdict is :agreed and setup.book is some(real) {
      warn(real.lines, Allotments(report.furthest_ahead(outcome.honest).ledger, options.issue))
    }
  } else if verdict is :agreed {
    real = setup.book else panic("--allotments is refused without a book")
    allotted = Allotments(outcome.honest[0].ledger, options.issue)

    // Printing adds the last line feed back.
    Console.print(allotted.to_csv(real.lines).trim_suffix("\n"))
    warn(real.lines, allotted)
  } else {
    io.print_error(report.verdict_text(verdict))
  }

  match verdict {
    :agreed => 0
    :broken(_) => 1
    :not_closed(_) => 3
  }
}

fn warn(lines: [Line], allotted: Allotments) {
  found = find_warnings(lines, allotted.shares)

  // A run that has lost its output won't exit with 0, so it gives no warnings.
  if not found.is_empty() and Stdout.flush() is :done {
    io.print_error(found.map(warning => warning.message()).join("\n"))
  }
}
