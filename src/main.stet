// Exits with 0 if the honest banks agree, 1 if they don't, 2 for a wrong option or file, and 3 if
// a real book doesn't close.
import cli
import io
import ./allotments { allotments_csv }
import ./options { Options }
import ./report
import ./simulation

fn main() -> u8 {
  options = cli.read<Options>("bondbook") catch e { return cli.report(e) }
  setup = options.setup() catch e { return cli.report(e) }
  outcome = simulation.run(setup)
  verdict = outcome.verdict(setup)
  if not options.allotments {
    Console.print(report.describe(setup, outcome, options.issue, verdict))
  } else if verdict is :agreed {
    real = setup.book else panic("--allotments is refused without a book")

    // Printing adds the last line feed back.
    Console.print(allotments_csv(real, outcome.honest[0].ledger, options.issue).trim_suffix("\n"))
  } else {
    io.print_error(report.verdict_text(verdict))
  }

  match verdict {
    :agreed => 0
    :broken(_) => 1
    :not_closed(_) => 3
  }
}
