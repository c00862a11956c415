// Exits with 0 if the honest banks agree, 1 if they don't, 2 for a wrong option or file, and 3 if
// a real book doesn't close.
import cli
import ./options { Options }
import ./report
import ./simulation

fn main() -> u8 {
  options = cli.read<Options>("bondbook") catch e { return cli.report(e) }
  setup = options.setup() catch e { return cli.report(e) }
  outcome = simulation.run(setup)
  verdict = outcome.verdict(setup)
  Console.print(report.describe(setup, outcome, options.issue, verdict))
  match verdict {
    :agreed => 0
    :broken(_) => 1
    :not_closed(_) => 3
  }
}
