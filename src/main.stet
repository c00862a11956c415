// Exits with 0 if the honest banks agree, 1 if they don't, and 2 for a wrong option.
import cli
import ./options { Options }
import ./report
import ./simulation

fn main() -> u8 {
  options = cli.read<Options>("bondbook") catch e { return cli.report(e) }
  setup = options.setup() catch e { return cli.report(e) }
  outcome = simulation.run(setup)
  violation = outcome.violation()
  Console.print(report.describe(setup, outcome, options.issue, violation))
  if violation is none { 0 } else { 1 }
}
