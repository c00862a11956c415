import cli
import ./drawing { draw_graph, legend }
import ./options { Options }
import ./simulation

fn main() -> u8 {
  options = cli.read<Options>("bondbook") catch e { return cli.report(e) }
  setup = options.setup() catch e { return cli.report(e) }
  outcome = simulation.run(setup)
  Console.print("{draw_graph(outcome.honest[0].ledger)}\n{legend}")
  if outcome.violation() is none { 0 } else { 1 }
}
