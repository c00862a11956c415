// Exits with 0 if the honest banks agree, 1 if they don't, 2 for a wrong option or file, and 3 if
// a real book doesn't close.
import cli
import io
import system { Stdout }
import ./allotments { Allotments }
import ./options { Options, command_name }
import ./report
import ./simulation { Verdict }
import ./warnings { Warning, find_warnings }

fn main() -> u8 {
  options = cli.read<Options>(command_name) catch e { return cli.report(e) }
  setup = options.setup() catch e { return cli.report(e) }
  outcome = simulation.run(setup)
  verdict = outcome.verdict(setup)
  shown = outcome.furthest_ahead()

  match setup.kind {
    :made_up(_) => Console.print(report.of_made_up(setup, outcome, verdict, shown, options.issue))
    :real(book) => {
      allotments = Allotments(book.lines, shown, options.issue)
      if options.allotments {
        print_csv(allotments, verdict)
      } else {
        Console.print(report.of_real_book(setup, outcome, verdict, allotments))
      }

      if verdict is :agreed { warn(find_warnings(allotments.lines, allotments.shares)) }
    }
  }

  match verdict {
    :agreed => 0
    :broken(_) => 1
    :not_closed(_) => 3
  }
}

// Allotments that aren't final are never printed, since a desk might act on them.
fn print_csv(allotments: Allotments, verdict: Verdict) {
  if verdict is :agreed {
    // Printing adds the last line feed back.
    Console.print(allotments.to_csv().trim_suffix("\n"))
  } else {
    io.print_error(report.verdict_text(verdict))
  }
}

fn warn(found: [Warning]) {
  // A run that has lost its output won't exit with 0, so it gives no warnings.
  if not found.is_empty() and Stdout.flush() is :done {
    io.print_error(found.map(warning => warning.message()).join("\n"))
  }
}
