// The command line.
import cli
import io
import ./book_file { read_lines }
import ./cheat { Tactic, default_tactics }
import ./committee { BankCount, BankId, Committee, RoundCount, bank_name }
import ./close { Close }
import ./network { Milliseconds }
import ./simulation { MadeUp, RealBook, RunKind, Setup }
import ./terms { Millions }

pub const command_name: Literal = "bondbook"

const rounds_to_close = 20  // after the file's highest round, by default

// Simulates banks that derive one bond order book from a graph of batches.
//
// In a --book file, an instruction for a round after --close is missed. The file is refused for a
// line break in a field, white space at either end of an order, or a withdrawal of an order that no
// line above it has. Orders are compared exactly, so any other mistyped amendment is a new order.
//
// A warning goes to standard error if a line is allotted bonds, and for the same order a line below
// it was missed, or a line above it has a later round.
pub data Options {
  banks: BankCount = 4,  // how many banks share the book
  rounds: RoundCount? = none,  // how many batches each publishes (default: 11)
  dishonest: u16?,  // how many of the last banks cheat (default: 1, or 0 with under 4 banks)
  tactics: List<Tactic>,  // what they choose from in each round (default: all but replay)
  delay: Milliseconds = 50,  // the longest that a message usually takes
  timeout: Milliseconds = 150,  // how long a bank waits for an anchor or its votes
  slow: List<Text>,  // a bank whose messages take five times as long
  orders: u32? = none,  // how many orders investors place (default: 12)
  issue: Millions = 300,  // the size of the issue
  seed: Int = 1,  // the same seed repeats the same run
  book: cli.File? = none,  // a CSV file of instructions, in place of made-up orders
  close: RoundCount? = none,  // that book's deadline and closing round (default: its highest + 20)
  target: Millions? = none,  // close that book early, once its live orders add up to this
  allotments: Bool = false,  // print that book's result as CSV, in place of the report
}

pub Options is cli.Cli {
  tactics as "--tactic",
  delay as "--delay MS",
  timeout as "--timeout MS",
  slow as "--slow BANK",
  issue as "--issue MILLIONS",
  book as "--book FILE",
  close as "--close ROUND",
  target as "--target MILLIONS"
}

pub fn Options.setup(self) -> Setup {
  committee = Committee { size: @banks }
  dishonest = if @dishonest is some(count) { Int(count) } else { min(1, committee.tolerated()) }
  if dishonest >= @banks { fail refusal("--dishonest has to leave an honest bank") }

  kind: RunKind = match @book {
    none => :made_up(@made_up())
    some(file) => :real(@real_book(file, committee))
  }

  Setup {
    committee,
    kind,
    delay: @delay,
    timeout: @timeout,
    slow: @slow.map(name => slow_bank(committee, name)),
    dishonest: List.filled_by(dishonest, index => @banks - dishonest + index),
    tactics: if @tactics.is_empty() { default_tactics } else { @tactics },
    seed: @seed,
  }
}

fn Options.made_up(self) -> MadeUp {
  if @close is not none { fail refusal("--close needs --book") }
  if @target is not none { fail refusal("--target needs --book") }
  if @allotments { fail refusal("--allotments needs --book") }
  if @tactics.has(:replay) { fail refusal("--tactic replay needs --book") }

  MadeUp { rounds: @rounds else 11, orders: @orders else 12 }
}

fn Options.real_book(self, file: cli.File, committee: Committee) -> RealBook {
  if @rounds is not none { fail refusal("--rounds can't go with --book") }
  if @orders is not none { fail refusal("--orders can't go with --book") }

  contents = io.read(file.path()) catch e { fail refusal("--book: {e}") }
  lines = read_lines(contents, committee) catch e {
    fail refusal("--book: line {e.line}: {e.problem.message}")
  }

  highest: Int = lines.map(line => line.instruction.round).max() else 0
  deadline: Int = if @close is some(given) { given } else { highest + rounds_to_close }
  RealBook { lines, close: Close { deadline, target: @target } }
}

fn slow_bank(committee: Committee, name: Str) -> BankId {
  committee.names().find(name.upper_ascii())
    else fail refusal("--slow takes a bank from A to {bank_name(committee.size - 1)}")
}

fn refusal(message: LogLine) -> cli.Error { cli.invalid(command_name, message) }
