// The command line.
import cli
import ./batch { Millions }
import ./cheat { Tactic }
import ./committee { BankCount, BankId, Committee, RoundCount, bank_name }
import ./network { Milliseconds }
import ./simulation { Setup }

// Simulates banks that derive one bond order book from a graph of batches.
pub data Options {
  banks: BankCount = 4,  // how many banks share the book
  rounds: RoundCount = 11,  // how many batches each publishes
  dishonest: u16?,  // how many of the last banks cheat (default: 1, or 0 with under 4 banks)
  tactics: List<Tactic>,  // what they choose from in each round (default: all)
  delay: Milliseconds = 50,  // the longest that a message usually takes
  timeout: Milliseconds = 150,  // how long a bank waits for an anchor or its votes
  slow: List<Text>,  // a bank whose messages take five times as long
  orders: u32 = 12,  // how many orders investors place
  issue: Millions = 300,  // the size of the issue
  seed: Int = 1,  // the same seed repeats the same run
}

pub Options is cli.Cli {
  tactics as "--tactic",
  delay as "--delay MS",
  timeout as "--timeout MS",
  slow as "--slow BANK",
  issue as "--issue MILLIONS"
}

pub fn Options.setup(self) -> Setup {
  committee = Committee { size: @banks }
  dishonest = if @dishonest is some(count) { Int(count) } else { min(1, committee.tolerated()) }
  if dishonest >= @banks {
    fail cli.invalid("bondbook", "--dishonest has to leave an honest bank")
  }

  Setup {
    committee,
    rounds: @rounds,
    orders: @orders,
    delay: @delay,
    timeout: @timeout,
    slow: @slow.map(name => slow_bank(committee, name)),
    dishonest: List.filled_by(dishonest, index => @banks - dishonest + index),
    tactics: if @tactics.is_empty() { Tactic.all } else { @tactics },
    seed: @seed,
  }
}

fn slow_bank(committee: Committee, name: Str) -> BankId {
  committee.names().find(name.upper_ascii()) else fail cli.invalid(
    "bondbook",
    "--slow takes a bank from A to {bank_name(committee.size - 1)}",
  )
}
