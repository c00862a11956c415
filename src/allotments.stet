// The result of a real book, which the report, the CSV and the warnings share.
import csv
import ./bank { Bank }
import ./book { Book, format_yield }
import ./book_file { Line }
import ./instruction { Instruction }
import ./register { Register, stands }
import ./terms { Millions }

pub type Allotments {
  pub readonly lines: [Line],
  pub readonly bank: read Bank,  // whose book this is
  pub readonly issue: Millions,
  pub readonly register: Register,
  pub readonly book: Book,
  pub readonly shares: Map<Int, Int>,  // the millions for each line that gets any
}

pub fn Allotments.new(lines: [Line], bank: Bank, issue: Millions) -> Allotments {
  // Every later line of an order that gets bonds was missed, as its warning says.
  claim every entry in result.register.entries {
    if result.shares.has(entry.instruction.line) {
      stands(result.register.entries, entry.instruction)
    }
  }

  // No bid gets bonds unless its line is in `shares`, where the warnings will find it.
  claim every at, bid in result.book.bids {
    if result.book.allotted[at] > 0 { result.shares.has(result.register.instruction_of(bid).line) }
  }

  register = bank.ledger.register()
  book = Book(register.bids(), issue)
  var shares = Map<Int, Int>()
  for at, bid in book.bids {
    if book.allotted[at] > 0 {
      shares[register.instruction_of(bid).line] = book.allotted[at]
    }
  }

  Allotments { lines, bank, issue, register, book, shares }
}

pub fn Allotments.to_csv(self) -> Text {
  require @bank.ledger.has_closed()

  clearing_yield = @book.clearing_yield().map(format_yield) else ""
  var out = csv.Writer.for_programs(',', line_ending: :lf)
  out.write_row(["line", "order", "investor", "status", "allotted", "yield"])
  for given in @lines {
    Instruction { line, order_name, investor, .. } = given.instruction
    share = @shares.get(line) else 0
    out.write_row([
      "{line}",
      order_name,
      investor,
      @register.status(line).name,
      "{share}",
      if share > 0 { clearing_yield } else { "" },
    ])
  }

  out.take_text()
}
