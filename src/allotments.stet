// The result of a real book, as CSV.
import csv
import ./batch { Millions }
import ./book { Book, format_yield }
import ./book_file { Line }
import ./instruction { Instruction }
import ./ledger { Ledger }
import ./register { Register }

pub type Allotments {
  pub readonly shares: Map<Int, Int>,  // the millions for each line that gets any
  register: Register,
  clearing_yield: u16?,
}

pub fn Allotments.new(ledger: Ledger, issue: Millions) -> Allotments {
  require ledger.has_closed()

  register = ledger.register()
  book = Book(register.bids(), issue)
  var shares = Map<Int, Int>()
  for at, bid in book.bids {
    if book.allotted[at] > 0 {
      shares[register.instruction_of(bid).line] = book.allotted[at]
    }
  }

  Allotments { shares, register, clearing_yield: book.clearing_yield() }
}

pub fn Allotments.to_csv(self, lines: [Line]) -> Text {
  clearing_yield = @clearing_yield.map(format_yield) else ""
  var out = csv.Writer.for_programs(',', line_ending: :lf)
  out.write_row(["line", "order", "investor", "status", "allotted", "yield"])
  for given in lines {
    Instruction { line, order, investor, .. } = given.instruction
    share = @shares.get(line) else 0
    out.write_row([
      "{line}",
      order,
      investor,
      @register.status(line).name,
      "{share}",
      if share > 0 { clearing_yield } else { "" },
    ])
  }

  out.take_text()
}
