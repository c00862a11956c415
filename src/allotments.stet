// The result of a real book, as CSV.
import csv
import ./batch { Millions }
import ./book { Book, format_yield }
import ./instruction { Instruction }
import ./ledger { Ledger }
import ./simulation { RealBook }

pub fn allotments_csv(real: RealBook, ledger: Ledger, issue: Millions) -> Text {
  require ledger.has_closed()

  register = ledger.register()
  book = Book(register.bids(), issue)
  clearing_yield = book.clearing_yield().map(format_yield) else ""
  var shares = Map<Int, Int>()
  for at, bid in book.bids {
    shares[register.instruction_of(bid).line] = book.allotted[at]
  }

  var out = csv.Writer.for_programs(',', line_ending: :lf)
  out.write_row(["line", "order", "investor", "status", "allotted", "yield"])
  for given in real.lines {
    Instruction { line, order, investor, .. } = given.instruction
    status = register.status(line)
    share = if status is :live { shares[line] } else { 0 }
    out.write_row([
      "{line}",
      order,
      investor,
      status.name,
      "{share}",
      if share > 0 { clearing_yield } else { "" },
    ])
  }

  out.take_text()
}
