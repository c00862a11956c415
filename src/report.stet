// What the command prints about a run.
import unicode
import ./allotments { Allotments }
import ./anchors { votes }
import ./bank { Bank }
import ./book { Book, format_yield }
import ./committee { Slot, bank_name }
import ./drawing { draw_graph, legend }
import ./instruction { Instruction }
import ./ledger { Ledger }
import ./simulation { Outcome, Setup, Verdict }
import ./terms { Millions }

pub fn of_made_up(
  setup: Setup,
  outcome: Outcome,
  verdict: Verdict,
  shown: Bank,
  issue: Millions,
) -> Text {
  book = Book(shown.ledger.bids(), issue)
  var text = ordering(setup, outcome.honest, shown, setup.last_round())
  text += book_title(shown, issue)
  text += book_table(book) else "No order is in the sequence.\n"
  text += missing_orders(setup, outcome, book)
  text + agreement(outcome, verdict)
}

// The graph and the sequence are those of the bank that the allotments came from.
pub fn of_real_book(
  setup: Setup,
  outcome: Outcome,
  verdict: Verdict,
  allotments: Allotments,
) -> Text {
  // A real book seldom takes all the rounds that it may.
  last_round = outcome.honest.filter_map(bank => bank.ledger.graph.last_round()).max() else 0
  var text = ordering(setup, outcome.honest, allotments.bank, last_round)
  text += book_title(allotments.bank, allotments.issue)
  text += closing_line(allotments.bank.ledger)
  text += book_table(allotments.book) else "No order is live.\n"
  text += "\nINSTRUCTIONS, with the batch of each one's first copy\n"
  text += instruction_table(allotments)
  text + agreement(outcome, verdict)
}

// All that comes before the BOOK.
fn ordering(setup: Setup, banks: [Bank], shown: Bank, last_round: Int) -> Text {
  name = bank_name(shown.id)
  var text = heading(setup)
  text += "\nGRAPH, as bank {name} holds it\n{draw_graph(shown.ledger)}{legend}\n"
  text += "\nANCHORS, and what each honest bank did with them\n"
  text += anchor_table(banks, shown.ledger, last_round)
  text += "\nSEQUENCE of bank {name}, with a line for each committed anchor\n"
  text + sequence_lines(shown.ledger)
}

fn heading(setup: Setup) -> Text {
  committee = setup.committee
  var text = "Banks: {committee.size}. Quorum: {committee.quorum()}. "
  text += "Votes to commit an anchor: {committee.votes_needed()}. Seed: {setup.seed}.\n"
  if not setup.dishonest.is_empty() {
    tactics = setup.tactics.map(tactic => tactic.name).join(", ")
    text += "Dishonest: {setup.dishonest.map(bank_name).join(", ")} ({tactics}).\n"
  }

  if not setup.slow.is_empty() { text += "Slow: {setup.slow.map(bank_name).join(", ")}.\n" }
  if setup.dishonest.size > committee.tolerated() {
    text += "A third or more are dishonest, so the honest banks may stall or disagree.\n"
  }

  text
}

fn anchor_table(banks: [Bank], shown: Ledger, last_round: Int) -> Text {
  titles: List<Text> = ["anchor", "votes"]
  var rows: List<List<Text>> = [titles + banks.map(bank => bank_name(bank.id))]
  for round in 2..=last_round by 2 {
    anchor = shown.graph.committee.anchor(round)
    start: List<Text> = [anchor.name(), "{votes(shown.graph, round)}"]
    rows.push(start + banks.map(bank => fate(bank.ledger, anchor)))
  }

  unicode.format_table(rows, [:left, :right])
}

fn fate(ledger: Ledger, anchor: Slot) -> Text {
  match ledger.committed.get(anchor) {
    some(:votes) => "committed"
    some(:reached) => "skipped, then reached"
    none => if anchor.round < ledger.sequence.last_anchor { "skipped" } else { "undecided" }
  }
}

fn sequence_lines(ledger: Ledger) -> Text {
  if ledger.sequence.slots.is_empty() { return "No anchor has committed.\n" }
  var text = ""
  for slot in ledger.sequence.slots {
    text += if ledger.committed.has(slot) { "[{slot.name()}]\n" } else { "{slot.name()} " }
  }

  text
}

fn percent(basis_points: u16) -> Text { "{format_yield(basis_points)}%" }

fn book_title(shown: Bank, issue: Millions) -> Text {
  "\nBOOK of bank {bank_name(shown.id)}, for an issue of {issue}m\n"
}

fn closing_line(ledger: Ledger) -> Text {
  deadline = ledger.close.deadline
  match ledger.closing_anchor() {
    some(anchor) if ledger.target_met() is some(target) =>
      "Closed with {anchor.name()}, where the live orders met the target of {target}m.\n"
    some(anchor) =>
      "Closed with {anchor.name()}, the first committed anchor of round {deadline} or later.\n"
    none => "Still open, with no committed anchor of round {deadline} or later. Nothing is final.\n"
  }
}

fn instruction_table(allotments: Allotments) -> Text {
  var rows: List<List<Text>> = [["line", "order", "investor", "status", "batch"]]
  for given in allotments.lines {
    Instruction { line, order_name, investor, .. } = given.instruction
    batch = allotments.register.first_batch(line)?.name() else "-"
    rows.push(["{line}", order_name, investor, allotments.register.status(line).name, batch])
  }

  unicode.format_table(rows, [:right])
}

fn book_table(book: Book) -> Text? {
  clearing_yield = try book.clearing_yield()
  var rows: List<List<Text>> = [["yield", "order", "batch", "investor", "bid", "allotted"]]
  for index, bid in book.bids {
    share = book.allotted[index]
    rows.push([
      percent(bid.order.terms.yield_basis_points),
      "{bid.position}",
      bid.batch.name(),
      bid.order.investor,
      "{bid.order.terms.amount}m",
      if share == 0 { "-" } else { "{share}m" },
    ])
  }

  demand = book.bids.sum(bid => bid.order.terms.amount)
  unicode.format_table(rows, [:right, :right, :left, :left, :right, :right])
    + "Bid: {demand}m. Allotted: {book.allotted.sum()}m, at {percent(clearing_yield)}.\n"
}

// An honest bank's order is only missing if the run ended too soon. A dishonest bank may drop one.
fn missing_orders(setup: Setup, outcome: Outcome, book: Book) -> Text {
  booked = Set.of(book.bids.map(bid => bid.order.investor))
  var honest = 0, dishonest = 0
  for slot, orders in outcome.orders {
    missing = orders.count(order => not booked.has(order.investor))
    if setup.dishonest.has(slot.author) { dishonest += missing } else { honest += missing }
  }

  if honest + dishonest == 0 { return "" }
  "Orders not in the book: {honest} placed with honest banks, {dishonest} with dishonest ones.\n"
}

fn agreement(outcome: Outcome, verdict: Verdict) -> Text {
  title = "\nAGREEMENT, after {outcome.messages_sent.with_noun("message", "messages")}\n"
  title + bank_table(outcome.honest) + verdict_text(verdict)
}

fn bank_table(banks: [Bank]) -> Text {
  var rows: List<List<Text>> = [
    ["bank", "batches held", "ordered", "rivals refused", "forgeries refused"],
  ]
  for bank in banks {
    rows.push([
      bank_name(bank.id),
      "{bank.ledger.graph.certificates.size}",
      "{bank.ledger.sequence.slots.size}",
      "{bank.refusals.rival_batches}",
      "{bank.refusals.invalid_proposals + bank.refusals.false_certificates}",
    ])
  }

  unicode.format_table(rows, [:left, :right, :right, :right, :right])
}

pub fn verdict_text(verdict: Verdict) -> Text {
  match verdict {
    :agreed => """
      OK: each honest bank's sequence is a prefix of the longest,
      and has each batch at most once, after all its ancestors.
      """
    :broken(:split(bank, longest, index)) => "BROKEN: banks {bank_name(bank)} and {bank_name(longest)} have different batches at #{index + 1}."
    :broken(:repeated(bank, slot)) => "BROKEN: bank {bank_name(bank)} ordered {slot.name()} twice."
    :broken(:ahead_of_parent(bank, slot)) =>
      "BROKEN: bank {bank_name(bank)} ordered {slot.name()} ahead of one of its parents."
    :not_closed(banks) => "NOT CLOSED: the book is still open at {banks.map(bank_name).join(", ")}."
  }
}
