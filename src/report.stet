// What the command prints about a run.
import unicode
import ./allotments { Allotments }
import ./anchors { votes }
import ./bank { Bank }
import ./batch { Millions }
import ./book { Book, format_yield }
import ./committee { Slot, bank_name }
import ./drawing { draw_graph, legend }
import ./instruction { Instruction }
import ./ledger { Ledger }
import ./simulation { Outcome, Setup, Verdict }

// A real book is given as `allotted`, which is that of the bank that's furthest ahead.
pub fn describe(
  setup: Setup,
  outcome: Outcome,
  issue: Millions,
  verdict: Verdict,
  allotted: Allotments? = none,
) -> Text {
  longest = furthest_ahead(outcome.honest)
  name = bank_name(longest.id)

  var text = heading(setup)
  text += "\nGRAPH, as bank {name} holds it\n{draw_graph(longest.ledger)}{legend}\n"
  text += "\nANCHORS, and what each honest bank did with them\n"
  text += anchor_table(setup, outcome.honest, longest.ledger)
  text += "\nSEQUENCE of bank {name}, with a line for each committed anchor\n"
  text += sequence_lines(longest.ledger)
  text += "\nBOOK of bank {name}, for an issue of {issue}m\n"
  text += match allotted {
    some(real) => real_book(real, longest.ledger)
    none => made_up_book(setup, outcome, Book(longest.ledger.bids(), issue))
  }

  text += "\nAGREEMENT, after {outcome.messages_sent.with_noun("message", "messages")}\n"
  text + bank_table(outcome.honest) + verdict_text(verdict)
}

pub fn furthest_ahead(banks: [Bank]) -> read Bank {
  claim every bank in banks {
    bank.ledger.sequence.slots.size <= result.ledger.sequence.slots.size
  }

  banks.max_by(bank => (bank.ledger.sequence.slots.size, bank.ledger.graph.certificates.size))
    else panic("there's always an honest bank")
}

fn heading(setup: Setup) -> Text {
  committee = setup.committee
  var text = "Banks: {committee.size}. Quorum: {committee.quorum()}. "
  text += "Votes to commit an anchor: {committee.votes_needed()}. Seed: {setup.seed}.\n"
  if not setup.dishonest.is_empty() {
    tactics = setup.tactics.map(tactic => tactic.name).join(", ")
    text += "Dishonest: {setup.dishonest.map(bank_name).join(", ")} ({tactics}).\n"
  }

  if not setup.slow.is_empty() { text += "Slow: {setup.slow.map(bank_name).join(", ")}.\n" }
  if setup.dishonest.size > committee.tolerated() {
    text += "A third or more are dishonest, so the honest banks may stall or disagree.\n"
  }

  text
}

fn anchor_table(setup: Setup, banks: [Bank], shown: Ledger) -> Text {
  titles: List<Text> = ["anchor", "votes"]
  var rows: List<List<Text>> = [titles + banks.map(bank => bank_name(bank.id))]
  for round in 2..=last_round(setup, banks) by 2 {
    anchor = setup.committee.anchor(round)
    start: List<Text> = [anchor.name(), "{votes(shown.graph, round)}"]
    rows.push(start + banks.map(bank => fate(bank.ledger, anchor)))
  }

  unicode.format_table(rows, [:left, :right])
}

// A real book seldom takes all the rounds that it may.
fn last_round(setup: Setup, banks: [Bank]) -> Int {
  if setup.kind is :made_up(_) { return setup.last_round() }
  banks.filter_map(bank => bank.ledger.graph.last_round()).max() else 0
}

fn fate(ledger: Ledger, anchor: Slot) -> Text {
  match ledger.committed.get(anchor) {
    some(:votes) => "committed"
    some(:reached) => "skipped, then reached"
    none => if anchor.round < ledger.sequence.last_anchor { "skipped" } else { "undecided" }
  }
}

fn sequence_lines(ledger: Ledger) -> Text {
  if ledger.sequence.slots.is_empty() { return "No anchor has committed.\n" }
  var text = ""
  for slot in ledger.sequence.slots {
    text += if ledger.committed.has(slot) { "[{slot.name()}]\n" } else { "{slot.name()} " }
  }

  text
}

fn percent(basis_points: u16) -> Text { "{format_yield(basis_points)}%" }

fn made_up_book(setup: Setup, outcome: Outcome, book: Book) -> Text {
  (book_table(book) else "No order is in the sequence.\n") + missing_orders(setup, outcome, book)
}

fn real_book(real: Allotments, ledger: Ledger) -> Text {
  close = ledger.demand.close
  var text = match ledger.closing_anchor() {
    some(anchor) if close.target is some(target) and real.register.live_total >= target =>
      "Closed with {anchor.name()}, where the live orders met the target of {target}m.\n"
    some(anchor) =>
      "Closed with {anchor.name()}, the first committed anchor of round {close.round} or later.\n"
    none =>
      "Still open, with no committed anchor of round {close.round} or later. Nothing is final.\n"
  }

  text += book_table(real.book) else "No order is live.\n"
  text + "\nINSTRUCTIONS, with the batch of each one's first copy\n{instruction_table(real)}"
}

fn instruction_table(real: Allotments) -> Text {
  var rows: List<List<Text>> = [["line", "order", "investor", "status", "batch"]]
  for given in real.lines {
    Instruction { line, order, investor, .. } = given.instruction
    batch = real.register.first_batch(line)?.name() else "-"
    rows.push(["{line}", order, investor, real.register.status(line).name, batch])
  }

  unicode.format_table(rows, [:right])
}

fn book_table(book: Book) -> Text? {
  clearing_yield = try book.clearing_yield()
  var rows: List<List<Text>> = [["yield", "order", "batch", "investor", "bid", "allotted"]]
  for index, bid in book.bids {
    share = book.allotted[index]
    rows.push([
      percent(bid.order.yield_basis_points),
      "{bid.position}",
      bid.batch.name(),
      bid.order.investor,
      "{bid.order.amount}m",
      if share == 0 { "-" } else { "{share}m" },
    ])
  }

  demand = book.bids.sum(bid => bid.order.amount)
  unicode.format_table(rows, [:right, :right, :left, :left, :right, :right])
    + "Bid: {demand}m. Allotted: {book.allotted.sum()}m, at {percent(clearing_yield)}.\n"
}

// An honest bank's order is only missing if the run ended too soon. A dishonest bank may drop one.
fn missing_orders(setup: Setup, outcome: Outcome, book: Book) -> Text {
  booked = Set.of(book.bids.map(bid => bid.order.investor))
  var honest = 0, dishonest = 0
  for slot, orders in outcome.orders {
    missing = orders.count(order => not booked.has(order.investor))
    if setup.dishonest.has(slot.author) { dishonest += missing } else { honest += missing }
  }

  if honest + dishonest == 0 { return "" }
  "Orders not in the book: {honest} placed with honest banks, {dishonest} with dishonest ones.\n"
}

fn bank_table(banks: [Bank]) -> Text {
  var rows: List<List<Text>> = [
    ["bank", "batches held", "ordered", "rivals refused", "forgeries refused"],
  ]
  for bank in banks {
    rows.push([
      bank_name(bank.id),
      "{bank.ledger.graph.certificates.size}",
      "{bank.ledger.sequence.slots.size}",
      "{bank.refusals.rival_batches}",
      "{bank.refusals.invalid_proposals + bank.refusals.false_certificates}",
    ])
  }

  unicode.format_table(rows, [:left, :right, :right, :right, :right])
}

pub fn verdict_text(verdict: Verdict) -> Text {
  match verdict {
    :agreed => """
      OK: each honest bank's sequence is a prefix of the longest,
      and has each batch at most once, after all its ancestors.
      """
    :broken(:split(bank, longest, index)) => "BROKEN: banks {bank_name(bank)} and {bank_name(longest)} have different batches at #{index + 1}."
    :broken(:repeated(bank, slot)) => "BROKEN: bank {bank_name(bank)} ordered {slot.name()} twice."
    :broken(:ahead_of_parent(bank, slot)) =>
      "BROKEN: bank {bank_name(bank)} ordered {slot.name()} ahead of one of its parents."
    :not_closed(banks) => "NOT CLOSED: the book is still open at {banks.map(bank_name).join(", ")}."
  }
}
