// Reads the printed report back, and works out its other parts from the graph that it draws. The
// rules are written out again here, so that a slip in the code isn't repeated.
import random
import ./bank { Bank, Refusals }
import ./batch { Order }
import ./cheat { Tactic }
import ./committee { Slot }
import ./helpers { draw_hostile, slot_named }
import ./report { of_made_up }
import ./simulation { MadeUp, Outcome, Setup, run }
import ./terms { Millions }

type Drawn { parents: Set<Slot>, is_anchor: Bool, place: Int? }

type Printed { setup: Setup, made_up: MadeUp, outcome: Outcome, issue: Millions, text: Text }

// Any number of the banks may be dishonest, and the run may be too short to order anything.
fn print_run(seed: Int) -> Printed {
  var rng = random.new(seed)
  size = rng.choice([1, 2, 3, 4, 4, 4, 4, 5, 7]) else panic("there's a choice")
  is_attack = rng.below(5) == 0
  made_up = MadeUp { rounds: 1 + rng.below(20), orders: u32(rng.below(30)) }
  timeout = u32(rng.below(100))
  hostile = draw_hostile(edit rng, seed, size, timeout, max_slow: 1, is_attack: is_attack)
  setup = Setup {
    ..hostile,
    kind: :made_up(made_up),
    tactics: if is_attack and rng.below(2) == 0 {
      [:equivocate]
    } else {
      rng.sample(Tactic.all, 1 + rng.below(5))
    },
  }

  outcome = run(setup)
  issue = Millions(1 + rng.below(900))
  text = of_made_up(setup, outcome, outcome.verdict(setup), outcome.furthest_ahead(), issue)
  Printed { setup, made_up, outcome, issue, text }
}

// The lines of a section, beginning with its title.
fn Printed.section(self, title: Str) -> List<Str> {
  (@text.split_text("\n\n").first_where(part => part.starts_with(title))
    else panic("no such section")).lines()
}

// The lines below a title, with a bar between the cells of a table.
fn Printed.rows(self, title: Str) -> List<Text> {
  @section(title)[1..].map(
    line => line.split_text("  ").map(cell => cell.trim()).filter(cell => cell != "").join("|")
  )
}

fn letter(bank: Int) -> Text { "{Char(u8('A' + bank))}" }

fn name_of(slot: Slot) -> Text { "{letter(slot.author)}{slot.round}" }

// The bank that the graph's title names.
fn Printed.shown(self) -> Bank {
  @outcome.honest.first_where(
    bank => @section("GRAPH")[0] == "GRAPH, as bank {letter(bank.id)} holds it"
  ) else panic("no honest bank has that name")
}

fn Printed.graph(self) -> Map<Slot, Drawn> {
  var graph = Map<Slot, Drawn>()
  for row, line in @section("GRAPH").filter(line => line.starts_with("|")) {
    for author, cell in line[1..].split('|').list() {
      [name, marks, ..] = cell.words().list() else continue
      slot = Slot { round: row + 1, author }
      is_anchor = name == "[{name_of(slot)}]"
      expect is_anchor or name == name_of(slot)

      var parents = Set<Slot>(), place: Int? = none
      expect marks.size == @setup.committee.size
      for bank, mark in marks.bytes {
        expect mark == '.' or mark == 'A' + bank
        if mark != '.' { parents.add(Slot { round: row, author: bank }) }
      }

      for word in cell.words().list()[2..] {
        if word.strip_prefix("+") is some(older) { expect parents.add(slot_named(older)) }
        if word.strip_prefix("#") is some(number) { place = number.to_int() }
      }

      graph[slot] = Drawn { parents, is_anchor, place }
    }
  }

  graph
}

// A slow and plain version of the commit rule, which knows only what was drawn.
type Model { size: Int, rounds: Int, graph: Map<Slot, Drawn> }

fn Printed.model(self) -> Model {
  Model { size: @setup.committee.size, rounds: @made_up.rounds, graph: @graph() }
}

fn Model.anchors(self) -> List<Slot> {
  List.filled_by(@rounds / 2, turn => Slot { round: 2 * turn + 2, author: turn % @size })
}

fn Model.votes(self, anchor: Slot) -> Int {
  @graph.count((slot, drawn) => slot.round == anchor.round + 1 and drawn.parents.has(anchor))
}

fn Model.has_enough_votes(self, anchor: Slot) -> Bool { 3 * @votes(anchor) >= @size }

fn Model.history(self, anchor: Slot) -> Set<Slot> {
  var history = Set.of([anchor])
  for slot in @graph.keys().sorted_by(slot => -slot.round) {
    if history.has(slot) { history.add_all(@graph[slot].parents) }
  }

  history
}

fn Model.committed(self) -> List<Slot> {
  var committed = List<Slot>()
  for anchor in @anchors().reversed() {
    commits = if committed.last() is some(next) {
      @history(next).has(anchor)
    } else {
      @has_enough_votes(anchor)
    }

    if commits { committed.push(anchor) }
  }

  committed.reversed()
}

// What each committed anchor adds to the sequence.
fn Model.lines(self) -> List<List<Slot>> {
  var lines = List<List<Slot>>(), done = Set<Slot>()
  for anchor in @committed() {
    new = @history(anchor).difference(done)
    lines.push(
      new.keys().sorted_by(slot => (slot.round, (slot.author - slot.round).floor_mod(@size)))
    )
    done.add_all(new)
  }

  lines
}

fn Model.sequence(self) -> List<Slot> { @lines().flat_map(line => copy line) }

fn check_graph(printed: Printed) {
  model = printed.model()
  sequence = model.sequence()
  held = printed.shown().ledger.graph.certificates
  expect Set.of(model.graph.keys()) == Set.of(held.keys())
  for slot, drawn in model.graph {
    expect drawn.parents == held[slot].batch.parents
    expect drawn.is_anchor == model.anchors().has(slot)
    expect drawn.place == sequence.find(slot).map(index => index + 1)
  }

  expect printed.outcome.honest.all(bank => bank.ledger.sequence.slots.size <= sequence.size)
}

fn check_sequence(printed: Printed) {
  var expected = printed.model()
    .lines()
    .map(
      line => line
        .map(slot => {
          if slot == line.last() { "[{name_of(slot)}]" } else { name_of(slot) }
        })
        .join(" ")
    )
  if expected.is_empty() { expected.push("No anchor has committed.") }
  expect printed.rows("SEQUENCE of bank {letter(printed.shown().id)},") == expected
}

// Each bank's column has to follow from that bank's own graph.
fn check_anchors(printed: Printed) {
  shown = printed.model()
  banks = printed.outcome.honest
  rows = printed.rows("ANCHORS").map(row => row.split('|').map(cell => "{cell}"))
  expect rows[0].join(" ") == "anchor votes " + banks.map(bank => letter(bank.id)).join(" ")
  expect rows[1..].map(row => row[..2].join(" "))
    == shown.anchors().map(anchor => "{name_of(anchor)} {shown.votes(anchor)}")

  for column, bank in banks {
    graph = Map.of_pairs(
      bank.ledger.graph.certificates.map(
        (slot, signed) => (
          slot,
          Drawn { parents: signed.batch.parents, is_anchor: false, place: none },
        )
      )
    )
    model = Model { ..shown, graph }
    committed = model.committed()
    for turn, anchor in model.anchors() {
      said = rows[1 + turn][2 + column]
      if not committed.has(anchor) {
        expect said
          == if committed.any(later => later.round > anchor.round) {
            "skipped"
          } else {
            "undecided"
          }
      } else if not model.has_enough_votes(anchor) {
        expect said == "skipped, then reached"
      } else if anchor == committed.last() {
        expect said == "committed"
      } else {
        // The graph doesn't show whether its votes came before a later anchor's.
        expect said
          == if bank.ledger.committed[anchor] is :votes {
            "committed"
          } else {
            "skipped, then reached"
          }
      }
    }
  }
}

// The orders in the sequence that the drawn graph leads to.
fn Printed.booked(self) -> List<(Slot, Order)> {
  held = @shown().ledger.graph.certificates
  @model().sequence().flat_map(slot => held[slot].batch.orders.map(order => (slot, order)))
}

fn yield_of(order: Order) -> Text {
  "{(F64(order.terms.yield_basis_points) / 100.0).to_fixed(2)}%"
}

fn expected_book(booked: [(Slot, Order)], issue: Int) -> List<Text> {
  if booked.is_empty() { return ["No order is in the sequence."] }
  var rows: List<Text> = ["yield|order|batch|investor|bid|allotted"], demand = 0, clearing = ""
  for level in Set.of(booked.map(((_, order)) => order.terms.yield_basis_points)).keys().sorted() {
    for index, (slot, order) in booked {
      if order.terms.yield_basis_points != level { continue }
      share = if demand < issue { "{min(order.terms.amount, issue - demand)}m" } else { "-" }
      if demand < issue { clearing = yield_of(order) }
      demand += order.terms.amount
      rows.push(
        "{yield_of(order)}|{index + 1}|{name_of(slot)}|{order.investor}|{order.terms.amount}m|{share}"
      )
    }
  }

  rows + ["Bid: {demand}m. Allotted: {min(demand, issue)}m, at {clearing}."]
}

fn check_book(printed: Printed) {
  booked = printed.booked()
  var expected = expected_book(booked, printed.issue)

  // Each order was placed once, with the bank that published it, unless a dishonest one made it up.
  var missing = printed.outcome.orders
    .map((slot, orders) => orders.map(order => (slot, order)))
    .flat_map(placed => copy placed)
  expect missing.size == printed.made_up.orders
  dishonest = printed.setup.dishonest
  for (slot, order) in booked {
    if order.investor == "Phantom Holdings" and dishonest.has(slot.author) { continue }
    at = missing.find_where(((_, placed)) => placed == order) else panic("nobody placed this order")
    (earliest, _) = missing.remove(at)
    expect earliest.author == slot.author and earliest.round <= slot.round
  }

  dropped = missing.count(((slot, _)) => dishonest.has(slot.author))
  if not missing.is_empty() {
    expected.push(
      "Orders not in the book: {missing.size - dropped} placed with honest banks, {dropped} with dishonest ones."
    )
  }

  title = "BOOK of bank {letter(printed.shown().id)}, for an issue of {printed.issue}m"
  expect printed.rows(title) == expected
}

fn check_agreement(printed: Printed) {
  (setup, banks) = (printed.setup, printed.outcome.honest)
  rows = printed.rows("AGREEMENT, after {printed.outcome.messages_sent.with_commas()} message")
  for index, bank in banks {
    Refusals { rival_batches, invalid_proposals, false_certificates } = bank.refusals
    sizes = "{bank.ledger.graph.certificates.size}|{bank.ledger.sequence.slots.size}"
    expect rows[1 + index]
      == "{letter(bank.id)}|{sizes}|{rival_batches}|{invalid_proposals + false_certificates}"
  }

  is_tolerated = 3 * setup.dishonest.size < setup.committee.size
  expect printed.text.contains("A third or more are dishonest") == not is_tolerated

  longest = printed.model().sequence().map(slot => printed.shown().ledger.graph.batch(slot))
  agree =
    banks.all(bank => bank.ledger.ordered_batches() == longest[..bank.ledger.sequence.slots.size])
  expect agree or not is_tolerated
  expect rows[1 + banks.size].starts_with(if agree { "OK: " } else { "BROKEN: banks " })
}

fn check_report(printed: Printed) {
  check_graph(printed)
  check_sequence(printed)
  check_anchors(printed)
  check_book(printed)
  check_agreement(printed)
}

test "the parts of a report agree with each other" (seed: Int) { check_report(print_run(seed)) }

test "the drawn runs lead to everything that a report can say" {
  var all = ""
  for seed in 0..150 {
    printed = print_run(seed)
    check_report(printed)
    all += printed.text
  }

  for phrase in [
    "+A", "No batch", "No anchor", "committed  ", "undecided", "skipped  ", "then reached",
    "No order", "Phantom", "  -\nBid:", "book: 0", "book: 1", ", 1 with", "OK: ", "BROKEN: ",
  ] {
    expect all.contains(phrase)
  }
}
