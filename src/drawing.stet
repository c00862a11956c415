// Draws a bank's graph as text, with a row for each round and a column for each bank.
import unicode
import ./batch { Batch }
import ./committee { Committee, Slot, bank_name }
import ./ledger { Ledger }

pub const legend = """
  [A2] is an anchor. AB.D points to A, B and D in the round before, and +C1 to an older batch.
  #5 is fifth in the sequence, and a batch with no number isn't ordered yet.
  """

pub fn draw_graph(ledger: Ledger) -> Text {
  graph = ledger.graph
  var places = Map<Slot, Int>()
  for index, slot in ledger.sequence.slots { places[slot] = index + 1 }

  last_round = graph.last_round() else return "No batch was certified.\n"

  rows = List.filled_by(last_round, row => List.filled_by(graph.committee.size, author => {
    slot = Slot { round: row + 1, author }
    if not graph.has(slot) { return "|  -" }

    name_width = "[{Slot { round: last_round, author }.name()}]".size
    "| {draw_batch(graph.committee, graph.batch(slot).value, places.get(slot), name_width)}"
  }))

  unicode.format_table(rows, [])
}

fn draw_batch(committee: Committee, batch: Batch, place: Int?, name_width: Int) -> Text {
  slot = batch.slot
  name = if committee.is_anchor(slot) { "[{slot.name()}]" } else { " {slot.name()}" }
  number = if place is some(n) { " #{n}" } else { "" }
  "{name.pad_end(name_width)} {recent_parents(committee, batch)}{number}{older_parents(batch)}"
}

fn recent_parents(committee: Committee, batch: Batch) -> Text {
  marks = List.filled_by(committee.size, author => {
    if batch.parents.has(Slot { round: batch.slot.round - 1, author }) {
      bank_name(author)
    } else {
      "."
    }
  })

  marks.join(if bank_name(committee.size - 1).size > 1 { "," } else { "" })
}

fn older_parents(batch: Batch) -> Text {
  older = batch.parents.keys().filter(parent => parent.round < batch.slot.round - 1)
  older
    .sorted_by(parent => (parent.round, parent.author))
    .map(parent => " +{parent.name()}")
    .join("")
}
