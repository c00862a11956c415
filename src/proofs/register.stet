part of register

// A line that stands displaces just the one that stood for its order.
proof fn total_after_a_new_line(register: Register, new: Carried) {
  require not register.places.has(new.instruction.line)
  claim live_total_of(register.entries + [new])
    == register.live_total + match register.standing.get(new.instruction.order_name) {
      none => new.instruction.amount()
      some(latest) if latest > new.instruction.line => 0
      some(latest) =>
        new.instruction.amount() - register.entries[register.places[latest]].instruction.amount()
    }

  (before, after) = (register.entries, register.entries + [new])
  prove live_total_of(after)
    == before.sum(entry => live_amount(after, entry)) + live_amount(after, new)
  if register.standing.get(new.instruction.order_name) is some(latest)
      and latest < new.instruction.line {
    sum_differs_at(
      before,
      register.places[latest],
      entry => live_amount(before, entry),
      entry => live_amount(after, entry),
    )
  }
}

pub proof fn same_batches_carry_the_same(a: [Frozen<Batch>], b: [Frozen<Batch>], deadline: Int) {
  require a.size == b.size, begins_with(a, b)
  claim timely_signed_in(a, deadline) == timely_signed_in(b, deadline)
}
