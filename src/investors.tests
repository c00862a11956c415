// The report finds the missing orders by their investors' names.
test "each order has an investor of its own, and they fill just the first half of the rounds" {
  (rounds, half) = each((1, 1), (2, 1), (11, 6), (40, 20))
  plan = plan_orders(Committee { size: 3 }, rounds, 2000, random.new(1))
  investors = plan.values().flat_map(orders => orders.map(order => order.investor))
  expect investors.size == 2000 and Set.of(investors).size == 2000
  expect plan.size == 3 * half
  expect plan.all((slot, _) => 1 <= slot.round <= half and 0 <= slot.author < 3)
}
