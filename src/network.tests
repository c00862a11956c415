import ./committee { Slot }

test "events happen in the order of their times, and ties in the order they were scheduled" {
  var network = Network(10, [], random.new(1))
  for round, wait in [7, 3, 7, 0] { network.schedule(wait, 0, :timeout(round)) }
  for round in [3, 1, 0, 2] { expect network.next()?.event == :timeout(round) }
  expect network.now == 7 and network.next() is none
}

test "every message arrives once, though out of order, and a slow bank's take longer" {
  to = each(1, 2)
  var network = Network(10, [2], random.new(1)), arrived = List<Int>()
  for round in 0..500 { network.send(0, to, :request([Slot { round, author: 0 }])) }
  while network.next() is some(delivery) {
    :receive(Envelope { from: 0, message: :request(slots) }) = delivery.event else panic("not sent")
    expect delivery.to == to
    arrived.push(slots[0].round)
  }

  expect not arrived.is_sorted() and arrived.sorted() == List.filled_by(500, round => round)
  expect if to == 2 { 100 < network.now <= 500 } else { 10 < network.now <= 100 }
}

test "one message in ten stalls, and a slow bank is slow to send as well as to receive" {
  (from, to, usual) = each((0, 1, 1000), (2, 1, 5000), (1, 2, 5000))
  var network = Network(1000, [2], random.new(1)), late = 0
  for _ in 0..20_000 { network.send(from, to, :request([])) }
  while network.next() is not none {
    if network.now > usual { late += 1 }
  }

  // A tenth of the stalled messages are on time anyway.
  expect 1700 < late < 1900 and 9 * usual < network.now <= 10 * usual
}
