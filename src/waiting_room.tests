import ./helpers { certificate_of, names_of, slot_named }

test "each sender is asked once, and its messages come back when the parent arrives" {
  var room = WaitingRoom()
  from_b = Envelope { from: 1, message: :certificate(certificate_of("B2 A1 B1 C1")) }
  from_c = Envelope { ..from_b, from: 2 }
  (a1, b1) = (slot_named("A1"), slot_named("B1"))

  expect names_of(room.hold(from_b, [a1])) == "A1"
  expect names_of(room.hold(from_b, [a1, b1])) == "B1"
  expect names_of(room.hold(from_c, [a1, b1])) == "A1 B1"

  expect room.release(b1).is_empty()
  expect room.release(a1) == [from_b, from_b, from_c]
  expect room.release(a1).is_empty()
}
