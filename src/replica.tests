import ./samples { answered_slots, packet }

test "a replica that misses nothing answers at once, and sends no message" {
  var replica = Replica(Seat { id: each(0, 1), group_size: 3 }), out = Outbox {}
  for number in 0..30 {
    replica.receive_packet(packet(number), edit out)
    expect answered_slots(out).last() == number
    replica.on_timer(edit out)
  }

  expect out.messages.is_empty() and out.events.is_empty()
}
