import ./samples { answered_slots, order, packet, sent }

fn follower_with(numbers: [Size], edit out: Outbox) -> Follower {
  var follower = Follower(Seat { id: 1, group_size: 3 }, Log())
  for number in numbers { follower.receive_packet(packet(number), edit out) }
  follower
}

test "a follower holds its answers back until the leader has settled each gap" {
  var out = Outbox {}, follower = follower_with([0, 2, 4], edit out)
  follower.on_timer(edit out)
  expect sent(out) == [(0, :seek(1)), (0, :seek(3))]

  follower.receive(:record_empty(3), edit out)
  expect answered_slots(out) == [0]

  follower.receive(:found(1, order(1)), edit out)
  expect answered_slots(out) == [0, 1, 2, 4] and follower.is_idle()
}

test "a follower offers its copy, until the leader calls a vote on that slot" {
  var out = Outbox {}, follower = follower_with([0], edit out)
  for body in [Body.seek(0), :seek(1), :record_empty(0), :seek(0)] {
    follower.receive(body, edit out)
  }

  follower.receive_packet(packet(0), edit out)
  expect sent(out) == [(0, :found(0, order(0))), (0, :recorded_empty(0))]
  expect follower.log.entries == [:empty]
}

test "a reminder empties each slot that it names, and gets one answer" {
  var out = Outbox {}, follower = follower_with([0, 2], edit out)
  follower.receive(:remind([3, 0, 1]), edit out)
  expect follower.log.entries.map(entry => entry is :empty) == [true, true, false, true]
  expect sent(out) == [(0, :reminded([3, 0, 1]))] and answered_slots(out) == [0, 2]
}
