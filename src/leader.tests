import ./group { View }
import ./samples { answered_slots, bought_from, order, packet, sent }

// The leader of five, which has missed the packet in slot 1.
fn leader_with_gap(edit out: Outbox) -> Leader {
  var leader = Leader(Seat { id: 0, group_size: 5 }, Log(), Votes.everyone(5))
  for number in [0, 2, 3] { leader.receive_packet(packet(number), edit out) }
  leader
}

fn leader_calling_vote(edit out: Outbox) -> Leader {
  var leader = leader_with_gap(edit out)
  for _ in 0..max_searches { leader.on_timer(edit out) }
  out.messages.clear()
  leader.on_timer(edit out)
  leader
}

test "the leader waits at a gap until a copy comes" {
  var out = Outbox {}, leader = leader_with_gap(edit out)
  leader.on_timer(edit out)
  expect sent(out) == [(1, :seek(1)), (2, :seek(1)), (3, :seek(1)), (4, :seek(1))]
  expect answered_slots(out) == [0]

  leader.receive(3, :found(1, order(1)), edit out)
  expect answered_slots(out) == [0, 1, 2, 3]
  expect out.answers[3].outcome == bought_from(2)
}

test "the leader waits for a majority's votes, and ignores the packet once it has called for them" {
  var out = Outbox {}, leader = leader_calling_vote(edit out)
  for _ in 0..2 { leader.receive(4, :recorded_empty(1), edit out) }
  leader.receive_packet(packet(1), edit out)
  leader.receive(3, :found(1, order(1)), edit out)
  expect answered_slots(out) == [0]

  leader.receive(2, :recorded_empty(1), edit out)
  expect answered_slots(out) == [0, 2, 3]
  expect out.answers[2].outcome == bought_from(0)
  expect out.events.last() == :agreed_empty(leader.log.stamp_of(1), [0, 2, 4])
}

test "only those who haven't voted are asked again" {
  var out = Outbox {}, leader = leader_calling_vote(edit out)
  leader.receive(2, :recorded_empty(1), edit out)
  out.messages.clear()
  leader.on_timer(edit out)
  expect sent(out) == [(1, :record_empty(1)), (3, :record_empty(1)), (4, :record_empty(1))]
}

test "a follower that seeks a slot is told what the leader has there" {
  var out = Outbox {}, leader = leader_calling_vote(edit out)
  out.messages.clear()
  for slot in [0, 1, 4] { leader.receive(2, :seek(slot), edit out) }
  expect sent(out) == [(2, :found(0, order(0))), (2, :record_empty(1)), (2, :alive)]
}

// The leader of three, which no other replica has joined yet.
fn new_leader(log: Log) -> Leader {
  Leader(Seat { id: 0, group_size: 3 }, log, Votes { flags: [true, false, false] })
}

test "a new leader matches nothing until a majority has adopted its log" {
  var out = Outbox {}
  earlier = leader_with_gap(edit out).log
  log = Log.merge(View { session: 1 }, [earlier, earlier, none]) else panic("two of three")
  var leader = new_leader(log)
  out = Outbox {}
  leader.receive_packet(packet(0, session: 1), edit out)
  leader.on_timer(edit out)
  expect sent(out) == [(1, :invite), (2, :invite)] and leader.next == 0

  leader.receive(2, :joined, edit out)
  expect answered_slots(out) == [4]
  expect out.events.last() == :agreed_empty(log.stamp_of(1), [0, 2])
}

test "a leader isn't idle while it has a gap, or lacks a majority" {
  var out = Outbox {}
  expect not leader_with_gap(edit out).is_idle()
  expect not new_leader(Log()).is_idle()
}

test "a leader that's a majority by itself matches on as soon as it votes" {
  var out = Outbox {}, leader = Leader(Seat { id: 0, group_size: 1 }, Log(), Votes.everyone(1))
  leader.receive_packet(packet(1), edit out)
  for _ in 0..2 { leader.on_timer(edit out) }
  expect answered_slots(out).is_empty()

  leader.on_timer(edit out)
  expect answered_slots(out) == [1]
}

test "a vote that comes after the decision isn't reported" {
  var out = Outbox {}, leader = leader_calling_vote(edit out)
  for voter in [4, 2, 1] { leader.receive(voter, :recorded_empty(1), edit out) }
  expect out.events.filter(event => event is :agreed_empty(_, _))
    == [:agreed_empty(leader.log.stamp_of(1), [0, 2, 4])]
}

fn Leader.sent_on_timer(edit self) -> List<(ReplicaId, Body)> {
  var out = Outbox {}
  @on_timer(edit out)
  sent(out)
}

test "once a vote has passed, each replica is reminded on every timer until it answers" {
  var out = Outbox {}, leader = leader_calling_vote(edit out)
  for voter in [2, 4] { leader.receive(voter, :recorded_empty(1), edit out) }
  for _ in 0..2 {
    expect leader.sent_on_timer() == [(1, :remind([1])), (3, :remind([1]))]
  }

  leader.receive(1, :recorded_empty(1), edit out)
  expect leader.sent_on_timer() == [(3, :remind([1]))]

  for _ in 0..2 { leader.receive(3, :reminded([1]), edit out) }
  expect leader.sent_on_timer().is_empty()
}

test "a replica that has missed many votes gets one reminder a timer, of up to 256 slots" {
  var out = Outbox {}, leader = Leader(Seat { id: 0, group_size: 3 }, Log(), Votes.everyone(3))
  leader.receive_packet(packet(300), edit out)
  while not leader.is_idle() {
    for (to, body) in leader.sent_on_timer() {
      if to == 1 and body is :record_empty(slot) {
        leader.receive(1, :recorded_empty(slot), edit out)
      }
    }
  }

  var told = List<Slot>()
  for size in [256, 44] {
    [(2, :remind(slots))] = leader.sent_on_timer() else panic("expected one reminder")
    expect slots.size == size
    told.extend(slots)
    leader.receive(2, :reminded(slots), edit out)
  }

  expect told.sorted() == List.filled_by(300, slot => slot) and leader.sent_on_timer().is_empty()
}
