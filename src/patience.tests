// These drive a whole replica, so that they also cover what it tells its Patience.
import ./group { ReplicaId, Seat }
import ./log { Log }
import ./messages { Body, Outbox }
import ./replica { Replica }
import ./samples { merged_alone, packet }
import ./sequencer { Stamp }

test "a follower with a gap waits for 10 timers after it last heard from its leader" {
  var replica = Replica(Seat { id: 2, group_size: 3 }), out = Outbox {}
  replica.receive_packet(packet(1), edit out)
  for _ in 0..3 {
    replica.receive(Message { from: 0, to: 2, view: View {}, body: :alive }, edit out)
    for _ in 0..10 { replica.on_timer(edit out) }
    expect replica.view().term == 0
  }

  replica.on_timer(edit out)
  expect replica.view().term == 1
}

test "the timers spent in a handover don't count against the new leader" {
  view = View { session: 1 }
  var replica = Replica(Seat { id: 2, group_size: 3 }), out = Outbox {}
  replica.receive_packet(packet(1, session: 1), edit out)
  for _ in 0..10 { replica.on_timer(edit out) }

  log = Log.merge(view, [Log(), Log(), none]) else panic("two of three")
  replica.receive(Message { from: 0, to: 2, view, body: :start(log) }, edit out)
  for _ in 0..10 { replica.on_timer(edit out) }
  expect replica.view() == view and replica.role is :following(_)
}

// Lets the replica give up on its view, and returns how many timers it sat through first.
fn Replica.time_out(edit self) -> Int {
  view = @view()
  var out = Outbox {}, timers = 0
  loop {
    @on_timer(edit out)
    if @view() != view { return timers }
    timers += 1
  }
}

fn Replica.hear(edit self, from: ReplicaId, term: Size, body: Body) {
  var out = Outbox {}
  @receive(Message { from, to: @seat.id, view: View { term }, body }, edit out)
}

test "after a lapse, only a message that the leader sent once it knew of that will reassure" {
  (lapses_outlasted, term) = each((0, 1), (1, 0))
  view = View { session: 1 }
  start = Body.start(merged_alone(view))
  var replica = Replica(Seat { id: 2, group_size: 3 }), out = Outbox {}

  // The slow message either ends a handover, or comes while the follower is probing.
  body = each(start, :alive)
  if body is :alive {
    replica.receive(Message { from: 0, to: 2, view, body: start }, edit out)
  }

  replica.receive_packet(:beacon(Stamp { session: 1 }, 1), edit out)
  for _ in 0..each(0..4) { replica.on_timer(edit out) }
  replica.receive(Message { from: 0, to: 2, view, body, lapses_outlasted }, edit out)

  for _ in 0..12 { replica.on_timer(edit out) }
  expect replica.view().term == term
}

test "a new leader only vouches for the lapses that it was told of since its handover began" {
  (is_told_again, outlasted) = each((false, 0), (true, 1))
  beacon = Packet.beacon(Stamp {}, 1)
  var replica = Replica(Seat { id: 1, group_size: 3 }), out = Outbox {}
  replica.receive_packet(beacon, edit out)
  replica.hear(2, term: 1, :probe)
  if is_told_again { replica.receive_packet(beacon, edit out) }
  replica.hear(2, term: 1, :report(Log()))

  replica.on_timer(edit out)
  expect out.messages.map(message => message.lapses_outlasted) == [outlasted, outlasted]
}

// This one of five has a gap. It has given up on the leader, and on the first attempt to replace
// it.
fn in_second_attempt(id: ReplicaId) -> Replica {
  var replica = Replica(Seat { id, group_size: 5 }), out = Outbox {}
  replica.receive_packet(packet(1), edit out)
  for _ in 0..2 { expect replica.time_out() == 10 }
  replica
}

test "the wait doesn't grow while the leaders of the failed attempts stay silent" {
  var replica = in_second_attempt(1)
  replica.hear(0, term: 0, :alive)
  replica.hear(3, term: 1, :probe)
  for _ in 0..50 { expect replica.time_out() == 10 }
}

test "late messages from an attempt's leader make the wait twice as long as that attempt" {
  var replica = in_second_attempt(4)
  for _ in 0..100 { replica.hear(1, term: 1, :invite) }
  for _ in 0..2 { expect replica.time_out() == 22 }

  replica.hear(3, term: 3, :invite)
  expect replica.time_out() == 46
}

// It has just adopted a log, after its wait grew to 22 timers.
fn patient_follower() -> Replica {
  var replica = in_second_attempt(4)
  replica.hear(1, term: 1, :invite)
  replica.hear(2, term: 2, :start(merged_alone(View { term: 2 })))
  expect replica.role is :following(_)
  replica
}

test "straight after a slow handover, a silent leader or a restart is met with waits of 10 timers" {
  var replica = patient_follower(), out = Outbox {}
  replica.receive_packet(each(packet(1), packet(0, session: 1)), edit out)
  for _ in 0..3 { expect replica.time_out() == 10 }
}

test "a follower that's called to a later view keeps its wait only if it has just joined" {
  (timers, wait) = each((0, 22), (22, 22), (23, 10))
  var replica = patient_follower(), out = Outbox {}
  for _ in 0..timers { replica.on_timer(edit out) }
  replica.hear(3, term: 3, :invite)
  expect replica.time_out() == wait
}

test "a new leader's wait is 10 timers again once a majority has joined" {
  (joiners, wait) = each((1, 22), (2, 10))
  var replica = in_second_attempt(2)
  replica.hear(1, term: 1, :invite)
  for id in [0, 1] { replica.hear(id, term: 2, :report(Log())) }
  for id in 0..joiners { replica.hear(id, term: 2, :joined) }

  replica.hear(3, term: 3, :invite)
  expect replica.time_out() == wait
}
