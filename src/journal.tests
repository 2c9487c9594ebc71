import ./group { Seat }
import ./messages { Body, Message, Outbox }
import ./samples { merged_alone, order, packet }

const first = Stamp { number: 0 }
const second = Stamp { number: 1 }

fn journal_of(events: [(ReplicaId, Event)]) -> Journal {
  var journal = Journal(3)
  for number in 0..2 { journal.note_stamp(Stamp { number }, number) }
  for (replica, event) in events { journal.note(replica, event) }
  journal
}

test "gaps and replicas are listed in order, whichever was heard of first" {
  var log = Log(), events = List<Event>()
  log.record_empty(0, edit events)
  log.receive(packet(1), edit events)

  var heard = List<(ReplicaId, Event)>()
  for id in [2, 1] {
    heard.extend([(id, :missed(second)), (id, :gained(second, :replica(0)))])
    heard.extend([(id, :missed(first)), (id, :kept_empty(first))])
  }

  heard.push((0, :agreed_empty(first, [0, 2])))
  repair = Repair.received(:replica(0))
  replicas = List.filled_by(3, id => Replica(Seat { id, group_size: 3 }))
  gaps = journal_of(heard).outcomes(log, replicas)
  expect gaps.map(gap => (gap.stamp, gap.missed_by)) == [(first, [1, 2]), (second, [1, 2])]
  expect gaps[0].resolution == :empty([0, 2], [1, 2], [])
  expect gaps[1].resolution == :recovered([(1, repair), (2, repair)])
}

test "a gap is only dropped once a majority has joined the view that closed its session" {
  view = View { session: 1 }
  closed = merged_alone(view)
  expect journal_of([(0, :missed(first))]).resolution(first, closed, []) == :unresolved
  expect journal_of([(0, :missed(first)), (0, :established(view))]).resolution(first, closed, [])
    == :dropped
}

test "a replica that gave up a packet in a handover has a gap, but didn't miss the packet" {
  var log = Log(), events = List<Event>(), journal = journal_of([])
  log.receive(packet(0), edit events)
  replicas = List.filled_by(3, id => Replica(Seat { id, group_size: 3 }))
  journal.note_arrival(replicas[1], packet(0))
  for event in [Event.missed(first), :gained(first, :replica(0))] { journal.note(1, event) }

  expect journal.outcomes(log, replicas).map(gap => (gap.missed_by, gap.resolution))
    == [([], :recovered([(1, :received(:replica(0)))]))]
}

// What a new leader's log has of the first packet.
type Offer = no_slot | gap | empty_slot | the_order

fn Offer.log(self, view: View) -> Log {
  var log = merged_alone(view)
  var events = List<Event>()
  match self {
    :no_slot => {}
    :gap => log.extend_to(1, edit events)
    :empty_slot => log.record_empty(0, edit events)
    :the_order => log.receive(packet(0), edit events)
  }

  log
}

type Turn = late_packet | leaders_copy | vote | invitation | handover(Offer)
type Turns = List<Turn> where it.size <= 12

// One follower, which has too high a number for any of the turns to make it the leader.
const watched = 19

type Watch { replica: Replica, journal: Journal }

fn Watch.new() -> Watch {
  var journal = Journal(20)
  journal.note_stamp(first, 0)
  Watch { replica: Replica(Seat { id: watched, group_size: 20 }), journal }
}

fn Watch.receive_packet(edit self, arrival: Packet) {
  var out = Outbox {}
  @journal.note_arrival(@replica, arrival)
  @replica.receive_packet(arrival, edit out)
  for event in out.events { @journal.note(watched, event) }
}

fn Watch.hear(edit self, view: View, body: Body) {
  var out = Outbox {}
  @replica.receive(Message { from: view.term, to: watched, view, body }, edit out)
  for event in out.events { @journal.note(watched, event) }
}

test "a packet that a handover brings is only a gap once the switch shows that it was missed" {
  (offer, repair) = each((Offer.the_order, Repair.received(:handover)), (:no_slot, :still_missing))
  view = View { term: 1 }
  var watch = Watch()
  watch.hear(view, :start(offer.log(view)))
  expect watch.journal.gaps.is_empty()

  watch.receive_packet(:beacon(second, 0))
  expect watch.journal.gaps[first].lacks[watched].repair == repair
}

test "a resolution says how a replica last got the packet, or that it lacks it" (turns: Turns) {
  var watch = Watch()
  watch.receive_packet(:beacon(second, 0))

  var expected = Repair.still_missing
  for turn in turns {
    view = watch.replica.view()
    next_view = View { term: view.term + 1 }
    match turn {
      :late_packet => watch.receive_packet(packet(0))
      :leaders_copy => watch.hear(view, :found(0, order(0)))
      :vote => watch.hear(view, :record_empty(0))
      :invitation => watch.hear(next_view, :invite)
      :handover(offer) => watch.hear(next_view, :start(offer.log(next_view)))
    }

    was_lacking = expected is :still_missing
    expected = match turn {
      _ if watch.replica.log().entries != [:order(order(0))] => :still_missing
      :late_packet if was_lacking => :received(:switch)
      :leaders_copy if was_lacking => :received(:replica(view.term))
      :handover(:the_order) => if was_lacking { :received(:handover) } else { expected }
      // The packet came during the handover, and was held until it ended.
      :handover(_) => :received(:switch)
      else => expected
    }

    expect watch.journal.gaps[first].lacks[watched].repair == expected
  }
}
