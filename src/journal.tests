import ./group { Seat }
import ./samples { packet }

const first = Stamp { number: 0 }
const second = Stamp { number: 1 }

fn journal_of(events: [(ReplicaId, Event)]) -> Journal {
  var journal = Journal(3)
  for number in 0..2 { journal.note_stamp(Stamp { number }, number) }
  for (replica, event) in events { journal.note(replica, event) }
  journal
}

test "gaps and replicas are listed in order, whichever was heard of first" {
  var log = Log(), events = List<Event>()
  log.record_empty(0, edit events)
  log.receive(packet(1), edit events)

  var heard = List<(ReplicaId, Event)>()
  for id in [2, 1] {
    heard.extend([(id, :missed(second)), (id, :recovered(second, :replica(0)))])
    heard.extend([(id, :missed(first)), (id, :kept_empty(first))])
  }

  heard.push((0, :agreed_empty(first, [0, 2])))
  repair = Repair.received(:replica(0))
  replicas = List.filled_by(3, id => Replica(Seat { id, group_size: 3 }))
  gaps = journal_of(heard).outcomes(log, replicas)
  expect gaps.map(gap => (gap.stamp, gap.missed_by)) == [(first, [1, 2]), (second, [1, 2])]
  expect gaps[0].resolution == :empty([0, 2], [1, 2], [])
  expect gaps[1].resolution == :recovered([(1, repair), (2, repair)])
}

test "a gap is only dropped once a majority has joined the view that closed its session" {
  view = View { session: 1 }
  closed = Log.merge(view, [Log()]) else panic("one of one")
  expect journal_of([(0, :missed(first))]).resolution(first, closed, []) == :unresolved
  expect journal_of([(0, :missed(first)), (0, :established(view))]).resolution(first, closed, [])
    == :dropped
}

test "a replica that gave up a packet in a handover has a gap, but didn't miss the packet" {
  var log = Log(), events = List<Event>(), journal = journal_of([])
  log.receive(packet(0), edit events)
  journal.note_arrival(1, packet(0))
  for event in [Event.missed(first), :recovered(first, :replica(0))] { journal.note(1, event) }

  replicas = List.filled_by(3, id => Replica(Seat { id, group_size: 3 }))
  expect journal.outcomes(log, replicas).map(gap => (gap.missed_by, gap.resolution))
    == [([], :recovered([(1, :received(:replica(0)))]))]
}
