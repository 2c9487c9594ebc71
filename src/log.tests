import ./samples { merged_alone, order, packet }

const first_gap = Stamp {}

test "a skipped number leaves a gap, which its packet fills" {
  var log = Log(), events = List<Event>()
  log.receive(packet(1), edit events)
  expect log.entries == [:missing, :order(order(1))]

  for _ in 0..2 { log.receive(packet(0), edit events) }
  expect log.entries == [:order(order(0)), :order(order(1))]
  expect events == [:missed(first_gap), :gained(first_gap, :switch)]
}

test "a beacon shows that the last packet was lost, and an old one changes nothing" {
  var log = Log(), events = List<Event>()
  for number in [1, 0] { log.receive(:beacon(Stamp { number }, 0), edit events) }
  expect log.entries == [:missing]
  expect events == [:missed(first_gap)]
}

test "an empty slot stays empty when its packet or a copy turns up" {
  var log = Log(), events = List<Event>()
  log.record_empty(0, edit events)
  log.receive(packet(0), edit events)
  log.fill(0, order(0), :replica(2), edit events)
  expect log.entries == [:empty]
  expect events == [:missed(first_gap), :kept_empty(first_gap), :kept_empty(first_gap)]
}

fn report(entries: List<Entry>, term: Size = 0) -> Log? { Log { view: View { term }, entries } }

test "a merge takes a majority's logs" {
  expect Log.merge(View { term: 1 }, [report([]), none, none, report([])]) is none
}

test "in a merge, a vote beats a copy, a copy fills a gap, and a gap that all share is empty" {
  one = report([:order(order(0)), :missing, :missing, :order(order(3))])
  other = report([:empty, :order(order(1))])
  merged = Log.merge(View { term: 1 }, each([one, none, other], [other, one, none]))
  expect merged?.entries == [:empty, :order(order(1)), :empty, :order(order(3))]
}

test "a merge ignores logs from older views, however long they are" {
  reports = [report([:empty, :order(order(1))]), report([:order(order(0))], term: 1), none]
  expect Log.merge(View { term: 2 }, reports)?.entries == [:order(order(0))]
}

test "a new session starts after the merged log, and closes the ones before it" {
  var log = merged_alone(View { session: 2 }, Log { entries: [:order(order(0))] })
  var events = List<Event>()
  for session in 0..=2 { log.receive(packet(1, session), edit events) }
  expect log.entries == [:order(order(0)), :missing, :order(order(1))]
  expect events
    == [:missed(Stamp { session: 2, number: 0 }), :gained(Stamp { session: 2, number: 1 }, :switch)]
}

test "a packet is given up even if a later session has its order in the same slot" {
  var log = Log(), events = List<Event>()
  var next = merged_alone(View { session: 1 }, log)
  log.receive(packet(0), edit events)
  next.receive(packet(0, session: 1), edit events)

  events.clear()
  log.note_replacement(next, edit events)
  expect events == [:gave_up(first_gap), :gained(Stamp { session: 1 }, :handover)]
}
