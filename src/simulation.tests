import random
import sim
import ./journal { Resolution }
import ./orders { Order, OrderId }
import ./random_scripts { Action, Few, Pause, Timeout, draw_timeouts, timed_script }
import ./runs { finished, gaps_of, script_of, section_of }
import ./samples
import ./timeouts

fn resolutions(lines: Str) -> List<Resolution> {
  gaps_of(finished(lines)).map(gap => gap.resolution)
}

test "a gap is recovered if any replica that's asked has the packet" {
  expect resolutions("buy 1 at 1, lose r2") == [:recovered([(1, :received(:replica(0)))])]
  expect resolutions("buy 1 at 1, lose r1 r2")
    == [:recovered([(0, :received(:replica(2))), (1, :received(:replica(0)))])]
  expect resolutions("buy 1 at 1, delay r1 by 2; buy 1 at 1")
    == [:recovered([(0, :received(:switch))])]
  expect resolutions("buy 1 at 1, lose r1; buy 1 at 1; restart; buy 1 at 1")
    == [:recovered([(0, :received(:handover))])]
  expect resolutions("buy 1 at 1, lose r3; buy 1 at 1; stop r3")
    == [:recovered([(2, :still_missing)])]
}

test "a gap is voted empty if no copy is found" {
  expect resolutions("buy 1 at 1, lose all") == [:empty([0, 1], [], [])]
  expect resolutions("replicas 1; buy 1 at 1, lose all") == [:empty([0], [], [])]
  expect resolutions("buy 1 at 1, lose r1 r3; stop r2") == [:empty([0, 2], [], [1])]
}

test "an empty slot outlasts its late packet, a restart and a change of leader" {
  expect resolutions("buy 1 at 1, delay all by 30") == [:empty([0, 1], [0, 1, 2], [])]
  expect resolutions("buy 1 at 1, delay all by 500; wait 30; restart; stop r1")
    == [:empty([0, 1], [1, 2], [])]
}

test "a gap is dropped if its session is closed by replicas that never heard of it" {
  expect resolutions("buy 1 at 1, lose all; buy 1 at 1, lose r1 r2; restart; stop r3")
    == [:dropped, :dropped]
}

test "a gap stays unresolved without a majority" {
  expect resolutions("stop r2 r3; buy 1 at 1, lose all") == [:unresolved]
  expect resolutions("stop r2 r3; buy 1 at 1, lose all; wait 20; restart") == [:unresolved]
}

// Plays the lines, and stops before the network is mended.
fn midway(lines: Str) -> Simulation {
  script = script_of(lines)
  var run = Simulation(script.group_size, seed: 1)
  for step in script.steps { run.perform(step) }
  run
}

fn Simulation.first_slot_is_empty(self) -> List<Bool> {
  @cluster.replicas.map(replica => replica.log().entries[0] is :empty)
}

fn Simulation.log_sizes(self) -> List<Size> {
  @cluster.replicas.map(replica => replica.log().entries.size)
}

test "a follower that missed the vote logs the late packet, but can't bring the slot back" {
  lines = "buy 1 at 1, lose r1 r2, delay r3 by 41; stop r3; wait 40; resume r3; wait 1"
  expect midway(lines).cluster.replicas[2].log().entries[0] is :order(_)

  run = midway("{lines}; wait 500")
  expect run.first_slot_is_empty() == [true, true, true]
  expect run.cluster.confirmations[0].placement.slot == 1

  later = midway("{lines}; stop {each("r1", "r2")}; restart; wait 500")
  expect later.first_slot_is_empty() == [true, true, true]
}

test "a follower that was stopped during a vote gives up its packet once it's resumed" {
  run = midway("buy 1 at 1, lose r1 r2; stop r3; wait 30; resume r3; wait 500")
  expect run.first_slot_is_empty() == [true, true, true]
}

test "the run goes on until a running follower has recorded an empty slot, if the leader is running" {
  (stopped, is_told) = each(("r2", true), ("r1", false), ("r3", false))

  // r3 gets the resend and the leader's reply to its probe, but not the reminder between them.
  lines = "buy 1 at 1, lose r1 r2; stop r3; wait 49; resume r3; wait 2; stop r3; wait 1"
  var run = midway("{lines}; resume r3; wait 1; stop {stopped}")
  expect run.network.is_empty() and run.cluster.replicas.all(replica => run.is_caught_up(replica))
  expect run.cluster.gateway.unconfirmed().is_empty()
    and run.first_slot_is_empty() == [true, true, false]

  run.settle()
  expect run.first_slot_is_empty() == [true, true, is_told]
}

test "a follower that's stopped through a handover gets one invitation and one reminder a timer" {
  (orders, each_timer) = each(("buy 1 at 1", 1), ("buy 1 at 1, lose all; buy 1 at 1, lose all", 2))
  lines = "stop r3; buy 1 at 1, lose all; wait 99; restart; wait 20; {orders}; wait 99"
  run = midway(lines)
  expect run.cluster.gateway.unconfirmed().is_empty()
  expect midway("{lines}; wait 40").message_count == run.message_count + 10 * each_timer
}

// With the longest jitter, next to nothing arrives within these tests' few ticks.
test "loss and jitter hold back the switch's packets" {
  (fault, size) = each(("loss 0%", 1), ("loss 100%", 0), ("jitter 1000000", 0))
  expect midway("{fault}; buy 1 at 1; wait 20").log_sizes() == [size, size, size]
}

test "loss and jitter hold back the answers" {
  (fault, confirmed) = each(("loss 0%", 1), ("loss 100%", 0), ("jitter 1000000", 0))
  run = midway("buy 1 at 1, delay all by 5; {fault}; wait 20")
  expect run.log_sizes() == [1, 1, 1] and run.cluster.confirmations.size == confirmed
}

test "loss and jitter hold back the messages between replicas" {
  (fault, is_missing) = each(("loss 0%", false), ("loss 100%", true), ("jitter 1000000", true))
  run = midway("buy 1 at 1, lose r2; buy 1 at 1; {fault}; wait 20")
  expect run.message_count > 0 and run.cluster.replicas[1].log().entries.has(:missing) == is_missing
}

test "a later line ends loss or jitter" {
  lines = each("loss 100%; wait 9; loss 0%", "jitter 1000000; wait 9; jitter 0")
  expect midway("{lines}; buy 1 at 1; wait 1").cluster.confirmations.size == 1
}

test "jitter delays a packet by at most its ticks, and loses none" {
  lines = "replicas 50; jitter 2; buy 1 at 1"
  expect midway("{lines}; wait 1").log_sizes().has(0)
  expect not midway("{lines}; wait 2").log_sizes().has(0)
}

test "a packet is delayed by exactly the ticks that its line gives" {
  (ticks, sizes) = each((1, [1, 0, 1]), (2, [1, 1, 1]))
  expect midway("buy 1 at 1, delay r2 by 2; wait {ticks}").log_sizes() == sizes
}

test "stop and resume apply to each replica that they name, and to no other" {
  expect midway("replicas 6; stop r1 r3 r4 r6; buy 1 at 1").log_sizes() == [0, 1, 0, 0, 1, 0]
  expect midway("replicas 6; stop all; resume r1 r3 r4 r6; buy 1 at 1").log_sizes()
    == [1, 0, 1, 1, 0, 1]
}

test "without a majority, the run stops 200 ticks after the last delivery that was on its way" {
  expect finished("stop r2 r3; buy 1 at 1, delay r1 by 999, delay r2 by 9").now == 1200
}

test "with a majority, the run waits for an order until it's confirmed or its ticks have passed" {
  expect finished("wait 7; buy 1 at 1, lose all, timeout 43").now == 50
  expect finished("buy 1 at 1, lose all, timeout 45; buy 1 at 1, lose all, timeout 30").now == 45
  expect finished("buy 1 at 1, lose all, timeout 1000000").now
    == finished("buy 1 at 1, lose all").now
}

test "the run still waits for the packets and the gap of an order that's out of time" {
  expect resolutions("buy 1 at 1, delay all by 500, timeout 0") == [:empty([0, 1], [0, 1, 2], [])]
}

test "the end of a run doesn't wait for a check on the leader to begin, so a gap may stay open" {
  lines = "stop r1; buy 1 at 1, delay r2 by 5"
  expect resolutions("{lines}, timeout 49") == [:unresolved]
  expect resolutions("{lines}, timeout 50") == [:recovered([(1, :received(:switch))])]
  expect resolutions("{lines}, timeout 49; wait 60") == [:recovered([(1, :received(:switch))])]
}

test "nobody checks on the leader sooner than a resend would make them" {
  lines = "wait {each(0..timer_period)}; stop r1; buy 1 at 1"
  var resent = midway(lines), lapsed = midway("{lines}, timeout {each(0, 20, 49)}")
  while resent.message_count == 0 {
    expect lapsed.message_count == 0
    resent.tick()
    lapsed.tick()
  }
}

test "a lapse costs each follower one probe, and none after a later handover" {
  lines = "buy 1 at 1, lose all, timeout 0"
  checked = midway("{lines}; wait 45").message_count + 4
  expect midway("{lines}; wait 999").message_count == checked
  expect midway("{lines}; wait 999; restart; wait 999").message_count
    == checked + midway("restart; wait 999").message_count
}

test "a lapse during an outage costs no probe, since the followers ask about its gap" {
  expect midway("stop all; buy 1 at 1, timeout 0; wait 400; resume all; wait 30").message_count
    == midway("stop all; buy 1 at 1, timeout 0; wait 4; resume all; wait 30").message_count
}

test "a stopped leader is replaced in time for most of 1,000 orders that are never resent" {
  run = finished("stop r1" + "; buy 1 at 1, timeout 20".repeat(1000))
  expect run.cluster.confirmations.size >= 850
  expect run.journal.stamped.size == 1000 and timeouts.timed_out(run).is_empty()
}

test "an amend doesn't extend a timeout" {
  run = finished("buy 1 at 1, lose all, timeout 49; wait 40; amend 1 to 2 at 1; wait 200")
  expect run.journal.stamped.values() == [0, 1]
}

test "each stopped leader is passed over as quickly as the first" {
  stopped = List.filled_by(12, id => "r{id + 1}").join(" ")

  // Each is given up on the 11th timer. It takes one resend to begin that, and one to end it.
  run = midway("replicas 25; stop {stopped}; buy 1 at 1; wait {12 * 11 * timer_period + 2 * 50}")
  expect run.cluster.confirmations.size == 1
}

test "after a slow handover, two stopped leaders are passed over as quickly as before any" {
  before = each("wait 22000", "jitter 500; restart; wait 20000; jitter 0; wait 2000")
  leader = midway("replicas 5; {before}").cluster.last_log().view.leader(5)
  stopped = "r{leader + 1} r{(leader + 1) % 5 + 1}"
  run = midway("replicas 5; {before}; stop {stopped}; buy 1 at 1; wait 150")
  expect run.cluster.confirmations.size == 1
}

test "a restart after each order costs under 10 messages an order" {
  run = finished("buy 1 at 1; restart;".repeat(200))
  expect run.cluster.confirmations.size == 200
  expect run.message_count < 10 * 200
}

test "an outage takes no more memory for a waiting order with many trades than for one with few" {
  order = each("buy N at 2", "amend 1 to N at 2")

  // In the second, the resends queue up behind a gap. In the third, some answers are lost too.
  outage = each("wait 400", "loss 100%; wait 60; loss 0%; wait 400", "loss 50%; wait 400")
  book = "buy 1 at 1" + "; sell 1 at 2".repeat(200)
  costs = ["1", "200"].map(shares => {
    var run = midway("{book}; wait 5; stop r2 r3; {order.replace("N", shares)}")
    steps = script_of("{outage}; resume all").steps
    sim.bytes_allocated(() => {
      for step in steps { run.perform(step) }
      run.settle()
    })
  })

  expect costs[1] == costs[0]
}

// The rest of these tests play random scripts.

test "any script ends, with every order confirmed if a majority is running" (
  group_size: Few,
  actions: List<Action>,
) {
  script = timed_script(group_size, actions.map(action => (action, none)))
  run = play(script, seed: 1)

  // This panics if a confirmation or an agreed slot was undone.
  _ = section_of(run, script, "Orders")
  if run.running.is_majority() { expect run.cluster.confirmations.size == script.orders.size }
  expect run.cluster.sequencer.next.session == actions.count(action => action is :restart)
}

test "the switch never gets an order after its timeout" (
  group_size: Few,
  timed: List<(Action, Timeout?)>,
) {
  steps = timed_script(group_size, timed).steps + [Step.wait(200)]
  var run = Simulation(group_size, seed: 1), last_ticks = Map<Size, Int>()
  for step in steps {
    if step is :submit(order, _, some(ticks)) { last_ticks[order.id] = run.now + ticks }
    parts: List<Step> = if step is :wait(ticks) { List.filled(ticks, :wait(1)) } else { [step] }
    for part in parts {
      // Any stamps after these are for resends, in the tick that the step ends in.
      known = run.journal.stamped.size + if part is :submit(_, _, _) { 1 } else { 0 }
      run.perform(part)
      for id in run.journal.stamped.values()[known..] {
        if last_ticks.get(id) is some(last) { expect run.now <= last }
      }
    }
  }
}

test "any script with timeouts ends, and an order that's shown as timed out had no effect" (
  group_size: Few,
  timed: List<(Action, Timeout?)>,
) {
  script = timed_script(group_size, timed)
  run = play(script, seed: 1)
  (rows, book) = (section_of(run, script, "Orders"), section_of(run, script, "Book"))
  leader = run.cluster.replicas[run.cluster.last_log().view.leader(group_size)]

  for step in script.steps {
    :submit(order, _, timeout) = step else continue
    row = rows[order.id + 2]
    if row.contains("timed out") {
      name = "#{order.id + 1}"
      expect timeout is not none and row.words().list() is [.., "-", "timed", "out", "-"]
      expect (rows + book).count(line => line.replace(",", "").words().has(name))
        == 1 + script.orders.count(other => is_change_of(other, order.id))
      if leader.role is :leading(own) { expect not own.matcher.market.outcomes.has(order.id) }
    } else if row.contains("unconfirmed") and run.running.is_majority() {
      holders = if run.running.flags[leader.seat.id] { [leader] } else { run.cluster.replicas }
      expect timeout is not none and holders.any(replica => has_packet_of(replica, order))
    }
  }
}

fn has_packet_of(replica: Replica, order: Order) -> Bool {
  if replica.log().entries.has(:order(order)) { return true }
  :changing(handover) = replica.role else return false
  handover.held.any(packet => packet is :stamped(_, request) and request.order == order)
    or handover.reports.any(each => each is some(log) and log.entries.has(:order(order)))
}

fn is_change_of(order: Order, id: OrderId) -> Bool {
  order.action is :cancel(target) | :amend(target, _) and target == id
}

test "if the last leader and a majority are running, the slots and the book are its own" (
  seed: u64,
) {
  var rng = random.new(seed)
  script = draw_timeouts(edit rng)
  run = play(script, seed: 1)
  id = run.cluster.last_log().view.leader(script.group_size)
  if not run.running.is_majority() or not run.running.flags[id] { return }

  :leading(leader) = run.cluster.replicas[id].role else panic("the run ended in a handover")
  book = leader.matcher.market.book
  expect section_of(run, script, "Book")[2..].map(row => row.words().list().join(" "))
    == (book.queue(:sell).reversed() + book.queue(:buy)).map(
      each => "{each.order.side.name} {each.order.limit} {each.left} #{each.order.id + 1}"
    )

  rows = section_of(run, script, "Orders")
  for order in script.orders {
    slot = leader.log.entries.find(:order(order)).map(at => "{at + 1}") else "-"
    expect rows[order.id + 2].words().get(6) == slot
  }
}

// Goes on from the end of the run with the replicas of `first`, and later with all of them.
fn check_timeouts_are_final(script: Script, first: Votes) {
  var run = play(script, seed: 1)
  rows = section_of(run, script, "Orders")
  timed_out = script.orders.filter(order => rows[order.id + 2].contains("timed out"))

  for at, running in [first, Votes.everyone(script.group_size)] {
    run.running = running
    run.perform(:submit(samples.order(script.orders.size + at), Map(), none))
    run.settle()
    for order in timed_out { expect not run.cluster.last_log().entries.has(:order(order)) }
  }
}

test "an order that's shown as timed out never comes back, whichever replicas carry on" (
  seed: u64,
) {
  var rng = random.new(seed)
  script = draw_timeouts(edit rng)
  for _ in 0..3 {
    first = Votes { flags: List.filled_by(script.group_size, _ => rng.chance(0.7)) }
    check_timeouts_are_final(script, first)
  }
}

test "an order that's shown as timed out never comes back, however soon after a resend the run ends" {
  for lead in 0..timer_period {
    for ticks in 45..55 {
      script = script_of("stop all\nwait {lead}\nbuy 1 at 1, timeout 250\nwait {ticks}")
      check_timeouts_are_final(script, Votes.everyone(3))
    }
  }
}

test "whatever came before, one order is enough to get a stopped leader replaced" (seed: u64) {
  var rng = random.new(seed)
  script = draw_timeouts(edit rng)
  if script.group_size < 3 { return }

  var run = play(script, seed: 1)
  run.running = Votes.everyone(script.group_size)
  run.perform(:wait(200))
  run.perform(:stop([run.cluster.last_leader()]))
  run.perform(:submit(samples.order(script.orders.size), Map(), rng.below(70)))

  // The followers may hear nothing until long after the order's time has run out.
  followers = run.running.voters()
  outages: List<List<Step>> = [
    [],
    [:loss(100), :wait(rng.below(200)), :loss(0)],
    [:stop(followers), :wait(rng.below(200)), :resume(followers)],
  ]
  for step in outages[rng.below(outages.size)] + [Step.wait(300)] { run.perform(step) }
  expect run.has_working_leader()
}

test "a majority confirms every order without waiting for a slow network to mend" (seed: u32) {
  var rng = random.new(seed)
  group_size = rng.between(3, 7)
  faults = ["restart", "stop r1", "restart\nstop r{rng.between(1, group_size)}", ""]
  script = script_of("""
    replicas {group_size}
    jitter {rng.between(0, 600)}
    sell 1 at 1
    wait {rng.below(100)}
    {faults[rng.below(faults.size)]}
    buy 1 at 1
    """)
  var run = Simulation(group_size, seed)
  for step in script.steps { run.perform(step) }
  while run.now < 100_000 and not run.cluster.gateway.unconfirmed().is_empty() { run.tick() }
  expect run.cluster.confirmations.size == 2
}

test "with no fault, each order is confirmed in its turn, and the replicas send no message" (
  group_size: Few,
  orders: List<(Bool, Pause)>,
) {
  lines =
    orders.map(((is_buy, pause)) => "{if is_buy { "buy" } else { "sell" }} 1 at 1\nwait {pause}")
  run = finished("replicas {group_size}\n{lines.join("\n")}")
  expect run.message_count == 0 and run.journal.stamped.size == orders.size
  expect every id in 0..orders.size { run.cluster.confirmations[id].placement.slot == id }
}
