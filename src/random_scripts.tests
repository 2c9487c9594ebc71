// Makes the scripts that the random tests play. Those from `timed_script` come of a test's
// generated actions, so a failure shrinks. Those that are drawn from a seed each lean toward one
// kind of fault.
import random
import ./runs { script_of }
import ./script { Script }

pub type Few = Int where 1 <= it <= 5
pub type Pause = Int where 0 <= it <= 60

// A target counts back through the buys and sells before it.
pub type Verb = buy | sell | cancel(back: Few) | amend(back: Few)

pub type Action =
  | order(Verb, shares: Few, price: Few, delays: [Pause?; 5])
  | wait(Pause)
  | restart
  | stop(Few)
  | resume(Few)
  | loss(Pause)
  | jitter(Few)

// `verbs` are those of the earlier orders. The first order has no target, so it's a buy or a sell.
fn order_text(verb: Verb, terms: Str, verbs: [Verb]) -> Text {
  var targets = List<Int>()
  for id, earlier in reverse verbs {
    if id == 0 or earlier is :buy | :sell { targets.push(id + 1) }
  }

  match verb {
    :cancel(back) if not targets.is_empty() => "cancel {targets[(back - 1) % targets.size]}"
    :amend(back) if not targets.is_empty() =>
      "amend {targets[(back - 1) % targets.size]} to {terms}"
    :buy => "buy {terms}"
    else => "sell {terms}"
  }
}

fn line_for(action: Action, earlier: [Action], group_size: Few) -> Text {
  match action {
    :order(verb, shares, price, delays) => {
      verbs = earlier.filter_map(each => if each is :order(other, _, _, _) { other } else { none })
      var line = order_text(verb, "{shares} at {price}", verbs)
      for id, delay in delays[..group_size] {
        line.add(delay.map(ticks => ", delay r{id + 1} by {ticks}") else ", lose r{id + 1}")
      }

      line
    }
    :wait(ticks) => "wait {ticks}"
    :restart => "restart"
    :stop(number) => "stop r{min(number, group_size)}"
    :resume(number) => "resume r{min(number, group_size)}"
    :loss(percent) => "loss {percent}%"
    :jitter(ticks) => "jitter {ticks}"
  }
}

pub type Timeout = Int where 0 <= it <= 110

// Gives each buy or sell its timeout, if it has one.
pub fn timed_script(group_size: Few, timed: [(Action, Timeout?)]) -> Script {
  actions = timed.map(((action, _)) => action)
  var text = "replicas {group_size}"
  for at, (action, timeout) in timed {
    line = line_for(action, actions[..at], group_size)
    text.add("\n{line}")
    if timeout is some(ticks) and (line.starts_with("buy") or line.starts_with("sell")) {
      text.add(", timeout {ticks}")
    }
  }

  script_of(text)
}

// Most of its orders have too short a timeout for a resend, and get through to some replicas.
pub fn draw_timeouts(edit rng: random.Rng) -> Script {
  group_size = rng.between(1, 5)
  var text = "replicas {group_size}"
  for _ in 0..rng.below(25) {
    name = if rng.chance(0.2) { "all" } else { "r{rng.between(1, group_size)}" }
    faults = ["", "", ", lose {name}", ", delay {name} by {rng.below(30)}"]
    order = "{rng.between(1, 5)} at {rng.between(1, 2)}{faults[rng.below(faults.size)]}"
    text.add(match rng.below(16) {
      0 | 1 => "\nrestart"
      2 | 3 => "\nstop {name}"
      4 => "\nresume {name}"
      5 => "\nloss {rng.below(3) * 50}%"
      6 => "\njitter {rng.below(6)}"
      7 => "\nwait {rng.below(8)}"
      8 => "\nwait {rng.below(120)}"
      9 => "\nsell {order}"
      10 | 11 | 12 => "\nsell {order}, timeout {rng.below(70)}"
      else => "\nbuy {order}, timeout {rng.below(70)}"
    })
  }

  script_of(text)
}

// The chances that a packet is lost or delayed on its way to each replica, and the range of a
// delay.
type Odds { lost: F64, delayed: F64, min_delay: Int, max_delay: Int }

fn draw_order(edit rng: random.Rng, group_size: Int, odds: Odds) -> Text {
  var line = "buy 1 at 1"
  for number in 1..=group_size {
    roll = rng.float()
    if roll < odds.lost {
      line.add(", lose r{number}")
    } else if roll < odds.lost + odds.delayed {
      line.add(", delay r{number} by {rng.between(odds.min_delay, odds.max_delay)}")
    }
  }

  line
}

// In each round, most packets go astray, and some replicas are away while that's resolved.
pub fn draw_missed_votes(edit rng: random.Rng, group_size: Int) -> Script {
  odds = Odds { lost: 0.6, delayed: 0.12, min_delay: 0, max_delay: 89 }
  var text = "replicas {group_size}\n"
  for _ in 0..rng.between(1, 3) {
    if rng.chance(0.2) { text.add("restart\n") }
    text.add("loss {if rng.chance(0.2) { 40 } else { 0 }}%\n")
    for _ in 0..rng.between(1, 6) { text.add("{draw_order(edit rng, group_size, odds)}\n") }
    for _ in 0..rng.between(1, 2) { text.add("stop r{rng.between(1, group_size)}\n") }
    text.add("wait {rng.below(200)}\n")
    text.add(
      if rng.chance(0.5) { "resume all\n" } else { "resume r{rng.between(1, group_size)}\n" }
    )
  }

  script_of(text)
}

// The script alone decides the fate of each packet, since there's no jitter and loss is all or
// none. Short waits put the orders close to the restarts, and long ones let a leader be replaced.
pub fn draw_missed_packets(edit rng: random.Rng, group_size: Int) -> Script {
  odds = Odds { lost: 0.24, delayed: 0.16, min_delay: 1, max_delay: 40 }
  var text = "replicas {group_size}"
  for _ in 0..rng.below(30) {
    text.add(match rng.below(16) {
      0 | 1 => "\nrestart"
      2 | 3 => "\nwait {rng.below(8)}"
      4 => "\nwait {rng.below(120)}"
      5 => "\nstop r{rng.between(1, group_size)}"
      6 | 7 => "\nresume r{rng.between(1, group_size)}"
      8 => "\nloss {if rng.chance(0.3) { 100 } else { 0 }}%"
      else => "\n{draw_order(edit rng, group_size, odds)}"
    })
  }

  script_of(text)
}
