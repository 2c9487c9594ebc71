// Reads the script that the command plays. README.md describes its lines.
import ./group { GroupSize, ReplicaId }
import ./network { Percent }
import ./orders { Action, Money, Order, OrderId, Price, Quantity, Terms }

// These catch a slip of the finger. They don't bound a run's time or memory.
const max_replicas = 999
const max_ticks = 1_000_000

// What happens to an order's first packet on its way to one replica.
pub type Fault = lost | delayed(ticks: Size)

pub type Step =
  | submit(Order, faults: Map<ReplicaId, Fault>, timeout: Size?)
  | wait(ticks: Size)
  | restart
  | stop(List<ReplicaId>)
  | resume(List<ReplicaId>)
  | loss(Percent)
  | jitter(ticks: Size)

// An order's id is its position in `orders`.
pub data Script { group_size: GroupSize = 3, steps: List<Step> = [], orders: List<Order> = [] }

pub table Problem | message: LogLine {
  unknown_step    | "expected buy, sell, cancel, amend, wait, restart, stop, resume, loss, jitter or replicas"
  bad_order       | "expected an order such as `buy 100 at 10.25`"
  bad_cancel      | "expected a cancel such as `cancel 3`, with no `#`"
  bad_amend       | "expected an amend such as `amend 3 to 60 at 10.05`, with no `#`"
  bad_target      | "the number has to name a buy or sell on an earlier line"
  bad_quantity    | "a quantity is a whole number above 0"
  bad_price       | "a price is above 0, with at most two decimal places"
  price_exponent  | "a price can't have an exponent"
  bad_fault       | "expected a fault such as `lose r1 r2` or `delay all by 20`"
  two_faults      | "a packet can have only one fault for each replica"
  bad_timeout     | "expected a timeout such as `timeout 80`"
  two_timeouts    | "an order can have only one timeout"
  stray_timeout   | "only a buy or sell can have a timeout"
  bad_replica     | "expected `all`, or replicas of this group such as `r1 r2`"
  bad_ticks       | "expected a number of ticks from 0 to 1000000"
  bad_percent     | "expected a percentage from 0% to 100%"
  bad_restart     | "expected nothing after `restart`"
  bad_group_size  | "expected a number of replicas from 1 to 999"
  late_group_size | "`replicas` has to come before the other steps"
  two_group_sizes | "a script can have only one `replicas` line"
}

pub data BadLine { number: Int, problem: Problem }

pub fn parse(text: Str) -> Script {
  var parser = Parser {}
  for index, line in text.lines() {
    (step, _comment) = line.cut('#')
    parser.add_line(step.trim()) catch problem { fail BadLine { number: index + 1, problem } }
  }

  parser.script
}

type Parser { script: Script = Script {}, has_replicas_line: Bool = false }

fn Parser.add_line(edit self, line: Str) {
  verb = line.words().first() else return
  rest = line.trim_prefix(verb).trim()
  if verb == "replicas" { @set_group_size(rest) } else { @script.add_step(line, verb, rest) }
}

fn Parser.set_group_size(edit self, text: Str) {
  if not @script.steps.is_empty() { fail Problem.late_group_size }
  if @has_replicas_line { fail Problem.two_group_sizes }
  @has_replicas_line = true
  @script.group_size = number_in(text, 1, max_replicas) else fail Problem.bad_group_size
}

fn Script.add_step(edit self, line: Str, verb: Str, rest: Str) {
  step: Step = match verb {
    "buy" | "sell" | "cancel" | "amend" => @read_order(line)
    "wait" => :wait(read_ticks(rest))
    "restart" => if rest.is_empty() { :restart } else { fail Problem.bad_restart }
    "stop" => :stop(@read_replicas(rest.words().list()))
    "resume" => :resume(@read_replicas(rest.words().list()))
    "loss" => :loss(read_percent(rest) else fail Problem.bad_percent)
    "jitter" => :jitter(read_ticks(rest))
    else => fail Problem.unknown_step
  }

  @steps.push(step)
}

// Reads a line such as "buy 100 at 10.25, lose r1, delay r2 r3 by 20, timeout 80".
fn Script.read_order(edit self, line: Str) -> Step {
  clauses = line.split(',').list()
  action = @read_action(clauses[0].words().list())

  var faults = Map<ReplicaId, Fault>(), timeout: Size? = none
  for clause in clauses[1..] {
    words = clause.words().list()
    if words is ["timeout", ..] {
      if action is not :place(_, _) { fail Problem.stray_timeout }
      if timeout is not none { fail Problem.two_timeouts }
      [_, ticks] = words else fail Problem.bad_timeout
      timeout = read_ticks(ticks)
      continue
    }

    (ids, fault) = @read_fault(words)
    for id in ids {
      if faults.put(id, fault) is not none { fail Problem.two_faults }
    }
  }

  order = Order { id: @orders.size, action }
  @orders.push(order)
  :submit(order, faults, timeout)
}

fn Script.read_action(self, words: [Str]) -> Action {
  match words {
    ["buy", shares, "at", price] => :place(:buy, read_terms(shares, price))
    ["sell", shares, "at", price] => :place(:sell, read_terms(shares, price))
    ["cancel", number] => :cancel(@read_target(number.to_int() else fail Problem.bad_cancel))
    ["cancel", ..] => fail Problem.bad_cancel
    ["amend", number, "to", shares, "at", price] => {
      target = @read_target(number.to_int() else fail Problem.bad_amend)
      :amend(target, read_terms(shares, price))
    }
    ["amend", ..] => fail Problem.bad_amend
    else => fail Problem.bad_order
  }
}

// Scripts number their orders from 1.
fn Script.read_target(self, number: Int) -> OrderId {
  if 1 <= number <= @orders.size and @orders[number - 1].action is :place(_, _) {
    return number - 1
  }

  fail Problem.bad_target
}

fn read_terms(shares: Str, price: Str) -> Terms {
  quantity: Quantity = number_in(shares, 1, Int.max_value()) else fail Problem.bad_quantity
  Terms { quantity, limit: read_price(price) }
}

fn Script.read_fault(self, words: [Str]) -> (List<ReplicaId>, Fault) {
  match words {
    ["lose", ..] => (@read_replicas(words[1..]), :lost)
    ["delay", .., "by", ticks] =>
      (@read_replicas(words[1..words.size - 2]), :delayed(read_ticks(ticks)))
    else => fail Problem.bad_fault
  }
}

fn Script.read_replicas(self, names: [Str]) -> List<ReplicaId> {
  match names {
    [] => fail Problem.bad_replica
    ["all"] => List.filled_by(@group_size, id => id)
    else => names.map(name => @replica_named(name) else fail Problem.bad_replica)
  }
}

fn Script.replica_named(self, name: Str) -> ReplicaId? {
  (try number_in(try name.strip_prefix("r"), 1, @group_size)) - 1
}

fn read_price(text: Str) -> Price {
  amount = Money.read(text) else fail Problem.bad_price
  price = Price.of(amount) else fail Problem.bad_price

  // Money reads `1e2` as 100, but in a script that's likelier to be a slip of the finger.
  if text.has('e') or text.has('E') { fail Problem.price_exponent }
  price
}

fn read_ticks(text: Str) -> Size { number_in(text, 0, max_ticks) else fail Problem.bad_ticks }

fn read_percent(text: Str) -> Percent? { try number_in(try text.strip_suffix("%"), 0, 100) }

fn number_in(text: Str, low: Int, high: Int) -> Int? {
  number = try text.to_int()
  if low <= number <= high { number } else { none }
}
