// The traders' side of the protocol, which sends each order until it's confirmed or out of time.
import ./group { GroupSize, Votes }
import ./messages { Answer, Placement }
import ./orders { Order, OrderId, Outcome }
import ./sequencer { Request }

// In ticks. It's long enough for a vote or a handover, so that neither causes needless resends.
const resend_after = 50

// Only this module can make one, and it holds the answers that justify it.
pub type Confirmation {
  pub readonly placement: Placement,
  pub readonly outcome: Outcome,
  pub readonly votes: Votes,
  pub readonly group_size: GroupSize,
  pub readonly answers: ProofOnly<List<Answer>>,
}
  // More than half of the replicas answered with this order, in this slot and view.
  claim @votes.flags.size == @group_size and @votes.flags.count(flag => flag) > @group_size / 2
  claim every id, has_voted in @votes.flags {
    if has_voted { has_answered(@answers, id, @placement) }
  }
  // The view's leader is one of them, and the outcome is the leader's.
  claim @votes.flags.get(@placement.view.leader(@group_size)) == true
  claim any answer in @answers {
    is_from_leader(answer, @placement, @group_size) and answer.outcome == @outcome
  }

spec fn has_answered(answers: [Answer], id: Int, placement: Placement) -> Bool {
  any answer in answers { answer.from == id and answer.placement == placement }
}

spec fn is_from_leader(answer: Answer, placement: Placement, group_size: GroupSize) -> Bool {
  answer.placement == placement and answer.from == placement.view.leader(group_size)
}

fn confirm(placement: Placement, answers: [Answer], group_size: GroupSize) -> Confirmation? {
  var votes = Votes(group_size), leader_outcome: Outcome? = none
  for answer in answers {
    invariant if leader_outcome is not none {
      votes.flags[placement.view.leader(group_size)] and any each in answers {
        is_from_leader(each, placement, group_size) and each.outcome == leader_outcome
      }
    }

    if answer.placement != placement { continue }
    votes.add(answer.from)
    if answer.from == placement.view.leader(group_size) { leader_outcome = answer.outcome }
  }

  if not votes.is_majority() { return none }
  Confirmation {
    placement,
    outcome: try leader_outcome,
    votes,
    group_size,
    answers: proof_only(answers),
  }
}

type Pending { order: Order, answers: Map<Placement, List<Answer>> = Map() }

// The tick in which an order is next sent, unless it's confirmed or past its cutoff by then.
type Resend { order: OrderId, due: Int }

pub type Gateway {
  pub readonly group_size: GroupSize,
  pending: Map<OrderId, Pending> = Map(),
  resends: Deque<Resend> = Deque(),
  // For each order that has a timeout, the last tick in which it may be sent.
  pub readonly cutoffs: Map<OrderId, Int> = Map(),
  // How many orders have fallen due for a resend after their cutoff.
  pub readonly lapses: Size = 0,
  // Every order that has been submitted, and every answer that has been received.
  pub readonly submitted: ProofOnly<List<Order>> = proof_only([]),
  pub readonly heard: ProofOnly<List<Answer>> = proof_only([]),
}
  claim every _, pending in @pending {
    every _, answers in pending.answers {
      every answer in answers { @heard.has(answer) }
    }
  }
  claim every _, pending in @pending { @submitted.has(pending.order) }
  claim every id, pending in @pending { pending.order.id == id }
  claim every method { @group_size == old @group_size }
  claim every method except [submit] { @submitted == old @submitted }
  claim every method except [submit] { @cutoffs == old @cutoffs }
  claim every method except [receive] { @heard == old @heard }

pub fn Gateway.new(group_size: GroupSize) -> Gateway { Gateway { group_size } }

pub fn Gateway.unconfirmed(self) -> List<OrderId> { @pending.keys() }

// Whether the order is unconfirmed, and still has time left when this tick is over.
pub fn Gateway.awaits(self, id: OrderId, now: Int) -> Bool {
  @pending.has(id) and @may_send(id, now + 1)
}

fn Gateway.may_send(self, id: OrderId, now: Int) -> Bool {
  cutoff = @cutoffs.get(id) else return true
  now <= cutoff
}

pub fn Gateway.submit(edit self, order: Order, now: Int, timeout: Size? = none) -> Request {
  claim @submitted == old @submitted + [order] and result.order == order

  // A timeout counts from the order's first sending. No other order moves it, not even an amend.
  claim if timeout is some(ticks) { @cutoffs.get(order.id) == now + ticks }
  claim every id: OrderId {
    if id != order.id or timeout is none { @cutoffs.get(id) == (old @cutoffs).get(id) }
  }

  @submitted = proof_only(@submitted + [order])
  @pending[order.id] = Pending { order }
  if timeout is some(ticks) { @cutoffs[order.id] = now + ticks }
  @resends.push_back(Resend { order: order.id, due: now + resend_after })
  Request { order }
}

pub fn Gateway.receive(edit self, answer: Answer) -> Confirmation? {
  claim @heard == old @heard + [answer]

  // A confirmation is for this group, and rests only on answers that really came.
  claim if result is some(confirmation) {
    confirmation.group_size == @group_size
      and confirmation.placement == answer.placement
      and every each in confirmation.answers { @heard.has(each) }
  }

  @heard = proof_only(@heard + [answer])
  placement = answer.placement
  edit pending = @pending.get(placement.order) else return none
  edit answers = pending.answers.get_or_insert(placement, [])
  answers.push(answer)
  confirmation = try confirm(placement, answers, @group_size)
  _ = @pending.swap_remove(placement.order)
  confirmation
}

// Returns the order that's longest overdue. One at a time, resends can't flood a stalled group.
pub fn Gateway.next_resend(edit self, now: Int) -> Request? {
  claim if result is some(request) { @submitted.has(request.order) }
  claim if result is some(request) and @cutoffs.get(request.order.id) is some(cutoff) {
    now <= cutoff
  }

  while @resends.first() is some(resend) and resend.due <= now {
    id = resend.order
    @resends.pop_front()
    pending = @pending.get(id) else continue

    // It stays pending, since answers that come later still count.
    if not @may_send(id, now) {
      @lapses += 1
      continue
    }

    @resends.push_back(Resend { order: id, due: now + resend_after })
    return Request { order: pending.order, is_resend: true }
  }

  none
}
