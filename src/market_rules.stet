// What one order may do to a market, and why that keeps the market true to its ledger.
part of market

pub spec fn Market.is_step_from(self, before: Market, turn: Matched) -> Bool {
  subject = turn.subject()
  (every id: OrderId {
    @outcomes.has(id) == (before.outcomes.has(id) or id == turn.order.id)
  })
    and (every id: OrderId { id == subject or @only_trades(before, turn, id) })
    and @obeys(before, turn)
    and every fill in turn.fills() {
      fill.maker.id != subject
        and before.book.resting.get(fill.maker.id)?.order == fill.maker
        and fill.price == fill.maker.limit
    }
}

// An order that the turn isn't about keeps its terms and its place, and loses just what it trades.
spec fn Market.only_trades(self, before: Market, turn: Matched, id: OrderId) -> Bool {
  @early_cancels.get(id) == before.early_cancels.get(id)
    and @amends.get(id) == before.amends.get(id)
    and turn.shares_of(id) >= 0
    and shares_left(@book.resting, id) + turn.shares_of(id) == shares_left(before.book.resting, id)
    and if @book.resting.get(id) is some(resting) { stems_from(before.book.resting, id, resting) }
}

// What becomes of the order that the turn is about.
spec fn Market.obeys(self, before: Market, turn: Matched) -> Bool {
  id = turn.subject()
  if turn.order.action is :cancel(_) { return @is_finished(id) and turn.fills().is_empty() }
  if @early_cancels.get(id) != before.early_cancels.get(id) { return false }
  if before.is_finished(id) { return @is_finished(id) and turn.fills().is_empty() }

  amend = before.amends.get(id)
  resting = before.book.resting.get(id)
  is_untouched = turn.fills().is_empty() and @book.resting.get(id) == resting
  match turn.order.action {
    :place(side, terms) =>
      @amends.get(id) == amend and @works(LimitOrder(id, side, amend?.terms else terms), 0, turn)
    :amend(_, terms) if (amend?.id else 0) <= turn.order.id => @amends.get(id)
        == Amend { id: turn.order.id, terms }
      and match resting {
        some(was) => @works(LimitOrder(id, was.order.side, terms), was.traded(), turn)
        none => is_untouched
      }
    else => @amends.get(id) == amend and is_untouched
  }
}

// The turn's trades are within these terms, and all that's left of the total rests on them.
spec fn Market.works(self, order: LimitOrder, traded_before: Int, turn: Matched) -> Bool {
  left = order.quantity - traded_before - turn.shares_of(order.id)
  (every fill in turn.fills() { left >= 0 and order.accepts(fill.price) })
    and match @book.resting.get(order.id) {
      some(resting) => resting.order == order and resting.left == left
      none => left <= 0
    }
}

pub spec fn Market.is_true_to(self, ledger: [Matched]) -> Bool {
  opaque
  every id: OrderId { @is_true_about(ledger, id) }
}

spec fn Market.is_true_about(self, ledger: [Matched], id: OrderId) -> Bool {
  (@outcomes.has(id) or (not @book.resting.has(id) and shares_traded(ledger, id) == 0))
    and (if is_cancelled(ledger, id) { @is_finished(id) } else { not @early_cancels.has(id) })
    and (@is_finished(id) or @amends.get(id) == latest_amend(ledger, id))
    and if @book.resting.get(id) is some(resting) {
      in_force(ledger, id) == resting.order and shares_traded(ledger, id) == resting.traded()
    }
}

pub proof fn step_keeps_rules(before: Market, after: Market, earlier: [Matched], turn: Matched) {
  require before.is_true_to(earlier), after.is_step_from(before, turn)
  require not before.outcomes.has(turn.order.id)

  spec ledger = earlier + [turn]
  claim after.is_true_to(ledger)
  claim every id: OrderId {
    if is_cancelled(ledger, id) { turn.shares_of(id) == 0 }
  }

  claim every fill in turn.fills() {
    is_within_terms(ledger, turn.subject(), fill.price)
      and is_within_terms(ledger, fill.maker.id, fill.price)
  }

  prove every id: OrderId {
    after.is_true_about(ledger, id) and if is_cancelled(ledger, id) { turn.shares_of(id) == 0 }
  } by {
    step_keeps_rules_for(before, after, earlier, turn, id)
  }

  prove every fill in turn.fills() {
    is_within_terms(ledger, turn.subject(), fill.price)
      and is_within_terms(ledger, fill.maker.id, fill.price)
  } by {
    step_keeps_rules_for(before, after, earlier, turn, turn.subject())
    step_keeps_rules_for(before, after, earlier, turn, fill.maker.id)
  }
}

proof fn step_keeps_rules_for(
  before: Market,
  after: Market,
  earlier: [Matched],
  turn: Matched,
  id: OrderId,
) {
  require before.is_true_to(earlier), after.is_step_from(before, turn)
  require not before.outcomes.has(turn.order.id)

  spec ledger = earlier + [turn]
  claim after.is_true_about(ledger, id)
  claim if is_cancelled(ledger, id) { turn.shares_of(id) == 0 }
  claim every fill in turn.fills() {
    if id == turn.subject() or id == fill.maker.id { is_within_terms(ledger, id, fill.price) }
  }

  prove before.is_true_about(earlier, id)
  prove ledger[..ledger.size - 1] == earlier
  prove shares_traded(ledger, id) == shares_traded(earlier, id) + turn.shares_of(id)
  prove is_cancelled(ledger, id) == (is_cancelled(earlier, id) or turn.order.action == :cancel(id))
  if id != turn.subject() {
    prove after.only_trades(before, turn, id)
    prove latest_amend(ledger, id) == latest_amend(earlier, id)
    prove as_placed(ledger, id) == as_placed(earlier, id)
  }
}
