// A follower logs each packet and answers the gateway. It asks the leader about its gaps.
import ./group { Seat }
import ./log { Log, Slot, keeps_empties, only_fills_gaps }
import ./messages { Answer, Body, Message, Outbox, Placement }
import ./sequencer { Packet }

pub type Follower {
  pub readonly seat: Seat,
  pub readonly log: Log,
  // The first slot that hasn't been answered.
  next: Slot,
}
  claim @next <= @log.entries.size
  // An answer vouches for every earlier slot too, since the order's outcome depends on them.
  claim every slot in 0..@next { @log.entries[slot] is not :missing }
  claim every method { keeps_empties((old self).log.entries, @log.entries) }
  claim every method { @seat == old @seat and @log.grew_from(old @log) }

// A follower's answer is true of its own log, and has no outcome.
pub spec fn Follower.stands_by(self, answer: Answer) -> Bool {
  answer.from == @seat.id and answer.is_true_of(@log) and answer.outcome is none
}

spec fn Follower.means(self, message: Message) -> Bool {
  message.is_true_of(@seat, @log.view, @log)
}

pub fn Follower.new(seat: Seat, take log: Log) -> Follower {
  Follower { seat, next: log.inherited, log }
}

pub fn Follower.is_idle(self) -> Bool { @next == @log.entries.size }

pub fn Follower.receive_packet(edit self, packet: Packet, edit out: Outbox) {
  claim every slot, entry in @log.entries {
    entry == (old @log).at(slot) or @log.may_take(packet, slot, entry)
  }

  claim out.messages == old out.messages
  claim only_fills_gaps(old @log.entries, @log.entries)
  claim every answer in out.answers { (old out).answers.has(answer) or @stands_by(answer) }

  @log.receive(packet, edit out.events)
  @answer_orders(edit out)
}

// Handles a message from the leader.
pub fn Follower.receive(edit self, body: Body, edit out: Outbox) {
  // A call for a vote, or a reminder, empties each slot that it names.
  claim every slot: Slot {
    if body.asks_to_empty(slot) { @log.at(slot) is :empty }
  }

  // The log only changes as the leader says.
  claim every slot, entry in @log.entries {
    entry == (old @log).at(slot)
      or (entry is :order(order)
        and body == :found(slot, order)
        and (old @log).at(slot) is :missing)
      or (entry is :empty and body.asks_to_empty(slot))
  }

  claim every message in out.messages { (old out).messages.has(message) or @means(message) }
  claim every answer in out.answers { (old out).answers.has(answer) or @stands_by(answer) }

  match body {
    :seek(slot) => if @log.entries.get(slot) is some(:order(order)) {
      @send(:found(slot, order), edit out)
    }
    :found(slot, order) => @log.fill(slot, order, :replica(@leader()), edit out.events)
    :record_empty(slot) => {
      @log.record_empty(slot, edit out.events)
      @send(:recorded_empty(slot), edit out)
    }
    :remind(slots) => {
      for slot in slots { @log.record_empty(slot, edit out.events) }
      @send(:reminded(slots), edit out)
    }
    :alive | :outdated => {}
    // Adopting a repeated log would erase the votes that were cast since the first.
    :invite | :start(_) => @send(:joined, edit out)
    :recorded_empty(_) | :reminded(_) | :probe | :report(_) | :joined =>
      panic("this is only sent to a view's leader")
  }

  @answer_orders(edit out)
}

pub fn Follower.on_timer(self, edit out: Outbox) {
  claim every message in out.messages { (old out).messages.has(message) or @means(message) }
  claim out.answers == old out.answers
  claim if @is_idle() { identical(out, old out) }

  for slot in @next..@log.window_end(@next) {
    if @log.entries[slot] is :missing { @send(:seek(slot), edit out) }
  }
}

fn Follower.answer_orders(edit self, edit out: Outbox) {
  claim @log == old @log
  claim out.messages == old out.messages
  claim every answer in out.answers { (old out).answers.has(answer) or @stands_by(answer) }

  while @next < @log.entries.size and @log.entries[@next] is not :missing {
    if @log.entries[@next] is :order(order) {
      placement = Placement { order: order.id, view: @log.view, slot: @next }
      out.answers.push(Answer { from: @seat.id, placement })
    }

    @next += 1
  }
}

fn Follower.leader(self) -> Size { @log.view.leader(@seat.group_size) }

fn Follower.send(self, take body: Body, edit out: Outbox) {
  // A follower only votes for what it has already recorded.
  proved require every slot: Slot {
    if body.is_vote_on(slot) { @log.entries.get(slot) == :empty }
  }

  out.messages.push(Message { from: @seat.id, to: @leader(), view: @log.view, body })
}
