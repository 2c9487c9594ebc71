// What one step of a replica may do to it. The proof of the whole group relies on nothing else.
part of replica

// The log that a replica last adopted, and the reports that it had gathered by then.
pub data Origin { log: Log, reports: List<Log?> }

// A step on a packet, on a message or, with neither, on the timer.
pub spec data Transition {
  before: Replica,
  after: Replica,
  packet: Packet? = none,
  message: Message? = none,
}

pub spec fn Transition.is_lawful(self) -> Bool {
  @after.seat == @before.seat and @after.view() >= @before.view() and match @after.role {
    :changing(handover) => @only_waits(handover)
    :following(_) => @has_sound_base() and @logs_only_what_came()
    :leading(leader) =>
      @has_sound_base() and @logs_only_what_came() and @counts_only_what_came(leader)
  }
}

pub spec fn Transition.adopts(self) -> Bool { @after.log().view != @before.log().view }

// The log that the step adds to.
pub spec fn Transition.base(self) -> Log {
  if @adopts() { @after.origin.log } else { @before.log() }
}

// The step's message has this body, and is from the view that the step ends in.
pub spec fn Transition.is_told(self, body: Body) -> Bool {
  @message is some(message) and message.view == @after.view() and message.body == body
}

pub spec fn Transition.is_told_by(self, id: Int, body: Body) -> Bool {
  @is_told(body) and @message is some(message) and message.from == id
}

pub spec fn Transition.is_told_to_empty(self, slot: Slot) -> Bool {
  @message is some(message) and message.view == @after.view() and message.body.asks_to_empty(slot)
}

pub spec fn Transition.gets_vote(self, id: Int, slot: Slot) -> Bool {
  @message is some(message) and @is_told_by(id, message.body) and message.body.is_vote_on(slot)
}

// The packets that the replica has yet to log.
pub spec fn Transition.packets(self) -> [Packet] {
  @before.held() + if @packet is some(packet) { [packet] } else { [] }
}

pub spec fn Replica.held(self) -> [Packet] {
  if @role is :changing(handover) { handover.held } else { [] }
}

pub spec fn Transition.only_waits(self, handover: Handover) -> Bool {
  handover.log == @before.log()
    and (every packet in handover.held { @packets().has(packet) })
    and @has_gathered(handover.reports)
}

// Each report is the replica's own log, or came for the view that the step ends in.
pub spec fn Transition.has_gathered(self, reports: [Log?]) -> Bool {
  reports.size == @after.seat.group_size and every id, report in reports {
    if report is some(log) {
      (id == @after.seat.id and log == @before.log())
        or @is_told_by(id, :report(log))
        or (@before.role is :changing(handover)
          and handover.view == @after.view()
          and id < handover.reports.size
          and handover.reports[id] == report)
    }
  }
}

// A new view's log was either sent for that view, or merged from the reports for it.
pub spec fn Transition.has_sound_base(self) -> Bool {
  if not @adopts() { return @after.view() == @before.view() }
  origin = @after.origin
  @is_told(:start(origin.log))
    or (origin.log.is_merge_of(origin.reports) and @has_gathered(origin.reports) and @may_merge())
}

pub spec fn Transition.may_merge(self) -> Bool {
  @after.role is :leading(_)
    or (@message is some(message) and message.view == @after.view() and message.body is :report(_))
}

// An order only fills a gap, from its packet or a copy. Only the leader decides to empty a slot.
pub spec fn Transition.logs_only_what_came(self) -> Bool {
  log = @after.log()
  log.grew_from(@base()) and every slot, entry in log.entries {
    entry == @base().at(slot) or match entry {
      :order(order) => @base().at(slot) is :missing
        and (@is_told(:found(slot, order))
          or any packet in @packets() { log.may_take(packet, slot, entry) })
      :empty =>
        @is_told_to_empty(slot) or (@after.role is :leading(_) and @base().at(slot) is :missing)
      :missing => false
    }
  }
}

// Each new member or vote is the leader's own, or the one that has just come.
pub spec fn Transition.counts_only_what_came(self, leader: Leader) -> Bool {
  if @adopts() {
    return leader.is_alone() and only_fills_gaps(@base().entries, leader.log.entries)
  }

  :leading(earlier) = @before.role else return false
  leader.carries_on(earlier)
    and (every id, is_member in leader.members.flags {
      if is_member {
        earlier.members.flags.get(id) == true or @is_told_by(id, :joined)
      }
    })
    and every slot: Slot {
      every id: ReplicaId {
        if leader.has_vote(slot, id) and not earlier.has_vote(slot, id) {
          id == leader.seat.id or @gets_vote(id, slot)
        }
      }
    }
}
