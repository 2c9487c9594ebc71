// A replica between two views. Its log is frozen while the new view's leader gathers a majority's.
import ./group { ReplicaId, Seat, View }
import ./log { Log, reporters }
import ./messages { Body, Message, Outbox }
import ./sequencer { Packet }

pub type Handover {
  pub readonly seat: Seat,
  // The view that's being joined.
  pub readonly view: View,
  pub readonly log: Log,
  // Packets to be logged when the view begins. Dropping them would turn each into a gap.
  pub readonly held: List<Packet> = [],
  // The logs that were reported for this view. Only its leader gets any.
  pub readonly reports: List<Log?>,
}
  claim @view > @log.view and @reports.size == @seat.group_size
  // A replica can't vote or answer in the old view after it has reported what it did there.
  claim every method { @seat == old @seat and @log == old @log }

spec fn Handover.means(self, message: Message) -> Bool { message.is_true_of(@seat, @view, @log) }

pub fn Handover.new(seat: Seat, view: View, take log: Log) -> Handover {
  proved require view > log.view

  Handover { seat, view, log, reports: List.filled(seat.group_size, none) }
}

// Gives up on this view, for a later one.
pub fn Handover.skip_to(edit self, view: View) {
  proved require view > @view

  @view = view
  for edit report in @reports { report = none }
}

pub fn Handover.hold(edit self, packet: Packet) { @held.push(packet) }

// Returns the new view's log, once that's known.
pub fn Handover.receive(edit self, from: ReplicaId, body: Body, edit out: Outbox) -> Log? {
  claim if result is some(log) {
    body == :start(log) or (body is :report(_) and log.is_merge_of(@reports))
  }

  claim every id, report in @reports {
    report == (old @reports)[id]
      or (id == @seat.id and report == @log)
      or (id == from and body is :report(log) and report == log)
  }

  claim every message in out.messages { (old out).messages.has(message) or @means(message) }
  claim if result is not none { out.messages == old out.messages }
  claim out.answers == old out.answers and @view == old @view and @held == old @held

  match body {
    :invite => @send(@leader(), :report(@log), edit out)
    :report(log) => {
      @reports[from] = log
      return @try_merge()
    }
    :start(log) => return log
    :probe | :outdated => {}
    // The view has begun without this replica. Its leader will ask again if it needs to.
    :seek(_) | :found(_, _) | :record_empty(_) | :recorded_empty(_) | :alive | :joined => {}
    :remind(_) | :reminded(_) => {}
  }

  none
}

// Returns the new view's log if this replica is a majority by itself.
pub fn Handover.on_timer(edit self, edit out: Outbox) -> Log? {
  claim if result is some(log) { @leader() == @seat.id and log.is_merge_of(@reports) }
  claim every id, report in @reports {
    report == (old @reports)[id] or (id == @seat.id and report == @log)
  }

  claim every message in out.messages {
    (old out).messages.has(message) or (@means(message) and message.body is :probe | :invite)
  }

  claim out.answers == old out.answers and @view == old @view and @held == old @held

  if @leader() != @seat.id {
    // This tells it that the view is its to lead.
    @send(@leader(), :probe, edit out)
    return none
  }

  merged = @try_merge()
  for id in reporters(@reports).absentees() { @send(id, :invite, edit out) }
  merged
}

fn Handover.try_merge(edit self) -> Log? {
  if @reports[@seat.id] is none { @reports[@seat.id] = @log }
  Log.merge(@view, @reports)
}

fn Handover.leader(self) -> ReplicaId { @view.leader(@seat.group_size) }

fn Handover.send(self, to: ReplicaId, take body: Body, edit out: Outbox) {
  out.messages.push(Message { from: @seat.id, to, view: @view, body })
}
