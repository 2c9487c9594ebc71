// What a replica tells whoever is watching it. No rule of the protocol depends on these.
import ./group { ReplicaId, View }
import ./sequencer { Stamp }

pub type Source = switch | replica(ReplicaId) | handover

pub type Event =
  | missed(Stamp)
  | gained(Stamp, Source)  // A packet that the replica may have missed has gone into its log.
  | gave_up(Stamp)         // A vote or a handover has taken this packet out of the log.
  | agreed_empty(Stamp, voters: List<ReplicaId>)
  | kept_empty(Stamp)  // The packet turned up after its slot was recorded as empty.
  | established(View)  // A majority has adopted this view's log.
