// What a replica tells whoever is watching it. No rule of the protocol depends on these.
import ./group { ReplicaId, View }
import ./log { Slot }
import ./sequencer { Stamp }

pub data Gap { stamp: Stamp, slot: Slot }

pub type Source = switch | replica(ReplicaId)

pub type Event =
  | missed(Gap)
  | recovered(Gap, Source)
  | recorded_empty(Gap)
  | agreed_empty(Gap, voters: List<ReplicaId>)
  | kept_empty(Gap, Source)
  | began_handover(View)
  | adopted(View)
  | established(View, voters: List<ReplicaId>)
