// What replicas send to each other and to the gateway. Any of it may be lost, late or repeated.
import ./group { ReplicaId, View }
import ./log { Slot }
import ./orders { Fill, OrderId }

// Where an order was logged. Two answers match if they have the same placement.
pub data Placement { order: OrderId, view: View, slot: Slot }

// Only the leader matches orders, so only its answer has fills.
pub data Answer { from: ReplicaId, placement: Placement, fills: List<Fill>? = none }
