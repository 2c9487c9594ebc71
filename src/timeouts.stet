// Decides which orders have timed out when a run ends.
//
// - An order's *cutoff* is the last tick in which the gateway may send it.
// - An unconfirmed order *lapses* if it falls due for a resend after its cutoff. That only makes
//   the followers check on their leader (see patience.stet), and says nothing of the order's fate.
// - An order has *expired* if its cutoff has passed, it's unconfirmed, and the last leader's log
//   doesn't have it. It has had no effect, but a packet of it could still bring it back.
// - A packet is *void* if its slot was agreed empty, or it was dropped when the switch restarted.
// - An order has *timed out* if it has expired, and each packet that's left of it is void. Only
//   this is final, so it's the only one of these that a trader is told.
import ./cluster { Cluster }
import ./journal { Journal }
import ./leader { Leader }
import ./log { Log }
import ./orders { OrderId }
import ./sequencer { Sending, Stamp }
import ./simulation { Simulation }

pub fn timed_out(run: Simulation) -> Set<OrderId> {
  spec candidates = expired(run.cluster, run.now)
  claim every id: OrderId {
    result.has(id)
      == (candidates.has(id) and every sending in sendings_of(run, candidates) {
        sending.order != id or is_void(sending.stamp, run.journal, run.cluster.last_log())
      })
  }

  var ids = expired(run.cluster, run.now)
  if ids.is_empty() { return ids }

  log = run.cluster.last_log()
  sendings = sendings_of(run, ids)
  for at, sending in sendings {
    invariant every id: OrderId {
      ids.has(id)
        == (candidates.has(id) and every each in sendings[..at] {
          each.order != id or is_void(each.stamp, run.journal, log)
        })
    }

    if not is_void(sending.stamp, run.journal, log) { ids.swap_remove(sending.order) }
  }

  ids
}

// An order in the last leader's log may have traded, even with a confirmed order, though the
// gateway never heard so.
fn expired(cluster: Cluster, now: Int) -> Set<OrderId> {
  claim every id: OrderId {
    result.has(id)
      == (cluster.gateway.cutoffs.get(id) is some(cutoff)
        and cutoff <= now
        and not cluster.confirmations.has(id)
        and not cluster.last_log().has_order(id))
  }

  var ids = Set<OrderId>()
  for id, cutoff in cluster.gateway.cutoffs {
    if cutoff <= now and not cluster.confirmations.has(id) { ids.add(id) }
  }

  for entry in cluster.last_log().entries {
    if entry is :order(order) { ids.swap_remove(order.id) }
  }

  ids
}

// Each packet of these orders that's on its way, or that a replica has, running or stopped. A copy
// or a log that's on its way when a run ends has only just left a replica, which still has it.
fn sendings_of(run: Simulation, ids: Set<OrderId>) -> List<Sending> {
  run.network.sendings().filter(each => ids.has(each.order)) + run.cluster.replicas.flat_map(
    replica => replica.sendings().filter(each => ids.has(each.order))
  )
}

// No leader that a majority follows will ever have this packet. `log` is the last leader's.
fn is_void(stamp: Stamp, journal: Journal, log: Log) -> Bool {
  journal.is_agreed_empty(stamp) or journal.is_dropped(stamp, log)
}

// An expired order, and so one that has timed out, has traded nothing and isn't in the last
// leader's own book, which may be ahead of the printed one.
pub proof fn expired_order_had_no_effect(cluster: Cluster, now: Int, id: OrderId, leader: Leader) {
  require expired(cluster, now).has(id), leader.log == cluster.last_log()
  claim leader.matcher.has_no_trace_of(id)
}
