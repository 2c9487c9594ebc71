# gaps

This command simulates a group of trading replicas that agree on the sequence of orders without voting on each one, as in the NOPaxos protocol. A switch numbers the orders, and the replicas only talk to each other when a packet goes missing. They then either recover it, or vote to leave its slot in the log empty.

It's for developers who want to see what lost packets, switch restarts and stopped replicas would do to their orders. You write a script of orders and faults. The command plays it, and prints what became of each order, the order book, and how each gap was resolved.

The main safety rules are proved, such as that a confirmed order is never undone. That orders do get confirmed is only tested. [What's proved and what's tested](#whats-proved-and-whats-tested) has the details.

## Running it
From the top of the project, build the command and give it a script:

    stet build
    tmp/main examples/losses.txt

That plays this script:

```
# Each way that a packet can go missing. r1 is the leader.
sell 100 at 10.10
sell 50 at 10.05, lose r3         # a follower asks the leader
buy 80 at 9.95, lose r1           # the leader asks the followers
buy 60 at 10.05, delay all by 30  # voted empty before it turns up, so it's sent again
buy 30 at 10.10                   # waits for that vote, and then trades first
```

and prints:

```
Orders
  id  order              sent  slot  confirmed by  trades
  #1  sell 100 at 10.10  1     1     r1 r2         -
  #2  sell 50 at 10.05   1     2     r1 r2         -
  #3  buy 80 at 9.95     1     3     r1 r2 r3      -
  #4  buy 60 at 10.05    2     6     r1 r2         20 at 10.05 with #2
  #5  buy 30 at 10.10    1     5     r1 r2 r3      30 at 10.05 with #2

Book
  side  price  shares  order
  sell  10.10  100     #1
  buy   10.05  40      #4
  buy   9.95   80      #3

Gaps
  slot  stamp  order  missed by  resolution
  2     1.2    #2     r3         recovered: r3 copied it from r1
  3     1.3    #3     r1         recovered: r1 copied it from r2
  4     1.4    #4     r1 r2 r3   voted empty by r1 r2; r1 r2 r3 ignored the late packet

5 of 5 orders confirmed. 3 gaps, 0 handovers, 32 messages between replicas.
Last leader: r1.
```

The first table gives each order's slot in the log, how often it was sent, and which replicas confirmed it. The book shows the orders that are still waiting to trade. The last table has a row for each packet that went missing. examples/ also has scripts for a restart, a change of leader, a cancel and a timeout, each with its report.

The exit code is 0 if every order was confirmed or timed out, 1 if any is `unconfirmed`, 2 for a bad script or option, and 3 if output was lost.

## Writing a script
The script is the named file, or else standard input. Time passes in ticks. An order takes one, as does a delivery, and only orders and `wait` move the clock. `#` begins a comment, and `all` can stand for a list of replicas.

| Line | What it does |
|-|-|
| `replicas 5` | Names the replicas r1 to r5. It comes first, and only once. The default is 3. r1 leads at the start. |
| `buy 100 at 10.25`, `sell 5 at 9` | Sends a limit order. A price is above 0, has at most two decimal places, and is written in full, not as `1e2`. |
| `buy 100 at 10.25, lose r1 r2, delay r3 by 20` | Sends an order, with faults for its first packet. |
| `buy 20 at 10, lose all, timeout 80` | Sends an order, but never more than 80 ticks after the first time. |
| `cancel 3`, `amend 3 to 60 at 10.05` | Cancels or amends #3, which has to be a buy or sell on an earlier line. Write the number without `#`. These may have faults too, but no timeout. |
| `restart` | Restarts the switch, which loses its counter. |
| `stop r1`, `resume r1` | Freezes or wakes replicas. A stopped one keeps its memory, but all that's sent to it is lost. |
| `loss 20%` | From now on, loses that share of all deliveries, including votes and answers. |
| `jitter 5` | From now on, delays each delivery by up to 5 ticks. |
| `wait 30` | Lets 30 ticks pass. |

`--seed` chooses the random faults, so the same script and seed always give the same report:

    printf 'loss 40%%\nsell 5 at 9\nbuy 3 at 9\nwait 100\n' | tmp/main --seed 7

When the script ends, so do `loss` and `jitter`, and the replicas that are running finish what they can. If the leader and a majority are running, the run goes on until every running replica has recorded every agreed empty slot. It waits for an order only until that order's timeout has passed. Without a majority it may stop sooner, and an order with time left is `unconfirmed`.

## How it works
One replica is the *leader*, and the others are its *followers*. A *majority* is more than half of them all, so a group of four needs three. A *session* lasts until the switch restarts. A *view* is one leader's time in charge, within one session.

- **The switch** stamps each order with a number, and sends it to every replica. Each logs it in that slot and answers the traders' gateway. The leader also matches it, by price and then time, at the resting order's price.
- **The gateway** confirms an order when a majority that includes the leader name the same slot and view. Until then it sends the order again every 50 ticks, up to any timeout.
- **At a gap,** a follower asks the leader for a copy, and the leader asks the followers. If the leader gets none, it records the slot as empty, and waits until a majority has too. Then it matches on.
- **A reminder** goes from the leader to every replica that hasn't answered a vote that has passed. It's sent on each of the leader's timers, which fire every 4 ticks. A silent replica gets one a timer, however many slots it has missed.
- **A follower checks on its leader** when it has a gap, or an order is still unconfirmed after 50 ticks. If it's too late to resend that order, it *lapses*, and the switch tells the replicas so instead.
- **A handover** begins a new view when the switch restarts or the leader falls silent. The new view's leader merges a majority's logs, and matches nothing until a majority has adopted the result.

A replica waits 10 timers for a silent leader, and 10 for the first attempt at a handover. On the 11th, it turns to the next replica. If it hears from an attempt's leader after it has left that attempt, the wait was too short. It then allows each attempt twice as long as its last one ran, with no ceiling, unless it already allows more. Silence never makes the wait grow, so a row of stopped leaders costs one wait each. Once a handover succeeds, the wait is 10 timers again.

## Reading the report
- If the run ends with the last leader and a majority running, the slots, results and book cover that leader's whole log, unconfirmed orders included. Otherwise they stop at the last confirmed slot, and the book may show shares that the leader has already traded or cancelled.
- An `unconfirmed` order hasn't been refused. It has taken effect if it has a printed slot, and otherwise it still might.
- Stamp 1.4 is the fourth packet of the switch's first session.
- A recovered gap says how each replica last got the packet. One that gave up its copy and hasn't regained it `still lacks it`.
- If some logs still have the packet in an empty slot when the run ends, its resolution ends with those replicas, as in `; still held by r4 r5`.
- `ignored the late packet` also covers a late copy from another replica, so it can be said of a packet that the script lost.
- A gap may stay unresolved if the run ends with the leader stopped. That alone doesn't change the exit code.

## Cancels and amends
`cancel 3` withdraws order #3, and `amend 3 to 60 at 10.05` gives it a new total and limit. The total includes the shares that it has already traded. Each is an order in its own right, with its own id and slot, and is sent at once, even if its target is unconfirmed.

Slots decide what came first. The result goes under `trades`, and is the first of these that applies:

| When | Result | What happens |
|-|-|-|
| The target is wholly traded or cancelled, even in advance. | `too late` | Nothing. |
| It's an amend, and an amend of the same target from later in the script came first. | `superseded` | Nothing. |
| It's a cancel, and the target hasn't been matched yet. | `cancelled in advance` | The target is still sent until it's confirmed or out of time, but never trades or rests. Its own result names the cancel, as in `cancelled by #4`. |
| It's an amend, and the target hasn't been matched yet. | `amended in advance` | The target is matched in its own slot, on the latest such terms. |
| It's a cancel, or the new total is no more than the target has traded. | `cancelled 40` | The 40 shares that were left leave the book. |
| The limit is the present one, and the total is no higher. | `kept its place` | The target doesn't move in the queue. |
| Otherwise. | The trades, or else `lost its place` | The new total, less what has traded, is matched like a fresh order. Any rest joins the back of its price's queue. |

The result is `-` if there's no printed slot, and no result affects the exit code. The target's row keeps its original terms. The book shows what now rests, and it and later trades use the target's id.

In examples/cancel.txt, a cancel overtakes its order:

```
sell 50 at 10
buy 20 at 10, delay all by 30  # voted empty, so it's sent again
cancel 2                       # overtakes it
amend 1 to 40 at 10
buy 5 at 10
```

```
Orders
  id  order                    sent  slot  confirmed by  trades
  #1  sell 50 at 10.00         1     1     r1 r2         -
  #2  buy 20 at 10.00          2     6     r1 r2         cancelled by #3
  #3  cancel #2                1     3     r1 r2 r3      cancelled in advance
  #4  amend #1 to 40 at 10.00  1     4     r1 r2 r3      kept its place
  #5  buy 5 at 10.00           1     5     r1 r2 r3      5 at 10.00 with #1

Book
  side  price  shares  order
  sell  10.00  35      #1
```

**An order can still trade while its cancel is being resent.** If the cancel's slot is voted empty, it only takes effect in its new slot, and any order before that can trade with the target. The same goes for an amend.

## Timeouts
A buy or sell may have one `timeout` clause, anywhere among its faults. It's a number of ticks from 0 to 1,000,000. The gateway resends the order as usual up to that many ticks after the first sending, and never later. So `timeout 50` allows one resend, and `timeout 49` none. It promises none: the gateway resends one order in a tick, and the longest overdue goes first, even if another is running out of time. An amend doesn't extend a timeout. Answers that come later still count, and a confirmed order rests for as long as any other.

An order has timed out if, when the run ends, its ticks have passed, it's unconfirmed, and no packet of it is on its way or held by any replica, running or stopped. A packet doesn't count if its slot was agreed empty, or it was dropped when the switch restarted. `timed out` is final: the order hasn't traded or rested, and never could, so you can place it afresh. A cancel or amend of it is "in advance". In examples/timeout.txt:

```
sell 50 at 10
buy 20 at 10, lose all, timeout 49  # one tick too few for a resend
buy 5 at 10
```

```
Orders
  id  order             sent  slot  confirmed by  trades
  #1  sell 50 at 10.00  1     1     r1 r2         -
  #2  buy 20 at 10.00   1     -     timed out     -
  #3  buy 5 at 10.00    1     3     r1 r2 r3      5 at 10.00 with #1

Book
  side  price  shares  order
  sell  10.00  45      #1

Gaps
  slot  stamp  order  missed by  resolution
  2     1.2    #2     r1 r2 r3   voted empty by r1 r2

2 of 3 orders confirmed, 1 timed out. 1 gap, 0 handovers, 22 messages between replicas.
Last leader: r1.
```

**A timeout stops the sending, but can't call back a packet that was sent.**
- An order can reach the leader and trade, and never be confirmed, as when its answers are lost or a handover comes first. If the last leader's log has it, it stays `unconfirmed` after its ticks have passed, even if it traded, and the exit code is 1. Don't place that one afresh.
- The same goes for an order that only other replicas hold, since a handover could bring it back.
- A stopped leader is replaced even if no order is resent. That happens about 100 ticks after the first order that it leaves unanswered. The new leader matches the orders from those ticks, but only a resend could confirm them. So of 1,000 orders with `timeout 20` after `stop r1`, 900 are confirmed and 100 are `unconfirmed`. The end of a run doesn't wait for the followers' check to begin.

## Limits
A group has 1 to 999 replicas, one wait, delay or jitter is at most 1,000,000 ticks, and a script may be any length. Those limits don't bound a run's time or memory, since each replica and tick is really simulated: `replicas 999`, `jitter 1000000` and `wait 1000000` together need more than 6 GB.

**Frequent restarts put off the replacing of a stopped leader.** Each restart begins the wait for a leader afresh. So while the switch restarts every 40 ticks or less, a stopped leader isn't passed over, and no order is confirmed.

**A handover copies whole logs,** so each attempt takes time in proportion to the log. 100,000 orders with 1,000 restarts take 10 to 20 s. On a slow network many copies are on their way at once, so a handover under `jitter 1000000` can take over 1 GB.

**A slow network unseats healthy leaders,** and gets most slots voted empty, because the wait for a silent leader and the search for a copy don't grow. A large group suffers more. These are the limits that were measured, for two orders to be confirmed within 100,000 ticks, across a restart or a stopped leader:

| Replicas | Confirmed at each seed from 1 to 20 | Not at some seeds |
|-|-|-|
| 3 or 5 | `jitter 5000` | `jitter 20000` |
| 9 | `jitter 2000` | `jitter 5000` |
| 25 | `jitter 1000` | `jitter 5000` |
| 99 | `jitter 500` | `jitter 2000` |

## What's proved and what's tested
In short, it's proved that an order is only confirmed by a majority with the leader, that a confirmed order and an agreed empty slot are never undone, that the leader never matches across an unresolved gap, and that trades keep to each order's terms. It's only tested that the group makes progress, that a timed out order never comes back, and that the script is read and the report is written correctly.

`stet prove --thorough` checks the proofs, and `stet test --thorough --scripts` runs the tests.

### Proved
These hold **of the whole group,** for any number of replicas, restarts and handovers, whenever timers fire, and however deliveries are lost, delayed, repeated or reordered. An order here includes a cancel or an amend, and its result is what its row shows under `trades`.
- An order is only confirmed on answers that a majority really sent, for the same order, slot and view. One is the leader's, and the result is the one that it gave.
- A confirmed order keeps its slot and its result, in its leader's log and every log of a later view. If it rests, a later order's trade with it is only proved final once that order is confirmed too.
- A slot that a majority recorded as empty in one view is empty in that leader's log, and in every log of a later view. A follower that missed the vote may hold the order for a while, but it can't be confirmed in that slot.
- A leader only matches past a slot if the slot holds an order, or a majority really recorded it as empty.
- Each order in a log is one that was given to the gateway.

These claims are in src/cluster.stet. They need a network that makes nothing up, and the simulated one is proved not to.

These hold **of one replica,** whatever reaches it:
- Its answers, copies, votes and logs are true of its own log, and a leader only counts another replica as having joined or voted when that replica says so in the leader's own view.
- It never returns to a view that it has left, and its log is frozen during a handover. A slot that it has recorded as empty stays empty until it adopts a later view's log.
- On each timer, a leader that a majority have joined reminds every replica that hasn't answered a passed vote, and a follower empties each slot that a reminder names. That a replica calls on these two rules is only tested.
- A new replica sends the others nothing while each packet is the next one for its log, none is a resend or tells of a lapse, and no replica writes to it.

These hold **of matching,** in the leader's own book:
- The book and the results depend only on the sequence of the log's orders. An order that was already matched gets the same answer and changes nothing.
- A buy or sell trades with the best price first, and then the earliest order, at the resting order's price. What's left of it only rests if nothing more is within its limit. No order gains or loses a share.
- Counting all its trades, an order never trades past the total, or at a worse price than the limit, that's in force at that slot. Of the amends that have been matched, the one that's latest in the script counts.
- Once a cancel has been matched, its target never trades or rests again, whichever came first.
- A resting order only changes by its trades, or by a cancel or amend that names it. `too late` and `superseded` change nothing.

These hold **of a run:**
- An order is never sent after its timeout, which counts from its first sending.
- An order counts as timed out exactly when its ticks have passed, it's unconfirmed, the last leader's log doesn't have it, and each packet of it that's found was noted as voted empty or dropped. When the run ends, it has no printed slot, has traded nothing, and is in neither the report's book nor the last leader's. Finding the packets and noting their fate are only tested.
- The log that the report reads has every confirmed order and agreed empty slot. If the last leader and a majority are running, the book and results that the report's rows are made from are that leader's own.
- Every `restart` begins a new session, and no other step does.

The proofs say what can't go wrong, so a group that confirmed nothing would meet them. They only cover calls that return, so they don't rule out a panic or a run that never ends. They know an order by its id, and take it that a replica never loses its memory.

### Checked on every run
The last leader's log is matched afresh for the report. The command panics rather than print a confirmed order that has lost its slot or its result, or an agreed empty slot that's no longer empty.

### Only tested
- **Progress is only tested.** If a majority is running and the network mends, every order with no timeout is confirmed, a stopped leader is replaced, and every running replica records each empty slot. src/adversary.tests tries up to five replicas under loss, repeats, partitions and hasty timers, with a referee that doesn't use the proofs. Other tests go up to `jitter 600` with seven replicas.
- **Timing and traffic are only tested.** That covers when a copy is sought, a vote is called or an order is resent, how long replicas wait, and that the whole group is silent while nothing goes missing.
- **That a timed out order never comes back is only tested,** by carrying random runs on past their end.
- **Which result a cancel or amend gets is only tested,** as is where an amended order stands in its queue. src/market.tests compares those with a slow model.
- **The script and the report are only tested.** That covers what each line and fault does, the report's rows and summary, the account of each gap, and the exit code.
- **Speed and memory are only tested.** The scripts in test/ play 100,000 orders through outages, restarts, timeouts and amends, and an order with 10,000 trades through the longest wait.

## Where the code is
Each module in src/ begins by saying what it's for. NOTES.md has the rules that must always hold, and the finer ones that this page leaves out.

| To read about | Start with |
|-|-|
| The nodes' rules, which use no clock or network | gateway.stet, and replica.stet with its leader, follower and handover |
| When a replica gives up on its leader | patience.stet |
| What an order does to the book | market.stet |
| The proof of the whole group | cluster.stet, which rests on the invariant in history.stet |
| Playing a script | script.stet and simulation.stet |
| Working out what to print | replay.stet, timeouts.stet and journal.stet, which report.stet puts into words |
