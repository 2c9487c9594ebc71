# gaps

Simulates trading replicas that agree on the sequence of orders without a vote on each, after the NOPaxos protocol. You script the orders, cancels, amends, packet losses and switch restarts, and it prints the order book and how each gap was resolved.

    stet build
    tmp/main examples/losses.txt

That plays this script:

```
# Each way that a packet can go missing. r1 is the leader.
sell 100 at 10.10
sell 50 at 10.05, lose r3         # a follower asks the leader
buy 80 at 9.95, lose r1           # the leader asks the followers
buy 60 at 10.05, delay all by 30  # voted empty before it turns up, so it's sent again
buy 30 at 10.10                   # waits for that vote, and then trades first
```

and prints:

```
Orders
  id  order              sent  slot  confirmed by  trades
  #1  sell 100 at 10.10  1     1     r1 r2         -
  #2  sell 50 at 10.05   1     2     r1 r2         -
  #3  buy 80 at 9.95     1     3     r1 r2 r3      -
  #4  buy 60 at 10.05    2     6     r1 r2         20 at 10.05 with #2
  #5  buy 30 at 10.10    1     5     r1 r2 r3      30 at 10.05 with #2

Book
  side  price  shares  order
  sell  10.10  100     #1
  buy   10.05  40      #4
  buy   9.95   80      #3

Gaps
  slot  stamp  order  missed by  resolution
  2     1.2    #2     r3         recovered: r3 copied it from r1
  3     1.3    #3     r1         recovered: r1 copied it from r2
  4     1.4    #4     r1 r2 r3   voted empty by r1 r2; r1 r2 r3 ignored the late packet

5 of 5 orders confirmed. 3 gaps, 0 handovers, 32 messages between replicas.
Last leader: r1.
```

Stamp 1.4 is the fourth packet of the switch's first session. If some logs still have the packet in an empty slot when the run ends, its resolution ends with those replicas, as in `; still held by r4 r5`. examples/ also has a restart and a change of leader.

## How it works
- **The switch** stamps each order with a number, and sends it to every replica. Each logs it in that slot and answers the traders' gateway. The leader also matches it, by price and then time.
- **The gateway** confirms an order when a majority that includes the leader name the same slot and view. Until then it keeps sending it, up to any timeout.
- **At a gap,** a follower asks the leader for a copy, and the leader asks the followers. If the leader gets none, it records the slot as empty, and waits until a majority has too. Then it matches on.
- **A reminder** goes from the leader on each timer to every replica that hasn't answered a vote that has passed. A silent replica gets one a timer, however many slots it has missed.
- **A follower checks on its leader** when it has a gap, or an order is still unconfirmed after 50 ticks. If it's too late to resend that order, it *lapses*, and the switch tells the replicas so instead.
- **A handover** begins a new view when the switch restarts or the leader falls silent. The new view's leader merges a majority's logs, and matches nothing until a majority has adopted the result.

The nodes' rules are in src/replica.stet, which uses leader, follower, handover and patience, and in src/gateway.stet. They use no clock or network. src/cluster.stet puts them together, and src/simulation.stet drives that. What an order does to the book is in src/market.stet.

## Cancels and amends
`cancel 3` withdraws order #3, and `amend 3 to 60 at 10.05` gives it a new total and limit. The total includes the shares that it has already traded. Each is an order in its own right, with its own id and slot, and is sent at once, even if its target is unconfirmed.

Slots decide what came first. The result goes under `trades`, and is the first of these that applies:

| When | Result | What happens |
|-|-|-|
| The target is wholly traded or cancelled, even in advance. | `too late` | Nothing. |
| It's an amend, and an amend of the same target from later in the script came first. | `superseded` | Nothing. |
| It's a cancel, and the target hasn't been matched yet. | `cancelled in advance` | The target is still sent until it's confirmed or out of time, but never trades or rests. Its own result names the cancel, as in `cancelled by #4`. |
| It's an amend, and the target hasn't been matched yet. | `amended in advance` | The target is matched in its own slot, on the latest such terms. |
| It's a cancel, or the new total is no more than the target has traded. | `cancelled 40` | The 40 shares that were left leave the book. |
| The limit is the present one, and the total is no higher. | `kept its place` | The target doesn't move in the queue. |
| Otherwise. | The trades, or else `lost its place` | The new total, less what has traded, is matched like a fresh order. Any rest joins the back of its price's queue. |

The result is `-` if there's no printed slot, and no result affects the exit code. The target's row keeps its original terms. The book shows what now rests, and it and later trades use the target's id.

In examples/cancel.txt, a cancel overtakes its order:

```
sell 50 at 10
buy 20 at 10, delay all by 30  # voted empty, so it's sent again
cancel 2                       # overtakes it
amend 1 to 40 at 10
buy 5 at 10
```

```
Orders
  id  order                    sent  slot  confirmed by  trades
  #1  sell 50 at 10.00         1     1     r1 r2         -
  #2  buy 20 at 10.00          2     6     r1 r2         cancelled by #3
  #3  cancel #2                1     3     r1 r2 r3      cancelled in advance
  #4  amend #1 to 40 at 10.00  1     4     r1 r2 r3      kept its place
  #5  buy 5 at 10.00           1     5     r1 r2 r3      5 at 10.00 with #1

Book
  side  price  shares  order
  sell  10.00  35      #1
```

**An order can still trade while its cancel is being resent.** If the cancel's slot is voted empty, it only takes effect in its new slot, and any order before that can trade with the target. The same goes for an amend.

## Timeouts
A buy or sell may have one `timeout` clause, anywhere among its faults. It's a number of ticks from 0 to 1,000,000. The gateway resends the order as usual up to that many ticks after the first sending, and never later. So `timeout 50` allows one resend, and `timeout 49` none. It promises none: the gateway resends one order in a tick, and the longest overdue goes first, even if another is running out of time. An amend doesn't extend a timeout. Answers that come later still count, and a confirmed order rests for as long as any other.

An order has timed out if, when the run ends, its ticks have passed, it's unconfirmed, and no packet of it is on its way or held by any replica, running or stopped. A packet doesn't count if its slot was agreed empty, or it was dropped when the switch restarted. `timed out` is final: the order hasn't traded or rested, and never could, so you can place it afresh. A cancel or amend of it is "in advance". In examples/timeout.txt:

```
sell 50 at 10
buy 20 at 10, lose all, timeout 49  # one tick too few for a resend
buy 5 at 10
```

```
Orders
  id  order             sent  slot  confirmed by  trades
  #1  sell 50 at 10.00  1     1     r1 r2         -
  #2  buy 20 at 10.00   1     -     timed out     -
  #3  buy 5 at 10.00    1     3     r1 r2 r3      5 at 10.00 with #1

Book
  side  price  shares  order
  sell  10.00  45      #1

Gaps
  slot  stamp  order  missed by  resolution
  2     1.2    #2     r1 r2 r3   voted empty by r1 r2

2 of 3 orders confirmed, 1 timed out. 1 gap, 0 handovers, 22 messages between replicas.
Last leader: r1.
```

**A timeout stops the sending, but can't call back a packet that was sent.**
- An order can reach the leader and trade, and never be confirmed, as when its answers are lost or a handover comes first. If the last leader's log has it, it stays `unconfirmed` after its ticks have passed, even if it traded, and the exit code is 1. Don't place that one afresh.
- The same goes for an order that only other replicas hold, since a handover could bring it back.
- A stopped leader is replaced even if no order is resent, about 100 ticks after the first order that it leaves unanswered. The new leader matches the orders from those ticks, but only a resend could confirm them. So of 1,000 orders with `timeout 20` after `stop r1`, 900 are confirmed and 100 are `unconfirmed`. The end of a run doesn't wait for the followers' check to begin.

## Reading the report
- If the run ends with the last leader and a majority running, the slots, results and book cover that leader's whole log, unconfirmed orders included. Otherwise they stop at the last confirmed slot, and the book may show shares that the leader has already traded or cancelled.
- A recovered gap says how each replica last got the packet. One that gave up its copy and hasn't regained it `still lacks it`.
- `ignored the late packet` also covers a late copy from another replica, so it can be said of a packet that the script lost.
- A gap may stay unresolved if the run ends with the leader stopped. That alone doesn't change the exit code.

## How long replicas wait
A timer fires every 4 ticks. A replica waits 10 timers for a silent leader, and 10 for the first attempt at a handover. On the 11th, it turns to the next replica.

If it hears from an attempt's leader after it has left that attempt, the wait was too short. It then allows each attempt twice as long as its last one ran, unless it already allows more. Silence never makes the wait grow, so a row of stopped leaders costs one wait each. Once a handover succeeds, the wait is 10 timers again.

The wait for a handover has no ceiling. But the wait for a silent leader and the search for a copy don't grow, so a slow network still unseats healthy leaders and gets most slots voted empty, and more so in a large group. These are the limits that were measured, for two orders to be confirmed within 100,000 ticks, across a restart or a stopped leader:

| Replicas | Confirmed at each seed from 1 to 20 | Not at some seeds |
|-|-|-|
| 3 or 5 | `jitter 5000` | `jitter 20000` |
| 9 | `jitter 2000` | `jitter 5000` |
| 25 | `jitter 1000` | `jitter 5000` |
| 99 | `jitter 500` | `jitter 2000` |

## Scripts
The script is the named file, or else standard input. Time passes in ticks. An order takes one, as does a delivery, and only orders and `wait` move the clock. `#` begins a comment.

| Line | What it does |
|-|-|
| `replicas 5` | Names the replicas r1 to r5. It comes first, and only once. The default is 3. r1 leads at the start. |
| `buy 100 at 10.25`, `sell 5 at 9` | Sends a limit order. A price is written in full, and not as `1e2`. |
| `buy 100 at 10.25, lose r1 r2, delay r3 by 20` | The same, with faults for its first packet. |
| `buy 20 at 10, lose all, timeout 80` | The same, but it's never sent more than 80 ticks after the first time. |
| `cancel 3`, `amend 3 to 60 at 10.05` | Cancels or amends #3, which has to be a buy or sell on an earlier line. Write the number without `#`. These may have faults too, but no timeout. |
| `restart` | Restarts the switch, which loses its counter. |
| `stop r1`, `resume r1` | Freezes or wakes replicas. All that's sent to a stopped one is lost. |
| `loss 20%` | From now on, loses that share of all deliveries, including votes and answers. |
| `jitter 5` | From now on, delays each delivery by up to 5 ticks. |
| `wait 30` | Lets 30 ticks pass. |

`all` can stand for a list of replicas. `--seed` chooses the random faults:

    printf 'loss 40%%\nsell 5 at 9\nbuy 3 at 9\nwait 100\n' | tmp/main --seed 7

When the script ends, so do `loss` and `jitter`, and the replicas that are running finish what they can. If the leader and a majority are running, that includes every running replica recording every agreed empty slot. The run waits for an order only until its timeout's ticks have passed. Without a majority it may stop sooner, and an order with time left is `unconfirmed`. The exit code is 0 if every order was confirmed or timed out, 1 if any is `unconfirmed`, 2 for a bad script or option, and 3 if output was lost.

A group has 1 to 999 replicas, one wait, delay or jitter is at most 1,000,000 ticks, and a script may be any length. Those limits don't bound a run's time or memory, since each replica and tick is really simulated: `replicas 999`, `jitter 1000000` and `wait 1000000` together need more than 6 GB.

Each attempt at a handover copies whole logs, so it takes time in proportion to the log. 100,000 orders with 1,000 restarts take 10 to 20 s. On a slow network many copies are on their way at once, so a handover under `jitter 1000000` can take over 1 GB.

## What's proved
**Of the whole group,** for any number of replicas, restarts and handovers, whenever timers fire, and however deliveries are lost, delayed, repeated or reordered. Here an order is a buy, a sell, a cancel or an amend, and its result is what its row shows under `trades`. A view is one leader's time in charge, up to the next handover:
- An order is only confirmed on answers that more than half of the replicas really sent, for the same order, slot and view. One is the leader's, and the result is the one that it gave.
- A confirmed order is never undone. Its leader's log, and every log of a later view, has it in the same slot, and matching that log gives it the same result. If it rests, a later order's trade with it is only proved final once that order is confirmed too.
- A slot that a majority recorded as empty in one view is empty in that leader's log, and in every log of a later view. A follower that missed the vote may have the order there until a reminder or a handover reaches it, but it can't be confirmed in that slot.
- A leader only matches past a slot if the slot holds an order, or a majority really recorded it as empty.
- Each order in a log is one that was given to the gateway.

These are the claims at the end of src/cluster.stet. They rest on the invariant in src/history.stet, which is proved of the nodes' own code. They need a network that makes nothing up, and the simulated one is proved not to, so they cover each run of the command. The log that the report reads is proved to have every confirmed order and agreed empty slot.

**Of one replica,** whatever reaches it:
- Its answer is in its own name and view, and names the order in that slot of its own log, with no gap before it. The leader's has the result that its matcher gave, and a follower's has none.
- A copy, a vote or a log that it sends is true of its own log.
- A leader only counts another replica as having joined, or as having voted on a slot, when that replica says so in the leader's own view. Joining is a vote for each empty slot that the view began with.
- On each timer, a leader that a majority have joined reminds every replica that hasn't answered one of the view's passed votes. A follower empties each slot that its leader's reminder names. That a replica calls on these two rules at each timer and message is only tested.
- It never returns to a view that it has left, and its log is frozen during a handover. A slot that it has recorded as empty stays empty until it adopts a later view's log.
- A new replica sends the others nothing for as long as each packet is the next one for its log, none is a resend or tells of a lapse, and no replica writes to it.

**Of matching,** in the leader's own book:
- The leader matches its log's orders in turn, and the book and the results depend only on that sequence. An order that was already matched gets the same answer and changes nothing, so a cancel or amend takes effect once.
- A buy or sell goes to the book, unless its cancel came first. There the best price trades first, and then the earliest order, at the resting order's price. What's left of an order only rests if nothing more in the book is within its limit. No order gains or loses a share by it.
- Counting all its trades, an order never trades past the total, or at a worse price than the limit, that's in force at that slot. Its own terms are in force until an amend of it is matched. If several have been, the one that's latest in the script counts.
- Once a cancel has been matched, its target never trades or rests again, whichever came first.
- A resting order's shares and place only change by its trades, or by a cancel or amend that names it. `too late` and `superseded` leave every order as it was.

**Of timeouts:**
- An order is never sent after its timeout, which counts from its first sending. Giving the gateway another order, such as an amend, doesn't move it.
- An order counts as timed out exactly when its ticks have passed, it's unconfirmed, the last leader's log doesn't have it, and each packet of it that's found was noted as voted empty or dropped. Finding the packets and noting their fate are only tested.
- When the run ends, such an order has no printed slot, has traded nothing, and is in neither the report's book nor the last leader's. That it stays that way is only tested.

**Of the report:** if the run ends with the last leader and a majority running, that leader has matched its whole log, and the book and results that the report's rows are made from are its own.

**Of the script:** every `restart` begins a new session of the switch, and no other step does.

**Where the proofs stop.** They say what can't go wrong, and a group that confirmed nothing would meet them. They only cover calls that return, so they don't rule out a panic or a run that never ends. That's also why `stet prove` lists `placed`, `applied` and a few other functions as assumed to return. They know an order by its id, and take it that a replica never loses its memory.

The report's rows, its summary and the exit code are only tested.

## What's checked on every run
The report matches the last leader's log afresh. It panics rather than print a confirmed order that has lost its slot or its result, or a slot that was announced as agreed to be empty and no longer is.

## What's only tested
- That every order with no timeout is confirmed in the end if a majority is running and the network mends, and that no run panics. src/adversary.tests checks this with up to five replicas, under loss, repeats, reordering, partitions and hasty timers. Its referee also checks the group's rules, without using the proofs.
- That every running replica comes to record each agreed empty slot, and that the run goes on until then. The adversary checks the first, and src/empties.tests both.
- That a replica gets just one reminder a timer, and that a stopped follower holds up no order.
- That the group as a whole sends no messages while nothing goes missing.
- That a replica with a gap seeks a copy, and that the leader does so before it calls a vote.
- When timers fire, and when an order is sent again or a leader is replaced.
- That an order is still resent while it has time left, and that a run waits for it until its ticks have passed. test/large_timeouts.sh puts 100,000 such orders through an outage.
- That a timed out order never comes back. src/simulation.tests carries random runs on past their end, first with some of the replicas and then with all. It also checks that one order that's never resent gets a stopped leader replaced.
- That a restart after each of 100,000 orders takes a second or two and 3 messages an order, and that an order with 10,000 trades waits out 1,000,000 ticks in 40 to 70 MB. test/many_restarts.sh allows under 10 messages, and test/large_trade.sh under 200 MB.
- How long replicas wait, and that handovers finish and orders are confirmed on a network that stays slow. The tests go up to `jitter 600` with seven replicas.
- Which result a cancel or amend gets, and where an amended order stands in its queue and whom it trades with. src/market.tests compares those with a slow model, with orders overtaken and repeated.
- That a large book is quick to change. test/large_book.sh amends and cancels 100,000 orders at one price, in about a second each time.
- Reading the script, which gives each order its own id and checks each target, and that `loss`, `jitter`, `stop` and the other faults do what they say.
- The report: its text, where it stops if the leader or a majority is stopped, the book's rows and their sequence, and the account of who missed each packet, how the gap was resolved and who still holds the packet. src/missed.tests compares who missed each packet with the faults in random scripts, and src/journal.tests checks how a replica last got one.
