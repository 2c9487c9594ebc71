# gaps

Simulates trading replicas that agree on the sequence of orders without a vote on each, after the NOPaxos protocol. You script the orders, packet losses and switch restarts, and it prints the order book and how each gap was resolved.

    stet build
    tmp/main examples/losses.txt

That plays this script:

```
# Each way that a packet can go missing. r1 is the leader.
sell 100 at 10.10
sell 50 at 10.05, lose r3         # a follower asks the leader
buy 80 at 9.95, lose r1           # the leader asks the followers
buy 60 at 10.05, delay all by 30  # voted empty before it turns up, so it's sent again
buy 30 at 10.10                   # waits for that vote, and then trades first
```

and prints:

```
Orders
  id  order              sent  slot  confirmed by  trades
  #1  sell 100 at 10.10  1     1     r1 r2         -
  #2  sell 50 at 10.05   1     2     r1 r2         -
  #3  buy 80 at 9.95     1     3     r1 r2 r3      -
  #4  buy 60 at 10.05    2     6     r1 r2         20 at 10.05 with #2
  #5  buy 30 at 10.10    1     5     r1 r2 r3      30 at 10.05 with #2

Book
  side  price  shares  order
  sell  10.10  100     #1
  buy   10.05  40      #4
  buy   9.95   80      #3

Gaps
  slot  stamp  order  missed by  resolution
  2     1.2    #2     r3         recovered: r3 copied it from r1
  3     1.3    #3     r1         recovered: r1 copied it from r2
  4     1.4    #4     r1 r2 r3   voted empty by r1 r2; r1 r2 r3 ignored the late packet

5 of 5 orders confirmed. 3 gaps, 0 handovers, 32 messages between replicas.
Last leader: r1.
```

Stamp 1.4 is the fourth packet of the switch's first session. If some logs still have the packet in an empty slot when the run ends, its resolution ends with those replicas, as in `; still held by r4 r5`. examples/ also has a restart and a change of leader.

## How it works
- **The switch** stamps each order with a number, and sends it to every replica. Each logs it in that slot and answers the traders' gateway. The leader also matches it, by price and then time.
- **The gateway** confirms an order when a majority that includes the leader name the same slot and view. Until then it keeps sending it.
- **At a gap,** a follower asks the leader for a copy, and the leader asks the followers. If the leader gets none, it records the slot as empty, and waits until a majority has too. Then it matches on.
- **A reminder** goes from the leader on each timer to every replica that hasn't answered a vote that has passed. A silent replica gets one a timer, however many slots it has missed.
- **A handover** begins a new view when the switch restarts or the leader falls silent. The new view's leader merges a majority's logs, and matches nothing until a majority has adopted the result.

The nodes' rules are in src/replica.stet, which uses leader, follower, handover and patience, and in src/gateway.stet. They use no clock or network. src/cluster.stet puts them together, and src/simulation.stet drives that.

## How long replicas wait
A timer fires every 4 ticks. A replica waits 10 timers for a silent leader, and 10 for the first attempt at a handover. On the 11th, it turns to the next replica.

If it hears from an attempt's leader after it has left that attempt, the wait was too short. It then allows each attempt twice as long as its last one ran, unless it already allows more. Silence never makes the wait grow, so a row of stopped leaders costs one wait each. Once a handover succeeds, the wait is 10 timers again.

The wait for a handover has no ceiling. But the wait for a silent leader and the search for a copy don't grow, so a slow network still unseats healthy leaders and gets most slots voted empty, and more so in a large group. These are the limits that were measured, for two orders to be confirmed within 100,000 ticks, across a restart or a stopped leader:

| Replicas | Confirmed at each seed from 1 to 20 | Not at some seeds |
|-|-|-|
| 3 or 5 | `jitter 5000` | `jitter 20000` |
| 9 | `jitter 2000` | `jitter 5000` |
| 25 | `jitter 1000` | `jitter 5000` |
| 99 | `jitter 500` | `jitter 2000` |

## Scripts
The script is the named file, or else standard input. Time passes in ticks. An order takes one, as does a delivery, and only orders and `wait` move the clock. `#` begins a comment.

| Line | What it does |
|-|-|
| `replicas 5` | Names the replicas r1 to r5. It comes first, and the default is 3. r1 leads at the start. |
| `buy 100 at 10.25`, `sell 5 at 9` | Sends a limit order. |
| `buy 100 at 10.25, lose r1 r2, delay r3 by 20` | The same, with faults for its first packet. |
| `restart` | Restarts the switch, which loses its counter. |
| `stop r1`, `resume r1` | Freezes or wakes replicas. All that's sent to a stopped one is lost. |
| `loss 20%` | From now on, loses that share of all deliveries, including votes and answers. |
| `jitter 5` | From now on, delays each delivery by up to 5 ticks. |
| `wait 30` | Lets 30 ticks pass. |

`all` can stand for a list of replicas. `--seed` chooses the random faults:

    printf 'loss 40%%\nsell 5 at 9\nbuy 3 at 9\nwait 100\n' | tmp/main --seed 7

When the script ends, so do `loss` and `jitter`, and the replicas that are running finish what they can. If the leader and a majority are running, that includes every running replica recording every agreed empty slot. The exit code is 0 if every order was confirmed, 1 if some weren't, 2 for a bad script or option, and 3 if output was lost.

A group has 1 to 999 replicas, one wait, delay or jitter is at most 1,000,000 ticks, and a script may be any length. Those limits don't bound a run's time or memory, since each replica and tick is really simulated: `replicas 999`, `jitter 1000000` and `wait 1000000` together need more than 6 GB.

Each attempt at a handover copies whole logs, so it takes time in proportion to the log. 100,000 orders with 1,000 restarts take 10 to 20 s. On a slow network many copies are on their way at once, so a handover under `jitter 1000000` can take over 1 GB.

## What's proved
**Of the whole group,** for any number of replicas, restarts and handovers, whenever timers fire, and however deliveries are lost, delayed, repeated or reordered:
- An order is only confirmed on answers that more than half of the replicas really sent, for the same order, slot and view. One is the leader's, and the trades are those that it gave.
- A confirmed order is never undone. Its leader's log, and every log of a later view, has it in the same slot, and matching that log gives it the same trades.
- A slot that a majority recorded as empty in one view is empty in that leader's log, and in every log of a later view. A follower that missed the vote may have the order there until a reminder or a handover reaches it, but it can't be confirmed in that slot.
- A leader passes a slot only if that holds an order, or a majority really recorded it as empty.
- Each order in a log is one that was given to the gateway.

These are the claims at the end of src/cluster.stet. They rest on the invariant in src/history.stet, which is proved of the nodes' own code. They need a network that makes nothing up, and the simulated one is proved not to, so they cover each run of the command. The log that the report reads is proved to have every confirmed order and agreed empty slot.

**Of one replica,** whatever reaches it:
- Its answer is in its own name and view, and names the order in that slot of its own log, with no gap before it. The leader's has the trades that its matcher gave, and a follower's has none.
- A copy, a vote or a log that it sends is true of its own log.
- A leader counts another replica as a member only on its `joined` from this view, and only counts its vote on a slot when that comes in this view. Joining is a vote for each empty slot that the view began with.
- On each timer, a leader that a majority have joined reminds every replica that hasn't answered one of the view's passed votes. A follower empties each slot that its leader's reminder names. That's proved of the two roles' rules. That a replica passes its timer and messages on to them is only tested.
- It never returns to a view that it has left, and its log is frozen during a handover. A slot that it has recorded as empty stays empty until it adopts a later view's log.
- A new replica sends the others nothing for as long as each packet is the next one for its log, none is a resend, and no replica writes to it.

**Of matching:**
- The leader matches its log's orders in turn, and the book and the trades depend only on that sequence. An order that was already matched gets the same answer, and leaves the book alone.
- The best price trades first, and then the earliest order, at the resting order's price. What's left of an order only rests if nothing more in the book is within its limit.
- A trade's price is within both orders' limits, and no order gains or loses a share.

**Of the script:** every `restart` begins a new session of the switch, and no other step does.

**Where the proofs stop.** They say what can't go wrong, and a group that confirmed nothing would meet them. They only cover calls that return, so they don't rule out a panic or a run that never ends. That's also why `stet prove` lists `placed` as assumed to return. They know an order by its id, and take it that a replica never loses its memory.

## What's checked on every run
The report matches the last leader's log afresh. It panics rather than print a confirmed order that has lost its slot or its trades, or a slot that was announced as agreed to be empty and no longer is.

## What's only tested
- That every order is confirmed in the end if a majority is running and the network mends, and that no run panics. src/adversary.tests checks this with up to five replicas, under loss, repeats, reordering, partitions and hasty timers. Its referee also checks the group's rules, without using the proofs.
- That every running replica comes to record each agreed empty slot, and that the run goes on until then. The adversary checks the first, and src/empties.tests both.
- That a replica gets just one reminder a timer, and that a stopped follower holds up no order.
- That the group as a whole sends no messages while nothing goes missing.
- That a replica with a gap seeks a copy, and that the leader does so before it calls a vote.
- When timers fire, and when an order is sent again or a leader is replaced.
- How long replicas wait, and that handovers finish and orders are confirmed on a network that stays slow. The tests go up to `jitter 600` with seven replicas.
- Reading the script, which gives each order its own id, and that `loss`, `jitter`, `stop` and the other faults do what they say.
- The report: its text, the sequence of the book's rows, and the account of who missed each packet, how the gap was resolved and who still holds the packet. src/missed.tests compares who missed each packet with the faults in random scripts.
