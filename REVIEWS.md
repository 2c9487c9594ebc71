# Reviews

## 2027-01-08, at ed90813
**No bug found.** Four known gaps could hurt a trader, and are listed below for the owner.

### What was tried
- 200,000 random scripts with 1 to 7 replicas, mixing timeouts, cancels, amends, lost and late packets, `loss`, `jitter`, restarts and stops. Each result and book matched a separate model, given the printed slots. Majorities, the number of sendings, the gaps, the summary and the exit code were checked too. None panicked or hung. With a majority running, waiting 5,000 more ticks changed no order's or gap's row.
- The given cases and examples/. The edges of prices, quantities and timeouts. CRLF, a byte order mark, bad UTF-8, an empty script, a folder as the script, and a full disk.
- 25 large scripts, such as a million orders, one buy that takes 100,000 sells, 100,000 timeouts under `loss 90%`, an outage of a million ticks, and 999 replicas with 499 stopped. The slowest, with 1,000 restarts, took 14 s. The most memory was 1.2 GB.

### For the owner to decide
README.md or NOTES.md names each of these, so none counts as a bug. The worst is first.

**1. An order that's shown as timed out can still trade** (open question 2 in NOTES.md).

    sell 10 at 10
    wait 5
    stop r1
    buy 5 at 10, timeout 10
    wait 1000

A majority is running, #2 is `timed out`, and the exit code is 0. The timeout ticket says that the trader can then place it afresh. But add `buy 5 at 10`, and both buys trade, so the trader has 10 shares and wanted 5. Add `cancel 2` instead, and it's `too late`.

With `stop r1` and 100,000 orders with `timeout 49`, all time out. Add `resume r1`, and all trade, which is the ticket's own complaint. In the random scripts, no order came back if the run had ended with its leader and a majority running. Should `timed out` be kept for an order that can't come back?

**2. The printed book can offer shares that have been sold.**

    sell 5 at 10
    wait 5
    stop r1
    buy 5 at 10, timeout 80

r2 takes over, and matches #2 with #1. But the report shows no trade, and has #1's 5 shares in the book, since it stops at the last confirmed slot. Add `wait 500` and `cancel 1`, and the cancel is `too late`. The only warnings are that #2 is `unconfirmed` and the exit code is 1. Nothing marks #1 or the book. Without timeouts, a group with a majority always goes on to confirm such an order. Should the report say when the book is behind?

**3. One change of leader can leave an order `unconfirmed` for good** (open question 1). The script in 2 has the ticket's own `timeout 80`, and no fault but the stop. The one resend starts the handover, and the new leader doesn't answer for an order that it inherits. `timeout 100` is confirmed. The ticket would have #2 time out and not trade. Is it acceptable that it trades and is never confirmed?

**4. An order can time out with no resend, though its timeout allows some.**

    stop all
    sell 5 at 10
    wait 49
    buy 5 at 10, timeout 50
    resume all

The ticket says that `timeout 50` allows one resend. #2 is sent once and times out, because #1 takes that tick's one resend. Behind 1,000 waiting orders, one with `timeout 500` is also sent just once, though every replica resumes straight after it. Should an order that's running out of time go first?

### What's called proved
Each statement in README.md was read against its claims. None is false, but three could mislead, so the next commit says where they stop:
- A confirmed order's result is proved final. That doesn't cover a later, unconfirmed order's trade with it.
- The claims about matching are about the leader's book. None says that the printed book lists just its resting orders, or how much of the log the report matches.
- A timed out order is proved to have had no effect when the run ends, but not to stay that way.

## 2027-01-08, a second review, at 3dafb0e
**Two bugs found.** Neither changes a trade or the book.

### Bug 1: a restart after each order takes minutes
    awk 'BEGIN { for (i = 0; i < 50000; i++) print "buy 1 at 1\nrestart" }' | tmp/main

**The right answer** takes seconds at most, with a few messages for each order. There are three replicas, nothing is lost or late, and only one handover finishes. NOTES.md lets a handover cost time in proportion to the log, but that doesn't account for the messages, and the last two rows below have just as many restarts.

**The program** confirms every order, but its time and its count of messages grow with the square of the script's length:

| Script | Messages between replicas | Time, on a busy machine |
|-|-|-|
| 1,000 times an order and `restart` | 251,510 | 0.1 s |
| 10,000 times | 25,015,010 | 7 s |
| 20,000 times | 100,030,010 | 28 s |
| 50,000 times | 625,075,010 | 213 s |
| 100,000 times | - | stopped after 560 s |
| 50,000 times two orders and `restart` | 300,008 | 0.6 s |
| 50,000 times an order, `restart` and `wait 1` | 250,008 | 0.4 s |

### Bug 2 (minor): a gap's resolution can name a copy that the replica gave up
With the default seed:

    replicas 7
    restart
    wait 10
    buy 1 at 1, lose r2
    loss 50%
    jitter 3
    buy 1 at 1, lose r1
    wait 117

**The right answer** for slot 3 has `r4 got it in a handover`. r4 gets that packet late at tick 63, gives it up when it adopts r2's log at tick 89, and gets it again with r3's log at tick 132. NOTES.md says that if a replica "then has to get it again, the gap's resolution says so".

**The program** prints `r4 got it late`. The ticks are from a scratch copy with tracing, which prints the same report. This showed in 4 of 300,000 random scripts.

### What was tried
- 300,000 random scripts with 2 to 7 replicas. Each gap's resolution was compared with a trace of what reached each replica, and of its log after every step.
- 3,000 random scripts with 8 to 40 replicas and bursts of 255 to 257 orders, each ending with a bare majority. Every order was confirmed.
- 2,000 failures of a leader after a slow handover. None needed more resends than in a fresh group.
- The "confirmed" column of README.md's table of slow networks, at every seed. It holds.
- About 50 large scripts, with lasting jitter or loss, frequent restarts, a leader that keeps changing, and a follower that's a million slots behind.
- A script through a link or a pipe, the report as a script, closed input and output, odd seeds, and odd numbers and spaces.

### For the owner to decide
The first review's four gaps still stand. These three don't count as bugs either.

**5. A large order that waits through an outage can take gigabytes.** Give 10,000 lines of `sell 1 at 1`, and then:

    wait 5
    stop r2 r3
    buy 10000 at 1
    wait 300000
    resume all

That takes 2.9 GB, and grows in step with the wait. With `buy 1 at 1` it takes 18 MB. NOTES.md says that the limits needn't bound memory, but README.md only warns of large groups and slow networks. Is this acceptable with three replicas and no jitter?

**6. A gap can stay unresolved with a majority running, and the exit code is 0.**

    buy 1 at 1, lose all, timeout 0
    wait 15
    stop r1
    wait 10000

The gap is `unresolved: no leader has heard from a majority`. NOTES.md only tells of that where every follower got the packet, and here none did. Should the followers replace a leader that stops during a vote?

**7. A replica can be said to have `ignored the late packet` that the script lost.**

    buy 1 at 1, lose r1
    jitter 10
    wait 26

What r1 ignored was a follower's late copy. A reader could take it that `lose` had failed. Should the report tell the two apart?
