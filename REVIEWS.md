# Reviews

## 2027-01-08, at ed90813
**No bug found.** Four known gaps could hurt a trader, and are listed below for the owner.

### What was tried
- 200,000 random scripts with 1 to 7 replicas, mixing timeouts, cancels, amends, lost and late packets, `loss`, `jitter`, restarts and stops. Each result and book matched a separate model, given the printed slots. Majorities, the number of sendings, the gaps, the summary and the exit code were checked too. None panicked or hung. With a majority running, waiting 5,000 more ticks changed no order's or gap's row.
- The given cases and examples/. The edges of prices, quantities and timeouts. CRLF, a byte order mark, bad UTF-8, an empty script, a folder as the script, and a full disk.
- 25 large scripts, such as a million orders, one buy that takes 100,000 sells, 100,000 timeouts under `loss 90%`, an outage of a million ticks, and 999 replicas with 499 stopped. The slowest, with 1,000 restarts, took 14 s. The most memory was 1.2 GB.

### For the owner to decide
README.md or NOTES.md names each of these, so none counts as a bug. The worst is first.

**1. An order that's shown as timed out can still trade** (open question 2 in NOTES.md).

    sell 10 at 10
    wait 5
    stop r1
    buy 5 at 10, timeout 10
    wait 1000

A majority is running, #2 is `timed out`, and the exit code is 0. The timeout ticket says that the trader can then place it afresh. But add `buy 5 at 10`, and both buys trade, so the trader has 10 shares and wanted 5. Add `cancel 2` instead, and it's `too late`.

With `stop r1` and 100,000 orders with `timeout 49`, all time out. Add `resume r1`, and all trade, which is the ticket's own complaint. In the random scripts, no order came back if the run had ended with its leader and a majority running. Should `timed out` be kept for an order that can't come back?

**2. The printed book can offer shares that have been sold.**

    sell 5 at 10
    wait 5
    stop r1
    buy 5 at 10, timeout 80

r2 takes over, and matches #2 with #1. But the report shows no trade, and has #1's 5 shares in the book, since it stops at the last confirmed slot. Add `wait 500` and `cancel 1`, and the cancel is `too late`. The only warnings are that #2 is `unconfirmed` and the exit code is 1. Nothing marks #1 or the book. Without timeouts, a group with a majority always goes on to confirm such an order. Should the report say when the book is behind?

**3. One change of leader can leave an order `unconfirmed` for good** (open question 1). The script in 2 has the ticket's own `timeout 80`, and no fault but the stop. The one resend starts the handover, and the new leader doesn't answer for an order that it inherits. `timeout 100` is confirmed. The ticket would have #2 time out and not trade. Is it acceptable that it trades and is never confirmed?

**4. An order can time out with no resend, though its timeout allows some.**

    stop all
    sell 5 at 10
    wait 49
    buy 5 at 10, timeout 50
    resume all

The ticket says that `timeout 50` allows one resend. #2 is sent once and times out, because #1 takes that tick's one resend. Behind 1,000 waiting orders, one with `timeout 500` is also sent just once, though every replica resumes straight after it. Should an order that's running out of time go first?

### What's called proved
Each statement in README.md was read against its claims. None is false, but three could mislead, so the next commit says where they stop:
- A confirmed order's result is proved final. That doesn't cover a later, unconfirmed order's trade with it.
- The claims about matching are about the leader's book. None says that the printed book lists just its resting orders, or how much of the log the report matches.
- A timed out order is proved to have had no effect when the run ends, but not to stay that way.
