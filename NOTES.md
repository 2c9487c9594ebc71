# Notes

## Open questions
None.

## Rules that must always hold
An order here is a buy, a sell, a cancel or an amend.

1. My order is confirmed only when a majority of the replicas, with the leader among them, give matching answers.
2. A slot that was agreed to be empty stays empty, even when its packet turns up. While the leader and a majority run and the network has mended, every running replica comes to record it as empty.
3. The leader never matches a later order across an unresolved gap.
4. Once my order is confirmed, no loss, restart or change of leader takes it away or changes its trades or its result.
5. My order takes effect once, however often it's sent.
6. Counting all its trades, my order never trades past the total, or at a worse price than the limit, that's in force at that slot.
7. Once my cancel has been matched, its target never trades or rests again, whichever came first.
8. My order is never sent after its timeout.
9. If my order is shown as timed out, it hasn't traded or rested, and never could, whatever the group did after the run's end.
10. If the run ends with the last leader and a majority running, the printed book is that leader's own.
11. Replicas don't talk to each other while nothing goes missing.
12. A stopped follower holds up no order, so long as a majority that includes the leader answers.
13. While a majority runs, a stopped leader that leaves an order unanswered is replaced, even if no order is ever resent. Nobody checks on it sooner than a resend would make them.

## Other rules
These are the ones that neither SPEC.md nor README.md gives.

### Orders
- Buys and sells are for one instrument. There are no accounts, so nothing stops a trader's own orders from trading with each other.
- If an order's slot is voted empty, it takes its place in time from the slot of its resend, so later orders may trade first.
- Nothing is lost between the gateway and the switch.
- A timeout's ticks have passed at the end of its last tick. An order that's past its timeout doesn't use up a tick's one resend.
- A packet stops keeping its order from timing out only once a leader has heard a majority agree that its slot is empty, or join the view that dropped it after a restart.

### Gaps and handovers
- On each timer the switch announces its next stamp, so a lost last packet or a restart is noticed even if no order follows.
- The leader seeks a copy on two timers, and calls a vote on the third. From then on it ignores the packet, even before the vote has passed.
- A reminder names up to 256 of the slots that its replica hasn't answered, and one message answers them all.
- The switch announces the count of lapses with its next stamp. A follower probes its leader from the second timer after that count rises, until it gets a message that a leader sent after hearing that count.
- For the waits, a handover has succeeded for the leader once a majority has joined, and for a follower once it has adopted the new log. But if another replica calls that follower to a later view of the same session within one wait, it takes the attempt to have failed. An attempt that a restart cuts short has failed too.
- After a handover, the leader invites each replica that hasn't joined on every timer, so a stopped one adds to the count of messages. Joining answers for the empty slots that the view began with. Reminders are for the view's own votes, and are sent as well as the invitation.
- A handover leaves a slot empty if none of the merged logs has its packet. After a restart, a gap beyond those logs is dropped, and has no slot.

### The end of a run, and the report
- A stopped leader reminds nobody, and isn't replaced while the others are idle. So if it's stopped when the script ends, a running replica may still hold a packet in an empty slot.
- If no majority is running when the script ends, the run stops 200 ticks after the deliveries that were then on their way.
- A replica has missed a packet if it hears of a later one or a restart from the switch, or has a gap there, before the packet reaches it. Each such packet is listed as a gap, even if a handover mends it first. A stopped replica is only listed for what it lost once it's resumed.
- A replica can give up its copy of an unconfirmed order when it votes, or adopts a new leader's log. If its packet came on time, the resolution only names it if it later finds a gap there, and it isn't listed as having missed the packet.
- An order's printed slot is the one where it was matched, even if a resend in a later slot got the confirmation. "Confirmed by" and "voted empty by" name those who had been heard when it was decided.
- "Still held by" is about the slot's own packet. A stopped replica that has an earlier session's dropped packet in that slot isn't named.
