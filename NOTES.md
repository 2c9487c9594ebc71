# Notes

## Open questions
None.

## Rules that must always hold
1. My order is confirmed only when a majority of the replicas, with the leader among them, give matching answers.
2. A slot that was agreed to be empty stays empty, even when its packet turns up.
3. The leader never matches a later order across an unresolved gap.
4. Once my order is confirmed, no loss, restart or change of leader takes it away or changes its trades.
5. My order is matched once, however often it's sent.
6. Counting all its trades, my order never trades past the total, or at a worse price than the limit, that's in force at that slot.
7. Replicas don't talk to each other while nothing goes missing.
8. While the leader and a majority run and the network has mended, every running replica comes to record each agreed empty slot as empty.
9. A stopped follower holds up no order, so long as a majority that includes the leader answers.
10. Once my cancel has been matched, its target never trades or rests again, whichever came first.
11. A cancel or amend takes effect once, however often it's sent. Once it's confirmed, no loss, restart or change of leader changes its result.
12. My order is never sent after its timeout.
13. If my order is shown as timed out, it hasn't traded or rested, and never could, whatever the group did after the run's end.
14. If the run ends with the last leader and a majority running, the printed book is that leader's own.
15. While a majority runs, a stopped leader that leaves an order unanswered is replaced, even if no order is ever resent. Nobody checks on it sooner than a resend would make them.

## Other rules
- The leader can fail, and the next replica then takes over. A stopped replica keeps its memory, whether it led or followed.
- An order is a buy, a sell, a cancel or an amend. Buys and sells are limit orders for one instrument. There are no accounts, so nothing stops a trader's own orders from trading with each other. Prices are above 0, with at most two decimal places.
- A target that was cancelled in advance shows `cancelled by #4` only once it has a printed slot of its own. Until then it shows `-`.
- A resent order can be overtaken. If its slot is voted empty, it takes its place in time from the new slot, so later orders may trade first.
- A group has 1 to 999 replicas, and one wait, delay or jitter is at most 1,000,000 ticks. A script may be any length, and these limits needn't bound a run's time or memory.
- A handover may cost time in proportion to the log.
- A majority is more than half, so a group of four needs three.
- A trade is at the resting order's price.
- The replicas' timers fire every 4 ticks. The switch then announces its next stamp, so a lost last packet or a restart is noticed even if no order follows.
- The leader seeks a copy on two timers, and calls a vote on the third. From then on it ignores the packet, even before the vote has passed.
- A reminder names up to 256 of the slots that its replica hasn't answered, and one message answers them all.
- The gateway sends an order again after 50 ticks without a confirmation, and at most one such order in a tick. Nothing is lost between the gateway and the switch.
- A timeout's ticks have passed at the end of its last tick, in which the order may still be resent. An order that's past its timeout doesn't use up a tick's one resend.
- An order isn't timed out while a packet of it is on its way, or any replica has one, running or stopped, logged or not. A packet doesn't count once a leader has heard a majority agree that its slot is empty, or join the view that dropped it after a restart.
- There are no heartbeats. A follower checks on the leader only when it has a gap, sees a resend or hears of a lapse. An order lapses when it falls due for a resend after its time has run out. The switch announces the count of lapses with its next stamp, and a follower probes from the second timer after that count rises, until it gets a message that a leader sent after hearing that count. The end of a run doesn't wait for a lapse.
- For the waits, a handover has succeeded for the leader once a majority has joined, and for a follower once it has adopted the new log. But if another replica calls that follower to a later view of the same session within one wait, it takes the attempt to have failed. An attempt that a restart cuts short has failed too. Each restart begins the wait afresh, so a stopped leader is only passed over once the switch has stayed up for one wait.
- After a handover, the leader invites each replica that hasn't joined on every timer, so a stopped one adds to the count of messages. Joining answers for the empty slots that the view began with. Reminders are for the view's own votes, and are sent as well as the invitation.
- A handover leaves a slot empty if none of the merged logs has its packet. After a restart, a gap beyond those logs is dropped, and has no slot.
- A replica has missed a packet if it hears of a later one or a restart from the switch, or has a gap there, before the packet reaches it. Each such packet is listed as a gap, even if a handover mends it first. A stopped replica is only listed for what it lost once it's resumed.
- A replica can give up its copy of an unconfirmed order when it votes, or adopts a new leader's log. A resolution says how each replica that it names last got the packet, or that it `still lacks it`. One whose packet came on time is only named if it later finds a gap there, and isn't listed as having missed the packet.
- The printed slots, results and book cover the last leader's whole log if the run ends with that leader and a majority running. Otherwise they stop at the last confirmed slot. An unconfirmed order isn't refused: it has taken effect if it has a printed slot, and otherwise still might.
- An order's printed slot is the one where it was matched, even if a resend in a later slot got the confirmation. "Confirmed by" and "voted empty by" name those who had been heard when it was decided.
- "Still held by" is about the slot's own packet. A stopped replica that has an earlier session's dropped packet in that slot isn't named.
- A stopped leader reminds nobody, and isn't replaced while the others are idle. So if it's stopped when the script ends, a running replica may still hold a packet.
- If no majority is running when the script ends, the run stops 200 ticks after the deliveries that were then on their way.
