# Notes

## Open questions
- **Can the leader fail?** SPEC.md names only packet losses and switch restarts. But a majority is only worth waiting for if it can outlive the leader, so a replica can be stopped, and the next one takes over from a silent leader. A stopped replica keeps its log. One that loses its memory isn't modeled.
- **What kinds of order are there?** SPEC.md doesn't say. There are limit orders for one instrument, with no cancels and no accounts.

## Rules that must always hold
1. My order is confirmed only when a majority of the replicas, with the leader among them, give matching answers.
2. A slot that was agreed to be empty stays empty, even when its packet turns up.
3. The leader never matches a later order across an unresolved gap.
4. Once my order is confirmed, no loss, restart or change of leader takes it away or changes its trades.
5. My order is matched once, however often it's sent.
6. I never trade at a worse price than my limit, or more shares than I offered.
7. Replicas don't talk to each other while nothing goes missing.
