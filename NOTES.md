# Notes

## Rules that must always hold
These hold in both modes, with one faulty replica at most, and clients that follow the rules.
1. A request that a client has completed is never rolled back from the place where it completed.
2. In speculate mode, a client completes only on four matching replies, or on three acknowledgments
   of a certificate of three. In confirm mode, and only there, it completes on two matching replies.
   Replies match only when both their results and their entire histories match.
3. During a leader change, evidence from a later view outranks evidence from an earlier one.
4. No two clients are told conflicting stories: all completed requests lie on one history, and each
   result is what running that history gives.
5. Nobody can speak in another's name, and no vote counts twice, however often it's sent or ordered.
6. One bad replica can't stop the service: if messages get through, every request completes.
7. In confirm mode, no honest replica ever undoes anything that it has executed.
8. A column shows waits only if every one of its requests completed.
9. No run starts with more than 1,000 clients or 20,000 requests.
10. With no loss, a column fits in 5 GB in speculate mode and 2 GB in confirm mode, whatever the delay,
    the primary, `--fault-after` and `--runs`.

## Other rules
### In both modes
- Each client votes once on each document, in order, and one vote in five is a rejection. A seed
  gives the same votes in both modes.
- A vote is ignored, and gets no answer, if the history already has one from its client with that
  number or a later one.
- Two different clients approve a document, or one rejects it. Whichever happens first is final.
- Replies from different views don't match.
- Within one view, a certificate outranks two replicas' matching histories.
- A client signs and numbers its retries. A replica ignores one unless it's the client's latest yet.
- A replica complains once it has heard one request retried 3 times in view 0, 4 times in view 1, and
  so on. Two replicas' complaints end a view. The primary of view v is replica v mod 4.
- So a primary is replaced for stalling a client, or in confirm mode for being caught lying. Otherwise
  a liar stays, as with `--clients 1` and no loss. Even 5% loss can unseat an honest primary.
- Only replica 0 goes bad. A two-faced one's second face talks to one backup, which the seed picks,
  and to the odd-numbered clients. It orders differently whenever it leads.
- `--fault-after` counts the requests in the history that replica 0 has accepted, even if it has been
  replaced by then. It turns bad at the next message that reaches it, even one that comes after the
  last completion. If none does, the run is the same as an honest one, and counts as "never went bad".
- If both limits are passed, the one on clients is named. A number past 2^63 is only "out of range".
- With `--runs`, the seed after 4294967295 is 0.
- A run is given up after 1,000 timeouts' worth of simulated time with no completion.

### In speculate mode
- A reply's history ends at its request, or at the end of what its view opened with if that's later.
- A client times out after three times `--delay`, plus 1 ms. It sends a certificate only then.
- At any other timeout, the client retries to all four replicas, and repeats its certificate.

### In confirm mode
- A replica accepts an order without executing it. For each request added, it sends the other three
  an endorsement of the view and the entire history ending there. The primary does too.
- On entering a view, it endorses the opening history as one, unless that's empty, and then each
  request after it.
- Three replicas' matching endorsements of a history that it has endorsed in its current view are a
  certificate, which it keeps for leader changes. It sends the other three an acknowledgment, once for
  each such history, even if it has already acknowledged or executed a longer one.
- Three replicas' matching acknowledgments confirm a history that it has endorsed in its current view.
  Only then does it execute the rest of that history, and reply to each request.
- A reply bears the current view, and its history ends at its request. Replies make no certificate.
- A replica's own endorsement and acknowledgment count, without a message. Others' that arrive early
  are kept, even for a later view, and count as soon as it endorses their history.
- Entering a view doesn't itself execute anything or send replies. Dropping an unexecuted request
  isn't undone work.
- A client times out after five times `--delay`, plus 1 ms, and then always retries.
- On a retry, a replica that isn't changing leader first repeats its longest endorsement and its
  longest acknowledgment of this view. It replies only if it has executed the request.
- An endorsement travels with the latest order that its sender has accepted, in the same message.
- A backup catches the primary lying when it hears an endorsement of its current view that conflicts
  with the history that it has accepted. Two histories conflict when neither begins with the other.
- The primary must have signed the conflict: either the endorsement is its own, or the order that came
  with it is its own, of this view, and conflicts too. That order is never followed. A backup's bare
  word doesn't convict the primary.
- A backup checks an endorsement only as it arrives, and not while changing leader. The primary doesn't.
- A backup that catches the primary sends the usual complaint at once, and nothing more for the check.
  It does so once in a view at most, whether or not retries have made it complain.
- With no loss, a primary is replaced once two honest backups have caught it in one view, even if no
  client retries.

### The output
- With `--mode both`, each kind of primary has two columns, speculate first. Traces are in that order.
- A confirm run's trace heading ends ", confirm first", as does its name in a broken rule's message.
- A trace shows each catch by an honest replica as "replica 2 catches replica 0 lying", before any line
  about that replica leaving or entering a view in the same step.
- "Fast" counts every completion on four matching replies, even after a retry or a leader change.
- A confirm column shows "-" in the four rows about fast and certificate completions.
- "Requests retried" counts a request once, at its first retry, even if it never completes.
- The waits are those of all runs' requests together, and a mean of none shows "-".
- Standard error has the line "gave up after 1000 timeouts with no completion" once, and then a line for
  each column that was given up, in the columns' order. Its "first" seed is the first that ran.
  The "never went bad" lines follow, in the same order.
- The median is the smallest wait that at least half of the waits don't exceed, and likewise for 99%.
- "Leader replacements" counts the views after 0 that an honest replica entered.
- "Executions undone" is out of all executions, at replicas that were honest at the time. Rebuilding
  the state from the history that's kept isn't counted.
