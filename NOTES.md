# Notes

## Rules that must always hold
These hold in both modes, with one faulty replica at most, and clients that follow the rules.
1. A request that a client has completed is never rolled back from the place where it completed.
2. In speculate mode, a client completes only on four matching replies, or on three acknowledgments
   of a certificate of three. In confirm mode, and only there, it completes on two matching replies.
   Replies match only when their results, their views and their entire histories match.
3. During a leader change, evidence from a later view outranks evidence from an earlier one.
4. No two clients are told conflicting stories: all completed requests lie on one history, and each
   result is what running that history gives.
5. Nobody can speak in another's name, and no vote counts twice, however often it's sent or ordered.
6. One bad replica can't stop the service: if messages get through, every request completes.
7. In confirm mode, no honest replica ever undoes anything that it has executed.
8. A column shows waits only if every one of its requests completed.
9. No run starts with more than 1,000 clients or 20,000 requests.
10. With no loss, a column fits in 5 GB in speculate mode and 2 GB in confirm mode, whatever the delay,
    the primary, `--fault-after` and `--runs`.

## Other rules
### Votes
- Each client votes once on each document, in order, and one vote in five is a rejection.
- A vote is ignored, and gets no answer, if the history already has one from its client with that
  number or a later one.
- Two different clients approve a document, or one rejects it. Whichever happens first is final.

### Retries and leader changes
- A client times out after three times `--delay` in speculate mode and five times in confirm mode, plus
  1 ms. It then sends a certificate, if it has a new one. Otherwise it retries to all four replicas,
  and repeats any certificate that it has sent.
- A client signs and numbers its retries. A replica ignores one unless it's the client's latest yet.
- A replica complains once it has heard one request retried 3 times in view 0, 4 times in view 1, and
  so on. Even 5% loss can therefore unseat an honest primary.
- The primary of view v is replica v mod 4.
- Within one view, a certificate outranks two replicas' matching histories.
- A reply bears the current view, and its history ends at its request. In speculate mode, it goes on to
  the end of what its view opened with, if that's later.

### Confirm mode
- For each request that it accepts, a replica or the primary sends the other three an endorsement of the
  view and the entire history ending there. The latest order that it has accepted goes in the same
  message, and is never followed.
- On entering a view, a replica endorses the opening history as one, unless that's empty, and then each
  request after it. Entering doesn't itself execute anything or send replies.
- Endorsements and acknowledgments count only for a history that the replica has endorsed in its current
  view. Those that arrive early are kept until then, even for a later view. Its own count too, without
  a message.
- Three matching endorsements are a certificate, which it keeps for leader changes. Replies make none.
  It sends the other three an acknowledgment once for each such history, even if it has already
  acknowledged or executed a longer one.
- On three matching acknowledgments, it executes the rest of that history, and replies to each request.
- On a retry, a replica that isn't changing leader first repeats its longest endorsement and its
  longest acknowledgment of this view. It replies only if it has executed the request.
- A backup checks an endorsement for a lie only as it arrives, and the primary checks none. A catch makes
  it complain whether or not retries already have.

### Faults and runs
- Only replica 0 goes bad. A two-faced one's second face talks to one backup, which the seed picks,
  and to the odd-numbered clients. It orders differently whenever it leads.
- `--fault-after` counts the requests in the history that replica 0 has accepted, even if it has been
  replaced by then. It turns bad at the next message that reaches it, even one that comes after the
  last completion. If none does, the run counts as "never went bad".
- With `--runs`, the seed after 4294967295 is 0.
- If both limits are passed, the one on clients is named. A number past 2^63 is only "out of range".

### The output
- With `--mode both`, each kind of primary has two columns, speculate first. Traces are in that order.
- A confirm run's trace heading ends ", confirm first", as does its name in a broken rule's message.
- A trace shows each catch by an honest replica as "replica 2 catches replica 0 lying", before any line
  about that replica leaving or entering a view in the same step.
- "Executions undone" counts neither rebuilding the state from the history that's kept, nor dropping
  a request that wasn't executed.
- Standard error has the line "gave up after 1000 timeouts with no completion" once, and then a line for
  each column that was given up, in the columns' order. Its "first" seed is the first that ran.
  The "never went bad" lines follow, in the same order.
