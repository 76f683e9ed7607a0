# Notes

## Open questions about the spec
- **What does "never rolled back" cover?** A request completes at one place in one history, in one
  view. We take the rule to protect that: no replica that vouched for it undoes it, and every later
  view begins with it. A replica that wasn't among the three may have run the same request in
  another order, or in an older view. That work is undone and counted, and no client relied on it.
  It's common on a lossy network: with `--primary two-faced --loss 20 --runs 1000`, 854 of the 3,541
  undone executions are of such requests. To rule it out, a client would have to wait for all four
  replicas, and one bad replica could then stop the service.
- **Which evidence wins inside one view?** The spec only ranks views. In one view, a certificate
  outranks two replicas' matching histories, since a request may have completed on that certificate.
- **Who may be faulty?** We assume one replica at most, and clients that follow the rules. Replicas
  take a client's repeated retries as the sign of a bad primary, so a client that retried without
  cause could have every primary replaced, and so stall the other clients for good. It couldn't undo
  a completed request. To stop that, replicas would need timers of their own. A bad replica can only
  pass on real retries that another replica missed, and each of those counts once.
- **How large must a run be able to get?** The spec gives no size, so no option has a limit short of
  32 bits, and messages carry whole histories. 4,000 clients with one request each take 3.4 GB, and
  twice as many need four times that. The alternatives are to limit `--clients`, or to share histories
  between messages, which changes the type that all the proofs are about.

## Rules that must always hold
1. A request that a client has completed is never rolled back.
2. A client completes only on four matching replies, or on three acknowledgments of a certificate
   of three. Replies match only when both their results and their entire histories match.
3. During a leader change, evidence from a later view outranks evidence from an earlier one.
4. No two clients are told conflicting stories: all completed requests lie on one history, and each
   result is what running that history gives.
5. Nobody can speak in another's name, and no vote counts twice, however often it's sent or ordered.
6. One bad replica can't stop the service: if messages get through, every request completes.

## Other rules
- Each client votes once on each document, in order, and one vote in five is a rejection.
- A vote is ignored, and gets no answer, if the history already has one from its client with that
  number or a later one.
- Two different clients approve a document, or one rejects it. Whichever happens first is final.
- Replies from different views don't match.
- A reply's history ends at its request, or at the end of what its view opened with if that's later.
- A client times out after three times `--delay`, plus 1 ms. It sends a certificate only then.
- At any other timeout, the client retries to all four replicas, and repeats its certificate.
- A client signs and numbers its retries. A replica ignores one unless it's the client's latest yet.
- A replica complains once it has heard one request retried 3 times in view 0, 4 times in view 1, and
  so on. Two replicas' complaints end a view. The primary of view v is replica v mod 4.
- So a primary is replaced for stalling a client, and not for lying as such. A liar whose clients all
  get certificates stays, as with `--clients 1`, and heavy loss can unseat an honest primary.
- Only replica 0 goes bad. A two-faced one's second face talks to one backup, which the seed picks,
  and to the odd-numbered clients. It orders differently whenever it leads.
- `--fault-after` is about replica 0, even if it has been replaced by then. If the run ends first,
  nothing goes bad, and the silent and two-faced columns are the same as the honest one.
- "Fast" counts every completion on four matching replies, even after a retry or a leader change.
- "Requests retried" counts a request once, at its first retry, even if it never completes.
- The waits are those of completed requests, so a request that's given up isn't the "longest wait".
- "Leader replacements" counts the views after 0 that an honest replica entered.
- "Executions undone" is out of all executions, at replicas that were honest at the time. Rebuilding
  the state from the history that's kept isn't counted.
- With `--runs`, the seed after 4294967295 is 0.
- A run is given up after 1,000 timeouts' worth of simulated time with no completion.
