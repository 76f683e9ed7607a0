# speculate

Shows what speculative replication costs. Four replicas run document approvals in the primary's order
at once, and reply with their results and histories. A client finishes on four matching replies. If
only three match, it sends them out as a certificate and finishes on three acknowledgments. If it's
stuck, the replicas replace the primary, and roll back work that nobody relied on. The protocol is
Zyzzyva's, with a leader change that ranks evidence by view first.

## Running it
Build it with `stet build`, which writes tmp/main.

    $ tmp/main
    first primary                honest  silent  two-faced
    requests completed            60/60   60/60      60/60
      fast, on four replies          60       0         56
      on a certificate                0      60          4
    requests retried                  0       3          3
    leader replacements               0       1          1
    executions undone             0/240   0/180      2/182
    mean wait, fast (ms)           18.6       -       21.1
    mean wait, certificate (ms)       -    51.9       47.5
    longest wait (ms)                29     172        117
    messages per completion         8.0    16.1       10.0

Each column is a run with the same votes, in simulated time. A silent primary stops for good. A
two-faced one tells one backup a different order from the other two.

    tmp/main --loss 10 --runs 100                                    # a lossy network, over 100 seeds
    tmp/main --primary two-faced --clients 2 --documents 2 --trace   # watch one lie play out
    tmp/main --help                                                  # every option

It exits with 0 if every request completed, 1 if a run was given up, 2 for a bad option, and 3 if
the audit saw a rule broken. Messages carry whole histories, so the time grows with the square of a
run's requests: 3,000 take 2 seconds and 12,000 take 45. Memory grows with clients times requests,
and 1,000 clients with one request each take 200 MB. For large totals, use `--runs`.

## What's proved
These hold for any messages in any order, whatever one replica does. They assume that the other three
replicas' replies, acknowledgments and reports aren't forged (src/safety.stet).
- **A completed request is never rolled back.** Its whole history stays with every honest replica
  that replied with it or acknowledged it, and is held by every honest replica that enters a later
  view. Another replica may have run the request in a different order or an older view, and that work
  can be undone.
- **No two requests complete on conflicting histories.**
- **A completed request has the result that its history gives,** by the rules in src/results.stet,
  which are written apart from the code. At most one vote on a document completes as the one that
  approved or rejected it.

**Every run of the command meets that assumption,** at every moment and for every completion so far
(src/simulation.stet). So those rules cover all four replicas until replica 0 goes bad, and the other
three after that.

These assume nothing.
- A client closes a request only on four replicas' matching replies to it, or on three replicas'
  acknowledgments of three such replies. Matching replies have the same result, view and entire
  history (src/client.stet, src/completion.stet).
- A new view opens with all the evidence in three replicas' reports, except what conflicts with kept
  evidence that ranks at least as high. A later view always ranks higher (src/opening.stet).
- The keys that a node is made with are in its own name, and stay so (src/client.stet,
  src/replica.stet, src/witness.stet).
- Every reply that an honest replica signs has the result that its history gives, even after a
  rollback (src/witness.stet).
- **A vote counts once,** however often it's ordered. A request's result never changes as its history
  grows, and a document is approved only on two different clients' approvals (src/approvals.stet,
  src/results.stet).
- The audit is shown every completion. If it objects to anything, the command exits with 3 and prints
  no table (src/simulation.stet, src/main.stet).
- Adding one run's figures to the total loses none of them (src/stats.stet).

The proofs stop there. They don't say that any request completes, or that the program never panics or
runs out of memory.

## What's only checked or tested
- **Forged requests, retries, orders and complaints** are ruled out by the compiler, not by a proof. A
  signature can only be made with a key, and each node's keys are private to it (src/signing.stet,
  package.stet). There's no cryptography.
- **The audit** checks rollbacks, conflicts and results again on every run (src/audit.stet). That it
  notices a broken rule, and that it sees each replica's steps, are only tested.
- **Progress** is only tested: with each kind of primary and up to 40% loss, at 80% with an honest
  one, and after any of the four replicas has attacked, once messages get through. So is that a backup
  can't unseat an honest primary on a timely network, by repeating or altering messages.
- **The table's figures** are only tested, against a run that's worked out by hand and against a
  recount of `--trace`. So are the seeds of `--runs`, the timeouts and the other exit codes.
- src/attacks.tests plays a liar that also controls the network, and the published attack on
  Zyzzyva's own leader change.

## Where things are
The nodes' rules are in src/client.stet and src/replica.stet. The part of a replica that safety rests
on is src/witness.stet. The simulator is src/simulation.stet, with src/network.stet and
src/fault.stet. Only proofs use src/safety.stet, src/results.stet, src/statement.stet and src/proofs/.
NOTES.md has the open questions and the smaller rules.
