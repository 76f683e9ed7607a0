# speculate

This simulator is for a team that wants document approvals which no single server can tamper with, and
has to choose how its servers will agree. They can answer first and confirm later, or confirm first.
Answering first is quicker while all is well, but it costs waits and undone work when a server stops
or lies. The program runs the same votes both ways on a simulated network, and prints what each cost.

## Running it
Build it with `stet build`, which writes tmp/main. This compares the two ways, with three clients who
each vote on 20 documents:

    $ tmp/main --mode both
    first primary                   honest   honest     silent   silent  two-faced  two-faced
    mode                         speculate  confirm  speculate  confirm  speculate    confirm
    requests completed               60/60    60/60      60/60    60/60      60/60      60/60
      fast, on four replies             60        -          0        -         56          -
      on a certificate                   0        -         60        -          4          -
    requests retried                     0        0          3        3          3          1
    leader replacements                  0        0          1        1          1          1
    executions undone                0/240    0/240      0/180    0/180      2/182      0/180
    mean wait, fast (ms)              18.6        -          -        -       21.1          -
    mean wait, certificate (ms)          -        -       51.9        -       47.5          -
    mean wait (ms)                    18.6     24.1       51.9     40.8       22.9       26.1
    median wait (ms)                    19       24         46       31         19         24
    99th percentile wait (ms)           29       31        172      239        117         78
    longest wait (ms)                   29       31        172      239        117         78
    messages per completion            8.0     32.0       16.1     27.2       10.0       33.1

Without `--mode`, it shows only the speculate columns. Here are some other things to try:

    tmp/main --mode both --loss 10 --runs 100                        # a lossy network, over 100 seeds
    tmp/main --primary two-faced --clients 2 --documents 2 --trace   # watch one lie play out
    tmp/main --help                                                  # every option

## What it simulates
Four servers, the *replicas*, each keep a copy of the approvals, and one of them may go bad. A *client*
sends each vote as a *request* to the replica that leads, the *primary*. That puts the requests in
order, and tells the other three, the *backups*. The ordered list is a *history*, and two histories
*conflict* if neither begins with the other.

There are two modes:
- **Speculate.** The replicas execute a request at once, and reply with its result and their history.
  A client finishes on four matching replies. If only three match, it sends those three to the replicas
  as a *certificate*, which shows that most of them agree. It then finishes on three
  *acknowledgments*, which are promises to keep that history. This is the Zyzzyva protocol, except that
  its leader change ranks later evidence first.
- **Confirm.** The replicas first *endorse* the history, by telling each other what the primary told
  them, and each acknowledges three matching endorsements. A replica executes only on three matching
  acknowledgments, so it never has to undo anything. A client finishes on two matching replies.

A *view* is one replica's turn as the primary. The replicas complain of a primary if a client keeps
retrying, or in confirm mode if an endorsement shows that it lied, and two replicas' complaints end its
view. Each then sends the next primary a *report* of its history and its latest certificate, and the new
view starts from three reports. In speculate mode, that can roll back work that no client relied on.

The *audit* is a part of the simulator that watches every run from outside. It stops the program if a
completed request is ever rolled back, conflicts with another or has the wrong result.

## Reading the table
Each column has the same votes, and adds up all its runs if you give `--runs`. A wait is the simulated
time from a client's sending a request to its finishing.

| Row | What it shows |
|-|-|
| first primary | An honest one follows the rules, and a silent one stops for good. A two-faced one tells one backup a different order from the other two. |
| mode | This says whether the replicas speculate or confirm first. |
| requests completed | This is how many requests finished, out of all that the clients had to make. |
| fast, on four replies | These finished on four matching replies, even if that took a retry or a leader change. |
| on a certificate | These finished on three acknowledgments of a certificate. |
| requests retried | A request counts once, at its first retry, even if it never completes. |
| leader replacements | This counts the views after the first that an honest replica entered. |
| executions undone | This is how many executions were rolled back, out of all that replicas made while they were honest. Four replicas that run one request make four executions. |
| mean wait | The three rows are for the fast requests, those on a certificate, and all of them. |
| median wait, 99th percentile wait | Each is the smallest wait that at least half, or 99%, of the waits don't exceed. |
| longest wait | No request waited longer than this. |
| messages per completion | This is all the messages that were sent, even lost ones, divided by the requests completed. |

A "-" means that there's no figure. That's so for a mean of no requests, and for a confirm column's four
rows about fast and certificate completions.

A run is *given up* after 1,000 timeouts' worth of simulated time with no completion. Its column's six
wait rows then show "-", and standard error says which seed to look at:

    speculate: silent, confirm: 32 of 50 runs given up, the first with seed 1

A run can also end before its primary goes bad, as with `--fault-after 100`. It then has the honest
figures, so standard error says so for each silent or two-faced column that has such a run:

    speculate: two-faced, speculate: the primary never went bad in 1 of 1 runs

The program exits with 0 if every request completed, 1 if a run was given up, 2 for a bad option, and 3
if the audit saw a rule broken.

## Which mode is quicker
Which mode is quicker depends on the run's length and on loss, so try figures like your own.

    $ tmp/main --mode both --runs 200 | grep -E 'first|mode|four|^mean wait [(]|99th|messages'
    first primary                     honest       honest       silent       silent    two-faced    two-faced
    mode                           speculate      confirm    speculate      confirm    speculate      confirm
      fast, on four replies            12000            -            0            -        11199            -
    mean wait (ms)                      19.5         24.9         51.6         40.5         23.8         26.7
    99th percentile wait (ms)             28           34          172          236          119           76
    messages per completion              8.0         32.0         16.1         27.3         10.0         33.5

With an honest primary and no loss, speculating saves two hops and three quarters of the messages.
With a replica down, every speculative request waits for a timeout and a certificate, so over these 20
documents confirming first is quicker on average. A two-faced primary is replaced in both modes: in
speculate mode after a client's retries, and in confirm mode as soon as two backups have caught it. The
mean wait is then 23.8 ms with speculation and 26.7 ms without, and the 99th percentile is 119 ms
against 76 ms.

**A liar that only keeps one backup in the dark isn't caught this way,** since being behind is no
conflict. With `--clients 1` and no loss, the two-faced primary does just that, and keeps its job.

**A liar that starts near the very end can keep its job too,** even with several clients, since the
run is over before a conflict shows. Here it lies only about the last of three clients' 60 requests:

    $ tmp/main --mode both --primary two-faced --fault-after 59 | grep -E 'first|mode|replacements'
    first primary                two-faced  two-faced
    mode                         speculate    confirm
    leader replacements                  0          0

**The two-faced figures favor speculation because a replaced liar does no more harm as a backup.** It
answers like an honest one, so 11,199 of those 12,000 requests are fast. For a replica that goes on
withholding its replies, read the silent columns.

**In a short run with a replica down, confirming first is slower:** 97.3 ms against 86.5 ms with three
documents. Its longer timeouts delay the leader change, and few requests follow to make up for that.
Under a two-faced primary, it's then the quicker one.

    $ tmp/main --mode both --runs 200 --documents 3 | grep -E 'first|mode|^mean wait [(]'
    first primary                   honest     honest     silent     silent  two-faced  two-faced
    mode                         speculate    confirm  speculate    confirm  speculate    confirm
    mean wait (ms)                    19.4       24.6       86.5       97.3       48.1       36.8

**With 10% loss, confirming first is quicker even under an honest primary:** 34.0 ms against 35.2 ms.
A fast completion needs all four replies, where a confirmed one needs any two.

    $ tmp/main --mode both --runs 200 --loss 10 | grep -E 'first|mode|^mean wait [(]'
    first primary                     honest       honest       silent       silent    two-faced    two-faced
    mode                           speculate      confirm    speculate      confirm    speculate      confirm
    mean wait (ms)                      35.2         34.0         86.3         63.0         39.8         36.4

## Limits
**A run can have up to 1,000 clients and 20,000 requests,** which is clients times documents. A larger
one is refused with exit code 2, and `--runs` doesn't count toward either limit.

With no loss, a column has to fit in 5 GB in speculate mode and 2 GB in confirm mode. These are the
most that slow/memory.sh measured for 20,000 requests, over each kind of primary, short and long
delays, and early and late faults:

| | Speculate | Confirm |
|-|-|-|
| 1,000 clients | 50 MB, 4 s | 100 MB, 23 s |
| 1 client, and a two-faced primary | 10 MB, 3 s | 300 MB, 12 s |

Messages share their histories but are compared whole, so the time grows with the square of a run's
requests. For large totals, use `--runs`, which adds up only the figures and a count of each different
wait. That took 650 MB for 5,000,000 requests with the longest delay. Past that many requests, with a
`--delay` over 100,000, a column goes through its runs twice, to find its percentiles in less memory.

**Heavy loss is slow with many clients or many requests.** For example, `--primary two-faced --clients
1000 --documents 1 --loss 95` takes about 40 seconds, and is then given up.

## What's proved
The compiler proves the rules in this section for every input, each time that `stet prove` runs.

### With one faulty replica at most
These hold for any messages in any order, whatever one replica does. They assume that the other three
replicas' replies, endorsements, acknowledgments and reports aren't forged (src/safety.stet).

In both modes:
- **A completed request is never rolled back** from the place where it completed. Its whole history
  stays with every honest replica that replied with it or acknowledged it, and is held by every honest
  replica that enters a later view. In speculate mode, another replica may have run the request in a
  different order or an older view, and that work can be undone.
- **No two requests complete on conflicting histories.**
- **A completed request has the result that its history gives,** by the rules in src/results.stet,
  which are written apart from the code. At most one vote on a document completes as the one that
  approved or rejected it.

In confirm mode:
- **No execution ever needs undoing.** Honest replicas never execute conflicting histories, and every
  later view opens with all that each has executed.

**No run of the command forges those messages** (src/simulation.stet). So in every run, those rules
cover all four replicas until replica 0 goes bad, and the other three after that.

### Whatever the other nodes do
In speculate mode:
- A client closes a request only on four replicas' matching replies to it, or on three replicas'
  acknowledgments of three such replies (src/client.stet, src/completion.stet).

In confirm mode:
- A client closes a request only on two replicas' matching replies to it (the same files).
- **An honest replica never undoes anything that it has executed.** It executes only within a history
  that three replicas acknowledged. At each leader change it checks that the new view keeps that
  history, and would refuse one that didn't. By the rule above, that takes two faulty replicas
  (src/replica.stet, src/witness.stet).
- **A backup that's shown the primary's lie catches it, and complains to the other three.** It's shown
  a lie when an endorsement of its current view conflicts with its history, and the primary signed
  either that endorsement or a conflicting order that came with it. It catches each view's primary once
  at most, and never during a leader change. Nothing else counts as a catch, and there are none in
  speculate mode (src/replica.stet, src/protocol.stet).
- **A primary that's caught has signed two conflicting histories** in its view (the same files). That
  doesn't prove that an honest primary keeps its job: see "Needless complaints" below.

In both modes:
- Matching replies have the same result, view and entire history (src/completion.stet).
- A new view starts from the evidence in three replicas' reports: their certificates, and the history
  that each two have in common. It drops a piece only to keep a conflicting one that ranks at least as
  high. Evidence from a later view always ranks higher (src/opening.stet).
- A node's signing keys are always in its own name (src/client.stet, src/replica.stet,
  src/witness.stet).
- Every reply that an honest replica signs has the result that its history gives, even after a
  rollback (src/witness.stet).
- **A vote counts once,** however often it's ordered. A request's result never changes as its history
  grows, and a document is approved only on two different clients' approvals (src/approvals.stet,
  src/results.stet).
- The audit is shown every completion. If it objects to anything, the command exits with 3 and prints
  no table or warning (src/simulation.stet, src/main.stet).
- A wait row shows "-" if its column's figures have fewer completions than requests (src/report.stet).
- No run starts with more than 1,000 clients or 20,000 requests (src/main.stet).
- Adding one run's figures to the total loses none of them (src/stats.stet, src/column.stet). Where a
  column is run twice, its waits are rounded first, and that keeps them in order (src/rounding.stet).
  That its table is still exact is only tested.

The proofs stop there. They don't say that any request completes, or that the program never panics or
runs out of memory.

## What's only checked or tested
These apply to both modes, unless they say otherwise.
- **Forged requests, retries, orders and complaints** are ruled out by the compiler, not by a proof. A
  signature can only be made with a key, and each node's keys are private to it (src/signing.stet,
  package.stet). There's no cryptography.
- **The audit** checks rollbacks, conflicts and results again on every run, and in confirm mode that
  no execution is undone (src/audit.stet). That it notices a broken rule, and that it sees each
  replica's steps, are only tested.
- **Progress** is only tested: with each kind of primary and up to 40% loss, at 80% with an honest
  one, and after any of the four replicas has attacked, once messages get through.
- **Needless complaints** are only ruled out by tests. They check that a replica complains only after
  retries or a catch, and that an honest primary is never caught. They also check that a backup can't
  unseat an honest primary on a timely network, by repeating or altering messages or by making up
  endorsements.
- **That a caught primary is replaced** is only tested: with no loss, once two honest backups have
  caught it, even if no client retries. So is that the check sends nothing but the complaint.
- **What a replica sends in confirm mode, and when,** is only tested: each endorsement and the order
  that goes with it, one acknowledgment for each history, keeping what arrives early, and what a retry
  repeats.
- **The table's figures** are only tested, against runs with known answers and against a recount of
  `--trace`. The median and the 99th percentile are also compared with their definition. The seeds of
  `--runs`, the same votes in both modes, the timeouts, the trace's lines, the warnings and the other
  exit codes are only tested too, as is that every run within the limits is accepted.
- **Memory** is only measured, by running slow/memory.sh by hand.
- test/readme.sh runs the commands whose output is shown here, and checks the waits that are quoted.
- src/attacks.tests plays a liar that also controls the network. In speculate mode, it also plays the
  published attack on Zyzzyva's own leader change.

## Where things are
- src/main.stet is the command, and src/options.stet has its options.
- src/column.stet makes a column's runs and adds them up, and src/report.stet lays out the table.
  src/trace.stet prints a trace, and src/rounding.stet says why a column may run twice.
- The simulator is src/simulation.stet, with src/network.stet, src/fault.stet and src/audit.stet.
- The nodes' rules are in src/client.stet and src/replica.stet. A replica's two modes part in
  src/protocol.stet, and src/confirming.stet has what only confirm mode needs. The part of a replica
  that safety rests on is src/witness.stet.
- Only proofs use src/safety.stet, src/results.stet, src/statement.stet and src/proofs/.
- `stet test --scripts` runs the tests. Those of the whole command use the helpers in
  src/command.tests, and those of the nodes use src/fixtures.tests.
- NOTES.md has the rules that must always hold, and the smaller ones.
