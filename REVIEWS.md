# Reviews

## 2027-01-09, at 9deb5b4
One small bug, in memory use. No wrong answer, broken rule or panic was found.

### What was tried
- 20,000 random commands: both modes, each kind of primary, 1 to 20 clients, up to 60% loss, delays
  from 1 to 4294967295, and `--fault-after` at the start, the end and around 128. All exited with 0.
- A separate script recounted each one's completions, retries, replacements, undone work and waits from
  its trace. It also checked that each document's results fit one order, that only a two-faced primary
  is caught, once a view by each backup, and that with no loss two catches replace it.
- The given cases, README.md's figures, bad options, and 50% to 100% loss.
- The largest runs, with early and late faults, short delays and loss.

### Bugs
1. **A run within README.md's limits takes over twice the memory that it promises.**
   - Input: `--primary silent --clients 1000 --documents 20 --delay 1`.
   - Right answer: at most 5 GB. README.md says that at 1,000 clients and 20,000 requests with no loss,
     a speculate column takes "up to 5 GB", and someone would choose a machine by that.
   - What it did: resident memory peaked at 11.0 GB, more than an 8 GB machine has. It did complete.
   - Others of that size, all with no loss, went over too:

     | Options | Peak | README.md |
     |-|-|-|
     | `--primary silent --fault-after 18500` | 6.3 GB | 5 GB |
     | `--primary silent --delay 2` | 6.3 GB | 5 GB |
     | `--primary two-faced --fault-after 18000 --delay 1` | 7.6 GB | 5 GB |
     | `--primary honest --mode confirm --delay 1` | 1.9 GB | 1.6 GB |

### Gaps, for the owner to decide
- **Many clients on a lossy network take minutes in speculate mode,** and README.md gives times only
  for no loss. `--primary silent --clients 1000 --documents 2 --loss 80` took 254 s for 2,000 requests
  and 6.4 million messages, where confirm mode took 1.5 s. With 20 documents and `--loss 20`, it took
  261 s. It isn't counted as a bug, since messages may keep whole histories.
- **A run that's too large gets no warning.** `--primary honest --clients 20000 --documents 1` had
  passed 6 GB when it was stopped. README.md does say that such runs aren't refused.
- **A two-faced primary does no more harm once it's a backup,** so its column mostly shows a healthy
  network: 11,199 of 12,000 requests are fast with `--runs 200`. That's why speculating wins README.md's
  comparison of 23.8 ms with 26.7 ms. With a replica that stays bad, as in the silent column, it loses.
  README.md doesn't say that the liar stops.
- **A liar can stay with several clients too,** if it starts so late that no conflict shows, as with
  `--mode confirm --primary two-faced --clients 2 --documents 5 --delay 3 --seed 1835786185
  --fault-after 9`. That cost one retry, and the results were right.
- **No claim says when a replica doesn't complain.** In a scratch copy, a backup was made to complain
  on another backup's bare word, without recording a catch. All 191 claims were still proved, though
  the tests failed. The committed code is right, but only tests guard it.

## 2027-01-09, at 1f33e1c
A second review, which looked where the first didn't. No new bug was found. The code hasn't changed, so
the memory bug above still stands.

### What was tried
- The ticket's "print exactly what they do today": 6,023 random speculate, honest and silent commands
  gave the same trace, table and exit code as a build of b806cff, from before the ticket.
- NOTES.md's open question: 1,977 two-faced confirm commands printed the same with a scratch build that
  convicts on a backup's bare word, as the ticket has it. So the answer changed none of those runs.
- Whether giving up hides a deadlock: of 4,000 small commands at 80% to 95% loss, 1,617 were given up.
  All of those completed in a scratch build that waits 3,000 times as long.
- 216,000 runs with no loss, in both modes. An honest primary cost 8 or 32 messages a request, and no
  retry. A bad one was replaced once a run, except that a two-faced one with one client always stayed.
- The tests of src/attacks.tests with `--for 7m`, which played about 900,000 games.
- The randomness: each backup is the victim a third of the time, 20% of votes are rejections, and no
  two clients of 1,500 consecutive seeds voted alike.
- 20,000 requests in confirm mode at 20% to 60% loss (at most 35 s and 1.1 GB), `--runs 300000`, a trace
  of 113 MB through a pipe, a full or closed output, an interrupt, and odd spellings of options.

### Gaps, for the owner to decide
- **Which mode wins depends on the run's length and loss,** and README.md's comparison doesn't say so.
  It says that with a replica down, "confirming first is quicker on average". With five documents or
  fewer it's slower, since its longer timeouts delay the leader change. These are the mean waits in ms
  with `--mode both --runs 200`, as speculate / confirm:

  | Options | Honest | Silent | Two-faced |
  |-|-|-|-|
  | no others, as in README.md | 19.5 / 24.9 | 51.6 / 40.5 | 23.8 / 26.7 |
  | `--documents 3` | 19.4 / 24.6 | 86.5 / 97.3 | 48.1 / 36.8 |
  | `--loss 10` | 35.2 / 34.0 | 86.3 / 63.0 | 39.8 / 36.4 |

- **A column that's given up can look the better one,** since its waits leave out what never completed,
  as NOTES.md says. With `--primary silent --mode both --loss 90 --runs 50`, speculating completes 5 of
  3,000 requests and confirming 1,665, yet their longest waits are 30,420 and 75,952 ms. The command
  does exit with 1, but doesn't say which seeds it gave up.
- **Modest loss can unseat an honest primary,** where NOTES.md says "heavy loss". With `--primary honest
  --mode both --runs 200`, it's replaced once in each mode at `--loss 5`. At `--loss 10`, that's 9
  times in speculate mode and once in confirm mode.
- **Speculate mode's slowness with loss, noted above, needs neither many clients nor many requests.**
  One of the two is enough. `--primary silent --clients 1 --documents 20000 --loss 60` took 3 minutes.
  `--primary two-faced --clients 1000 --documents 1 --loss 95` used over 9 minutes of processor time,
  for 27 million messages, and then gave up. Confirm mode gave that one up in 2 s.
