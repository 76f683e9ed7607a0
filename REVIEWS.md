# Reviews

## 2027-01-09, at 9deb5b4
One small bug, in memory use. No wrong answer, broken rule or panic was found.

### What was tried
- 20,000 random commands: both modes, each kind of primary, 1 to 20 clients, up to 60% loss, delays
  from 1 to 4294967295, and `--fault-after` at the start, the end and around 128. All exited with 0.
- A separate script recounted each one's completions, retries, replacements, undone work and waits from
  its trace. It also checked that each document's results fit one order, that only a two-faced primary
  is caught, once a view by each backup, and that with no loss two catches replace it.
- The given cases, README.md's figures, bad options, and 50% to 100% loss.
- The largest runs, with early and late faults, short delays and loss.

### Bugs
1. **A run within README.md's limits takes over twice the memory that it promises.**
   - Input: `--primary silent --clients 1000 --documents 20 --delay 1`.
   - Right answer: at most 5 GB. README.md says that at 1,000 clients and 20,000 requests with no loss,
     a speculate column takes "up to 5 GB", and someone would choose a machine by that.
   - What it did: resident memory peaked at 11.0 GB, more than an 8 GB machine has. It did complete.
   - Others of that size, all with no loss, went over too:

     | Options | Peak | README.md |
     |-|-|-|
     | `--primary silent --fault-after 18500` | 6.3 GB | 5 GB |
     | `--primary silent --delay 2` | 6.3 GB | 5 GB |
     | `--primary two-faced --fault-after 18000 --delay 1` | 7.6 GB | 5 GB |
     | `--primary honest --mode confirm --delay 1` | 1.9 GB | 1.6 GB |

### Gaps, for the owner to decide
- **Many clients on a lossy network take minutes in speculate mode,** and README.md gives times only
  for no loss. `--primary silent --clients 1000 --documents 2 --loss 80` took 254 s for 2,000 requests
  and 6.4 million messages, where confirm mode took 1.5 s. With 20 documents and `--loss 20`, it took
  261 s. It isn't counted as a bug, since messages may keep whole histories.
- **A run that's too large gets no warning.** `--primary honest --clients 20000 --documents 1` had
  passed 6 GB when it was stopped. README.md does say that such runs aren't refused.
- **A two-faced primary does no more harm once it's a backup,** so its column mostly shows a healthy
  network: 11,199 of 12,000 requests are fast with `--runs 200`. That's why speculating wins README.md's
  comparison of 23.8 ms with 26.7 ms. With a replica that stays bad, as in the silent column, it loses.
  README.md doesn't say that the liar stops.
- **A liar can stay with several clients too,** if it starts so late that no conflict shows, as with
  `--mode confirm --primary two-faced --clients 2 --documents 5 --delay 3 --seed 1835786185
  --fault-after 9`. That cost one retry, and the results were right.
- **No claim says when a replica doesn't complain.** In a scratch copy, a backup was made to complain
  on another backup's bare word, without recording a catch. All 191 claims were still proved, though
  the tests failed. The committed code is right, but only tests guard it.
