# Reviews

## 2027-01-07, at 9230718
No bug found.

### What was tried
- The 23 given cases, and 150,000 random scenarios with crashes, power cuts, losses, repeats, joins,
  retirements and compactions. Each report was checked against a separate replay of the writes: its
  catalogs, snapshot sizes, transfers, space and exit code. Where the faults were mended at the end,
  every node caught up and nothing stayed kept.
- A power cut at each save of a compaction, compacting during a transfer, and sending an empty snapshot.
- Wrong `compact` lines, the limits of numbers and durations, a byte-order mark, CRLF, and control
  characters in names. A file cut short, a link, a folder, a full disk, and the report as input.
- A million writes at once, 25,000 transfers, thousands of restarts, and a name of 4 MB.

### For the owner to decide
These could surprise a user, but README.md or NOTES.md allows them, or an owner could want them. In
the inputs, `;` stands for a new line.
1. **`compact` can leave entries,** though the ticket says that it leaves none. This is the open
   question in NOTES.md, and it takes no fault. After `delay 10ms 10ms; put a 1 1 x; wait 45ms;
   compact 2`, node 2 has its entry and no snapshot, and the report doesn't say why.
2. **`compact` can double the leader's disk,** which no budget limits. After `crash 3; traffic 20000
   writes to 5000 products over 1h; wait 2h; restart 3; wait until 3 has 50%; crash 3; put a 1 1 x;
   wait 1s`, a `compact 1` takes it from 142,743 bytes to 278,875, as the old snapshot is still being sent.
3. **`compact` can cost a whole snapshot for one missed write.** With that traffic and no crash, `wait
   2h; disconnect 3; put a 1 1 x; wait 1s; reconnect 3; compact 1` sends 138,848 bytes in place of 18.
   The ticket asks for this.
4. **An adjustment that's ignored isn't reported.** `put tea 450 2 Tea; adjust tea -3; adjust tae 1`
   gives "3 confirmed" and exit code 0, though neither adjustment changed anything.
5. **A learner can't become the second member under steady writes.** With `nodes 1; traffic 360000
   writes to 20 products over 1h; wait 1s; join 2`, it stays a learner for the whole hour, although
   it follows closely. Beside three members, a learner takes 142 ms.
6. **Some scenarios take a minute or more, with no warning.** README.md explains only the first.
   - `nodes 20000; put a 1 1 x` takes 63 s. `nodes 65535` alone was stopped after 100 s.
   - `loss 99%; traffic 5000 writes to 24 products over 4d` takes 72 s, as it plays 86 years of probes.
   - With `budget 100000000` and 200,000 writes in the log, 500 restarts of a follower take 65 s.
7. **A `put` takes the rest of its line as the name.** `put b 1 1 y # note` names the product
   `y # note`. A bare carriage return doesn't end a line, so a file with such endings that starts with
   a `put` or a comment is played as that one line, with exit code 0.
8. **A transfer can be reported as abandoned and then as installed,** if its last chunk arrives after
   the leader has given up. That was so in 3 of the random scenarios.

### What's called proved
README.md said more than the claims do. A copy with all four of these slips passed `stet prove`:
- The latest request to retire goes first.
- The limit on kept entries ignores the scenario's `chunk`.
- Ending one follower's keeping ends every follower's.
- The leader ignores some answers.

The tests catch each of the first three, and a leader that keeps only a follower's first answer.

## 2027-01-07, at d67de4e
A second look, in other places. One bug, of speed. No wrong answer or lost data was found. In the
inputs, `;` stands for a new line.

### Bug: a short `patience` with a large catalog takes minutes
    patience 0s
    loss 5%
    crash 3
    traffic 500000 writes to 200000 products over 1d
    wait 2d
    traffic 500000 writes to 200000 products over 1h
    restart 3

- **What's right:** a run of seconds. With `patience 1h`, it plays about as many messages (2.7 million)
  and ends with the same catalog in 7 s. With 5,000 products, it abandons about as many transfers in 5 s.
  README.md has a run's time grow with the nodes and the absences, and not with the catalog's size.
- **What it did:** it took 181 s with `--brief`, and printed nothing meanwhile. It reported 6,270
  transfers, which sent 64 MB in all, and the final catalogs agreed.
- It needs thousands of abandoned transfers, but not a `patience` of 0. With `patience 100ms` and
  `loss 10%`, a like run of 700,000 writes to 50,000 products took 34 s, against 8 s by default.

### What was tried
- 30,000 random scenarios without `compact` got the same answers from a build of 18f95b5, as the ticket
  requires.
- 30,000 with it were played again with changes that shouldn't matter, and didn't: each wait split in
  two, each `compact`, `crash`, `disconnect` or `reconnect` doubled, and the followers' compactions left
  out, which changed only the space. Three more hours at the end changed no catalog or exit code.
- A power cut at each of the next 500 saves of each node, from early in a transfer under steady writes,
  with and without compacting. Every node caught up, and no cut during the transfer cost a second one.
- The straggler of the ticket in 20dbac7 needed one snapshot at up to 14 times its rate of writes, and
  with the leader compacting every minute.
- The files in examples/ with 500 seeds each, and README.md's sample output and times.
- A snapshot of 140,000 records sent one at a time or crashed at every percent, a budget and chunks of
  4 GB, 196 joins or 2,999 retirements at once, and ten million writes (24 s and 786 MB).
- Closed and slow streams, wrong arguments, other ways to write a duration, and SKUs that look alike.

### For the owner to decide
1. **Restarts are slow with a large catalog,** as the first review found with a long log. After `traffic
   500000 writes to 200000 products over 1d; wait 1d`, a year of `wait 1h; restart 2` takes 191 s. With
   a `disconnect` and a `reconnect` in place of each restart, it takes 6 s.
2. **Losses alone can keep a straggler from returning while the writes go on.** With `patience 1s`,
   `loss 30%`, 50,000 products and five hours of steady writes, a node that was up and connected had
   1,614 transfers abandoned. It installed one only after the writes ended.
3. **A node that was never away can be sent whole snapshots.** `loss 10%; traffic 200000 writes to
   50000 products over 1d; wait 1d; traffic 500000 writes to 50000 products over 5h` sends ten, of 17 MB
   in all. Nothing is kept for a follower until its transfer starts.
4. **A working member can retire and leave no majority that's up.** In `put a 1 1 x; wait 1s; crash 2;
   retire 3; put b 1 1 y`, node 3 retires on the strength of node 2's last answer, and `b` is never
   confirmed. The ticket in 8d366fc asks for this.
5. **A `crash … after` that never happens isn't reported.** `crash 3 after 50 saves; put a 1 1 x` exits
   with 0, so a user may believe that a power cut was tested.
6. **`wait until … has` counts records and not bytes,** which neither README.md nor NOTES.md says. With
   `chunk 20`, nine small products and a last one with a long name, 90% was 162 bytes of 1,679.
7. **Traffic can be refused for a write that it never makes.** `budget 70; traffic 500 writes to 1
   products over 1s` gets "a write of 38 bytes needs a budget of at least 76". Its largest takes 34.
8. **Spaces and tabs in a name become single spaces,** which isn't documented. `put a 1 1 A   B` stores
   `A B`.
