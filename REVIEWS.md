# Reviews

## 2027-01-07, at 9230718
No bug found.

### What was tried
- The 23 given cases, and 150,000 random scenarios with crashes, power cuts, losses, repeats, joins,
  retirements and compactions. Each report was checked against a separate replay of the writes: its
  catalogs, snapshot sizes, transfers, space and exit code. Where the faults were mended at the end,
  every node caught up and nothing stayed kept.
- A power cut at each save of a compaction, compacting during a transfer, and sending an empty snapshot.
- Wrong `compact` lines, the limits of numbers and durations, a byte-order mark, CRLF, and control
  characters in names. A file cut short, a link, a folder, a full disk, and the report as input.
- A million writes at once, 25,000 transfers, thousands of restarts, and a name of 4 MB.

### For the owner to decide
These could surprise a user, but README.md or NOTES.md allows them, or an owner could want them. In
the inputs, `;` stands for a new line.
1. **`compact` can leave entries,** though the ticket says that it leaves none. This is the open
   question in NOTES.md, and it takes no fault. After `delay 10ms 10ms; put a 1 1 x; wait 45ms;
   compact 2`, node 2 has its entry and no snapshot, and the report doesn't say why.
2. **`compact` can double the leader's disk,** which no budget limits. After `crash 3; traffic 20000
   writes to 5000 products over 1h; wait 2h; restart 3; wait until 3 has 50%; crash 3; put a 1 1 x;
   wait 1s`, a `compact 1` takes it from 142,743 bytes to 278,875, as the old snapshot is still being sent.
3. **`compact` can cost a whole snapshot for one missed write.** With that traffic and no crash, `wait
   2h; disconnect 3; put a 1 1 x; wait 1s; reconnect 3; compact 1` sends 138,848 bytes in place of 18.
   The ticket asks for this.
4. **An adjustment that's ignored isn't reported.** `put tea 450 2 Tea; adjust tea -3; adjust tae 1`
   gives "3 confirmed" and exit code 0, though neither adjustment changed anything.
5. **A learner can't become the second member under steady writes.** With `nodes 1; traffic 360000
   writes to 20 products over 1h; wait 1s; join 2`, it stays a learner for the whole hour, although
   it follows closely. Beside three members, a learner takes 142 ms.
6. **Some scenarios take a minute or more, with no warning.** README.md explains only the first.
   - `nodes 20000; put a 1 1 x` takes 63 s. `nodes 65535` alone was stopped after 100 s.
   - `loss 99%; traffic 5000 writes to 24 products over 4d` takes 72 s, as it plays 86 years of probes.
   - With `budget 100000000` and 200,000 writes in the log, 500 restarts of a follower take 65 s.
7. **A `put` takes the rest of its line as the name.** `put b 1 1 y # note` names the product
   `y # note`. A bare carriage return doesn't end a line, so a file with such endings that starts with
   a `put` or a comment is played as that one line, with exit code 0.
8. **A transfer can be reported as abandoned and then as installed,** if its last chunk arrives after
   the leader has given up. That was so in 3 of the random scenarios.

### What's called proved
README.md said more than the claims do. A copy with all four of these slips passed `stet prove`:
- The latest request to retire goes first.
- The limit on kept entries ignores the scenario's `chunk`.
- Ending one follower's keeping ends every follower's.
- The leader ignores some answers.

The tests catch each of the first three, and a leader that keeps only a follower's first answer.
