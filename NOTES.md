# Notes

## Open questions about the spec
- **Who leads?** The spec speaks of "the leader" and never of elections, so node 1 always leads. It
  can crash and restart like any other node, and writes wait while it's down.
- **What does the space budget cover?** It's taken to cover the log alone, since a snapshot has to
  be as large as the catalog. The report gives the space of the whole disk beside it.
- **May a straggler hold up new writes?** It's taken that it may not, unless a majority needs it.
  So if the log is trimmed past a snapshot while that is being sent, the straggler finishes it and
  then needs a newer one. It gets back to following entries once a transfer outruns the trimming.

## Rules that must always hold
1. A partly received snapshot never replaces a working catalog.
2. An entry is trimmed only when a saved snapshot covers it.
3. A replica, restored or not, matches record for record one that applied the whole log to the same
   position.
4. No log ever takes more than its budget.
5. A crash takes nothing back: a catalog never returns to an earlier position, and a transfer goes
   on from the chunks that were saved.
6. A write reaches a catalog only after a majority of the nodes have saved it.
7. Once all the nodes are up and connected, every write reaches every catalog, once and in order.
