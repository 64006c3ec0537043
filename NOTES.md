# Notes

## Open questions
- **Does `trap` count as denied?** The spec names three actions, and reports a gap "only when" a
  routine is denied and allowed. So here a trapped call is neither: a routine that's trapped one way
  and allowed another is not a gap. A team that blocks calls with `trap` isn't warned about them.
- **What does bit 30 reach on the other architectures?** The spec gives the bit to one architecture,
  but scans it on all of them. Here the table says which one has it. Elsewhere a number with the bit
  set is scanned and counted, but reaches no routine, so it's never part of a gap.

## Rules that must always hold
1. Every gap that we're shown is real: the same routine is denied one way and allowed another.
2. No gap is missed. The scan tries every declared token and every number from zero to the table's
   maximum, with bit 30 clear and set.
3. A call gets the action of the first rule that matches it, or else the default.
4. A token that the table doesn't declare is always denied, whatever the rules say.
5. The gaps that we download are those of the filter as we last submitted it, never an older one's.
6. A filter that was accepted gets scanned, despite a crash or another team's backlog.
7. Nobody outside our team can see or change our filters, gaps, members or keys.
