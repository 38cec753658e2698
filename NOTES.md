# Notes

## Open questions about the spec
- **What counts as a duplicate?** We take it that the lab's pipeline marks duplicates against all of
  a library's earlier runs, so that usable reads add up. If it looks at each run alone, the totals
  will be too high and exhausted libraries will be noticed late.
- **What does "mostly repeat" mean?** We take it as: more than half of a library's next reads would
  be duplicates. The share is a setting.
- **How do tags of different shapes compare?** Only positions that both tags have are counted, and
  the differences in the two indexes of a dual tag are added. A demultiplexer that needs the
  distance in each index separately would need a stricter rule.
- **Do the tag and volume rules bind pools that the lab made up itself?** We take "always" at its
  word, and refuse to record a pool that breaks one.

## Rules that must always hold
1. Tags in one pool differ in at least the required number of positions.
2. I'm never told to pipette less than the pipette's minimum, or more than is left in the tube.
3. Withdrawing a run removes exactly its reads, and never gives back the liquid that it used.
4. A run's reads are counted once, and its liquid is taken from the tubes once.
5. No unfinished sample is forgotten: it's in one pool, waiting for a run, or listed to prepare
   afresh.
6. A command that's refused or interrupted leaves my records whole, and two at once lose nothing.
