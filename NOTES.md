# Notes

## Open questions about the spec
- **What counts as a duplicate?** We take it that the lab's pipeline marks duplicates against all of
  a library's earlier runs, so that usable reads add up. If it looks at each run alone, the totals
  will be too high and exhausted libraries will be noticed late.
- **What does "mostly repeat" mean?** We take it as: more than half of a library's next reads would
  be duplicates. The share is a setting. If only the whole of what it still needs would pass that
  share, it's pooled with a warning. Should it be prepared afresh instead? That would save wasted
  runs, but would throw away good libraries whose shallow first run had optical duplicates.
- **How do tags of different shapes compare?** Only positions that both tags have are counted, and
  the differences in the two indexes of a dual tag are added. A demultiplexer that needs the
  distance in each index separately would need a stricter rule.
- **Do the tag and volume rules bind pools that the lab made up itself?** We take "always" at its
  word, and refuse to record a pool that breaks one.
- **Should a pool say which preparation it used?** Liquid comes from the library that a sample has
  when the pool is recorded. An old pool that's recorded after `reprep` takes from the fresh tube,
  and its duplicates count against the fresh library. So record an older library's pools first.

## Rules that must always hold
1. Tags in one pool differ in at least the required number of positions.
2. I'm never told to pipette less than the pipette's minimum, or more than is left in the tube.
3. Withdrawing a run removes exactly its reads, and never gives back the liquid that it used.
4. A run's reads are counted once, and its liquid is taken from the tubes once. Retyping its name
   with other capitals or stray spaces never counts its reads or takes its liquid again.
5. No unfinished sample is forgotten: it's in one pool, waiting for a run that's still out, or
   listed to prepare afresh for a fault that its library has.
6. A command that's refused or interrupted leaves my records whole, and two at once lose nothing.
7. The printed plan and `plan --csv` give me the same pools, with the same numbers and volumes.
8. A well that was all but missed never changes how the other libraries compare.

## Other rules
- Yields allow for each run's depth, through the libraries that runs share. Groups of libraries that
  no run ties together are taken to be equally strong on average. `status` shows reads per µl in an
  average run.
- A count isn't used to compare runs if it's 0, or if its reads per µl are under 1% of the median
  among that run's samples, including those with 0. Exactly 1% is used. Its reads still count in its
  sample's total and its own library's yield.
- The median of an even number of values is halfway between the middle two.
- A library that hasn't been sequenced is planned as if it had the median yield. A run that read
  nothing at all doesn't count as having sequenced it.
- Such a library needs its shortfall divided by the typical usable share. That's the median of usable
  reads over all reads, among the samples' current libraries that have given usable reads, finished
  or not. If there are none, it needs just its shortfall.
- A library is to be prepared afresh if less than the pipette's minimum is left, if it gave no usable
  reads, if it's exhausted, or if it's too weak. Too weak means that its whole tube would fall short
  in a pool where a median library reached the same target from the pipette's minimum. Both are
  judged by their usable reads per µl so far.
- A sample in a pool that has no counts yet isn't pooled again until that run is added or withdrawn.
- The neediest samples are placed first, each in the first pool with room, so the number of pools
  isn't always the least possible. A sample that needs more than a run gets a whole one.
- Volumes are as small as their ratios allow. They take at most half of a tube, unless the pipette's
  minimum or fitting the pool in one run needs more. Diluting the pool for loading is left to the lab.
- A tube's `volume_ul` is what can be pipetted from it, so leave out any dead volume.
- A file for `mix` gives a pool for every row or for none, and lists each sample once.
- Counts have to cover exactly the samples in their pool. A row such as Undetermined is refused.
- `mix` and `add` refuse a new run whose name differs from a recorded one, in any state, only in the
  case of A to Z or in spaces at either end, and they name the recorded run. A run's exact name
  always works, even in records that hold such a pair. Sample names are exact: `PHYB` isn't `phyB`.
- Withdrawing a run that had counts names each counted run that `status` lists after it, and that has
  duplicates for a library they share (same sample and preparation). No counts are adjusted.
- A withdrawn run can be given new counts, which takes no more liquid.
- A control character in a name is printed as U+FFFD, except by `plan --csv`.
- Volumes have a decimal point and at most two places, and go up to 1,000,000 µl. Counts go up to a
  trillion.
