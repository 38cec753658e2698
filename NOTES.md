# Notes

## Open questions about the spec
- **Should a missed well be left out of its library's usable share too?** We keep it in, since that
  share comes from the totals, which stay as they are. So if a missed well gave a trace of reads and
  none were usable, its library needs somewhat more reads, and is that much nearer to "too weak".

## Rules that must always hold
1. Tags in one pool differ in at least the required number of positions, in my own pools too.
2. I'm never told to pipette less than the pipette's minimum, or more than is left in the tube, and
   a pool of my own that does either is refused.
3. Withdrawing a run removes exactly its reads, and never gives back the liquid that it used.
4. A run's reads are counted once, and its liquid is taken from the tubes once. Retyping its name
   with other capitals or stray spaces never counts its reads or takes its liquid again.
5. No unfinished sample is forgotten: it's in one pool, waiting for a run that's still out, listed
   to prepare afresh for a fault that its library has, or listed as shelved.
6. A command that's refused or interrupted leaves my records whole, and two at once lose nothing.
7. The printed plan and `plan --csv` give me the same pools, with the same numbers and volumes.
8. A well that was all but missed never changes the ratios of the other libraries' yields.
9. A margin never costs me another run: it never adds a pool, asks for more than a run, or changes
   which samples are pooled.
10. A sample is called finished only while its usable reads reach the share of its target that I
    set.
11. Shelving loses nothing: after unshelving, my totals, tubes and plan are as if I'd never shelved.
12. Every volume that a plan tells me to pipette is a whole number of steps.
13. A plan's shares and depths are those of the volumes that it prints.
14. A missed well doesn't lower a library's yield while at least half of its counts are good.
15. A pool of several samples never needs more than its heading asks for, beyond one read of
    rounding.
16. Sparing a tube never costs me a pool or any of my margin.

## Other rules
- Duplicates are marked against all of a library's earlier runs, so usable reads add up.
- Sequencing would "mostly" repeat if the share of duplicates is over the setting. A library is
  exhausted if that's so of its very next reads. If it's only so of all that it still needs, it's
  pooled with a warning.
- Tags are compared over the positions that both have, and a dual tag's differences are added.
- A pool draws on the library that a sample has when the pool is recorded.
- Yields allow for each run's depth, through the libraries that runs share. Groups of libraries that
  no run ties together are taken to be equally strong on average. `status` shows reads per µl in an
  average run.
- A count is a missed well if it's 0, or if its reads per µl are under 1% of the median among that
  run's samples, including those with 0. Exactly 1% isn't missed. A missed well is never used to
  compare runs, and always counts in its sample's total and its library's duplicates.
- If at most half of a library's counts are missed wells, those are left out of all yields and of
  `status`'s average run. Otherwise they count in its own yield and in the average run. The counts
  of a run that read nothing at all are neither good nor missed.
- A library that has only been missed counts toward the typical one if it gave usable reads.
- The median of an even number of values is halfway between the middle two.
- A library that hasn't been sequenced is planned as if it had the typical yield. A run that read
  nothing at all doesn't count as having sequenced it.
- The typical yield is the median among the newest 8 of the samples' current libraries that have
  given usable reads, and any that tie with the eighth. Each is dated by the first counted run that
  sequenced it, in `status`'s order, even if its well was missed there.
- An unsequenced library needs its shortfall divided by the typical usable share. That's the median
  of usable reads over all reads, among the samples' current libraries that have given usable reads,
  finished or not, and however old. If there are none, it needs just its shortfall.
- The share that's close enough is compared exactly, with no rounding. For an unfinished sample,
  "short by", its need and "too weak" go by the whole target.
- A library is to be prepared afresh if less than the pipette's minimum is left, in all or in whole
  steps, if it gave no usable reads, if it's exhausted, or if it's too weak. Too weak means that its
  whole tube would fall short in a pool where a typical library reached the same target from the
  pipette's minimum. Both are judged by their usable reads per µl so far, whatever the step, and
  the typical one is the median of the same newest libraries.
- A sample in a pool that has no counts yet isn't pooled again until that run is added or withdrawn.
- The neediest samples are placed first, each in the first pool with room, so the number of pools
  isn't always the least possible. A sample that needs more than a run gets a whole one.
- A pool's depth is the whole number of reads that it needs. Its heading gives that plus the margin,
  rounded up, but at most a run, even with no margin. If that cuts the margin, the next line gives
  the spare reads as a percentage of the depth, rounded down. Depths, room, faults and warnings
  leave it out, and so do volumes, except in sparing a tube.
- If a pool of several samples would have its margin cut, all pooled samples are dealt again into as
  many empty pools, neediest first, with ties in list order. Each goes to the pool with the least
  total need among those whose tags and room allow it, and a need counts as one run at most. Ties go
  to the lowest number, and totals within a ten-trillionth of each other are tied. The new grouping
  is kept only if every sample found a place and its deepest pool of several samples is shallower.
  It may empty a tube.
- Volumes are as small as their ratios allow. They take at most half of a tube, unless the pipette's
  minimum or fitting the pool in one run needs more. Diluting the pool for loading is left to the lab.
- A pool that doesn't fit in a run on half of a tube takes the first of 60%, 70%, 80% and 90% whose
  rounded volumes fit with the whole margin, or else up to the whole tube. Room and dealing again
  go by the half or the whole tube alone.
- A pool never goes past half of a tube for volumes whose depth is greater than the half's.
- If the minimum isn't a whole number of steps, a plan's volumes and room are worked out as if it
  were the next step up. "Too weak", `mix` and `add` go by the true minimum.
- Each volume is then rounded once, to the nearest step between the minimum and what's left, which
  can take it past half of its tube. Halfway goes up, and so does a volume within a ten-trillionth
  of halfway. A sample has room in a pool if the rounded volumes fit in a run.
- A tube's `volume_ul` is what can be pipetted from it, so leave out any dead volume.
- A file for `mix` gives a pool for every row or for none, and lists each sample once.
- Counts have to cover exactly the samples in their pool. A row such as Undetermined is refused.
- `mix` and `add` refuse a new run whose name differs from a recorded one, in any state, only in the
  case of A to Z or in spaces at either end, and they name the recorded run. A run's exact name
  always works, even in records that hold such a pair. Sample names are exact: `PHYB` isn't `phyB`.
- If a run had counts, `withdraw` names each counted run that `status` lists after it and that has
  duplicates for a library they share (same sample and preparation). No counts are adjusted.
- A shelved sample is only shelved, whatever its reads: never finished, waiting, pooled or to
  prepare afresh. My own pools may include it, and then need its counts, which count toward its
  total, the yields and the typical library. `withdraw` and `reprep` leave it shelved.
- `shelve` and `unshelve` change nothing if a name is unknown, given twice or already in that state,
  and name the first such. No name, or a blank one, is a wrong command line.
- A withdrawn run can be given new counts, which takes no more liquid.
- A control character in a name is printed as U+FFFD, except by `plan --csv`.
- Volumes have a decimal point and at most two places, and go up to 1,000,000 µl. Counts go up to a
  trillion.
