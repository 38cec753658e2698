# Notes

README.md explains the words that are used here.

## Rules that must always hold
1. Tags in one pool differ in at least the required number of positions, in my own pools too.
2. I'm never told to pipette less than the pipette's minimum, or more than is left in the tube, and
   a pool of my own that does either is refused.
3. Withdrawing a run removes exactly its reads, and never gives back the liquid that it used.
4. A run's reads are counted once, and its liquid is taken from the tubes once, even if I retype its
   name with other capitals or stray spaces.
5. No unfinished sample is forgotten: it's in one pool, waiting for a run that's still out, listed
   to prepare afresh for a fault that its library has, or listed as shelved.
6. A command that's refused or interrupted leaves my records whole, and two at once lose nothing.
7. The printed plan and `plan --csv` give me the same pools, with the same numbers and volumes.
8. A missed well never changes the ratios of the other libraries' yields, and doesn't lower its own
   library's yield while at least half of that library's counts are good.
9. A margin never costs me another run: it never adds a pool, asks for more than a run, or changes
   which samples are pooled. Sparing a tube, by taking 60% to 90% of it and not all, never costs me
   a pool or any of my margin.
10. A sample is called finished only while its usable reads reach the share of its target that I
    set.
11. Shelving loses nothing: after unshelving, my totals, tubes and plan are as if I'd never shelved.
12. Every volume in a plan is a whole number of steps, and the plan's shares and depths are those of
    the volumes that it prints.
13. A pool of several samples never needs more than its heading asks for, beyond one read of
    rounding.

## Other rules

### Estimates
- **Yields** allow for how deeply each run was sequenced, through the libraries that runs share.
  Groups of libraries that no run ties together are taken to be equally strong on average. `status`
  shows reads per µl in an average run.
- **A run that read nothing at all** hasn't sequenced its libraries, and its wells are neither good
  nor missed.
- **A missed well** includes any count of 0, and those counts are part of the run's median. Exactly
  1% of the median isn't missed. A missed well that's left out of its library's yield is also left
  out of the average run. It always counts in its sample's total, and in its library's duplicates
  and usable share, which is the library's usable reads over all of its reads.
- **The typical library** is a median among the samples' current libraries that have given usable
  reads, finished or not, even if only from missed wells. Its usable share comes from all of them,
  however old. For its yield, a library is dated by the first counted run that sequenced it, in
  `status`'s order, even if its well was missed there. If there's no such library, a fresh one needs
  just its shortfall.
- **The median** of an even number of values is halfway between the middle two.
- **A library is too weak** if its whole tube would fall short in a pool where a typical library
  reached the same whole target from the pipette's minimum, which isn't raised to a step for this.
  Both are judged by their usable reads per µl so far.
- **The share that's close enough** is compared exactly, with no rounding.

### Plans
- **Tags** are compared over the positions that both have, and a dual tag's differences are added.
- **Grouping** places the neediest samples first, each in the first pool with room, so the number of
  pools isn't always the least possible. A sample that needs more than a run gets a whole one. Room
  and dealing again go by the volumes on half of a tube or on all of it, and on no part between.
- **A margin that's cut** is printed as the run's spare reads, as a percentage of the depth, rounded
  down. If that would happen to a pool of several samples, all pooled samples are dealt again into
  as many empty pools, neediest first, with ties in list order. Each goes to the pool with the least
  total need among those whose tags and room allow it, and a need counts as one run at most. Ties go
  to the lowest number, and totals within a ten-trillionth of each other are tied. The new grouping
  is kept only if every sample found a place and its deepest pool of several samples is shallower.
- **Volumes** are as small as their ratios allow, and diluting the pool for loading is left to the
  lab. Each is rounded once, to a step. Halfway goes up, and so does a volume within a
  ten-trillionth of halfway. Rounding or the pipette's minimum can take it past half of its tube.

### Commands and files
- A file for `mix` gives a pool for every row or for none, and lists each sample once.
- Sample names are exact: `PHYB` isn't `phyB`.
- When a retyped run's name is refused, the message names the recorded run. A run's exact name
  always works, even in records that hold such a pair.
- If a run had counts, `withdraw` names each later counted run that has duplicates for a library
  they share, which means the same sample and preparation.
- A shelved sample in my own pool needs counts like any other.
- `shelve` and `unshelve` change nothing if a name is unknown, given twice or already in that state,
  and name the first such. No name, or a blank one, is a wrong command line.
- A control character in a name is printed as U+FFFD, except by `plan --csv`.
- Volumes have a decimal point and at most two places, and go up to 1,000,000 µl. Counts go up to a
  trillion.
