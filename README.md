# topup

Adds up each sample's usable reads across sequencing runs, and plans the next pools from how each
library really performed. It prints what to pipette, and which samples to prepare afresh.

Build it with `stet build`, and put tmp/main on your PATH as `topup`. Then, in example/:

    $ topup init --run-reads 4000000
    $ topup samples samples.csv
    $ topup add run1 run1.csv
    Added 3,330,000 usable reads from run1.
    1 finished, 2 to sequence, 0 waiting for counts, 1 to prepare afresh.

    Pool 1: 6.31 µl. Sequence at least 949,321 reads (23.7% of a run).
    sample  tag     pipette µl  leaves µl  short by  share
    oak     AAAAAA        5.31      12.69   620,000  72.6%
    ash     CCCCCC        1.00      17.00   240,000  27.4%

    Prepare afresh:
    sample  short by  why
    yew      610,000  85.3% of its next reads would be duplicates

If a library isn't exhausted yet, but most of the reads that it still needs are forecast to be
duplicates, it's pooled and also listed under "Pooled, but may run out of new reads". Decide whether
to sequence it or prepare it afresh. A shallow run's optical duplicates can make this a false alarm.

A library that hasn't been sequenced is planned with a typical library's yield and losses. If half of
a typical library's reads are usable, a fresh one that lacks 1,000,000 is given 2,000,000. The
typical yield, which "too weak" also goes by, comes from the newest 8 libraries and any that tie
with them. A library is dated by the first run that sequenced it.

A plan keeps half of each tube for another try, if the pool fits in a run that way. If it doesn't,
the plan spares what it can: it takes the first of 60%, 70%, 80% and 90% of a tube that fits with
your whole margin, and only otherwise up to all of it.

Record a pool when you pipette it, so that the tubes' volumes stay right while it's being sequenced.
If you pipetted something else, edit the file first.

    $ topup plan --csv > pools.csv
    $ topup mix run2 pools.csv --pool 1
    $ topup add run2 run2.csv
    $ topup withdraw run2
    $ topup reprep fresh.csv
    $ topup status

A later run's duplicates may be repeats of a withdrawn run's reads, which can make a good library
look exhausted. `withdraw` names any such runs. Recount them without it, withdraw them and add them
again.

When you give up on a sample, `shelve` it. Plans then only name it, on their last line. Your own
pools may still include it, and its counts still count, so `unshelve` brings it back with nothing
lost.

## Commands
| Command | What it does | The file's columns |
|-|-|-|
| `init`, `set` | Start a project, or change its settings | |
| `samples FILE` | Add samples | `sample`, `tag`, `volume_ul`, `target_reads` |
| `plan` | Print the next pools. It changes nothing | |
| `mix RUN FILE` | Record a pipetted pool, and take its liquid | `sample`, `volume_ul`, and `pool` if it has several |
| `add RUN FILE` | Add a run's counts, and print the plan | `sample`, `reads`, `duplicates`, `usable_reads`, and `volume_ul` if you skipped `mix` |
| `withdraw RUN` | Take back a failed run's reads, but not its liquid | |
| `reprep FILE` | Replace libraries with fresh ones, keeping the reads so far | `sample`, `preparation` (2, then 3, …), `tag`, `volume_ul` |
| `shelve SAMPLE...`, `unshelve SAMPLE...` | Set samples aside, or bring them back | |
| `status` | Print the totals, tubes, yields and runs | |

Files are UTF-8, separated by commas, semicolons or tabs. A dual tag is written `ACGTACGT+TTGACCAA`.
`duplicates` are reads that repeat one from the same library, **in this run or an earlier one**.
`usable_reads` are what's left after removing those and whatever else you filter out.

The settings are `--run-reads` (pools are filled up to this, so give a cautious figure),
`--min-distance` (3 positions), `--min-volume` (1 µl) and `--max-duplicates` (50% of the next reads).

`--margin` (0 to 100, default 0) is a percentage that's added to the reads that each pool needs, so
that fewer samples come back short. A pool never asks for more than a run, and the plan says so
where that cuts the margin. If a pool of several samples would be cut, the samples are spread more
evenly over the same number of pools, provided that this makes the deepest such pool shallower.
Warnings are worked out without the margin, and so are volumes, except in sparing a tube.

`--close-enough` (50 to 100, default 100) is the percentage of its target at which a sample is
finished. Below the whole target, `status` calls it `close enough`. Unfinished samples are still
planned for the whole target.

`--volume-step` (0.01 to 1 µl, default 0.01) is the step that your pipette is set in. A plan rounds
each volume to the nearest step that's at least the minimum and that the tube holds. Its totals,
shares and depths, and which samples fit in a pool, go by the rounded volumes. A tube with no such
step is listed to prepare afresh. If the minimum is between two steps, a plan's volumes are scaled
from the higher one. `mix` and `add` record your volumes as given, whatever the step.

The records are kept in topup.json, or in the file that `--state` names.

It exits with 1 if it refuses your data, which changes nothing; with 2 for a wrong command line or
a file that can't be read or saved; and with 3 if it did the work but couldn't print.

## Limits
- Record an older library's pools before `reprep`. A pool that's recorded afterward takes its liquid
  from the fresh tube, and its duplicates count against the fresh library.
- A run's name that's retyped with other capitals (A to Z) or with spaces at either end is refused.
  Other look-alike names aren't caught, so the same counts can be added as `run1` and `run 1`.
- A count under 1% of its run's median reads per µl is taken for a missed well, and isn't used to
  compare runs. Nor does it count in its own library's yield, unless most of that library's counts
  are missed. So a truly very weak library can look stronger than it is after a run of its own.
- Missed wells aren't noticed when they're most of a pool, as is easy in a small top-up, because the
  median is then one of them. Unless they gave exactly 0, they're taken for true counts, and the
  pool's other libraries look far too strong.
- `status`'s reads per µl can drift between distant plates. Plates are compared through the top-ups
  that they share, so each top-up's pipetting error is passed on to all the later ones.
- For `withdraw`'s warning, "later" goes by the order in which pools were recorded, which `status`
  shows, and not by when they were sequenced or counted.
- Dealing the samples again for a margin looks only at depth. It can pair a weak library with a
  strong one, and take the weak one's whole tube.
- A coarse step makes the ratios rougher, so a pool can need more reads, and a plan more pools.
- An older topup either refuses records that this one has saved, or drops what it doesn't know of
  the step, the margin, close enough and shelving.

## What's proved
The proofs start from the values that were read from your files. They say what a command does if it
runs to its end, and not that it can't crash.

**Of every plan**
- Any two tags in a pool differ in at least the required number of positions.
- Every volume is a whole number of steps, and none is below the pipette's minimum or above what's
  left in the tube.
- Each sample is just one of these, and it's the first that applies:
  1. Shelved, if you've shelved it.
  2. Finished, if its usable reads have reached the share of its target that you set.
  3. Waiting, if it's in a pool that has no counts yet and hasn't been withdrawn.
  4. To prepare afresh, if its library has a fault. The reason given is a fault that it has: less
     than the pipette's minimum is left, in all or in whole steps, or it has been sequenced and gave
     no usable reads, is exhausted or is too weak. The last two are estimates that are only tested,
     except that a library with no duplicates is never called exhausted.
  5. Pooled, in exactly one pool.
- `plan --csv` has one line for each pooled sample, with its pool's number and its volume, and no
  others. The printed plan has a table for each pool under the same number, with a row for each of
  its samples: the name, the tag, the volume and what that leaves.
- A pool's shares and its depth, which is the reads that it needs, are worked out from its rounded
  volumes. That those same figures reach the printout is only tested.
- A pool's heading asks for its depth plus the margin, rounded up, or for one run if that's less.
  That one run is enough for the pool is only tested.
- The margin doesn't change whether a sample is to be pooled, what it needs, or how many pools those
  needs are grouped into. That the plan hands the needs on unchanged for grouping is only tested.
- Measuring out a pool spares a tube only if the pool then fits in a run with its whole margin, and
  never gives a greater depth than half of a tube would. Working out the volumes for each part of a
  tube, and that the plan measures out its pools with your settings, are only tested.

**Of each change to the records**
- A new pool, from `mix` or from `add`, is accepted if and only if its run's name is new, its samples
  are known, its tags are far enough apart, and each volume is between the pipette's minimum and
  what's left. A name isn't new if it differs from a recorded one only in the capitals A to Z or in
  plain spaces at either end.
- A pool is recorded with just the volumes given, and takes exactly those from the tubes. A run
  that's on record never takes liquid again.
- Counts are accepted if and only if they're for just the samples of a recorded pool that's waiting
  or withdrawn, and any volumes beside them are that pool's. They raise each total by exactly their
  usable reads, and change no tube.
- Withdrawing a run marks it withdrawn, lowers each total by exactly what it gave, and changes no
  tube.
- Recording a pool, adding counts or withdrawing a run changes no other run, and no tag, target or
  preparation.
- Adding a sample or a fresh library changes no other sample and no run.
- Shelving or unshelving a sample is accepted if and only if it's known and isn't in that state yet.
  It changes nothing else: no run, tube, target or setting, and no sample's place in the list.
  Pools, counts, withdrawals and fresh libraries never change whether a sample is shelved.
- Of the rows in its file, `mix` leaves out only those that name another pool, and it never takes
  rows from two pools.

**Of whatever any command saves,** compared with the records that it read
- Every pool stays on record with its volumes, and a new one keeps the rules about tags and volumes.
- Every run that's added has a new name, in the sense above.
- A run's counts stay as they are until it's withdrawn.
- No sample is dropped. Until it's prepared afresh, it keeps its tag, its tube never gains liquid,
  and the tube loses just what the pools on record gain.

## What's only tested
- The estimates: yields, that a missed well doesn't change how the other libraries' yields compare
  or lower its own while at least half of its counts are good, which libraries are typical, what an
  unsequenced library needs, the forecast of duplicates and its warning, whether a library is
  exhausted or too weak, and that the volumes finish the samples and fit in a run. They're tested on
  worked examples and a simulated sequencer, and not on a real lab's data.
- Which part of a tube a pool takes, that sparing one doesn't change which samples share a pool, and
  that a pool of several samples needs at most a read more than its heading asks for. Generated
  pools of fresh samples are compared with a plain model for these.
- That a volume goes to the nearest step, and up from halfway, and that volumes are scaled from the
  minimum in whole steps. The proofs would allow any step between the minimum and what's left.
- That samples share a pool where they can. The proofs would allow a pool for each.
- When the samples are dealt again, which pool each goes to and which grouping is kept. Generated
  plates of fresh samples are compared with a plain model for these.
- The line that says a margin was cut. Whether it's cut is proved, and so is the percentage for a
  depth of up to a run, but printing them is only tested.
- That a shelved sample's counts still go into the yields and the typical library, and that
  unshelving after other commands leaves the same records as never shelving. So are the order of
  the shelved names, and refusing a name that's given twice.
- Reading your files, and that each command makes the right change with their values and prints the
  plan for the right records. So are the layout of the tables, how a tag is spelled, and the rest of
  what's printed, including `status`. Generated sessions of the whole command are compared with a
  plain model for these, and there each planned pool that's tried has to be accepted by `mix`.
- That `withdraw` names just the later runs to recount, in order. The function that finds them is
  proved to find the right ones, but calling it and printing them are only tested.
- That the records read back as they were saved, and that `init` never overwrites them.
- That a refusal, a crash or a full disk leaves the records whole, and that two commands at once lose
  nothing.
- Size: 10,000 samples take up to about two seconds for each command, or three if they're dealt
  again for a margin. Twice as many unfinished samples take four times as long, and 1,000 runs that
  all share libraries take about four seconds.
