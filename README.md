# topup

A lab sequences many samples together, and some always come back with too few reads. topup is a
command that keeps each sample's total across runs, and plans the next mixture from how each sample
really performed. It tells you what to pipette, and which samples to prepare afresh.

## The words it uses
- A **read** is one piece of DNA that the sequencer has read, and a **run** is one use of the
  sequencer. A **duplicate** repeats a read from the same library, *in this run or an earlier one*.
  **Usable reads** are what's left after you remove duplicates and whatever else you filter out.
- A **sample** is one plant's DNA, and its **target** is the number of usable reads that you want.
  A **plate** is a batch of samples that you start together.
- A **library** is a sample that has been prepared for sequencing, and is kept in a tube. Its
  **tag** is a short sequence that tells its reads from those of other libraries. Its **yield** is
  the number of reads that a microliter of it gives.
- A **pool** is a mixture of libraries for one run, and a **top-up** is a pool for samples that are
  still short. A sample's **need** is the number of reads that should finish it, counting those that
  won't be usable. A pool's **depth** is the number of reads that meets all of its samples' needs.
- A library is **exhausted** when too many of its next reads would be duplicates. It's **too weak**
  when its whole tube is too little for its yield. You then **prepare it afresh**, which means
  making a new library from the same sample.
- A **missed well** is a library that the pipette all but left out of a pool. topup assumes one
  where a library gives under 1% of its run's median reads per µl.

## From a plate to its top-up
Build the program with `stet build`, and put tmp/main on your PATH as `topup`. Then follow along in
a copy of the folder example/.

Start a project by saying how many reads a run gives, and list your samples. The records are kept in
topup.json, or in the file that `--state` names.

    $ topup init --run-reads 4000000
    A run gives 4,000,000 reads.
    Tags in a pool differ in at least 3 positions.
    The pipette's minimum is 1.00 µl.
    A library is exhausted once over 50% of its next reads would be duplicates.
    $ cat samples.csv
    sample,tag,volume_ul,target_reads
    oak,AAAAAA,20,1000000
    ash,CCCCCC,20,1000000
    elm,GGGGGG,20,1000000
    yew,TTTTTT,20,1000000
    $ topup samples samples.csv
    Added 4 samples.

Ask for a plan. Nothing is known of these libraries yet, so it takes the same volume of each.

    $ topup plan
    0 finished, 4 to sequence, 0 waiting for counts, 0 to prepare afresh.

    Pool 1: 4.00 µl. Sequence at least 4,000,000 reads (100.0% of a run).
    sample  tag     pipette µl  leaves µl   short by  share
    oak     AAAAAA        1.00      19.00  1,000,000  25.0%
    ash     CCCCCC        1.00      19.00  1,000,000  25.0%
    elm     GGGGGG        1.00      19.00  1,000,000  25.0%
    yew     TTTTTT        1.00      19.00  1,000,000  25.0%

Record the pool with `mix` when you pipette it, so that the tubes' volumes stay right while it's
being sequenced. If you pipetted something else, edit pools.csv first.

    $ topup plan --csv > pools.csv
    $ topup mix run1 pools.csv --pool 1
    Recorded the pool for run1, with 4 samples.

When the counts come back, add them. This prints the next plan.

    $ cat run1.csv
    sample,reads,duplicates,usable_reads
    oak,400000,8000,380000
    ash,800000,16000,760000
    elm,1900000,40000,1800000
    yew,900000,500000,390000
    $ topup add run1 run1.csv
    Added 3,330,000 usable reads from run1.
    1 finished, 2 to sequence, 0 waiting for counts, 1 to prepare afresh.

    Pool 1: 6.31 µl. Sequence at least 949,321 reads (23.7% of a run).
    sample  tag     pipette µl  leaves µl  short by  share
    oak     AAAAAA        5.31      13.69   620,000  72.6%
    ash     CCCCCC        1.00      18.00   240,000  27.4%

    Prepare afresh:
    sample  short by  why
    yew      610,000  85.3% of its next reads would be duplicates

Elm is finished. Oak gets more liquid than ash, since it's further from its target and has half the
yield. Yew's library is exhausted, so make a second one and record it. Yew keeps the reads that it
has, and joins the top-up.

    $ cat fresh.csv
    sample,preparation,tag,volume_ul
    yew,2,ACACAC,15
    $ topup reprep fresh.csv
    Recorded 1 fresh library.
    $ topup plan
    1 finished, 3 to sequence, 0 waiting for counts, 0 to prepare afresh.

    Pool 1: 8.78 µl. Sequence at least 1,592,265 reads (39.8% of a run).
    sample  tag     pipette µl  leaves µl  short by  share
    oak     AAAAAA        5.31      13.69   620,000  43.3%
    ash     CCCCCC        1.00      18.00   240,000  16.3%
    yew     ACACAC        2.47      12.53   610,000  40.3%

Pipette and sequence the top-up in the same way. It finishes the plate.

    $ topup plan --csv > pools.csv
    $ topup mix run2 pools.csv --pool 1
    Recorded the pool for run2, with 3 samples.
    $ topup add run2 run2.csv
    Added 1,520,000 usable reads from run2.
    4 finished, 0 to sequence, 0 waiting for counts, 0 to prepare afresh.
    $ topup status
    A run gives 4,000,000 reads.
    Tags in a pool differ in at least 3 positions.
    The pipette's minimum is 1.00 µl.
    A library is exhausted once over 50% of its next reads would be duplicates.

    sample  tag        usable     target  left µl   reads/µl  next
    oak     AAAAAA  1,030,000  1,000,000    13.69    255,307  finished
    ash     CCCCCC  1,015,000  1,000,000    18.00    513,669  finished
    elm     GGGGGG  1,800,000  1,000,000    19.00  1,217,548  finished
    yew     ACACAC  1,005,000  1,000,000    12.53    486,799  finished

    run   samples  used µl  outcome
    run1        4     4.00  3,330,000 usable reads
    run2        3     8.78  1,520,000 usable reads

## Commands
| Command | What it does | The file's columns |
|-|-|-|
| `init`, `set` | Start a project, or change its settings | |
| `samples FILE` | Add samples | `sample`, `tag`, `volume_ul`, `target_reads` |
| `plan` | Print the next pools. It changes nothing | |
| `mix RUN FILE` | Record a pipetted pool, and take its liquid | `sample`, `volume_ul`, and `pool` if it has several |
| `add RUN FILE` | Add a run's counts, and print the plan | `sample`, `reads`, `duplicates`, `usable_reads`, and `volume_ul` if you skipped `mix` |
| `withdraw RUN` | Take back a failed run's reads, but not its liquid | |
| `reprep FILE` | Replace libraries with fresh ones, keeping the reads so far | `sample`, `preparation` (2, then 3, …), `tag`, `volume_ul` |
| `shelve SAMPLE...`, `unshelve SAMPLE...` | Set samples aside, or bring them back | |
| `status` | Print the totals, tubes, yields and runs | |

Files are UTF-8, separated by commas, semicolons or tabs. A dual tag is written `ACGTACGT+TTGACCAA`.
A tube's `volume_ul` is what can be pipetted from it, so leave out any dead volume. Counts have to
cover exactly the samples in their pool, so remove any row such as Undetermined.

**If a run fails,** `withdraw` it. You can give it new counts later, which takes no more liquid. A
later run's duplicates may be repeats of the withdrawn reads, which can make a good library look
exhausted. `withdraw` names any such runs, but doesn't adjust their counts. Recount them without it,
withdraw them and add them again.

**If you give up on a sample,** `shelve` it. Plans then only name it, on their last line. Your own
pools may still include it, and its counts still count, so `unshelve` brings it back with nothing
lost.

A command exits with 1 if it refuses your data, which changes nothing. It exits with 2 for a wrong
command line or a file that can't be read or saved. It exits with 3 if it did the work but couldn't
print.

## Settings
Give these to `init`, or change them later with `set`.

| Option | Default | What it means |
|-|-|-|
| `--run-reads` | | A run gives this many reads. Pools are filled up to it, so give a cautious figure. |
| `--min-distance` | 3 | Tags in one pool have to differ in at least this many positions. |
| `--min-volume` | 1 | This is the least that your pipette can measure, in µl. |
| `--volume-step` | 0.01 | Your pipette is set in **steps** of this many µl, from 0.01 to 1. |
| `--max-duplicates` | 50 | A library is exhausted once more than this percentage of its very next reads would be duplicates. |
| `--margin` | 0 | This percentage, up to 100, is the **margin** that's added to each pool's depth, so that fewer samples come back short. |
| `--close-enough` | 100 | A sample is finished at this percentage of its target, from 50 to 100. Below the whole target, `status` calls it `close enough`. Unfinished samples are still planned for the whole target. |

## How a plan is made
**It estimates each sample's need.** A library that has been sequenced goes by its own yield, losses
and duplicates. Missed wells aren't used to compare runs, and don't count in their own library's
yield unless most of its wells were missed. Any other library is planned with a typical one's yield
and losses. If half of a typical library's reads are usable, a fresh one that lacks 1,000,000 needs
2,000,000. The typical yield, which "too weak" also goes by, comes from the newest 8 libraries and
any that tie with them.

If a library isn't exhausted yet, but the rest of its need is forecast to pass `--max-duplicates`,
it's pooled and also listed under "Pooled, but may run out of new reads". Decide whether to sequence
it or prepare it afresh. A shallow run's optical duplicates can make this a false alarm.

**It groups the samples into pools.** A sample has room in a pool if the pool then fits in a run.
A pool never asks for more than a run, and the plan says so where that cuts the margin. If a pool of
several samples would be cut, the samples are dealt again over the same number of pools, provided
that this makes the deepest such pool shallower. Room and warnings are worked out without the
margin.

**It measures out each pool.** It keeps half of each tube for another try, if the pool fits in a run
that way. Otherwise it spares what it can: it takes the first of 60%, 70%, 80% and 90% of a tube
that fits with your whole margin, or else up to all of it. The margin changes a pool's volumes in no
other way.

Each volume is rounded to the nearest step that's at least the pipette's minimum and that the tube
holds. A tube with no such step is listed to prepare afresh. If the minimum is between two steps,
the volumes are scaled from the higher one. Totals, shares, depths and room all go by the rounded
volumes. Your own volumes, in `mix` and `add`, needn't be whole steps.

## Limits
**In recording**
- Record all of a plan's pools from one CSV, since a new plan numbers them afresh.
- A recorded pool can't be corrected, nor can a sample's target. A tag or a tube's volume can be
  replaced only by `reprep`.
- For a pool that's loaded twice, withdraw the run and add the summed counts.
- `mix` takes a file whose `pool` column is renamed as one pool.
- Record an older library's pools before `reprep`. A pool that's recorded afterward takes its liquid
  from the fresh tube, and its duplicates count against the fresh library.
- A run's name that's retyped with other capitals (A to Z) or with spaces at either end is refused.
  Other look-alike names aren't caught, so the same counts can be added as `run1` and `run 1`.
- For `withdraw`'s warning, "later" goes by the order in which pools were recorded, which `status`
  shows, and not by when they were sequenced or counted.
- An older topup either refuses records that this one has saved, or drops what it doesn't know of
  the step, the margin, close enough and shelving.

**In the estimates**
- A truly very weak library is taken for a missed well. So it can look stronger than it is after a
  run of its own.
- Missed wells aren't noticed when they're most of a pool, as is easy in a small top-up, because the
  median is then one of them. Unless they gave exactly 0, they're taken for true counts, and the
  pool's other libraries look far too strong.
- `status`'s reads per µl can drift between distant plates. Plates are compared through the top-ups
  that they share, so each top-up's pipetting error is passed on to all the later ones.

**In the plans**
- Keeping half of a small tube can cost the margin.
- Room is judged as each sample joins a pool, so samples that would fit together can be split.
- Dealing the samples again for a margin looks only at depth. It can pair a weak library with a
  strong one, and take the weak one's whole tube.
- A coarse step makes the ratios rougher, so a pool can need more reads, and a plan more pools.

## What's proved
The compiler has proved these rules for every input. The proofs start from the values that were read
from your files. They say what a command does if it runs to its end, and not that it can't crash.

**Of every plan**
- Any two tags in a pool differ in at least the required number of positions.
- Every volume is a whole number of steps, and none is below the pipette's minimum or above what's
  left in the tube.
- Each sample is just one of these, and it's the first that applies:
  1. Shelved, if you've shelved it.
  2. Finished, if its usable reads have reached the share of its target that you set.
  3. Waiting, if it's in a pool that has no counts yet and hasn't been withdrawn.
  4. To prepare afresh, if its library has a fault. The reason given is a fault that it has: less
     than the pipette's minimum is left, in all or in whole steps, or it has been sequenced and gave
     no usable reads, is exhausted or is too weak. The last two are estimates that are only tested,
     except that a library with no duplicates is never called exhausted.
  5. Pooled, in exactly one pool.
- `plan --csv` has one line for each pooled sample, with its pool's number and its volume, and no
  others. The printed plan has a table for each pool under the same number, with a row for each of
  its samples: the name, the tag, the volume and what that leaves.
- A pool's shares and its depth are worked out from its rounded volumes. That those same figures
  reach the printout is only tested.
- A pool's heading asks for its depth plus the margin, rounded up, or for one run if that's less.
  That one run is enough for the pool is only tested.
- The margin doesn't change whether a sample is to be pooled, what it needs, or how many pools those
  needs are grouped into. That the plan hands the needs on unchanged for grouping is only tested.
- Measuring out a pool spares a tube only if the pool then fits in a run with its whole margin, and
  never gives a greater depth than half of a tube would. Working out the volumes for each part of a
  tube, and that the plan measures out its pools with your settings, are only tested.

**Of each change to the records**
- A new pool, from `mix` or from `add`, is accepted if and only if its run's name is new, its samples
  are known, its tags are far enough apart, and each volume is between the pipette's minimum and
  what's left. A name isn't new if it differs from a recorded one only in the capitals A to Z or in
  plain spaces at either end.
- A pool is recorded with just the volumes given, and takes exactly those from the tubes. A run
  that's on record never takes liquid again.
- Counts are accepted if and only if they're for just the samples of a recorded pool that's waiting
  or withdrawn, and any volumes beside them are that pool's. They raise each total by exactly their
  usable reads, and change no tube.
- Withdrawing a run marks it withdrawn, lowers each total by exactly what it gave, and changes no
  tube.
- Recording a pool, adding counts or withdrawing a run changes no other run, and no tag, target or
  preparation.
- Adding a sample or a fresh library changes no other sample and no run.
- Shelving or unshelving a sample is accepted if and only if it's known and isn't in that state yet.
  It changes nothing else: no run, tube, target or setting, and no sample's place in the list.
  Pools, counts, withdrawals and fresh libraries never change whether a sample is shelved.
- Of the rows in its file, `mix` leaves out only those that name another pool, and it never takes
  rows from two pools.

**Of whatever any command saves,** compared with the records that it read
- Every pool stays on record with its volumes, and a new one keeps the rules about tags and volumes.
- Every run that's added has a new name, in the sense above.
- A run's counts stay as they are until it's withdrawn.
- No sample is dropped. Until it's prepared afresh, it keeps its tag, its tube never gains liquid,
  and the tube loses just what the pools on record gain.

## What's only tested
- The estimates are tested on worked examples and a simulated sequencer, and not on a real lab's
  data. They include the yields, the rules for missed wells, which libraries are typical, what an
  unsequenced library needs, the forecast of duplicates and its warning, and whether a library is
  exhausted or too weak. The same tests check that the volumes finish the samples and fit in a run.
- Generated pools of fresh samples are compared with a plain model, which is a second and simpler
  version of the rules. That checks which part of a tube a pool takes, that sparing one doesn't
  change which samples share a pool, and that a pool of several samples needs at most a read more
  than its heading asks for.
- Tests check that a volume goes to the nearest step, and up from halfway, and that volumes are
  scaled from the minimum in whole steps. The proofs would allow any step between the minimum and
  what's left.
- Generated plates of fresh samples are compared with a plain model of the grouping. That checks
  that samples share a pool where they can, though the proofs would allow a pool for each. It also
  checks where each sample goes when they're dealt again, and which grouping is kept.
- Printing the line that says a margin was cut is only tested. Whether it's cut is proved, and so is
  the percentage for a depth of up to a run.
- Tests check that a shelved sample's counts still go into the yields and the typical library, and
  that unshelving after other commands leaves the same records as never shelving. They also check
  the order of the shelved names, and that a name that's given twice is refused.
- Generated sessions of the whole command are compared with a plain model of the records. That
  checks that your files are read correctly, and that each command makes the right change and prints
  the plan for the right records. It also checks the layout of the tables, how a tag is spelled and
  the rest of what's printed, and that `mix` accepts each planned pool that's tried.
- Tests check that `withdraw` names just the later runs to recount, in order. The function that
  finds them is proved to find the right ones, but calling it and printing them are only tested.
- Tests check that the records read back as they were saved, that `init` never overwrites them, that
  a refusal, a crash or a full disk leaves them whole, and that two commands at once lose nothing.
- A script takes 10,000 samples through the built program. Timed by hand, each command takes up to
  about two seconds, or three if the samples are dealt again for a margin. Twice as many unfinished
  samples take four times as long, and 1,000 runs that all share libraries take about four seconds.
