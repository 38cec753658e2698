# Reviews

## 2027-01-09, second review, at 96f0a80
No new bug, and six more gaps for the owner to decide. The first review's bug, below, is still there.

### What I tried
All of it was on the built program, where the first review didn't look.
- The estimates, against an outside model written from NOTES.md: 1,500 sessions that follow their
  plans on a simulated sequencer, with duplicates, missed wells, fresh libraries, shelving, and runs
  withdrawn and added again. In all 12,000 plans it agreed on the yields, each sample's next step,
  the depths and the warning of duplicates, and so it did on the runs to recount.
- Projects of 30 to 40 plates, where each plate is pooled with the last one's top-ups.
- Sheets with a byte order mark, in other encodings, or with ragged rows or oddly written numbers.
  Names that look like options or JSON, and run names that aren't UTF-8.
- Records from the first full build, edited by hand, or of 117 MB. Commands that were killed, hit a
  limit on file size or had no output. 30 `init`s at once, and 60 `mix`es on one tube by two paths.

### Gaps for the owner to decide
None of these breaks a rule in README.md or NOTES.md, but each could hurt. The worst are first. Tubes
hold 20 µl and targets are 1,000,000, unless it says otherwise.
1. **In a long project, each plate is rated weaker than the last, until most of it comes back
   short.** A well that got too little is topped up with the next plate. Its pipetting error is taken
   for its library's strength, and passed on to that whole plate. Nothing warns of it.
   - Take plates of 8 identical libraries, runs of 20,000,000 and a margin of 10%. Follow each plan,
     except that one new well in each plate gets half its volume. Plates 2 to 5 are rated at 1/2, 1/4,
     1/8 and 1/16 of plate 1. From plate 5 on, each run leaves eight samples short instead of one.
   - Random errors do it too. I took plates of 48, runs of 100,000,000, a margin of 20%, libraries
     that vary by 20% and pipetting that varies by 15%, and averaged ten projects. Plate 30 is rated
     at under 5% of its true strength beside plate 1, and 40 of its samples come back short, against
     13 of plate 2's. With pipetting that varies by 10%, it's rated at 17%, and 18 come back short.
2. **Pools are numbered afresh after each `mix`, so the wrong one can be recorded.** With a, b and c
   all tagged AAAAAA, the plan gives them pools 1, 2 and 3. Pipette those, and repeat README.md's
   `plan --csv > pools.csv` before each `mix`. `--pool 2` then takes c's liquid instead of b's, and
   says only "with 1 sample". A recorded pool can't be corrected. Keeping the first file avoids it.
3. **Keeping half of one small tube can cost the whole margin, and nearly double the reads.** With
   runs of 40,000,000 and a margin of 30%, add a sample that has 2 µl and needs 4,000,000, and nine
   that need 100,000. All get 1.00 µl and a whole run, with "room for a margin of only 0%". With 2.00 µl
   of the first, they'd need 22,000,000, as the plan itself says if a run is set to 39,000,000.
4. **A sample's target, tag or volume can't be corrected.** `samples` refuses it again, and no command
   changes a target. `reprep` can mend a tag or a volume, but forgets the library's duplicates and
   can't be undone. Used that way on the example's exhausted yew, it has yew pooled with no warning.
5. **A pool that's loaded a second time can't be added as a run of its own.** Under a new name, its
   counts are refused without volumes, and with them the liquid is taken again. Withdrawing the first
   run and adding the summed counts would do it, but README.md doesn't say so.
6. **`mix` merges pools if their column is renamed.** Change `pool` to `Pool no` in a plan of two
   pools whose tags are apart, and `mix` without `--pool` records both as one, for good.

Also, with the same control library in every run, `plan` takes 2 s for 1,000 runs, 28 s for 2,000 and
two minutes for 3,000. I don't count that as a bug, since no real tube would last that long.

## 2027-01-09, at 4ed5c13
One bug, which is small and very rare, and seven gaps for the owner to decide.

### What I tried
All of it was on the built program.
- 1,500 generated sessions, with 5,599 plans: steps from 0.01 to 1, margins, withdrawals, and counts
  and targets up to a trillion. An outside script checked the tags, steps, tubes, shortfalls, CSV,
  first depths and number of pools. Nothing was wrong, and nothing panicked.
- 30 odd sheets: separators, decimal commas, stray quotes, repeated headers and columns, and odd
  names, which also went from `plan --csv` into `mix`. And 16 values of `--volume-step`.
- Records that were cut short, empty or reached through a link, 40 commands at once, the plan piped
  into `mix`, the same counts twice, and two older builds, which both refused today's records.
- 10,000 samples in 1 to 10,000 pools, with coarse steps and margins. A plan took 1.3 to 3 s, or
  5.7 s with 1,000 runs that share libraries.

### Bug
**At the default step, a plan can print volumes that don't fit in a run, under a heading that says
they do.** After `init --run-reads 4000000`, add these samples and run `plan`:

    sample,tag,volume_ul,target_reads
    a,AAAAAA,40,660000
    b,CCCCCC,7.8,2587065
    c,GGGGGG,40,749000

- The right answer is a plan whose depth is that of its volumes (NOTES.md, rule 13), since "a sample
  has room in a pool if the rounded volumes fit in a run". Either two pools or 1.00, 3.90 and 1.13 µl
  would do. Those volumes need 4,000,000.5 reads.
- It prints one pool of 1.00, 3.92 and 1.13 µl, with "Sequence at least 4,000,000 reads" and no
  warning. Those volumes need 4,010,133. Even if all goes as forecast, c gets 747,107 of its 749,000
  and needs another run. It also takes over half of b's tube, which gains nothing.

I found this by a search, among pools whose depth is half a read over a run. The ticket for the step
says that the default changes no answer, so mending it means changing a few old answers.

### Gaps for the owner to decide
Each of these follows README.md or NOTES.md, but could hurt. The worst are first. Runs are of
4,000,000 reads and tubes hold 20 µl, unless it says otherwise.
1. **A step that the minimum isn't a multiple of can cost a run** (the first open question). With a
   step of 0.3, fresh samples that need 1,000,000 and 3,000,000 get two pools, though 1.20 and
   3.60 µl fit in one. So do 1,000,000 and 2,900,000 with a minimum of 0.5 and a step of 1.
2. **One missed well can condemn its own library.** a, b and c each give 100,000 reads from 1 µl,
   toward 2,000,000. Then 1 µl each of a and b give 0 and 4,000,000. a is listed to prepare afresh as
   too weak, with 18 µl left, while c is pooled.
3. **Missed wells aren't noticed if they're most of a pool,** as is easy in a small top-up. a to d
   each give 500,000 from 1 µl, toward 2,000,000, in runs of 8,000,000. Then a, b and e give 20, 20
   and 500,000. e is now rated 25,000 times as strong as c and d, and gets a run of its own. With 0
   for each 20, all five share a pool. Rule 8 reads as if it covered this, but the 1% rule doesn't.
4. **A tube is emptied where a little over half would do.** Fresh samples that need 10,000 and
   3,650,000 get 1.00 and 20.00 µl, though 1.00 and 10.43 fit in a run. If that run fails, the
   library is gone. No margin is set here, so this isn't the settled case of dealing again.
5. **A pool that was recorded wrongly can't be corrected.** If example/run1.csv has lost its last
   row, `add` records a pool of three. Even after `withdraw`, the whole sheet is refused under that
   name, and another name would take the liquid again. If it's cut inside its last number, 390,000
   usable reads are taken as 390, with no warning. `withdraw` and `add` can put that one right.
6. **Look-alike run names count the same reads twice.** That goes for `run1` and `run_1`, for `Été`
   and `été`, and for a name that ends in a no-break space, which prints like a plain one. Adding
   example/run1.csv under three names calls all four samples finished.
7. **Two limits in README.md give a wrong plan without a warning.** If r1 is mixed before r2 but
   counted after it, `withdraw r2` names no run to recount, and r1's duplicates can condemn the
   library as exhausted. And a library with 1/500 of the others' yield is rated at 86% of theirs
   after a run of its own, and is then given 2.33 µl beside their 1.00.
