// Setting samples aside with `shelve`, and bringing them back with `unshelve`.
import server/scenarios { read_file, run_command, write_file }
import ../fixtures { counts_header }
import ../main {
  dragging_plate, output_of, refusal_of, run_all, status_of, usual_project, with_project,
}

test "shelved samples are only shelved, and are named last in list order" with scenarios {
  with_project(dragging_plate, () => {
    expect output_of("shelve yew box") == "Shelved 2 samples.\n"
    expect refusal_of("unshelve box oak") == "oak isn't shelved"
    expect output_of("status") == """
      A run gives 10,000,000 reads.
      Tags in a pool differ in at least 3 positions.
      The pipette's minimum is 1.00 µl.
      A library is exhausted once over 50% of its next reads would be duplicates.
      Pools get a margin of 30%.
      A sample is finished at 95% of its target.

      sample  tag        usable      target  left µl   reads/µl  next
      oak     AAAAAA  1,000,000   6,000,000    18.00    500,000  sequence
      ash     CCCCCC  1,000,000   5,000,000    18.00    500,000  sequence
      elm     GGGGGG  1,000,000   3,000,000    18.00    500,000  sequence
      fir     TTTTTT  3,800,000   4,000,000    16.00    950,000  close enough
      box     ACACAC  9,499,999  10,000,000    18.00  4,750,000  shelved
      yew     CACACA          0   1,000,000    18.00          0  shelved

      run   samples  used µl  outcome
      run1        6    12.00  14,399,999 usable reads
      run2        1     2.00  1,900,000 usable reads

      """
    expect output_of("withdraw run2") == """
      Withdrew run2. Its reads no longer count, and its liquid stays used.
      0 finished, 4 to sequence, 0 waiting for counts, 0 to prepare afresh, 2 shelved.

      Pool 1: 3.50 µl. Sequence at least 9,100,000 reads (91.0% of a run).
      sample  tag     pipette µl  leaves µl   short by  share
      oak     AAAAAA        2.50      15.50  5,000,000  71.4%
      elm     GGGGGG        1.00      17.00  2,000,000  28.6%

      Pool 2: 4.62 µl. Sequence at least 7,931,369 reads (79.3% of a run).
      sample  tag     pipette µl  leaves µl   short by  share
      ash     CCCCCC        3.62      14.38  4,000,000  65.6%
      fir     TTTTTT        1.00      15.00  2,100,000  34.4%

      Shelved: box, yew

      """
    expect output_of("unshelve box") == "Unshelved 1 sample.\n"
  })
}

test "one wrong name shelves or unshelves nothing" with scenarios {
  (command, reason) = each(
    ("shelve oak bay", "there is no sample called bay"),
    ("shelve oak Ash", "there is no sample called Ash"),
    ("shelve oak ash oak", "oak is named twice"),
    ("shelve oak yew", "yew is already shelved"),
    ("unshelve yew bay", "there is no sample called bay"),
    ("unshelve yew yew", "yew is named twice"),
  )

  with_project(usual_project, () => {
    _ = output_of("shelve yew")
    expect refusal_of(command) == reason
  })
}

test "shelving no samples is a usage error" with scenarios {
  with_project(usual_project, () => {
    expect run_command(each("shelve", "unshelve")).exit_code == 2
  })
}

test "whatever is recorded meanwhile, unshelving leaves all as if nothing had been shelved"
    with scenarios {
  steps = [
    "add run1 run1.csv",
    "mix run2 pool.csv",
    "reprep fresh.csv",
    "add run2 counts.csv",
    "withdraw run1",
  ]

  names = each("oak", "yew", "elm ash")
  (from, to) = each((0, 1), (0, 2), (1, 3), (2, 4), (0, 5))
  with_project(usual_project, () => {
    write_file("never.json", read_file("topup.json") else panic("it was saved"))
    for at, step in steps[..to] {
      if at == from { _ = output_of("shelve {names}") }
      _ = output_of(step)
      _ = output_of("--state never.json {step}")
    }

    _ = output_of("unshelve {names}")
    expect read_file("topup.json") == read_file("never.json")
  })
}

test "a pool needs a shelved sample's counts, which count as any others do" with scenarios {
  with_project(usual_project, () => {
    run_all(["shelve ash", "mix run1 pool.csv"])
    write_file("c.csv", counts_header + "oak,9,0,9")
    expect refusal_of("add run1 c.csv") == "ash was in the pool for run1, but has no counts"

    // Only ash has usable reads, so the others are planned with its losses of a half.
    write_file("c.csv", counts_header + "oak,9,0,0\nash,3000,0,1500")
    expect output_of("add run1 c.csv").contains(" Sequence at least 4,000,000 reads ")
    expect status_of("ash") == "ash CCCCCC 1,500 1,000,000 18.50 2,000 shelved"
  })
}
