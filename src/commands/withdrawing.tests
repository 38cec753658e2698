// Taking back a run with `withdraw`.
import server/scenarios
import ../main { Project, output_of, refusal_of, run_all, status_of, usual_project, with_project }

test "withdrawing takes back a run's reads and not its liquid" with scenarios {
  with_project(usual_project, () => {
    run_all(["add run1 run1.csv", "mix run2 pool.csv", "add run2 counts.csv", "withdraw run1"])

    expect status_of("oak").starts_with("oak AAAAAA 700,000 1,000,000 6.00")
    expect status_of("elm").starts_with("elm GGGGGG 0 1,000,000 18.00")
    expect status_of("run1") == "run1 4 8.00 withdrawn"
    expect refusal_of("withdraw run1") == "run1 has already been withdrawn"
    expect refusal_of("withdraw run3") == "no pool has been recorded for run3"
  })
}

test "a withdrawn pool can be sequenced again without more liquid" with scenarios {
  with_project(usual_project, () => {
    run_all(["mix run1 run1.csv", "withdraw run1", "add run1 run1.csv"])
    expect status_of("oak").starts_with("oak AAAAAA 380,000 1,000,000 18.00")
  })
}

// The second run repeated reads from the first.
const oak_run_twice = Project {
  settings: "--run-reads 10000000",
  samples: "oak,AAAAAA,20,3000000",
  runs: ["oak,2,2000000,360000,1600000", "oak,2,500000,180000,300000"],
}

test "withdrawing names the later runs that may count its reads as duplicates" with scenarios {
  with_project(oak_run_twice, () => {
    expect output_of("withdraw run1") == """
      Withdrew run1. Its reads no longer count, and its liquid stays used.
      These runs may count repeats of its reads as duplicates: run2. Recount them, withdraw them and add them again.
      0 finished, 0 to sequence, 0 waiting for counts, 1 to prepare afresh.

      Prepare afresh:
      sample   short by  why
      oak     2,700,000  62.1% of its next reads would be duplicates

      """
  })
}

test "the runs to recount are listed safely, in the order of their pools" with scenarios {
  with_project(oak_run_twice, () => {
    run_all(["add a\u{202e} 2.csv", "withdraw run2", "add run2 2.csv"])
    expect output_of("withdraw run1").contains(" as duplicates: run2, a\u{fffd}. Recount ")
  })
}

test "withdrawing the last run names no others" with scenarios {
  with_project(oak_run_twice, () => {
    expect output_of("withdraw run2") == """
      Withdrew run2. Its reads no longer count, and its liquid stays used.
      0 finished, 1 to sequence, 0 waiting for counts, 0 to prepare afresh.

      Pool 1: 1.00 µl. Sequence at least 2,863,054 reads (28.6% of a run).
      sample  tag     pipette µl  leaves µl   short by   share
      oak     AAAAAA        1.00      15.00  1,400,000  100.0%

      """
  })
}
