// Worked plans that turn on the pipette's step, or on how much of a tube is taken.
import server/scenarios { write_file }
import ../fixtures { volumes_header }
import ../main { Project, output_of, status_of, usual_project, with_project }
import ../units { Microliters }

test "a plan goes by the pipette's step, and a pool of my own needn't" with scenarios {
  with_project(usual_project, () => {
    _ = output_of("set --volume-step 0.5 --margin 30")
    expect output_of("add run1 run1.csv") == """
      Added 3,330,000 usable reads from run1.
      1 finished, 2 to sequence, 0 waiting for counts, 1 to prepare afresh.

      Pool 1: 6.50 µl. Sequence at least 1,265,170 reads (31.6% of a run).
      sample  tag     pipette µl  leaves µl  short by  share
      oak     AAAAAA        5.50      12.50   620,000  73.3%
      ash     CCCCCC        1.00      17.00   240,000  26.7%

      Prepare afresh:
      sample  short by  why
      yew      610,000  85.3% of its next reads would be duplicates

      """
    write_file("p.csv", volumes_header + "oak,5.31\nash,1.07\n")
    expect output_of("mix run2 p.csv") == "Recorded the pool for run2, with 2 samples.\n"
    expect status_of("run2") == "run2 2 6.38 waiting for counts"
  })
}

test "a sample has room in a pool only if the rounded volumes fit in a run" with scenarios {
  project = Project {
    settings: "--run-reads 6000000",
    samples: """
      oak,AAAAAA,20,1000000
      ash,CCCCCC,20,1250000
      elm,GGGGGG,20,1347000
      yew,TTTTTT,20,1600000
      """,
  }

  with_project(project, () => {
    _ = output_of("set --volume-step 0.1")
    expect output_of("plan") == """
      0 finished, 4 to sequence, 0 waiting for counts, 0 to prepare afresh.

      Pool 1: 5.20 µl. Sequence at least 5,388,000 reads (89.8% of a run).
      sample  tag     pipette µl  leaves µl   short by  share
      oak     AAAAAA        1.00      19.00  1,000,000  19.2%
      ash     CCCCCC        1.30      18.70  1,250,000  25.0%
      elm     GGGGGG        1.30      18.70  1,347,000  25.0%
      yew     TTTTTT        1.60      18.40  1,600,000  30.8%

      """
    _ = output_of("set --run-reads 5300000")
    expect output_of("plan --csv")
      == "pool,sample,volume_ul\n1,ash,1.00\n1,elm,1.10\n1,yew,1.30\n2,oak,1.00\n"
  })
}

test "a tube is given up on if no step fits between the minimum and what's left" with scenarios {
  project = Project {
    settings: "--run-reads 1000 --volume-step 0.3",
    samples: """
      oak,AAAAAA,1.20,500
      ash,CCCCCC,1.19,500
      elm,GGGGGG,0.99,500
      """,
  }

  with_project(project, () => {
    expect output_of("plan") == """
      0 finished, 1 to sequence, 0 waiting for counts, 2 to prepare afresh.

      Pool 1: 1.20 µl. Sequence at least 500 reads (50.0% of a run).
      sample  tag     pipette µl  leaves µl  short by   share
      oak     AAAAAA        1.20       0.00       500  100.0%

      Prepare afresh:
      sample  short by  why
      ash          500  less than the pipette's minimum is left in whole steps
      elm          500  less than the pipette's minimum is left

      """

    // A finer pipette can still take the minimum from it.
    write_file("p.csv", volumes_header + "ash,1\n")
    _ = output_of("mix run1 p.csv")
  })
}

// Returns a project of fresh samples a, b and so on, from each one's target and the microliters in
// its tube.
fn fresh_samples(settings: Str, samples: [(Int, Microliters)]) -> Project {
  known = ["a,AAAAAA", "b,CCCCCC", "c,GGGGGG"]
  var rows = ""
  for at, (target, left) in samples { rows.add("{known[at]},{left},{target}\n") }
  Project { settings, samples: rows }
}

test "a minimum that's between two steps doesn't cost a run" with scenarios {
  project =
    fresh_samples("--run-reads 4000000 --volume-step 0.3", [(1_000_000, 20), (3_000_000, 20)])
  with_project(project, () => {
    expect output_of("plan") == """
      0 finished, 2 to sequence, 0 waiting for counts, 0 to prepare afresh.

      Pool 1: 4.80 µl. Sequence at least 4,000,000 reads (100.0% of a run).
      sample  tag     pipette µl  leaves µl   short by  share
      a       AAAAAA        1.20      18.80  1,000,000  25.0%
      b       CCCCCC        3.60      16.40  3,000,000  75.0%

      """
  })
}

test "exactly halfway goes up at the default step too" with scenarios {
  project = fresh_samples("--run-reads 5000000", [(1_000_000, 20), (1_025_000, 20)])
  with_project(project, () => {
    expect output_of("plan") == """
      0 finished, 2 to sequence, 0 waiting for counts, 0 to prepare afresh.

      Pool 1: 2.03 µl. Sequence at least 2,030,000 reads (40.6% of a run).
      sample  tag     pipette µl  leaves µl   short by  share
      a       AAAAAA        1.00      19.00  1,000,000  49.3%
      b       CCCCCC        1.03      18.97  1,025,000  50.7%

      """
  })
}

// These volumes need 4,000,000.5 reads. With 3.92 µl of b they'd need 4,010,133.
test "a pool that just fills a run isn't given volumes that need more" with scenarios {
  project = fresh_samples("--run-reads 4000000", [(660_000, 40), (2_587_065, 7.8), (749_000, 40)])
  with_project(project, () => {
    expect output_of("plan").starts_with(
      "0 finished, 3 to sequence, 0 waiting for counts, 0 to prepare afresh.\n\n"
        + "Pool 1: 6.03 µl. Sequence at least 4,000,000 reads (100.0% of a run).\nsample "
    )
    expect output_of("plan --csv") == "pool,sample,volume_ul\n1,a,1.00\n1,b,3.90\n1,c,1.13\n"
  })
}

test "a tube isn't emptied where a little over half of it fits in a run" with scenarios {
  project = fresh_samples("--run-reads 4000000", [(10_000, 20), (3_650_000, 20)])
  with_project(project, () => {
    expect output_of("plan") == """
      0 finished, 2 to sequence, 0 waiting for counts, 0 to prepare afresh.

      Pool 1: 13.00 µl. Sequence at least 3,954,167 reads (98.9% of a run).
      sample  tag     pipette µl  leaves µl   short by  share
      a       AAAAAA        1.00      19.00     10,000   7.7%
      b       CCCCCC       12.00       8.00  3,650,000  92.3%

      """
    _ = output_of("set --margin 3")
    expect output_of("plan").ends_with("""
      Pool 1: 17.00 µl. Sequence at least 3,994,469 reads (99.9% of a run).
      sample  tag     pipette µl  leaves µl   short by  share
      a       AAAAAA        1.00      19.00     10,000   5.9%
      b       CCCCCC       16.00       4.00  3,650,000  94.1%

      """)

    // No part of the tube leaves room for this much.
    _ = output_of("set --margin 4")
    expect output_of("plan --csv") == "pool,sample,volume_ul\n1,a,1.00\n1,b,20.00\n"
  })
}
