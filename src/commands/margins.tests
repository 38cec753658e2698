// Worked plans with a margin.
import server/scenarios { write_file }
import ../fixtures { samples_header }
import ../main { Project, dragging_plate, output_of, run_all, usual_project, with_project }

test "a pool's heading has the margin, and says so if a run cuts it" with scenarios {
  project = Project {
    settings: "--run-reads 10000000",
    samples: """
      oak,AAAAAA,20,5000000
      ash,AAACCC,20,4000000
      elm,AAAACC,20,3000001
      """,
  }

  with_project(project, () => {
    _ = output_of("set --margin 30")
    expect output_of("plan") == """
      0 finished, 3 to sequence, 0 waiting for counts, 0 to prepare afresh.

      Pool 1: 2.25 µl. Sequence at least 10,000,000 reads (100.0% of a run).
      A run leaves room for a margin of only 11%.
      sample  tag     pipette µl  leaves µl   short by  share
      oak     AAAAAA        1.25      18.75  5,000,000  55.6%
      ash     AAACCC        1.00      19.00  4,000,000  44.4%

      Pool 2: 1.00 µl. Sequence at least 3,900,002 reads (39.0% of a run).
      sample  tag     pipette µl  leaves µl   short by   share
      elm     AAAACC        1.00      19.00  3,000,001  100.0%

      """
  })
}

test "pools are evened out to make room for the margin, in the CSV too" with scenarios {
  with_project(dragging_plate, () => {
    expect output_of("plan") == """
      1 finished, 4 to sequence, 0 waiting for counts, 1 to prepare afresh.

      Pool 1: 19.00 µl. Sequence at least 9,930,556 reads (99.3% of a run).
      sample  tag     pipette µl  leaves µl   short by  share
      oak     AAAAAA       18.00       0.00  5,000,000  65.5%
      box     ACACAC        1.00      17.00    500,001  34.5%

      Pool 2: 3.00 µl. Sequence at least 7,800,000 reads (78.0% of a run).
      sample  tag     pipette µl  leaves µl   short by  share
      ash     CCCCCC        2.00      16.00  4,000,000  66.7%
      elm     GGGGGG        1.00      17.00  2,000,000  33.3%

      Prepare afresh:
      sample   short by  why
      yew     1,000,000  it gave no usable reads

      """
    expect output_of("plan --csv")
      == "pool,sample,volume_ul\n1,oak,18.00\n1,box,1.00\n2,ash,2.00\n2,elm,1.00\n"
  })
}

test "a margin doesn't make a sample need more than one run" with scenarios {
  (target, warning) = each((4_000_000, ""), (4_000_001, "Will need more than one run: fir\n"))
  with_project(usual_project, () => {
    write_file("s.csv", samples_header + "fir,ACACAC,20,{target}")
    run_all(["samples s.csv", "mix run1 run1.csv", "set --margin 30"])
    sections = output_of("plan").split_text("\n\n").list()
    expect sections[1].lines()[..2] == [
      "Pool 1: 1.00 µl. Sequence at least 4,000,000 reads (100.0% of a run).",
      "A run leaves room for a margin of only 0%.",
    ]

    expect sections[2..].join("") == warning
  })
}
