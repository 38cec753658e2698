// Worked plans that turn on missed wells, or on the typical library.
import server/scenarios { write_file }
import ../fixtures { libraries_header, numbered_tag, run_header }
import ../main { Project, output_of, run_all, status_of, usual_project, with_project }

// Returns the rows for a run that took the same volume of each sample, and lost none of its reads.
fn usable_rows(volume: Int, counts: [(Text, Int)]) -> Text {
  counts.map(((name, reads)) => "{name},{volume},{reads},0,{reads}\n").join("")
}

// Sample x is all that ties two plates. Every other count is a million reads from 2 µl.
fn two_plates(first_reads_of_x: Int) -> Project {
  Project {
    settings: "--run-reads 20000000",
    samples: """
      a1,AAAAAA,20,2000000
      a2,CCCCCC,20,2000000
      a3,GGGGGG,20,2000000
      a4,TGTGTG,20,2000000
      x,TTTTTT,20,2000000
      b1,ACACAC,20,2000000
      b2,CACACA,20,2000000
      """,
    runs: [
      usable_rows(2, a_million_each("a1 a2 a3 a4") + [("x", first_reads_of_x)]),
      usable_rows(2, a_million_each("x b1 b2")),
    ],
  }
}

fn a_million_each(names: Str) -> List<(Text, Int)> {
  names.words().map(name => ("{name}", 1_000_000))
}

test "a well that was all but missed doesn't condemn the next plate" with scenarios {
  with_project(two_plates(first_reads_of_x: 20), () => {
    expect output_of("plan") == """
      0 finished, 7 to sequence, 0 waiting for counts, 0 to prepare afresh.

      Pool 1: 7.00 µl. Sequence at least 7,000,000 reads (35.0% of a run).
      sample  tag     pipette µl  leaves µl   short by  share
      a1      AAAAAA        1.00      17.00  1,000,000  14.3%
      a2      CCCCCC        1.00      17.00  1,000,000  14.3%
      a3      GGGGGG        1.00      17.00  1,000,000  14.3%
      a4      TGTGTG        1.00      17.00  1,000,000  14.3%
      x       TTTTTT        1.00      15.00    999,980  14.3%
      b1      ACACAC        1.00      17.00  1,000,000  14.3%
      b2      CACACA        1.00      17.00  1,000,000  14.3%

      """
  })
}

test "a count of exactly 1% of the median still compares two plates" with scenarios {
  with_project(two_plates(first_reads_of_x: 10_000), () => {
    expect output_of("plan") == """
      0 finished, 4 to sequence, 0 waiting for counts, 3 to prepare afresh.

      Pool 1: 4.00 µl. Sequence at least 4,000,000 reads (20.0% of a run).
      sample  tag     pipette µl  leaves µl   short by  share
      a1      AAAAAA        1.00      17.00  1,000,000  25.0%
      a2      CCCCCC        1.00      17.00  1,000,000  25.0%
      a3      GGGGGG        1.00      17.00  1,000,000  25.0%
      a4      TGTGTG        1.00      17.00  1,000,000  25.0%

      Prepare afresh:
      sample   short by  why
      x         990,000  what's left in the tube is too little for its yield
      b1      1,000,000  what's left in the tube is too little for its yield
      b2      1,000,000  what's left in the tube is too little for its yield

      """
  })
}

test "one missed well doesn't condemn a good library, but two out of three do" with scenarios {
  project = Project {
    samples: "a,AAAAAA,20,2000000\nb,CCCCCC,20,2000000\nc,GGGGGG,20,2000000",
    runs: [usable_rows(1, [("a", 100_000), ("b", 100_000), ("c", 100_000)])],
  }

  with_project(project, () => {
    write_file("2.csv", run_header + usable_rows(1, [("a", 0), ("b", 4_000_000)]))
    write_file("3.csv", run_header + usable_rows(1, [("a", 0), ("c", 3_800_000)]))
    expect output_of("add run2 2.csv") == """
      Added 4,000,000 usable reads from run2.
      1 finished, 2 to sequence, 0 waiting for counts, 0 to prepare afresh.

      Pool 1: 2.00 µl. Sequence at least 3,800,000 reads (95.0% of a run).
      sample  tag     pipette µl  leaves µl   short by  share
      a       AAAAAA        1.00      17.00  1,900,000  50.0%
      c       GGGGGG        1.00      18.00  1,900,000  50.0%

      """

    // The four microliters that weren't missed gave 4,300,000 reads.
    expect status_of("a") == "a AAAAAA 100,000 2,000,000 18.00 1,075,000 sequence"
    expect output_of("add run3 3.csv") == """
      Added 3,800,000 usable reads from run3.
      2 finished, 0 to sequence, 0 waiting for counts, 1 to prepare afresh.

      Prepare afresh:
      sample   short by  why
      a       1,900,000  what's left in the tube is too little for its yield

      """
  })
}

// The newest are r1 and r2, and then all of the q's, which tie. p1 dates from the first run.
test "a fresh library is planned like the newest ones, however many came before" with scenarios {
  first: List<(Text, Int)> =
    List.filled_by(14, at => ("p{at + 1}", if at == 0 { 600_000 } else { 1_200_000 }))
  second: List<(Text, Int)> =
    List.filled_by(8, at => ("q{at + 1}", if at == 0 { 600_000 } else { 1_040_000 + 40_000 * at }))
  names = (first + second).map(count => count.0) + ["r1", "r2", "fresh"]
  rows = List.filled_by(names.size, at => "{names[at]},{numbered_tag(at)},20,1000000\n")
  project = Project {
    settings: "--run-reads 60000000",
    samples: rows.join(""),
    runs: [
      usable_rows(1, first),
      usable_rows(1, second + [("p1", 1_200_000)]),
      usable_rows(1, [("q1", 300_000), ("r1", 1_000_000), ("r2", 1_100_000)]),
    ],
  }

  with_project(project, () => {
    expect output_of("plan") == """
      23 finished, 2 to sequence, 0 waiting for counts, 0 to prepare afresh.

      Pool 1: 5.92 µl. Sequence at least 1,100,400 reads (1.8% of a run).
      sample  tag           pipette µl  leaves µl   short by  share
      q1      AAAAAATTTGGG        1.00      17.00    100,000   9.1%
      fresh   AAACCCGGGAAA        4.92      15.08  1,000,000  90.9%

      """
  })
}

test "a fresh library is planned with a typical library's losses" with scenarios {
  with_project(usual_project, () => {
    write_file(
      "c.csv",
      run_header + """
        oak,2,1000000,0,400000
        ash,2,1000000,0,500000
        elm,4,2000000,0,1800000
        yew,2,0,0,0
        """,
    )
    write_file("f.csv", libraries_header + "yew,2,TTTTTT,20")
    run_all(["set --run-reads 10000000", "add run1 c.csv", "reprep f.csv"])

    expect output_of("plan") == """
      1 finished, 3 to sequence, 0 waiting for counts, 0 to prepare afresh.

      Pool 1: 4.50 µl. Sequence at least 4,500,000 reads (45.0% of a run).
      sample  tag     pipette µl  leaves µl   short by  share
      oak     AAAAAA        1.50      16.50    600,000  33.3%
      ash     CCCCCC        1.00      17.00    500,000  22.2%
      yew     TTTTTT        2.00      18.00  1,000,000  44.4%

      """
  })
}
