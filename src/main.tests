// These tests run the real main on a simulated machine.
import server/scenarios { read_file, run_command, write_file }
import ./fixtures { counts_header, libraries_header, run_header, samples_header, volumes_header }
import ./units { Microliters }

const four_trees = """
  oak,AAAAAA,20,1000000
  ash,CCCCCC,20,1000000
  elm,GGGGGG,20,1000000
  yew,TTTTTT,20,1000000
  """

const first_run = """
  oak,2,400000,8000,380000
  ash,2,800000,16000,760000
  elm,2,1900000,40000,1800000
  yew,2,900000,500000,390000
  """

// `settings` are the options for `init`, and the rest are the rows of sheets. The samples are in
// samples.csv. The runs are in 1.csv, 2.csv and so on, and are added as run1, run2 and so on.
pub data Project {
  settings: Text = "--run-reads 4000000",
  samples: Text = four_trees,
  runs: List<Text> = [],
}

pub const usual_project = Project {}

pub fn with_empty_folder(scene: fn()) { scenarios.run(main, autostart: false, scene: scene) }

// Runs the scene in this project, beside some sheets for the four trees.
pub fn with_project(project: Project, scene: fn()) {
  with_empty_folder(() => {
    write_file("more.csv", samples_header + "fir,AAAAAC,20,1000000\n")
    write_file("pool.csv", volumes_header + "oak,12\nash,1.5\n")
    write_file("fresh.csv", libraries_header + "yew,2,ACACAC,15\n")
    write_file("run1.csv", run_header + first_run)
    write_file("counts.csv", counts_header + "oak,800000,50000,700000\nash,200000,9000,180000\n")

    write_file("samples.csv", samples_header + project.samples)
    run_all(["init {project.settings}", "samples samples.csv"])
    for at, rows in project.runs {
      write_file("{at + 1}.csv", run_header + rows)
      _ = output_of("add run{at + 1} {at + 1}.csv")
    }

    scene()
  })
}

// Runs a command that has to succeed, and returns what it printed.
pub fn output_of(arguments: Str) -> Text {
  outcome = run_command(arguments)
  expect (outcome.exit_code, outcome.stderr) == (0, "")
  outcome.stdout
}

pub fn run_all(commands: [Text]) {
  for command in commands { _ = output_of(command) }
}

// Runs a command that has to be refused and to change nothing, and returns the reason.
pub fn refusal_of(arguments: Str) -> Text {
  before = read_file("topup.json")
  outcome = run_command(arguments)
  expect (outcome.exit_code, outcome.stdout) == (1, "")
  expect read_file("topup.json") == before
  outcome.stderr.trim_prefix("topup: ").trim()
}

// Returns the line of `status` for a sample or a run, with one space between its columns.
pub fn status_of(name: Str) -> Text {
  status = output_of("status")
  line = status.lines().first_where(each => each.starts_with("{name} ")) else panic("no {name}")
  line.words().list().join(" ")
}

test "a pool's heading has the margin, and says so if a run cuts it" with scenarios {
  project = Project {
    settings: "--run-reads 10000000",
    samples: """
      oak,AAAAAA,20,5000000
      ash,AAACCC,20,4000000
      elm,AAAACC,20,3000001
      """,
  }

  with_project(project, () => {
    _ = output_of("set --margin 30")
    expect output_of("plan") == """
      0 finished, 3 to sequence, 0 waiting for counts, 0 to prepare afresh.

      Pool 1: 2.25 µl. Sequence at least 10,000,000 reads (100.0% of a run).
      A run leaves room for a margin of only 11%.
      sample  tag     pipette µl  leaves µl   short by  share
      oak     AAAAAA        1.25      18.75  5,000,000  55.6%
      ash     AAACCC        1.00      19.00  4,000,000  44.4%

      Pool 2: 1.00 µl. Sequence at least 3,900,002 reads (39.0% of a run).
      sample  tag     pipette µl  leaves µl   short by   share
      elm     AAAACC        1.00      19.00  3,000,001  100.0%

      """
  })
}

test "a plan goes by the pipette's step, and a pool of my own needn't" with scenarios {
  with_project(usual_project, () => {
    _ = output_of("set --volume-step 0.5 --margin 30")
    expect output_of("add run1 run1.csv") == """
      Added 3,330,000 usable reads from run1.
      1 finished, 2 to sequence, 0 waiting for counts, 1 to prepare afresh.

      Pool 1: 6.50 µl. Sequence at least 1,265,170 reads (31.6% of a run).
      sample  tag     pipette µl  leaves µl  short by  share
      oak     AAAAAA        5.50      12.50   620,000  73.3%
      ash     CCCCCC        1.00      17.00   240,000  26.7%

      Prepare afresh:
      sample  short by  why
      yew      610,000  85.3% of its next reads would be duplicates

      """
    write_file("p.csv", volumes_header + "oak,5.31\nash,1.07\n")
    expect output_of("mix run2 p.csv") == "Recorded the pool for run2, with 2 samples.\n"
    expect status_of("run2") == "run2 2 6.38 waiting for counts"
  })
}

test "a sample has room in a pool only if the rounded volumes fit in a run" with scenarios {
  project = Project {
    settings: "--run-reads 6000000",
    samples: """
      oak,AAAAAA,20,1000000
      ash,CCCCCC,20,1250000
      elm,GGGGGG,20,1347000
      yew,TTTTTT,20,1600000
      """,
  }

  with_project(project, () => {
    _ = output_of("set --volume-step 0.1")
    expect output_of("plan") == """
      0 finished, 4 to sequence, 0 waiting for counts, 0 to prepare afresh.

      Pool 1: 5.20 µl. Sequence at least 5,388,000 reads (89.8% of a run).
      sample  tag     pipette µl  leaves µl   short by  share
      oak     AAAAAA        1.00      19.00  1,000,000  19.2%
      ash     CCCCCC        1.30      18.70  1,250,000  25.0%
      elm     GGGGGG        1.30      18.70  1,347,000  25.0%
      yew     TTTTTT        1.60      18.40  1,600,000  30.8%

      """
    _ = output_of("set --run-reads 5300000")
    expect output_of("plan --csv")
      == "pool,sample,volume_ul\n1,ash,1.00\n1,elm,1.10\n1,yew,1.30\n2,oak,1.00\n"
  })
}

// Returns a project of fresh samples a, b and so on, from each one's target and the microliters in
// its tube.
fn fresh_samples(settings: Str, samples: [(Int, Microliters)]) -> Project {
  known = ["a,AAAAAA", "b,CCCCCC", "c,GGGGGG"]
  var rows = ""
  for at, (target, left) in samples { rows.add("{known[at]},{left},{target}\n") }
  Project { settings, samples: rows }
}

test "a minimum that's between two steps doesn't cost a run" with scenarios {
  project =
    fresh_samples("--run-reads 4000000 --volume-step 0.3", [(1_000_000, 20), (3_000_000, 20)])
  with_project(project, () => {
    expect output_of("plan") == """
      0 finished, 2 to sequence, 0 waiting for counts, 0 to prepare afresh.

      Pool 1: 4.80 µl. Sequence at least 4,000,000 reads (100.0% of a run).
      sample  tag     pipette µl  leaves µl   short by  share
      a       AAAAAA        1.20      18.80  1,000,000  25.0%
      b       CCCCCC        3.60      16.40  3,000,000  75.0%

      """
  })
}

test "exactly halfway goes up at the default step too" with scenarios {
  project = fresh_samples("--run-reads 5000000", [(1_000_000, 20), (1_025_000, 20)])
  with_project(project, () => {
    expect output_of("plan") == """
      0 finished, 2 to sequence, 0 waiting for counts, 0 to prepare afresh.

      Pool 1: 2.03 µl. Sequence at least 2,030,000 reads (40.6% of a run).
      sample  tag     pipette µl  leaves µl   short by  share
      a       AAAAAA        1.00      19.00  1,000,000  49.3%
      b       CCCCCC        1.03      18.97  1,025,000  50.7%

      """
  })
}

// These volumes need 4,000,000.5 reads. With 3.92 µl of b they'd need 4,010,133.
test "a pool that just fills a run isn't given volumes that need more" with scenarios {
  project = fresh_samples("--run-reads 4000000", [(660_000, 40), (2_587_065, 7.8), (749_000, 40)])
  with_project(project, () => {
    expect output_of("plan").starts_with(
      "0 finished, 3 to sequence, 0 waiting for counts, 0 to prepare afresh.\n\n"
        + "Pool 1: 6.03 µl. Sequence at least 4,000,000 reads (100.0% of a run).\nsample "
    )
    expect output_of("plan --csv") == "pool,sample,volume_ul\n1,a,1.00\n1,b,3.90\n1,c,1.13\n"
  })
}

test "a tube isn't emptied where a little over half of it fits in a run" with scenarios {
  project = fresh_samples("--run-reads 4000000", [(10_000, 20), (3_650_000, 20)])
  with_project(project, () => {
    expect output_of("plan") == """
      0 finished, 2 to sequence, 0 waiting for counts, 0 to prepare afresh.

      Pool 1: 13.00 µl. Sequence at least 3,954,167 reads (98.9% of a run).
      sample  tag     pipette µl  leaves µl   short by  share
      a       AAAAAA        1.00      19.00     10,000   7.7%
      b       CCCCCC       12.00       8.00  3,650,000  92.3%

      """
    _ = output_of("set --margin 3")
    expect output_of("plan").ends_with("""
      Pool 1: 17.00 µl. Sequence at least 3,994,469 reads (99.9% of a run).
      sample  tag     pipette µl  leaves µl   short by  share
      a       AAAAAA        1.00      19.00     10,000   5.9%
      b       CCCCCC       16.00       4.00  3,650,000  94.1%

      """)

    // No part of the tube leaves room for this much.
    _ = output_of("set --margin 4")
    expect output_of("plan --csv") == "pool,sample,volume_ul\n1,a,1.00\n1,b,20.00\n"
  })
}

test "a tube is given up on if no step fits between the minimum and what's left" with scenarios {
  project = Project {
    settings: "--run-reads 1000 --volume-step 0.3",
    samples: """
      oak,AAAAAA,1.20,500
      ash,CCCCCC,1.19,500
      elm,GGGGGG,0.99,500
      """,
  }

  with_project(project, () => {
    expect output_of("plan") == """
      0 finished, 1 to sequence, 0 waiting for counts, 2 to prepare afresh.

      Pool 1: 1.20 µl. Sequence at least 500 reads (50.0% of a run).
      sample  tag     pipette µl  leaves µl  short by   share
      oak     AAAAAA        1.20       0.00       500  100.0%

      Prepare afresh:
      sample  short by  why
      ash          500  less than the pipette's minimum is left in whole steps
      elm          500  less than the pipette's minimum is left

      """

    // A finer pipette can still take the minimum from it.
    write_file("p.csv", volumes_header + "ash,1\n")
    _ = output_of("mix run1 p.csv")
  })
}

// Fir is at 95% of its target, and box is one read below that.
pub const dragging_plate = Project {
  settings: "--run-reads 10000000 --margin 30 --close-enough 95",
  samples: """
    oak,AAAAAA,20,6000000
    ash,CCCCCC,20,5000000
    elm,GGGGGG,20,3000000
    fir,TTTTTT,20,4000000
    box,ACACAC,20,10000000
    yew,CACACA,20,1000000
    """,
  runs: [
    """
      oak,2,1000000,0,1000000
      ash,2,1000000,0,1000000
      elm,2,1000000,0,1000000
      fir,2,1900000,0,1900000
      box,2,9499999,0,9499999
      yew,2,0,0,0
      """,
    "fir,2,1900000,0,1900000",
  ],
}

test "pools are evened out to make room for the margin, in the CSV too" with scenarios {
  with_project(dragging_plate, () => {
    expect output_of("plan") == """
      1 finished, 4 to sequence, 0 waiting for counts, 1 to prepare afresh.

      Pool 1: 19.00 µl. Sequence at least 9,930,556 reads (99.3% of a run).
      sample  tag     pipette µl  leaves µl   short by  share
      oak     AAAAAA       18.00       0.00  5,000,000  65.5%
      box     ACACAC        1.00      17.00    500,001  34.5%

      Pool 2: 3.00 µl. Sequence at least 7,800,000 reads (78.0% of a run).
      sample  tag     pipette µl  leaves µl   short by  share
      ash     CCCCCC        2.00      16.00  4,000,000  66.7%
      elm     GGGGGG        1.00      17.00  2,000,000  33.3%

      Prepare afresh:
      sample   short by  why
      yew     1,000,000  it gave no usable reads

      """
    expect output_of("plan --csv")
      == "pool,sample,volume_ul\n1,oak,18.00\n1,box,1.00\n2,ash,2.00\n2,elm,1.00\n"
  })
}

test "a margin doesn't make a sample need more than one run" with scenarios {
  (target, warning) = each((4_000_000, ""), (4_000_001, "Will need more than one run: fir\n"))
  with_project(usual_project, () => {
    write_file("s.csv", samples_header + "fir,ACACAC,20,{target}")
    run_all(["samples s.csv", "mix run1 run1.csv", "set --margin 30"])
    sections = output_of("plan").split_text("\n\n").list()
    expect sections[1].lines()[..2] == [
      "Pool 1: 1.00 µl. Sequence at least 4,000,000 reads (100.0% of a run).",
      "A run leaves room for a margin of only 0%.",
    ]

    expect sections[2..].join("") == warning
  })
}
