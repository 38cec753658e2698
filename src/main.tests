// Helpers for the tests in commands/, which run the real main on a simulated machine.
import server/scenarios { read_file, run_command, write_file }
import ./fixtures { counts_header, libraries_header, run_header, samples_header, volumes_header }

const four_trees = """
  oak,AAAAAA,20,1000000
  ash,CCCCCC,20,1000000
  elm,GGGGGG,20,1000000
  yew,TTTTTT,20,1000000
  """

const first_run = """
  oak,2,400000,8000,380000
  ash,2,800000,16000,760000
  elm,2,1900000,40000,1800000
  yew,2,900000,500000,390000
  """

// `settings` are the options for `init`, and the rest are the rows of sheets. The samples are in
// samples.csv. The runs are in 1.csv, 2.csv and so on, and are added as run1, run2 and so on.
pub data Project {
  settings: Text = "--run-reads 4000000",
  samples: Text = four_trees,
  runs: List<Text> = [],
}

pub const usual_project = Project {}

pub fn with_empty_folder(scene: fn()) { scenarios.run(main, autostart: false, scene: scene) }

// Runs the scene in this project, beside some sheets for the four trees.
pub fn with_project(project: Project, scene: fn()) {
  with_empty_folder(() => {
    write_file("more.csv", samples_header + "fir,AAAAAC,20,1000000\n")
    write_file("pool.csv", volumes_header + "oak,12\nash,1.5\n")
    write_file("fresh.csv", libraries_header + "yew,2,ACACAC,15\n")
    write_file("run1.csv", run_header + first_run)
    write_file("counts.csv", counts_header + "oak,800000,50000,700000\nash,200000,9000,180000\n")

    write_file("samples.csv", samples_header + project.samples)
    run_all(["init {project.settings}", "samples samples.csv"])
    for at, rows in project.runs {
      write_file("{at + 1}.csv", run_header + rows)
      _ = output_of("add run{at + 1} {at + 1}.csv")
    }

    scene()
  })
}

// Runs a command that has to succeed, and returns what it printed.
pub fn output_of(arguments: Str) -> Text {
  outcome = run_command(arguments)
  expect (outcome.exit_code, outcome.stderr) == (0, "")
  outcome.stdout
}

pub fn run_all(commands: [Text]) {
  for command in commands { _ = output_of(command) }
}

// Runs a command that has to be refused and to change nothing, and returns the reason.
pub fn refusal_of(arguments: Str) -> Text {
  before = read_file("topup.json")
  outcome = run_command(arguments)
  expect (outcome.exit_code, outcome.stdout) == (1, "")
  expect read_file("topup.json") == before
  outcome.stderr.trim_prefix("topup: ").trim()
}

// Returns the line of `status` for a sample or a run, with one space between its columns.
pub fn status_of(name: Str) -> Text {
  status = output_of("status")
  line = status.lines().first_where(each => each.starts_with("{name} ")) else panic("no {name}")
  line.words().list().join(" ")
}

// Fir is at 95% of its target, and box is one read below that.
pub const dragging_plate = Project {
  settings: "--run-reads 10000000 --margin 30 --close-enough 95",
  samples: """
    oak,AAAAAA,20,6000000
    ash,CCCCCC,20,5000000
    elm,GGGGGG,20,3000000
    fir,TTTTTT,20,4000000
    box,ACACAC,20,10000000
    yew,CACACA,20,1000000
    """,
  runs: [
    """
      oak,2,1000000,0,1000000
      ash,2,1000000,0,1000000
      elm,2,1000000,0,1000000
      fir,2,1900000,0,1900000
      box,2,9499999,0,9499999
      yew,2,0,0,0
      """,
    "fir,2,1900000,0,1900000",
  ],
}
