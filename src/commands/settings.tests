// Choosing the settings with `init`, and changing them with `set`.
import server/scenarios { read_file, run_command }
import ../main { output_of, usual_project, with_empty_folder, with_project }

test "init saves the settings given, and set keeps each one that it doesn't name" with scenarios {
  (option, was, now) = each(
    ("--run-reads 900", "700 reads", "900 reads"),
    ("--min-distance 4", "5 positions", "4 positions"),
    ("--min-volume 0.5", "2.50 µl", "0.50 µl"),
    ("--max-duplicates 30", "80%", "30%"),
    ("--margin 100", "margin of 20%", "margin of 100%"),
    ("--margin 0", "Pools get a margin of 20%.\n", ""),
    ("--close-enough 50", "95%", "50%"),
    ("--close-enough 100", "A sample is finished at 95% of its target.\n", ""),
    ("--volume-step 1", "0.10 µl", "1.00 µl"),
    ("--volume-step 0.01", "The pipette is set in steps of 0.10 µl.\n", ""),
  )

  chosen = """
    A run gives 700 reads.
    Tags in a pool differ in at least 5 positions.
    The pipette's minimum is 2.50 µl.
    A library is exhausted once over 80% of its next reads would be duplicates.
    Pools get a margin of 20%.
    A sample is finished at 95% of its target.
    The pipette is set in steps of 0.10 µl.

    """

  with_empty_folder(() => {
    expect output_of(
      "init --run-reads 700 --min-distance 5 --min-volume 2.5 --max-duplicates 80 "
        + "--margin 20 --close-enough 95 --volume-step 0.1"
    ) == chosen
    expect output_of("status").starts_with(chosen)
    expect output_of("set {option}") == chosen.replace(was, now)
    expect output_of("status").starts_with(chosen.replace(was, now))
  })
}

test "set changes only the settings that it names, and the plan follows" with scenarios {
  with_project(usual_project, () => {
    _ = output_of("samples more.csv")
    _ = output_of("set --run-reads 5000000 --max-duplicates 80")
    expect output_of("set --min-distance 1 --min-volume 2.5") == """
      A run gives 5,000,000 reads.
      Tags in a pool differ in at least 1 position.
      The pipette's minimum is 2.50 µl.
      A library is exhausted once over 80% of its next reads would be duplicates.

      """
    expect output_of("plan --csv").ends_with("1,yew,2.50\n1,fir,2.50\n")
  })
}

test "a setting that's out of range is a usage error" with scenarios {
  option = each("--run-reads 0", "--min-distance 0", "--min-volume 0", "--max-duplicates 100")
  with_project(usual_project, () => { expect run_command("set {option}").exit_code == 2 })
}

test "a percentage has to be a whole number in its range" with scenarios {
  command = each("set", "--state b.json init --run-reads 9")
  option = each(
    "--margin -1",
    "--margin 101",
    "--margin 2.5",
    "--close-enough 49",
    "--close-enough 101",
    "--close-enough 95.5",
  )
  with_project(usual_project, () => {
    before = read_file("topup.json")
    expect run_command("{command} {option}").exit_code == 2
    expect read_file("topup.json") == before and read_file("b.json") is none
  })
}

test "a step has to be from 0.01 to 1, with at most two decimal places" with scenarios {
  command = each("set", "--state b.json init --run-reads 9")
  step = each("0", "-0.1", "0.005", "0.015", "1.01", "tenth")
  with_project(usual_project, () => {
    before = read_file("topup.json")
    outcome = run_command("{command} --volume-step {step}")
    expect (outcome.exit_code, outcome.stdout) == (2, "") and outcome.stderr.contains("volume-step")
    expect read_file("topup.json") == before and read_file("b.json") is none
  })
}
