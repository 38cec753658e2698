// Recording pools with `mix`, and their counts with `add`.
import server/scenarios { read_file, write_file }
import ../fixtures { counts_header, run_header }
import ../main { output_of, refusal_of, run_all, status_of, usual_project, with_project }

test "mixing takes the liquid once, and no more than there is" with scenarios {
  with_project(usual_project, () => {
    expect output_of("mix run1 pool.csv") == "Recorded the pool for run1, with 2 samples.\n"
    expect refusal_of("mix run1 pool.csv") == "there is already a run called run1"
    expect refusal_of("mix run2 pool.csv")
      == "12.00 µl of oak is more than the 8.00 µl left in its tube"
  })
}

test "a pool that breaks a rule is refused, whether mix or add is to record it" with scenarios {
  command = each("mix", "add")
  (rows, reason) = each(
    ("oak,2\nbay,2", "there is no sample called bay"),
    ("oak,2\nash,0.99", "0.99 µl of ash is below the pipette's minimum of 1.00 µl"),
    ("oak,2\nash,20.01", "20.01 µl of ash is more than the 20.00 µl left in its tube"),
    ("oak,2\nash,2\nfir,2", "the tags of oak and fir differ in 1 position, and a pool needs 3"),
  )

  with_project(usual_project, () => {
    _ = output_of("samples more.csv")
    with_counts = rows.lines().map(row => "{row},9,0,9\n").join("")
    write_file("p.csv", run_header + with_counts)
    expect refusal_of("{command} run1 p.csv") == reason
  })
}

test "a plan's pools can be recorded one at a time from its CSV" with scenarios {
  with_project(usual_project, () => {
    _ = output_of("samples more.csv")
    sheet = output_of("plan --csv")
    expect sheet
      == "pool,sample,volume_ul\n1,oak,1.00\n1,ash,1.00\n1,elm,1.00\n1,yew,1.00\n2,fir,1.00\n"
    write_file("p.csv", sheet)
    expect refusal_of("mix run1 p.csv") == "p.csv: it has several pools, so choose one with --pool"
    expect refusal_of("mix run1 p.csv --pool 3") == "p.csv: it has no pool 3"
    expect output_of("mix run1 p.csv --pool 1") == "Recorded the pool for run1, with 4 samples.\n"
    expect output_of("mix run2 p.csv --pool 2") == "Recorded the pool for run2, with 1 sample.\n"
    expect status_of("fir") == "fir AAAAAC 0 1,000,000 19.00 - wait for run2"
  })
}

test "a row with no pool isn't left out of a sheet that has pools" with scenarios {
  with_project(usual_project, () => {
    write_file("p.csv", "pool,sample,volume_ul\n1,oak,2\n,ash,2\n2,elm,2\n")
    expect refusal_of("mix run1 p.csv --pool 1")
      == "p.csv: ash has no pool, though other samples do"
  })
}

test "reads add up across runs, whether or not the pool was recorded first" with scenarios {
  with_project(usual_project, () => {
    expect output_of("add run1 run1.csv").starts_with("Added 3,330,000 usable reads from run1.\n")
    _ = output_of("mix run2 pool.csv")
    expect status_of("run2") == "run2 2 13.50 waiting for counts"
    _ = output_of("add run2 counts.csv")
    expect status_of("oak").starts_with("oak AAAAAA 1,080,000 1,000,000 6.00")
    expect status_of("run2") == "run2 2 13.50 880,000 usable reads"
    expect refusal_of("add run1 run1.csv") == "the reads of run1 have already been added"
  })
}

test "volumes beside the counts of a recorded pool aren't taken again" with scenarios {
  with_project(usual_project, () => {
    _ = output_of("mix run1 run1.csv")
    _ = output_of("add run1 run1.csv")
    expect status_of("oak") == "oak AAAAAA 380,000 1,000,000 18.00 200,000 sequence"
  })
}

test "counts have to match their pool" with scenarios {
  with_project(usual_project, () => {
    expect refusal_of("add run1 counts.csv") == "no pool has been recorded for run1"
    _ = output_of("mix run1 pool.csv")
    expect refusal_of("add run1 run1.csv") == "the pool for run1 was recorded with 12.00 µl of oak"
    write_file("c.csv", counts_header + "oak,9,0,9")
    expect refusal_of("add run1 c.csv") == "ash was in the pool for run1, but has no counts"
    write_file("c.csv", counts_header + "oak,9,0,9\nash,9,0,9\nelm,9,0,9")
    expect refusal_of("add run1 c.csv") == "elm wasn't in the pool for run1"
    write_file("c.csv", run_header + "elm,2,9,0,9")
    expect refusal_of("add run1 c.csv") == "elm wasn't in the pool for run1"
  })
}

test "a run can't be recorded again with other capitals or stray spaces" with scenarios {
  retyped = each("Run1", "run1 ", " RUN1 ")
  (command, file) = each(("add", "run1.csv"), ("add", "counts.csv"), ("mix", "pool.csv"))
  steps = each("mix run1 run1.csv", "add run1 run1.csv", "add run1 run1.csv;withdraw run1")
  with_project(usual_project, () => {
    for step in steps.split(';') { _ = output_of(step) }
    expect refusal_of("{command} '{retyped}' {file}")
      == "there is already a run called \"run1\", "
        + "and \"{retyped}\" differs only in capitals or spaces"
  })
}

test "runs whose names differ in any other way are different" with scenarios {
  (first, second) = each(("run1", "run 1"), ("run 1", "run  1"), ("é", "É"), ("a", "a\u{a0}"))
  with_project(usual_project, () => {
    _ = output_of("add '{first}' run1.csv")
    _ = output_of("add '{second}' run1.csv")
  })
}

test "older records that hold two such names still work by each exact name" with scenarios {
  with_project(usual_project, () => {
    run_all(["add run1 run1.csv", "mix other run1.csv"])
    saved = read_file("topup.json") else panic("it was saved")
    write_file("topup.json", saved.replace(`"other"`, `"Run1"`))
    expect refusal_of("mix Run1 pool.csv") == "there is already a run called Run1"
    run_all(["add Run1 run1.csv", "withdraw run1", "add run1 run1.csv", "withdraw Run1"])

    expect status_of("oak").starts_with("oak AAAAAA 380,000 1,000,000 16.00")
    expect refusal_of("withdraw RUN1") == "no pool has been recorded for RUN1"
  })
}
