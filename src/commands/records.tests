// The saved records: which file they're in, older and damaged ones, races and crashes.
import server/scenarios {
  CommandResult, check_all_or_nothing, check_concurrent, read_file, run_command, write_file,
}
import ../main { output_of, refusal_of, status_of, usual_project, with_project }

table Step | arguments: Str {
  samples  | "samples more.csv"
  mix      | "mix run2 pool.csv"
  add      | "add run1 run1.csv"
  withdraw | "withdraw run0"
  reprep   | "reprep fresh.csv"
  shelve   | "shelve oak yew"
  set      | "set --min-volume 2"
  status   | "status"
}

test "samples are saved, and a second init can't erase them" with scenarios {
  with_project(usual_project, () => {
    expect refusal_of("init --run-reads 5") == "topup.json already exists"
    expect status_of("oak") == "oak AAAAAA 0 1,000,000 20.00 - sequence"
  })
}

test "--state chooses the project" with scenarios {
  with_project(usual_project, () => {
    expect run_command("--state b.json status") == CommandResult {
      exit_code: 2,
      stderr: "topup: b.json doesn't exist. Start a project with `topup init`\n",
    }

    expect output_of("--state b.json init --run-reads 9 --min-volume 0.5").contains("is 0.50 µl")
    expect not output_of("--state b.json status").contains("oak")
  })
}

test "every command keeps to the project that --state names" with scenarios {
  with_project(usual_project, () => {
    before = read_file("topup.json")
    expect run_command("--state b.json samples more.csv") == CommandResult {
      exit_code: 2,
      stderr: "topup: b.json doesn't exist. Start a project with `topup init`\n",
    }

    _ = output_of("--state b.json init --run-reads 4000000")
    expect output_of("--state b.json plan") == "No samples yet.\n"
    expect output_of("--state b.json plan --csv") == "pool,sample,volume_ul\n"
    _ = output_of("--state b.json samples samples.csv")
    _ = output_of("--state b.json add run0 run1.csv")
    _ = output_of("--state b.json {each(Step.all).arguments}")
    expect read_file("topup.json") == before
  })
}

test "records from before margins, shelving and steps open with the defaults" with scenarios {
  with_project(usual_project, () => {
    write_file(
      "topup.json",
      `{"settings": {"run_reads": 900, "min_distance": 3, "min_volume": 1.00, "max_duplicates": 50},`
        + `"samples": {"oak": {"target": 900, "library": {"tag": "AAAAAA", "left": 18.00},`
        + `"preparation": 1}}, "runs": {}}`,
    )
    expect output_of("status").contains("would be duplicates.\n\nsample ")
    expect output_of("plan").contains(
      "afresh.\n\nPool 1: 1.00 µl. Sequence at least 900 reads (100.0% of a run).\nsample "
    )
  })
}

test "damaged records are reported and never overwritten" with scenarios {
  with_project(usual_project, () => {
    write_file("topup.json", `{"settings":`)
    outcome = run_command(each("status", "samples more.csv"))
    expect outcome.exit_code == 2 and outcome.stderr.starts_with("topup: topup.json is damaged: ")
    expect read_file("topup.json") == `{"settings":`
  })
}

test "records whose counts don't match their pool are reported as damaged" with scenarios {
  with_project(usual_project, () => {
    _ = output_of("add run1 run1.csv")
    (before, after) = (read_file("topup.json") else panic("it was saved")).cut_text(`"counted": {`)
    stray = `"counted": {"fir": {"reads": 1, "duplicates": 0, "usable": 1},`
    write_file("topup.json", before + stray + (after else panic("run1 was counted")))
    expect run_command("plan").stderr.starts_with("topup: topup.json is damaged: ")
  })
}

test "two commands at once act as if one ran after the other" with scenarios {
  with_project(usual_project, () => {
    _ = output_of("add run0 run1.csv")
    check_concurrent(each(Step.all).arguments, each(Step.all).arguments)
  })
}

test "whatever fails, the records are the old ones or the new ones" with scenarios {
  with_project(usual_project, () => {
    _ = output_of("add run0 run1.csv")
    check_all_or_nothing(each(Step.all).arguments)
  })
}
