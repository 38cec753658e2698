// Listing samples with `samples`, and replacing their libraries with `reprep`.
import server/scenarios { write_file }
import ../fixtures { libraries_header, run_header, samples_header }
import ../main { output_of, refusal_of, run_all, status_of, usual_project, with_project }

test "a sheet with one known sample adds none" with scenarios {
  with_project(usual_project, () => {
    write_file("s.csv", samples_header + "fir,ACGT,5,9\noak,ACGT,5,9\n")
    expect refusal_of("samples s.csv") == "there is already a sample called oak"
  })
}

test "a bad sheet is refused with its name and line" with scenarios {
  with_project(usual_project, () => {
    write_file("s.csv", samples_header + "fir,ACGT,5,9\nfir,ACGT,5,9\n")
    expect refusal_of("samples s.csv") == "s.csv: line 3: fir is listed twice"
  })
}

test "samples whose names differ only in capitals are different plants" with scenarios {
  with_project(usual_project, () => {
    write_file("s.csv", samples_header + "PHYB,ACACAC,20,9\nphyB,CACACA,20,9")
    expect output_of("samples s.csv") == "Added 2 samples.\n"
  })
}

// U+009B starts an escape sequence, and U+202E turns the rest of its line around.
test "a name can't send control characters to the terminal" with scenarios {
  name = each("x\u{9b}2J", "x\u{202e}y")
  with_project(usual_project, () => {
    write_file("s.csv", samples_header + "{name},ACACAC,20,9000000")
    write_file("c.csv", run_header + "{name},1,9,0,9")
    for step in [
      "samples s.csv",
      "plan",
      "mix {name} c.csv",
      "status",
      "add {name} c.csv",
      "withdraw {name}",
      "shelve {name}",
      "plan",
    ] {
      expect output_of(step).chars.all(each => each == '\n' or not each.is_unsafe_to_print())
    }
  })
}

test "a fresh library keeps its sample's reads, and starts with a clean record" with scenarios {
  with_project(usual_project, () => {
    _ = output_of("add run1 run1.csv")
    expect status_of("yew") == "yew TTTTTT 390,000 1,000,000 18.00 450,000 prepare afresh"
    expect output_of("reprep fresh.csv") == "Recorded 1 fresh library.\n"
    expect status_of("yew") == "yew ACACAC 390,000 1,000,000 15.00 - sequence"
    _ = output_of("withdraw run1")
    expect status_of("yew") == "yew ACACAC 0 1,000,000 15.00 - sequence"
  })
}

test "counts that arrive after a fresh library belong to the old one" with scenarios {
  with_project(usual_project, () => {
    run_all(["mix run1 run1.csv", "reprep fresh.csv", "add run1 run1.csv"])

    expect status_of("yew") == "yew ACACAC 390,000 1,000,000 15.00 - sequence"
  })
}

test "a fresh library is recorded once, and only for a known sample" with scenarios {
  with_project(usual_project, () => {
    _ = output_of("reprep fresh.csv")
    expect refusal_of("reprep fresh.csv") == "the next preparation of yew is number 3"
    write_file("f.csv", libraries_header + "oak,2,ACGT,9\nfir,2,ACGT,9")
    expect refusal_of("reprep f.csv") == "there is no sample called fir"
  })
}
