// Which samples a plan pools, waits for, calls finished, warns of or gives up on.
import server/scenarios { read_file, write_file }
import ../fixtures { run_header, samples_header }
import ../main { output_of, status_of, usual_project, with_project }

// By Lander-Waterman, oak needs 689,589 more reads and ash 259,522. Oak has half of ash's yield.
test "adding a run prints the next pool and what to prepare afresh" with scenarios {
  plan = """
    1 finished, 2 to sequence, 0 waiting for counts, 1 to prepare afresh.

    Pool 1: 6.31 µl. Sequence at least 949,321 reads (23.7% of a run).
    sample  tag     pipette µl  leaves µl  short by  share
    oak     AAAAAA        5.31      12.69   620,000  72.6%
    ash     CCCCCC        1.00      17.00   240,000  27.4%

    Prepare afresh:
    sample  short by  why
    yew      610,000  85.3% of its next reads would be duplicates

    """

  with_project(usual_project, () => {
    expect output_of("add run1 run1.csv") == "Added 3,330,000 usable reads from run1.\n" + plan
    before = read_file("topup.json")
    expect output_of("plan") == plan
    expect read_file("topup.json") == before
  })
}

test "the plan says why each library is given up on, and which need several runs" with scenarios {
  with_project(usual_project, () => {
    write_file("s.csv", samples_header + "fir,ACACAC,20,9000000")
    write_file(
      "c.csv",
      run_header + """
        oak,19.5,900000,0,900000
        ash,1,5000,0,0
        elm,1,1000,0,1000
        fir,1,2000000,0,2000000
        yew,1,1000000,0,1000000
        """,
    )
    _ = output_of("samples s.csv")
    expect output_of("add run1 c.csv").ends_with("""
      fir     ACACAC        1.00      18.00  7,000,000  100.0%

      Will need more than one run: fir

      Prepare afresh:
      sample   short by  why
      oak       100,000  less than the pipette's minimum is left
      ash     1,000,000  it gave no usable reads
      elm       999,000  what's left in the tube is too little for its yield

      """)
  })
}

// A million reads with 25% duplicates come from about 1.65 million molecules.
test "the plan says so if the reads that a sample needs would mostly be repeats" with scenarios {
  with_project(usual_project, () => {
    write_file("s.csv", samples_header + "fir,ACACAC,20,2500000")
    write_file("c.csv", run_header + "fir,1,1000000,250000,750000")
    _ = output_of("samples s.csv")
    expect output_of("add run1 c.csv").ends_with("""

      Pooled, but may run out of new reads:
      sample   short by  duplicates so far  forecast for the rest
      fir     1,750,000              25.0%                  77.4%

      """)
  })
}

test "samples that are out being sequenced aren't pooled again" with scenarios {
  with_project(usual_project, () => {
    _ = output_of("mix run1 run1.csv")
    expect output_of("plan")
      == "0 finished, 0 to sequence, 4 waiting for counts, 0 to prepare afresh.\n"
    expect output_of("withdraw run1").contains("0 finished, 4 to sequence, 0 waiting")
  })
}

test "a sample that's close enough is finished, until its reads or the setting change"
    with scenarios {
  with_project(usual_project, () => {
    _ = output_of("set --close-enough 76")
    expect output_of("add run1 run1.csv").contains("\n2 finished, 1 to sequence, 0 waiting")
    expect status_of("ash") == "ash CCCCCC 760,000 1,000,000 18.00 400,000 close enough"
    expect status_of("elm").ends_with(" finished")
    _ = output_of(each("set --close-enough 77", "withdraw run1"))
    expect status_of("ash").ends_with(" sequence")
  })
}
