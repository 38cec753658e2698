// One plate, taken from its settings to its top-up, with all that's printed on the way.
import server/scenarios { write_file }
import ../main { output_of, refusal_of, with_empty_folder }

test "a plate goes from init to its top-up, on sheets in several styles" with scenarios {
  with_empty_folder(() => {
    printed =
      output_of("init --run-reads 4000000 --min-distance 4 --min-volume 0.5 --max-duplicates 40")
    expect printed == """
      A run gives 4,000,000 reads.
      Tags in a pool differ in at least 4 positions.
      The pipette's minimum is 0.50 µl.
      A library is exhausted once over 40% of its next reads would be duplicates.

      """

    write_file(
      "samples.csv",
      """
        Well;Sample;Tag;Volume_ul;Target_reads
        A1;oak;ACGTAC+TTGACC;20.00;1000000
        A2;ash;catgca+ggtcaa;20.00;1000000
        A3;yew;GTACGT+CCAGTT;20.00;1000000
        A4;elm;TGCATG+AACTGG;0.80;500000
        A5;fir;ACGTAA+TTGAGG;20.00;5000000
        ;;;;
        """,
    )
    expect output_of("samples samples.csv") == "Added 5 samples.\n"

    write_file("mine.csv", "sample,volume_ul\noak,1\nfir,1\n")
    expect refusal_of("mix run1 mine.csv")
      == "the tags of oak and fir differ in 3 positions, and a pool needs 4"

    write_file(
      "pools.csv",
      """
        pool,sample,volume_ul
        1,fir,0.50
        2,oak,0.80
        2,ash,0.80
        2,yew,0.80
        2,elm,0.50
        """,
    )
    expect output_of("mix run1 pools.csv --pool 2")
      == "Recorded the pool for run1, with 4 samples.\n"

    write_file(
      "run1.tsv",
      """
        sample\treads\tduplicates\tusable_reads
        oak\t900000\t20000\t810000
        ash\t500000\t90000\t380000
        yew\t1200000\t300000\t850000
        elm\t400000\t4000\t360000
        """,
    )
    expect output_of("add run1 run1.tsv") == """
      Added 2,400,000 usable reads from run1.
      0 finished, 3 to sequence, 0 waiting for counts, 2 to prepare afresh.

      Pool 1: 0.50 µl. Sequence at least 4,000,000 reads (100.0% of a run).
      sample  tag            pipette µl  leaves µl   short by   share
      fir     ACGTAA+TTGAGG        0.50      19.50  5,000,000  100.0%

      Pool 2: 5.12 µl. Sequence at least 1,332,103 reads (33.3% of a run).
      sample  tag            pipette µl  leaves µl  short by  share
      oak     ACGTAC+TTGACC        0.50      18.70   190,000  16.3%
      ash     CATGCA+GGTCAA        4.62      14.58   620,000  83.7%

      Will need more than one run: fir

      Pooled, but may run out of new reads:
      sample  short by  duplicates so far  forecast for the rest
      ash      620,000              18.0%                  56.6%

      Prepare afresh:
      sample  short by  why
      yew      150,000  45.4% of its next reads would be duplicates
      elm      140,000  less than the pipette's minimum is left

      """

    write_file(
      "fresh.csv",
      """
        sample,preparation,tag,volume_ul
        yew,2,AGAGAG+CTCTCT,15
        elm,2,TGCATG+AACTGG,12
        """,
    )
    expect output_of("reprep fresh.csv") == "Recorded 2 fresh libraries.\n"

    write_file("mine.csv", "sample,volume_ul\noak,0.5\nyew,15\n")
    expect output_of("mix run2 mine.csv") == "Recorded the pool for run2, with 2 samples.\n"

    expect output_of("status") == """
      A run gives 4,000,000 reads.
      Tags in a pool differ in at least 4 positions.
      The pipette's minimum is 0.50 µl.
      A library is exhausted once over 40% of its next reads would be duplicates.

      sample  tag             usable     target  left µl   reads/µl  next
      oak     ACGTAC+TTGACC  810,000  1,000,000    18.70  1,125,000  wait for run2
      ash     CATGCA+GGTCAA  380,000  1,000,000    19.20    625,000  sequence
      yew     AGAGAG+CTCTCT  850,000  1,000,000     0.00          -  wait for run2
      elm     TGCATG+AACTGG  360,000    500,000    12.00          -  sequence
      fir     ACGTAA+TTGAGG        0  5,000,000    20.00          -  sequence

      run   samples  used µl  outcome
      run1        4     2.90  2,400,000 usable reads
      run2        2    15.50  waiting for counts

      """
  })
}
