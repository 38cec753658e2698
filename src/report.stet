// Words and tables for the person at the bench.
import unicode
import ./ledger { Ledger, Settings }

pub fn settings(chosen: Settings) -> Text {
  """
    A run gives {chosen.run_reads.with_commas()} reads.
    Tags in a pool differ in at least {chosen.min_distance.with_noun("position")}.
    The pipette's minimum is {chosen.min_volume} µl.
    A library is exhausted once over {chosen.max_duplicates}% of its next reads would be duplicates.

    """
}

pub fn status(ledger: Ledger) -> Text {
  var rows: List<List<Text>> = [["sample", "tag", "target", "left µl"]]
  for name, sample in ledger.samples {
    rows.push([name, "{sample.library.tag}", sample.target.with_commas(), "{sample.library.left}"])
  }

  settings(ledger.settings) + "\n" + unicode.format_table(rows, [:left, :left, :right, :right])
}
