// Words and tables for the person at the bench.
import unicode
import ./ledger { Ledger, Outcome, Settings }
import ./triage { Forecast, Standing, standing }

pub fn settings(chosen: Settings) -> Text {
  """
    A run gives {chosen.run_reads.with_commas()} reads.
    Tags in a pool differ in at least {chosen.min_distance.with_noun("position")}.
    The pipette's minimum is {chosen.min_volume} µl.
    A library is exhausted once over {chosen.max_duplicates}% of its next reads would be duplicates.

    """
}

pub fn status(ledger: Ledger) -> Text {
  [settings(ledger.settings), sample_table(ledger), run_table(ledger)].join("\n")
}

fn sample_table(ledger: Ledger) -> Text {
  forecast = Forecast(ledger)
  var rows: List<List<Text>> = [
    ["sample", "tag", "usable", "target", "left µl", "reads/µl", "next"],
  ]
  for name, sample in ledger.samples {
    rows.push([
      name,
      "{sample.library.tag}",
      ledger.usable_reads(name).with_commas(),
      sample.target.with_commas(),
      "{sample.library.left}",
      forecast.yields.get(name).map(whole_number) else "-",
      next_step(standing(ledger, forecast, name)),
    ])
  }

  unicode.format_table(rows, [:left, :left, :right, :right, :right, :right])
}

fn next_step(now: Standing) -> Text {
  match now {
    :finished => "finished"
    :waiting(run) => "wait for {run}"
    :prepare_afresh(_) => "prepare afresh"
    :top_up(_) => "sequence"
  }
}

fn run_table(ledger: Ledger) -> Text {
  if ledger.runs.is_empty() { return "No runs yet.\n" }

  var rows: List<List<Text>> = [["run", "samples", "used µl", "outcome"]]
  for name, run in ledger.runs {
    used = run.draws.values().sum(draw => draw.volume)
    rows.push([name, run.draws.size.with_commas(), "{used}", describe_outcome(run.outcome)])
  }

  unicode.format_table(rows, [:left, :right, :right, :left])
}

fn describe_outcome(outcome: Outcome) -> Text {
  match outcome {
    :waiting => "waiting for counts"
    :withdrawn => "withdrawn"
    :counted(counts) => counts.values().sum(each => each.usable).with_noun("usable read")
  }
}

fn whole_number(estimate: F64) -> Text { estimate.to_fixed(0).with_commas() }
