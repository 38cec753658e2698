// Words and tables for the person at the bench.
import printf { replace_control_chars }
import unicode
import ./forecast { Forecast }
import ./ledger { Ledger, Outcome }
import ./margins
import ./plan { Doubt, Plan, Pool, Portion, Spent }
import ./repeats
import ./settings { Settings, default_close_enough, default_margin, default_volume_step }
import ./triage { Fault, Standing, standing }
import ./units { Name }

pub fn settings(chosen: Settings) -> Text {
  var lines: Text = """
    A run gives {chosen.run_reads.with_commas()} reads.
    Tags in a pool differ in at least {chosen.min_distance.with_noun("position")}.
    The pipette's minimum is {chosen.min_volume} µl.
    A library is exhausted once over {chosen.max_duplicates}% of its next reads would be duplicates.

    """

  if chosen.margin != default_margin { lines.add("Pools get a margin of {chosen.margin}%.\n") }
  if chosen.close_enough != default_close_enough {
    lines.add("A sample is finished at {chosen.close_enough}% of its target.\n")
  }

  if chosen.volume_step != default_volume_step {
    lines.add("The pipette is set in steps of {chosen.volume_step} µl.\n")
  }

  lines
}

pub fn status(ledger: Ledger) -> Text {
  [settings(ledger.settings), sample_table(ledger), run_table(ledger)].join("\n")
}

fn sample_table(ledger: Ledger) -> Text {
  forecast = Forecast(ledger)
  var rows: List<List<Text>> = [
    ["sample", "tag", "usable", "target", "left µl", "reads/µl", "next"],
  ]
  for name, sample in ledger.samples {
    rows.push([
      name,
      "{sample.library.tag}",
      ledger.usable_reads(name).with_commas(),
      sample.target.with_commas(),
      "{sample.library.left}",
      forecast.yields.get(name).map(learned => whole_number(learned.reads_per_ul)) else "-",
      next_step(standing(ledger, forecast, name)),
    ])
  }

  unicode.format_table(rows, [:left, :left, :right, :right, :right, :right])
}

fn next_step(now: Standing) -> Text {
  match now {
    :shelved => "shelved"
    :finished => "finished"
    :close_enough => "close enough"
    :waiting(run) => "wait for {run}"
    :prepare_afresh(_) => "prepare afresh"
    :top_up(_) => "sequence"
  }
}

fn run_table(ledger: Ledger) -> Text {
  if ledger.runs.is_empty() { return "No runs yet.\n" }

  var rows: List<List<Text>> = [["run", "samples", "used µl", "outcome"]]
  for name, run in ledger.runs {
    used = run.draws.values().sum(draw => draw.volume)
    rows.push([name, run.draws.size.with_commas(), "{used}", describe_outcome(run.outcome)])
  }

  unicode.format_table(rows, [:left, :right, :right, :left])
}

fn describe_outcome(outcome: Outcome) -> Text {
  match outcome {
    :waiting => "waiting for counts"
    :withdrawn => "withdrawn"
    :counted(counts) => counts.values().sum(each => each.usable).with_noun("usable read")
  }
}

pub fn recount_warning(runs: [Name]) -> Text {
  if runs.is_empty() { return "" }

  "These runs may count repeats of its reads as duplicates: "
    + "{replace_control_chars(runs.join(", "))}. Recount them, withdraw them and add them again.\n"
}

pub fn instructions(ledger: Ledger, plan: Plan) -> Text {
  // Each of the plan's pools is printed, under the number that it has in the CSV.
  claim ledger.samples.is_empty()
    or every at, pool in plan.pools { result.contains(pool_table(ledger, at + 1, pool)) }

  if ledger.samples.is_empty() { return "No samples yet.\n" }

  var sections: List<Text> = [summary(plan)]
  for at, pool in plan.pools { sections.push(pool_table(ledger, at + 1, pool)) }
  if not plan.oversized.is_empty() {
    sections.push(
      "Will need more than one run: {replace_control_chars(plan.oversized.join(", "))}\n"
    )
  }

  if not plan.doubts.is_empty() { sections.push(doubt_table(ledger, plan.doubts)) }
  if not plan.afresh.is_empty() { sections.push(afresh_table(ledger, plan.afresh)) }
  if not plan.shelved.is_empty() {
    sections.push("Shelved: {replace_control_chars(plan.shelved.join(", "))}\n")
  }

  // The sections after the pools' tables leave those where they were.
  prove every at, pool in plan.pools { sections[1 + at] == pool_table(ledger, at + 1, pool) }
  sections.join("\n")
}

fn summary(plan: Plan) -> Text {
  pooled = plan.pools.sum(pool => pool.portions.size)
  shelved = if plan.shelved.is_empty() { "" } else { ", {plan.shelved.size.with_commas()} shelved" }
  "{plan.finished.size.with_commas()} finished, {pooled.with_commas()} to sequence, "
    + "{plan.waiting.size.with_commas()} waiting for counts, "
    + "{plan.afresh.size.with_commas()} to prepare afresh{shelved}.\n"
}

// The row's first cells are the portion's sample, its tag, what to pipette and what that leaves.
spec fn shows_portion(row: [Text], ledger: Ledger, portion: Portion) -> Bool {
  ledger.samples.get(portion.sample) is some(sample)
    and row.size >= 4
    and row[0] == portion.sample
    and row[1] == "{sample.library.tag}"
    and row[2] == "{portion.volume}"
    and row[3] == "{sample.library.left - portion.volume}"
}

spec fn reads_to_order(ledger: Ledger, pool: Pool) -> Int {
  margins.request_for(pool.depth, ledger.settings).to_order
}

fn pool_table(ledger: Ledger, number: Int, pool: Pool) -> Text {
  claim before unicode.format_table(table, _) {
    table.size == 1 + pool.portions.size
      and every at, portion in pool.portions { shows_portion(table[1 + at], ledger, portion) }
  }

  claim any unicode.format_table returned table { result.ends_with(table) }
  claim result.starts_with("Pool {number}: ")
  claim result.contains("Sequence at least {reads_to_order(ledger, pool).with_commas()} reads ")

  var rows: List<List<Text>> = [["sample", "tag", "pipette µl", "leaves µl", "short by", "share"]]
  for portion in pool.portions {
    library = ledger.samples[portion.sample].library
    rows.push([
      portion.sample,
      "{library.tag}",
      "{portion.volume}",
      "{library.left - portion.volume}",
      shortfall(ledger, portion.sample),
      percent(portion.share),
    ])
  }

  volume = pool.portions.sum(portion => portion.volume)
  request = margins.request_for(pool.depth, ledger.settings)
  "Pool {number}: {volume} µl. Sequence at least {request.to_order.with_commas()} reads "
    + "({percent(F64(request.to_order) / F64(ledger.settings.run_reads))} of a run).\n"
    + cut_notice(request.cut_to)
    + unicode.format_table(rows, [:left, :left, :right, :right, :right, :right])
}

fn cut_notice(cut_to: Int?) -> Text {
  margin = cut_to else return ""
  "A run leaves room for a margin of only {margin}%.\n"
}

fn doubt_table(ledger: Ledger, doubts: [Doubt]) -> Text {
  var rows: List<List<Text>> = [
    ["sample", "short by", "duplicates so far", "forecast for the rest"],
  ]
  for doubt in doubts {
    history = repeats.history(ledger, doubt.sample)
    rows.push([
      doubt.sample,
      shortfall(ledger, doubt.sample),
      percent(F64(history.duplicates) / F64(history.reads)),
      percent(doubt.duplicate_share),
    ])
  }

  "Pooled, but may run out of new reads:\n"
    + unicode.format_table(rows, [:left, :right, :right, :right])
}

fn afresh_table(ledger: Ledger, afresh: [Spent]) -> Text {
  var rows: List<List<Text>> = [["sample", "short by", "why"]]
  for spent in afresh {
    rows.push([spent.sample, shortfall(ledger, spent.sample), describe_fault(spent.fault)])
  }

  "Prepare afresh:\n" + unicode.format_table(rows, [:left, :right, :left])
}

fn describe_fault(fault: Fault) -> Text {
  match fault {
    :tube_empty => "less than the pipette's minimum is left"
    :no_step_fits => "less than the pipette's minimum is left in whole steps"
    :no_usable_reads => "it gave no usable reads"
    :exhausted(share) => "{percent(share)} of its next reads would be duplicates"
    :too_weak => "what's left in the tube is too little for its yield"
  }
}

fn shortfall(ledger: Ledger, name: Name) -> Text {
  (ledger.samples[name].target - ledger.usable_reads(name)).with_commas()
}

fn percent(share: F64) -> Text { "{(100.0 * share).to_fixed(1)}%" }

fn whole_number(estimate: F64) -> Text { estimate.to_fixed(0).with_commas() }
