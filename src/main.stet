// The command line: reads the files that it names, changes the ledger and prints the answer.
import cli
import io
import printf { replace_control_chars }
import system
import ./ledger { Ledger, Library }
import ./plan { make_plan }
import ./refusals { Refusal }
import ./repeats
import ./report
import ./rules {
  accounts_for_liquid, adds_only_new_names, adds_only_sound_pools, keeps_pools, keeps_reads,
}
import ./settings {
  CloseEnough, Distance, Margin, Percent, Settings, default_close_enough, default_margin,
  default_volume_step,
}
import ./sheets
import ./storage
import ./units { Name, PositiveReads, PositiveVolume, VolumeStep }

// Whichever command changes the records, what it saves follows from what it read by these rules.
claim before storage.encode(now) {
  if last storage.decode returned was {
    keeps_pools(was, now)
      and keeps_reads(was, now)
      and accounts_for_liquid(was, now)
      and adds_only_sound_pools(was, now)
      and adds_only_new_names(was, now)
  }
}

claim never uses files except [files.read, storage.create, storage.change]

// Adds up each sample's usable reads across sequencing runs, and plans the next pools.
data Options {
  state: cli.File?,  // where the records are kept (default: topup.json)
  command: Command,
}

type Command =
  | init(InitOptions)        // start a project
  | set(SetOptions)          // change the settings that init chose
  | samples(file: cli.File)  // add samples from a CSV: sample, tag, volume_ul, target_reads
  // record a pool that you pipetted: sample, volume_ul
  | mix(run: Name, file: cli.File, MixOptions)
  | add(run: Name, file: cli.File)  // add a run's counts: sample, reads, duplicates, usable_reads
  | withdraw(run: Name)             // take back a failed run's reads, but not its liquid
  | reprep(file: cli.File)          // record fresh libraries: sample, preparation, tag, volume_ul
  | shelve(samples: Names)          // set samples aside, so that plans leave them out
  | unshelve(samples: Names)        // bring shelved samples back
  | plan(PlanOptions)               // print the next pools, and the samples to prepare afresh
  | status                          // print every sample's totals

type Names = List<Name> where it.size > 0

data InitOptions {
  run_reads: PositiveReads,         // how many reads one sequencing run gives
  min_distance: Distance = 3,       // positions in which any two tags in a pool must differ
  min_volume: PositiveVolume = 1,   // the least that the pipette can measure, in µl
  max_duplicates: Percent = 50,     // give up on a library when its next reads would pass this
  margin: Margin = default_margin,  // how much deeper to sequence each pool, if a run has room
  // a sample is finished at this share of its target
  close_enough: CloseEnough = default_close_enough,
  volume_step: VolumeStep = default_volume_step,  // the steps that the pipette is set in, in µl
}

data SetOptions {
  run_reads: PositiveReads?,
  min_distance: Distance?,
  min_volume: PositiveVolume?,
  max_duplicates: Percent?,
  margin: Margin?,
  close_enough: CloseEnough?,
  volume_step: VolumeStep?,
}

data MixOptions {
  pool: Int?,  // which of the file's pools, if it has several
}

data PlanOptions {
  csv: Bool,  // print just the pools, as a file for `mix`
}

Options is cli.Cli { state as "--state FILE", command as "COMMAND" }

InitOptions is cli.Cli {
  min_volume as "--min-volume UL"
  max_duplicates as "--max-duplicates PERCENT"
  margin as "--margin PERCENT"
  close_enough as "--close-enough PERCENT"
  volume_step as "--volume-step UL"
}

SetOptions is cli.Cli {
  min_volume as "--min-volume UL"
  max_duplicates as "--max-duplicates PERCENT"
  margin as "--margin PERCENT"
  close_enough as "--close-enough PERCENT"
  volume_step as "--volume-step UL"
}

// A file that the user gave us and that we can't use.
data BadSheet { message: Text }

fn read_sheet<T: Owned, E: Shown>(file: cli.File, parse: pure fn(Str) -> T fails E) -> T {
  text = io.read_text(file.path())
  parse(text) catch e { fail BadSheet { message: "{file.text()}: {e}" } }
}

fn next_steps(ledger: Ledger) -> Text { report.instructions(ledger, make_plan(ledger)) }

fn init(state: Path, options: InitOptions) -> Text {
  settings = Settings {
    run_reads: options.run_reads,
    min_distance: options.min_distance,
    min_volume: options.min_volume,
    max_duplicates: options.max_duplicates,
    margin: options.margin,
    close_enough: options.close_enough,
    volume_step: options.volume_step,
  }

  storage.create(state, Ledger.new(settings))
  report.settings(settings)
}

fn change_settings(state: Path, options: SetOptions) -> Text {
  (changed, _) = storage.change(state, (edit ledger) => {
    was = ledger.settings
    ledger.change_settings(Settings {
      run_reads: options.run_reads else was.run_reads,
      min_distance: options.min_distance else was.min_distance,
      min_volume: options.min_volume else was.min_volume,
      max_duplicates: options.max_duplicates else was.max_duplicates,
      margin: options.margin else was.margin,
      close_enough: options.close_enough else was.close_enough,
      volume_step: options.volume_step else was.volume_step,
    })
  })

  report.settings(changed.settings)
}

fn add_samples(state: Path, file: cli.File) -> Text {
  rows = read_sheet(file, sheets.read_samples)
  _ = storage.change(state, (edit ledger) => {
    for name, row in rows {
      ledger.add_sample(name, row.target_reads, Library { tag: row.tag, left: row.volume_ul })
    }
  })

  "Added {rows.size.with_noun("sample")}.\n"
}

fn mix(state: Path, run_name: Name, file: cli.File, pool: Int?) -> Text {
  volumes = read_sheet(file, text => sheets.read_volumes(text, pool))
  _ = storage.change(state, (edit ledger) => ledger.mix(run_name, volumes))
  "Recorded the pool for {replace_control_chars(run_name)}, "
    + "with {volumes.size.with_noun("sample")}.\n"
}

fn add(state: Path, run_name: Name, file: cli.File) -> Text {
  sheet = read_sheet(file, sheets.read_counts)
  (changed, _) = storage.change(state, (edit ledger) => {
    if not sheet.volumes.is_empty() { ledger.mix_or_confirm(run_name, sheet.volumes) }
    ledger.add_counts(run_name, sheet.counts)
  })

  usable = sheet.counts.values().sum(counts => counts.usable)
  "Added {usable.with_noun("usable read")} from {replace_control_chars(run_name)}.\n"
    + next_steps(changed)
}

fn withdraw(state: Path, run_name: Name) -> Text {
  (changed, to_recount) = storage.change(state, (edit ledger) => {
    repeating = repeats.runs_repeating(ledger, run_name)
    ledger.withdraw(run_name)
    repeating
  })

  "Withdrew {replace_control_chars(run_name)}. "
    + "Its reads no longer count, and its liquid stays used.\n"
    + report.recount_warning(to_recount)
    + next_steps(changed)
}

fn reprep(state: Path, file: cli.File) -> Text {
  rows = read_sheet(file, sheets.read_libraries)
  _ = storage.change(state, (edit ledger) => {
    for name, row in rows {
      ledger.prepare_afresh(name, row.preparation, Library { tag: row.tag, left: row.volume_ul })
    }
  })

  "Recorded {rows.size.with_noun("fresh library", "fresh libraries")}.\n"
}

fn set_shelved(state: Path, names: [Name], is_shelved: Bool) -> Text {
  _ = storage.change(state, (edit ledger) => {
    var seen = Set<Name>()
    for name in names {
      if seen.has(name) { fail Refusal.named_twice(name) }
      seen.add(name)
      ledger.set_shelved(name, is_shelved)
    }
  })

  verb = if is_shelved { "Shelved" } else { "Unshelved" }
  "{verb} {names.size.with_noun("sample")}.\n"
}

// Returns what to print.
fn run(state: Path, command: Command) -> Text {
  match command {
    :init(options) => init(state, options)
    :set(options) => change_settings(state, options)
    :samples(file) => add_samples(state, file)
    :mix(run_name, file, options) => mix(state, run_name, file, options.pool)
    :add(run_name, file) => add(state, run_name, file)
    :withdraw(run_name) => withdraw(state, run_name)
    :reprep(file) => reprep(state, file)
    :shelve(names) => set_shelved(state, names, is_shelved: true)
    :unshelve(names) => set_shelved(state, names, is_shelved: false)
    :plan(options) if options.csv => sheets.write_pools(make_plan(storage.load(state)))
    :plan(_) => next_steps(storage.load(state))
    :status => report.status(storage.load(state))
  }
}

const refused: u8 = 1
const unusable_file: u8 = 2
const lost_output: u8 = 3

fn stop(exit_code: u8, message: Str) -> u8 {
  io.report(exit_code, "topup: {system.unquoted_line(message)}")
}

fn main() -> u8 {
  options = cli.read<Options>("topup", reject_repeats: true) catch e { return cli.report(e) }
  state: Path = options.state?.path() else "topup.json"
  state_name = options.state?.text() else "topup.json"
  output = run(state, options.command) catch e {
    return match e {
      Refusal(refusal) => stop(refused, "{refusal}")
      BadSheet(sheet) => stop(refused, sheet.message)
      storage.Problem(:already_started) => stop(refused, "{state_name} already exists")
      storage.Problem(:not_started) =>
        stop(unusable_file, "{state_name} doesn't exist. Start a project with `topup init`")
      storage.Problem(:damaged(why)) => stop(unusable_file, "{state_name} is damaged: {why}")
      io.Error(error) => stop(unusable_file, error.unquoted())
    }
  }

  io.with_stdout(write => write(output)) catch e {
    return stop(lost_output, "the command was carried out, but its output was lost: {e}")
  }

  0
}
