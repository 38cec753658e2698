// Decides what each sample needs next.
import ./forecast { Forecast }
import ./ledger { Ledger, awaits_counts, has_enough_reads, total_usable }
import ./repeats { History }
import ./units { Name, PositiveReads }
import ./yields { is_sequenced }

// Why a library can't finish its sample.
pub type Fault =
  | tube_empty
  | no_step_fits
  | no_usable_reads
  | exhausted(next_duplicate_share: F64)
  | too_weak

// `need` is how many reads a sample needs, including those that won't be usable, and
// `duplicate_share` is how much of them is forecast to be duplicates.
pub data TopUp { need: F64, reads_per_ul: F64, duplicate_share: F64 = 0.0 }

// `close_enough` is finished too, but below the whole target.
pub type Standing =
  | shelved
  | finished
  | close_enough
  | waiting(run: Name)
  | prepare_afresh(Fault)
  | top_up(TopUp)

// The only grounds for giving up on a library. The last two rest on estimates.
pub spec fn has_fault(ledger: Ledger, forecast: Forecast, name: Name, fault: Fault) -> Bool {
  sample = ledger.samples.get(name) else return false
  history = repeats.history(ledger, name)
  match fault {
    :tube_empty => sample.library.left < ledger.settings.min_volume
    :no_step_fits => {
      left = sample.library.left.units
      left - left % ledger.settings.volume_step.units < ledger.settings.min_volume.units <= left
    }
    :no_usable_reads => is_sequenced(ledger, name) and history.usable == 0
    :exhausted(_) =>
      is_sequenced(ledger, name) and history.is_exhausted(ledger.settings.max_duplicates)
    :too_weak => is_sequenced(ledger, name)
      and history.usable > 0
      and is_too_weak(ledger, forecast, name, history)
  }
}

pub spec fn is_faultless(ledger: Ledger, forecast: Forecast, name: Name) -> Bool {
  every fault: Fault { not has_fault(ledger, forecast, name, fault) }
}

// Picture a pool in which a typical library would reach this target from the pipette's minimum.
// If the whole tube falls short even there, it could only be finished by wasting a run on it.
// Both libraries are judged by their usable reads so far. Counting the duplicates to come against
// just this one would make it look weaker than its equals.
fn is_too_weak(ledger: Ledger, forecast: Forecast, name: Name, history: History) -> Bool {
  sample = ledger.samples[name]
  shortfall = sample.target - ledger.usable_reads(name)
  usable_yield = forecast.yields[name].reads_per_ul * history.usable_share()
  depth = F64(sample.target) / (F64(ledger.settings.min_volume) * forecast.typical_usable_yield)
  F64(sample.library.left) * usable_yield * depth < F64(shortfall)
}

pub fn standing(ledger: Ledger, forecast: Forecast, name: Name) -> Standing {
  require ledger.samples.has(name)
  proved require forecast.yields.has(name) == is_sequenced(ledger, name)
  spec is_active = not ledger.samples[name].is_shelved
  claim (result is :shelved) == not is_active
  claim (result is :finished)
    == (is_active and total_usable(ledger.runs, name) >= ledger.samples[name].target)
  claim (result is :finished | :close_enough) == (is_active and has_enough_reads(ledger, name))
  claim (result is :waiting(_))
    == (is_active and not has_enough_reads(ledger, name) and awaits_counts(ledger.runs, name))
  claim if result is :waiting(run_name) {
    ledger.runs.get(run_name) is some(run) and run.outcome is :waiting and run.draws.has(name)
  }

  claim if result is :prepare_afresh(fault) { has_fault(ledger, forecast, name, fault) }
  claim if result is :top_up(_) { is_faultless(ledger, forecast, name) }
  claim if result is :top_up(_) {
    ledger.samples[name].library.left >= ledger.settings.least_planned()
  }

  sample = ledger.samples[name]
  if sample.is_shelved { return :shelved }

  settings = ledger.settings
  usable = ledger.usable_reads(name)
  if usable >= sample.target { return :finished }
  if 100 * usable >= settings.close_enough * sample.target { return :close_enough }

  for run_name, run in ledger.runs {
    if run.outcome is :waiting and run.draws.has(name) { return :waiting(run_name) }
  }

  if sample.library.left < settings.min_volume { return :prepare_afresh(:tube_empty) }
  if sample.library.left < settings.least_planned() { return :prepare_afresh(:no_step_fits) }

  shortfall = PositiveReads(sample.target - usable)
  reads_per_ul = forecast.yields.get(name)?.reads_per_ul else return :top_up(TopUp {
    need: F64(shortfall) / forecast.typical_usable_share,
    reads_per_ul: forecast.typical_yield,
  })

  history = repeats.history(ledger, name)
  if history.usable == 0 { return :prepare_afresh(:no_usable_reads) }
  if history.is_exhausted(settings.max_duplicates) {
    return :prepare_afresh(:exhausted(history.next_duplicate_share()))
  }

  if is_too_weak(ledger, forecast, name, history) { return :prepare_afresh(:too_weak) }

  need = history.reads_needed(shortfall, settings.max_duplicates)
  :top_up(TopUp { need, reads_per_ul, duplicate_share: history.duplicate_share_of(need) })
}
