// All that the lab has recorded, and the only ways to change it.
import json { Json }
import ./pool_specs {
  apart_in_any_order, are_available, holds_pool, is_drawn_down, keeps_pool_rules,
  tags_differ_enough, takes_liquid,
}
import ./refusals { Refusal }
import ./rules {
  accounts_for_liquid, adds_only_new_names, adds_only_sound_pools, is_new_name, keeps_pools,
  keeps_reads,
}
import ./settings { Settings }
import ./tags { Tag }
import ./units { Name, PositiveReads, PositiveVolume, Reads, Volume }

// A tube of DNA that has been prepared for sequencing.
pub data Library { tag: Tag, left: Volume }

// `preparation` numbers a sample's libraries from 1. Only the latest is ever pipetted.
// A shelved sample is left out of the plans, and is recorded like any other.
pub data Sample {
  target: PositiveReads,
  library: Library,
  preparation: Int = 1,
  is_shelved: Bool = false,
}

// What was pipetted from one of a sample's libraries.
pub data Draw { preparation: Int, volume: PositiveVolume }

// What one run read of one sample. Reads that are neither duplicates nor usable were thrown away
// for another reason, such as coming from the chloroplast.
pub data Counts { reads: Reads, duplicates: Reads, usable: Reads }
  where duplicates + usable <= reads

pub type Outcome = waiting | counted(Map<Name, Counts>) | withdrawn

// One pool, from the moment that it's pipetted.
pub type Run { pub readonly draws: Map<Name, Draw>, pub readonly outcome: Outcome }
  claim if @outcome is :counted(counts) {
    (every name, _ in @draws { counts.has(name) })
      and (every name, _ in counts { @draws.has(name) })
  }

pub Run is Json

pub fn Run.counts_of(self, name: Name) -> Counts? {
  match @outcome {
    :counted(counts) => counts.get(name)
    :waiting | :withdrawn => none
  }
}

pub fn Run.usable_reads(self, name: Name) -> Reads { @counts_of(name)?.usable else 0 }

pub type Ledger {
  pub readonly settings: Settings,
  pub readonly samples: Map<Name, Sample> = Map(),
  pub readonly runs: Map<Name, Run> = Map(),
}
  claim every method { keeps_pools(old self, self) }
  claim every method { keeps_reads(old self, self) }
  claim every method { accounts_for_liquid(old self, self) }
  claim every method { adds_only_sound_pools(old self, self) }
  claim every method { adds_only_new_names(old self, self) }

pub Ledger is Json { is_saved = true }

pub fn Ledger.new(settings: Settings) -> Ledger { Ledger { settings } }

pub fn Ledger.change_settings(edit self, settings: Settings) {
  claim @settings == settings
  claim identical(@samples, old @samples) and identical(@runs, old @runs)

  @settings = settings
}

spec fn usable_in(run: Run, name: Name) -> Int {
  if run.outcome is :counted(counts) and counts.has(name) { counts[name].usable } else { 0 }
}

pub spec fn total_usable(runs: Map<Name, Run>, name: Name) -> Int {
  runs.values().sum(run => usable_in(run, name))
}

// The sample's usable reads reach the share of its target that the lab has set.
pub spec fn has_enough_reads(ledger: Ledger, name: Name) -> Bool {
  ledger.samples.get(name) is some(sample)
    and 100 * total_usable(ledger.runs, name) >= ledger.settings.close_enough * sample.target
}

// The sample is in a pool that has no counts yet, and hasn't been withdrawn.
pub spec fn awaits_counts(runs: Map<Name, Run>, name: Name) -> Bool {
  any _, run in runs { run.outcome is :waiting and run.draws.has(name) }
}

// A sample's total over all of its libraries.
pub fn Ledger.usable_reads(self, name: Name) -> Int {
  claim result == total_usable(@runs, name)

  var total = 0
  for _, run in @runs { total += run.usable_reads(name) }
  total
}

// Nothing differs but this one sample, so every other tube holds what it did.
spec fn changes_only_sample(was: Ledger, now: Ledger, name: Name) -> Bool {
  now.settings == was.settings and identical(now.runs, was.runs) and every other: Name {
    other == name or now.samples.get(other) == was.samples.get(other)
  }
}

pub fn Ledger.add_sample(edit self, name: Name, target: PositiveReads, library: Library) {
  // Listing a sample again can't refill its tube.
  claim fails == (old @samples).has(name)
  claim if fails { identical(self, old self) }
  claim changes_only_sample(old self, self, name)
  claim if succeeds {
    @samples.get(name) == Sample { target, library, preparation: 1, is_shelved: false }
  }

  if @samples.has(name) { fail Refusal.sample_exists(name) }
  @samples[name] = Sample { target, library }
}

// Replaces a sample's library with a fresh one. The reads that it has so far still count.
pub fn Ledger.prepare_afresh(edit self, name: Name, preparation: Int, library: Library) {
  claim if fails { identical(self, old self) }
  claim changes_only_sample(old self, self, name)

  // Only the next preparation is accepted, so giving the same sheet again can't refill a tube.
  claim succeeds == ((old @samples).get(name) is some(was) and preparation == was.preparation + 1)
  claim if succeeds {
    @samples.get(name) == Sample { ..(old @samples)[name], library, preparation }
  }

  edit sample = @samples.get(name) else fail Refusal.unknown_sample(name)
  expected = sample.preparation + 1
  if preparation != expected { fail Refusal.other_preparation(name, expected) }

  sample.library = library
  sample.preparation = preparation
}

// Sets a sample aside, or brings it back.
pub fn Ledger.set_shelved(edit self, name: Name, is_shelved: Bool) {
  claim succeeds == ((old @samples).get(name) is some(was) and was.is_shelved != is_shelved)
  claim if fails { identical(self, old self) }

  // Nothing else changes, not even the sample's place in the list.
  claim changes_only_sample(old self, self, name) and @samples.keys() == (old @samples).keys()
  claim if succeeds {
    @samples.get(name) == Sample { ..(old @samples)[name], is_shelved }
  }

  edit sample = @samples.get(name) else fail Refusal.unknown_sample(name)
  if is_shelved and sample.is_shelved { fail Refusal.already_shelved(name) }
  if not is_shelved and not sample.is_shelved { fail Refusal.not_shelved(name) }
  sample.is_shelved = is_shelved
}

spec fn keeps_other_runs(was: Ledger, now: Ledger, run_name: Name) -> Bool {
  every other: Name {
    other == run_name or identical(now.runs.get(other), was.runs.get(other))
  }
}

// Records a pool that has been pipetted, and takes its liquid out of the tubes.
pub fn Ledger.mix(edit self, run_name: Name, volumes: Map<Name, PositiveVolume>) {
  claim if fails { identical(self, old self) }
  claim @settings == old @settings
  claim keeps_other_runs(old self, self, run_name)

  // A pool is recorded if and only if it keeps to the rules, and no run takes its liquid twice.
  claim succeeds == (is_new_name(old self, run_name) and keeps_pool_rules(old self, volumes))
  claim if succeeds { takes_liquid(old self, self, volumes) }

  // The run holds the volumes given, and has no reads yet.
  claim if succeeds {
    @runs.get(run_name) is some(run)
      and holds_pool(run, old self, volumes)
      and run.outcome is :waiting
  }

  claim every name: Name { total_usable(@runs, name) == total_usable(old @runs, name) }

  @check_new_name(run_name)
  @check_volumes(volumes)
  @check_tags(volumes.keys())
  proof apart_in_any_order(@samples, volumes, @settings.min_distance)

  var draws = Map<Name, Draw>()
  for name, volume in volumes {
    invariant every each, was in old @samples {
      @samples.get(each) is some(now)
        and is_drawn_down(was, now, if _rest.has(each) { 0 } else { volumes.get(each) else 0 })
    }

    invariant every each, _ in @samples { (old @samples).has(each) }
    invariant every each: Name {
      draws.has(each) == (volumes.has(each) and not _rest.has(each))
    }

    invariant every each, draw in draws {
      volumes.get(each) == draw.volume and (old @samples).get(each)?.preparation == draw.preparation
    }

    edit sample = @samples.get(name) else panic("the samples were checked")
    sample.library.left -= volume
    draws[name] = Draw { preparation: sample.preparation, volume }
  }

  @runs[run_name] = Run { draws, outcome: :waiting }
}

fn Ledger.check_new_name(self, run_name: Name) {
  claim succeeds == is_new_name(self, run_name)

  if @runs.has(run_name) { fail Refusal.run_exists(run_name) }
  for recorded, _ in @runs {
    if recorded.trim().lower_ascii() == run_name.trim().lower_ascii() {
      fail Refusal.run_retyped(recorded, run_name)
    }
  }
}

fn Ledger.check_volumes(self, volumes: Map<Name, PositiveVolume>) {
  claim succeeds == are_available(@samples, volumes, @settings.min_volume)

  minimum = @settings.min_volume
  for name, volume in volumes {
    sample = @samples.get(name) else fail Refusal.unknown_sample(name)
    if volume < minimum { fail Refusal.below_minimum(name, volume, minimum) }
    if volume > sample.library.left { fail Refusal.overdrawn(name, volume, sample.library.left) }
  }
}

fn Ledger.check_tags(self, names: [Name]) {
  proved require every name in names { @samples.has(name) }
  claim succeeds == tags_differ_enough(@samples, names, @settings.min_distance)

  required = @settings.min_distance
  tags = names.map(name => @samples[name].library.tag)
  for later in 0..tags.size {
    for earlier in 0..later {
      distance = tags[earlier].distance(tags[later])
      if distance < required {
        fail Refusal.tags_too_close(names[earlier], names[later], distance, required)
      }
    }
  }
}

// Like `mix`, but a pool that's already recorded is only compared with these volumes.
pub fn Ledger.mix_or_confirm(edit self, run_name: Name, volumes: Map<Name, PositiveVolume>) {
  claim if fails or (old @runs).has(run_name) { identical(self, old self) }
  claim @settings == old @settings
  claim keeps_other_runs(old self, self, run_name)
  claim every name: Name { total_usable(@runs, name) == total_usable(old @runs, name) }

  // A new pool is held to the same rules as in `mix`, and is recorded in the same way.
  claim if not (old @runs).has(run_name) {
    succeeds == (is_new_name(old self, run_name) and keeps_pool_rules(old self, volumes))
  }

  claim if succeeds and not (old @runs).has(run_name) {
    takes_liquid(old self, self, volumes)
      and @runs.get(run_name) is some(run)
      and holds_pool(run, old self, volumes)
      and run.outcome is :waiting
  }

  // A recorded pool is confirmed if and only if it has each of these volumes.
  claim if (old @runs).get(run_name) is some(run) {
    succeeds == every name, volume in volumes { run.draws.get(name)?.volume == volume }
  }

  run = @runs.get(run_name) else return @mix(run_name, volumes)
  for name, volume in volumes {
    draw = run.draws.get(name) else fail Refusal.not_in_pool(run_name, name)
    if draw.volume != volume { fail Refusal.other_volume(run_name, name, draw.volume) }
  }
}

// The run is open to counts, and these are for just the samples in its pool.
spec fn can_be_counted(run: Run, counts: Map<Name, Counts>) -> Bool {
  run.outcome is not :counted(_)
    and (every name, _ in counts { run.draws.has(name) })
    and (every name, _ in run.draws { counts.has(name) })
}

// Adds the reads that came back for a pool. Every sample in it needs counts, since one that a
// cut-off file left out would look like a dead library. A withdrawn run can be given new counts,
// for when the same pool has been sequenced or analyzed again.
pub fn Ledger.add_counts(edit self, run_name: Name, counts: Map<Name, Counts>) {
  claim if fails { identical(self, old self) }
  claim identical(@samples, old @samples) and @settings == old @settings
  claim keeps_other_runs(old self, self, run_name)

  // Good counts are accepted, and no run is counted twice.
  claim succeeds == ((old @runs).get(run_name) is some(run) and can_be_counted(run, counts))

  // The run holds the counts given, and its pool is as it was.
  claim if succeeds {
    @runs.get(run_name) is some(run)
      and run.outcome is :counted(held)
      and identical(held, counts)
      and identical(run.draws, (old @runs)[run_name].draws)
  }

  // Every total gains exactly what this run gave it.
  claim if succeeds {
    every name: Name {
      total_usable(@runs, name) == total_usable(old @runs, name) + (counts.get(name)?.usable else 0)
    }
  }

  // If the name is a recorded one retyped, say which, and not just that it has no pool.
  if not @runs.has(run_name) { @check_new_name(run_name) }

  edit run = @runs.get(run_name) else fail Refusal.unknown_run(run_name)
  if run.outcome is :counted(_) { fail Refusal.already_counted(run_name) }
  for name, _ in counts {
    if not run.draws.has(name) { fail Refusal.not_in_pool(run_name, name) }
  }

  for name, _ in run.draws {
    if not counts.has(name) { fail Refusal.counts_missing(run_name, name) }
  }

  run.outcome = :counted(counts)
}

// Forgets a failed run's reads. Its pool stays on record, since that liquid is gone.
pub fn Ledger.withdraw(edit self, run_name: Name) {
  claim succeeds == ((old @runs).get(run_name) is some(run) and run.outcome is not :withdrawn)
  claim if fails { identical(self, old self) }

  // Every total loses exactly what this run gave it.
  claim if succeeds {
    every name: Name {
      total_usable(@runs, name)
        == total_usable(old @runs, name) - usable_in((old @runs)[run_name], name)
    }
  }

  // The run is over, so its samples don't go on waiting for it.
  claim if succeeds { @runs[run_name].outcome is :withdrawn }

  // The pool stays on record, so counting it again can't take its liquid twice.
  claim if succeeds {
    @runs.get(run_name) is some(run) and identical(run.draws, (old @runs)[run_name].draws)
  }

  // No liquid comes back, and no other run is touched.
  claim identical(@samples, old @samples) and @settings == old @settings
  claim keeps_other_runs(old self, self, run_name)

  edit run = @runs.get(run_name) else fail Refusal.unknown_run(run_name)
  if run.outcome is :withdrawn { fail Refusal.already_withdrawn(run_name) }
  run.outcome = :withdrawn
}
