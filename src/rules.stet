// What no change may do to the records. These are claimed of every method of a Ledger, and in
// main.stet of every save, so they also bind code that's added later.
import ./ledger { Ledger, Run }
import ./tags { positions_apart }
import ./units { Name }

// A pool that's on record stays there, with the volumes that it had.
pub spec fn keeps_pools(was: Ledger, now: Ledger) -> Bool {
  every run_name, run in was.runs {
    now.runs.get(run_name) is some(kept) and identical(kept.draws, run.draws)
  }
}

// A run's counts stay as they are until it's withdrawn.
pub spec fn keeps_reads(was: Ledger, now: Ledger) -> Bool {
  every run_name, run in was.runs {
    if run.outcome is :counted(_) {
      now.runs.get(run_name) is some(kept)
        and (identical(kept.outcome, run.outcome) or kept.outcome is :withdrawn)
    }
  }
}

// In hundredths of a microliter, as is `liquid_used`.
spec fn liquid_in(run: Run, name: Name) -> Int {
  if run.draws.get(name) is some(draw) { draw.volume.units } else { 0 }
}

// What all the pools on record took from a sample, including those that were withdrawn.
spec fn liquid_used(runs: Map<Name, Run>, name: Name) -> Int {
  runs.values().sum(run => liquid_in(run, name))
}

// No sample is dropped. Until it's prepared afresh, it keeps its tag, its tube never gains liquid,
// and what the tube loses is just what the pools on record gain.
pub spec fn accounts_for_liquid(was: Ledger, now: Ledger) -> Bool {
  every name, before in was.samples {
    now.samples.get(name) is some(after)
      and after.preparation >= before.preparation
      and if after.preparation == before.preparation {
        after.library.tag == before.library.tag
          and after.library.left <= before.library.left
          and after.library.left.units + liquid_used(now.runs, name)
            == before.library.left.units + liquid_used(was.runs, name)
      }
  }
}

spec fn is_sound_pool(was: Ledger, run: Run) -> Bool {
  (every name, draw in run.draws {
    was.samples.get(name) is some(sample)
      and was.settings.min_volume <= draw.volume <= sample.library.left
  })
    and every one, _ in run.draws {
      every other, _ in run.draws {
        one == other
          or (was.samples.get(one) is some(first)
            and was.samples.get(other) is some(second)
            and positions_apart(first.library.tag, second.library.tag) >= was.settings.min_distance)
      }
    }
}

// A new pool keeps its tags apart, and its volumes between the pipette's minimum and what was left.
pub spec fn adds_only_sound_pools(was: Ledger, now: Ledger) -> Bool {
  every run_name, run in now.runs { was.runs.has(run_name) or is_sound_pool(was, run) }
}

// The names differ at most in the case of A to Z, and in spaces at either end.
spec fn is_retyped(one: Name, other: Name) -> Bool {
  one.trim().lower_ascii() == other.trim().lower_ascii()
}

pub spec fn is_new_name(ledger: Ledger, run_name: Name) -> Bool {
  every recorded, _ in ledger.runs { not is_retyped(recorded, run_name) }
}

// No run comes on record again under a retyped name. Older records may already hold such a pair, so
// this is a rule of each change and not of the records.
pub spec fn adds_only_new_names(was: Ledger, now: Ledger) -> Bool {
  every run_name, _ in now.runs { was.runs.has(run_name) or is_new_name(was, run_name) }
}
