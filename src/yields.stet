// Learns how many reads each library gives for a microliter.
//
// A sequencer gives about the same number of reads whatever is in the pool, so a weak library looks
// strong when it's run among few others, and reads per microliter can't just be averaged over runs.
// Instead we fit `reads = volume * the library's yield * the run's depth`. Libraries that were in
// several runs tie those runs together. Where none do, the pools are taken to be alike on average.
import ./ledger { Ledger, Run }
import ./units { Name }

const max_rounds = 2000
const settled_change = 1e-9

// One library in one run. Both are numbered from 0.
data Observation { library: Size, run: Size, volume: F64, reads: F64 }

spec fn has_sequenced(run: Run, name: Name, preparation: Int) -> Bool {
  run.outcome is :counted(counts)
    and (any _, each in counts { each.reads > 0 })
    and run.draws.get(name)?.preparation == preparation
}

// The sample's latest library was in a run that counts, and that read something.
pub spec fn is_sequenced(ledger: Ledger, name: Name) -> Bool {
  ledger.samples.get(name) is some(sample)
    and any _, run in ledger.runs { has_sequenced(run, name, sample.preparation) }
}

// Returns the reads per microliter, in an average run, of each sample whose latest library has been
// sequenced.
pub fn learn(ledger: Ledger) -> Map<Name, F64> {
  claim every name: Name { result.has(name) == is_sequenced(ledger, name) }

  var libraries = Map<(Name, Int), Size>(), observations = List<Observation>(), run_count = 0
  for _, run in ledger.runs {
    invariant every key: (Name, Int) {
      libraries.has(key) == any run_name, done in ledger.runs {
        not _rest.has(run_name) and has_sequenced(done, key.0, key.1)
      }
    }

    :counted(counts) = run.outcome else continue

    // A run that read nothing at all says nothing about one library against another.
    if counts.all((_, each) => each.reads == 0) { continue }

    spec earlier = libraries
    for name, draw in run.draws {
      invariant every key: (Name, Int) {
        libraries.has(key)
          == (earlier.has(key)
            or (not _rest.has(key.0) and run.draws.get(key.0)?.preparation == key.1))
      }

      library = libraries.get_or_insert((name, draw.preparation), libraries.size)
      reads = F64(counts[name].reads)
      observations.push(Observation { library, run: run_count, volume: F64(draw.volume), reads })
    }

    run_count += 1
  }

  fitted = fit(observations, libraries.size, run_count)
  var yields = Map<Name, F64>()
  for name, sample in ledger.samples {
    invariant every each: Name {
      yields.has(each) == (not _rest.has(each) and is_sequenced(ledger, each))
    }

    if libraries.get((name, sample.preparation)) is some(library) { yields[name] = fitted[library] }
  }

  yields
}

// Finds the best depths for the yields so far, then the best yields for those depths, and so on.
fn fit(observations: [Observation], library_count: Size, run_count: Size) -> List<F64> {
  var yields = List.filled(library_count, 1.0)
  for _ in 0..max_rounds {
    depths = reads_per_unit(observations, run_count, seen => seen.run, seen => yields[seen.library])
    next =
      reads_per_unit(observations, library_count, seen => seen.library, seen => depths[seen.run])
    is_settled = every at in 0..library_count {
      (next[at] - yields[at]).abs() <= settled_change * next[at]
    }

    yields = next
    if is_settled { break }
  }

  // The fit only fixes the ratios between yields, so scale them to add up to the reads that we saw.
  explained = observations.sum(seen => seen.volume * yields[seen.library])
  total = observations.sum(seen => seen.reads)
  yields.map(each => each * total / explained)
}

// Divides each group's reads by its weighted volume.
fn reads_per_unit(
  observations: [Observation],
  group_count: Size,
  group_of: fn(Observation) -> Size,
  weight_of: fn(Observation) -> F64,
) -> List<F64> {
  var reads = List.filled(group_count, 0.0), units = List.filled(group_count, 0.0)
  for seen in observations {
    group = group_of(seen)
    reads[group] += seen.reads
    units[group] += seen.volume * weight_of(seen)
  }

  List.filled_by(group_count, group => reads[group] / units[group])
}
