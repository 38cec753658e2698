// Learns how many reads each library gives for a microliter.
//
// A sequencer gives about the same number of reads whatever is in the pool, so a weak library looks
// strong when it's run among few others, and reads per microliter can't just be averaged over runs.
// Instead we fit `reads = volume * the library's yield * the run's depth`. Libraries that were in
// several runs tie those runs together. Groups of libraries that no run ties together are taken to
// be alike on average.
import ./ledger { Counts, Ledger, Run }
import ./levels { Level, Measurement }
import ./missed_wells { Evidence, Well }
import ./units { Name }

spec fn has_sequenced(run: Run, name: Name, preparation: Int) -> Bool {
  run.outcome is :counted(counts)
    and (any _, each in counts { each.reads > 0 })
    and run.draws.get(name)?.preparation == preparation
}

// The sample's latest library was in a run that counts, and that read something.
pub spec fn is_sequenced(ledger: Ledger, name: Name) -> Bool {
  ledger.samples.get(name) is some(sample)
    and any _, run in ledger.runs { has_sequenced(run, name, sample.preparation) }
}

// Such a run says nothing about one library against another.
fn read_nothing(counts: Map<Name, Counts>) -> Bool { counts.all((_, each) => each.reads == 0) }

// `reads_per_ul` is for an average run. `first_run` is the number of the first that sequenced the
// library, in the order in which their pools were recorded.
pub data Learned { reads_per_ul: F64, first_run: Size }

// A library that the walk over the runs has come to.
data Met { number: Size, first_run: Size }

// Returns what's known of each sample whose latest library has been sequenced.
pub fn learn(ledger: Ledger) -> Map<Name, Learned> {
  claim every name: Name { result.has(name) == is_sequenced(ledger, name) }

  var libraries = Map<(Name, Int), Met>(), runs = List<List<Well>>()
  for _, run in ledger.runs {
    invariant every key: (Name, Int) {
      libraries.has(key) == any run_name, done in ledger.runs {
        not _rest.has(run_name) and has_sequenced(done, key.0, key.1)
      }
    }

    :counted(counts) = run.outcome else continue
    if read_nothing(counts) { continue }

    var wells = List<Well>()
    spec earlier = libraries
    for name, draw in run.draws {
      invariant every key: (Name, Int) {
        libraries.has(key)
          == (earlier.has(key)
            or (not _rest.has(key.0) and run.draws.get(key.0)?.preparation == key.1))
      }

      if_new = Met { number: libraries.size, first_run: runs.size }
      library = libraries.get_or_insert((name, draw.preparation), if_new).number
      wells.push(Well { library, run: runs.size, volume: draw.volume, reads: counts[name].reads })
    }

    runs.push(wells)
  }

  fitted = fit(missed_wells.sift(runs, libraries.size), libraries.size, runs.size)
  var learned = Map<Name, Learned>()
  for name, sample in ledger.samples {
    invariant every each: Name {
      learned.has(each) == (not _rest.has(each) and is_sequenced(ledger, each))
    }

    if libraries.get((name, sample.preparation)) is some(library) {
      learned[name] = Learned { reads_per_ul: fitted[library.number], first_run: library.first_run }
    }
  }

  learned
}

// A library's yield is its reads over its volumes, each weighted by its run's depth.
fn fit(evidence: Evidence, library_count: Size, run_count: Size) -> List<F64> {
  depths = fit_depths(evidence.for_runs, library_count, run_count)
  var reads = List.filled(library_count, 0.0), volumes = List.filled(library_count, 0.0)
  for well in evidence.for_yields {
    reads[well.library] += F64(well.reads)
    volumes[well.library] += F64(well.volume) * depths[well.run]
  }

  yields = List.filled_by(library_count, library => reads[library] / volumes[library])

  // The fit only fixes the ratios between yields, so scale them to add up to the reads that we saw.
  explained = evidence.for_yields.sum(well => F64(well.volume) * yields[well.library])
  total = reads.sum()
  yields.map(each => each * total / explained)
}

// Returns the reads that a microliter of an average library would have given in each run.
fn fit_depths(wells: [Well], library_count: Size, run_count: Size) -> List<F64> {
  // On a log scale, reads per microliter are the gap between a library's level and a run's. Larger
  // counts are more precise.
  measurements = wells.map(well => Measurement {
    point: run_count + well.library,
    earlier: well.run,
    gap: (F64(well.reads) / F64(well.volume)).ln(),
    weight: F64(well.reads),
  })

  fitted = levels.fit(run_count + library_count, measurements)
  var strengths = List.filled(fitted.size, 0.0), sizes = List.filled(fitted.size, 0.0)
  for library in fitted[run_count..] {
    strengths[library.group] += factor(library)
    sizes[library.group] += 1.0
  }

  fitted[..run_count].map(run => strengths[run.group] / sizes[run.group] / factor(run))
}

// No real libraries differ this much, but counts that say so mustn't overflow and spoil every
// yield.
fn factor(level: Level) -> F64 { level.value.clamp(-200.0, 200.0).exp() }
