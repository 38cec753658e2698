// Learns how many reads each library gives for a microliter.
//
// A sequencer gives about the same number of reads whatever is in the pool, so a weak library looks
// strong when it's run among few others, and reads per microliter can't just be averaged over runs.
// Instead we fit `reads = volume * the library's yield * the run's depth`. Libraries that were in
// several runs tie those runs together. Groups of libraries that no run ties together are taken to
// be alike on average.
import ./ledger { Counts, Draw, Ledger, Run }
import ./levels { Level, Measurement }
import ./units { Name }

// One library in one run. Both are numbered from 0.
data Observation { library: Size, run: Size, volume: F64, reads: F64, was_missed: Bool }

// Reads per volume, kept as a fraction since a float could put exactly 1% just under the line.
data Rate { reads: i128, volume: i128 }

fn rate_of(counts: Counts, draw: Draw) -> Rate {
  Rate { reads: counts.reads, volume: draw.volume.units }
}

fn Rate.is_below(self, other: Rate) -> Bool { @reads * other.volume < other.reads * @volume }

// A well was all but missed if it gave less than this, which is 1% of the median in its run.
fn least_credible_rate(counts: Map<Name, Counts>, draws: Map<Name, Draw>) -> Rate {
  var rates = draws.map((name, draw) => rate_of(counts[name], draw))
  rates.sort_with((one, other) => one.is_below(other))
  (low, high) = (rates[(rates.size - 1) / 2], rates[rates.size / 2])
  Rate {
    reads: low.reads * high.volume + high.reads * low.volume,
    volume: 2 * 100 * low.volume * high.volume,
  }
}

spec fn has_sequenced(run: Run, name: Name, preparation: Int) -> Bool {
  run.outcome is :counted(counts)
    and (any _, each in counts { each.reads > 0 })
    and run.draws.get(name)?.preparation == preparation
}

// The sample's latest library was in a run that counts, and that read something.
pub spec fn is_sequenced(ledger: Ledger, name: Name) -> Bool {
  ledger.samples.get(name) is some(sample)
    and any _, run in ledger.runs { has_sequenced(run, name, sample.preparation) }
}

// Such a run says nothing about one library against another.
fn read_nothing(counts: Map<Name, Counts>) -> Bool { counts.all((_, each) => each.reads == 0) }

// `reads_per_ul` is for an average run. `first_run` is the number of the first that sequenced the
// library, in the order in which their pools were recorded.
pub data Learned { reads_per_ul: F64, first_run: Size }

// A library that the walk over the runs has come to.
data Met { number: Size, first_run: Size }

// Returns what's known of each sample whose latest library has been sequenced.
pub fn learn(ledger: Ledger) -> Map<Name, Learned> {
  claim every name: Name { result.has(name) == is_sequenced(ledger, name) }

  var libraries = Map<(Name, Int), Met>(), observations = List<Observation>(), run_count = 0
  for _, run in ledger.runs {
    invariant every key: (Name, Int) {
      libraries.has(key) == any run_name, done in ledger.runs {
        not _rest.has(run_name) and has_sequenced(done, key.0, key.1)
      }
    }

    :counted(counts) = run.outcome else continue
    if read_nothing(counts) { continue }

    least_rate = least_credible_rate(counts, run.draws)
    spec earlier = libraries
    for name, draw in run.draws {
      invariant every key: (Name, Int) {
        libraries.has(key)
          == (earlier.has(key)
            or (not _rest.has(key.0) and run.draws.get(key.0)?.preparation == key.1))
      }

      if_new = Met { number: libraries.size, first_run: run_count }
      library = libraries.get_or_insert((name, draw.preparation), if_new).number
      observations.push(Observation {
        library,
        run: run_count,
        volume: F64(draw.volume),
        reads: F64(counts[name].reads),
        was_missed: counts[name].reads == 0 or rate_of(counts[name], draw).is_below(least_rate),
      })
    }

    run_count += 1
  }

  fitted = fit(without_accidents(observations, libraries.size), libraries.size, run_count)
  var learned = Map<Name, Learned>()
  for name, sample in ledger.samples {
    invariant every each: Name {
      learned.has(each) == (not _rest.has(each) and is_sequenced(ledger, each))
    }

    if libraries.get((name, sample.preparation)) is some(library) {
      learned[name] = Learned { reads_per_ul: fitted[library.number], first_run: library.first_run }
    }
  }

  learned
}

// Missed wells are put down to pipetting, and left out, unless they're most of a library's counts.
fn without_accidents(observations: [Observation], library_count: Size) -> List<Observation> {
  var counts = List.filled(library_count, 0), missed = List.filled(library_count, 0)
  for seen in observations {
    counts[seen.library] += 1
    if seen.was_missed { missed[seen.library] += 1 }
  }

  observations.filter(
    seen => not seen.was_missed or 2 * missed[seen.library] > counts[seen.library]
  )
}

// A library's yield is its reads over its volumes, each weighted by its run's depth.
fn fit(observations: [Observation], library_count: Size, run_count: Size) -> List<F64> {
  depths = fit_depths(observations, library_count, run_count)
  var reads = List.filled(library_count, 0.0), volumes = List.filled(library_count, 0.0)
  for seen in observations {
    reads[seen.library] += seen.reads
    volumes[seen.library] += seen.volume * depths[seen.run]
  }

  yields = List.filled_by(library_count, library => reads[library] / volumes[library])

  // The fit only fixes the ratios between yields, so scale them to add up to the reads that we saw.
  explained = observations.sum(seen => seen.volume * yields[seen.library])
  total = reads.sum()
  yields.map(each => each * total / explained)
}

// Returns the reads that a microliter of an average library would have given in each run.
fn fit_depths(observations: [Observation], library_count: Size, run_count: Size) -> List<F64> {
  // On a log scale, reads per microliter are the gap between a library's level and a run's. Larger
  // counts are more precise, and a missed well says nothing about its run's depth.
  measurements = observations.filter(seen => not seen.was_missed).map(seen => Measurement {
    point: run_count + seen.library,
    earlier: seen.run,
    gap: (seen.reads / seen.volume).ln(),
    weight: seen.reads,
  })

  fitted = levels.fit(run_count + library_count, measurements)
  var strengths = List.filled(fitted.size, 0.0), sizes = List.filled(fitted.size, 0.0)
  for library in fitted[run_count..] {
    strengths[library.group] += factor(library)
    sizes[library.group] += 1.0
  }

  fitted[..run_count].map(run => strengths[run.group] / sizes[run.group] / factor(run))
}

// No real libraries differ this much, but counts that say so mustn't overflow and spoil every
// yield.
fn factor(level: Level) -> F64 { level.value.clamp(-200.0, 200.0).exp() }
