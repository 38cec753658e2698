// Forecasts how much of a library's further sequencing would repeat what's already been read.
//
// This is the Lander-Waterman model: reads are drawn at random from a fixed stock of molecules.
// Once each molecule has been read `coverage` times on average, a share of e^-coverage is still
// unread, and that's the chance that the next read is new.
import ./ledger { Counts, Ledger, Run }
import ./settings { Percent }
import ./units { Name, PositiveReads }

// What all of its runs have read of one library.
pub data History { reads: Int = 0, duplicates: Int = 0, usable: Int = 0 }

spec fn read_of_library(run: Run, name: Name, preparation: Int) -> Counts {
  if run.outcome is :counted(counts)
      and counts.has(name)
      and run.draws.get(name)?.preparation == preparation {
    counts[name]
  } else {
    Counts { reads: 0, duplicates: 0, usable: 0 }
  }
}

// A fresh library has new molecules, so only the sample's latest one is looked at.
pub fn history(ledger: Ledger, name: Name) -> History {
  require ledger.samples.has(name)
  spec latest = ledger.samples[name].preparation
  claim result.reads == ledger.runs.values().sum(run => read_of_library(run, name, latest).reads)
  claim result.duplicates
    == ledger.runs.values().sum(run => read_of_library(run, name, latest).duplicates)
  claim result.usable == ledger.runs.values().sum(run => read_of_library(run, name, latest).usable)

  preparation = ledger.samples[name].preparation
  var total = History {}
  for _, run in ledger.runs {
    counts = run.counts_of(name) else continue
    if run.draws[name].preparation != preparation { continue }

    total.reads += counts.reads
    total.duplicates += counts.duplicates
    total.usable += counts.usable
  }

  total
}

pub fn History.usable_share(self) -> F64 { F64(@usable) / F64(@reads) }

// The share of the very next reads that would be duplicates. It's well above the share so far,
// which includes the early reads that had nothing to repeat.
pub fn History.next_duplicate_share(self) -> F64 { 1.0 - (-@coverage()).exp() }

pub fn History.is_exhausted(self, max_duplicates: Percent) -> Bool {
  // A library that has never repeated a read isn't given up on for repeats.
  claim if @duplicates == 0 { not result }

  @next_duplicate_share() > F64(max_duplicates) / 100.0
}

// The share of this many more reads that would be duplicates, of old reads or of each other.
pub fn History.duplicate_share_of(self, more_reads: F64) -> F64 {
  if @duplicates == 0 { return 0.0 }

  molecules = F64(@reads) / @coverage()
  unread = molecules - F64(@reads - @duplicates)
  found = unread * -(-more_reads / molecules).expm1()
  1.0 - found / more_reads
}

// How many more reads should give `shortfall` usable ones.
pub fn History.reads_needed(self, shortfall: PositiveReads, max_duplicates: Percent) -> F64 {
  require @usable > 0

  distinct = F64(@reads - @duplicates)
  wanted = F64(shortfall) * distinct / F64(@usable)
  if @duplicates == 0 { return wanted }

  // The curve isn't trusted beyond the point where we'd give up on the library. A few optical
  // duplicates in a shallow run would otherwise make its target look out of reach. The plan warns
  // of any library that's held to this cap.
  at_worst = wanted / (1.0 - F64(max_duplicates) / 100.0)
  molecules = F64(@reads) / @coverage()
  unread = molecules - distinct
  if wanted >= unread { return at_worst }
  min(-molecules * (-wanted / unread).log1p(), at_worst)
}

// Solves `distinct / reads = (1 - e^-coverage) / coverage` by bisection.
fn History.coverage(self) -> F64 {
  if @duplicates == 0 { return 0.0 }
  if @duplicates == @reads { return F64.infinity() }

  distinct_share = F64(@reads - @duplicates) / F64(@reads)
  var low = 0.0, high = 1.0 / distinct_share
  for _ in 0..64 {
    middle = (low + high) / 2.0
    if -(-middle).expm1() / middle > distinct_share { low = middle } else { high = middle }
  }

  high
}

// Both runs have counts for one library, and the later one has duplicates for it.
spec fn may_repeat(later: Run, earlier: Run) -> Bool {
  earlier.outcome is :counted(_) and any name, draw in earlier.draws {
    read_of_library(later, name, draw.preparation).duplicates > 0
  }
}

// Returns the later runs whose duplicates may be repeats of this run's reads, in the order in which
// their pools were recorded.
pub fn runs_repeating(ledger: Ledger, run_name: Name) -> List<Name> {
  spec names = ledger.runs.keys()
  claim every name: Name {
    result.has(name)
      == (names.find(run_name) is some(at)
        and names[at + 1..].has(name)
        and may_repeat(ledger.runs[name], ledger.runs[run_name]))
  }

  run_names = ledger.runs.keys()
  position = run_names.find(run_name) else return []
  earlier = ledger.runs[run_name]
  if earlier.outcome is not :counted(_) { return [] }

  run_names[position + 1..].filter(later_name => {
    later = ledger.runs[later_name]
    earlier.draws.any(
      (name, draw) => later.counts_of(name) is some(counts)
        and counts.duplicates > 0
        and later.draws[name].preparation == draw.preparation
    )
  })
}
