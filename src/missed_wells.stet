// The rule for wells that the pipette all but missed: which they are, and what they count toward.
import ./units { PositiveVolume, Reads }

// One library in one run. Both are numbered from 0.
pub data Well { library: Size, run: Size, volume: PositiveVolume, reads: Reads }

// The wells to go by in comparing runs, and those to go by in each library's own yield.
pub data Evidence { for_runs: List<Well>, for_yields: List<Well> }

// A missed well says nothing about its run. It's put down to pipetting and left out of its
// library's yield too, unless most of that library's wells are missed.
pub fn sift(runs: [List<Well>], library_count: Size) -> Evidence {
  least_rates = runs.map(least_credible_rate)
  wells = runs.join([])
  var good = List.filled(library_count, 0), missed = List.filled(library_count, 0)
  for well in wells {
    if well.is_missed(least_rates) { missed[well.library] += 1 } else { good[well.library] += 1 }
  }

  Evidence {
    for_runs: wells.filter(well => not well.is_missed(least_rates)),
    for_yields: wells.filter(
      well => not well.is_missed(least_rates) or missed[well.library] > good[well.library]
    ),
  }
}

fn Well.is_missed(self, least_rates: [Rate]) -> Bool {
  @reads == 0 or @rate().is_below(least_rates[@run])
}

// Returns 1% of the median among a run's wells.
fn least_credible_rate(wells: List<Well>) -> Rate {
  var rates = wells.map(well => well.rate())
  rates.sort_with((one, other) => one.is_below(other))
  (low, high) = (rates[(rates.size - 1) / 2], rates[rates.size / 2])
  Rate {
    reads: low.reads * high.volume + high.reads * low.volume,
    volume: 2 * 100 * low.volume * high.volume,
  }
}

// Reads per volume, kept as a fraction since a float could put exactly 1% just under the line.
data Rate { reads: i128, volume: i128 }

fn Well.rate(self) -> Rate { Rate { reads: @reads, volume: @volume.units } }

fn Rate.is_below(self, other: Rate) -> Bool { @reads * other.volume < other.reads * @volume }
