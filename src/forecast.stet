// Estimates how each library will do, and how a typical one does.
import ./ledger { Ledger }
import ./repeats
import ./units { Name }
import ./yields { Learned, is_sequenced }

// The yields that we've learned, and how a typical library does. Until something has been
// sequenced, all libraries are taken to be alike and to lose no reads, and the unit doesn't matter.
pub type Forecast {
  pub readonly yields: Map<Name, Learned>,
  pub readonly typical_yield: F64,
  pub readonly typical_usable_yield: F64,
  pub readonly typical_usable_share: F64,
}

// A sequenced library that has given usable reads. `date` is higher for a newer one.
data Working { date: Int, reads_per_ul: F64, usable_share: F64 }

pub fn Forecast.new(ledger: Ledger) -> Forecast {
  claim every name: Name { result.yields.has(name) == is_sequenced(ledger, name) }

  learned = yields.learn(ledger)
  var working = List<Working>()
  for name, library in learned {
    history = repeats.history(ledger, name)
    if history.usable == 0 { continue }

    working.push(Working {
      date: library.first_run,
      reads_per_ul: library.reads_per_ul,
      usable_share: history.usable_share(),
    })
  }

  recent = newest(working)
  Forecast {
    yields: learned,
    typical_yield: median(recent.map(each => each.reads_per_ul)) else 1.0,
    typical_usable_yield: median(recent.map(each => each.reads_per_ul * each.usable_share))
      else 1.0,
    typical_usable_share: median(working.map(each => each.usable_share)) else 1.0,
  }
}

const newest_count = 8

// Plates are only compared through their top-ups, whose pipetting errors add up from one plate to
// the next. So a fresh library is taken to be like the newest ones, and any that tie with them.
fn newest(libraries: [Working]) -> List<Working> {
  dates = libraries.map(each => each.date).sorted()
  earliest = dates.last_items(newest_count).first() else return []
  libraries.filter(each => each.date >= earliest)
}

fn median(values: [F64]) -> F64? {
  if values.is_empty() { return none }
  sorted = values.sorted_by(value => value)
  (sorted[(sorted.size - 1) / 2] + sorted[sorted.size / 2]) / 2.0
}
