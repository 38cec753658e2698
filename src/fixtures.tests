// Builds ledgers for the other modules' tests.
import ./ledger { Ledger, Library, Settings }
import ./tags { Tag }
import ./units { PositiveReads, Volume }

pub const usual_settings = Settings {
  run_reads: 10_000,
  min_distance: 3,
  min_volume: 1,
  max_duplicates: 50,
}

pub fn library(tag: Str, left: Volume) -> Library {
  Library { tag: Tag.read(tag) else panic("not a tag: {tag}"), left }
}

// Returns a ledger whose samples a, b, c and d can all share a pool.
pub fn four_samples(target: PositiveReads = 1000, left: Volume = 20) -> Ledger {
  var ledger = Ledger.new(usual_settings)
  for (name, tag) in [("a", "AAAA"), ("b", "CCCC"), ("c", "GGGG"), ("d", "TTTT")] {
    ledger.add_sample(name, target, library(tag, left))
  }

  ledger
}
