// Builds ledgers and sheets for the other modules' tests.
import ./ledger { Counts, Ledger, Library }
import ./settings { Settings }
import ./tags { Tag }
import ./units { Name, PositiveReads, PositiveVolume, Reads, Volume }

pub const usual_settings = Settings {
  run_reads: 10_000,
  min_distance: 3,
  min_volume: 1,
  max_duplicates: 50,
}

pub const samples_header = "sample,tag,volume_ul,target_reads\n"
pub const libraries_header = "sample,preparation,tag,volume_ul\n"
pub const volumes_header = "sample,volume_ul\n"
pub const counts_header = "sample,reads,duplicates,usable_reads\n"

// For counts that have their pool's volumes beside them.
pub const run_header = "sample,volume_ul,reads,duplicates,usable_reads\n"

pub fn library(tag: Str, left: Volume) -> Library {
  Library { tag: Tag.read(tag) else panic("not a tag: {tag}"), left }
}

// Returns one of 256 tags, any two of which differ in at least 3 positions.
pub fn numbered_tag(number: Int) -> Text {
  bases: List<Text> = ["AAA", "CCC", "GGG", "TTT"]
  [64, 16, 4, 1].map(place => bases[number / place % 4]).join("")
}

// Adds a sample that can share a pool with all the others that were listed this way.
pub fn list_sample(edit ledger: Ledger, name: Name, target: PositiveReads, left: Volume = 20) {
  ledger.add_sample(name, target, library(numbered_tag(ledger.samples.size), left))
}

pub const letters: List<Name> = ["a", "b", "c", "d", "e", "f"]

// Returns a ledger whose samples a, b and so on can all share a pool. Their tags begin with AAAA.
pub fn lettered_samples(count: Size, target: PositiveReads = 1000, left: Volume = 20) -> Ledger {
  var ledger = Ledger.new(usual_settings)
  for name in letters[..count] { list_sample(edit ledger, name, target, left) }
  ledger
}

pub fn four_samples(target: PositiveReads = 1000, left: Volume = 20) -> Ledger {
  lettered_samples(4, target, left)
}

// Gives a sample a fresh library of 20 µl, with the tag that it had.
pub fn renew(edit ledger: Ledger, name: Name) {
  was = ledger.samples[name]
  ledger.prepare_afresh(name, was.preparation + 1, Library { ..was.library, left: 20 })
}

// Records a run from each sample's volume and reads, all of which are usable.
pub fn sequence(edit ledger: Ledger, run: Name, rows: [(Name, PositiveVolume, Reads)]) {
  ledger.mix(run, Map.of(rows, ((name, volume, _)) => (name, volume)))
  counts =
    Map.of(rows, ((name, _, reads)) => (name, Counts { reads, duplicates: 0, usable: reads }))
  ledger.add_counts(run, counts)
}

pub fn is_near(actual: F64, expected: F64) -> Bool { (actual - expected).abs() <= 0.001 * expected }
