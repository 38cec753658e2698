// All that the lab has recorded, and the only ways to change it.
import json { Json }
import ./tags { Tag }
import ./units { Name, PositiveReads, PositiveVolume, Volume }

pub type Distance = Int where it >= 1, "has to be at least 1"
pub type Percent = Int where 1 <= it <= 99

pub data Settings {
  run_reads: PositiveReads,
  min_distance: Distance,
  min_volume: PositiveVolume,
  max_duplicates: Percent,
}

// A tube of DNA that has been prepared for sequencing.
pub data Library { tag: Tag, left: Volume }

// `preparation` numbers a sample's libraries from 1. Only the latest is ever pipetted.
pub data Sample { target: PositiveReads, library: Library, preparation: Int = 1 }

pub type Ledger { pub settings: Settings, pub readonly samples: Map<Name, Sample> = Map() }

pub Ledger is Json { is_saved = true }

pub type Refusal = | sample_exists(Name)

pub Refusal is Shown {
  fn text(self) -> Text {
    match self {
      :sample_exists(sample) => "there is already a sample called {sample}"
    }
  }
}

pub fn Ledger.new(settings: Settings) -> Ledger { Ledger { settings } }

pub fn Ledger.add_sample(edit self, name: Name, target: PositiveReads, library: Library) {
  // Listing a sample again can't refill its tube.
  claim fails == (old @samples).has(name)
  claim if fails { identical(self, old self) }

  if @samples.has(name) { fail Refusal.sample_exists(name) }
  @samples[name] = Sample { target, library }
}
