// What the lab chooses with `init` and `set`.
import ./units { Microliters, PositiveReads, PositiveVolume, VolumeStep }

pub type Distance = Int where it >= 1, "has to be at least 1"
pub type Percent = Int where 1 <= it <= 99
pub type Margin = Int where 0 <= it <= 100
pub type CloseEnough = Int where 50 <= it <= 100

pub const default_margin: Margin = 0
pub const default_close_enough: CloseEnough = 100
pub const default_volume_step: VolumeStep = 0.01

// Older records lack the last three, and open with the defaults.
pub data Settings {
  run_reads: PositiveReads,
  min_distance: Distance,
  min_volume: PositiveVolume,
  max_duplicates: Percent,
  margin: Margin = default_margin,                   // the percentage to add to a pool's depth
  close_enough: CloseEnough = default_close_enough,  // the percentage of a target that will do
  volume_step: VolumeStep = default_volume_step,     // a plan's volumes are multiples of this
}

// The least that a plan can ask for, which is the pipette's minimum raised to a whole step.
pub fn Settings.least_planned(self) -> Microliters {
  Microliters.units(@min_volume.units.round_up(@volume_step.units))
}
