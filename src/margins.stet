// Adds the lab's margin to a pool's depth, as far as one run allows.
import ./settings { Settings }

// How many reads to ask of the sequencer. If a run can't hold the whole margin, `cut_to` is the
// percentage that it can.
pub data Request { to_order: Int, cut_to: Int? = none }

pub fn request_for(depth: Int, settings: Settings) -> Request {
  require depth >= 1

  // A margin never asks for more than a run, or for less than a pool that fits in one needs.
  claim min(depth, settings.run_reads) <= result.to_order <= settings.run_reads

  // It's cut if and only if there is one and it doesn't fit. Otherwise it's whole, rounded up.
  spec hundredths = depth * (100 + settings.margin)
  claim (result.cut_to is not none)
    == (settings.margin > 0 and hundredths > 100 * settings.run_reads)
  claim if hundredths <= 100 * settings.run_reads {
    hundredths <= 100 * result.to_order < hundredths + 100
  } else {
    result.to_order == settings.run_reads
  }

  claim if result.cut_to is some(percent) and depth <= settings.run_reads {
    depth * percent <= 100 * (settings.run_reads - depth) < depth * (percent + 1)
  }

  // A pool is fitted in one order and measured in another, so its depth can round to just over a
  // run.
  spare = max(settings.run_reads - depth, 0)
  extra = (depth * settings.margin).ceil_div(100)
  Request {
    to_order: min(depth + extra, settings.run_reads),
    cut_to: if extra > spare { 100 * spare / depth } else { none },
  }
}
