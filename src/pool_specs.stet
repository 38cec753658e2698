// When a pool may be recorded, and what recording it does. The ledger's claims use these terms.
import ./ledger { Ledger, Run, Sample }
import ./tags { Tag, positions_apart }
import ./units { Name, PositiveVolume, Volume }

pub spec fn are_available(
  samples: Map<Name, Sample>,
  volumes: Map<Name, PositiveVolume>,
  minimum: Volume,
) -> Bool {
  every name, volume in volumes {
    samples.get(name) is some(sample) and minimum <= volume <= sample.library.left
  }
}

pub spec fn tags_differ_enough(samples: Map<Name, Sample>, names: [Name], required: Int) -> Bool {
  every later in 0..names.size {
    every earlier in 0..later {
      samples.get(names[earlier]) is some(first)
        and samples.get(names[later]) is some(second)
        and positions_apart(first.library.tag, second.library.tag) >= required
    }
  }
}

// Comparing each tag with those before it covers every pair, since distance is symmetric.
pub proof fn apart_in_any_order(
  samples: Map<Name, Sample>,
  volumes: Map<Name, PositiveVolume>,
  required: Int,
) {
  require every name, _ in volumes { samples.has(name) }
  claim tags_differ_enough(samples, volumes.keys(), required) == every one, _ in volumes {
    every other, _ in volumes {
      one == other
        or positions_apart(samples[one].library.tag, samples[other].library.tag) >= required
    }
  }

  prove every a: Tag {
    every b: Tag { positions_apart(a, b) == positions_apart(b, a) }
  }
}

pub spec fn keeps_pool_rules(ledger: Ledger, volumes: Map<Name, PositiveVolume>) -> Bool {
  are_available(ledger.samples, volumes, ledger.settings.min_volume)
    and tags_differ_enough(ledger.samples, volumes.keys(), ledger.settings.min_distance)
}

// `now` is `was` with this much less in its tube, and is the same in every other way.
pub spec fn is_drawn_down(was: Sample, now: Sample, volume: Volume) -> Bool {
  now.library.left == was.library.left - volume
    and now.library.tag == was.library.tag
    and now.target == was.target
    and now.preparation == was.preparation
    and now.is_shelved == was.is_shelved
}

// Each tube goes down by just what was pipetted from it, and no sample comes or goes.
pub spec fn takes_liquid(was: Ledger, now: Ledger, volumes: Map<Name, PositiveVolume>) -> Bool {
  (every name, sample in was.samples {
    now.samples.get(name) is some(after) and is_drawn_down(sample, after, volumes.get(name) else 0)
  }) and (every name, _ in now.samples { was.samples.has(name) })
}

// The run holds just these volumes, each from the library that its sample had in `was`.
pub spec fn holds_pool(run: Run, was: Ledger, volumes: Map<Name, PositiveVolume>) -> Bool {
  (every name, volume in volumes {
    run.draws.get(name) is some(draw)
      and was.samples.get(name) is some(sample)
      and draw.volume == volume
      and draw.preparation == sample.preparation
  }) and (every name, _ in run.draws { volumes.has(name) })
}
