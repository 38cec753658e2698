// Works out the volumes for one pool.
//
// Ideally each library's share of the reads matches its need, which fixes the ratios of the volumes
// and leaves their scale to choose. A library whose volume would be too small to pipette is raised
// to the minimum, and gets more reads than it needs. Every volume is rounded to the pipette's step
// before anything is worked out from it.
import ./margins
import ./settings { Settings }
import ./units { Microliters, Volume, VolumeStep }

// A library that has to give `reads` in this pool.
pub data Ingredient { reads: F64, reads_per_ul: F64, left: Volume }

pub data Mixture {
  volumes: List<Volume>,
  shares: List<F64>,  // each ingredient's expected share of the run's reads
  reads: F64,         // how deeply to sequence the pool for all of them to get what they need
}

// The relative error that's put down to floating point. It's a tenth of a read in the largest run.
const hair = 1e-13

// A need is a quotient, so one of exactly the limit can come out a hair over it, as 290,000 / 0.29
// does.
pub fn exceeds(reads: F64, limit: F64) -> Bool { reads > limit * (1.0 + hair) }

pub fn exceeds_run(reads: F64, settings: Settings) -> Bool {
  exceeds(reads, F64(settings.run_reads))
}

pub fn Mixture.fits_in_run(self, settings: Settings) -> Bool { @reads <= F64(settings.run_reads) }

fn Mixture.fits_with_margin(self, settings: Settings) -> Bool {
  @fits_in_run(settings) and margins.request_for(depth_of(@reads), settings).cut_to is none
}

// A pool's reads were rounded as it was mixed, so nothing is lost here.
pub fn depth_of(reads: F64) -> Int {
  reads.to_int() else panic("a pool's depth is near a run at most")
}

spec fn amounts_of(volumes: [Volume], ingredients: [Ingredient]) -> [F64] {
  if volumes.size != ingredients.size { return [] }
  range_list(0, volumes.size).map(at => F64(volumes[at]) * ingredients[at].reads_per_ul)
}

spec fn greatest_depth(ingredients: [Ingredient], shares: [F64], count: Int) -> F64 {
  if count <= 0 or count > ingredients.size or count > shares.size { return 0.0 }
  last = count - 1
  max(greatest_depth(ingredients, shares, last), ingredients[last].reads / shares[last])
}

// Each share is a library's part of what these volumes give, and the depth is the greatest that any
// library needs at its share.
pub spec fn follows_from_volumes(mixture: Mixture, ingredients: [Ingredient]) -> Bool {
  count = ingredients.size
  if mixture.volumes.size != count or mixture.shares.size != count { return false }

  amounts = amounts_of(mixture.volumes, ingredients)
  (every at, share in mixture.shares { identical(share, amounts[at] / amounts.sum()) })
    and identical(mixture.reads, greatest_depth(ingredients, mixture.shares, count).round())
}

// The depth of a pool in which no tube is to give more than this part of what's in it.
spec fn depth_on(part: F64, ingredients: [Ingredient], settings: Settings) -> F64 {
  mix_at(scales_of(ingredients, settings).within(part), ingredients, settings).reads
}

// Keeps half of every tube for another try if the pipette and the size of a run allow it. Samples
// are grouped by this mixture, so it mustn't depend on the margin.
pub fn mix(ingredients: [Ingredient], settings: Settings) -> Mixture {
  proved require every each in ingredients { each.left >= settings.least_planned() }
  claim result.volumes.size == ingredients.size and result.shares.size == ingredients.size
  claim every at, volume in result.volumes { settings.min_volume <= volume <= ingredients[at].left }
  claim every volume in result.volumes { volume.units % settings.volume_step.units == 0 }
  claim follows_from_volumes(result, ingredients)

  // Going past half of a tube never costs reads.
  claim not (result.reads > depth_on(0.5, ingredients, settings))

  scales = scales_of(ingredients, settings)
  thrifty = mix_at(scales.within(0.5), ingredients, settings)
  if thrifty.fits_in_run(settings) { return thrifty }

  // A pool is fitted in one order and measured in another, so it can miss a run by a rounded read.
  // Rounding to a step can then make the larger volumes need far more.
  generous = mix_at(scales.within(1.0), ingredients, settings)
  if generous.reads > thrifty.reads { thrifty } else { generous }
}

spec fn has_whole_margin(mixture: Mixture, settings: Settings) -> Bool {
  mixture.reads.to_int() is some(depth)
    and depth * (100 + settings.margin) <= 100 * settings.run_reads
}

const sparing_parts = [0.6, 0.7, 0.8, 0.9]

// The volumes to pipette, once the samples are grouped. Where half of a tube is too little, this
// looks for a part of it that will do, before it lets `mix` take the whole.
pub fn mix_sparingly(ingredients: [Ingredient], settings: Settings) -> Mixture {
  proved require every each in ingredients { each.left >= settings.least_planned() }
  claim result.volumes.size == ingredients.size and result.shares.size == ingredients.size
  claim every at, volume in result.volumes { settings.min_volume <= volume <= ingredients[at].left }
  claim every volume in result.volumes { volume.units % settings.volume_step.units == 0 }
  claim follows_from_volumes(result, ingredients)
  claim not (result.reads > depth_on(0.5, ingredients, settings))

  // Sparing a tube never costs any of the margin.
  claim identical(result, mix(ingredients, settings)) or has_whole_margin(result, settings)

  scales = scales_of(ingredients, settings)
  thrifty = mix_at(scales.within(0.5), ingredients, settings)
  if not thrifty.fits_in_run(settings) {
    for part in sparing_parts {
      spared = mix_at(scales.within(part), ingredients, settings)
      if spared.fits_with_margin(settings) { return spared }
    }
  }

  mix(ingredients, settings)
}

fn Ingredient.ideal_volume(self) -> F64 { @reads / @reads_per_ul }

// The scale at which nothing has to be raised to the minimum, and the one that empties a tube.
data Scales { exact: F64, emptying: F64 }

fn scales_of(ingredients: [Ingredient], settings: Settings) -> Scales {
  least = F64(settings.least_planned())
  var exact = 0.0, emptying = F64.infinity()
  for each in ingredients {
    exact = max(exact, least / each.ideal_volume())
    emptying = min(emptying, F64(each.left) / each.ideal_volume())
  }

  Scales { exact, emptying }
}

// The scale that's nearest to exact, of those that take at most this part of any tube.
fn Scales.within(self, part: F64) -> F64 { min(@exact, part * @emptying) }

fn mix_at(scale: F64, ingredients: [Ingredient], settings: Settings) -> Mixture {
  claim follows_from_volumes(result, ingredients)

  least = settings.least_planned()
  volumes = ingredients.map(
    each => pipettable(scale * each.ideal_volume(), settings.volume_step, least, each.left)
  )
  amounts = List.filled_by(ingredients.size, at => F64(volumes[at]) * ingredients[at].reads_per_ul)
  prove identical(amounts[..], amounts_of(volumes, ingredients))
  total = amounts.sum()
  shares = amounts.map(amount => amount / total)

  var reads = 0.0
  for at, each in ingredients {
    invariant identical(reads, greatest_depth(ingredients, shares, at))

    reads = max(reads, each.reads / shares[at])
  }

  Mixture { volumes, shares, reads: reads.round() }
}

// Returns the nearest whole number of steps that can be measured out of the tube.
fn pipettable(microliters: F64, step: VolumeStep, least: Microliters, left: Volume) -> Volume {
  require least <= left

  // Exactly halfway goes up, but can come out a hair under, as 1.15 * 100 does.
  steps = microliters * (100.0 * (1.0 + hair) / F64(step.units))
  nearest = steps.round().to_int_clamped(0, left.units) * step.units
  if nearest > left.units {
    return Microliters.units(left.units - left.units % step.units)
  }

  Microliters.units(max(nearest, least.units))
}
