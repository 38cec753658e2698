// Works out the volumes for one pool.
//
// Ideally each library's share of the reads matches its need, which fixes the ratios of the volumes
// and leaves their scale to choose. A library whose volume would be too small to pipette is raised
// to the minimum, and gets more reads than it needs. Every volume is rounded to the pipette's step
// before anything is worked out from it.
import ./margins
import ./settings { Settings }
import ./units { Microliters, Volume, VolumeStep }

// A library that has to give `need` reads in this pool.
pub data Ingredient { need: F64, reads_per_ul: F64, left: Volume }

// Only such a library can go into a mixture.
pub spec fn Ingredient.has_enough_left(self, settings: Settings) -> Bool {
  @left >= settings.least_planned()
}

pub data Mixture {
  volumes: List<Volume>,
  shares: List<F64>,  // each ingredient's expected share of the run's reads
  depth: Int,         // how many reads the pool needs for all of them to get theirs
}

// A mixture that's only tried can need more reads than an Int holds. It's given this depth, which
// is far beyond any run.
const too_deep = Int.max_value()

// The relative error that's put down to floating point. It's a tenth of a read in the largest run.
const hair = 1e-13

// A need is a quotient, so one of exactly the limit can come out a hair over it, as 290,000 / 0.29
// does.
pub fn exceeds(reads: F64, limit: F64) -> Bool { reads > limit * (1.0 + hair) }

pub fn exceeds_run(reads: F64, settings: Settings) -> Bool {
  exceeds(reads, F64(settings.run_reads))
}

pub fn Mixture.fits_in_run(self, settings: Settings) -> Bool { @depth <= settings.run_reads }

fn Mixture.fits_with_margin(self, settings: Settings) -> Bool {
  @fits_in_run(settings) and margins.request_for(@depth, settings).cut_to is none
}

spec fn amounts_of(volumes: [Volume], ingredients: [Ingredient]) -> [F64] {
  if volumes.size != ingredients.size { return [] }
  range_list(0, volumes.size).map(at => F64(volumes[at]) * ingredients[at].reads_per_ul)
}

spec fn greatest_depth(ingredients: [Ingredient], shares: [F64], count: Int) -> F64 {
  if count <= 0 or count > ingredients.size or count > shares.size { return 0.0 }
  last = count - 1
  max(greatest_depth(ingredients, shares, last), ingredients[last].need / shares[last])
}

// Each share is a library's part of what these volumes give, and the depth is the greatest that any
// library needs at its share.
pub spec fn follows_from_volumes(mixture: Mixture, ingredients: [Ingredient]) -> Bool {
  count = ingredients.size
  if mixture.volumes.size != count or mixture.shares.size != count { return false }

  amounts = amounts_of(mixture.volumes, ingredients)
  (every at, share in mixture.shares { identical(share, amounts[at] / amounts.sum()) })
    and mixture.depth
      == (greatest_depth(ingredients, mixture.shares, count).round().to_int() else Int.max_value())
}

// The depth of a pool in which no tube is to give more than this part of what's in it.
spec fn depth_on(part: F64, ingredients: [Ingredient], settings: Settings) -> Int {
  at_scale(scales_of(ingredients, settings).within(part), ingredients, settings).depth
}

// Every volume can be pipetted, and the shares and the depth are those of the volumes.
spec fn is_well_measured(mixture: Mixture, ingredients: [Ingredient], settings: Settings) -> Bool {
  follows_from_volumes(mixture, ingredients)
    and (every at, volume in mixture.volumes {
      settings.min_volume <= volume <= ingredients[at].left
    })
    and (every volume in mixture.volumes { volume.units % settings.volume_step.units == 0 })
}

// The mixture is well measured, and going past half of a tube hasn't cost reads.
spec fn is_sound(mixture: Mixture, ingredients: [Ingredient], settings: Settings) -> Bool {
  is_well_measured(mixture, ingredients, settings)
    and mixture.depth <= depth_on(0.5, ingredients, settings)
}

spec fn has_whole_margin(mixture: Mixture, settings: Settings) -> Bool {
  mixture.depth * (100 + settings.margin) <= 100 * settings.run_reads
}

// The mixture that decides which samples share a pool, so it mustn't depend on the margin.
pub fn for_grouping(ingredients: [Ingredient], settings: Settings) -> Mixture {
  proved require every each in ingredients { each.has_enough_left(settings) }
  claim is_sound(result, ingredients, settings)

  FirstTry(ingredients, settings).half_or_whole(ingredients, settings)
}

// The mixture to pipette, once the samples are grouped. It spares a part of a tube where it can.
pub fn for_pipetting(ingredients: [Ingredient], settings: Settings) -> Mixture {
  proved require every each in ingredients { each.has_enough_left(settings) }
  claim is_sound(result, ingredients, settings)

  // Sparing a tube never costs any of the margin.
  claim identical(result, for_grouping(ingredients, settings)) or has_whole_margin(result, settings)

  first = FirstTry(ingredients, settings)
  first.spared(ingredients, settings) else first.half_or_whole(ingredients, settings)
}

// A mixture that keeps half of every tube for another try, as far as the pipette allows, and the
// scales for taking more.
data FirstTry { on_half: Mixture, scales: Scales }

fn FirstTry.new(ingredients: [Ingredient], settings: Settings) -> FirstTry {
  scales = scales_of(ingredients, settings)
  FirstTry { on_half: at_scale(scales.within(0.5), ingredients, settings), scales }
}

// Takes up to all of a tube if half of it doesn't fit in a run.
fn FirstTry.half_or_whole(take self, ingredients: [Ingredient], settings: Settings) -> Mixture {
  if @on_half.fits_in_run(settings) { return @on_half }

  // A pool is fitted in one order and measured in another, so it can miss a run by a rounded read.
  // Rounding to a step can then make the larger volumes need far more.
  on_whole = at_scale(@scales.within(1.0), ingredients, settings)
  if on_whole.depth > @on_half.depth { @on_half } else { on_whole }
}

const sparing_parts = [0.6, 0.7, 0.8, 0.9]

// If half of a tube doesn't fit in a run, looks for the least part that fits with the whole margin.
fn FirstTry.spared(self, ingredients: [Ingredient], settings: Settings) -> Mixture? {
  claim if result is some(spared) {
    is_well_measured(spared, ingredients, settings)
      and has_whole_margin(spared, settings)
      and spared.depth < @on_half.depth
  }

  if @on_half.fits_in_run(settings) { return none }

  for part in sparing_parts {
    on_part = at_scale(@scales.within(part), ingredients, settings)
    if on_part.fits_with_margin(settings) { return on_part }
  }

  none
}

fn Ingredient.ideal_volume(self) -> F64 { @need / @reads_per_ul }

// The scale at which nothing has to be raised to the minimum, and the one that empties a tube.
data Scales { exact: F64, emptying: F64 }

fn scales_of(ingredients: [Ingredient], settings: Settings) -> Scales {
  least = F64(settings.least_planned())
  var exact = 0.0, emptying = F64.infinity()
  for each in ingredients {
    exact = max(exact, least / each.ideal_volume())
    emptying = min(emptying, F64(each.left) / each.ideal_volume())
  }

  Scales { exact, emptying }
}

// The scale that's nearest to exact, of those that take at most this part of any tube.
fn Scales.within(self, part: F64) -> F64 { min(@exact, part * @emptying) }

fn at_scale(scale: F64, ingredients: [Ingredient], settings: Settings) -> Mixture {
  claim is_well_measured(result, ingredients, settings)

  least = settings.least_planned()
  volumes = ingredients.map(
    each => pipettable(scale * each.ideal_volume(), settings.volume_step, least, each.left)
  )
  amounts = List.filled_by(ingredients.size, at => F64(volumes[at]) * ingredients[at].reads_per_ul)
  prove identical(amounts[..], amounts_of(volumes, ingredients))
  total = amounts.sum()
  shares = amounts.map(amount => amount / total)

  var greatest = 0.0
  for at, each in ingredients {
    invariant identical(greatest, greatest_depth(ingredients, shares, at))

    greatest = max(greatest, each.need / shares[at])
  }

  Mixture { volumes, shares, depth: greatest.round().to_int() else too_deep }
}

// Returns the nearest whole number of steps that can be measured out of the tube.
fn pipettable(microliters: F64, step: VolumeStep, least: Microliters, left: Volume) -> Volume {
  require least <= left
  claim if least.units % step.units == 0 {
    least <= result <= left and result.units % step.units == 0
  }

  // Exactly halfway goes up, but can come out a hair under, as 1.15 * 100 does.
  steps = microliters * (100.0 * (1.0 + hair) / F64(step.units))
  nearest = steps.round().to_int_clamped(0, left.units) * step.units
  if nearest > left.units {
    return Microliters.units(left.units - left.units % step.units)
  }

  Microliters.units(max(nearest, least.units))
}
