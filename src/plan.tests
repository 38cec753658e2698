import ./fixtures {
  four_samples, lettered_samples, letters, library, list_sample, numbered_tag, sequence,
  usual_settings,
}
import ./grouping_model { Base, Plate, model_grouping }
import ./ledger { Counts }
import ./margins
import ./settings { Margin, Percent }
import ./units { Microliters, PositiveReads, PositiveVolume, Reads, VolumeStep }
import ./volumes_model { Bench, Order }

fn Pool.volumes(self) -> Map<Name, PositiveVolume> {
  Map.of(@portions, portion => (portion.sample, PositiveVolume(portion.volume)))
}

fn Pool.hundredths(self) -> List<Int> { @portions.map(each => each.volume.units) }

fn Plan.recipes(self) -> List<Text> {
  @pools.map(pool => pool.portions.map(each => "{each.sample} {each.volume}").join(", "))
}

fn Plan.groups(self) -> List<Text> {
  @pools.map(pool => pool.portions.map(each => each.sample).join(" "))
}

// A sample that hasn't been sequenced. Without a tag of its own, it can share a pool with any
// other.
data Fresh { target: Int, left: Volume = 1000, tag: Text? = none }

fn fresh(targets: [Int], left: Volume = 1000) -> List<Fresh> {
  targets.map(target => Fresh { target, left })
}

// Plans these samples after those in `earlier`. They're named 1, 2 and so on.
fn plan_for(samples: [Fresh], settings: Settings, earlier: Ledger? = none) -> Plan {
  var ledger = copy (earlier else Ledger(settings))
  ledger.change_settings(settings)
  for at, each in samples {
    tube = library(each.tag else numbered_tag(at), each.left)
    ledger.add_sample("{at + 1}", PositiveReads(each.target), tube)
  }

  make_plan(ledger)
}

fn with_margin(margin: Margin) -> Settings { Settings { ..usual_settings, margin } }

test "a project with no samples has an empty plan" {
  expect make_plan(Ledger(usual_settings)) == Plan {}
}

test "the first pool has equal volumes, and may fill a run exactly" {
  expect make_plan(four_samples(target: 2500)).recipes() == ["a 1.00, b 1.00, c 1.00, d 1.00"]
  expect make_plan(four_samples(target: 2501)).recipes() == ["a 1.00, b 1.00, c 1.00", "d 1.00"]
}

test "tags that are too close go in separate pools" {
  var ledger = four_samples()
  ledger.add_sample("near", 1000, library("AACC", 20))
  ledger.add_sample("far", 1000, library("ACGT", 20))
  expect make_plan(ledger).recipes() == ["a 1.00, b 1.00, c 1.00, d 1.00, far 1.00", "near 1.00"]
}

test "a top-up goes by shortfall and yield, in the order of the lab's list" {
  var ledger = four_samples()
  sequence(edit ledger, "run", [("a", 2, 500), ("b", 2, 1200), ("c", 2, 200), ("d", 2, 0)])
  expect make_plan(ledger).recipes() == ["a 1.00, c 4.00"]
  plan = make_plan(ledger)
  expect plan.finished == ["b"] and plan.afresh == [Spent { sample: "d", fault: :no_usable_reads }]
}

test "a sample that needs more than a run gets a whole one" {
  var ledger = four_samples()
  list_sample(edit ledger, "big", 25_000)
  expect make_plan(ledger).recipes() == ["big 1.00", "a 1.00, b 1.00, c 1.00, d 1.00"]
  expect make_plan(ledger).oversized == ["big"]
}

test "a sample that needs exactly one run isn't said to need more" {
  expect make_plan(four_samples(target: 10_000)).oversized.is_empty()
}

// The needs fit in a run, but beside 1 µl of strong, the others would need about 10^22 reads.
test "a library that would make a pool too deep to count gets a pool of its own" {
  most = 1_000_000_000_000
  var ledger = four_samples(target: most / 10)
  ledger.change_settings(Settings { ..usual_settings, run_reads: most, margin: each(0, 100) })
  list_sample(edit ledger, "strong", most)
  sequence(edit ledger, "run", [("a", 1, 1), ("b", 1, 1), ("c", 1, 1), ("strong", 1, most - 1)])
  expect make_plan(ledger).recipes() == ["a 1.00, b 1.00, c 1.00, d 1.00", "strong 1.00"]
}

type Strength = Int where 0 <= it <= 40
type TubeHundredths = Int where 0 <= it <= 3000
type Target = Int where 1 <= it <= 12_000
data Tube { bases: [Base; 4], strength: Strength, volume: TubeHundredths, target: Target }
type Tubes = List<Tube> where it.size <= 24

fn spelled(bases: [Base]) -> Text { bases.map(base => base.name).join("") }

fn Plan.pooled(self) -> List<Name> {
  @pools.flat_map(pool => pool.portions.map(portion => portion.sample)).sorted()
}

fn deepest_shared(pools: [Pool]) -> Int {
  pools.filter(pool => pool.portions.size > 1).map(pool => pool.depth).max() else 0
}

// Returns the pool as it was when the samples were grouped, on half of a tube or all of it.
fn Pool.unspared(self, ledger: Ledger) -> Pool {
  forecast = Forecast(ledger)
  ingredients = @portions.map(portion => {
    :top_up(top_up) = standing(ledger, forecast, portion.sample) else panic("it was pooled")
    Ingredient {
      need: min(top_up.need, F64(ledger.settings.run_reads)),
      reads_per_ul: top_up.reads_per_ul,
      left: ledger.samples[portion.sample].library.left,
    }
  })

  mixed = mixture.for_grouping(ingredients, ledger.settings)
  portions = List.filled_by(@portions.size, at => Portion {
    ..@portions[at],
    volume: mixed.volumes[at],
    share: mixed.shares[at],
  })

  Pool { portions, depth: mixed.depth }
}

// Compares the plan with the one that the same records give without a margin.
fn expect_margin_costs_nothing(ledger: Ledger, plan: Plan) {
  var without = copy ledger
  without.change_settings(Settings { ..ledger.settings, margin: 0 })
  plain = make_plan(without)
  expect plan.pools.size == plain.pools.size and plan.pooled() == plain.pooled()
  expect plan.pools.all(pool => not pool.portions.is_empty())
  expect Plan { ..plan, pools: [] } == Plan { ..plain, pools: [] }

  grouped = plan.pools.map(pool => pool.unspared(ledger))
  packed = plain.pools.map(pool => pool.unspared(without))
  expect grouped == packed or deepest_shared(grouped) < deepest_shared(packed)
  for at, pool in plan.pools {
    expect pool == grouped[at] or pool.depth * (100 + ledger.settings.margin) <= 100 * 10_000
  }
}

// Plays the lab: pipettes each plan as written, on a sequencer that shares out a run's reads by the
// amount of DNA. Every third run fails, if `has_failures`.
test "following the plans ends with every sample finished or listed to prepare afresh" (
  tubes: Tubes,
  has_failures: Bool,
  margin: Margin,
  step: VolumeStep,
) {
  volume_step = each(usual_settings.volume_step, step)
  var ledger = Ledger(Settings { ..usual_settings, margin, volume_step })
  var by_name = Map<Name, Tube>()
  for at, tube in tubes {
    ledger.add_sample(
      "s{at}",
      tube.target,
      library(spelled(tube.bases), Microliters.units(tube.volume)),
    )
    by_name["s{at}"] = tube
  }

  loop {
    plan = make_plan(ledger)
    expect_margin_costs_nothing(ledger, plan)
    if plan.pools.is_empty() {
      expect plan.finished.size + plan.afresh.size == tubes.size
      return
    }

    for pool in plan.pools {
      expect pool.depth <= 10_000
      for at, portion in pool.portions {
        for other in pool.portions[..at] {
          (one, two) = (by_name[portion.sample].bases, by_name[other.sample].bases)
          expect [0, 1, 2, 3].count(position => one[position] != two[position]) >= 3
        }
      }

      amount = pool.portions.sum(each => each.volume.units * by_name[each.sample].strength)
      var rows = List<(Name, PositiveVolume, Reads)>()
      for name, volume in pool.volumes() {
        rows.push((name, volume, 10_000 * volume.units * by_name[name].strength / max(amount, 1)))
      }

      run: Name = "run {ledger.runs.size}"
      sequence(edit ledger, run, rows)
      if has_failures and ledger.runs.size % 3 == 0 { ledger.withdraw(run) }
    }
  }
}

test "libraries that behave as they did are finished by one top-up" {
  var ledger = four_samples(target: 3000)
  strengths = Map<Name, Int>.of_pairs([("a", 1), ("b", 2), ("c", 3), ("d", 4)])
  sequence(edit ledger, "first", [("a", 1, 1000), ("b", 1, 2000), ("c", 1, 3000), ("d", 1, 4000)])
  plan = make_plan(ledger)
  [pool] = plan.pools else panic("expected one pool")
  expect pool.depth == 3000

  amount = pool.portions.sum(each => each.volume.units * strengths[each.sample])
  rows = pool.volumes()
    .map((name, volume) => (name, volume, Reads(3000 * volume.units * strengths[name] / amount)))
  sequence(edit ledger, "second", rows)
  expect make_plan(ledger).finished.size == 4
}

type PlateSize = Int where 8 <= it <= 12
type Well = Int where 0 <= it <= 7
type Delivered = Int where 50 <= it <= 80

// A plate of identical libraries, one of whose wells gets only a percentage of its volume.
data Slip { plate_size: PlateSize, well: Well, delivered: Delivered }

// Pools each plate with the last one's top-ups as planned, and sequences what the heading asks for.
fn expect_only_slips_come_back_short(slips: [Slip]) {
  var ledger = Ledger(Settings { ..usual_settings, run_reads: 20_000_000, margin: 10 })
  for plate, slip in slips {
    for well in 0..slip.plate_size { list_sample(edit ledger, "{plate}/{well}", 1_000_000) }

    slipped: Name = "{plate}/{slip.well}"
    [pool] = make_plan(ledger).pools else panic("expected one pool")
    reads = margins.request_for(pool.depth, ledger.settings).to_order
    amounts = Map.of(
      pool.portions,
      each => (
        each.sample,
        each.volume.units * if each.sample == slipped { slip.delivered } else { 100 },
      ),
    )

    total = amounts.values().sum()
    rows =
      pool.volumes().map((name, volume) => (name, volume, Reads(reads * amounts[name] / total)))
    sequence(edit ledger, "run {plate}", rows)
    expect ledger.samples.keys().filter(name => ledger.usable_reads(name) < 1_000_000) == [slipped]
  }
}

test "a well that gets half its volume on every plate leaves only that sample short" {
  expect_only_slips_come_back_short(List.filled(10, Slip { plate_size: 8, well: 0, delivered: 50 }))
}

test "however the earlier plates were pipetted, only a well that got too little comes back short" (
  slips: [Slip; 8],
) {
  expect_only_slips_come_back_short(slips)
}

// Returns a project whose samples are finished, and kept these percentages of their reads.
fn finished_with_losses(kept: [Percent]) -> Ledger {
  counts = Map.of_pairs(
    List.filled_by(
      kept.size,
      at => (
        letters[at],
        Counts { reads: 1000 * (at + 1), duplicates: 0, usable: 10 * (at + 1) * kept[at] },
      ),
    )
  )

  var ledger = lettered_samples(kept.size, target: 1)
  ledger.mix("run", Map.of(counts.keys(), name => (name, 1)))
  ledger.add_counts("run", counts)
  ledger
}

type Shares = List<Percent> where 1 <= it.size <= 4

test "fresh libraries with a typical one's losses are finished by the reads that are planned" (
  kept: Shares,
  targets: [Target; 3],
) {
  var ledger = finished_with_losses(kept)
  for at, target in targets { list_sample(edit ledger, "fresh {at}", target) }

  sorted = kept.sorted()
  half = kept.size / 2
  per_200 = if kept.size % 2 == 1 { 2 * sorted[half] } else { sorted[half - 1] + sorted[half] }
  plan = make_plan(ledger)
  expect plan.pools.sum(pool => pool.portions.size) == 3
  for pool in plan.pools {
    // In each pool, the library that comes closest gets no more than it needs.
    var least_margin = F64.infinity()
    for portion in pool.portions {
      target = ledger.samples[portion.sample].target
      needs_more_runs = 200 * target > 10_000 * per_200
      expect plan.oversized.has(portion.sample) == needs_more_runs

      needed = if needs_more_runs { 10_000.0 } else { F64(200 * target) / F64(per_200) }
      least_margin = min(least_margin, F64(pool.depth) * portion.share - needed)
    }

    expect pool.depth <= 10_000 and least_margin.abs() <= 0.501
  }
}

test "fresh libraries whose needs fill a run exactly fit in it, whatever the losses" {
  kept = Percent(each(1..100))
  count = each(1, 3)
  extra = each(0, 1)
  samples = fresh(List.filled(count, 10_000 * kept + extra), left: 20)
  settings = Settings { ..usual_settings, run_reads: 1_000_000 * count }
  plan = plan_for(samples, settings, earlier: finished_with_losses([kept]))
  expect (plan.pools.size == 1 and plan.oversized.is_empty()) == (extra == 0)
}

type Minimum = Int where 1 <= it <= 300
type ExtraSteps = Int where 0 <= it <= 30

// Returns the least number of steps that reaches the minimum, which is in hundredths.
fn steps_to_reach(minimum: Int, step: VolumeStep) -> Int {
  var steps = 1
  while steps * step.units < minimum { steps += 1 }
  steps
}

test "two needs that fill a run in a ratio that can be dialed share it, at any minimum and step" (
  minimum: Minimum,
  volume_step: VolumeStep,
  extra: ExtraSteps,
) {
  least = steps_to_reach(minimum, volume_step)
  steps = [least, least + extra]
  run_reads = PositiveReads(1000 * steps.sum())
  min_volume = Microliters.units(minimum)
  settings = Settings { ..usual_settings, run_reads, min_volume, volume_step }
  plan = plan_for(fresh(steps.map(count => 1000 * count), left: 100), settings)
  expect plan.pools.map(pool => pool.hundredths())
    == [steps.map(count => count * volume_step.units)]
}

test "fresh samples are pooled as if the minimum were the next step up" (
  tubes: Tubes,
  minimum: Minimum,
  volume_step: VolumeStep,
  margin: Margin,
) {
  samples = tubes.map(tube => Fresh {
    target: tube.target,
    left: Microliters.units(tube.volume),
    tag: spelled(tube.bases),
  })

  var plans = List<Plan>()
  for hundredths in [minimum, steps_to_reach(minimum, volume_step) * volume_step.units] {
    min_volume = PositiveVolume(Microliters.units(hundredths))
    plans.push(plan_for(samples, Settings { ..usual_settings, min_volume, volume_step, margin }))
  }

  expect plans[0].pools == plans[1].pools
}

// The first sample gets 1 µl, so the second's target is its ideal volume in billionths of a µl.
test "halfway between two steps goes up, and a read less goes down, whatever the losses" {
  step = each(1, 2, 5, 10, 20, 25, 50, 100)
  kept = Percent(each(7, 29, 99))
  earlier = finished_with_losses([kept])
  volume_step = VolumeStep(Microliters.units(step))
  settings = Settings { ..usual_settings, run_reads: 500_000_000_000, volume_step }
  for below in 100 / step..1000 / step {
    halfway = (2 * below + 1) * step * 5_000_000
    for (less, steps) in [(0, below + 1), (1, below)] {
      plan = plan_for(fresh([1_000_000_000, halfway - less], left: 20), settings, earlier)
      expect plan.recipes() == ["1 1.00, 2 {Microliters.units(steps * step)}"]
    }
  }
}

// Returns the program's plan for what the model of volumes was given.
fn Bench.plan(self, run_reads: Int, margin: Margin = 0) -> Plan {
  samples = @orders.map(each => Fresh { target: each.need, left: Microliters.units(each.left) })
  plan_for(samples, Settings {
    ..usual_settings,
    run_reads: PositiveReads(run_reads),
    min_volume: Microliters.units(@least),
    volume_step: Microliters.units(@step),
    margin,
  })
}

type Appetites = List<Target> where 1 <= it.size <= 3
type Slack = Int where -1 <= it <= 1
type SmallMargin = Int where 0 <= it <= 10

// The run is about what one part of the tubes needs, with or without the margin. Needs are
// multiples of 4,096, so that no depth is halfway between two reads, where either would do.
test "a pool takes the least part of its tubes that fits in a run and costs none of the margin" (
  needs: Appetites,
  lefts: [TubeHundredths; 3],
  coarse: VolumeStep,
  margin: SmallMargin,
  slack: Slack,
) {
  step = each(1, coarse.units)
  least = step * 100.ceil_div(step)
  var orders: List<Order> = [Order { need: 4096, left: 200 }]
  for at, need in needs {
    orders.push(Order { need: 4096 * (100 + need), left: 200 + lefts[at] })
  }

  orders.sort_by(each => -each.need)

  bench = Bench { orders, least, step }
  filling = List.filled_by(orders.size, at => Bench { orders: orders[..at + 1], least, step })
  for fitted in 5..=10 {
    for room in [100, 100 + margin] {
      run_reads = (bench.depth_on(fitted) * room).ceil_div(100) + slack
      pools = bench.plan(run_reads, margin).pools

      // Each sample in turn has to find room on half of a tube, or on all of it.
      has_room = filling.all(so_far => min(so_far.depth_on(5), so_far.depth_on(10)) <= run_reads)
      expect (pools.size == 1) == has_room
      if not has_room { continue }

      spared = [6, 7, 8, 9].filter(part => bench.depth_on(part) * (100 + margin) <= 100 * run_reads)
      tenths = if bench.depth_on(5) <= run_reads { 5 } else { spared.min() else 10 }
      expect pools[0].hundredths() == bench.volumes_on(tenths)
      expect pools[0].depth == bench.depth_on(tenths)
    }
  }
}

// In whole µl, the first two need 9,375 reads on half of a tube, 8,750 on 70% and 9,000 on all.
test "room and dealing again go by the half or the whole tube, even where a part would do better" {
  (two, three) = (fresh([7500, 1000], left: 8), fresh([7500, 1000, 2000], left: 8))
  roomy = Settings { ..usual_settings, volume_step: 1, run_reads: 9200, margin: 5 }
  tight = Settings { ..usual_settings, volume_step: 1, run_reads: 8999 }
  expect plan_for(two, roomy).recipes() == ["1 6.00, 2 1.00"]
  expect plan_for(two, tight).recipes() == ["1 1.00", "2 1.00"]
  expect plan_for(three, roomy).recipes() == ["1 1.00", "2 1.00, 3 2.00"]
}

type Need = Int where 1000 <= it <= 4000

// Whether a pool fits is only in doubt if it needs exactly half a read more than a run, which is
// too rare to be drawn. So this looks for such pools near the one that's drawn. Half of the last
// tube is just too little for the ideal ratios.
test "a pool at the very edge of a run needs no more than its heading asks for, to within a read" (
  needs: [Need; 3],
  coarse: VolumeStep,
) {
  step = each(1, coarse.units)
  least = step * 100.ceil_div(step)
  for nudge in 0..2000 {
    nudged = List.filled_by(3, at => needs[at] + (at + 1) * nudge)
    need = 5 * nudged.sum() / 3
    ideal = least * need / nudged.sorted()[0]
    orders = nudged.map(each => Order { need: each, left: 4000 })
    bench = Bench { orders: orders + [Order { need, left: 2 * (ideal - step) }], least, step }
    on_half = bench.fine_depth(bench.volumes_on(5))
    if on_half % 100 != 50 { continue }

    run_reads = on_half / 100
    [pool] = bench.plan(run_reads).pools else continue
    settings = Settings { ..usual_settings, run_reads: PositiveReads(run_reads) }
    asked = margins.request_for(pool.depth, settings).to_order
    expect bench.depth(pool.hundredths()) <= asked + 1
  }
}

test "samples are dealt again only if a pool of several would have its margin cut" {
  expect plan_for(fresh([4000, 4000, 3000]), with_margin(25)).groups() == ["1 2", "3"]
  expect plan_for(fresh([4000, 4000, 3000]), with_margin(26)).groups() == ["1 3", "2"]

  // Only the first sample's own pool is cut here.
  expect plan_for(fresh([9500, 4000, 4000, 3000]), with_margin(25)).groups() == ["1", "2 3", "4"]
}

test "a sample that needs a run or more keeps its pool, and they tie in list order" {
  expect plan_for(fresh([10_000, 25_000, 4000, 4000, 3000]), with_margin(30)).groups()
    == ["1", "2", "3 5", "4"]
}

test "a new grouping that's no shallower isn't kept" {
  expect plan_for(fresh([4000, 4000, 4000, 4000]), with_margin(30)).groups() == ["1 2", "3 4"]
}

test "a new grouping isn't kept if a sample finds no room" {
  expect plan_for(fresh([4800, 4800, 3900, 3000, 3000]), with_margin(30)).groups()
    == ["1 2", "3 4 5"]
}

test "a sample is dealt past a pool whose tags are too close to its own" {
  samples = [
    Fresh { target: 5000, tag: "AAAA" },
    Fresh { target: 4000, tag: "CCCC" },
    Fresh { target: 2000, tag: "CCGG" },
    Fresh { target: 1000, tag: "TTTT" },
  ]

  expect plan_for(samples, usual_settings).groups() == ["1 2 4", "3"]
  expect plan_for(samples, with_margin(30)).groups() == ["1 3", "2 4"]
}

// The last sample meets a pool that needs 5 parts, and one that needs 3 and 2.
test "equal totals tie, whatever the losses that the needs allow for" {
  kept = Percent(each(1..100))
  samples = fresh([5, 3, 2, 1].map(parts => parts * (19 * kept).ceil_div(2)))
  plan = plan_for(samples, with_margin(100), earlier: finished_with_losses([kept]))
  expect plan.groups() == ["1 4", "2 3"]
}

test "fresh samples are grouped as a plain model groups them" (plate: Plate, margin: Margin) {
  samples = plate.map(each => Fresh { target: each.appetite.target, tag: spelled(each.bases) })
  expect plan_for(samples, with_margin(margin)).groups()
    == model_grouping(plate, margin).map(pool => pool.sorted().map(at => "{at + 1}").join(" "))
}
