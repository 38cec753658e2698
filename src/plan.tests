import ./fixtures { four_samples, library, sequence, usual_settings }
import ./units { Microliters, PositiveVolume, Reads }

fn Pool.volumes(self) -> Map<Name, PositiveVolume> {
  Map.of(@portions, portion => (portion.sample, PositiveVolume(portion.volume)))
}

fn recipes(ledger: Ledger) -> List<Text> {
  make_plan(ledger).pools
    .map(pool => pool.portions.map(each => "{each.sample} {each.volume}").join(", "))
}

test "a project with no samples has an empty plan" {
  expect make_plan(Ledger(usual_settings)) == Plan {}
}

test "the first pool has equal volumes, and may fill a run exactly" {
  expect recipes(four_samples(target: 2500)) == ["a 1.00, b 1.00, c 1.00, d 1.00"]
  expect recipes(four_samples(target: 2501)) == ["a 1.00, b 1.00, c 1.00", "d 1.00"]
}

test "tags that are too close go in separate pools" {
  var ledger = four_samples()
  ledger.add_sample("near", 1000, library("AACC", 20))
  ledger.add_sample("far", 1000, library("ACGT", 20))
  expect recipes(ledger) == ["a 1.00, b 1.00, c 1.00, d 1.00, far 1.00", "near 1.00"]
}

test "a top-up goes by shortfall and yield, in the order of the lab's list" {
  var ledger = four_samples()
  sequence(edit ledger, "run", [("a", 2, 500), ("b", 2, 1200), ("c", 2, 200), ("d", 2, 0)])
  expect recipes(ledger) == ["a 1.00, c 4.00"]
  plan = make_plan(ledger)
  expect plan.finished == ["b"] and plan.afresh == [Spent { sample: "d", fault: :no_usable_reads }]
}

test "a sample that needs more than a run gets a whole one" {
  var ledger = four_samples()
  ledger.add_sample("big", 25_000, library("ACGT", 20))
  expect recipes(ledger) == ["big 1.00", "a 1.00, b 1.00, c 1.00, d 1.00"]
  expect make_plan(ledger).oversized == ["big"]
}

test "a sample that needs exactly one run isn't said to need more" {
  expect make_plan(four_samples(target: 10_000)).oversized.is_empty()
}

type Base = a | c | g | t
type Strength = Int where 0 <= it <= 40
type Hundredths = Int where 0 <= it <= 3000
type Target = Int where 1 <= it <= 12_000
data Tube { bases: [Base; 4], strength: Strength, volume: Hundredths, target: Target }
type Tubes = List<Tube> where it.size <= 24

// Plays the lab: pipettes each plan as written, on a sequencer that shares out a run's reads by the
// amount of DNA. Every third run fails, if `has_failures`.
test "following the plans ends with every sample finished or listed to prepare afresh" (
  tubes: Tubes,
  has_failures: Bool,
) {
  var ledger = Ledger(usual_settings), by_name = Map<Name, Tube>()
  for at, tube in tubes {
    letters = tube.bases.map(base => base.name).join("")
    ledger.add_sample("s{at}", tube.target, library(letters, Microliters.units(tube.volume)))
    by_name["s{at}"] = tube
  }

  loop {
    plan = make_plan(ledger)
    if plan.pools.is_empty() {
      expect plan.finished.size + plan.afresh.size == tubes.size
      return
    }

    for pool in plan.pools {
      expect pool.reads <= 10_000.0
      for at, portion in pool.portions {
        for other in pool.portions[..at] {
          (one, two) = (by_name[portion.sample].bases, by_name[other.sample].bases)
          expect [0, 1, 2, 3].count(position => one[position] != two[position]) >= 3
        }
      }

      amount = pool.portions.sum(each => each.volume.units * by_name[each.sample].strength)
      var rows = List<(Name, PositiveVolume, Reads)>()
      for name, volume in pool.volumes() {
        rows.push((name, volume, 10_000 * volume.units * by_name[name].strength / max(amount, 1)))
      }

      run: Name = "run {ledger.runs.size}"
      sequence(edit ledger, run, rows)
      if has_failures and ledger.runs.size % 3 == 0 { ledger.withdraw(run) }
    }
  }
}

test "libraries that behave as they did are finished by one top-up" {
  var ledger = four_samples(target: 3000)
  strengths = Map<Name, Int>.of_pairs([("a", 1), ("b", 2), ("c", 3), ("d", 4)])
  sequence(edit ledger, "first", [("a", 1, 1000), ("b", 1, 2000), ("c", 1, 3000), ("d", 1, 4000)])
  plan = make_plan(ledger)
  [pool] = plan.pools else panic("expected one pool")
  expect pool.reads == 3000.0

  amount = pool.portions.sum(each => each.volume.units * strengths[each.sample])
  rows = pool.volumes()
    .map((name, volume) => (name, volume, Reads(3000 * volume.units * strengths[name] / amount)))
  sequence(edit ledger, "second", rows)
  expect make_plan(ledger).finished.size == 4
}
