import ./fixtures { four_samples, library }
import ./units { Microliters }

table Which | sample: Name {
  a         | "a"
  b         | "b"
  c         | "c"
}

type RunName = first | second | third
data Entry { which: Which, volume: Dose, usable: u16 }
type Dose = Int where 1 <= it <= 12
type Step = pipette(RunName, List<Entry>) | count(RunName) | take_back(RunName)

fn Ledger.left(self, name: Name) -> Volume { @samples[name].library.left }

test "a pool may take the pipette's minimum or the last drop, with tags just far enough apart" {
  var ledger = four_samples()
  ledger.add_sample("e", 1000, library("ACGT", 20))
  ledger.mix("run", Map.of_pairs([("a", 1), ("e", 20)]))
  expect (ledger.left("a"), ledger.left("b"), ledger.left("e")) == (19, 20, 0)
}

test "totals and tubes agree with running tallies" (steps: List<Step>) {
  var ledger = four_samples(), pools = Map<RunName, Map<Which, Entry>>()
  var counted = Set<RunName>(), withdrawn = Set<RunName>()
  var left = [20, 20, 20], usable = [0, 0, 0]
  for step in steps {
    match step {
      :pipette(run, entries) => {
        pool = Map.of(entries, entry => (entry.which, entry))
        volumes = Map.of(pool.values(), entry => (entry.which.sample, PositiveVolume(entry.volume)))
        if pools.has(run) or pool.any((which, entry) => entry.volume > left[Int(which)]) {
          expect ledger.mix(run.name, volumes) fails _
        } else {
          ledger.mix(run.name, volumes)
          for which, entry in pool { left[Int(which)] -= entry.volume }
          pools[run] = pool
        }
      }
      :count(run) => {
        pool = pools.get(run) else continue
        counts = Map.of(
          pool.values(),
          entry => (
            entry.which.sample,
            Counts { reads: 70_000, duplicates: 9, usable: entry.usable },
          ),
        )
        if counted.has(run) {
          expect ledger.add_counts(run.name, counts) fails _
        } else {
          ledger.add_counts(run.name, counts)
          for which, entry in pool { usable[Int(which)] += entry.usable }
          counted.add(run)
          withdrawn.retain(each => each != run)
        }
      }
      :take_back(run) => if not pools.has(run) or withdrawn.has(run) {
        expect ledger.withdraw(run.name) fails _
      } else {
        ledger.withdraw(run.name)
        if counted.has(run) {
          for which, entry in pools[run] { usable[Int(which)] -= entry.usable }
        }

        counted.retain(each => each != run)
        withdrawn.add(run)
      }
    }

    for which in Which.all {
      expect ledger.usable_reads(which.sample) == usable[Int(which)]
      expect ledger.left(which.sample) == Microliters(left[Int(which)])
    }
  }
}
