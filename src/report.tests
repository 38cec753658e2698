import ./fixtures { letters, list_sample, sequence, usual_settings }
import ./ledger { Counts }
import ./plan { make_plan }
import ./settings { Percent }
import ./units { Microliters, PositiveReads, Reads, VolumeStep }

type PercentOfMolecules = Int where 1 <= it <= 150

const molecules = 10_000_000

// How many different molecules this many reads are expected to find.
fn found_by(reads: F64) -> F64 { F64(molecules) * (1.0 - (-reads / F64(molecules)).exp()) }

test "the reads that are planned finish a sample, unless the plan warns that they'd repeat" (
  first_run: PercentOfMolecules,
  shortfall: PercentOfMolecules,
  max_duplicates: Percent,
) {
  reads = Reads(first_run * molecules / 100)
  usable = Reads(found_by(F64(reads)).to_int_clamped(0, reads))
  target = PositiveReads(usable + shortfall * molecules / 100)
  var ledger = Ledger(Settings { ..usual_settings, run_reads: 10_000_000_000, max_duplicates })
  list_sample(edit ledger, "a", target)
  ledger.mix("run", Map.of_pairs([("a", 1)]))
  ledger.add_counts("run", Map.of_pairs([
    ("a", Counts { reads, duplicates: reads - usable, usable }),
  ]))

  plan = make_plan(ledger)
  limit = F64(max_duplicates) / 100.0
  [pool] = plan.pools else {
    expect found_by(F64(reads)) / F64(molecules) > limit - 0.001
    return
  }

  found = found_by(F64(reads) + F64(pool.depth))
  duplicate_share = 1.0 - (found - F64(usable)) / F64(pool.depth)
  if instructions(ledger, plan).contains("may run out of new reads") {
    expect duplicate_share > limit - 0.001
  } else {
    expect duplicate_share < limit + 0.001 and found > 0.999 * F64(target)
  }
}

// The depth is 1,000.5, which rounds down as the pool is fitted and up as it's measured out.
test "a pool whose depth rounds to a read over a run asks for one run" {
  var ledger = Ledger(Settings { ..usual_settings, run_reads: 1000 })
  list_sample(edit ledger, "a", 230)
  list_sample(edit ledger, "b", 400)
  list_sample(edit ledger, "c", 370)
  expect instructions(ledger, make_plan(ledger))
    .contains("Pool 1: 4.35 µl. Sequence at least 1,000 reads (100.0% of a run).\nsample ")
}

// The depth is 927.5 likewise. Taking more from the tubes would give c 3.90 µl, and need 938 reads.
test "a pool whose depth rounds past a run isn't given volumes that need more still" {
  var ledger = Ledger(Settings { ..usual_settings, run_reads: 927, volume_step: 0.3 })
  list_sample(edit ledger, "a", 220, left: 4.6)
  list_sample(edit ledger, "b", 160, left: 5.9)
  list_sample(edit ledger, "c", 530, left: 7.4)
  expect instructions(ledger, make_plan(ledger))
    .contains("Pool 1: 6.30 µl. Sequence at least 927 reads (100.0% of a run).\nsample ")
}

type MinimumHundredths = Int where 1 <= it <= 150
type Tens = Int where 1 <= it <= 1000

// What a first run read of a microliter, and what that left to read and to pipette.
data Tried { reads: Tens, shortfall: Tens, left: Tens }

fn number_in(cell: Str) -> F64 {
  cell.replace(",", "").trim_suffix("%").to_float() else panic("not a number: {cell}")
}

test "the shares and depths that are printed are those of the volumes that are printed" (
  tubes: [Tried; 4],
  volume_step: VolumeStep,
  minimum: MinimumHundredths,
) {
  var ledger = Ledger(usual_settings)
  for at, tube in tubes {
    target = PositiveReads(10 * (tube.reads + tube.shortfall))
    list_sample(edit ledger, letters[at], target, Microliters.units(100 + 3 * tube.left))
  }

  sequence(edit ledger, "run", List.filled_by(4, at => (letters[at], 1, 10 * tubes[at].reads)))
  min_volume = Microliters.units(minimum)
  ledger.change_settings(Settings { ..usual_settings, min_volume, volume_step })
  for section in instructions(ledger, make_plan(ledger)).split_text("\n\n") {
    if not section.starts_with("Pool ") { continue }

    lines = section.lines().map(line => line.words().list())
    rows = lines[2..]
    tried = rows.map(row => tubes[letters.find(row[0]) else panic("not a sample: {row}")])
    amounts = List.filled_by(rows.size, at => number_in(rows[at][2]) * F64(tried[at].reads))
    var depth = 0.0
    for at, row in rows {
      share = amounts[at] / amounts.sum()
      expect (number_in(row[5]) - 100.0 * share).abs() <= 0.0501
      depth = max(depth, F64(10 * tried[at].shortfall) / share)
    }

    expect (number_in(lines[0][7]) - depth).abs() <= 0.501
  }
}
