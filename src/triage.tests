import ./fixtures { four_samples, is_near, letters, list_sample, renew, sequence, usual_settings }
import ./ledger { Counts }
import ./settings { CloseEnough, Settings }
import ./units { Microliters, Reads }

fn standing_of(ledger: Ledger, name: Name) -> Standing { standing(ledger, Forecast(ledger), name) }

test "a sample is finished at exactly its target, even if its tube is empty" {
  var ledger = four_samples()
  sequence(edit ledger, "run", [("a", 20, 1000), ("b", 19, 999), ("c", 19.01, 999)])
  expect standing_of(ledger, "a") is :finished
  expect standing_of(ledger, "b") is :top_up(top_up) and top_up.need == 1.0
  expect standing_of(ledger, "c") is :prepare_afresh(:tube_empty)
}

test "a sample is close enough from exactly the share that's set, with no rounding" {
  // 95% of 1,001 is 950.95, and 55% of 100 is just over 55 in floating point.
  (target, close_enough, least) = each(
    (1000, 95, 950),
    (1001, 95, 951),
    (1010, 99, 1000),
    (100, 55, 55),
    (3, 50, 2),
    (1_000_000_000_000, 99, 990_000_000_000),
  )

  var ledger = four_samples(PositiveReads(target))
  ledger.change_settings(Settings { ..usual_settings, close_enough: CloseEnough(close_enough) })
  sequence(edit ledger, "run", [
    ("a", 1, Reads(least - 1)),
    ("b", 1, Reads(least)),
    ("c", 1, Reads(target - 1)),
    ("d", 1, Reads(target)),
  ])

  expect standing_of(ledger, "a") is :top_up(top_up) and top_up.need == F64(target - least + 1)
  expect standing_of(ledger, "b") is :close_enough and standing_of(ledger, "c") is :close_enough
  expect standing_of(ledger, "d") is :finished
}

test "a sample in a pool that hasn't come back waits, until that run is withdrawn" {
  var ledger = four_samples()
  ledger.mix("run", Map.of_pairs([("a", 2)]))
  expect standing_of(ledger, "a") is :waiting("run")
  ledger.withdraw("run")
  expect standing_of(ledger, "a") is :top_up(_)
}

test "a library that hasn't been sequenced is taken to be like the median one that works" {
  var ledger = four_samples()
  sequence(edit ledger, "run", [("a", 1, 100), ("b", 1, 300), ("c", 1, 0)])
  expect standing_of(ledger, "c") is :prepare_afresh(:no_usable_reads)
  expect standing_of(ledger, "d") is :top_up(top_up) and is_near(top_up.reads_per_ul, 200.0)
}

test "a library is too weak if its whole tube can't keep up with a typical one's minimum" {
  // However shallow the run was, 19 µl keeps up with 1 µl down to about 1/19 of the yield.
  depth = each(1, 100)
  var ledger = four_samples(target: 10_000_000)
  sequence(edit ledger, "run", [
    ("a", 1, 1000 * depth),
    ("b", 1, 50 * depth),
    ("c", 1, 1000 * depth),
  ])
  expect standing_of(ledger, "b") is :prepare_afresh(:too_weak)
  ledger.withdraw("run")
  sequence(edit ledger, "next", [
    ("a", 1, 1000 * depth),
    ("d", 1, 55 * depth),
    ("c", 1, 1000 * depth),
  ])
  expect standing_of(ledger, "d") is :top_up(_)
}

fn counts_of(reads: Reads, usable: Reads) -> Counts { Counts { reads, duplicates: 0, usable } }

// Sequences 1 µl each of b and of two typical libraries, which leaves 19 µl in each tube.
fn beside_typical(b: Counts, typical: Counts, target: PositiveReads = 10_000_000) -> Ledger {
  var ledger = four_samples(target)
  ledger.mix("run", Map.of_pairs([("a", 1), ("b", 1), ("c", 1)]))
  ledger.add_counts("run", Map.of_pairs([("a", typical), ("b", b), ("c", typical)]))
  ledger
}

fn is_b_too_weak(ledger: Ledger) -> Bool { standing_of(ledger, "b") is :prepare_afresh(:too_weak) }

test "weakness goes by usable reads, both the library's own and a typical one's" {
  // The line is at 1/19 of a typical library's usable reads.
  expect is_b_too_weak(beside_typical(counts_of(104, 52), counts_of(1000, 1000)))
  expect not is_b_too_weak(beside_typical(counts_of(106, 53), counts_of(1000, 1000)))
  expect is_b_too_weak(beside_typical(counts_of(26, 26), counts_of(1000, 500)))
  expect not is_b_too_weak(beside_typical(counts_of(27, 27), counts_of(1000, 500)))
}

test "a pipette with twice the minimum needs a library that's twice as strong" {
  (reads, is_weak) = each((105, true), (106, false))
  var ledger = beside_typical(counts_of(reads, reads), counts_of(1000, 1000))
  ledger.change_settings(Settings { ..usual_settings, min_volume: 2 })
  expect is_b_too_weak(ledger) == is_weak
}

test "weakness goes by the true minimum, even if it's between two steps" {
  (reads, is_weak) = each((52, true), (53, false))
  var ledger = beside_typical(counts_of(reads, reads), counts_of(1000, 1000))
  ledger.change_settings(Settings { ..usual_settings, volume_step: 0.3 })
  expect is_b_too_weak(ledger) == is_weak
}

test "a library that's halfway to its target can be half as strong" {
  (typical, is_weak) = each((3700, false), (3900, true))
  ledger = beside_typical(counts_of(100, 100), counts_of(typical, typical), target: 200)
  expect is_b_too_weak(ledger) == is_weak
}

test "weakness goes by the whole target, whatever is close enough" {
  (typical, is_weak) = each((3700, false), (3900, true))
  var ledger = beside_typical(counts_of(100, 100), counts_of(typical, typical), target: 200)
  ledger.change_settings(Settings { ..usual_settings, close_enough: 51 })
  expect is_b_too_weak(ledger) == is_weak
}

test "libraries that performed alike aren't too weak beside each other" {
  alike = Counts { reads: 10_000, duplicates: 200, usable: 9800 }
  var ledger = four_samples(target: 5_000_000, left: 2.5)
  names = letters[..4]
  ledger.mix("run", Map.of(names, name => (name, 1)))
  ledger.add_counts("run", Map.of(names, name => (name, alike)))
  expect standing_of(ledger, "b") is :top_up(_)
}

type Thousands = Int where 1 <= it <= 50
type Loss = Int where 0 <= it <= 25
type Spare = Int where 0 <= it <= 150

// How 1 µl of a library did. Its losses are percentages of its reads.
data Trial { reads: Thousands, duplicates: Loss, filtered: Loss }

fn Trial.counts(self) -> Counts {
  Counts {
    reads: 1000 * @reads,
    duplicates: 10 * @reads * @duplicates,
    usable: 10 * @reads * (100 - @duplicates - @filtered),
  }
}

test "a library that did as well as most isn't too weak while it can be pipetted" (
  trials: [Trial; 4],
  spare: Spare,
  target: Thousands,
) {
  names = letters[..4]
  counts = Map.of_pairs(List.filled_by(4, at => (names[at], trials[at].counts())))
  var ledger = four_samples(100_000 * target, left: Microliters.units(200 + spare))
  ledger.mix("run", Map.of(names, name => (name, 1)))
  ledger.add_counts("run", counts)
  for name, own in counts {
    if counts.count((_, other) => other.usable > own.usable) <= 1 {
      expect standing_of(ledger, name) is :top_up(_)
    }
  }
}

test "what a sample needs follows the limit on duplicates" {
  shallow = Counts { reads: 10_000, duplicates: 200, usable: 9800 }
  var ledger = beside_typical(shallow, shallow, target: 5_009_800)
  ledger.change_settings(Settings { ..usual_settings, max_duplicates: 75 })
  expect standing_of(ledger, "b") is :top_up(top_up) and top_up.need == 20_000_000.0
}

test "a fresh library only has to give the reads that are still missing" {
  var ledger = four_samples()
  sequence(edit ledger, "run", [("a", 1, 400)])
  renew(edit ledger, "a")
  expect standing_of(ledger, "a") is :top_up(top_up) and top_up.need == 600.0
}

test "the typical usable share is that of the current libraries that have given usable reads" {
  var ledger = four_samples()
  list_sample(edit ledger, "new", 1200)
  names = letters[..4]
  ledger.mix("first", Map.of(names, name => (name, 1)))
  ledger.add_counts("first", Map.of_pairs([
    ("a", counts_of(100, 10)),
    ("b", counts_of(100, 0)),
    ("c", counts_of(100, 100)),
    ("d", counts_of(100, 30)),
  ]))

  renew(edit ledger, "a")
  ledger.mix("second", Map.of_pairs([("c", 1)]))
  ledger.add_counts("second", Map.of_pairs([
    ("c", Counts { reads: 300, duplicates: 50, usable: 100 }),
  ]))

  // Over its two runs c has kept 50%, and d has kept 30%.
  expect standing_of(ledger, "new") is :top_up(top_up) and is_near(top_up.need, 3000.0)
  expect standing_of(ledger, "a") is :top_up(rest) and is_near(rest.need, 2475.0)
}

test "until a library has given usable reads, a fresh one is planned with no losses" {
  var ledger = four_samples()
  ledger.mix("run", Map.of_pairs([("a", 1)]))
  ledger.add_counts("run", Map.of_pairs([("a", counts_of(100, 0))]))
  expect standing_of(ledger, "b") is :top_up(top_up) and top_up.need == 1000.0
}

test "duplicates are added up over a library's runs" {
  var ledger = four_samples()
  for (run, duplicates) in [("first", 20), ("second", 40)] {
    expect standing_of(ledger, "a") is :top_up(_)
    ledger.mix(run, Map.of_pairs([("a", 1)]))
    ledger.add_counts(run, Map.of_pairs([("a", Counts { reads: 100, duplicates, usable: 50 })]))
  }

  expect standing_of(ledger, "a") is :prepare_afresh(:exhausted(_))
}
