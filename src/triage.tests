import ./fixtures { four_samples, is_near, sequence }
import ./ledger { Counts }

fn standing_of(ledger: Ledger, name: Name) -> Standing { standing(ledger, Forecast(ledger), name) }

test "a sample is finished at exactly its target, even if its tube is empty" {
  var ledger = four_samples()
  sequence(edit ledger, "run", [("a", 20, 1000), ("b", 19, 999), ("c", 19.01, 999)])
  expect standing_of(ledger, "a") is :finished
  expect standing_of(ledger, "b") is :top_up(need) and need.reads == 1.0
  expect standing_of(ledger, "c") is :prepare_afresh(:tube_empty)
}

test "a sample in a pool that hasn't come back waits, until that run is withdrawn" {
  var ledger = four_samples()
  ledger.mix("run", Map.of_pairs([("a", 2)]))
  expect standing_of(ledger, "a") is :waiting("run")
  ledger.withdraw("run")
  expect standing_of(ledger, "a") is :top_up(_)
}

test "a library that hasn't been sequenced is taken to be like the median one that works" {
  var ledger = four_samples()
  sequence(edit ledger, "run", [("a", 1, 100), ("b", 1, 300), ("c", 1, 0)])
  expect standing_of(ledger, "c") is :prepare_afresh(:no_usable_reads)
  expect standing_of(ledger, "d") is :top_up(need) and is_near(need.reads_per_ul, 200.0)
}

test "a library is too weak if its whole tube can't keep up with a typical one's minimum" {
  // However shallow the run was, 19 µl keeps up with 1 µl down to about 1/19 of the yield.
  depth = each(1, 100)
  var ledger = four_samples(target: 10_000_000)
  sequence(edit ledger, "run", [
    ("a", 1, 1000 * depth),
    ("b", 1, 50 * depth),
    ("c", 1, 1000 * depth),
  ])
  expect standing_of(ledger, "b") is :prepare_afresh(:too_weak)
  ledger.withdraw("run")
  sequence(edit ledger, "next", [
    ("a", 1, 1000 * depth),
    ("d", 1, 55 * depth),
    ("c", 1, 1000 * depth),
  ])
  expect standing_of(ledger, "d") is :top_up(_)
}

test "duplicates are added up over a library's runs" {
  var ledger = four_samples()
  for (run, duplicates) in [("first", 20), ("second", 40)] {
    expect standing_of(ledger, "a") is :top_up(_)
    ledger.mix(run, Map.of_pairs([("a", 1)]))
    ledger.add_counts(run, Map.of_pairs([("a", Counts { reads: 100, duplicates, usable: 50 })]))
  }

  expect standing_of(ledger, "a") is :prepare_afresh(:exhausted(_))
}
