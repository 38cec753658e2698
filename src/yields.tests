import ./fixtures { four_samples, is_near, library, sequence }

test "after one run, a yield is the reads over the volume" {
  var ledger = four_samples()
  sequence(edit ledger, "first", [("a", 2, 600), ("b", 4, 200), ("c", 1, 0)])
  yields = learn(ledger)
  expect is_near(yields["a"], 300.0) and is_near(yields["b"], 50.0) and yields["c"] == 0.0
  expect not yields.has("d")
}

test "a weak library doesn't look stronger for having a run to itself" {
  var ledger = four_samples()
  sequence(edit ledger, "first", [("a", 1, 900), ("b", 1, 100)])
  sequence(edit ledger, "second", [("b", 1, 1000)])
  yields = learn(ledger)
  expect is_near(yields["a"] / yields["b"], 9.0)

  // The three microliters gave 2,000 reads between them.
  expect is_near(yields["a"] + 2.0 * yields["b"], 2000.0)
}

test "a fresh library's yield owes nothing to the one that it replaced" {
  var ledger = four_samples()
  sequence(edit ledger, "first", [("a", 1, 900), ("b", 1, 100)])
  ledger.prepare_afresh("b", 2, library("CCCC", 20))
  sequence(edit ledger, "second", [("a", 1, 250), ("b", 1, 750)])
  yields = learn(ledger)
  expect is_near(yields["b"] / yields["a"], 3.0)
}

test "a withdrawn run and one that read nothing teach nothing" {
  var ledger = four_samples()
  sequence(edit ledger, "first", [("a", 1, 900), ("b", 1, 100)])
  before = learn(ledger)
  sequence(edit ledger, "failed", [("a", 1, 5), ("b", 1, 700), ("c", 1, 3)])
  ledger.withdraw("failed")
  sequence(edit ledger, "blank", [("a", 1, 0), ("d", 1, 0)])
  expect learn(ledger) == before
}

test "deep runs don't drown out the shallow one that compared their libraries" {
  var ledger = four_samples()
  sequence(edit ledger, "trial", [("a", 1, 10_000), ("b", 1, 1000)])
  sequence(edit ledger, "first", [("a", 1, 80_000_000)])
  sequence(edit ledger, "second", [("b", 1, 80_000_000)])
  yields = learn(ledger)
  expect is_near(yields["a"] / yields["b"], 10.0)
}

test "topping up one plate doesn't make it look stronger than another" {
  var ledger = four_samples()
  sequence(edit ledger, "plate 1", [("a", 1, 900), ("b", 1, 100)])
  sequence(edit ledger, "plate 2", [("c", 1, 900), ("d", 1, 100)])
  sequence(edit ledger, "top-up", [("b", 1, 1000)])
  yields = learn(ledger)
  expect is_near(yields["a"], yields["c"]) and is_near(yields["b"], yields["d"])
}

test "a library that dropped out of one run doesn't make its next pool look weak" {
  var ledger = four_samples()
  sequence(edit ledger, "first", [("a", 1, 1000), ("b", 1, 0)])
  sequence(edit ledger, "second", [("b", 1, 1000), ("c", 1, 1000), ("d", 1, 1000)])
  yields = learn(ledger)
  expect is_near(yields["c"], yields["a"])
}

type Factor = Int where 1 <= it <= 9

test "the true ratios are found when runs only overlap in a chain" (
  strengths: [Factor; 4],
  depths: [Factor; 3],
) {
  names: List<Name> = ["a", "b", "c", "d"]
  var ledger = four_samples()
  for at, depth in depths {
    sequence(edit ledger, "run {at}", [
      (names[at], 2, 2 * strengths[at] * depth),
      (names[at + 1], 3, 3 * strengths[at + 1] * depth),
    ])
  }

  yields = learn(ledger)
  for at, name in names {
    expect is_near(yields[name] / yields["a"], F64(strengths[at]) / F64(strengths[0]))
  }
}
