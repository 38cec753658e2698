import ./fixtures { four_samples, library }

fn Ledger.left(self, name: Name) -> Volume { @samples[name].library.left }

test "a pool may take the pipette's minimum or the last drop, with tags just far enough apart" {
  var ledger = four_samples()
  ledger.add_sample("e", 1000, library("ACGT", 20))
  ledger.mix("run", Map.of_pairs([("a", 1), ("e", 20)]))
  expect (ledger.left("a"), ledger.left("b"), ledger.left("e")) == (19, 20, 0)
}
