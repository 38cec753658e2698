test "any records read back just as they were saved" (ledger: Ledger) {
  loaded = decode(encode(ledger))
  expect loaded == ledger

  // Samples and runs are printed in the order that the lab gave them.
  expect (loaded.samples.keys(), loaded.runs.keys()) == (ledger.samples.keys(), ledger.runs.keys())
}
