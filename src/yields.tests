import ./fixtures { four_samples, is_near, lettered_samples, letters, list_sample, renew, sequence }
import ./units { Microliters, PositiveVolume, Reads }

fn yields_of(ledger: Ledger) -> Map<Name, F64> {
  Map.of_pairs(learn(ledger).map((name, learned) => (name, learned.reads_per_ul)))
}

test "after one run, a yield is the reads over the volume" {
  var ledger = four_samples()
  sequence(edit ledger, "first", [("a", 2, 600), ("b", 4, 200), ("c", 1, 0)])
  yields = yields_of(ledger)
  expect is_near(yields["a"], 300.0) and is_near(yields["b"], 50.0) and yields["c"] == 0.0
  expect not yields.has("d")
}

test "a weak library doesn't look stronger for having a run to itself" {
  var ledger = four_samples()
  sequence(edit ledger, "first", [("a", 1, 900), ("b", 1, 100)])
  sequence(edit ledger, "second", [("b", 1, 1000)])
  yields = yields_of(ledger)
  expect is_near(yields["a"] / yields["b"], 9.0)

  // The three microliters gave 2,000 reads between them.
  expect is_near(yields["a"] + 2.0 * yields["b"], 2000.0)
}

test "a fresh library's yield owes nothing to the one that it replaced" {
  var ledger = four_samples()
  sequence(edit ledger, "first", [("a", 1, 900), ("b", 1, 100)])
  renew(edit ledger, "b")
  sequence(edit ledger, "second", [("a", 1, 250), ("b", 1, 750)])
  yields = yields_of(ledger)
  expect is_near(yields["b"] / yields["a"], 3.0)
}

test "a withdrawn run and one that read nothing teach nothing" {
  var ledger = four_samples()
  sequence(edit ledger, "first", [("a", 1, 900), ("b", 1, 100)])
  before = learn(ledger)
  sequence(edit ledger, "failed", [("a", 1, 5), ("b", 1, 700), ("c", 1, 3)])
  ledger.withdraw("failed")
  sequence(edit ledger, "blank", [("a", 1, 0), ("d", 1, 0)])
  expect learn(ledger) == before
}

test "deep runs don't drown out the shallow one that compared their libraries" {
  var ledger = four_samples()
  sequence(edit ledger, "trial", [("a", 1, 10_000), ("b", 1, 1000)])
  sequence(edit ledger, "first", [("a", 1, 80_000_000)])
  sequence(edit ledger, "second", [("b", 1, 80_000_000)])
  yields = yields_of(ledger)
  expect is_near(yields["a"] / yields["b"], 10.0)
}

test "topping up one plate doesn't make it look stronger than another" {
  var ledger = four_samples()
  sequence(edit ledger, "plate 1", [("a", 1, 900), ("b", 1, 100)])
  sequence(edit ledger, "plate 2", [("c", 1, 900), ("d", 1, 100)])
  sequence(edit ledger, "top-up", [("b", 1, 1000)])
  yields = yields_of(ledger)
  expect is_near(yields["a"], yields["c"]) and is_near(yields["b"], yields["d"])
}

test "a library that dropped out of one run doesn't make its next pool look weak" {
  var ledger = four_samples()
  sequence(edit ledger, "first", [("a", 1, 1000), ("b", 1, 0)])
  sequence(edit ledger, "second", [("b", 1, 1000), ("c", 1, 1000), ("d", 1, 1000)])
  yields = yields_of(ledger)
  expect is_near(yields["c"], yields["a"])
}

// With a second small count in each run, the median is small too, so that all counts are believed.
// Without it, the one small count is taken for a missed well.
test "a chain of impossible counts still gives yields that can be planned with" {
  (old_reads, new_reads) = each((1, 1_000_000_000_000), (1_000_000_000_000, 1))
  are_all_believed = each(false, true)
  var ledger = four_samples()
  for at in 0..40 {
    (older, newer) = (letters[at % 2], letters[(at + 1) % 2])
    renew(edit ledger, newer)
    var rows: List<(Name, PositiveVolume, Reads)> = [
      (older, 1, Reads(old_reads)),
      (newer, 1, Reads(new_reads)),
    ]

    if are_all_believed {
      renew(edit ledger, "c")
      rows.push(("c", 1, 1))
    }

    sequence(edit ledger, "run {at}", rows)
  }

  expect yields_of(ledger).all((_, each) => 0.0 < each < F64.infinity())
}

test "a missed well's reads count in the yield of a library that has only been missed" {
  var ledger = four_samples()
  sequence(edit ledger, "first", [("a", 1, 1000), ("b", 1, 1000), ("c", 1, 9)])
  expect is_near(yields_of(ledger)["c"], 9.0)
}

test "counts of 0 are part of a run's median" {
  var ledger = four_samples()
  sequence(edit ledger, "first", [("a", 1, 1000), ("b", 1, 2), ("c", 1, 0)])
  sequence(edit ledger, "second", [("b", 1, 500), ("d", 1, 500)])
  yields = yields_of(ledger)
  expect is_near(yields["d"] / yields["a"], 0.002)
}

test "the largest counts and volumes can be compared with their median" {
  var ledger = four_samples(left: 1_000_000)
  most = 1_000_000_000_000
  sequence(edit ledger, "first", [("a", 1_000_000, most), ("b", 1_000_000, most)])
  expect is_near(yields_of(ledger)["a"], 1_000_000.0)
}

type Factor = Int where 1 <= it <= 9

test "the true ratios are found when runs only overlap in a chain" (
  strengths: [Factor; 4],
  depths: [Factor; 3],
) {
  var ledger = four_samples()
  for at, depth in depths {
    sequence(edit ledger, "run {at}", [
      (letters[at], 2, 2 * strengths[at] * depth),
      (letters[at + 1], 3, 3 * strengths[at + 1] * depth),
    ])
  }

  yields = yields_of(ledger)
  for at, name in letters[..4] {
    expect is_near(yields[name] / yields["a"], F64(strengths[at]) / F64(strengths[0]))
  }
}

type Digits = Int where 0 <= it <= 8
type Place = Int where 0 <= it <= 5

// A library that drops out is on record as pipetted, but gives no reads.
data Part { place: Place, volume: Factor, luck: Factor }

fn Part.drops_out(self) -> Bool { @luck == 9 }

type Parts = List<Part> where it.size <= 4
data Pooled { depth: Digits, parts: Parts }

test "whichever libraries share runs, and however deep, each yield follows its library's strength" (
  strengths: [Factor; 6],
  runs: [Pooled; 5],
) {
  var ledger = lettered_samples(6, left: 100)

  // Libraries are in one group if a chain of runs has read them side by side.
  var groups = List.filled_by(6, place => place), total_reads = 0
  var wells = Map<Int, List<Part>>()
  for at, run in runs {
    parts = Map.of(run.parts, part => (part.place, part)).values()
    good = parts.filter(part => not part.drops_out())
    rows: List<(Name, PositiveVolume, Reads)> = parts.map(
      part => (
        letters[part.place],
        PositiveVolume(part.volume),
        Reads(
          if part.drops_out() { 0 } else { part.volume * strengths[part.place] * 10.pow(run.depth) }
        ),
      )
    )
    sequence(edit ledger, "run {at}", rows)
    if good.is_empty() { continue }

    joined = good.map(part => groups[part.place])
    groups = groups.map(group => if joined.has(group) { joined[0] } else { group })
    total_reads += rows.sum(row => row.2)
    for part in parts { wells.get_or_insert(part.place, []).push(part) }
  }

  read = wells.keys().filter(place => wells[place].any(part => not part.drops_out()))
  sound = read.filter(place => wells[place].sum(part => if part.drops_out() { -1 } else { 1 }) >= 0)

  // Groups are equally strong on average, so all yields are in one proportion to these.
  yields = yields_of(ledger)
  proportions = sound.map(place => {
    peers = read.filter(peer => groups[peer] == groups[place])
    average = F64(peers.sum(peer => strengths[peer])) / F64(peers.size)
    yields[letters[place]] / (F64(strengths[place]) / average)
  })

  expect proportions.all(each => is_near(each, proportions[0]))

  // In an average run, the liquid that counts would give the reads that were seen.
  explained = read.sum(place => {
    counted = wells[place].filter(part => not (part.drops_out() and sound.has(place)))
    F64(counted.sum(part => part.volume)) * yields[letters[place]]
  })

  expect is_near(explained, F64(total_reads))
}

// What a well gives, in thousandths of what it should.
table Luck | thousandths: Int {
  good     | 1000
  trace    | 1
  dry      | 0
}

// A run of a and b, which are never missed, and of c. At a depth of 0 it reads nothing at all.
data Attempt { depth: Digits, volume: Factor, luck: Luck }
type Attempts = List<Attempt> where it.size <= 8

fn Attempt.thousands_per_ul(self) -> Int {
  if @depth == 0 { 0 } else { 5.pow(@depth) }
}

test "a missed well lowers a library's yield only if most of its counts are missed" (
  strength: Factor,
  attempts: Attempts,
) {
  reads_of_c =
    attempts.map(each => each.volume * strength * each.luck.thousandths * each.thousands_per_ul())

  var ledger = four_samples(left: 100)
  for at, each in attempts {
    usual = Reads(1000 * each.thousands_per_ul())
    sequence(edit ledger, "run {at}", [
      ("a", 1, usual),
      ("b", 1, usual),
      ("c", PositiveVolume(each.volume), Reads(reads_of_c[at])),
    ])
  }

  read = attempts.filter(each => each.depth > 0)
  if read.is_empty() { return }

  yields = yields_of(ledger)
  expected = if read.count(each => each.luck is :good)
      >= read.count(each => each.luck is not :good) {
    F64(strength)
  } else {
    F64(reads_of_c.sum()) / F64(read.sum(each => 1000 * each.volume * each.thousands_per_ul()))
  }

  expect is_near(yields["c"] / yields["a"], expected)
}

type WellHundredths = Int where 100 <= it <= 999

// Counts are spread over many orders of magnitude, and needn't agree from one run to the next.
data Filled { place: Place, volume: WellHundredths, leading: Place, zeros: Place }

fn Filled.reads(self) -> Reads { Reads(@leading * 10.pow(@zeros)) }

// The rule in whole numbers, with all the reads per µl over one denominator.
fn is_under_a_hundredth(well: Filled, plate: [Filled]) -> Bool {
  var common: i128 = 1
  for each in plate { common *= each.volume }
  rates = plate.map(each => common / each.volume * each.reads()).sorted()
  half = rates.size / 2
  twice_median = if rates.size % 2 == 1 { 2 * rates[half] } else { rates[half - 1] + rates[half] }
  200 * (common / well.volume * well.reads()) < twice_median
}

test "libraries compare the same whether a missed well gave a few reads or none" (
  runs: [[Filled; 5]; 4],
) {
  var as_read = lettered_samples(6, left: 100)
  var zeroed = copy as_read, missed = Set<Name>()
  for at, run in runs {
    plate = Map.of(run, well => (well.place, well)).values()
    var rows = plate.map(
      well => (letters[well.place], PositiveVolume(Microliters.units(well.volume)), well.reads())
    )
    sequence(edit as_read, "run {at}", rows)
    for row, well in plate {
      if not is_under_a_hundredth(well, plate) { continue }
      missed.add(letters[well.place])
      rows[row].2 = 0
    }

    sequence(edit zeroed, "run {at}", rows)
  }

  (yields, expected) = (yields_of(as_read), yields_of(zeroed))
  others = expected.keys().filter(name => not missed.has(name) and expected[name] > 0.0)
  for name in others {
    expect is_near(yields[name] / yields[others[0]], expected[name] / expected[others[0]])
  }
}

// The median of x, a, b and c is halfway between a's reads per µl and b's. Most of these rates have
// no exact float.
test "a count ties two runs from exactly 1% of the median, at any volumes" (
  volume: WellHundredths,
  multiples: [Factor; 4],
  line: Factor,
) {
  is_short = each(false, true)
  volumes = multiples.map(multiple => PositiveVolume(Microliters.units(multiple * volume)))
  var ledger = four_samples(left: 100)
  list_sample(edit ledger, "x", 1000, left: 100)
  sequence(edit ledger, "first", [
    ("c", volumes[0], 900_000 * line * multiples[0]),
    ("a", volumes[1], 700 * line * multiples[1]),
    ("x", volumes[2], 10 * line * multiples[2] - if is_short { 1 } else { 0 }),
    ("b", volumes[3], 1300 * line * multiples[3]),
  ])
  sequence(edit ledger, "second", [("x", 1, 1000), ("d", 1, 1000)])

  // Untied, d is as strong as the average of a, b and c. Tied, it's as weak as x was beside them.
  yields = yields_of(ledger)
  expected = if is_short { (700.0 + 1300.0 + 900_000.0) / 3.0 } else { 10.0 }
  expect is_near(yields["d"] / yields["a"], expected / 700.0)
}
