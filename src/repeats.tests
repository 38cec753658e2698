import random
import ./fixtures { is_near }

fn seen(reads: Int, duplicates: Int) -> History {
  History { reads, duplicates, usable: reads - duplicates }
}

test "without duplicates, reads are only lost to the lab's filters" {
  history = History { reads: 1000, duplicates: 0, usable: 250 }
  expect history.next_duplicate_share() == 0.0
  expect history.reads_needed(100, 50) == 400.0
}

test "half of the next reads repeat once about 28% of those so far did" {
  expect not seen(1000, 278).is_exhausted(50)
  expect seen(1000, 279).is_exhausted(50)
  expect not seen(1000, 279).is_exhausted(60)
  expect seen(1000, 1000).is_exhausted(99)
  expect not seen(0, 0).is_exhausted(1)
}

test "a few duplicates in a shallow run don't put the target out of reach" {
  expect seen(10_000, 200).reads_needed(5_000_000, 50) == 10_000_000.0
  expect seen(10_000, 200).reads_needed(5_000_000, 75) == 20_000_000.0
}

test "the last unread molecules are planned for at no worse than the limit on duplicates" {
  // About 1,350 are unread, so by the curve, finding 1,300 of them would take some 7,000 reads.
  expect seen(1000, 200).reads_needed(1300, 50) == 2600.0
}

test "one duplicate in a huge run changes next to nothing" {
  expect is_near(seen(1_000_000_000_000, 1).reads_needed(1000, 50), 1000.0)
}

test "the forecast matches drawing molecules at random" {
  var rng = random.new(each(1, 2, 3)), read = Set<Int>()
  for _ in 0..30_000 { read.add(rng.below(100_000)) }
  history = seen(30_000, 30_000 - read.size)
  expect (history.next_duplicate_share() - F64(read.size) / 100_000.0).abs() < 0.01

  goal = read.size + 20_000
  var draws = 0
  while read.size < goal {
    read.add(rng.below(100_000))
    draws += 1
  }

  expect (history.reads_needed(20_000, 50) / F64(draws) - 1.0).abs() < 0.03
}
