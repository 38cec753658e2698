// The index sequences that tell the samples of a pool apart.

type Bases = Text where it.bytes.all(base => base is 'A' | 'C' | 'G' | 'T')

// A single index such as ACGTACGT, or a dual one such as ACGTACGT+TTGACCAA. A single index has an
// empty `second`.
pub type Tag { first: Bases, second: Bases } where not first.is_empty()

pub Tag is Shown {
  fn text(self) -> Text {
    if @second.is_empty() { @first } else { "{@first}+{@second}" }
  }
}

pub Tag is FromText {
  misfit = "must be the letters A, C, G and T, with a + between two indexes"

  fn read(text: Str) -> Tag? {
    letters = text.upper_ascii()
    (first, second) = letters.cut('+')
    if first.is_empty() or second == "" { return none }
    Tag { first: try Bases.of(first), second: try Bases.of(second else "") }
  }
}

// The positions at which both sequences have a base, and not the same one. A longer index's extra
// bases don't count, since we can't know what the sequencer reads there for the shorter one.
spec fn differing_positions(a: [u8], b: [u8]) -> Int {
  range_list(0, min(a.size, b.size)).count(at => a[at] != b[at])
}

pub spec fn positions_apart(a: Tag, b: Tag) -> Int {
  differing_positions(a.first.bytes, b.first.bytes)
    + differing_positions(a.second.bytes, b.second.bytes)
}

fn mismatches(a: [u8], b: [u8]) -> Size {
  claim result == differing_positions(a, b)

  var count = 0
  for at in 0..min(a.size, b.size) {
    if a[at] != b[at] { count += 1 }
  }

  count
}

pub fn Tag.distance(self, other: Tag) -> Int {
  claim result == positions_apart(self, other)
  claim result == positions_apart(other, self)

  // Two samples with the same tag can never pass for different ones.
  claim if self == other { result == 0 }

  mismatches(@first.bytes, other.first.bytes) + mismatches(@second.bytes, other.second.bytes)
}
