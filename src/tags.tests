fn tag(text: Str) -> Tag { Tag.read(text) else panic("not a tag: {text}") }

test "a tag is read in either case, and printed in capitals" {
  expect "{tag("acgt")}" == "ACGT"
  expect "{tag("ACGT+ttga")}" == "ACGT+TTGA"
}

test "anything but one or two runs of bases is refused" {
  expect Tag.read(each("", "+", "ACGT+", "+ACGT", "ACNT", "AC GT", "A+C+G", "ACGT-TTGA")) is none
}

test "the distance counts the positions that differ, over both indexes" {
  expect tag("ACGT").distance(tag("ACGT")) == 0
  expect tag("ACGT").distance(tag("TCGA")) == 2
  expect tag("ACGT+AAAA").distance(tag("ACGA+AACC")) == 3
}

test "positions that only one tag has don't tell two tags apart" {
  expect tag("ACGT").distance(tag("ACGTTTTT")) == 0
  expect tag("ACGT").distance(tag("ACGT+CCCC")) == 0
  expect tag("AC+GGGG").distance(tag("ACTT+GGGA")) == 1
}

test "a tag reads back from what's printed" (printed: Tag) {
  expect Tag.read("{printed}") == printed
}
