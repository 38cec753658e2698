// The names and amounts that come in from outside. The upper limits are far beyond any real tube or
// flow cell, and are there so that totals can't overflow.

pub type Name = Text where is_name(it), "can't be blank or hold control characters"

pub type Microliters = Decimal(2)
pub type Volume = Microliters where 0 <= it <= 1_000_000
pub type PositiveVolume = Microliters where 0.01 <= it <= 1_000_000
pub type VolumeStep = Microliters where 0.01 <= it <= 1

pub type Reads = Int where 0 <= it <= 1_000_000_000_000
pub type PositiveReads = Int where 1 <= it <= 1_000_000_000_000

fn is_name(text: Str) -> Bool {
  not text.is_blank() and text.bytes.all(byte => byte >= 0x20 and byte != 0x7f)
}
