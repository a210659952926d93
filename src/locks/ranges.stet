// Ranges of bytes in a file.
pub module

// The kernel ends a lock here when it's to cover the rest of the file, however that grows.
pub const last_offset = 0x7fff_ffff_ffff_ffff

pub type Offset = Int where 0 <= it <= last_offset

// Both ends are included, so a range is never empty.
pub data Range { first: Offset, last: Offset } where first <= last

pub const whole_file: Range = Range { first: 0, last: last_offset }

pub spec fn Range.has(self, byte: Int) -> Bool { @first <= byte <= @last }

// Returns the bytes that a lock call's start and length stand for, or none if some of them are
// outside any file. A length of 0 means the rest of the file, and a negative one counts backward.
pub fn from_length(start: Int, length: Int) -> Range? {
  claim (result is not none) == (start >= 0 and 0 <= start + length <= last_offset + 1)
  claim if result is some(range) {
    every byte: Offset {
      range.has(byte)
        == if length == 0 {
          start <= byte
        } else {
          start <= byte < start + length or start + length <= byte < start
        }
    }
  }

  if start < 0 { return none }
  if length == 0 { return Range { first: start, last: last_offset } }
  if length > 0 {
    return Range { first: start, last: try start.checked_add(length - 1) }
  }

  Range { first: try Offset.of(start + length), last: start - 1 }
}

pub fn Range.overlaps(self, other: Range) -> Bool { @first <= other.last and other.first <= @last }

// Returns the bytes that are in both ranges, or none if there are no such bytes.
pub fn Range.intersection(self, other: Range) -> Range? {
  claim (result is not none) == @overlaps(other)
  claim every byte: Int {
    (result is some(both) and both.has(byte)) == (@has(byte) and other.has(byte))
  }

  if not @overlaps(other) { return none }
  Range { first: max(@first, other.first), last: min(@last, other.last) }
}

// Returns the part of this range that comes before the other one.
pub fn Range.part_before(self, other: Range) -> Range? {
  claim every byte: Int {
    (result is some(part) and part.has(byte)) == (@has(byte) and byte < other.first)
  }

  if @first >= other.first { return none }
  Range { first: @first, last: min(@last, other.first - 1) }
}

// Returns the part of this range that comes after the other one.
pub fn Range.part_after(self, other: Range) -> Range? {
  claim every byte: Int {
    (result is some(part) and part.has(byte)) == (@has(byte) and byte > other.last)
  }

  if @last <= other.last { return none }
  Range { first: max(@first, other.last + 1), last: @last }
}
