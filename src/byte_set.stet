// A set of numbers from 0 to 255, with one bit for each. It holds cores, lines, and a SlotSet's
// pages and offsets, and lets a loop skip all those that aren't in it.

const byte_count = 256

pub type ByteSet { words: [u64; byte_count / 64] }

pub fn ByteSet.new() -> ByteSet {
  claim every byte: u8 { not result.has(byte) }

  ByteSet { words: [0; byte_count / 64] }
}

fn bit(byte: u8) -> u64 { u64(1) << (byte % 64) }

pub fn ByteSet.has(self, byte: u8) -> Bool { @words[byte / 64] & bit(byte) != 0 }

pub fn ByteSet.add(edit self, byte: u8) {
  claim every each: u8 { @has(each) == (each == byte or (old self).has(each)) }

  @words[byte / 64] |= bit(byte)
}

pub fn ByteSet.remove(edit self, byte: u8) {
  claim every each: u8 { @has(each) == (each != byte and (old self).has(each)) }

  @words[byte / 64] &= ~bit(byte)
}

pub fn ByteSet.is_empty(self) -> Bool {
  claim result == every byte: u8 { not @has(byte) }

  @words[0] | @words[1] | @words[2] | @words[3] == 0  // This takes no branch for each word.
}

pub fn ByteSet.without(self, other: ByteSet) -> ByteSet {
  claim every byte: u8 { result.has(byte) == (@has(byte) and not other.has(byte)) }

  var words = @words
  for index, word in other.words { words[index] &= ~word }
  ByteSet { words }
}

pub fn ByteSet.intersection(self, other: ByteSet) -> ByteSet {
  claim every byte: u8 { result.has(byte) == (@has(byte) and other.has(byte)) }

  var words = @words
  for index, word in other.words { words[index] &= word }
  ByteSet { words }
}

// Returns the lowest member that isn't below `low`.
pub inline fn ByteSet.first_from(self, low: u8) -> u8? {
  claim if result is some(first) { @has(first) and first >= low }
  claim every byte: u8 {
    if @has(byte) and byte >= low { result is some(first) and first <= byte }
  }

  var start = low - low % 64, word = @words[low / 64] & ~(bit(low) - 1)
  while word == 0 {
    start = try start.checked_add(64)
    word = @words[start / 64]
  }

  start + u8(word.trailing_zeros())
}

// The members that a loop has yet to visit. `word` is what's left of the 64 numbers from `start`.
pub type Members { set: ByteSet, start: WordStart, word: u64 }
type WordStart = u8 where it % 64 == 0

pub inline fn ByteSet.members(self) -> Members {
  claim every byte: u8 { result.holds(byte) == @has(byte) }

  Members { set: self, start: 0, word: @words[0] }
}

pub spec fn Members.holds(self, byte: u8) -> Bool {
  if byte / 64 == @start / 64 {
    @word & bit(byte) != 0
  } else {
    byte / 64 > @start / 64 and @set.has(byte)
  }
}

// This gets smaller with each member that's visited.
pub spec fn Members.measure(self) -> Int {
  opaque

  claim result >= 0

  (byte_count - @start) * (1 << 64) + @word
}

pub Members is Iterator {
  // Goes in rising order.
  inline fn next(edit self) -> u8? {
    claim if result is some(lowest) {
      (old self).holds(lowest) and @measure() < (old self).measure()
    }

    claim every byte: u8 {
      if (old self).holds(byte) { result is some(lowest) and lowest <= byte }
    }

    claim every byte: u8 { @holds(byte) == (byte != result and (old self).holds(byte)) }

    while @word == 0 {
      invariant every byte: u8 { @holds(byte) == (old self).holds(byte) }

      @start = @start.checked_add(64) else return none
      @word = @set.words[@start / 64]
    }

    byte = @start + u8(@word.trailing_zeros())
    @word &= @word - 1
    byte
  }
}

test "agrees with a plain Set" (steps: List<(Bool, u8)>) {
  var bytes = ByteSet(), model = Set<u8>()
  for (is_added, byte) in steps {
    if is_added { bytes.add(byte) } else { bytes.remove(byte) }
    if is_added { _ = model.add(byte) } else { _ = model.swap_remove(byte) }
    expect bytes.has(byte) == is_added
    expect bytes.first_from(byte) == model.keys().filter(each => each >= byte).min()
  }

  visited = bytes.members().list()
  expect visited == model.keys().sorted() and bytes.is_empty() == model.is_empty()
}
