// A set of lines or cores, with one bit for each. It lets a cycle skip whatever is idle.
import ./wiring { Line, max_lines }

pub type LineSet { words: [u64; max_lines / 64] }

pub fn LineSet.new() -> LineSet {
  claim every line: Line { not result.has(line) }

  LineSet { words: [0; max_lines / 64] }
}

fn bit(line: Line) -> u64 { u64(1) << (line % 64) }

pub fn LineSet.has(self, line: Line) -> Bool { @words[line / 64] & bit(line) != 0 }

pub fn LineSet.add(edit self, line: Line) {
  claim every each: Line { @has(each) == (each == line or (old self).has(each)) }

  @words[line / 64] |= bit(line)
}

pub fn LineSet.remove(edit self, line: Line) {
  claim every each: Line { @has(each) == (each != line and (old self).has(each)) }

  @words[line / 64] &= ~bit(line)
}

pub fn LineSet.is_empty(self) -> Bool {
  claim result == every line: Line { not @has(line) }

  @words[0] | @words[1] | @words[2] | @words[3] == 0  // This takes no branch for each word.
}

pub fn LineSet.without(self, other: LineSet) -> LineSet {
  claim every line: Line { result.has(line) == (@has(line) and not other.has(line)) }

  var words = @words
  for index, word in other.words { words[index] &= ~word }
  LineSet { words }
}

pub fn LineSet.intersection(self, other: LineSet) -> LineSet {
  claim every line: Line { result.has(line) == (@has(line) and other.has(line)) }

  var words = @words
  for index, word in other.words { words[index] &= word }
  LineSet { words }
}

// Returns the lowest member that isn't below `low`.
pub inline fn LineSet.first_from(self, low: Line) -> Line? {
  claim if result is some(first) { @has(first) and first >= low }
  claim every line: Line {
    if @has(line) and line >= low { result is some(first) and first <= line }
  }

  var start = low - low % 64, word = @words[low / 64] & ~(bit(low) - 1)
  while word == 0 {
    start = try start.checked_add(64)
    word = @words[start / 64]
  }

  start + u8(word.trailing_zeros())
}

// The members that a loop has yet to visit. `word` is what's left of the 64 lines from `start`.
pub type Members { set: LineSet, start: WordStart, word: u64 }
type WordStart = Line where it % 64 == 0

pub inline fn LineSet.members(self) -> Members {
  claim every line: Line { result.holds(line) == @has(line) }

  Members { set: self, start: 0, word: @words[0] }
}

pub spec fn Members.holds(self, line: Line) -> Bool {
  if line / 64 == @start / 64 {
    @word & bit(line) != 0
  } else {
    line / 64 > @start / 64 and @set.has(line)
  }
}

// This gets smaller with each member that's visited.
pub spec fn Members.measure(self) -> Int {
  opaque

  claim result >= 0

  (max_lines - @start) * (1 << 64) + @word
}

pub Members is Iterator {
  // Goes in rising order.
  inline fn next(edit self) -> Line? {
    claim if result is some(lowest) {
      (old self).holds(lowest) and @measure() < (old self).measure()
    }

    claim every line: Line {
      if (old self).holds(line) { result is some(lowest) and lowest <= line }
    }

    claim every line: Line { @holds(line) == (line != result and (old self).holds(line)) }

    while @word == 0 {
      invariant every line: Line { @holds(line) == (old self).holds(line) }

      @start = @start.checked_add(64) else return none
      @word = @set.words[@start / 64]
    }

    line = @start + u8(@word.trailing_zeros())
    @word &= @word - 1
    line
  }
}

test "agrees with a plain Set" (steps: List<(Bool, Line)>) {
  var lines = LineSet(), model = Set<Line>()
  for (is_added, line) in steps {
    if is_added { lines.add(line) } else { lines.remove(line) }
    if is_added { _ = model.add(line) } else { _ = model.swap_remove(line) }
    expect lines.has(line) == is_added
    expect lines.first_from(line) == model.keys().filter(each => each >= line).min()
  }

  visited = lines.members().list()
  expect visited == model.keys().sorted() and lines.is_empty() == model.is_empty()
}
