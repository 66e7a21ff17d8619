// A set of lines or cores, with one bit for each. It lets a cycle skip whatever is idle.
import ./wiring { Line, max_lines }

pub type LineSet { words: [u64; max_lines / 64] }

pub fn LineSet.new() -> LineSet { LineSet { words: [0; max_lines / 64] } }

fn bit(line: Line) -> u64 { u64(1) << (line % 64) }

pub fn LineSet.add(edit self, line: Line) { @words[line / 64] |= bit(line) }

pub fn LineSet.remove(edit self, line: Line) { @words[line / 64] &= ~bit(line) }

pub fn LineSet.has(self, line: Line) -> Bool { @words[line / 64] & bit(line) != 0 }

pub fn LineSet.is_empty(self) -> Bool { @words.all(word => word == 0) }

pub fn LineSet.without(self, other: LineSet) -> LineSet {
  var words = @words
  for index, word in other.words { words[index] &= ~word }
  LineSet { words }
}

// Visits the members in rising order.
pub inline fn LineSet.each(self, visit: fn(Line)) {
  for index, word in @words {
    var left = word
    while left != 0 {
      visit(u8(index * 64 + left.trailing_zeros()))
      left &= left - 1
    }
  }
}

test "agrees with a plain Set" (steps: List<(Bool, Line)>) {
  var lines = LineSet(), model = Set<Line>()
  for (is_added, line) in steps {
    if is_added { lines.add(line) } else { lines.remove(line) }
    if is_added { _ = model.add(line) } else { _ = model.swap_remove(line) }
    expect lines.has(line) == is_added
  }

  var visited = List<Line>()
  lines.each(line => visited.push(line))
  expect visited == model.keys().sorted() and lines.is_empty() == model.is_empty()
}
