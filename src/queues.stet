// A row of queues, one for each line, which also measure their own lengths.
//
// A core's message is in at most one queue, so the queues are linked lists through one table with
// a place for each core. That fixed table is enough for queues of any size.
import ./byte_set { ByteSet }
import ./totals
import ./wiring { Core, Line, max_lines }

pub type Capacity = Int where 1 <= it <= max_lines
pub type Time = Int where it >= 0  // in cycles

// Stands for a cycle that never comes. It's later than any other, and quicker than an optional.
pub const no_time = Int.max_value()

data Queue {
  first: Core = 0,
  last: Core = 0,
  size: u16 = 0,
  cores: ProofOnly<List<Core>> = proof_only([]),
}

pub type Row {
  pub readonly capacity: Capacity,
  queues: [Queue; max_lines] = [Queue {}; max_lines],
  behind: [Core; max_lines] = [0; max_lines],
  pub readonly occupied: ByteSet = ByteSet(),
  pub readonly longest: u16 = 0,
  // For each queue, the times at which messages left minus the times at which they came. Once it's
  // empty, that's the sum of its lengths over all cycles, with no need to look at it in each.
  waited: [Int; max_lines] = [0; max_lines],
  lines: ProofOnly<List<Line?>> = proof_only(range_list(0, max_lines).map(_ => none)),  // by core
}
  // No queue is ever longer than its capacity.
  claim every queue in @queues { queue.size <= @longest }
  claim @longest <= @capacity
  // A queue's size and links agree with the list of what it holds.
  claim every line: Line { @queues[line].is_linked(@behind) }
  claim every line: Line { @occupied.has(line) == (@queues[line].size > 0) }
  // A core is in the queue that `lines` gives, and in no other.
  claim @lines.size == max_lines
  claim every line: Line {
    every core in @queues[line].cores { @lines[core] == line }
  }
  claim every core: Core {
    if @lines[core] is some(line) { @queues[line].cores.has(core) }
  }

spec fn Queue.is_linked(self, behind: [Core; max_lines]) -> Bool {
  @cores.size == @size
    and (@size == 0 or (@cores[0] == @first and @cores[@size - 1] == @last))
    and (every at in 1..@cores.size { behind[@cores[at - 1]] == @cores[at] })
    and every at in 0..@cores.size {
      every earlier in 0..at { @cores[earlier] != @cores[at] }
    }
}

// The line whose queue holds this core's message, if any does.
pub spec fn Row.line_of(self, core: Core) -> Line? { @lines[core] }

// A queue's messages, from the front.
pub spec fn Row.queue(self, line: Line) -> [Core] { @queues[line].cores }

pub fn Row.new(capacity: Capacity) -> Row {
  claim every core: Core { result.line_of(core) is none }

  Row { capacity }
}

pub fn Row.is_empty(self) -> Bool {
  claim result == every core: Core { @line_of(core) is none }
  claim result == every line: Line { not @occupied.has(line) }
  claim if result {
    every line: Line { @has_room(line) }
  }

  @occupied.is_empty()
}

pub fn Row.has_room(self, line: Line) -> Bool {
  claim result == (@queue(line).size < @capacity)

  @queues[line].size < @capacity
}

pub fn Row.first(self, line: Line) -> Core? {
  claim result == @queue(line).first()
  claim if result is some(core) { @line_of(core) == line }

  if @queues[line].size > 0 { @queues[line].first } else { none }
}

pub fn Row.push(edit self, line: Line, core: Core, now: Time) {
  require @has_room(line)
  proved require @line_of(core) is none
  claim every each: Line {
    @queue(each)
      == if each == line { (old self).queue(line) + [core] } else { (old self).queue(each) }
  }

  claim every each: Core {
    @line_of(each) == if each == core { some(line) } else { (old self).line_of(each) }
  }

  edit queue = @queues[line]
  if queue.size == 0 { queue.first = core } else { @behind[queue.last] = core }
  queue.last = core
  queue.size += 1
  @longest = max(@longest, queue.size)
  @occupied.add(line)
  totals.add(edit @waited[line], -now)
  queue.cores = proof_only(queue.cores + [core])
  @lines = proof_only(@lines.with_item_at(core, line))
}

pub fn Row.drop_first(edit self, line: Line, now: Time) {
  require @queues[line].size > 0
  claim every each: Line {
    @queue(each) == if each == line { (old self).queue(line)[1..] } else { (old self).queue(each) }
  }

  claim every each: Core {
    @line_of(each) == if each == (old self).first(line) { none } else { (old self).line_of(each) }
  }

  edit queue = @queues[line]
  queue.cores = proof_only(queue.cores[1..])
  @lines = proof_only(@lines.with_item_at(queue.first, none))
  queue.first = @behind[queue.first]
  queue.size -= 1
  if queue.size == 0 { @occupied.remove(line) }
  totals.add(edit @waited[line], now)
}

// Returns the match that's nearest the front of a queue.
pub inline fn Row.first_where(self, line: Line, matches: fn(Core) -> Bool) -> Core? {
  claim if result is some(found) {
    @line_of(found) == line and matches(found)
  } else {
    every each in @queue(line) { not matches(each) }
  }

  var core = @queues[line].first
  for at in 0..@queues[line].size {
    invariant at == @queue(line).size or core == @queue(line)[at]

    if matches(core) { return core }
    core = @behind[core]
  }

  none
}

// How long a row's queues were. A total adds up a length at the end of every cycle.
pub data Lengths { longest: Int = 0, busiest_total: Int = 0, total: Int = 0 }

pub fn Row.lengths(self) -> Lengths {
  require @is_empty()

  var lengths = Lengths { longest: @longest }
  for waited in @waited {
    lengths.busiest_total = max(lengths.busiest_total, waited)
    totals.add(edit lengths.total, waited)
  }

  lengths
}
