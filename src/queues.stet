// A row of queues, one for each line, which also measure their own lengths.
//
// A core's message is in at most one queue, so the queues are linked lists through one table with
// a place for each core. That fixed table is enough for queues of any size.
import ./line_set { LineSet }
import ./wiring { Core, Line, max_lines }

pub type Capacity = Int where 1 <= it <= max_lines

data Queue { first: Core = 0, last: Core = 0, size: u16 = 0 }

pub type Row {
  capacity: Capacity,
  queues: [Queue; max_lines] = [Queue {}; max_lines],
  behind: [Core; max_lines] = [0; max_lines],
  pub readonly occupied: LineSet = LineSet(),
  pub readonly longest: u16 = 0,
  // For each queue, the times at which messages left minus the times at which they came. Once it's
  // empty, that's the sum of its lengths over all cycles, with no need to look at it in each.
  waited: [Int; max_lines] = [0; max_lines],
}
  // No queue is ever longer than its capacity.
  claim every queue in @queues { queue.size <= @longest }
  claim @longest <= @capacity

pub fn Row.new(capacity: Capacity) -> Row { Row { capacity } }

pub fn Row.has_room(self, line: Line) -> Bool { @queues[line].size < @capacity }

pub fn Row.first(self, line: Line) -> Core? {
  if @queues[line].size > 0 { @queues[line].first } else { none }
}

pub fn Row.push(edit self, line: Line, core: Core, now: Int) {
  require @has_room(line)

  edit queue = @queues[line]
  if queue.size == 0 { queue.first = core } else { @behind[queue.last] = core }
  queue.last = core
  queue.size += 1
  @longest = max(@longest, queue.size)
  @occupied.add(line)
  @waited[line] -= now
}

pub fn Row.drop_first(edit self, line: Line, now: Int) {
  require @queues[line].size > 0

  edit queue = @queues[line]
  queue.first = @behind[queue.first]
  queue.size -= 1
  if queue.size == 0 { @occupied.remove(line) }
  @waited[line] += now
}

// Offers something to each message in a queue, from the front, until one accepts it.
pub inline fn Row.offer(self, line: Line, accepts: fn(Core) -> Bool) -> Bool {
  var core = @queues[line].first
  for _ in 0..@queues[line].size {
    if accepts(core) { return true }
    core = @behind[core]
  }

  false
}

// How long a row's queues were. A total adds up a length at the end of every cycle.
pub data Lengths { longest: Int = 0, busiest_total: Int = 0, total: Int = 0 }

pub fn Row.lengths(self) -> Lengths {
  require @occupied.is_empty()

  var lengths = Lengths { longest: @longest }
  for waited in @waited {
    lengths.busiest_total = max(lengths.busiest_total, waited)
    lengths.total += waited
  }

  lengths
}
