// The switches and the memory banks, a cycle at a time.
//
// Each direction has a row of queues at every boundary. Row k is on the cores' side of layer k, so
// a request moves from row k to row k + 1, and a reply from row k + 1 to row k. The row that each
// starts in holds one message: a core's new request, or the reply that a bank is working on.
//
// Within a cycle, the front of the traffic moves first. So a message crosses at most one layer, and
// can take a place that was freed in the same cycle.
part proofs/network

import ./byte_set { ByteSet }
import ./queues { Capacity, Lengths, Row, Time, no_time }
import ./requests { Asked, Memory, Phase, Request, Requests, Room }
import ./serial { Turn }
import ./totals
import ./wiring { Core, CoreCount, Layer, LayerCount, Line, Switch, max_layers, max_lines }

pub type Cycles = Int where it >= 1

// A stopped run still waits for its banks, so their time needs a limit too. totals.stet says why
// this one is enough.
pub type MemoryCycles = Int where 1 <= it <= 1_000_000_000

pub data Design {
  cores: CoreCount,
  queue_size: Capacity,
  split_room: Room,
  memory_cycles: MemoryCycles,
}

// The cycles from sending a request to receiving its reply. All are 0 if there were none.
pub data Delays { count: Int = 0, total: Int = 0, shortest: Int = 0, longest: Int = 0 }

fn Delays.record(edit self, delay: Int) {
  @shortest = if @count == 0 { delay } else { min(@shortest, delay) }
  @longest = max(@longest, delay)
  totals.add(edit @count, 1)
  totals.add(edit @total, delay)
}

// What became of one request. `misses` is how many queues it entered that held an addition which it
// could have joined, if the switch had had room for the split.
pub data Trip { address: u16, delay: Int, has_merged: Bool, misses: Int }

pub data LayerTraffic { merges: Int, most_splits: Int, to_memory: Lengths, to_cores: Lengths }

pub data Traffic { served: Int, delays: Delays, layers: List<LayerTraffic> }
  where layers.size <= max_layers

type Direction = to_memory | to_cores
type RowIndex = Int where 0 <= it <= max_layers

// One direction's rows.
type Rows = [Row; max_layers + 1]
type LayerSets = [ByteSet; max_layers]

fn empty_rows(queue_size: Capacity, first_row: RowIndex) -> Rows {
  claim are_within(result, queue_size)
  claim every row in result {
    every core: Core { row.line_of(core) is none }
  }

  var rows = [Row(queue_size); max_layers + 1]
  rows[first_row] = Row(1)
  rows
}

fn lower_inputs() -> LayerSets {
  var inputs = [ByteSet(); max_layers]
  for layer in 0..max_layers {
    for line in 0..max_lines { inputs[layer].add(wiring.steer(u8(line), layer, 0)) }
  }

  inputs
}

pub type Network {
  pub readonly design: Design,
  layers: LayerCount,
  pub readonly now: Time = 0,
  requests: Requests,
  to_memory: Rows,
  to_cores: Rows,
  // In each switch and direction, one input has the turn, and goes first. These are the ones that
  // do.
  turns: [LayerSets; 2] = [lower_inputs(); 2],
  // In each layer, the inputs whose request found no way on. They aren't tried again until their
  // switch has a free place in a queue or for a split. In a jam, that's nearly all of them.
  stalled: LayerSets = [ByteSet(); max_layers],
  has_moved: Bool = false,  // whether any message has, in this cycle
  in_flight: Int = 0,
  sent_at: [Time; max_lines] = [0; max_lines],
  has_merged: [Bool; max_lines] = [false; max_lines],
  counts_misses: Bool,  // That takes a search of each queue, which only a profile pays for.
  misses: [Int; max_lines] = [0; max_lines],
  bank_started_at: [Time; max_lines] = [0; max_lines],
  served: Int = 0,
  delays: Delays = Delays {},
  merges: [Int; max_layers] = [0; max_layers],
  most_splits: [u16; max_layers] = [0; max_layers],
  places: ProofOnly<List<Place>> =
    proof_only(range_list(0, max_lines).map(_ => Place { phase: :idle, row: 0 })),
}
  claim @design.cores <= 1 << @layers
  // The limits that the rows and the switches keep to are the design's.
  claim @requests.room == @design.split_room
  claim are_within(@to_memory, @design.queue_size) and are_within(@to_cores, @design.queue_size)
  claim @places.size == max_lines and every core: Core { @is_placed(core) }
  claim @in_flight == @places.count(place => place.phase != :idle)
  // A request or a reply is in just one queue, which is on the route between its core and its bank.
  claim every row in 0..=max_layers {
    every core: Core {
      @to_memory[row].line_of(core) == @due_line(core, :outbound, row)
    }
  }
  claim every row in 0..=max_layers {
    every core: Core {
      @to_cores[row].line_of(core) == @due_line(core, :returning, row)
    }
  }
  // A request that has merged is split off when its keeper's reply comes back.
  claim every core: Core {
    if @place(core).phase == :merged { @awaits_keeper(core) }
  }
  claim every lower: Core {
    every upper: Core { @are_in_order(lower, upper) }
  }
  // An input is only left alone while its switch has a full queue.
  claim are_behind_full_queues(@stalled, @to_memory)

spec fn are_within(rows: Rows, queue_size: Capacity) -> Bool {
  every row in rows { row.capacity <= queue_size }
}

// Whether a core has a request in flight.
pub spec fn Network.is_waiting(self, core: Core) -> Bool { @place(core).phase != :idle }

// The cycle in which a core sent its latest request.
pub spec fn Network.sent_in(self, core: Core) -> Time { @sent_at[core] }

// A core's latest request.
pub spec fn Network.asked(self, core: Core) -> Asked? { @requests.asked[core] }

// The most moves that the requests in flight have yet to make.
pub spec fn Network.moves_left(self) -> Int {
  claim result >= 0

  total_moves_left(@places)
}

// Whether a bank holds a reply that won't be ready by this cycle.
pub spec fn Network.is_at_work(self, bank: Line, cycle: Int) -> Bool {
  @to_cores[@layers].occupied.has(bank) and cycle < @bank_started_at[bank] + @design.memory_cycles
}

pub spec fn Network.has_bank_at_work(self) -> Bool {
  any bank: Line { @is_at_work(bank, @now) }
}

// How many banks last started less than memory_cycles before this cycle, where one that has had no
// request counts as starting in cycle 0. That includes every bank that's at work.
//
// This only serves to prove that waiting for banks comes to an end. Unlike is_at_work, it doesn't
// look at the queues, so it falls as time passes, and only a bank's start can raise it.
pub spec fn Network.recent_bank_starts(self, cycle: Int) -> Int {
  count_after(@bank_started_at, cycle - @design.memory_cycles)
}

pub fn Network.new(design: Design, counts_misses: Bool = false) -> Network {
  claim result.design == design and result.now == 0
  claim every core: Core { not result.is_waiting(core) }

  layers = wiring.layers_for(design.cores)
  Network {
    design,
    layers,
    requests: Requests(design.split_room),
    to_memory: empty_rows(design.queue_size, first_row: 0),
    to_cores: empty_rows(design.queue_size, first_row: layers),
    counts_misses,
  }
}

pub fn Network.is_idle(self) -> Bool {
  claim result == every core: Core { not @is_waiting(core) }

  // An idle network holds no message, and every switch has all of its room back.
  claim if result {
    every row in 0..=max_layers { @to_memory[row].is_empty() and @to_cores[row].is_empty() }
  }

  claim if result {
    every switch: Switch { @requests.splits_in(switch) == 0 }
  }

  @in_flight == 0
}

// Takes a request from a core that has none in flight. It starts to move in the next cycle.
pub fn Network.send(edit self, core: Core, request: Request) {
  require core < @design.cores
  proved require not @is_waiting(core)
  claim @is_waiting(core) and @asked(core) == Asked { request, since: old @requests.order.size }
  claim every other: Core {
    other == core
      or (@is_waiting(other) == (old self).is_waiting(other)
        and @asked(other) == (old self).asked(other))
  }

  proof wiring.route_ends(core, request.address, @layers)
  proof if @to_memory[0].first(core) is some(first) {
    wiring.route_ends(first, @requests.address(first), @layers)
  }

  prove @to_memory[0].has_room(core)
  @requests.begin(core, request)
  @to_memory[0].push(core, core, @now)
  @sent_at[core] = @now
  @has_merged[core] = false
  @misses[core] = 0
  @in_flight += 1
  @has_moved = true
  @places = proof_only(moved(@places, core, :outbound, 0))
}

// Runs the next cycle, and returns the cores that a reply reached.
pub fn Network.tick(edit self) -> ByteSet {
  // A reply only reaches a core that's waiting for one, and nothing else ends its wait.
  claim every core: Core {
    if result.has(core) { (old self).is_waiting(core) }
  }

  claim every core: Core {
    @is_waiting(core) == ((old self).is_waiting(core) and not result.has(core))
  }

  claim @requests.asked == old @requests.asked and @now == old @now + 1

  // The network never locks up. Some request gets nearer to its reply, unless a bank is at work.
  claim (old self).is_idle() or @is_ahead_of(old self) or @has_waited_for_banks(old self)
  claim @has_moved == @is_ahead_of(old self)
  claim terminates

  @now = @now.checked_add(1) else totals.too_large()
  @has_moved = false
  if @is_idle() { return ByteSet() }

  answered = @deliver_replies()
  @move_replies()
  @run_banks()
  @move_requests()
  proof if @has_empty_rows() { @is_idle_without_messages() }
  answered
}

// After a cycle in which nothing moved, nothing will until a bank finishes or a core sends. This
// goes straight to the cycle before the next bank finishes, or before `until` if that's sooner.
pub fn Network.skip_still_cycles(edit self, until: Time) {
  // Something has to end the wait.
  proved require until != no_time or @has_moved or @has_bank_at_work()
  claim identical(self, Network { ..old self, now: @now })
  claim @now == old @now or (not @has_moved and @now > old @now)
  claim @now == old @now or @now < until

  // It never skips a cycle in which a bank finishes, and it goes as far as it may.
  claim every bank: Line { @is_at_work(bank, @now) == @is_at_work(bank, old @now) }
  claim @has_moved
    or @recent_bank_starts(@now + 1) < @recent_bank_starts(old @now)
    or (until != no_time and @now + 1 >= until)

  if @has_moved { return }
  var next = until
  for bank in @to_cores[@layers].occupied.members() {
    decreases _rest.measure()
    invariant next <= until
    invariant next == until or (@now < next and @bank_started_at.has(next - @design.memory_cycles))
    invariant every each: Line {
      if @is_at_work(each, @now) and not _rest.holds(each) {
        @is_at_work(each, next - 1) and @bank_started_at[each] + @design.memory_cycles <= no_time
      }
    }

    finish = @bank_started_at[bank].checked_add(@design.memory_cycles) else totals.too_large()
    if finish > @now { next = min(next, finish) }
  }

  @now = max(@now, next - 1)
}

// The reply to a core's latest request, once it has come.
pub fn Network.reply_to(self, core: Core) -> i32 {
  claim if not @is_waiting(core) and @asked(core) is some(asked) {
    serial.is_only_turn(@requests.order, asked.since, Turn {
      core,
      request: asked.request,
      reply: result,
    })
  }

  @requests.reply_to(core)
}

// The trip of a core whose reply has come in this cycle.
pub fn Network.trip(self, core: Core) -> Trip {
  Trip {
    address: @requests.address(core),
    delay: @now - @sent_at[core],
    has_merged: @has_merged[core],
    misses: @misses[core],
  }
}

fn Network.deliver_replies(edit self) -> ByteSet {
  claim every core: Core {
    if result.has(core) { (old self).is_waiting(core) }
  }

  claim every core: Core {
    @is_waiting(core) == ((old self).is_waiting(core) and not result.has(core))
  }

  claim @requests.asked == old @requests.asked
  claim (@has_moved and @is_ahead_of(old self))
    or (@is_level_with(old self) and @to_cores[0].is_empty())

  arrived = @to_cores[0].occupied
  for core in arrived.members() {
    decreases _rest.measure()
    invariant every each: Core { @to_cores[0].occupied.has(each) == _rest.holds(each) }
    invariant every each: Core {
      if _rest.holds(each) { arrived.has(each) }
    }

    invariant every each: Core {
      if arrived.has(each) and not _rest.holds(each) {
        (old self).is_waiting(each) and not @is_waiting(each)
      } else {
        @is_waiting(each) == (old self).is_waiting(each)
      }
    }

    @deliver_reply(core)
  }

  arrived
}

fn Network.move_replies(edit self) {
  claim @follows(old self)

  spec is_clear = (old @to_cores)[0].is_empty() and not (old self).has_bank_at_work()
  claim @is_ahead_of(old self)
    or not is_clear
    or every row in 0..=@layers { @to_cores[row].is_empty() }

  for layer in 0..@layers {
    invariant @follows(old self)
    invariant @is_ahead_of(old self)
      or not is_clear
      or every row in 0..=layer { @to_cores[row].is_empty() }

    @run_layer(:to_cores, layer)
  }
}

fn Network.run_banks(edit self) {
  claim @follows(old self)
  claim @is_ahead_of(old self)
    or not @to_cores[@layers].is_empty()
    or @to_memory[@layers].is_empty()

  for bank in @to_memory[@layers].occupied.members() {
    decreases _rest.measure()
    invariant @follows(old self)
    invariant @is_ahead_of(old self)
      or not @to_cores[@layers].is_empty()
      or every line: Line { _rest.holds(line) == @to_memory[@layers].occupied.has(line) }

    @run_bank(bank)
  }
}

fn Network.move_requests(edit self) {
  claim @follows(old self)
  claim @is_ahead_of(old self)
    or not @to_memory[@layers].is_empty()
    or every row in 0..=@layers { @to_memory[row].is_empty() }

  for layer in reverse 0..@layers {
    invariant @follows(old self)
    invariant @is_ahead_of(old self)
      or not @to_memory[@layers].is_empty()
      or every row in layer..=@layers { @to_memory[row].is_empty() }

    @run_layer(:to_memory, layer)
  }
}

inline fn Network.deliver_reply(edit self, core: Core) {
  proved require @to_cores[0].occupied.has(core)
  claim (old self).is_waiting(core) and not @is_waiting(core)
  claim every other: Core {
    other == core or @is_waiting(other) == (old self).is_waiting(other)
  }

  claim every line: Line {
    @to_cores[0].occupied.has(line) == (line != core and (old @to_cores)[0].occupied.has(line))
  }

  claim @requests.asked == old @requests.asked and @has_moved and @is_ahead_of(old self)

  proof if @to_cores[0].first(core) is some(first) {
    wiring.route_ends(first, @requests.address(first), @layers)
  }

  prove @to_cores[0].first(core) == core
  prove @to_cores[0].queue(core).size == 1 by {
    second = @to_cores[0].queue(core).get(1) else core
    wiring.route_ends(second, @requests.address(second), @layers)
  }

  @to_cores[0].drop_first(core, @now)
  @requests.finish(core)
  @in_flight -= 1
  @has_moved = true
  @places = proof_only(moved(@places, core, :idle, 0))
  @delays.record(@now - @sent_at[core])
}

// A bank starts on its next request once its last reply has left.
inline fn Network.run_bank(edit self, bank: Line) {
  claim @follows(old self)
  claim @is_ahead_of(old self)
    or not @to_cores[@layers].is_empty()
    or not @to_memory[@layers].occupied.has(bank)

  if not @to_cores[@layers].has_room(bank) { return }
  core = @to_memory[@layers].first(bank) else return
  dequeue_request(edit @to_memory, edit @stalled, @layers, bank, @now)
  @requests.serve(core)
  @to_cores[@layers].push(bank, core, @now)
  @bank_started_at[bank] = @now
  totals.add(edit @served, 1)
  @has_moved = true
  @places = proof_only(moved(@places, core, :returning, @layers))
}

inline fn Network.run_layer(edit self, direction: Direction, layer: Layer) {
  proved require layer < @layers
  claim @follows(old self)
  claim @is_ahead_of(old self)
    or not @is_clear(direction, layer)
    or @inputs(direction, layer).is_empty()

  waiting = match direction {
    :to_memory => @to_memory[layer].occupied.without(@stalled[layer])
    :to_cores => @to_cores[layer + 1].occupied
  }

  proof empty_row_stalls_nothing(@stalled, @to_memory, layer)
  proof wiring.partners_pair_up(layer)
  for line in waiting.members() {
    decreases _rest.measure()
    invariant @follows(old self)
    invariant @is_ahead_of(old self) or not @is_clear(direction, layer) or every each: Line {
      _rest.holds(each) == waiting.has(each)
        and waiting.has(each) == @inputs(direction, layer).has(each)
    }

    other = wiring.partner(line, layer)
    if line < other or not waiting.has(other) { @run_switch(direction, layer, line) }
  }
}

// An input keeps the turn until it has passed a message on, so neither input can starve the other.
inline fn Network.run_switch(edit self, direction: Direction, layer: Layer, line: Line) {
  proved require layer < @layers
  claim @follows(old self)
  claim @is_ahead_of(old self) or not @can_pass(direction, layer, line)

  proof wiring.partners_pair_up(layer)
  has_turn = @turns[Int(direction)][layer].has(line)
  first = if has_turn { line } else { wiring.partner(line, layer) }
  second = wiring.partner(first, layer)
  if @pass(direction, layer, first) {
    @turns[Int(direction)][layer].remove(first)
    @turns[Int(direction)][layer].add(second)
  }

  _ = @pass(direction, layer, second)
}

// Returns whether the first message on this input left it.
inline fn Network.pass(edit self, direction: Direction, layer: Layer, line: Line) -> Bool {
  proved require layer < @layers
  claim @follows(old self)
  claim @is_ahead_of(old self) or not @can_pass(direction, layer, line)

  match direction {
    :to_memory => @pass_request(layer, line)
    :to_cores => @pass_reply(layer, line)
  }
}

// A request that merges takes no place in the queue, so it can merge into a full one.
inline fn Network.pass_request(edit self, layer: Layer, line: Line) -> Bool {
  proved require layer < @layers
  claim @follows(old self)
  claim @is_ahead_of(old self) or not @can_pass(:to_memory, layer, line)

  // An addition does merge if its next queue has a match, and the switch has room for the split.
  claim if (old @to_memory)[layer].first(line) is some(joiner)
      and (old @requests).may_join(joiner, wiring.switch_at(line, layer))
      and (old self).has_match_ahead(joiner, layer) {
    @place(joiner).phase == :merged
  }

  core = @to_memory[layer].first(line) else return false
  address = @requests.address(core)
  proof wiring.route_crosses(core, address, @layers, layer)
  exit = wiring.steer(line, layer, wiring.bank_of(address, @layers))
  if @requests.may_join(core, wiring.switch_at(line, layer))
      and @to_memory[layer + 1].first_where(exit, each => @requests.is_addition_to(each, address))
        is some(keeper)
      and @merge_request(layer, line, keeper, core) {
    return true
  }

  @forward_request(layer, line, exit, core)
}

inline fn Network.forward_request(
  edit self,
  layer: Layer,
  line: Line,
  exit: Line,
  core: Core,
) -> Bool {
  proved require layer < @layers,
    @to_memory[layer].first(line) == core,
    exit == @route(core, layer + 1)
  proved require exit == line or exit == wiring.partner(line, layer)
  claim @follows(old self)
  claim @is_ahead_of(old self) or not @to_memory[layer + 1].is_empty()

  if not @to_memory[layer + 1].has_room(exit) {
    @stalled[layer].add(line)
    return false
  }

  if @counts_misses and @is_miss(layer, exit, core) { totals.add(edit @misses[core], 1) }
  @to_memory[layer + 1].push(exit, core, @now)
  dequeue_request(edit @to_memory, edit @stalled, layer, line, @now)
  @has_moved = true
  @places = proof_only(moved(@places, core, :outbound, layer + 1))
  true
}

// An addition that enters a queue with a match in it would have merged, if its switch had had room.
fn Network.is_miss(self, layer: Layer, exit: Line, core: Core) -> Bool {
  address = @requests.address(core)
  @requests.is_addition_to(core, address)
    and @to_memory[layer + 1].first_where(exit, each => @requests.is_addition_to(each, address))
      is not none
}

inline fn Network.merge_request(
  edit self,
  layer: Layer,
  line: Line,
  keeper: Core,
  joiner: Core,
) -> Bool {
  proved require layer < @layers, @to_memory[layer].first(line) == joiner
  proved require @to_memory[layer + 1].line_of(keeper) == @route(joiner, layer + 1)
  proved require keeper != joiner
  claim @follows(old self)
  claim if result { @is_ahead_of(old self) } else { identical(self, old self) }

  proof wiring.route_crosses(joiner, @requests.address(joiner), @layers, layer)
  prove @place(keeper).phase == :outbound and @place(keeper).row == layer + 1
  prove @place(joiner).phase == :outbound and @place(joiner).row == layer
  switch = wiring.switch_at(line, layer)
  if not @requests.merge(keeper, joiner, switch) { return false }
  dequeue_request(edit @to_memory, edit @stalled, layer, line, @now)
  @has_merged[joiner] = true
  totals.add(edit @merges[layer], 1)
  @most_splits[layer] = max(@most_splits[layer], @requests.splits_in(switch))
  @has_moved = true
  @places = proof_only(moved(@places, joiner, :merged, layer))
  prove every core: Core { @requests.address(core) == (old @requests).address(core) }
  prove every core: Core { core == joiner or @place(core) == (old self).place(core) }
  prove @place(joiner).phase == :merged
  true
}

inline fn dequeue_request(
  edit rows: Rows,
  edit stalled: LayerSets,
  row: RowIndex,
  line: Line,
  now: Time,
) {
  proved require are_behind_full_queues(stalled, rows)
  claim are_behind_full_queues(stalled, rows)
  claim every index in 0..=max_layers {
    every core: Core {
      rows[index].line_of(core)
        == if index == row and core == (old rows)[row].first(line) {
          none
        } else {
          (old rows)[index].line_of(core)
        }
    }
  }

  proof if row > 0 { wiring.partners_pair_up(row - 1) }
  if row > 0 and not rows[row].has_room(line) { wake_switch(edit stalled, row - 1, line) }
  rows[row].drop_first(line, now)
}

inline fn wake_switch(edit stalled: LayerSets, layer: Layer, line: Line) {
  stalled[layer].remove(line)
  stalled[layer].remove(wiring.partner(line, layer))
}

// A reply stays on its input until this switch has split off all of its joiners.
inline fn Network.pass_reply(edit self, layer: Layer, line: Line) -> Bool {
  proved require layer < @layers
  claim @follows(old self)
  claim @is_ahead_of(old self) or not @can_pass(:to_cores, layer, line)

  keeper = @to_cores[layer + 1].first(line) else return false
  if layer + 1 == @layers and @now - @bank_started_at[line] < @design.memory_cycles { return false }

  while @requests.next_split(keeper, wiring.switch_at(line, layer)) is some(joiner) {
    decreases @moves_left()

    if not @split_off(layer, line, keeper, joiner) { return false }
  }

  @forward_reply(layer, line, keeper)
}

inline fn Network.split_off(
  edit self,
  layer: Layer,
  line: Line,
  keeper: Core,
  joiner: Core,
) -> Bool {
  proved require layer < @layers, @to_cores[layer + 1].first(line) == keeper
  proved require @requests.next_split(keeper, wiring.switch_at(line, layer)) == joiner
  claim @follows(old self) and @to_cores[layer + 1].first(line) == keeper
  claim if result { @is_ahead_of(old self) } else { not @to_cores[layer].is_empty() }

  prove @place(joiner).phase == :merged and @requests.link(joiner).keeper == keeper
  prove @place(joiner).row == layer
  proof wiring.route_crosses(joiner, @requests.address(joiner), @layers, layer)
  if not queue_reply(edit @to_cores[layer], layer, line, joiner, @now) { return false }
  @requests.split(keeper, joiner)
  @has_moved = true
  @places = proof_only(moved(@places, joiner, :returning, layer))
  wake_switch(edit @stalled, layer, line)
  true
}

inline fn Network.forward_reply(edit self, layer: Layer, line: Line, core: Core) -> Bool {
  proved require layer < @layers, @to_cores[layer + 1].first(line) == core
  proved require @requests.next_split(core, wiring.switch_at(line, layer)) is none
  claim @follows(old self)
  claim if result { @is_ahead_of(old self) } else { not @to_cores[layer].is_empty() }

  proof wiring.route_crosses(core, @requests.address(core), @layers, layer)
  if not queue_reply(edit @to_cores[layer], layer, line, core, @now) { return false }
  @to_cores[layer + 1].drop_first(line, @now)
  @has_moved = true
  @places = proof_only(moved(@places, core, :returning, layer))
  true
}

inline fn queue_reply(edit output: Row, layer: Layer, line: Line, core: Core, now: Time) -> Bool {
  proved require output.line_of(core) is none

  exit = wiring.steer(line, layer, core)
  if not output.has_room(exit) { return false }
  output.push(exit, core, now)
  true
}

pub fn Network.traffic(self) -> Traffic {
  require @is_idle()

  layers = List.filled_by(@layers, layer => LayerTraffic {
    merges: @merges[layer],
    most_splits: @most_splits[layer],
    to_memory: @to_memory[layer + 1].lengths(),
    to_cores: @to_cores[layer].lengths(),
  })

  Traffic { served: @served, delays: @delays, layers }
}

pub fn Network.into_memory(take self) -> Box<Memory> {
  claim every address: u16 {
    result.value[address] == serial.word_after(old @requests.order, address)
  }

  (take @requests).into_memory()
}
