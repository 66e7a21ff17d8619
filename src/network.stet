// The switches and the memory banks, a cycle at a time.
//
// Each direction has a row of queues at every boundary. Row k is on the cores' side of layer k, so
// a request moves from row k to row k + 1, and a reply from row k + 1 to row k. The row that each
// starts in holds one message: a core's new request, or the reply that a bank is working on.
//
// Within a cycle, the front of the traffic moves first. So a message crosses at most one layer, and
// can take a place that was freed in the same cycle.
import ./line_set { LineSet }
import ./queues { Capacity, Lengths, Row }
import ./requests { Memory, Request, Requests, Room }
import ./wiring { Core, CoreCount, Layer, LayerCount, Line, max_layers, max_lines }

pub type Cycles = Int where it >= 1

pub data Design { cores: CoreCount, queue_size: Capacity, split_room: Room, memory_cycles: Cycles }

// The cycles from sending a request to receiving its reply. All are 0 if there were none.
pub data Delays { count: Int = 0, total: Int = 0, shortest: Int = 0, longest: Int = 0 }

fn Delays.record(edit self, delay: Int) {
  @shortest = if @count == 0 { delay } else { min(@shortest, delay) }
  @longest = max(@longest, delay)
  @count += 1
  @total += delay
}

pub data LayerTraffic { merges: Int, most_splits: Int, to_memory: Lengths, to_cores: Lengths }
pub data Traffic { served: Int, delays: Delays, layers: List<LayerTraffic> }

type Direction = to_memory | to_cores
type RowIndex = Int where 0 <= it <= max_layers

// One direction's rows.
type Rows = [Row; max_layers + 1]
type LayerSets = [LineSet; max_layers]

fn empty_rows(queue_size: Capacity, first_row: RowIndex) -> Rows {
  var rows = [Row(queue_size); max_layers + 1]
  rows[first_row] = Row(1)
  rows
}

fn lower_inputs() -> LayerSets {
  var inputs = [LineSet(); max_layers]
  for layer in 0..max_layers {
    for line in 0..max_lines { inputs[layer].add(wiring.steer(u8(line), layer, 0)) }
  }

  inputs
}

pub type Network {
  design: Design,
  layers: LayerCount,
  pub readonly now: Int = 0,
  requests: Requests,
  to_memory: Rows,
  to_cores: Rows,
  // In each switch and direction, one input has the turn, and goes first. These are the ones that
  // do.
  turns: [LayerSets; 2] = [lower_inputs(); 2],
  // In each layer, the inputs whose request found no way on. They aren't tried again until their
  // switch has a free place in a queue or for a split. In a jam, that's nearly all of them.
  stalled: LayerSets = [LineSet(); max_layers],
  in_flight: Int = 0,
  sent_at: [Int; max_lines] = [0; max_lines],
  bank_started_at: [Int; max_lines] = [0; max_lines],
  served: Int = 0,
  delays: Delays = Delays {},
  merges: [Int; max_layers] = [0; max_layers],
  most_splits: [u16; max_layers] = [0; max_layers],
}

pub fn Network.new(design: Design) -> Network {
  layers = wiring.layers_for(design.cores)
  Network {
    design,
    layers,
    requests: Requests(design.split_room),
    to_memory: empty_rows(design.queue_size, first_row: 0),
    to_cores: empty_rows(design.queue_size, first_row: layers),
  }
}

pub fn Network.is_idle(self) -> Bool { @in_flight == 0 }

// Takes a request from a core that has none in flight. It starts to move in the next cycle.
pub fn Network.send(edit self, core: Core, request: Request) {
  require core < @design.cores

  @requests.begin(core, request)
  @to_memory[0].push(core, core, @now)
  @sent_at[core] = @now
  @in_flight += 1
}

// Runs the next cycle, and returns the cores that a reply reached.
pub fn Network.tick(edit self) -> LineSet {
  @now += 1
  if @is_idle() { return LineSet() }

  answered = @to_cores[0].occupied
  for core in answered.members() { @deliver_reply(core) }
  for layer in 0..@layers { @run_layer(:to_cores, layer) }
  for bank in @to_memory[@layers].occupied.members() { @run_bank(bank) }
  for layer in reverse 0..@layers { @run_layer(:to_memory, layer) }
  answered
}

// The reply to a core's last request, once it has come.
pub fn Network.reply_to(self, core: Core) -> i32 { @requests.reply_to(core) }

inline fn Network.deliver_reply(edit self, core: Core) {
  if @to_cores[0].first(core) != core { panic("a reply reached the wrong core") }
  @to_cores[0].drop_first(core, @now)
  @requests.finish(core)
  @in_flight -= 1
  @delays.record(@now - @sent_at[core])
}

// A bank starts on its next request once its last reply has left.
inline fn Network.run_bank(edit self, bank: Line) {
  if not @to_cores[@layers].has_room(bank) { return }
  core = @to_memory[@layers].first(bank) else return
  dequeue_request(edit @to_memory, edit @stalled, @layers, bank, @now)
  @requests.serve(core)
  @to_cores[@layers].push(bank, core, @now)
  @bank_started_at[bank] = @now
  @served += 1
}

inline fn Network.run_layer(edit self, direction: Direction, layer: Layer) {
  waiting = match direction {
    :to_memory => @to_memory[layer].occupied.without(@stalled[layer])
    :to_cores => @to_cores[layer + 1].occupied
  }

  for line in waiting.members() {
    other = wiring.partner(line, layer)
    if line < other or not waiting.has(other) { @run_switch(direction, layer, line) }
  }
}

// An input keeps the turn until it has passed a message on, so neither input can starve the other.
inline fn Network.run_switch(edit self, direction: Direction, layer: Layer, line: Line) {
  has_turn = @turns[Int(direction)][layer].has(line)
  first = if has_turn { line } else { wiring.partner(line, layer) }
  second = wiring.partner(first, layer)
  if @pass(direction, layer, first) {
    @turns[Int(direction)][layer].remove(first)
    @turns[Int(direction)][layer].add(second)
  }

  _ = @pass(direction, layer, second)
}

// Returns whether the first message on this input left it.
inline fn Network.pass(edit self, direction: Direction, layer: Layer, line: Line) -> Bool {
  match direction {
    :to_memory => @pass_request(layer, line)
    :to_cores => @pass_reply(layer, line)
  }
}

// A request that merges takes no place in the queue, so it can merge into a full one.
inline fn Network.pass_request(edit self, layer: Layer, line: Line) -> Bool {
  core = @to_memory[layer].first(line) else return false
  address = @requests.address(core)
  exit = wiring.steer(line, layer, wiring.bank_of(address, @layers))
  switch = wiring.switch_at(line, layer)
  edit output = @to_memory[layer + 1]
  if @requests.may_join(core, switch)
      and output.first_where(exit, each => @requests.is_addition_to(each, address)) is some(keeper)
      and @requests.merge(keeper, core, switch) {
    @merges[layer] += 1
    @most_splits[layer] = max(@most_splits[layer], @requests.splits_in(switch))
  } else if output.has_room(exit) {
    output.push(exit, core, @now)
  } else {
    @stalled[layer].add(line)
    return false
  }

  dequeue_request(edit @to_memory, edit @stalled, layer, line, @now)
  true
}

inline fn dequeue_request(
  edit rows: Rows,
  edit stalled: LayerSets,
  row: RowIndex,
  line: Line,
  now: Int,
) {
  if row > 0 and not rows[row].has_room(line) { wake_switch(edit stalled, row - 1, line) }
  rows[row].drop_first(line, now)
}

inline fn wake_switch(edit stalled: LayerSets, layer: Layer, line: Line) {
  stalled[layer].remove(line)
  stalled[layer].remove(wiring.partner(line, layer))
}

// A reply stays on its input until this switch has split off all of its joiners.
inline fn Network.pass_reply(edit self, layer: Layer, line: Line) -> Bool {
  keeper = @to_cores[layer + 1].first(line) else return false
  if layer + 1 == @layers and @now - @bank_started_at[line] < @design.memory_cycles { return false }

  while @requests.next_split(keeper, wiring.switch_at(line, layer)) is some(joiner) {
    if not @split_off(layer, line, keeper, joiner) { return false }
  }

  @forward_reply(layer, line, keeper)
}

inline fn Network.split_off(
  edit self,
  layer: Layer,
  line: Line,
  keeper: Core,
  joiner: Core,
) -> Bool {
  if not queue_reply(edit @to_cores[layer], layer, line, joiner, @now) { return false }
  @requests.split(keeper, joiner)
  wake_switch(edit @stalled, layer, line)
  true
}

inline fn Network.forward_reply(edit self, layer: Layer, line: Line, core: Core) -> Bool {
  if not queue_reply(edit @to_cores[layer], layer, line, core, @now) { return false }
  @to_cores[layer + 1].drop_first(line, @now)
  true
}

inline fn queue_reply(edit output: Row, layer: Layer, line: Line, core: Core, now: Int) -> Bool {
  exit = wiring.steer(line, layer, core)
  if not output.has_room(exit) { return false }
  output.push(exit, core, now)
  true
}

pub fn Network.traffic(self) -> Traffic {
  require @is_idle()

  layers = List.filled_by(@layers, layer => LayerTraffic {
    merges: @merges[layer],
    most_splits: @most_splits[layer],
    to_memory: @to_memory[layer + 1].lengths(),
    to_cores: @to_cores[layer].lengths(),
  })

  Traffic { served: @served, delays: @delays, layers }
}

pub fn Network.into_memory(take self) -> Box<Memory> { (take @requests).into_memory() }
