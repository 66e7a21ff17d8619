// The switches and the memory banks, a cycle at a time.
//
// Each direction has a row of queues at every boundary. Row k is on the cores' side of layer k, so
// a request moves from row k to row k + 1, and a reply from row k + 1 to row k. The row that each
// starts in holds one message: a core's new request, or the reply that a bank is working on.
//
// Within a cycle, the front of the traffic moves first. So a message crosses at most one layer, and
// can take a place that was freed in the same cycle.
import ./line_set { LineSet }
import ./queues { Capacity, Lengths, Row }
import ./requests { Memory, Request, Requests, Room }
import ./wiring { Core, CoreCount, Layer, LayerCount, Line, max_layers, max_lines }

pub type Cycles = Int where it >= 1

pub data Design { cores: CoreCount, queue_size: Capacity, split_room: Room, memory_cycles: Cycles }

// The cycles from sending a request to receiving its reply. All are 0 if there were none.
pub data Delays { count: Int = 0, total: Int = 0, shortest: Int = 0, longest: Int = 0 }

fn Delays.record(edit self, delay: Int) {
  @shortest = if @count == 0 { delay } else { min(@shortest, delay) }
  @longest = max(@longest, delay)
  @count += 1
  @total += delay
}

pub data LayerTraffic { merges: Int, most_splits: Int, to_memory: Lengths, to_cores: Lengths }
pub data Traffic { served: Int, delays: Delays, layers: List<LayerTraffic> }

type Direction = to_memory | to_cores

// One direction through the network.
data Path {
  rows: [Row; max_layers + 1],
  // In each switch, one input has the turn, and goes first. These are the inputs that have it.
  turns: [LineSet; max_layers],
}

fn Path.new(queue_size: Capacity, first_row: Int) -> Path {
  var path = Path { rows: [Row(queue_size); max_layers + 1], turns: [LineSet(); max_layers] }
  path.rows[first_row] = Row(1)
  for layer in 0..max_layers {
    for line in 0..max_lines { path.turns[layer].add(wiring.steer(u8(line), layer, 0)) }
  }

  path
}

pub type Network {
  design: Design,
  layers: LayerCount,
  pub readonly now: Int = 0,
  requests: Requests,
  paths: [Path; 2],
  // In each layer, the inputs whose request found no way on. They aren't tried again until their
  // switch has a free place in a queue or for a split. In a jam, that's nearly all of them.
  stalled: [LineSet; max_layers] = [LineSet(); max_layers],
  in_flight: Int = 0,
  sent_at: [Int; max_lines] = [0; max_lines],
  bank_started_at: [Int; max_lines] = [0; max_lines],
  served: Int = 0,
  delays: Delays = Delays {},
  merges: [Int; max_layers] = [0; max_layers],
  most_splits: [u16; max_layers] = [0; max_layers],
}

pub fn Network.new(design: Design) -> Network {
  layers = wiring.layers_for(design.cores)
  Network {
    design,
    layers,
    requests: Requests(design.split_room),
    paths: [Path(design.queue_size, first_row: 0), Path(design.queue_size, first_row: layers)],
  }
}

inline fn Network.row(self, direction: Direction, index: Int) -> edit Row {
  @paths[Int(direction)].rows[index]
}

pub fn Network.is_idle(self) -> Bool { @in_flight == 0 }

// Takes a request from a core that has none in flight. It starts to move in the next cycle.
pub fn Network.send(edit self, core: Core, request: Request) {
  require core < @design.cores

  @requests.begin(core, request)
  @row(:to_memory, 0).push(core, core, @now)
  @sent_at[core] = @now
  @in_flight += 1
}

// Runs the next cycle, and passes on each reply that reaches its core.
pub fn Network.tick(edit self, deliver: fn(Core, i32)) {
  @now += 1
  if @is_idle() { return }

  @deliver_replies(deliver)
  for layer in 0..@layers { @run_layer(:to_cores, layer) }
  @run_banks()
  for layer in reverse 0..@layers { @run_layer(:to_memory, layer) }
}

fn Network.deliver_replies(edit self, deliver: fn(Core, i32)) {
  for core in @row(:to_cores, 0).occupied.members() {
    if @row(:to_cores, 0).first(core) != core { panic("a reply reached the wrong core") }
    @row(:to_cores, 0).drop_first(core, @now)
    @in_flight -= 1
    @delays.record(@now - @sent_at[core])
    deliver(core, @requests.finish(core))
  }
}

// A bank starts on its next request once its last reply has left.
fn Network.run_banks(edit self) {
  for bank in @row(:to_memory, @layers).occupied.members() {
    if @row(:to_cores, @layers).has_room(bank)
        and @row(:to_memory, @layers).first(bank) is some(core) {
      @dequeue_request(@layers, bank)
      @requests.serve(core)
      @row(:to_cores, @layers).push(bank, core, @now)
      @bank_started_at[bank] = @now
      @served += 1
    }
  }
}

inline fn Network.run_layer(edit self, direction: Direction, layer: Layer) {
  waiting = match direction {
    :to_memory => @row(:to_memory, layer).occupied.without(@stalled[layer])
    :to_cores => @row(:to_cores, layer + 1).occupied
  }

  for line in waiting.members() {
    other = wiring.partner(line, layer)
    if line < other or not waiting.has(other) { @run_switch(direction, layer, line) }
  }
}

// An input keeps the turn until it has passed a message on, so neither input can starve the other.
inline fn Network.run_switch(edit self, direction: Direction, layer: Layer, line: Line) {
  has_turn = @paths[Int(direction)].turns[layer].has(line)
  first = if has_turn { line } else { wiring.partner(line, layer) }
  second = wiring.partner(first, layer)
  if @pass(direction, layer, first) {
    @paths[Int(direction)].turns[layer].remove(first)
    @paths[Int(direction)].turns[layer].add(second)
  }

  _ = @pass(direction, layer, second)
}

// Returns whether the first message on this input left it.
inline fn Network.pass(edit self, direction: Direction, layer: Layer, line: Line) -> Bool {
  match direction {
    :to_memory => @pass_request(layer, line)
    :to_cores => @pass_reply(layer, line)
  }
}

// A request that merges takes no place in the queue, so it can merge into a full one.
inline fn Network.pass_request(edit self, layer: Layer, line: Line) -> Bool {
  core = @row(:to_memory, layer).first(line) else return false
  address = @requests.address(core)
  exit = wiring.steer(line, layer, wiring.bank_of(address, @layers))
  switch = wiring.switch_at(line, layer)
  edit output = @paths[Int(Direction.to_memory)].rows[layer + 1]
  if @requests.may_join(core, switch)
      and output.first_where(exit, each => @requests.is_addition_to(each, address)) is some(keeper)
      and @requests.merge(keeper, core, switch) {
    @merges[layer] += 1
    @most_splits[layer] = max(@most_splits[layer], @requests.splits_in(switch))
  } else if output.has_room(exit) {
    output.push(exit, core, @now)
  } else {
    @stalled[layer].add(line)
    return false
  }

  @dequeue_request(layer, line)
  true
}

inline fn Network.dequeue_request(edit self, row: Int, line: Line) {
  if row > 0 and not @row(:to_memory, row).has_room(line) { @wake_switch(row - 1, line) }
  @row(:to_memory, row).drop_first(line, @now)
}

inline fn Network.wake_switch(edit self, layer: Layer, line: Line) {
  @stalled[layer].remove(line)
  @stalled[layer].remove(wiring.partner(line, layer))
}

// A reply stays on its input until this switch has split off all of its joiners.
inline fn Network.pass_reply(edit self, layer: Layer, line: Line) -> Bool {
  keeper = @row(:to_cores, layer + 1).first(line) else return false
  if layer + 1 == @layers and @now - @bank_started_at[line] < @design.memory_cycles { return false }

  while @requests.next_split(keeper, wiring.switch_at(line, layer)) is some(joiner) {
    if not @queue_reply(layer, line, joiner) { return false }
    @requests.split(keeper, joiner)
    @wake_switch(layer, line)
  }

  if not @queue_reply(layer, line, keeper) { return false }
  @row(:to_cores, layer + 1).drop_first(line, @now)
  true
}

inline fn Network.queue_reply(edit self, layer: Layer, line: Line, core: Core) -> Bool {
  exit = wiring.steer(line, layer, core)
  if not @row(:to_cores, layer).has_room(exit) { return false }
  @row(:to_cores, layer).push(exit, core, @now)
  true
}

pub fn Network.traffic(self) -> Traffic {
  require @is_idle()

  layers = List.filled_by(@layers, layer => LayerTraffic {
    merges: @merges[layer],
    most_splits: @most_splits[layer],
    to_memory: @row(:to_memory, layer + 1).lengths(),
    to_cores: @row(:to_cores, layer).lengths(),
  })

  Traffic { served: @served, delays: @delays, layers }
}

pub fn Network.into_memory(take self) -> Box<Memory> { (take @requests).into_memory() }
