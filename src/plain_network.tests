// A slow and obvious network, for tests to compare the real one with. Each message is a value in a
// list, each switch has its own list of splits, and every switch and queue is looked at in every
// cycle. It shares only types with the real one.
import ./network { Delays, Design, LayerTraffic, Traffic, Trip }
import ./queues { Lengths }
import ./requests { Request }

data Message { core: Int, request: Request, value: i32 = 0 }
data Split { keeper: Int, joiner: Message, offset: i32 }
data Queue { messages: List<Message> = [], total: Int = 0, longest: Int = 0 }

data Switch {
  splits: List<Split> = [],
  request_turn: Int = 0,
  reply_turn: Int = 0,
  merges: Int = 0,
  most_splits: Int = 0,
}

pub type PlainNetwork {
  design: Design,
  layers: Int,
  lines: Int,
  outward: List<List<Queue>>,
  homeward: List<List<Queue>>,
  switches: List<List<Switch>>,  // by layer, and then by the lower of the two lines
  bank_cycles_left: List<Int>,
  ages: Map<Int, Int> = Map(),
  pub readonly trips: Map<Int, Trip> = Map(),  // each core's latest
  delays: List<Int> = [],
  served: Int = 0,
  pub readonly memory: Map<u16, i32> = Map(),
}

pub fn PlainNetwork.new(design: Design) -> PlainNetwork {
  var layers = 1, lines = 2
  while lines < design.cores { (layers, lines) = (layers + 1, lines * 2) }
  rows = List.filled(layers + 1, List.filled(lines, Queue {}))
  PlainNetwork {
    design,
    layers,
    lines,
    outward: rows,
    homeward: rows,
    switches: List.filled(layers, List.filled(lines, Switch {})),
    bank_cycles_left: List.filled(lines, 0),
  }
}

fn digit(number: Int, layer: Int) -> Int { number / 2.pow(layer) % 2 }

pub fn PlainNetwork.send(edit self, core: Int, request: Request) {
  @outward[0][core].messages.push(Message { core, request })
  @ages[core] = 0
  @trips[core] = Trip { address: request.address, delay: 0, has_merged: false, misses: 0 }
}

fn PlainNetwork.trip(self, core: Int) -> edit Trip { @trips.get(core) else panic("no request") }

// Runs a cycle, and returns the line and the value of each reply that arrives.
pub fn PlainNetwork.tick(edit self) -> List<(Int, i32)> {
  for core in @ages.keys() {
    @ages.increment(core)
    @trip(core).delay += 1
  }

  var arrived = List<(Int, i32)>()
  for line in 0..@lines {
    if @bank_cycles_left[line] > 0 { @bank_cycles_left[line] -= 1 }
    if @homeward[0][line].messages.is_empty() { continue }
    arrived.push((line, @homeward[0][line].messages.remove(0).value))
    @delays.push(@ages.swap_remove(line) else panic("a reply that nobody asked for"))
  }

  for layer in 0..@layers {
    for low in 0..@lines {
      if digit(low, layer) == 1 { continue }
      turn = @switches[layer][low].reply_turn
      if @pass_reply(layer, low, turn) { @switches[layer][low].reply_turn = 1 - turn }
      _ = @pass_reply(layer, low, 1 - turn)
    }
  }

  for bank in 0..@lines { @run_bank(bank) }

  for layer in reverse 0..@layers {
    for low in 0..@lines {
      if digit(low, layer) == 1 { continue }
      turn = @switches[layer][low].request_turn
      if @pass_request(layer, low, turn) { @switches[layer][low].request_turn = 1 - turn }
      _ = @pass_request(layer, low, 1 - turn)
    }
  }

  measure(edit @outward)
  measure(edit @homeward)
  arrived
}

fn PlainNetwork.run_bank(edit self, bank: Int) {
  if @outward[@layers][bank].messages.is_empty() { return }
  if not @homeward[@layers][bank].messages.is_empty() { return }

  message = @outward[@layers][bank].messages.remove(0)
  request = message.request
  value = @memory.get(request.address) else 0
  @memory[request.address] = match request.kind {
    :load => value
    :store => request.operand
    :add => value +% request.operand
  }

  @homeward[@layers][bank].messages.push(Message { ..message, value })
  @bank_cycles_left[bank] = @design.memory_cycles
  @served += 1
}

fn PlainNetwork.pass_request(edit self, layer: Int, low: Int, port: Int) -> Bool {
  input = low + port * 2.pow(layer)
  message = copy (@outward[layer][input].messages.first() else return false)
  request = message.request
  edit switch = @switches[layer][low]
  edit output = @outward[layer + 1][low + digit(request.address, layer) * 2.pow(layer)].messages
  found = output.find_where(
    other => other.request.kind == :add and other.request.address == request.address
  )
  if request.kind == :add and switch.splits.size < @design.split_room and found is some(at) {
    switch.splits.push(Split {
      keeper: output[at].core,
      joiner: message,
      offset: output[at].request.operand,
    })

    output[at].request.operand = output[at].request.operand +% request.operand
    switch.merges += 1
    switch.most_splits = max(switch.most_splits, switch.splits.size)
    @trip(message.core).has_merged = true
  } else if output.size < @design.queue_size {
    output.push(message)
    if request.kind == :add and found is not none { @trip(message.core).misses += 1 }
  } else {
    return false
  }

  _ = @outward[layer][input].messages.remove(0)
  true
}

fn PlainNetwork.pass_reply(edit self, layer: Int, low: Int, port: Int) -> Bool {
  input = low + port * 2.pow(layer)
  message = copy (@homeward[layer + 1][input].messages.first() else return false)
  if layer == @layers - 1 and @bank_cycles_left[input] > 0 { return false }

  edit splits = @switches[layer][low].splits
  loop {
    found = splits.find_last_where(split => split.keeper == message.core)
    reply = if found is some(at) {
      Message { ..splits[at].joiner, value: message.value +% splits[at].offset }
    } else {
      message
    }

    edit output = @homeward[layer][low + digit(reply.core, layer) * 2.pow(layer)].messages
    if output.size == @design.queue_size { return false }
    output.push(reply)
    _ = splits.remove(found else break)
  }

  _ = @homeward[layer + 1][input].messages.remove(0)
  true
}

fn measure(edit rows: List<List<Queue>>) {
  for edit row in rows {
    for edit queue in row {
      queue.total += queue.messages.size
      queue.longest = max(queue.longest, queue.messages.size)
    }
  }
}

fn lengths(row: [Queue]) -> Lengths {
  Lengths {
    longest: row.map(queue => queue.longest).max() else 0,
    busiest_total: row.map(queue => queue.total).max() else 0,
    total: row.sum(queue => queue.total),
  }
}

pub fn PlainNetwork.traffic(self) -> Traffic {
  delays = Delays {
    count: @delays.size,
    total: @delays.sum(),
    shortest: @delays.min() else 0,
    longest: @delays.max() else 0,
  }

  layers = List.filled_by(@layers, layer => LayerTraffic {
    merges: @switches[layer].sum(switch => switch.merges),
    most_splits: @switches[layer].map(switch => switch.most_splits).max() else 0,
    to_memory: lengths(@outward[layer + 1]),
    to_cores: lengths(@homeward[layer]),
  })

  Traffic { served: @served, delays, layers }
}
