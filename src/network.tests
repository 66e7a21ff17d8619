fn addition(address: u16, operand: i32) -> Request { Request { kind: :add, address, operand } }

fn design_for(cores: CoreCount, split_room: Room) -> Design {
  Design { cores, queue_size: 4, split_room, memory_cycles: 2 }
}

// Sends a request from each core at once, and returns each core's reply.
fn Network.burst(edit self, sent: [Request]) -> List<i32> {
  var replies = List.filled(sent.size, i32(-1))
  for core, request in sent { @send(u8(core), request) }
  while not @is_idle() { @tick((core, reply) => replies[core] = reply) }
  replies
}

test "a lone request takes a cycle for each layer each way, the memory's time and one more" {
  cores = each(1, 2, 5, 256)
  var network = Network(design_for(cores, 8))
  expect network.burst([Request { kind: :store, address: 65_535, operand: -9 }]) == [0]
  expect network.burst([Request { kind: :load, address: 65_535, operand: 0 }]) == [-9]

  delay = 2 * wiring.layers_for(cores) + 3
  expect network.traffic().delays
    == Delays { count: 2, total: 2 * delay, shortest: delay, longest: delay }
}

test "256 additions that start together reach memory as one" {
  var network = Network(design_for(256, 1))
  replies = network.burst([addition(77, 1); 256])
  traffic = network.traffic()
  expect replies == List.filled_by(256, i => i32(i)) and network.memory.value[77] == 256
  expect traffic.served == 1 and traffic.delays.longest == 19
  expect traffic.layers.map(layer => layer.merges) == [128, 64, 32, 16, 8, 4, 2, 1]
}

test "with no room for splits, they wait for the bank one by one" {
  var network = Network(design_for(256, 0))
  replies = network.burst([addition(77, 1); 256])
  traffic = network.traffic()
  expect replies.sorted() == List.filled_by(256, i => i32(i))
  expect traffic.served == 256 and traffic.delays.longest == 19 + 255 * 2
  expect traffic.layers.all(layer => layer.merges == 0)
}

test "additions to different words of one bank don't merge" {
  var network = Network(design_for(4, 8))
  expect network.burst(List.filled_by(4, i => addition(u16(4 * i), 1))) == [0, 0, 0, 0]
  expect network.traffic().served == 4
}

// Taking turns by the cycle's parity would fail this, when the bank frees a place every other
// cycle.
test "cores that never let up can't starve another" {
  design = Design {
    cores: 16,
    queue_size: each(1, 2),
    split_room: each(0, 1),
    memory_cycles: each(1, 2, 3, 4),
  }

  var network = Network(design), replies = [0; 16]
  for core in 0..16 { network.send(u8(core), addition(0, 1)) }
  for _ in 0..1000 {
    var answered = List<Core>()
    network.tick((core, _) => answered.push(core))
    for core in answered {
      replies[core] += 1
      network.send(core, addition(0, 1))
    }
  }

  expect replies.all(count => count >= 10)
}
