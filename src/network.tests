import random
import ./plain_network { PlainNetwork }
import ./requests { Kind }
import ./samples { Buffers, SomeCores, addition, design_for }

// Runs a cycle, and passes on each reply that reaches its core.
fn Network.tick_with(edit self, deliver: fn(Core, i32)) {
  for core in @tick().members() { deliver(core, @reply_to(core)) }
}

// Sends a request from each core at once, and returns each core's reply.
fn Network.burst(edit self, sent: [Request]) -> List<i32> {
  var replies = List.filled(sent.size, i32(-1))
  for core, request in sent { @send(u8(core), request) }
  while not @is_idle() { @tick_with((core, reply) => replies[core] = reply) }
  replies
}

test "a lone request takes a cycle for each layer each way, the memory's time and one more" {
  cores = each(1, 2, 5, 256)
  var network = Network(design_for(cores, 8))
  expect network.burst([Request { kind: :store, address: 65_535, operand: -9 }]) == [0]
  expect network.burst([Request { kind: :load, address: 65_535, operand: 0 }]) == [-9]

  delay = 2 * wiring.layers_for(cores) + 3
  expect network.traffic().delays
    == Delays { count: 2, total: 2 * delay, shortest: delay, longest: delay }
}

test "256 additions that start together reach memory as one" {
  var network = Network(design_for(256, 1))
  replies = network.burst([addition(77, 1); 256])
  traffic = network.traffic()
  expect replies == List.filled_by(256, i => i32(i)) and network.into_memory().value[77] == 256
  expect traffic.served == 1 and traffic.delays.longest == 19
  expect traffic.layers.map(layer => layer.merges) == [128, 64, 32, 16, 8, 4, 2, 1]
}

test "with no room for splits, 256 additions wait for the bank one by one" {
  var network = Network(design_for(256, 0))
  replies = network.burst([addition(77, 1); 256])
  traffic = network.traffic()
  expect replies.sorted() == List.filled_by(256, i => i32(i))
  expect traffic.served == 256 and traffic.delays.longest == 19 + 255 * 2
  expect traffic.layers.all(layer => layer.merges == 0)
}

test "additions to different words of one bank don't merge" {
  var network = Network(design_for(4, 8))
  expect network.burst(List.filled_by(4, i => addition(u16(4 * i), 1))) == [0, 0, 0, 0]
  expect network.traffic().served == 4
}

// Sends a request from each of four cores at once, and returns their trips.
fn four_trips(sent: [Request], queue_size: Capacity, split_room: Room) -> List<Trip> {
  design = Design { cores: 4, queue_size, split_room, memory_cycles: 2 }
  var network = Network(design, counts_misses: true)
  _ = network.burst(sent)
  List.filled_by(4, core => network.trip(u8(core)))
}

test "a joiner has merged, and its keeper hasn't" {
  trips = four_trips([addition(0, 1); 4], 4, 8)
  expect trips.map(trip => (trip.has_merged, trip.misses))
    == [(false, 0), (true, 0), (true, 0), (true, 0)]
}

// Cores 1 and 3 follow another into the first layer's queues, and all but core 0 do in the second.
test "with no room for splits, an addition can miss in each layer" {
  expect four_trips([addition(0, 1); 4], 4, 0).map(trip => trip.misses) == [0, 2, 1, 2]
}

test "waiting to enter a queue isn't a miss" {
  expect four_trips([addition(0, 1); 4], 1, 0).all(trip => trip.misses == 0)
}

test "a load, a store or another word is no match" {
  other = each(Request { kind: each(Kind.load, :store), address: 0, operand: 0 }, addition(4, 1))
  last = Request { kind: :load, address: 4, operand: 0 }
  for sent in [[addition(0, 1), other, last, last], [other, addition(0, 1), last, last]] {
    expect four_trips(sent, 4, 0).all(trip => trip.misses == 0)
  }
}

// Taking turns by the cycle's parity would fail this, when the bank frees a place every other
// cycle.
test "cores that never let up can't starve another" {
  design = Design {
    cores: 16,
    queue_size: each(1, 2),
    split_room: each(0, 1),
    memory_cycles: each(1, 2, 3, 4),
  }

  var network = Network(design), replies = [0; 16]
  for core in 0..16 { network.send(u8(core), addition(0, 1)) }
  for _ in 0..1000 {
    var answered = List<Core>()
    network.tick_with((core, _) => answered.push(core))
    for core in answered {
      replies[core] += 1
      network.send(core, addition(0, 1))
    }
  }

  expect replies.all(count => count >= 10)
}

type Jam = additions | loads | one_bank | mixed

fn Jam.request(self, core: Core, edit rng: random.Rng) -> Request {
  match self {
    :additions => addition(0, 1)
    :loads => Request { kind: :load, address: 0, operand: 0 }
    :one_bank => addition(u16(core % 7) * 256, 1)
    :mixed => any_request(edit rng)
  }
}

// Each core sends again as soon as it's answered. Returns the longest that any request waited,
// counting those that are still in flight at the end.
fn longest_wait(design: Design, jam: Jam, cycles: Int, seed: u32) -> Int {
  var rng = random.new(seed), network = Network(design), longest = 0
  var sent_at = List.filled(design.cores, 0)
  var ready = List.filled_by(design.cores, core => u8(core))
  for now in 0..cycles {
    for core in ready {
      longest = max(longest, now - sent_at[core])
      sent_at[core] = now
      network.send(core, jam.request(core, edit rng))
    }

    ready.clear()
    network.tick_with((core, _) => ready.push(core))
  }

  max(longest, cycles - (sent_at.min() else never))
}

// A fair switch gives each input half of its output. So in a jam at one bank, a queue that's k
// layers from the bank moves once for every 2^k requests that are served. Adding those up, a
// request waits for at most (queue_size + 1) * lines others, apart from crossing the network and
// back.
fn fair_wait(design: Design) -> Int {
  layers = wiring.layers_for(design.cores)
  (design.queue_size + 1) * (1 << layers) * design.memory_cycles + 2 * layers + 1
}

test "no kind of jam starves a core" (cores: SomeCores, buffers: Buffers, jam: Jam, seed: u32) {
  design = buffers.design(cores)
  expect longest_wait(design, jam, 3 * fair_wait(design), seed) <= fair_wait(design)
}

test "no kind of jam starves one of hundreds of cores" {
  jam = each(Jam.all)
  (cores, queue_size, split_room) = each((256, 1, 1), (256, 2, 8), (129, 1, 0))
  design = Design { cores, queue_size, split_room, memory_cycles: 2 }
  expect longest_wait(design, jam, 2 * fair_wait(design), 1) <= fair_wait(design)
}

// A request, with its reply and the cycles in which it was sent and answered.
data Exchange { request: Request, reply: i32, sent: Int, answered: Int }
data History { exchanges: List<Exchange>, memory: Map<u16, i32> }

// Has each core send some requests at random times, to both the real network and the plain one.
// Checks that they agree in every cycle, and that each request gets one reply at its own core.
fn exchange(
  design: Design,
  requests_each: Int,
  seed: u32,
  make_request: fn(edit random.Rng) -> Request,
) -> History {
  var rng = random.new(seed)
  var network = Network(design, counts_misses: true)
  var plain = PlainNetwork(design)
  var unsent = List.filled(design.cores, requests_each), pending = Map<Int, (Request, Int)>()
  var exchanges = List<Exchange>()
  pause = 1 + rng.below(6)
  while exchanges.size < design.cores * requests_each {
    for core in 0..design.cores {
      if unsent[core] == 0 or pending.has(core) or rng.below(pause) != 0 { continue }
      request = make_request(edit rng)
      network.send(u8(core), request)
      plain.send(core, request)
      pending[core] = (request, network.now)
      unsent[core] -= 1
    }

    var arrived = List<(Int, i32)>()
    network.tick_with((core, reply) => arrived.push((core, reply)))
    expect arrived == plain.tick()
    for (core, reply) in arrived {
      (request, sent) = pending.swap_remove(core) else panic("a reply that nobody asked for")
      expect plain.trips.get(core) == network.trip(u8(core))
      exchanges.push(Exchange { request, reply, sent, answered: network.now })
    }

    expect pending.all((_, (_, sent)) => network.now - sent < 100_000)
  }

  expect network.is_idle() and network.traffic() == plain.traffic()
  memory = network.into_memory()
  expect plain.memory.all((address, word) => memory.value[address] == word)
  History { exchanges, memory: plain.memory }
}

// Words 0, 256 and 65,280 share a bank in every network.
const addresses: List<u16> = [0, 0, 0, 0, 256, 65_280, 1, 6, 255]

fn any_request(edit rng: random.Rng) -> Request {
  kind = [Kind.add, :add, :add, :load, :store][rng.below(5)]
  operand = [i32(0), 1, 1, -1, 7, i32.max_value(), i32.min_value()][rng.below(7)]
  Request { kind, address: addresses[rng.below(addresses.size)], operand }
}

// Searches for a one-at-a-time order of one word's exchanges that gives their replies and the last
// value, and in which none comes before another that was answered before it was sent.
fn has_serial_order(left: [Exchange], word: i32, last: i32) -> Bool {
  if left.is_empty() { return word == last }
  ready = List.filled_by(left.size, at => at).filter(at => {
    left[at].reply == word and left.all(other => other.answered > left[at].sent)
  })

  // One that leaves the word alone is in nobody's way, so there's no need to try it later too.
  harmless = ready.filter(at => left[at].word_after() == word).first_items(1)
  (if harmless.is_empty() { ready[..] } else { harmless }).any(at => {
    var rest = copy left
    _ = rest.remove(at)
    has_serial_order(rest, left[at].word_after(), last)
  })
}

fn Exchange.word_after(self) -> i32 {
  match @request.kind {
    :load => @reply
    :store => @request.operand
    :add => @reply +% @request.operand
  }
}

fn History.is_serial(self) -> Bool {
  @memory.all((address, last) => {
    has_serial_order(@exchanges.filter(each => each.request.address == address), 0, last)
  })
}

test "the search refuses a repeated value, a lost addition and a reply from the future" {
  first = Exchange { request: addition(0, 1), reply: 0, sent: 0, answered: 5 }
  expect has_serial_order([Exchange { ..first, reply: 1 }, first], 0, 2)
  expect not has_serial_order([first, first], 0, 2)
  expect not has_serial_order([first, Exchange { ..first, reply: 1 }], 0, 1)
  expect not has_serial_order(
    [Exchange { ..first, reply: 1 }, Exchange { ..first, sent: 5, answered: 9 }],
    0,
    2,
  )
}

test "the search refuses a stale load" {
  load = Request { kind: :load, address: 0, operand: 0 }
  first = Exchange { request: addition(0, 1), reply: 0, sent: 0, answered: 5 }
  expect has_serial_order([first, Exchange { request: load, reply: 0, sent: 4, answered: 9 }], 0, 1)
  expect not has_serial_order(
    [first, Exchange { request: load, reply: 0, sent: 5, answered: 9 }],
    0,
    1,
  )
}

type FewCores = Int where 1 <= it <= 6

test "any mix of requests has a one-at-a-time order" (
  cores: FewCores,
  buffers: Buffers,
  seed: u32,
) {
  expect exchange(buffers.design(cores), 2, seed, any_request).is_serial()
}

test "agrees with the plain network in every cycle" (
  cores: SomeCores,
  buffers: Buffers,
  seed: u32,
) {
  _ = exchange(buffers.design(cores), 4, seed, any_request)
}

// Each addition is positive, so the search never has to go back.
test "hundreds of cores' additions have a one-at-a-time order" {
  (cores, queue_size, split_room) = each((256, 1, 1), (256, 4, 8), (200, 2, 0), (256, 256, 256))
  history = exchange(
    Design { cores, queue_size, split_room, memory_cycles: 2 },
    3,
    1,
    (edit rng) => {
      addition(addresses[rng.below(addresses.size)], i32(1 + rng.below(1000)))
    },
  )

  expect history.is_serial()
}

// With operands from all over the range, a word seldom has the same value twice, so the search
// seldom has to go back.
fn any_wide_request(edit rng: random.Rng) -> Request {
  Request { ..any_request(edit rng), operand: i32.wrap(rng.below(1 << 32)) }
}

test "dozens of cores' loads, stores and additions have a one-at-a-time order" (
  cores: SomeCores,
  buffers: Buffers,
  seed: u32,
) {
  expect exchange(buffers.design(cores), 8, seed, any_wide_request).is_serial()
}

test "hundreds of cores' loads, stores and additions have a one-at-a-time order" {
  (cores, queue_size, split_room) = each((256, 1, 1), (256, 4, 8), (129, 2, 2), (256, 256, 256))
  design = Design { cores, queue_size, split_room, memory_cycles: 2 }
  expect exchange(design, 4, 1, any_wide_request).is_serial()
}
