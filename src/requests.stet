// The requests that are in flight, the splits that the switches remember for them, and the memory.
//
// This module decides what may merge and what each reply is. It knows nothing about queues or time.
// A core has at most one request in flight, so the core's number stands for its request everywhere.
//
// When two additions merge, the *keeper* goes on with their sum, and the *joiner* stays behind in
// the switch. If memory then answers v, the keeper gets v, and the joiner gets v plus what the
// keeper was adding before they met, as if it had come straight after it.
part proofs/requests

import ./serial { Turn }
import ./wiring { Core, Switch, max_lines, switch_limit }

pub const memory_words = 1 << 16

pub type Memory = [i32; memory_words]
pub type Kind = load | store | add
pub data Request { kind: Kind, address: u16, operand: i32 }

// How many splits one switch can remember. With 0, nothing merges.
pub type Room = Int where 0 <= it <= max_lines

// Each step requires its phase, so that no request is served or answered twice.
pub type Phase = idle | outbound | merged | returning

// What a switch remembers about a joiner. A keeper's splits form a stack, since its reply meets
// them in the opposite order to its request.
data Split {
  switch: Switch = 0,
  offset: i32 = 0,
  earlier_joiner: Core? = none,
  link: ProofOnly<Link> = proof_only(Link { keeper: 0, depth: 0 }),
}

// All that's known about a core's latest request.
data Entry {
  phase: Phase = :idle,
  request: Request = Request { kind: :load, address: 0, operand: 0 },  // with its joiners added in
  reply: i32 = 0,
  last_joiner: Core? = none,
  joiners: ProofOnly<List<Core>> = proof_only([]),  // the whole stack, from the bottom
  split: Split = Split {},  // only used while this request is merged into another
  party: ProofOnly<List<Turn>> = proof_only([]),  // only used while this request is outbound
}

// A request as its core sent it, and how many turns had been taken by then.
pub spec data Asked { request: Request, since: Int }

pub type Requests {
  pub readonly room: Room,
  entries: [Entry; max_lines],
  splits_held: [u16; switch_limit],
  memory: Box<Memory>,
  // Every request that has been served, in an order that needs no merging.
  pub readonly order: ProofOnly<List<Turn>>,
  pub readonly asked: ProofOnly<List<Asked?>>,  // each core's latest request
  seats: ProofOnly<List<Seat>>,
}
  // Carrying out that order one at a time gives its replies, and what's really in memory.
  claim serial.is_serial(@order)
  claim every address: u16 { @memory.value[address] == serial.word_after(@order, address) }
  claim @seats.size == max_lines and @asked.size == max_lines
  claim is_seated(@entries, @asked, @seats, @order)
  // No switch remembers more splits than it has room for.
  claim every held in @splits_held { held <= @room }
  // A switch's count is the number of requests that are really waiting in it.
  claim every switch: Switch {
    @splits_held[switch] == @entries.count(entry => entry.waits_in(switch))
  }
  // Each of those is in one keeper's stack, and the stacks hold nothing else.
  claim every joiner: Core { is_stacked(@entries, joiner) }
  claim every keeper: Core { has_whole_stack(@entries, keeper) }
  // Nothing rewrites the past, or gives a turn to a core that has no request in flight.
  claim every method { @follows(old self) }

spec fn Requests.follows(self, earlier: Requests) -> Bool {
  earlier.order.is_prefix_of(@order)
    and (every turn in @order[earlier.order.size..] { earlier.entries[turn.core].phase != :idle })
    and every core: Core {
      earlier.entries[core].phase == :idle or @asked[core] == earlier.asked[core]
    }
}

pub spec fn Requests.phase(self, core: Core) -> Phase { @entries[core].phase }

// Where a merged request's split is remembered.
pub spec fn Requests.link(self, joiner: Core) -> Link { @entries[joiner].split.link }
pub spec fn Requests.switch_of(self, joiner: Core) -> Switch { @entries[joiner].split.switch }

pub fn Requests.new(room: Room) -> Requests {
  Requests {
    room,
    entries: [Entry {}; max_lines],
    splits_held: [0; switch_limit],
    memory: Box.of([0; memory_words]),
    order: proof_only([]),
    asked: proof_only(range_list(0, max_lines).map(_ => none)),
    seats: proof_only(range_list(0, max_lines).map(_ => Seat { leader: none, at: 0, reply: 0 })),
  }
}

pub fn Requests.into_memory(take self) -> Box<Memory> { take @memory }

pub fn Requests.address(self, core: Core) -> u16 { @entries[core].request.address }

pub fn Requests.splits_in(self, switch: Switch) -> u16 { @splits_held[switch] }

pub fn Requests.begin(edit self, core: Core, request: Request) {
  require @entries[core].phase == :idle
  claim @asked == (old @asked).with_item_at(core, Asked { request, since: old @order.size })

  @entries[core] = Entry {
    phase: :outbound,
    request,
    party: proof_only([Turn { core, request, reply: 0 }]),
  }

  @asked = proof_only(@asked.with_item_at(core, Asked { request, since: @order.size }))
  @seats = proof_only(@seats.with_item_at(core, Seat { leader: core, at: 0, reply: 0 }))
}

// Whether this switch could merge this request, if it met a match.
pub fn Requests.may_join(self, core: Core, switch: Switch) -> Bool {
  @splits_held[switch] < @room and @entries[core].request.kind == :add
}

pub fn Requests.is_addition_to(self, core: Core, address: u16) -> Bool {
  @entries[core].request.kind == :add and @entries[core].request.address == address
}

// Merges the joiner into the keeper if that's allowed, and otherwise changes nothing.
pub fn Requests.merge(edit self, keeper: Core, joiner: Core, switch: Switch) -> Bool {
  require keeper != joiner, @entries[keeper].phase == :outbound, @entries[joiner].phase == :outbound

  spec first = (old @entries)[keeper].request
  spec second = (old @entries)[joiner].request
  claim result
    == (first.kind == :add
      and second.kind == :add
      and first.address == second.address
      and old @splits_held[switch] < @room)
  claim if result {
    @splits_held[switch] == old @splits_held[switch] + 1
  } else {
    identical(self, old self)
  }

  claim if result {
    @phase(joiner) == :merged
      and @switch_of(joiner) == switch
      and @link(joiner) == Link { keeper, depth: (old @entries)[keeper].joiners.size }
  }

  claim every core: Core {
    @address(core) == (old self).address(core)
      and (core == joiner
        or (@phase(core) == (old self).phase(core)
          and @entries[core].split == (old @entries)[core].split))
  }

  kept = @entries[keeper].request
  joining = @entries[joiner].request
  if not (@may_join(joiner, switch) and @is_addition_to(keeper, joining.address)) { return false }

  proof serial.parties_join(kept, @entries[keeper].party, joining, @entries[joiner].party)
  @seats = proof_only(
    reseated(@seats, joiner, Seat {
      leader: keeper,
      at: @entries[keeper].party.size,
      reply: kept.operand,
    })
  )
  @entries[keeper].party =
    proof_only(@entries[keeper].party + serial.raised(@entries[joiner].party, kept.operand))
  @splits_held[switch] += 1
  @entries[joiner].phase = :merged
  @entries[joiner].split = Split {
    switch,
    offset: kept.operand,
    earlier_joiner: @entries[keeper].last_joiner,
    link: proof_only(Link { keeper, depth: @entries[keeper].joiners.size }),
  }

  @entries[keeper].joiners = proof_only(@entries[keeper].joiners + [joiner])
  @entries[keeper].last_joiner = joiner
  @entries[keeper].request.operand = kept.operand +% joining.operand
  true
}

// Carries out a request. Whatever its kind, the reply is the word that was there before.
pub fn Requests.serve(edit self, core: Core) {
  require @entries[core].phase == :outbound

  spec request = (old @entries)[core].request
  spec before = (old @memory.value)[request.address]
  claim @entries[core].reply == before
  claim if request.kind == :add {
    @memory.value[request.address] == i32.wrap(Int(before) + request.operand)
  }

  claim if request.kind == :store { @memory.value[request.address] == request.operand }
  claim every address in 0..memory_words {
    if address != request.address or request.kind == :load {
      @memory.value[address] == (old @memory.value)[address]
    }
  }

  edit entry = @entries[core]
  edit word = @memory.value[entry.request.address]
  proof serial.party_is_served(@order, entry.request, entry.party)
  @seats = proof_only(reseated(@seats, core, Seat { leader: none, at: @order.size, reply: word }))
  @order = proof_only(@order + serial.raised(entry.party, word))
  entry.phase = :returning
  entry.reply = word
  match entry.request.kind {
    :load => {}
    :store => word = entry.request.operand
    :add => word = word +% entry.request.operand
  }
}

// Returns the next joiner that this switch has to split from the keeper's reply.
pub fn Requests.next_split(self, keeper: Core, switch: Switch) -> Core? {
  joiner = try @entries[keeper].last_joiner
  if @entries[joiner].split.switch == switch { joiner } else { none }
}

// Gives the keeper's last joiner a reply of its own, and frees its place in the switch.
pub fn Requests.split(edit self, keeper: Core, joiner: Core) {
  require @entries[keeper].phase == :returning, @entries[joiner].phase == :merged
  require @entries[keeper].last_joiner == joiner
  claim never panics

  split = @entries[joiner].split
  @splits_held[split.switch] -= 1
  @entries[keeper].last_joiner = split.earlier_joiner
  @entries[keeper].joiners = proof_only(@entries[keeper].joiners[..split.link.depth])
  @entries[joiner].phase = :returning
  @entries[joiner].reply = @entries[keeper].reply +% split.offset
}

pub fn Requests.finish(edit self, core: Core) {
  require @entries[core].phase == :returning, @entries[core].last_joiner is none

  @entries[core].phase = :idle
}

pub fn Requests.reply_to(self, core: Core) -> i32 {
  // It's the reply that the core's request has in the one-at-a-time order. Its turn there came
  // after it was sent, and it had no other.
  claim if @entries[core].phase == :idle and @asked[core] is some(asked) {
    serial.is_only_turn(@order, asked.since, Turn { core, request: asked.request, reply: result })
  }

  @entries[core].reply
}
