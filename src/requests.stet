// The requests that are in flight, and the splits that the switches remember for them.
//
// This module decides what may merge and what each reply is. It knows nothing about queues or time.
// A core has at most one request in flight, so the core's number stands for its request everywhere.
//
// When two additions merge, the *keeper* goes on with their sum, and the *joiner* stays behind in
// the switch. If memory then answers v, the keeper gets v, and the joiner gets v plus what the
// keeper was adding before they met, as if it had come straight after it.
import ./wiring { Core, Switch, max_lines, switch_limit }

pub const memory_words = 1 << 16

pub type Memory = [i32; memory_words]
pub type Kind = load | store | add
pub data Request { kind: Kind, address: u16, operand: i32 }

// How many splits one switch can remember. With 0, nothing merges.
pub type Room = Int where 0 <= it <= max_lines

// Each step requires its phase, so a request that was served or answered twice would panic.
pub type Phase = idle | outbound | merged | returning

// What a switch remembers about a joiner. A keeper's splits form a stack, since its reply meets
// them in the opposite order to its request.
data Split {
  switch: Switch = 0,
  offset: i32 = 0,
  earlier_joiner: Core? = none,
  link: ProofOnly<Link> = proof_only(Link { keeper: 0, depth: 0 }),
}

// Whose stack a split is in, and how many are below it.
spec data Link { keeper: Core, depth: Int }

data Slot {
  phase: Phase = :idle,
  request: Request = Request { kind: :load, address: 0, operand: 0 },  // with its joiners added in
  reply: i32 = 0,
  last_joiner: Core? = none,
  joiners: ProofOnly<List<Core>> = proof_only([]),  // the whole stack, from the bottom
  split: Split = Split {},  // only used while this request is merged into another
}

pub type Requests { room: Room, slots: [Slot; max_lines], splits_held: [u16; switch_limit] }
  // No switch remembers more splits than it has room for.
  claim every held in @splits_held { held <= @room }
  // A switch's count is the number of requests that are really waiting in it.
  claim every switch: Switch {
    @splits_held[switch] == @slots.count(slot => slot.waits_in(switch))
  }
  // Each of those is in one keeper's stack, and the stacks hold nothing else.
  claim every joiner: Core { is_stacked(@slots, joiner) }
  claim every keeper: Core { has_whole_stack(@slots, keeper) }

spec fn Slot.waits_in(self, switch: Switch) -> Bool {
  @phase == :merged and @split.switch == switch
}

spec fn is_stacked(slots: [Slot; max_lines], joiner: Core) -> Bool {
  link = slots[joiner].split.link
  stack = slots[link.keeper].joiners
  if slots[joiner].phase == :merged {
    0 <= link.depth < stack.size and stack[link.depth] == joiner
  } else {
    true
  }
}

spec fn has_whole_stack(slots: [Slot; max_lines], keeper: Core) -> Bool {
  stack = slots[keeper].joiners
  slots[keeper].last_joiner == stack.last()
    and (slots[keeper].phase != :idle or stack.size == 0)
    and every depth, joiner in stack {
      slots[joiner].phase == :merged
        and slots[joiner].split.link == Link { keeper, depth }
        and slots[joiner].split.earlier_joiner == stack[..depth].last()
    }
}

pub fn Requests.new(room: Room) -> Requests {
  Requests { room, slots: [Slot {}; max_lines], splits_held: [0; switch_limit] }
}

pub fn Requests.address(self, core: Core) -> u16 { @slots[core].request.address }

pub fn Requests.splits_in(self, switch: Switch) -> u16 { @splits_held[switch] }

pub fn Requests.begin(edit self, core: Core, request: Request) {
  require @slots[core].phase == :idle

  @slots[core] = Slot { phase: :outbound, request }
}

// Whether this switch could merge this request, if it met a match.
pub fn Requests.may_join(self, core: Core, switch: Switch) -> Bool {
  @splits_held[switch] < @room and @slots[core].request.kind == :add
}

// Merges the joiner into the keeper if that's allowed, and otherwise changes nothing.
pub fn Requests.merge(edit self, keeper: Core, joiner: Core, switch: Switch) -> Bool {
  require keeper != joiner, @slots[keeper].phase == :outbound, @slots[joiner].phase == :outbound

  spec first = (old @slots)[keeper].request
  spec second = (old @slots)[joiner].request
  claim result
    == (first.kind == :add
      and second.kind == :add
      and first.address == second.address
      and old @splits_held[switch] < @room)
  claim if result { @splits_held[switch] == old @splits_held[switch] + 1 } else { self == old self }

  kept = @slots[keeper].request
  joining = @slots[joiner].request
  if not (@may_join(joiner, switch) and kept.kind == :add and kept.address == joining.address) {
    return false
  }

  @splits_held[switch] += 1
  @slots[joiner].phase = :merged
  @slots[joiner].split = Split {
    switch,
    offset: kept.operand,
    earlier_joiner: @slots[keeper].last_joiner,
    link: proof_only(Link { keeper, depth: @slots[keeper].joiners.size }),
  }

  @slots[keeper].joiners = proof_only(@slots[keeper].joiners + [joiner])
  @slots[keeper].last_joiner = joiner
  @slots[keeper].request.operand = kept.operand +% joining.operand
  true
}

// Carries out a request. Whatever its kind, the reply is the word that was there before.
pub fn Requests.serve(edit self, core: Core, edit memory: Memory) {
  require @slots[core].phase == :outbound

  spec request = (old @slots)[core].request
  spec before = (old memory)[request.address]
  claim @slots[core].reply == before
  claim if request.kind == :add {
    memory[request.address] == i32.wrap(Int(before) + request.operand)
  }

  claim if request.kind == :store { memory[request.address] == request.operand }
  claim every address in 0..memory_words {
    if address != request.address or request.kind == :load {
      memory[address] == (old memory)[address]
    }
  }

  edit slot = @slots[core]
  edit word = memory[slot.request.address]
  slot.phase = :returning
  slot.reply = word
  match slot.request.kind {
    :load => {}
    :store => word = slot.request.operand
    :add => word = word +% slot.request.operand
  }
}

// Returns the next joiner that this switch has to split from the keeper's reply.
pub fn Requests.next_split(self, keeper: Core, switch: Switch) -> Core? {
  joiner = try @slots[keeper].last_joiner
  if @slots[joiner].split.switch == switch { joiner } else { none }
}

// Gives the keeper's last joiner a reply of its own, and frees its place in the switch.
pub fn Requests.split(edit self, keeper: Core, joiner: Core) {
  require @slots[keeper].phase == :returning, @slots[joiner].phase == :merged
  require @slots[keeper].last_joiner == joiner
  claim never panics

  split = @slots[joiner].split
  @splits_held[split.switch] -= 1
  @slots[keeper].last_joiner = split.earlier_joiner
  @slots[keeper].joiners = proof_only(@slots[keeper].joiners[..split.link.depth])
  @slots[joiner].phase = :returning
  @slots[joiner].reply = @slots[keeper].reply +% split.offset
}

// Ends a request, and returns its reply.
pub fn Requests.finish(edit self, core: Core) -> i32 {
  require @slots[core].phase == :returning, @slots[core].last_joiner is none

  @slots[core].phase = :idle
  @slots[core].reply
}

// The rest of this file is for the prover.
data World { requests: Requests, memory: Memory }

fn Requests.are_outbound(self, first: Core, second: Core) -> Bool {
  first != second and @slots[first].phase == :outbound and @slots[second].phase == :outbound
}

fn served_in_turn(take world: World, first: Core, second: Core) -> World {
  require world.requests.are_outbound(first, second)
  claim never panics

  world.requests.serve(first, edit world.memory)
  world.requests.serve(second, edit world.memory)
  world
}

// Returns none if the switch refuses to merge them.
fn served_together(take world: World, keeper: Core, joiner: Core, switch: Switch) -> World? {
  require world.requests.are_outbound(keeper, joiner)
  claim never panics

  if not world.requests.merge(keeper, joiner, switch) { return none }
  world.requests.serve(keeper, edit world.memory)
  world.requests.split(keeper, world.requests.next_split(keeper, switch) else never)
  world
}

// Merging two requests, serving their sum and splitting the reply gives the same replies and the
// same memory as serving one and then the other, and gives the switch its room back. Either request
// may already have joiners of its own.
pub proof fn merging_is_invisible(
  requests: Requests,
  memory: Memory,
  keeper: Core,
  joiner: Core,
  switch: Switch,
) {
  require requests.are_outbound(keeper, joiner)

  spec apart = served_in_turn(World { requests, memory }, keeper, joiner)
  claim if served_together(World { requests, memory }, keeper, joiner, switch) is some(together) {
    (every address in 0..memory_words { together.memory[address] == apart.memory[address] })
      and (every each in 0..switch_limit {
        together.requests.splits_held[each] == requests.splits_held[each]
      })
      and every core in 0..max_lines {
        together.requests.slots[core].reply == apart.requests.slots[core].reply
          and together.requests.slots[core].phase == apart.requests.slots[core].phase
          and together.requests.slots[core].last_joiner == apart.requests.slots[core].last_joiner
      }
  }
}
