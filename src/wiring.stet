// How the cores, the switches and the memory banks are joined: a butterfly network.
//
// A network of n layers has 2^n lines. Core c is at one end of line c, and bank b is at the other
// end of line b. A switch in layer k joins the two lines whose numbers differ only in bit k, and
// sends each message out on the one that agrees with its destination in that bit.
//
//   core 0 ──┬───────┬───── bank 0
//   core 1 ──┴───────│─┬─── bank 1
//   core 2 ──┬───────┴─│─── bank 2
//   core 3 ──┴─────────┴─── bank 3
//         layer 0   layer 1

pub const max_layers = 8
pub const max_lines = 1 << max_layers

pub type CoreCount = Int where 1 <= it <= max_lines
pub type LayerCount = Int where 1 <= it <= max_layers
pub type Layer = Int where 0 <= it < max_layers
pub type Line = u8
pub type Core = u8

// A number that's different for each switch in the network.
pub type Switch = u16 where it < switch_limit
pub const switch_limit = max_layers * max_lines

// Returns the fewest layers that give each core a line.
pub fn layers_for(cores: CoreCount) -> LayerCount {
  claim cores <= 1 << result
  claim result == 1 or cores > 1 << (result - 1)

  max((cores - 1).bit_width(), 1)
}

// Consecutive addresses are in consecutive banks.
pub fn bank_of(address: u16, layers: LayerCount) -> Line {
  claim result == Int(address) % (1 << layers)

  u8(Int(address) & ((1 << layers) - 1))
}

// Returns the other line of the switch that this line meets in this layer.
pub fn partner(line: Line, layer: Layer) -> Line { line ^ (u8(1) << layer) }

pub proof fn partners_pair_up(layer: Layer) {
  claim every line: Line {
    partner(line, layer) != line and partner(partner(line, layer), layer) == line
  }
}

// Returns the line on which a message leaves a layer, in either direction.
pub fn steer(line: Line, layer: Layer, destination: Line) -> Line {
  claim result == line or result == partner(line, layer) by bits

  line ^ ((line ^ destination) & (u8(1) << layer))
}

pub fn switch_at(line: Line, layer: Layer) -> Switch {
  claim result / max_lines == layer

  u16(layer * max_lines + steer(line, layer, 0))
}

// Two lines share a room for splits only if they meet in one switch.
pub proof fn switches_are_distinct(line: Line, other: Line, layer: Layer) {
  claim (switch_at(line, layer) == switch_at(other, layer))
    == (other == line or other == partner(line, layer)) by bits
}

// The line that a request is on once it has crossed this many layers.
spec fn line_after(crossed: u8, core: Core, bank: Line) -> Line {
  if crossed >= 8 {
    bank
  } else {
    ((core >> crossed) <<% crossed) | (bank & ~(u8(255) <<% crossed))
  }
}

// Steering takes a request to its bank, and takes the reply through the same switches to its core.
// A reply that came back another way would miss the splits that are waiting for it.
pub proof fn replies_retrace_requests(core: Core, bank: Line, layers: LayerCount, layer: Layer) {
  require Int(core) < 1 << layers, Int(bank) < 1 << layers

  spec near = line_after(u8(layer), core, bank)
  spec far = line_after(u8(layer + 1), core, bank)
  claim line_after(0, core, bank) == core and line_after(u8(layers), core, bank) == bank by bits
  claim steer(near, layer, bank) == far and steer(far, layer, core) == near by bits
  claim switch_at(near, layer) == switch_at(far, layer) by bits
}

// The line that a core's request for this address, or its reply, is on after this many layers.
pub spec fn route(core: Core, address: u16, layers: LayerCount, crossed: Int) -> Line {
  opaque
  if 0 <= crossed <= layers {
    line_after(u8(crossed), core, bank_of(address, layers))
  } else {
    core
  }
}

pub proof fn route_ends(core: Core, address: u16, layers: LayerCount) {
  require Int(core) < 1 << layers
  claim route(core, address, layers, 0) == core
  claim route(core, address, layers, layers) == bank_of(address, layers)
}

pub proof fn route_crosses(core: Core, address: u16, layers: LayerCount, layer: Layer) {
  require Int(core) < 1 << layers, layer < layers

  spec near = route(core, address, layers, layer)
  spec far = route(core, address, layers, layer + 1)
  claim steer(near, layer, bank_of(address, layers)) == far and steer(far, layer, core) == near
  claim switch_at(near, layer) == switch_at(far, layer)
}
