// The designs, requests and programs that several modules' tests use.
import ./network { Design }
import ./program { Instruction, Program }
import ./requests { Request, Room }
import ./wiring { CoreCount }

pub fn design_for(cores: CoreCount, split_room: Room) -> Design {
  Design { cores, queue_size: 4, split_room, memory_cycles: 2 }
}

// A test draws its design from these. Buffers this small are often full.
pub type SomeCores = Int where 1 <= it <= 40
pub type Small = Int where 1 <= it <= 4
pub type SmallRoom = Int where 0 <= it <= 3
pub data Buffers { queue_size: Small, split_room: SmallRoom, memory_cycles: Small }

pub fn Buffers.design(self, cores: CoreCount) -> Design {
  Design { cores, queue_size: @queue_size, split_room: @split_room, memory_cycles: @memory_cycles }
}

pub fn addition(address: u16, operand: i32) -> Request { Request { kind: :add, address, operand } }

// Each core adds 1 to word 9, and halts with what was there.
pub fn take_a_number() -> Program {
  Program([
    Instruction { op: :set, d: 1, n: 1 },
    Instruction { op: :fetch_and_add, d: 2, a: 1, n: 9 },
    Instruction { op: :halt, b: 2 },
  ])
}
