// One core: 16 registers of 32 bits, and an instruction each cycle. Its arithmetic wraps.
import ./program { Instruction, Program, Register, register_count }
import ./requests { Kind, Request }
import ./wiring { Core, CoreCount }

pub const longest_pause = 65_535

pub type PauseLength = Int where 0 <= it <= longest_pause
pub type Fault = divided_by_zero | bad_address(i32) | bad_pause(i32)

// After `sent`, a core has to wait for `receive`, and after `paused`, for that many more cycles.
// After a halt or a fault, it has stopped for good.
pub type Outcome = ran | sent(Request) | paused(PauseLength) | halted(i32) | faulted(Fault)

pub type Processor {
  registers: [i32; register_count] = [0; register_count],
  reply_register: Register = 0,
  pub readonly position: Size = 0,  // of the next instruction, or the one at which it stopped
}

pub fn Processor.new() -> Processor { Processor {} }

// r0 is always 0.
fn Processor.write(edit self, register: Register, value: i32) {
  @registers[register] = value
  @registers[0] = 0
}

// Whether the reply has gone to the register that the request named, unless that's r0, and to no
// other.
pub spec fn Processor.has_received(self, earlier: Processor, reply: i32) -> Bool {
  @position == earlier.position and @registers[0] == 0 and every register in 1..register_count {
    @registers[register]
      == if register == earlier.reply_register { reply } else { earlier.registers[register] }
  }
}

pub fn Processor.receive(edit self, reply: i32) {
  claim @has_received(old self, reply)

  @write(@reply_register, reply)
}

// The length of the pause that's next, if that's what is next and it's in range. This spells
// out the limit, and doesn't use longest_pause, so that a slip there can't change the claim too.
pub spec fn Processor.next_pause(self, code: Program) -> Int? {
  Instruction { op, b, n, .. } = try code.instructions.get(@position)
  length = Int(@registers[b] +% n)
  if op == :pause and 0 <= length <= 65_535 { length } else { none }
}

// Whether the core has gone on to its next instruction, and nothing else has changed.
pub spec fn Processor.has_only_moved_on(self, earlier: Processor) -> Bool {
  @position == earlier.position + 1
    and @registers == earlier.registers
    and @reply_register == earlier.reply_register
}

pub inline fn Processor.step(edit self, code: Program, core: Core, cores: CoreCount) -> Outcome {
  require @position < code.instructions.size
  claim never panics
  claim @position < code.instructions.size

  // A pause only passes time, and nothing else makes a core pause.
  claim if (old self).next_pause(code) is some(cycles) {
    result is :paused(length) and length == cycles and @has_only_moved_on(old self)
  } else {
    result is not :paused(_)
  }

  Instruction { op, d, a, b, n } = code.instructions[@position]
  left = @registers[a]
  right = @registers[b]
  value = right +% n
  match op {
    :halt => return :halted(value)
    :set => @write(d, value)
    :core => @write(d, core)
    :cores => @write(d, i32(cores))
    :add => @write(d, left +% value)
    :subtract => @write(d, left -% value)
    :multiply => @write(d, left *% value)
    :divide | :remainder if value == 0 => return :faulted(:divided_by_zero)
    :divide => @write(d, i32.wrap(Int(left) / Int(value)))
    :remainder => @write(d, i32(Int(left) % Int(value)))
    :bit_and => @write(d, left & value)
    :bit_or => @write(d, left | value)
    :bit_xor => @write(d, left ^ value)
    :shift_left => @write(d, left <<% (value & 31))
    :shift_right => @write(d, left >> (value & 31))
    :jump => return @jump(n)
    :jump_if_equal => if left == right { return @jump(n) }
    :jump_if_unequal => if left != right { return @jump(n) }
    :jump_if_less => if left < right { return @jump(n) }
    :jump_if_at_least => if left >= right { return @jump(n) }
    :load => return @access(:load, value, 0, d)
    :store => return @access(:store, value, left, 0)
    :fetch_and_add => return @access(:add, value, left, d)
    :pause => return @pause(value)
  }

  @position += 1
  :ran
}

inline fn Processor.jump(edit self, target: i32) -> Outcome {
  @position = target
  :ran
}

inline fn Processor.pause(edit self, cycles: i32) -> Outcome {
  length = PauseLength.of(cycles) else return :faulted(:bad_pause(cycles))
  @position += 1
  :paused(length)
}

inline fn Processor.access(
  edit self,
  kind: Kind,
  place: i32,
  operand: i32,
  reply_register: Register,
) -> Outcome {
  address = u16.of(place) else return :faulted(:bad_address(place))
  @reply_register = reply_register
  @position += 1
  :sent(Request { kind, address, operand })
}
