// The whole machine. In each cycle the network moves, and then each core that isn't pausing or
// waiting for a reply runs one instruction.
part proofs/machine

import ./byte_set { ByteSet }
import ./network { Cycles, Design, Network, Traffic }
import ./pauses { Pauses }
import ./processor { Fault, Processor }
import ./profile { Profile, Profiler, tables_agree }
import ./program { Program }
import ./queues { no_time }
import ./requests { Memory }
import ./roster { Roster, Sweep }
import ./totals
import ./wiring { Core, max_lines }

// Every run is stopped in this cycle at the latest, which keeps its totals inside 64 bits.
pub const cycle_limit = 1_000_000_000_000_000

pub data CoreFault { core: Core, position: Size, fault: Fault }
pub type Ending = all_halted | out_of_cycles | faulted(CoreFault)

pub data Run {
  ending: Ending,
  cycles: Int,
  instructions: Int,
  results: List<i32?>,  // what each core halted with
  traffic: Traffic,
  memory: Box<Memory>,
}

pub data ProfiledRun { run: Run, profile: Profile }

type Machine {
  network: Network,
  processors: [Processor; max_lines] = [Processor(); max_lines],
  results: [i32?; max_lines] = [none; max_lines],
  running: Roster,
  pauses: Pauses = Pauses(),
  instructions: Int = 0,
  first_fault: CoreFault? = none,
}
  // A core that's waiting for a reply sends nothing more.
  claim every core: Core {
    if @running.has(core) {
      core < @network.design.cores and not @network.is_waiting(core)
    }
  }
  // A core that's pausing runs nothing, and has no request in flight.
  claim every core: Core {
    if @pauses.cores.has(core) {
      core < @network.design.cores and not @running.has(core) and not @network.is_waiting(core)
    }
  }
  // No core is forgotten. Until there's a fault, each one runs, waits, pauses or has halted.
  claim @first_fault is not none or every core in 0..@network.design.cores {
    @running.has(u8(core))
      or @network.is_waiting(u8(core))
      or @pauses.cores.has(u8(core))
      or @results[core] is not none
  }

fn Machine.new(design: Design, counts_misses: Bool) -> Machine {
  claim result.network.design == design and every core: Core { not result.network.is_waiting(core) }
  claim result.network.now == 0 and every core: Core { result.processors[core].position == 0 }
  claim result.pauses.all_wake_after(0)

  var running = Roster()
  for core in 0..design.cores {
    invariant every each: Core { running.has(each) == (each < core) }

    running.add(u8(core))
  }

  Machine { network: Network(design, counts_misses), running }
}

pub fn run(code: Program, design: Design, max_cycles: Cycles?) -> Run uses nothing {
  claim never panics except [totals.too_large]

  var machine = Machine(design, counts_misses: false), profiler: Profiler? = none
  ending = machine.run(code, max_cycles, edit profiler)
  machine.into_run(ending)
}

// Makes the same run, and counts where its cycles go.
pub fn profile(code: Program, design: Design, max_cycles: Cycles?) -> ProfiledRun uses nothing {
  claim never panics except [totals.too_large]

  // Every cycle of every core is counted exactly once, however the run ends.
  claim result.profile.adds_up_to(design.cores * result.run.cycles)
  claim result.profile.core_cycles == design.cores * result.run.cycles
  claim tables_agree(result.profile.by_instruction, result.profile.by_word)
  claim result.profile.by_instruction.size == code.instructions.size

  var machine = Machine(design, counts_misses: true)
  var profiler: Profiler? = Profiler(code.instructions.size, design.cores)
  ending = machine.run(code, max_cycles, edit profiler)
  profile = (take profiler else never).finish(machine.network.now)
  ProfiledRun { run: machine.into_run(ending), profile }
}

fn Machine.into_run(take self, ending: Ending) -> Run {
  Run {
    ending,
    cycles: @network.now,
    instructions: @instructions,
    results: copy @results[..@network.design.cores],
    traffic: @network.traffic(),
    memory: (take @network).into_memory(),
  }
}

fn Machine.run(edit self, code: Program, max_cycles: Cycles?, edit profiler: Profiler?) -> Ending {
  proved require @is_inside(code), @network.now == 0, @pauses.all_wake_after(0)
  proved require @is_counted_up_to_now(profiler, code)
  claim never allocates
  claim @network.design == old @network.design
  claim @is_watched_by(profiler) and has_same_rows(profiler, old profiler)

  // However the run ends, no request is left in flight.
  claim @network.is_idle()
  claim if result == :all_halted {
    every core in 0..@network.design.cores { @results[core] is not none }
  }

  // No core runs after the cycle limit. The second claim spells out README.md's number, and doesn't
  // use cycle_limit, so that a slip in that constant can't change the claim too.
  claim before Machine.step_cores(machine, _) {
    if max_cycles is some(limit) { machine.network.now <= limit }
  }

  claim before Machine.step_cores(machine, _) { machine.network.now <= 1_000_000_000_000_000 }

  // No core is still pausing in the cycle in which it should go on.
  claim before Machine.step_cores(machine, _) { machine.pauses.all_wake_after(machine.network.now) }

  last_cycle = min(max_cycles else cycle_limit, cycle_limit)
  loop {
    invariant @network.now < last_cycle and @pauses.all_wake_after(@network.now)
    invariant @is_counted_up_to_now(profiler, code)

    answered = @move_network()
    if @pauses.is_due(@network.now) {
      woken = @wake_cores()
      profiler?.count_pauses(woken, last: @network.now - 1)
    }

    if edit profiler is some(books) {
      books.count_replies(answered, @network)
      books.count_runs(@running, @processors, @network.now)
    }

    @step_cores(code)
    if @ending(last_cycle) is some(ending) {
      prove @is_watched_by(profiler)  // This makes the proof quicker and steadier.

      // A pause that's cut short is counted up to here. After that, its core is idle.
      profiler?.count_pauses(@pauses.cores, last: @network.now)
      @drain(edit profiler)
      return ending
    }

    // No core runs again until a reply comes or a pause ends.
    if @running.is_empty() {
      @network.skip_still_cycles(until: min(@pauses.next_wake, last_cycle))
    }
  }
}

// Once the cores have stopped, every request that's still in flight is answered. Each iteration
// moves a request or brings a bank to the end of its work, so slow banks don't make this slow.
fn Machine.drain(edit self, edit profiler: Profiler?) {
  proved require @is_watched_by(profiler)
  claim @is_watched_by(profiler) and has_same_rows(profiler, old profiler)
  claim @network.is_idle()
  claim terminates
  claim @network.design == old @network.design

  while not @network.is_idle() {
    decreases (@network.moves_left(), @network.recent_bank_starts(@network.now + 1))
    invariant @is_watched_by(profiler)

    answered = @move_network()
    profiler?.count_replies(answered, @network)
    @network.skip_still_cycles(until: no_time)
  }
}

// A fault stops every core, since the others might wait forever for the one that failed.
fn Machine.ending(self, last_cycle: Cycles) -> Ending? {
  if @first_fault is some(fault) { return :faulted(fault) }
  if @running.is_empty() and @network.is_idle() and @pauses.cores.is_empty() { return :all_halted }
  if @network.now == last_cycle { :out_of_cycles } else { none }
}

// Returns the cores that a reply reached.
inline fn Machine.move_network(edit self) -> ByteSet {
  // A core whose wait ends is given its own reply, and the others are left alone.
  claim every core: Core {
    if (old @network).is_waiting(core) and not @network.is_waiting(core) {
      @processors[core].has_received((old @processors)[core], @network.reply_to(core))
    } else {
      @processors[core] == (old @processors)[core]
    }
  }

  claim every core: Core {
    result.has(core) == ((old @network).is_waiting(core) and not @network.is_waiting(core))
      and @network.is_waiting(core) == ((old @network).is_waiting(core) and not result.has(core))
      and @running.has(core) == ((old @running).has(core) or result.has(core))
      and @network.sent_in(core) == (old @network).sent_in(core)
  }

  claim @network.now == old @network.now + 1 and identical(@pauses, old @pauses)
  claim (old @network).is_idle()
    or @network.is_ahead_of(old @network)
    or @network.has_waited_for_banks(old @network)

  answered = @network.tick()
  if answered.is_empty() { return answered }  // This is quicker than a loop over no cores.

  for core in answered.members() {
    decreases _rest.measure()
    invariant every each: Core {
      if _rest.holds(each) { answered.has(each) }
    }

    invariant every each: Core {
      if answered.has(each) and not _rest.holds(each) {
        @running.has(each)
          and @processors[each].has_received((old @processors)[each], @network.reply_to(each))
      } else {
        @running.has(each) == (old @running).has(each)
          and @processors[each] == (old @processors)[each]
      }
    }

    @processors[core].receive(@network.reply_to(core))
    @running.add(core)
  }

  answered
}

// Returns the cores whose pause has ended.
inline fn Machine.wake_cores(edit self) -> ByteSet {
  proved require @pauses.all_wake_after(@network.now - 1)
  claim identical(self, Machine { ..old self, running: @running, pauses: @pauses })
  claim @pauses.wakes_at == old @pauses.wakes_at

  // A core goes on in exactly the cycle that its pause set.
  claim every core: Core {
    result.has(core) == ((old @pauses).cores.has(core) and @pauses.wakes_at[core] == @network.now)
      and @pauses.cores.has(core) == ((old @pauses).cores.has(core) and not result.has(core))
      and @running.has(core) == ((old @running).has(core) or result.has(core))
  }

  woken = @pauses.end(@network.now)
  for core in woken.members() {
    invariant every each: Core {
      if _rest.holds(each) { woken.has(each) }
    }

    invariant every each: Core {
      @running.has(each)
        == ((old @running).has(each) or (woken.has(each) and not _rest.holds(each)))
    }

    @running.add(core)
  }

  woken
}

// Whether a core that was at `pause x` will go on after x more cycles, with its registers as they
// were. Any other core isn't pausing.
spec fn Machine.has_obeyed_pause(self, earlier: Machine, code: Program, core: Core) -> Bool {
  if earlier.processors[core].next_pause(code) is some(length) {
    @pauses.cores.has(core)
      and @pauses.wakes_at[core] == @network.now + 1 + length
      and @processors[core].has_only_moved_on(earlier.processors[core])
  } else {
    not @pauses.cores.has(core)
  }
}

// Whether a core's registers, position and pause are as they were.
spec fn Machine.has_left_alone(self, earlier: Machine, core: Core) -> Bool {
  @processors[core] == earlier.processors[core]
    and @pauses.cores.has(core) == earlier.pauses.cores.has(core)
    and @pauses.wakes_at[core] == earlier.pauses.wakes_at[core]
}

inline fn Machine.step_cores(edit self, code: Program) {
  proved require @is_inside(code)
  claim @is_inside(code) and @network.now == old @network.now
  claim @has_stepped(old self)
  claim every core: Core {
    if (old @running).has(core) {
      @has_obeyed_pause(old self, code, core)
    } else {
      @has_left_alone(old self, core)
    }
  }

  // The network is given each request that a core makes, and no other.
  claim after Processor.step(core: asker) returned :sent(made) {
    Network.send(core: asker, request: made) called
  }

  claim before Network.send(core: asker, request: given) {
    last Processor.step(core: asker) returned :sent(given)
  }

  totals.add(edit @instructions, @running.size)

  var sweep = @running.start_sweep()
  for place in 0..copy sweep.count {
    invariant @running.has_swept_to(place, sweep, old @running)
    invariant @is_inside(code) and @has_stepped(old self)
    invariant @has_stepped_to(place, sweep, old self, code)

    core = @running.visit(place)

    // This is the one core that's visited, and stating that makes the proof much quicker.
    prove every each: Core {
      (each == core) == ((old @running).has(each) and (old @running).place_of(each) == place)
    }

    match @processors[core].step(code, core, @network.design.cores) {
      :ran => @running.keep(place, edit sweep)
      :sent(request) => @network.send(core, request)
      :paused(length) => @pauses.begin(core, @network.now, length)
      :halted(result) => @results[core] = result
      :faulted(fault) => if @first_fault is not some(other) or core < other.core {
        @first_fault = CoreFault { core, position: @processors[core].position, fault }
      }
    }
  }

  @running.end_sweep(sweep)
}
