// The whole machine. In each cycle the network moves, and then each core that isn't waiting for a
// reply runs one instruction.
import hint
import ./line_set { LineSet }
import ./network { Cycles, Design, Network, Traffic }
import ./processor { Fault, Processor }
import ./profile { Profile, Profiler }
import ./program { Program }
import ./requests { Memory }
import ./totals
import ./wiring { Core, max_lines }

pub data CoreFault { core: Core, position: Size, fault: Fault }
pub type Ending = all_halted | out_of_cycles | faulted(CoreFault)

pub data Run {
  ending: Ending,
  cycles: Int,
  instructions: Int,
  results: List<i32?>,  // what each core halted with
  traffic: Traffic,
  memory: Box<Memory>,
}

pub data ProfiledRun { run: Run, profile: Profile }

type Machine {
  network: Network,
  processors: [Processor; max_lines] = [Processor(); max_lines],
  results: [i32?; max_lines] = [none; max_lines],
  running: LineSet,
  instructions: Int = 0,
  first_fault: CoreFault? = none,
}
  // A core that's waiting for a reply sends nothing more.
  claim every core: Core {
    if @running.has(core) {
      core < @network.design.cores and not @network.is_waiting(core)
    }
  }
  // No core is forgotten. Until there's a fault, each one runs, waits or has halted.
  claim @first_fault is not none or every core in 0..@network.design.cores {
    @running.has(u8(core)) or @network.is_waiting(u8(core)) or @results[core] is not none
  }

spec fn Machine.is_inside(self, code: Program) -> Bool {
  every core: Core { @processors[core].position < code.instructions.size }
}

fn Machine.new(design: Design, counts_misses: Bool) -> Machine {
  claim result.network.now == 0 and every core: Core { result.processors[core].position == 0 }

  var running = LineSet()
  for core in 0..design.cores {
    invariant every each: Core { running.has(each) == (each < core) }

    running.add(u8(core))
  }

  Machine { network: Network(design, counts_misses), running }
}

pub fn run(code: Program, design: Design, max_cycles: Cycles?) -> Run uses nothing {
  claim never panics except [totals.too_large]

  var profiler: Profiler? = none
  run_with(edit profiler, code, design, max_cycles)
}

// Makes the same run, and counts where its cycles go.
pub fn profile(code: Program, design: Design, max_cycles: Cycles?) -> ProfiledRun uses nothing {
  claim never panics except [totals.too_large]

  var profiler: Profiler? = Profiler(code.instructions.size, design.cores)
  done = run_with(edit profiler, code, design, max_cycles)
  profile = (take profiler else never).finish(done.cycles)
  ProfiledRun { run: done, profile }
}

fn run_with(edit profiler: Profiler?, code: Program, design: Design, max_cycles: Cycles?) -> Run {
  var machine = Machine(design, counts_misses: profiler is not none)
  ending = machine.run(code, max_cycles, edit profiler)
  Run {
    ending,
    cycles: machine.network.now,
    instructions: machine.instructions,
    results: copy machine.results[..design.cores],
    traffic: machine.network.traffic(),
    memory: (take machine.network).into_memory(),
  }
}

fn Machine.run(edit self, code: Program, max_cycles: Cycles?, edit profiler: Profiler?) -> Ending {
  proved require @is_inside(code), @network.now == 0
  claim never allocates

  // However the run ends, no request is left in flight.
  claim @network.is_idle()
  claim if result == :all_halted {
    every core in 0..@network.design.cores { @results[core] is not none }
  }

  // No core runs after the cycle limit.
  claim before Machine.step_cores(machine, _) {
    if max_cycles is some(limit) { machine.network.now <= limit }
  }

  loop {
    answered = @move_network()
    if edit profiler is some(watcher) {
      hint.cold_path()  // This keeps a run with no profile as fast as it can be.
      @count_replies(answered, edit watcher)
      @count_runs(edit watcher)
    }

    @step_cores(code)
    if @ending(max_cycles) is some(ending) {
      @drain(edit profiler)
      return ending
    }
  }
}

// Once the cores have stopped, every request that's still in flight is answered. Each iteration
// moves a request or brings a bank to the end of its work, so slow banks don't make this slow.
fn Machine.drain(edit self, edit profiler: Profiler?) {
  claim @network.is_idle()
  claim terminates
  claim @network.design == old @network.design

  while not @network.is_idle() {
    decreases (@network.moves_left(), @network.banks_busy_in(@network.now + 1))

    answered = @move_network()
    if edit profiler is some(watcher) { @count_replies(answered, edit watcher) }
    @network.skip_still_cycles()
  }
}

// A fault stops every core, since the others might wait forever for the one that failed.
fn Machine.ending(self, max_cycles: Cycles?) -> Ending? {
  if @first_fault is some(fault) { return :faulted(fault) }
  if @running.is_empty() and @network.is_idle() { return :all_halted }
  if @network.now == max_cycles { :out_of_cycles } else { none }
}

// Returns the cores that a reply reached.
fn Machine.move_network(edit self) -> LineSet {
  // A core whose wait ends is given its own reply, and the others are left alone.
  claim every core: Core {
    if (old @network).is_waiting(core) and not @network.is_waiting(core) {
      @processors[core].has_received((old @processors)[core], @network.reply_to(core))
    } else {
      @processors[core] == (old @processors)[core]
    }
  }

  claim @network.now == old @network.now + 1
  claim (old @network).is_idle()
    or @network.is_ahead_of(old @network)
    or @network.has_waited_for_banks(old @network)

  answered = @network.tick()
  for core in answered.members() {
    decreases _rest.measure()
    invariant every each: Core {
      if _rest.holds(each) { answered.has(each) }
    }

    invariant every each: Core {
      if answered.has(each) and not _rest.holds(each) {
        @running.has(each)
          and @processors[each].has_received((old @processors)[each], @network.reply_to(each))
      } else {
        @running.has(each) == (old @running).has(each)
          and @processors[each] == (old @processors)[each]
      }
    }

    @processors[core].receive(@network.reply_to(core))
    @running.add(core)
  }

  answered
}

fn Machine.step_cores(edit self, code: Program) {
  proved require @is_inside(code)
  claim @is_inside(code) and @network.now == old @network.now

  // The network is given each request that a core makes, and no other.
  claim after Processor.step(core: asker) returned :sent(made) {
    Network.send(core: asker, request: made) called
  }

  claim before Network.send(core: asker, request: given) {
    last Processor.step(core: asker) returned :sent(given)
  }

  totals.add(edit @instructions, @running.size())
  for core in @running.members() {
    invariant @is_inside(code)
    invariant every each: Core {
      if _rest.holds(each) { @running.has(each) }
    }

    match @processors[core].step(code, core, @network.design.cores) {
      :ran => continue
      :sent(request) => @network.send(core, request)
      :halted(result) => @results[core] = result
      :faulted(fault) => if @first_fault is none {
        @first_fault = CoreFault { core, position: @processors[core].position, fault }
      }
    }

    @running.remove(core)
  }
}

fn Machine.count_replies(self, answered: LineSet, edit profiler: Profiler) {
  for core in answered.members() { profiler.count_reply(core, @network.trip(core)) }
}

// Counts the instructions that the cores are about to run.
fn Machine.count_runs(self, edit profiler: Profiler) {
  for core in @running.members() { profiler.count_run(core, @processors[core].position) }
}
