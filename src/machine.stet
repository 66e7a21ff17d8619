// The whole machine. In each cycle the network moves, and then each core that isn't waiting for a
// reply runs one instruction.
import ./line_set { LineSet }
import ./network { Cycles, Design, Network, Traffic }
import ./processor { Fault, Processor }
import ./program { Program }
import ./requests { Memory }
import ./wiring { Core, max_lines }

pub data CoreFault { core: Core, position: Size, fault: Fault }
pub type Ending = all_halted | out_of_cycles | faulted(CoreFault)

pub data Run {
  ending: Ending,
  cycles: Int,
  instructions: Int,
  results: List<i32?>,  // what each core halted with
  traffic: Traffic,
  memory: Box<Memory>,
}

type Machine {
  design: Design,
  network: Network,
  processors: [Processor; max_lines] = [Processor(); max_lines],
  results: [i32?; max_lines] = [none; max_lines],
  running: LineSet = LineSet(),
  instructions: Int = 0,
  first_fault: CoreFault? = none,
}

pub fn run(code: Program, design: Design, max_cycles: Cycles?) -> Run {
  var machine = Machine { design, network: Network(design) }
  ending = machine.run(code, max_cycles)
  Run {
    ending,
    cycles: machine.network.now,
    instructions: machine.instructions,
    results: copy machine.results[..design.cores],
    traffic: machine.network.traffic(),
    memory: (take machine.network).into_memory(),
  }
}

fn Machine.run(edit self, code: Program, max_cycles: Cycles?) -> Ending {
  claim never allocates

  // However the run ends, no request is left in flight.
  claim @network.is_idle()

  for core in 0..@design.cores { @running.add(u8(core)) }
  var ending: Ending? = none
  while ending is none or not @network.is_idle() {
    @move_network()
    if ending is none {
      @step_cores(code)
      ending = @ending(max_cycles)
    }
  }

  ending else never
}

// A fault stops every core, since the others might wait forever for the one that failed.
fn Machine.ending(self, max_cycles: Cycles?) -> Ending? {
  if @first_fault is some(fault) { return :faulted(fault) }
  if @running.is_empty() and @network.is_idle() { return :all_halted }
  if @network.now == max_cycles { :out_of_cycles } else { none }
}

fn Machine.move_network(edit self) {
  for core in @network.tick().members() {
    @processors[core].receive(@network.reply_to(core))
    @running.add(core)
  }
}

fn Machine.step_cores(edit self, code: Program) {
  @instructions += @running.size()
  for core in @running.members() {
    match @processors[core].step(code, core, @design.cores) {
      :ran => continue
      :sent(request) => @network.send(core, request)
      :halted(result) => @results[core] = result
      :faulted(fault) => if @first_fault is none {
        @first_fault = CoreFault { core, position: @processors[core].position, fault }
      }
    }

    @running.remove(core)
  }
}
