import ./network { LayerTraffic, Traffic }
import ./program { Instruction }
import ./requests { Memory }

// No machine would give these figures. They all differ, so that none can stand in for another.
fn made_up_run(ending: Ending) -> Run {
  var memory: Box<Memory> = Box.of([0; memory_words])
  memory.value[3] = -5
  memory.value[memory_words - 1] = 6
  layers = [
    LayerTraffic {
      merges: 1200,
      most_splits: 7,
      to_memory: Lengths { longest: 9, busiest_total: 5000, total: 6000 },
      to_cores: Lengths { longest: 4, busiest_total: 250, total: 440 },
    },
    LayerTraffic {
      merges: 34,
      most_splits: 5,
      to_memory: Lengths { longest: 8, busiest_total: 7000, total: 9000 },
      to_cores: Lengths { longest: 3, busiest_total: 666, total: 1330 },
    },
  ]

  delays = Delays { count: 2000, total: 25_500, shortest: 11, longest: 1013 }
  Run {
    ending,
    cycles: 1000,
    instructions: 2900,
    results: [-1, none, 20],
    traffic: Traffic { served: 766, delays, layers },
    memory,
  }
}

// 3 cores have 4 lines, so a mean is a total over 4 queues and 1,000 cycles.
test "each of a run's figures is in its own place" {
  listing = Listing { code: Program([Instruction { op: :halt }]) }
  expect describe_run("Title", made_up_run(:all_halted), listing) == """
    == Title ==
    cores 0-2:  -1  -  20

    words 0-7:          0  0  0  -5  0  0  0  0
    words 65528-65535:  0  0  0   0  0  0  0  6

                     most  to memory:                     to cores:
    layer  merges  splits  mean queue  busiest  longest  mean queue  busiest  longest
    0       1,200       7        1.50     5.00        9        0.11     0.25        4
    1          34       5        2.25     7.00        8        0.33     0.67        3

    """
  expect summary_cells(made_up_run(:all_halted))
    == ["1,000", "2,900", "2,000", "1,234", "766", "11", "12.75", "1,013"]
}

test "there's a speedup only if both runs finished" {
  merged = each(Ending.all_halted, :out_of_cycles)
  unmerged = each(Ending.all_halted, :out_of_cycles)
  expect summary(made_up_run(merged), made_up_run(unmerged)).contains("Speedup")
    == (merged == :all_halted and unmerged == :all_halted)
}

test "the two runs differ only in their room for splits" {
  code = Program([
    Instruction { op: :core, d: 1 },
    Instruction { op: :fetch_and_add, d: 2, a: 1 },
    Instruction { op: :jump, n: 1 },
  ])

  (cores, queue_size, split_room, memory_cycles) = each((9, 1, 2, 3), (20, 16, 1, 1))
  design = Design { cores, queue_size, split_room, memory_cycles }
  expect compare(code, design, 90) == Comparison {
    design,
    merged: machine.run(code, design, 90),
    unmerged: machine.run(code, Design { cores, queue_size, split_room: 0, memory_cycles }, 90),
  }
}
