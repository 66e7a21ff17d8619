// Why the claims on Machine stay true.
part of machine

spec fn Machine.is_inside(self, code: Program) -> Bool {
  every core: Core { @processors[core].position < code.instructions.size }
}

// Whether the profiler, if there is one, has counted a waiting core's cycles up to the one in which
// it sent its request, and no core's beyond this one.
spec fn Machine.is_watched_by(self, profiler: Profiler?) -> Bool {
  cores = profiler?.cores else return true
  cores.size == @network.design.cores and every core: Core {
    if core < cores.size {
      cores[core].counted <= @network.now
        and (not @network.is_waiting(core) or cores[core].counted == @network.sent_in(core))
    }
  }
}

// Whether it also has a row for each instruction, and has counted the cycles of each core that's
// running up to this one.
spec fn Machine.is_counted_up_to_now(self, profiler: Profiler?, code: Program) -> Bool {
  books = profiler else return true
  @is_watched_by(profiler)
    and books.by_instruction.size == code.instructions.size
    and every core: Core {
      if @running.has(core) {
        core < books.cores.size and books.cores[core].counted == @network.now
      }
    }
}

// Whether both profilers have the same number of rows, or there's neither.
spec fn has_same_rows(profiler: Profiler?, earlier: Profiler?) -> Bool {
  profiler?.by_instruction.size == earlier?.by_instruction.size
}

// No core has begun to run, and one that has begun to wait sent its request in this cycle.
spec fn Machine.has_stepped(self, earlier: Machine) -> Bool {
  every core: Core {
    if earlier.running.has(core) {
      not @network.is_waiting(core) or @network.sent_in(core) == @network.now
    } else {
      not @running.has(core)
        and @network.is_waiting(core) == earlier.network.is_waiting(core)
        and @network.sent_in(core) == earlier.network.sent_in(core)
    }
  }
}

// Whether each core that was running before this place in the roster has run an instruction, and
// all the other cores are as they were.
spec fn Machine.has_stepped_to(
  self,
  place: Int,
  sweep: Sweep,
  earlier: Machine,
  code: Program,
) -> Bool {
  (@first_fault is not none or earlier.first_fault is none) and every core: Core {
    if earlier.running.has(core) and earlier.running.place_of(core) < place {
      @has_obeyed_pause(earlier, code, core)
        and @is_in_one_state(core, @running.has_kept(sweep, core))
    } else {
      @has_left_alone(earlier, core)
        and not @running.has_kept(sweep, core)
        and @network.is_waiting(core) == earlier.network.is_waiting(core)
        and @results[core] == earlier.results[core]
    }
  }
}

// What Machine's claims say of a core, while a sweep has yet to put it back in `running`.
spec fn Machine.is_in_one_state(self, core: Core, is_running: Bool) -> Bool {
  states = Int(is_running) + Int(@network.is_waiting(core)) + Int(@pauses.cores.has(core))
  states == 1 or (states == 0 and (@results[core] is not none or @first_fault is not none))
}
