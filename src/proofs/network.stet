// Why the claims on Network stay true.
part of network

// Where a core's request is. One that has merged waits in the switch just after its row.
spec data Place { phase: Phase, row: Int }

spec fn Network.place(self, core: Core) -> Place {
  @places.get(core) else Place { phase: :idle, row: 0 }
}

spec fn Network.route(self, core: Core, row: Int) -> Line {
  wiring.route(core, @requests.address(core), @layers, row)
}

spec fn Network.is_placed(self, core: Core) -> Bool {
  place = @place(core)
  place.phase == @requests.phase(core)
    and (place.phase == :idle or (core < @design.cores and 0 <= place.row <= @layers))
}

// The line that a core's message should be on, in a row of the direction for this phase.
spec fn Network.due_line(self, core: Core, phase: Phase, row: Int) -> Line? {
  if @place(core).phase == phase and @place(core).row == row { @route(core, row) } else { none }
}

spec fn Network.has_match_ahead(self, core: Core, layer: Layer) -> Bool {
  any other in @to_memory[layer + 1].queue(@route(core, layer + 1)) {
    @requests.is_addition_to(other, @requests.address(core))
  }
}

// A joiner waits in a switch that its keeper's reply has yet to come back through.
spec fn Network.awaits_keeper(self, joiner: Core) -> Bool {
  keeper = @requests.link(joiner).keeper
  layer = @place(joiner).row
  0 <= layer < @place(keeper).row
    and layer < @layers
    and @route(joiner, layer + 1) == @route(keeper, layer + 1)
    and @requests.switch_of(joiner) == wiring.switch_at(@route(joiner, layer + 1), layer)
}

// The reply meets its splits from the top of its stack down.
spec fn Network.are_in_order(self, lower: Core, upper: Core) -> Bool {
  @place(lower).phase != :merged
    or @place(upper).phase != :merged
    or @requests.link(lower).keeper != @requests.link(upper).keeper
    or @requests.link(lower).depth > @requests.link(upper).depth
    or @place(lower).row <= @place(upper).row
}

// What a move inside the network leaves alone. It never sets a request back, either.
spec fn Network.follows(self, earlier: Network) -> Bool {
  @layers == earlier.layers
    and @design == earlier.design
    and @now == earlier.now
    and ((@has_moved and @is_ahead_of(earlier)) or @is_level_with(earlier))
    and @requests.asked == earlier.requests.asked
    and every core: Core { @is_waiting(core) == earlier.is_waiting(core) }
}

// Why it never locks up: the message that's furthest on has only empty queues in front of it.
spec fn Place.moves_left(self) -> Int {
  claim result >= 0

  max(
    match @phase {
      :idle => 0
      :returning => @row + 1
      :merged => @row + 2
      :outbound => 2 * max_layers + 2 - @row
    },
    0,
  )
}

spec fn total_moves_left(places: [Place]) -> Int {
  opaque

  claim result >= 0

  places.sum(place => place.moves_left())
}

spec fn moved(places: [Place], core: Core, phase: Phase, row: Int) -> [Place] {
  require places.size == max_lines
  claim total_moves_left(result)
    == total_moves_left(places) - places[core].moves_left() + Place { phase, row }.moves_left()

  places.with_item_at(core, Place { phase, row })
}

pub spec fn Network.is_ahead_of(self, earlier: Network) -> Bool {
  @moves_left() < earlier.moves_left()
}

spec fn Network.is_level_with(self, earlier: Network) -> Bool {
  @moves_left() == earlier.moves_left()
    and @has_moved == earlier.has_moved
    and identical(@to_memory, earlier.to_memory)
    and identical(@to_cores, earlier.to_cores)
    and identical(@bank_started_at, earlier.bank_started_at)
}

// A cycle has passed in which nothing moved, and a bank is still at work.
pub spec fn Network.has_waited_for_banks(self, earlier: Network) -> Bool {
  not @has_moved
    and @moves_left() == earlier.moves_left()
    and @now == earlier.now + 1
    and identical(@bank_started_at, earlier.bank_started_at)
    and @has_bank_at_work()
}

spec fn are_behind_full_queues(stalled: LayerSets, rows: Rows) -> Bool {
  opaque
  every layer in 0..max_layers {
    every line: Line {
      not stalled[layer].has(line)
        or not rows[layer + 1].has_room(line)
        or not rows[layer + 1].has_room(wiring.partner(line, layer))
    }
  }
}

proof fn empty_row_stalls_nothing(stalled: LayerSets, rows: Rows, layer: Layer) {
  require are_behind_full_queues(stalled, rows)
  claim if rows[layer + 1].is_empty() {
    every line: Line { not stalled[layer].has(line) }
  }
}

spec fn count_after(times: [Time], moment: Int) -> Int {
  opaque

  claim result >= 0

  times.count(time => time > moment)
}

spec fn Network.inputs(self, direction: Direction, layer: Layer) -> ByteSet {
  match direction {
    :to_memory => @to_memory[layer].occupied
    :to_cores => @to_cores[layer + 1].occupied
  }
}

// Nothing is in the way of a message that's about to cross this layer.
spec fn Network.is_clear(self, direction: Direction, layer: Layer) -> Bool {
  match direction {
    :to_memory => @to_memory[layer + 1].is_empty()
    :to_cores => @to_cores[layer].is_empty() and not @has_bank_at_work()
  }
}

spec fn Network.can_pass(self, direction: Direction, layer: Layer, line: Line) -> Bool {
  @is_clear(direction, layer) and @inputs(direction, layer).has(line)
}

spec fn Network.has_empty_rows(self) -> Bool {
  every row in 0..=@layers { @to_memory[row].is_empty() and @to_cores[row].is_empty() }
}

// A request that has merged has a keeper further on, and the last of those is in a queue.
proof fn Network.has_no_request(self, core: Core) {
  require @has_empty_rows()
  claim not @is_waiting(core)
  decreases max(max_layers - @place(core).row, 0)

  place = @place(core)
  if place.phase == :merged { @has_no_request(@requests.link(core).keeper) }
  if place.phase != :idle {
    prove @to_memory[place.row].is_empty() and @to_cores[place.row].is_empty()
  }
}

proof fn Network.is_idle_without_messages(self) {
  require @has_empty_rows()
  claim every core: Core { not @is_waiting(core) } by { @has_no_request(core) }
}
