// Why the claims on Network stay true.
part of network

// Where a core's request is. One that has merged waits in the switch just after its row.
spec data Place { phase: Phase, row: Int }

spec fn Network.place(self, core: Core) -> Place {
  @places.get(core) else Place { phase: :idle, row: 0 }
}

spec fn Network.route(self, core: Core, row: Int) -> Line {
  wiring.route(core, @requests.address(core), @layers, row)
}

spec fn Network.is_placed(self, core: Core) -> Bool {
  place = @place(core)
  place.phase == @requests.phase(core)
    and (place.phase == :idle or (core < @design.cores and 0 <= place.row <= @layers))
}

// The line that a core's message should be on, in a row of the direction for this phase.
spec fn Network.due_line(self, core: Core, phase: Phase, row: Int) -> Line? {
  if @place(core).phase == phase and @place(core).row == row { @route(core, row) } else { none }
}

// A joiner waits in a switch that its keeper's reply has yet to come back through.
spec fn Network.awaits_keeper(self, joiner: Core) -> Bool {
  keeper = @requests.link(joiner).keeper
  layer = @place(joiner).row
  0 <= layer < @place(keeper).row
    and layer < @layers
    and @route(joiner, layer + 1) == @route(keeper, layer + 1)
    and @requests.switch_of(joiner) == wiring.switch_at(@route(joiner, layer + 1), layer)
}

// The reply meets its splits from the top of its stack down.
spec fn Network.are_in_order(self, lower: Core, upper: Core) -> Bool {
  @place(lower).phase != :merged
    or @place(upper).phase != :merged
    or @requests.link(lower).keeper != @requests.link(upper).keeper
    or @requests.link(lower).depth > @requests.link(upper).depth
    or @place(lower).row <= @place(upper).row
}

// What a move inside the network leaves alone.
spec fn Network.follows(self, earlier: Network) -> Bool {
  @layers == earlier.layers
    and @design == earlier.design
    and @now == earlier.now
    and @requests.asked == earlier.requests.asked
    and every core: Core { @is_waiting(core) == earlier.is_waiting(core) }
}
