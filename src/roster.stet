// A set of cores, as a list in the order that they joined.
//
// When cores come and go out of step, this is much quicker to go through than a ByteSet. Cores that
// joined together stay together, so the host can predict which instruction is next.
import ./wiring { Core, max_lines }

type Count = Int where 0 <= it <= max_lines

// A Core in a whole word. With bytes, writing one item holds up the reading of the next.
type WideCore = Int where 0 <= it < max_lines

pub type Roster {
  cores: [WideCore; max_lines] = [0; max_lines],
  pub readonly size: Count = 0,
  places: ProofOnly<List<Size>> = proof_only(range_list(0, max_lines).map(_ => 0)),  // by core
}
  claim @places.size == max_lines
  claim @are_distinct(@size)

// Whether each of the first few places has a different core.
spec fn Roster.are_distinct(self, count: Count) -> Bool {
  every at in 0..count { @places[@cores[at]] == at }
}

pub spec fn Roster.place_of(self, core: Core) -> Int { @places[core] }

pub spec fn Roster.has(self, core: Core) -> Bool {
  @places[core] < @size and @cores[@places[core]] == core
}

pub fn Roster.new() -> Roster {
  claim result.size == 0

  Roster {}
}

pub fn Roster.is_empty(self) -> Bool {
  claim result == every core: Core { not @has(core) }

  @size == 0
}

pub fn Roster.core_at(self, at: Size) -> Core {
  require at < @size

  u8(@cores[at])
}

pub fn Roster.add(edit self, core: Core) {
  proved require not @has(core)
  claim every each: Core { @has(each) == (each == core or (old self).has(each)) }

  proof pigeonhole_in_range(@cores[..@size] + [Int(core)], each => each, 0, max_lines)
  @cores[@size] = core
  @places = proof_only(@places.with_item_at(core, @size))
  @size += 1
}

// A pass through a roster, which drops each core that it isn't told to keep. The roster is empty
// until the pass ends. A `retain` with a closure would be neater, but it slows every cycle.
pub type Sweep { pub readonly count: Count, kept: Count = 0 }

pub inline fn Roster.start_sweep(edit self) -> Sweep { Sweep { count: replace(edit @size, 0) } }

// Returns the core that was at this place when the sweep began. Visit the places in order.
pub inline fn Roster.visit(self, place: Size) -> Core {
  require place < max_lines

  u8(@cores[place])
}

pub inline fn Roster.keep(edit self, place: Size, edit sweep: Sweep) {
  require sweep.kept <= place < max_lines
  proved require @size == 0

  @places = proof_only(@places.with_item_at(@cores[place], sweep.kept))
  @cores[sweep.kept] = @cores[place]
  sweep.kept += 1
}

pub inline fn Roster.end_sweep(edit self, sweep: Sweep) {
  proved require @are_distinct(sweep.kept)

  @size = sweep.kept
}

pub spec fn Roster.has_kept(self, sweep: Sweep, core: Core) -> Bool {
  @places[core] < sweep.kept and @cores[@places[core]] == core
}

// The cores that are kept move to the front, so they never overwrite one that's yet to be visited.
pub spec fn Roster.has_swept_to(self, place: Int, sweep: Sweep, earlier: Roster) -> Bool {
  @size == 0
    and sweep.kept <= place
    and sweep.count == earlier.size
    and @are_distinct(sweep.kept)
    and every at in 0..sweep.count { at < place or @cores[at] == earlier.cores[at] }
}
