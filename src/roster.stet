// A set of cores, as a list in the order that they joined.
//
// When cores come and go out of step, this is much quicker to go through than a LineSet. Cores that
// joined together stay together, so the host can predict which instruction is next.
import ./wiring { Core, max_lines }

type Count = Int where 0 <= it <= max_lines

// A Core in a whole word. With bytes, writing one item holds up the reading of the next.
type WideCore = Int where 0 <= it < max_lines

pub type Roster {
  cores: [WideCore; max_lines] = [0; max_lines],
  pub readonly size: Count = 0,
  places: ProofOnly<List<Size>> = proof_only(range_list(0, max_lines).map(_ => 0)),  // by core
}
  claim @places.size == max_lines

pub spec fn Roster.place_of(self, core: Core) -> Int { @places[core] }

pub spec fn Roster.has(self, core: Core) -> Bool {
  @places[core] < @size and @cores[@places[core]] == core
}

// Whether each of these places has a core of its own, and isn't a hole that `move` has left.
pub spec fn Roster.is_filled(self, from: Int, to: Int) -> Bool {
  every at in 0..@size {
    if from <= at < to { @places[@cores[at]] == at }
  }
}

pub spec fn Roster.has_no_holes(self) -> Bool { @is_filled(0, @size) }

pub fn Roster.new() -> Roster {
  claim result.size == 0

  Roster {}
}

pub fn Roster.is_empty(self) -> Bool {
  proved require @has_no_holes()
  claim result == every core: Core { not @has(core) }

  @size == 0
}

pub fn Roster.core_at(self, at: Size) -> Core {
  require at < @size

  u8(@cores[at])
}

pub fn Roster.add(edit self, core: Core) {
  proved require @has_no_holes() and not @has(core)
  claim @has_no_holes()
  claim every each: Core { @has(each) == (each == core or (old self).has(each)) }

  proof pigeonhole_in_range(@cores[..@size] + [Int(core)], each => each, 0, max_lines)
  @cores[@size] = core
  @places = proof_only(@places.with_item_at(core, @size))
  @size += 1
}

// Moves a core to an earlier place, instead of any core that was there.
pub fn Roster.move(edit self, from: Size, to: Size) {
  require to <= from < @size
  claim @size == old @size and every core: Core {
    if core == (old self).core_at(from) {
      @has(core) and @place_of(core) == to
    } else {
      @has(core) == ((old self).has(core) and @place_of(core) != to)
        and @place_of(core) == (old self).place_of(core)
    }
  }

  @places = proof_only(@places.with_item_at(@cores[from], to))
  @cores[to] = @cores[from]
}

pub fn Roster.truncate(edit self, size: Size) {
  require size <= @size

  @size = size
}
