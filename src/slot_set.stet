// A set of 16-bit numbers, in which the next member can be found at once, however far off it is.
import ./byte_set { ByteSet }

// A slot's high byte is its page, and its low byte is its offset in that page.
pub type Slot = u16

pub const slot_count = 1 << 16

pub fn page_of(slot: Slot) -> u8 { u8(slot / 256) }
pub fn offset_of(slot: Slot) -> u8 { u8(slot % 256) }

fn slot_at(page: u8, offset: u8) -> Slot { u16(page) * 256 + offset }

pub type SlotSet { pages: [ByteSet; 256], used_pages: ByteSet }
  claim every page: u8 { @used_pages.has(page) == not @pages[page].is_empty() }

pub fn SlotSet.new() -> SlotSet { SlotSet { pages: [ByteSet(); 256], used_pages: ByteSet() } }

pub spec fn SlotSet.has(self, slot: Slot) -> Bool { @pages[page_of(slot)].has(offset_of(slot)) }

pub fn SlotSet.add(edit self, slot: Slot) {
  claim every each: Slot { @has(each) == (each == slot or (old self).has(each)) }

  @pages[page_of(slot)].add(offset_of(slot))
  @used_pages.add(page_of(slot))
}

pub fn SlotSet.remove(edit self, slot: Slot) {
  claim every each: Slot { @has(each) == (each != slot and (old self).has(each)) }

  @pages[page_of(slot)].remove(offset_of(slot))
  if @pages[page_of(slot)].is_empty() { @used_pages.remove(page_of(slot)) }
}

// Returns the lowest member that isn't below `low`.
pub fn SlotSet.first_from(self, low: Slot) -> Slot? {
  claim if result is some(first) { @has(first) and first >= low }
  claim every slot: Slot {
    if @has(slot) and slot >= low { result is some(first) and first <= slot }
  }

  page = page_of(low)
  if @pages[page].first_from(offset_of(low)) is some(offset) { return slot_at(page, offset) }
  later = try @used_pages.first_from(try page.checked_add(1))
  slot_at(later, @pages[later].first_from(0) else never)
}
