// Most of these end a pause at the edge of a word or a page, or in the slot that it began in.
const lengths: List<PauseLength> = [0, 1, 62, 63, 255, 256, 511, 65_279, 65_280, 65_534, 65_535]

type Step = begin(Core, PauseLength) | begin_at_edge(Core, u8) | wait(u16)
type Start = Int where 0 <= it <= 1_000_000_000_000_000

test "each pause ends in its own cycle, and the next to end is always known" (
  start: Start,
  steps: List<Step>,
) {
  var pauses = Pauses(), now: Time = start, model = Map<Core, Int>()
  for step in steps + List.filled(steps.size, Step.wait(65_535)) {
    (core, length) = match step {
      :begin(which, drawn) => (which, drawn)
      :begin_at_edge(which, pick) => (which, lengths[pick % lengths.size])
      :wait(cycles) => {
        now = min(now + 1 + cycles, pauses.next_wake)
        due = model.keys().filter(each => model.get(each) == now).sorted()
        expect pauses.is_due(now) == not due.is_empty()
        if not due.is_empty() { expect pauses.end(now).members().list() == due }
        model.retain((_, wake) => wake != now)
        expect pauses.next_wake == (model.values().min() else no_time)
        continue
      }
    }

    if model.has(core) { continue }
    pauses.begin(core, now, length)
    model[core] = now + 1 + length
    expect pauses.next_wake == model.values().min()
  }

  expect pauses.cores.is_empty()
}
