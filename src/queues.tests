fn Row.contents(self, line: Line) -> List<Core> {
  var cores = List<Core>()
  _ = @first_where(line, core => {
    cores.push(core)
    false
  })

  cores
}

type FewLines = u8 where it < 3
type FewCores = u8 where it < 8
type Step = push(FewLines, FewCores) | pop(FewLines)

test "agrees with plain lists that are measured in every cycle" (steps: List<Step>) {
  var row = Row(3), model = List.filled(3, List<Core>()), totals = [0; 3], longest = 0
  draining = List.filled_by(9, i => Step.pop(u8(i % 3)))
  for now, step in steps + draining {
    match step {
      :push(line, core) => if model[line].size < 3 and not model.any(queue => queue.has(core)) {
        row.push(line, core, now)
        model[line].push(core)
      }
      :pop(line) => if not model[line].is_empty() {
        row.drop_first(line, now)
        _ = model[line].remove(0)
      }
    }

    for line, queue in model {
      expect row.contents(u8(line)) == queue and row.first(u8(line)) == queue.first()
      expect row.has_room(u8(line)) == (queue.size < 3)
      totals[line] += queue.size
      longest = max(longest, queue.size)
    }
  }

  expect row.lengths()
    == Lengths { longest, busiest_total: totals.max() else 0, total: totals.sum() }
}

test "one queue can hold every core" {
  var row = Row(max_lines)
  cores = List.filled_by(max_lines, i => u8(255 - i))
  for core in cores { row.push(9, core, 0) }
  expect row.contents(9) == cores and not row.has_room(9)
}
