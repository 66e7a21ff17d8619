// Runs a program with and without merging, and describes the two runs.
import parallel
import unicode { Align }
import ./listing { Listing }
import ./machine { Ending, Run }
import ./network { Cycles, Delays, Design }
import ./processor { longest_pause }
import ./program { Program }
import ./queues { Lengths }
import ./requests { memory_words }
import ./totals
import ./wiring

const values_per_row = 8

pub data Comparison { design: Design, merged: Run, unmerged: Run }

pub fn compare(code: Program, design: Design, max_cycles: Cycles?) -> Comparison uses nothing {
  runs = parallel.map(both_designs(design), each => machine.run(code, each, max_cycles))
  Comparison { design, merged: runs[0], unmerged: runs[1] }
}

// With merging, and then without.
pub fn both_designs(design: Design) -> [Design; 2] { [design, Design { ..design, split_room: 0 }] }

// Returns a line for each run that didn't finish.
pub fn Comparison.problems(self, listing: Listing) -> List<Text> uses nothing {
  claim never panics

  var lines = List<Text>()
  if problem(@merged.ending, listing) is some(why) { lines.push("with merging, {why}") }
  if problem(@unmerged.ending, listing) is some(why) { lines.push("without merging, {why}") }
  lines
}

fn problem(ending: Ending, listing: Listing) -> Text? {
  match ending {
    :all_halted => none
    :out_of_cycles => "some cores hadn't halted at the cycle limit"
    :faulted(at) => {
      what = match at.fault {
        :divided_by_zero => "divided by 0"
        :bad_address(address) => "used address {address}, outside 0 to {memory_words - 1}"
        :bad_pause(cycles) => "asked for a pause of {cycles}, outside 0 to {longest_pause}"
      }

      "core {at.core} at {listing.place(at.position)} {what}"
    }
  }
}

pub fn Comparison.text(self, listing: Listing) -> Text uses nothing {
  claim never panics except [totals.too_large]

  sections = [
    describe_design(@design),
    describe_run("With merging", @merged, listing),
    describe_run("Without merging", @unmerged, listing),
    summary(@merged, @unmerged),
  ]

  sections.join("\n")
}

pub fn describe_design(design: Design) -> Text {
  layers = wiring.layers_for(design.cores)
  parts = [
    design.cores.with_noun("core", "cores"),
    layers.with_noun("layer", "layers"),
    "queues of {design.queue_size}",
    "room for {design.split_room.with_noun("split", "splits")}",
    "{design.memory_cycles.with_noun("cycle", "cycles")} at a bank",
  ]

  "{parts.join(", ")}\n"
}

pub fn heading(title: Str, ending: Ending, listing: Listing) -> Text {
  stopped = if problem(ending, listing) is some(why) { "Stopped: {why}\n" } else { "" }
  "== {title} ==\n{stopped}"
}

fn describe_run(title: Str, run: Run, listing: Listing) -> Text {
  heading(title, run.ending, listing)
    + "{results_table(run.results)}\n{memory_table(run.memory.value)}\n{layers_table(run)}"
}

fn results_table(results: [i32?]) -> Text {
  var rows = List<List<Text>>()
  for first in 0..results.size by values_per_row {
    cells = results[first..].first_items(values_per_row)
      .map(result => if result is some(n) { "{n}" } else { "-" })
    rows.push([span("core", first, cells.size)] + cells)
  }

  format_rows(rows)
}

// Leaves out the rows that are all 0.
fn memory_table(memory: [i32]) -> Text {
  var rows = List<List<Text>>()
  for first in 0..memory.size by values_per_row {
    words = memory[first..].first_items(values_per_row)
    if words.any(word => word != 0) {
      rows.push([span("word", first, words.size)] + words.map(word => "{word}"))
    }
  }

  if rows.is_empty() { "every word is 0\n" } else { format_rows(rows) }
}

fn span(noun: Str, first: Size, count: Size) -> Text {
  if count == 1 { "{noun} {first}:" } else { "{noun}s {first}-{first + count - 1}:" }
}

fn layers_table(run: Run) -> Text {
  var rows: List<List<Text>> = [
    ["", "", "most", "to memory:", "", "", "to cores:"],
    [
      "layer", "merges", "splits", "mean queue", "busiest", "longest", "mean queue", "busiest",
      "longest",
    ],
  ]

  queues = 1 << run.traffic.layers.size
  for index, layer in run.traffic.layers {
    rows.push(
      ["{index}", layer.merges.with_commas(), "{layer.most_splits}"]
        + length_cells(layer.to_memory, queues, run.cycles)
        + length_cells(layer.to_cores, queues, run.cycles)
    )
  }

  format_rows(rows)
}

fn length_cells(lengths: Lengths, queues: Int, cycles: Int) -> List<Text> {
  [
    ratio(lengths.total, queues.checked_mul(cycles) else totals.too_large()),
    ratio(lengths.busiest_total, cycles),
    "{lengths.longest}",
  ]
}

fn summary(merged: Run, unmerged: Run) -> Text {
  labels = [
    "", "cycles", "instructions", "requests", "  merged", "  served by memory", "shortest delay",
    "mean delay", "longest delay",
  ]
  left = ["merging"] + summary_cells(merged)
  right = ["no merging"] + summary_cells(unmerged)
  var text = "== Summary ==\n"
    + format_rows(List.filled_by(labels.size, i => [labels[i], left[i], right[i]]))
  if merged.ending == :all_halted and unmerged.ending == :all_halted {
    text.add("\nSpeedup from merging: {ratio(unmerged.cycles, merged.cycles)}\n")
  }

  text
}

fn summary_cells(run: Run) -> List<Text> {
  claim result.size == 8

  var merges = 0
  for layer in run.traffic.layers { totals.add(edit merges, layer.merges) }
  counts = [run.cycles, run.instructions, run.traffic.delays.count, merges, run.traffic.served]
  counts.map(count => count.with_commas()) + delay_cells(run.traffic.delays)
}

fn delay_cells(delays: Delays) -> List<Text> {
  if delays.count == 0 { return ["-", "-", "-"] }
  [delays.shortest.with_commas(), ratio(delays.total, delays.count), delays.longest.with_commas()]
}

pub fn ratio(above: Int, below: Int) -> Text { two_places(above, below, scale: 1) }

pub fn percentage(part: Int, whole: Int) -> Text { "{two_places(part, whole, scale: 100)}%" }

// Rounds the exact quotient, which a float wouldn't hold, with a half going up.
fn two_places(above: Int, below: Int, scale: u8) -> Text {
  hundredths = above.mul_div(100 * Int(scale), below, :half_up) else totals.too_large()
  "{(hundredths / 100).with_commas()}.{(hundredths % 100).zero_pad(2)}"
}

// Puts the first column on the left, and lines up the others as numbers.
pub fn format_rows(rows: [List<Text>]) -> Text {
  columns = rows.map(row => row.size).max() else 0
  unicode.format_table(rows, List.filled_by(columns, i => if i == 0 {
    Align.left
  } else {
    Align.right
  }))
}
