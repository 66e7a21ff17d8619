// Profiles a program with and without merging, and shows where each run's cycles went.
import parallel
import unicode { Align }
import ./listing { Listing, blank }
import ./machine
import ./network { Cycles, Design }
import ./profile { Cost, Profile, Tally }
import ./program { Program }
import ./report { Comparison }
import ./requests { memory_words }
import ./totals

pub type WordCount = Int where 1 <= it <= memory_words

pub data Profiles { runs: Comparison, merged: Profile, unmerged: Profile }

pub spec fn Profiles.are_of(self, code: Program) -> Bool {
  @merged.by_instruction.size == code.instructions.size
    and @unmerged.by_instruction.size == code.instructions.size
}

pub fn compare(code: Program, design: Design, max_cycles: Cycles?) -> Profiles uses nothing {
  claim result.are_of(code)

  both = parallel.map(report.both_designs(design), each => machine.profile(code, each, max_cycles))
  Profiles {
    runs: Comparison { design, merged: both[0].run, unmerged: both[1].run },
    merged: both[0].profile,
    unmerged: both[1].profile,
  }
}

pub fn Profiles.text(self, listing: Listing, words: WordCount) -> Text uses nothing {
  proved require @are_of(listing.code)
  claim never panics except [totals.too_large]

  sections = [
    report.describe_design(@runs.design),
    report.heading("With merging", @runs.merged.ending, listing) + tables(@merged, listing, words),
    report.heading("Without merging", @runs.unmerged.ending, listing)
      + tables(@unmerged, listing, words),
  ]

  sections.join("\n")
}

fn tables(profile: Profile, listing: Listing, words: WordCount) -> Text {
  require profile.by_instruction.size == listing.code.instructions.size

  "{instruction_table(profile, listing)}\n{word_table(profile, words)}"
}

const tally_headings: List<Text> = ["merged", "missed", "mean delay", "longest delay"]

fn instruction_table(profile: Profile, listing: Listing) -> Text {
  require profile.by_instruction.size == listing.code.instructions.size

  whole = profile.core_cycles
  first_heading: Text = if listing.lines.is_empty() { "number" } else { "line" }
  var rows: List<List<Text>> = [
    [first_heading, "runs", "cycles", "share"] + tally_headings + ["instruction"],
  ]
  var total = Cost { cycles: profile.idle_cycles }
  for position, cost in profile.by_instruction {
    (number, text) = describe_instruction(listing, position)
    rows.push([number] + cost_cells(cost, whole) + [text])
    total.add(cost)
  }

  rows.push(["idle", "-"] + cycle_cells(profile.idle_cycles, whole) + tally_cells(Tally {}))
  rows.push(["total"] + cost_cells(total, whole))

  // The last column is text, and those that have no alignment go on the left.
  unicode.format_table(rows, [Align.left] + List.filled(3 + tally_headings.size, Align.right))
}

// Returns the first and the last cell of an instruction's row.
fn describe_instruction(listing: Listing, position: Size) -> (Text, Text) {
  require position < listing.code.instructions.size

  if listing.lines.get(position) is some(line) {
    ("{line.number}", line.text.split_in(blank).filter(word => not word.is_empty()).join(" "))
  } else {
    ("{position}", listing.code.instructions[position].op.mnemonic)
  }
}

fn word_table(profile: Profile, words: WordCount) -> Text {
  var used = List<(Int, Tally)>()
  for word, tally in profile.by_word {
    if tally.requests > 0 { used.push((word, tally)) }
  }

  if used.is_empty() { return "no requests\n" }
  used.sort_with((a, b) => a.1.cycles > b.1.cycles)  // It's stable, so the lower word wins a tie.

  var rows: List<List<Text>> = [["word", "requests", "cycles", "share"] + tally_headings]
  var others = Tally {}
  for rank, (word, tally) in used {
    if rank < words {
      rows.push(word_row("{word}", tally, profile.core_cycles))
    } else {
      others.add(tally)
    }
  }

  if used.size > words { rows.push(word_row("others", others, profile.core_cycles)) }
  report.format_rows(rows)
}

fn word_row(label: Str, tally: Tally, whole: Int) -> List<Text> {
  [label, tally.requests.with_commas()] + cycle_cells(tally.cycles, whole) + tally_cells(tally)
}

fn cost_cells(cost: Cost, whole: Int) -> List<Text> {
  [cost.runs.with_commas()] + cycle_cells(cost.cycles, whole) + tally_cells(cost.tally)
}

fn cycle_cells(cycles: Int, whole: Int) -> List<Text> {
  [cycles.with_commas(), report.percentage(cycles, whole)]
}

fn tally_cells(tally: Tally) -> List<Text> {
  if tally.requests == 0 { return ["-", "-", "-", "-"] }
  [
    tally.merged.with_commas(),
    tally.missed.with_commas(),
    report.ratio(tally.cycles, tally.requests),
    tally.longest_delay.with_commas(),
  ]
}
