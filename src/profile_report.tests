import ./assembler

// No machine would give these figures. They all differ, so that none can stand in for another.
fn made_up_profile() -> Profile {
  first = Tally { requests: 2000, cycles: 24_000, merged: 1200, missed: 3400, longest_delay: 1013 }
  second = Tally { requests: 8, cycles: 97, merged: 3, missed: 5, longest_delay: 21 }
  Profile {
    core_cycles: 80_000,
    by_instruction: [
      Cost { runs: 2001, cycles: 24_001, tally: first },
      Cost { runs: 11, cycles: 100, tally: second },
      Cost { runs: 1649, cycles: 1649 },
    ],
    idle_cycles: 54_250,
    by_word: [second, Tally {}, first],
  }
}

const source = "\n".repeat(998) + "top:\t faa r1 ,\t[2],   r1 ; hot\n faa r1, [0], r1\t\nhalt\tr1"

// 100 of 80,000 is 0.125%, and 97 over 8 is 12.125. Both ties round up.
test "each of an instruction's figures is in its own place" {
  expect instruction_table(made_up_profile(), assembler.assemble_listing(source)) == """
    line    runs  cycles    share  merged  missed  mean delay  longest delay  instruction
    999    2,001  24,001   30.00%   1,200   3,400       12.00          1,013  top: faa r1 , [2], r1
    1000      11     100    0.13%       3       5       12.13             21  faa r1, [0], r1
    1001   1,649   1,649    2.06%       -       -           -              -  halt r1
    idle       -  54,250   67.81%       -       -           -              -
    total  3,661  80,000  100.00%   1,203   3,405       12.00          1,013

    """
}

test "a byte program's rows have numbers from 0, and only names" {
  lines = instruction_table(made_up_profile(), Listing { code: assembler.assemble(source) }).lines()
  expect lines[..4].map(line => "{line.cut(' ').0} {line.cut_last(' ').1 else ""}")
    == ["number instruction", "0 faa", "1 faa", "2 halt"]
}

test "each of a word's figures is in its own place, and an unused word has no row" {
  expect word_table(made_up_profile(), each(2, 3, 65_536)) == """
    word  requests  cycles   share  merged  missed  mean delay  longest delay
    2        2,000  24,000  30.00%   1,200   3,400       12.00          1,013
    0            8      97   0.12%       3       5       12.13             21

    """
}

test "the lower word wins a tie, and the words that aren't listed are gathered" {
  var by_word = List.filled(memory_words, Tally {})
  by_word[3] = Tally { requests: 1, cycles: 30, merged: 1, missed: 2, longest_delay: 30 }
  by_word[9] = Tally { requests: 4, cycles: 40, merged: 2, missed: 4, longest_delay: 11 }
  for word in [1000, 65_535] {
    by_word[word] = Tally { requests: 2, cycles: 50, longest_delay: 25 }
  }

  expect word_table(Profile { ..made_up_profile(), core_cycles: 200, by_word }, 2) == """
    word    requests  cycles   share  merged  missed  mean delay  longest delay
    1000           2      50  25.00%       0       0       25.00             25
    65535          2      50  25.00%       0       0       25.00             25
    others         5      70  35.00%       3       6       14.00             30

    """
}

test "with no requests, there's no table by word" {
  expect word_table(Profile { ..made_up_profile(), by_word: [Tally {}] }, 10) == "no requests\n"
}

// Whether a figure is the quotient to two places, with a half going up.
fn is_rounded(figure: Str, above: i128, below: i128) -> Bool {
  (whole, some(places)) = figure.replace(",", "").cut('.') else return false
  hundredths = i128("{whole}{places}".to_int() else return false)
  places.size == 2 and -below < 2 * (hundredths * below - 100 * above) <= below
}

// 256 cores for 10^15 cycles is about 2^58.
type Total = Int where 1 <= it <= 1 << 58
type Hundredths = Int where 0 <= it < 10_000

// Drawn totals seldom give a half, so this also tries the parts that are nearest to one.
test "every mean and share is the exact quotient, rounded" (
  drawn: Total,
  other: Total,
  hundredths: Hundredths,
) {
  for whole in [drawn, drawn.round_up(20_000), ((1 << 58) - drawn + 1).round_up(20_000)] {
    half = whole / 20_000 * (2 * hundredths + 1)
    for part in [other % whole, whole, max(half - 1, 0), half, half + 1] {
      expect is_rounded(cycle_cells(part, whole)[1].trim_suffix("%"), 100 * i128(part), whole)

      requests = whole.ceil_div(100)
      expect is_rounded(tally_cells(Tally { requests, cycles: part })[2], part, requests)
      expect is_rounded(report.ratio(part, requests), part, requests)
    }
  }
}
