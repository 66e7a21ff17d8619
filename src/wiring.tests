test "the network is the smallest that has a line for each core" {
  expect [1, 2, 3, 4, 5, 128, 129, 256].map(cores => layers_for(cores)) == [1, 1, 2, 2, 3, 7, 8, 8]
}

test "a request from core 5 reaches bank 2, one bit at a time" {
  expect bank_of(26, 3) == 2
  expect steer(5, 0, 2) == 4 and steer(4, 1, 2) == 6 and steer(6, 2, 2) == 2
}

test "each switch has two lines and a number of its own" {
  var lines = Map<Switch, Int>()
  for layer in 0..max_layers {
    for line in 0..max_lines {
      expect switch_at(u8(line), layer) == switch_at(partner(u8(line), layer), layer)
      lines.increment(switch_at(u8(line), layer))
    }
  }

  expect lines.all((_, count) => count == 2)
}
