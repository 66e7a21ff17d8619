import ./samples { addition }

fn in_flight(room: Room, sent: [Request]) -> Requests {
  var requests = Requests(room)
  for core, request in sent { requests.begin(u8(core), request) }
  requests
}

test "two merged pairs merge again, and split in the opposite order" {
  var requests =
    in_flight(1, [addition(7, 1), addition(7, 20), addition(7, 300), addition(7, 4000)])
  requests.begin(9, Request { kind: :store, address: 7, operand: 50_000 })
  requests.serve(9)
  expect requests.merge(0, 1, 10) and requests.merge(2, 3, 11) and requests.merge(0, 2, 12)

  requests.serve(0)
  expect requests.memory.value[7] == 54_321
  expect requests.next_split(0, 10) is none and requests.next_split(0, 12) == 2

  requests.split(0, 2)
  requests.split(0, 1)
  requests.split(2, 3)
  for core, expected in [50_000, 50_001, 50_021, 50_321] {
    requests.finish(u8(core))
    expect requests.reply_to(u8(core)) == expected
  }

  expect requests.splits_held.all(held => held == 0)
}

test "only additions to one address merge" {
  other = each(
    addition(8, 1),
    addition(7 + 256, 1),
    Request { kind: :load, address: 7, operand: 0 },
    Request { kind: :store, address: 7, operand: 1 },
  )

  var requests = in_flight(4, [addition(7, 1), other])
  expect not requests.merge(0, 1, 0) and not requests.merge(1, 0, 0)
}

test "a full switch merges nothing until a split frees a place" {
  var requests = in_flight(1, [addition(7, 1); 4])
  expect requests.merge(0, 1, 0) and not requests.merge(2, 3, 0)

  requests.serve(0)
  requests.split(0, 1)
  expect requests.merge(2, 3, 0)
}
