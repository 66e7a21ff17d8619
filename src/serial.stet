// What it means to serve requests one at a time. Only proofs use this module.
import ./requests { Request }
import ./wiring { Core }

// A request as its core sent it, and the reply that it gets.
pub spec data Turn { core: Core, request: Request, reply: i32 }

spec fn applied(request: Request, word: i32) -> i32 {
  match request.kind {
    :load => word
    :store => request.operand
    :add => word +% request.operand
  }
}

// What a word holds once these requests have been carried out in order.
pub spec fn word_after(order: [Turn], address: u16) -> i32 {
  last = order.last() else return 0
  word = word_after(order[..order.size - 1], address)
  if last.request.address == address { applied(last.request, word) } else { word }
}

// Each reply is what the requests before it left in its word.
pub spec fn is_serial(order: [Turn]) -> Bool {
  opaque
  every at, turn in order { turn.reply == word_after(order[..at], turn.request.address) }
}

// From this position on, the turn's core has this turn and no other.
pub spec fn is_only_turn(order: [Turn], since: Int, turn: Turn) -> Bool {
  0 <= since and any at in since..order.size {
    order[at] == turn
      and every other in since..order.size { other == at or order[other].core != turn.core }
  }
}

// A request travels for a *party*: itself, and all that have merged into it. Until it's served,
// each member's reply is counted from the word that memory will answer with.
pub spec fn stands_for(request: Request, party: [Turn]) -> Bool {
  opaque
  party.size > 0
    and party[0].reply == 0
    and (every turn in party {
      turn.request.kind == request.kind and turn.request.address == request.address
    })
    and if request.kind == :add {
      (every at in 1..party.size {
        party[at].reply == party[at - 1].reply +% party[at - 1].request.operand
      }) and request.operand == party[party.size - 1].reply +% party[party.size - 1].request.operand
    } else {
      party.size == 1 and party[0].request == request
    }
}

pub spec fn raised(party: [Turn], amount: i32) -> [Turn] {
  party.map(turn => Turn { ..turn, reply: turn.reply +% amount })
}

pub proof fn parties_join(kept: Request, first: [Turn], joining: Request, second: [Turn]) {
  require stands_for(kept, first), stands_for(joining, second)
  require kept.kind == :add, joining.kind == :add, kept.address == joining.address
  claim stands_for(
    Request { ..kept, operand: kept.operand +% joining.operand },
    first + raised(second, kept.operand),
  )
}

// Serving one request is the same as serving its whole party, one after another.
pub proof fn party_is_served(order: [Turn], request: Request, party: [Turn]) {
  require is_serial(order), stands_for(request, party)

  spec word = word_after(order, request.address)
  spec longer = order + raised(party, word)
  claim is_serial(longer)
  claim every address: u16 {
    word_after(longer, address)
      == if address == request.address {
        applied(request, word)
      } else {
        word_after(order, address)
      }
  }

  decreases party.size

  // By induction: the party without its last member stands for a smaller addition.
  last = party[party.size - 1]
  rest = party[..party.size - 1]
  if rest.size > 0 {
    party_is_served(order, Request { ..request, operand: last.reply }, rest)
  }
}
