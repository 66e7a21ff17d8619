// Why the claims on Requests stay true.
//
// Each request in flight has a *seat* for its turn. It starts in a party of its own. A merge puts
// the joiner's party after the keeper's, and a bank puts a whole party at the end of the order. So
// every reply is settled once it has been served, and splitting only has to find it again.
part of requests

// Where a request's turn is: in an outbound leader's party, or with no leader, in the order.
spec data Seat { leader: Core?, at: Int, reply: i32 }

// The last part says that a core has had no turn since it asked, other than the one in its seat.
spec fn is_seated(slots: [Slot; max_lines], asked: [Asked?], seats: [Seat], order: [Turn]) -> Bool {
  require asked.size == max_lines, seats.size == max_lines

  (every core: Core {
    if asked[core] is some(latest) {
      has_seat(slots, order, core, latest, seats[core]) and agrees_with_seat(slots, seats, core)
    } else {
      slots[core].phase == :idle and seats[core].leader is none
    }
  })
    and (every core: Core {
      if slots[core].phase == :outbound { leads_party(slots, seats, core) }
    })
    and every at, turn in order {
      asked[turn.core] is some(latest)
        and (at < latest.since or (seats[turn.core].leader is none and seats[turn.core].at == at))
    }
}

// The turn in a core's seat is its own request.
spec fn has_seat(
  slots: [Slot; max_lines],
  order: [Turn],
  core: Core,
  asked: Asked,
  seat: Seat,
) -> Bool {
  turn = Turn { core, request: asked.request, reply: seat.reply }
  0 <= asked.since <= order.size
    and if seat.leader is some(leader) {
      slots[leader].phase == :outbound
        and 0 <= seat.at < slots[leader].party.size
        and slots[leader].party[seat.at] == turn
    } else {
      asked.since <= seat.at < order.size and order[seat.at] == turn
    }
}

// The reply in a core's seat is the one that the code will give it.
spec fn agrees_with_seat(slots: [Slot; max_lines], seats: [Seat], core: Core) -> Bool {
  require seats.size == max_lines

  slot = slots[core]
  seat = seats[core]
  match slot.phase {
    :outbound => seat.leader == core and seat.reply == 0
    :merged => seat.leader == seats[slot.split.link.keeper].leader
      and seat.reply == seats[slot.split.link.keeper].reply +% slot.split.offset
    :returning | :idle => seat.leader is none and seat.reply == slot.reply
  }
}

spec fn leads_party(slots: [Slot; max_lines], seats: [Seat], leader: Core) -> Bool {
  require seats.size == max_lines

  serial.stands_for(slots[leader].request, slots[leader].party)
    and every at, turn in slots[leader].party {
      seats[turn.core].leader == leader and seats[turn.core].at == at
    }
}

// Moves a leader's party to the end of another party, or of the order.
spec fn reseated(seats: [Seat], leader: Core, start: Seat) -> [Seat] {
  seats.map(seat => if seat.leader == leader {
    Seat { leader: start.leader, at: start.at + seat.at, reply: seat.reply +% start.reply }
  } else {
    seat
  })
}

// Whose stack a split is in, and how many are below it.
pub spec data Link { keeper: Core, depth: Int }

spec fn Slot.waits_in(self, switch: Switch) -> Bool {
  @phase == :merged and @split.switch == switch
}

spec fn is_stacked(slots: [Slot; max_lines], joiner: Core) -> Bool {
  link = slots[joiner].split.link
  stack = slots[link.keeper].joiners
  if slots[joiner].phase == :merged {
    0 <= link.depth < stack.size and stack[link.depth] == joiner
  } else {
    true
  }
}

spec fn has_whole_stack(slots: [Slot; max_lines], keeper: Core) -> Bool {
  stack = slots[keeper].joiners
  slots[keeper].last_joiner == stack.last()
    and (slots[keeper].phase != :idle or stack.size == 0)
    and every depth, joiner in stack {
      slots[joiner].phase == :merged
        and slots[joiner].split.link == Link { keeper, depth }
        and slots[joiner].split.earlier_joiner == stack[..depth].last()
    }
}
