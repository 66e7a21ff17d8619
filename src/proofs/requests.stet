// Why the claims on Requests stay true.
//
// Each request in flight has a *seat* for its turn. It starts in a party of its own. A merge puts
// the joiner's party after the keeper's, and a bank puts a whole party at the end of the order. So
// every reply is settled once it has been served, and splitting only has to find it again.
part of requests

// Where a request's turn is: in an outbound leader's party, or with no leader, in the order.
spec data Seat { leader: Core?, at: Int, reply: i32 }

// The last part says that a core has had no turn since it asked, other than the one in its seat.
spec fn is_seated(
  entries: [Entry; max_lines],
  asked: [Asked?],
  seats: [Seat],
  order: [Turn],
) -> Bool {
  require asked.size == max_lines, seats.size == max_lines

  (every core: Core {
    if asked[core] is some(latest) {
      has_seat(entries, order, core, latest, seats[core]) and agrees_with_seat(entries, seats, core)
    } else {
      entries[core].phase == :idle and seats[core].leader is none
    }
  })
    and (every core: Core {
      if entries[core].phase == :outbound { leads_party(entries, seats, core) }
    })
    and every at, turn in order {
      asked[turn.core] is some(latest)
        and (at < latest.since or (seats[turn.core].leader is none and seats[turn.core].at == at))
    }
}

// The turn in a core's seat is its own request.
spec fn has_seat(
  entries: [Entry; max_lines],
  order: [Turn],
  core: Core,
  asked: Asked,
  seat: Seat,
) -> Bool {
  turn = Turn { core, request: asked.request, reply: seat.reply }
  0 <= asked.since <= order.size
    and if seat.leader is some(leader) {
      entries[leader].phase == :outbound
        and 0 <= seat.at < entries[leader].party.size
        and entries[leader].party[seat.at] == turn
    } else {
      asked.since <= seat.at < order.size and order[seat.at] == turn
    }
}

// The reply in a core's seat is the one that the code will give it.
spec fn agrees_with_seat(entries: [Entry; max_lines], seats: [Seat], core: Core) -> Bool {
  require seats.size == max_lines

  entry = entries[core]
  seat = seats[core]
  match entry.phase {
    :outbound => seat.leader == core and seat.reply == 0
    :merged => seat.leader == seats[entry.split.link.keeper].leader
      and seat.reply == seats[entry.split.link.keeper].reply +% entry.split.offset
    :returning | :idle => seat.leader is none and seat.reply == entry.reply
  }
}

spec fn leads_party(entries: [Entry; max_lines], seats: [Seat], leader: Core) -> Bool {
  require seats.size == max_lines

  serial.stands_for(entries[leader].request, entries[leader].party)
    and every at, turn in entries[leader].party {
      seats[turn.core].leader == leader and seats[turn.core].at == at
    }
}

// Moves a leader's party to the end of another party, or of the order.
spec fn reseated(seats: [Seat], leader: Core, start: Seat) -> [Seat] {
  seats.map(seat => if seat.leader == leader {
    Seat { leader: start.leader, at: start.at + seat.at, reply: seat.reply +% start.reply }
  } else {
    seat
  })
}

// Whose stack a split is in, and how many are below it.
pub spec data Link { keeper: Core, depth: Int }

spec fn Entry.waits_in(self, switch: Switch) -> Bool {
  @phase == :merged and @split.switch == switch
}

spec fn is_stacked(entries: [Entry; max_lines], joiner: Core) -> Bool {
  link = entries[joiner].split.link
  stack = entries[link.keeper].joiners
  if entries[joiner].phase == :merged {
    0 <= link.depth < stack.size and stack[link.depth] == joiner
  } else {
    true
  }
}

spec fn has_whole_stack(entries: [Entry; max_lines], keeper: Core) -> Bool {
  stack = entries[keeper].joiners
  entries[keeper].last_joiner == stack.last()
    and (entries[keeper].phase != :idle or stack.size == 0)
    and every depth, joiner in stack {
      entries[joiner].phase == :merged
        and entries[joiner].split.link == Link { keeper, depth }
        and entries[joiner].split.earlier_joiner == stack[..depth].last()
    }
}
