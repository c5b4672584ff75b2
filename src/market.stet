// The referee. It alone knows the residents' tastes, and it alone changes the board.
import ./board { Board, Deal, Deed, Event, Move }
import ./catalog { Item, Resident, Trader, resident_count }
import ./taste { Taste }

// In the order of `Resident.all`.
pub type Tastes = [Taste; resident_count]

pub type Market { pub readonly board: Board, tastes: Tastes }
  claim Int(@board.mover) < @board.hands.size <= Trader.all.size
  // No object has two owners. The shelves give each object one resident at most.
  claim are_apart(@board.hands, @board.shelves)

  claim every method {
    // Tastes stay fixed.
    @tastes == old @tastes
  }

  claim every method {
    // No object appears or vanishes.
    every item: Item { is_owned(@board, item) == is_owned(old @board, item) }
  }

  claim every method {
    // No trader is ever worse off, and none but the mover gains or loses anything.
    @board.hands.size == old @board.hands.size and every seat, was in old @board.hands {
      @board.hands[seat].worth >= was.worth
        and (@board.hands[seat] == was or seat == Int(old @board.mover))
    }
  }

  claim every method {
    // A resident parts with an object only for one that they like more.
    every item, resident in old @board.shelves {
      @board.shelves.get(item) == resident or is_repaid(old self, self, resident, item)
    }
  }

spec fn is_owned(board: Board, item: Item) -> Bool {
  board.hands.has(item) or board.shelves.has(item)
}

spec fn is_repaid(before: Market, after: Market, resident: Resident, lost: Item) -> Bool {
  taste = before.tastes[Int(resident)]
  any gained in before.board.hands {
    after.board.shelves.get(gained) == resident and taste.value(gained) > taste.value(lost)
  }
}

fn are_apart(hands: [Item], shelves: Map<Item, Resident>) -> Bool {
  every seat, item in hands {
    not shelves.has(item) and every other in 0..seat { hands[other] != item }
  }
}

pub fn Market.new(hands: [Item], shelves: Map<Item, Resident>, tastes: Tastes) -> Market {
  require 1 <= hands.size <= Trader.all.size
  require are_apart(hands, shelves)

  Market { board: Board { hands, shelves }, tastes }
}

// Takes the mover's turn, and returns what the town saw. Fails with an Objection.
pub fn Market.play(edit self, move: Move) -> Event {
  // A move that can't be tried costs nothing.
  claim fails == ((old @board).objection(move) is not none)
  claim if fails { identical(self, old self) }
  claim if succeeds { @board.history == old @board.history + [result] }

  // An offer that may be made is accepted exactly when the resident gains by it.
  claim if succeeds and move is :trade(wanted) and (old @board.shelves).get(wanted) is some(owner) {
    (@board.held_by(old @board.mover) == wanted)
      == @tastes[Int(owner)].accepts((old @board).held_by(old @board.mover), wanted)
  }

  if @board.objection(move) is some(objection) { fail objection }

  deed: Deed = match move {
    :ask(resident) => :asked(resident)
    :trade(wanted) => @offer(wanted)
    :wait => :waited
  }

  event = Event { round: @board.round, trader: @board.mover, deed }
  @board.history.push(event)
  @pass_turn()
  event
}

fn Market.offer(edit self, wanted: Item) -> Deed {
  proved require wanted.worth >= @board.held_by(@board.mover).worth

  resident = @board.shelves.get(wanted) else panic("an offer is for a resident's object")
  deal = Deal { resident, gives: @board.held_by(@board.mover), gets: wanted }
  taste = @tastes[Int(resident)]
  if not taste.accepts(deal.gives, deal.gets) { return :declined(deal) }

  remark = taste.remark(deal.gives, deal.gets) else panic("a resident who gains has a reason")
  _ = @board.shelves.swap_remove(deal.gets)
  @board.shelves[deal.gives] = resident
  @board.hands[Int(@board.mover)] = deal.gets
  :swapped(deal, remark)
}

fn Market.pass_turn(edit self) {
  next_seat = Int(@board.mover) + 1
  if next_seat < @board.hands.size {
    @board.mover = Trader.all[next_seat]
  } else {
    @board.mover = :you
    @board.round += 1
  }
}
