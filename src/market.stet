// The referee. It alone knows the residents' tastes, and it alone changes the board.
import ./board {
  Board, Deal, Deed, Event, Move, Reservation, View, last_day_reserved, rounds_per_day,
}
import ./catalog { Item, Keeper, Resident, Trader, resident_count }
import ./peddler { Peddler }
import ./rules {
  accounts_for, did_ask, did_swap_at_cart, fits_evidence, in_force, is_about, is_allowed,
  is_cart_swap, is_free_at_cart, is_in_character, may_collect, value_to_peddler,
}
import ./taste { Remark, Taste, all_tastes }

// In the order of `Resident.all`.
pub type Tastes = [Taste; resident_count]

pub type Market { pub readonly board: Board, tastes: Tastes }
  claim @board.round >= 0
  claim Int(@board.mover) < @board.hands.size <= Trader.all.size
  // No object has two owners. The shelves give each object one keeper at most.
  claim are_apart(@board.hands, @board.shelves)
  // A reserved object is with a keeper who will take what was promised for it.
  claim every item, reservation in @board.reservations {
    @board.shelves.get(item) is some(owner)
      and gains(@board, @tastes, owner, reservation.promised, item)
      and reservation.promised.worth <= item.worth
  }

  // Nobody swaps with the peddler before Thursday, or more than once.
  claim every turn, event in @board.history {
    if is_cart_swap(event, event.trader) {
      event.round >= 6
        and every earlier in 0..turn { not is_cart_swap(@board.history[earlier], event.trader) }
    }
  }

  // Her rules never stand between a trader and what she's holding for them.
  claim every item: Item {
    if @board.shelves.get(item) == Keeper.peddler and in_force(@board, item) is some(reservation) {
      is_free_at_cart(@board, reservation.trader, item)
    }
  }

  // Every taste is one that the notes allow for, and the residents have always acted on theirs.
  claim every taste in @tastes { all_tastes.has(taste) }
  claim every event in @board.history {
    every resident: Resident {
      is_in_character(event.deed, resident, @tastes[Int(resident)])
    }
  }

  claim every method {
    // Tastes stay fixed.
    @tastes == old @tastes and @board.peddler == old @board.peddler
  }

  claim every method {
    // No object appears or vanishes.
    every item: Item { is_owned(@board, item) == is_owned(old @board, item) }
  }

  claim every method {
    // No trader is ever worse off, and none but the mover gains or loses anything.
    @board.hands.size == old @board.hands.size and every seat, was in old @board.hands {
      @board.hands[seat].worth >= was.worth
        and (@board.hands[seat] == was or seat == Int(old @board.mover))
    }
  }

  claim every method {
    // A keeper parts with an object only for one that they like more.
    every item, keeper in old @board.shelves {
      @board.shelves.get(item) == keeper or is_repaid(old self, self, keeper, item)
    }
  }

  claim every method {
    // What the peddler takes in stays with her.
    every item, keeper in old @board.shelves {
      if keeper == :peddler and not @board.peddler.stock.has(item) {
        @board.shelves.get(item) == keeper
      }
    }
  }

  claim every method {
    // Until it expires, a reservation stands and its object stays put, unless its holder collects.
    every item, reservation in old @board.reservations {
      if old @board.round < (reservation.last_day + 1) * rounds_per_day {
        (@board.reservations.get(item) == reservation
            and @board.shelves.get(item) == (old @board.shelves).get(item))
          or @board.hands.get(Int(reservation.trader)) == item
      }
    }
  }

  claim every method {
    // Nothing can hurry the clock, and so bring a reservation's end forward.
    old @board.round <= @board.round <= old @board.round + 1
  }

  // Those that are left out are the private steps of `play`.
  claim every method except [offer, reserve, pass_turn] {
    // Nothing happens off the record, and the record is never rewritten.
    identical(@board, old @board)
      or (@board.history.last() is some(event)
        and @board.history == old @board.history + [event]
        and accounts_for(event, old @board, @board))
  }

// Other modules can name the real tastes in a claim, but not in their code.
pub spec fn Market.real_tastes(self) -> Tastes { @tastes }

pub spec fn Market.taste(self, resident: Resident) -> Taste { @tastes[Int(resident)] }

spec fn is_owned(board: Board, item: Item) -> Bool {
  board.hands.has(item) or board.shelves.has(item)
}

spec fn gains(board: Board, tastes: Tastes, keeper: Keeper, gained: Item, lost: Item) -> Bool {
  match keeper {
    :resident(resident) => tastes[Int(resident)].value(gained) > tastes[Int(resident)].value(lost)
    :peddler => value_to_peddler(board, gained) > value_to_peddler(board, lost)
  }
}

spec fn is_repaid(before: Market, after: Market, keeper: Keeper, lost: Item) -> Bool {
  before.board.hands.get(Int(before.board.mover)) is some(gained)
    and after.board.shelves.get(gained) == keeper
    and gains(before.board, before.tastes, keeper, gained, lost)
}

fn are_apart(hands: [Item], shelves: Map<Item, Keeper>) -> Bool {
  every seat, item in hands {
    not shelves.has(item) and every other in 0..seat { hands[other] != item }
  }
}

pub fn Market.new(hands: [Item], shelves: Map<Item, Keeper>, tastes: Tastes) -> Market {
  require 1 <= hands.size <= Trader.all.size
  require are_apart(hands, shelves)
  require every taste in tastes { all_tastes.has(taste) }
  claim identical(result.real_tastes(), tastes)
  claim result.board.hands == hands and identical(result.board.shelves, shelves)

  // The peddler's stock is what she starts with.
  claim every item: Item {
    result.board.peddler.stock.has(item) == (shelves.get(item) == Keeper.peddler)
  }

  // You move first, on Monday morning.
  claim result.board.mover == :you and result.board.round == 0
  claim result.board.history.is_empty() and result.board.reservations.is_empty()

  stock = Item.all.filter(item => shelves.get(item) == Keeper.peddler)
  Market { board: Board { hands, shelves, peddler: Peddler { stock } }, tastes }
}

// The view has the public board and the answers to this trader's questions, and nothing else.
pub spec fn Market.shows(self, trader: Trader, view: View) -> Bool {
  view.trader == trader
    and identical(view.board, @board)
    and view.answers.size == resident_count
    and every resident: Resident {
      view.answers[Int(resident)]
        == if did_ask(@board, trader, resident) { some(@taste(resident)) } else { none }
    }
}

// This is the only way for a whole taste to leave the market.
pub fn Market.view(self, trader: Trader) -> View {
  claim @shows(trader, result)

  // No evidence ever points away from the truth.
  claim every resident: Resident { fits_evidence(result, resident, @taste(resident)) }

  answers: List<Taste?> = Resident.all.map(resident => {
    if @board.has_asked(trader, resident) { some(@tastes[Int(resident)]) } else { none }
  })

  View { trader, board: @board, answers }
}

// Takes the mover's turn, and returns what the town saw. Fails with an Objection.
pub fn Market.play(edit self, move: Move) -> Event {
  // A move that can't be tried costs nothing.
  claim fails == ((old @board).objection(move) is not none)
  claim succeeds == is_allowed(old @board, move)
  claim if fails { identical(self, old self) }
  claim if succeeds { @board.history == old @board.history + [result] }

  // The event is the move that was made, and is exactly what happened to the board. That covers
  // who is on record as having asked, and a new reservation's terms.
  claim if succeeds { is_about(result, move, old @board) }
  claim if succeeds { accounts_for(result, old @board, @board) }

  // The traders take turns in the order of their seats, and then the next round begins.
  claim if succeeds {
    if Int(old @board.mover) + 1 < @board.hands.size {
      Int(@board.mover) == Int(old @board.mover) + 1 and @board.round == old @board.round
    } else {
      @board.mover == :you and @board.round == old @board.round + 1
    }
  }

  // An offer that may be made is accepted exactly when the keeper gains by it.
  claim if succeeds and move is :trade(wanted) and (old @board.shelves).get(wanted) is some(owner) {
    (@board.held_by(old @board.mover) == wanted)
      == gains(@board, @tastes, owner, (old @board).held_by(old @board.mover), wanted)
  }

  // So is a request for a reservation.
  claim if succeeds
      and move is :reserve(wanted, promised)
      and @board.shelves.get(wanted) is some(owner) {
    (result.deed is :reserved(_)) == gains(@board, @tastes, owner, promised, wanted)
  }

  // Whoever comes back in time with what they promised gets what they reserved.
  claim if move is :trade(wanted) and may_collect(old @board, wanted) {
    succeeds and @board.held_by(old @board.mover) == wanted
  }

  if @board.objection(move) is some(objection) { fail objection }

  // Of all that the rules ask of an offer, this is what the claims on the cart rest on.
  spec before = @board
  prove if move is :trade(wanted) and before.is_on_cart(wanted) {
    is_free_at_cart(before, before.mover, wanted)
  }

  deed: Deed = match move {
    :ask(resident) => :asked(resident)
    :trade(wanted) => @offer(wanted)
    :reserve(wanted, promised) => @reserve(wanted, promised)
    :wait => :waited
  }

  event = Event { round: @board.round, trader: @board.mover, deed }

  // A swap with the peddler ends its own reservation, and leaves the others on her cart.
  prove if event.deed is :swapped(deal, _) and deal.keeper == :peddler {
    is_free_at_cart(before, event.trader, deal.gets) and every item: Item {
      if @board.is_on_cart(item) and in_force(@board, item) is some(reservation) {
        item != deal.gets and before.is_on_cart(item) and in_force(before, item) == reservation
      }
    }
  }

  // Whoever has just swapped with the peddler was free to, and she now holds nothing for them.
  prove if is_cart_swap(event, event.trader) {
    @board.round >= 6 and not did_swap_at_cart(@board, event.trader) and every item: Item {
      if @board.shelves.get(item) == Keeper.peddler
          and in_force(@board, item) is some(reservation) {
        reservation.trader != event.trader
      }
    }
  }

  @board.history.push(event)
  @pass_turn()
  event
}

fn Market.accepts(self, deal: Deal) -> Bool {
  match deal.keeper {
    :resident(resident) => @tastes[Int(resident)].accepts(deal.gives, deal.gets)
    :peddler => @board.peddler.accepts(deal.gives, deal.gets)
  }
}

fn Market.remark(self, deal: Deal) -> Remark? {
  :resident(resident) = deal.keeper else return none
  remark = @tastes[Int(resident)].remark(deal.gives, deal.gets)
  some(remark else panic("a resident who gains has a reason"))
}

fn Market.offer(edit self, wanted: Item) -> Deed {
  proved require wanted.worth >= @board.held_by(@board.mover).worth
  proved require if @board.reservation(wanted) is some(reservation) {
    reservation.trader == @board.mover
  }

  deal = Deal { keeper: @board.keeper(wanted), gives: @board.held_by(@board.mover), gets: wanted }
  if not @accepts(deal) { return :declined(deal) }

  remark = @remark(deal)
  _ = @board.reservations.swap_remove(deal.gets)
  _ = @board.shelves.swap_remove(deal.gets)
  @board.shelves[deal.gives] = deal.keeper
  @board.hands[Int(@board.mover)] = deal.gets
  :swapped(deal, remark)
}

fn Market.reserve(edit self, wanted: Item, promised: Item) -> Deed {
  proved require wanted.worth >= promised.worth
  proved require @board.reservation(wanted) is none
  proved require if @board.is_on_cart(wanted) { is_free_at_cart(@board, @board.mover, wanted) }

  deal = Deal { keeper: @board.keeper(wanted), gives: promised, gets: wanted }
  if not @accepts(deal) { return :declined_to_hold(deal) }

  @board.reservations[wanted] = Reservation {
    trader: @board.mover,
    promised,
    last_day: last_day_reserved(@board.round),
  }

  :reserved(deal)
}

fn Market.pass_turn(edit self) {
  next_seat = Int(@board.mover) + 1
  if next_seat < @board.hands.size {
    @board.mover = Trader.all[next_seat]
  } else {
    @board.mover = :you
    @board.round += 1
  }
}
