// The rules of NOTES.md, stated for the claims to use. None of this runs.
// It's written apart from the code that it judges, so that one slip can't change both.
import ./board { Board, Deal, Deed, Event, Move, Objection, Reservation, View }
import ./catalog { Item, Keeper, Resident, Trader }
import ./taste { Taste, all_tastes }

// The race lasts for fourteen rounds, or until someone has the house.
pub spec fn is_running(board: Board) -> Bool { board.round < 14 and not board.hands.has(:house) }

pub spec fn hand(board: Board, trader: Trader) -> Item? { board.hands.get(Int(trader)) }

pub spec fn did_ask(board: Board, trader: Trader, resident: Resident) -> Bool {
  any event in board.history { event.trader == trader and event.deed == :asked(resident) }
}

pub spec fn is_refusal(event: Event, trader: Trader, resident: Resident) -> Bool {
  event.trader == trader and match event.deed {
    :declined(deal) | :declined_to_hold(deal) => deal.keeper == :resident(resident)
    :asked(_) | :swapped(_, _) | :reserved(_) | :waited => false
  }
}

// The resident has refused the trader, who has asked them neither before nor since.
pub spec fn is_offended(board: Board, resident: Resident, trader: Trader) -> Bool {
  not did_ask(board, trader, resident)
    and any event in board.history { is_refusal(event, trader, resident) }
}

// The object's owner isn't a resident who is offended at the mover.
spec fn may_haggle(board: Board, item: Item) -> Bool {
  if board.shelves.get(item) is some(:resident(owner)) {
    not is_offended(board, owner, board.mover)
  }
}

spec fn did_reserve(board: Board, trader: Trader, item: Item) -> Bool {
  any event in board.history {
    event.trader == trader and event.deed is :reserved(deal) and deal.gets == item
  }
}

pub spec fn is_cart_swap(event: Event, trader: Trader) -> Bool {
  event.trader == trader and event.deed is :swapped(deal, _) and deal.keeper == :peddler
}

pub spec fn did_swap_at_cart(board: Board, trader: Trader) -> Bool {
  any event in board.history { is_cart_swap(event, trader) }
}

// A day has two rounds, and a reservation holds through both rounds of its last day.
pub spec fn in_force(board: Board, item: Item) -> Reservation? {
  reservation = board.reservations.get(item) else return none
  if board.round < (reservation.last_day + 1) * 2 { reservation } else { none }
}

// She values her stock at its worth less 3, and anything else at its worth.
pub spec fn value_to_peddler(board: Board, item: Item) -> Int {
  item.worth - if board.peddler.stock.has(item) { 3 } else { 0 }
}

pub spec fn peddler_gains(board: Board, gives: Item, gets: Item) -> Bool {
  value_to_peddler(board, gives) - value_to_peddler(board, gets) >= 1
}

// No trader swaps down, and the peddler isn't offered what she would refuse.
spec fn may_offer(board: Board, gives: Item, gets: Item) -> Bool {
  gets.worth >= gives.worth
    and if board.shelves.get(gets) == Keeper.peddler { peddler_gains(board, gives, gets) }
}

// It's Thursday or later, the trader has their swap, and the peddler holds nothing else for them.
pub spec fn is_free_at_cart(board: Board, trader: Trader, item: Item) -> Bool {
  board.round >= 6 and not did_swap_at_cart(board, trader) and every other: Item {
    if board.shelves.get(other) == Keeper.peddler and in_force(board, other) is some(reservation) {
      other == item or reservation.trader != trader
    }
  }
}

// The object is with a keeper who will deal with the mover, and isn't holding it for anyone else.
spec fn is_available(board: Board, item: Item) -> Bool {
  board.shelves.has(item)
    and not board.hands.has(item)
    and (board.shelves.get(item) != Keeper.peddler or is_free_at_cart(board, board.mover, item))
    and if in_force(board, item) is some(reservation) { reservation.trader == board.mover }
}

spec fn may_promise(board: Board, held: Item, promised: Item, wanted: Item) -> Bool {
  promised == held
    or (is_available(board, promised)
      and promised.worth >= held.worth
      and board.shelves.get(promised) != board.shelves.get(wanted))
}

// These are all the moves that the mover may spend a turn on.
pub spec fn is_allowed(board: Board, move: Move) -> Bool {
  held = hand(board, board.mover) else return false
  is_running(board) and match move {
    :wait => true
    :ask(resident) => not did_ask(board, board.mover, resident)
    :trade(wanted) => is_available(board, wanted)
      and may_offer(board, held, wanted)
      and (may_haggle(board, wanted) or may_collect(board, wanted))
    :reserve(wanted, promised) => is_available(board, wanted)
      and may_haggle(board, wanted)
      and in_force(board, wanted) is none
      and not did_reserve(board, board.mover, wanted)
      and may_offer(board, promised, wanted)
      and may_promise(board, held, promised, wanted)
  }
}

// The mover is back in time, with what they promised for the object.
pub spec fn may_collect(board: Board, item: Item) -> Bool {
  is_running(board)
    and in_force(board, item) is some(reservation)
    and reservation.trader == board.mover
    and hand(board, board.mover) == reservation.promised
}

// What the objection says of the board is so.
pub spec fn is_true_of(objection: Objection, board: Board) -> Bool {
  match objection {
    :game_over => not is_running(board)
    :already_asked(resident) => did_ask(board, board.mover, resident)
    :not_in_town(item) => not board.shelves.has(item) and not board.hands.has(item)
    :held_by_trader(item, trader) => hand(board, trader) == item
    :trading_down(gives, gets) => gets.worth < gives.worth
    :is_reserved(item, reservation) => in_force(board, item) == reservation
    :reserved_before(item) => did_reserve(board, board.mover, item)
    :same_owner(item, keeper) => board.shelves.get(item) == keeper
    :cart_not_open => board.round < 6
    :had_swap => did_swap_at_cart(board, board.mover)
    :one_at_a_time(item, reservation) => board.shelves.get(item) == Keeper.peddler
      and in_force(board, item) == reservation
      and reservation.trader == board.mover
    :no_gain(gives, gets) => board.shelves.get(gets.item) == Keeper.peddler
      and gives.value == value_to_peddler(board, gives.item)
      and gets.value == value_to_peddler(board, gets.item)
      and gives.value <= gets.value
    :offended(resident) => is_offended(board, resident, board.mover)
  }
}

// The event is about the move that the mover made, with the keeper who owned what they wanted.
pub spec fn is_about(event: Event, move: Move, board: Board) -> Bool {
  event.trader == board.mover and event.round == board.round and match move {
    :wait => event.deed == :waited
    :ask(resident) => event.deed == :asked(resident)
    :trade(wanted) => event.deed is :swapped(deal, _) | :declined(deal)
      and deal.gets == wanted
      and hand(board, board.mover) == deal.gives
      and board.shelves.get(wanted) == deal.keeper
    :reserve(wanted, promised) => event.deed is :reserved(deal) | :declined_to_hold(deal)
      and deal.gets == wanted
      and deal.gives == promised
      and board.shelves.get(wanted) == deal.keeper
  }
}

// The event is all that happened to the objects and the reservations between these two boards.
pub spec fn accounts_for(event: Event, before: Board, after: Board) -> Bool {
  match event.deed {
    :swapped(deal, _) => is_swap(event.trader, deal, before, after)
      and not after.reservations.has(deal.gets)
      and keeps_other_reservations(deal.gets, before, after)
    :reserved(deal) => moves_nothing(before, after)
      and after.reservations.get(deal.gets) is some(made)
      and made.trader == event.trader
      and made.promised == deal.gives
      and made.last_day == min(event.round / 2 + 1, 6)
      and keeps_other_reservations(deal.gets, before, after)
    :asked(_) | :declined(_) | :declined_to_hold(_) | :waited =>
      moves_nothing(before, after) and identical(after.reservations, before.reservations)
  }
}

// The deal's two objects have changed places, and every other is where it was.
spec fn is_swap(trader: Trader, deal: Deal, before: Board, after: Board) -> Bool {
  hand(before, trader) == deal.gives
    and before.shelves.get(deal.gets) == deal.keeper
    and after.hands == before.hands.with_item_at(Int(trader), deal.gets)
    and after.shelves.get(deal.gives) == deal.keeper
    and not after.shelves.has(deal.gets)
    and every item: Item {
      item == deal.gives or item == deal.gets or after.shelves.get(item) == before.shelves.get(item)
    }
}

spec fn moves_nothing(before: Board, after: Board) -> Bool {
  after.hands == before.hands and identical(after.shelves, before.shelves)
}

spec fn keeps_other_reservations(changed: Item, before: Board, after: Board) -> Bool {
  every item: Item {
    item == changed or after.reservations.get(item) == before.reservations.get(item)
  }
}

// If the deed involves this resident, it's what they would do with this taste.
pub spec fn is_in_character(deed: Deed, resident: Resident, taste: Taste) -> Bool {
  match deed {
    :swapped(deal, remark) => deal.keeper != :resident(resident)
      or (taste.accepts(deal.gives, deal.gets) and taste.remark(deal.gives, deal.gets) == remark)
    :reserved(deal) => deal.keeper != :resident(resident) or taste.accepts(deal.gives, deal.gets)
    :declined(deal) | :declined_to_hold(deal) =>
      deal.keeper != :resident(resident) or not taste.accepts(deal.gives, deal.gets)
    :asked(_) | :waited => true
  }
}

// For all that the trader has been told, the resident might have this taste.
pub spec fn fits_answers(view: View, resident: Resident, taste: Taste) -> Bool {
  answer = view.answers.get(Int(resident)) else return false
  if answer is some(told) { taste == told } else { all_tastes.has(taste) }
}

// The same, for all that they have been told and seen.
pub spec fn fits_evidence(view: View, resident: Resident, taste: Taste) -> Bool {
  fits_answers(view, resident, taste)
    and every event in view.board.history { is_in_character(event.deed, resident, taste) }
}
