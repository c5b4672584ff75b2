// Rules that take several modules to keep. Nothing calls these functions, and they hold for every
// town and every moment of a game.
import ./board { Event, Move }
import ./catalog { Item, Resident, Trader }
import ./market { Market }
import ./notebook { Notebook }
import ./rules { did_ask, hand, is_offended, is_refusal, is_running }
import ./taste { Feeling }

// A quality that the notes name is the one that the resident really feels that way about.
pub proof fn notes_name_only_facts(
  market: Market,
  trader: Trader,
  resident: Resident,
  feeling: Feeling,
) {
  claim if Notebook.new(market.view(trader)).known(resident, feeling) returns named {
    truth = market.taste(resident).quality(feeling)
    named == truth or (named is none and not did_ask(market.board, trader, resident))
  }
}

// An offer that the notes call certain is accepted, and one that they call hopeless is refused.
// After a question, every offer to that resident is one or the other.
pub proof fn certainties_come_true(
  market: Market,
  trader: Trader,
  resident: Resident,
  gives: Item,
  gets: Item,
) {
  claim if Notebook.new(market.view(trader)).odds(resident, gives, gets) returns odds {
    is_accepted = market.taste(resident).accepts(gives, gets)
    (is_accepted or not odds.is_certain())
      and (not is_accepted or not odds.is_hopeless())
      and if did_ask(market.board, trader, resident) { odds.is_certain() or odds.is_hopeless() }
  }
}

// A trader is shown just the same, whatever the tastes of those whom they haven't asked.
pub proof fn unasked_tastes_are_hidden(one: Market, other: Market, trader: Trader) {
  require identical(one.board, other.board)
  require every resident: Resident {
    if did_ask(one.board, trader, resident) { one.taste(resident) == other.taste(resident) }
  }

  claim identical(one.view(trader), other.view(trader))
}

// A turn tells the town nothing of anyone's tastes, beyond one resident's yes or no and their
// remark at a swap: two towns that agree on that much see the same event. `Market.play` claims that
// the event accounts for the new board.
pub fn a_turn_shows_only_its_answer(
  take one: Market,
  take other: Market,
  move: Move,
) -> ProofOnly<Bool> fails nothing {
  claim result

  spec are_alike = identical(one.board, other.board) and answer_alike(one, other, move)
  first: Event? = one.play(move) catch _ { none }
  second: Event? = other.play(move) catch _ { none }
  proof_only(not are_alike or first == second)
}

spec fn answer_alike(one: Market, other: Market, move: Move) -> Bool {
  held = hand(one.board, one.board.mover) else return true
  (gives, gets) = match move {
    :trade(wanted) => (held, wanted)
    :reserve(wanted, promised) => (promised, wanted)
    :ask(_) | :wait => return true
  }

  some(:resident(owner)) = one.board.shelves.get(gets) else return true
  (first, second) = (one.taste(owner), other.taste(owner))
  first.accepts(gives, gets) == second.accepts(gives, gets)
    and if move is :trade(_) and first.accepts(gives, gets) {
      first.remark(gives, gets) == second.remark(gives, gets)
    }
}

// Only a refusal that used a turn gives offense, and only between that resident and that trader,
// who hasn't asked them. Nothing ends it but that trader's question.
pub fn only_a_refusal_offends(
  take market: Market,
  move: Move,
  resident: Resident,
  trader: Trader,
) -> ProofOnly<Bool> fails nothing {
  claim result

  spec before = market.board
  played: Event? = market.play(move) catch _ { none }
  spec is_refused = played is some(event) and is_refusal(event, trader, resident)
  spec is_asking = played is not none and before.mover == trader and move == :ask(resident)
  proof_only(
    is_offended(market.board, resident, trader)
      == if is_offended(before, resident, trader) {
        not is_asking
      } else {
        is_refused and not did_ask(before, trader, resident)
      }
  )
}

// Nobody is shut out: while the race is on, a trader may always ask a resident whom they have
// offended, and that ends it.
pub fn asking_ends_an_offense(take market: Market, resident: Resident) -> ProofOnly<Bool>
    fails nothing {
  claim result

  spec trader = market.board.mover
  spec is_shut_out = is_running(market.board) and is_offended(market.board, resident, trader)
  played: Event? = market.play(:ask(resident)) catch _ { none }
  proof_only(
    not is_shut_out or (played is not none and not is_offended(market.board, resident, trader))
  )
}
