// Guesses another trader's chain from the doors that they have knocked on.
import ./board { Board, Deed }
import ./catalog { Item, Keeper, Trader }
import ./chains { Link, best_chain }
import ./notebook { Prospect }

// A visit says this much less about a trader's plans with each round that passes.
const fading = 0.85

// A guess any further ahead than this would be too wild to act on.
const max_links = 3

// `prospects` are the swaps that the snooper thinks possible.
pub fn guess_chain(board: Board, prospects: [Prospect], trader: Trader) -> List<Link> {
  links = prospects.filter_map(prospect => {
    deal = prospect.deal
    visit = try last_visit(board, trader, deal.keeper)
    if board.objection_at_cart(trader, deal.gets) is not none { return none }
    reservation = board.reservation(deal.gets)
    if reservation is not none and reservation?.trader != trader { return none }

    // A trader who has reserved a deal has as good as announced it.
    is_announced = reservation?.promised == deal.gives
    hope = if is_announced {
      1.0
    } else {
      prospect.odds.chance() * fading.powi(board.round - visit)
    }

    Link { deal, hope, turns: 1, reward: F64(deal.gets.worth - deal.gives.worth) }
  })

  best_chain(board.held_by(trader), min(max_links, board.turns_left(trader)), links)
}

// Returns the round in which the trader last called on the keeper.
fn last_visit(board: Board, trader: Trader, keeper: Keeper) -> Int? {
  board.history.last_where(event => event.trader == trader and host(event.deed) == keeper)?.round
}

fn host(deed: Deed) -> Keeper? {
  match deed {
    :asked(resident) => :resident(resident)
    :swapped(deal, _) | :reserved(deal) | :declined(deal) | :declined_to_hold(deal) => deal.keeper
    :waited => none
  }
}
