// What a trader can work out from what they have asked and seen. You and your rivals reason alike.
import ./board { Board, Deal, Deed, View }
import ./catalog { Item, Keeper, Quality, Resident }
import ./rules { fits_answers, fits_evidence, is_in_character, peddler_gains }
import ./taste { Feeling, Taste, all_tastes }

// For each resident, in the order of `Resident.all`, the tastes that fit all the evidence.
pub type Notebook { suspects: List<List<Taste>> }

// Of the tastes that a keeper might have, how many would accept an offer.
pub data Odds { accepting: Int, total: Int }

// A swap that the evidence doesn't rule out.
pub data Prospect { deal: Deal, odds: Odds }

pub fn Odds.is_certain(self) -> Bool { @accepting == @total }

pub fn Odds.is_hopeless(self) -> Bool { @accepting == 0 }

pub fn Odds.chance(self) -> F64 { F64(@accepting) / F64(@total) }

pub spec fn Notebook.allows(self, resident: Resident, taste: Taste) -> Bool {
  @suspects.get(Int(resident)) is some(tastes) and tastes.has(taste)
}

pub fn Notebook.new(view: View) -> Notebook {
  // A taste is ruled out if it goes against something that was asked or seen, and only then.
  claim every resident: Resident {
    every taste: Taste {
      result.allows(resident, taste) == fits_evidence(view, resident, taste)
    }
  }

  var suspects: List<List<Taste>> = view.answers.map(answer => {
    if answer is some(taste) { [taste] } else { copy all_tastes }
  })

  for turn, event in view.board.history {
    invariant suspects.size == view.answers.size
    invariant every resident: Resident {
      every taste: Taste {
        (suspects.get(Int(resident)) is some(tastes) and tastes.has(taste))
          == (fits_answers(view, resident, taste) and every seen in view.board.history[..turn] {
            is_in_character(seen.deed, resident, taste)
          })
      }
    }

    if event.deed is :swapped(deal, _)
        | :reserved(deal)
        | :declined(deal)
        | :declined_to_hold(deal) {
      if deal.keeper is :resident(resident) {
        suspects[Int(resident)].retain(taste => explains(taste, event.deed))
      }
    }
  }

  Notebook { suspects }
}

// Returns whether a resident with this taste would have behaved as the town saw.
fn explains(taste: Taste, deed: Deed) -> Bool {
  match deed {
    :swapped(deal, remark) =>
      taste.accepts(deal.gives, deal.gets) and taste.remark(deal.gives, deal.gets) == remark
    :reserved(deal) => taste.accepts(deal.gives, deal.gets)
    :declined(deal) | :declined_to_hold(deal) => not taste.accepts(deal.gives, deal.gets)
    :asked(_) | :waited => true
  }
}

pub fn Notebook.odds(self, resident: Resident, gives: Item, gets: Item) -> Odds {
  claim result.is_certain() == every taste: Taste {
    if @allows(resident, taste) { taste.accepts(gives, gets) }
  }

  claim result.is_hopeless() == every taste: Taste {
    if @allows(resident, taste) { not taste.accepts(gives, gets) }
  }

  tastes = @suspects[Int(resident)]
  Odds { accepting: tastes.count(taste => taste.accepts(gives, gets)), total: tastes.size }
}

// Returns the odds that an object on a shelf can be had for another.
pub fn Notebook.odds_on(self, board: Board, gives: Item, gets: Item) -> Odds {
  // Nobody is ever in doubt about the peddler.
  claim if board.shelves.get(gets) == Keeper.peddler {
    result.is_certain() == peddler_gains(board, gives, gets)
      and result.is_hopeless() == not peddler_gains(board, gives, gets)
  }

  match board.keeper(gets) {
    :resident(resident) => @odds(resident, gives, gets)
    :peddler => Odds { accepting: if board.peddler.accepts(gives, gets) { 1 } else { 0 }, total: 1 }
  }
}

// Returns every swap that a trader could hope for, whoever holds the payment now.
pub fn Notebook.prospects(self, board: Board) -> List<Prospect> {
  var prospects = List<Prospect>()
  for gives in board.items() {
    for gets, keeper in board.shelves {
      if gets.worth < gives.worth { continue }
      odds = @odds_on(board, gives, gets)
      if not odds.is_hopeless() {
        prospects.push(Prospect { deal: Deal { keeper, gives, gets }, odds })
      }
    }
  }

  prospects
}

// Returns the quality that stirs this feeling in the resident, if the evidence leaves just one.
pub fn Notebook.known(self, resident: Resident, feeling: Feeling) -> Quality? {
  claim every quality: Quality {
    (result == quality) == every taste: Taste {
      if @allows(resident, taste) { taste.quality(feeling) == quality }
    }
  }

  tastes = @suspects[Int(resident)]
  quality = tastes[0].quality(feeling)
  if tastes.all(taste => taste.quality(feeling) == quality) { quality } else { none }
}
