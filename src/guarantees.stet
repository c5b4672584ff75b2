// Rules that take several modules to keep. Nothing calls these lemmas, and they hold for every town
// and every moment of a game.
import ./catalog { Item, Resident, Trader }
import ./market { Market }
import ./notebook { Notebook }
import ./rules { did_ask }
import ./taste { Feeling }

// A quality that the notes name is the one that the resident really feels that way about.
pub proof fn notes_name_only_facts(
  market: Market,
  trader: Trader,
  resident: Resident,
  feeling: Feeling,
) {
  claim if Notebook.new(market.view(trader)).known(resident, feeling) returns named {
    truth = market.taste(resident).quality(feeling)
    named == truth or (named is none and not did_ask(market.board, trader, resident))
  }
}

// An offer that the notes call certain is accepted, and one that they call hopeless is refused.
// After a question, every offer to that resident is one or the other.
pub proof fn certainties_come_true(
  market: Market,
  trader: Trader,
  resident: Resident,
  gives: Item,
  gets: Item,
) {
  claim if Notebook.new(market.view(trader)).odds(resident, gives, gets) returns odds {
    is_accepted = market.taste(resident).accepts(gives, gets)
    (is_accepted or not odds.is_certain())
      and (not is_accepted or not odds.is_hopeless())
      and if did_ask(market.board, trader, resident) { odds.is_certain() or odds.is_hopeless() }
  }
}
