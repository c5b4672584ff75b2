// How a computer trader chooses a move. It's given only its own view, and never the market.
import ./board { Deal, Move, View, round_count, rounds_per_day }
import ./catalog { Item, Trader }
import ./chains { Link, best_chain }
import ./notebook { Notebook, Odds }

pub data Temperament {
  // It makes an offer without asking first, if the chance is at least this.
  nerve: F64,
  // It asks about the second link of a chain before it takes the first.
  looks_ahead: Bool,
}

table temperament(trader: Trader) -> Temperament {
  :magpie      => Temperament { nerve: 0.3, looks_ahead: false }
  :fox or :you => Temperament { nerve: 0.6, looks_ahead: false }
  :tortoise    => Temperament { nerve: 1.0, looks_ahead: true }
}

// What winning outright is worth, beyond the house itself.
const victory_reward = 5.0

// A swap that the notebook doesn't rule out.
type Prospect { deal: Deal, odds: Odds }

type Mind { view: View, temperament: Temperament, notebook: Notebook, prospects: List<Prospect> }

pub fn choose(take view: View) -> Move {
  require view.trader == view.board.mover and not view.board.is_over()

  mind = Mind.new(view)
  mind.pursue(mind.plan())
}

fn Mind.new(take view: View) -> Mind {
  notebook = Notebook.new(view)
  var prospects = List<Prospect>()
  for gives in view.board.items() {
    for gets, resident in view.board.shelves {
      if gets.worth < gives.worth { continue }
      odds = notebook.odds(resident, gives, gets)
      if not odds.is_hopeless() {
        prospects.push(Prospect { deal: Deal { resident, gives, gets }, odds })
      }
    }
  }

  Mind { temperament: temperament(view.trader), notebook, prospects, view }
}

fn Mind.turns_left(self) -> Size { round_count - @view.board.round }

fn Mind.odds(self, deal: Deal) -> Odds { @notebook.odds(deal.resident, deal.gives, deal.gets) }

fn Mind.dares(self, odds: Odds) -> Bool {
  odds.chance() >= @temperament.nerve or @turns_left() == 1
}

// Returns how many rounds must pass before someone else's reservation frees this object.
fn Mind.delay(self, trader: Trader, item: Item) -> Int {
  board = @view.board
  held = board.reservation(item) else return 0
  if held.trader == trader { 0 } else { (held.last_day + 1) * rounds_per_day - board.round }
}

fn gain(deal: Deal) -> F64 {
  F64(deal.gets.worth - deal.gives.worth) + if deal.gets == :house { victory_reward } else { 0.0 }
}

fn Mind.plan(self) -> List<Link> {
  links = @prospects.map(prospect => {
    delay = @delay(@view.trader, prospect.deal.gets)

    // The root allows for the other doors that can be tried if this one stays shut.
    hope = prospect.odds.chance().sqrt()
    Link {
      deal: prospect.deal,
      hope: if delay > 0 { hope / 4.0 } else { hope },
      turns: delay + if @dares(prospect.odds) { 1 } else { 2 },
      reward: gain(prospect.deal),
    }
  })

  best_chain(@view.board.held_by(@view.trader), @turns_left(), links)
}

// Returns the move that takes the chain forward.
fn Mind.pursue(self, chain: [Link]) -> Move {
  first = chain.first()?.deal else return :wait

  // A link can only be in doubt if its resident hasn't been asked.
  doubt = chain.first_where(link => not @odds(link.deal).is_certain())?.deal
  if @delay(@view.trader, first.gets) > 0 {
    return if doubt is some(deal) { :ask(deal.resident) } else { :wait }
  }

  if not @dares(@odds(first)) { return :ask(first.resident) }
  if @temperament.looks_ahead and doubt is some(deal) and chain.get(1)?.deal == deal {
    return :ask(deal.resident)
  }

  :trade(first.gets)
}
