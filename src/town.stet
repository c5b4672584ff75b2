// Makes a town from a seed, drawing again until the race is fair and worth running.
import random { Rng }
import ./board { Deal }
import ./catalog { Item, Keeper, Resident, resident_count }
import ./market { Market, Tastes }
import ./taste { Taste, all_tastes }

pub type RivalCount = Int where 1 <= it <= 3

pub data Town {
  market: Market,
  // A shortest chain from the paper clip to the house, for the ending to give away.
  shortcut: List<Deal>,
}

// Every trinket starts exactly this many swaps from the house.
pub const swaps_to_house = 5

// The worths of the objects that the residents start with, two each. The low rungs are wider,
// since every trader needs one at the same time.
const rungs = [2, 2, 2, 3, 3, 3, 4, 4, 4, 5, 5, 6, 6, 7, 7, 8, 8, 9, 9, 10, 10, 11, 11, 13]

// A few dead ends make it pay to ask ahead, and more would make the game a lottery.
const max_dead_ends = 4

type Layout { shelves: Map<Item, Keeper>, tastes: Tastes }

// If no rival interferes, these swaps lead from `start` to the house. Each is for an object that's
// still on its shelf, is no trade down, and suits its owner, who is a resident.
spec fn is_chain(shelves: Map<Item, Keeper>, tastes: Tastes, start: Item, chain: [Deal]) -> Bool {
  (chain.last()?.gets else start) == :house and every at, deal in chain {
    deal.gives == (if at == 0 { start } else { chain[at - 1].gets })
      and shelves.get(deal.gets) == deal.keeper
      and deal.gives.worth <= deal.gets.worth
      and deal.keeper is :resident(resident)
      and tastes[Int(resident)].accepts(deal.gives, deal.gets)
      and every earlier in 0..at { chain[earlier].gets != deal.gets }
  }
}

spec fn is_five_swap_chain(market: Market, start: Item, chain: [Deal]) -> Bool {
  chain.size == 5 and is_chain(market.board.shelves, market.real_tastes(), start, chain)
}

pub fn generate(seed: Int, rivals: RivalCount) -> Town {
  claim result.market.board.mover == :you
  claim result.market.board.hands.size == rivals + 1 and result.market.board.hands[0] == :paper_clip

  // Every trinket has a chain to the house, and the one that the ending gives away is real.
  claim every trinket in result.market.board.hands {
    any chain: List<Deal> { is_five_swap_chain(result.market, trinket, chain) }
  }

  claim is_five_swap_chain(result.market, :paper_clip, result.shortcut)

  var rng = random.new(seed)
  var others = Item.all.filter(item => item.worth == 1 and item != :paper_clip)
  rng.shuffle(edit others)
  var trinkets: List<Item> = [:paper_clip]
  trinkets.extend(others[..rivals])

  loop {
    layout = draw_layout(edit rng)
    routes = layout.routes(trinkets)
    if layout.is_fair(routes, trinkets) {
      shelves = stock_the_cart(layout.shelves)
      prove every start, route in routes { is_chain(shelves, layout.tastes, start, route) }
      return Town {
        market: Market.new(trinkets, shelves, layout.tastes),
        shortcut: routes.get(:paper_clip) else panic("a fair town has a way to the house"),
      }
    }
  }
}

// Gives the peddler what the residents have left. That takes no random draw and comes after the
// routes are found, so she changes neither a town's residents nor its chains.
fn stock_the_cart(shelves: Map<Item, Keeper>) -> Map<Item, Keeper> {
  claim every item, keeper in shelves { result.get(item) == keeper }

  var stocked = shelves
  for item in Item.all {
    if 2 <= item.worth <= 9 and not shelves.has(item) { stocked[item] = :peddler }
  }

  stocked
}

fn draw_layout(edit rng: Rng) -> Layout {
  var objects = List<Item>()
  for same_worth in rungs.chunks_by(worth => worth) {
    objects.append(
      rng.sample(Item.all.filter(item => item.worth == same_worth[0]), same_worth.size)
    )
  }

  rng.shuffle(edit objects)
  var layout = Layout { shelves: Map(), tastes: [all_tastes[0]; resident_count] }
  for index, resident in Resident.all {
    owned = objects[2 * index..2 * index + 2]
    for item in owned { layout.shelves[item] = :resident(resident) }
    layout.tastes[index] = draw_taste(edit rng, owned)
  }

  layout
}

// Nobody starts with what they adore, since they would hardly ever part with it.
fn draw_taste(edit rng: Rng, owned: [Item]) -> Taste {
  loop {
    taste = all_tastes[rng.below(all_tastes.size)]
    if not owned.any(item => item.has(taste.adores)) { return taste }
  }
}

fn Layout.deal(self, gives: Item, gets: Item) -> Deal? {
  :resident(resident) = try @shelves.get(gets) else return none
  if gets.worth < gives.worth or not @tastes[Int(resident)].accepts(gives, gets) { return none }
  Deal { keeper: :resident(resident), gives, gets }
}

// Returns a shortest chain to the house from each object that has one, searching back from the
// house.
fn Layout.routes(self, trinkets: [Item]) -> Map<Item, List<Deal>> {
  claim every start, route in result { is_chain(@shelves, @tastes, start, route) }

  objects = @shelves.keys() + trinkets
  var routes = Map<Item, List<Deal>>(), frontier = Deque<Item>()
  routes[:house] = []
  frontier.push_back(:house)
  while frontier.pop_front() is some(gets) {
    invariant @are_sound(routes)

    rest = routes.get(gets) else panic("the frontier has only objects with routes")
    for gives in objects {
      invariant @are_sound(routes) and routes.get(gets) == rest

      if not routes.has(gives) and @deal(gives, gets) is some(deal) {
        routes[gives] = [deal] + rest
        frontier.push_back(gives)
      }
    }
  }

  routes
}

// A route passes only through objects whose own routes were found before it, so none comes up
// twice.
spec fn Layout.are_sound(self, routes: Map<Item, List<Deal>>) -> Bool {
  every start, route in routes {
    is_chain(@shelves, @tastes, start, route)
      and every deal in route { deal.gets != start and routes.has(deal.gets) }
  }
}

// No trader starts ahead, and each has a choice of first steps, since rivals will take some.
fn Layout.is_fair(self, routes: Map<Item, List<Deal>>, trinkets: [Item]) -> Bool {
  @shelves.count((item, _) => not routes.has(item)) <= max_dead_ends
    and routes.count((_, route) => route.size == 1) >= 2
    and trinkets.all(trinket => {
      routes.get(trinket)?.size == swaps_to_house
        and routes.count((next, _) => @deal(trinket, next) is not none) >= 3
    })
}
