// Towns, moves and helpers for the tests of several modules.
import random { Rng }
import ./board { Board, Move }
import ./catalog { Item, Keeper, Resident, resident_count }
import ./game { Game }
import ./market { Market, Tastes }
import ./report { Reporter }
import ./taste { Taste, all_tastes }
import ./town { Town }

pub fn village_tastes() -> Tastes {
  var tastes = [Taste { adores: :noisy, likes: :speedy, hates: :shiny }; resident_count]
  tastes[Int(Resident.agatha)] = Taste { adores: :shiny, likes: :spooky, hates: :antique }
  tastes[Int(Resident.barnaby)] = Taste { adores: :tasty, likes: :antique, hates: :noisy }
  tastes[Int(Resident.cordelia)] = Taste { adores: :tasty, likes: :cozy, hates: :spooky }
  tastes[Int(Resident.dmitri)] = Taste { adores: :spooky, likes: :noisy, hates: :cozy }
  tastes
}

pub fn shelves_of(owners: [(Item, Resident)], cart: [Item] = []) -> Map<Item, Keeper> {
  var shelves = Map<Item, Keeper>()
  for (item, resident) in owners { shelves[item] = :resident(resident) }
  for item in cart { shelves[item] = :peddler }
  shelves
}

// One chain leads from the paper clip or the candy skull to the house: Agatha's fruitcake,
// Barnaby's beehive, Cordelia's pipe organ. Esme's tuba is out of everyone's reach at first.
pub fn village(hands: [Item] = [:paper_clip, :candy_skull], cart: [Item] = []) -> Market {
  owners: List<(Item, Resident)> = [
    (:fruitcake, :agatha),
    (:honey_jar, :agatha),
    (:beehive, :barnaby),
    (:pipe_organ, :cordelia),
    (:house, :dmitri),
    (:tuba, :esme),
  ]
  Market.new(hands, shelves_of(owners, cart), village_tastes())
}

pub fn random_tastes(edit rng: Rng) -> Tastes {
  var tastes = [all_tastes[0]; resident_count]
  for edit taste in tastes { taste = all_tastes[rng.below(all_tastes.size)] }
  tastes
}

// Returns a generated town with new tastes, which the test then knows.
pub fn random_town(edit rng: Rng, rivals: town.RivalCount) -> (Market, Tastes) {
  tastes = random_tastes(edit rng)
  start = town.generate(rng.below(1_000_000), rivals).market.board
  (Market.new(start.hands, start.shelves, tastes), tastes)
}

// Two residents share six cheap objects, so the traders are always calling at the same doors. The
// peddler has two more.
pub fn cramped_town(edit rng: Rng, rivals: town.RivalCount) -> Board {
  var shelves = Map<Item, Keeper>()
  for at, item in rng.sample(Item.all.filter(item => 2 <= item.worth <= 5), 8) {
    shelves[item] = if at < 6 { :resident(Resident.all[at % 2]) } else { :peddler }
  }

  Board { hands: copy Item.all[..rivals + 1], shelves }
}

pub fn after(take market: Market, moves: [Move]) -> Market {
  for move in moves { _ = market.play(move) }
  market
}

// Everyone waits until the round begins. Thursday morning is round 6.
pub fn wait_until(take market: Market, round: Int) -> Market {
  while market.board.round < round { _ = market.play(:wait) }
  market
}

// Everyone waits until the race is over.
pub fn wait_out(take market: Market) -> Market {
  while not market.board.is_over() { _ = market.play(:wait) }
  market
}

// Picks a move that may be tried, favoring objects close enough in worth to be had.
pub fn random_move(board: Board, edit rng: Rng) -> Move {
  held = board.held_by(board.mover)
  nearby = board.shelves.keys().filter(item => item.worth <= held.worth + 3)
  loop {
    wanted = rng.choice(nearby) else return :wait
    promised = rng.choice(nearby + [held]) else return :wait
    move: Move = match rng.below(12) {
      0 => :wait
      1 => :ask(Resident.all[rng.below(resident_count)])
      2..=6 => :reserve(wanted, promised)
      else => :trade(wanted)
    }

    if board.objection(move) is none { return move }
  }
}

pub fn game_at(take market: Market) -> Game { Game.new(Town { market, shortcut: [] }) }

pub fn your_screens(market: Market) -> Reporter { Reporter.new(market.view(:you)) }

// Puts the text on one line, with one space between its words.
pub fn unwrapped(text: Str) -> Text { text.words().list().join(" ") }

// Splits a row of a printed table.
pub fn cells(row: Str) -> List<Text> {
  row.split_text("  ").filter(cell => not cell.is_blank()).map(cell => "{cell.trim()}")
}
