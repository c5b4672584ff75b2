import random { Rng }
import ./catalog { Resident, resident_count }
import ./market { Market }
import ./samples {
  after, cramped_town, random_move, random_tastes, random_town, shelves_of, village, village_tastes,
  wait_until,
}
import ./taste { Taste }
import ./town

fn next_move(market: Market) -> Move { decide(market.view(market.board.mover)) }

// Returns Magpie's next move, after you have waited.
fn magpie_move(take market: Market) -> Move { next_move(after(market, [:wait])) }

test "a rival follows a chain that it has learned" {
  var market = village()
  for resident in [Resident.agatha, :barnaby, :cordelia, :dmitri] {
    market = after(market, [:wait, :ask(resident)])
  }

  for item in [Item.fruitcake, :beehive, :pipe_organ, :house] {
    _ = market.play(:wait)
    expect next_move(market) == :trade(item)
    _ = market.play(:trade(item))
  }
}

test "each rival has its own way" {
  // The pig has about a two in five chance of buying the organ.
  expect next_move(after(village([:paper_clip, :truffle_pig]), [:wait])) == :trade(:pipe_organ)
  three = village([:paper_clip, :candy_skull, :truffle_pig])
  expect next_move(after(three, [:wait, :wait])) == :ask(:cordelia)

  // Tortoise knows that it can have the fruitcake, and first checks where that leads.
  four = village([:darned_sock, :spinning_top, :candy_skull, :paper_clip])
  waits = List.filled(3, Move.wait)
  expect next_move(after(four, waits + [Move.ask(:agatha)] + waits)) is :ask(_)
}

test "on the last turn there's no point in asking" {
  expect next_move(wait_until(village(), round_count - 1)) is :trade(_)
}

// `play` fails, and so does the test, if a rival tries what isn't allowed.
test "rivals keep the rules, whatever the player does" {
  rivals: town.RivalCount = each(1..=3)
  seed = each(0..8)
  var market = town.generate(seed, rivals).market, rng = random.new(seed)
  while not market.board.is_over() {
    is_player = market.board.mover == :you
    _ = market.play(if is_player { random_move(market.board, edit rng) } else { next_move(market) })
  }

  expect market.board.hands[1..].any(item => item.worth > 1)
}

// The game would crash on a rival's move that isn't allowed. Random play makes many reservations,
// and reaches corners that the rivals' own play seldom does.
test "a rival's move is allowed, wherever it finds itself" (seed: Int, rivals: town.RivalCount) {
  var rng = random.new(seed)
  (start, _) = random_town(edit rng, rivals)
  var market = start
  while not market.board.is_over() {
    if rng.below(10) == 0 { expect market.board.objection(next_move(market)) is none }
    _ = market.play(random_move(market.board, edit rng))
  }
}

test "a rival doesn't try for an object that's held for someone else" {
  shelves = shelves_of([(:fruitcake, :agatha)])
  start = Market.new([:paper_clip, :candy_skull], shelves, village_tastes())
  market = after(start, [:wait, :ask(:agatha), :reserve(:fruitcake, :paper_clip)])
  expect next_move(market) == :wait
}

test "Fox takes whichever of two equal objects you seem to want" {
  (resident, item) = each((Resident.agatha, Item.doorknob), (Resident.barnaby, Item.honey_jar))
  shelves = shelves_of([(:doorknob, :agatha), (:honey_jar, :barnaby)])
  tastes = [Taste { adores: :spooky, likes: :handy, hates: :noisy }; resident_count]
  start = Market.new([:paper_clip, :darned_sock, :candy_skull], shelves, tastes)
  scouted = after(start, [:wait, :wait, :ask(:agatha), :wait, :wait, :ask(:barnaby)])
  market = after(scouted, [:ask(resident), :wait])
  expect decide(market.view(:fox)) == :trade(item)
}

test "a rival reserves a later link, but only if you seem to want it" {
  scouted =
    after(village([:cheese_wheel, :candy_skull]), [:wait, :ask(:agatha), :wait, :ask(:barnaby)])
  expect next_move(after(scouted, [:wait])) == :trade(:fruitcake)
  expect next_move(after(scouted, [:ask(:barnaby)])) == :reserve(:beehive, :fruitcake)
}

test "Fox reserves the house when you seem about to win" {
  scouted = after(village([:ghost_ship, :darned_sock, :candy_skull]), [:wait, :wait, :ask(:dmitri)])
  expect next_move(after(scouted, [:ask(:dmitri), :wait])) == :reserve(:house, :pipe_organ)
  expect next_move(after(scouted, [:wait, :wait])) is not :reserve(_, _)
}

test "a rival's move doesn't depend on tastes that it hasn't asked about" (seed: Int) {
  var rng = random.new(seed)
  var tastes = random_tastes(edit rng)
  tastes[Int(Resident.agatha)] = village_tastes()[Int(Resident.agatha)]
  board = village().board
  other_town = Market.new(board.hands, board.shelves, tastes)
  moves: List<Move> = [:ask(:barnaby), :ask(:agatha), :ask(:cordelia)]
  expect decide(after(other_town, moves).view(:magpie))
    == decide(after(village(), moves).view(:magpie))
}

test "Fox doesn't pass up the house to spite you" {
  // Fox knows that its organ buys the house, and also the ghost ship that you have asked about.
  shelves = shelves_of([(:ghost_ship, :agatha), (:house, :dmitri)])
  var tastes = village_tastes()
  tastes[Int(Resident.agatha)] = Taste { adores: :noisy, likes: :shiny, hates: :antique }
  var market = Market.new([:carousel, :darned_sock, :pipe_organ], shelves, tastes)
  market = after(market, [:wait, :wait, :ask(:dmitri), :wait, :wait, :ask(:agatha)])
  expect next_move(after(market, [:ask(:agatha), :wait])) == :trade(:house)
}

test "Fox doesn't spend its last turn on blocking you, when you have none left" {
  start = village([:ghost_ship, :darned_sock, :candy_skull])
  scouted = after(start, [:wait, :wait, :ask(:dmitri), :wait, :wait, :ask(:agatha)])
  market = wait_until(scouted, round_count - 1)
  expect next_move(after(market, [:ask(:dmitri), :wait])) == :trade(:fruitcake)
}

// Returns a race just before its last move, in which everyone is near the house and has lately
// been calling on the same three residents.
fn photo_finish(edit rng: Rng, rivals: town.RivalCount) -> Market {
  var objects = Item.all.filter(item => 8 <= item.worth <= 11)
  rng.shuffle(edit objects)
  var shelves = shelves_of([(:house, :agatha)])
  for at, item in objects[rivals + 1..] { shelves[item] = :resident(Resident.all[at % 3]) }

  var market = Market.new(objects[..rivals + 1], shelves, random_tastes(edit rng))
  for _ in 1..round_count * (rivals + 1) {
    question = Move.ask(Resident.all[rng.below(3)])
    is_asking = market.board.round >= round_count - 4 and market.board.objection(question) is none
    _ = market.play(if is_asking { question } else { :wait })
  }

  market
}

test "on the week's last move, a rival aims at least as high as it's sure to get" (
  seed: Int,
  rivals: town.RivalCount,
) {
  var rng = random.new(seed)
  market = photo_finish(edit rng, rivals)
  board = market.board
  held = board.held_by(board.mover)
  notebook = Notebook.new(market.view(board.mover))
  move = next_move(market)
  expect move is :trade(_) | :wait
  aim = if move is :trade(wanted) { wanted } else { held }
  for item, _ in board.shelves {
    if item.worth > held.worth and notebook.odds_on(board, held, item).is_certain() {
      expect aim.worth >= item.worth
    }
  }
}

// Returns a race just before its last move, after a week of ties, offenses and reservations.
fn scrappy_finish(edit rng: Rng, rivals: town.RivalCount) -> Market {
  start = cramped_town(edit rng, rivals)
  var market = Market.new(start.hands, start.shelves, random_tastes(edit rng))
  for _ in 1..round_count * (rivals + 1) { _ = market.play(random_move(market.board, edit rng)) }
  market
}

test "a rival that can be sure of winning with the week's last move does win" (
  seed: Int,
  rivals: town.RivalCount,
) {
  var rng = random.new(seed)
  for market in [photo_finish(edit rng, rivals), scrappy_finish(edit rng, rivals)] {
    board = market.board
    notebook = Notebook.new(market.view(board.mover))
    winner = ending.leader(after(market, [next_move(market)]).board)
    for item, _ in board.shelves {
      if board.objection(:trade(item)) is none
          and notebook.odds_on(board, board.held_by(board.mover), item).is_certain()
          and ending.leader(after(market, [:trade(item)]).board) == board.mover {
        expect winner == board.mover
      }
    }
  }
}

// Returns Magpie's move in this round. Its mummy is sure to buy the organ, and might buy the house.
fn with_the_mummy(round: Int, yours: Item, later: [Item] = []) -> Move {
  shelves = shelves_of([(:pipe_organ, :agatha), (:house, :dmitri)])
  var tastes = village_tastes()
  tastes[Int(Resident.agatha)] = Taste { adores: :antique, likes: :shiny, hates: :cozy }
  start = Market.new([yours, :mummy] + later, shelves, tastes)
  magpie_move(wait_until(after(start, [:wait, :ask(:agatha)]), round))
}

test "a rival gives up its gamble only on the very last move, and only for a win that it needs" {
  last = round_count - 1
  expect with_the_mummy(last, yours: :truffle_pig) == :trade(:pipe_organ)
  expect with_the_mummy(last, yours: :loom) == :trade(:house)
  expect with_the_mummy(last, yours: :speedboat) == :trade(:house)
  expect with_the_mummy(last, yours: :truffle_pig, later: [:doorknob]) == :trade(:house)
}

fn only_a_cart() -> Market {
  cart = shelves_of([], [:doorknob, :teapot, :toboggan])
  Market.new([:paper_clip, :candy_skull], cart, village_tastes())
}

test "a rival with no other way up takes the best that the cart has for it, once it's open" {
  expect magpie_move(wait_until(only_a_cart(), each(0..6))) == :wait
  expect magpie_move(wait_until(only_a_cart(), each(6..round_count))) == :trade(:teapot)
}

test "a rival doesn't sit idle over a reservation at the cart" {
  thursday = wait_until(only_a_cart(), 6)
  expect next_move(after(thursday, [:reserve(:teapot, :paper_clip)])) == :trade(:doorknob)
  expect magpie_move(after(thursday, [:wait, :reserve(:doorknob, :candy_skull)]))
    == :trade(:doorknob)
}

test "a rival doesn't go back to the cart" {
  shelves = shelves_of([(:fruitcake, :agatha)], [:rubber_bat, :tuba])
  thursday = wait_until(Market.new([:paper_clip, :candy_skull], shelves, village_tastes()), 6)
  expect magpie_move(after(thursday, [:wait, :wait, :wait, :trade(:fruitcake)])) == :trade(:tuba)

  spent = after(thursday, [:wait, :trade(:rubber_bat), :wait, :trade(:fruitcake)])
  expect spent.board.held_by(:magpie) == :fruitcake and magpie_move(spent) == :wait
}

test "before Thursday, a rival learns where the cart's stock would lead" {
  // The loom can't buy the house, whatever Dmitri's taste, but it buys the speedboat, which might.
  shelves = shelves_of([(:house, :dmitri)], [:speedboat])
  monday = Market.new([:paper_clip, :loom], shelves, village_tastes())
  expect magpie_move(monday) == :ask(:dmitri)
}

// Waiting for a resident's object that's held for someone else is another way up.
test "a rival doesn't sit idle while the cart has something better for it" (
  seed: Int,
  rivals: town.RivalCount,
) {
  var rng = random.new(seed)
  (start, _) = random_town(edit rng, rivals)
  var market = wait_until(start, 5)
  while not market.board.is_over() {
    board = copy market.board
    has_better = board.peddler.stock.any(item => {
      board.is_on_cart(item)
        and item.worth > board.held_by(board.mover).worth
        and board.objection(:trade(item)) is none
    })

    is_blocked = board.items().any(item => {
      not board.is_on_cart(item) and board.objection(:trade(item)) is some(:is_reserved(_, _))
    })

    if has_better and not is_blocked { expect next_move(market) != :wait }
    _ = market.play(random_move(board, edit rng))
  }
}

// Agatha has refused Magpie her tuba, and it knows that its skull buys her fruitcake, which she
// agreed to hold for it through Tuesday. It's the start of this round.
fn after_offense(round: Int, others: [(Item, Resident)] = [], yours: Item = :paper_clip) -> Market {
  owners: List<(Item, Resident)> = [(:fruitcake, :agatha), (:tuba, :agatha)]
  var tastes = village_tastes()
  tastes[Int(Resident.agatha)] = Taste { adores: :spooky, likes: :shiny, hates: :antique }
  start = Market.new([yours, :candy_skull], shelves_of(owners + others), tastes)
  wait_until(after(start, [:wait, :reserve(:fruitcake, :candy_skull), :wait, :trade(:tuba)]), round)
}

test "a rival asks a resident whom it has offended, even about a sure swap" {
  market = after_offense(each(4, round_count - 2))
  expect magpie_move(market) == :ask(:agatha)
  expect magpie_move(after(market, [:wait, :ask(:agatha)])) == :trade(:fruitcake)
}

test "a rival collects its reservation without asking" {
  expect magpie_move(after_offense(each(2, 3))) == :trade(:fruitcake)
}

test "with no turn left for asking, a rival goes to another door" {
  expect magpie_move(after_offense(round_count - 1)) == :wait
  expect magpie_move(after_offense(round_count - 1, [(:doorknob, :dmitri)])) == :trade(:doorknob)
}

test "a rival asks an offended resident while it waits for their object" {
  reserved_for_you = after(after_offense(4), [:reserve(:fruitcake, :paper_clip)])
  expect next_move(reserved_for_you) == :ask(:agatha)
}

test "a rival doesn't reserve what the turn of asking would keep it from collecting" {
  (round, move) = each((4, Move.reserve(:beehive, :fruitcake)), (5, Move.ask(:agatha)))
  tuesday = after_offense(2, [(:beehive, :barnaby)], yours: :cheese_wheel)
  market = wait_until(after(tuesday, [:wait, :ask(:barnaby)]), round)
  expect next_move(after(market, [:ask(:barnaby)])) == move
}
