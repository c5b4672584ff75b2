import random
import ./catalog { Resident }
import ./market { Market }
import ./samples { after, random_move, village }
import ./town

fn next_move(market: Market) -> Move { choose(market.view(market.board.mover)) }

test "a rival follows a chain that it has learned" {
  var market = village()
  for resident in [Resident.agatha, :barnaby, :cordelia, :dmitri] {
    market = after(market, [:wait, :ask(resident)])
  }

  for item in [Item.fruitcake, :beehive, :pipe_organ, :house] {
    _ = market.play(:wait)
    expect next_move(market) == :trade(item)
    _ = market.play(:trade(item))
  }
}

test "each rival has its own way" {
  // The pig has about a two in five chance of buying the organ.
  expect next_move(after(village([:paper_clip, :truffle_pig]), [:wait])) == :trade(:pipe_organ)
  three = village([:paper_clip, :candy_skull, :truffle_pig])
  expect next_move(after(three, [:wait, :wait])) == :ask(:cordelia)

  // Tortoise knows that it can have the fruitcake, and first checks where that leads.
  four = village([:darned_sock, :spinning_top, :candy_skull, :paper_clip])
  waits = List.filled(3, Move.wait)
  expect next_move(after(four, waits + [Move.ask(:agatha)] + waits)) is :ask(_)
}

test "on the last turn there's no point in asking" {
  var market = village()
  while market.board.round < round_count - 1 { _ = market.play(:wait) }
  expect next_move(market) is :trade(_)
}

// `play` fails, and so does the test, if a rival tries what isn't allowed.
test "rivals keep the rules, whatever the player does" {
  rivals: town.RivalCount = each(1..=3)
  seed = each(0..8)
  var market = town.generate(seed, rivals).market, rng = random.new(seed)
  while not market.board.is_over() {
    is_player = market.board.mover == :you
    _ = market.play(if is_player { random_move(market.board, edit rng) } else { next_move(market) })
  }
}
