import random
import ./board { Move }
import ./catalog { Trader }
import ./market { Market, Tastes }
import ./samples { after, random_move, random_tastes, village }
import ./town

test "an answer is heard only by the trader who asked" {
  market = after(village(), [:ask(:agatha)])
  mine = Notebook.new(market.view(:you))
  expect mine.known(:agatha, :hates) == Quality.antique
  expect mine.odds(:agatha, :paper_clip, :fruitcake).is_certain()
  expect Notebook.new(market.view(:magpie)) == Notebook.new(village().view(:magpie))
}

test "everyone hears the remark at a swap, and no more" {
  notebook = Notebook.new(after(village(), [:trade(:fruitcake)]).view(:magpie))
  expect notebook.known(:agatha, :adores) == Quality.shiny
  expect notebook.known(:agatha, :likes) is none
  expect notebook.known(:agatha, :hates) is none
}

test "everyone learns from a refusal and from a reservation" {
  refused: Move = each(:trade(:tuba), :reserve(:tuba, :paper_clip))
  market = after(village(), [refused, :reserve(:beehive, :fruitcake)])
  for trader in market.board.traders() {
    notebook = Notebook.new(market.view(trader))
    expect notebook.odds(:esme, :paper_clip, :tuba).is_hopeless()
    expect notebook.odds(:barnaby, :fruitcake, :beehive).is_certain()
  }
}

test "one taste that disagrees is enough to leave a quality unknown" {
  usual = Taste { adores: :shiny, likes: :cozy, hates: :noisy }
  notebook = Notebook { suspects: [List.filled(335, usual) + [Taste { ..usual, adores: :tasty }]] }
  expect notebook.known(:agatha, :adores) is none
  expect notebook.known(:agatha, :likes) == Quality.cozy
}

test "the truth is never ruled out" (seed: Int, rivals: town.RivalCount) {
  var rng = random.new(seed)
  tastes = random_tastes(edit rng)
  start = town.generate(seed, rivals).market.board
  var market = Market.new(start.hands, start.shelves, tastes)
  while not market.board.is_over() { _ = market.play(random_move(market.board, edit rng)) }

  // Evidence only ever shortens the lists, so it's enough to look at the end.
  for trader in market.board.traders() {
    notebook = Notebook.new(market.view(trader))
    for index, taste in tastes { expect notebook.suspects[index].has(taste) }
  }
}
