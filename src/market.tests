import ./board { Objection, round_count }
import ./samples { after, village }
import ./taste { Remark }

test "a swap changes the owners of both objects" {
  var market = village()
  deal = Deal { resident: :agatha, gives: :paper_clip, gets: :fruitcake }
  expect market.play(:trade(:fruitcake)).deed
    == :swapped(deal, Remark { feeling: :adores, quality: :shiny })
  expect market.board.hands == [:fruitcake, :candy_skull]
  expect market.board.shelves.get(:paper_clip) == Resident.agatha
  expect not market.board.shelves.has(:fruitcake)
}

test "a declined offer costs the turn, and moves nothing" {
  var market = village()
  expect market.play(:trade(:tuba)).deed is :declined(_)
  expect market.board.hands == village().board.hands
  expect market.board.shelves == village().board.shelves
  expect market.board.mover == :magpie
}

test "moves that can't be tried" {
  var market = after(village(), [:trade(:fruitcake), :wait, :ask(:esme), :ask(:esme)])
  expect market.play(:ask(:esme)) fails :already_asked(:esme)
  expect market.play(:trade(:zeppelin)) fails :not_in_town(:zeppelin)
  expect market.play(:trade(:candy_skull)) fails :held_by_trader(:candy_skull, :magpie)
  expect market.play(:trade(:fruitcake)) fails :held_by_trader(:fruitcake, :you)
  expect market.play(:trade(:honey_jar)) fails :trading_down(:fruitcake, :honey_jar)
  expect market.board.mover == :you and market.board.round == 2
}

test "the game ends when someone has the house" {
  var market = after(village([:paper_clip]), [:trade(:fruitcake), :trade(:beehive)])
  _ = market.play(:trade(:pipe_organ))
  expect not market.board.is_over()
  _ = market.play(:trade(:house))
  expect market.play(:wait) fails Objection.game_over
}

test "otherwise everyone has the same number of turns" {
  var market = village([:paper_clip, :candy_skull, :darned_sock, :spinning_top])
  while not market.board.is_over() { _ = market.play(:wait) }
  for trader in Trader.all {
    expect market.board.history.count(event => event.trader == trader) == round_count
  }
}
