import ./board { Appraisal, Objection, round_count }
import ./samples { after, shelves_of, village, village_tastes, wait_out, wait_until }
import ./taste { Remark }

test "a swap changes the owners of both objects" {
  var market = village()
  deal = Deal { keeper: :resident(:agatha), gives: :paper_clip, gets: :fruitcake }
  expect market.play(:trade(:fruitcake)).deed
    == :swapped(deal, Remark { feeling: :adores, quality: :shiny })
  expect market.board.hands == [:fruitcake, :candy_skull]
  expect market.board.shelves.get(:paper_clip) == Keeper.resident(:agatha)
  expect not market.board.shelves.has(:fruitcake)
}

test "a declined offer costs the turn, and moves nothing" {
  var market = village()
  expect market.play(:trade(:tuba)).deed is :declined(_)
  expect market.board.hands == village().board.hands
  expect market.board.shelves == village().board.shelves
  expect market.board.mover == :magpie
}

test "moves that can't be tried" {
  var market = after(village(), [:trade(:fruitcake), :wait, :ask(:esme), :ask(:esme)])
  expect market.play(:ask(:esme)) fails :already_asked(:esme)
  expect market.play(:trade(:zeppelin)) fails :not_in_town(:zeppelin)
  expect market.play(:trade(:candy_skull)) fails :held_by_trader(:candy_skull, :magpie)
  expect market.play(:trade(:fruitcake)) fails :held_by_trader(:fruitcake, :you)
  expect market.play(:trade(:honey_jar)) fails :trading_down(:fruitcake, :honey_jar)
  expect market.board.mover == :you and market.board.round == 2
}

test "the game ends when someone has the house" {
  var market = after(village([:paper_clip]), [:trade(:fruitcake), :trade(:beehive)])
  _ = market.play(:trade(:pipe_organ))
  expect not market.board.is_over()
  _ = market.play(:trade(:house))
  expect market.play(:wait) fails Objection.game_over
}

test "otherwise everyone has the same number of turns" {
  market = wait_out(village([:paper_clip, :candy_skull, :darned_sock, :spinning_top]))
  for trader in Trader.all {
    expect market.board.history.count(event => event.trader == trader) == round_count
  }
}

test "a reservation holds an object while its holder fetches the payment" {
  var market = after(village(), [:reserve(:beehive, :fruitcake)])
  expect market.play(:trade(:beehive)) fails :is_reserved(:beehive, _)
  expect market.play(:reserve(:beehive, :fruitcake)) fails :is_reserved(:beehive, _)

  market = after(market, [:wait, :trade(:fruitcake), :wait, :trade(:beehive)])
  expect market.board.held_by(:you) == :beehive
  expect market.board.reservation(:beehive) is none
}

test "a reservation lasts to the end of tomorrow, and no longer" {
  monday = wait_until(village(), each(0, 1))
  var market = after(monday, [:reserve(:honey_jar, :paper_clip)])
  while market.board.round < 4 {
    if market.board.mover == :magpie {
      expect market.play(:trade(:honey_jar)) fails :is_reserved(:honey_jar, _)
    }

    _ = market.play(:wait)
  }

  expect market.play(:reserve(:honey_jar, :paper_clip)) fails :reserved_before(:honey_jar)
  market = after(market, [:wait, :trade(:honey_jar)])
  expect market.board.held_by(:magpie) == :honey_jar
}

test "a rival can still snatch what was promised" {
  market = after(village(), [:reserve(:beehive, :fruitcake), :trade(:fruitcake)])
  expect market.board.held_by(:magpie) == :fruitcake
}

test "a resident reserves nothing for a deal that they wouldn't make" {
  var market = village()
  expect market.play(:reserve(:tuba, :paper_clip)).deed is :declined_to_hold(_)
  expect market.board.reservation(:tuba) is none
}

test "a promise has to be one that could be kept" {
  var market = village()
  expect market.play(:reserve(:tuba, :candy_skull)) fails :held_by_trader(:candy_skull, :magpie)
  expect market.play(:reserve(:house, :zeppelin)) fails :not_in_town(:zeppelin)
  expect market.play(:reserve(:tuba, :beehive)) fails :trading_down(:beehive, :tuba)
  expect market.play(:reserve(:fruitcake, :honey_jar)) fails :same_owner(
    :honey_jar,
    :resident(:agatha),
  )
  expect market.play(:reserve(:tuba, :tuba)) fails :same_owner(:tuba, :resident(:esme))

  market = after(market, [:trade(:fruitcake), :reserve(:beehive, :candy_skull)])
  expect market.play(:reserve(:tuba, :honey_jar)) fails :trading_down(:fruitcake, :honey_jar)
}

fn on_monday() -> Market { village(cart: [:doorknob, :teapot, :lantern, :toboggan]) }

fn on_thursday() -> Market { wait_until(on_monday(), 6) }

test "the peddler swaps her stock, and keeps what she takes in" {
  var market = on_thursday()
  deal = Deal { keeper: :peddler, gives: :paper_clip, gets: :teapot }
  expect market.play(:trade(:teapot)).deed == :swapped(deal, none)
  expect market.board.hands == [:teapot, :candy_skull] and market.board.is_on_cart(:paper_clip)
  expect market.play(:trade(:paper_clip)) fails :no_gain(_, _)
}

test "what the peddler would refuse can't be tried" {
  var market = on_thursday()
  tie = Objection.no_gain(
    Appraisal { item: :paper_clip, value: 1 },
    Appraisal { item: :toboggan, value: 1 },
  )
  expect market.board.objection(each(:trade(:toboggan), :reserve(:toboggan, :paper_clip))) == tie
  expect market.play(:reserve(:toboggan, :teapot)) fails :same_owner(:teapot, :peddler)
  expect market.play(:reserve(:toboggan, :honey_jar)).deed is :reserved(_)
}

// These are all the ways to deal for the lantern, which is on the cart.
fn each_deal_for_lantern() -> Move {
  each(:trade(:lantern), :reserve(:lantern, :honey_jar), :reserve(:beehive, :lantern))
}

test "the cart opens on Thursday morning" {
  move = each_deal_for_lantern()
  expect wait_until(on_monday(), each(0..6)).board.objection(move) == Objection.cart_not_open
  expect on_thursday().board.objection(move) is none
}

test "each trader has one swap with the peddler" {
  move = each_deal_for_lantern()
  market = after(on_thursday(), [:trade(:doorknob)])
  expect market.board.objection(move) is none
  expect after(market, [:wait]).board.objection(move) == Objection.had_swap
}

test "while the peddler holds one object for a trader, they can deal for no other" {
  move = each_deal_for_lantern()
  var market = after(on_thursday(), [:reserve(:teapot, :paper_clip)])
  expect market.board.objection(move) is none
  expect market.play(:trade(:teapot)) fails :is_reserved(:teapot, _)

  market = wait_until(market, each(7..10))
  expect market.board.objection(move) is some(:one_at_a_time(:teapot, _))
  expect market.board.objection(:reserve(:beehive, :teapot)) is none
  expect market.play(:trade(:teapot)).deed is :swapped(_, _)
}

test "a trader whose reservation with the peddler lapses still has their swap" {
  market = wait_until(after(on_thursday(), [:reserve(:teapot, :paper_clip)]), 10)
  expect market.board.objection(each_deal_for_lantern()) is none
  expect market.board.objection(:reserve(:teapot, :paper_clip)) is some(:reserved_before(:teapot))
}

test "a reservation with a resident doesn't keep a trader from the cart" {
  market = after(on_thursday(), [:reserve(:honey_jar, :paper_clip), :wait])
  expect market.board.objection(:trade(:lantern)) is none
}

fn each_refusal_by_esme() -> Move { each(:trade(:tuba), :reserve(:tuba, :paper_clip)) }

fn each_deal_for_tuba() -> Move { each(:trade(:tuba), :reserve(:tuba, :fruitcake)) }

test "a resident who has refused a trader won't haggle with them, however long they wait" {
  var market = wait_until(after(village(), [each_refusal_by_esme()]), each(1, round_count - 1))
  expect market.play(each_deal_for_tuba()) fails :offended(:esme)
}

test "a rival gives offense too, and only its own question ends it" {
  var market = after(village(), [:wait, :trade(:tuba), :ask(:esme), :ask(:agatha), :wait])
  expect market.play(each_deal_for_tuba()) fails :offended(:esme)
}

test "a trader who has asked a resident, before or since, can't offend them" {
  refusal = each_refusal_by_esme()
  (first, second) = each((refusal, Move.ask(:esme)), (Move.ask(:esme), refusal))
  market = after(village(), [first, :wait, second, :wait, refusal, :wait])
  expect market.board.objection(each_deal_for_tuba()) is none
}

test "an offense is only between that resident and that trader" {
  market = after(village(), [each_refusal_by_esme()])
  expect market.board.objection(each_deal_for_tuba()) is none

  again = after(market, [:wait])
  expect again.board.objection(each(:trade(:fruitcake), :reserve(:beehive, :tuba))) is none
}

test "a reservation can be collected from an offended resident, but only as it was agreed" {
  owners: List<(Item, Resident)> = [(:honey_jar, :agatha), (:tuba, :agatha), (:doorknob, :dmitri)]
  start = Market.new([:paper_clip], shelves_of(owners), village_tastes())

  var agreed = after(start, [:reserve(:honey_jar, :paper_clip), :trade(:tuba)])
  expect wait_until(agreed, 4).board.objection(:trade(:honey_jar)) == Objection.offended(:agatha)
  expect agreed.play(:trade(:honey_jar)).deed is :swapped(_, _)
  expect agreed.play(:trade(:tuba)) fails :offended(:agatha)

  var other = after(start, [:reserve(:honey_jar, :doorknob), :trade(:tuba)])
  expect other.board.reservation(:honey_jar) is not none
  expect other.play(:trade(:honey_jar)) fails :offended(:agatha)
}
