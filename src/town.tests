import ./board { round_count }
import ./catalog { Trader }

// Plays every possible chain for one trader, through the market itself, while the others wait.
fn can_win_within(market: Market, trader: Trader, swaps: Int) -> Bool {
  if market.board.held_by(trader) == :house { return true }
  if swaps == 0 { return false }

  after_each_swap(market, trader).any(next => can_win_within(next, trader, swaps - 1))
}

// Returns the market after each swap that the trader could make next with a resident, while the
// others wait.
fn after_each_swap(market: Market, trader: Trader) -> List<Market> {
  var ready = copy market
  while ready.board.mover != trader { _ = ready.play(:wait) }
  ready.board.shelves.filter_map((item, _) => {
    if ready.board.is_on_cart(item) { return none }
    if ready.board.objection(:trade(item)) is not none { return none }
    var next = copy ready
    if next.play(:trade(item)).deed is :swapped(_, _) { next } else { none }
  })
}

// One swap has been made, and the week has turns for the rest.
fn can_ever_win(market: Market, trader: Trader) -> Bool {
  for swaps in 0..round_count - 1 {
    if can_win_within(market, trader, swaps) { return true }
  }

  false
}

test "every trinket is five swaps from the house" (seed: Int, rivals: RivalCount) {
  market = generate(seed, rivals).market
  expect market.board.traders().size == rivals + 1
  for trader in market.board.traders() {
    expect market.board.held_by(trader).worth == 1
    expect can_win_within(market, trader, 5)
    expect not can_win_within(market, trader, 4)
  }
}

test "every trinket has three first swaps that lead on to the house" (
  seed: Int,
  rivals: RivalCount,
) {
  market = generate(seed, rivals).market
  for trader in market.board.traders() {
    expect after_each_swap(market, trader).count(next => can_ever_win(next, trader)) >= 3
  }
}

test "nobody starts with an object that they adore" (seed: Int) {
  start = generate(seed, 1).market
  for item, keeper in start.board.shelves {
    :resident(owner) = keeper else continue
    var market = copy start
    _ = market.play(:ask(owner))
    expect market.view(:you).answers[Int(owner)] is some(taste) and not item.has(taste.adores)
  }
}

test "the shortcut can be played" (seed: Int) {
  Town { market: start, shortcut } = generate(seed, 1)
  var market = start
  for deal in shortcut {
    expect market.play(:trade(deal.gets)).deed is :swapped(made, _) and made == deal
    if not market.board.is_over() { _ = market.play(:wait) }
  }

  expect market.board.held_by(:you) == :house
}

test "each resident starts with two objects" (seed: Int) {
  shelves = generate(seed, 2).market.board.shelves
  for resident in Resident.all {
    expect shelves.count((_, owner) => owner == :resident(resident)) == 2
  }
}

test "the peddler starts with the ten objects worth 2 to 9 that no resident has" (
  seed: Int,
  rivals: RivalCount,
) {
  board = generate(seed, rivals).market.board
  cart = Item.all.filter(item => board.is_on_cart(item))
  expect cart.size == 10 and board.peddler.stock == cart
  expect cart.all(item => 2 <= item.worth <= 9)
  expect Item.all.all(item => board.shelves.has(item) or item.worth is not 2..=9)
}

expect generate(7, 2).shortcut == generate(7, 2).shortcut
expect generate(7, 2).market.board != generate(8, 2).market.board
