import ./catalog { Trader }

// Plays every possible chain for one trader, through the market itself, while the others wait.
fn can_win_within(market: Market, trader: Trader, swaps: Int) -> Bool {
  if market.board.held_by(trader) == :house { return true }
  if swaps == 0 { return false }

  var ready = copy market
  while ready.board.mover != trader { _ = ready.play(:wait) }
  ready.board.shelves.any((item, _) => {
    if ready.board.objection(:trade(item)) is not none { return false }
    var next = copy ready
    next.play(:trade(item)).deed is :swapped(_, _) and can_win_within(next, trader, swaps - 1)
  })
}

test "every trinket is five swaps from the house" (seed: Int, rivals: RivalCount) {
  market = generate(seed, rivals).market
  expect market.board.traders().size == rivals + 1
  for trader in market.board.traders() {
    expect market.board.held_by(trader).worth == 1
    expect can_win_within(market, trader, 5)
    expect not can_win_within(market, trader, 4)
  }
}

test "the shortcut can be played" (seed: Int) {
  Town { market: start, shortcut } = generate(seed, 1)
  var market = start
  for deal in shortcut {
    expect market.play(:trade(deal.gets)).deed is :swapped(made, _) and made == deal
    if not market.board.is_over() { _ = market.play(:wait) }
  }

  expect market.board.held_by(:you) == :house
}

test "each resident starts with two objects" (seed: Int) {
  shelves = generate(seed, 2).market.board.shelves
  for resident in Resident.all { expect shelves.count((_, owner) => owner == resident) == 2 }
}

expect generate(7, 2).shortcut == generate(7, 2).shortcut
expect generate(7, 2).market.board != generate(8, 2).market.board
