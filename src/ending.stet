// Who won, and how everyone climbed.
import unicode
import ./board { Board, Deal }
import ./catalog { Trader }
import ./prose { does, paragraph, round_name, with_worth }

// One swap of a climb. `turn` is its place in the whole history.
data Step { turn: Int, round: Int, deal: Deal }

fn climb(board: Board, trader: Trader) -> List<Step> {
  // It has each of this trader's swaps, once and in order, and nothing else.
  claim every step in result {
    board.history.get(step.turn) is some(event)
      and event.trader == trader
      and event.round == step.round
      and event.deed is :swapped(deal, _)
      and deal == step.deal
  }

  claim every turn, event in board.history {
    if event.trader == trader and event.deed is :swapped(_, _) {
      any step in result { step.turn == turn }
    }
  }

  claim every at in 1..result.size { result[at - 1].turn < result[at].turn }

  var steps = List<Step>()
  for turn, event in board.history {
    if event.trader == trader and event.deed is :swapped(deal, _) {
      steps.push(Step { turn, round: event.round, deal })
    }
  }

  steps
}

// Lower is better: more worth comes first, and then whoever reached it sooner.
fn score(board: Board, trader: Trader) -> (Int, Int) {
  worth = board.held_by(trader).worth
  last_rise =
    climb(board, trader).last_where(step => step.deal.gets.worth > step.deal.gives.worth)?.turn
  (-worth, last_rise else -1)
}

// Counts from 1. Only traders who never rose can share a place.
fn place(board: Board, trader: Trader) -> Int {
  1 + board.traders().count(other => score(board, other) < score(board, trader))
}

// Whoever holds something of more worth is placed higher, so whoever has the house is first alone.
pub proof fn more_worth_ranks_higher(board: Board, richer: Trader, poorer: Trader) {
  require board.hands.size <= Trader.all.size
  require Int(richer) < board.hands.size and Int(poorer) < board.hands.size
  require board.hands[Int(richer)].worth > board.hands[Int(poorer)].worth

  claim if place(board, richer) returns higher and place(board, poorer) returns lower {
    higher < lower
  }
}

// Returns who would win if the race ended now, or none if it would be a draw.
pub fn leader(board: Board) -> Trader? {
  [first] = board.traders().filter(trader => place(board, trader) == 1) else return none
  first
}

fn headline(board: Board) -> Text {
  winner =
    leader(board) else return "Sunday night falls on a town where nobody got anywhere. It's a draw."

  prize = board.held_by(winner)
  if prize == :house { return "{does(winner, "win")}, with the keys to the house!" }

  is_close = board.hands.count(item => item.worth == prize.worth) > 1
  reason = if is_close { ", having climbed that high first" } else { "" }
  "Sunday night falls. {does(winner, "win")} with the {prize.title}{reason}."
}

fn tell_climb(board: Board, trader: Trader) -> Text {
  held = board.held_by(trader)
  steps = climb(board, trader)
  heading = "{place(board, trader)}. {trader.title}"
  if steps.is_empty() { return "{heading}: still the {with_worth(held)}\n" }

  rows: List<List<Text>> = steps.map(step => {
    deal = step.deal
    [
      "",
      round_name(step.round),
      with_worth(deal.gives),
      "->",
      with_worth(deal.gets),
      deal.keeper.title(),
    ]
  })

  swaps = steps.size.with_noun("swap", "swaps")
  summary = "from {steps[0].deal.gives.title} to {held.title} in {swaps}"
  "{heading}: {summary}\n{unicode.format_table(rows, [])}"
}

// `shortcut` is a chain that led from the paper clip to the house when the week began.
pub fn tell(board: Board, shortcut: [Deal]) -> Text {
  var text = "\n== The end ==\n{paragraph(headline(board))}"
  for trader in board.traders().sorted_by(each => place(board, each)) {
    text += "\n{tell_climb(board, trader)}"
  }

  if board.held_by(:you) == :house { return text }
  links = shortcut.map(deal => "{deal.keeper.title()}'s {deal.gets.title}").join(", then ")
  "{text}\n{paragraph("On Monday, your paper clip had a way to the top: {links}.")}"
}
