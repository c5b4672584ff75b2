import random { Rng }
import ./board { Move }
import ./market { Market }
import ./samples { after, random_move, unwrapped, village, wait_out }
import ./town

fn final_board(moves: [Move]) -> Board {
  wait_out(after(village([:paper_clip, :candy_skull, :fish_pen]), moves)).board
}

test "the ending lists every climb, best first" {
  board = final_board([
    :trade(:honey_jar),
    :trade(:fruitcake),
    :wait,
    :wait,
    :trade(:beehive),
    :wait,
    :wait,
    :trade(:pipe_organ),
    :wait,
    :wait,
    :trade(:house),
  ])
  shortcut = [
    Deal { keeper: :resident(:agatha), gives: :paper_clip, gets: :fruitcake },
    Deal { keeper: :resident(:dmitri), gives: :fruitcake, gets: :house },
  ]
  expect tell(board, shortcut) == """

    == The end ==
    Magpie wins, with the keys to the house!

    1. Magpie: from candy skull to house in 4 swaps
      Monday morning     candy skull [1]  ->  fruitcake [3]   Agatha
      Monday afternoon   fruitcake [3]    ->  beehive [6]     Barnaby
      Tuesday morning    beehive [6]      ->  pipe organ [9]  Cordelia
      Tuesday afternoon  pipe organ [9]   ->  house [13]      Dmitri

    2. Fox: still the fish pen [2]

    3. You: from paper clip to honey jar in 1 swap
      Monday morning  paper clip [1]  ->  honey jar [2]  Agatha

    On Monday, your paper clip had a way to the top: Agatha's fruitcake, then
      Dmitri's house.

    """
}

test "without the house, the best possession wins, and a tie goes to the first there" {
  expect headline(final_board([:trade(:fruitcake)]))
    == "Sunday night falls. You win with the fruitcake."
  expect headline(final_board([:trade(:honey_jar)]))
    == "Sunday night falls. Fox wins with the fish pen, having climbed that high first."
  expect headline(village().board).ends_with("It's a draw.")
}

test "each climb leads from the trinket to the last possession" (
  seed: Int,
  rivals: town.RivalCount,
) {
  var market = town.generate(seed, rivals).market, rng = random.new(seed)
  trinkets = market.board.hands
  while not market.board.is_over() { _ = market.play(random_move(market.board, edit rng)) }

  board = market.board
  for trader in board.traders() {
    var held = trinkets[Int(trader)]
    for step in climb(board, trader) {
      expect step.deal.gives == held
      held = step.deal.gets
    }

    expect held == board.held_by(trader)
    for other in board.traders() {
      if held.worth > board.held_by(other).worth {
        expect place(board, trader) < place(board, other)
      }
    }
  }
}

// What was seen of one trader by watching their hand, without reading the history.
data Sighting { swaps: List<Text> = [], worth: Int = 1, reached_at: Int = -1 }

fn Sighting.beats(self, other: Sighting) -> Bool {
  @worth > other.worth or (@worth == other.worth and @reached_at < other.reached_at)
}

fn watch_random_game(edit market: Market, edit rng: Rng) -> List<Sighting> {
  var sightings = List.filled(market.board.hands.size, Sighting {}), turn = 0
  while not market.board.is_over() {
    before = market.board
    _ = market.play(random_move(before, edit rng))
    turn += 1
    for seat, gets in market.board.hands {
      gives = before.hands[seat]
      if gets == gives { continue }
      edit seen = sightings[seat]
      swap = "{gives.title} [{gives.worth}] -> {gets.title} [{gets.worth}]"
      seen.swaps.push("{round_name(before.round)} {swap} {before.keeper(gets).title()}")
      if gets.worth > seen.worth { seen.reached_at = turn }
      seen.worth = gets.worth
    }
  }

  sightings
}

test "the printed ending has the swaps that were seen, and the right places" (
  seed: Int,
  rivals: town.RivalCount,
) {
  var market = town.generate(seed, rivals).market, rng = random.new(seed)
  sightings = watch_random_game(edit market, edit rng)
  text = tell(market.board, [])
  sections = text.split_text("\n\n").list()
  places = sightings.map(seen => 1 + sightings.count(other => other.beats(seen)))
  for seat, trader in market.board.traders() {
    heading = "{places[seat]}. {trader.title}: "
    section = sections.first_where(each => each.starts_with(heading)) else ""
    expect section.contains(market.board.held_by(trader).title)
    expect section.lines()[1..].map(row => unwrapped(row)) == sightings[seat].swaps

    is_winner = places[seat] == 1 and places.count(each => each == 1) == 1
    expect sections[0].contains("{trader.title} win") == is_winner
  }
}
