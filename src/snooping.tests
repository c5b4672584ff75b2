import ./board { Move, round_count }
import ./market { Market }
import ./notebook { Notebook }
import ./samples { after, village, wait_until }

// Returns the objects that Magpie thinks you're after, once these moves are made.
fn suspected(moves: [Move], take start: Market = village()) -> List<Item> {
  view = after(start, moves).view(:magpie)
  guess_chain(view.board, Notebook.new(view).prospects(view.board), :you)
    .map(link => link.deal.gets)
}

test "with no visits there's nothing to go on" { expect suspected([:wait, :ask(:agatha)]) == [] }

test "the guess follows the visits" {
  expect suspected([:ask(:agatha), :ask(:agatha), :wait, :ask(:barnaby)]) == [:fruitcake]
  expect suspected([:ask(:agatha), :ask(:agatha), :ask(:barnaby), :ask(:barnaby)])
    == [:fruitcake, :beehive]
}

test "a guess is no longer than the turns that are left" {
  turns_left = each(0..=2)
  asks: List<Move> = [:ask(:agatha), :ask(:agatha), :ask(:barnaby), :ask(:barnaby)]
  start = wait_until(after(village(), asks), round_count - turns_left - 1)
  expect suspected([:wait], start).size == turns_left
}

test "a reservation gives a chain away" {
  expect suspected([:ask(:agatha), :wait, :reserve(:beehive, :fruitcake)]) == [:fruitcake, :beehive]
}

test "the guess has the cart only for a trader who may deal there" {
  thursday = wait_until(village(cart: [:doorknob, :teapot]), 6)
  (move, guess) = each((Move.reserve(:doorknob, :paper_clip), 1), (Move.trade(:doorknob), 0))
  expect suspected([move], thursday) == List.filled(guess, Item.doorknob)
}
