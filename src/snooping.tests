import ./board { Move }
import ./notebook { Notebook }
import ./samples { after, village }

// Returns the objects that Magpie thinks you're after.
fn suspected(moves: [Move]) -> List<Item> {
  view = after(village(), moves).view(:magpie)
  guess_chain(view.board, Notebook.new(view).prospects(view.board), :you)
    .map(link => link.deal.gets)
}

test "with no visits there's nothing to go on" { expect suspected([:wait, :ask(:agatha)]) == [] }

test "the guess follows the visits" {
  expect suspected([:ask(:agatha), :ask(:agatha), :wait, :ask(:barnaby)]) == [:fruitcake]
  expect suspected([:ask(:agatha), :ask(:agatha), :ask(:barnaby), :ask(:barnaby)])
    == [:fruitcake, :beehive]
}

test "a reservation gives a chain away" {
  expect suspected([:ask(:agatha), :wait, :reserve(:beehive, :fruitcake)]) == [:fruitcake, :beehive]
}
