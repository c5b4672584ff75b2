fn link(gives: Item, gets: Item, hope: F64 = 1.0) -> Link {
  reward = F64(gets.worth - gives.worth)
  Link { deal: Deal { keeper: :resident(:agatha), gives, gets }, hope, turns: 1, reward }
}

fn path(turns: Size, links: [Link]) -> List<Item> {
  best_chain(:paper_clip, turns, links).map(each => each.deal.gets)
}

test "a small step that leads on beats a big one that doesn't, if there's time" {
  links = [link(:paper_clip, :tuba), link(:paper_clip, :teapot), link(:teapot, :mummy)]
  expect path(2, links) == [:teapot, :mummy]
  expect path(1, links) == [:tuba]
  expect path(0, links) == []
}

test "a certain swap beats a slightly better long shot" {
  expect path(5, [link(:paper_clip, :tuba, 0.2), link(:paper_clip, :teapot)]) == [:teapot]
}

test "a sideways swap is made only to get somewhere" {
  circle = [link(:paper_clip, :candy_skull), link(:candy_skull, :paper_clip)]
  expect path(9, circle) == []
  expect path(9, circle + [link(:candy_skull, :tuba)]) == [:candy_skull, :tuba]
}

fn at_cart(gives: Item, gets: Item, opens_in: Int = 0) -> Link {
  Link { ..link(gives, gets), deal: Deal { keeper: :peddler, gives, gets }, opens_in }
}

test "the one swap with the peddler is spent where it brings the most" {
  onward: List<Link> = [link(:teapot, :hammock), at_cart(:hammock, :loom)]
  early: List<Link> = [at_cart(:paper_clip, :teapot)]
  expect path(9, early + onward) == [:teapot, :hammock]

  detour: List<Link> = [link(:paper_clip, :doorknob), link(:doorknob, :teapot)]
  expect path(9, early + detour + onward) == [:doorknob, :teapot, :hammock, :loom]
}

test "earlier links fill the wait for the cart" {
  links = [link(:paper_clip, :teapot), at_cart(:teapot, :tuba, opens_in: 3), link(:tuba, :loom)]
  expect path(3, links) == [:teapot]
  expect path(4, links) == [:teapot, :tuba]
  expect path(5, links) == [:teapot, :tuba, :loom]
}
