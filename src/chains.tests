fn link(gives: Item, gets: Item, hope: F64 = 1.0) -> Link {
  reward = F64(gets.worth - gives.worth)
  Link { deal: Deal { keeper: :resident(:agatha), gives, gets }, hope, turns: 1, reward }
}

fn path(turns: Size, links: [Link]) -> List<Item> {
  best_chain(:paper_clip, turns, links).map(each => each.deal.gets)
}

test "a small step that leads on beats a big one that doesn't, if there's time" {
  links = [link(:paper_clip, :tuba), link(:paper_clip, :teapot), link(:teapot, :mummy)]
  expect path(2, links) == [:teapot, :mummy]
  expect path(1, links) == [:tuba]
  expect path(0, links) == []
}

test "a certain swap beats a slightly better long shot" {
  expect path(5, [link(:paper_clip, :tuba, 0.2), link(:paper_clip, :teapot)]) == [:teapot]
}

test "a sideways swap is made only to get somewhere" {
  circle = [link(:paper_clip, :candy_skull), link(:candy_skull, :paper_clip)]
  expect path(9, circle) == []
  expect path(9, circle + [link(:candy_skull, :tuba)]) == [:candy_skull, :tuba]
}
