const collector = Taste { adores: :shiny, likes: :handy, hates: :noisy }

expect all_tastes.size == 8 * 7 * 6

test "feelings add to an object's worth" {
  expect collector.value(:paper_clip) == 6
  expect collector.value(:tuba) == 6
  expect collector.value(:mummy) == 8
  expect collector.value(:spinning_top) == -1
}

test "a resident swaps for a gain, and not for a tie" {
  expect collector.accepts(:paper_clip, :cheese_wheel)
  expect not collector.accepts(:paper_clip, :tuba)
  expect not collector.accepts(:paper_clip, :mummy)
}

test "the remark names the strongest feeling that made a difference" {
  expect collector.remark(:paper_clip, :fruitcake) == Remark { feeling: :adores, quality: :shiny }
  expect collector.remark(:paper_clip, :doorknob) == Remark { feeling: :likes, quality: :handy }
  expect collector.remark(:honey_jar, :rubber_bat) == Remark { feeling: :hates, quality: :noisy }
  expect collector.remark(:honey_jar, :fruitcake) is none
}
