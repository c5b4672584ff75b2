import ./samples { village }

fn typed(line: Str) -> Command { parse(line, village().board) }

test "moves, however they're spelled" {
  expect typed(each("ask Agatha", "  ASK  aga ", "a a")) == :play(:ask(:agatha))
  expect typed(each("trade pipe organ", "t organ", "trade for the pipe", "swap my clip for org"))
    == :play(:trade(:pipe_organ))
  expect typed(each("reserve beehive with fruitcake", "r bee for fruit"))
    == :play(:reserve(:beehive, :fruitcake))
  expect typed("reserve fruitcake") == :play(:reserve(:fruitcake, :paper_clip))
  expect typed("wait") == :play(:wait)
}

test "commands that take no turn" {
  expect typed(each("town", "look")) == :town
  expect typed("look at tuba") == :look_at_item(:tuba)
  expect typed("l esme") == :look_at_resident(:esme)
  expect typed(each("look Odile", "l od", "ask Odile", "a o")) == :look_at_peddler
  expect typed("?") == :help
}

test "lines that aren't understood" {
  expect typed(each("", "dance", "wait for me", "the")) fails :unknown_command
  expect typed(each("ask", "trade", "trade for", "reserve", "reserve tuba with")) fails :usage(_)
  expect typed("ask zed") fails :no_such_resident
  expect typed("trade zeppelin") fails :no_such_item
  expect typed("look é") fails :no_such_name
  expect typed("trade ho") fails Confusion.ambiguous(["honey jar", "house"])
  expect typed("trade tuba for house") fails :not_held(:tuba)
}

test "any object or resident can be named in full, whatever else is in town" {
  var board = village().board
  for item in Item.all { board.shelves[item] = :resident(:agatha) }
  for item in Item.all {
    expect parse("look {item.title}", board) == :look_at_item(item)
  }

  for resident in Resident.all {
    expect parse("look {resident.title}", board) == :look_at_resident(resident)
  }
}

test "the start of a rival's name is enough, unless it starts another name too" {
  var board = village([:paper_clip, :candy_skull, :darned_sock, :spinning_top]).board
  for item in Item.all[4..] { board.shelves[item] = :resident(:agatha) }
  expect parse(each("look mag", "look at MAGPIE"), board) == :look_at_rival(:magpie)
  expect parse("l fo", board) == :look_at_rival(:fox)
  expect parse("look tor", board) == :look_at_rival(:tortoise)
  expect parse("look ma", board) == :look_at_item(:espresso_machine)
  expect parse("look m", board) fails Confusion.ambiguous(["espresso machine", "mummy"])

  // Only Magpie is in the village.
  expect typed("look m") == :look_at_rival(:magpie)
  expect typed(each("look fox", "look you")) fails :no_such_name
  expect typed("ask magpie") fails :no_such_resident
}

test "any move can be typed in full, whatever else is in town" {
  var board = village().board
  for item in Item.all { board.shelves[item] = :resident(:agatha) }
  for at, item in Item.all {
    other = Item.all[(at + 1) % Item.all.size]
    expect parse("trade {item.title}", board) == :play(:trade(item))
    expect parse("reserve {item.title} with {other.title}", board) == :play(:reserve(item, other))
  }

  for resident in Resident.all {
    expect parse("ask {resident.title}", board) == :play(:ask(resident))
  }
}
