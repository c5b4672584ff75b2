// Games played a line at a time. The helpers that several subjects use come first.
import random { Rng }
import ./board { Event, View, round_count }
import ./catalog { Item, Keeper, Resident, Trader, resident_count }
import ./market { Tastes }
import ./notebook { Notebook }
import ./samples {
  after, cells, cramped_town, game_at, random_move, random_tastes, random_town, shelves_of,
  unwrapped, village, wait_until,
}
import ./taste { Taste, all_tastes }
import ./town { RivalCount }

// You're the only trader in the village.
fn alone() -> Game { game_at(village([:paper_clip])) }

fn game_with(start: Board, tastes: Tastes) -> Game {
  game_at(Market.new(start.hands, start.shelves, tastes))
}

// Returns the game in the town of this number, once these lines have been typed.
fn in_town(number: Int, lines: [Text], rivals: RivalCount = 2) -> Game {
  var game = Game.new(town.generate(number, rivals))
  for line in lines { _ = game.respond(line) }
  game
}

fn town_42(lines: [Text] = []) -> Game { in_town(42, lines) }

// It's Thursday morning, and no rival has had a chance at the cart.
fn with_the_skate(lines: [Text] = []) -> Game {
  opening: List<Text> = ["trade roller", "wait", "wait", "wait", "wait", "wait"]
  town_42(opening + lines)
}

// Returns the reply to a line that has to cost no turn.
fn Game.free_reply(edit self, line: Str) -> Text {
  before = copy @market.board
  reply = @respond(line)
  expect @market.board == before
  unwrapped(reply)
}

fn as_typed(move: Move) -> Text {
  match move {
    :ask(resident) => "ask {resident.title}"
    :trade(wanted) => "trade {wanted.title}"
    :reserve(wanted, promised) => "reserve {wanted.title} with {promised.title}"
    :wait => "wait"
  }
}

// Picks an offer or a request that the referee would turn back, for any reason.
fn forbidden_move(board: Board, edit rng: Rng) -> Move {
  items = board.items()
  loop {
    wanted = items[rng.below(items.size)]
    promised = items[rng.below(items.size)]
    move: Move = if rng.below(2) == 0 { :trade(wanted) } else { :reserve(wanted, promised) }
    if board.objection(move) is not none { return move }
  }
}

// --- Lines, turns and reservations ---

test "any line gets whole lines in reply" (lines: List<Text>) {
  var game = game_at(village())
  for line in lines {
    if not game.is_finished() { expect game.respond(line).ends_with("\n") }
  }
}

test "a line that isn't understood or allowed costs no turn" {
  var game = alone()
  _ = game.respond("trade fruitcake")
  _ = game.respond("ask esme")
  before = game.market.board
  (line, reply) = each(
    ("dance", "That isn't a command."),
    ("ask esme", "You've asked Esme already"),
    ("trade honey", "You won't give the fruitcake [3] for the honey jar [2]"),
    ("trade fruitcake", "You hold the fruitcake already."),
    ("trade ho", "Which one: honey jar, house?"),
    ("trade tuba", "You know that Esme won't give the tuba for the fruitcake."),
    ("reserve house with tuba", "You know that Dmitri won't give the house for the tuba."),
    ("notes", "Agatha adores shiny"),
    ("", "Your move?"),
  )
  expect game.respond(line).starts_with(reply)
  expect game.market.board == before
}

test "a move that the referee won't allow is explained, and costs no turn" {
  // It's Wednesday morning, and your reservation has just lapsed.
  monday = after(village(), [:reserve(:honey_jar, :paper_clip)])
  market = after(wait_until(monday, 3), [:wait, :reserve(:beehive, :fruitcake)])
  var game = game_at(copy market)
  (line, reply) = each(
    ("trade skull", "Magpie holds the candy skull, and won't deal with you."),
    ("trade beehive", "The beehive is held for Magpie through Wednesday."),
    ("reserve honey", "You've had the honey jar held once, and once is the custom."),
    ("reserve fruit with honey", "Agatha owns the honey jar already."),
    ("trade tuba for house", "You don't hold the tuba."),
    ("look zed", "Nothing and nobody in town has that name."),
  )
  expect game.respond(line) == "{reply}\nYour move?\n"
  expect game.market.board == market.board
}

test "a turn is told, with the answer to a question" {
  var game = alone()
  expect game.respond("ask barnaby").starts_with("""

    You find Barnaby teaching a goose to sit.
    Barnaby adores tasty, likes antique, hates noisy.
      The beehive [6] goes for: fruitcake [3].

    """)
  expect game.respond("reserve bee with fruit")
    .contains("You reserve Barnaby's beehive [6] through Tuesday, promising the")
  expect game.respond("trade fruit")
    .contains("You swap the paper clip [1] for Agatha's fruitcake [3].\n  Agatha: \"I adore shiny")
}

test "Agatha refuses to hold the house, and that uses your turn" {
  var game = town_42()
  reply = unwrapped(game.respond("reserve house with zeppelin"))
  expect reply.contains("Agatha refuses to hold the house [13] against the zeppelin [11].")
  expect not reply.contains("You offer") and reply.contains("turn 2 of 14")
}

test "a reservation that's made on Sunday runs through Sunday" {
  sunday = after(wait_until(village(), 12), [:wait, :reserve(:beehive, :fruitcake)])
  var game = game_at(sunday)
  expect game.respond("trade beehive").starts_with("The beehive is held for Magpie through Sunday.")
  expect game.respond("look beehive").contains("held for Magpie through Sun,")
}

// --- Looking things up ---

test "town 42 always starts with the same owners, and the same ten objects on the cart" {
  var game = town_42()
  rows = game.respond("town").lines()[1..38].map(row => cells(row))
  others = rows.filter(row => row[3] != "Odile").map(row => "{row[1]}: {row[3]}")
  expect others.join(", ") == unwrapped("""
    house: Agatha, zeppelin: Hugo, bakery: Barnaby, steam tractor: Agatha,
    ice cream van: Leopold, alpaca herd: Barnaby, pipe organ: Esme, mummy: Ingrid,
    snowmobile: Kiki, espresso machine: Kiki, penny-farthing: Leopold, velvet coffin: Esme,
    suit of armor: Fitz, hammock: Ingrid, cheese wheel: Gertrude, crystal ball: Gertrude,
    cuckoo clock: Dmitri, camp stove: Cordelia, lantern: Jasper, teapot: Dmitri,
    roller skate: Cordelia, rubber bat: Jasper, doorknob: Fitz, fish pen: Hugo,
    spinning top: Fox, darned sock: Magpie, paper clip: You
    """)

  hers = rows.filter(row => row[3] == "Odile").map(row => "{row[1]} [{row[0]}] {row[4]}")
  expect hers.reversed().join(", ") == unwrapped("""
    honey jar [2] Thursday, fruitcake [3] Thursday, toboggan [4] no, tuba [5] no,
    stuffed raven [5] no, generator [6] no, beehive [6] no, loom [7] no, truffle pig [8] no,
    speedboat [9] no
    """)
  expect game.free_reply(each("look carousel", "look ghost")).starts_with("Nothing and nobody")
}

test "whatever and whoever else `town` lists can be looked at" (seed: Int, rivals: RivalCount) {
  var rng = random.new(seed)
  var (market, _) = random_town(edit rng, rivals)
  for _ in 0..rng.below(round_count) * (rivals + 1) {
    if not market.board.is_over() { _ = market.play(random_move(market.board, edit rng)) }
  }

  if market.board.is_over() { return }
  var game = game_at(market)
  for row in game.reporter().town().lines()[1..].map(line => cells(line)) {
    [_, object, _, owner, ..] = row else continue
    expect game.free_reply("look {object}").starts_with("The {object} [")
    if owner == "You" { continue }

    reply = game.free_reply("look {owner}")
    expect reply.starts_with("{owner} ")
    is_rival = Trader.all.any(trader => trader.title == owner)
    expect reply.contains("your rival, and holds the {object} [") == is_rival
  }
}

test "a name needs no hyphen, and `Which one` leaves out the rivals" {
  var game = town_42()
  expect game.free_reply("look penny farthing").starts_with("The penny-farthing [7]:")
  expect game.free_reply("look f")
    == "Which one: fish pen, fruitcake, penny-farthing, Fitz? Your move?"
}

test "what a rival holds has no price, but is shown with what it buys" {
  var game = town_42()
  reply = game.free_reply("look spinning")
  expect reply.starts_with("The spinning top [1]: noisy, speedy. Fox holds it.")
  expect not reply.contains("goes for")
  expect reply.contains("It buys (Thursday): honey jar [2] (cart), fruitcake [3] (cart).")
}

test "looking at a rival says what they hold, for free" {
  var game = town_42()
  expect game.free_reply("look Fox")
    == "Fox is your rival, and holds the spinning top [1]. Your move?"
  expect game.free_reply("look mag")
    == "Magpie is your rival, and holds the darned sock [1]. Your move?"
  expect game.free_reply("look ma").starts_with("The espresso machine [7]")
  expect game.free_reply("look Tortoise").starts_with("Nothing and nobody in town has that name.")
}

test "looking at a rival says what they have swapped for" {
  var game = in_town(42, ["wait", "wait", "wait", "wait"], rivals: 3)
  expect game.free_reply("look tort")
    == "Tortoise is your rival, and holds the roller skate [3]. Your move?"
  expect game.free_reply("look fox") == "Fox is your rival, and holds the teapot [3]. Your move?"
  expect game.market.board.round == 4
}

// --- Who knows what ---

fn history_after(take market: Market, lines: [Text]) -> List<Event> {
  var game = game_at(market)
  for line in lines {
    if not game.is_finished() { _ = game.respond(line) }
  }

  game.market.board.history
}

fn is_visit_by_rival(event: Event, resident: Resident) -> Bool {
  event.trader != :you and match event.deed {
    :asked(host) => host == resident
    :swapped(deal, _) | :reserved(deal) | :declined(deal) | :declined_to_hold(deal) =>
      deal.keeper == :resident(resident)
    :waited => false
  }
}

test "the answers that only you have heard make no difference to your rivals" {
  rivals: RivalCount = each(1..=3)
  var rng = random.new(each(0..3))
  (start, tastes) = random_town(edit rng, rivals)
  var residents = copy Resident.all
  rng.shuffle(edit residents)
  lines = residents.first_items(5).map(resident => "ask {resident.title}")
  history = history_after(copy start, lines)

  // In the twin town, everyone whom no rival called on has other tastes.
  var twin_tastes = random_tastes(edit rng)
  for resident in Resident.all {
    if history.any(event => is_visit_by_rival(event, resident)) {
      twin_tastes[Int(resident)] = tastes[Int(resident)]
    }
  }

  twin = Market.new(start.board.hands, start.board.shelves, twin_tastes)
  expect history_after(twin, lines) == history
}

test "a rival's swap doesn't give away the answer that it was told" {
  // Agatha refuses your clip for her tuba, Magpie asks her tastes, and then takes her fruitcake.
  // Only Magpie knows whether your clip would have bought that.
  shelves = shelves_of([(:fruitcake, :agatha), (:tuba, :agatha)])
  would_sell = Taste { adores: :spooky, likes: :handy, hates: :antique }
  would_refuse = Taste { adores: :spooky, likes: :cozy, hates: :speedy }
  replies = [would_sell, would_refuse].map(taste => {
    start = Market.new([:paper_clip, :candy_skull], shelves, [taste; resident_count])
    var game = game_at(after(start, [:trade(:tuba), :ask(:agatha)]))
    game.respond("wait")
  })

  expect replies[0].contains("Magpie swaps the candy skull [1] for Agatha's fruitcake [3].")
  expect replies[0] == replies[1]
}

// Types the same lines into both games, for as long as you have asked and seen the same in each.
fn expect_same_replies(take one: Game, take twin: Game, edit rng: Rng) {
  while not one.is_finished() {
    board = copy one.market.board
    look = "look {board.held_by(:you).title}"
    forbidden = as_typed(forbidden_move(board, edit rng))
    for line in ["town", "notes", look, forbidden, as_typed(random_move(board, edit rng))] {
      (reply, twin_reply) = (one.respond(line), twin.respond(line))

      // Being turned back for free would be an answer too.
      expect (one.market.board == board) == (twin.market.board == board)
      if one.market.view(:you) != twin.market.view(:you) { return }
      expect reply == twin_reply
    }
  }
}

test "all that you're told comes from what you have asked and seen" (
  seed: Int,
  rivals: RivalCount,
) {
  set_time_limit(120s)
  var rng = random.new(seed)
  for _ in 0..10 {
    start = cramped_town(edit rng, rivals)
    tastes = random_tastes(edit rng)

    // With just one feeling changed, the two games stay alike for a while.
    var twin_tastes = copy tastes
    other_likes =
      all_tastes.filter(each => each.adores == tastes[0].adores and each.hates == tastes[0].hates)
    twin_tastes[0] = other_likes[rng.below(other_likes.size)]
    expect_same_replies(game_with(start, tastes), game_with(start, twin_tastes), edit rng)
  }
}

// --- Giving offense, and ending it ---

// A model of who has offended whom. It's updated a turn at a time, whereas the game searches its
// record, so that one slip can't change both.
type Grudges { offended: Set<(Trader, Resident)> = Set(), asked: Set<(Trader, Resident)> = Set() }

fn Grudges.note(edit self, event: Event) {
  match event.deed {
    :asked(resident) => {
      _ = @asked.add((event.trader, resident))
      _ = @offended.swap_remove((event.trader, resident))
    }
    :declined(deal) | :declined_to_hold(deal) => {
      :resident(resident) = deal.keeper else panic("Odile's refusals take no turn")
      if not @asked.has((event.trader, resident)) { _ = @offended.add((event.trader, resident)) }
    }
    :swapped(_, _) | :reserved(_) | :waited => {}
  }
}

test "you're told of an offense when you give it, and for as long as it lasts" (
  seed: Int,
  rivals: RivalCount,
) {
  var rng = random.new(seed), grudges = Grudges {}
  var game = game_with(cramped_town(edit rng, rivals), random_tastes(edit rng))
  while not game.is_finished() {
    before = copy game.market.board
    had_offended = grudges.offended.count(pair => pair.0 == :you)
    reply = game.respond(as_typed(random_move(before, edit rng)))
    for event in game.market.board.history[before.history.size..] { grudges.note(event) }
    is_new = grudges.offended.count(pair => pair.0 == :you) > had_offended
    expect reply.count("That gave offense") == if is_new { 1 } else { 0 }

    screens = game.reporter()
    for resident in Resident.all[..3] {
      expect screens.resident(resident).contains("must ask {resident.title}")
        == grudges.offended.has((:you, resident))
      for trader in before.traders() {
        expect game.market.board.has_offended(trader, resident)
          == grudges.offended.has((trader, resident))
      }
    }
  }
}

test "a refusal says that you'll have to ask, and so does looking at the resident" {
  (line, name) = each(("trade camp stove", "Cordelia"), ("reserve house with zeppelin", "Agatha"))
  var game = town_42()
  expect game.respond(line)
    .contains(".\n  That gave offense: you'll have to ask {name} before you haggle again.\n")
  expect game.free_reply("look {name}")
    .contains("You gave offense, and must ask {name} before you haggle again.")
  expect not game.respond("ask {name}").contains("offense")
  expect game.free_reply("help").contains("takes offense, and won't haggle with you again until")
}

test "a move that's turned back for free offends nobody" {
  var game = town_42()
  expect game.free_reply("trade house").starts_with("You know that Agatha won't give the house")
  expect game.respond("reserve house with ice cream van")
    .starts_with("\nYou reserve Agatha's house [13]")
}

test "Cordelia's offense is nothing to Hugo, or to Dmitri, who takes her skate as a promise" {
  (line, reply) = each(
    ("trade fish pen", "You swap the paper clip [1] for Hugo's fish pen [2]."),
    ("reserve cuckoo clock with roller skate", "You reserve Dmitri's cuckoo clock [4]"),
  )
  var game = town_42(["trade camp stove"])
  expect unwrapped(game.respond(line)).starts_with(reply) and game.market.board.round == 2
}

test "time doesn't mend Agatha's offense" {
  var game = town_42(["reserve house with zeppelin", "wait", "wait", "wait"])
  expect game.respond("wait").contains("== Wednesday afternoon")
  expect game.free_reply("reserve house with ice cream van").starts_with("Agatha is offended")
}

test "after refusing to hold the house, Agatha has to be asked" {
  var game = town_42(["reserve house with zeppelin"])
  expect game.free_reply("reserve house with ice cream van").starts_with("Agatha is offended")
  expect game.respond("ask Agatha").contains("turn 3 of 14")
  expect unwrapped(game.respond("reserve house with ice cream van"))
    .starts_with("You reserve Agatha's house [13] through Wednesday")
}

test "an offense doesn't keep you from what you've reserved, even on its last turn" {
  var game = town_42(["wait", "reserve roller", "trade camp stove"])
  expect game.market.board.round == 3 and game.market.board.has_offended(:you, :cordelia)
  expect game.free_reply("look Cordelia").contains("but can collect a reservation with what you")
  expect game.respond("trade roller").starts_with("\nYou swap the paper clip [1] for Cordelia's")
}

// --- Moves that are turned back for an offense ---

const ask_cordelia_first = "Cordelia is offended, and won't haggle with you: ask Cordelia first."

test "after Cordelia's refusal, an offer or a request to her is turned back for free" {
  var game = town_42(["trade camp stove"])
  expect game.market.board.round == 1
  line = each("trade roller", "reserve roller")
  expect game.free_reply(line) == "{ask_cordelia_first} Your move?"
}

test "an offer that Cordelia has refused is turned back as hopeless too" {
  var game = town_42(["trade camp stove"])
  hopeless = "You know that Cordelia won't give the camp stove for the paper clip."
  expect game.free_reply("trade camp stove") == "{ask_cordelia_first} {hopeless} Your move?"
}

test "a request that Agatha has refused is turned back as hopeless too, and no other is" {
  var game = town_42(["reserve house with zeppelin"])
  ask_first = "Agatha is offended, and won't haggle with you: ask Agatha first."
  expect game.free_reply("reserve house with zeppelin")
    == "{ask_first} You know that Agatha won't give the house for the zeppelin. Your move?"
  for wanted in ["house", "steam tractor"] {
    expect game.free_reply("reserve {wanted} with ice cream van") == "{ask_first} Your move?"
  }
}

test "a move that asking wouldn't mend is turned back with both reasons" {
  var game = town_42(["trade camp stove"])
  expect game.free_reply("reserve camp stove with roller")
    == "Cordelia owns the roller skate already. {ask_cordelia_first} Your move?"
}

test "a move is turned back with the rule that forbids it, then the offense, then the refusal" {
  var game = town_42(["reserve house with zeppelin"])
  expect game.free_reply("reserve house with darned sock") == unwrapped("""
    Magpie holds the darned sock, and won't deal with you.
    Agatha is offended, and won't haggle with you: ask Agatha first.
    You know that Agatha won't give the house for the darned sock.
    Your move?
    """)
  expect game.market.board.round == 1
}

test "when you're told to ask first, you're also told if your notes show that it's no use" (
  seed: Int,
  rivals: RivalCount,
) {
  var rng = random.new(seed)
  var game = game_with(cramped_town(edit rng, rivals), random_tastes(edit rng))
  while not game.is_finished() {
    board = copy game.market.board
    notes = game.reporter()
    for _ in 0..10 {
      move = forbidden_move(board, edit rng)
      :trade(gets) | :reserve(gets, _) = move else panic("it's an offer or a request")
      gives = if move is :reserve(_, promised) { promised } else { board.held_by(:you) }
      reply = game.free_reply(as_typed(move))
      expect reply.contains("won't give the {gets.title} for the {gives.title}.")
        == (reply.contains("is offended") and notes.odds(gives, gets).is_hopeless())
    }

    _ = game.respond(as_typed(random_move(board, edit rng)))
  }
}

// --- The mark (ask first) ---

test "after Cordelia's refusal, her skate keeps its verdict and is marked" {
  var game = town_42()
  screens: List<Text> = [
    unwrapped(game.respond("trade camp stove")),
    game.free_reply("town"),
    game.free_reply("look paper clip"),
    game.free_reply("look Cordelia"),
  ]
  for screen in screens { expect screen.count("(ask first)") == 1 }
  expect screens[0].contains("maybe roller skate [3] Cordelia (ask first) long shot")
  expect screens[1].contains("roller skate noisy, speedy Cordelia maybe (ask first)")
  expect screens[1].contains("camp stove tasty, handy Cordelia no 3")
  expect screens[2].contains("rubber bat [2], roller skate [3] (ask first). It buys (long shot)")
  expect screens[3].contains("The roller skate [3] (ask first) has no price")

  // The stove is `no` for the paper clip, but not for the skate.
  skate = game.free_reply("look roller")
  expect skate.starts_with("The roller skate [3] (ask first): noisy, speedy.")
  expect skate.contains("camp stove [4] (ask first)") and skate.count("(ask first)") == 2
}

test "once you've asked Cordelia, nothing is marked, and she swaps" {
  var game = town_42(["trade camp stove"])
  reply = game.respond("ask Cordelia")
  expect reply.contains("Cordelia adores shiny, likes spooky, hates noisy.")
  expect reply.contains("turn 3 of 14") and not reply.contains("(ask first)")
  for line in ["town", "notes", "look paper clip", "look roller", "look Cordelia"] {
    expect not game.free_reply(line).contains("(ask first)")
  }

  expect game.respond("trade roller").starts_with("\nYou swap the paper clip [1] for Cordelia's")
}

test "an offended resident's clock is held for the lantern, and any other payment is marked" {
  lines: List<Text> = [
    "reserve cuckoo clock with lantern",
    "trade cuckoo clock",
    "trade rubber bat",
  ]
  var game = in_town(1922, lines, rivals: 3)
  expect game.free_reply(each("look cuckoo", "look Esme", "notes"))
    .contains("goes for: YOUR rubber bat (ask first), lantern [3], crystal ball [4] (ask first).")
  expect game.free_reply("look lantern").contains("It buys (YES): cuckoo clock [4]. ")
}

test "a promised payment has one mark, though both its owner and the object's are offended" {
  lines: List<Text> = [
    "trade cheese wheel",
    "reserve crystal ball with toboggan",
    "trade crystal ball",
  ]
  var game = in_town(1, lines, rivals: 1)
  expect game.market.board.has_offended(:you, each(:ingrid, :cordelia))
  expect game.free_reply("look crystal").starts_with(unwrapped("""
    The crystal ball [4]: shiny, spooky. Cordelia owns it.
    It goes for: toboggan [4] (ask first).
    It's held for you through Tue, against the toboggan [4] (ask first).
    """))
}

// --- Dealing with Odile ---

// Returns the stock on the cart that's worth from `low` to `high`. There has to be some.
fn Game.stock_left(self, low: Int, high: Int) -> List<Item> {
  board = @market.board
  left = board.peddler.stock.filter(item => board.is_on_cart(item) and low <= item.worth <= high)
  expect not left.is_empty()
  left
}

test "on Monday, Odile only gives her terms" {
  var game = town_42()
  for line in ["trade fruitcake", "reserve fruitcake", "reserve cuckoo clock with fruitcake"] {
    expect game.free_reply(line).starts_with("Odile doesn't open her cart until Thursday morning.")
  }

  expect game.free_reply("ask Odile").contains("She values her stock at its worth less 3")
}

test "on Thursday the paper clip buys the fruitcake, and the ending lists that swap" {
  var game = town_42(["wait", "wait", "wait", "wait", "wait", "wait"])
  expect game.free_reply("trade toboggan")
    .starts_with("Odile values the toboggan at 1 and the paper clip at 1,")
  expect game.respond("trade fruitcake")
    .starts_with("\nYou swap the paper clip [1] for Odile's fruitcake [3].")
  expect game.free_reply("look paper clip").contains("Odile owns it.")
  expect unwrapped(game.respond("retire"))
    .contains("to fruitcake in 1 swap Thursday morning paper clip [1] -> fruitcake [3] Odile")
}

test "the skate buys stock that's worth 3 to 5" {
  var game = with_the_skate()
  expect unwrapped(game.reporter().briefing())
    .ends_with("Odile would give you: fruitcake [3], toboggan [4], tuba [5], stuffed raven [5].")
  expect game.free_reply("trade generator").starts_with("Odile values the generator at 3")
  expect game.free_reply("trade honey").contains("which is worth less")
}

test "after your swap with Odile there's no other" {
  var game = with_the_skate(["trade tuba"])
  expect game.market.board.held_by(:you) == :tuba and game.market.board.round == 7
  verb = each("trade", "reserve")
  for item in game.stock_left(5, 7) {
    expect game.free_reply("{verb} {item.title}").starts_with("You've had your swap with Odile")
  }

  expect game.free_reply("look Odile").contains("Who has had their swap: you")
  var screens = game.reporter().briefing() + game.free_reply("notes")
  for item in game.market.board.items() { screens += game.free_reply("look {item.title}") }
  expect not screens.contains("(cart)") and not screens.contains("only Odile")
}

test "Odile holds the tuba through Friday, and deals for nothing else meanwhile" {
  var game = with_the_skate()
  expect game.respond("reserve tuba").contains("You reserve Odile's tuba [5] through Friday")
  verb = each("trade", "reserve")
  for item in game.stock_left(2, 9).filter(item => item != :tuba) {
    expect game.free_reply("{verb} {item.title}").starts_with("Odile is holding the tuba for you")
  }

  _ = game.respond("wait")
  expect game.respond("wait").contains("== Friday afternoon, turn 10 of 14 ==")
  expect game.respond("trade tuba").contains("You swap the roller skate [3] for Odile's tuba [5].")
}

test "once the tuba's reservation lapses, you still have your swap" {
  saturday = with_the_skate(["reserve tuba", "wait", "wait", "wait"])
  board = saturday.market.board
  expect board.round == 10 and board.reservation(:tuba) is none
  for item in saturday.stock_left(3, 5).filter(item => board.reservation(item) is none) {
    var game = copy saturday
    _ = game.respond("trade {item.title}")
    expect game.market.board.held_by(:you) == item
  }
}

test "what Odile has taken in may be promised, and isn't marked as her stock" {
  lines: List<Text> = [
    "trade cuckoo clock", "ask Gertrude", "trade crystal ball", "ask Leopold", "ask Agatha",
    "ask Kiki", "ask Barnaby",
  ]
  var game = in_town(10211, lines, rivals: 3)
  expect game.free_reply("look Odile")
    .contains("Taken in: loom [7], mummy [8]. Who has had their swap: Magpie, Tortoise.")
  expect game.respond("reserve pipe organ with mummy").starts_with("\nYou reserve")
  expect game.free_reply("look pipe organ")
    .contains("It's held for you through Fri, against the mummy [8].")
}

// --- Odile's stock in a chain ---

test "looking at Odile's stock names the day when she'll deal for it, unless that's today" {
  var monday = town_42()
  expect monday.free_reply("look fruitcake").contains("It goes for (Thursday): YOUR paper clip,")

  var game = with_the_skate()
  expect game.free_reply("look toboggan").contains("It goes for: YOUR roller skate,")
  _ = game.respond("reserve tuba")
  expect game.free_reply("look toboggan").contains("It goes for (Saturday): YOUR roller skate,")
  expect game.free_reply("look tuba").contains("It goes for: YOUR roller skate,")
}

test "what's held for a rival against Odile's stock isn't said to buy more of it" {
  var game = in_town(73, [
    "trade rubber bat", "trade cheese wheel", "trade hammock", "ask Agatha", "trade truffle pig",
    "trade roller skate", "trade cuckoo clock",
  ])
  reply = game.free_reply("look suit")
  expect reply.contains("It's held for Fox through Fri, against the lantern [3] (cart).")
  expect reply.count("(cart)") == 1 and reply.contains("It buys (maybe): generator [6]")
}

test "what's held for you against Odile's stock isn't said to buy more of it" {
  var game = in_town(2461, [
    "trade fish pen",
    "trade lantern",
    "trade generator",
    "reserve tuba with crystal ball",
    "trade teapot",
    "trade fruitcake",
    "reserve beehive with hammock",
    "trade loom",
  ])
  reply = game.free_reply("look beehive")
  expect reply.contains("It's held for you through Fri, against the hammock [5] (cart).")
  expect reply.count("(cart)") == 1 and reply.contains("It buys (maybe): suit of armor [6]")
}

test "an object with another sure payment has the cart on both sides, and a warning" {
  var game = in_town(6, [
    "ask Agatha",
    "ask Barnaby",
    "wait",
    "wait",
    "wait",
    "wait",
    "reserve mummy with snowmobile",
  ])
  reply = game.free_reply("look mummy")
  expect reply.contains(unwrapped("""
    It goes for: beehive [6], espresso machine [7], snowmobile [8] (cart).
    It's held for you through Fri, against the snowmobile [8] (cart).
    It buys (YES): snowmobile [8] (cart), speedboat [9] (cart).
    """))
  expect reply.ends_with(
    "You have one swap with Odile: before this object or after it, not both. Your move?"
  )
}

// --- The rivals' moves, and the end of the race ---

test "you're warned when a rival takes what your visits point to" {
  (first, is_warned) = each((Move.ask(:agatha), true), (Move.wait, false))
  var game = game_at(after(village(), [first, :ask(:agatha)]))
  reply = game.respond("wait")
  expect reply.contains("Magpie swaps the candy skull [1] for Agatha's fruitcake [3].")
  expect reply.contains("Magpie has been watching your visits") == is_warned
}

test "with the week's last move, Fox takes a sure win and doesn't gamble on the house" {
  var game = in_town(403, [])
  story = unwrapped(game.respond("retire"))
  expect story.contains(unwrapped("""
    Fox calls on Gertrude for a private word.
    == Sunday afternoon ==
    Magpie sits by the fountain.
    Fox swaps the snowmobile [8] for Leopold's speedboat [9].
    """))
  expect story.contains("Sunday night falls. Fox wins with the speedboat.")
  expect story.contains("2. Magpie: from spinning top to truffle pig")
}

test "with the week's last move, Fox takes the better of two sure wins" {
  var game = in_town(1158, [])
  story = unwrapped(game.respond("retire"))
  expect story.contains("Fox swaps the truffle pig [8] for Dmitri's zeppelin [11].")
  expect story.contains("Sunday night falls. Fox wins with the zeppelin.")
  expect story.contains("2. Magpie: from darned sock to speedboat")

  // Fox was just as sure of the tractor.
  history = game.market.board.history
  moves_before = history[..history.size - 1]
  view = game.market.view(:fox)
  notebook = Notebook.new(View { ..view, board: Board { ..view.board, history: moves_before } })
  expect view.board.keeper(:steam_tractor) == :resident(:fitz)
  expect notebook.odds(:fitz, :truffle_pig, :steam_tractor).is_certain()
  expect notebook.odds(:dmitri, :truffle_pig, :zeppelin).is_certain()
}

test "winning the house ends the game" {
  var game = alone()
  for line in ["trade fruitcake", "trade beehive", "trade organ"] { _ = game.respond(line) }
  expect not game.is_finished()
  expect game.respond("trade house").contains("You win, with the keys to the house!")
  expect game.is_finished()
}

test "once you have the house, no rival moves, and the ending gives no way to the top" {
  lines: List<Text> = [
    "trade rubber bat",
    "trade suit of armor",
    "trade loom",
    "trade ice cream van",
  ]
  var game = in_town(42, lines, rivals: 1)
  expect game.respond("trade house") == """

    You swap the ice cream van [10] for Kiki's house [13].
      Kiki: "I adore tasty things. I'll fetch a spoon!"

    == The end ==
    You win, with the keys to the house!

    1. You: from paper clip to house in 5 swaps
      Monday morning     paper clip [1]      ->  rubber bat [2]      Agatha
      Monday afternoon   rubber bat [2]      ->  suit of armor [6]   Dmitri
      Tuesday morning    suit of armor [6]   ->  loom [7]            Esme
      Tuesday afternoon  loom [7]            ->  ice cream van [10]  Jasper
      Wednesday morning  ice cream van [10]  ->  house [13]          Kiki

    2. Magpie: from darned sock to lantern in 1 swap
      Monday morning  darned sock [1]  ->  lantern [3]  Agatha

    """
}
