// Examples of each screen. auditor.tests checks the screens of generated games.
import ./board { Move }
import ./catalog { resident_count }
import ./market { Market }
import ./samples {
  after, cells, shelves_of, unwrapped, village, village_tastes, wait_until, your_screens,
}
import ./taste { Taste }

fn reporter(moves: [Move]) -> Reporter { your_screens(after(village(), moves)) }

fn on_tuesday() -> Reporter {
  reporter([:ask(:agatha), :reserve(:honey_jar, :candy_skull), :ask(:barnaby), :ask(:esme)])
}

test "the briefing shows the next links of a chain" {
  expect on_tuesday().briefing() == """
    == Tuesday morning, turn 3 of 14 ==
    Magpie holds the candy skull [1].
    You hold the paper clip [1]: shiny, handy. What it might buy:
      YES        fruitcake [3]  Agatha  buys beehive [6]
      YES        honey jar [2]  Agatha  held for Magpie through Tue
      long shot  tuba [5]       Esme

    """
}

fn briefing_alone(held: Item, moves: [Move]) -> Text {
  your_screens(after(village([held]), moves)).briefing()
}

test "the briefing says where a chain ends" {
  expect briefing_alone(:zeppelin, []).contains("Dmitri  wins the race")
  expect briefing_alone(:bakery, [:ask(:dmitri)]).contains("Nobody will swap for it now.")
  asks: List<Move> = [:ask(:barnaby), :ask(:cordelia), :ask(:dmitri)]
  expect briefing_alone(:toboggan, asks).contains("Esme  dead end")
}

test "the town lists every object with its owner" {
  expect on_tuesday().town() == """
    Worth  Object       Qualities       Owner     For your paper clip?
       13  house        cozy, handy     Dmitri    no
        9  pipe organ   noisy, spooky   Cordelia  no
        6  beehive      noisy, tasty    Barnaby   no
        5  tuba         shiny, noisy    Esme      long shot
        3  fruitcake    antique, tasty  Agatha    YES
        2  honey jar    cozy, tasty     Agatha    held for Magpie
        1  candy skull  spooky, tasty   Magpie
        1  paper clip   shiny, handy    You

    """
}

test "the notes have what you asked, and not what a rival did" {
  expect on_tuesday().notes() == """
    Agatha adores shiny, likes spooky, hates antique.
      The fruitcake [3] goes for: YOUR paper clip.
      The honey jar [2] (held) goes for: YOUR paper clip.
    Barnaby adores tasty, likes antique, hates noisy.
      The beehive [6] goes for: fruitcake [3].

    """
  expect on_tuesday().resident(:esme).starts_with("Esme adores ?, likes ?, hates ?.")
  expect reporter([]).notes().starts_with("You know nobody's tastes")
}

test "an object is shown with the links on both sides of it" {
  expect on_tuesday().item(:fruitcake) == """
    The fruitcake [3]: antique, tasty. Agatha owns it.
      It goes for: YOUR paper clip.
      It buys (YES): beehive [6].
      It buys (maybe): tuba [5].
      It buys (long shot): pipe organ [9].

    """
  expect on_tuesday().item(:honey_jar).contains("held for Magpie through Tue, against the candy")
}

test "the longest names still fit in 80 columns" {
  shelves = shelves_of([(:espresso_machine, :cordelia), (:mummy, :gertrude)])
  start = Market.new(
    [:hammock, :doorknob, :teapot, :stuffed_raven],
    shelves,
    [Taste { adores: :antique, likes: :spooky, hates: :shiny }; resident_count],
  )
  market =
    after(wait_until(start, 2), [:wait, :wait, :wait, :reserve(:espresso_machine, :stuffed_raven)])
  screens = your_screens(market)
  text = screens.town() + screens.briefing()
  expect text.count("held for Tortoise") == 2
  for line in text.lines() { expect line.size <= 80 }
}

test "likely is at least a half, and maybe at least a fifth" {
  (accepting, word) = each(
    (0, "no"),
    (1, "long shot"),
    (65, "long shot"),
    (66, "maybe"),
    (164, "maybe"),
    (165, "likely"),
    (329, "likely"),
    (330, "YES"),
  )
  expect verdict(Odds { accepting, total: 330 }).word == word
}

test "a chain isn't offered without a word of the link that's held for a rival" {
  screens = reporter([:ask(:agatha), :wait, :ask(:barnaby), :reserve(:beehive, :fruitcake)])
  expect screens.briefing().contains("Agatha  buys beehive [6] (held)\n")
  expect screens.notes().contains("The beehive [6] (held) goes for: fruitcake [3].")
  expect screens.item(:fruitcake).contains("It buys (YES): beehive [6] (held).")

  no_payment = reporter([:ask(:barnaby), :reserve(:fruitcake, :candy_skull)])
  expect no_payment.notes().contains("The beehive [6] goes for: fruitcake [3] (held).")
}

test "an object isn't written off while a rival holds what would buy it" {
  market = after(village([:paper_clip, :roller_skate]), [:ask(:esme)])
  later = after(copy market, [:trade(:fruitcake), :trade(:roller_skate), :wait, :trade(:tuba)])
  expect later.board.held_by(:you) == :tuba
  screens = your_screens(market)
  expect screens.resident(:esme).ends_with("nothing that you can get yet.\n")

  // No object in this town would ever do.
  expect reporter([:ask(:esme)]).resident(:esme).ends_with("nothing that you can get.\n")
}

// Of Odile's stock, a trinket buys the doorknob and the teapot.
fn village_with_cart(hands: [Item] = [:paper_clip, :candy_skull]) -> Market {
  village(hands, cart: [:doorknob, :teapot, :camp_stove, :cheese_wheel])
}

// Returns your screens after these moves, of which the first is made on Thursday morning.
fn from_thursday(moves: [Move]) -> Reporter {
  your_screens(after(wait_until(village_with_cart(), 6), moves))
}

// Returns what `town` says of each of Odile's objects, from the most worth to the least.
fn cart_verdicts(screens: Reporter) -> List<Text> {
  rows = screens.town().lines().map(row => cells(row)).filter(row => row[3] == "Odile")
  rows.map(row => row.get(4) else "")
}

test "the town says when the peddler would swap" {
  expect cart_verdicts(your_screens(wait_until(village_with_cart(), each(0, 5))))
    == ["no", "no", "Thursday", "Thursday"]
  expect cart_verdicts(from_thursday([:wait, :trade(:teapot)])) == ["no", "no", "YES", "no"]
  expect cart_verdicts(from_thursday([:reserve(:teapot, :paper_clip), :wait]))
    == ["no", "no", "held for you", "Saturday"]
  expect cart_verdicts(from_thursday([:trade(:doorknob), :wait])) == ["", "", "", ""]
}

test "a reservation with the peddler that runs through Sunday leaves no day for her other stock" {
  market =
    after(wait_until(village_with_cart(), each(10, 12)), [:reserve(:teapot, :paper_clip), :wait])
  expect cart_verdicts(your_screens(market)) == ["", "", "held for you", ""]
}

test "the briefing lists what the peddler would give beneath the same table" {
  plain = your_screens(wait_until(village(), 6)).briefing()
  expect from_thursday([]).briefing() == "{plain}Odile would give you: doorknob [2], teapot [3].\n"
  expect from_thursday([:wait, :reserve(:teapot, :candy_skull)])
    .briefing()
    .ends_with("Odile would give you: doorknob [2], teapot [3] (held).\n")
  expect from_thursday([:reserve(:teapot, :paper_clip), :wait])
    .briefing()
    .ends_with("Odile would give you: teapot [3].\n")
  expect not from_thursday([:trade(:doorknob), :wait]).briefing().contains("would give")
  expect not your_screens(village_with_cart()).briefing().contains("would give")
}

test "the briefing doesn't suggest retiring while the peddler will swap" {
  shelves = shelves_of([(:zeppelin, :agatha), (:fish_pen, :agatha)], [:doorknob, :toboggan])
  start = Market.new(
    [:paper_clip],
    shelves,
    [Taste { adores: :speedy, likes: :cozy, hates: :shiny }; resident_count],
  )
  (round, moves, advice) = each(
    (5, List<Move>(), "No resident will swap for it now, but Odile will on Thursday."),
    (6, [], "No resident will swap for it now. Odile would give you: doorknob [2]."),
    (6, [:reserve(:toboggan, :fish_pen)], "will on Saturday, unless a rival gets there first."),
    (10, [:reserve(:toboggan, :fish_pen)], "Nobody will swap for it now. You can wait, or retire."),
  )
  market = after(wait_until(after(start, [:ask(:agatha)]), round), moves)
  expect unwrapped(your_screens(market).briefing()).ends_with(advice)
}

test "a swap that leads on only to the cart is no dead end, while you have your swap" {
  asks: List<Move> = [:ask(:barnaby), :ask(:cordelia), :ask(:dmitri)]
  start = after(village([:toboggan], cart: [:camp_stove, :loom]), asks)
  expect your_screens(start).briefing().contains("Esme  only Odile\n")

  other = after(village([:roller_skate], cart: [:toboggan, :loom]), asks)
  spent = after(wait_until(other, 6), [:trade(:toboggan)])
  expect your_screens(spent).briefing().contains("Esme  dead end\n")
}

test "a chain counts the peddler's stock until you've had your swap" {
  monday = after(village_with_cart(), [:ask(:barnaby), :wait, :ask(:agatha), :wait])
  before = your_screens(monday)
  expect before.item(:beehive).contains("It goes for: fruitcake [3], cheese wheel [5] (cart).")
  expect before.item(:paper_clip)
    .contains("It buys (Thursday): doorknob [2] (cart), teapot [3] (cart).")
  expect before.item(:teapot)
    .contains("It goes for (Thursday): YOUR paper clip, honey jar [2], fruitcake [3].")

  spent = your_screens(after(wait_until(monday, 6), [:trade(:doorknob), :wait]))
  expect spent.item(:beehive).contains("It goes for: fruitcake [3].")
  expect not spent.item(:teapot).contains("goes for")
  for item in village_with_cart().board.items() { expect not spent.item(item).contains("(cart)") }
}

test "what the peddler has taken in is no link of a chain" {
  screens = from_thursday([:ask(:agatha), :trade(:teapot)])
  expect not screens.resident(:agatha).contains("candy skull")
  expect screens.item(:candy_skull).contains("It goes for nothing that you can get.")
  expect not screens.item(:candy_skull).contains("(cart)")
}

// Returns your screens once you've asked Barnaby, whose beehive buys Odile's loom.
fn beehive_screens(take market: Market) -> Reporter {
  your_screens(after(market, [:ask(:barnaby)]))
}

test "no chain needs two swaps with the peddler" {
  // Her cheese wheel is the only thing left that would buy the beehive.
  one_way = beehive_screens(village([:toboggan], cart: [:cheese_wheel, :loom])).item(:beehive)
  expect one_way.contains("It goes for: cheese wheel [5] (cart).") and not one_way.contains("loom")

  two_ways = beehive_screens(village([:paper_clip], cart: [:cheese_wheel, :loom])).item(:beehive)
  expect two_ways.contains("It goes for: fruitcake [3], cheese wheel [5] (cart).")
  expect two_ways.contains("loom [7] (cart)") and two_ways.ends_with("after it, not both.\n")
}

test "after your swap, an object isn't written off while a rival could fetch its price" {
  start = wait_until(village(cart: [:doorknob, :teapot, :roller_skate]), 6)
  spent = after(start, [:trade(:doorknob), :wait, :ask(:esme)])
  expect your_screens(spent).resident(:esme).ends_with("that you can get yet.\n")
  both_spent = after(spent, [:trade(:teapot)])
  expect your_screens(both_spent).resident(:esme).ends_with("that you can get.\n")
}

test "the peddler is shown with her terms, her cart and who has had their swap" {
  expect your_screens(village_with_cart()).peddler() == peddler_terms + """
      For sale: doorknob [2], teapot [3], camp stove [4], cheese wheel [5].
      Who has had their swap: nobody yet.

    """
  expect from_thursday([:trade(:doorknob), :reserve(:teapot, :candy_skull)]).peddler()
    == peddler_terms + """
        For sale: teapot [3] (held), camp stove [4], cheese wheel [5].
        Taken in: paper clip [1].
        Who has had their swap: you.

      """
}

test "a row with many marks goes on to a second line" {
  owners: List<(Item, Resident)> = [
    (:suit_of_armor, :gertrude),
    (:mummy, :gertrude),
    (:espresso_machine, :cordelia),
    (:alpaca_herd, :cordelia),
  ]
  start = Market.new(
    [:hammock, :doorknob, :teapot, :stuffed_raven],
    shelves_of(owners),
    [Taste { adores: :antique, likes: :cozy, hates: :noisy }; resident_count],
  )
  refusals = after(wait_until(after(start, [:trade(:mummy)]), 1), [:trade(:alpaca_herd)])
  market = after(refusals, [:wait, :wait, :reserve(:espresso_machine, :suit_of_armor)])
  screens = your_screens(market)
  expect screens.briefing().ends_with("""
    What it might buy:
      maybe  espresso machine [7]  Cordelia  (ask first)
                                                       held for Tortoise through Tue
      maybe  suit of armor [6]     Gertrude  (ask first)
                                        buys espresso machine [7] (held) (ask first)

    """)
  for line in screens.town().lines() { expect line.size <= 80 }
  expect screens.town().contains("held for Tortoise (ask first)\n")
}

test "what's held for you is marked only for a payment that you didn't promise" {
  owners: List<(Item, Resident)> = [(:honey_jar, :agatha), (:tuba, :agatha), (:doorknob, :dmitri)]
  start = Market.new([:paper_clip], shelves_of(owners), village_tastes())
  (promised, mark) = each((Item.paper_clip, ""), (Item.doorknob, " (ask first)"))
  screens = your_screens(after(start, [:reserve(:honey_jar, promised), :trade(:tuba)]))
  expect screens.town().contains("held for you{mark}\n")
  expect screens.briefing().contains("(ask first)  held for you") == (mark != "")
  expect not screens.item(promised).contains("honey jar [2] (ask first)")
  expect not screens.resident(:agatha).contains("honey jar [2] (ask first)")
}

test "a payment is marked if you would have to ask for it" {
  owners: List<(Item, Resident)> = [(:fruitcake, :agatha), (:tuba, :agatha), (:beehive, :barnaby)]
  start = Market.new([:paper_clip], shelves_of(owners), village_tastes())
  screens = your_screens(after(start, [:trade(:tuba), :ask(:barnaby)]))
  expect screens.resident(:barnaby).contains("goes for: fruitcake [3] (ask first).")
  expect screens.briefing().contains("Agatha  (ask first)  buys beehive [6]\n")
}
