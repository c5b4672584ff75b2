import ./board { Move }
import ./catalog { resident_count }
import ./market { Market }
import ./samples { after, village }
import ./taste { Taste }

fn reporter(moves: [Move]) -> Reporter { Reporter.new(after(village(), moves).view(:you)) }

fn on_tuesday() -> Reporter {
  reporter([:ask(:agatha), :reserve(:honey_jar, :candy_skull), :ask(:barnaby), :ask(:esme)])
}

test "the briefing shows the next links of a chain" {
  expect on_tuesday().briefing() == """
    == Tuesday morning, turn 3 of 14 ==
    Magpie holds the candy skull [1].
    You hold the paper clip [1]: shiny, handy. What it might buy:
      YES        fruitcake [3]  Agatha  buys beehive [6]
      YES        honey jar [2]  Agatha  held for Magpie through Tue
      long shot  tuba [5]       Esme

    """
}

fn briefing_alone(held: Item, moves: [Move]) -> Text {
  Reporter.new(after(village([held]), moves).view(:you)).briefing()
}

test "the briefing says where a chain ends" {
  expect briefing_alone(:zeppelin, []).contains("Dmitri  wins the race")
  expect briefing_alone(:bakery, [:ask(:dmitri)]).contains("Nobody will swap for it now.")
  asks: List<Move> = [:ask(:barnaby), :ask(:cordelia), :ask(:dmitri)]
  expect briefing_alone(:toboggan, asks).contains("Esme  dead end")
}

test "the town lists every object with its owner" {
  expect on_tuesday().town() == """
    Worth  Object       Qualities       Owner     For your paper clip?
       13  house        cozy, handy     Dmitri    no
        9  pipe organ   noisy, spooky   Cordelia  no
        6  beehive      noisy, tasty    Barnaby   no
        5  tuba         shiny, noisy    Esme      long shot
        3  fruitcake    antique, tasty  Agatha    YES
        2  honey jar    cozy, tasty     Agatha    held for Magpie
        1  candy skull  spooky, tasty   Magpie
        1  paper clip   shiny, handy    You

    """
}

test "the notes have what you asked, and not what a rival did" {
  expect on_tuesday().notes() == """
    Agatha adores shiny, likes spooky, hates antique.
      The fruitcake [3] goes for: YOUR paper clip.
      The honey jar [2] goes for: YOUR paper clip.
    Barnaby adores tasty, likes antique, hates noisy.
      The beehive [6] goes for: fruitcake [3].

    """
  expect on_tuesday().resident(:esme).starts_with("Esme adores ?, likes ?, hates ?.")
  expect reporter([]).notes().starts_with("You know nobody's tastes")
}

test "an object is shown with the links on both sides of it" {
  expect on_tuesday().item(:fruitcake) == """
    The fruitcake [3]: antique, tasty. Agatha owns it.
      It goes for: YOUR paper clip.
      It buys (YES): beehive [6].
      It buys (maybe): tuba [5].
      It buys (long shot): pipe organ [9].

    """
  expect on_tuesday().item(:honey_jar).contains("held for Magpie through Tue, against the candy")
}

test "the longest names still fit in 80 columns" {
  shelves = Map<Item, Resident>.of_pairs([(:espresso_machine, :cordelia), (:mummy, :gertrude)])
  start = Market.new(
    [:hammock, :doorknob, :teapot, :stuffed_raven],
    shelves,
    [Taste { adores: :antique, likes: :spooky, hates: :shiny }; resident_count],
  )
  market =
    after(start, List.filled(11, Move.wait) + [Move.reserve(:espresso_machine, :stuffed_raven)])
  screens = Reporter.new(market.view(:you))
  text = screens.town() + screens.briefing()
  expect text.count("held for Tortoise") == 2
  for line in text.lines() { expect line.size <= 80 }
}
