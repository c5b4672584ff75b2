import ./board { Move }
import ./market { Market }
import ./samples { after, unwrapped, village, wait_until }

fn told(take market: Market, move: Move) -> Text { unwrapped(tell(market.play(move))) }

test "a refusal isn't told as a swap" {
  expect told(village(), :trade(:tuba))
    == "You offer the paper clip [1] for Esme's tuba [5], and are shown the door."
  expect told(after(village(), [:wait]), :trade(:tuba))
    == "Magpie offers the candy skull [1] for Esme's tuba [5], and is shown the door."
}

test "a refused reservation isn't told as an offer" {
  refusal = "but Esme refuses to hold the tuba [5] against the fruitcake [3]."
  expect told(village(), :reserve(:tuba, :fruitcake)) == "You ask for a reservation, {refusal}"
  expect told(after(village(), [:wait]), :reserve(:tuba, :fruitcake))
    == "Magpie asks for a reservation, {refusal}"
}

test "a remark names the feeling that the resident has" {
  expect told(village(), :trade(:honey_jar)).contains("Agatha: \"I adore shiny things.")
  expect told(village([:rubber_bat]), :trade(:honey_jar))
    .ends_with("Agatha: \"I do like spooky things.\"")
  expect told(village([:roller_skate]), :trade(:fruitcake))
    .ends_with("Agatha: \"Good riddance. I hate antique things.\"")
}

test "a reservation is told with the day that it really ends" {
  (round, day) = each(
    (0, "Tuesday"),
    (1, "Tuesday"),
    (2, "Wednesday"),
    (11, "Sunday"),
    (12, "Sunday"),
    (13, "Sunday"),
  )
  market = wait_until(village([:paper_clip]), round)
  expect told(market, :reserve(:beehive, :fruitcake))
    == "You reserve Barnaby's beehive [6] through {day}, promising the fruitcake [3]."
}

test "a rival's question is told without its answer" {
  expect told(after(village(), [:wait]), :ask(:agatha))
    == "Magpie calls on Agatha for a private word."
}
