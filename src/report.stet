// What the player can look up. It's all made from their own view, so it can give nothing away.
// This file has the screens. reach.stet works out what the player can get, and marks.stet how an
// object is marked.
part marks, reach

import unicode
import ./board { View, day_count, round_count }
import ./catalog { Item, Keeper, Resident, Trader }
import ./notebook { Notebook, Odds }
import ./peddler { opening_day }
import ./prose {
  breakable_cell, day_name, does, fit_rows, mention, paragraph, qualities, round_name, with_worth,
}
import ./snooping
import ./taste { Feeling }

// The briefing lists every certain swap, and fills up to this many rows with the best gambles.
const briefing_rows = 6

pub type Reporter { view: View, notebook: Notebook }

pub fn Reporter.new(take view: View) -> Reporter { Reporter { notebook: Notebook.new(view), view } }

table Verdict | word: Str {
  certain     | "YES"
  likely      | "likely"
  possible    | "maybe"
  unlikely    | "long shot"
  hopeless    | "no"
}

fn verdict(odds: Odds) -> Verdict {
  // However good or bad the chance, a gamble is never called YES or no.
  claim (result == :certain) == (odds.accepting == odds.total)
  claim (result == :hopeless) == (odds.accepting == 0 and odds.total != 0)

  if odds.is_certain() { return :certain }
  if odds.is_hopeless() { return :hopeless }
  if odds.chance() >= 0.5 { :likely } else if odds.chance() >= 0.2 { :possible } else { :unlikely }
}

// Returns the verdict's word, or in place of YES, the day that the player has to wait for.
fn Reporter.answer(self, gives: Item, gets: Item) -> Text {
  odds = @odds(gives, gets)
  if odds.is_certain() and @later_day(gets) is some(day) { return day }
  verdict(odds).word
}

fn Reporter.reservation_note(self, item: Item) -> Text? {
  reservation = try @view.board.reservation(item)
  "held for {mention(reservation.trader)} through {day_name(reservation.last_day).first_bytes(3)}"
}

// Says where a chain could go from this object.
fn Reporter.onward_note(self, item: Item) -> Text {
  if item == :house { return "wins the race" }
  onward = @resident_targets(item)
  if onward.last_where(gets => @odds(item, gets).is_certain()) is some(best) {
    return "buys {@label(best, :bought_with(item))}"
  }

  if onward.any(gets => @might_buy(item, gets)) { return "" }
  if @cart_offers(item).is_empty() { "dead end" } else { "only Odile" }
}

// Opens the player's turn.
pub fn Reporter.briefing(self) -> Text {
  board = @view.board
  held = @held()
  rivals = board.traders().filter(trader => trader != @view.trader)
  standings = rivals.map(rival => "{does(rival, "hold")} the {with_worth(board.held_by(rival))}.")
  var text = "== {round_name(board.round)}, turn {board.round + 1} of {round_count} ==\n"
  text += paragraph(standings.join(" "))
  text += "You hold the {with_worth(held)}: {qualities(held)}."

  options = @resident_targets(held)
    .filter(gets => @might_buy(held, gets))
    .sorted_by(gets => (-@odds(held, gets).chance(), -gets.worth))
  if options.is_empty() {
    return "{text}\n{paragraph(@last_resort())}{@cart_briefing()}"
  }

  shown = max(options.count(gets => @odds(held, gets).is_certain()), briefing_rows)
  rows: List<List<Text>> = options.first_items(shown).map(gets => {
    mark = if @needs_asking(gets, :bought_with(held)) { ask_first } else { "" }
    notes = breakable_cell([mark, @reservation_note(gets) else @onward_note(gets)])
    ["", verdict(@odds(held, gets)).word, with_worth(gets), board.keeper(gets).title(), notes]
  })

  "{text} What it might buy:\n{fit_rows(unicode.format_table(rows, []))}{@cart_briefing()}"
}

// Says what's left to do when no resident will swap.
fn Reporter.last_resort(self) -> Text {
  day = @cart_offers(@held()).filter_map(gets => @first_day(gets)).min()
    else return "Nobody will swap for it now. You can wait, or retire."

  if day == @view.board.day() { return "No resident will swap for it now." }

  // The player has the first turn after she opens, but on a later day a rival may have been by.
  caveat = if day == opening_day { "" } else { ", unless a rival gets there first" }
  "No resident will swap for it now, but Odile will on {day_name(day)}{caveat}."
}

// Lists what the peddler would give the player today.
fn Reporter.cart_briefing(self) -> Text {
  offers = @cart_offers(@held()).filter(gets => @first_day(gets) == @view.board.day())
  if offers.is_empty() { return "" }
  paragraph("Odile would give you: {offers.map(gets => @name(gets)).join(", ")}.")
}

pub fn Reporter.town(self) -> Text {
  board = @view.board
  open = @targets(@held())
  var rows: List<List<Text>> = [
    ["Worth", "Object", "Qualities", "Owner", "For your {@held().title}?"],
  ]
  for item in reverse board.items() {
    owner = if board.holder(item) is some(trader) {
      trader.title
    } else {
      board.keeper(item).title()
    }

    answer = if open.has(item) { @answer(@held(), item) } else { "" }
    note = board.reservation(item).map(reservation => "held for {mention(reservation.trader)}")
    last = @marked(note else answer, item, :bought_with(@held()))
    rows.push(["{item.worth}", item.title, qualities(item), owner, last])
  }

  fit_rows(unicode.format_table(rows, [:right]))
}

pub fn Reporter.notes(self) -> Text {
  informative = Resident.all.filter(resident => {
    Feeling.all.any(feeling => @notebook.known(resident, feeling) is not none)
  })

  if informative.is_empty() { return "You know nobody's tastes yet. Try: ask Agatha\n" }
  informative.map(resident => @resident(resident)).join("")
}

pub fn Reporter.resident(self, resident: Resident) -> Text {
  feelings = Feeling.all.map(feeling => {
    "{feeling} {@notebook.known(resident, feeling)?.name else "?"}"
  })

  var text = "{resident.title} {feelings.join(", ")}.\n{@offense(resident)}"
  for item in reverse @view.board.items() {
    if @view.board.shelves.get(item) == Keeper.resident(resident) and item.worth >= @held().worth {
      text += paragraph("The {@label(item, :alone)} {@price(item)}.", 2)
    }
  }

  text
}

// Says that the player has to ask this resident, if they do.
fn Reporter.offense(self, resident: Resident) -> Text {
  board = @view.board
  if not board.has_offended(@view.trader, resident) { return "" }

  has_reserved = board.shelves.any((item, keeper) => {
    keeper == :resident(resident) and @is_reserved_for_player(item)
  })

  exception = if has_reserved {
    ", but can collect a reservation with what you promised"
  } else {
    ""
  }

  paragraph(
    "You gave offense, and must ask {resident.title} before you haggle again{exception}.",
    2,
  )
}

pub fn Reporter.rival(self, trader: Trader) -> Text {
  "{trader.title} is your rival, and holds the {with_worth(@view.board.held_by(trader))}.\n"
}

const peddler_terms = """
  Odile the peddler opens on Thursday morning, and swaps once with each trader.
    She values her stock at its worth less 3, even if it's offered back, and
    anything else at its worth. She swaps only for a gain. So a town object buys
    stock of the same worth or up to 2 more, and what she takes in stays with
    her. While she's holding one object for you, you can't deal for another.

  """

pub fn Reporter.peddler(self) -> Text {
  board = @view.board
  items = board.items()
  stock = items.filter(item => board.is_in_stock(item)).map(item => @name(item))
  taken_in = items.filter(item => board.is_taken_in(item)).map(item => @name(item))
  served = board.traders().filter(trader => board.has_had_swap(trader)).map(each => mention(each))

  var text = peddler_terms + paragraph("For sale: {stock.join(", ")}.", 2)
  if not taken_in.is_empty() { text += paragraph("Taken in: {taken_in.join(", ")}.", 2) }
  names = if served.is_empty() { "nobody yet" } else { served.join(", ") }
  text + paragraph("Who has had their swap: {names}.", 2)
}

fn Reporter.price(self, item: Item) -> Text {
  payments = @payments(item).map(gives => @label(gives, :payment_for(item)))
  if not payments.is_empty() {
    when = if @later_day(item) is some(day) { " ({day})" } else { "" }
    return "goes for{when}: {payments.join(", ")}"
  }

  board = @view.board
  if board.keeper(item) is :resident(owner) and not board.has_asked(@view.trader, owner) {
    return "has no price that you're sure of"
  }

  // A rival's swap can put within reach what the rival, this owner or the peddler has now.
  may_turn_up = board.items().any(gives => {
    @held().worth <= gives.worth <= item.worth
      and not @is_stuck_on_cart(gives)
      and @odds(gives, item).is_certain()
  })

  "goes for nothing that you can get{if may_turn_up { " yet" } else { "" }}"
}

pub fn Reporter.item(self, item: Item) -> Text {
  board = @view.board
  var text = "The {@marked(with_worth(item), item, :alone)}: {qualities(item)}. "
  if board.holder(item) is some(trader) {
    text += "{does(trader, "hold")} it.\n"
  } else {
    text += "{board.keeper(item).title()} owns it.\n"
    if item.worth >= @held().worth and @first_day(item) is not none {
      text += paragraph("It {@price(item)}.", 2)
    }
  }

  if board.reservation(item) is some(reservation) and @reservation_note(item) is some(note) {
    text += paragraph("It's {note}, against the {@label(reservation.promised, :alone)}.", 2)
  }

  text + @purchases(item)
}

// Says what this object buys, without leading on to a second swap with the peddler.
fn Reporter.purchases(self, item: Item) -> Text {
  board = @view.board
  cart_use = @cart_use(item)
  onward = (if cart_use == :only_way { @resident_targets(item) } else { @targets(item) })
    .filter(gets => @might_buy(item, gets))
    .sorted_by(gets => (Int(verdict(@odds(item, gets))), @first_day(gets) != board.day()))

  var text = ""
  for matching in onward.chunks_by(gets => @answer(item, gets)) {
    labels = matching.map(gets => @label(gets, :bought_with(item)))
    text += paragraph("It buys ({@answer(item, matching[0])}): {labels.join(", ")}.", 2)
  }

  if cart_use == :one_of_several and onward.any(gets => board.is_on_cart(gets)) {
    text += paragraph("You have one swap with Odile: before this object or after it, not both.", 2)
  }

  text
}
