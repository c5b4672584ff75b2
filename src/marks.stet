// The marks that follow an object's name: (held), (cart) and (ask first).
part of report

fn Reporter.is_held_for_player(self, item: Item) -> Bool {
  @view.board.reservation(item)?.trader == @view.trader
}

// Names an object, with a warning if it's held for someone else.
fn Reporter.name(self, item: Item) -> Text {
  is_held = @view.board.reservation(item) is some(held) and held.trader != @view.trader
  if is_held { "{with_worth(item)} (held)" } else { with_worth(item) }
}

// Returns whether this swap might be had, but only once the player has asked its resident.
fn Reporter.needs_asking(self, gives: Item, gets: Item) -> Bool {
  @view.board.must_ask(@view.trader, gives, gets) and not @odds(gives, gets).is_hopeless()
}

// The same, for an object that's named apart from any one payment. What's held for the player can
// be had without asking, for what they promised.
fn Reporter.is_withheld(self, item: Item) -> Bool {
  @view.board.must_ask(@view.trader, @held(), item)
    and item.worth >= @held().worth
    and not @is_held_for_player(item)
    and (@needs_asking(@held(), item) or not @payments(item).is_empty())
}

const ask_first = "(ask first)"

fn marked(text: Str, needs_asking: Bool) -> Text {
  if needs_asking { "{text} {ask_first}" } else { text }
}

// Names an object as a link of a chain, with a warning if it would take the swap with the peddler,
// or a turn of asking. `gives` is what the screen says that it would be had for, if it does.
fn Reporter.label(self, item: Item, gives: Item? = none) -> Text {
  if @is_for_sale(item) { return "{@name(item)} (cart)" }
  marked(@name(item), gives.map(payment => @needs_asking(payment, item)) else @is_withheld(item))
}

// Names one of an object's payments. What's held for the player isn't marked itself, so if its
// owner is offended, the mark goes on each payment that wasn't promised and doesn't have one
// already.
fn Reporter.payment_label(self, gives: Item, gets: Item) -> Text {
  name = if gives == @held() { "YOUR {gives.title}" } else { @label(gives) }
  marked(name, @is_held_for_player(gets) and @needs_asking(gives, gets) and not @is_withheld(gives))
}
