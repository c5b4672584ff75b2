// The marks that follow an object's name: (held), (cart) and (ask first).
part of report

const ask_first = "(ask first)"

// What a screen says of an object where it names it.
type Role =
  | alone              // It's named apart from any one swap.
  | bought_with(Item)  // It might be had for that payment.
  | payment_for(Item)  // It's listed as a payment for that object.

// Returns whether the object is marked (ask first) in this role.
fn Reporter.needs_asking(self, item: Item, role: Role) -> Bool {
  board = @view.board
  match role {
    // A swap that's `no` would be refused even after asking.
    :bought_with(gives) => board.must_ask(@view.trader, gives, item) and @might_buy(gives, item)

    // It has to be within reach, for what the player holds or for a sure price. What's reserved for
    // them can be had without asking, for what they promised.
    :alone => board.must_ask(@view.trader, @held(), item)
      and not @is_reserved_for_player(item)
      and (@might_buy(@held(), item) or not @payments(item).is_empty())

    // A payment keeps any mark of its own. And since what's reserved for the player isn't marked,
    // each payment that wasn't promised for it is.
    :payment_for(gets) => @needs_asking(item, :alone)
      or (@is_reserved_for_player(gets) and board.must_ask(@view.trader, item, gets))
  }
}

// Adds (ask first) to what's said of the object, if it needs that in this role.
fn Reporter.marked(self, text: Str, item: Item, role: Role) -> Text {
  if @needs_asking(item, role) { "{text} {ask_first}" } else { text }
}

// Names an object, with a warning if it's reserved for a rival.
fn Reporter.name(self, item: Item) -> Text {
  is_for_rival =
    @view.board.reservation(item) is some(reservation) and reservation.trader != @view.trader
  if is_for_rival { "{with_worth(item)} (held)" } else { with_worth(item) }
}

// Names an object as a link of a chain, with all of its marks.
fn Reporter.label(self, item: Item, role: Role) -> Text {
  name = if role is :payment_for(_) and item == @held() { "YOUR {item.title}" } else { @name(item) }
  @marked(if @is_for_sale(item) { "{name} (cart)" } else { name }, item, role)
}
