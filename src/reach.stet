// What the player can get, for what and when, as far as they know.
part of report

fn Reporter.held(self) -> Item { @view.board.held_by(@view.trader) }

// Returns the odds that an object on a shelf can be had for another.
pub fn Reporter.odds(self, gives: Item, gets: Item) -> Odds {
  @notebook.odds_on(@view.board, gives, gets)
}

// Returns whether this swap is no trade down, and the notes don't rule it out.
fn Reporter.might_buy(self, gives: Item, gets: Item) -> Bool {
  gets.worth >= gives.worth and not @odds(gives, gets).is_hopeless()
}

fn Reporter.is_reserved_for_player(self, item: Item) -> Bool {
  @view.board.reservation(item)?.trader == @view.trader
}

// Returns whether the player's visits point to this object, as far as their own notes can tell.
pub fn Reporter.seems_wanted(self, item: Item) -> Bool {
  chain = snooping.guess_chain(@view.board, @notebook.prospects(@view.board), @view.trader)
  chain.any(link => link.deal.gets == item)
}

// Returns the first day on which this object's keeper will deal with the player for it, or none if
// that day won't come. A resident always will today.
fn Reporter.first_day(self, item: Item) -> Int? {
  board = @view.board
  objection = board.objection_at_cart(@view.trader, item) else return board.day()
  match objection {
    :cart_not_open => opening_day
    :one_at_a_time(_, reservation) if reservation.last_day + 1 < day_count =>
      reservation.last_day + 1
    else => none
  }
}

// Returns the name of that day, if the player has to wait for it.
fn Reporter.later_day(self, item: Item) -> Text? {
  day = try @first_day(item)
  if day > @view.board.day() { day_name(day) } else { none }
}

// Returns the objects on the shelves that the player could offer this one for, sooner or later.
fn Reporter.targets(self, gives: Item) -> List<Item> {
  board = @view.board
  board.items().filter(gets => {
    board.shelves.has(gets)
      and gets != gives
      and gets.worth >= gives.worth
      and @first_day(gets) is not none
  })
}

fn Reporter.resident_targets(self, gives: Item) -> List<Item> {
  @targets(gives).filter(gets => not @view.board.is_on_cart(gets))
}

// Returns the stock that the peddler would give the player for this object, sooner or later.
fn Reporter.cart_offers(self, gives: Item) -> List<Item> {
  @targets(gives).filter(gets => @view.board.is_on_cart(gets) and @odds(gives, gets).is_certain())
}

// Returns whether this is some of the peddler's stock that the player could spend their swap on.
fn Reporter.is_for_sale(self, item: Item) -> Bool {
  @view.board.is_in_stock(item) and @first_day(item) is not none
}

// Returns whether this object is on the cart, and no trader could ever get it off.
fn Reporter.is_stuck_on_cart(self, item: Item) -> Bool {
  board = @view.board
  board.is_taken_in(item)
    or (board.is_in_stock(item) and board.traders().all(each => board.has_had_swap(each)))
}

// Returns the objects that are certain to buy this one, among those the player has or could get.
// Its owner's other object is left out, since whatever buys that would buy this one directly.
fn Reporter.payments(self, gets: Item) -> List<Item> {
  shelves = @view.board.shelves
  ([@held()] + @targets(@held())).filter(gives => {
    gives.worth <= gets.worth
      and shelves.get(gives) != shelves.get(gets)
      and not @is_stuck_on_cart(gives)
      and @odds(gives, gets).is_certain()
  })
}

// How the swap with the peddler figures among the ways to get an object.
type CartUse = unneeded | one_of_several | only_way

// Goes by the ways to get the object that `look` shows. Those are its payments, and any stock
// that's promised for it, even if that's worth less than what the player holds.
fn Reporter.cart_use(self, item: Item) -> CartUse {
  board = @view.board
  if board.is_on_cart(item) { return :only_way }
  if not board.shelves.has(item) { return :unneeded }

  payments = @payments(item)
  has_way_by_cart = payments.any(gives => board.is_on_cart(gives))
    or (board.reservation(item) is some(reservation) and board.is_in_stock(reservation.promised))
  if not has_way_by_cart { return :unneeded }
  if payments.all(gives => board.is_on_cart(gives)) { :only_way } else { :one_of_several }
}
