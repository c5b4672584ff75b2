// What the whole town can see: who owns what, whose turn it is, and what has happened.
import ./catalog { Item, Keeper, Resident, Trader }
import ./peddler { Peddler, opening_day }
import ./rules
import ./taste { Remark, Taste }

// In each round every trader has one turn.
pub const rounds_per_day = 2
pub const day_count = 7
pub const round_count = day_count * rounds_per_day

pub type Move = ask(Resident) | trade(Item) | reserve(wanted: Item, promised: Item) | wait

// From the trader's side: they give one object to the keeper, and get the other.
pub data Deal { keeper: Keeper, gives: Item, gets: Item }

// An answer to a question is private, so `asked` doesn't hold it. Only a resident has a remark.
pub type Deed =
  | asked(Resident)
  | swapped(Deal, Remark?)
  | reserved(Deal)
  | declined(Deal)
  | declined_to_hold(Deal)
  | waited

pub data Event { round: Int, trader: Trader, deed: Deed }

// Returns the resident who refused this trader's offer or request, if that's what happened.
pub fn Event.refuser_of(self, trader: Trader) -> Resident? {
  if @trader != trader { return none }
  :declined(deal) | :declined_to_hold(deal) = @deed else return none
  if deal.keeper is :resident(resident) { resident } else { none }
}

// A deal that a keeper has agreed to, and keeps open until `last_day` has ended.
pub data Reservation { trader: Trader, promised: Item, last_day: Int }

// Returns the last day of a reservation that's made in this round. None outlasts the week.
pub fn last_day_reserved(round: Int) -> Int { min(round / rounds_per_day + 1, day_count - 1) }

// What an object is worth to the peddler.
pub data Appraisal { item: Item, value: Int }

// Why a move can't even be tried. It depends only on public facts, and costs no turn.
pub type Objection =
  | game_over
  | already_asked(Resident)
  | not_in_town(Item)
  | held_by_trader(Item, Trader)
  | trading_down(gives: Item, gets: Item)
  | is_reserved(Item, Reservation)
  | reserved_before(Item)
  | same_owner(Item, Keeper)
  | cart_not_open
  | had_swap
  | one_at_a_time(Item, Reservation)
  | no_gain(gives: Appraisal, gets: Appraisal)
  | offended(Resident)

pub data Board {
  // What each trader holds, in the order of `Trader.all`.
  hands: List<Item>,
  // The owner of each object that no trader holds. The peddler's shelf is her cart.
  shelves: Map<Item, Keeper>,
  peddler: Peddler = Peddler {},
  // The latest reservation of each object that hasn't been collected. It may have expired.
  reservations: Map<Item, Reservation> = Map(),
  round: Int = 0,
  mover: Trader = :you,
  history: List<Event> = [],
}

// All that one trader knows.
pub data View {
  trader: Trader,
  board: Board,
  // The tastes of the residents whom they have asked, in the order of `Resident.all`.
  answers: List<Taste?>,
}

pub fn Board.traders(self) -> List<Trader> { copy Trader.all[..@hands.size] }

pub fn Board.held_by(self, trader: Trader) -> Item { @hands[Int(trader)] }

// Returns every object in town, from the least worth to the most.
pub fn Board.items(self) -> List<Item> {
  Item.all.filter(item => @shelves.has(item) or @hands.has(item))
}

pub fn Board.holder(self, item: Item) -> Trader? { Trader.all[try @hands.find(item)] }

// Returns the owner of an object that's on a shelf.
pub fn Board.keeper(self, item: Item) -> Keeper {
  @shelves.get(item) else panic("the object is on a shelf")
}

pub fn Board.is_on_cart(self, item: Item) -> Bool { @shelves.get(item) == Keeper.peddler }

// Returns whether this is some of the peddler's stock that's still on her cart.
pub fn Board.is_in_stock(self, item: Item) -> Bool {
  @is_on_cart(item) and @peddler.stock.has(item)
}

// Returns whether the peddler got this object in a swap. She never parts with one of those.
pub fn Board.is_taken_in(self, item: Item) -> Bool { @is_on_cart(item) and not @is_in_stock(item) }

pub fn Board.day(self) -> Int { @round / rounds_per_day }

// The mover's count includes the turn that they're about to take.
pub fn Board.turns_left(self, trader: Trader) -> Size {
  has_moved = Int(trader) < Int(@mover)
  round_count - @round - if has_moved { 1 } else { 0 }
}

// Returns the reservation that's in force for this object.
pub fn Board.reservation(self, item: Item) -> Reservation? {
  reservation = try @reservations.get(item)
  if @day() <= reservation.last_day { reservation } else { none }
}

pub fn Board.is_over(self) -> Bool {
  claim result == not rules.is_running(self)

  @round >= round_count or @hands.has(:house)
}

pub fn Board.has_asked(self, trader: Trader, resident: Resident) -> Bool {
  @history.any(event => event.trader == trader and event.deed == :asked(resident))
}

// A resident takes offense at a trader whom they refuse, until that trader has asked them.
pub fn Board.has_offended(self, trader: Trader, resident: Resident) -> Bool {
  claim result == rules.is_offended(self, resident, trader)

  @history.any(event => event.refuser_of(trader) == resident) and not @has_asked(trader, resident)
}

// Returns whether the trader has to ask this object's owner before offering that payment for it.
// Collecting a reservation as it was agreed isn't haggling.
pub fn Board.must_ask(self, trader: Trader, gives: Item, gets: Item) -> Bool {
  some(:resident(owner)) = @shelves.get(gets) else return false
  is_agreed = @reservation(gets) is some(reservation)
    and reservation.trader == trader
    and reservation.promised == gives
  not is_agreed and @has_offended(trader, owner)
}

fn Board.has_reserved(self, trader: Trader, item: Item) -> Bool {
  @history.any(
    event => event.trader == trader and event.deed is :reserved(deal) and deal.gets == item
  )
}

pub fn Board.has_had_swap(self, trader: Trader) -> Bool {
  @history.any(
    event => event.trader == trader and event.deed is :swapped(deal, _) and deal.keeper == :peddler
  )
}

// Returns why the trader isn't free to deal with the peddler for this object now, if it's hers.
pub fn Board.objection_at_cart(self, trader: Trader, item: Item) -> Objection? {
  if not @is_on_cart(item) { return none }
  if @day() < opening_day { return :cart_not_open }
  if @has_had_swap(trader) { return :had_swap }

  reserved = try @reservations.keys().first_where(other => {
    other != item and @is_on_cart(other) and @reservation(other)?.trader == trader
  })

  :one_at_a_time(reserved, @reservations[reserved])
}

// Returns why the trader whose turn it is can't make this move, or none if they can.
pub fn Board.objection(self, move: Move) -> Objection? {
  // Every move that the rules allow is let through, and no other. The reason given is a true one.
  claim if @round >= 0 and Int(@mover) < @hands.size {
    (result is none) == rules.is_allowed(self, move)
      and if result is some(objection) { rules.is_true_of(objection, self) }
  }

  @obstacle(move) else @objection_to_haggling(move)
}

// Returns what forbids the mover's move, apart from an offense. Asking wouldn't mend it.
pub fn Board.obstacle(self, move: Move) -> Objection? {
  if @is_over() { return :game_over }

  match move {
    :ask(resident) => if @has_asked(@mover, resident) { :already_asked(resident) } else { none }
    :trade(wanted) => @objection_to_offer(@held_by(@mover), wanted)
      else @objection_to_price(@held_by(@mover), wanted)
    :reserve(wanted, promised) =>
      @objection_to_reserving(promised, wanted) else @objection_to_price(promised, wanted)
    :wait => none
  }
}

// Returns the deal that the mover would propose, if the move is for an object on a shelf.
pub fn Board.proposal(self, move: Move) -> Deal? {
  (gives, gets) = match move {
    :trade(wanted) => (@held_by(@mover), wanted)
    :reserve(wanted, promised) => (promised, wanted)
    :ask(_) | :wait => return none
  }

  Deal { keeper: try @shelves.get(gets), gives, gets }
}

fn Board.objection_to_offer(self, gives: Item, gets: Item) -> Objection? {
  if @holder(gets) is some(trader) { return :held_by_trader(gets, trader) }
  if not @shelves.has(gets) { return :not_in_town(gets) }
  if @objection_at_cart(@mover, gets) is some(objection) { return objection }
  if @reservation(gets) is some(reservation) and reservation.trader != @mover {
    return :is_reserved(gets, reservation)
  }

  if gets.worth < gives.worth { return :trading_down(gives, gets) }
  none
}

fn Board.objection_to_reserving(self, gives: Item, gets: Item) -> Objection? {
  if @objection_to_offer(gives, gets) is some(objection) { return objection }
  if @reservation(gets) is some(reservation) { return :is_reserved(gets, reservation) }

  // Otherwise one trader could keep an object from the others all week.
  if @has_reserved(@mover, gets) { return :reserved_before(gets) }
  if gives == @held_by(@mover) { return none }

  // A trader may promise what they have yet to get, so long as it's still to be had.
  if @holder(gives) is some(trader) { return :held_by_trader(gives, trader) }
  owner = @shelves.get(gives) else return :not_in_town(gives)
  if @shelves.get(gets) == owner { return :same_owner(gives, owner) }
  @objection_to_offer(@held_by(@mover), gives)
}

// The peddler's taste is public, so nobody spends a turn on hearing her say no.
fn Board.objection_to_price(self, gives: Item, gets: Item) -> Objection? {
  if not @is_on_cart(gets) or @peddler.accepts(gives, gets) { return none }
  :no_gain(
    Appraisal { item: gives, value: @peddler.value(gives) },
    Appraisal { item: gets, value: @peddler.value(gets) },
  )
}

// Only the owner of what's wanted matters, so an offended resident's object may still be promised.
pub fn Board.objection_to_haggling(self, move: Move) -> Objection? {
  deal = try @proposal(move)
  :resident(owner) = deal.keeper else return none
  if @must_ask(@mover, deal.gives, deal.gets) { :offended(owner) } else { none }
}
