// What the whole town can see: who owns what, whose turn it is, and what has happened.
import ./catalog { Item, Resident, Trader }
import ./taste { Remark }

// In each round every trader has one turn.
pub const rounds_per_day = 2
pub const round_count = 7 * rounds_per_day

pub type Move = ask(Resident) | trade(Item) | wait

// From the trader's side: they give one object to the resident, and get the other.
pub data Deal { resident: Resident, gives: Item, gets: Item }

// An answer to a question is private, so `asked` doesn't hold it.
pub type Deed = asked(Resident) | swapped(Deal, Remark) | declined(Deal) | waited

pub data Event { round: Int, trader: Trader, deed: Deed }

// Why a move can't even be tried. It depends only on public facts, and costs no turn.
pub type Objection =
  | game_over
  | already_asked(Resident)
  | not_in_town(Item)
  | held_by_trader(Item, Trader)
  | trading_down(gives: Item, gets: Item)

pub data Board {
  // What each trader holds, in the order of `Trader.all`.
  hands: List<Item>,
  // The owner of each object that a resident has.
  shelves: Map<Item, Resident>,
  round: Int = 0,
  mover: Trader = :you,
  history: List<Event> = [],
}

pub fn Board.traders(self) -> List<Trader> { copy Trader.all[..@hands.size] }

pub fn Board.held_by(self, trader: Trader) -> Item { @hands[Int(trader)] }

pub fn Board.holder(self, item: Item) -> Trader? { Trader.all[try @hands.find(item)] }

pub fn Board.is_over(self) -> Bool { @round >= round_count or @hands.has(:house) }

pub fn Board.has_asked(self, trader: Trader, resident: Resident) -> Bool {
  @history.any(event => event.trader == trader and event.deed == :asked(resident))
}

// Returns why the trader whose turn it is can't make this move, or none if they can.
pub fn Board.objection(self, move: Move) -> Objection? {
  if @is_over() { return :game_over }

  match move {
    :ask(resident) => if @has_asked(@mover, resident) { :already_asked(resident) } else { none }
    :trade(wanted) => @objection_to_offer(@held_by(@mover), wanted)
    :wait => none
  }
}

fn Board.objection_to_offer(self, gives: Item, gets: Item) -> Objection? {
  if @holder(gets) is some(trader) { return :held_by_trader(gets, trader) }
  if not @shelves.has(gets) { return :not_in_town(gets) }
  if gets.worth < gives.worth { return :trading_down(gives, gets) }
  none
}
