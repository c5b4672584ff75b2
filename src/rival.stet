// How a computer trader chooses a move. It's given only its own view, and never the market.
import ./board { Board, Deal, Move, View, last_day_reserved, round_count, rounds_per_day }
import ./catalog { Item, Trader }
import ./chains { Link, best_chain }
import ./ending
import ./notebook { Notebook, Odds, Prospect }
import ./peddler { opening_day }
import ./rules
import ./snooping
import ./taste { Taste }

type Temperament {
  // It makes an offer without asking first, if the chance is at least this.
  nerve: F64,
  // The extra reward that it finds in taking an object that another trader seems to want.
  spite: F64 = 0.0,
  // It asks about the second link of a chain before it takes the first.
  looks_ahead: Bool = false,
  // It reserves the house just to keep it from someone else.
  obstructs: Bool = false,
}

// Only tests have the computer play for you.
table temperament(trader: Trader) -> Temperament {
  :you      => Temperament { nerve: 0.6 }
  :magpie   => Temperament { nerve: 0.3, spite: 0.5 }
  :fox      => Temperament { nerve: 0.6, spite: 2.0, obstructs: true }
  :tortoise => Temperament { nerve: 1.0, looks_ahead: true }
}

// What winning outright is worth, beyond the house itself.
const victory_reward = 5.0

type Mind {
  view: View,
  temperament: Temperament,
  notebook: Notebook,
  prospects: List<Prospect>,
  // The other traders' chains, as far as they can be guessed.
  suspicions: List<List<Link>>,
}

// The object may be asked for, and its owner would say yes with any taste that fits the evidence.
// An offer that the peddler would refuse isn't allowed.
spec fn is_sure_of(view: View, item: Item) -> Bool {
  rules.is_allowed(view.board, :trade(item))
    and rules.hand(view.board, view.trader) is some(held)
    and if view.board.shelves.get(item) is some(:resident(owner)) {
      every taste: Taste {
        if rules.fits_evidence(view, owner, taste) { taste.accepts(held, item) }
      }
    }
}

// It's the week's very last move, and the rival is sure of an object that beats all the others'.
spec fn is_last_sure_win(view: View, item: Item) -> Bool {
  view.board.round == 13
    and Int(view.trader) == view.board.hands.size - 1
    and is_sure_of(view, item)
    and every other in view.board.hands[..Int(view.trader)] { other.worth < item.worth }
}

// Only the move comes out, since the reasons for it rest on private answers.
pub fn decide(take view: View) -> Move {
  require view.trader == view.board.mover and not view.board.is_over()

  // Whatever its temperament, a rival that knows it can win does so.
  claim if view.board.round >= 0 and is_sure_of(view, :house) { result == :trade(:house) }

  // Nor does it gamble away the week's last move, unless it would win anyway.
  claim if ending.leader(view.board) returns leader and leader != view.trader {
    if any item: Item { is_last_sure_win(view, item) } {
      result is :trade(wanted) and is_last_sure_win(view, wanted)
    }
  }

  notebook = Notebook.new(view)
  prove every item: Item {
    if view.board.round >= 0 and view.board.shelves.has(item) {
      if can_count_on(view.board, notebook, item) returns is_sure {
        is_sure == is_sure_of(view, item)
      }
    }
  }

  if can_count_on(view.board, notebook, :house) { return :trade(:house) }
  if last_winning_swap(view.board, notebook) is some(wanted) { return :trade(wanted) }
  prove if ending.leader(view.board) returns leader and leader != view.trader {
    every item: Item { not is_last_sure_win(view, item) }
  }

  mind = Mind.new(view, notebook)
  chain = mind.plan()
  mind.protect(chain) else mind.obstruct(chain) else mind.pursue(chain)
}

// Returns whether the mover may offer for this object now, and is sure to get it.
fn can_count_on(board: Board, notebook: Notebook, item: Item) -> Bool {
  board.objection(:trade(item)) is none
    and notebook.odds_on(board, board.held_by(board.mover), item).is_certain()
}

// Returns the best object that's sure to put the mover in the lead, if nobody has a move after
// this.
fn last_winning_swap(board: Board, notebook: Notebook) -> Item? {
  seat = Int(board.mover)
  is_last_move = board.round == round_count - 1 and seat == board.hands.size - 1
  if not is_last_move or ending.leader(board) == board.mover { return none }

  // Drawing level isn't enough, since a tie goes to whoever got there first.
  wins = board.shelves.keys().filter(item => {
    board.hands[..seat].all(other => other.worth < item.worth)
      and can_count_on(board, notebook, item)
  })

  wins.max_by(item => item.worth)
}

fn Mind.new(take view: View, take notebook: Notebook) -> Mind {
  prospects = notebook.prospects(view.board)
  others = view.board.traders().filter(trader => trader != view.trader)
  suspicions = others.map(trader => snooping.guess_chain(view.board, prospects, trader))

  Mind { temperament: temperament(view.trader), notebook, prospects, suspicions, view }
}

// Returns whether another trader seems to want this object.
fn Mind.is_contested(self, item: Item) -> Bool {
  @suspicions.any(chain => chain.any(link => link.deal.gets == item))
}

fn Mind.turns_left(self) -> Size { @view.board.turns_left(@view.trader) }

fn Mind.odds(self, deal: Deal) -> Odds { @notebook.odds_on(@view.board, deal.gives, deal.gets) }

fn Mind.dares(self, odds: Odds) -> Bool {
  odds.chance() >= @temperament.nerve or @turns_left() == 1
}

fn Mind.must_ask(self, deal: Deal) -> Bool {
  @view.board.must_ask(@view.trader, deal.gives, deal.gets)
}

// Returns the first round of the day after this one.
fn round_after(day: Int) -> Int { (day + 1) * rounds_per_day }

// Returns how many rounds must pass before the cart opens, if this object is on it.
fn Mind.opens_in(self, item: Item) -> Int {
  board = @view.board
  if board.is_on_cart(item) { max(opening_day * rounds_per_day - board.round, 0) } else { 0 }
}

// Returns how many rounds must pass before someone else's reservation frees this object.
fn Mind.delay(self, item: Item) -> Int {
  board = @view.board
  reservation = board.reservation(item) else return 0
  if reservation.trader == @view.trader {
    0
  } else {
    round_after(reservation.last_day) - board.round
  }
}

fn Mind.must_wait_for(self, item: Item) -> Bool { @opens_in(item) > 0 or @delay(item) > 0 }

// A rival waits for the cart to open, but not for a reservation there to lapse, since it could be
// taking something else from the cart meanwhile.
fn Mind.counts_on(self, item: Item) -> Bool {
  board = @view.board
  not board.is_on_cart(item)
    or (board.objection_at_cart(@view.trader, item) is none | some(:cart_not_open)
      and @delay(item) == 0)
}

fn Mind.reward(self, deal: Deal) -> F64 {
  gain = F64(deal.gets.worth - deal.gives.worth)
  if deal.gets == :house { return gain + victory_reward }

  // Spite isn't counted on a sideways swap, or a chain could go round in circles for it.
  if gain > 0.0 and @is_contested(deal.gets) { gain + @temperament.spite } else { gain }
}

fn Mind.plan(self) -> List<Link> {
  links = @prospects.filter(prospect => @counts_on(prospect.deal.gets)).map(prospect => {
    delay = @delay(prospect.deal.gets)
    turns = delay + if @dares(prospect.odds) { 1 } else { 2 }

    // The root allows for the other doors that can be tried if this one stays shut.
    hope = prospect.odds.chance().sqrt()
    Link {
      deal: prospect.deal,
      hope: if delay > 0 { hope / 4.0 } else { hope },
      // Asking an offended resident takes a turn, unless there's one to spare for it already.
      turns: if @must_ask(prospect.deal) { max(turns, 2) } else { turns },
      reward: @reward(prospect.deal),
      opens_in: @opens_in(prospect.deal.gets),
    }
  })

  best_chain(@view.board.held_by(@view.trader), @turns_left(), links)
}

fn Mind.reservation_for(self, deal: Deal) -> Move? {
  move = Move.reserve(deal.gets, deal.gives)
  if @view.board.objection(move) is none { move } else { none }
}

// Reserves a later link that someone else seems to want, if it can be collected in time. A first
// link that's wanted is better taken at once.
fn Mind.protect(self, chain: [Link]) -> Move? {
  if chain.is_empty() or @is_contested(chain[0].deal.gets) { return none }

  board = @view.board
  turns_to_collect = round_after(last_day_reserved(board.round)) - board.round - 1
  var turns = 0
  for index, link in chain {
    turns += link.turns
    if turns > turns_to_collect { break }
    if not @odds(link.deal).is_certain() or @must_wait_for(link.deal.gets) { break }
    if index > 0 and @is_contested(link.deal.gets) and @reservation_for(link.deal) is some(move) {
      return move
    }
  }

  none
}

// Reserves the house if someone else seems about to get it.
fn Mind.obstruct(self, chain: [Link]) -> Move? {
  if not @temperament.obstructs or chain.first()?.deal.gets == :house { return none }
  if not @suspicions.any(guess => guess.first()?.deal.gets == :house) { return none }

  offers = @prospects.filter(each => {
    each.deal.gets == :house and @dares(each.odds) and @reservation_for(each.deal) is not none
  })

  @reservation_for(try offers.max_by(each => each.odds.chance())?.deal)
}

fn ask_about(doubt: Deal) -> Move {
  :resident(resident) = doubt.keeper else panic("the peddler is never in doubt or offended")
  :ask(resident)
}

// Returns the move that takes the chain forward.
fn Mind.pursue(self, chain: [Link]) -> Move {
  first = chain.first()?.deal else return :wait

  // A link can only be in doubt, or its resident offended, if that resident hasn't been asked.
  doubt = chain.first_where(link => not @odds(link.deal).is_certain() or @must_ask(link.deal))?.deal
  if @must_wait_for(first.gets) {
    return if doubt is some(deal) { ask_about(deal) } else { :wait }
  }

  if @must_ask(first) or not @dares(@odds(first)) { return ask_about(first) }
  if @temperament.looks_ahead
      and not @is_contested(first.gets)
      and doubt is some(deal)
      and chain.get(1)?.deal == deal {
    return ask_about(deal)
  }

  :trade(first.gets)
}
