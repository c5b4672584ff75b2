// Checks the screens of generated games. It's written apart from the code that makes them.
import random { Rng }
import ./board { Board, Move, round_count }
import ./catalog { Item, Keeper, Resident, Trader, resident_count }
import ./market { Market, Tastes }
import ./prose { day_name }
import ./reading {
  Briefing, BriefingRow, Entry, Label, ResidentNotes, TownRow, read_briefing, read_entry,
  read_resident, read_town,
}
import ./report { Reporter }
import ./samples { cramped_town, random_move, random_tastes, random_town, your_screens }
import ./town { RivalCount }

// Holds what the screens say against the real tastes and the record of the game.
// `stock` is what was on the cart on Monday.
type Auditor { board: Board, tastes: Tastes, stock: List<Item> }

fn Auditor.held(self) -> Item { @board.held_by(:you) }

fn Auditor.is_odiles(self, item: Item) -> Bool { @board.shelves.get(item)?.title() == "Odile" }

// Her stock only leaves the cart by a swap, so whoever got some of it first has had theirs.
fn Auditor.has_swap(self) -> Bool {
  not @stock.any(item => {
    @board.history.first_where(
      event => event.deed is :swapped(deal, _) and deal.gets == item
    )?.trader == Trader.you
  })
}

// Returns the first day on which you may take this object, which is 7 if there's none.
fn Auditor.first_day(self, item: Item) -> Int {
  if not @is_odiles(item) { return @board.day() }
  if not @has_swap() { return 7 }

  var day = max(@board.day(), 3)
  for other, reservation in @board.reservations {
    if other != item and @is_odiles(other) and reservation.trader == :you {
      day = max(day, reservation.last_day + 1)
    }
  }

  day
}

fn Auditor.is_for_sale(self, item: Item) -> Bool {
  @is_odiles(item) and @stock.has(item) and @first_day(item) < 7
}

// Returns the stock that you could get for this object, now or on a later day.
fn Auditor.cart_offers(self, gives: Item) -> List<Item> {
  @stock.filter(gets => @is_for_sale(gets) and @would_swap(gives, gets))
}

fn Auditor.would_swap(self, gives: Item, gets: Item) -> Bool {
  keeper = @board.shelves.get(gets) else return false
  gives.worth <= gets.worth and match keeper {
    :resident(owner) => @tastes[Int(owner)].accepts(gives, gets)
    :peddler => @stock.has(gets) and not @stock.has(gives) and gets.worth <= gives.worth + 2
  }
}

fn Auditor.tempts_a_resident(self, gives: Item) -> Bool {
  Item.all.any(gets => not @is_odiles(gets) and @would_swap(gives, gets))
}

fn Auditor.is_dead_end(self, gives: Item) -> Bool {
  not @tempts_a_resident(gives) and @cart_offers(gives).is_empty()
}

fn Auditor.buys_only_stock(self, gives: Item) -> Bool {
  not @tempts_a_resident(gives) and not @is_dead_end(gives)
}

// Returns what you hold, and all that a chain of swaps could bring you.
fn Auditor.within_reach(self) -> List<Item> {
  var reached: List<Item> = [@held()]
  while Item.all.first_where(gets => {
    not reached.has(gets)
      and @first_day(gets) < 7
      and reached.any(gives => @would_swap(gives, gets))
  }) is some(next) {
    reached.push(next)
  }

  reached
}

// Returns all that could ever come your way. The rivals could bring any object, and only a loss of
// worth rules one out, unless it's Odile's for good. She takes in one object from each trader, and
// then she's done.
fn Auditor.within_reach_someday(self) -> List<Item> {
  taken_in = @board.items().filter(each => @is_odiles(each) and not @stock.has(each))
  is_done = taken_in.size == @board.hands.size
  @board.items().filter(item => {
    item.worth >= @held().worth and not taken_in.has(item) and not (is_done and @is_odiles(item))
  })
}

// Returns whether the object's owner has refused you, and you've never asked them.
fn Auditor.owner_is_offended(self, item: Item) -> Bool {
  some(:resident(owner)) = @board.shelves.get(item) else return false
  yours = @board.history.filter(event => event.trader == :you).map(event => event.deed)
  not yours.has(:asked(owner)) and yours.any(deed => {
    deed is :declined(deal) | :declined_to_hold(deal) and deal.keeper == :resident(owner)
  })
}

// Returns whether you'd have to ask the owner before you could offer this swap.
fn Auditor.must_ask(self, gives: Item, gets: Item) -> Bool {
  is_agreed = @board.reservation(gets) is some(reservation)
    and reservation.trader == :you
    and reservation.promised == gives
  @owner_is_offended(gets) and not is_agreed
}

// Returns the name of the rival who has this object reserved, if one does.
fn Auditor.rival_with_reservation(self, item: Item) -> Text? {
  trader = try @board.reservation(item)?.trader
  if trader == :you { none } else { trader.title }
}

fn Auditor.check_verdict(self, word: Str, gives: Item, gets: Item) {
  if word == "YES" { expect @would_swap(gives, gets) }
  if word == "no" { expect not @would_swap(gives, gets) }
  if not @is_odiles(gets) or word.starts_with("held for") { return }

  day = @first_day(gets)
  expect day < 7
  yes = if day == @board.day() { "YES" } else { day_name(day) }
  expect word == if @would_swap(gives, gets) { yes } else { "no" }
}

// Checks all the marks but (ask first), whose meaning depends on where the object is named.
fn Auditor.check_label(self, label: Label) {
  expect label.says_held == (@rival_with_reservation(label.item) is not none)
  expect label.says_cart == @is_for_sale(label.item)
  expect not label.says_yours or label.item == @held()
}

// Checks an object that's named as what `gives` buys.
fn Auditor.check_purchase(self, gives: Item, label: Label) {
  @check_label(label)
  expect label.says_ask == @must_ask(gives, label.item)
}

fn Auditor.check_town(self, rows: [TownRow], screens: Reporter) {
  expect rows.size == @board.hands.size + @board.shelves.size
  for row in rows {
    holder = @board.traders().first_where(trader => @board.held_by(trader) == row.item)
    expect row.owner == (@board.shelves.get(row.item)?.title() else holder?.title else "nobody")
    if row.answer != "" { @check_verdict(row.answer, @held(), row.item) }

    might_get = @board.shelves.has(row.item)
      and row.item.worth >= @held().worth
      and not screens.odds(@held(), row.item).is_hopeless()
    expect row.says_ask == (might_get and @must_ask(@held(), row.item))
    expect not (row.says_ask and row.answer == "no")
  }
}

fn Auditor.check_briefing(self, briefing: Briefing) {
  if briefing.opening.contains("Nobody will swap") { expect @is_dead_end(@held()) }
  if briefing.opening.contains("No resident will swap") { expect @buys_only_stock(@held()) }

  // It names only what the traders hold, so it has nothing to mark.
  for item, _ in @board.shelves { expect not briefing.opening.contains(" {item.title} [") }

  for row in briefing.rows { @check_briefing_row(row) }

  expect briefing.offers.map(label => label.item)
    == @cart_offers(@held()).filter(gets => @first_day(gets) == @board.day())
  for label in briefing.offers {
    expect label.says_held == (@rival_with_reservation(label.item) is not none)
    expect not label.says_cart and not label.says_ask
  }
}

fn Auditor.check_briefing_row(self, row: BriefingRow) {
  @check_verdict(row.verdict, @held(), row.item)
  expect not @is_odiles(row.item) and row.owner == @board.keeper(row.item).title()
  expect row.says_ask == @must_ask(@held(), row.item)
  if @rival_with_reservation(row.item) is some(rival) { expect row.note == :held_for(rival) }

  match row.note {
    :dead_end => expect @is_dead_end(row.item)
    :only_odile => expect @buys_only_stock(row.item)
    :buys(label) => {
      @check_purchase(row.item, label)
      expect @would_swap(row.item, label.item) and not @is_odiles(label.item)
    }
    :blank | :wins | :held_for(_) => {}
  }
}

fn Auditor.check_resident(self, resident: Resident, notes: ResidentNotes) {
  expect notes.name == resident.title
  taste = @tastes[Int(resident)]
  for at, truth in [taste.adores, taste.likes, taste.hates] {
    word = notes.qualities[at]
    expect word == truth.name or (word == "?" and not @board.has_asked(:you, resident))
  }

  for entry in notes.entries {
    expect @board.shelves.get(entry.subject.item) == Keeper.resident(resident)
    @check_label(entry.subject)
    @check_price(entry)
  }
}

fn Auditor.check_item(self, item: Item, entry: Entry) {
  // The heading has no (held) or (cart), since the screen names the owner and any reservation.
  expect entry.subject.item == item and not entry.subject.says_held and not entry.subject.says_cart
  if @rival_with_reservation(item) is some(rival) { expect entry.promise?.trader == rival }
  if entry.promise?.payment is some(payment) {
    @check_label(payment)
    expect not payment.says_ask or @owner_is_offended(payment.item)
  }

  @check_price(entry)
  for purchase in entry.purchases {
    @check_purchase(item, purchase.label)
    @check_verdict(purchase.verdict, item, purchase.label.item)
    expect not (@is_odiles(item) and @is_odiles(purchase.label.item))
  }

  @check_one_swap(entry)
}

// Checks what an object goes for, and the (ask first) on the object itself.
fn Auditor.check_price(self, entry: Entry) {
  item = entry.subject.item
  expect not entry.subject.says_ask or @owner_is_offended(item)

  match entry.price {
    :unstated | :unsure => {}
    :nothing => expect not @within_reach_someday().any(gives => @would_swap(gives, item))
    :nothing_yet => expect not @within_reach().any(gives => @would_swap(gives, item))
    :payments(day, payments) => {
      first_day = @first_day(item)
      expect day == if first_day == @board.day() { none } else { some(day_name(first_day)) }
      if @owner_is_offended(item) and @board.reservation(item)?.trader != Trader.you {
        expect entry.subject.says_ask
      }

      for payment in payments { @check_payment(entry, payment, must_wait: day is not none) }
    }
  }
}

// The payment has to buy the object. The entry has to show whatever stands between the two, and
// nothing that doesn't.
fn Auditor.check_payment(self, entry: Entry, payment: Label, must_wait: Bool) {
  (gives, gets) = (payment.item, entry.subject.item)
  @check_label(payment)
  expect @would_swap(gives, gets)
  if @is_odiles(gives) { expect @is_for_sale(gives) and not @is_odiles(gets) }

  // A payment may also be marked because its own resident has to be asked.
  says_ask = entry.subject.says_ask or payment.says_ask
  expect says_ask == @must_ask(gives, gets) or (says_ask and @owner_is_offended(gives))

  // The referee has the last word, in case a new rule can stop a swap.
  if gives == @held() and not @board.is_over() {
    says_held = entry.subject.says_held or (entry.promise?.trader is some(name) and name != "you")
    is_allowed = Board { ..@board, mover: :you }.objection(:trade(gets)) is none
    expect is_allowed == not (must_wait or says_ask or says_held)
  }
}

// Wherever `look` names her stock ahead of what an object buys, it's a way to get that object. If
// it names more as what the object buys, it has to warn, and to list some other way.
fn Auditor.check_one_swap(self, entry: Entry) {
  payments: List<Label> = if entry.price is :payments(_, labels) { labels } else { [] }
  var ahead = [entry.subject] + payments
  if entry.promise is some(promise) { ahead.push(promise.payment) }

  is_on_both_sides = [ahead, entry.purchases.map(purchase => purchase.label)].all(side => {
    side.any(label => @is_odiles(label.item) and @stock.has(label.item))
  })

  expect entry.warns_of_one_swap == is_on_both_sides
  if is_on_both_sides { expect payments.any(payment => not payment.says_cart) }
}

fn Auditor.check_screens(self, screens: Reporter) {
  @check_town(read_town(screens.town()), screens)
  @check_briefing(read_briefing(screens.briefing()))
  for each in Resident.all { @check_resident(each, read_resident(screens.resident(each))) }
  for item in @board.items() { @check_item(item, read_entry(screens.item(item))) }
}

// Audits your screens as they are now, in a game that began with that board and those tastes.
fn audit(market: Market, start: Board, tastes: Tastes) {
  stock = start.items().filter(item => start.is_on_cart(item))
  Auditor { board: market.board, tastes, stock }.check_screens(your_screens(market))
}

// Plays some number of the chosen moves in a whole town, and audits the screens.
fn audit_a_game_of(seed: Int, rivals: RivalCount, choose: fn(Board, edit Rng) -> Move) {
  var rng = random.new(seed)
  (start, tastes) = random_town(edit rng, rivals)
  var market = copy start
  for _ in 0..rng.below(round_count * (rivals + 1)) {
    if not market.board.is_over() { _ = market.play(choose(market.board, edit rng)) }
  }

  audit(market, start.board, tastes)
}

// Plays at random in cramped towns until a game reaches such a board, and audits its screens.
fn audit_a_game_where(seed: Int, rivals: RivalCount, is_reached: fn(Board) -> Bool) {
  var rng = random.new(seed)
  loop {
    start = cramped_town(edit rng, rivals)
    tastes = random_tastes(edit rng)
    var market = Market.new(start.hands, start.shelves, tastes)
    while not market.board.is_over() {
      if is_reached(market.board) { return audit(market, start, tastes) }
      _ = market.play(random_move(market.board, edit rng))
    }
  }
}

// Most certainties come from questions, so you ask far more often than the others.
fn inquisitive_move(board: Board, edit rng: Rng) -> Move {
  question = Move.ask(Resident.all[rng.below(resident_count)])
  is_asking = board.mover == :you and board.objection(question) is none
  if is_asking { question } else { random_move(board, edit rng) }
}

test "the screens stay true for a player who seldom asks" (seed: Int, rivals: RivalCount) {
  audit_a_game_of(seed, rivals, random_move)
}

test "whatever a screen calls certain is true" (seed: Int, rivals: RivalCount) {
  audit_a_game_of(seed, rivals, inquisitive_move)
}

test "the screens stay true while an offended resident holds something for you" (
  seed: Int,
  rivals: RivalCount,
) {
  audit_a_game_where(seed, rivals, board => {
    board.shelves.any((item, keeper) => {
      board.reservation(item)?.trader == Trader.you
        and keeper is :resident(owner)
        and board.has_offended(:you, owner)
    })
  })
}

test "the screens stay true while Odile's stock is promised to a resident" (
  seed: Int,
  rivals: RivalCount,
) {
  audit_a_game_where(seed, rivals, board => {
    board.items().any(
      item => board.reservation(item) is some(reservation)
        and board.is_on_cart(reservation.promised)
    )
  })
}
