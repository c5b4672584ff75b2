// Checks the screens of generated games. It's written apart from the code that makes them.
import random { Rng }
import ./board { Board, Move, round_count }
import ./catalog { Item, Keeper, Resident, Trader, resident_count }
import ./market { Market, Tastes }
import ./prose { day_name, with_worth }
import ./report { Reporter }
import ./samples {
  cells, cramped_town, random_move, random_tastes, random_town, unwrapped, your_screens,
}
import ./town { RivalCount }

// Reads the screens as a player would, and holds what they say against the real tastes.
// `stock` is what was on the cart on Monday.
type Auditor { board: Board, tastes: Tastes, stock: List<Item> }

fn Auditor.is_odiles(self, item: Item) -> Bool { @board.shelves.get(item)?.title() == "Odile" }

// Her stock only leaves the cart by a swap, so whoever got some of it first has had theirs.
fn Auditor.has_swap(self) -> Bool {
  not @stock.any(item => {
    @board.history.first_where(
      event => event.deed is :swapped(deal, _) and deal.gets == item
    )?.trader == Trader.you
  })
}

// Returns the first day on which you may take this object, which is 7 if there's none.
fn Auditor.first_day(self, item: Item) -> Int {
  if not @is_odiles(item) { return @board.day() }
  if not @has_swap() { return 7 }

  var day = max(@board.day(), 3)
  for other, reservation in @board.reservations {
    if other != item and @is_odiles(other) and reservation.trader == :you {
      day = max(day, reservation.last_day + 1)
    }
  }

  day
}

fn Auditor.is_for_sale(self, item: Item) -> Bool {
  @is_odiles(item) and @stock.has(item) and @first_day(item) < 7
}

// Returns the stock that you could get for this object, now or on a later day.
fn Auditor.cart_offers(self, gives: Item) -> List<Item> {
  @stock.filter(gets => @is_for_sale(gets) and @would_swap(gives, gets))
}

fn Auditor.would_swap(self, gives: Item, gets: Item) -> Bool {
  keeper = @board.shelves.get(gets) else return false
  gives.worth <= gets.worth and match keeper {
    :resident(owner) => @tastes[Int(owner)].accepts(gives, gets)
    :peddler => @stock.has(gets) and not @stock.has(gives) and gets.worth <= gives.worth + 2
  }
}

fn Auditor.tempts_a_resident(self, gives: Item) -> Bool {
  Item.all.any(gets => not @is_odiles(gets) and @would_swap(gives, gets))
}

fn Auditor.is_dead_end(self, gives: Item) -> Bool {
  not @tempts_a_resident(gives) and @cart_offers(gives).is_empty()
}

// Reads "tuba", "tuba [5]" or "YOUR tuba".
fn Auditor.item_named(self, name: Str) -> Item {
  held = @board.held_by(:you)
  if name == "YOUR {held.title}" { return held }
  Item.all.first_where(item => name == item.title or name == "{item.title} [{item.worth}]")
    else panic("no object is called {name}")
}

fn Auditor.items_named(self, names: Str) -> List<Item> {
  names.split(',').map(name => @item_named(name.trim()))
}

// Puts back on its row any part of a table that was moved to the next line.
fn unfolded(screen: Str) -> Text {
  var text = ""
  for line in screen.lines() {
    expect line.size <= 80
    text += if text.is_empty() or line.starts_with(" ".repeat(10)) { line } else { "\n{line}" }
  }

  text
}

fn table_rows(screen: Str) -> List<List<Text>> { unfolded(screen).lines().map(row => cells(row)) }

fn unmarked(screen: Str) -> Text { unfolded(screen).replace(" (ask first)", "") }

fn sentences(screen: Str) -> List<Text> {
  unwrapped(screen).split('.').map(sentence => "{sentence.trim()}")
}

fn Auditor.check_verdict(self, word: Str, gives: Item, gets: Item) {
  if word == "YES" { expect @would_swap(gives, gets) }
  if word == "no" { expect not @would_swap(gives, gets) }
  if not @is_odiles(gets) or word.starts_with("held for") { return }

  day = @first_day(gets)
  expect day < 7
  yes = if day == @board.day() { "YES" } else { day_name(day) }
  expect word == if @would_swap(gives, gets) { yes } else { "no" }
}

fn Auditor.check_town(self, screen: Str) {
  rows = screen.lines()[1..].map(row => cells(row))
  expect rows.size == @board.hands.size + @board.shelves.size
  for row in rows {
    item = @item_named(row[1])
    holder = @board.traders().first_where(trader => @board.held_by(trader) == item)
    expect row[3] == (@board.shelves.get(item)?.title() else holder?.title else "nobody")
    if row.get(4) is some(word) { @check_verdict(word, @board.held_by(:you), item) }
  }
}

fn Auditor.check_briefing(self, screen: Str) {
  held = @board.held_by(:you)
  if screen.contains("Nobody will swap") { expect @is_dead_end(held) }
  if screen.contains("No resident will swap") {
    expect not @tempts_a_resident(held) and not @is_dead_end(held)
  }

  (above, beneath) = screen.cut_text("Odile would give you: ")
  listed = if beneath is some(names) { @items_named(sentences(names)[0]) } else { [] }
  expect listed == @cart_offers(held).filter(gets => @first_day(gets) == @board.day())

  (_, options) = above.cut_text("What it might buy:\n")
  for row in (options else "").lines().map(line => cells(line)) {
    item = @item_named(row[1])
    @check_verdict(row[0], held, item)
    expect not @is_odiles(item) and row[2] == @board.keeper(item).title()
    note = row.get(3) else continue
    if note == "dead end" { expect @is_dead_end(item) }
    if note == "only Odile" {
      expect not @tempts_a_resident(item) and not @is_dead_end(item)
    }

    if note.strip_prefix("buys ") is some(name) {
      expect @would_swap(item, @item_named(name)) and not @is_odiles(@item_named(name))
    }
  }
}

// `price` is what's said of the object, as in "goes for: tuba [5]".
fn Auditor.check_price(self, item: Item, price: Str) {
  if price.starts_with("goes for") and price.cut_text(": ").1 is some(names) {
    for gives in @items_named(names) {
      expect @would_swap(gives, item)
      if @is_odiles(gives) { expect @is_for_sale(gives) and not @is_odiles(item) }
    }
  } else if price == "goes for nothing that you can get" {
    // The rivals could bring any object your way, and only a loss of worth rules one out,
    // unless it's Odile's for good. She takes in one object from each trader, and then she's done.
    taken_in = @board.items().filter(each => @is_odiles(each) and not @stock.has(each))
    is_done = taken_in.size == @board.hands.size
    someday = @board.items().filter(gives => {
      gives.worth >= @board.held_by(:you).worth
        and not taken_in.has(gives)
        and not (is_done and @is_odiles(gives))
    })

    expect not someday.any(gives => @would_swap(gives, item))
  } else if price == "goes for nothing that you can get yet" {
    expect not @within_reach().any(gives => @would_swap(gives, item))
  } else {
    expect price == "has no price that you're sure of"
  }
}

// Returns what you hold, and all that a chain of swaps could bring you.
fn Auditor.within_reach(self) -> List<Item> {
  var reached: List<Item> = [@board.held_by(:you)]
  while Item.all.first_where(gets => {
    not reached.has(gets)
      and @first_day(gets) < 7
      and reached.any(gives => @would_swap(gives, gets))
  }) is some(next) {
    reached.push(next)
  }

  reached
}

fn Auditor.check_resident(self, resident: Resident, screen: Str) {
  said = sentences(screen)
  taste = @tastes[Int(resident)]
  [name, "adores", adores, "likes", likes, "hates", hates] =
    said[0].replace(",", "").words().list() else panic("the first sentence gives the tastes")
  expect name == resident.title
  for (word, truth) in [(adores, taste.adores), (likes, taste.likes), (hates, taste.hates)] {
    expect word == truth.name or (word == "?" and not @board.has_asked(:you, resident))
  }

  for sentence in said {
    (subject, some(price)) = sentence.cut_text("] ") else continue
    item = @item_named("{subject.trim_prefix("The ")}]")
    expect @board.shelves.get(item) == Keeper.resident(resident)
    @check_price(item, price)
  }
}

fn Auditor.check_item(self, item: Item, screen: Str) {
  for sentence in sentences(screen) {
    if sentence.strip_prefix("It buys (") is some(rest)
        and rest.cut_text("): ") is (word, some(names)) {
      for gets in @items_named(names) {
        @check_verdict(word, item, gets)
        expect not (@is_odiles(item) and @is_odiles(gets))
      }
    } else if sentence.starts_with("It goes") {
      @check_price(item, sentence.trim_prefix("It "))
    }
  }
}

// Each mention of an object that's held for a rival has to say so, and no other may. Returns the
// screen without those marks.
fn Auditor.check_holds(self, screen: Str) -> Text {
  flat = unwrapped(screen)
  for item, owner in @board.shelves {
    name = " {item.title} [{item.worth}]"
    marked = flat.count("{name} (held)")
    if @board.reservation(item) is some(reservation) and reservation.trader != :you {
      is_subject =
        flat.starts_with("The{name}:") and flat.contains("It's held for {reservation.trader.title}")
      in_rows = flat.count("{name} {owner.title()} held for {reservation.trader.title}")
      expect flat.count(name) == marked + in_rows + if is_subject { 1 } else { 0 }
    } else {
      expect marked == 0
    }
  }

  screen.replace(" (held)", "")
}

// In a chain, each mention of stock that you could have has to say so, and no other may. Returns
// the screen without those marks.
fn Auditor.check_cart_marks(self, screen: Str) -> Text {
  flat = unwrapped(screen)
  for item in @board.items() {
    name = " {item.title} [{item.worth}]"
    links = flat.count(name) - if flat.starts_with("The{name}:") { 1 } else { 0 }
    expect flat.count("{name} (cart)") == if @is_for_sale(item) { links } else { 0 }
  }

  flat.replace(" (cart)", "")
}

// Returns whether the object's owner has refused you, and you've never asked them.
fn Auditor.owner_is_offended(self, item: Item) -> Bool {
  some(:resident(owner)) = @board.shelves.get(item) else return false
  yours = @board.history.filter(event => event.trader == :you).map(event => event.deed)
  not yours.has(:asked(owner)) and yours.any(deed => {
    deed is :declined(deal) | :declined_to_hold(deal) and deal.keeper == :resident(owner)
  })
}

// Returns the mark for a swap whose verdict isn't `no`.
fn Auditor.mark(self, gives: Item, gets: Item) -> Text {
  is_agreed = @board.reservation(gets) is some(reservation)
    and reservation.trader == :you
    and reservation.promised == gives
  if @owner_is_offended(gets) and not is_agreed { " (ask first)" } else { "" }
}

fn Auditor.check_town_marks(self, screens: Reporter) {
  held = @board.held_by(:you)
  for row in table_rows(screens.town())[1..] {
    item = @item_named(row[1])
    last = row.get(4) else ""
    might_get = @board.shelves.has(item)
      and item.worth >= held.worth
      and not screens.odds(held, item).is_hopeless()
    expect last.ends_with(" (ask first)") == (might_get and @mark(held, item) != "")
    expect last != "no (ask first)"
  }
}

fn Auditor.check_briefing_marks(self, screen: Str) {
  (_, options) = screen.cut_text("Odile would give you: ").0.cut_text("What it might buy:\n")
  for row in table_rows(options else "") {
    item = @item_named(row[1])
    expect row.has("(ask first)") == (@mark(@board.held_by(:you), item) != "")
    if row[row.size - 1].strip_prefix("buys ") is some(name) { @check_link_mark(item, name) }
  }
}

// `name` is as in "tuba [5] (held) (ask first)".
fn Auditor.check_link_mark(self, gives: Item, name: Str) {
  gets = @item_named(name.cut_text(" (").0)
  expect name.ends_with(" (ask first)") == (@mark(gives, gets) != "")
}

// What an object buys is marked exactly. Elsewhere a mark has to be true, and can't be left off an
// object that's said to go for something, unless it's held for you. The marks on payments are left
// to `check_obstacles`.
fn Auditor.check_look_marks(self, subject: Item?, screen: Str) {
  unpriced: List<Text> = sentences(screen).map(sentence => {
    if sentence.cut_text("goes for:") is (start, some(_)) { "{start}goes for:" } else { sentence }
  })

  flat = unpriced.join(". ").replace(" (held)", "")
  for item in @board.items() {
    name = "{item.title} [{item.worth}]"
    if not @owner_is_offended(item) {
      expect not flat.contains(" {name} (ask first)")
    } else if @board.reservation(item)?.trader != Trader.you {
      expect not flat.contains("The {name} goes for:")
      if subject == item and flat.contains("It goes for:") {
        expect flat.starts_with("The {name} (ask first):")
      }
    }
  }

  for sentence in sentences(screen) {
    if subject is some(gives) and sentence.cut_text("): ") is (start, some(names)) {
      if start.starts_with("It buys") {
        for name in names.split(',') { @check_link_mark(gives, name.trim()) }
      }
    }
  }
}

// `said` is what a screen says of one object, apart from what it buys. It has to show whatever
// stands between that object and each payment that it lists, and nothing that doesn't.
fn Auditor.check_obstacles(self, said: Str) {
  (subject, some(price)) = said.cut_text(" goes for") else return
  (when, some(names)) = price.cut_text(": ") else return
  item = @item_named(subject.trim_prefix("The ").cut_text(" [").0)
  day = @first_day(item)
  expect when == if day == @board.day() { "" } else { " ({day_name(day)})" }

  is_held = subject.contains("(held)")
    or (price.contains("It's held for") and not price.contains("It's held for you"))
  for name in names.cut('.').0.split(',') {
    gives = @item_named(name.cut_text(" (").0.trim())
    is_marked = subject.contains("(ask first)") or name.ends_with("(ask first)")
    expect name.count("(ask first)") <= 1

    // A payment may also be marked because its own resident has to be asked.
    expect is_marked == (@mark(gives, item) != "") or (is_marked and @owner_is_offended(gives))

    // The referee has the last word, in case a new rule can stop a swap.
    if gives == @board.held_by(:you) and not @board.is_over() {
      is_allowed = Board { ..@board, mover: :you }.objection(:trade(item)) is none
      expect is_allowed == (when == "" and not is_marked and not is_held)
    }
  }
}

// Wherever `look` names her stock ahead of what an object buys, it's a way to get that object. If
// it names more as what the object buys, it has to warn, and to list some other way.
fn Auditor.check_one_swap(self, screen: Str) {
  flat = sentences(screen).join(". ")
  (before, after) = flat.cut_text("It buys")
  is_on_both_sides = [before, after else ""].all(side => {
    @stock.any(item => @is_odiles(item) and side.contains(" {with_worth(item)}"))
  })

  expect flat.contains("You have one swap with Odile") == is_on_both_sides
  if is_on_both_sides {
    payments = before.cut_text("goes for: ").1 else ""
    expect payments.cut('.').0.split(',').any(name => name != "" and not name.contains("(cart)"))
  }
}

fn Auditor.check_screens(self, screens: Reporter) {
  @check_town_marks(screens)
  @check_town(unmarked(screens.town()))
  @check_briefing_marks(screens.briefing())
  @check_briefing(@check_holds(unmarked(screens.briefing())))
  for resident in Resident.all {
    screen = screens.resident(resident)
    @check_look_marks(none, screen)
    for sentence in sentences(screen) { @check_obstacles(sentence) }
    @check_resident(resident, @check_cart_marks(@check_holds(unmarked(screen))))
  }

  for item in @board.items() {
    screen = screens.item(item)
    @check_look_marks(item, screen)
    @check_one_swap(screen)
    @check_obstacles(sentences(screen).join(". ").cut_text("It buys").0)
    @check_item(item, @check_cart_marks(@check_holds(unmarked(screen))))
  }
}

// Audits your screens as they are now, in a game that began with that board and those tastes.
fn audit(market: Market, start: Board, tastes: Tastes) {
  stock = start.items().filter(item => start.is_on_cart(item))
  Auditor { board: market.board, tastes, stock }.check_screens(your_screens(market))
}

// Plays some number of the chosen moves in a whole town, and audits the screens.
fn audit_a_game_of(seed: Int, rivals: RivalCount, choose: fn(Board, edit Rng) -> Move) {
  var rng = random.new(seed)
  (start, tastes) = random_town(edit rng, rivals)
  var market = copy start
  for _ in 0..rng.below(round_count * (rivals + 1)) {
    if not market.board.is_over() { _ = market.play(choose(market.board, edit rng)) }
  }

  audit(market, start.board, tastes)
}

// Plays at random in cramped towns until a game reaches such a board, and audits its screens.
fn audit_a_game_where(seed: Int, rivals: RivalCount, is_reached: fn(Board) -> Bool) {
  var rng = random.new(seed)
  loop {
    start = cramped_town(edit rng, rivals)
    tastes = random_tastes(edit rng)
    var market = Market.new(start.hands, start.shelves, tastes)
    while not market.board.is_over() {
      if is_reached(market.board) { return audit(market, start, tastes) }
      _ = market.play(random_move(market.board, edit rng))
    }
  }
}

// Most certainties come from questions, so you ask far more often than the others.
fn inquisitive_move(board: Board, edit rng: Rng) -> Move {
  question = Move.ask(Resident.all[rng.below(resident_count)])
  is_asking = board.mover == :you and board.objection(question) is none
  if is_asking { question } else { random_move(board, edit rng) }
}

test "the screens stay true for a player who seldom asks" (seed: Int, rivals: RivalCount) {
  audit_a_game_of(seed, rivals, random_move)
}

test "whatever a screen calls certain is true" (seed: Int, rivals: RivalCount) {
  audit_a_game_of(seed, rivals, inquisitive_move)
}

test "the screens stay true while an offended resident holds something for you" (
  seed: Int,
  rivals: RivalCount,
) {
  audit_a_game_where(seed, rivals, board => {
    board.shelves.any((item, keeper) => {
      board.reservation(item)?.trader == Trader.you
        and keeper is :resident(owner)
        and board.has_offended(:you, owner)
    })
  })
}

test "the screens stay true while Odile's stock is promised to a resident" (
  seed: Int,
  rivals: RivalCount,
) {
  audit_a_game_where(seed, rivals, board => {
    board.items().any(
      item => board.reservation(item) is some(reservation)
        and board.is_on_cart(reservation.promised)
    )
  })
}
