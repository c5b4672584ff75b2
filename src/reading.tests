// Reads the screens as a player would, for the Auditor. It knows their wording and nothing of the
// game, and fails the test at anything that it can't read.
import ./catalog { Item }
import ./samples { cells, unwrapped }

// An object as a screen names it, as in "tuba [5] (held) (ask first)" or "YOUR tuba".
pub data Label { item: Item, says_yours: Bool, says_held: Bool, says_cart: Bool, says_ask: Bool }

pub type Price = unstated | unsure | nothing | nothing_yet | payments(day: Text?, List<Label>)

pub data Promise { trader: Text, payment: Label }

pub data Purchase { verdict: Text, label: Label }

// All that `look` says of one object. In the notes on a resident, that's only its price.
pub data Entry {
  subject: Label,
  price: Price = :unstated,
  promise: Promise? = none,
  purchases: List<Purchase> = [],
  warns_of_one_swap: Bool = false,
}

// `qualities` are what they adore, like and hate, with "?" for any that isn't known.
pub data ResidentNotes { name: Text, qualities: List<Text>, entries: List<Entry> }

// `answer` is a verdict, a day, whom the object is held for, or empty.
pub data TownRow { item: Item, owner: Text, answer: Text, says_ask: Bool }

pub type RowNote = blank | wins | dead_end | only_odile | held_for(trader: Text) | buys(Label)

pub data BriefingRow { verdict: Text, item: Item, owner: Text, says_ask: Bool, note: RowNote }

// `opening` is all that comes before the table, and `offers` are Odile's.
pub data Briefing { opening: Text, rows: List<BriefingRow>, offers: List<Label> }

// Returns the screen's lines, with any part of a table that was moved down put back on its row.
fn whole_lines(screen: Str) -> List<Text> {
  var lines = List<Text>()
  for line in screen.lines() {
    expect line.size <= 80
    if line.starts_with(" ".repeat(10)) { lines[lines.size - 1] += line } else { lines.push(line) }
  }

  lines
}

fn sentences(screen: Str) -> List<Text> {
  pieces = unwrapped(whole_lines(screen).join(" ")).split('.').map(piece => "{piece.trim()}")
  pieces.filter(piece => not piece.is_empty())
}

// Returns the text without this mark at its end, and whether it was there.
fn without_mark(text: Str, mark: Str) -> (Text, Bool) {
  (text.trim_suffix(" {mark}"), text.ends_with(" {mark}"))
}

// Reads "tuba" or "tuba [5]".
fn read_item(name: Str) -> Item {
  Item.all.first_where(item => name == item.title or name == "{item.title} [{item.worth}]")
    else panic("no object is called {name}")
}

// The marks are written as "(held) (cart) (ask first)", so they come off from the end in turn. One
// that's doubled or out of order stays on the name, which then can't be read.
fn read_label(text: Str) -> Label {
  (cart_label, says_ask) = without_mark(text, "(ask first)")
  (held_label, says_cart) = without_mark(cart_label, "(cart)")
  (name, says_held) = without_mark(held_label, "(held)")
  item = read_item(name.trim_prefix("YOUR "))
  Label { item, says_yours: name.starts_with("YOUR "), says_held, says_cart, says_ask }
}

fn read_labels(names: Str) -> List<Label> { names.split(',').map(name => read_label(name.trim())) }

fn read_price(price: Str) -> Price {
  if price == "has no price that you're sure of" { return :unsure }
  if price == "goes for nothing that you can get" { return :nothing }
  if price == "goes for nothing that you can get yet" { return :nothing_yet }

  (heading, some(names)) = price.cut_text(": ") else panic("not a price: {price}")
  if heading == "goes for" { return :payments(none, read_labels(names)) }
  day = heading.strip_prefix("goes for (")?.strip_suffix(")") else panic("not a price: {price}")
  :payments(day, read_labels(names))
}

// Reads the answer to `look OBJECT`.
pub fn read_entry(screen: Str) -> Entry {
  said = sentences(screen)
  var entry = Entry { subject: read_label(said[0].trim_prefix("The ").cut(':').0) }
  expect said[1].ends_with(" it")  // Somebody owns it or holds it.
  for sentence in said[2..] {
    if sentence == "You have one swap with Odile: before this object or after it, not both" {
      entry.warns_of_one_swap = true
    } else if sentence.strip_prefix("It buys (")?.cut_text("): ") is some((verdict, some(names))) {
      entry.purchases += read_labels(names).map(label => Purchase { verdict, label })
    } else if sentence.strip_prefix("It's held for ")?.cut_text(", against the ")
        is some((terms, some(name))) {
      expect entry.promise is none
      entry.promise = Promise { trader: terms.cut(' ').0, payment: read_label(name) }
    } else {
      expect entry.price is :unstated
      entry.price = read_price(sentence.trim_prefix("It "))
    }
  }

  entry
}

// Reads the answer to `look NAME`.
pub fn read_resident(screen: Str) -> ResidentNotes {
  said = sentences(screen)
  [name, "adores", adores, "likes", likes, "hates", hates] =
    said[0].replace(",", "").words().list() else panic("the first sentence gives the tastes")

  entries = said[1..].filter(each => not each.starts_with("You gave offense")).map(sentence => {
    at = sentence.find_bytes(" goes for")
      else sentence.find_bytes(" has no price")
      else panic("no price in: {sentence}")
    subject = read_label(sentence[..at].trim_prefix("The "))
    Entry { subject, price: read_price(sentence[at..].trim()) }
  })

  ResidentNotes { name, qualities: [adores, likes, hates], entries }
}

pub fn read_town(screen: Str) -> List<TownRow> {
  whole_lines(screen)[1..].map(line => {
    row = cells(line)
    (answer, says_ask) = without_mark(row.get(4) else "", "(ask first)")
    TownRow { item: read_item(row[1]), owner: row[3], answer, says_ask }
  })
}

fn read_row_note(notes: [Text]) -> RowNote {
  match notes {
    [] => :blank
    ["wins the race"] => :wins
    ["dead end"] => :dead_end
    ["only Odile"] => :only_odile
    [note] if note.strip_prefix("held for ") is some(terms) => :held_for(terms.cut(' ').0)
    [note] if note.strip_prefix("buys ") is some(name) => :buys(read_label(name))
    else => panic("not a row's note: {notes}")
  }
}

// Reads the screen that opens your turn.
pub fn read_briefing(screen: Str) -> Briefing {
  text = whole_lines(screen).join("\n")
  (above, names) = text.cut_text("Odile would give you: ")
  (opening, options) = above.cut_text("What it might buy:\n")
  rows = (options else "").lines().map(line => {
    row = cells(line)
    says_ask = row.get(3) == "(ask first)"
    note = read_row_note(if says_ask { row[4..] } else { row[3..] })
    BriefingRow { verdict: row[0], item: read_item(row[1]), owner: row[2], says_ask, note }
  })

  offers = if names is some(list) { read_labels(unwrapped(list).trim_suffix(".")) } else { [] }
  Briefing { opening: unwrapped(opening), rows, offers }
}
