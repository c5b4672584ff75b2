// Reads a line that the player typed.
import ./board { Board, Move }
import ./catalog { Item, Keeper, Resident, Trader, keepers }

pub type Command =
  | play(Move)
  | look_at_item(Item)
  | look_at_resident(Resident)
  | look_at_peddler
  | look_at_rival(Trader)
  | town
  | notes
  | help
  | retire
  | quit

// Why a line wasn't understood.
pub type Confusion =
  | unknown_command
  | usage(Text)
  | no_such_resident
  | no_such_item
  | no_such_name
  | ambiguous(titles: List<Text>)
  | not_held(Item)

// Fails with a Confusion.
pub fn parse(line: Str, board: Board) -> Command {
  words = words_of(line)
  verb = words.first() else fail Confusion.unknown_command
  rest = words[1..]
  match verb {
    "ask" | "a" => parse_ask(rest)
    "trade" | "t" | "swap" => :play(parse_trade(rest, board))
    "reserve" | "r" => :play(parse_reserve(rest, board))
    "look" | "l" => parse_look(rest, board)
    else =>
      (if rest.is_empty() { bare_command(verb) } else { none }) else fail Confusion.unknown_command
  }
}

table bare_command(verb: Str) -> Command? {
  "wait" or "w"        => :play(:wait)
  "town"               => :town
  "notes" or "n"       => :notes
  "help" or "h" or "?" => :help
  "retire"             => :retire
  "quit"               => :quit
  else                 => none
}

fn words_of(text: Str) -> List<Text> {
  plain = text.lower_ascii().replace("-", " ")
  plain.words().filter(word => word is not "the" | "my").map(word => "{word}")
}

// Splits the words at the first "for" or "with".
fn split(words: [Text]) -> ([Text], [Text]?) {
  at = words.find_where(word => word == "for" or word == "with") else return (words, none)
  (words[..at], words[at + 1..])
}

// Reads "OBJECT", "for OBJECT" or "HELD for OBJECT".
fn parse_trade(words: [Text], board: Board) -> Move {
  (before, after) = split(words)
  wanted = after else before
  if wanted.is_empty() or words.has("with") { fail Confusion.usage("trade OBJECT") }
  if after is not none and not before.is_empty() {
    offered = parse_item(before, board)
    if offered != board.held_by(board.mover) { fail Confusion.not_held(offered) }
  }

  :trade(parse_item(wanted, board))
}

fn parse_reserve(words: [Text], board: Board) -> Move {
  (wanted, promise) = split(words)
  if wanted.is_empty() or promise?.size == 0 { fail Confusion.usage("reserve OBJECT with PAYMENT") }
  promised = if promise is some(name) {
    parse_item(name, board)
  } else {
    board.held_by(board.mover)
  }

  :reserve(parse_item(wanted, board), promised)
}

fn parse_look(words: [Text], board: Board) -> Command {
  name = if words.first() == "at" { words[1..] } else { words }
  if name.is_empty() { return :town }

  items = board.items()
  titles = items.map(item => "{item.title}") + keepers.map(keeper => keeper.title())

  // The rivals are tried last, so that "ma" is the espresso machine and doesn't clash with Magpie.
  at = pick(name, titles) else return :look_at_rival(parse_rival(name, board))
  if at < items.size { return :look_at_item(items[at]) }

  match keepers[at - items.size] {
    :resident(resident) => :look_at_resident(resident)
    :peddler => :look_at_peddler
  }
}

fn parse_rival(name: [Text], board: Board) -> Trader {
  rivals = board.traders().filter(trader => trader != :you)
  rivals[pick(name, rivals.map(rival => "{rival.title}")) else fail Confusion.no_such_name]
}

fn parse_ask(name: [Text]) -> Command {
  if name.is_empty() { fail Confusion.usage("ask NAME") }
  at = pick(name, keepers.map(keeper => keeper.title())) else fail Confusion.no_such_resident
  match keepers[at] {
    :resident(resident) => :play(:ask(resident))
    :peddler => :look_at_peddler  // Her taste is public, so asking takes no turn.
  }
}

fn parse_item(name: [Text], board: Board) -> Item {
  items = board.items()
  items[pick(name, items.map(item => "{item.title}")) else fail Confusion.no_such_item]
}

// Returns the position of the one title that has a word beginning with the name, or none if no
// title does. Fails if several do.
fn pick(name: [Text], titles: [Text]) -> Int? {
  typed = " {name.join(" ")}"
  var found = List<Int>()
  for at, title in titles {
    if " {words_of(title).join(" ")}".contains(typed) { found.push(at) }
  }

  if found.size > 1 { fail Confusion.ambiguous(found.map(at => titles[at])) }
  found.first()
}
