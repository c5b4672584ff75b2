// Small pieces of English that the reports and the story share.
import unicode/wrapping
import ./board { rounds_per_day }
import ./catalog { Item, Trader }

const screen_width = 80
const width = F64(screen_width - 1)
const weekdays = ["Monday", "Tuesday", "Wednesday", "Thursday", "Friday", "Saturday", "Sunday"]

pub fn day_name(day: Int) -> Text { weekdays[day] }

pub fn round_name(round: Int) -> Text {
  half = if round % rounds_per_day == 0 { "morning" } else { "afternoon" }
  "{day_name(round / rounds_per_day)} {half}"
}

pub fn with_worth(item: Item) -> Text { "{item.title} [{item.worth}]" }

pub fn qualities(item: Item) -> Text { "{item.first}, {item.second}" }

// Returns the trader's name as it's written in the middle of a sentence.
pub fn mention(trader: Trader) -> Text {
  if trader == :you { "you" } else { trader.title }
}

// Returns "You hold" or "Fox holds".
pub fn does(trader: Trader, verb: Str) -> Text {
  "{trader.title} {verb}{if trader == :you { "" } else { "s" }}"
}

// Wraps the text into whole lines. Those after the first hang two spaces further in.
pub fn paragraph(text: Str, indent: Size = 0) -> Text {
  margin = " ".repeat(indent)
  rows = wrapping.at_spaces(glued(text), width - F64(indent + 2), word => F64(word.size))
  "{margin}{rows.join("\n{margin}  ").replace("~", " ")}\n"
}

// Puts a ~ for each space where a line mustn't break. A worth stays on the line of its object, and
// what's in parentheses stays whole.
fn glued(text: Str) -> Text {
  var done = "", rest = text
  while rest.find('(') is some(open) and rest[open..].find(')') is some(length) {
    done.add(rest[..open])
    for c in rest[open..open + length].chars {
      done.push_char(if c == ' ' { '~' } else { c })
    }

    rest = rest[open + length..]
  }

  done.add(rest)
  done.replace(" [", "~[")
}

// The columns of a table are at least this far apart, and `fit_rows` breaks a row only at a gap.
const gap = "  "

// Makes one cell of a table from parts that `fit_rows` may put on different lines.
pub fn breakable_cell(parts: [Str]) -> Text { parts.filter(each => not each.is_empty()).join(gap) }

// Where a row of a table is too wide, moves what follows its last gap to a line of its own.
pub fn fit_rows(rows: Str) -> Text {
  var text = ""
  for row in rows.lines() {
    if row.size > screen_width and row.split_text(gap).last() is some(end) {
      text += "{row.trim_suffix(end).trim_end()}\n{end.pad_start(screen_width)}\n"
    } else {
      text += "{row}\n"
    }
  }

  text
}

expect round_name(0) == "Monday morning" and round_name(13) == "Sunday afternoon"
expect paragraph("{"x".repeat(68)} tuba [5]", 2) == "  {"x".repeat(68)}\n    tuba [5]\n"
expect paragraph("{"x".repeat(70)} (ask first)") == "{"x".repeat(70)}\n  (ask first)\n"
expect paragraph("(a b) {"x".repeat(68)} y z") == "(a b) {"x".repeat(68)} y\n  z\n"

expect fit_rows(breakable_cell(["x".repeat(78), "", "a b"]))
  == "{"x".repeat(78)}\n{" ".repeat(77)}a b\n"
