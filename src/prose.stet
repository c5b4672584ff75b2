// Small pieces of English that the reports and the story share.
import unicode/wrapping
import ./board { rounds_per_day }
import ./catalog { Item, Trader }

const width = 79.0
const weekdays = ["Monday", "Tuesday", "Wednesday", "Thursday", "Friday", "Saturday", "Sunday"]

pub fn day_name(day: Int) -> Text { weekdays[day] }

pub fn round_name(round: Int) -> Text {
  half = if round % rounds_per_day == 0 { "morning" } else { "afternoon" }
  "{day_name(round / rounds_per_day)} {half}"
}

pub fn with_worth(item: Item) -> Text { "{item.title} [{item.worth}]" }

pub fn qualities(item: Item) -> Text { "{item.first}, {item.second}" }

// Returns the trader's name as it's written in the middle of a sentence.
pub fn mention(trader: Trader) -> Text {
  if trader == :you { "you" } else { trader.title }
}

// Returns "You hold" or "Fox holds".
pub fn does(trader: Trader, verb: Str) -> Text {
  "{trader.title} {verb}{if trader == :you { "" } else { "s" }}"
}

// Wraps the text into whole lines. Those after the first hang two spaces further in.
pub fn paragraph(text: Str, indent: Size = 0) -> Text {
  margin = " ".repeat(indent)

  // A worth stays on the line of its object.
  glued = text.replace(" [", "~[")
  rows = wrapping.at_spaces(glued, width - F64(indent + 2), word => F64(word.size))
  "{margin}{rows.join("\n{margin}  ").replace("~[", " [")}\n"
}

expect round_name(0) == "Monday morning" and round_name(13) == "Sunday afternoon"
expect paragraph("{"x".repeat(68)} tuba [5]", 2) == "  {"x".repeat(68)}\n    tuba [5]\n"
