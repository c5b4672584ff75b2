// One game, as a conversation: a line comes in, and whole lines go out.
import ./board { Deal, Move }
import ./command
import ./ending
import ./market { Market }
import ./prose { paragraph, round_name }
import ./report { Reporter }
import ./rival
import ./rules
import ./story
import ./town { Town }

pub type Game { market: Market, shortcut: List<Deal>, has_quit: Bool = false }

// Between lines, the rivals have all had their turns.
pub spec fn Game.awaits_player(self) -> Bool {
  @market.board.mover == :you or not rules.is_running(@market.board)
}

pub fn Game.new(take town: Town) -> Game {
  claim if town.market.board.mover == :you { result.awaits_player() }

  Game { market: town.market, shortcut: town.shortcut }
}

pub fn Game.is_finished(self) -> Bool { @has_quit or @market.board.is_over() }

fn Game.reporter(self) -> Reporter {
  // Your screens are held to the same rule as your rivals' moves.
  claim before Reporter.new(view) { @market.shows(:you, view) }

  Reporter.new(@market.view(:you))
}

const prompt = "Your move?\n"

pub fn Game.opening(self) -> Text {
  reporter = @reporter()
  "\n{reporter.town()}\n{reporter.briefing()}{prompt}"
}

pub fn Game.respond(edit self, line: Str) -> Text {
  require not @is_finished()
  proved require @awaits_player()
  claim @awaits_player()

  if line.is_blank() { return prompt }
  order = command.parse(line, @market.board) catch confusion {
    return paragraph(story.explain_confusion(confusion)) + prompt
  }

  match order {
    :play(move) => @take_turn(move)
    :look_at_item(item) => @reporter().item(item) + prompt
    :look_at_resident(resident) => @reporter().resident(resident) + prompt
    :town => @reporter().town() + prompt
    :notes => @reporter().notes() + prompt
    :help => story.help + prompt
    :retire => @retire()
    :quit => {
      @has_quit = true
      "You leave town.\n"
    }
  }
}

fn Game.take_turn(edit self, move: Move) -> Text {
  proved require @market.board.mover == :you
  claim @awaits_player()

  if @reason_to_stay_home(move) is some(reason) { return paragraph(reason) + prompt }

  var text = "\n{@play(move)}"
  if move is :ask(resident) { text += @reporter().resident(resident) }
  text += @play_rivals()
  if @market.board.is_over() {
    text + @ending()
  } else {
    "{text}\n{@reporter().briefing()}{prompt}"
  }
}

// Spares the player a turn on a move that's forbidden, or that their own notes show would fail.
fn Game.reason_to_stay_home(self, move: Move) -> Text? {
  board = @market.board
  if board.objection(move) is some(objection) { return story.explain_objection(objection) }

  (gives, gets) = match move {
    :trade(wanted) => (board.held_by(:you), wanted)
    :reserve(wanted, promised) => (promised, wanted)
    :ask(_) | :wait => return none
  }

  if not @reporter().odds(gives, gets).is_hopeless() { return none }
  "You know that {board.keeper(gets).title} won't give the {gets.title} for the {gives.title}."
}

fn Game.play(edit self, move: Move) -> Text {
  event = @market.play(move) catch _ { panic("only a move with no objection is played") }
  story.tell(event)
}

// Plays on until it's the player's turn again, or the race is over.
fn Game.play_rivals(edit self) -> Text {
  claim @awaits_player()

  var text = ""
  while @market.board.mover != :you and not @market.board.is_over() { text += @play_rival() }

  text
}

fn Game.play_rival(edit self) -> Text {
  trader = @market.board.mover
  decision = rival.decide(@market.view(trader))
  warning = if decision.thwarts.has(:you) { story.pounce(trader) } else { "" }
  warning + @play(decision.move)
}

fn Game.retire(edit self) -> Text {
  proved require @awaits_player()
  claim not rules.is_running(@market.board)

  var text = "\nYou settle down by the fountain to watch.\n"
  while not @market.board.is_over() {
    invariant @awaits_player()

    text += "\n== {round_name(@market.board.round)} ==\n"
    _ = @play(:wait)
    text += @play_rivals()
  }

  text + @ending()
}

fn Game.ending(self) -> Text { ending.tell(@market.board, @shortcut) }
