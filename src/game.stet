// One game, as a conversation: a line comes in, and whole lines go out.
import ./board { Board, Deal, Move }
import ./catalog { Resident }
import ./command
import ./ending
import ./market { Market }
import ./prose { paragraph, round_name }
import ./report { Reporter }
import ./rival
import ./rules
import ./story
import ./taste { Taste, all_tastes }
import ./town { Town }

pub type Game { market: Market, shortcut: List<Deal>, has_quit: Bool = false }
  claim every method {
    // It's the same town throughout: its tastes are fixed, and no turn is ever taken back.
    (old @market.board.history).is_prefix_of(@market.board.history)
      and every resident: Resident { @market.taste(resident) == (old @market).taste(resident) }
  }

// Between the two boards you made this move, and after that only your rivals moved.
spec fn is_one_turn(move: Move, before: Board, after: Board) -> Bool {
  turn = before.history.size
  after.history.get(turn) is some(event)
    and event.trader == :you
    and rules.is_about(event, move, before)
    and every later in turn + 1..after.history.size { after.history[later].trader != :you }
}

// For all that you have asked and seen, the resident might have this taste.
spec fn might_have(market: Market, resident: Resident, taste: Taste) -> Bool {
  is_told = rules.did_ask(market.board, :you, resident)
  (if is_told { taste == market.taste(resident) } else { all_tastes.has(taste) })
    and every event in market.board.history { rules.is_in_character(event.deed, resident, taste) }
}

// The move is an offer that the resident would really refuse, and you can tell that they would.
spec fn is_futile(market: Market, move: Move) -> Bool {
  held = rules.hand(market.board, :you) else return false
  (gives, gets) = match move {
    :trade(wanted) => (held, wanted)
    :reserve(wanted, promised) => (promised, wanted)
    :ask(_) | :wait => return false
  }

  market.board.shelves.get(gets) is some(:resident(owner))
    and not market.taste(owner).accepts(gives, gets)
    and every taste: Taste {
      if might_have(market, owner, taste) { not taste.accepts(gives, gets) }
    }
}

// Between lines, the rivals have all had their turns.
pub spec fn Game.awaits_player(self) -> Bool {
  @market.board.mover == :you or not rules.is_running(@market.board)
}

pub fn Game.new(take town: Town) -> Game {
  claim if town.market.board.mover == :you { result.awaits_player() }

  Game { market: town.market, shortcut: town.shortcut }
}

pub fn Game.is_finished(self) -> Bool { @has_quit or @market.board.is_over() }

fn Game.reporter(self) -> Reporter {
  // Your screens are held to the same rule as your rivals' moves.
  claim before Reporter.new(view) { @market.shows(:you, view) }

  Reporter.new(@market.view(:you))
}

const prompt = "Your move?\n"

pub fn Game.opening(self) -> Text {
  reporter = @reporter()
  "\n{reporter.town()}\n{reporter.briefing()}{prompt}"
}

pub fn Game.respond(edit self, line: Str) -> Text {
  require not @is_finished()
  proved require @awaits_player()
  claim @awaits_player()

  // Only retiring, or a move that the rules allow, ever costs a turn.
  claim identical(@market, old @market)
    or command.parse(line, old @market.board) returns :retire
    or (command.parse(line, old @market.board) returns :play(move)
      and rules.is_allowed(old @market.board, move)
      and is_one_turn(move, old @market.board, @market.board))

  // Such a move is always played, unless you know that it would be refused.
  claim if not line.is_blank() and command.parse(line, old @market.board) returns :play(move) {
    if rules.is_allowed(old @market.board, move) and not is_futile(old @market, move) {
      is_one_turn(move, old @market.board, @market.board)
    }
  }

  // No line but `quit` leaves the game before the race is over.
  claim if @has_quit { command.parse(line, old @market.board) returns :quit }

  // After retiring you only watch, and end the race with what you hold now.
  claim if not line.is_blank() and command.parse(line, old @market.board) returns :retire {
    not rules.is_running(@market.board)
      and rules.hand(@market.board, :you) == rules.hand(old @market.board, :you)
  }

  // Nothing in the game comes between you and what you have reserved.
  claim if not line.is_blank()
      and command.parse(line, old @market.board) returns :play(:trade(wanted)) {
    if rules.may_collect(old @market.board, wanted) { rules.hand(@market.board, :you) == wanted }
  }

  if line.is_blank() { return prompt }
  order = command.parse(line, @market.board) catch confusion {
    return paragraph(story.explain_confusion(confusion)) + prompt
  }

  match order {
    :play(move) => @take_turn(move)
    :look_at_item(item) => @reporter().item(item) + prompt
    :look_at_resident(resident) => @reporter().resident(resident) + prompt
    :look_at_peddler => @reporter().peddler() + prompt
    :look_at_rival(trader) => @reporter().rival(trader) + prompt
    :town => @reporter().town() + prompt
    :notes => @reporter().notes() + prompt
    :help => story.help + prompt
    :retire => @retire()
    :quit => {
      @has_quit = true
      "You leave town.\n"
    }
  }
}

fn Game.take_turn(edit self, move: Move) -> Text {
  proved require @market.board.mover == :you
  claim @awaits_player()
  claim if rules.is_allowed(old @market.board, move) {
    is_one_turn(move, old @market.board, @market.board)
      or (is_futile(old @market, move) and identical(@market, old @market))
  } else {
    identical(@market, old @market)
  }

  claim if move is :trade(wanted) and rules.may_collect(old @market.board, wanted) {
    rules.hand(@market.board, :you) == wanted
  }

  reasons = @reasons_to_stay_home(move)
  if not reasons.is_empty() { return paragraph(reasons.join(" ")) + prompt }

  var text = "\n{@play(move)}"
  if move is :ask(resident) { text += @reporter().resident(resident) }
  text += @play_rivals()
  if @market.board.is_over() {
    text + @ending()
  } else {
    "{text}\n{@reporter().briefing()}{prompt}"
  }
}

// Spares the player a turn on a move that's forbidden, or that their own notes show would fail.
// Returns the reasons in the order that they're told. A move that has none is played.
fn Game.reasons_to_stay_home(self, move: Move) -> List<Text> {
  proved require @market.board.mover == :you
  claim if rules.is_allowed(@market.board, move) {
    result.is_empty() or is_futile(@market, move)
  } else {
    not result.is_empty()
  }

  obstacle = @market.board.obstacle(move)
  offense = @market.board.objection_to_haggling(move)

  // Together they're the referee's objection, which is proved to follow the rules.
  prove @market.board.objection(move) == (obstacle else offense)

  // An obstacle alone is reason enough. But whoever is told to ask first must hear if it's no use.
  refusal = if obstacle is none or offense is not none { @known_refusal(move) } else { none }

  var reasons = List<Text>()
  if obstacle is some(objection) { reasons.push(story.explain_objection(objection)) }
  if offense is some(objection) { reasons.push(story.explain_objection(objection)) }
  if refusal is some(deal) { reasons.push(story.explain_known_refusal(deal)) }
  reasons
}

// Returns the deal that the move proposes, if the player's own notes show that it would be refused.
fn Game.known_refusal(self, move: Move) -> Deal? {
  proved require @market.board.mover == :you
  claim if result?.keeper is some(:resident(_)) { is_futile(@market, move) }

  deal = try @market.board.proposal(move)
  if @reporter().odds(deal.gives, deal.gets).is_hopeless() { deal } else { none }
}

fn Game.play(edit self, move: Move) -> Text {
  event = @market.play(move) catch _ { panic("only a move with no objection is played") }
  if event.refuser_of(:you) is some(resident) and @market.board.has_offended(:you, resident) {
    return story.tell(event) + story.offense(resident)
  }

  story.tell(event)
}

// Plays on until it's the player's turn again, or the race is over.
fn Game.play_rivals(edit self) -> Text {
  claim @awaits_player()
  claim rules.hand(@market.board, :you) == rules.hand(old @market.board, :you)
  claim every turn in (old @market.board.history).size..@market.board.history.size {
    @market.board.history[turn].trader != :you
  }

  var text = ""
  while @market.board.mover != :you and not @market.board.is_over() { text += @play_rival() }

  text
}

fn Game.rival_move(self) -> Move { rival.decide(@market.view(@market.board.mover)) }

fn Game.play_rival(edit self) -> Text {
  move = @rival_move()
  is_pounce = move is :trade(item) | :reserve(item, _) and @reporter().seems_wanted(item)
  warning = if is_pounce { story.pounce(@market.board.mover) } else { "" }
  warning + @play(move)
}

fn Game.retire(edit self) -> Text {
  proved require @awaits_player()
  claim not rules.is_running(@market.board)
  claim rules.hand(@market.board, :you) == rules.hand(old @market.board, :you)

  var text = "\nYou settle down by the fountain to watch.\n"
  while not @market.board.is_over() {
    // So the turn that's spent on waiting is always yours.
    invariant @awaits_player()
    invariant rules.hand(@market.board, :you) == rules.hand(old @market.board, :you)

    text += "\n== {round_name(@market.board.round)} ==\n"
    _ = @play(:wait)
    text += @play_rivals()
  }

  text + @ending()
}

fn Game.ending(self) -> Text { ending.tell(@market.board, @shortcut) }
