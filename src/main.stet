// From Paper Clip to House: a barter race, played a line at a time.
import cli
import io
import ./game { Game }
import ./guarantees  // A release proves only the modules that are imported.
import ./market { Market }
import ./report { Reporter }
import ./rival
import ./rules
import ./story
import ./town

// Every move that a rival makes is the one that it chooses from its own view, and nothing else.
claim before Market.play(market, move) {
  market.board.mover == :you
    or (last rival.decide(view) returned chosen
      and chosen == move
      and market.shows(market.board.mover, view))
}

// Your screens all come from the one function that's proved to give them your view.
claim never uses Reporter.new except [Game.reporter]

// The only other view that's taken is a rival's, by a function that returns nothing but a move.
claim never uses Market.view except [Game.reporter, Game.rival_move]

// A forbidden move of yours is turned back before the referee sees it, which would crash the game.
claim before Market.play(market, move) {
  market.board.mover != :you or rules.is_allowed(market.board, move)
}

// Swap your way from a paper clip to a house, before your rivals do.
data Options {
  town: Int?,                   // play town number N, in place of a random one
  rivals: town.RivalCount = 2,  // race against N computer traders
}

Options is cli.Cli { town as "--town N", rivals as "--rivals N" }

// A random town's number is short enough to remember.
const random_towns = 1_000_000

fn play(seed: Int, rivals: town.RivalCount) {
  var game = Game.new(town.generate(seed, rivals))
  io.write_stdout(story.introduction(seed) + game.opening())

  var input = io.stdin()
  while not game.is_finished() {
    // So a line that you type is never played as a rival's move.
    invariant game.awaits_player()

    line = input.read_line() else copy "quit".bytes
    io.write_stdout(game.respond(line.utf8_lossy()))
  }
}

fn main() -> u8 {
  options = cli.read<Options>("paperclip") catch e { return cli.report(e) }
  seed = options.town else Random.below(random_towns)
  play(seed, options.rivals) catch e { return io.report(1, "paperclip: {e}") }
  0
}
