// Who Put That Up There: a game of river dolphins, borrowed kettles and high water.
import cli
import io
import ./game { Game }
import ./session

// Lead a pod of river dolphins through seven floods. Say 'help' in the game for its rules.
data Options {
  seed: Int?,  // play river number N again
}

Options is cli.Cli { seed as "--seed N" }

fn main() -> u8 {
  options = cli.read<Options>("who-put-that-up-there") catch e { return cli.report(e) }
  seed = options.seed else Random.below(1_000_000)
  var game = Game.new(seed), input = io.stdin()
  Console.print(session.opening(game, seed).text())
  loop {
    Console.print("\n{session.prompt(game)}")
    typed = input.read_line() catch e { return io.report(1, "can't read your orders: {e}") }
    reply = session.respond(edit game, if typed is some(line) { line.utf8_lossy() } else { "quit" })
    for line in reply.page.lines { Console.print(line) }
    if reply.is_last { return 0 }
  }
}
