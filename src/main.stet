// Who Put That Up There: a game of river dolphins, borrowed kettles and high water.
import ./diagram
import ./game { Game }

fn main() {
  var game = Game.new(Random.below(1_000_000))
  while not game.is_dry() {
    Console.print(diagram.draw(game.season.river, game.season.ledger).join("\n"))
    _ = game.play_week()
  }
}
