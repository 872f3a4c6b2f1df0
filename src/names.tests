// Games in which the player shortens the names of things.
import ./fixtures { entries }
import ./game { Game }
import ./session { respond }

fn say(edit game: Game, line: Str) -> List<Text> { entries(respond(edit game, line).page) }

test "things that haven't arrived don't spoil a short name" {
  var game = Game.new(3)
  expect say(edit game, "pinch h").has("Pipa tries for the helmet, at 8 in 10")
  expect say(edit game, "p b, go").has("Hoard: helmet** boots*")
  expect say(edit game, "pinch t") == ["The expedition owns nothing called 't'. Try 'ledger'."]
  expect say(edit game, "pinch ha") == ["The camp has no harmonium to pinch. Try 'ledger'."]
  expect say(edit game, "w b k").has("Tuca wedges the boots in the kapok, for 24 glee")
}

test "a short name is in doubt once a second thing that fits it has arrived" {
  var game = Game.new(3)
  _ = say(edit game, "leave")
  expect say(edit game, "leave")[1].starts_with("=== Flood 2 of 7, week 1: ")
  expect say(edit game, "pinch m").has("Pipa tries for the marmalade, at 10 in 10")
  expect say(edit game, "pinch t") == ["'t' could be theodolite or trousers."]

  for line in ["leave", "go"] { _ = say(edit game, line) }
  expect say(edit game, "pinch m") == ["'m' could be marmalade or monocle."]
  expect say(edit game, "pinch b") == ["'b' could be boots or bathtub."]
}
