// Games in which the player shortens the names of things.
import random
import ./fixtures { say }
import ./game { Game }
import ./loot { Loot }
import ./page { listed }

test "things that haven't arrived don't spoil a short name" {
  var game = Game.new(3)
  expect say(edit game, "pinch h").has("Pipa tries for the helmet, at 8 in 10")
  expect say(edit game, "p b, go").has("Hoard: helmet** boots*")
  expect say(edit game, "pinch t") == ["The expedition owns nothing called 't'. Try 'ledger'."]
  expect say(edit game, "pinch ha") == ["The camp has no harmonium to pinch. Try 'ledger'."]
  expect say(edit game, "w b k").has("Tuca wedges the boots in the kapok, for 24 glee")
}

test "a short name is in doubt once a second thing that fits it has arrived" {
  var game = Game.new(3)
  _ = say(edit game, "leave")
  expect say(edit game, "leave")[1].starts_with("=== Flood 2 of 7, week 1: ")
  expect say(edit game, "pinch m").has("Pipa tries for the marmalade, at 10 in 10")
  expect say(edit game, "pinch t") == ["'t' could be theodolite or trousers."]

  for line in ["leave", "go"] { _ = say(edit game, line) }
  expect say(edit game, "pinch m") == ["'m' could be marmalade or monocle."]
  expect say(edit game, "pinch b") == ["'b' could be boots or bathtub."]
}

// What this word may mean, going by what 'ledger' prints.
fn meanings(word: Str, listing: [Text]) -> List<Text> {
  shown = listing.map(line => "{line.cut('*').0}").filter(name => name.starts_with(word))
  if not shown.is_empty() { return shown }
  to_come = Loot.all.map(item => "{item.name}").filter(name => name.starts_with(word))
  if to_come.size == 1 { to_come } else { [] }
}

// The start of any thing's name. Half are one letter, since those fit the most things.
fn draw_start(edit rng: random.Rng) -> Text {
  name = Loot.all[rng.below(loot.count)].name
  name[..if rng.below(2) == 0 { 1 } else { rng.between(2, name.size) }]
}

// The orders that are taken get played, so things are named in the hoard, in trees and adrift too.
test "in whole games, the start of a name means what the ledger says that it does" (seed: Int) {
  var game = Game.new(seed), rng = random.stream(seed, 1)
  while not game.is_over() {
    listing = say(edit game, "ledger")
    for _ in 0..6 {
      word = draw_start(edit rng)
      if word == "the" { continue }  // That one is a skipped word.
      (verb, tree) = [("pinch", ""), ("wedge", "fig"), ("fetch", "")][rng.below(3)]
      var twin = copy game
      expected: List<Text> = match meanings(word, listing) {
        [] => ["The expedition owns nothing called '{word}'. Try 'ledger'."]
        [name] => say(edit twin, "{verb} {name} {tree}")
        names => ["'{word}' could be {listed(names, "or")}."]
      }

      expect say(edit game, "{verb} {word} {tree}") == expected
      expect game.season == twin.season
    }

    _ = say(edit game, "go")
  }
}
