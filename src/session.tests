// What any typed line gets: its refusal or its plan, and the end of the game.
import random
import ./loot
import ./fixtures { entries, likely_line, say, say_or_fail }

test "a slip anywhere in a line cancels all of it" {
  var game = Game.new(1)
  reply = respond(edit game, each("p kettle, p moon, go", "p kettle, w boots fig, go", "go, go"))
  expect reply.was_refused and reply.page.lines.last() == "Nothing on that line was done."
  expect game.season == Game.new(1).season
}

test "a refused line says what was wrong with it, and changes nothing" {
  (line, words) = each(
    ("pinch flag", "The camp has no flag to pinch. Try 'ledger'."),
    (
      "wedge boots fig",
      "The hoard has no boots yet. A thing is pinched or fetched one week, and wedged in a later one.",
    ),
    ("fetch boots", "No tree has the boots at the waterline, and dolphins can't climb."),
    ("rosa pinch kettle", "Pipa is seeing to the kettle. Say 'pipa fish' first."),
    ("pinch moon", "The expedition owns nothing called 'moon'. Try 'ledger'."),
    ("wedge boots oak", "There's no tree called 'oak'. Choose fig, rubber or kapok."),
    ("goo", "The pod doesn't know 'goo'. Try 'help'."),
    ("leav", "The pod doesn't know 'leav'. Try 'help'."),
    ("go on", "Say it like this: go."),
    ("tuca", "Say it like this: tuca fish, pinch, wedge or fetch."),
    ("fish", "Say it like this: DOLPHIN fish."),
    ("pinch the", "Say it like this: pinch THING."),
    (
      "xxxxxxxxxxxxxxxxxxxxxxxxxxxxxx",
      "The pod doesn't know 'xxxxxxxxxxxxxxxxxxxxxxxx...'. Try 'help'.",
    ),
  )

  var game = Game.new(1)
  _ = say(edit game, "pinch kettle")
  before = game.season
  reply = respond(edit game, line)
  expect reply.was_refused and reply.page.lines.join(" ") == words
  expect game.season == before
}

test "a taken fork, a pond and a closed channel are each given as the reason for a refusal" {
  var game = Game.new(1)
  _ = say_or_fail(edit game, ["Pinch the KETTLE, pinch the boots, g", "g", "g"])
  expect say(edit game, "wedge kettle fig, wedge boots fig")
    == ["The fig's fork at this height is taken by the kettle.", "Nothing on that line was done."]

  _ = say_or_fail(edit game, ["Rosa wedge the kettle up in the kapok, go"])
  expect say(edit game, "rosa fish") == ["Rosa is in a pond for the rest of the year."]
  expect say(edit game, "wedge boots kapok")
    == ["Nobody can reach the kapok, since the Needle has closed."]
}

test "'pod' and 'ledger' show no plan, though an order before them is taken" {
  var game = Game.new(3), idle = Game.new(3)
  query = each("pod", "ledger")
  expect say(edit game, "pinch kettle, {query}") == say(edit idle, query)
  expect not say(edit game, query).has("That leaves 7 fish.")
  expect say(edit game, "") == [
    "Bolha fishes, for 3",
    "Pipa tries for the kettle, at 9 in 10",
    "Tuca fishes, for 2",
    "Rosa fishes, for 2",
    "That leaves 7 fish.",
  ]
}

test "an empty line shows the plan, and takes no time" {
  var game = Game.new(1)
  expect respond(edit game, "").page.lines[0] == "  Bolha fishes, for 3"
  expect game.season.week == 1
}

test "in a dry season, an empty line shows no plan, and an order is refused" {
  var game = Game.new(3)
  _ = say(edit game, "pinch kettle, leave")
  expect respond(edit game, "").page.lines == ["The pod waits in the river, giggling."]

  dry = "The forest is dry, and dolphins can't walk."
  expect respond(edit game, "pinch boots").page.lines == [dry]
  expect respond(edit game, "rosa fish, go").page.lines == [dry, "Nothing on that line was done."]
  expect say(edit game, "ledger")[0] == "kettle*** in the hoard, under a sunken log"
}

test "'quit' ends the game with the glee so far, unless something follows it" {
  var game = Game.new(3)
  _ = say_or_fail(edit game, ["pinch kettle, go", "wait 5", "wedge kettle kapok, leave"])
  refused = respond(edit game, "quit, go")
  expect not refused.is_last
  expect refused.page.lines == [
    "Nothing can follow 'go', 'wait', 'leave' or 'quit' on the same line.",
    "Nothing on that line was done.",
  ]

  last = respond(edit game, "quit")
  expect last.is_last
  expect last.page.lines == ["The pod slips away downriver with 300 glee, admitting nothing."]
}

test "leaving ends a flood, and the seventh ends the game" {
  var game = Game.new(1)
  for flood in 1..=7 {
    expect respond(edit game, "leave").is_last == (flood == 7)
    expect game.is_dry() and game.flood == flood
    expect respond(edit game, "pinch kettle").was_refused
    if flood < 7 {
      expect respond(edit game, "go").page.text().contains("week 1:")
    }
  }
}

test "a whole game fits the terminal, and ends with the expedition going home" {
  seed = each(0..8)
  var game = Game.new(seed), rng = random.stream(seed, 1)
  loop {
    reply = respond(edit game, likely_line(game, edit rng))
    expect not reply.page.lines.is_empty()
    expect reply.page.lines.all(line => line.size <= page.width)
    expect reply.page.text().contains("THE EXPEDITION GOES HOME") == reply.is_last
    if reply.is_last { break }
  }

  expect game.is_over() and game.glee > 0
}

test "nothing that's printed in the last flood looks forward to another" (seed: Int) {
  var game = Game.new(seed), rng = random.stream(seed, 1)
  while not game.is_over() {
    reply = respond(edit game, likely_line(game, edit rng))
    if game.flood < loot.floods { continue }
    words = entries(reply.page).join(" ").lower_ascii()
    expect not ["next flood", "next year"].any(promise => words.contains(promise))
  }
}
