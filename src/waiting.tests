// Games in which the player waits for the water.
import ./fixtures { entries }
import ./game { Game }
import ./page { Page }
import ./session { respond }

// A new game, after these lines.
fn game_after(seed: Int, lines: [Text]) -> Game {
  var game = Game.new(seed)
  for line in lines { expect not respond(edit game, line).was_refused }
  game
}

// What a page says before its first screen, and then that screen's title.
fn news_and_title(page: Page) -> List<Text> {
  lines = entries(page).filter(line => line != "")
  title = lines.find_where(line => line.starts_with("===")) else panic("no screen")
  lines[..=title].map(line => "{line.trim_chars(ascii_set("= "))}")
}

test "waiting prints nothing but the screen where it stops" {
  var game = Game.new(3), patient = game_after(3, ["go"])
  reply = respond(edit game, "wait 4")
  expect news_and_title(reply.page) == ["Flood 1 of 7, week 3: water at 4 m"]
  expect reply.page.lines == respond(edit patient, "go").page.lines
}

test "there's nothing to wait for in water that's high enough, falling or gone" {
  (before, line) =
    each(("wait 4", "wait 4"), ("wait 4", "wait 3"), ("wait 15", "wait 15"), ("leave", "wait 1"))

  var game = game_after(3, [before])
  was = game.season
  expect respond(edit game, line).page.lines == ["There's nothing to wait for."]
  expect game.season == was
}

test "a river with no chance of rising can still be waited on, for the week when it turns" {
  var game = game_after(8, ["wait 14"])
  expect game.season.river.chance_of_rise() == 0
  expect news_and_title(respond(edit game, "wait 15").page)
    == ["- The Sleeve closes.", "- The Needle closes.", "Flood 1 of 7, week 10: water at 13 m"]
}

// The Needle had a warning in week 5 too, and so did the Sleeve in week 6, but those came to
// nothing.
test "a channel that closes in a week with no screen still gives that week's warning" {
  var game = Game.new(3)
  expect news_and_title(respond(edit game, "pinch kettle, wait 15").page) == [
    "- Pipa pinches the kettle, and leaves a wet leaf as a receipt.",
    "WARNING: 8 in 10 that the Needle closes this week, on anyone at the kapok. Driftwood is knocking in the Needle.",
    "- The Needle closes.",
    "Flood 1 of 7, week 7: water at 8 m",
  ]
}

test "a warning that was on the last screen isn't printed again" {
  var game = game_after(3, ["wait 9"])
  expect news_and_title(respond(edit game, "wait 15").page)
    == ["- The Needle closes.", "Flood 1 of 7, week 7: water at 8 m"]
}
