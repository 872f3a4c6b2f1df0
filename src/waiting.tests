// Games in which the player skips weeks, by 'wait' or by 'leave'.
import random
import ./fixtures { entries, likely_line, say, say_or_fail, water_level }
import ./session { opening, respond }

// What a page says before its first screen, and then that screen's title.
fn news_and_title(page: Page) -> List<Text> {
  lines = entries(page).filter(line => line != "")
  title = lines.find_where(line => line.starts_with("===")) else panic("no screen")
  lines[..=title].map(line => "{line.trim_chars(ascii_set("= "))}")
}

test "waiting prints nothing but the screen where it stops" {
  var game = Game.new(3), patient = Game.new(3)
  _ = say_or_fail(edit patient, ["go"])
  reply = respond(edit game, "wait 4")
  expect news_and_title(reply.page) == ["Flood 1 of 7, week 3: water at 4 m"]
  expect reply.page.lines == respond(edit patient, "go").page.lines
}

test "there's nothing to wait for in water that's high enough, falling or gone" {
  (before, line) =
    each(("wait 4", "wait 4"), ("wait 4", "wait 3"), ("wait 15", "wait 15"), ("leave", "wait 1"))

  var game = Game.new(3)
  _ = say_or_fail(edit game, [before])
  was = game.season
  expect respond(edit game, line).page.lines == ["There's nothing to wait for."]
  expect game.season == was
}

test "there's nothing to wait for at a certain crest, though 'go' still plays it" {
  var game = Game.new(8)
  _ = say_or_fail(edit game, ["wait 14"])
  expect game.season.river.chance_of_rise() == 0
  expect respond(edit game, "wait 15").page.lines == ["There's nothing to wait for."]
  expect respond(edit game, "pinch kettle, wait 15").page.lines
    == ["There's nothing to wait for.", "Nothing on that line was done."]

  expect news_and_title(respond(edit game, "go").page)
    == ["- The Sleeve closes.", "- The Needle closes.", "Flood 1 of 7, week 10: water at 13 m"]
}

test "a wait stops at a certain crest, in time to wedge there" {
  var game = Game.new(8)
  screen = respond(edit game, "pinch boots, wait 15").page
  expect news_and_title(screen) == [
    "- Pipa pinches the boots, and leaves a wet leaf as a receipt.",
    "Flood 1 of 7, week 9: water at 14 m",
  ]

  expect entries(screen).has("River: 0 in 10 that it climbs. This is the crest.")
  expect say(edit game, "wedge boots kapok")[3]
    == "Rosa wedges the boots in the kapok, for 588 glee - 9 in 10 of a pond, costing 10%"
}

// The Needle had a warning in week 5 too, and so did the Sleeve in week 6, but those came to
// nothing.
test "a channel that closes in a week with no screen still gives that week's warning" {
  var game = Game.new(3)
  expect news_and_title(respond(edit game, "pinch kettle, wait 15").page) == [
    "- Pipa pinches the kettle, and leaves a wet leaf as a receipt.",
    "WARNING: 8 in 10 that the Needle closes this week, on anyone at the kapok. Driftwood is knocking in the Needle.",
    "- The Needle closes.",
    "Flood 1 of 7, week 7: water at 8 m",
  ]
}

test "a warning that was on the last screen isn't printed again" {
  var game = Game.new(3)
  _ = say_or_fail(edit game, ["wait 9"])
  expect news_and_title(respond(edit game, "wait 15").page)
    == ["- The Needle closes.", "Flood 1 of 7, week 7: water at 8 m"]
}

test "orders are played first, and the pod is free again where the wait stops" {
  var game = Game.new(3)
  expect news_and_title(respond(edit game, "pinch kettle, wait 3").page) == [
    "- Pipa pinches the kettle, and leaves a wet leaf as a receipt.",
    "Flood 1 of 7, week 3: water at 4 m",
  ]

  expect say(edit game, "wedge kettle kapok") == [
    "Bolha fishes, for 3",
    "Pipa fishes, for 2",
    "Tuca wedges the kettle in the kapok, for 192 glee",
    "Rosa fishes, for 2",
    "That leaves 10 fish.",
  ]
}

test "a rise of 2 m can pass the height, which ends the wait" {
  var game = Game.new(4)
  expect news_and_title(respond(edit game, "wait 2").page) == ["Flood 1 of 7, week 2: water at 3 m"]
  expect respond(edit game, "wait 3").page.lines == ["There's nothing to wait for."]
}

test "a river that turns ends the wait, and quietly if no channel closes" {
  var game = Game.new(19)
  screen = respond(edit game, "pinch kettle, wait 15").page
  expect news_and_title(screen) == [
    "- Pipa pinches the kettle, and leaves a wet leaf as a receipt.",
    "Flood 1 of 7, week 6: water at 4 m",
  ]

  expect entries(screen).has("River: Falling, from a crest of 5 m. Two weeks are left.")
  expect respond(edit game, "wait 15").page.lines == ["There's nothing to wait for."]
}

test "a refused wait says why, and leaves the week's orders alone" {
  usage = "Say it like this: wait HEIGHT, from 1 to 15."
  not_last = "Nothing can follow 'go', 'wait', 'leave' or 'quit' on the same line."
  (line, words) = each(
    ("wait", usage),
    ("wait 0", usage),
    ("wait 16", usage),
    ("wait high", usage),
    ("rosa wait 5", usage),
    ("wait 1", "There's nothing to wait for."),
    ("pinch kettle, wait 1", "There's nothing to wait for.\nNothing on that line was done."),
    ("wait 5, go", "{not_last}\nNothing on that line was done."),
    ("go, wait 5", "{not_last}\nNothing on that line was done."),
  )

  var game = Game.new(3)
  _ = say_or_fail(edit game, ["rosa fish"])
  before = game.season
  expect respond(edit game, line).page.text() == words
  expect game.season == before
}

test "an old stash floats during a wait, and no wait starts the rains" {
  var game = Game.new(3)
  _ = say_or_fail(edit game, ["pinch kettle, pinch boots, go", "wedge kettle fig, wait 4", "leave"])
  expect respond(edit game, "wait 5").page.lines == ["There's nothing to wait for."]
  _ = say(edit game, "go")
  expect news_and_title(respond(edit game, "pinch trousers, wait 4").page) == [
    "- Pipa pinches the trousers without breaking eye contact.",
    "- The river floats the kettle loose, and off toward the camp.",
    "Flood 2 of 7, week 4: water at 4 m",
  ]

  expect say(edit game, "ledger")[0] == "kettle*** adrift, and can't be pinched again this year"
}

test "a wait doesn't stop for a stash that could have been fetched" {
  var game = Game.new(3)
  _ = say_or_fail(edit game, ["pinch kettle, go", "go", "go", "wedge kettle kapok", "leave", "go"])
  expect news_and_title(respond(edit game, "wait 7").page)[0]
    == "- The river floats the kettle loose, and off toward the camp."
}

test "orders from earlier lines are played, and the hunger that they bring is waited out" {
  var game = Game.new(3)
  _ = say_or_fail(edit game, [
    "pinch kettle, pinch umbrella, pinch helmet, pinch boots, go",
    "w kettle kapok, w helmet rubber, w boots fig",
  ])

  screen = respond(edit game, "wait 5").page
  expect news_and_title(screen) == [
    "- Pipa wedges the boots in the fig, and wipes off the finprints.",
    "- Tuca wedges the kettle in the kapok at a devastating angle.",
    "- Rosa wedges the helmet in the rubber the way it was done in her day.",
    "- There isn't enough supper. Words are clicked that can't be taken back.",
    "Flood 1 of 7, week 4: water at 5 m",
  ]

  expect entries(screen).has("Fish: 5 in the larder. Each dolphin eats 1, and a fisher catches 2.")
}

// Waits the slow way, by reading each screen and saying 'go', and returns what 'wait' should print.
fn go_until(edit game: Game, height: Int) -> List<Text> {
  var screen = respond(edit game, "look").page, printed = List<Text>(), weeks = 0
  while screen.text().contains("in 10 that it climbs to ") and water_level(screen) < height {
    next = respond(edit game, "go").page
    for name in ["Sleeve", "Needle"] {
      if weeks == 0 or not entries(next).has("- The {name} closes.") { continue }
      warning =
        entries(screen).first_where(line => line.starts_with("WARNING: ") and line.contains(name))
      printed.push(warning else panic("the {name} gave no warning"))
    }

    printed.extend(entries(next).split_where(line => line == "")[0])
    screen = next
    weeks += 1
  }

  if weeks == 0 { return ["There's nothing to wait for."] }
  last = entries(screen)
  printed + last[(last.find("") else panic("no screen"))..]
}

test "in whole games, 'wait' does and prints what saying 'go' for each week would" (seed: Int) {
  var hasty = Game.new(seed), patient = Game.new(seed), rng = random.stream(seed, 1)
  while not hasty.is_over() {
    if rng.below(6) == 0 {
      height = rng.between(1, 15)
      expect say(edit hasty, "wait {height}") == go_until(edit patient, height)
    } else {
      line = likely_line(hasty, edit rng)
      expect respond(edit hasty, line).page.lines == respond(edit patient, line).page.lines
    }

    expect (hasty.flood, hasty.season, hasty.glee) == (patient.flood, patient.season, patient.glee)
  }
}

test "'leave' plays the same weeks as 'go', with each one's water, warnings and news" (seed: Int) {
  var patient = Game.new(seed), hasty = Game.new(seed), expected = List<Text>()
  var screen = respond(edit patient, "pinch kettle, go").page
  loop {
    expected.extend(entries(screen).filter(line => line.starts_with("- ")))
    if patient.is_dry() { break }
    now = patient.season
    expected.push("Week {now.week}: the pod fishes, with the water at {now.river.level} m.")
    expected.extend(entries(screen).filter(line => line.starts_with("WARNING: ")))
    screen = respond(edit patient, "go").page
  }

  expect say(edit hasty, "pinch kettle, leave")
      .filter(line => ["- ", "Week ", "WARNING: "].any(start => line.starts_with(start)))
    == expected
  expect (hasty.season, hasty.glee) == (patient.season, patient.glee)
}

test "in a dry season, 'leave' starts the next flood as 'go' does" (seed: Int) {
  var leaver = Game.new(seed), goer = Game.new(seed)
  expect say(edit leaver, "leave") == say(edit goer, "leave")
  expect say(edit leaver, "leave") == say(edit goer, "go")
  expect say(edit leaver, "go") == say(edit goer, "go")
}

test "no channel is said to close without a warning printed that week" (
  seed: Int,
  leaves: Bool,
  waits: Bool,
) {
  var game = Game.new(seed), lines = copy opening(game, seed).lines
  if waits { lines.extend(respond(edit game, "wait 15").page.lines) }
  while not game.is_dry() {
    lines.extend(respond(edit game, if leaves { "leave" } else { "go" }).page.lines)
  }

  for name in ["Sleeve", "Needle"] {
    closing = lines.find("  - The {name} closes.") else panic("every channel closes in the end")
    week =
      lines[..closing].find_last_where(line => line.starts_with("Week") or line.starts_with("==="))
    expect lines[(week else 0)..closing].any(line => {
      line.starts_with("WARNING") and line.contains("{name} closes")
    })
  }
}
