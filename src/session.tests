import ./fixtures { season_at, unlucky }

test "orders go to the best free dolphins, until none is left" {
  var game = Game.new(1)
  reply = respond(edit game, "p kettle, p helmet, p boots, p umbrella")
  expect reply.page.text().contains("Pipa  tries for the kettle, at 9 in 10")
  expect Dolphin.all.map(dolphin => game.season.task(dolphin))
    == [:pinch(:umbrella), :pinch(:kettle), :pinch(:boots), :pinch(:helmet)]
  expect respond(edit game, "p flag").page.text().starts_with("Nobody is free.")
}

test "Tuca wedges when it's safe, and Rosa when it isn't" {
  var now = season_at(5, [:kettle, :boots])
  expect volunteer(now, :wedge(:kettle, :rubber)) == :tuca
  expect volunteer(now, :wedge(:kettle, :kapok)) == :rosa

  now.assign(:rosa, :wedge(:kettle, :kapok))
  expect volunteer(now, :wedge(:kettle, :fig)) == :rosa
  _ = now.play_week(unlucky)
  expect volunteer(now, :wedge(:boots, :rubber)) == :pipa
}

test "a slip anywhere in a line cancels all of it" {
  var game = Game.new(1)
  reply = respond(edit game, each("p kettle, p moon, go", "p kettle, w boots fig, go", "go, go"))
  expect reply.was_refused and reply.page.lines.last() == "Nothing on that line was done."
  expect game.season == Game.new(1).season
}

test "an empty line shows the plan, and takes no time" {
  var game = Game.new(1)
  expect respond(edit game, "").page.lines[0] == "  Bolha fishes, for 3"
  expect game.season.week == 1
}

test "leaving ends a flood, and the seventh ends the game" {
  var game = Game.new(1)
  for flood in 1..=7 {
    expect respond(edit game, "leave").is_last == (flood == 7)
    expect game.is_dry() and game.flood == flood
    expect respond(edit game, "pinch kettle").was_refused
    if flood < 7 {
      expect respond(edit game, "go").page.text().contains("week 1:")
    }
  }
}
