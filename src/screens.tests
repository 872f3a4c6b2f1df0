import ./fixtures { season_at, second_season_at }

test "a week shows the signs, the odds and each warning that the river gives" (seed: Int) {
  var game = Game.new(seed)
  while not game.is_dry() {
    var page = Page.new()
    week(edit page, game)
    water = game.season.river
    if water.stage is :rising(_) {
      expect page.text().contains("River:   {water.chance_of_rise()} in 10 that it climbs")
    }

    for channel in Channel.all {
      match water.warning(channel) {
        some(risk) =>
          expect page.text().contains("WARNING: {risk} in 10 that {channel.title} closes")
        none => expect not page.text().contains("{channel.title} closes")
      }
    }

    _ = game.play_week()
  }
}

test "the plan gives each order's odds, prize and danger" {
  var now = season_at(5, [:kettle]), page = Page.new()
  now.assign(:pipa, :pinch(:helmet))
  now.assign(:tuca, :wedge(:kettle, :kapok))
  plan(edit page, now)
  expect page.lines == [
    "  Bolha fishes, for 3",
    "  Pipa  tries for the helmet, at 8 in 10",
    "  Tuca  wedges the kettle in the kapok, for 300 glee - 5 in 10 of a pond,",
    "        costing 40%",
    "  Rosa  fishes, for 2",
    "  That leaves 5 fish.",
  ]
}

test "an old triumph at the waterline is pointed out" {
  var page = Page.new()
  belongings(edit page, second_season_at(5))
  expect page.lines.last() == "Loose:   Fetch the kettle now, before the river climbs past."
}

test "the accounts list each shipped object once" {
  var page = Page.new()
  accounts(edit page, second_season_at(1))
  expect page.lines == [
    "  kettle***      5 m up the kapok, for 113 glee",
    "  umbrella**     with the expedition",
    "  helmet**       with the expedition",
    "  boots*         in the hoard, under a sunken log",
    "  theodolite***  with the expedition",
    "  trousers**     with the expedition",
    "  marmalade*     with the expedition",
  ]
}

test "a dry season adds up the stashes and the sulks" {
  var game = Game.new(3), page = Page.new()
  game.assign(:pipa, :pinch(:kettle))
  while game.season.river.warning(:needle) is none { _ = game.play_week() }
  _ = game.play_week()
  game.assign(:tuca, :wedge(:kettle, :kapok))
  while not game.is_dry() { _ = game.play_week() }
  dry_season(edit page, game)
  expect page.text().contains("one flipper across its brow")
  expect page.lines.last_items(3) == [
    "   972  kettle, 9 m up the kapok, with a flourish",
    "  -388  Tuca, sulking in a pond",
    "   584  glee this year, and 584 in all",
  ]
}
