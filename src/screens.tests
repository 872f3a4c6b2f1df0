// Examples of what the screens say: the signs, the warnings, the plan, the Loose lines, the
// accounts and the score. reader.tests checks the screens in random games.
import ./fixtures {
  lucky, printed, river_1661_lines, say, say_or_fail, season_at, second_season_at, stores, unlucky,
  water_at, water_showing,
}

test "the signs are the river's own, and give the odds and the height of its rise" {
  (ants, ant_words, chances) = each(
    (Ants.marching, "The ants are marching upward in good order.", [7, 8, 9]),
    (Ants.dithering, "The ants are dithering, and holding meetings.", [4, 5, 6]),
    (Ants.descending, "The ants have started carrying the furniture back down.", [1, 2, 3]),
  )

  (thunder, thunder_words, height) = each(
    (Thunder.silent, "No thunder upstream.", 7),
    (Thunder.muttering, "Thunder mutters upstream.", 7),
    (Thunder.booming, "Thunder booms upstream.", 8),
  )

  expect printed((edit page) => signs(edit page, water_showing(6, ants, thunder))) == [
    "Signs: {ant_words} {thunder_words}",
    "River: {chances[Int(thunder)]} in 10 that it climbs to {height} m. If not, this is the crest.",
  ]
}

test "a stampede promises a rise, and a picnic rules one out" {
  expect printed((edit page) => signs(edit page, water_showing(3, :stampeding, :booming))) == [
    "Signs: The ants are stampeding up the trunks with their eggs. Thunder booms upstream.",
    "River: 10 in 10 that it climbs to 5 m.",
  ]

  expect printed((edit page) => signs(edit page, water_showing(14, :picnicking, :silent))) == [
    "Signs: The ants are having a picnic. No thunder upstream.",
    "River: 0 in 10 that it climbs. This is the crest.",
  ]
}

test "a falling river counts down its weeks" {
  var water = water_at(6)
  water.flow(unlucky.weather)
  expect printed((edit page) => signs(edit page, water))
    == ["River: Falling, from a crest of 6 m. Two weeks are left."]

  water.flow(unlucky.weather)
  expect printed((edit page) => signs(edit page, water))
    == ["River: Falling, from a crest of 6 m. This is the last week."]

  water.flow(unlucky.weather)
  expect water.stage == :dry
}

test "each warning names its own channel's odds and tree" {
  expect printed((edit page) => warnings(edit page, water_at(4))) == []
  expect printed((edit page) => warnings(edit page, water_showing(6, :descending, :silent))) == [
    "WARNING: 3 in 10 that the Sleeve closes this week, on anyone at the rubber. Mud is showing in the Sleeve.",
    "WARNING: 8 in 10 that the Needle closes this week, on anyone at the kapok. Driftwood is knocking in the Needle.",
  ]
}

test "the camp shows the plain odds, and a raid lowers them for a week" {
  var now = season_at(1, [:umbrella])
  now.assign(:pipa, :pinch(:boots))
  expect printed((edit page) => belongings(edit page, now))
    == ["Camp: kettle***(7) helmet**(6) boots*(9) - odds in 10. Pipa adds 2.", "Hoard: umbrella**"]

  _ = now.play_week(lucky)
  expect printed((edit page) => belongings(edit page, now)) == [
    "Camp: kettle***(6) helmet**(5) - odds in 10, lowered by last week's raid. Pipa adds 2.",
    "Hoard: umbrella** boots*",
  ]

  bare = season_at(1, [:kettle, :umbrella, :helmet, :boots])
  expect printed((edit page) => belongings(edit page, bare))[0] == "Camp: Picked clean."
}

test "a week shows the signs, the odds and each warning that the river gives" (seed: Int) {
  var game = Game.new(seed)
  while not game.is_dry() {
    var page = Page.new()
    week(edit page, game)
    water = game.season.river
    if water.stage is :rising(_) {
      expect page.text().contains("River:   {water.chance_of_rise()} in 10 that it climbs")
    }

    for channel in Channel.all {
      match water.warning(channel) {
        some(risk) =>
          expect page.text().contains("WARNING: {risk} in 10 that {channel.title} closes")
        none => expect not page.text().contains("{channel.title} closes")
      }
    }

    _ = game.play_week()
  }
}

test "the plan gives each order's odds, prize and danger" {
  var now = season_at(5, [:kettle]), page = Page.new()
  now.assign(:pipa, :pinch(:helmet))
  now.assign(:tuca, :wedge(:kettle, :kapok))
  plan(edit page, now)
  expect page.lines == [
    "  Bolha fishes, for 3",
    "  Pipa  tries for the helmet, at 8 in 10",
    "  Tuca  wedges the kettle in the kapok, for 300 glee - 5 in 10 of a pond,",
    "        costing 40%",
    "  Rosa  fishes, for 2",
    "  That leaves 5 fish.",
  ]
}

// Sends the whole pod after these things, so that nobody fishes.
fn raid(edit now: Season, targets: [Loot]) {
  for at, dolphin in Dolphin.all { now.assign(dolphin, :pinch(targets[at])) }
}

test "a short supper in a flood's last week isn't said to cost a week" {
  var water = water_at(5)
  water.flow(unlucky.weather)
  var now = Season.new(water, stores([]))
  raid(edit now, [:kettle, :umbrella, :helmet, :boots])
  _ = now.play_week(unlucky)
  raid(edit now, [:kettle, :umbrella, :helmet, :boots])
  expect now.river.stage == :draining
  expect printed((edit page) => plan(edit page, now)).last()
    == "That's 4 fish short, but in the last week it costs nothing."
}

test "an old triumph at the waterline is pointed out" {
  var page = Page.new()
  belongings(edit page, second_season_at(5))
  expect page.lines.last() == "Loose:   A rise would take the kettle, but fetching it risks a pond."
}

test "under any signs, a fetch is urged exactly when no roll would strand the dolphin" {
  ants = each(Ants.stampeding, Ants.marching, Ants.dithering, Ants.descending)
  var book = stores([:kettle])
  book.wedge(:kettle, each(ledger.Tree.all), water_at(5), false)
  book.begin_flood(2)
  now = Season.new(water_showing(5, ants, each(Thunder.all)), book)

  var can_strand = false
  for current in 0..10 {
    var trial = copy now
    trial.assign(:rosa, :fetch(:kettle))
    _ = trial.play_week(season.Luck {
      ..lucky,
      weather: river.Weather { ..lucky.weather, current },
    })

    if trial.pond(:rosa) is not none { can_strand = true }
  }

  expect printed((edit page) => belongings(edit page, now)).last()
    == if can_strand {
      "Loose: A rise would take the kettle, but fetching it risks a pond."
    } else {
      "Loose: Fetch the kettle now, before the river climbs past."
    }
}

test "a pod that's too hungry to fetch isn't told to" {
  var now = second_season_at(3)
  for _ in 0..2 {
    raid(edit now, [:umbrella, :helmet, :theodolite, :trousers])
    _ = now.play_week(unlucky)
  }

  expect now.is_hungry and now.river.level == 5
  expect printed((edit page) => belongings(edit page, now)).last()
    == "Loose: A rise would sweep the kettle away before anyone could reach."
}

test "an old triumph that the river would skip is pointed out, and no other" {
  (level, thunder, notices) =
    each((4, Thunder.booming, 1), (4, Thunder.muttering, 0), (3, Thunder.booming, 0))

  now = Season.new(water_showing(level, :stampeding, thunder), second_season_at(1).ledger)
  expect printed((edit page) => belongings(edit page, now))[2..]
    == List.filled(notices, "Loose: A rise would sweep the kettle away before anyone could reach.")
}

test "nothing is said to be in danger from a river that can't climb" {
  // Booming thunder at 13 m makes it 15 m, and muttering makes it 14 m.
  var last_year = water_showing(13, :dithering, each(Thunder.booming, Thunder.muttering))
  last_year.flow(lucky.weather)
  var book = stores([:kettle])
  book.wedge(:kettle, :kapok, last_year, false)
  book.begin_flood(2)
  now = Season.new(water_showing(14, :picnicking, :booming), book)
  expect printed((edit page) => belongings(edit page, now))
      .filter(line => line.starts_with("Loose"))
    == []
}

fn loose_lines(screen: [Text]) -> List<Text> { screen.filter(line => line.starts_with("Loose: ")) }

test "a fetch isn't urged at 8 in 10 of a pond" {
  var game = Game.new(3)
  _ = say_or_fail(edit game, ["pinch kettle, go", "wait 7", "wedge kettle kapok, leave", "go"])
  expect loose_lines(say(edit game, "wait 7"))
    == ["Loose: A rise would take the kettle, but fetching it risks a pond."]
}

test "a fetch from the fig is urged, though both channels have a warning" {
  wedges = "wedge kettle fig, wedge boots rubber, leave"
  var game = Game.new(3)
  _ = say_or_fail(edit game, ["pinch kettle, pinch boots, go", "wait 7", wedges, "go"])
  expect loose_lines(say(edit game, "wait 7")) == [
    "Loose: Fetch the kettle now, before the river climbs past.",
    "Loose: A rise would take the boots, but fetching it risks a pond.",
  ]
}

test "only its own channel's warning makes a fetch risky, and it's still allowed" {
  var game = Game.new(2)
  _ = say_or_fail(edit game, [
    "pinch kettle, pinch boots, go",
    "wait 5",
    "wedge kettle kapok, wedge boots rubber, leave",
    "go",
  ])
  expect loose_lines(say(edit game, "wait 5")) == [
    "Loose: A rise would take the kettle, but fetching it risks a pond.",
    "Loose: Fetch the boots now, before the river climbs past.",
  ]

  expect say(edit game, "fetch kettle, fetch boots").filter(line => line.contains(" fetches "))
    == ["Pipa fetches the boots", "Rosa fetches the kettle - 1 in 10 of a pond, costing 10%"]
}

test "'look' keeps each Loose line after its fetch has been ordered" {
  var game = Game.new(2)
  _ = say_or_fail(edit game, [
    "pinch kettle, pinch boots, go",
    "wait 5",
    "wedge kettle kapok, wedge boots rubber, leave",
    "go",
  ])

  before = say(edit game, "wait 5")
  after = say(edit game, "fetch kettle, fetch boots, look")
  expect loose_lines(after) == [
    "Loose: A rise would take the kettle, but fetching it risks a pond.",
    "Loose: Fetch the boots now, before the river climbs past.",
  ]

  expect after[..before.size] == before
  expect after[before.size..] == [
    "Bolha fishes, for 3",
    "Pipa fetches the boots",
    "Tuca fishes, for 2",
    "Rosa fetches the kettle - 1 in 10 of a pond, costing 10%",
    "That leaves 10 fish.",
  ]
}

test "a whole game on river 1661 says four times that a fetch risks a pond" {
  var game = Game.new(1661), risky = List<Text>()
  for line in river_1661_lines.lines() {
    words = say_or_fail(edit game, [line])
    if words.cut_text("A rise would take the ").1 is some(rest) { risky.push(rest.cut(',').0) }
  }

  expect risky == ["helmet", "kettle", "kettle", "umbrella"]
}

test "the accounts still list a thing that's adrift" {
  var now = second_season_at(5)
  _ = now.play_week(lucky)
  expect printed((edit page) => accounts(edit page, now))[0]
    == "kettle*** adrift, and can't be pinched again this year"
}

test "in the last flood, what has floated off isn't promised back" {
  var game = Game.new(3)
  for _ in 1..6 { _ = say_or_fail(edit game, ["leave", "go"]) }
  _ = say_or_fail(edit game, ["pinch boots, go", "wedge boots fig, leave", "go", "go", "go", "go"])
  expect game.flood == 7
  expect say(edit game, "ledger")[3] == "boots* adrift, and can't be pinched again this year"
}

test "the accounts list each shipped object once" {
  var page = Page.new()
  accounts(edit page, second_season_at(1))
  expect page.lines == [
    "  kettle***      5 m up the kapok, for 113 glee",
    "  umbrella**     with the expedition",
    "  helmet**       with the expedition",
    "  boots*         in the hoard, under a sunken log",
    "  theodolite***  with the expedition",
    "  trousers**     with the expedition",
    "  marmalade*     with the expedition",
  ]
}

test "a dry season adds up the stashes and the sulks" {
  var game = Game.new(3), page = Page.new()
  game.assign(:pipa, :pinch(:kettle))
  while game.season.river.warning(:needle) is none { _ = game.play_week() }
  _ = game.play_week()
  game.assign(:tuca, :wedge(:kettle, :kapok))
  while not game.is_dry() { _ = game.play_week() }
  dry_season(edit page, game)
  expect page.text().contains("one flipper across its brow")
  expect page.lines.last_items(3) == [
    "   972  kettle, 9 m up the kapok, with a flourish",
    "  -388  Tuca, sulking in a pond",
    "   584  glee this year, and 584 in all",
  ]
}

// A week at 5 m, with a ringleader predicted, the boots and the umbrella low in the fig, and the
// helmet in the hoard. The kettle is in this tree's fork at the waterline, or else in the hoard.
fn ringleader_week(kettle_tree: ledger.Tree?) -> Season {
  var book = stores([:kettle, :umbrella, :helmet, :boots])
  book.wedge(:boots, :fig, water_at(1), false)
  book.wedge(:umbrella, :fig, water_at(2), false)
  if kettle_tree is some(tree) { book.wedge(:kettle, tree, water_at(5), false) }
  Season.new(water_at(5), book, :ringleader)
}

// What the plan says below the dolphins and their supper.
fn stakes(now: Season) -> List<Text> { printed((edit page) => plan(edit page, now))[5..] }

test "the plan says when its orders would prove him right, and they do, whatever the dice" (
  luck: season.Luck,
) {
  var now = ringleader_week(none)
  now.assign(:tuca, :wedge(:helmet, :fig))
  expect stakes(now) == []

  now.assign(:tuca, :wedge(:kettle, :fig))
  expect stakes(now) == ["These orders would prove him right."]
  _ = now.play_week(luck)
  expect now.proves_him_right() and stakes(now) == []
}

test "the plan says when a fetch would spoil his prediction, and not once it's canceled" {
  var now = ringleader_week(:fig)
  now.assign(:rosa, :fetch(:kettle))
  expect stakes(now) == ["These orders would spoil his prediction."]
  now.assign(:rosa, :fish)
  expect stakes(now) == []
}

test "the plan takes the orders together, so a wedge can make up for a fetch" {
  var book = stores([])
  book.begin_flood(3)
  things = Loot.all.filter(item => item.arrives <= 3)
  for item in things { book.pinch(item) }
  for at, item in things[..7] { book.wedge(item, :fig, water_at(at + 1), false) }
  var now = Season.new(water_at(5), book, :survey)
  now.assign(:bolha, :fetch(things[4]))
  expect stakes(now) == ["These orders would spoil his prediction."]
  now.assign(:rosa, :wedge(:flag, :rubber))
  expect stakes(now) == []
}
