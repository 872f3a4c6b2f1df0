// Games in which Sir Ambrose predicts something, played a typed line at a time.
import ./fixtures { river_1661_lines, say_or_fail }
import ./game { Game }

// On river 3, this leaves one wedge in the first flood and the rest of the camp in the hoard.
fn second_flood(wedge: Str) -> Game {
  var game = Game.new(3)
  _ = say_or_fail(edit game, [
    "p ket, p boots, go",
    "go",
    "p um, p hel, go",
    "go",
    "go",
    "{wedge}, leave",
    "go",
  ])
  game
}

const ringleader = "a ringleader: a three-star thing above two lesser ones in one tree."
const horizon = "a horizon: three things with equal stars at one height."
const right = "and there it is. Being right has given me a better idea."
const wrong = "and there is none. The forest has made an error."
const not_yet = "Theory: Not yet. For half as much glee again, fresh wedges must show"

test "his first theory predicts a ringleader for the second flood" {
  var game = Game.new(3)
  first = say_or_fail(edit game, ["pinch kettle, go", "go", "go", "wedge kettle kapok, leave"])
  expect not first.contains("Theory:") and not first.contains("I predicted")
  expect first.contains("down there. PREDICTION: Next year I shall find {ringleader} 300 kettle")
  expect say_or_fail(edit game, ["go"])
    .ends_with("{not_yet} {ringleader} Glee: 300 so far, and 150 waiting in the trees.")
}

test "a ringleader wins the prize once, however often you look" {
  var game = second_flood("w hel fig")
  expect say_or_fail(edit game, ["w boots kapok, go", "w um kapok, go", "w ket rubber"])
    .ends_with("That leaves 10 fish.")
  expect say_or_fail(edit game, ["w ket kapok"])
    .ends_with("fish. These orders would prove him right.")
  expect say_or_fail(edit game, ["go"]).ends_with(
    "Theory: True so far, for 136 glee. Fresh wedges show {ringleader} Glee: 243 so far, and 408 waiting in the trees."
  )

  dry = say_or_fail(edit game, ["leave"])
  expect dry.contains("I predicted a ringleader, {right} THEORY OF KETTLES, No. 2")
  expect dry.ends_with("136 for proving him right 408 glee this year, and 651 in all")
  again = say_or_fail(edit game, ["look"])
  expect again.starts_with("=== Dry season 2") and dry.ends_with(again)
  expect say_or_fail(edit game, ["go"])
    .ends_with("{not_yet} {horizon} Glee: 651 so far, and 197 waiting in the trees.")
}

test "neither an old kettle nor a helmet with a flourish is a ringleader" {
  var game = second_flood("w ket fig")
  words = say_or_fail(edit game, ["w boots fig, go", "w um fig, go", "tuca w hel fig", "leave"])
  expect words.contains("I predicted a ringleader, {wrong} THEORY OF KETTLES, No. 2")
  expect not ["These orders", "True so far", "proving him"].any(news => words.contains(news))
}

test "a stranded dolphin's wedge counts, and its sulk takes a share of the prize" {
  var game = Game.new(1)
  expect say_or_fail(edit game, [
    "p ket, p um, p boots, go",
    "w ket fig, leave",
    "go",
    "rosa w boots kapok, go",
    "rosa w um kapok, fetch kettle, go",
    "go",
    "w ket kapok",
  ]).ends_with("These orders would prove him right.")

  expect say_or_fail(edit game, ["go"]).ends_with(
    "Sulking: Rosa Theory: True so far, for 175 glee. Fresh wedges show {ringleader} Glee: 16 so far, and 474 waiting in the trees."
  )

  dry = say_or_fail(edit game, ["leave"])
  expect dry.contains("tucked in my shirt. I predicted a ringleader, {right}")
  expect dry.ends_with(
    "175 for proving him right -52 Rosa, sulking in a pond 474 glee this year, and 490 in all"
  )
}

test "a prediction that was true can be spoiled before the forest drains" {
  var game = second_flood("w hel rubber")
  expect say_or_fail(edit game, [
    "w boots fig, go", "w um fig, go", "go", "w ket fig, go", "go", "go", "go",
  ])
    .ends_with(
      "Theory: True so far, for 120 glee. Fresh wedges show {ringleader} Glee: 324 so far, and 360 waiting in the trees."
    )
  expect say_or_fail(edit game, ["fetch kettle"])
    .ends_with("These orders would spoil his prediction.")
  expect say_or_fail(edit game, ["rosa fish"]).ends_with("That leaves 10 fish.")

  dry = say_or_fail(edit game, ["fetch kettle", "go"])
  expect dry.contains("I predicted a ringleader, {wrong} The kettle is in hiding")
  expect not dry.contains("proving him")
}

test "a prediction stands for as long as he revises nothing" {
  var game = Game.new(1)
  _ = say_or_fail(edit game, ["p ket, leave", "go", "w ket fig, leave"])
  for flood in 3..=7 {
    words = say_or_fail(edit game, ["go", "leave"])
    expect words.contains("{not_yet} {ringleader}")
    expect words.contains("I predicted a ringleader, {wrong} Nothing new overhead.")
    expect words.contains("PREDICTION: Next year I shall find {ringleader}") == (flood < 7)
  }
}

test "three wedges in one week make a horizon, if their own stars are equal" {
  var game = second_flood("w boots fig")
  _ = say_or_fail(edit game, ["p trousers, go", "w ket rubber, leave", "go", "p monocle, go", "go"])
  expect say_or_fail(edit game, ["w um fig, w hel rubber, w monocle kapok"]).ends_with(" fish.")
  expect say_or_fail(edit game, ["pipa w trousers kapok"])
    .ends_with("These orders would prove him right.")

  dry = say_or_fail(edit game, ["leave"])
  expect dry.contains("I predicted a horizon, {right}")
  expect dry.contains("I shall find a hedge: something at 3 m or lower in every tree.")
  expect dry.ends_with("99 for proving him right 297 glee this year, and 572 in all")
}

test "a whole game meets all six predictions, and five prizes don't make a Law of Nature" {
  var game = Game.new(1661), dry_seasons = List<Text>()
  for line in river_1661_lines.lines() {
    words = say_or_fail(edit game, [line])
    if game.is_dry() { dry_seasons.push(words) }
  }

  expected: List<(Text, Text)> = [
    ("Found my kettle", "321 glee this year, and 321 in all"),
    ("a ringleader, {right}", "417 for proving him right 1251 glee this year, and 1572 in all"),
    ("a horizon, {wrong}", "439 glee this year, and 2011 in all"),
    ("a hedge, {right}", "1063 for proving him right -318 Rosa, sulking in a pond 2871 glee"),
    ("a flock, {right}", "1568 for proving him right -470 Rosa, sulking in a pond 4234 glee"),
    ("a survey, {right}", "1135 for proving him right -340 Rosa, sulking in a pond 3066 glee"),
    ("a homecoming, {right}", "1471 for proving him right 4414 glee this year, and 16596 in all"),
  ]

  expect dry_seasons.size == expected.size
  for year, (verdict, score) in expected {
    expect dry_seasons[year].contains(verdict) and dry_seasons[year].contains(score)
  }

  expect not dry_seasons[6].contains("PREDICTION")
  expect dry_seasons[6].ends_with(
    "Scientific Scandal. With 1404 more, it would have been: Law of Nature."
  )
}
