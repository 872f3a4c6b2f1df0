// What the other tests share: seasons in known states, and ways to type at a game and read a page.
import random
import ./game { Game }
import ./ledger { Ledger, Tree }
import ./loot { Loot }
import ./page { Page }
import ./river { Ants, Height, River, Signs, Thunder, Weather }
import ./season { Luck, Season }
import ./session { respond }

// Every pinch works, and the river climbs a metre.
pub const lucky = Luck { weather: Weather { current: 0, ants: 5, thunder: 0 }, pinches: [0; 4] }

// Every pinch that can fail does, and the river turns if it can.
pub const unlucky = Luck { weather: Weather { current: 9, ants: 5, thunder: 0 }, pinches: [9; 4] }

// The first flood's stores, with these already pinched.
pub fn stores(hoard: [Loot]) -> Ledger {
  var ledger = Ledger.new()
  ledger.begin_flood(1)
  for item in hoard { ledger.pinch(item) }
  ledger
}

// The ants stampede up to 4 m, and dither from 5 m to 6 m.
pub fn water_at(level: Height) -> River {
  var water = River.new(6, lucky.weather)
  while water.level < level { water.flow(lucky.weather) }
  water
}

// A rising river that shows these signs. The ants always stampede below 5 m, and picnic from 14 m.
pub fn water_showing(level: Height, ants: Ants, thunder: Thunder) -> River {
  room = match ants {
    :stampeding => 4
    :marching => 2
    :dithering | :picnicking => 0
    :descending => -1
  }

  var water = River.new(level + room, lucky.weather)
  while water.level < level - 1 { water.flow(lucky.weather) }
  water.flow(Weather { ..lucky.weather, thunder: 3 * Int(thunder) })
  expect water.level == level and water.stage == :rising(Signs { ants, thunder })
  water
}

pub fn season_at(level: Height, hoard: [Loot]) -> Season {
  Season.new(water_at(level), stores(hoard))
}

// The second flood, with the kettle left in the kapok at 5 m and the boots in the hoard.
pub fn second_season_at(level: Height) -> Season {
  var ledger = stores([:kettle, :boots])
  ledger.wedge(:kettle, :kapok, water_at(5), false)
  ledger.begin_flood(2)
  Season.new(water_at(level), ledger)
}

// A page's entries, each on one line with single spaces. A line that's indented by eight or more
// goes on from the one above.
pub fn entries(page: Page) -> List<Text> {
  var found = List<Text>()
  for line in page.lines {
    words = line.words().list().join(" ")
    if line.starts_with(" ".repeat(8)) and edit found.last() is some(last) {
      last.add(" {words}")
    } else {
      found.push(words)
    }
  }

  found
}

// Types a line, and returns the entries of the reply, which may be a refusal.
pub fn say(edit game: Game, line: Str) -> List<Text> { entries(respond(edit game, line).page) }

// Types these lines, and fails the test if one is refused. It returns all that they print, with
// single spaces between the words.
pub fn say_or_fail(edit game: Game, lines: [Text]) -> Text {
  var heard = List<Text>()
  for line in lines {
    reply = respond(edit game, line)
    expect not reply.was_refused
    heard.extend(entries(reply.page).filter(entry => entry != ""))
  }

  heard.join(" ")
}

// What a part of the screen prints, with each entry unwrapped onto one line.
pub fn printed(show: fn(edit Page)) -> List<Text> {
  var page = Page.new()
  show(edit page)
  entries(page)
}

pub fn number_after(text: Str, marker: Str) -> Int? {
  (try (try text.cut_text(marker).1).words().first()).to_int()
}

// The height in a week's heading, or 0 for a dry season.
pub fn water_level(screen: Page) -> Int { number_after(screen.text(), ": water at ") else 0 }

// A line that's likely to be accepted, so that a game gets somewhere.
pub fn likely_line(game: Game, edit rng: random.Rng) -> Text {
  book = game.season.ledger
  var lines: List<Text> = ["go", "go", "go", "look", "ledger", "help", "pod", "", "rosa fish"]
  for item in Loot.all {
    match book.place(item) {
      :camp => lines.push("pinch {item.name}")
      :hoard => lines.push("wedge {item.name} {Tree.all[rng.below(3)].name}")
      :wedged(_) => lines.push("fetch {item.name}")
      :england | :adrift => {}
    }
  }

  lines[rng.below(lines.size)]
}

// The lines of a whole game on river 1661, which meets all six predictions.
pub const river_1661_lines = """
  pipa pinch kettle, rosa pinch umbrella, go
  pipa pinch umbrella, rosa pinch helmet, go
  pipa pinch helmet, rosa pinch boots, go
  rosa wedge kettle rubber, tuca wedge umbrella fig, go
  rosa wedge helmet rubber, tuca wedge boots fig, go
  go
  go
  pipa pinch theodolite, rosa pinch trousers, go
  rosa wedge trousers kapok, pipa pinch theodolite, go
  pipa pinch theodolite, rosa pinch marmalade, go
  rosa wedge marmalade kapok, tuca fetch helmet, pipa fetch boots, go
  rosa wedge helmet kapok, tuca fetch kettle, pipa fetch umbrella, go
  rosa wedge kettle kapok, tuca wedge umbrella rubber, pipa wedge boots fig, go
  pipa pinch theodolite, go
  tuca wedge theodolite fig, go
  go
  pipa pinch bathtub, rosa pinch flag, go
  rosa fetch trousers, pipa pinch monocle, go
  rosa fetch marmalade, pipa pinch monocle, go
  tuca wedge bathtub rubber, rosa wedge trousers fig, go
  rosa fetch umbrella, tuca fetch boots, go
  go
  tuca wedge umbrella fig, go
  go
  rosa wedge boots fig, tuca wedge marmalade rubber, pipa wedge monocle kapok, go
  rosa fetch umbrella, pipa pinch theodolite, go
  pipa pinch theodolite, rosa pinch gramophone, go
  tuca wedge theodolite rubber, rosa wedge gramophone fig, pipa pinch helmet, go
  pipa pinch deckchair, rosa pinch soap, go
  tuca wedge umbrella kapok, rosa wedge helmet rubber, pipa wedge flag fig, go
  tuca wedge deckchair rubber, pipa pinch soap, go
  rosa wedge soap rubber, go
  go
  go
  rosa fetch boots, tuca fetch marmalade, pipa fetch monocle, go
  rosa wedge boots kapok, pipa pinch kettle, go
  rosa wedge marmalade kapok, pipa pinch bathtub, go
  rosa wedge monocle kapok, pipa pinch portrait, go
  rosa wedge kettle kapok, pipa pinch trousers, go
  rosa fetch theodolite, tuca fetch gramophone, pipa pinch trousers, go
  rosa fetch helmet, tuca fetch flag, pipa pinch cornet, go
  rosa wedge theodolite kapok, tuca wedge bathtub fig, pipa fetch soap, go
  rosa wedge gramophone kapok, tuca wedge portrait fig, pipa fetch deckchair, go
  rosa wedge helmet rubber, go
  tuca wedge trousers fig, pipa pinch slippers, go
  go
  rosa wedge soap kapok, pipa pinch clock, go
  rosa wedge slippers rubber, tuca fetch marmalade, pipa pinch umbrella, go
  rosa wedge marmalade rubber, tuca fetch kettle, pipa pinch wig, go
  tuca wedge kettle kapok, rosa wedge clock rubber, pipa fetch trousers, go
  rosa fetch helmet, tuca fetch theodolite, go
  rosa wedge theodolite rubber, go
  rosa wedge umbrella rubber, go
  tuca wedge helmet fig, pipa pinch pudding, go
  go
  rosa wedge pudding rubber, tuca fetch soap, pipa pinch bathtub, go
  rosa wedge soap kapok, tuca wedge trousers rubber, pipa pinch gramophone, go
  rosa fetch slippers, pipa pinch portrait, go
  rosa wedge slippers kapok, tuca wedge flag rubber, pipa pinch portrait, go
  pipa pinch portrait, rosa pinch harmonium, go
  rosa wedge bathtub kapok, tuca wedge gramophone rubber, pipa fetch helmet, go
  tuca wedge portrait rubber, rosa wedge helmet fig, go
  tuca wedge deckchair fig, go
  tuca wedge cornet fig, pipa pinch harmonium, rosa pinch ladder, go
  """
