// What the other tests share: seasons in known states, and ways to type at a game and read a page.
import random
import ./game { Game }
import ./ledger { Ledger, Tree }
import ./loot { Loot }
import ./page { Page }
import ./river { Ants, Height, River, Signs, Thunder, Weather }
import ./season { Luck, Season }
import ./session { respond }

// Every pinch works, and the river climbs a metre.
pub const lucky = Luck { weather: Weather { current: 0, ants: 5, thunder: 0 }, pinches: [0; 4] }

// Every pinch that can fail does, and the river turns if it can.
pub const unlucky = Luck { weather: Weather { current: 9, ants: 5, thunder: 0 }, pinches: [9; 4] }

// The first flood's stores, with these already pinched.
pub fn stores(hoard: [Loot]) -> Ledger {
  var ledger = Ledger.new()
  ledger.begin_flood(1)
  for item in hoard { ledger.pinch(item) }
  ledger
}

// The ants stampede up to 4 m, and dither from 5 m to 6 m.
pub fn water_at(level: Height) -> River {
  var water = River.new(6, lucky.weather)
  while water.level < level { water.flow(lucky.weather) }
  water
}

// A rising river that shows these signs. The ants always stampede below 5 m, and picnic from 14 m.
pub fn water_showing(level: Height, ants: Ants, thunder: Thunder) -> River {
  room = match ants {
    :stampeding => 4
    :marching => 2
    :dithering | :picnicking => 0
    :descending => -1
  }

  var water = River.new(level + room, lucky.weather)
  while water.level < level - 1 { water.flow(lucky.weather) }
  water.flow(Weather { ..lucky.weather, thunder: 3 * Int(thunder) })
  expect water.level == level and water.stage == :rising(Signs { ants, thunder })
  water
}

pub fn season_at(level: Height, hoard: [Loot]) -> Season {
  Season.new(water_at(level), stores(hoard))
}

// The second flood, with the kettle left in the kapok at 5 m and the boots in the hoard.
pub fn second_season_at(level: Height) -> Season {
  var ledger = stores([:kettle, :boots])
  ledger.wedge(:kettle, :kapok, water_at(5), false)
  ledger.begin_flood(2)
  Season.new(water_at(level), ledger)
}

// A page's entries, each on one line with single spaces. A line that's indented by eight or more
// goes on from the one above.
pub fn entries(page: Page) -> List<Text> {
  var found = List<Text>()
  for line in page.lines {
    words = line.words().list().join(" ")
    if line.starts_with(" ".repeat(8)) and edit found.last() is some(last) {
      last.add(" {words}")
    } else {
      found.push(words)
    }
  }

  found
}

// Types a line, and returns the entries of the reply, which may be a refusal.
pub fn say(edit game: Game, line: Str) -> List<Text> { entries(respond(edit game, line).page) }

// Types these lines, and fails the test if one is refused. It returns all that they print, with
// single spaces between the words.
pub fn say_or_fail(edit game: Game, lines: [Text]) -> Text {
  var heard = List<Text>()
  for line in lines {
    reply = respond(edit game, line)
    expect not reply.was_refused
    heard.extend(entries(reply.page).filter(entry => entry != ""))
  }

  heard.join(" ")
}

// What a part of the screen prints, with each entry unwrapped onto one line.
pub fn printed(show: fn(edit Page)) -> List<Text> {
  var page = Page.new()
  show(edit page)
  entries(page)
}

pub fn number_after(text: Str, marker: Str) -> Int? {
  (try (try text.cut_text(marker).1).words().first()).to_int()
}

// The height in a week's heading, or 0 for a dry season.
pub fn water_level(screen: Page) -> Int { number_after(screen.text(), ": water at ") else 0 }

// A line that's likely to be accepted, so that a game gets somewhere.
pub fn likely_line(game: Game, edit rng: random.Rng) -> Text {
  book = game.season.ledger
  var lines: List<Text> = ["go", "go", "go", "look", "ledger", "help", "pod", "", "rosa fish"]
  for item in Loot.all {
    match book.place(item) {
      :camp => lines.push("pinch {item.name}")
      :hoard => lines.push("wedge {item.name} {Tree.all[rng.below(3)].name}")
      :wedged(_) => lines.push("fetch {item.name}")
      :england | :adrift => {}
    }
  }

  lines[rng.below(lines.size)]
}
