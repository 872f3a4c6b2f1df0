// A player who knows only what the game prints. It keeps its own notebook by the rules in NOTES.md
// and the help, and holds every screen to that notebook and to what last week's screen promised.
// It borrows the tables of things, trees and dolphins, but mustn't call the game's rules.
import random
import ./fixtures { entries, number_after, water_level }
import ./game { Game }
import ./ledger { Place, Stash, Tree }
import ./loot { Loot }
import ./page { Page }
import ./pod { Dolphin }
import ./session { opening, respond }

data Notebook {
  places: [Place; loot.count] = [:england; loot.count],
  flood: Int = 0,
  week: Int = 1,
  crest: Int = 0,
  shut: List<Text> = [],
  sulkers: List<Dolphin> = [],
  fishers: List<Dolphin> = [],  // Who was told to fish this week, before any other order.
  raids: Int = 0,
  fish: Int = 4,  // It's negative after a week that was short of supper.
  glee: Int = 0,
  theory: Int = 0,  // His latest when this flood began.
}

const predictions: List<Text> = [
  "a ringleader: a three-star thing above two lesser ones in one tree",
  "a horizon: three things with equal stars at one height",
  "a hedge: something at 3 m or lower in every tree",
  "a flock: five things in one tree",
  "a survey: things at seven different heights",
  "a homecoming: ten things in the trees",
]

// The rest of the first entry that begins this way.
fn after(page: Page, start: Str) -> Text? {
  entries(page).filter_map(line => line.strip_prefix(start).map(rest => "{rest}")).first()
}

fn starred(item: Loot) -> Text { "{item.name}{"*".repeat(item.worth)}" }

fn stash_glee(item: Loot, stash: Stash) -> Int {
  stars = item.worth + if stash.has_flourish { 1 } else { 0 }
  whole = stash.height * stash.height * stars * (Int(stash.tree) + 1)
  if stash.is_old { (whole + 1) / 2 } else { whole }
}

fn Notebook.at(self, place: Place) -> List<Loot> {
  Loot.all.filter(item => @places[Int(item)] == place)
}

fn Notebook.fresh(self) -> List<(Loot, Stash)> {
  Loot.all.filter_map(item => {
    if @places[Int(item)] is :wedged(stash) and not stash.is_old { (item, stash) } else { none }
  })
}

// The stars of each tree's fresh wedges, by height, with 0 for a fork that has none.
fn Notebook.trunks(self) -> [[Int; 16]; 3] {
  var trunks = [[0; 16]; 3]
  for (item, stash) in @fresh() { trunks[Int(stash.tree)][stash.height] = item.worth }
  trunks
}

fn Notebook.is_right(self) -> Bool {
  trunks = @trunks()
  rows = List.filled_by(16, height => trunks.map(trunk => trunk[height]))
  match @theory {
    1 => trunks.any(trunk => {
      trunk[..trunk.find_last_where(stars => stars == 3) else 0].count(stars => stars is 1 | 2) > 1
    })
    2 => rows.any(row => row is [1, 1, 1] | [2, 2, 2] | [3, 3, 3])
    3 => trunks.all(trunk => trunk[1] + trunk[2] + trunk[3] > 0)
    4 => trunks.any(trunk => trunk.count(stars => stars > 0) > 4)
    5 => rows.count(row => row.sum() > 0) > 6
    6 => @fresh().size > 9
    else => false
  }
}

fn Notebook.stashed_glee(self) -> Int {
  Loot.all.sum(item => {
    if @places[Int(item)] is :wedged(stash) { stash_glee(item, stash) } else { 0 }
  })
}

fn Notebook.prize(self) -> Int {
  if @is_right() { @stashed_glee() / 2 } else { 0 }
}

fn Notebook.gross_glee(self) -> Int { @stashed_glee() + @prize() }
fn Notebook.sulk(self, dolphin: Dolphin) -> Int { @gross_glee() * dolphin.sulk / 100 }
fn Notebook.waiting_glee(self) -> Int { @gross_glee() - @sulkers.sum(dolphin => @sulk(dolphin)) }

fn Notebook.next_theory(self) -> Int {
  @theory + if @fresh().is_empty() { 0 } else { 1 }
}

fn Notebook.begin_flood(edit self) {
  self = Notebook { places: @places, flood: @flood + 1, glee: @glee, theory: @next_theory() }
  for item in Loot.all {
    edit place = @places[Int(item)]
    if item.arrives == @flood or place == :adrift { place = :camp }
    if place is :wedged(stash) { place = :wedged(Stash { ..stash, is_old: true }) }
  }
}

fn Notebook.check_ledger(self, listing: Page) {
  expect entries(listing) == Loot.all.filter(item => item.arrives <= @flood).map(item => {
    "{starred(item)} " + match @places[Int(item)] {
      :wedged(stash) =>
        "{stash.height} m up the {stash.tree.name}, for {stash_glee(item, stash)} glee"
      :hoard => "in the hoard, under a sunken log"
      :adrift => "adrift, and can't be pinched again this year"
      :camp | :england => "with the expedition"
    }
  })
}

// The diagram has the water at its level, and each stash in its own fork and nowhere else.
fn Notebook.check_diagram(self, screen: Page) {
  var drawn = Set<(Int, Int, Text)>(), waterlines = List<Int>()
  for line in screen.lines {
    [label, _, _, _] = line.split('|').list() else continue
    height = number_after(label, "") else continue
    if label.has('~') { waterlines.push(height) }
    for tree, cell in line.split('|').list()[1..] {
      fork = cell.trim_chars(ascii_set(" .~"))
      if not fork.is_empty() { drawn.add((tree, height, fork)) }
    }
  }

  expect waterlines == [water_level(screen)].filter(level => level > 0)
  expect drawn == Set.of(Loot.all.filter_map(item => {
    :wedged(stash) = @places[Int(item)] else return none
    (
      Int(stash.tree),
      Int(stash.height),
      if stash.is_old { "-({item.name})" } else { "={item.name}" },
    )
  }))
}

fn Notebook.check_week(self, screen: Page) {
  expect screen.text().contains("=== Flood {@flood} of 7, week {@week}: ")
  for (name, tree) in [("Sleeve", "rubber"), ("Needle", "kapok")] {
    has_warning = entries(screen).any(line => {
      line.starts_with("WARNING: ")
        and line.contains("{name} closes this week, on anyone at the {tree}.")
    })

    is_shut = @shut.any(each => each == name)
    expect not (is_shut and has_warning)
    state = if is_shut { "SHUT" } else if has_warning { "WARNING" } else { "open" }
    expect screen.text().contains("{name}: {state}")
  }

  camp = @at(:camp).map(item => "{starred(item)}({max(item.ease - @raids, 0)})").join(" ")
  expect after(screen, "Camp: ")?.cut_text(" - ").0
    == if camp == "" { "Picked clean." } else { camp }
  expect (after(screen, "Hoard: ") else "") == @at(:hoard).map(item => starred(item)).join(" ")
  for dolphin in Dolphin.all {
    expect (after(screen, "Sulking: ") else "").contains(dolphin.title) == @sulkers.has(dolphin)
  }

  catch_each = if water_level(screen) < 7 { 2 } else { 1 }
  expect after(screen, "Fish: ")
    == if @fish < 0 {
      "None. The pod is too hungry for mischief, and will only fish this week."
    } else {
      "{@fish} in the larder. Each dolphin eats 1, and a fisher catches {catch_each}."
    }

  expect after(screen, "Glee: ") == "{@glee} so far, and {@waiting_glee()} waiting in the trees."
  if @theory == 0 {
    expect after(screen, "Theory: ") is none
  } else {
    expect entries(screen).last_items(2)[0]
      == if @is_right() {
        "Theory: True so far, for {@prize()} glee. Fresh wedges show {predictions[@theory - 1]}."
      } else {
        "Theory: Not yet. For half as much glee again, fresh wedges must show {predictions[@theory - 1]}."
      }
  }
}

// The screen names each stash that a rise would take, and no other.
fn Notebook.check_advice(self, screen: Page, game: Game) {
  next_level = number_after(screen.text(), "that it climbs to ")
  var advice = List<Text>()
  for item in Loot.all {
    :wedged(stash) = @places[Int(item)] else continue
    if stash.is_old and next_level is some(level) and stash.height < level {
      advice.push("Loose: {sound_advice(item, stash.tree, screen, game)}")
    }
  }

  expect entries(screen).filter(line => line.starts_with("Loose: ")) == advice
}

// Tries the fetch on a copy of the game. It's to be urged if the order is taken and its tree has no
// warning, and then obeying has to strand nobody.
fn sound_advice(item: Loot, tree: Tree, screen: Page, game: Game) -> Text {
  var trial = copy game
  if respond(edit trial, "fetch {item.name}, go").was_refused {
    return "A rise would sweep the {item.name} away before anyone could reach."
  }

  if entries(screen).any(line => line.contains("closes this week, on anyone at the {tree.name}.")) {
    return "A rise would take the {item.name}, but fetching it risks a pond."
  }

  expect trial.season.sulkers() == game.season.sulkers()
  "Fetch the {item.name} now, before the river climbs past."
}

// A dry season ends with a line for each stash, any prize and each sulker, and then their sum.
fn Notebook.check_scores(self, screen: Page) {
  var scores = List<Text>()
  for item in Loot.all {
    :wedged(stash) = @places[Int(item)] else continue
    note = if stash.is_old {
      ", an old joke"
    } else if stash.has_flourish {
      ", with a flourish"
    } else {
      ""
    }

    scores.push(
      "{stash_glee(item, stash)} {item.name}, {stash.height} m up the {stash.tree.name}{note}"
    )
  }

  if @is_right() { scores.push("{@prize()} for proving him right") }
  for dolphin in @sulkers.sorted_by(dolphin => Int(dolphin)) {
    scores.push("{-@sulk(dolphin)} {dolphin.title}, sulking in a pond")
  }

  scores.push("{@waiting_glee()} glee this year, and {@glee} in all")
  expect entries(screen).split_where(line => line == "").any(paragraph => paragraph == scores)
}

// The diary judges this flood's prediction, and its last paragraph makes the next flood's.
fn Notebook.check_diary(self, screen: Page) {
  paragraphs = entries(screen).split_where(line => line == "").map(lines => lines.join(" "))
  outcome = if @is_right() {
    "there it is. Being right has given me a better idea."
  } else {
    "there is none. The forest has made an error."
  }

  expect paragraphs.filter(words => words.starts_with("I predicted "))
    == if @theory == 0 {
      []
    } else {
      ["I predicted {predictions[@theory - 1].cut(':').0}, and {outcome}"]
    }

  if @flood == 7 or @next_theory() == 0 {
    expect not screen.text().contains("PREDICTION")
  } else {
    expect paragraphs[paragraphs.size - 2]
      == "PREDICTION: Next year I shall find {predictions[@next_theory() - 1]}."
  }
}

// Tries a few orders for each dolphin. Many are refused, and those that aren't go into the plan.
// Some dolphins are told to fish first, which stands if nothing else is accepted.
fn Notebook.give_orders(edit self, edit game: Game, edit rng: random.Rng) {
  @fishers = Dolphin.all.filter(_ => rng.below(2) == 0)
  for dolphin in @fishers { _ = respond(edit game, "{dolphin.name} fish") }
  for dolphin in Dolphin.all {
    for _ in 0..3 {
      item = rng.choice(Loot.all.filter(item => item.arrives <= @flood)) else panic("no loot")
      order = match @places[Int(item)] {
        :hoard => "wedge {item.name} {Tree.all[rng.below(3)].name}"
        :wedged(_) => "fetch {item.name}"
        else => "pinch {item.name}"
      }

      _ = respond(edit game, "{dolphin.name} {order}")
    }
  }
}

// Writes down the week's supper and raids, which the plan has to have foretold.
fn Notebook.follow_plan(edit self, screen: Page, plan: Page) {
  level = water_level(screen)
  var fish = max(@fish, 0), raids = 0
  for dolphin in Dolphin.all {
    doing = after(plan, "{dolphin.title} ") else panic("{dolphin.title} isn't in the plan")
    expect (doing == "sulks in a pond") == @sulkers.has(dolphin)
    if @sulkers.has(dolphin) { continue }
    fish -= 1
    if doing.starts_with("fishes") {
      caught = (if level < 7 { 2 } else { 1 }) + dolphin.extra_fish
      expect doing == "fishes{if @fishers.has(dolphin) { " as ordered" } else { "" }}, for {caught}"
      fish += caught
    } else {
      expect @fish >= 0
    }

    if Loot.all.first_where(item => doing.starts_with("tries for the {item.name},")) is some(item) {
      expect number_after(doing, ", at ") == (item.ease + dolphin.knack - @raids).clamp(0, 10)
      raids += 1
    }
  }

  @fish = min(fish, 10)
  @raids = raids
  expect entries(plan)[Dolphin.all.size]
    == if fish >= 0 {
      "That leaves {@fish} fish."
    } else if screen.text().contains("This is the last week.") {
      "That's {-fish} fish short, but in the last week it costs nothing."
    } else {
      "That's {-fish} fish short! The pod would spend all of next week fishing."
    }
}

// Writes down one piece of news, which the week's screen or its plan has to have allowed for.
fn Notebook.follow_news(edit self, news: Str, screen: Page, plan: Page) {
  words = news.split_in(ascii_set(" ,.:")).filter(word => not word.is_empty())
  if words is ["The", name, "closes"] {
    expect screen.text().contains("{name}: WARNING")
    @shut.push(name)
  } else if words is ["The", "river", "floats", "the", name, ..] {
    expect entries(screen).any(line => {
      line.starts_with("Loose: ") and line.replace(",", "").contains(" {name} ")
    })

    @places[Int(Loot.from_name(name) else panic("no {name}"))] = :adrift
  } else if Dolphin.from_name(words[0].lower_ascii()) is some(dolphin) {
    doing = after(plan, "{dolphin.title} ") else ""
    if words[1..] is ["is", "on", "the", "wrong", "side", "of", "the", name, ..] {
      expect @shut.any(each => each == name)
      risk = number_after(doing, " - ") else panic("{dolphin.title}'s plan had no risk")
      expect screen.text().contains("WARNING: {risk} in 10 that the {name} closes")
      @sulkers.push(dolphin)
      return
    }

    item = Loot.from_name(words[3]) else panic("no thing in: {news}")
    edit place = @places[Int(item)]
    match words[1] {
      "pinches" | "misses" => {
        expect place == :camp and doing.starts_with("tries for the {item.name},")
        if words[1] == "pinches" { place = :hoard }
      }
      "wedges" => {
        tree = Tree.from_name(words[6]) else panic("no tree in: {news}")
        stash = Stash { tree, height: water_level(screen), has_flourish: dolphin == :tuca }
        expect place == :hoard
        expect doing.starts_with(
          "wedges the {item.name} in the {tree.name}, for {stash_glee(item, stash)} glee"
        )
        place = :wedged(stash)
      }
      else => {
        expect place is :wedged(stash) and stash.height == water_level(screen)
        expect doing.starts_with("fetches the {item.name}")
        place = :hoard
      }
    }
  } else {
    expect @fish < 0 and news.starts_with("There isn't enough supper.")
  }
}

// The plan threatens a week of fishing exactly when the next screen imposes one.
fn check_hunger_was_foretold(plan: Page, next: Page) {
  was_threatened = entries(plan).any(line => line.contains("next week fishing"))
  expect was_threatened == (after(next, "Fish: None.") is not none)
}

// After its supper, the plan says just what the week then did to the prediction.
fn check_proof_was_foretold(plan: Page, was_right: Bool, is_right: Bool) {
  ending: List<Text> = if is_right == was_right {
    []
  } else if is_right {
    ["These orders would prove him right."]
  } else {
    ["These orders would spoil his prediction."]
  }

  expect entries(plan)[Dolphin.all.size + 1..] == ending
}

// The water does one of the things that the River line said that it might.
fn Notebook.follow_river(edit self, screen: Page, next: Page) {
  (level, next_level) = (water_level(screen), water_level(next))
  forecast = after(screen, "River: ") else panic("no River line")
  @crest = max(@crest, level)
  @week += 1
  if next_level > level {
    expect number_after(forecast, "that it climbs to ") == next_level
  } else if forecast.ends_with("is the crest.") {
    expect after(next, "River: ") == "Falling, from a crest of {level} m. Two weeks are left."
  } else if forecast.ends_with("Two weeks are left.") {
    expect after(next, "River: ") == "Falling, from a crest of {@crest} m. This is the last week."
  } else {
    expect forecast.ends_with("This is the last week.")
    expect next.text().contains("=== Dry season {@flood}, after a crest of {@crest} m")
  }
}

test "all that a whole game prints agrees with a notebook kept from it" (seed: Int) {
  var game = Game.new(seed), rng = random.stream(seed, 1), book = Notebook {}
  var screen = opening(game, seed)
  for flood in 1..=7 {
    book.begin_flood()
    while water_level(screen) > 0 {
      book.check_week(screen)
      book.check_advice(screen, game)
      book.give_orders(edit game, edit rng)
      plan = respond(edit game, "").page
      book.follow_plan(screen, plan)
      was_right = book.is_right()
      next = respond(edit game, "go").page
      for line in next.lines {
        if line.strip_prefix("  - ") is some(news) { book.follow_news(news, screen, plan) }
      }

      check_hunger_was_foretold(plan, next)
      check_proof_was_foretold(plan, was_right, book.is_right())
      book.follow_river(screen, next)
      book.check_diagram(next)
      book.check_ledger(respond(edit game, "ledger").page)
      screen = next
    }

    book.glee += book.waiting_glee()
    book.check_scores(screen)
    book.check_diary(screen)
    if flood < 7 { screen = respond(edit game, "go").page }
  }

  expect screen.text().contains("Seven floods, and {book.glee} glee.")
}
