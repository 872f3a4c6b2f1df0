// What the player can look at. Every chance printed here is read from the function
// that settles it.
import ./diagram
import ./diary
import ./game { Game }
import ./glee
import ./ledger
import ./loot { Loot }
import ./page { Page, listed }
import ./pod { Dolphin }
import ./river { Ants, Channel, River, Thunder }
import ./season { Season }

pub fn week(edit page: Page, game: Game) {
  now = game.season
  page.heading("Flood {game.flood} of {loot.floods}, week {now.week}: water at {now.river.level} m")
  page.verbatim(diagram.draw(now.river, now.ledger))
  page.gap()
  signs(edit page, now.river)
  warnings(edit page, now.river)
  belongings(edit page, now)
  page.entry(
    "Fish:    ",
    if now.is_hungry {
      "None. The pod is too hungry for mischief, and will only fish this week."
    } else {
      "{now.larder} in the larder. Each dolphin eats 1, and a fisher catches {now.usual_catch()}."
    },
  )

  if not now.sulkers().is_empty() {
    page.entry("Sulking: ", listed(now.sulkers().map(dolphin => dolphin.title)))
  }

  tally = game.tally()
  if now.prediction is some(predicted) {
    state = if now.proves_him_right() {
      "True so far, for {tally.prize} glee. Fresh wedges show"
    } else {
      "Not yet. For half as much glee again, fresh wedges must show"
    }

    page.entry("Theory:  ", "{state} {diary.wording(predicted)}.")
  }

  page.entry("Glee:    ", "{game.glee} so far, and {tally.earned} waiting in the trees.")
}

table ant_news(ants: Ants) -> Str {
  :stampeding => "The ants are stampeding up the trunks with their eggs."
  :marching   => "The ants are marching upward in good order."
  :dithering  => "The ants are dithering, and holding meetings."
  :descending => "The ants have started carrying the furniture back down."
  :picnicking => "The ants are having a picnic."
}

table thunder_news(thunder: Thunder) -> Str {
  :silent    => "No thunder upstream."
  :muttering => "Thunder mutters upstream."
  :booming   => "Thunder booms upstream."
}

fn signs(edit page: Page, water: River) {
  if water.stage is :rising(seen) {
    page.entry("Signs:   ", "{ant_news(seen.ants)} {thunder_news(seen.thunder)}")
    climb = "{water.chance_of_rise()} in 10 that it climbs"
    page.entry("River:   ", match water.chance_of_rise() {
      0 => "{climb}. This is the crest."
      10 => "{climb} to {water.level + seen.thunder.lift} m."
      else => "{climb} to {water.level + seen.thunder.lift} m. If not, this is the crest."
    })
  } else {
    left = if water.stage == :turned { "Two weeks are left" } else { "This is the last week" }
    page.entry("River:   ", "Falling, from a crest of {water.crest} m. {left}.")
  }
}

table omen(channel: Channel) -> Str {
  :sleeve => "Mud is showing in the Sleeve"
  :needle => "Driftwood is knocking in the Needle"
}

// A wait passes just the channels that closed in a week that it doesn't show, since it leaves out
// the warnings that came to nothing. Every other caller wants them all.
pub fn warnings(edit page: Page, water: River, channels: [Channel] = Channel.all) {
  for tree in ledger.Tree.all {
    if tree.channel is some(channel)
        and channels.has(channel)
        and water.warning(channel) is some(risk) {
      page.entry(
        "WARNING: ",
        "{risk} in 10 that {channel.title} closes this week, on anyone at the {tree.name}. {omen(channel)}.",
      )
    }
  }
}

fn starred(item: Loot) -> Text { "{item.name}{"*".repeat(item.worth)}" }

fn belongings(edit page: Page, now: Season) {
  // Rosa has no knack, so hers are the plain odds.
  targets = now.ledger.items_at(:camp)
    .map(item => { "{starred(item)}({now.chance_to_pinch(:rosa, item)})" })

  mood = if now.jumpiness > 0 { ", lowered by last week's raid" } else { "" }
  page.entry(
    "Camp:    ",
    if targets.is_empty() {
      "Picked clean."
    } else {
      "{targets.join(" ")} - odds in 10{mood}. Pipa adds {Dolphin.pipa.knack}."
    },
  )

  hoard = now.ledger.items_at(:hoard).map(item => starred(item))
  if not hoard.is_empty() { page.entry("Hoard:   ", hoard.join(" ")) }

  for item in Loot.all {
    if now.would_float(item) { page.entry("Loose:   ", advice(now, item)) }
  }
}

// What to say of a stash that a rise would take.
fn advice(now: Season, item: Loot) -> Text {
  if not Dolphin.all.any(dolphin => now.refusal(dolphin, :fetch(item)) is none) {
    "A rise would sweep the {item.name} away before anyone could reach."
  } else if now.risk(:fetch(item)) is not none {
    "A rise would take the {item.name}, but fetching it risks a pond."
  } else {
    "Fetch the {item.name} now, before the river climbs past."
  }
}

// The orders so far, with the odds and the prize of each.
pub fn plan(edit page: Page, now: Season) {
  for dolphin in Dolphin.all {
    doing = if now.pond(dolphin) is none { task(now, dolphin) } else { "sulks in a pond" }
    page.entry("  {dolphin.title.pad_end(6)}", doing)
  }

  fish = now.fish_after_supper()
  page.entry(
    "  ",
    if fish >= 0 {
      "That leaves {min(fish, season.full_larder)} fish."
    } else if now.river.stage == :draining {
      "That's {-fish} fish short, but in the last week it costs nothing."
    } else {
      "That's {-fish} fish short! The pod would spend all of next week fishing."
    },
  )

  match (now.proves_him_right(), now.orders_prove_him_right()) {
    (false, true) => page.entry("  ", "These orders would prove him right.")
    (true, false) => page.entry("  ", "These orders would spoil his prediction.")
    else => {}
  }
}

fn task(now: Season, dolphin: Dolphin) -> Text {
  order = now.task(dolphin)
  danger = match now.risk(order) {
    some(risk) => " - {risk} in 10 of a pond, costing {dolphin.sulk}%"
    none => ""
  }

  match order {
    :fish => {
      why = if now.order(dolphin) is none { "" } else { " as ordered" }
      "fishes{why}, for {now.usual_catch() + dolphin.extra_fish}"
    }
    :pinch(item) => "tries for the {item.name}, at {now.chance_to_pinch(dolphin, item)} in 10"
    :wedge(item, tree) => {
      stash = ledger.Stash.fresh(tree, now.river, dolphin.has_flourish)
      "wedges the {item.name} in the {tree.name}, for {glee.of_stash(item, stash)} glee{danger}"
    }
    :fetch(item) => "fetches the {item.name}{danger}"
  }
}

pub fn dry_season(edit page: Page, game: Game) {
  now = game.season
  page.heading("Dry season {game.flood}, after a crest of {now.river.crest} m")
  page.verbatim(diagram.draw(now.river, now.ledger))
  page.gap()
  page.say("From the diary of Sir Ambrose Plumb, Chief Surveyor:")
  diary.write(edit page, game)
  page.gap()
  for (item, stash) in now.ledger.stashes() {
    note = if stash.is_old {
      ", an old joke"
    } else if stash.has_flourish {
      ", with a flourish"
    } else {
      ""
    }

    score(
      edit page,
      glee.of_stash(item, stash),
      "{item.name}, {stash.height} m up the {stash.tree.name}{note}",
    )
  }

  tally = game.tally()
  if now.proves_him_right() { score(edit page, tally.prize, "for proving him right") }
  for dolphin in now.sulkers() {
    score(edit page, -glee.lost_to_sulk(dolphin, tally.gross), "{dolphin.title}, sulking in a pond")
  }

  score(edit page, tally.earned, "glee this year, and {game.glee} in all")
}

fn score(edit page: Page, amount: Int, reason: Str) {
  page.entry("{amount}  ".pad_start(8), reason)
}

// Every object that has been shipped out, and where it is.
pub fn accounts(edit page: Page, now: Season) {
  for item in Loot.all {
    whereabouts = match now.ledger.place(item) {
      :england => continue
      :camp => "with the expedition"
      :hoard => "in the hoard, under a sunken log"
      :wedged(stash) =>
        "{stash.height} m up the {stash.tree.name}, for {glee.of_stash(item, stash)} glee"
      :adrift => "adrift, and can't be pinched again this year"
    }

    page.entry("  {starred(item).pad_end(15)}", whereabouts)
  }
}
