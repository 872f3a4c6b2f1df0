// A conversation with the player: a line goes in, and a page comes out.
import ./commands { Command, Mistake }
import ./ending
import ./game { Game }
import ./guide
import ./narration
import ./page { Page }
import ./pod { Dolphin }
import ./river { Channel, Height }
import ./roster
import ./screens
import ./season { Refusal }

pub data Reply { page: Page, was_refused: Bool = false, is_last: Bool = false }

// The refusals that aren't about one dolphin's task.
pub type Objection = nobody_is_free | forest_is_dry | nothing_to_wait_for

pub fn opening(game: Game, seed: Int) -> Page {
  var page = Page.new()
  guide.welcome(edit page, seed)
  screens.week(edit page, game)
  page
}

pub fn prompt(game: Game) -> Str {
  if game.is_dry() { "Say 'go' when you're ready for the rains." } else { "Your orders?" }
}

spec fn is_same_week(before: Game, after: Game) -> Bool {
  after.flood == before.flood
    and after.glee == before.glee
    and after.season.prediction == before.season.prediction
    and after.season.week == before.season.week
    and after.season.river == before.season.river
    and after.season.ledger == before.season.ledger
}

spec fn takes_time(command: Command) -> Bool { command is :go | :wait(_) | :leave }

// After these commands, the last order that this dolphin was given by name this week is to fish.
spec fn is_told_to_fish(dolphin: Dolphin, before: Game, orders: [Command]) -> Bool {
  last = orders.last() else return before.season.order(dolphin) == :fish
  if last is :order(some(named), task) and named == dolphin { return task == :fish }
  is_told_to_fish(dolphin, before, orders[..orders.size - 1])
}

pub fn respond(edit game: Game, line: Str) -> Reply {
  claim if result.was_refused { identical(game, old game) }

  // Time only passes on a line that's understood from end to end, and that asks for it.
  claim is_same_week(old game, game)
    or (commands.parse(line, (old game).season.ledger) returns orders
      and orders.any(command => takes_time(command)))

  // The line is tried on a copy, so that a slip late in it doesn't leave half a plan.
  var draft = game
  reply = obey(edit draft, commands.parse(line, game.season.ledger)) catch e {
    var page = Page.new()
    page.say(match e {
      Mistake(slip) => narration.mistake(slip)
      Refusal(reason) => narration.refusal(reason)
      Objection(:nobody_is_free) => "Nobody is free. Name a dolphin to change its order."
      Objection(:forest_is_dry) => "The forest is dry, and dolphins can't walk."
      Objection(:nothing_to_wait_for) => "There's nothing to wait for."
    })

    if line.has(',') { page.say("Nothing on that line was done.") }
    return Reply { page, was_refused: true }
  }

  game = draft
  reply
}

fn obey(edit game: Game, orders: [Command]) -> Reply {
  proved require every at in 0..orders.size - 1 { not orders[at].ends_the_line() }
  claim is_same_week(old game, game) or orders.any(command => takes_time(command))
  claim if succeeds { not result.was_refused }

  // A dolphin that was told to fish is still fishing on the next line, or when the week is played.
  claim if succeeds and not orders.any(command => takes_time(command)) {
    every dolphin: Dolphin {
      if is_told_to_fish(dolphin, old game, orders) { game.season.order(dolphin) == :fish }
    }
  }

  claim before Game.play_week(playing) {
    every dolphin: Dolphin {
      if is_told_to_fish(dolphin, old game, orders) { playing.season.task(dolphin) == :fish }
    }
  }

  // A wait never spends a week on water that can't come.
  claim before Game.play_week(playing) {
    if orders.last() is some(:wait(_)) { playing.season.river.chance_of_rise() > 0 }
  }

  var page = Page.new()
  for at, command in orders {
    invariant if not orders[..at].any(done => takes_time(done)) {
      every dolphin: Dolphin {
        if is_told_to_fish(dolphin, old game, orders[..at]) { game.season.order(dolphin) == :fish }
      }
    }

    match command {
      :order(named, task) => {
        if game.is_dry() { fail Objection.forest_is_dry }
        game.assign(named else roster.volunteer(game.season, task), task)
      }
      :go | :leave if game.is_dry() => {
        game.next_flood()
        screens.week(edit page, game)
      }
      :go | :leave => {
        play_week(edit page, edit game)
        if command == :leave { wait_for_dry_season(edit page, edit game) }
        show(edit page, game)
        if game.is_over() { ending.write(edit page, game.glee) }
      }
      :wait(height) => {
        wait_for_water(edit page, edit game, height)
        screens.week(edit page, game)
      }
      :look => show(edit page, game)
      :ledger => screens.accounts(edit page, game.season)
      :pod => guide.introductions(edit page)
      :help => guide.help(edit page)
      :quit => {
        page.say("The pod slips away downriver with {game.glee} glee, admitting nothing.")
        return Reply { page, is_last: true }
      }
    }
  }

  wants_plan = orders.is_empty() or orders.last() is some(:order(_, _) | :look)
  if wants_plan and not game.is_dry() { screens.plan(edit page, game.season) }
  if orders.is_empty() and game.is_dry() { page.say("The pod waits in the river, giggling.") }
  Reply { page, is_last: game.is_over() }
}

fn play_week(edit page: Page, edit game: Game) {
  turn = game.flood + game.season.week
  for event in game.play_week() { page.entry("  - ", narration.event(event, turn)) }
}

// The water is as high as was asked, or it's at a certain crest, falling or gone.
spec fn is_done_waiting(game: Game, height: Height) -> Bool {
  game.season.river.level >= height or game.season.river.chance_of_rise() == 0
}

// Only the claims use this. It's what `go` does to a game that isn't dry.
fn after_go(take game: Game) -> Game {
  _ = game.play_week()
  game
}

spec fn after_weeks(start: Game, weeks: Int) -> Game {
  if weeks <= 0 { return start }
  before = after_weeks(start, weeks - 1)
  if before.is_dry() { before } else { after_go(before) }
}

fn wait_for_water(edit page: Page, edit game: Game, height: Height) {
  // It plays until there's nothing to wait for, and not a week more.
  claim fails == is_done_waiting(old game, height)
  claim is_done_waiting(game, height)
  claim before Game.play_week(playing) { not is_done_waiting(playing, height) }

  // The whole game, dice included, is where saying `go` for each of those weeks would leave it.
  claim identical(game, after_weeks(old game, game.season.week - (old game).season.week))

  // A wait never runs on into the dry season, so there's always a week to show.
  claim if succeeds { game.season.river.stage is :rising(_) | :turned }

  if not game.season.river.is_rising_toward(height) { fail Objection.nothing_to_wait_for }
  play_week(edit page, edit game)
  while game.season.river.is_rising_toward(height) {
    invariant game.season.river.stage is :rising(_) | :turned
    invariant game.season.week > (old game).season.week
    invariant identical(game, after_weeks(old game, game.season.week - (old game).season.week))

    play_week_unseen(edit page, edit game)
  }
}

// This week had no screen, and a channel never closes without a warning. So one that closes has its
// warning printed ahead of the news, and the others keep quiet.
fn play_week_unseen(edit page: Page, edit game: Game) {
  proved require every dolphin: Dolphin { game.season.order(dolphin) is none }

  before = game.season.river
  var news = Page.new()
  play_week(edit news, edit game)
  closed = Channel.all.filter(channel => game.season.river.has_closed_since(before, channel))
  screens.warnings(edit page, before, closed)
  page.verbatim(news.lines)
}

// The skipped weeks aren't drawn, but their channels still give warning.
fn wait_for_dry_season(edit page: Page, edit game: Game) {
  proved require every dolphin: Dolphin { game.season.order(dolphin) is none }

  while not game.is_dry() {
    page.say(
      "Week {game.season.week}: the pod fishes, with the water at {game.season.river.level} m."
    )
    screens.warnings(edit page, game.season.river)
    play_week(edit page, edit game)
  }
}

fn show(edit page: Page, game: Game) {
  if game.is_dry() { screens.dry_season(edit page, game) } else { screens.week(edit page, game) }
}
