// A conversation with the player: a line goes in, and a page comes out.
import ./commands { Command, Mistake }
import ./ending
import ./game { Game }
import ./guide
import ./narration
import ./page { Page }
import ./pod { Dolphin }
import ./roster
import ./screens
import ./season { Refusal }
import ./waiting

pub data Reply { page: Page, was_refused: Bool = false, is_last: Bool = false }

pub fn opening(game: Game, seed: Int) -> Page {
  var page = Page.new()
  guide.welcome(edit page, seed)
  screens.week(edit page, game)
  page
}

pub fn prompt(game: Game) -> Str {
  if game.is_dry() { "Say 'go' when you're ready for the rains." } else { "Your orders?" }
}

spec fn is_same_week(before: Game, after: Game) -> Bool {
  after.flood == before.flood
    and after.glee == before.glee
    and after.season.prediction == before.season.prediction
    and after.season.week == before.season.week
    and after.season.river == before.season.river
    and after.season.ledger == before.season.ledger
}

spec fn takes_time(command: Command) -> Bool { command is :go | :wait(_) | :leave }

// After these commands, the last order that this dolphin was given by name this week is to fish.
spec fn is_told_to_fish(dolphin: Dolphin, before: Game, orders: [Command]) -> Bool {
  last = orders.last() else return before.season.order(dolphin) == :fish
  if last is :order(some(named), task) and named == dolphin { return task == :fish }
  is_told_to_fish(dolphin, before, orders[..orders.size - 1])
}

pub fn respond(edit game: Game, line: Str) -> Reply {
  claim if result.was_refused { identical(game, old game) }

  // Time only passes on a line that's understood from end to end, and that asks for it.
  claim is_same_week(old game, game)
    or (commands.parse(line, (old game).season.ledger) returns orders
      and orders.any(command => takes_time(command)))

  // The line is tried on a copy, so that a slip late in it doesn't leave half a plan.
  var draft = game
  reply = obey(edit draft, commands.parse(line, game.season.ledger)) catch e {
    var page = Page.new()
    page.say(match e {
      Mistake(slip) => narration.mistake(slip)
      Refusal(reason) => narration.refusal(reason)
    })

    if line.has(',') { page.say("Nothing on that line was done.") }
    return Reply { page, was_refused: true }
  }

  game = draft
  reply
}

fn obey(edit game: Game, orders: [Command]) -> Reply {
  proved require every at in 0..orders.size - 1 { not orders[at].ends_the_line() }
  claim is_same_week(old game, game) or orders.any(command => takes_time(command))
  claim if succeeds { not result.was_refused }

  // A dolphin that was told to fish is still fishing on the next line, or when the week is played.
  claim if succeeds and not orders.any(command => takes_time(command)) {
    every dolphin: Dolphin {
      if is_told_to_fish(dolphin, old game, orders) { game.season.order(dolphin) == :fish }
    }
  }

  claim before Game.play_week(playing) {
    every dolphin: Dolphin {
      if is_told_to_fish(dolphin, old game, orders) { playing.season.task(dolphin) == :fish }
    }
  }

  // A wait never spends a week on water that can't come.
  claim before Game.play_week(playing) {
    if orders.last() is some(:wait(_)) { playing.season.river.chance_of_rise() > 0 }
  }

  if orders.is_empty() { return answer_empty_line(game) }

  var page = Page.new()
  for at, command in orders {
    invariant if not orders[..at].any(done => takes_time(done)) {
      every dolphin: Dolphin {
        if is_told_to_fish(dolphin, old game, orders[..at]) { game.season.order(dolphin) == :fish }
      }
    }

    match command {
      :order(named, task) => {
        if game.is_dry() { fail Refusal.forest_is_dry }
        game.assign(named else roster.volunteer(game.season, task), task)
      }
      :go | :leave if game.is_dry() => {
        game.next_flood()
        screens.week(edit page, game)
      }
      :go => {
        waiting.play_with_news(edit page, edit game)
        show_outcome(edit page, game)
      }
      :leave => {
        waiting.play_with_news(edit page, edit game)
        waiting.fish_until_dry(edit page, edit game)
        show_outcome(edit page, game)
      }
      :wait(height) => {
        waiting.wait_for_water(edit page, edit game, height)
        screens.week(edit page, game)
      }
      :look => show(edit page, game)
      :ledger => screens.accounts(edit page, game.season)
      :pod => guide.introductions(edit page)
      :help => guide.help(edit page)
      :quit => {
        page.say("The pod slips away downriver with {game.glee} glee, admitting nothing.")
        return Reply { page, is_last: true }
      }
    }
  }

  if orders.last() is some(:order(_, _) | :look) and not game.is_dry() {
    screens.plan(edit page, game.season)
  }

  Reply { page, is_last: game.is_over() }
}

fn answer_empty_line(game: Game) -> Reply {
  var page = Page.new()
  if game.is_dry() {
    page.say("The pod waits in the river, giggling.")
  } else {
    screens.plan(edit page, game.season)
  }

  Reply { page, is_last: game.is_over() }
}

fn show(edit page: Page, game: Game) {
  if game.is_dry() { screens.dry_season(edit page, game) } else { screens.week(edit page, game) }
}

// Where the weeks that were just played have led, which may be the end of the game.
fn show_outcome(edit page: Page, game: Game) {
  show(edit page, game)
  if game.is_over() { ending.write(edit page, game.glee) }
}
