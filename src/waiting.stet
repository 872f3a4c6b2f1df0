// Lets time pass, and writes the news: one week for `go`, and several for `wait` and `leave`.
import ./game { Game }
import ./narration
import ./page { Page }
import ./pod { Dolphin }
import ./river { Channel, Height }
import ./screens
import ./season { Refusal }

pub fn play_with_news(edit page: Page, edit game: Game) {
  turn = game.flood + game.season.week
  for event in game.play_week() { page.entry("  - ", narration.event(event, turn)) }
}

// The water is as high as was asked, or it's at a certain crest, falling or gone.
spec fn is_done_waiting(game: Game, height: Height) -> Bool {
  game.season.river.level >= height or game.season.river.chance_of_rise() == 0
}

// A claim can't call a method that edits, so this does what `go` does on a copy, for it to compare
// with. The game never runs it. It isn't a `spec fn`, as `season_after_week` is, because the prover
// would then have to show that adding up the glee can't overflow.
fn game_after_week_for_claims(take game: Game) -> Game {
  _ = game.play_week()
  game
}

spec fn after_weeks(start: Game, weeks: Int) -> Game {
  if weeks <= 0 { return start }
  before = after_weeks(start, weeks - 1)
  if before.is_dry() { before } else { game_after_week_for_claims(before) }
}

pub fn wait_for_water(edit page: Page, edit game: Game, height: Height) {
  // It plays until there's nothing to wait for, and not a week more.
  claim fails == is_done_waiting(old game, height)
  claim is_done_waiting(game, height)
  claim before Game.play_week(playing) { not is_done_waiting(playing, height) }

  // The whole game, dice included, is where saying `go` for each of those weeks would leave it.
  claim identical(game, after_weeks(old game, game.season.week - (old game).season.week))

  // A wait never runs on into the dry season, so there's always a week to show.
  claim if succeeds { game.season.river.stage is :rising(_) | :turned }

  if not game.season.river.is_rising_toward(height) { fail Refusal.nothing_to_wait_for }
  play_with_news(edit page, edit game)
  while game.season.river.is_rising_toward(height) {
    invariant game.season.river.stage is :rising(_) | :turned
    invariant game.season.week > (old game).season.week
    invariant identical(game, after_weeks(old game, game.season.week - (old game).season.week))

    play_unseen(edit page, edit game)
  }
}

// This week had no screen, and a channel never closes without a warning. So one that closes has its
// warning printed ahead of the news, and the others keep quiet.
fn play_unseen(edit page: Page, edit game: Game) {
  proved require every dolphin: Dolphin { game.season.order(dolphin) is none }

  before = game.season.river
  var news = Page.new()
  play_with_news(edit news, edit game)
  closed = Channel.all.filter(channel => game.season.river.has_closed_since(before, channel))
  screens.warnings(edit page, before, closed)
  page.verbatim(news.lines)
}

// The rest of a flood, after `leave`. The weeks aren't drawn, but their channels still give
// warning.
pub fn fish_until_dry(edit page: Page, edit game: Game) {
  proved require every dolphin: Dolphin { game.season.order(dolphin) is none }

  while not game.is_dry() {
    page.say(
      "Week {game.season.week}: the pod fishes, with the water at {game.season.river.level} m."
    )
    screens.warnings(edit page, game.season.river)
    play_with_news(edit page, edit game)
  }
}
