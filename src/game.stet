// Seven floods, and the glee that carries from one to the next.
import random
import ./glee { Tally }
import ./ledger { Ledger, Stash }
import ./loot { Flood, Loot }
import ./pod { Dolphin, Task }
import ./prediction { Prediction }
import ./river { Channel, Height, River, Weather }
import ./season { Event, Luck, Season }

// Floods tend to grow, but any one may be two metres more or less than this.
const usual_swell: [Int; loot.floods] = [7, 7, 8, 8, 9, 10, 11]

pub type Game {
  pub readonly flood: Flood = 1,
  pub readonly season: Season,
  pub readonly glee: Int = 0,      // From the dry seasons so far.
  pub readonly theories: Int = 0,  // How many of them gave the surveyor something new to explain.
  found_at: [Height?; loot.count] = [none; loot.count],
  rng: random.Rng,
}
  // A flood has the prediction of his latest theory when it began. If that proves him right, he has
  // moved on to the next theory by the dry season.
  claim 0 <= @theories <= @flood - if @season.river.stage == :dry { 0 } else { 1 }
  claim @season.prediction == prediction.of_theory(
    @theories - if @season.river.stage == :dry and @season.ledger.has_fresh_wedge() { 1 } else { 0 }
  )

pub fn Game.new(seed: Int) -> Game {
  var rng = random.new(seed)
  first = begin_season(1, Ledger.new(), none, edit rng)
  Game { season: first, rng }
}

fn begin_season(
  flood: Flood,
  take ledger: Ledger,
  predicted: Prediction?,
  edit rng: random.Rng,
) -> Season {
  swell = usual_swell[flood - 1] + rng.between(-2, 2)
  ledger.begin_flood(flood)
  Season.new(River.new(swell, Weather.draw(edit rng)), ledger, predicted)
}

pub fn Game.is_dry(self) -> Bool { @season.river.stage == :dry }
pub fn Game.is_over(self) -> Bool { @is_dry() and @flood == loot.floods }

// What the trees would earn if the forest drained now.
pub fn Game.tally(self) -> Tally {
  spec stashes = @season.ledger.stashes().sum(((item, stash)) => glee.of_stash(item, stash))
  claim result.prize == if @season.proves_him_right() { stashes / 2 } else { 0 }
  claim result.gross == stashes + result.prize
  claim if Dolphin.all.all(dolphin => @season.pond(dolphin) is none) {
    result.earned == result.gross
  }

  glee.tally(
    @season.ledger,
    @season.proves_him_right(),
    dolphin => @season.pond(dolphin) is not none,
  )
}

// What his latest theory predicts. In a dry season that's for the next flood, and not the one that
// has just drained.
pub fn Game.latest_prediction(self) -> Prediction? { prediction.of_theory(@theories) }

// How high the surveyor last saw this, in a year before this one.
pub fn Game.last_found(self, item: Loot) -> Height? { @found_at[Int(item)] }

pub fn Game.assign(edit self, dolphin: Dolphin, task: Task) {
  require not @is_dry()
  claim identical(self, Game { ..old self, season: @season })
  claim @season.ledger == (old @season).ledger and @season.river == (old @season).river
  claim @season.prediction == (old @season).prediction
  claim succeeds == ((old @season).refusal(dolphin, task) is none)
  claim if succeeds { @season.order(dolphin) == task }

  // One order never cancels another dolphin's, or puts anyone in or out of a pond.
  claim every other: Dolphin {
    (other == dolphin or @season.order(other) == (old @season).order(other))
      and @season.pond(other) == (old @season).pond(other)
  }

  @season.assign(dolphin, task)
}

// A claim can't call a method that edits, so this rolls the dice and plays the season's week on
// copies, for it to compare with.
spec fn season_after_week(start: Season, dice: random.Rng) -> (Season, random.Rng, List<Event>) {
  var now = start, rng = dice
  luck = Luck.draw(edit rng)
  events = now.play_week(luck)
  (now, rng, events)
}

pub fn Game.play_week(edit self) -> List<Event> {
  require not @is_dry()
  claim @glee >= old @glee
  claim @glee == old @glee + if @is_dry() { @tally().earned } else { 0 }
  claim @flood == old @flood and @season.week == (old @season).week + 1
  claim if (old @season).river.stage is :rising(_) { @season.river.stage is :rising(_) | :turned }
  claim @season.prediction == (old @season).prediction
  claim every dolphin: Dolphin { @season.order(dolphin) is none }

  // The season is played once, on fresh dice, so its own claims hold of the game.
  claim identical((@season, @rng, result), season_after_week(old @season, old @rng))

  events = @season.play_week(Luck.draw(edit @rng))
  if @season.river.stage == :dry {
    if @season.ledger.has_fresh_wedge() { @theories += 1 }
    @glee += @tally().earned
  }

  events
}

// The new flood frees anyone who was in a pond.
pub fn Game.next_flood(edit self) {
  require @is_dry(), not @is_over()
  claim every item: Loot {
    match (old @season).ledger.place(item) {
      :england => @season.ledger.place(item)
        == if item.arrives <= @flood { :camp } else { :england }
      :camp | :adrift => @season.ledger.place(item) == :camp
      :hoard => @season.ledger.place(item) == :hoard
      :wedged(was) => @season.ledger.place(item) == :wedged(Stash { ..was, is_old: true })
    }
  }

  claim @flood == old @flood + 1 and @glee == old @glee
  claim every dolphin: Dolphin {
    @season.pond(dolphin) is none and @season.order(dolphin) is none
  }

  claim every channel: Channel { @season.river.is_open(channel) }

  // The flood has the prediction that the diary made. Predictions never go back, and one that came
  // true is left behind, so none pays twice.
  claim @season.prediction == (old self).latest_prediction()
  claim if (old @season).prediction is some(was) {
    @season.prediction is some(next)
      and Int(next) >= Int(was) + if (old @season).proves_him_right() { 1 } else { 0 }
  }

  for (item, stash) in @season.ledger.stashes() { @found_at[Int(item)] = stash.height }
  @flood += 1
  @season = begin_season(@flood, @season.ledger, @latest_prediction(), edit @rng)
}
