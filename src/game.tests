import ./ledger { Place, Tree }
import ./loot { Loot }

// Gives each dolphin any order that the game will take, however unwise.
fn give_wild_orders(edit game: Game, edit rng: random.Rng) {
  for dolphin in Dolphin.all {
    for _ in 0..12 {
      item = Loot.all[rng.below(loot.count)]
      tasks: [Task; 3] = [:pinch(item), :wedge(item, Tree.all[rng.below(3)]), :fetch(item)]
      game.assign(dolphin, tasks[rng.below(3)]) catch _ {}
    }
  }
}

// The events alone must be enough to follow every object from one week's ledger to the next.
fn expect_events_explain(before: Season, after: Season, events: [Event]) {
  var places = Loot.all.map(item => before.ledger.place(item))
  for event in events {
    match event {
      :pinched(_, item) | :fetched(_, item) => places[Int(item)] = :hoard
      :wedged(dolphin, item, tree) => places[Int(item)] =
        :wedged(ledger.Stash { tree, height: before.river.level, has_flourish: dolphin == :tuca })
      :floated(item) => places[Int(item)] = :adrift
      else => {}
    }
  }

  expect places == Loot.all.map(item => after.ledger.place(item))
}

test "a wild pod gets through seven floods with everything accounted for" (seed: Int) {
  var game = Game.new(seed), rng = random.stream(seed, 1), dry_seasons = 0, total = 0
  loop {
    give_wild_orders(edit game, edit rng)
    before = game.season
    events = game.play_week()
    expect_events_explain(before, game.season, events)
    if not game.is_dry() { continue }

    dry_seasons += 1
    total += game.tally().earned
    if game.is_over() { break }
    game.next_flood()
    expect game.season.sulkers() == []
  }

  expect (dry_seasons, game.glee) == (7, total)
  expect game.season.ledger.items_at(:england) == []
}

test "a seed gives the same river whatever the pod does" (seed: Int) {
  var busy = Game.new(seed), idle = Game.new(seed), rng = random.stream(seed, 1)
  while not busy.is_dry() {
    give_wild_orders(edit busy, edit rng)
    _ = busy.play_week()
    _ = idle.play_week()
    expect busy.season.river == idle.season.river
  }
}

// How often something came true, for each of the odds that it was given.
type Record { tries: [Int; 11] = [0; 11], hits: [Int; 11] = [0; 11] }

fn Record.note(edit self, tenths: Int, came_true: Bool) {
  @tries[tenths] += 1
  if came_true { @hits[tenths] += 1 }
}

// The rate has to be within four standard deviations, which for 0 or 10 in 10 means exact. With 200
// tries, that's never as much as one and a half faces.
fn Record.expect_honest(self, odds_given: [Int]) {
  for tenths in odds_given { expect @tries[tenths] >= 200 }
  for tenths, tries in @tries {
    expect (10 * @hits[tenths] - tenths * tries).pow(2) <= 16 * tries * tenths * (10 - tenths)
  }
}

test "in real games, rises, closings, strandings and pinches come at the odds that were given" {
  var rises = Record {}, closings = Record {}, ponds = Record {}, pinches = Record {}
  for seed in 0..400 {
    var game = Game.new(seed), rng = random.stream(seed, 1)
    while not game.is_over() {
      if game.is_dry() { game.next_flood() }
      give_wild_orders(edit game, edit rng)
      before = game.season
      _ = game.play_week()
      after = game.season
      rises.note(before.river.chance_of_rise(), after.river.level > before.river.level)
      for channel in Channel.all {
        if not before.river.is_open(channel) { continue }
        closings.note(before.river.warning(channel) else 0, not after.river.is_open(channel))
      }

      for dolphin in Dolphin.all {
        task = before.task(dolphin)
        ponds.note(before.risk(task) else 0, after.pond(dolphin) != before.pond(dolphin))
        if task is :pinch(item) {
          pinches.note(before.chance_to_pinch(dolphin, item), after.ledger.place(item) == :hoard)
        }
      }
    }
  }

  rises.expect_honest([0, 2, 3, 4, 5, 6, 7, 8, 9, 10])
  closings.expect_honest([0, 1, 2, 3, 4, 5, 6, 7, 10])
  ponds.expect_honest([0, 1, 2, 4, 7, 10])
  pinches.expect_honest([1, 2, 3, 4, 5, 6, 7, 8, 9, 10])
}

test "later floods tend to be bigger, but any one may be smaller than the last" {
  var totals = [0; loot.floods], falls = 0
  for seed in 0..200 {
    var game = Game.new(seed), last_crest = 0
    while not game.is_over() {
      if game.is_dry() { game.next_flood() }
      while not game.is_dry() { _ = game.play_week() }
      crest = game.season.river.crest
      totals[game.flood - 1] += crest
      if crest < last_crest { falls += 1 }
      last_crest = crest
    }
  }

  for later in 2..loot.floods { expect totals[later] > totals[later - 2] + 100 }
  expect falls > 200
}
