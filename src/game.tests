import ./ledger { Place, Tree }
import ./loot { Loot }

// Gives each dolphin any order that the game will take, however unwise.
fn give_wild_orders(edit game: Game, edit rng: random.Rng) {
  for dolphin in Dolphin.all {
    for _ in 0..12 {
      item = Loot.all[rng.below(loot.count)]
      tasks: [Task; 3] = [:pinch(item), :wedge(item, Tree.all[rng.below(3)]), :fetch(item)]
      game.assign(dolphin, tasks[rng.below(3)]) catch _ {}
    }
  }
}

// The events alone must be enough to follow every object from one week's ledger to the next.
fn expect_events_explain(before: Season, after: Season, events: [Event]) {
  var places = Loot.all.map(item => before.ledger.place(item))
  for event in events {
    match event {
      :pinched(_, item) | :fetched(_, item) => places[Int(item)] = :hoard
      :wedged(dolphin, item, tree) => places[Int(item)] =
        :wedged(ledger.Stash { tree, height: before.river.level, has_flourish: dolphin == :tuca })
      :floated(item) => places[Int(item)] = :adrift
      else => {}
    }
  }

  expect places == Loot.all.map(item => after.ledger.place(item))
}

test "a wild pod gets through seven floods with everything accounted for" (seed: Int) {
  var game = Game.new(seed), rng = random.stream(seed, 1), dry_seasons = 0, total = 0
  loop {
    give_wild_orders(edit game, edit rng)
    before = game.season
    events = game.play_week()
    expect_events_explain(before, game.season, events)
    if not game.is_dry() { continue }

    dry_seasons += 1
    total += game.tally().earned
    if game.is_over() { break }
    game.next_flood()
    expect game.season.sulkers() == []
  }

  expect (dry_seasons, game.glee) == (7, total)
  expect game.season.ledger.items_at(:england) == []
}

test "a seed gives the same river whatever the pod does" (seed: Int) {
  var busy = Game.new(seed), idle = Game.new(seed), rng = random.stream(seed, 1)
  while not busy.is_dry() {
    give_wild_orders(edit busy, edit rng)
    _ = busy.play_week()
    _ = idle.play_week()
    expect busy.season.river == idle.season.river
  }
}
