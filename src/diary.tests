import ./pod { Task }

// Plays to the dry season, giving Pipa each of these tasks as soon as she can take it.
fn play_flood(edit game: Game, tasks: [Task]) -> Text {
  while not game.is_dry() {
    if tasks.first_where(task => game.season.refusal(:pipa, task) is none) is some(task) {
      game.assign(:pipa, task)
    }

    _ = game.play_week()
  }

  var page = Page.new()
  write(edit page, game)
  page.lines.map(line => line.trim()).join(" ")
}

test "he finds the kettle, and revises his theory only when there's something new" {
  var game = Game.new(3)
  first = play_flood(edit game, [:pinch(:kettle), :wedge(:kettle, :fig), :pinch(:boots)])
  expect first.contains("Found my kettle 2 metres up the fig tree. Stood beneath it")
  expect first.contains("No trace of my boots.")
  expect first.contains("THEORY OF KETTLES, No. 1: Steam rises.")

  game.next_flood()
  second = play_flood(edit game, [])
  expect second.contains("Came down unaided, wet through: my kettle.")
  expect second.contains("revise nothing") and not second.contains("THEORY")

  game.next_flood()
  third = play_flood(edit game, [:pinch(:kettle), :wedge(:kettle, :rubber)])
  expect third.contains("The kettle again, now ")
  expect third.contains("THEORY OF KETTLES, No. 2: It is not steam.")
}

test "he has a new theory for every flood, and a new remark for every thing" {
  expect Set.of([1, 2, 3, 4, 5, 6, 7].map(number => theory(number))).size == loot.floods
  expect Set.of(Loot.all.map(item => "{first_remark(item)}")).size == loot.count
}

test "he mentions everything that has left the camp, however busy the year" (seed: Int) {
  tasks: List<Task> = [Loot.boots, :umbrella, :helmet, :kettle].flat_map(item => {
    [Task.wedge(item, :fig), :pinch(item)]
  })

  var game = Game.new(seed)
  while not game.is_over() {
    if game.is_dry() { game.next_flood() }
    entry = play_flood(edit game, tasks)
    for item in Loot.all {
      if game.season.ledger.place(item) is not :england | :camp { expect entry.contains(item.name) }
    }
  }
}
