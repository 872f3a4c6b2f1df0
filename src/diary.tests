import ./pod { Task }

// Plays to the dry season, giving Pipa each of these tasks as soon as she can take it.
fn play_flood(edit game: Game, tasks: [Task]) -> Text {
  while not game.is_dry() {
    if tasks.first_where(task => game.season.refusal(:pipa, task) is none) is some(task) {
      game.assign(:pipa, task)
    }

    _ = game.play_week()
  }

  var page = Page.new()
  write(edit page, game)
  page.lines.map(line => line.trim()).join(" ")
}

test "he finds the kettle, and revises his theory only when there's something new" {
  var game = Game.new(3)
  first = play_flood(edit game, [:pinch(:kettle), :wedge(:kettle, :fig), :pinch(:boots)])
  expect first.contains("Found my kettle 2 metres up the fig tree. Stood beneath it")
  expect first.contains("No trace of my boots.")
  expect first.contains("THEORY OF KETTLES, No. 1: Steam rises.")

  game.next_flood()
  second = play_flood(edit game, [])
  expect second.contains("Came down unaided, wet through: my kettle.")
  expect second.contains("revise nothing") and not second.contains("THEORY")

  game.next_flood()
  third = play_flood(edit game, [:pinch(:kettle), :wedge(:kettle, :rubber)])
  expect third.contains("The kettle again, now ")
  expect third.contains("THEORY OF KETTLES, No. 2: It is not steam.")
}

test "he has a new theory for every flood, and a new remark for every thing" {
  expect Set.of([1, 2, 3, 4, 5, 6, 7].map(number => theory(number))).size == loot.floods
  expect Set.of([1, 2, 3, 4, 5, 6, 7].map(flood => opening(flood))).size == loot.floods
  expect Set.of(Loot.all.map(item => "{first_remark(item)}")).size == loot.count
}

test "he mentions everything that has left the camp, however busy the year" (seed: Int) {
  tasks: List<Task> = [Loot.boots, :umbrella, :helmet, :kettle].flat_map(item => {
    [Task.wedge(item, :fig), :pinch(item)]
  })

  var game = Game.new(seed)
  while not game.is_over() {
    if game.is_dry() { game.next_flood() }
    entry = play_flood(edit game, tasks)
    for item in Loot.all {
      if game.season.ledger.place(item) is not :england | :camp { expect entry.contains(item.name) }
    }
  }
}

test "a remark on a second sighting has the old height right, and which way the thing went" {
  turn = each(0..9)
  stash = Stash { tree: :fig, height: 9 }
  (up, down) = (later_remark(7, stash, turn), later_remark(13, stash, turn))
  expect up.contains("7") or up.starts_with("A gain of 2.")
  expect down.contains("13") and down != later_remark(7, stash, turn).replace("7", "13")
  expect ["The very same height", "No higher"].any(
    start => later_remark(9, stash, turn).starts_with(start)
  )
}

test "he gives each fresh wedge its true height and tree, and dwells on only a few old friends" (
  seed: Int,
) {
  var game = Game.new(seed), last_seen = Map<Loot, Int>()
  for flood in 1..=loot.floods {
    while not game.is_dry() {
      for dolphin in Dolphin.all {
        // The kettle goes up first, so that it's often the lowest.
        tasks =
          Loot.all.flat_map(item => [Task.wedge(item, :fig), :wedge(item, :rubber), :pinch(item)])
        if tasks.first_where(task => game.season.refusal(dolphin, task) is none) is some(task) {
          game.assign(dolphin, task)
        }
      }

      _ = game.play_week()
    }

    paragraphs = finds(game)
    var repeats = 0
    for (item, stash) in game.season.ledger.stashes().sorted_by(((_, stash)) => -stash.height) {
      if stash.is_old { continue }
      spot = "{stash.height} {if stash.height == 1 { "metre" } else { "metres" }} up the {stash.tree.name} tree."
      if last_seen.get(item) is some(was) {
        again = "The {item.name} again, now {spot} "
        remarks = paragraphs.filter_map(line => line.strip_prefix(again).map(rest => "{rest}"))
        expect remarks.size == if item == :kettle or repeats < 2 { 1 } else { 0 }
        expect remarks.all(
          remark => [0, 1, 2, 3, 4, 5, 6, 7, 8].any(
            turn => remark == later_remark(was, stash, turn)
          )
        )
        repeats += 1
      } else {
        expect paragraphs.has("Found my {item.name} {spot} {first_remark(item)}")
      }

      last_seen[item] = stash.height
    }

    if flood < loot.floods { game.next_flood() }
  }
}

test "he predicts once he has a theory, and stands by it until he revises or goes home" {
  ringleader = "PREDICTION: Next year I shall find a ringleader: a three-star thing above two lesser ones in one tree."
  var game = Game.new(3)
  expect not play_flood(edit game, []).lower_ascii().contains("predict")

  game.next_flood()
  first = play_flood(edit game, [:pinch(:kettle), :wedge(:kettle, :fig)])
  expect first.ends_with(ringleader) and not first.contains("I predicted")

  for flood in 3..=loot.floods {
    game.next_flood()
    entry = play_flood(edit game, [])
    expect entry.contains(
      "I predicted a ringleader, and there is none. The forest has made an error.  Nothing new"
    )
    expect entry.ends_with(if flood < loot.floods { ringleader } else { "revise nothing." })
  }
}

test "his verdict is on what he predicted before the flood, and not on his new theory" {
  var game = Game.new(3)
  _ = play_flood(edit game, [:pinch(:boots), :pinch(:umbrella), :pinch(:kettle), :pinch(:helmet)])
  game.next_flood()
  _ = play_flood(edit game, [:wedge(:helmet, :fig)])
  game.next_flood()
  entry =
    play_flood(edit game, [:wedge(:boots, :fig), :wedge(:umbrella, :fig), :wedge(:kettle, :fig)])
  expect entry.contains(
    "I predicted a ringleader, and there it is. Being right has given me a better idea.  THEORY"
  )
  expect entry.ends_with("I shall find a horizon: three things with equal stars at one height.")
}
