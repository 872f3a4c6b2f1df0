// Simple players, to check that the game rewards what it's meant to.
import ./game { Game }
import ./ledger { Tree }
import ./pod { Dolphin, Task }

// A player starts wedging once the chance of a rise is down to `patience`, and takes on a channel
// whose risk is at most `nerve`.
data Player { patience: Int, nerve: Int, rescues: Bool = true }

// Gives the task to the first of these who's free, unless that would cost the pod its supper.
fn offer(edit game: Game, task: Task, dolphins: [Dolphin]) -> Bool {
  for dolphin in dolphins {
    if game.season.task(dolphin) != :fish or game.season.refusal(dolphin, task) is not none {
      continue
    }

    game.assign(dolphin, task)
    if game.season.fish_after_supper() >= 0 { return true }
    game.assign(dolphin, :fish)
  }

  false
}

fn Player.give_orders(self, edit game: Game) {
  now = game.season
  if now.river.chance_of_rise() <= @patience {
    for item in now.ledger.items_at(:hoard).sorted_by(item => -item.worth) {
      for tree in reverse Tree.all {
        risk = now.risk(:wedge(item, tree)) else 0
        crew: List<Dolphin> = if risk == 0 { [:tuca, :rosa, :pipa] } else { [:rosa, :pipa] }
        if risk <= @nerve and offer(edit game, :wedge(item, tree), crew) { break }
      }
    }
  }

  for (item, stash) in now.ledger.stashes() {
    if @rescues and stash.is_old and now.risk(:fetch(item)) is none {
      _ = offer(edit game, :fetch(item), [:rosa, :tuca, :pipa])
    }
  }

  for item in now.ledger.items_at(:camp).sorted_by(item => -item.worth) {
    _ = offer(edit game, :pinch(item), [:pipa, :rosa])
  }
}

fn Player.average_glee(self) -> Int {
  games = 60
  var total = 0
  for seed in 0..games {
    var game = Game.new(seed)
    while not game.is_over() {
      if game.is_dry() { game.next_flood() }
      @give_orders(edit game)
      _ = game.play_week()
    }

    total += game.glee
  }

  total / games
}

test "it pays to linger, to take some risks and to rescue old triumphs, but not to overdo it" {
  sensible = Player { patience: 9, nerve: 4 }
  best = sensible.average_glee()
  worse = each(
    Player { ..sensible, patience: 10 },
    Player { ..sensible, patience: 0 },
    Player { ..sensible, nerve: 0 },
    Player { ..sensible, nerve: 10 },
    Player { ..sensible, rescues: false },
  )

  expect worse.average_glee() < best * 95 / 100
}
