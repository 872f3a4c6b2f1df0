// Who takes an order, and what it means to be told to fish: examples, and then whole games.
import random
import ./fixtures { entries, say, say_or_fail, season_at, second_season_at, unlucky, water_showing }
import ./game { Game }
import ./ledger { Tree }
import ./loot { Loot }
import ./river { Ants }
import ./session { respond }

test "orders go to the best free dolphins, until none is left" {
  var game = Game.new(1)
  reply = respond(edit game, "p kettle, p helmet, p boots, p umbrella")
  expect reply.page.text().contains("Pipa  tries for the kettle, at 9 in 10")
  expect Dolphin.all.map(dolphin => game.season.task(dolphin))
    == [:pinch(:umbrella), :pinch(:kettle), :pinch(:boots), :pinch(:helmet)]
  expect respond(edit game, "p flag").page.text().starts_with("Nobody is free.")
}

test "Tuca wedges when it's safe, and Rosa when it isn't" {
  var now = season_at(5, [:kettle, :boots])
  expect volunteer(now, :wedge(:kettle, :rubber)) == :tuca
  expect volunteer(now, :wedge(:kettle, :kapok)) == :rosa

  now.assign(:rosa, :wedge(:kettle, :kapok))
  expect volunteer(now, :wedge(:kettle, :fig)) == :rosa
  _ = now.play_week(unlucky)
  expect volunteer(now, :wedge(:boots, :rubber)) == :pipa
}

test "an unnamed order goes to the first free dolphin in its list, whoever else is busy" {
  // At 5 m under muttering thunder, stampeding ants bring no warning, marching ones bring 1 in 10
  // for the Needle, and descending ones bring a warning for both channels.
  ants = each(Ants.stampeding, Ants.marching, Ants.descending)
  thieves: List<Dolphin> = [:pipa, :rosa, :tuca, :bolha]
  safe: List<Dolphin> = [:tuca, :rosa, :pipa, :bolha]
  wary: List<Dolphin> = [:rosa, :pipa, :tuca, :bolha]
  (task, asked) = each(
    (Task.pinch(:marmalade), thieves),
    (Task.wedge(:boots, :fig), safe),
    (Task.wedge(:boots, :rubber), if ants == :descending { wary } else { safe }),
    (Task.wedge(:boots, :kapok), if ants == :stampeding { safe } else { wary }),
    (Task.fetch(:kettle), wary),
  )

  errands: [Loot; 4] = [:umbrella, :helmet, :theodolite, :trousers]
  for busy in 0..16 {
    var now = Season.new(water_showing(5, ants, :muttering), second_season_at(1).ledger)
    for at, dolphin in Dolphin.all {
      if ((busy >> at) & 1) == 1 { now.assign(dolphin, :pinch(errands[at])) }
    }

    match asked.first_where(dolphin => ((busy >> Int(dolphin)) & 1) == 0) {
      some(first) => expect volunteer(now, task) == first
      none => expect volunteer(now, task) fails :nobody_is_free
    }
  }
}

test "a warning of 1 in 10 is enough to send Rosa in place of Tuca" {
  var game = Game.new(1)
  _ = say_or_fail(edit game, ["pinch kettle, go", "go", "go"])
  expect say(edit game, "wedge kettle kapok") == [
    "Bolha fishes, for 3",
    "Pipa fishes, for 2",
    "Tuca fishes, for 2",
    "Rosa wedges the kettle in the kapok, for 225 glee - 1 in 10 of a pond, costing 10%",
    "That leaves 10 fish.",
  ]
}

test "Rosa is asked first for a fetch" {
  var game = Game.new(1)
  _ = say_or_fail(edit game, ["pinch kettle, go", "go", "wedge kettle rubber, go", "go"])
  plan = say(edit game, "fetch kettle")
  expect plan == [
    "Bolha fishes, for 3",
    "Pipa fishes, for 2",
    "Tuca fishes, for 2",
    "Rosa fetches the kettle - 4 in 10 of a pond, costing 10%",
    "That leaves 10 fish.",
  ]
}

test "Bolha keeps fishing while another dolphin is free to wedge" {
  wedges = "wedge kettle fig, wedge helmet rubber, wedge boots kapok"
  var game = Game.new(3)
  _ = say_or_fail(edit game, ["p ket, p um, p hel, p boots, go"])
  expect say(edit game, wedges) == [
    "Bolha fishes, for 3",
    "Pipa wedges the boots in the kapok, for 12 glee",
    "Tuca wedges the kettle in the fig, for 16 glee",
    "Rosa wedges the helmet in the rubber, for 16 glee",
    "That's 1 fish short! The pod would spend all of next week fishing.",
  ]
}

test "a dolphin told to fish isn't sent to a pond by an order that names nobody" {
  var game = Game.new(1)
  _ = say_or_fail(edit game, ["pinch kettle, go", "go", "go"])
  news = say(edit game, "rosa fish, wedge kettle kapok, go")
  expect news[0] == "- Pipa wedges the kettle in the kapok, and was never there."
  expect news.filter(line => line.starts_with("Sulking: ")) == ["Sulking: Pipa"]
}

test "an order to fish holds for later lines, and lapses when the week is played" {
  var game = Game.new(3)
  expect say(edit game, "pipa fish") == [
    "Bolha fishes, for 3",
    "Pipa fishes as ordered, for 2",
    "Tuca fishes, for 2",
    "Rosa fishes, for 2",
    "That leaves 9 fish.",
  ]

  expect say(edit game, "pinch kettle") == [
    "Bolha fishes, for 3",
    "Pipa fishes as ordered, for 2",
    "Tuca fishes, for 2",
    "Rosa tries for the kettle, at 7 in 10",
    "That leaves 7 fish.",
  ]

  _ = say_or_fail(edit game, ["go"])
  expect say(edit game, "pinch umbrella") == [
    "Bolha fishes, for 3",
    "Pipa tries for the umbrella, at 8 in 10",
    "Tuca fishes, for 2",
    "Rosa fishes, for 2",
    "That leaves 10 fish.",
  ]
}

test "an order by name replaces 'fish', and 'fish' frees the thing for another dolphin" {
  var game = Game.new(3)
  expect say(edit game, "pipa fish, pipa pinch kettle")[1]
    == "Pipa tries for the kettle, at 9 in 10"
  _ = say_or_fail(edit game, ["pinch umbrella"])
  expect say(edit game, "pipa fish, pinch kettle") == [
    "Bolha fishes, for 3",
    "Pipa fishes as ordered, for 2",
    "Tuca tries for the kettle, at 7 in 10",
    "Rosa tries for the umbrella, at 7 in 10",
    "That leaves 5 fish.",
  ]
}

test "a refused line neither sets nor lifts an order to fish" {
  var game = Game.new(3)
  expect say(edit game, "pipa fish, pinch wig").last() == "Nothing on that line was done."
  _ = say_or_fail(edit game, ["pinch kettle"])
  expect say(edit game, "bolha fish, tuca fish, rosa fish") == [
    "Bolha fishes as ordered, for 3",
    "Pipa tries for the kettle, at 9 in 10",
    "Tuca fishes as ordered, for 2",
    "Rosa fishes as ordered, for 2",
    "That leaves 7 fish.",
  ]

  expect say(edit game, "rosa pinch boots, pinch moon").last() == "Nothing on that line was done."
  expect say(edit game, "pinch boots") == ["Nobody is free. Name a dolphin to change its order."]
}

test "a pod that's hungry says so, even if all of it was told to fish" {
  var game = Game.new(3)
  _ = say_or_fail(edit game, [
    "p ket, p um, p hel, p boots, go",
    "tuca wedge kettle fig, rosa wedge helmet rubber, bolha wedge boots kapok, go",
  ])
  expect say(edit game, "bolha fish, pipa fish, tuca fish, rosa fish")
      .count(line => line.contains(" fishes as ordered, "))
    == 4
  expect say(edit game, "pinch umbrella")
    == ["The pod is too hungry to do anything but fish this week."]
}

// The rest of this file is a player who mixes named orders, unnamed ones and 'fish', and keeps a
// roster of who was told what. It picks a dolphin for each unnamed order by the rules in NOTES.md,
// and mustn't call `volunteer` or ask the game who's free.
data Order { named: Dolphin?, task: Task }
data Roster { told: [Task?; pod.size] = [none; pod.size] }

fn Order.words(self) -> Text {
  "{@named?.name else ""} " + match @task {
    :fish => "fish"
    :pinch(item) => "pinch {item.name}"
    :wedge(item, tree) => "wedge {item.name} {tree.name}"
    :fetch(item) => "fetch {item.name}"
  }
}

// Most of these are allowed, so that the roster fills up.
fn Order.draw(now: Season, edit rng: random.Rng) -> Order {
  dolphin = Dolphin.all[rng.below(pod.size)]
  tree = Tree.all[rng.below(3)]
  tasks: List<Task> = Loot.all.filter_map(item => match now.ledger.place(item) {
    :camp => Task.pinch(item)
    :hoard => Task.wedge(item, tree)
    :wedged(stash) if stash.height == now.river.level => Task.fetch(item)
    else => none
  })

  match rng.choice(tasks) {
    some(task) if rng.below(4) > 0 => Order {
      named: if rng.below(3) == 0 { dolphin } else { none },
      task,
    }
    else => Order { named: dolphin, task: :fish }
  }
}

fn Roster.choose(self, now: Season, task: Task) -> Dolphin? {
  for dolphin in Dolphin.all {
    if @told[Int(dolphin)] is some(held) and held.item() == task.item() { return dolphin }
  }

  asked: List<Dolphin> = match task {
    :pinch(_) => [:pipa, :rosa, :tuca, :bolha]
    :wedge(_, tree) if tree.channel is some(way) and now.river.warning(way) is not none => [
      :rosa,
      :pipa,
      :tuca,
      :bolha,
    ]
    :wedge(_, _) => [:tuca, :rosa, :pipa, :bolha]
    else => [:rosa, :pipa, :tuca, :bolha]
  }

  asked.first_where(dolphin => @told[Int(dolphin)] is none and now.pond(dolphin) is none)
}

// Gives the orders one at a time and by name, and returns the words of the first refusal.
fn Roster.give_by_name(edit self, edit game: Game, orders: [Order]) -> Text? {
  for order in orders {
    dolphin = (order.named else @choose(game.season, order.task)) else {
      if game.season.is_hungry {
        return "The pod is too hungry to do anything but fish this week."
      }

      return "Nobody is free. Name a dolphin to change its order."
    }

    reply = respond(edit game, Order { ..order, named: dolphin }.words())
    if reply.was_refused { return reply.page.text() }
    @told[Int(dolphin)] = order.task
  }

  none
}

fn Roster.check(self, game: Game) {
  var trial = copy game
  plan = say(edit trial, "")
  for dolphin in Dolphin.all {
    expect game.season.task(dolphin) == (@told[Int(dolphin)] else :fish)
    expect plan.any(line => line.starts_with("{dolphin.title} fishes as ordered, for "))
      == (@told[Int(dolphin)] == :fish)
  }
}

test "in whole games, each line does what it would if it named the roster's dolphins" (seed: Int) {
  var game = Game.new(seed), rng = random.stream(seed, 1), roster = Roster {}
  while not game.is_over() {
    if game.is_dry() { _ = say(edit game, "go") }
    orders = List.filled_by(rng.below(4), _ => Order.draw(game.season, edit rng))
    plays_week = rng.below(3) == 0
    line = orders.map(order => order.words()).join(", ") + if plays_week { ", go" } else { "" }

    var draft = copy roster, twin = copy game
    refusal = draft.give_by_name(edit twin, orders)
    reply = respond(edit game, line)
    expect reply.was_refused == (refusal is not none)
    if refusal is some(words) {
      expect reply.page.text().starts_with(words)
    } else {
      expect entries(reply.page) == say(edit twin, if plays_week { "go" } else { "" })
      roster = if plays_week { Roster {} } else { draft }
    }

    roster.check(game)
  }
}
