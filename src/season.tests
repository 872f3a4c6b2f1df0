import ./fixtures { lucky, season_at, second_season_at, unlucky }

fn faces_of(luck: Luck) -> List<Int> {
  var faces: List<Int> = [luck.weather.current, luck.weather.ants, luck.weather.thunder]
  for face in luck.pinches { faces.push(face) }
  faces
}

// If any two dice show each pair of faces equally often, each is fair and says nothing of the
// other.
test "a week's seven dice are fair, and independent of each other and of last week's" {
  var rng = random.new(1), last_week = Luck.draw(edit rng), pairs = Map<[Int; 4], Int>()
  for _ in 0..20_000 {
    this_week = Luck.draw(edit rng)
    faces = faces_of(last_week) + faces_of(this_week)
    for a in 0..7 {
      for b in a + 1..14 { pairs.increment([a, b, faces[a], faces[b]]) }
    }

    last_week = this_week
  }

  // There are 70 pairs of dice. Each count should be about 200, with a standard deviation of 14.
  expect pairs.size == 70 * 100
  expect pairs.all((_, count) => 130 <= count <= 270)
}

test "a thing is pinched one week, and wedged at the next week's waterline" {
  var season = season_at(3, [])
  season.assign(:pipa, :pinch(:kettle))
  expect season.assign(:tuca, :wedge(:kettle, :fig)) fails :not_in_hoard(:kettle)
  expect season.play_week(lucky) == [:pinched(:pipa, :kettle)]

  season.assign(:tuca, :wedge(:kettle, :fig))
  expect season.play_week(lucky) == [:wedged(:tuca, :kettle, :fig)]
  expect season.river.level == 5
  expect season.ledger.place(:kettle)
    == :wedged(Stash { tree: :fig, height: 4, has_flourish: true })
}

test "a pinch works on as many faces as its odds say" {
  (dolphin, chance) = each((Dolphin.pipa, 9), (Dolphin.rosa, 7))
  var successes = 0
  for face in 0..10 {
    var season = season_at(1, [])
    season.assign(dolphin, :pinch(:kettle))
    expect season.chance_to_pinch(dolphin, :kettle) == chance
    _ = season.play_week(Luck { ..lucky, pinches: [face; 4] })
    if season.ledger.place(:kettle) == :hoard { successes += 1 }
  }

  expect successes == chance
}

test "each raid makes the camp jumpy for a week" {
  var season = season_at(1, [])
  season.assign(:tuca, :pinch(:kettle))
  season.assign(:rosa, :pinch(:helmet))
  expect season.play_week(unlucky) == [:fumbled(:tuca, :kettle), :fumbled(:rosa, :helmet)]
  expect season.chance_to_pinch(:rosa, :kettle) == 5
  _ = season.play_week(lucky)
  expect season.chance_to_pinch(:rosa, :kettle) == 7
}

test "two dolphins can't share a thing or a fork, but one can change its mind" {
  var season = season_at(3, [:kettle, :boots])
  season.assign(:tuca, :wedge(:kettle, :fig))
  expect season.assign(:rosa, :wedge(:kettle, :kapok)) fails :spoken_for(:kettle, :tuca)
  expect season.assign(:rosa, :wedge(:boots, :fig)) fails :fork_is_taken(:fig, :kettle)
  season.assign(:tuca, :wedge(:boots, :fig))
  expect season.assign(:pipa, :pinch(:kettle)) fails :not_in_camp(:kettle)
}

test "an old triumph can be fetched only in the week that the water reaches it" {
  var season = second_season_at(4)
  expect season.assign(:rosa, :fetch(:kettle)) fails :not_at_waterline(:kettle)
  expect season.play_week(lucky) == []
  expect season.assign(:tuca, :wedge(:boots, :kapok)) fails :fork_is_taken(:kapok, :kettle)

  var rescued = copy season
  rescued.assign(:rosa, :fetch(:kettle))
  expect rescued.play_week(lucky) == [:fetched(:rosa, :kettle)]
  expect season.play_week(lucky) == [:floated(:kettle)]
}

test "a dolphin behind a closing channel is stranded, though its wedge holds" {
  var season = season_at(5, [:kettle, :boots, :helmet])
  season.assign(:tuca, :wedge(:kettle, :kapok))
  season.assign(:rosa, :wedge(:boots, :rubber))
  expect season.risk(season.task(:tuca)) == 5
  expect season.risk(season.task(:rosa)) is none
  expect season.play_week(unlucky) == [
    :wedged(:tuca, :kettle, :kapok),
    :wedged(:rosa, :boots, :rubber),
    :closed(:needle),
    :stranded(:tuca, :needle),
  ]

  expect season.sulkers() == [:tuca]
  expect season.ledger.occupant(:kapok, 5) == :kettle
  expect season.assign(:tuca, :fish) fails :in_a_pond(:tuca)
  expect season.assign(:pipa, :wedge(:helmet, :kapok)) fails :channel_is_closed(:kapok, :needle)
}

test "a rescue runs the same risk, and the thing still reaches the hoard" {
  var season = second_season_at(5)
  season.assign(:rosa, :fetch(:kettle))
  _ = season.play_week(unlucky)
  expect season.pond(:rosa) == :needle
  expect season.ledger.place(:kettle) == :hoard
}

test "a pod that stays in open water is never stranded" {
  var season = season_at(5, [:kettle])
  _ = season.play_week(unlucky)
  _ = season.play_week(unlucky)
  season.assign(:tuca, :wedge(:kettle, :fig))
  _ = season.play_week(unlucky)
  expect season.river.stage == :dry
  expect season.sulkers() == []
}

test "fishing fills the larder, but more slowly at high water" {
  var season = season_at(1, [])
  expect season.fish_after_supper() == 9
  _ = season.play_week(lucky)
  _ = season.play_week(lucky)
  expect season.larder == full_larder
  expect season_at(6, []).fish_after_supper() == 9
  expect season_at(7, []).fish_after_supper() == 5
}

test "a pod that misses supper will only fish for a week" {
  var season = season_at(1, [])
  for week in 1..=2 {
    for at, dolphin in Dolphin.all { season.assign(dolphin, :pinch(Loot.all[at])) }
    expect season.play_week(unlucky).has(:went_hungry) == (week == 2)
    expect season.larder == 0
  }

  expect season.assign(:pipa, :pinch(:kettle)) fails :too_hungry
  _ = season.play_week(lucky)
  season.assign(:pipa, :pinch(:kettle))
}

test "each raider has a die of its own" {
  var season = season_at(1, [])
  season.assign(:pipa, :pinch(:kettle))
  season.assign(:rosa, :pinch(:helmet))
  expect season.play_week(Luck { ..lucky, pinches: [0, 9, 9, 0] })
    == [:fumbled(:pipa, :kettle), :pinched(:rosa, :helmet)]
}
