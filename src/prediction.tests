import random
import ./fixtures { stores, water_at }

// A thing, its tree and its height.
type Spot = (Loot, Tree, Int)

fn wedges(spots: [Spot]) -> Wedges {
  var fresh: Wedges = [none; loot.count]
  for (item, tree, height) in spots { fresh[Int(item)] = Stash { tree, height } }
  fresh
}

fn shows(predicted: Prediction, spots: [Spot]) -> Bool { predicted.is_shown_by(wedges(spots)) }

// Puts the first few things in these forks.
fn filling(forks: [(Tree, Int)]) -> List<Spot> {
  List.filled_by(forks.size, at => (Loot.all[at], forks[at].0, forks[at].1))
}

// The least that bears each prediction out.
fn example(predicted: Prediction) -> List<Spot> {
  match predicted {
    :ringleader => [(:kettle, :fig, 9), (:umbrella, :fig, 4), (:boots, :fig, 1)]
    :horizon => [(:umbrella, :fig, 4), (:helmet, :rubber, 4), (:trousers, :kapok, 4)]
    :hedge => filling([(:fig, 3), (:rubber, 1), (:kapok, 3)])
    :flock => filling([1, 2, 4, 7, 15].map(height => (Tree.rubber, height)))
    :survey => filling([1, 2, 3, 5, 8, 9, 15].map(height => (Tree.all[height % 3], height)))
    :homecoming => filling(List.filled_by(10, at => (Tree.all[at % 3], 1 + at / 3)))
  }
}

expect [0, 1, 2, 3, 4, 5, 6, 7].map(number => of_theory(number)?.name else "")
  == ["", "ringleader", "horizon", "hedge", "flock", "survey", "homecoming", ""]

test "each prediction needs all of its example, and other stashes spoil nothing" {
  predicted = each(Prediction.all)
  spots = example(predicted)
  expect shows(predicted, spots) and not shows(predicted, [])
  for at in 0..spots.size { expect not shows(predicted, spots[..at] + spots[at + 1..]) }
  for item in [Loot.harmonium, :ladder, :medal] {
    for tree in Tree.all {
      for height in 1..=15 {
        if spots.any(spot => (spot.1, spot.2) == (tree, height)) { continue }
        expect shows(predicted, spots + [(item, tree, height)])
      }
    }
  }
}

test "a ringleader has three stars, and two things with fewer are below it in its own tree" {
  expect shows(:ringleader, [(:kettle, :fig, 3), (:umbrella, :fig, 2), (:helmet, :fig, 1)])
  expect not shows(:ringleader, [(:umbrella, :fig, 3), (:boots, :fig, 2), (:soap, :fig, 1)])
  expect not shows(:ringleader, [(:kettle, :fig, 3), (:clock, :fig, 2), (:boots, :fig, 1)])
  expect not shows(:ringleader, [(:kettle, :fig, 2), (:umbrella, :fig, 3), (:boots, :fig, 1)])
  expect not shows(:ringleader, [(:kettle, :fig, 3), (:umbrella, :kapok, 2), (:boots, :fig, 1)])
  expect not shows(:ringleader, [(:kettle, :kapok, 3), (:umbrella, :fig, 2), (:boots, :fig, 1)])
}

test "a horizon needs both the same stars and the same height" {
  expect shows(:horizon, [(:boots, :fig, 1), (:soap, :rubber, 1), (:medal, :kapok, 1)])
  expect shows(:horizon, [(:kettle, :fig, 15), (:clock, :rubber, 15), (:bathtub, :kapok, 15)])
  expect not shows(:horizon, [(:boots, :fig, 1), (:soap, :rubber, 1), (:wig, :kapok, 1)])
  expect not shows(:horizon, [(:boots, :fig, 1), (:soap, :rubber, 1), (:medal, :kapok, 2)])
}

test "a hedge is low in every tree, a flock is in one, and a survey counts each height once" {
  expect not shows(:hedge, filling([(:fig, 3), (:rubber, 4), (:kapok, 3)]))
  expect not shows(:hedge, filling([(:fig, 1), (:fig, 2), (:kapok, 3)]))
  expect not shows(:flock, filling([(:fig, 1), (:fig, 2), (:fig, 3), (:fig, 4), (:kapok, 5)]))
  expect not shows(:survey, example(:survey)[1..] + [(:medal, :fig, 2)])
}

test "a flourish neither adds a star nor spoils a match" {
  var leader = wedges([(:umbrella, :fig, 3), (:boots, :fig, 2), (:soap, :fig, 1)])
  leader[Int(Loot.umbrella)] = Stash { tree: :fig, height: 3, has_flourish: true }
  expect not Prediction.ringleader.is_shown_by(leader)

  predicted = each(Prediction.ringleader, Prediction.horizon)
  var adorned = wedges(example(predicted))
  adorned[Int(Loot.umbrella)] = Stash { tree: :fig, height: 4, has_flourish: true }
  expect predicted.is_shown_by(adorned)
}

test "an old stash only counts once it has been fetched and wedged again" {
  var book = stores([:kettle, :umbrella, :boots])
  book.wedge(:kettle, :fig, water_at(5), false)
  book.begin_flood(2)
  book.wedge(:boots, :fig, water_at(1), false)
  book.wedge(:umbrella, :fig, water_at(2), false)
  expect not Prediction.ringleader.is_shown_by(book.fresh_wedges())

  book.fetch(:kettle, water_at(5))
  book.wedge(:kettle, :fig, water_at(5), false)
  expect Prediction.ringleader.is_shown_by(book.fresh_wedges())
}

// A slow model, from the words of the predictions. It mustn't share code with `is_shown_by`.
fn is_as_predicted(predicted: Prediction, spots: [Spot]) -> Bool {
  match predicted {
    :ringleader => any_three(spots, (a, b, c) => {
      a.0.worth == 3 and [b, c].all(low => low.1 == a.1 and low.2 < a.2 and low.0.worth < a.0.worth)
    })
    :horizon =>
      any_three(spots, (a, b, c) => a.0.worth == b.0.worth == c.0.worth and a.2 == b.2 == c.2)
    :hedge => Set.of(spots.filter(spot => spot.2 < 4).map(spot => spot.1)).size == 3
    :flock => spots.any(one => spots.count(other => other != one and other.1 == one.1) > 3)
    :survey =>
      List.filled_by(16, height => height).count(height => spots.any(spot => spot.2 == height)) > 6
    :homecoming => spots.size > 9
  }
}

fn any_three(spots: [Spot], fit: fn(Spot, Spot, Spot) -> Bool) -> Bool {
  spots.any(a => spots.any(b => spots.any(c => a != b and b != c and a != c and fit(a, b, c))))
}

test "each prediction is judged as a slow model does, in crowded forests and in bare ones" {
  var rng = random.new(1), times_true = [0; 6]
  forests = 2000
  for _ in 0..forests {
    var spots = List<Spot>(), fresh: Wedges = [none; loot.count]
    crest = rng.between(2, 15)
    for _ in 0..rng.below(40) {
      (item, tree, height) =
        (Loot.all[rng.below(loot.count)], Tree.all[rng.below(3)], rng.between(1, crest))
      if spots.any(spot => spot.0 == item or (spot.1, spot.2) == (tree, height)) { continue }
      spots.push((item, tree, height))
      fresh[Int(item)] = Stash { tree, height, has_flourish: rng.below(3) == 0 }
    }

    for predicted in Prediction.all {
      expect predicted.is_shown_by(fresh) == is_as_predicted(predicted, spots)
      if predicted.is_shown_by(fresh) { times_true[Int(predicted)] += 1 }
    }
  }

  // The forests have to try both answers for each prediction.
  expect times_true.all(times => 100 <= times <= forests - 100)
}
