// What each of Sir Ambrose's theories predicts, and whether the trees bear it out.
import ./ledger { Stash, Tree, Wedges }
import ./loot { Loot }

// In the order of his theories.
pub type Prediction = ringleader | horizon | hedge | flock | survey | homecoming

// There's none before his first theory, and he only reaches a seventh as he goes home.
pub fn of_theory(number: Int) -> Prediction? { Prediction.all.get(number - 1) }

// Each count is a minimum, and stars are the thing's own, without a flourish.
pub fn Prediction.is_shown_by(self, fresh: Wedges) -> Bool {
  // He's never right about bare trees, so being right always gives him something new to explain.
  claim if result { Loot.all.any(item => fresh[Int(item)] is not none) }

  match self {
    :ringleader => Loot.all.any(leader => {
      leader.worth == 3
        and fresh[Int(leader)] is some(top)
        and count(fresh, (item, stash) => {
          item.worth < 3 and stash.tree == top.tree and stash.height < top.height
        }) >= 2
    })
    :horizon => Loot.all.any(first => {
      fresh[Int(first)] is some(level)
        and count(fresh, (item, stash) => {
          item.worth == first.worth and stash.height == level.height
        }) >= 3
    })
    :hedge => Tree.all.all(tree => {
      count(fresh, (_, stash) => stash.tree == tree and stash.height <= 3) >= 1
    })
    :flock => Tree.all.any(tree => count(fresh, (_, stash) => stash.tree == tree) >= 5)
    :survey => Set.of(fresh.filter_map(wedge => wedge?.height)).size >= 7
    :homecoming => count(fresh, (_, _) => true) >= 10
  }
}

fn count(fresh: Wedges, counts: fn(Loot, Stash) -> Bool) -> Size {
  Loot.all.count(item => fresh[Int(item)] is some(stash) and counts(item, stash))
}
