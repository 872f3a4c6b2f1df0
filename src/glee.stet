// What a dry season is worth to the pod.
import ./ledger { Ledger, Stash }
import ./loot { Loot }
import ./pod { Dolphin }

// Height is squared, since otherwise it pays as well to wedge at once as to wait for the crest. A
// flourish counts as one more star, and a joke is only half as good after the first time.
pub fn of_stash(item: Loot, stash: Stash) -> Size {
  stars = item.worth + if stash.has_flourish { 1 } else { 0 }
  fresh = stash.height * stash.height * stars * stash.tree.fame
  if stash.is_old { fresh.ceil_div(2) } else { fresh }
}

pub proof fn higher_is_better(item: Loot, low: Stash, high: Stash) {
  require high == Stash { ..low, height: high.height }, high.height > low.height
  claim of_stash(item, high) > of_stash(item, low)
}

// What this dolphin's sulk costs, out of the stashes and the prize. It rounds in the pod's favor.
pub fn lost_to_sulk(dolphin: Dolphin, gross: Size) -> Size { gross * dolphin.sulk / 100 }

// `gross` is the stashes and the prize together, before sulks.
pub data Tally { prize: Size, gross: Size, earned: Int }

pub fn tally(ledger: Ledger, is_proved_right: Bool, is_sulking: fn(Dolphin) -> Bool) -> Tally {
  // Even a whole pod in ponds can't eat into the glee of earlier years.
  claim 0 <= result.earned <= result.gross

  stashes = ledger.stashes().sum(((item, stash)) => of_stash(item, stash))
  prize = if is_proved_right { stashes / 2 } else { 0 }
  gross = stashes + prize
  lost =
    Dolphin.all.sum(dolphin => if is_sulking(dolphin) { lost_to_sulk(dolphin, gross) } else { 0 })
  Tally { prize, gross, earned: gross - lost }
}
