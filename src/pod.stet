// The dolphins, and what they can be asked to do.
import ./ledger { Tree }
import ./loot { Loot }

// `knack` is added to the tenths of a pinch. `sulk` is the percentage of a dry season's glee that
// the pod loses with this dolphin in a pond.
pub table Dolphin | title: Str | extra_fish: Int | knack: Int | has_flourish: Bool | sulk: Int {
  bolha           | "Bolha"    | 1               | 0          | false              | 25
  pipa            | "Pipa"     | 0               | 2          | false              | 25
  tuca            | "Tuca"     | 0               | 0          | true               | 40
  rosa            | "Rosa"     | 0               | 0          | false              | 10
}

pub const size = Dolphin.all.size

pub type Task = fish | pinch(Loot) | wedge(Loot, Tree) | fetch(Loot)

pub fn Task.item(self) -> Loot? {
  match self {
    :fish => none
    :pinch(item) | :wedge(item, _) | :fetch(item) => item
  }
}
