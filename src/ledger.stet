// Where everything is. Each object has one entry, so it can't be lost or be in two places, and the
// methods here are the only ways to move it.
import ./loot { Flood, Loot }
import ./river { Channel, Height, River }

// `fame` multiplies the glee: the deeper the tree, the nearer it is to the surveyor's dry camp.
pub table Tree | fame: Int | channel: Channel? {
  fig          | 1         | none
  rubber       | 2         | :sleeve
  kapok        | 3         | :needle
}

// A stash is old once it has been through a dry season, which shrinks the wood that grips it.
pub data Stash { tree: Tree, height: Height, has_flourish: Bool = false, is_old: Bool = false }

// The stash that a wedge would make this week. The claims spell it out for themselves, to check
// this.
pub fn Stash.fresh(tree: Tree, water: River, has_flourish: Bool) -> Stash {
  Stash { tree, height: water.level, has_flourish }
}

pub type Place = england | camp | hoard | wedged(Stash) | adrift

pub type Ledger { places: [Place; loot.count] }
  // A tree has one fork at each height, and it holds one thing.
  claim every a in 0..loot.count {
    every b in 0..loot.count {
      if @places[a] is :wedged(x) and @places[b] is :wedged(y) and a != b {
        x.tree != y.tree or x.height != y.height
      }
    }
  }

pub fn Ledger.new() -> Ledger { Ledger { places: [:england; loot.count] } }

pub fn Ledger.place(self, item: Loot) -> Place { @places[Int(item)] }

pub fn Ledger.items_at(self, place: Place) -> List<Loot> {
  Loot.all.filter(item => @place(item) == place)
}

pub fn Ledger.stashes(self) -> List<(Loot, Stash)> {
  Loot.all.filter_map(item => if @place(item) is :wedged(stash) { (item, stash) } else { none })
}

// The stash that this thing has been put in during this flood, if it's still there.
pub fn Ledger.fresh_wedge(self, item: Loot) -> Stash? {
  if @place(item) is :wedged(stash) and not stash.is_old { stash } else { none }
}

// For each thing, its fresh wedge.
pub type Wedges = [Stash?; loot.count]

pub fn Ledger.fresh_wedges(self) -> Wedges {
  claim every item: Loot {
    match @place(item) {
      :wedged(stash) if not stash.is_old => result[Int(item)] == stash
      else => result[Int(item)] is none
    }
  }

  var fresh: Wedges = [none; loot.count]
  for item in Loot.all {
    if @fresh_wedge(item) is some(stash) { fresh[Int(item)] = stash }
  }

  fresh
}

pub fn Ledger.has_fresh_wedge(self) -> Bool { Loot.all.any(item => @fresh_wedge(item) is not none) }

pub spec fn Ledger.is_free(self, tree: Tree, height: Height) -> Bool {
  every at in 0..loot.count {
    not (@places[at] is :wedged(stash) and stash.tree == tree and stash.height == height)
  }
}

pub fn Ledger.occupant(self, tree: Tree, height: Height) -> Loot? {
  claim (result is none) == @is_free(tree, height)

  Loot.all.first_where(item => {
    @place(item) is :wedged(stash) and stash.tree == tree and stash.height == height
  })
}

spec fn only_moves(before: Ledger, after: Ledger, item: Loot, to: Place) -> Bool {
  every other: Loot {
    after.place(other) == if other == item { to } else { before.place(other) }
  }
}

pub fn Ledger.pinch(edit self, item: Loot) {
  proved require @place(item) == :camp
  claim only_moves(old self, self, item, :hoard)

  @places[Int(item)] = :hoard
}

// This takes the river and not a height, so that no caller can choose one.
pub fn Ledger.wedge(edit self, item: Loot, tree: Tree, water: River, has_flourish: Bool) {
  proved require @place(item) == :hoard, @is_free(tree, water.level)
  claim only_moves(old self, self, item, :wedged(Stash { tree, height: water.level, has_flourish }))

  @places[Int(item)] = :wedged(Stash.fresh(tree, water, has_flourish))
}

pub fn Ledger.fetch(edit self, item: Loot, water: River) {
  proved require @place(item) is :wedged(stash) and stash.height == water.level
  claim only_moves(old self, self, item, :hoard)

  @places[Int(item)] = :hoard
}

// Sets adrift the old stashes that the water has risen above.
pub fn Ledger.float_loose(edit self, water: River) {
  claim every item: Loot {
    @place(item) == match (old self).place(item) {
      :wedged(stash) if stash.is_old and stash.height < water.level => :adrift
      else => (old self).place(item)
    }
  }

  for edit place in @places {
    if place is :wedged(stash) and stash.is_old and stash.height < water.level { place = :adrift }
  }
}

// Before a flood, new stores arrive, what drifted off is back in camp, and every stash is old.
pub fn Ledger.begin_flood(edit self, flood: Flood) {
  claim every item: Loot {
    match (old self).place(item) {
      :england => @place(item) == if item.arrives <= flood { :camp } else { :england }
      :camp | :adrift => @place(item) == :camp
      :hoard => @place(item) == :hoard
      :wedged(stash) => @place(item) == :wedged(Stash { ..stash, is_old: true })
    }
  }

  for at, edit place in @places {
    match place {
      :england => if Loot.all[at].arrives <= flood { place = :camp }
      :adrift => place = :camp
      :wedged(stash) => place = :wedged(Stash { ..stash, is_old: true })
      :camp | :hoard => {}
    }
  }
}
