import ./fixtures { stores, water_at }

fn kettle_wedged_at(level: Height) -> Ledger {
  var ledger = stores([:kettle])
  ledger.wedge(:kettle, :kapok, water_at(level), false)
  ledger
}

test "stores arrive flood by flood, until nothing is left in England" {
  var ledger = Ledger.new()
  ledger.begin_flood(1)
  expect ledger.items_at(:camp) == [:kettle, :umbrella, :helmet, :boots]
  ledger.begin_flood(7)
  expect ledger.items_at(:camp).size == loot.count
}

test "a fresh wedge holds under water" {
  var ledger = kettle_wedged_at(4)
  ledger.float_loose(water_at(9))
  expect ledger.occupant(:kapok, 4) == :kettle
}

test "an old stash floats once the water is above it, and is back in camp next year" {
  var ledger = kettle_wedged_at(4)
  ledger.begin_flood(2)
  ledger.float_loose(water_at(4))
  expect ledger.stashes() == [(:kettle, Stash { tree: :kapok, height: 4, is_old: true })]

  ledger.float_loose(water_at(5))
  expect ledger.items_at(:adrift) == [:kettle]
  ledger.begin_flood(3)
  expect ledger.place(:kettle) == :camp
}

test "fetching frees the fork" {
  var ledger = kettle_wedged_at(4)
  ledger.fetch(:kettle, water_at(4))
  expect ledger.place(:kettle) == :hoard
  expect ledger.occupant(:kapok, 4) is none
}
