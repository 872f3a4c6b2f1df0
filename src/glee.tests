import ./fixtures { stores, water_at }

expect of_stash(:kettle, Stash { tree: :kapok, height: 8 }) == 144
expect of_stash(:kettle, Stash { tree: :kapok, height: 8, is_old: true }) == 72
expect of_stash(:boots, Stash { tree: :fig, height: 8, has_flourish: true }) == 32

test "every stash counts, the hoard doesn't, and each sulker takes a share" {
  var ledger = stores([:kettle, :boots, :helmet])
  ledger.wedge(:kettle, :kapok, water_at(5), false)
  ledger.wedge(:boots, :fig, water_at(5), false)
  expect tally(ledger, _ => false) == Tally { gross: 100, earned: 100 }
  expect tally(ledger, dolphin => dolphin == :rosa).earned == 90
  expect tally(ledger, dolphin => dolphin is :tuca | :pipa).earned == 35
  expect tally(ledger, _ => true).earned == 0
}
