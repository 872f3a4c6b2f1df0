import ./fixtures { stores, water_at }

expect of_stash(:kettle, Stash { tree: :kapok, height: 8 }) == 576
expect of_stash(:kettle, Stash { tree: :kapok, height: 8, is_old: true }) == 288
expect of_stash(:boots, Stash { tree: :fig, height: 8, has_flourish: true }) == 128

test "every stash counts, the hoard doesn't, and each sulker takes a share" {
  var ledger = stores([:kettle, :boots, :helmet])
  ledger.wedge(:kettle, :kapok, water_at(5), false)
  ledger.wedge(:boots, :fig, water_at(5), false)
  expect tally(ledger, _ => false) == Tally { gross: 250, earned: 250 }
  expect tally(ledger, dolphin => dolphin == :rosa).earned == 225
  expect tally(ledger, dolphin => dolphin is :tuca | :pipa).earned == 88
  expect tally(ledger, _ => true).earned == 1  // The shares round down: 62, 62, 100 and 25.
}
