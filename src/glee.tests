import ./fixtures { stores, water_at }

expect of_stash(:kettle, Stash { tree: :kapok, height: 8 }) == 576
expect of_stash(:kettle, Stash { tree: :kapok, height: 8, is_old: true }) == 288
expect of_stash(:boots, Stash { tree: :fig, height: 8, has_flourish: true }) == 128

test "every stash counts, the hoard doesn't, and each sulker takes a share" {
  var ledger = stores([:kettle, :boots, :helmet])
  ledger.wedge(:kettle, :kapok, water_at(5), false)
  ledger.wedge(:boots, :fig, water_at(5), false)
  expect tally(ledger, false, _ => false) == Tally { prize: 0, gross: 250, earned: 250 }
  expect tally(ledger, false, dolphin => dolphin == :rosa).earned == 225
  expect tally(ledger, false, dolphin => dolphin is :tuca | :pipa).earned == 88
  expect tally(ledger, false, _ => true).earned == 1  // The shares round down: 62, 62, 100 and 25.
}

test "the prize is half of all the stashes, rounded down, and sulks take their shares of it too" {
  var ledger = stores([:kettle, :boots])
  ledger.wedge(:kettle, :kapok, water_at(5), false)
  ledger.begin_flood(2)
  ledger.wedge(:boots, :fig, water_at(2), false)
  expect tally(ledger, false, _ => false).earned == 113 + 4
  expect tally(ledger, true, _ => false) == Tally { prize: 58, gross: 175, earned: 175 }
  expect tally(ledger, true, dolphin => dolphin == :tuca)
    == Tally { prize: 58, gross: 175, earned: 105 }
  expect tally(ledger, true, _ => true).earned == 2  // The shares are 43, 43, 70 and 17.
}
