// Seasons in known states, for the other tests.
import ./ledger { Ledger }
import ./loot { Loot }
import ./river { Height, River, Weather }
import ./season { Luck, Season }

// Every pinch works, and the river climbs a metre.
pub const lucky = Luck { weather: Weather { current: 0, ants: 5, thunder: 0 }, pinches: [0; 4] }

// Every pinch that can fail does, and the river turns if it can.
pub const unlucky = Luck { weather: Weather { current: 9, ants: 5, thunder: 0 }, pinches: [9; 4] }

// The first flood's stores, with these already pinched.
pub fn stores(hoard: [Loot]) -> Ledger {
  var ledger = Ledger.new()
  ledger.begin_flood(1)
  for item in hoard { ledger.pinch(item) }
  ledger
}

// The ants stampede up to 4 m, and dither from 5 m to 6 m.
pub fn water_at(level: Height) -> River {
  var water = River.new(6, lucky.weather)
  while water.level < level { water.flow(lucky.weather) }
  water
}

pub fn season_at(level: Height, hoard: [Loot]) -> Season {
  Season.new(water_at(level), stores(hoard))
}

// The second flood, with the kettle left in the kapok at 5 m and the boots in the hoard.
pub fn second_season_at(level: Height) -> Season {
  var ledger = stores([:kettle, :boots])
  ledger.wedge(:kettle, :kapok, water_at(5), false)
  ledger.begin_flood(2)
  Season.new(water_at(level), ledger)
}
