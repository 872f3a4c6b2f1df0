import ./fixtures { stores, unlucky, water_at }
import ./loot { Loot }

fn two_stashes() -> Ledger {
  var ledger = stores([:kettle, :boots])
  ledger.wedge(:kettle, :kapok, water_at(8), false)
  ledger.begin_flood(2)
  ledger.wedge(:boots, :fig, water_at(3), false)
  ledger
}

test "it shows the water, a sunken stash, an old one and a warning" {
  expect draw(water_at(5), two_stashes()) == [
    `       .@@@@@.             .@@@@@.             .@@@@@.`,
    `      (@@@@@@@)           (@@@@@@@)           (@@@@@@@)`,
    ` 8 m      |                   |                   |-(kettle)`,
    ` 7 m      |                   |                   |`,
    ` 6 m      |                   |                   |`,
    ` 5 m ~~~~~|~~~~~~~~~~~~~~~~~~~|~~~~~~~~~~~~~~~~~~~|~~~~~~~~~~~~~~`,
    ` 4 m .   .|  .   .   .   .   .|  .   .   .   .   .|  .   .   .`,
    ` 3 m   .  |=boots  .   .   .  |.   .   .   .   .  |.   .   .   .`,
    ` 2 m .   .|  .   .   .   .   .|  .   .   .   .   .|  .   .   .`,
    ` 1 m   .  |.   .   .   .   .  |.   .   .   .   .  |.   .   .   .`,
    `     ____/|\_________________/|\_________________/|\_____________`,
    `       fig x1              rubber x2           kapok x3`,
    `       open water          Sleeve: open        Needle: WARNING`,
  ]
}

test "a channel that has closed is shown as shut" {
  var water = water_at(5)
  water.flow(unlucky.weather)
  expect draw(water, two_stashes()).last()
    == `       open water          Sleeve: WARNING     Needle: SHUT`

  water.flow(unlucky.weather)
  expect draw(water, two_stashes()).last()
    == `       open water          Sleeve: SHUT        Needle: SHUT`
}

test "the dry forest has no water in it, and a surveyor" {
  var water = water_at(5)
  while water.stage != :dry { water.flow(unlucky.weather) }
  picture = draw(water, two_stashes()).join("\n")
  expect not picture.contains("~") and picture.contains(`\o`) and picture.contains("|=boots")
}

test "every name fits beside its trunk at the very top" {
  item = each(Loot.all)
  torrent = river.Weather { current: 0, ants: 9, thunder: 9 }
  var water = River.new(river.top, torrent), ledger = Ledger.new()
  for _ in 0..7 { water.flow(torrent) }
  expect water.level == river.top
  ledger.begin_flood(7)
  ledger.pinch(item)
  ledger.wedge(item, :kapok, water, false)
  ledger.begin_flood(7)
  expect draw(water, ledger)[2].contains("|-({item.name})~")
}
