fn last_flood_ledger() -> Ledger {
  var book = Ledger.new()
  book.begin_flood(loot.floods)
  book
}

const everything = last_flood_ledger()

expect parse("", everything) == []
expect parse("pinch kettle", everything) == [:order(none, :pinch(:kettle))]

expect parse(" Tuca wedge the KETTLE in the kapok ", everything)
  == [:order(:tuca, :wedge(:kettle, :kapok))]

expect parse("r f ket, b fish,, g", everything)
  == [:order(:rosa, :fetch(:kettle)), :order(:bolha, :fish), :go]

expect parse("look, ledger, pod, ?, leave,", everything) == [:look, :ledger, :pod, :help, :leave]

expect parse("dance", everything) fails :unknown_word("dance")
expect parse("pipa dance", everything) fails :unknown_word("dance")
expect parse("pinch moon", everything) fails :unknown_item("moon")
expect parse("wedge kettle oak", everything) fails :unknown_tree("oak")
expect parse("pinch b", everything) fails :ambiguous("b", ["boots", "bathtub"])
expect parse("wedge kettle", everything) fails :usage("wedge THING TREE")
expect parse("fish", everything) fails :usage("DOLPHIN fish")
expect parse("pipa go", everything) fails :usage("go")
expect parse("go, wedge kettle kapok", everything) fails :not_last
expect parse("go, go", everything) fails :not_last
expect parse("wait 5, look", everything) fails :not_last
expect parse("go, wait 5", everything) fails :not_last
expect parse("w 5", everything) fails :usage("wedge THING TREE")
expect parse("wai 5", everything) fails :unknown_word("wai")
expect parse("p ket, WAIT 07,", everything) == [:order(none, :pinch(:kettle)), :wait(7)]

test "'wait' takes any height from 1 to 15" {
  height = each(1..=15)
  expect parse("wait {height}", everything) == [:wait(height)]
}

test "'wait' takes nothing else, and no dolphin" {
  rest =
    each("", "0", "16", "-3", "+3", "3.0", "1_0", "7m", "7 m", "3 4", "seven", "٧", "9".repeat(30))
  expect parse("wait {rest}", everything) fails :usage("wait HEIGHT, from 1 to 15")
  expect parse("rosa wait 5", everything) fails :usage("wait HEIGHT, from 1 to 15")
}

test "every order can be spelled out in full" {
  (dolphin, item, tree) = (each(Dolphin.all), each(Loot.all), each(Tree.all))
  expect parse("{dolphin.title} wedge {item.name} {tree.name}", everything)
    == [:order(dolphin, :wedge(item, tree))]
}

test "no line makes it panic" (line: Text) {
  _ = parse(line, everything) catch _ {}
}
