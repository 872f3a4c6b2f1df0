expect parse("") == []
expect parse("pinch kettle") == [:order(none, :pinch(:kettle))]
expect parse(" Tuca wedge the KETTLE in the kapok ") == [:order(:tuca, :wedge(:kettle, :kapok))]
expect parse("r f ket, b fish,, g") == [:order(:rosa, :fetch(:kettle)), :order(:bolha, :fish), :go]
expect parse("look, ledger, pod, ?, leave,") == [:look, :ledger, :pod, :help, :leave]

expect parse("dance") fails :unknown_word("dance")
expect parse("pipa dance") fails :unknown_word("dance")
expect parse("pinch moon") fails :unknown_item("moon")
expect parse("wedge kettle oak") fails :unknown_tree("oak")
expect parse("pinch b") fails :ambiguous("b", ["boots", "bathtub"])
expect parse("wedge kettle") fails :usage("wedge THING TREE")
expect parse("fish") fails :usage("DOLPHIN fish")
expect parse("pipa go") fails :usage("go")
expect parse("go, wedge kettle kapok") fails :not_last
expect parse("go, go") fails :not_last
expect parse("wait 5, look") fails :not_last
expect parse("go, wait 5") fails :not_last
expect parse("w 5") fails :usage("wedge THING TREE")
expect parse("wai 5") fails :unknown_word("wai")
expect parse("p ket, WAIT 07,") == [:order(none, :pinch(:kettle)), :wait(7)]

test "'wait' takes any height from 1 to 15" {
  height = each(1..=15)
  expect parse("wait {height}") == [:wait(height)]
}

test "'wait' takes nothing else, and no dolphin" {
  rest =
    each("", "0", "16", "-3", "+3", "3.0", "1_0", "7m", "7 m", "3 4", "seven", "٧", "9".repeat(30))
  expect parse("wait {rest}") fails :usage("wait HEIGHT, from 1 to 15")
  expect parse("rosa wait 5") fails :usage("wait HEIGHT, from 1 to 15")
}

test "every order can be spelled out in full" {
  (dolphin, item, tree) = (each(Dolphin.all), each(Loot.all), each(Tree.all))
  expect parse("{dolphin.title} wedge {item.name} {tree.name}")
    == [:order(dolphin, :wedge(item, tree))]
}

test "no line makes it panic" (line: Text) {
  _ = parse(line) catch _ {}
}
