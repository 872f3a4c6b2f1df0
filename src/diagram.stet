// The forest from the side: trunks, water and stashes, with a row for each metre.
import ./ledger { Ledger, Tree }
import ./river { Height, River }

const margin = 5
const column = 20
const left_of_trunk = 5

pub fn draw(water: River, ledger: Ledger) -> List<Text> {
  var highest: Int = min(water.crest + 2, river.top)
  for (_, stash) in ledger.stashes() { highest = max(highest, stash.height) }

  var rows: List<Text> = [row("", _ => "  .@@@@@."), row("", _ => " (@@@@@@@)")]
  for height in reverse 1..=highest {
    rows.push(row("{height} m", tree => trunk(tree, height, water, ledger)))
  }

  rows.push(row("", tree => roots(tree, water)))
  rows.push(row("", tree => "  {tree.name} x{tree.fame}"))
  if water.stage != :dry { rows.push(row("", tree => "  {way_in(tree, water)}")) }
  rows
}

fn row(label: Str, cell: fn(Tree) -> Text) -> Text {
  var text = "{label} ".pad_start(margin)
  for tree in Tree.all { text.add(cell(tree).pad_end(column)) }
  text.trim_end()
}

fn trunk(tree: Tree, height: Height, water: River, ledger: Ledger) -> Text {
  fork = match ledger.occupant(tree, height) {
    some(item) if ledger.place(item) is :wedged(stash) and stash.is_old => "|-({item.name})"
    some(item) => "|={item.name}"
    none => "|"
  }

  backdrop = if height == water.level {
    "~".repeat(column)
  } else if height < water.level {
    (if height % 2 == 0 { ".   " } else { "  . " }).repeat(column / 4)
  } else {
    " ".repeat(column)
  }

  "{backdrop[..left_of_trunk]}{fork}{backdrop[left_of_trunk + fork.size..]}"
}

// In the dry season, the surveyor stands under the kapok and points.
fn roots(tree: Tree, water: River) -> Text {
  (if water.stage == :dry and tree == :kapok { `____/|\__\o_?!` } else { `____/|\` }).pad_end(
    column,
    '_',
  )
}

fn way_in(tree: Tree, water: River) -> Text {
  channel = tree.channel else return "open water"
  state = match water.warning(channel) {
    some(_) => "WARNING"
    none => if water.is_open(channel) { "open" } else { "SHUT" }
  }

  "{channel.title.trim_prefix("the ")}: {state}"
}
