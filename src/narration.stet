// The words for what happened in a week, and for why a line was refused.
import ./commands { Mistake }
import ./page { capitalized, listed }
import ./pod { Dolphin }
import ./season { Event, Refusal }

// `turn` picks among a dolphin's ways of doing a thing. It isn't rolled, so that the wording can
// change without changing what a seed plays like.
pub fn event(happened: Event, turn: Size) -> Text {
  match happened {
    :pinched(dolphin, item) =>
      "{dolphin.title} pinches the {item.name}{pick(thefts(dolphin), turn)}."
    :fumbled(dolphin, item) =>
      "{dolphin.title} misses the {item.name}: {pick(fumbles, turn + Int(dolphin))}."
    :wedged(dolphin, item, tree) =>
      "{dolphin.title} wedges the {item.name} in the {tree.name}{pick(wedgings(dolphin), turn)}."
    :fetched(dolphin, item) => "{dolphin.title} works the {item.name} free, for the hoard."
    :floated(item) => "The river floats the {item.name} loose, and off toward the camp."
    :closed(channel) => "{capitalized(channel.title)} closes."
    :stranded(dolphin, channel) => "{dolphin.title} is on the wrong side of {channel.title}, and now lives in a pond. {sulk(dolphin)}"
    :went_hungry => "There isn't enough supper. Words are clicked that can't be taken back."
  }
}

fn pick(choices: [Text], turn: Size) -> Text { choices[turn % choices.size] }

fn thefts(dolphin: Dolphin) -> List<Text> {
  match dolphin {
    :bolha => [" in a misunderstanding about lunch", " by leaning on the boat", ", and a sandwich"]
    :pipa => [
      " without breaking eye contact",
      " in the middle of an inventory",
      ", and leaves a wet leaf as a receipt",
    ]
    :tuca => [
      " at the top of a needless somersault",
      ", then goes back to take a bow",
      " with a splash heard in Peru",
    ]
    :rosa => [
      " by pretending to be a log",
      " with the air of a customs officer",
      ", as she did from his father",
    ]
  }
}

const fumbles: List<Text> = [
  "the cook has a long ladle",
  "the surveyor has taken to sleeping with one eye open",
  "the parrot tells everyone",
  "a junior botanist is in the way, being sick",
  "a fit of the giggles, at the worst moment",
]

fn wedgings(dolphin: Dolphin) -> List<Text> {
  match dolphin {
    :bolha => [
      ", with only a few tooth marks",
      " more or less by accident",
      ", and asks about lunch",
    ]
    :pipa => [
      ", and wipes off the finprints",
      " so quietly that the tree doesn't notice",
      ", and was never there",
    ]
    :tuca => [" at a devastating angle", ", and adds an orchid", " upside down, as a statement"]
    :rosa => [
      " the way it was done in her day",
      " with one firm shove",
      ", and leaves a sloth in charge",
    ]
  }
}

table sulk(dolphin: Dolphin) -> Str {
  :bolha => "He has counted its fish. There are six."
  :pipa  => "There is nothing in it to steal."
  :tuca  => "He wishes it known that his career is over."
  :rosa  => "She has sulked in better."
}

pub fn refusal(reason: Refusal) -> Text {
  match reason {
    :too_hungry => "The pod is too hungry to do anything but fish this week."
    :in_a_pond(dolphin) => "{dolphin.title} is in a pond for the rest of the year."
    :channel_is_closed(tree, channel) =>
      "Nobody can reach the {tree.name}, since {channel.title} has closed."
    :not_in_camp(item) => "The camp has no {item.name} to pinch. Try 'ledger'."
    :not_in_hoard(item) => "The hoard has no {item.name} yet. A thing is pinched or fetched one week, and wedged in a later one."
    :not_at_waterline(item) =>
      "No tree has the {item.name} at the waterline, and dolphins can't climb."
    :fork_is_taken(tree, item) =>
      "The {tree.name}'s fork at this height is taken by the {item.name}."
    :spoken_for(item, dolphin) =>
      "{dolphin.title} is seeing to the {item.name}. Say '{dolphin.name} fish' first."
    :nobody_is_free => "Nobody is free. Name a dolphin to change its order."
    :forest_is_dry => "The forest is dry, and dolphins can't walk."
    :nothing_to_wait_for => "There's nothing to wait for."
  }
}

pub fn mistake(slip: Mistake) -> Text {
  match slip {
    :unknown_word(word) => "The pod doesn't know {quoted(word)}. Try 'help'."
    :unknown_item(word) => "The expedition owns nothing called {quoted(word)}. Try 'ledger'."
    :unknown_tree(word) => "There's no tree called {quoted(word)}. Choose fig, rubber or kapok."
    :ambiguous(word, names) => "{quoted(word)} could be {listed(names, "or")}."
    :usage(form) => "Say it like this: {form}."
    :not_last => "Nothing can follow 'go', 'wait', 'leave' or 'quit' on the same line."
  }
}

// The player's own word, kept short and made safe to print.
fn quoted(word: Str) -> Text {
  start = word.first_bytes(24)
  var text = "'"
  for c in start.chars {
    text.push_char(if c.is_unsafe_to_print() { '?' } else { c })
  }

  text + if start.size < word.size { "...'" } else { "'" }
}

expect event(:pinched(:pipa, :kettle), 4)
  == "Pipa pinches the kettle in the middle of an inventory."

expect event(:closed(:needle), 0) == "The Needle closes."
expect refusal(:in_a_pond(:tuca)) == "Tuca is in a pond for the rest of the year."

expect refusal(:channel_is_closed(:kapok, :needle))
  == "Nobody can reach the kapok, since the Needle has closed."

expect refusal(:fork_is_taken(:fig, :wig)) == "The fig's fork at this height is taken by the wig."
expect mistake(:ambiguous("b", ["boots", "bathtub"])) == "'b' could be boots or bathtub."
expect quoted("\u{1b}[2J") == "'?[2J'"
expect quoted("e".repeat(100)) == "'{"e".repeat(24)}...'"

test "every event makes a whole sentence" (happened: Event, turn: u16) {
  text = event(happened, turn)
  expect text == capitalized(text) and text.ends_with(".")
}
