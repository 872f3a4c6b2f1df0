// Sir Ambrose Plumb's diary, written as he walks the dry forest.
import ./game { Game }
import ./ledger { Place, Stash }
import ./loot { Flood, Loot }
import ./page { Page, listed }
import ./pod { Dolphin }
import ./prediction { Prediction }

pub fn write(edit page: Page, game: Game) {
  paragraphs = [opening(game.flood)]
    + finds(game)
    + asides(game)
    + ponds(game)
    + verdict(game)
    + conclusion(game)
    + forecast(game)
  for paragraph in paragraphs {
    page.gap()
    page.entry("    ", paragraph)
  }
}

fn opening(flood: Flood) -> Text {
  match flood {
    1 =>
      "The water has gone, I did not notice where. Went ashore to begin understanding the forest."
    2 => "Another wet season spent below deck with the curtains drawn, so as not to prejudice my observations."
    3 => "The Royal Society has returned my paper. It had been folded into a small boat."
    4 => "I now walk everywhere looking straight up. Have discovered eleven species of root."
    5 => "London asks when it may expect the map. Replied that the ground is no longer where the action is."
    6 => "Slept well, roped to the bed. The bed is roped to the cook."
    else => "My last season. The junior botanist has gone home, or up."
  }
}

// A good year moves a dozen things, so of those that he has found before, he only dwells on the
// highest few, and of course the kettle.
const repeats_remarked_on = 2

fn finds(game: Game) -> List<Text> {
  fresh = Loot.all.filter_map(item => (item, try game.season.ledger.fresh_wedge(item)))
  var entries = List<Text>(), others = List<Loot>(), repeats = 0
  for (item, stash) in fresh.sorted_by(((_, stash)) => -stash.height) {
    spot = "{stash.height.with_noun("metre", "metres")} up the {stash.tree.name} tree"
    match game.last_found(item) {
      none => entries.push("Found my {item.name} {spot}. {first_remark(item)}")
      some(was) if item == :kettle or repeats < repeats_remarked_on => {
        remark = later_remark(was, stash, game.flood * repeats_remarked_on + repeats)
        entries.push("The {item.name} again, now {spot}. {remark}")
        repeats += 1
      }
      some(_) => others.push(item)
    }
  }

  if not others.is_empty() { entries.push("Also at it again: my {names(others)}.") }
  entries
}

table first_remark(item: Loot) -> Str {
  :kettle     => "Stood beneath it until teatime, and for some while after."
  :umbrella   => "It is open. It is keeping a sloth dry, which it never did for me."
  :helmet     => "A toucan has moved in, and the bearers have started saluting it."
  :boots      => "Checked, with some anxiety, that I was not in them."
  :theodolite => "Could not confirm the height, as that is what I use the theodolite for."
  :trousers   => "They appear to be striding. They never showed such purpose with me."
  :marmalade  => "The label says Keep In A Cool Dry Place. I cannot fault it."
  :bathtub    => "It is full. Something in it was humming, and stopped when I coughed."
  :flag       => "I am advised that the tree is now legally a colony, and outranks me."
  :monocle    => "It caught the sun at noon and set fire to my notes on it."
  :gramophone => "The howler monkeys have learned the whole of side one."
  :deckchair  => "Correctly unfolded. No man on this expedition has ever managed that."
  :soap       => "I have never been able to keep it even on a dish."
  :portrait   => "Mother has always looked down on me, but never from such a range."
  :cornet     => "The men say they are very sorry. I heard a cork."
  :slippers   => "Side by side, toes outward, as though expecting me."
  :clock      => "It was my grandfather's. It struck four, and a macaw came out."
  :wig        => "I do not own a wig. It has three eggs in it, and I want it back."
  :pudding    => "The densest object known to science. So much for my last hope, buoyancy."
  :harmonium  => "It took nine men to get it off the ship. It groans at me in a westerly."
  :ladder     => "I had sent for it specially, to get the other things down."
  :medal      => "For Services to Elevation. I concede that the tree has the better claim."
}

fn later_remark(was: Int, stash: Stash, turn: Size) -> Text {
  remarks: List<Text> = if stash.height > was {
    [
      "Only {was} when last measured. Nobody likes a climber.",
      "Up from {was}. At this rate, the Andes by Christmas.",
      "I had it down as {was}, and in ink.",
      "Evidently {was} was not good enough.",
      "A gain of {stash.height - was}. I have had no such promotion.",
      "Formerly {was}. Have written to the manufacturer.",
      "And to think that I complained about {was}.",
      "Plotted this against the earlier {was}, and ran out of paper.",
      "I blame myself, for making such a fuss at {was}.",
    ]
  } else if stash.height < was {
    [
      "Down from {was}. I am being lulled.",
      "Previously {was}. Left some grapes, in case of illness.",
      "Time was, {was} would have been nothing. None of us is getting any younger.",
    ]
  } else {
    ["The very same height as before. This is mere insolence.", "No higher, but smugger."]
  }

  remarks[turn % remarks.size]
}

fn names(items: [Loot]) -> Text { listed(items.map(item => "{item.name}")) }

// Everything else that the pod has touched gets a mention, so nothing drops out of the story.
fn asides(game: Game) -> List<Text> {
  book = game.season.ledger
  standing = book.stashes().filter(((_, stash)) => stash.is_old).map(((item, _)) => item)
  adrift = book.items_at(:adrift)
  missing = book.items_at(:hoard)
  var notes = List<Text>()
  if not standing.is_empty() {
    notes.push("Still aloft: my {names(standing)}. I nod as I pass.")
  }

  if not adrift.is_empty() {
    notes.push("Came down unaided, wet through: my {names(adrift)}. I asked no questions.")
  }

  if not missing.is_empty() {
    notes.push("No trace of my {names(missing)}. Have spoken to the parrot.")
  }

  if notes.is_empty() { [] } else { [notes.join(" ")] }
}

fn ponds(game: Game) -> List<Text> { game.season.sulkers().map(dolphin => "{sighting(dolphin)}") }

table sighting(dolphin: Dolphin) -> Str {
  :bolha => "A stout pink dolphin in a pond, a mile from the river. It watched me eat my entire lunch. Not relevant."
  :pipa  => "Passed a pond with a small pink dolphin in it, facing the other way. Cannot now find my pencil."
  :tuca  => "A pink dolphin lies in a pond with one flipper across its brow. When I look away, it sighs louder."
  :rosa  => "An elderly dolphin in a pond gave me such a look that I tucked in my shirt."
}

fn verdict(game: Game) -> List<Text> {
  predicted = game.season.prediction else return []
  outcome = if game.season.proves_him_right() {
    "there it is. Being right has given me a better idea."
  } else {
    "there is none. The forest has made an error."
  }

  ["I predicted a {predicted.name}, and {outcome}"]
}

fn conclusion(game: Game) -> List<Text> {
  if not game.season.ledger.has_fresh_wedge() {
    return ["Nothing new overhead. I put this down to firm leadership, and revise nothing."]
  }

  revision = "THEORY OF KETTLES, No. {game.theories}: {theory(game.theories)}"
  if kettle_excuse(game.season.ledger.place(:kettle)) is some(excuse) {
    [excuse, revision]
  } else {
    [revision]
  }
}

// He blames the kettle even in a year when it isn't up a tree.
fn kettle_excuse(place: Place) -> Text? {
  match place {
    :wedged(_) => none
    :england | :camp => "The kettle has stayed in camp, which is just what a ringleader would do."
    :hoard => "The kettle is in hiding, and I draw the obvious conclusion."
    :adrift => "The kettle has come down, no doubt for fresh instructions."
  }
}

fn theory(number: Int) -> Text {
  match number {
    1 => """
      Steam rises. A kettle, being steeped in the habit, will in time rise also, and may lead other
      objects astray. Our pilot, Dona Inez, says that it is the river. I explained that the river is
      down there.
      """
    2 => """
      It is not steam. The kettle stays perfectly still, and the rest of Brazil goes down. Dona Inez
      showed me a tidemark on the bark. It is touching how they notice things.
      """
    3 => """
      The kettle is a seed. Left in a warm climate it puts down a tree. Have planted the teaspoons,
      and expect a hedge.
      """
    4 => """
      Kettles migrate, but having no sense of north, they go up. The whistle is a mating call. I
      blush to think how often I have answered it.
      """
    5 => """
      The kettle is conducting a survey. It has better staff, and a better view. Dona Inez drew me a
      picture of a dolphin holding a kettle, with arrows. I have no time for folklore.
      """
    6 => """
      The tree is the natural home of all manufactured goods, and Sheffield merely a place where they
      fall. Newton saw one apple, going one way, and did not wait to see it go back.
      """
    else => """
      I am short and stout. I am often in hot water, and when left alone for long I scream. It has
      been staring me in the face. I shall sit at the foot of the kapok tonight, and await my turn.
      """
  }
}

fn forecast(game: Game) -> List<Text> {
  if game.is_over() { return [] }
  predicted = game.latest_prediction() else return []
  ["PREDICTION: Next year I shall find {wording(predicted)}."]
}

pub table wording(predicted: Prediction) -> Str {
  :ringleader => "a ringleader: a three-star thing above two lesser ones in one tree"
  :horizon    => "a horizon: three things with equal stars at one height"
  :hedge      => "a hedge: something at 3 m or lower in every tree"
  :flock      => "a flock: five things in one tree"
  :survey     => "a survey: things at seven different heights"
  :homecoming => "a homecoming: ten things in the trees"
}
