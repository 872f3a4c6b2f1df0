// The welcome, the help and the pod's introductions.
import ./page { Page }
import ./pod { Dolphin }
import ./river { Thunder }
import ./season

pub fn welcome(edit page: Page, seed: Int) {
  page.heading("WHO PUT THAT UP THERE")
  page.say("""
    Every year the river climbs into the forest, and your four pink dolphins swim among the
    branches. This year there is also Sir Ambrose Plumb, Chief Surveyor, who has come to explain
    the place, and has brought a kettle.
    """)
  page.gap()
  page.say("""
    Pinch his things. Wedge them in the trees at high water. Be gone before the channels close.
    Then let him walk by in the dry season, and look up.
    """)
  page.gap()
  introductions(edit page)
  page.gap()
  page.say("Try 'pinch kettle, go'. Say 'help' for the rest. This is river number {seed}.")
}

pub fn introductions(edit page: Page) {
  for dolphin in Dolphin.all {
    page.entry(
      "  {dolphin.title.pad_end(6)}",
      "{character(dolphin)} In a pond, costs {dolphin.sulk}%.",
    )
  }
}

fn character(dolphin: Dolphin) -> Text {
  match dolphin {
    :bolha => "Mostly stomach. Catches {dolphin.extra_fish} more fish."
    :pipa => "Has an alibi. Adds {dolphin.knack} to the odds of a pinch."
    :tuca => "An artist. What he wedges counts one more star."
    :rosa => "A grandmother, who has seen ponds before."
  }
}

pub fn help(edit page: Page) {
  page.verbatim([
    "  pinch THING        raid the camp; what you get goes to the hoard",
    "  wedge THING TREE   put it in the fig, rubber or kapok, at the waterline",
    "  fetch THING        take it back out, if it's at the waterline",
    "  DOLPHIN fish       cancel its order, and keep it fishing this week",
    "  go                 play the week; anyone without an order fishes",
    "  wait HEIGHT        play the week, and fish until the water's there or falls",
    "  leave              play the week, and then fish until the forest is dry",
    "  look, ledger, pod  see the forest, where everything is, or who's who",
    "  quit               stop; the game isn't saved",
  ])
  page.gap()
  page.say("""
    The best free dolphin takes each order, unless you name one: 'rosa wedge kettle kapok'. After
    'tuca fish', Tuca isn't free that week, and only takes an order that names him. Join orders with
    commas, and shorten them if you like: 'p um, w ket k, g'.
    """)
  page.gap()
  page.entry(
    "Glee:    ",
    """
      Each dry season, a stash earns metres x metres x stars x its tree's number, and half that
      once it's old. A tree holds one thing at each height.
      """,
  )
  page.entry(
    "Theory:  ",
    """
      Each of Sir Ambrose's theories predicts what he'll find in the trees. It's judged when the
      forest drains, on that flood's fresh wedges, so an old stash only counts if you fetch it and
      wedge it again. His counts are minimums, other stashes spoil nothing, and Tuca's flourish
      adds no star here. Prove him right, and the prize is half of what all the stashes earn that
      year, old ones included. If he's wrong, you lose nothing. A flood may be too short for his
      prediction.
      """,
  )
  page.entry(
    "Floods:  ",
    """
      A fresh wedge, |=hat, holds even under water. An old one, |-(hat), floats back to the camp if
      the river climbs above it, so fetch it as the water arrives and put it higher. After booming
      thunder a rise is {Thunder.booming.lift} m, and can skip a stash, which then can't be fetched.
      """,
  )
  page.entry(
    "Ponds:   ",
    """
      The pod works first, and then the river moves. If a channel closes on a dolphin, its work still
      counts, but it sulks away a share of that year's glee. A channel only closes in a week with a
      WARNING.
      """,
  )
  page.entry(
    "Waiting: ",
    """
      A wait stops for neither a loose stash nor a warning. It does stop when the river has no chance
      of climbing.
      """,
  )
  page.entry(
    "Fish:    ",
    """
      The larder holds {season.full_larder}, and fishing is poor from {season.scattering_height} m
      up. If supper runs short, everyone fishes for the whole of the next week.
      """,
  )
}
