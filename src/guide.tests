import ./fixtures { say }
import ./game { Game }
import ./session { respond }

test "'pod' gives each dolphin's talent and sulk, and the rules bear the talents out" {
  var game = Game.new(1)
  expect say(edit game, "pod") == [
    "Bolha Mostly stomach. Catches 1 more fish. In a pond, costs 25%.",
    "Pipa Has an alibi. Adds 2 to the odds of a pinch. In a pond, costs 25%.",
    "Tuca An artist. What he wedges counts one more star. In a pond, costs 40%.",
    "Rosa A grandmother, who has seen ponds before. In a pond, costs 10%.",
  ]

  expect Dolphin.all.map(dolphin => game.season.chance_to_pinch(dolphin, :kettle)) == [7, 9, 7, 7]
}

test "'help' and '?' list the commands, and then give the rules" {
  var game = Game.new(3)
  expect respond(edit game, each("help", "?")).page.text() == """
      pinch THING        raid the camp; what you get goes to the hoard
      wedge THING TREE   put it in the fig, rubber or kapok, at the waterline
      fetch THING        take it back out, if it's at the waterline
      DOLPHIN fish       cancel its order, and keep it fishing this week
      go                 play the week; anyone without an order fishes
      wait HEIGHT        play the week, and fish until the water's there or falls
      leave              play the week, and then fish until the forest is dry
      look, ledger, pod  see the forest, where everything is, or who's who
      quit               stop; the game isn't saved

    The best free dolphin takes each order, unless you name one: 'rosa wedge
    kettle kapok'. After 'tuca fish', Tuca isn't free that week, and only takes an
    order that names him. Join orders with commas, and shorten them if you like:
    'p um, w ket k, g'.

    Glee:    Each dry season, a stash earns metres x metres x stars x its tree's
             number, and half that once it's old. A tree holds one thing at each
             height.
    Theory:  Each of Sir Ambrose's theories predicts what he'll find in the trees.
             It's judged when the forest drains, on that flood's fresh wedges, so
             an old stash only counts if you fetch it and wedge it again. His
             counts are minimums, other stashes spoil nothing, and Tuca's flourish
             adds no star here. Prove him right, and the prize is half of what all
             the stashes earn that year, old ones included. If he's wrong, you
             lose nothing. A flood may be too short for his prediction.
    Floods:  A fresh wedge, |=hat, holds even under water. An old one, |-(hat),
             floats back to the camp if the river climbs above it, so fetch it as
             the water arrives and put it higher. After booming thunder a rise is
             2 m, and can skip a stash, which then can't be fetched.
    Ponds:   The pod works first, and then the river moves. If a channel closes on
             a dolphin, its work still counts, but it sulks away a share of that
             year's glee. A channel only closes in a week with a WARNING.
    Waiting: A wait stops for neither a loose stash nor a warning. It does stop
             when the river has no chance of climbing.
    Fish:    The larder holds 10, and fishing is poor from 7 m up. If supper runs
             short, everyone fishes for the whole of the next week.
    """
}
