# Who Put That Up There

Lead four pink river dolphins through seven floods. Pinch things from Sir Ambrose Plumb's survey
expedition, wedge them in the trees at high water, and get out before the channels close. When the
forest drains, read his diary as he finds his kettle overhead and revises his theory of kettles.

     7 m      |                   |                   |-(kettle)
     6 m      |                   |                   |
     5 m ~~~~~|~~~~~~~~~~~~~~~~~~~|=trousers~~~~~~~~~~|~~~~~~~~~~~~~~
     4 m .   .|  .   .   .   .   .|  .   .   .   .   .|  .   .   .

## Playing

    stet build
    tmp/main              # a new river
    tmp/main --seed 3     # the same river every time

Type orders, and then `go` to play the week. Anyone without an order fishes. `help` gives the rules.
On river 3, these lines get you a first diary entry, though a bolder pod would wait for more water:

    pinch kettle, go
    go
    go
    wedge kettle kapok
    leave

## What's proved
- A thing goes into a tree, or is fetched from one, only at that week's waterline.
- Each object has exactly one place, and no two share a fork. In a week, a thing that nobody has an
  order for stays put, unless it's an old stash that the water has risen above. Between floods,
  the hoard and the stashes stay where they are.
- Odds of "n in 10" come true on exactly n faces of a ten-sided die: for the river's rise, a channel's
  closing, a stranding and a pinch.
- A channel closes only in a week when the river has a warning for it, and a dolphin is stranded
  only if its order had a risk.
- The same stash earns more glee if it's higher, and a year's sulks never cost earlier years' glee.
- A line that's refused leaves the game as it was.

## What's only tested
- That the die is fair, and that each raider rolls its own.
- That the screens print those odds, warnings and places, and that the diary leaves nothing out.
- Which lines are accepted, which channel leads to which tree, the fishing, and the sums of glee.
- That a game ends after seven floods, fits 78 columns and doesn't crash. Its arithmetic and
  indexes are also checked at run time.
- That it pays to linger and to take some risks, but not every risk.
