# Who Put That Up There

Lead four pink river dolphins through seven floods. Pinch things from Sir Ambrose Plumb's survey
expedition, wedge them in the trees at high water, and get out before the channels close. When the
forest drains, read his diary as he finds his kettle overhead and revises his theory of kettles.
Each theory predicts what he'll find next year, and proving him right earns half as much glee again.
A flood may be too short for his prediction: a survey takes seven heights, and some floods have fewer.

     7 m      |                   |                   |-(kettle)
     6 m      |                   |                   |
     5 m ~~~~~|~~~~~~~~~~~~~~~~~~~|=trousers~~~~~~~~~~|~~~~~~~~~~~~~~
     4 m .   .|  .   .   .   .   .|  .   .   .   .   .|  .   .   .

## Playing

    stet build
    tmp/main              # a new river
    tmp/main --seed 3     # the same river every time

Type orders, and then `go` to play the week. Anyone without an order fishes. An order that names no
dolphin goes to one that's free, and `rosa fish` keeps Rosa out of that for the week. `wait 7` plays
the week, and then fishes until the water is at 7 m or can't climb. `help` gives the rules. On
river 3, these lines get you a first diary entry, though a bolder pod would wait for more water:

    pinch kettle, go
    go
    go
    wedge kettle kapok
    leave

## What's proved
These are about the game's state. What the screen says, and that a typed line is turned into the right
orders, weeks of play or height to wait for, are only tested.
- A thing goes into a tree, or is fetched from one, only at that week's waterline.
- Each thing has exactly one place, and a tree holds at most one at each height. In a week, a thing
  that nobody has an order for stays put, unless it's an old stash that the water has risen above.
  Between floods, the hoard and the stashes stay where they are, and what was adrift goes back to
  the camp.
- During a flood, an order is accepted exactly when its dolphin isn't in a pond, the pod isn't hungry
  (fishing is always fine), the thing is in the right place, the spot in the tree is free, the channel
  is open, and no other dolphin has that thing or spot.
- An order replaces that dolphin's earlier one, and nobody else's. Each dolphin's last order is
  carried out that week, though a pinch may miss, and none lasts longer.
- A dolphin that's told to fish stays fishing until an order names it or the week has been played.
- An order that names nobody goes to a dolphin that's free, or already has that thing to see to.
  Choosing one fails only if nobody is free or the pod is hungry. In a hungry week, the reason is
  always the hunger.
- Odds of "n in 10" come true on exactly n faces of a ten-sided die: for the river's rise, a channel's
  closing, a stranding and a pinch. That the dice are fair, and rolled afresh for each week and each
  raider, is only tested.
- In the table of odds, busier ants always mean a better chance of a rise, and louder thunder never
  means a worse one. That the river takes its odds from the right row is only tested.
- Every flood reaches 5 m. Once it turns, it falls 1 m, then 2 m, and then the forest is dry.
- A channel closes only in a week that has a warning for it, though `wait` and `leave` don't stop for
  one. A dolphin is stranded only if it was sent to the tree behind such a channel. A new flood opens
  the channels and frees the pod.
- Of the stashes that nobody fetches, a rise takes exactly those that were marked as loose that week.
- All else being equal, a stash earns more glee the higher it is in its tree.
- A year's sulks never cost earlier years' glee. How much they take from that year's stashes and
  prize is only tested.
- Each flood's prediction comes from Sir Ambrose's latest theory when that flood began. If it's judged
  true, the prize is half of what all the stashes earn, rounded down, and otherwise nothing. No
  prediction pays twice. The judging itself is only tested.
- Whatever the dice do, a week leaves exactly the fresh wedges that were planned, so luck can't change
  whether that week's orders prove him right.
- Waiting leaves the whole game, dice included, where playing each of those weeks in turn would. It
  goes on until the water is high enough or has no chance of climbing, and plays no week after that.
  It's turned down exactly when that's already so, or the forest is dry.
- A word that's read as a thing's name, and fits just one thing that has arrived, means that thing.
  That `ledger` lists just those things, and the answer to any other word, are only tested.
- A line that's refused leaves the game as it was, and time only passes on a line that's read as
  having `go`, `wait` or `leave` in it.

## What's only tested
- That the dice are fair and independent, and that in real games things happen as often as their
  odds say. That later floods tend to be bigger.
- That the screens print those signs, odds, warnings, loose stashes and places. There are examples of
  each, and src/reader.tests plays whole games and holds the screens to a notebook kept from them.
  It also checks that they name every stash that a rise would take, that a fetch they urge is allowed
  and risks no pond, and that a hunger they threaten comes.
- What a wait prints: each week's news, the warning of a channel that closes on the way, and the last
  screen. In whole games it's held to a player who reads each screen and says `go`.
- That the diary has the right heights and leaves nothing out.
- Which prediction each theory makes, and whether the fresh wedges show it. There are examples at the
  edge of each, and a slow model. The reader also holds the Theory line, the end of the plan, the
  diary's verdict and prediction, and the prize in the score to its notebook.
- How a typed line is read, that a good one is obeyed, and who's asked first for an unnamed order.
  src/roster.tests plays whole games and holds each line to its own roster of who was told what.
  src/names.tests plays whole games and holds short names to what `ledger` lists.
- How the odds of a pinch or a closing are worked out, the fishing, and the sums of glee.
- That a game ends after seven floods, fits 78 columns and doesn't crash. Its arithmetic and
  indexes are also checked at run time, as is that no week is played in a dry forest.
- That it pays to linger and to take some risks, but not every risk.
