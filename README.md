# Who Put That Up There

This is a game for the terminal, which you play by typing a line at a time. You lead four pink river
dolphins through seven floods. Each year the river climbs into the forest, and your pod pinches things
from Sir Ambrose Plumb's survey expedition and wedges them in the trees. When the forest drains, you
read his diary as he finds his kettle overhead and revises his theory of kettles.

Your score is called glee. Higher hiding places earn more of it, so you'll want to linger for high
water. If you linger too long, a dolphin spends the dry season sulking in a pond.

## A first flood

Build the game, and start it on river 3. A seed gives the same river every time, and without one you
get a new river.

    stet build
    tmp/main --seed 3

Then type these three lines:

    pinch kettle, go
    wait 5
    wedge kettle kapok, leave

The pod pinches the kettle, waits for 5 m of water, and leaves the kettle in the kapok tree. The forest
drains, and the diary says, in part:

    Found my kettle 5 metres up the kapok tree. Stood beneath it until
    teatime, and for some while after.

    THEORY OF KETTLES, No. 1: Steam rises. A kettle, being steeped in the
    habit, will in time rise also, and may lead other objects astray. Our
    pilot, Dona Inez, says that it is the river. I explained that the river is
    down there.

That earns 300 glee, though a bolder pod would have waited for more water.

## How to play

Each week you give orders, and the game answers with the **plan**, which says what each dolphin will
do. Then you play the week. Anyone without an order fishes, and if supper runs short, the whole pod
has to fish the next week.

| Type this | To do this |
|-|-|
| `pinch kettle` | Raid the camp. What you get goes to the **hoard**, the pod's store of things to wedge. |
| `wedge kettle kapok` | Put a thing from the hoard in the fig, the rubber or the kapok, at the waterline. |
| `fetch kettle` | Take a thing back from a tree to the hoard, if it's at the waterline. |
| `rosa fish` | Cancel Rosa's order, and keep her fishing this week, unless a later order names her. |
| `go` | Play the week. In a dry season, this starts the next flood. |
| `wait 7` | Play the week, and then fish until the water reaches 7 m or can't climb. |
| `leave` | Play the week, and then fish until the forest is dry. In a dry season, this acts as `go`. |
| `look`, `ledger`, `pod` | See the forest, where everything is, or what each dolphin is good at. |
| `help` | Read the rules. |
| `quit` | Stop. Nothing is saved. |

You can join orders with commas, and shorten names, as in `p ket, g`. An order goes to a dolphin that's
free, unless you name one, as in `rosa wedge kettle kapok`.

**The river.** The ants and the thunder give the odds that the water will climb. The highest that it
gets is the **crest**. The rubber and the kapok lie behind **channels**, which may close in a week with
a WARNING. A dolphin that's sent through one as it closes is stranded in a pond, and its **sulk** costs
a share of that year's glee.

**The trees.** A thing in a tree is a **stash**. One that was put there in this flood is a **fresh
wedge**, like the trousers below, and it holds even under water. After a dry season it's **old**, like
the kettle, and earns half as much. The screen calls an old stash **loose** when the next rise would
carry the water above it. If that happens it goes adrift, and is back in the camp for the next flood.

     7 m      |                   |                   |-(kettle)
     6 m      |                   |                   |
     5 m ~~~~~|~~~~~~~~~~~~~~~~~~~|=trousers~~~~~~~~~~|~~~~~~~~~~~~~~
     4 m .   .|  .   .   .   .   .|  .   .   .   .   .|  .   .   .

**The theories.** Sir Ambrose's theories predict what he'll find next year. If that flood's fresh
wedges prove him right, you win a **prize** of half as much glee again. A flood may be too short for his
prediction: a survey takes seven heights, and some floods have fewer.

NOTES.md has the finer rules.

## What's proved

`stet prove` proves these rules for every game. They're about the game's state, and not about the words
on the screen. The next section says what they leave to the tests.

### Where things are
- A thing goes into a tree, or is fetched from one, only at that week's waterline.
- Each thing has exactly one place, and a tree holds at most one thing at each height.
- In a week, a thing that nobody has an order for stays put, unless it's an old stash that the water
  has risen above. Of the stashes that nobody fetches, a rise takes exactly those that the game
  counted as loose that week.
- Between floods, the hoard and the stashes stay where they are, and what was adrift goes back to the
  camp.

### Orders
- During a flood, an order is accepted exactly when its dolphin isn't in a pond, the pod isn't hungry
  (unless the order is to fish), the thing is in the right place, the spot in the tree is free, the
  channel is open, and no other dolphin has that thing or spot.
- An order replaces that dolphin's earlier one, and nobody else's. Each dolphin's last order is
  carried out that week, though a pinch may miss, and none lasts longer.
- A dolphin that's told to fish stays fishing until an order names it or the week has been played.
- An order that names nobody goes to a dolphin that's free, or already has that thing to see to.
  Choosing one fails only if nobody is free or the pod is hungry. In a hungry week, the reason is
  always the hunger.
- A word that's read as a thing's name, and fits just one thing that has arrived from England, means
  that thing.

### The river and its odds
- Odds of "n in 10" come true on exactly n faces of a ten-sided die. That holds for the river's rise,
  a channel's closing, a stranding and a pinch.
- In the table of odds, busier ants always mean a better chance of a rise, and louder thunder never
  means a worse one.
- No flood turns before it reaches 5 m. Once it turns, it falls 1 m, then 2 m, and then the forest
  is dry.
- A channel closes only in a week that has a warning for it. A dolphin is stranded only if it was sent
  to the tree behind such a channel. A new flood opens the channels and frees the pod.

### Time
- A line that's refused leaves the game as it was, and time only passes on a line that's read as
  having `go`, `wait` or `leave` in it.
- A wait leaves the whole game, dice included, where playing each of its weeks in turn would. It goes
  on, whatever the warnings, until the water is high enough or has no chance of climbing, and plays no
  week after that. It's turned down exactly when that's already so, or the forest is dry.

### Glee and predictions
- All else being equal, a stash earns more glee the higher it is in its tree.
- A year's sulks never cost earlier years' glee.
- Each flood's prediction comes from Sir Ambrose's latest theory when that flood began. If it's judged
  true, the prize is half of what all the stashes earn, rounded down, and otherwise nothing. No
  prediction pays twice.
- Whatever the dice do, a week leaves exactly the fresh wedges that were planned, so luck can't change
  whether that week's orders prove him right.

## What's only tested

`stet test --scripts` checks the rest, on examples and on whole games of random orders.

### Typed lines
- The tests check that a line is read as the right orders, weeks of play or height to wait for, and
  that a good one is obeyed.
- They check who's asked first for an unnamed order, against a separate roster of who was told what.
- They check that `ledger` lists just the things that have arrived, and the answer to a short name
  that fits several of them or none.

### What's printed
- A test player keeps a notebook from the screens, and holds their odds, warnings, places, predictions
  and scores to it. It checks that they name every stash that a rise would take, that a fetch they
  urge is allowed and risks no pond, and that a hunger they threaten comes. The signs have examples.
- What `wait` and `leave` print, and the weeks that `leave` plays, are compared with a player who says
  `go` each week.
- The tests check that the diary has the right heights and leaves nothing out.

### Luck
- The tests check that the dice are fair and independent, and rolled afresh for each week and each
  raider, and that in real games things happen as often as their odds say.
- They check that the river takes its odds from the right row of the table, how the odds of a pinch or
  a closing are worked out, and that later floods tend to be bigger.

### Scoring and whole games
- The tests check the fishing, the sums of glee, and how much a sulk takes from that year's stashes
  and prize.
- They check which prediction each theory makes, and whether the fresh wedges show it, with examples
  at the edge of each and a slow model.
- They check that a game ends after seven floods, fits 78 columns and doesn't crash. Its arithmetic
  and indexes are also checked at run time, as is that no week is played in a dry forest.
- Simple test players show that it pays to linger and to take some risks, but not every risk.
