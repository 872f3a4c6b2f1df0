# Reviews

## 2027-01-06, at ae11678
No bug found.

### What I tried
- 6,500 whole games of random orders on the built program, held to a separate model of the rules:
  refusals, who takes an order, fish, warnings, ponds, loose stashes, the ledger, the diary's heights,
  predictions and every score. Each of the six predictions came true in some of them.
- In those games, about 23,000 waits, each beside a second copy of the game that said `go`. The news
  and every later screen were the same. Rises, closings and pinches came at their printed odds.
- Heights of 0, 16, -1, +7, 7.0, 7m and 2^64 + 7, a dolphin before `wait` and an order after it,
  capitals, tabs, CR LF, a byte-order mark, bytes that aren't text, and the largest and smallest seeds.
- A line of a million orders, a height of ten million digits and 100,000 `look`s, each done in under a
  second. The game piped into itself plays no week. The 23 given cases print exactly.

### For the owner to decide
1. **Should a wait stop for a stash that could still be saved?** On river 3, type `pinch kettle, go`,
   `go`, `go`, `wedge kettle kapok`, `leave`, `go` and `wait 7`. The kettle floats away with its 150
   glee. With `go`, week 5 says "Fetch the kettle now". This is as the ticket asks, but the help on
   `wait` doesn't mention the risk.
2. **Should a wait print a closing channel's warning?** This is the open question in NOTES.md. On
   river 3, `wait 15` prints a WARNING and then "The Needle closes", though the ticket gives those
   weeks no line of their own. It happened in over a third of my waits, whose heights were random.
   Nobody is stranded, but the warning comes too late to act on, and the kapok is lost for that year.
3. **Should a wait be refused at a certain crest?** On river 8, `wait 14` shows "0 in 10 that it
   climbs. This is the crest." `wait 15` is still accepted, which spends the best week of the flood,
   and both channels close. That fits the ticket, since the river isn't falling yet.
4. **Should `leave` start the next flood?** In a dry season it acts as `go`, so `leave` twice ends in
   week 1 of flood 2. Neither the help nor NOTES.md says so. No week or glee is lost.

### What's called proved
The claims allow each of these slips, none of which is in the program. README.md now says so.
- `wait 7` could wait for 8 m. The claims on waiting don't cover the code that hands it the height.
- Every raider's die could always show the same face. The claim draws its dice with the game's own code.
- Marching ants could get worse odds than dithering ones. The claim is about the table of odds, and
  not the river's use of it.
- One sulker could cost the whole year's glee, prize and all. With a sulker, it's only proved to be
  between nothing and the full amount.

## 2027-01-06, at 72d0dec
No bug found. This review looked where the one above didn't.

### What I tried
- 2,000 whole games on the built program, from idle to busy, holding its screens to each other: the
  diagram to the ledger and the warnings, the plan's glee and fish to the week that followed, and the
  Loose lines to what floated. Also the diary's lists, theory numbers and comparisons with earlier
  years, and the ending. They reached every rank but Law of Nature.
- Each game again with only each week's final orders, shuffled, and without its refused lines, changes
  of mind and `look`s. Every week printed the same. Saying only `go` gave the same floods and signs.
- Two gaps that README.md names. All 15 pairs of signs print the table's odds, and four raiders in
  the first week of 8,000 rivers succeed independently, at their odds.
- A real terminal: Ctrl-D on an empty and a half-typed line, Ctrl-C, an arrow key, pasted lines,
  suspending and resuming, and hanging up. Bad and repeated options, closed input, output to a full
  device, and no final newline. Wide characters, emoji, NUL and a right-to-left mark in a word.

### For the owner to decide
1. **Should the screen urge a fetch when a rise is unlikely?** On river 3, type `pinch kettle, go`,
   `wait 7`, `wedge kettle kapok, leave`, `go` and `wait 7`. It says "Fetch the kettle now, before the
   river climbs past", at 1 in 10 of a rise and 8 in 10 of a pond. `leave` earns 221 that year.
   `fetch kettle, go` strands Rosa, and `wedge kettle fig, leave` then earns 130. The odds are shown
   and true, and NOTES.md only promises that the fetch can be made.
2. **Should a prediction always be possible?** A survey takes seven heights. On river 2, wedge
   something in each of the first five floods, and flood 6 asks for one, but its water only stands at
   1, 2, 4, 6 and 7 m. Flood 6 has too few heights on 463 of rivers 0 to 1,999, and flood 7 on 233.
   Nothing is lost but the prize, and the help doesn't say that a flood may rule it out.
3. **Should rule 6 in NOTES.md say "all else being equal", as README.md does?** On river 3, after
   `pinch boots, go`, the order `wedge boots kapok` is worth 150 after `wait 5`, and 147 after `wait 7`.
   A warning sends Rosa in place of Tuca, as the rules ask, so the higher stash has no flourish.
4. **Should things that are still in England spoil a short name?** In flood 1, `pinch h` gets "'h'
   could be helmet or harmonium", though the harmonium isn't in the camp or the ledger until flood 7.
