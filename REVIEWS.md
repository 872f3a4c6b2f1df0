# Reviews

## 2027-01-06, at ae11678
No bug found.

### What I tried
- 6,500 whole games of random orders on the built program, held to a separate model of the rules:
  refusals, who takes an order, fish, warnings, ponds, loose stashes, the ledger, the diary's heights,
  predictions and every score. Each of the six predictions came true in some of them.
- In those games, about 23,000 waits, each beside a second copy of the game that said `go`. The news
  and every later screen were the same. Rises, closings and pinches came at their printed odds.
- Heights of 0, 16, -1, +7, 7.0, 7m and 2^64 + 7, a dolphin before `wait` and an order after it,
  capitals, tabs, CR LF, a byte-order mark, bytes that aren't text, and the largest and smallest seeds.
- A line of a million orders, a height of ten million digits and 100,000 `look`s, each done in under a
  second. The game piped into itself plays no week. The 23 given cases print exactly.

### For the owner to decide
1. **Should a wait stop for a stash that could still be saved?** On river 3, type `pinch kettle, go`,
   `go`, `go`, `wedge kettle kapok`, `leave`, `go` and `wait 7`. The kettle floats away with its 150
   glee. With `go`, week 5 says "Fetch the kettle now". This is as the ticket asks, but the help on
   `wait` doesn't mention the risk.
2. **Should a wait print a closing channel's warning?** This is the open question in NOTES.md. On
   river 3, `wait 15` prints a WARNING and then "The Needle closes", though the ticket gives those
   weeks no line of their own. It happened in over a third of my waits, whose heights were random.
   Nobody is stranded, but the warning comes too late to act on, and the kapok is lost for that year.
3. **Should a wait be refused at a certain crest?** On river 8, `wait 14` shows "0 in 10 that it
   climbs. This is the crest." `wait 15` is still accepted, which spends the best week of the flood,
   and both channels close. That fits the ticket, since the river isn't falling yet.
4. **Should `leave` start the next flood?** In a dry season it acts as `go`, so `leave` twice ends in
   week 1 of flood 2. Neither the help nor NOTES.md says so. No week or glee is lost.

### What's called proved
The claims allow each of these slips, none of which is in the program. README.md now says so.
- `wait 7` could wait for 8 m. The claims on waiting don't cover the code that hands it the height.
- Every raider's die could always show the same face. The claim draws its dice with the game's own code.
- Marching ants could get worse odds than dithering ones. The claim is about the table of odds, and
  not the river's use of it.
- One sulker could cost the whole year's glee, prize and all. With a sulker, it's only proved to be
  between nothing and the full amount.
