# Notes

## Open questions about the spec
None.

## Rules that must always hold
1. I can only wedge a thing, or fetch it back, at the height where the water stands this week.
2. Every object is in exactly one place that I can look up. Nothing vanishes or turns up twice.
3. When the game says "7 in 10", it happens on exactly seven of the ten faces of a fair die.
4. A channel never closes without a warning that week, and a dolphin is only stranded if I sent it
   through a channel that had one. In a week that a wait doesn't show, a channel that closes has its
   WARNING printed before that week's news, and other warnings are left out.
5. A triumph stays up until I fetch it, or any later flood rises above it, whatever the crest of the
   year when it was wedged.
6. In any one tree, a higher hiding place earns a stash more glee of its own, all else being equal.
   Who does the wedging may outweigh it. The prize for proving him right is separate, and low wedges
   may win it.
7. A line that the game refuses changes nothing, so a typing mistake never costs me a week.
8. A dolphin that I told to fish does nothing else that week, unless I give it another order by name.
9. An order that names nobody is never refused for want of a dolphin while one is free.
10. The prize is paid exactly when a flood's fresh wedges show what he predicted before that flood,
    and no prediction pays twice.
11. What the week's screen and the plan say about the prediction is true. If the plan says that my
    orders would prove him right, it's true once that week is played, whatever the dice do.
12. A year's sulks never cost earlier years' glee.
13. A wait leaves the game exactly where saying `go` for each of its weeks would have. It stops just
    when the water is as high as I asked or has no chance of climbing, and never plays such a week.
    So if the water is already that high, is at a certain crest ("0 in 10 that it climbs") or is
    falling, or the forest is dry, it's refused with "There's nothing to wait for." It doesn't stop
    for a warning or a loose stash. It prints each week's news, and then the screen where it stops.
14. The week's screen names every old stash that a rise would take, unless the river has no chance of
    rising, and only urges a fetch that the pod can make with no risk of a pond. If the pod can fetch
    it, but its tree's channel has a WARNING at any odds, the line says that fetching it risks a
    pond. The fetch is still allowed.
15. A start that fits just one tree, dolphin or thing in my ledger always means that one, wherever the
    thing is, unless the word is skipped or read as a command. The words `the`, `in`, `into` and `up`
    are skipped, so the theodolite is `th` or `theo`, and never `the`. Commands shorten only to `p`,
    `w`, `f`, `g`, `l` and `?`, so Pipa needs at least `pi`. If several things in the ledger fit, the
    refusal names only those, in the ledger's order. If none does, a word that fits just one thing
    yet to arrive means that thing, and any other gets "The expedition owns nothing called" it.

## Other rules that a player would notice
README.md says how to play, and the game's `help` and `pod` give the rules for glee, predictions,
fish, ponds and each dolphin. Besides those:
- No flood rises above 15 m.
- The odds are printed beside the signs. The height of the crest is never shown ahead of time.
- A warning gives odds, and is no promise that the channel will close.
- The river climbs 1 m a week, or 2 m after booming thunder. So it can skip an old stash's height,
  and then that stash can't be fetched.
- Heights are compared within one tree, and the deeper trees multiply the glee. So a kettle 5 m up
  the kapok earns more than one 8 m up the fig.
- Channels never close while the water is climbing. The fig needs none.
- Each raid, even a failed one, takes 1 off the odds of the next week's pinches.
- A thing that's pinched or fetched can be wedged from the next week on. A fork that's being emptied
  can't be refilled in the same week.
- The hoard is kept from year to year and earns nothing.
- Each flood starts with 4 fish and a fed pod, so a short supper in the last week costs nothing, and
  the plan says so.
- What floats loose earns nothing that year.
- A stranded dolphin's wedge or fetch still counts. It feeds itself.
- Each sulker's share of the glee is rounded down, and an old stash's half is rounded up.
- The surveyor revises his theory in each dry season with a fresh wedge, even if it isn't the kettle.
- There's no prediction before his first theory, and one stands for another flood if he revises
  nothing. Theories 1 to 6 predict:
  1. a ringleader: a three-star thing above two lesser ones in one tree (lesser is fewer stars)
  2. a horizon: three things with equal stars at one height
  3. a hedge: something at 3 m or lower in every tree
  4. a flock: five things in one tree
  5. a survey: things at seven different heights
  6. a homecoming: ten things in the trees
- The prize is rounded down, and sulks take their shares of the stashes and the prize together.
- While the prediction is true, the week's screen gives the prize before sulks, and the glee that's
  "waiting in the trees" includes it. The plan says when the week's orders, taken together, would
  prove him right or spoil his prediction.
- The diary gives his verdict after a flood with a prediction. Once he has a theory, each diary but
  the seventh ends with next year's prediction.
- The ranks take 0, 1, 5,000, 10,000 and, for Law of Nature, 18,000 glee.
- The plan says "fishes as ordered" of a dolphin that was told to fish.
- A dolphin is free if it has no order and isn't in a pond. An order that names no dolphin goes to
  whoever already has that thing to see to, and otherwise to the first who's free of:
  - for a pinch: Pipa, Rosa, Tuca, Bolha
  - for a wedge in the fig, or through a channel with no warning: Tuca, Rosa, Pipa, Bolha
  - for any other wedge, or a fetch: Rosa, Pipa, Tuca, Bolha
- If that leaves nobody, the line is refused with "Nobody is free". In a hungry week, the refusal is
  that the pod is too hungry, whoever is free.
- A wait's HEIGHT is 1 to 15, in digits with no sign, and may have leading zeros.
- `go`, `wait`, `leave` and `quit` have to be last on their line, so nobody is sent into a week unseen.
- The end of the input quits.
