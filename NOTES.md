# Notes

## Open questions about the spec
- **Does a thing wedged this year float loose when this year's water covers it?** The spec only says
  that a bigger year floats *old* triumphs. Here a fresh wedge holds under water, and it loosens
  over the dry season.
- **Is a warning a promise that the channel will close?** Here it isn't. It gives odds, so that
  lingering is a gamble. A channel with no warning never closes that week.
- **Should the odds be printed, or left for the player to learn?** They're printed beside the signs,
  so that their honesty can be seen. The height of the crest is never shown ahead of time.

## Rules that must always hold
1. I can only wedge a thing, or fetch it back, at the height where the water stands this week.
2. Every object is in exactly one place that I can look up. Nothing vanishes or turns up twice.
3. When the game says "7 in 10", it happens on exactly seven of the ten faces of a fair die.
4. A channel never closes without a warning that week, and a dolphin is only stranded if I sent it
   through a channel that had one.
5. A triumph stays up until I fetch it, or a later flood rises above it.
6. A higher hiding place earns more glee.
7. A line that the game refuses changes nothing, so a typing mistake never costs me a week.
