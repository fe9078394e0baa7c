# Notes

## Open questions
- **May the pitch hint at the concentration?** The spec hides it from observations, but a pitch that follows pH says something about it, as any pH meter does. The pitch therefore moves in steps of 0.1 pH, so the opening tone of a strong acid gives its concentration only to within about 12%.
- **When is a color lasting?** The spec doesn't say. Here it's lasting once the body of the flask shows it and no amount of swirling would change it. There's no 30-second wait, as there is at a bench, because the simulation knows the outcome.

## Rules that must always hold
1. The volume delivered is exactly the whole drops that fell, and all of it is in the flask.
2. I'm never told that a color is staying if swirling would take it away.
3. I hear of every lasting change, once and in order, however far speech falls behind.
4. Nothing that's said gives away the unknown concentration.
5. The color changes at the drop where it would at a real bench.
6. What happens doesn't depend on how often the program updates the simulation.

## Other rules
- The patch is a hundredth of the liquid. About two thirds of its titrant spreads in 10 s if the flask is still, 0.6 s if it's swirled gently and 0.3 s if vigorously.
- Time moves in steps of 10 ms, and a remainder is kept for the next call.
- A drop that's forming stays at the tip while the tap is closed, and `release_drop` doesn't disturb it. Less than a drop is left in the burette for good, and it can't be refilled.
- A color that more drops overtake before it has spread through the flask never counts as lasting.
- If two colors in the palette are equally near, the first one names the flask.
- The color that the flask begins with isn't announced.
- A drop that lands in a patch that's still colored doesn't make a new flash. Once the body of the flask changes color, no more is said of that patch.
- Observations never quote the burette's reading, so a student who overshoots has to live with it, as at a bench.
- A setup is refused if a molarity is outside 0 to 100, a pKa is outside -100 to 100 or out of order, or a solution's pH is outside -2 to 16. It's also refused if the flask or the palette is empty, a color has no name, an indicator doesn't have one more color than pKas, or a drop is 0 or larger than the burette.
