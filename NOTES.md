# Notes

## Open questions
- **May the timing of an observation give the concentration away?** The words never do, but mixing has no randomness, so a student with a stopwatch and the mixing rule below can work it out early. After ten drops in a still flask of the tutor's vinegar, "Patch gone" comes at 8.85 s, which gives 0.0837 mol/L for the true 0.0836. That's fine for practice, but not for an exam. The alternative is to vary the speed of mixing at random, from a seed that the tutor supplies.
- **May the pitch hint at the concentration?** The spec hides it from observations, but a pitch that follows pH says something about it, as any pH meter does. The pitch therefore moves in steps of 0.1 pH, so the opening tone of a strong acid gives its concentration only to within about 12%. Timing the steps tells more: after one drop in a still flask, the patch's pitch first falls at 1.89 s for 0.100 mol/L, and at 1.55 s for 0.101.
- **When is a color lasting?** The spec doesn't say. Here it's lasting once the body of the flask shows it and no amount of swirling would change it. There's no 30-second wait, as there is at a bench, because the simulation knows the outcome.
- **Should the tutor supply the colors between an indicator's forms?** The library averages the two, and takes the nearest name in the whole palette. Pure yellow and pure blue average to gray, so with CSS's colors bromothymol blue is called yellow, orange, green, purple and then blue. A palette of only the lesson's colors avoids that. The alternative is a list of names and pH ranges for each indicator.

## Rules that must always hold
1. The volume delivered is exactly the whole drops that fell, and all of it is in the flask.
2. I'm never told that a color is staying if swirling would take it away.
3. I hear of every lasting change, once and in order, however far speech falls behind.
4. Nothing that's said gives away the unknown concentration. When it's said is an open question, above.
5. The color changes at the drop where it would at a real bench, and doesn't flicker between two names.
6. What happens doesn't depend on how often the program updates the simulation.

## Other rules
- The patch is a hundredth of the liquid. About two thirds of its titrant spreads in 10 s if the flask is still, 0.6 s if it's swirled gently and 0.3 s if vigorously.
- Time moves in steps of 10 ms, and a remainder is kept for the next call.
- A drop that's forming stays at the tip while the tap is closed, and `release_drop` doesn't disturb it. Less than a drop is left in the burette for good, and it can't be refilled.
- A color that more drops overtake before it has spread through the flask never counts as lasting.
- If the body of the flask passes through other colors and comes back, the return is told as a lasting change, even if speech was too busy to tell the others.
- If two colors in the palette are equally near, the first one names the flask.
- The color that the flask begins with isn't announced.
- A drop that lands in a patch that's still colored doesn't make a new flash. Once the body of the flask changes color, no more is said of that patch.
- Observations never quote the burette's reading, so a student who overshoots has to live with it, as at a bench.
- A setup is refused if a molarity is outside 0 to 100, a pKa is outside -100 to 100 or out of order, or a solution's pH is outside -2 to 16. It's also refused if the flask or the palette is empty, a color has no name, an indicator doesn't have one more color than pKas, or a drop is 0 or larger than the burette.
