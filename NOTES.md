# Notes

## Open questions
- **May the pitch hint at the concentration?** The spec hides it from observations, but a pitch that follows pH says something about it, as any pH meter does. The pitch therefore moves in steps of 0.1 pH, so the opening tone of a strong acid gives its concentration only to within about 12%.
- **When is a color lasting?** The spec doesn't say. Here it's lasting once the body of the flask shows it and no amount of swirling would change it. There's no 30-second wait, as there is at a bench, because the simulation knows the outcome.

## Rules that must always hold
1. The volume delivered is exactly the whole drops that fell, and all of it is in the flask.
2. I'm never told that a color is staying if swirling would take it away.
3. I hear of every lasting change, once and in order, however far speech falls behind.
4. Nothing that's said gives away the unknown concentration.
5. The color changes at the drop where it would at a real bench.
6. What happens doesn't depend on how often the program updates the simulation.
