# Notes

## Open questions
- **Is a drop "later" if it falls from the tap in the same 10 ms as the body changes color?** Here it isn't, so clouds wait for the next drop. A flash that begins in that step isn't told either.
- **What if guidance is switched while a flash is waiting?** Here a flash that began in a 5-second pause is dropped if guidance is on at any moment before it's told. Switching guidance off doesn't bring it back.
- **Does a drop by hand end the pauses while guidance is off?** Here it does, since their times count either way.

## Rules that must always hold
1. The volume delivered is exactly the whole drops that fell, and all of it is in the flask.
2. I'm never told that a color is staying if swirling would take it away.
3. I hear of every lasting change, once and in order, however far speech falls behind.
4. The size, and all that's said, tell no more about the unknown than there is to see, which includes the cloud's size and color. The timing of the words may hint at it, and so may the pitch, in its steps of 0.1 pH. Nothing is random.
5. The color changes at the drop where it would at a real bench, and doesn't flicker between two names.
6. What happens doesn't depend on how often the program updates the simulation.
7. A cloud that I'm told of is there at that moment, with that size and color. One that's due is never passed over for lesser news.
8. Guidance changes no drop, color or lasting change, whatever the frame rate. If it's never switched on, I hear exactly what I would from a library without it.

## Other rules
- The patch is a hundredth of the liquid. About two thirds of its titrant spreads in 10 s if the flask is still, 0.6 s if it's swirled gently and 0.3 s if vigorously.
- A color is lasting once the body of the flask shows it and swirling can't undo it. There's no 30-second wait.
- Time moves in steps of 10 ms, and a remainder is kept for the next call. Guidance's times are counted in those steps.
- A drop that's forming stays at the tip while the tap is closed, and `release_drop` doesn't disturb it. Less than a drop is left in the burette for good, and it can't be refilled.
- A color that more drops overtake before it has spread through the flask never counts as lasting.
- If the body of the flask passes through other colors and comes back, the return is told as a lasting change, even if speech was too busy to tell the others.
- An indicator's forms are averaged, and the blend takes the nearest name in the whole palette. If two colors are equally near, the first one names the flask.
- The color that the flask begins with isn't announced.
- A drop that lands in a patch that's still colored doesn't make a new flash. Once the body of the flask changes color, no more is said of that patch, though it still counts toward the reminder to swirl.
- Observations never quote the burette's reading, so a student who overshoots has to live with it, as at a bench.
- A setup is refused if a molarity is outside 0 to 100, a pKa is outside -100 to 100 or out of order, or a solution's pH is outside -2 to 16. It's also refused if the flask or the palette is empty, a color has no name, an indicator doesn't have one more color than pKas, or a drop is 0 or larger than the burette.

### Guidance
It's off at first, and can be switched at any time. All but the size apply only while it's on, but their times count whether it was on or off.
- **Size.** A tenth and a third of the liquid are worked out as the patch is. If the third's color differs from the body's, there's a huge cloud of that color. Otherwise, if the tenth's differs, there's a wide one. Otherwise the size is patch if the patch shows, or else none.
- **Clouds.** One that has gone by the time speech is free isn't told. One isn't due if one of its size or larger was told less than 5 s ago. Once the body changes color, none is due until a later drop falls.
- **Order.** A cloud that's due comes after the empty burette, and before news of the patch. Telling it discards a waiting flash, but not "lingering" or "gone". It interrupts news of the patch and the reminder, and a huge cloud interrupts a wide one. A lasting change or "Turning" interrupts a cloud or the reminder.
- **Fewer flashes.** A flash that begins less than 5 s after a flash or a cloud was told is never said. It still replaces older news of the patch, and may still linger and go.
- **Single drops.** A drop released by hand ends all these 5-second pauses. Trying an empty burette ends none.
- **The reminder** to swirl is due while the flask is still and the patch has shown for at least 3 s without a break, unless it was told less than 10 s ago. It comes last, and interrupts nothing.
