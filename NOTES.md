# Notes

## Rules that must always hold
These are in the student's words. Each has a name, which README.md and the claims in the code use too.

1. **Whole drops.** The volume delivered is exactly the whole drops that fell, and all of it is in the flask.
2. **No false end point.** I'm never told that a color is staying if swirling would take it away.
3. **Nothing lost.** I hear of every lasting change, once and in order, however far speech falls behind. A repeat that I asked for doesn't count as hearing it twice.
4. **No false cue.** When "Patch gone" is news, the flask keeps that color until another drop falls.
5. **True to life.** A cloud that I'm told of is there at that moment, with that size and color, unless a repeat says that it was earlier.
6. **Cloud first.** A cloud that's due is never passed over for lesser news.
7. **No endless wait.** If no drop falls after a cloud is told, and I keep listening, I hear that its patch has gone or that the flask has changed color.
8. **Optional guidance.** Guidance changes no drop, color or lasting change, whatever the frame rate. If it's never switched on, it changes nothing that I hear.
9. **Hear it again.** Asking for a repeat changes nothing else. The drops, the colors, the pauses and the news that's due are just as if I hadn't asked.
10. **Any frame rate.** What happens doesn't depend on how often the program updates the simulation.
11. **Secret unknown.** The size, and all that's said, tell no more about the unknown than there is to see, which includes a rim, and the cloud's size and color. The timing of the words may hint at it, and so may the pitch, in its steps of 0.1 pH. Nothing is random.
12. **Real chemistry.** The color changes at the drop where it would at a real bench, and doesn't flicker between two names.

## Other rules

### The bench
- **Setups.** One is refused if a molarity is outside 0 to 100, a pKa is outside -100 to 100 or out of order, or a solution's pH is outside -2 to 16. It's also refused if the flask or the palette is empty, a color has no name, an indicator doesn't have one more color than pKas, or a drop is 0 or larger than the burette.
- **The burette.** A drop that's forming stays at the tip while the tap is closed, and `release_drop` doesn't disturb it. Less than a drop is left in the burette for good, and it can't be refilled. Observations never quote its reading.
- **Time** moves in steps of 10 ms, and a remainder is kept for the next call. The flask is looked at only at those steps and at each drop by hand. A color that comes and goes in between isn't told, even if the flask passes every end point and comes back to the color that it had.
- **Mixing.** The patch is a hundredth of the liquid. About two thirds of its titrant spreads in 10 s if the flask is still, 0.6 s if it's swirled gently and 0.3 s if vigorously.
- **Colors.** An indicator's forms are averaged. If two of the palette's colors are equally near the blend, the first one names it.
- **Size.** A tenth and a third of the liquid are worked out as the patch is. If the third's color differs from the body's, there's a huge cloud of that color. Otherwise, if the tenth's differs, there's a wide one. Otherwise the size is patch if the patch shows, or else none.
- **The rim.** If the patch, the tenth or the third has the body's color, but other colors lie between its pH and the body's, it always counts as having the first of them, going from its pH toward the body's.

### What's said
- **Lasting changes.** A change is lasting once the body shows the color and swirling can't undo it, so one that more drops overtake before then never is. The color that the flask begins with isn't announced. But a return to a color is a change, even if speech was too busy to tell the colors in between.
- **The patch.** A drop that lands in a patch that's still colored doesn't make a new flash. A patch's going is news if it lingered, or if a cloud was told while it showed, even if guidance has been switched off since. Once the body changes color, that patch isn't said to linger, nor to have gone unless a cloud is told later. It still counts toward the reminder.
- **The repeat** is of the observation that the program was given last, whether or not speech got to its end. A past cloud has the color that was told. If that cloud comes back before other news is told, so do its own words.

### Guidance
It can be switched at any time. These rules apply only while it's on, but their times count whether it was on or off.
- **Clouds.** A wide or huge cloud is due unless one of its size or larger was told less than 5 s ago. Once the body changes color, none is due until a later drop falls. A drop in the same 10 ms as that change isn't a later drop.
- **Order.** Telling a cloud discards a waiting flash, but not "lingering". A cloud that's due interrupts news of the patch, and a huge cloud interrupts a wide one. Only a change in the body's color interrupts a huge cloud or the reminder, and it interrupts a wide cloud too. The reminder interrupts nothing.
- **Fewer flashes.** A flash that begins less than 5 s after a flash or a cloud was told is early. It's dropped for good if guidance is on at any moment while it waits. It still replaces older news of the patch, and may still linger and go.
- **Single drops.** A drop released by hand ends all these 5-second pauses, even while guidance is off. Trying an empty burette ends none.
- **The reminder** to swirl is due while the flask is still and the patch has shown for at least 3 s without a break, unless it was told less than 10 s ago. Once a lasting change has happened, told or not, it isn't due until a later drop falls, as for clouds.
