# Notes

## Open questions
None.

## Rules that must always hold
1. The volume delivered is exactly the whole drops that fell, and all of it is in the flask.
2. I'm never told that a color is staying if swirling would take it away.
3. I hear of every lasting change, once and in order, however far speech falls behind. A repeat that I asked for doesn't count as hearing it twice.
4. The size, and all that's said, tell no more about the unknown than there is to see, which includes a rim, and the cloud's size and color. The timing of the words may hint at it, and so may the pitch, in its steps of 0.1 pH. Nothing is random.
5. The color changes at the drop where it would at a real bench, and doesn't flicker between two names.
6. What happens doesn't depend on how often the program updates the simulation.
7. A cloud that I'm told of is there at that moment, with that size and color, unless a repeat says that it was earlier. One that's due is never passed over for lesser news.
8. Guidance changes no drop, color or lasting change, whatever the frame rate. If it's never switched on, I hear exactly what I would from a library without it.
9. Asking for a repeat changes nothing else. The drops, the colors and the news that's due are just as if I hadn't asked.
10. When "Patch gone" is news, the flask keeps that color until another drop falls.
11. If no drop falls after a cloud is told, and I keep listening, I hear that its patch has gone or that the flask has changed color.

## Other rules
- The patch is a hundredth of the liquid. About two thirds of its titrant spreads in 10 s if the flask is still, 0.6 s if it's swirled gently and 0.3 s if vigorously.
- **The rim.** If the patch, or a cloud's tenth or third, has the body's color, but other colors lie between its pH and the body's, it counts as having the first of them, going from its pH toward the body's. That goes for flashes, lingering, clouds, the size and the reminder.
- A color is lasting once the body of the flask shows it and swirling can't undo it. There's no 30-second wait.
- Time moves in steps of 10 ms, and a remainder is kept for the next call. Guidance's times are counted in those steps.
- The flask is looked at only at those steps and at each drop by hand. A color that comes and goes in between isn't told, even if the flask passes every end point and comes back to the color that it had.
- A drop that's forming stays at the tip while the tap is closed, and `release_drop` doesn't disturb it. Less than a drop is left in the burette for good, and it can't be refilled.
- A color that more drops overtake before it has spread through the flask never counts as lasting.
- If the body of the flask passes through other colors and comes back, the return is told as a lasting change, even if speech was too busy to tell the others.
- An indicator's forms are averaged, and the blend takes the nearest name in the whole palette. If two colors are equally near, the first one names the flask.
- The color that the flask begins with isn't announced.
- A drop that lands in a patch that's still colored doesn't make a new flash. Once the body of the flask changes color, that patch isn't said to linger, nor to have gone unless a cloud is told later. It still counts toward the reminder to swirl.
- Observations never quote the burette's reading, so a student who overshoots has to live with it, as at a bench.
- A setup is refused if a molarity is outside 0 to 100, a pKa is outside -100 to 100 or out of order, or a solution's pH is outside -2 to 16. It's also refused if the flask or the palette is empty, a color has no name, an indicator doesn't have one more color than pKas, or a drop is 0 or larger than the burette.

### Guidance
It's off at first, and can be switched at any time. All but the size and a told cloud's end apply only while it's on, but their times count whether it was on or off.
- **Size.** A tenth and a third of the liquid are worked out as the patch is. If the third's color differs from the body's, there's a huge cloud of that color. Otherwise, if the tenth's differs, there's a wide one. Otherwise the size is patch if the patch shows, or else none.
- **Clouds.** One that has gone by the time speech is free isn't told. One isn't due if one of its size or larger was told less than 5 s ago. Once the body changes color, none is due until a later drop falls. A drop in the same 10 ms as that change isn't a later drop.
- **After a cloud.** Once one has been told, its patch's going is news, however briefly it showed, unless the body has changed color since the latest cloud. An earlier change of color, or switching guidance off, doesn't prevent it. Like any "Patch gone", it's replaced by a new flash, and goes stale after 10 s.
- **Order.** A cloud that's due comes after the empty burette, and before news of the patch. Telling it discards a waiting flash, but not "lingering". It interrupts news of the patch, and a huge cloud interrupts a wide one. It comes before a reminder that hasn't begun, but doesn't interrupt one. A lasting change or "Turning" interrupts a cloud or the reminder.
- **Fewer flashes.** A flash that begins less than 5 s after a flash or a cloud was told is never said. It's dropped if guidance is on at any moment while it waits, and switching guidance off doesn't bring it back. It still replaces older news of the patch, and may still linger and go.
- **Single drops.** A drop released by hand ends all these 5-second pauses, even while guidance is off. Trying an empty burette ends none.
- **The reminder** to swirl is due while the flask is still and the patch has shown for at least 3 s without a break, unless it was told less than 10 s ago. Once a lasting change has happened, told or not, it isn't due until a later drop falls, as for clouds. "Turning" doesn't hold it back. It comes last, and interrupts nothing.

### The repeat
It can be asked for at any time and as often as the student likes, with guidance on or off.
- It's the observation that the program was given last, of any kind, with the same kind, color and words, whether or not speech got to its end. There's none only until one has been given, and asking for news when there's none leaves it as it was.
- A `lasting` change is repeated as `overtaken`, as in "Earlier, it was all pink.", unless the flask has that color now and swirling can't undo it (rule 2).
- A cloud that has gone, or has another size or color, is repeated as `past_wide_cloud` or `past_huge_cloud`, with the color that was told (rule 7). Those are never news, and news interrupts them as it does a flash. If the cloud comes back before other news is told, so do its own words.
- Every other kind is repeated as it was, even if the flask has moved on, so a repeat of "Patch gone" may name a color that the flask has left. Switching guidance off doesn't change the repeat of a cloud or the reminder.
- A repeat isn't news. It takes nothing that's waiting, and starts and ends no pause.
- The small caller's `a` speaks it at once, in place of whatever is being spoken. It takes the usual time, and news interrupts it as it would any observation of its kind, so a newer change waits for the repeat of a lasting one. If there's none, the caller prints "[nothing to repeat]".
