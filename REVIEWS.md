# Reviews
Each review describes the commit that it names. Their bug has since been fixed and their questions settled, and [NOTES.md](NOTES.md) has today's rules.

## 2027-01-09, of commit 2ce8176
One bug was found. It needs indicators that show the same color at two pHs, so the small caller's vinegar can't meet it. The speech below is the small caller's (frames of 20 ms, and 300 ms to a word), and the indicators and the palette are those in samples.tests.

### Bug: "Patch gone" is said of a patch that hasn't gone, and the flask then changes color
**Input.** The lesson of the test "two indicators find both end points of phosphoric acid": 25 mL of 0.08 M phosphoric acid, 0.1 M strong base, drops of 50 µL, and methyl orange with phenolphthalein. Mix 390 drops in evenly, and let speech finish. Hold the flask still, with guidance off, release six drops by hand at once, and add no more.

**What it did.**

     0.02  Flashes yellow.
     1.50  Patch lingering, red.
     3.82  Patch gone, still orange.    (cloud_size is huge)
     5.02  Flashes yellow.              (no drop has fallen)
     5.62  Patch lingering, yellow.
    13.44  Now yellow, and it stays.

**The right answer.** No "Patch gone, still orange." At 3.82 s a third of the liquid is yellow, and the drops that are in the flask have already passed the end point, at 395. The kind `faded` is documented as "The lingering patch has gone, and left the flask this color, as it was before", and README.md said that a patch is said to have gone "only when it has". README.md also makes those words the student's cue to add another drop, so one who obeys it overshoots.

It also happens:
- with guidance on, at 3.90 s, between two of "Huge cloud, yellow."
- while swirling. From 360, guided and swirled gently, run the tap at 500 µL a second and close it at drop 398. "Patch gone, still orange." at 4.08 s is followed by "Now yellow, and it stays." at 4.16 s.
- while titrant is piling up. In a new lesson, guided and still, run the tap at 50 µL a second. "Patch gone, still red." comes at 15 s, and "Flashes orange." at 16.2 s. Then nothing is said up to 120 s, where the trial ended, not even "Swirl the flask."

### For the owner to decide
These follow the notes or the README, but could hurt a student.
1. **A student can pass both of a lesson's changes of color and hear nothing.** A color that comes and goes within 10 ms isn't seen, and an ordinary tap is enough for that. Take 25 mL of 0.0836 M strong acid, 1 M strong base, and the same drops and indicators. Run the tap at 500 µL a second for 9 s into a still flask, then close it and swirl. The flask goes from red through orange and yellow to red, and ends at 90 drops, where the end point is 42. Not a word is said, with guidance on or off.
2. **A swirling student can hardly ever hear a cloud again** (the second open question in NOTES.md). In the vinegar, guided and swirled gently, a drop by hand from 409 to 417 is told as a cloud. By the time its three words end, there's nothing to repeat in eight cases of the nine. Keys: `g s 415d 20. d . a`. Someone who missed "Huge cloud" may take that to mean that they missed nothing.
3. **A repeat can say "still colorless" of a pink flask.** In the vinegar, swirled gently, release 417 drops, pass 8 s, and take the news, "Patch gone, still colorless." Release five more, pass 1 s, and ask for the repeat before any news. It's those words again, while `flask_color` is pink. A program that asks for news in every frame, as the small caller does, tells the change first.
4. **A repeat can hold up a lasting change while the tap runs.** The repeat of a lasting change can't be interrupted, though it's been heard once. With the keys `s 417d 10. d 4. f a 3.`, "Now pink, and it stays." comes at 15.8 s, and without the `a` at 14.2 s. That's 16 more drops.

### What else was tried, and found nothing
- The pitch and the color in 1,000 random setups (158,000 points), against a separately written solver: strong, weak and polyprotic solutes, in both directions, from 0.0001 to 2 M.
- 20,000 random lessons through the C++ wrapper (230,000 observations, of every kind), against a model written for this review. It compared all the news, repeats, interruptions, sizes and readings, at uneven frame rates.
- Flicker, in that solver's colors, for 20,000 plausible variations of the indicators and the palette. No color came back within 0.1 pH.
- The edges of a setup: empty lists, NaN, equal and extreme pKas, 100 M, the largest and smallest glassware, odd names, 5,000 tied swatches, 200 indicators and 1,000 solutes. With the longest `advance`, the slowest took 0.5 s.
- Four threads, a titration handed between threads, and use after a refused setup, with the C++ side under the address and undefined-behavior sanitizers.
- The README's three lessons and its C++ example, and odd keys in the small caller.

## 2027-01-09, a second review, of commit 124986a
No new bug was found, and the one above isn't fixed yet. This review looked at whether a student can act on what's said, and at how the library behaves inside a host. The keys are the small caller's.

### For the owner to decide
These follow the notes, but could hurt a student.
1. **A student who swirls vigorously may never get the cue for the next drop.** After "Huge cloud", README.md says to "swirl until the patch has gone or the color stays". But "Patch gone" is said only of a patch that lasted 1.5 s, and vigorous swirling often clears it sooner. With `v 416d 70. g d 60. z a`, "Huge cloud, pink." is followed by a minute of silence, one drop short of the end point. The size is none, and there's nothing to repeat. With an `s` before the `g`, "Patch gone, still colorless." comes after 2.7 s. The simulated student below was left without a cue in 482 of 995 runs when swirling vigorously, and in none when swirling gently.
2. **"Swirl the flask." can be cut off every time it's said.** It comes every 10 s and a cloud every 5 s, so a cloud that interrupts it once does so again while the cloud keeps its size. With `v 331d 70. h g f 8. c 45.`, the reminder begins at 73.1, 83.1, 93.1, 103.1 and 113.1 s, and a cloud cuts each one off after 0.1 s. So the student who needs it never hears a whole word of it, and by then the repeat is the cloud. In a new lesson, `g f 40. c 90.` cuts six in a row after 0.2 s. At full flow into a still flask, two or more were cut short before the color changed from 116 of the vinegar's 418 starting drops.
3. **The reminder can take the end point's place as the repeat.** With `v 417d 70. h g d 40. a`, "Now faint pink, and it stays." at 97 s is followed by "Swirl the flask." at 103 s, with no further drop. That's then the repeat, so a student who missed the end point can't hear it again. A program can offer `flask_color`, but the small caller has no key for it.

### What else was tried, and found nothing
- A simulated student who obeys the README's table once each cloud's words have ended, and adds a drop anyway after 30 s without a cue. There were 14 textbook lessons at 60 concentrations, which gave 995 changes of color with at least 60 drops before them. It never overshot, with either swirl, with frames of 16 to 100 ms, or at 150 to 500 ms to a word.
- 350 random lessons, each played again in a form that should sound the same: acids and bases mirrored about pH 7, a solute split in two, salt added, and the palette and the indicators reordered.
- The same lessons in a host that flushes tiny floats to zero, as audio code does, rounds upward and traps floating-point errors. The answers were the same, and the host's mode was kept.
- Memory. Valgrind found no leak or bad read in 30 lessons whose setups were freed at once, or in refused setups. Memory didn't grow over 3,000 lessons. Sixteen hours of frames took 0.35 µs each.
- The README's release build from a clean clone, a global `Titration`, and a thread with 32 KB of stack. The C++ tests also passed with the wrapper in two source files, under `-O0`, `-flto -ffast-math`, `-static` and C++23.
