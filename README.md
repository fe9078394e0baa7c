# A Titration You Can Hear
This is a C++ library that lets a blind student perform a titration by ear. In a titration, one solution (the titrant) drips from a burette into a flask of another, until an indicator in the flask changes color. That moment is the end point, and the volume that it took gives the concentration that was unknown.

The library simulates the drops, the swirling and the chemistry. It gives your program the most important thing to say whenever speech is free, and two pitches that stand for acidity. Your program keeps the keyboard, the speech and the tones, and supplies the solutions and the indicators' colors.

It's for practice, and not for exams. The unknown concentration is kept from the words, but their timing may hint at it. So may the pitch, in its steps of 0.1 pH, as a pH meter does. Nothing is random, so the same keys always give the same lesson.

## What there is to see
The library describes what a sighted student would see, in these words.

- The **body** is the main part of the liquid. Its color is the color of the flask.
- The **patch** is the small spot where drops land. It can have another color until swirling mixes it into the body.
- A **flash** is the patch taking on a color of its own. If it still shows after a second and a half, the patch is **lingering**.
- A **cloud** is color from the drops that reaches well beyond the patch, as it does near the end point. A wide cloud fills a tenth of the liquid, and a huge one fills a third.
- A **lasting change** is a new color of the body that swirling can't take away. It's how the student knows the end point.

## Run a lesson
[tutor.cpp](hosts/cpp/tutor.cpp) is a small caller of the library, which reads a student's keys and prints what they would hear. Its flask holds diluted vinegar, with phenolphthalein as the indicator. To build it you need `stet`, and a GCC that has C++20. Run these commands in this folder.

    stet release titration.stet --lib c -o dist/c
    gcc -O2 -c dist/c/titration_rt.c -o dist/titration_rt.o
    g++ -std=c++20 -O2 -isystem dist/c hosts/cpp/tutor.cpp dist/titration_rt.o dist/c/libtitration.a -pthread -o dist/tutor

These are its keys. A number before a key presses it that often, so `40.` waits for 40 seconds. When the keys run out, it tells the news that's still waiting. Given a key that it doesn't know, it lists the keys and exits with 2.

| Keys | What they do |
|-|-|
| `d` | Release one drop by hand |
| `f`, `t`, `c` | Open the tap fully, let it trickle, or close it |
| `s`, `v`, `h` | Swirl gently, swirl vigorously, or hold the flask still |
| `r`, `p`, `z` | Read the burette, play the two pitches, or ask for the cloud's size |
| `g`, `a` | Switch guidance, or hear the last observation again |
| `.` | Wait for a second |

In this lesson, the student swirls, runs in 20 mL from the tap, and then goes on by drops.

    echo 's f 40. c 5. r 16d 9. d 4. d p 4. r' | dist/tutor

It prints the following. Lines in brackets answer the student's keys, and "(interrupting)" marks words that cut off the ones before.

      0.0 s  The flask is colorless.
      0.7 s  Flashes pink.
      1.3 s  Flashes pink.
      2.4 s  Patch lingering, pink.
     42.1 s  Patch gone, still colorless.
     45.0 s  [20.00 mL in 400 drops]
     45.0 s  Flashes pink.
     46.5 s  Patch lingering, pink.
     49.0 s  Patch gone, still colorless.
     54.0 s  Flashes pink.
     55.5 s  Patch lingering, pink.
     56.7 s  Patch gone, still colorless.
     58.0 s  [flask 472 Hz, patch 1047 Hz]
     58.0 s  Flashes pink.
     59.5 s  Patch lingering, pink.
     59.7 s  Now faint pink, and it stays. (interrupting)
     62.0 s  [20.90 mL in 418 drops]

## Hear the end point coming
A sighted student sees the cloud grow, and slows down. Guidance gives the same warning. It tells of clouds, leaves out most flashes, and reminds a student who isn't swirling. It's off at first, so this lesson begins with `g`.

    echo 'g s f 37. t 47. c z 4. r d 4. r' | dist/tutor

      0.0 s  The flask is colorless.
      0.0 s  [guidance on]
      0.7 s  Flashes pink.
      2.4 s  Patch lingering, pink.
     36.0 s  Wide cloud, faint pink.
     38.9 s  Patch gone, still colorless.
     41.0 s  Flashes pink.
     46.0 s  Flashes pink.
     51.0 s  Flashes pink.
     56.0 s  Flashes pink.
     61.0 s  Flashes pink.
     63.5 s  Patch lingering, pink.
     74.0 s  Wide cloud, faint pink.
     79.0 s  Wide cloud, pink.
     83.0 s  Huge cloud, pink.
     84.0 s  [size: huge]
     86.9 s  Patch gone, still colorless.
     88.0 s  [20.85 mL in 417 drops]
     88.0 s  Huge cloud, pink. (interrupting)
     89.5 s  Patch lingering, pink.
     89.7 s  Now faint pink, and it stays. (interrupting)
     92.0 s  [20.90 mL in 418 drops]

| The student hears | It means | What to do |
|-|-|-|
| Wide cloud | The end point is getting near | Slow down. Turn a full flow down to a trickle. If it's already a trickle, be ready to close the tap, or go on by single drops |
| Huge cloud | The end point may be only a drop or two away | Close the tap at once, and swirl until the patch has gone or the color stays. Then add one drop at a time, and wait in the same way after each cloud |
| Swirl the flask | Titrant is gathering in one place, and may be hiding the end point | Swirl before adding more |

A student who adds nothing after a cloud, or after "Patch lingering", hears either "Patch gone" or that the flask has changed color. But a brief flash with no cloud told ends in silence. So if no more drops fall, and nothing follows "Flashes pink." for two seconds, the patch has gone, and there's no cue to wait for.

## Hear it again
A student who misses an observation can ask for it again, as often as they like, with guidance on or off.

    echo 'a s 417d 10. d 2. a 8. a 2. d a 3.' | dist/tutor

      0.0 s  The flask is colorless.
      0.0 s  [nothing to repeat]
      0.0 s  Flashes pink.
      1.5 s  Patch lingering, pink.
      6.3 s  Patch gone, still colorless.
     10.0 s  Flashes pink.
     11.5 s  Patch lingering, pink.
     11.7 s  Now faint pink, and it stays. (interrupting)
     12.0 s  Now faint pink, and it stays. (interrupting)
     20.0 s  Now faint pink, and it stays.
     22.0 s  Earlier, it was all faint pink.
     23.8 s  Now pink, and it stays.

The repeat is the last observation, word for word, with two exceptions. A color isn't said to stay once more drops have undone it or are about to, as at 22 s. And a cloud that has gone, or has another size or color, comes back as "Earlier, a wide cloud, pink." or "Earlier, a huge cloud, pink." Anything else is repeated even if the flask has moved on, so a repeat of "Patch gone" may name a color that the flask has left.

## Call it from your program
Your program includes [titration.hpp](hosts/cpp/titration.hpp). This one adds drops until the color stays.

```cpp
#include <iostream>

#include "titration.hpp"

int main() {
  using namespace titration;
  Rgb white{255, 255, 255}, pink{255, 60, 170};
  Titration lab({
      .sample = {weak_acid(0.0836, {4.76})},  // moles per liter, and pKas
      .sample_microliters = 25'000,
      .titrant = {strong_base(0.1)},
      .burette_microliters = 50'000,
      .drop_microliters = 50,
      .indicators = {{.pkas = {9.4}, .colors = {white, pink}}},
      .palette = {{"colorless", white}, {"faint pink", {255, 215, 235}}, {"pink", pink}},
  });

  lab.set_swirl(Swirl::gentle);
  while (lab.release_drop()) {
    lab.advance(5000);  // milliseconds
    while (auto heard = lab.next_observation()) {
      if (heard->kind != Kind::lasting) continue;
      std::cout << heard->text << ' ' << lab.delivered_microliters() << " µL\n";
      return 0;
    }
  }
}
```

Save it as dist/example.cpp, and build and run it after the commands above.

    g++ -std=c++20 -O2 -isystem dist/c -I hosts/cpp dist/example.cpp dist/titration_rt.o dist/c/libtitration.a -pthread -o dist/example
    dist/example

It prints one line.

    Now faint pink, and it stays. 20900 µL

A real program does these four things in each frame, as `run_frame` does in tutor.cpp:
1. Pass on the student's keys, by `release_drop`, `set_flow`, `set_swirl` and `set_guidance`.
2. Call `advance` with the milliseconds that have passed.
3. If speech is free, or `should_interrupt` is true of the kind that's being spoken, speak `next_observation` at once. Don't keep a queue of your own, since each is worded for its moment.
4. Play `pitches`, which stand for the pH of the body and of the patch. A pH of 7 is 440 Hz, and four units of pH are an octave.

What `next_observation` gives is called news. Ask for it often, since frames of 50 ms can miss a brief cloud that frames of 20 ms would tell.

When the student asks to hear it again, speak `repeat_observation` at once, in place of what's being spoken, and give its kind to `should_interrupt` as usual. So a newer change waits for the repeat of a lasting one. There's always a repeat once anything has been told. Ask each time, and don't replay words that you've kept, since they may no longer be true.

`flask_color` and `delivered_microliters` answer the student's questions at any time. So does `cloud_size`, which is `huge`, `wide`, `patch` or `none` (`nothing` in C and Stet). It can drive a tone, with or without guidance.

### Colors
Give each indicator's colors as the flask would look against white paper. The flask is called by the name of the nearest color in the palette, so list the shades in between too, such as green for an indicator that goes from yellow to blue. Leave out colors that the lesson can't show, since a blend may happen to be nearest to one. If the indicators show one color at two pHs, as methyl orange with phenolphthalein does, a patch or a cloud can have the body's color and still show a rim of another. It's then called by the color of that rim.

### Observations
These are the kinds of observation, most important first. For another language, build your own words from `kind` and `color`. The empty burette and the reminder come with the body's color.

| Kind | Text | If speech is busy |
|-|-|-|
| lasting | Now pink, and it stays. | It waits, and becomes `overtaken` if more drops undo it |
| overtaken | Earlier, it was all green. | It waits |
| turning | Turning green. | Newer news of the whole flask replaces it |
| burette_empty | The burette is empty. | It waits |
| huge_cloud | Huge cloud, pink. | It's told only if it's still there |
| wide_cloud | Wide cloud, pink. | It's told only if it's still there |
| flash | Flashes pink. | It's dropped after 1.5 s, or for newer news or a cloud |
| lingering | Patch lingering, pink. | Newer news replaces it |
| faded | Patch gone, still colorless. | It's dropped after 10 s, or for newer news |
| reminder | Swirl the flask. | It's told only if it's still needed |

The clouds and the reminder are news only with guidance. Two more kinds come only as repeats, and news interrupts them as it does a flash.

| Kind | Text |
|-|-|
| past_wide_cloud | Earlier, a wide cloud, pink. |
| past_huge_cloud | Earlier, a huge cloud, pink. |

### What's left out
The solutions are ideal and at 25 °C, with no carbon dioxide from the air. Indicators don't affect the pH, or pale as they're diluted. The mixing times are plausible, and weren't measured.

## What's proved
Stet's prover checks the following for every setup and every order of calls. [NOTES.md](NOTES.md) has the exact rules, and the claims in the code go by the same names as these.

- **Whole drops.** The burette's reading is exactly the drops that fell, and the flask holds exactly that much titrant.
- **No false end point.** A color is said to stay only if the flask has it, and no amount of swirling could take it away.
- **Nothing lost.** Each lasting change waits until your program asks for news, and is told once, in order and before anything else. The program is never asked to interrupt one, and is always asked to cut short news of a passing color for one. A color that comes and goes within 10 ms isn't seen.
- **No false cue.** When "Patch gone" is news, or the cloud's size is `none`, the flask keeps its color until another drop falls.
- **True to life.** When a new color of the body, a lingering patch or a cloud is news, it's there at that moment, just as it's described. News that begins with "Earlier" or "Flashes" is about the past, and isn't covered.
- **Cloud first.** With guidance, a cloud that's due is passed over only for news of the body or the burette, and one that a drop by hand has just left is always due.
- **No endless wait.** After a cloud is told, either "Patch gone" or a new color of the body is ready to be told, at the latest when the flask is evenly mixed. That "Patch gone" then keeps for 10 s is only tested.
- **Optional guidance.** Guidance changes no drop, color or lasting change. While it's off, no cloud or reminder is news.
- **Hear it again.** A repeat has the kind and color of the last observation, apart from the two exceptions above. Asking for it changes nothing.
- **Any frame rate.** Passing time in several calls has the same effect as passing it all in one.
- **Secret unknown.** Two lessons that differ only in their solutions get the same words for as long as their flasks look alike, which includes whether the color will last. The drop at which the color changes still gives the concentration, as it's meant to, and so can the time that a patch takes to fade. The proof doesn't cover the pitches.
- **The reminder** to swirl is news only while the flask is still and its patch shows, and never between a lasting change and a later drop. Only a change in the body's color interrupts it.
- **The empty burette** is news only when it's true, and never twice.

It's also proved that no call crashes inside the library, unless memory runs out. The proofs take the pH, the colors and the strength of the patch as given. They cover an observation's kind and color, and not whether its English words fit them. They stop at the C interface.

That interface checks each call as it's made, and stops one that has an invalid enum or text that isn't UTF-8. The C++ constructor throws if that happens, and any other call aborts.

## What's only tested
- The pH is tested against textbook values, and the colors against indicators' published ranges. So the rule **Real chemistry**, that the color changes at the right drop and doesn't flicker, is only tested.
- Tests cover when drops fall from an open tap, how fast they mix, and which setups are refused.
- They cover the pitches, and that those tell nothing finer than a tenth of a pH.
- They cover the wording, that it holds no numbers, the color of a flash, and when news of a passing color comes and goes stale.
- They cover which flashes guidance leaves out, that clouds don't come too often, that the reminder and the empty burette are told at all, and the rest of what interrupts what. [model.tests](model.tests) checks all the rules of guidance and the repeat against a plain model.
- Generated lessons check, from start to finish, that a student who waits after a cloud hears how it ended.
- [test/hosts.sh](test/hosts.sh) tests the C++ wrapper and the small caller.

To check it all, run `stet prove --thorough` and then `stet test --thorough --scripts`.
