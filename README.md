# A Titration You Can Hear
A library for C++ that lets a blind student perform a titration by ear. Your program keeps the keyboard, the speech and the tones, and supplies the solutions and the indicators' colors. The library drips the titrant, mixes the patch where it lands into the flask, and solves the pH of both. It gives you two pitches, and the most important thing to say whenever speech is free.

It's for practice, and not for exams. The unknown concentration is kept from the words, but their timing may hint at it. So may the pitch, in its steps of 0.1 pH, as a pH meter does. Nothing is random, so the same keys always give the same lesson.

## Build it and try it
    stet release titration.stet --lib c -o dist/c
    gcc -O2 -c dist/c/titration_rt.c -o dist/titration_rt.o
    g++ -std=c++20 -O2 -isystem dist/c hosts/cpp/tutor.cpp dist/titration_rt.o dist/c/libtitration.a -pthread -o dist/tutor
    echo 's f 40. c 5. r 16d 9. d 4. d p 4. r' | dist/tutor

[tutor.cpp](hosts/cpp/tutor.cpp) is a small caller that prints what the student would hear, and lists its keys at the top. That lesson runs in 20 mL and then goes on by drops. It ends like this:

     54.0 s  Flashes pink.
     55.5 s  Patch lingering, pink.
     56.7 s  Patch gone, still colorless.
     58.0 s  [flask 472 Hz, patch 1047 Hz]
     58.0 s  Flashes pink.
     59.5 s  Patch lingering, pink.
     59.7 s  Now faint pink, and it stays. (interrupting)
     62.0 s  [20.90 mL in 418 drops]

## Hear the end point coming
A sighted student sees the cloud of color grow, and slows down. Guidance gives the same warning. It tells of large clouds, leaves out most flashes, and reminds a student who isn't swirling. It's off at first, and the small caller's `g` switches it.

    echo 'g s f 37. t 47. c z 4. r d 4. r' | dist/tutor

      0.0 s  The flask is colorless.
      0.0 s  [guidance on]
      0.7 s  Flashes pink.
      2.4 s  Patch lingering, pink.
     36.0 s  Wide cloud, faint pink.
     38.9 s  Patch gone, still colorless.
     41.0 s  Flashes pink.
     46.0 s  Flashes pink.
     51.0 s  Flashes pink.
     56.0 s  Flashes pink.
     61.0 s  Flashes pink.
     63.5 s  Patch lingering, pink.
     74.0 s  Wide cloud, faint pink.
     79.0 s  Wide cloud, pink.
     83.0 s  Huge cloud, pink.
     84.0 s  [size: huge]
     86.9 s  Patch gone, still colorless.
     88.0 s  [20.85 mL in 417 drops]
     88.0 s  Huge cloud, pink. (interrupting)
     89.5 s  Patch lingering, pink.
     89.7 s  Now faint pink, and it stays. (interrupting)
     92.0 s  [20.90 mL in 418 drops]

| The student hears | It means | What to do |
|-|-|-|
| Wide cloud | The drops have colored a tenth of the liquid, so the end point is getting near | Slow down. Turn a full flow down to a trickle. If it's already a trickle, be ready to close the tap, or go on by single drops |
| Huge cloud | They've colored a third, so the end point may be only a drop or two away | Close the tap at once, and swirl until the patch has gone or the color stays. Then add one drop at a time, and wait in the same way after each cloud |
| Swirl the flask | Titrant is gathering in one place, and may be hiding the end point | Swirl before adding more |

A student who adds nothing after a cloud, or after "Patch lingering", hears either "Patch gone" or that the flask has changed color. But a brief flash with no cloud told ends in silence. So if no more drops fall, and nothing follows "Flashes pink." for two seconds, the patch has gone, and there's no cue to wait for.

[NOTES.md](NOTES.md) has the exact rules.

## Hear it again
A student who misses an observation can ask for it again, as often as they like, with guidance on or off. The small caller's key is `a`.

    echo 'a s 417d 10. d 2. a 8. a 2. d a 3.' | dist/tutor

      0.0 s  The flask is colorless.
      0.0 s  [nothing to repeat]
      0.0 s  Flashes pink.
      1.5 s  Patch lingering, pink.
      6.3 s  Patch gone, still colorless.
     10.0 s  Flashes pink.
     11.5 s  Patch lingering, pink.
     11.7 s  Now faint pink, and it stays. (interrupting)
     12.0 s  Now faint pink, and it stays. (interrupting)
     20.0 s  Now faint pink, and it stays.
     22.0 s  Earlier, it was all faint pink.
     23.8 s  Now pink, and it stays.

The repeat is the last observation, word for word, with two exceptions. A color isn't said to stay once more drops have undone it or are about to, as at 22 s. And a cloud that has gone, or has another size or color, comes back as "Earlier, a wide cloud, pink." or "Earlier, a huge cloud, pink." Anything else is repeated even if the flask has moved on.

## Call it
Include [hosts/cpp/titration.hpp](hosts/cpp/titration.hpp), and link as above.

```cpp
#include <iostream>

#include "titration.hpp"

int main() {
  using namespace titration;
  Rgb white{255, 255, 255}, pink{255, 60, 170};
  Titration lab({
      .sample = {weak_acid(0.0836, {4.76})},  // moles per liter, and pKas
      .sample_microliters = 25'000,
      .titrant = {strong_base(0.1)},
      .burette_microliters = 50'000,
      .drop_microliters = 50,
      .indicators = {{.pkas = {9.4}, .colors = {white, pink}}},
      .palette = {{"colorless", white}, {"faint pink", {255, 215, 235}}, {"pink", pink}},
  });

  lab.set_swirl(Swirl::gentle);
  while (lab.release_drop()) {
    lab.advance(5000);  // milliseconds
    while (auto heard = lab.next_observation()) {
      if (heard->kind != Kind::lasting) continue;
      std::cout << heard->text << ' ' << lab.delivered_microliters() << " µL\n";
      return 0;  // Now faint pink, and it stays. 20900 µL
    }
  }
}
```

A real program does this in each frame, as `run_frame` does in tutor.cpp:
1. Pass on the student's keys, by `release_drop`, `set_flow`, `set_swirl` and `set_guidance`.
2. Call `advance` with the milliseconds that have passed.
3. If speech is free, or `should_interrupt` is true of the kind that's being spoken, speak `next_observation` at once. Don't keep a queue of your own, since each is worded for its moment.
4. Play `pitches`, which are in hertz. pH 7 is 440, and four units of pH are an octave.

When the student asks to hear it again, speak `repeat_observation` at once, in place of what's being spoken, and give its kind to `should_interrupt` as usual. There's none only before the first observation. Ask each time, and don't replay words that you've kept, since they may no longer be true.

`flask_color` and `delivered_microliters` answer the student's questions at any time. So does `cloud_size`, which is `huge`, `wide`, `patch` or `none` (`nothing` in C and Stet). It can drive a tone, with or without guidance.

Give each indicator's colors as the flask would look against white paper. The flask is called by the name of the nearest color in the palette, so list the shades in between too, such as green for an indicator that goes from yellow to blue. Leave out colors that the lesson can't show, since a blend may happen to be nearest to one. If the indicators show one color at two pHs, as methyl orange with phenolphthalein does, a patch or a cloud can have the body's color. It's then called by the color of its rim.

These are the observations, most important first. For another language, build your own words from `kind` and `color`.

| Kind | Text | If speech is busy |
|-|-|-|
| lasting | Now pink, and it stays. | It waits, and becomes `overtaken` if more drops undo it |
| overtaken | Earlier, it was all green. | It waits |
| turning | Turning green. | Newer news of the whole flask replaces it |
| burette_empty | The burette is empty. | It waits |
| huge_cloud | Huge cloud, pink. | It's told only if it's still there |
| wide_cloud | Wide cloud, pink. | It's told only if it's still there |
| flash | Flashes pink. | It's dropped after 1.5 s, or for newer news or a cloud |
| lingering | Patch lingering, pink. | Newer news replaces it |
| faded | Patch gone, still colorless. | It's dropped after 10 s, or for newer news |
| reminder | Swirl the flask. | It's told only if it's still needed |

The clouds and the reminder are news only with guidance. Two more kinds come only as repeats, and news interrupts them as it does a flash.

| Kind | Text |
|-|-|
| past_wide_cloud | Earlier, a wide cloud, pink. |
| past_huge_cloud | Earlier, a huge cloud, pink. |

The solutions are ideal and at 25 °C, with no carbon dioxide from the air. Indicators don't affect the pH, or pale as they're diluted. The mixing times are plausible, and weren't measured.

## What's proved
Here, "told" and "said" mean the news from `next_observation`. The repeat has its own lines.

**Drops**
- The burette's reading is exactly the drops released times the size of a drop, and is never more than it held. The flask has exactly that much titrant.
- An empty burette is told only if it's empty, and never twice. That it's told at all is only tested.

**Lasting changes**
- A change is queued as lasting, or said to stay, only if the flask has that color and, with no more drops, would keep it all the way until it's evenly mixed.
- When the flask has changed color, that's queued as soon as mixing has no other color to pass through, even while drops are falling. Nothing more is queued until the color has changed again. The flask is looked at every 10 ms and after each `release_drop`, so a color that comes and goes in between isn't seen.
- No queued change is lost. Each is told once, oldest first and before anything else. You're never asked to interrupt one, and always asked to interrupt news of a passing color for one.

**Passing colors**
- `lasting`, `turning`, `burette_empty`, `faded` and `reminder` come with the color that the flask's body has now, and `lingering` with the patch's.
- A patch is said to linger only while its color differs from the body's, and to have gone only when they match.
- A patch or a cloud shows exactly when any color but the body's lies between its pH and the body's. It has the first such color, starting from its own pH.
- When a patch is said to have gone, or the size is `none`, the flask would keep its color, with no more drops, all the way until it's evenly mixed.

**Guidance**
- A cloud that's told is there at that moment, with that size and color, and `cloud_size` is the size that's there.
- With guidance on, a wide or huge cloud is due unless something holds it back, and only two things can. One is a cloud of its size or larger that was told in the last 5 s. The other is a change in the body's color with no drop since. Just after a drop by hand, neither does. That nothing else cuts the 5 s short is only tested.
- Only a cloud that's due is told, and only news of the whole flask or the burette comes before it. You're asked to interrupt news of the patch or a past cloud for it, and a wide cloud for a huge one.
- Once a cloud is told, the wait for its patch ends only when "Patch gone" or a change in the body's color is waiting to be told, and it ends by the time the flask is evenly mixed. Only news of the whole flask or the burette comes before a waiting "Patch gone". That it keeps waiting for 10 s, unless a drop replaces it, is only tested.
- The reminder is told only if the flask is still and its patch shows, and never between a lasting change and a later drop. You're asked to interrupt it exactly when the next news is that the whole flask has changed color.
- Guidance changes no drop, color or lasting change, however it's switched and whenever speech is free ([neutrality.stet](neutrality.stet)). It's off until you switch it. While it's off, no cloud or reminder is told, and its pauses have no effect.

**The repeat**
- It has the kind and color of the last observation, and is none only until there has been one. There are just two exceptions. A color that swirling might take away, or that has gone, comes back as `overtaken`. A cloud that's no longer there, with that size and color, comes back as `past_wide_cloud` or `past_huge_cloud`, which are never news.
- Asking for it changes nothing in the library.

**The unknown** ([secrecy.stet](secrecy.stet))
- Give the same lesson with another sample, amount of sample or titrant. Every observation, repeat, interruption and size is the same for as long as the two flasks look alike.
- To look alike, they have to agree on the body's color, whether it will last, and the patch's color, which may be its rim's. They have to agree on the cloud's size and color too while guidance is on, or when you ask for the size or a cloud's repeat.
- So the drop at which the color changes still gives the concentration, as it's meant to, and so can the time that a patch takes to fade. The proof doesn't cover the pitches.

**Any program**
- Two calls of `advance` in a row leave everything as one call for their total would, and no other call loses a millisecond ([timing.stet](timing.stet)). What the student hears still depends on how often you ask for news. With frames of 50 ms, for example, they can miss a brief cloud that frames of 20 ms would tell.
- No call panics, unless memory runs out.

The proofs take the pH curve, the chart of colors and the strength of the patch as given. They cover an observation's kind and color, and not whether its English words fit them. They stop at the C interface.

## What's checked at run time
The C interface stops a call that's given an invalid enum or text that isn't UTF-8. The C++ constructor throws if that happens, and any other call aborts.

## What's only tested
- The pH, against textbook values, and the colors, against indicators' published ranges. So the drop at which the color changes is only tested too, and so is that a color doesn't flicker.
- When drops fall from an open tap, how fast they mix, and which setups are refused.
- The pitches, and that they tell nothing finer than a tenth of a pH.
- That a student who waits after a cloud hears how it ended, from start to finish, in generated lessons.
- The wording, that it holds no numbers, the color of a flash, and when news of a passing color comes and goes stale.
- Which flashes guidance leaves out, that the reminder comes when it's due, and that a cloud or the reminder interrupts nothing else. [model.tests](model.tests) checks all the rules of guidance and the repeat against a plain model.
- That the vinegar lesson without guidance sounds as it did before there was any.
- The C++ wrapper and the caller, by test/hosts.sh. It tries each kind of observation, size, swirl and solute, how the caller speaks a repeat, and that the caller tells every waiting change before it quits.
