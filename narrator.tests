fn settled(color: Str) -> Sight {
  Sight { flask: color, patch: color, will_last: true, is_burette_empty: false }
}

fn passing(color: Str) -> Sight { Sight { ..settled(color), will_last: false } }

fn patched(sight: Sight, patch: Str) -> Sight { Sight { ..sight, patch } }

// Shows the narrator each sight, a second apart, and then returns all that it has to say.
fn Narrator.describe(
  edit self,
  sights: [Sight],
  cloud: Cloud? = none,
  is_still: Bool = false,
) -> Text {
  for sight in sights { @watch(sight, 1000) }

  var said = List<Text>()
  while @next(sights[sights.size - 1], cloud, is_still) is some(observation) {
    said.push(observation.text())
  }

  said.join(" ")
}

test "a lasting change is told once" {
  var narrator = Narrator.new("yellow")
  expect narrator.describe([settled("yellow"), passing("yellow")]) == ""
  expect narrator.describe([settled("blue")]) == "Now blue, and it stays."
  expect narrator.describe([passing("blue"), settled("blue")]) == ""
}

test "a color that the flask passes through is only said to be turning" {
  var narrator = Narrator.new("yellow")
  expect narrator.describe([passing("green")]) == "Turning green."
  expect narrator.describe([passing("green")]) == ""
  expect narrator.describe([settled("blue")]) == "Now blue, and it stays."
}

test "a passing color that speech missed is left out" {
  var narrator = Narrator.new("red")
  expect narrator.describe([passing("orange"), passing("yellow")]) == "Turning yellow."
  expect narrator.describe([passing("green"), settled("blue")]) == "Now blue, and it stays."
}

test "lasting changes that speech missed are all told, in the past tense" {
  var narrator = Narrator.new("red")
  expect narrator.describe([settled("orange"), settled("yellow"), passing("green")])
    == "Earlier, it was all orange. Earlier, it was all yellow. Turning green."
}

test "a change isn't said to stay once another drop has doomed it" {
  var narrator = Narrator.new("yellow")
  expect narrator.describe([settled("green"), passing("green")]) == "Earlier, it was all green."
}

test "a return to the first color is a change too" {
  var narrator = Narrator.new("colorless")
  expect narrator.describe([passing("pink")]) == "Turning pink."
  expect narrator.describe([settled("colorless")]) == "Now colorless, and it stays."
}

test "a color that came twice is said to stay only the second time" {
  var narrator = Narrator.new("red")
  expect narrator.describe([settled("orange"), settled("yellow"), settled("orange")])
    == "Earlier, it was all orange. Earlier, it was all yellow. Now orange, and it stays."
}

test "a change is told once, though a patch is still showing" {
  var narrator = Narrator.new("red")
  flash = patched(settled("yellow"), "blue")
  expect narrator.describe([passing("orange"), flash, flash]) == "Now yellow, and it stays."
}

test "a patch flashes, lingers and fades, and is never said to stay" {
  var narrator = Narrator.new("colorless")
  strong = patched(settled("colorless"), "pink")
  weak = patched(settled("colorless"), "faint pink")
  expect narrator.describe([strong]) == "Flashes pink."
  expect narrator.describe([strong, weak]) == "Patch lingering, faint pink."
  expect narrator.describe([settled("colorless")]) == "Patch gone, still colorless."
}

test "a patch that takes over the flask isn't said to have gone" {
  var narrator = Narrator.new("colorless")
  flash = patched(passing("colorless"), "pink")
  expect narrator.describe([flash, flash, flash, settled("pink")]) == "Now pink, and it stays."
}

test "no more is said of a patch once the flask starts turning" {
  var narrator = Narrator.new("yellow")
  expect narrator.describe([patched(passing("yellow"), "blue"), patched(passing("green"), "blue")])
    == "Turning green."
}

test "news of the whole flask comes before a later flash" {
  var narrator = Narrator.new("red")
  expect narrator.describe([
    settled("orange"),
    passing("yellow"),
    patched(passing("yellow"), "blue"),
  ]) == "Earlier, it was all orange. Turning yellow. Flashes blue."
}

test "an empty burette is told once, after the flask's news and before a flash" {
  var narrator = Narrator.new("yellow")
  empty = Sight { ..passing("green"), is_burette_empty: true }
  expect narrator.describe([empty, patched(empty, "blue")])
    == "Turning green. The burette is empty. Flashes blue."
  expect narrator.describe([empty]) == ""
}

test "an empty burette comes with the color of the flask's body" {
  var narrator = Narrator.new("yellow")
  sight = Sight { ..patched(passing("yellow"), "blue"), is_burette_empty: true }
  narrator.watch(sight, 10)
  expect narrator.next(sight, cloud: none, is_still: false)
    == Observation { kind: :burette_empty, color: "yellow" }
}

fn kinds_interrupted_by(sight: Sight) -> List<Kind> {
  var narrator = Narrator.new("yellow")
  narrator.watch(sight, 10)
  Kind.all.filter(kind => narrator.should_interrupt(kind, cloud: none))
}

test "news of the whole flask interrupts only what's less important" {
  lesser: List<Kind> = [
    :flash,
    :lingering,
    :faded,
    :wide_cloud,
    :huge_cloud,
    :reminder,
    :past_wide_cloud,
    :past_huge_cloud,
  ]
  expect kinds_interrupted_by(settled("blue")) == [Kind.turning] + lesser
  expect kinds_interrupted_by(passing("green")) == lesser
  expect kinds_interrupted_by(patched(settled("yellow"), "blue")).is_empty()
}

test "news that has been told interrupts nothing" {
  var narrator = Narrator.new("yellow")
  expect narrator.describe([each(settled("blue"), passing("green"))]) != ""
  expect not narrator.should_interrupt(each(Kind.all), cloud: none)
}

const wide = Cloud { size: :wide, color: "green" }
const huge = Cloud { size: :huge, color: "green" }

fn guided(color: Str) -> Narrator {
  var narrator = Narrator.new(color)
  narrator.set_guidance(true)
  narrator
}

test "a cloud is told only while guidance is on" {
  var narrator = Narrator.new("yellow")
  expect narrator.describe([passing("yellow")], huge) == ""
  expect not narrator.should_interrupt(each(Kind.all), huge)

  narrator.set_guidance(true)
  expect narrator.describe([passing("yellow")], huge) == "Huge cloud, green."
}

test "a cloud comes after the empty burette, and takes the place of a flash" {
  var narrator = guided("yellow")
  empty = Sight { ..patched(passing("yellow"), "blue"), is_burette_empty: true }
  expect narrator.describe([empty], wide) == "The burette is empty. Wide cloud, green."
}

test "a cloud comes before a lingering patch or its end, which are still told" {
  var narrator = guided("yellow")
  flash = patched(passing("yellow"), "blue")
  expect narrator.describe([flash, flash, flash], wide)
    == "Wide cloud, green. Patch lingering, blue."
  expect narrator.describe([passing("yellow")], huge)
    == "Huge cloud, green. Patch gone, still yellow."
}

test "a cloud that's due interrupts the patch's news and a smaller or past cloud, but not the reminder" {
  narrator = guided("yellow")
  expect Kind.all.filter(kind => narrator.should_interrupt(kind, cloud: none)).is_empty()
  expect Kind.all.filter(kind => narrator.should_interrupt(kind, wide))
    == [:flash, :lingering, :faded, :past_wide_cloud, :past_huge_cloud]
  expect Kind.all.filter(kind => narrator.should_interrupt(kind, huge))
    == [:flash, :lingering, :faded, :wide_cloud, :past_wide_cloud, :past_huge_cloud]
}

test "once the body changes color, no cloud is told until a later drop" {
  var narrator = guided("red")
  narrator.note_drop(is_by_hand: false)
  expect narrator.describe([passing("yellow")], huge) == "Turning yellow."

  narrator.note_drop(is_by_hand: each(false, true))
  expect narrator.describe([passing("yellow")], huge) == "Huge cloud, green."
}

test "a cloud's patch is said to have gone unless the body has changed color since" {
  var narrator = guided("red")
  expect narrator.describe([patched(passing("red"), "blue")], huge) == "Huge cloud, green."

  turned = patched(settled("yellow"), "blue")
  expect narrator.describe([turned]) == "Now yellow, and it stays."

  var with_later_cloud = copy narrator
  expect narrator.describe([settled("yellow")]) == ""

  with_later_cloud.note_drop(is_by_hand: true)
  expect with_later_cloud.describe([turned], huge) == "Huge cloud, green."

  with_later_cloud.set_guidance(each(true, false))
  expect with_later_cloud.describe([turned, turned]) == ""
  expect with_later_cloud.describe([settled("yellow")]) == "Patch gone, still yellow."
}

const calm = passing("yellow")
const flashing = patched(calm, "blue")

// Returns a narrator that told a flash this long ago, which went at once.
fn after_flash(elapsed_ms: u16, is_guided: Bool = true) -> Narrator {
  var narrator = Narrator.new("yellow")
  narrator.set_guidance(is_guided)
  _ = narrator.describe([flashing])
  narrator.watch(calm, elapsed_ms)
  narrator
}

test "a flash that begins within five seconds of one that was told is never said" {
  var early = after_flash(3999), on_time = after_flash(4000)
  expect early.describe([flashing, calm]) == ""
  expect on_time.describe([flashing, calm]) == "Flashes blue."
}

test "a flash that isn't said starts no pause" {
  var narrator = after_flash(2000)
  expect narrator.describe([flashing, calm]) == ""
  expect narrator.describe([flashing]) == "Flashes blue."
}

test "a flash that isn't said replaces older news, and may still linger and go" {
  var narrator = guided("yellow")
  expect narrator.describe([flashing, flashing, flashing], wide)
    == "Wide cloud, green. Patch lingering, blue."
  expect narrator.describe([calm, flashing]) == ""
  expect narrator.describe([flashing, flashing]) == "Patch lingering, blue."
  expect narrator.describe([calm]) == "Patch gone, still yellow."
}

test "a drop by hand gets its own flash, but doesn't bring back one that was too early" {
  var narrator = after_flash(0), late = after_flash(0)
  narrator.note_drop(is_by_hand: true)
  expect narrator.describe([flashing]) == "Flashes blue."

  late.watch(flashing, 10)
  late.note_drop(is_by_hand: true)
  expect late.describe([flashing]) == ""
}

test "an early flash is said only if guidance is off for as long as it waits" {
  (at_first, later) = (each(false, true), each(false, true))
  var narrator = after_flash(0, is_guided: at_first)
  narrator.watch(flashing, 10)
  narrator.set_guidance(later)
  expect narrator.describe([flashing]) == if at_first or later { "" } else { "Flashes blue." }
}

test "the reminder comes last, with the body's color, and interrupts nothing" {
  var narrator = guided("yellow")
  narrator.watch(flashing, 0)
  narrator.watch(flashing, 3000)
  expect Kind.all.filter(kind => narrator.should_interrupt(kind, cloud: none)).is_empty()
  expect narrator.next(flashing, wide, is_still: true)?.kind == :wide_cloud
  expect narrator.next(flashing, wide, is_still: true)?.kind == :lingering
  expect narrator.next(flashing, wide, is_still: false) is none
  expect narrator.next(flashing, wide, is_still: true)
    == Observation { kind: :reminder, color: "yellow" }
}

test "a break in the patch starts the reminder's three seconds again" {
  var narrator = guided("yellow")
  expect narrator.describe([flashing, flashing, calm, flashing, flashing, flashing], is_still: true)
    == "Patch lingering, blue."
  expect narrator.describe([flashing], is_still: true) == "Swirl the flask."
}

test "the reminder counts the time before guidance, and outlasts a change of the body's color" {
  var narrator = Narrator.new("yellow")
  turned = patched(passing("green"), "blue")
  expect narrator.describe([flashing, flashing, flashing, turned], is_still: true)
    == "Turning green."

  narrator.set_guidance(true)
  expect narrator.describe([turned], is_still: true) == "Swirl the flask."

  // Its pause isn't one of those that a drop by hand ends.
  narrator.note_drop(is_by_hand: true)
  expect narrator.describe([turned], is_still: true) == ""
}

test "after a lasting change, the reminder waits for a later drop" {
  var narrator = Narrator.new("yellow")
  changed = patched(settled("green"), "blue")

  // The body may have had that color already, on its way through others that were too brief to see.
  narrator.watch(each(flashing, patched(passing("green"), "blue")), 10)
  narrator.note_drop(is_by_hand: false)
  expect narrator.describe([changed, changed, changed]) == "Now green, and it stays."

  narrator.set_guidance(true)
  expect narrator.describe([changed], is_still: true) == ""

  narrator.note_drop(is_by_hand: each(false, true))
  expect narrator.describe([changed], is_still: true) == "Swirl the flask."
}
