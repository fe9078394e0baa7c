fn settled(color: Str) -> Sight {
  Sight { flask: color, patch: color, will_last: true, is_burette_empty: false }
}

fn passing(color: Str) -> Sight { Sight { ..settled(color), will_last: false } }

fn patched(sight: Sight, patch: Str) -> Sight { Sight { ..sight, patch } }

// Shows the narrator each sight, a second apart, and then returns all that it has to say.
fn Narrator.describe(edit self, sights: [Sight]) -> Text {
  for sight in sights { @watch(sight, 1000) }

  var said = List<Text>()
  while @next(sights[sights.size - 1]) is some(observation) { said.push(observation.text()) }
  said.join(" ")
}

test "a lasting change is told once" {
  var narrator = Narrator.new("yellow")
  expect narrator.describe([settled("yellow"), passing("yellow")]) == ""
  expect narrator.describe([settled("blue")]) == "Now blue, and it stays."
  expect narrator.describe([passing("blue"), settled("blue")]) == ""
}

test "a color that the flask passes through is only said to be turning" {
  var narrator = Narrator.new("yellow")
  expect narrator.describe([passing("green")]) == "Turning green."
  expect narrator.describe([passing("green")]) == ""
  expect narrator.describe([settled("blue")]) == "Now blue, and it stays."
}

test "a passing color that speech missed is left out" {
  var narrator = Narrator.new("red")
  expect narrator.describe([passing("orange"), passing("yellow")]) == "Turning yellow."
  expect narrator.describe([passing("green"), settled("blue")]) == "Now blue, and it stays."
}

test "lasting changes that speech missed are all told, in the past tense" {
  var narrator = Narrator.new("red")
  expect narrator.describe([settled("orange"), settled("yellow"), passing("green")])
    == "Earlier, it was all orange. Earlier, it was all yellow. Turning green."
}

test "a change isn't said to stay once another drop has doomed it" {
  var narrator = Narrator.new("yellow")
  expect narrator.describe([settled("green"), passing("green")]) == "Earlier, it was all green."
}

test "a return to the first color is a change too" {
  var narrator = Narrator.new("colorless")
  expect narrator.describe([passing("pink")]) == "Turning pink."
  expect narrator.describe([settled("colorless")]) == "Now colorless, and it stays."
}

test "a color that came twice is said to stay only the second time" {
  var narrator = Narrator.new("red")
  expect narrator.describe([settled("orange"), settled("yellow"), settled("orange")])
    == "Earlier, it was all orange. Earlier, it was all yellow. Now orange, and it stays."
}

test "a change is told once, though a patch is still showing" {
  var narrator = Narrator.new("red")
  flash = patched(settled("yellow"), "blue")
  expect narrator.describe([passing("orange"), flash, flash]) == "Now yellow, and it stays."
}

test "a patch flashes, lingers and fades, and is never said to stay" {
  var narrator = Narrator.new("colorless")
  strong = patched(settled("colorless"), "pink")
  weak = patched(settled("colorless"), "faint pink")
  expect narrator.describe([strong]) == "Flashes pink."
  expect narrator.describe([strong, weak]) == "Patch lingering, faint pink."
  expect narrator.describe([settled("colorless")]) == "Patch gone, still colorless."
}

test "a patch that takes over the flask isn't said to have gone" {
  var narrator = Narrator.new("colorless")
  flash = patched(passing("colorless"), "pink")
  expect narrator.describe([flash, flash, flash, settled("pink")]) == "Now pink, and it stays."
}

test "no more is said of a patch once the flask starts turning" {
  var narrator = Narrator.new("yellow")
  expect narrator.describe([patched(passing("yellow"), "blue"), patched(passing("green"), "blue")])
    == "Turning green."
}

test "news of the whole flask comes before a later flash" {
  var narrator = Narrator.new("red")
  expect narrator.describe([
    settled("orange"),
    passing("yellow"),
    patched(passing("yellow"), "blue"),
  ]) == "Earlier, it was all orange. Turning yellow. Flashes blue."
}

test "an empty burette is told once, after the flask's news and before a flash" {
  var narrator = Narrator.new("yellow")
  empty = Sight { ..passing("green"), is_burette_empty: true }
  expect narrator.describe([empty, patched(empty, "blue")])
    == "Turning green. The burette is empty. Flashes blue."
  expect narrator.describe([empty]) == ""
}

test "an empty burette comes with the color of the flask's body" {
  var narrator = Narrator.new("yellow")
  sight = Sight { ..patched(passing("yellow"), "blue"), is_burette_empty: true }
  narrator.watch(sight, 10)
  expect narrator.next(sight) == Observation { kind: :burette_empty, color: "yellow" }
}

fn kinds_interrupted_by(sight: Sight) -> List<Kind> {
  var narrator = Narrator.new("yellow")
  narrator.watch(sight, 10)
  Kind.all.filter(kind => narrator.should_interrupt(kind))
}

test "news of the whole flask interrupts only what's less important" {
  expect kinds_interrupted_by(settled("blue")) == [:turning, :flash, :lingering, :faded]
  expect kinds_interrupted_by(passing("green")) == [:flash, :lingering, :faded]
  expect kinds_interrupted_by(patched(settled("yellow"), "blue")).is_empty()
}

test "news that has been told interrupts nothing" {
  var narrator = Narrator.new("yellow")
  expect narrator.describe([each(settled("blue"), passing("green"))]) != ""
  expect not narrator.should_interrupt(each(Kind.all))
}
