// Tests what a student hears when they ask for the last observation again.

import ./classroom { Student, all_said, guided_from, unguided_from, vinegar }
import ./guide { Cloud }
import ./narrator { Observation }
import ./titration { Titration, cloud_of }

const pink_flash = Observation { kind: :flash, color: "pink" }

// The lines that a student hears, or misses, only because they asked for a repeat.
data Difference { gained: List<Text>, lost: List<Text> = [] }

// Listens to the same lesson twice, and asks for a repeat in one. warnings.tests writes out what's
// heard of these lessons without it.
fn difference_from_asking(lab: Titration, at_ms: Int) -> Difference {
  var asker = Student(lab), other = Student(lab)
  asker.ask_again_at(at_ms)
  asker.listen_until(120_000)
  other.listen_until(120_000)
  Difference {
    gained: asker.heard.filter(line => not other.heard.has(line)),
    lost: other.heard.filter(line => not asker.heard.has(line)),
  }
}

// What comes back

test "there's nothing to repeat until something has been told" {
  var lab = Titration.new(vinegar)
  expect lab.repeat_observation() is none

  for _ in 0..10 { expect lab.release_drop() }
  expect lab.repeat_observation() is none
  expect lab.next_observation() == pink_flash and lab.repeat_observation() == pink_flash
}

test "a flash can be repeated long afterward, and more than once" {
  var student = Student(unguided_from(vinegar, 410, :vigorous))
  expect student.lab.release_drop()
  student.ask_again_at(60_000)
  student.ask_again_at(61_000)
  student.listen_until(120_000)
  expect student.heard == ["0.02 Flashes pink.", "60.00 Flashes pink.", "61.00 Flashes pink."]
}

test "the end point can be repeated, even while it's being spoken" {
  var student = Student(unguided_from(vinegar, 417, :gentle))
  expect student.lab.release_drop()
  student.ask_again_at(2000)
  student.ask_again_at(60_000)
  student.listen_until(120_000)
  expect student.heard == [
    "0.02 Flashes pink.",
    "1.50 Patch lingering, pink.",
    "1.70 Now faint pink, and it stays. (interrupting)",
    "2.00 Now faint pink, and it stays. (interrupting)",
    "60.00 Now faint pink, and it stays.",
  ]
}

test "the end of a patch is repeated as it was, though the flask has changed color since" {
  var lab = unguided_from(vinegar, 416, :gentle)
  expect lab.release_drop()
  lab.advance(4000)
  expect all_said(edit lab) == "Patch gone, still colorless."

  for _ in 0..5 { expect lab.release_drop() }
  lab.advance(1000)
  expect lab.flask_color() == "pink"
  expect lab.repeat_observation()?.text() == "Patch gone, still colorless."
  expect lab.next_observation()?.text() == "Now pink, and it stays."
}

test "no reminder takes the end point's place as the repeat" {
  var lab = guided_from(vinegar, 417, :still)
  expect lab.release_drop()
  expect difference_from_asking(lab, at_ms: 40_000)
    == Difference { gained: ["40.00 Now faint pink, and it stays."] }
}

// The past tense

test "a repeat doesn't say that a color stays once another drop has doomed it" {
  var lab = unguided_from(vinegar, 418)
  expect lab.repeat_observation()?.text() == "Now faint pink, and it stays."

  expect lab.release_drop() and lab.flask_color() == "faint pink"
  expect lab.repeat_observation()?.text() == "Earlier, it was all faint pink."

  lab.advance(60_000)
  expect lab.repeat_observation()?.text() == "Earlier, it was all faint pink."
  expect all_said(edit lab) == "Now pink, and it stays."

  // More drops can't undo this one.
  expect lab.release_drop()
  expect lab.repeat_observation()?.text() == "Now pink, and it stays."
}

test "a cloud is repeated as past unless it has that size, with guidance on or off" {
  var lab = guided_from(vinegar, 414, :gentle)
  expect lab.release_drop() and all_said(edit lab) == "Wide cloud, pink."

  lab.set_guidance(each(true, false))
  expect lab.repeat_observation()?.text() == "Wide cloud, pink."
  expect lab.release_drop() and lab.cloud_size() == :huge
  expect lab.repeat_observation()?.text() == "Earlier, a wide cloud, pink."

  while lab.cloud_size() == :huge { lab.advance(10) }
  expect lab.repeat_observation()?.text() == "Wide cloud, pink."

  lab.advance(10_000)
  expect lab.cloud_size() == :nothing
  expect lab.repeat_observation()?.text() == "Earlier, a wide cloud, pink."
}

test "a cloud that has another color now is repeated as past, with the color that was told" {
  var lab = guided_from(vinegar, each(410, 416), :gentle)
  expect lab.release_drop()
  told = lab.next_observation()
  size = lab.cloud_size()
  expect told?.color == "pink" and lab.repeat_observation() == told

  while cloud_of(lab)?.color == "pink" { lab.advance(10) }
  expect cloud_of(lab) == Cloud { size, color: "faint pink" }
  expect lab.repeat_observation()?.text() == "Earlier, a {size} cloud, pink."
}

test "a cloud that has shrunk is repeated as past, and a new one interrupts that" {
  var student = Student(guided_from(vinegar, 416, :gentle))
  expect student.lab.release_drop()
  student.ask_again_at(1000)
  expect student.lab.cloud_size() == :wide

  student.listen_until(1200)
  expect student.lab.release_drop()
  student.listen_until(60_000)
  expect student.heard == [
    "0.02 Huge cloud, pink.",
    "1.00 Earlier, a huge cloud, pink.",
    "1.22 Huge cloud, pink. (interrupting)",
    "2.12 Patch lingering, pink.",
    "2.98 Now faint pink, and it stays. (interrupting)",
  ]
}

// What a repeat leaves alone

test "a repeat takes nothing that's waiting" {
  var lab = unguided_from(vinegar, 400)
  expect lab.release_drop() and lab.next_observation() == pink_flash

  lab.advance(2000)
  expect lab.repeat_observation() == pink_flash

  lingering = Observation { kind: :lingering, color: "pink" }
  expect lab.next_observation() == lingering and lab.repeat_observation() == lingering
  expect lab.next_observation() is none and lab.repeat_observation() == lingering
}

test "repeating the reminder doesn't put off the next one" {
  var lab = guided_from(vinegar, 400, :still)
  expect lab.release_drop()
  expect difference_from_asking(lab, at_ms: 8000)
    == Difference { gained: ["8.00 Swirl the flask."] }
}

test "repeating a cloud doesn't put off the next one" {
  var lab = guided_from(vinegar, 417, :still)
  expect lab.release_drop() and lab.release_drop()

  // The patch's news waits for the repeat's words to end, and nothing else moves.
  expect difference_from_asking(lab, at_ms: 1000) == Difference {
    gained: ["1.00 Huge cloud, pink.", "1.90 Patch lingering, pink."],
    lost: ["1.50 Patch lingering, pink."],
  }
}
