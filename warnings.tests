// Tests what a student hears with guidance, in lessons that are written out.

import ./classroom {
  Student, add_and_mix, all_said, guided_from, lye, phosphoric_acid, unguided_from, vinegar,
}
import ./samples { methyl_orange, phenolphthalein }
import ./titration { Setup, Titration, is_evenly_mixed }

// The vinegar's last drop spreads through a still flask, and the student hears this.
const slow_end_point: List<Text> = [
  "0.02 Huge cloud, pink.",
  "1.50 Patch lingering, pink.",
  "3.00 Swirl the flask.",
  "5.02 Huge cloud, pink.",
  "10.02 Huge cloud, pink.",
  "13.00 Swirl the flask.",
  "15.02 Huge cloud, pink.",
  "20.02 Huge cloud, faint pink.",
  "23.00 Swirl the flask.",
  "25.02 Huge cloud, faint pink.",
  "26.96 Now faint pink, and it stays.",
]

// Clouds

test "each of the last drops by hand gets its own cloud" {
  var student = Student(guided_from(vinegar, 415, :gentle))
  for end_ms in [4000, 8000, 30_000] {
    expect student.lab.release_drop()
    student.listen_until(end_ms)
  }

  expect student.heard == [
    "0.02 Wide cloud, pink.",
    "1.50 Patch lingering, pink.",
    "2.40 Patch gone, still colorless.",
    "4.02 Huge cloud, pink.",
    "5.50 Patch lingering, pink.",
    "6.74 Patch gone, still colorless.",
    "8.02 Huge cloud, pink.",
    "9.50 Patch lingering, pink.",
    "9.70 Now faint pink, and it stays. (interrupting)",
  ]
}

test "at full flow, the clouds warn of the end point" {
  var student = Student(guided_from(vinegar, 0, :gentle))
  student.lab.set_flow(500)
  student.listen_until(60_000)
  expect student.heard == [
    "0.70 Flashes pink.",
    "2.40 Patch lingering, pink.",
    "36.00 Wide cloud, faint pink.",
    "40.60 Huge cloud, pink.",
    "42.44 Turning faint pink.",
    "42.48 Now pink, and it stays. (interrupting)",
  ]
}

test "at a drop a second, there's one flash and then the clouds" {
  var student = Student(guided_from(vinegar, 390, :gentle))
  student.lab.set_flow(50)
  student.listen_until(26_500)
  expect student.heard == [
    "1.00 Flashes pink.",
    "6.50 Patch lingering, pink.",
    "17.00 Wide cloud, faint pink.",
    "22.00 Wide cloud, pink.",
    "26.00 Huge cloud, pink.",
  ]
}

test "a cloud is told again until the body changes color" {
  var student = Student(guided_from(vinegar, 417, :still))
  expect student.lab.release_drop() and student.lab.release_drop()
  student.listen_until(60_000)
  expect student.heard == [
    "0.02 Huge cloud, pink.",
    "1.50 Patch lingering, pink.",
    "3.00 Swirl the flask.",
    "5.02 Huge cloud, pink.",
    "6.32 Turning faint pink.",
    "10.04 Now pink, and it stays.",
  ]
}

test "a cloud that has gone by the time speech is free isn't told" {
  var lab = guided_from(vinegar, 410, :vigorous)
  expect lab.release_drop()
  expect lab.cloud_size() == :wide

  lab.advance(1000)
  expect lab.cloud_size() == :nothing and all_said(edit lab) == "Flashes pink."
}

test "a cloud can be colorless, when acid drips into a pink base" {
  var student = Student(guided_from(lye([phenolphthalein]), 416, :gentle))
  expect student.lab.release_drop()
  student.listen_until(60_000)
  expect student.heard == [
    "0.02 Huge cloud, colorless.",
    "1.50 Patch lingering, colorless.",
    "2.90 Patch gone, still pink.",
  ]
}

test "a colorless cloud takes the pink away at the end point" {
  var student = Student(guided_from(lye([phenolphthalein]), 417, :gentle))
  expect student.lab.release_drop()
  student.listen_until(60_000)
  expect student.heard == [
    "0.02 Huge cloud, colorless.",
    "0.76 Turning faint pink. (interrupting)",
    "2.16 Now colorless, and it stays.",
  ]
}

// The end of a cloud

test "a brief patch is said to have gone if its cloud was told" {
  var guided = Student(guided_from(vinegar, 416, :vigorous))
  var unguided = Student(unguided_from(vinegar, 416, :vigorous))
  expect guided.lab.release_drop() and unguided.lab.release_drop()
  guided.listen_until(60_000)
  unguided.listen_until(60_000)
  expect guided.heard == ["0.02 Huge cloud, pink.", "1.38 Patch gone, still colorless."]
  expect unguided.heard == ["0.02 Flashes pink."]
}

test "a cloud's patch is said to have gone, though the body changed color before the cloud" {
  var student = Student(guided_from(phosphoric_acid, 359, :gentle))
  for _ in 0..3 { expect student.lab.release_drop() }
  student.listen_until(1000)
  for _ in 0..20 { expect student.lab.release_drop() }
  student.listen_until(60_000)
  expect student.heard == [
    "0.02 Huge cloud, orange.",
    "0.20 Now orange, and it stays. (interrupting)",
    "1.70 Huge cloud, yellow.",
    "4.04 Patch gone, still orange.",
  ]
}

// Rims

test "a cloud of the body's color is told by its rim" {
  var lab = guided_from(phosphoric_acid, 0)
  for _ in 0..100 { expect lab.release_drop() }
  expect lab.cloud_size() == :wide and lab.next_observation()?.text() == "Wide cloud, orange."
}

test "a patch that's more acid than the body, and has its color, shows by its rim" {
  var student = Student(guided_from(lye([methyl_orange, phenolphthalein]), 400, :gentle))
  expect student.lab.release_drop()
  expect student.lab.flask_color() == "red" and student.lab.cloud_size() == :patch

  student.listen_until(60_000)
  expect student.heard == ["0.02 Flashes orange."]
}

// Pauses

test "trying an empty burette ends no pause" {
  var lab = Titration.new(Setup { ..vinegar, burette_microliters: 20_850 })
  add_and_mix(edit lab, 416)
  lab.set_guidance(true)
  expect lab.release_drop()
  expect all_said(edit lab) == "The burette is empty. Huge cloud, pink."
  expect not lab.release_drop()
  expect lab.cloud_size() == :huge and all_said(edit lab) == ""
}

test "the flashes' pause runs out in a flask that has finished mixing" {
  var lab = guided_from(vinegar, 390, :vigorous)
  expect lab.release_drop() and all_said(edit lab) == "Flashes pink."

  lab.advance(4000)
  expect is_evenly_mixed(lab)

  // The tap's first drop falls five seconds after the flash was told.
  lab.advance(900)
  lab.set_flow(500)
  lab.advance(100)
  expect all_said(edit lab) == "Flashes pink."
}

test "the reminder's pause runs out in a flask that has finished mixing" {
  var lab = guided_from(vinegar, 417, :still)
  expect lab.release_drop()
  lab.advance(3000)
  expect all_said(edit lab) == "Huge cloud, pink. Patch lingering, pink. Swirl the flask."

  // The body changes color, so no news of the patch is left to keep the clock running.
  lab.set_swirl(:vigorous)
  lab.advance(7000)
  expect is_evenly_mixed(lab) and all_said(edit lab) == "Now faint pink, and it stays."

  lab.set_swirl(:still)
  expect lab.release_drop()
  lab.advance(3000)
  expect all_said(edit lab).ends_with("Swirl the flask.")
}

// The reminder

test "a student who holds the flask still is reminded to swirl" {
  var student = Student(guided_from(vinegar, 400, :still))
  expect student.lab.release_drop()
  student.listen_until(60_000)
  expect student.heard == [
    "0.02 Flashes pink.",
    "1.50 Patch lingering, pink.",
    "3.00 Swirl the flask.",
    "13.00 Swirl the flask.",
    "17.20 Patch gone, still colorless.",
  ]
}

test "the reminder is due at three seconds exactly, and again ten seconds later" {
  var lab = guided_from(vinegar, 400, :still)
  expect lab.release_drop()
  lab.advance(2990)
  expect all_said(edit lab) == "Patch lingering, pink."

  lab.advance(10)
  expect all_said(edit lab) == "Swirl the flask."

  lab.advance(9990)
  expect all_said(edit lab) == ""

  lab.advance(10)
  expect all_said(edit lab) == "Swirl the flask."
}

test "the reminders go on while titrant piles up in a patch of the body's color" {
  var student = Student(guided_from(phosphoric_acid, 0, :still))
  student.lab.set_flow(50)
  student.listen_until(30_000)
  expect student.lab.cloud_size() == :patch
  expect student.heard == [
    "5.00 Flashes yellow.",
    "6.50 Patch lingering, yellow.",
    "8.00 Swirl the flask.",
    "18.00 Swirl the flask.",
    "28.00 Swirl the flask.",
  ]
}

test "a cloud waits for the reminder to end" {
  var student = Student(guided_from(vinegar, 331, :still))
  student.lab.set_flow(500)
  student.listen_until(8000)
  student.lab.set_flow(0)
  student.listen_until(15_000)
  expect student.heard == [
    "0.10 Flashes pink.",
    "1.00 Wide cloud, pink.",
    "1.90 Patch lingering, pink.",
    "3.10 Swirl the flask.",
    "4.00 Huge cloud, pink.",
    "9.00 Huge cloud, pink.",
    "13.10 Swirl the flask.",
    "14.00 Huge cloud, pink.",
  ]
}

test "no reminder follows the end point" {
  var student = Student(guided_from(vinegar, 417, :still))
  expect student.lab.release_drop()
  student.listen_until(120_000)
  expect student.heard == slow_end_point
}

test "a drop after the end point brings the reminder back" {
  var student = Student(guided_from(vinegar, 417, :still))
  expect student.lab.release_drop()
  student.listen_until(30_000)
  expect student.lab.release_drop()
  student.listen_until(120_000)
  expect student.heard
    == slow_end_point + [
      "30.02 Huge cloud, pink.",
      "33.00 Swirl the flask.",
      "33.54 Now pink, and it stays. (interrupting)",
    ]
}
