import ./chart { Rgb }
import ./classroom {
  Student, add_and_mix, all_said, guided_from, lye, phosphoric_acid, setup_for, unguided_from,
  vinegar,
}
import ./samples {
  acetic, ammonia, bromothymol_blue, fading_pink, hydrochloric, hydroxide, methyl_orange, palette,
  phenolphthalein, thymol_blue, white,
}

// Empties the burette, mixing in each drop fully, and lists the drop at which each color came.
fn end_points(setup: Setup) -> Text {
  var titration = Titration.new(setup)
  var points = "{titration.flask_color()}"
  titration.set_swirl(:vigorous)
  while titration.release_drop() {
    titration.advance(10_000)
    while titration.next_observation() is some(observation) {
      if observation.kind == :lasting {
        points.add(", {observation.color} at {titration.drops_released()}")
      }
    }
  }

  points
}

test "neutral is concert A, and four units of pH are an octave" {
  expect pitch_of(each(695, 700, 704)) == 440.0
  expect pitch_of(1100) == 880.0 and pitch_of(300) == 220.0 and pitch_of(-100) == 110.0
  expect pitch_of(694) < 440.0 < pitch_of(705)
}

test "a drop raises the patch's pitch, and swirling brings it back to the flask's" {
  var titration = Titration.new(setup_for(hydrochloric(0.1)))
  add_and_mix(edit titration, 490)
  expect titration.pitches() == Pitches { flask: 220.0, patch: 220.0 }

  expect titration.release_drop()
  expect titration.pitches() == Pitches { flask: 220.0, patch: pitch_of(1190) }

  titration.set_swirl(:gentle)
  titration.advance(10_000)
  expect titration.pitches() == Pitches { flask: pitch_of(300), patch: pitch_of(300) }
}

test "the opening pitch doesn't tell nearby concentrations apart" {
  pitches = Titration.new(setup_for(hydrochloric(each(0.091, 0.1, 0.11)))).pitches()
  expect pitches.flask == pitch_of(100)
}

test "the pitch rises once for each tenth of pH, and tells nothing finer" {
  for ph in -199..=1600 {
    if ph.floor_mod(10) == 5 {
      expect pitch_of(ph) > pitch_of(ph - 1)
    } else {
      expect pitch_of(ph) == pitch_of(ph - 1)
    }
  }
}

test "an open tap runs until the burette is empty" {
  set_time_limit(120s)
  var titration = Titration.new(setup_for(acetic(0.1)))
  titration.set_flow(100)
  titration.advance(1250)
  expect titration.drops_released() == 2 and titration.delivered_microliters() == 100

  titration.advance(u32.max_value())
  expect titration.delivered_microliters() == 50_000 and not titration.release_drop()
  expect all_said(edit titration) == "Now pink, and it stays. The burette is empty."
}

test "a setup that can't be titrated is refused" {
  good = setup_for(acetic(0.1))
  expect Titration.new(setup_for(acetic(-1.0))) fails :bad_sample(:bad_molarity)
  expect Titration.new(Setup { ..good, titrant: [hydroxide(F64.nan())] }) fails :bad_titrant(
    :bad_molarity
  )
  expect Titration.new(Setup { ..good, palette: [] }) fails :bad_colors(:no_swatches)
  expect Titration.new(Setup { ..good, sample_microliters: 0 }) fails :empty_flask
  expect Titration.new(Setup { ..good, drop_microliters: 0 }) fails :bad_drop_size
  expect Titration.new(Setup { ..good, drop_microliters: 50_001 }) fails :bad_drop_size
}

test "a refusal says which part of the setup is wrong" {
  expect BadSetup.bad_sample(:bad_molarity).message() == "the sample has an impossible molarity"
  expect BadSetup.bad_titrant(:off_the_ph_scale).message()
    == "the titrant is too strong to have a pH"
  expect BadSetup.bad_colors(:no_swatches).message() == "the palette is empty"
  expect BadSetup.empty_flask.message() == "the flask has no sample in it"
}

test "the color changes at the drop that neutralizes the sample" {
  expect end_points(setup_for(acetic(0.1))) == "colorless, faint pink at 500, pink at 501"
  expect end_points(setup_for(hydrochloric(0.05), [bromothymol_blue]))
    == "yellow, green at 250, blue at 251"
}

test "a badly chosen indicator changes long before the end point" {
  // The colors change at pH 3.18 and 4.05, which is less than a sixth of the way there.
  expect end_points(setup_for(acetic(0.1), [methyl_orange])) == "red, orange at 10, yellow at 81"
}

test "two indicators find both end points of phosphoric acid" {
  // They're at 400 and 800 drops.
  expect end_points(phosphoric_acid)
    == "red, orange at 360, yellow at 395, orange at 793, red at 802"
}

test "more base never takes phenolphthalein's pink away" {
  // Boric acid is a buffer where the pink begins, so each hundredth of pH takes a drop or two.
  boric = Solute { substance: :weak_acid([9.24]), molarity: 0.1 }
  indicator = Indicator { pkas: [9.4], colors: [white, Rgb { red: 255, green: 90, blue: 160 }] }
  expect end_points(setup_for(boric, [indicator])) == "colorless, faint pink at 83, pink at 364"
}

test "a base can be titrated with an acid" {
  setup = Setup { ..setup_for(ammonia(0.1), [methyl_orange]), titrant: [hydrochloric(0.1)] }
  expect end_points(setup) == "yellow, orange at 501, red at 507"
}

test "a color isn't lasting until it has spread through the flask" {
  var titration = Titration.new(setup_for(hydrochloric(0.1)))
  add_and_mix(edit titration, 500)
  expect titration.release_drop()
  expect all_said(edit titration) == "Flashes pink." and titration.flask_color() == "colorless"

  titration.advance(1000)
  expect all_said(edit titration) == "Turning faint pink."

  titration.advance(10_000)
  expect all_said(edit titration) == "Now pink, and it stays." and titration.flask_color() == "pink"
}

test "every lasting change waits for speech that has stalled" {
  var titration = Titration.new(setup_for(hydrochloric(0.1), [thymol_blue]))
  for _ in 0..600 { add_and_mix(edit titration, 1) }
  expect all_said(edit titration)
    == "Earlier, it was all orange. Earlier, it was all yellow. Now blue, and it stays."
}

test "each lasting change is told once while drops keep the flask from mixing evenly" {
  var titration = Titration.new(setup_for(acetic(0.1), [methyl_orange])), lasting = List<Text>()
  titration.set_swirl(:gentle)
  titration.set_flow(50)
  for _ in 0..10_000 {
    titration.advance(10)
    while titration.next_observation() is some(heard) {
      if heard.kind is :lasting | :overtaken {
        expect not titration.flask.is_mixed()
        lasting.push(heard.text())
      }
    }
  }

  expect lasting == ["Now orange, and it stays.", "Now yellow, and it stays."]
}

// Returns all that's said about one drop of a gently swirled titration, by speech that's never
// busy.
fn said_of_drop(drop: Int) -> Text {
  var titration = Titration.new(setup_for(acetic(0.1))), said = ""
  add_and_mix(edit titration, drop - 1)
  titration.set_swirl(:gentle)
  _ = titration.release_drop()
  for ms in 0..10_000 by 10 {
    while titration.next_observation() is some(observation) {
      said.add("{ms} ms: {observation.text()} ")
    }

    titration.advance(10)
  }

  said.trim()
}

test "flashes begin as the end point nears, and then linger for longer" {
  set_time_limit(120s)
  expect said_of_drop(300) == ""
  expect said_of_drop(450) == "0 ms: Flashes pink."

  lingering = "0 ms: Flashes pink. 1500 ms: Patch lingering, pink."
  expect said_of_drop(495) == "{lingering} 1780 ms: Patch gone, still colorless."
  expect said_of_drop(499) == "{lingering} 2750 ms: Patch gone, still colorless."
  expect said_of_drop(500) == "{lingering} 1560 ms: Now faint pink, and it stays."
}

test "news goes stale on time in a flask that has finished mixing" {
  var titration = Titration.new(setup_for(acetic(0.1)))
  add_and_mix(edit titration, 498)
  titration.set_swirl(:gentle)
  expect titration.release_drop()

  // The patch goes after 2750 ms, and that's news for ten seconds.
  titration.advance(12_749)
  var later = copy titration
  later.advance(1)
  expect titration.flask.is_mixed() and all_said(edit titration) == "Patch gone, still colorless."
  expect all_said(edit later) == ""
}

test "releasing a drop takes no time" {
  set_time_limit(120s)
  var titration = Titration.new(setup_for(acetic(0.1)))
  add_and_mix(edit titration, 450)
  for _ in 0..40 { expect titration.release_drop() }
  titration.advance(1499)
  expect all_said(edit titration) == "Flashes pink."

  titration.advance(1)
  expect all_said(edit titration) == "Patch lingering, pink."
}

test "a program that repeats its settings in every short frame loses no time" {
  var titration = Titration.new(setup_for(acetic(0.1)))
  for _ in 0..1000 {
    titration.set_swirl(:gentle)
    titration.set_flow(50)
    titration.advance(7)
    _ = titration.next_observation()
  }

  expect titration.drops_released() == 7
}

test "a color that comes and goes in the whole flask is never called lasting" {
  var titration = Titration.new(setup_for(acetic(0.1), [fading_pink])), lasting = List<Text>()
  for _ in 0..600 { _ = titration.release_drop() }

  var has_turned_pink = false
  for _ in 0..6000 {
    titration.advance(10)
    while titration.next_observation() is some(heard) {
      if heard.kind is :lasting | :overtaken { lasting.push(heard.text()) }
      if heard == Observation { kind: :turning, color: "pink" } { has_turned_pink = true }
    }
  }

  expect has_turned_pink and lasting == ["Now colorless, and it stays."]
}

fn size_of_drop_after(drops: Int) -> CloudSize {
  var titration = unguided_from(vinegar, drops)
  _ = titration.release_drop()
  titration.cloud_size()
}

test size_of_drop_after {
  300 => :nothing
  400 => :patch
  410 => :wide
  416 => :huge
}

test "a cloud shrinks to nothing as it's swirled in" {
  var titration = unguided_from(vinegar, 416), sizes = List<CloudSize>()
  titration.set_swirl(:vigorous)
  _ = titration.release_drop()
  for _ in 0..200 {
    sizes.push(titration.cloud_size())
    titration.advance(10)
  }

  sizes.dedup()
  expect sizes == [:huge, :wide, :patch, :nothing]
}

test "a patch that has gone through the cloud's color shows by its rim" {
  var titration = Titration.new(setup_for(acetic(0.1), [fading_pink]))
  add_and_mix(edit titration, 497)
  _ = titration.release_drop()
  expect titration.cloud() == Cloud { size: :huge, color: "pink" }
  expect all_said(edit titration) == "Flashes faint pink."
}

test "each of the last drops by hand gets its own cloud" {
  var student = Student(guided_from(vinegar, 415, :gentle))
  for end_ms in [4000, 8000, 30_000] {
    expect student.lab.release_drop()
    student.listen_until(end_ms)
  }

  expect student.heard == [
    "0.02 Wide cloud, pink.",
    "1.50 Patch lingering, pink.",
    "2.40 Patch gone, still colorless.",
    "4.02 Huge cloud, pink.",
    "5.50 Patch lingering, pink.",
    "6.74 Patch gone, still colorless.",
    "8.02 Huge cloud, pink.",
    "9.50 Patch lingering, pink.",
    "9.70 Now faint pink, and it stays. (interrupting)",
  ]
}

test "a cloud that has gone by the time speech is free isn't told" {
  var lab = guided_from(vinegar, 410, :vigorous)
  expect lab.release_drop()
  expect lab.cloud_size() == :wide

  lab.advance(1000)
  expect lab.cloud_size() == :nothing and all_said(edit lab) == "Flashes pink."
}

test "trying an empty burette ends no pause" {
  var lab = Titration.new(Setup { ..vinegar, burette_microliters: 20_850 })
  add_and_mix(edit lab, 416)
  lab.set_guidance(true)
  expect lab.release_drop()
  expect all_said(edit lab) == "The burette is empty. Huge cloud, pink."
  expect not lab.release_drop()
  expect lab.cloud_size() == :huge and all_said(edit lab) == ""
}

test "at full flow, the clouds warn of the end point" {
  var student = Student(guided_from(vinegar, 0, :gentle))
  student.lab.set_flow(500)
  student.listen_until(60_000)
  expect student.heard == [
    "0.70 Flashes pink.",
    "2.40 Patch lingering, pink.",
    "36.00 Wide cloud, faint pink.",
    "40.60 Huge cloud, pink.",
    "42.44 Turning faint pink.",
    "42.48 Now pink, and it stays. (interrupting)",
  ]
}

test "at a drop a second, there's one flash and then the clouds" {
  var student = Student(guided_from(vinegar, 390, :gentle))
  student.lab.set_flow(50)
  student.listen_until(26_500)
  expect student.heard == [
    "1.00 Flashes pink.",
    "6.50 Patch lingering, pink.",
    "17.00 Wide cloud, faint pink.",
    "22.00 Wide cloud, pink.",
    "26.00 Huge cloud, pink.",
  ]
}

test "a student who holds the flask still is reminded to swirl" {
  var student = Student(guided_from(vinegar, 400, :still))
  expect student.lab.release_drop()
  student.listen_until(60_000)
  expect student.heard == [
    "0.02 Flashes pink.",
    "1.50 Patch lingering, pink.",
    "3.00 Swirl the flask.",
    "13.00 Swirl the flask.",
    "17.20 Patch gone, still colorless.",
  ]
}

test "a cloud is repeated until the body changes color" {
  var student = Student(guided_from(vinegar, 417, :still))
  expect student.lab.release_drop() and student.lab.release_drop()
  student.listen_until(60_000)
  expect student.heard == [
    "0.02 Huge cloud, pink.",
    "1.50 Patch lingering, pink.",
    "3.00 Swirl the flask.",
    "5.02 Huge cloud, pink.",
    "6.32 Turning faint pink.",
    "10.04 Now pink, and it stays.",
  ]
}

test "the flashes' pause runs out in a flask that has finished mixing" {
  var lab = guided_from(vinegar, 390, :vigorous)
  expect lab.release_drop() and all_said(edit lab) == "Flashes pink."

  lab.advance(4000)
  expect lab.flask.is_mixed()

  // The tap's first drop falls five seconds after the flash was told.
  lab.advance(900)
  lab.set_flow(500)
  lab.advance(100)
  expect all_said(edit lab) == "Flashes pink."
}

test "the reminder's pause runs out in a flask that has finished mixing" {
  var lab = guided_from(vinegar, 417, :still)
  expect lab.release_drop()
  lab.advance(3000)
  expect all_said(edit lab) == "Huge cloud, pink. Patch lingering, pink. Swirl the flask."

  // The body changes color, so no news of the patch is left to keep the clock running.
  lab.set_swirl(:vigorous)
  lab.advance(7000)
  expect lab.flask.is_mixed() and all_said(edit lab) == "Now faint pink, and it stays."

  lab.set_swirl(:still)
  expect lab.release_drop()
  lab.advance(3000)
  expect all_said(edit lab).ends_with("Swirl the flask.")
}

test "a patch that passes through the body's color hasn't gone" {
  var student = Student(unguided_from(phosphoric_acid, 390, :still))
  for _ in 0..6 { expect student.lab.release_drop() }
  student.listen_until(60_000)
  expect student.heard
    == ["0.02 Flashes yellow.", "1.50 Patch lingering, red.", "13.44 Now yellow, and it stays."]
}

test "the reminders go on while titrant piles up in a patch of the body's color" {
  var student = Student(guided_from(phosphoric_acid, 0, :still))
  student.lab.set_flow(50)
  student.listen_until(30_000)
  expect student.lab.cloud_size() == :patch
  expect student.heard == [
    "5.00 Flashes yellow.",
    "6.50 Patch lingering, yellow.",
    "8.00 Swirl the flask.",
    "18.00 Swirl the flask.",
    "28.00 Swirl the flask.",
  ]
}

test "a cloud of the body's color is told by its rim" {
  var lab = guided_from(phosphoric_acid, 0)
  for _ in 0..100 { expect lab.release_drop() }
  expect lab.cloud_size() == :wide and lab.next_observation()?.text() == "Wide cloud, orange."
}

test "a brief patch is said to have gone if its cloud was told" {
  var guided = Student(guided_from(vinegar, 416, :vigorous))
  var unguided = Student(unguided_from(vinegar, 416, :vigorous))
  expect guided.lab.release_drop() and unguided.lab.release_drop()
  guided.listen_until(60_000)
  unguided.listen_until(60_000)
  expect guided.heard == ["0.02 Huge cloud, pink.", "1.38 Patch gone, still colorless."]
  expect unguided.heard == ["0.02 Flashes pink."]
}

test "a cloud's patch is said to have gone, though the body changed color before the cloud" {
  var student = Student(guided_from(phosphoric_acid, 359, :gentle))
  for _ in 0..3 { expect student.lab.release_drop() }
  student.listen_until(1000)
  for _ in 0..20 { expect student.lab.release_drop() }
  student.listen_until(60_000)
  expect student.heard == [
    "0.02 Huge cloud, orange.",
    "0.20 Now orange, and it stays. (interrupting)",
    "1.70 Huge cloud, yellow.",
    "4.04 Patch gone, still orange.",
  ]
}

test "a cloud waits for the reminder to end" {
  var student = Student(guided_from(vinegar, 331, :still))
  student.lab.set_flow(500)
  student.listen_until(8000)
  student.lab.set_flow(0)
  student.listen_until(15_000)
  expect student.heard == [
    "0.10 Flashes pink.",
    "1.00 Wide cloud, pink.",
    "1.90 Patch lingering, pink.",
    "3.10 Swirl the flask.",
    "4.00 Huge cloud, pink.",
    "9.00 Huge cloud, pink.",
    "13.10 Swirl the flask.",
    "14.00 Huge cloud, pink.",
  ]
}

const pink_flash = Observation { kind: :flash, color: "pink" }

test "there's nothing to repeat until something has been told" {
  var lab = Titration.new(vinegar)
  expect lab.repeat_observation() is none

  for _ in 0..10 { expect lab.release_drop() }
  expect lab.repeat_observation() is none
  expect lab.next_observation() == pink_flash and lab.repeat_observation() == pink_flash
}

test "a flash can be repeated long afterward, and more than once" {
  var student = Student(unguided_from(vinegar, 410, :vigorous))
  expect student.lab.release_drop()
  student.ask_again_at(60_000)
  student.ask_again_at(61_000)
  student.listen_until(120_000)
  expect student.heard == ["0.02 Flashes pink.", "60.00 Flashes pink.", "61.00 Flashes pink."]
}

test "the end point can be repeated, even while it's being spoken" {
  var student = Student(unguided_from(vinegar, 417, :gentle))
  expect student.lab.release_drop()
  student.ask_again_at(2000)
  student.ask_again_at(60_000)
  student.listen_until(120_000)
  expect student.heard == [
    "0.02 Flashes pink.",
    "1.50 Patch lingering, pink.",
    "1.70 Now faint pink, and it stays. (interrupting)",
    "2.00 Now faint pink, and it stays. (interrupting)",
    "60.00 Now faint pink, and it stays.",
  ]
}

test "repeating the reminder doesn't put off the next one" {
  var student = Student(guided_from(vinegar, 400, :still))
  expect student.lab.release_drop()
  student.ask_again_at(8000)
  student.listen_until(60_000)
  expect student.heard == [
    "0.02 Flashes pink.",
    "1.50 Patch lingering, pink.",
    "3.00 Swirl the flask.",
    "8.00 Swirl the flask.",
    "13.00 Swirl the flask.",
    "17.20 Patch gone, still colorless.",
  ]
}

test "repeating a cloud doesn't put off the next one" {
  var student = Student(guided_from(vinegar, 417, :still))
  expect student.lab.release_drop() and student.lab.release_drop()
  student.ask_again_at(1000)
  student.listen_until(60_000)
  expect student.heard == [
    "0.02 Huge cloud, pink.",
    "1.00 Huge cloud, pink.",
    "1.90 Patch lingering, pink.",
    "3.00 Swirl the flask.",
    "5.02 Huge cloud, pink.",
    "6.32 Turning faint pink.",
    "10.04 Now pink, and it stays.",
  ]
}

test "a repeat takes nothing that's waiting" {
  var lab = unguided_from(vinegar, 400)
  expect lab.release_drop() and lab.next_observation() == pink_flash

  lab.advance(2000)
  expect lab.repeat_observation() == pink_flash

  lingering = Observation { kind: :lingering, color: "pink" }
  expect lab.next_observation() == lingering and lab.repeat_observation() == lingering
  expect lab.next_observation() is none and lab.repeat_observation() == lingering
}

test "a repeat doesn't say that a color stays once another drop has doomed it" {
  var lab = unguided_from(vinegar, 418)
  expect lab.repeat_observation()?.text() == "Now faint pink, and it stays."

  expect lab.release_drop() and lab.flask_color() == "faint pink"
  expect lab.repeat_observation()?.text() == "Earlier, it was all faint pink."

  lab.advance(60_000)
  expect lab.repeat_observation()?.text() == "Earlier, it was all faint pink."
  expect all_said(edit lab) == "Now pink, and it stays."

  // More drops can't undo this one.
  expect lab.release_drop()
  expect lab.repeat_observation()?.text() == "Now pink, and it stays."
}

test "a cloud is repeated as past unless it has that size, with guidance on or off" {
  var lab = guided_from(vinegar, 414, :gentle)
  expect lab.release_drop() and all_said(edit lab) == "Wide cloud, pink."

  lab.set_guidance(each(true, false))
  expect lab.repeat_observation()?.text() == "Wide cloud, pink."
  expect lab.release_drop() and lab.cloud_size() == :huge
  expect lab.repeat_observation()?.text() == "Earlier, a wide cloud, pink."

  while lab.cloud_size() == :huge { lab.advance(10) }
  expect lab.repeat_observation()?.text() == "Wide cloud, pink."

  lab.advance(10_000)
  expect lab.cloud_size() == :nothing
  expect lab.repeat_observation()?.text() == "Earlier, a wide cloud, pink."
}

test "a cloud that has another color now is repeated as past, with the color that was told" {
  var lab = guided_from(vinegar, each(410, 416), :gentle)
  expect lab.release_drop()
  told = lab.next_observation()
  size = lab.cloud_size()
  expect told?.color == "pink" and lab.repeat_observation() == told

  while lab.cloud()?.color == "pink" { lab.advance(10) }
  expect lab.cloud() == Cloud { size, color: "faint pink" }
  expect lab.repeat_observation()?.text() == "Earlier, a {size} cloud, pink."
}

test "a cloud that has shrunk is repeated as past, and a new one interrupts that" {
  var student = Student(guided_from(vinegar, 416, :gentle))
  expect student.lab.release_drop()
  student.ask_again_at(1000)
  expect student.lab.cloud_size() == :wide

  student.listen_until(1200)
  expect student.lab.release_drop()
  student.listen_until(60_000)
  expect student.heard == [
    "0.02 Huge cloud, pink.",
    "1.00 Earlier, a huge cloud, pink.",
    "1.22 Huge cloud, pink. (interrupting)",
    "2.12 Patch lingering, pink.",
    "2.98 Now faint pink, and it stays. (interrupting)",
  ]
}

// The last drop spreads through a still flask, and the student hears this.
const slow_end_point: List<Text> = [
  "0.02 Huge cloud, pink.",
  "1.50 Patch lingering, pink.",
  "3.00 Swirl the flask.",
  "5.02 Huge cloud, pink.",
  "10.02 Huge cloud, pink.",
  "13.00 Swirl the flask.",
  "15.02 Huge cloud, pink.",
  "20.02 Huge cloud, faint pink.",
  "23.00 Swirl the flask.",
  "25.02 Huge cloud, faint pink.",
  "26.96 Now faint pink, and it stays.",
]

test "no reminder takes the end point's place as the repeat" {
  var student = Student(guided_from(vinegar, 417, :still))
  expect student.lab.release_drop()
  student.ask_again_at(40_000)
  student.listen_until(120_000)
  expect student.heard == slow_end_point + ["40.00 Now faint pink, and it stays."]
}

test "a drop after the end point brings the reminder back" {
  var student = Student(guided_from(vinegar, 417, :still))
  expect student.lab.release_drop()
  student.listen_until(30_000)
  expect student.lab.release_drop()
  student.listen_until(120_000)
  expect student.heard
    == slow_end_point + [
      "30.02 Huge cloud, pink.",
      "33.00 Swirl the flask.",
      "33.54 Now pink, and it stays. (interrupting)",
    ]
}

test "the reminder is due at three seconds exactly, and again ten seconds later" {
  var lab = guided_from(vinegar, 400, :still)
  expect lab.release_drop()
  lab.advance(2990)
  expect all_said(edit lab) == "Patch lingering, pink."

  lab.advance(10)
  expect all_said(edit lab) == "Swirl the flask."

  lab.advance(9990)
  expect all_said(edit lab) == ""

  lab.advance(10)
  expect all_said(edit lab) == "Swirl the flask."
}

test "the end of a patch is repeated as it was, though the flask has changed color since" {
  var lab = unguided_from(vinegar, 416, :gentle)
  expect lab.release_drop()
  lab.advance(4000)
  expect all_said(edit lab) == "Patch gone, still colorless."

  for _ in 0..5 { expect lab.release_drop() }
  lab.advance(1000)
  expect lab.flask_color() == "pink"
  expect lab.repeat_observation()?.text() == "Patch gone, still colorless."
  expect lab.next_observation()?.text() == "Now pink, and it stays."
}

test "a cloud can be colorless, when acid drips into a pink base" {
  var student = Student(guided_from(lye([phenolphthalein]), 416, :gentle))
  expect student.lab.release_drop()
  student.listen_until(60_000)
  expect student.heard == [
    "0.02 Huge cloud, colorless.",
    "1.50 Patch lingering, colorless.",
    "2.90 Patch gone, still pink.",
  ]
}

test "a colorless cloud takes the pink away at the end point" {
  var student = Student(guided_from(lye([phenolphthalein]), 417, :gentle))
  expect student.lab.release_drop()
  student.listen_until(60_000)
  expect student.heard == [
    "0.02 Huge cloud, colorless.",
    "0.76 Turning faint pink. (interrupting)",
    "2.16 Now colorless, and it stays.",
  ]
}

test "a patch that's more acid than the body, and has its color, shows by its rim" {
  var student = Student(guided_from(lye([methyl_orange, phenolphthalein]), 400, :gentle))
  expect student.lab.release_drop()
  expect student.lab.flask_color() == "red" and student.lab.cloud_size() == :patch

  student.listen_until(60_000)
  expect student.heard == ["0.02 Flashes orange."]
}

test "colors that the body passes between two steps make no lasting change" {
  acid = setup_for(hydrochloric(0.0836), [methyl_orange, phenolphthalein])
  var student = Student(unguided_from(Setup { ..acid, titrant: [hydroxide(1.0)] }, 0, :still))
  student.lab.set_flow(500)
  student.listen_until(9000)
  student.lab.set_flow(0)
  student.lab.set_swirl(:gentle)
  student.listen_until(60_000)
  expect student.lab.drops_released() == 90
  expect student.heard
    == ["0.10 Flashes orange.", "1.60 Patch lingering, orange.", "9.14 Patch gone, still red."]
}
