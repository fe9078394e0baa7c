// Tests whole titrations without guidance. warnings.tests has guidance, and repeat.tests the
// repeat.

import ./chart { Rgb }
import ./classroom {
  Student, add_and_mix, all_said, phosphoric_acid, setup_for, unguided_from, vinegar,
}
import ./samples {
  acetic, ammonia, bromothymol_blue, fading_pink, hydrochloric, hydroxide, methyl_orange, palette,
  phenolphthalein, thymol_blue, white,
}

// These two let warnings.tests and repeat.tests see what a caller can't.
pub fn is_evenly_mixed(lab: Titration) -> Bool { lab.flask.is_mixed() }
pub fn cloud_of(lab: Titration) -> Cloud? { lab.cloud() }

// Empties the burette, mixing in each drop fully, and lists the drop at which each color came.
fn end_points(setup: Setup) -> Text {
  var titration = Titration.new(setup)
  var points = "{titration.flask_color()}"
  titration.set_swirl(:vigorous)
  while titration.release_drop() {
    titration.advance(10_000)
    while titration.next_observation() is some(observation) {
      if observation.kind == :lasting {
        points.add(", {observation.color} at {titration.drops_released()}")
      }
    }
  }

  points
}

// Returns all that's said about one drop of a gently swirled titration, by speech that's never
// busy.
fn said_of_drop(drop: Int) -> Text {
  var titration = Titration.new(setup_for(acetic(0.1))), said = ""
  add_and_mix(edit titration, drop - 1)
  titration.set_swirl(:gentle)
  _ = titration.release_drop()
  for ms in 0..10_000 by 10 {
    while titration.next_observation() is some(observation) {
      said.add("{ms} ms: {observation.text()} ")
    }

    titration.advance(10)
  }

  said.trim()
}

fn size_of_drop_after(drops: Int) -> CloudSize {
  var titration = unguided_from(vinegar, drops)
  _ = titration.release_drop()
  titration.cloud_size()
}

// Setups

test "a setup that can't be titrated is refused" {
  good = setup_for(acetic(0.1))
  expect Titration.new(setup_for(acetic(-1.0))) fails :bad_sample(:bad_molarity)
  expect Titration.new(Setup { ..good, titrant: [hydroxide(F64.nan())] }) fails :bad_titrant(
    :bad_molarity
  )
  expect Titration.new(Setup { ..good, palette: [] }) fails :bad_colors(:no_swatches)
  expect Titration.new(Setup { ..good, sample_microliters: 0 }) fails :empty_flask
  expect Titration.new(Setup { ..good, drop_microliters: 0 }) fails :bad_drop_size
  expect Titration.new(Setup { ..good, drop_microliters: 50_001 }) fails :bad_drop_size
}

test "a refusal says which part of the setup is wrong" {
  expect BadSetup.bad_sample(:bad_molarity).message() == "the sample has an impossible molarity"
  expect BadSetup.bad_titrant(:off_the_ph_scale).message()
    == "the titrant is too strong to have a pH"
  expect BadSetup.bad_colors(:no_swatches).message() == "the palette is empty"
  expect BadSetup.empty_flask.message() == "the flask has no sample in it"
}

// Drops and time

test "an open tap runs until the burette is empty" {
  set_time_limit(120s)
  var titration = Titration.new(setup_for(acetic(0.1)))
  titration.set_flow(100)
  titration.advance(1250)
  expect titration.drops_released() == 2 and titration.delivered_microliters() == 100

  titration.advance(u32.max_value())
  expect titration.delivered_microliters() == 50_000 and not titration.release_drop()
  expect all_said(edit titration) == "Now pink, and it stays. The burette is empty."
}

test "releasing a drop takes no time" {
  set_time_limit(120s)
  var titration = Titration.new(setup_for(acetic(0.1)))
  add_and_mix(edit titration, 450)
  for _ in 0..40 { expect titration.release_drop() }
  titration.advance(1499)
  expect all_said(edit titration) == "Flashes pink."

  titration.advance(1)
  expect all_said(edit titration) == "Patch lingering, pink."
}

test "a program that repeats its settings in every short frame loses no time" {
  var titration = Titration.new(setup_for(acetic(0.1)))
  for _ in 0..1000 {
    titration.set_swirl(:gentle)
    titration.set_flow(50)
    titration.advance(7)
    _ = titration.next_observation()
  }

  expect titration.drops_released() == 7
}

// Pitches

test "neutral is concert A, and four units of pH are an octave" {
  expect pitch_of(each(695, 700, 704)) == 440.0
  expect pitch_of(1100) == 880.0 and pitch_of(300) == 220.0 and pitch_of(-100) == 110.0
  expect pitch_of(694) < 440.0 < pitch_of(705)
}

test "a drop raises the patch's pitch, and swirling brings it back to the flask's" {
  var titration = Titration.new(setup_for(hydrochloric(0.1)))
  add_and_mix(edit titration, 490)
  expect titration.pitches() == Pitches { flask: 220.0, patch: 220.0 }

  expect titration.release_drop()
  expect titration.pitches() == Pitches { flask: 220.0, patch: pitch_of(1190) }

  titration.set_swirl(:gentle)
  titration.advance(10_000)
  expect titration.pitches() == Pitches { flask: pitch_of(300), patch: pitch_of(300) }
}

test "the opening pitch doesn't tell nearby concentrations apart" {
  pitches = Titration.new(setup_for(hydrochloric(each(0.091, 0.1, 0.11)))).pitches()
  expect pitches.flask == pitch_of(100)
}

test "the pitch rises once for each tenth of pH, and tells nothing finer" {
  for ph in -199..=1600 {
    if ph.floor_mod(10) == 5 {
      expect pitch_of(ph) > pitch_of(ph - 1)
    } else {
      expect pitch_of(ph) == pitch_of(ph - 1)
    }
  }
}

// End points

test "the color changes at the drop that neutralizes the sample" {
  expect end_points(setup_for(acetic(0.1))) == "colorless, faint pink at 500, pink at 501"
  expect end_points(setup_for(hydrochloric(0.05), [bromothymol_blue]))
    == "yellow, green at 250, blue at 251"
}

test "a badly chosen indicator changes long before the end point" {
  // The colors change at pH 3.18 and 4.05, which is less than a sixth of the way there.
  expect end_points(setup_for(acetic(0.1), [methyl_orange])) == "red, orange at 10, yellow at 81"
}

test "two indicators find both end points of phosphoric acid" {
  // They're at 400 and 800 drops.
  expect end_points(phosphoric_acid)
    == "red, orange at 360, yellow at 395, orange at 793, red at 802"
}

test "more base never takes phenolphthalein's pink away" {
  // Boric acid is a buffer where the pink begins, so each hundredth of pH takes a drop or two.
  boric = Solute { substance: :weak_acid([9.24]), molarity: 0.1 }
  indicator = Indicator { pkas: [9.4], colors: [white, Rgb { red: 255, green: 90, blue: 160 }] }
  expect end_points(setup_for(boric, [indicator])) == "colorless, faint pink at 83, pink at 364"
}

test "a base can be titrated with an acid" {
  setup = Setup { ..setup_for(ammonia(0.1), [methyl_orange]), titrant: [hydrochloric(0.1)] }
  expect end_points(setup) == "yellow, orange at 501, red at 507"
}

// Lasting changes

test "a color isn't lasting until it has spread through the flask" {
  var titration = Titration.new(setup_for(hydrochloric(0.1)))
  add_and_mix(edit titration, 500)
  expect titration.release_drop()
  expect all_said(edit titration) == "Flashes pink." and titration.flask_color() == "colorless"

  titration.advance(1000)
  expect all_said(edit titration) == "Turning faint pink."

  titration.advance(10_000)
  expect all_said(edit titration) == "Now pink, and it stays." and titration.flask_color() == "pink"
}

test "every lasting change waits for speech that has stalled" {
  var titration = Titration.new(setup_for(hydrochloric(0.1), [thymol_blue]))
  for _ in 0..600 { add_and_mix(edit titration, 1) }
  expect all_said(edit titration)
    == "Earlier, it was all orange. Earlier, it was all yellow. Now blue, and it stays."
}

test "each lasting change is told once while drops keep the flask from mixing evenly" {
  var titration = Titration.new(setup_for(acetic(0.1), [methyl_orange])), lasting = List<Text>()
  titration.set_swirl(:gentle)
  titration.set_flow(50)
  for _ in 0..10_000 {
    titration.advance(10)
    while titration.next_observation() is some(heard) {
      if heard.kind is :lasting | :overtaken {
        expect not titration.flask.is_mixed()
        lasting.push(heard.text())
      }
    }
  }

  expect lasting == ["Now orange, and it stays.", "Now yellow, and it stays."]
}

test "a color that comes and goes in the whole flask is never called lasting" {
  var titration = Titration.new(setup_for(acetic(0.1), [fading_pink])), lasting = List<Text>()
  for _ in 0..600 { _ = titration.release_drop() }

  var has_turned_pink = false
  for _ in 0..6000 {
    titration.advance(10)
    while titration.next_observation() is some(heard) {
      if heard.kind is :lasting | :overtaken { lasting.push(heard.text()) }
      if heard == Observation { kind: :turning, color: "pink" } { has_turned_pink = true }
    }
  }

  expect has_turned_pink and lasting == ["Now colorless, and it stays."]
}

test "colors that the body passes between two steps make no lasting change" {
  acid = setup_for(hydrochloric(0.0836), [methyl_orange, phenolphthalein])
  var student = Student(unguided_from(Setup { ..acid, titrant: [hydroxide(1.0)] }, 0, :still))
  student.lab.set_flow(500)
  student.listen_until(9000)
  student.lab.set_flow(0)
  student.lab.set_swirl(:gentle)
  student.listen_until(60_000)
  expect student.lab.drops_released() == 90
  expect student.heard
    == ["0.10 Flashes orange.", "1.60 Patch lingering, orange.", "9.14 Patch gone, still red."]
}

// The patch and its size

test "flashes begin as the end point nears, and then linger for longer" {
  set_time_limit(120s)
  expect said_of_drop(300) == ""
  expect said_of_drop(450) == "0 ms: Flashes pink."

  lingering = "0 ms: Flashes pink. 1500 ms: Patch lingering, pink."
  expect said_of_drop(495) == "{lingering} 1780 ms: Patch gone, still colorless."
  expect said_of_drop(499) == "{lingering} 2750 ms: Patch gone, still colorless."
  expect said_of_drop(500) == "{lingering} 1560 ms: Now faint pink, and it stays."
}

test "news goes stale on time in a flask that has finished mixing" {
  var titration = Titration.new(setup_for(acetic(0.1)))
  add_and_mix(edit titration, 498)
  titration.set_swirl(:gentle)
  expect titration.release_drop()

  // The patch goes after 2750 ms, and that's news for ten seconds.
  titration.advance(12_749)
  var later = copy titration
  later.advance(1)
  expect titration.flask.is_mixed() and all_said(edit titration) == "Patch gone, still colorless."
  expect all_said(edit later) == ""
}

test size_of_drop_after {
  300 => :nothing
  400 => :patch
  410 => :wide
  416 => :huge
}

test "a cloud shrinks to nothing as it's swirled in" {
  var titration = unguided_from(vinegar, 416), sizes = List<CloudSize>()
  titration.set_swirl(:vigorous)
  _ = titration.release_drop()
  for _ in 0..200 {
    sizes.push(titration.cloud_size())
    titration.advance(10)
  }

  sizes.dedup()
  expect sizes == [:huge, :wide, :patch, :nothing]
}

test "a patch that has gone through the cloud's color shows by its rim" {
  var titration = Titration.new(setup_for(acetic(0.1), [fading_pink]))
  add_and_mix(edit titration, 497)
  _ = titration.release_drop()
  expect titration.cloud() == Cloud { size: :huge, color: "pink" }
  expect all_said(edit titration) == "Flashes faint pink."
}

test "a patch that passes through the body's color hasn't gone" {
  var student = Student(unguided_from(phosphoric_acid, 390, :still))
  for _ in 0..6 { expect student.lab.release_drop() }
  student.listen_until(60_000)
  expect student.heard
    == ["0.02 Flashes yellow.", "1.50 Patch lingering, red.", "13.44 Now yellow, and it stays."]
}
