import ./samples { acetic, hydrochloric, hydroxide }

// 25 mL of acid, and 0.1 M sodium hydroxide in drops of 50 µL.
fn setup_for(acid: Solute) -> Setup {
  Setup {
    sample: [acid],
    sample_microliters: 25_000,
    titrant: [hydroxide(0.1)],
    burette_microliters: 50_000,
    drop_microliters: 50,
  }
}

fn Titration.add_and_mix(edit self, drops: Int) {
  for _ in 0..drops { _ = @release_drop() }
  @advance(600_000)
}

test "neutral is concert A, and four units of pH are an octave" {
  expect pitch_of(each(695, 700, 704)) == 440.0
  expect pitch_of(1100) == 880.0 and pitch_of(300) == 220.0 and pitch_of(-100) == 110.0
  expect pitch_of(694) < 440.0 < pitch_of(705)
}

test "a drop raises the patch's pitch, and swirling brings it back to the flask's" {
  var titration = Titration.new(setup_for(hydrochloric(0.1)))
  titration.add_and_mix(490)
  expect titration.pitches() == Pitches { flask: 220.0, patch: 220.0 }

  expect titration.release_drop()
  expect titration.pitches() == Pitches { flask: 220.0, patch: pitch_of(1190) }

  titration.set_swirl(:gentle)
  titration.advance(10_000)
  expect titration.pitches() == Pitches { flask: pitch_of(300), patch: pitch_of(300) }
}

test "the opening pitch doesn't tell nearby concentrations apart" {
  pitches = Titration.new(setup_for(hydrochloric(each(0.091, 0.1, 0.11)))).pitches()
  expect pitches.flask == pitch_of(100)
}

test "an open tap runs until the burette is empty" {
  var titration = Titration.new(setup_for(acetic(0.1)))
  titration.set_flow(100)
  titration.advance(1250)
  expect titration.drops_released() == 2 and titration.delivered_microliters() == 100

  titration.advance(u32.max_value())
  expect titration.delivered_microliters() == 50_000 and not titration.release_drop()
}

test "a setup that can't be titrated is refused" {
  good = setup_for(acetic(0.1))
  expect Titration.new(setup_for(acetic(-1.0))) fails :bad_sample(:bad_molarity)
  expect Titration.new(Setup { ..good, titrant: [hydroxide(F64.nan())] }) fails :bad_titrant(
    :bad_molarity
  )
  expect Titration.new(Setup { ..good, sample_microliters: 0 }) fails :empty_flask
  expect Titration.new(Setup { ..good, drop_microliters: 0 }) fails :bad_drop_size
  expect Titration.new(Setup { ..good, drop_microliters: 50_001 }) fails :bad_drop_size
}
