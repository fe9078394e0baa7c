// The lessons that the tests of whole titrations share, and a student to listen to them.

import ./chart { Indicator }
import ./chemistry { Solute }
import ./flask { Swirl }
import ./narrator { Kind, Observation }
import ./samples {
  acetic, hydrochloric, hydroxide, methyl_orange, palette, phenolphthalein, phosphoric,
}
import ./titration { Setup, Titration }

// 25 mL of a sample, and 0.1 M sodium hydroxide in drops of 50 µL. 0.1 M acid takes 500 drops.
pub fn setup_for(sample: Solute, indicators: [Indicator] = [phenolphthalein]) -> Setup {
  Setup {
    sample: [sample],
    sample_microliters: 25_000,
    titrant: [hydroxide(0.1)],
    burette_microliters: 50_000,
    drop_microliters: 50,
    indicators,
    palette,
  }
}

// This is the small caller's vinegar, whose end point is drop 418.
pub const vinegar = setup_for(acetic(0.0836))

// It's red, then orange from drop 360, yellow from 395, orange from 793 and red from 802.
pub const phosphoric_acid = setup_for(phosphoric(0.08), [methyl_orange, phenolphthalein])

// A strong base, which drop 418 of a strong acid neutralizes.
pub fn lye(indicators: [Indicator]) -> Setup {
  Setup { ..setup_for(hydroxide(0.0836), indicators), titrant: [hydrochloric(0.1)] }
}

// Mixes these drops in evenly, hears all the news, and waits for a minute before it swirls.
pub fn unguided_from(setup: Setup, drops: Int, swirl: Swirl = :still) -> Titration {
  var lab = Titration.new(setup)
  add_and_mix(edit lab, drops)
  _ = all_said(edit lab)
  lab.advance(60_000)
  lab.set_swirl(swirl)
  lab
}

pub fn guided_from(setup: Setup, drops: Int, swirl: Swirl = :still) -> Titration {
  var lab = unguided_from(setup, drops, swirl)
  lab.set_guidance(true)
  lab
}

pub fn add_and_mix(edit lab: Titration, drops: Int) {
  for _ in 0..drops { _ = lab.release_drop() }
  lab.advance(600_000)
}

// Takes all the news that's waiting, with no time passing.
pub fn all_said(edit lab: Titration) -> Text {
  var said = List<Text>()
  while lab.next_observation() is some(observation) { said.push(observation.text()) }
  said.join(" ")
}

// Keeps time and speaks as the small caller does, and writes down all that's heard.
pub type Student {
  pub lab: Titration,
  pub readonly heard: List<Text> = [],
  now_ms: Int = 0,
  speech_ends_ms: Int = 0,
  speaking: Kind = :flash,
}

pub fn Student.new(take lab: Titration) -> Student { Student { lab } }

pub fn Student.listen_until(edit self, end_ms: Int) {
  while @now_ms < end_ms {
    @lab.advance(20)
    @now_ms += 20
    if @now_ms < @speech_ends_ms and not @lab.should_interrupt(@speaking) { continue }
    if @lab.next_observation() is some(observation) { @hear(observation) }
  }
}

pub fn Student.ask_again_at(edit self, at_ms: Int) {
  @listen_until(at_ms)
  if @lab.repeat_observation() is some(observation) { @hear(observation) }
}

fn Student.hear(edit self, observation: Observation) {
  note = if @now_ms < @speech_ends_ms { " (interrupting)" } else { "" }
  @heard.push("{(F64(@now_ms) / 1000.0).to_fixed(2)} {observation.text()}{note}")
  @speaking = observation.kind
  @speech_ends_ms = @now_ms + 300 * observation.text().words().count()
}
