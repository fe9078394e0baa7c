// **Secret unknown.** Proves that observations tell nothing of the solutions beyond what there is
// to see, by giving the same lesson with two different unknowns. The library never calls this code.

part of titration

// These are all the calls that change a titration, decide what's spoken or give the cloud's size.
// Add any new one here.
pub type Call =
  | release_drop
  | set_flow(u32)
  | set_swirl(Swirl)
  | set_guidance(Bool)
  // `advance` is proved to do no more than a tick for each 10 ms.
  | tick
  | next_observation
  | repeat_observation
  | should_interrupt(Kind)
  | cloud_size

type Answer = nothing | flag(Bool) | heard(Observation, Text) | size(CloudSize)

fn answer(edit titration: Titration, call: Call) -> Answer {
  match call {
    :release_drop => return :flag(titration.release_drop())
    :set_flow(rate) => titration.set_flow(rate)
    :set_swirl(swirl) => titration.set_swirl(swirl)
    :set_guidance(is_on) => titration.set_guidance(is_on)
    :tick => titration.tick()
    :next_observation => if titration.next_observation() is some(heard) {
      return :heard(heard, heard.text())
    }
    :repeat_observation => if titration.repeat_observation() is some(heard) {
      return :heard(heard, heard.text())
    }
    :should_interrupt(kind) => return :flag(titration.should_interrupt(kind))
    :cloud_size => return :size(titration.cloud_size())
  }

  :nothing
}

// The curve is all that a titration keeps of the sample and the titrant.
spec fn differ_only_in_curve(first: Titration, second: Titration) -> Bool {
  first.chart == second.chart
    and first.narrator == second.narrator
    and first.burette == second.burette
    and first.flask == second.flask
    and first.swirl == second.swirl
    and first.spare_ms == second.spare_ms
}

// This is all that the student may learn of the curve.
spec fn look_alike(first: Titration, second: Titration) -> Bool {
  first.flask_color() == second.flask_color()
    and first.patch_color() == second.patch_color()
    and first.is_settled() == second.is_settled()
}

// The cloud may show as well, but only to a student who is guided, asks for its size or asks to
// hear of it again.
spec fn clouds_look_alike(first: Titration, second: Titration, call: Call) -> Bool {
  repeats_cloud = call is :repeat_observation
    and first.narrator.last_told is some(told)
    and told.kind is :wide_cloud | :huge_cloud
  if first.narrator.guide.is_on or call is :cloud_size or repeats_cloud {
    first.cloud() == second.cloud()
  }
}

// The solutions have no say in what colors are called. If they look alike, they leave no trace in a
// new titration outside its curve.
pub proof fn unknowns_begin_alike(
  setup: Setup,
  sample: List<Solute>,
  sample_microliters: Microliters,
  titrant: List<Solute>,
) {
  claim if Titration.new(setup) returns first
      and Titration.new(Setup { ..setup, sample, sample_microliters, titrant }) returns second {
    first.chart == second.chart
      and if look_alike(first, second) { differ_only_in_curve(first, second) }
  }
}

// A call that leaves two such titrations looking alike gets the same answer from both, and leaves
// no trace either. So they sound alike for as long as they look alike.
pub fn unknowns_sound_alike(
  edit first: Titration,
  edit second: Titration,
  call: Call,
) -> ProofOnly<Bool> {
  claim result by { cases call }

  first_answer = answer(edit first, call)
  second_answer = answer(edit second, call)

  // The narrator is shown the same sight in both.
  prove if first.burette == second.burette and look_alike(first, second) {
    first.sight() == second.sight()
  }

  proof_only(
    if differ_only_in_curve(old first, old second)
        and look_alike(first, second)
        and clouds_look_alike(first, second, call) {
      first_answer == second_answer and differ_only_in_curve(first, second)
    }
  )
}
