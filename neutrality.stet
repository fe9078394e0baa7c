// **Optional guidance.** Proves that guidance changes only what's said of passing colors, by giving
// the same lesson to two students who are guided differently. The library never calls this code.

part of titration

// This leaves out only guidance, the patch's news and how far speech has got.
spec fn are_same_experiment(first: Titration, second: Titration) -> Bool {
  first.curve == second.curve
    and first.chart == second.chart
    and first.burette == second.burette
    and first.flask == second.flask
    and first.swirl == second.swirl
    and first.spare_ms == second.spare_ms
    and first.narrator.changes == second.narrator.changes
    and first.narrator.turning == second.narrator.turning
}

// Either student may switch guidance or listen when the other doesn't.
pub fn listening_changes_nothing(edit titration: Titration, call: Call) {
  claim if call is :set_guidance(_) | :next_observation | :should_interrupt(_) | :cloud_size {
    are_same_experiment(titration, old titration)
  }

  // **Hear it again.** A repeat leaves no trace at all, even in the news and the pauses.
  claim if call is :repeat_observation { titration == old titration }

  _ = answer(edit titration, call)
}

// Whatever each has heard, a call leaves both with the same drops, colors and lasting changes.
pub fn guidance_changes_no_experiment(edit first: Titration, edit second: Titration, call: Call) {
  claim if are_same_experiment(old first, old second) { are_same_experiment(first, second) }

  _ = answer(edit first, call)
  _ = answer(edit second, call)

  // The same drops fall and mix in both, and the colors follow from those.
  prove if are_same_experiment(old first, old second) {
    first.burette == second.burette and first.flask == second.flask
  }
}

spec fn differ_only_in_guide(first: Titration, second: Titration) -> Bool {
  are_same_experiment(first, second) and first.narrator.differs_only_in_guide(second.narrator)
}

// While guidance is off, none of its times has any effect.
pub fn guidance_is_idle_while_off(
  edit first: Titration,
  edit second: Titration,
  call: Call,
) -> ProofOnly<Bool> {
  claim result by { cases call }

  first_answer = answer(edit first, call)
  second_answer = answer(edit second, call)
  proof_only(
    if differ_only_in_guide(old first, old second)
        and not first.narrator.guide.is_on
        and not second.narrator.guide.is_on {
      first_answer == second_answer and differ_only_in_guide(first, second)
    }
  )
}
