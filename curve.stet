// The titration curve, which gives the pH of a sample after any dose of titrant.

import ./chemistry { Ph, Solution, max_ph, min_ph }

// The pH only ever moves from the sample's toward the titrant's, so the curve is kept as the doses
// at which it moves another hundredth. Those need no search, and looking one up involves no floats,
// whose rounding could make a color flicker.
pub type Curve { start: Ph, is_rising: Bool, doses: List<Int> }
  claim if @is_rising { @start + @doses.size <= max_ph } else { @start - @doses.size >= min_ph }
  claim every i in 0..@doses.size {
    every j in i..@doses.size { @doses[i] <= @doses[j] }
  }

// Doses are in the same unit as `sample_volume`.
pub fn Curve.new(sample: Solution, sample_volume: Int, titrant: Solution) -> Curve {
  start = sample.ph()
  limit = titrant.ph()
  is_rising = limit > start

  var doses = List<Int>()
  for step in 0..(limit - start).abs() {
    crossed = if is_rising { start + step } else { start - step - 1 }

    // The mixture is at this pH when the two solutions' charges cancel out.
    dose = F64(sample_volume) * (sample.charge_above(crossed) / titrant.charge_above(crossed)).abs()

    // No burette holds a dose that's too large for an Int.
    whole_dose = dose.ceil().to_int() else break
    doses.push(whole_dose)
  }

  doses.sort()
  Curve { start, is_rising, doses }
}

pub fn Curve.ph_at(self, dose: Int) -> Ph {
  steps = @doses.partition_point(needed => needed <= dose)
  if @is_rising { @start + steps } else { @start - steps }
}

// The pH never turns back as more titrant is mixed in.
pub proof fn ph_lies_between(curve: Curve, low: Int, dose: Int, high: Int) {
  require low <= dose <= high

  claim curve.ph_at(low) <= curve.ph_at(dose) <= curve.ph_at(high)
    or curve.ph_at(low) >= curve.ph_at(dose) >= curve.ph_at(high)
}
