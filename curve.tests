import ./chemistry { Solute }
import ./samples { acetic, ammonia, carbonate, hydrochloric, hydroxide, phosphoric }

// The doses in these tests are in microliters, and the sample is 25 mL.
fn curve_of(sample: [Solute], titrant: [Solute]) -> Curve {
  Curve.new(Solution.new(sample), 25_000, Solution.new(titrant))
}

test "a strong acid follows the textbook's curve" {
  curve = curve_of([hydrochloric(0.1)], [hydroxide(0.1)])
  doses: List<Int> = [0, 12_500, 24_900, 25_000, 25_100, 50_000]
  expect doses.map(dose => curve.ph_at(dose)) == [100, 148, 370, 700, 1030, 1252]
}

test "a weak acid is at its pKa halfway, and is basic when it's neutralized" {
  curve = curve_of([acetic(0.1)], [hydroxide(0.1)])
  expect curve.ph_at(12_500) == 476 and curve.ph_at(25_000) == 873
}

test "a weak base's curve falls" {
  curve = curve_of([ammonia(0.1)], [hydrochloric(0.1)])
  expect curve.ph_at(0) == 1112 and curve.ph_at(12_500) == 925 and curve.ph_at(25_000) == 528
}

test "phosphoric acid has an end point for each of its first two protons" {
  curve = curve_of([phosphoric(0.1)], [hydroxide(0.1)])
  expect curve.ph_at(25_000) == 470 and curve.ph_at(37_500) == 720 and curve.ph_at(50_000) == 966
}

test "a titrant with the sample's own pH changes nothing" {
  expect curve_of([], []).ph_at(1_000_000) == 700
}

type Reagent = strong_acid | strong_base | vinegar | ammonia | phosphoric | soda
type Millimolar = Int where 0 <= it <= 2000

fn solutes_of(recipe: [(Reagent, Millimolar)], dilution: F64) -> List<Solute> {
  recipe.first_items(8).map(((reagent, millimolar)) => {
    molarity = F64(millimolar) / 1000.0 * dilution
    match reagent {
      :strong_acid => hydrochloric(molarity)
      :strong_base => hydroxide(molarity)
      :vinegar => acetic(molarity)
      :ammonia => ammonia(molarity)
      :phosphoric => phosphoric(molarity)
      :soda => carbonate(molarity)
    }
  })
}

test "the curve agrees with pouring the two together and solving the mixture" (
  sample: [(Reagent, Millimolar)],
  titrant: [(Reagent, Millimolar)],
  dose: u16,
) {
  curve = curve_of(solutes_of(sample, 1.0), solutes_of(titrant, 1.0))
  share = F64(dose) / (F64(dose) + 25_000.0)
  mixture = Solution.new(solutes_of(sample, 1.0 - share) + solutes_of(titrant, share))
  expect curve.ph_at(dose) == mixture.ph()
}
