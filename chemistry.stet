// The acidity of ideal solutions in water at 25 °C.

// A pH in hundredths, so 700 is neutral. The scale covers 100 mol/L of strong acid or base.
pub type Ph = Int where min_ph <= it <= max_ph

pub const min_ph = -200
pub const max_ph = 1600

// A weak acid or base lists a pKa for each proton, lowest first. A base's are those of its
// conjugate acid, so ammonia has 9.25 and sodium carbonate has 6.35 and 10.33.
pub type Substance = strong_acid | strong_base | weak_acid(List<F64>) | weak_base(List<F64>)

// `molarity` is in moles per liter.
pub data Solute { substance: Substance, molarity: F64 }

pub type BadSolution = bad_molarity | bad_pkas | off_the_ph_scale

pub table BadSolution.complaint(self) -> Str {
  :bad_molarity     => "has an impossible molarity"
  :bad_pkas         => "has pKas that are missing, impossible or not in rising order"
  :off_the_ph_scale => "is too strong to have a pH"
}

// These are beyond any real substance, and keep every sum finite. Pure water is 55 mol/L.
const max_molarity = 100.0
const max_pka = 100.0

const water_pk = 14.0

pub type Solution { solutes: List<Solute> }

// A solution with no solutes is pure water.
pub fn Solution.new(solutes: [Solute]) -> Solution fails BadSolution {
  for solute in solutes {
    if not 0.0 <= solute.molarity <= max_molarity { fail :bad_molarity }
    if solute.substance is :weak_acid(pkas) | :weak_base(pkas) and not are_valid_pkas(pkas) {
      fail :bad_pkas
    }
  }

  solution = Solution { solutes: copy solutes }
  if solution.charge_above(min_ph - 1) <= 0.0 or solution.charge_above(max_ph) > 0.0 {
    fail :off_the_ph_scale
  }

  solution
}

pub fn are_valid_pkas(pkas: [F64]) -> Bool {
  var previous = -max_pka
  for pka in pkas {
    if not previous <= pka <= max_pka { return false }
    previous = pka
  }

  not pkas.is_empty()
}

// Returns the pH to the nearest hundredth, by finding where the solution's charges balance.
pub fn Solution.ph(self) -> Ph {
  var low: Ph = min_ph, high: Ph = max_ph
  while low < high {
    middle = low + (high - low) / 2
    if @charge_above(middle) > 0.0 { low = middle + 1 } else { high = middle }
  }

  low
}

// Returns the net charge, in moles per liter, that the solution would have halfway between a pH
// and the next hundredth, which is where rounding tips over. It's positive if the true pH is
// higher.
pub fn Solution.charge_above(self, hundredths: Int) -> F64 {
  ph = (F64(hundredths) + 0.5) / 100.0
  var charge = 0.0
  for solute in @solutes { charge += solute.molarity * solute.substance.charge(ph) }

  // Water comes last, so that its tiny share survives when the solutes cancel out.
  charge + (power_of_ten(-ph) - power_of_ten(ph - water_pk))
}

// The average charge that one molecule leaves in the solution, apart from water's own ions.
fn Substance.charge(self, ph: F64) -> F64 {
  match self {
    :strong_acid => -1.0
    :strong_base => 1.0
    :weak_acid(pkas) => -protons_lost(pkas, ph)
    :weak_base(pkas) => F64(pkas.size) - protons_lost(pkas, ph)
  }
}

fn protons_lost(pkas: [F64], ph: F64) -> F64 {
  var average = 0.0
  for lost, share in form_shares(pkas, ph) { average += F64(lost) * share }
  average
}

// Returns the share of an acid's molecules that have lost no proton, one proton, and so on.
pub fn form_shares(pkas: [F64], ph: F64) -> List<F64> {
  claim result.size == pkas.size + 1

  // The amounts are kept as logarithms until they're scaled, since their products could overflow.
  var logs: List<F64> = [0.0], log = 0.0, largest = 0.0
  for pka in pkas {
    log += ph - pka
    logs.push(log)
    if log > largest { largest = log }
  }

  amounts = logs.map(each => power_of_ten(each - largest))
  total = amounts.sum()
  amounts.map(amount => amount / total)
}

fn power_of_ten(exponent: F64) -> F64 { F64(10).pow(exponent) }
