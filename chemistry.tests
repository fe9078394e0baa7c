import ./samples { acetic, ammonia, carbonate, hydrochloric, hydroxide, phosphoric }

fn ph_of(solutes: [Solute]) -> Ph { Solution.new(solutes).ph() }

test "solutions have their textbook pH" {
  expect ph_of([]) == 700
  expect ph_of([hydrochloric(0.1)]) == 100
  expect ph_of([hydroxide(0.1)]) == 1300
  expect ph_of([acetic(0.1)]) == 288
  expect ph_of([ammonia(0.1)]) == 1112
  expect ph_of([phosphoric(0.1)]) == 163
  expect ph_of([carbonate(0.1)]) == 1165
}

test "water's own ions count in a very dilute acid" { expect ph_of([hydrochloric(1e-8)]) == 698 }

test "salts and buffers are mixtures" {
  expect ph_of([hydrochloric(0.1), hydroxide(0.1)]) == 700
  expect ph_of([acetic(0.2), hydroxide(0.1)]) == 476
  expect ph_of([ammonia(0.2), hydrochloric(0.1)]) == 925
}

test "the scale reaches the strongest solutions, and refuses what's beyond it" {
  expect ph_of([hydrochloric(100.0)]) == min_ph
  expect ph_of([hydroxide(100.0)]) == max_ph
  expect Solution.new([hydrochloric(100.0), hydrochloric(5.0)]) fails :off_the_ph_scale
  expect Solution.new([hydroxide(100.0), hydroxide(5.0)]) fails :off_the_ph_scale
}

test "an impossible molarity is refused" {
  molarity = each(-0.1, 100.1, F64.nan(), F64.infinity())
  expect Solution.new([acetic(0.1), hydrochloric(molarity)]) fails :bad_molarity
}

test "missing, unsorted and impossible pKas are refused" {
  lists: List<List<F64>> = [[], [7.2, 2.15], [F64.nan()], [101.0], [-101.0], [100.01], [-100.01]]
  for pkas in lists {
    expect Solution.new([Solute { substance: :weak_acid(pkas), molarity: 0.1 }]) fails :bad_pkas
    expect Solution.new([Solute { substance: :weak_base(pkas), molarity: 0.1 }]) fails :bad_pkas
  }
}

test "many extreme pKas don't overflow" {
  strong = Solute { substance: :weak_acid(List.filled(10, -100.0)), molarity: 0.01 }
  inert = Solute { substance: :weak_acid(List.filled(10, 100.0)), molarity: 0.01 }
  expect ph_of([strong]) == 100 and ph_of([inert]) == 700
}
