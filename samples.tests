// Solutions that the tests share.

import ./chemistry { Solute }

pub fn hydrochloric(molarity: F64) -> Solute { Solute { substance: :strong_acid, molarity } }
pub fn hydroxide(molarity: F64) -> Solute { Solute { substance: :strong_base, molarity } }
pub fn acetic(molarity: F64) -> Solute { Solute { substance: :weak_acid([4.76]), molarity } }
pub fn ammonia(molarity: F64) -> Solute { Solute { substance: :weak_base([9.25]), molarity } }

pub fn phosphoric(molarity: F64) -> Solute {
  Solute { substance: :weak_acid([2.15, 7.20, 12.35]), molarity }
}

pub fn carbonate(molarity: F64) -> Solute {
  Solute { substance: :weak_base([6.35, 10.33]), molarity }
}
