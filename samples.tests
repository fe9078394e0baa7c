// Solutions, indicators and colors that the tests share.

import ./chart { Indicator, Rgb, Swatch }
import ./chemistry { Solute }

pub fn hydrochloric(molarity: F64) -> Solute { Solute { substance: :strong_acid, molarity } }
pub fn hydroxide(molarity: F64) -> Solute { Solute { substance: :strong_base, molarity } }
pub fn acetic(molarity: F64) -> Solute { Solute { substance: :weak_acid([4.76]), molarity } }
pub fn ammonia(molarity: F64) -> Solute { Solute { substance: :weak_base([9.25]), molarity } }

pub fn phosphoric(molarity: F64) -> Solute {
  Solute { substance: :weak_acid([2.15, 7.20, 12.35]), molarity }
}

pub fn carbonate(molarity: F64) -> Solute {
  Solute { substance: :weak_base([6.35, 10.33]), molarity }
}

pub const white = Rgb { red: 255, green: 255, blue: 255 }
const faint_pink = Rgb { red: 255, green: 215, blue: 235 }
const pink = Rgb { red: 255, green: 60, blue: 170 }
const red = Rgb { red: 230, green: 40, blue: 40 }
const orange = Rgb { red: 245, green: 140, blue: 40 }
const yellow = Rgb { red: 245, green: 225, blue: 50 }
const green = Rgb { red: 110, green: 170, blue: 110 }
const blue = Rgb { red: 30, green: 100, blue: 200 }

pub const palette: List<Swatch> = [
  Swatch { name: "colorless", color: white },
  Swatch { name: "faint pink", color: faint_pink },
  Swatch { name: "pink", color: pink },
  Swatch { name: "red", color: red },
  Swatch { name: "orange", color: orange },
  Swatch { name: "yellow", color: yellow },
  Swatch { name: "green", color: green },
  Swatch { name: "blue", color: blue },
]

pub const phenolphthalein = Indicator { pkas: [9.4], colors: [white, pink] }
pub const methyl_orange = Indicator { pkas: [3.5], colors: [red, yellow] }
pub const bromothymol_blue = Indicator { pkas: [7.1], colors: [yellow, blue] }
pub const thymol_blue = Indicator { pkas: [1.7, 8.9], colors: [red, yellow, blue] }

// This one is made up. It's colorless on both sides of a narrow pink band.
pub const fading_pink = Indicator { pkas: [8.0, 10.0], colors: [white, pink, white] }
