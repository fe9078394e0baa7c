// How titrant spreads through the flask. Drops land in a small patch, and swirling carries them
// from there into the body of the liquid. Volumes are in whole nanoliters, so that none is lost to
// rounding.

// `mixing_ms` is how long it takes for about two thirds of the patch's titrant to spread.
pub table Swirl | mixing_ms: Int {
  still         | 10_000
  gentle        | 600
  vigorous      | 300
}

// The simulation moves in steps of this length, whatever its caller's frame rate is.
pub const tick_ms = 10

// The patch is a hundredth of the liquid, which is five or ten drops in a usual titration.
const patches_per_flask = 100

// Near the end point, the same titrant is enough to color a tenth of the liquid, and then a third.
const wide_clouds_per_flask = 10
const huge_clouds_per_flask = 3

// This is the most that a burette can hold.
pub const max_nanoliters = 4_294_967_295_000

pub type Nanoliters = Int where 0 <= it <= max_nanoliters

// `added` is all the titrant in the flask, and `mixed` is the part that has spread evenly.
pub type Flask { pub readonly added: Nanoliters = 0, pub readonly mixed: Nanoliters = 0 }
  where mixed <= added

pub fn Flask.new() -> Flask { Flask {} }

pub fn Flask.add(edit self, volume: Nanoliters) {
  require @added + volume <= max_nanoliters

  @added += volume
}

// Mixes for one tick.
pub fn Flask.mix(edit self, swirl: Swirl) {
  claim @added == old @added

  // Mixing never runs backward, and it comes to an end.
  claim @mixed > old @mixed or old @mixed == @added == @mixed

  @mixed += (@added - @mixed).ceil_div(swirl.mixing_ms / tick_ms)
}

pub fn Flask.is_mixed(self) -> Bool { @mixed == @added }

// Returns the dose of titrant that would make the whole flask like the patch is now.
pub fn Flask.patch_dose(self) -> Int { @dose_in_one_of(patches_per_flask) }

pub fn Flask.wide_dose(self) -> Int { @dose_in_one_of(wide_clouds_per_flask) }
pub fn Flask.huge_dose(self) -> Int { @dose_in_one_of(huge_clouds_per_flask) }

// The liquid is divided into equal parts, and one holds all the titrant that hasn't spread.
fn Flask.dose_in_one_of(self, parts: u8) -> Int { @mixed + (@added - @mixed) * parts }
