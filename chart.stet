// What a sighted student would call the flask's color at each pH.

import colors
import ./chemistry { Ph, are_valid_pkas, form_shares, max_ph, min_ph }

// A color in sRGB, as the flask would look against white paper. So colorless is 255, 255, 255.
pub data Rgb { red: u8, green: u8, blue: u8 }

// An indicator has a color for each of its forms, from the most acidic to the most basic, and a pKa
// between each two. There's too little of it to change the pH.
pub data Indicator { pkas: List<F64>, colors: List<Rgb> }

// A word for a color. The flask is called by the name of the swatch that it looks most like, and
// several swatches may share a name.
pub data Swatch { name: Text, color: Rgb }

pub type BadColors = bad_indicator_pkas | wrong_color_count | no_swatches | unnamed_swatch

pub table BadColors.complaint(self) -> Str {
  :bad_indicator_pkas => "an indicator has pKas that are missing, impossible or not in rising order"
  :wrong_color_count  => "an indicator must have one more color than it has pKas"
  :no_swatches        => "the palette is empty"
  :unnamed_swatch     => "a color in the palette has no name"
}

// It has a name for each pH on the scale. A band is a run of equal names, and `band_starts` says
// where each name's band begins, which saves a search in every tick.
pub type Chart { names: List<Text>, band_starts: List<Size> }
  where names.size == max_ph - min_ph + 1
  claim @band_starts.size == @names.size
  claim every at, start in @band_starts { is_band_start(@names, start, at) }

spec fn is_band_start(names: [Text], start: Int, at: Int) -> Bool {
  0 <= start <= at < names.size
    and (start == 0 or names[start - 1] != names[at])
    and every other in start..=at { names[other] == names[at] }
}

pub fn Chart.new(indicators: [Indicator], palette: [Swatch]) -> Chart fails BadColors {
  for indicator in indicators {
    if not are_valid_pkas(indicator.pkas) { fail :bad_indicator_pkas }
    if indicator.colors.size != indicator.pkas.size + 1 { fail :wrong_color_count }
  }

  if palette.is_empty() { fail :no_swatches }
  if palette.any(swatch => swatch.name.is_blank()) { fail :unnamed_swatch }

  names = List.filled_by(max_ph - min_ph + 1, at => {
    copy nearest(palette, blend(indicators, F64(min_ph + at) / 100.0)).name
  })

  Chart { band_starts: find_band_starts(names), names }
}

fn find_band_starts(names: [Text]) -> List<Size> {
  var starts = List<Size>()
  for at, name in names {
    starts.push(if at > 0 and name == names[at - 1] { starts[at - 1] } else { at })
  }

  starts
}

pub fn Chart.color_at(self, ph: Ph) -> Str { @names[ph - min_ph] }

// Returns the color that part of the liquid shows against the body. A part that has the body's
// color still shows a rim if others lie between their pHs, and counts as having the first of them.
pub fn Chart.color_against(self, part: Ph, body: Ph) -> Str {
  // **True to life.**
  claim (result == @color_at(body))
    == every ph in min(part, body)..=max(part, body) { @color_at(ph) == @color_at(body) }
  claim every first in min(part, body)..=max(part, body) {
    if @color_at(first) != @color_at(body) and every ph in min(part, first)..=max(part, first) {
      ph == first or @color_at(ph) == @color_at(body)
    } {
      result == @color_at(first)
    }
  }

  // With no other color between them, there's no rim.
  if @is_one_color(part, body) { return @color_at(body) }
  if @color_at(part) != @color_at(body) { return @color_at(part) }

  // The rim is the band next to the part's, on the body's side.
  at = part - min_ph
  @names[if part < body { @next_band_start(at) } else { @band_starts[at] - 1 }]
}

fn Chart.next_band_start(self, at: Int) -> Size {
  @band_starts.partition_point(start => start <= at)
}

// Returns true if the color is the same at both pHs, and everywhere between them.
pub fn Chart.is_one_color(self, from: Ph, to: Ph) -> Bool {
  claim result == every ph in min(from, to)..=max(from, to) { @color_at(ph) == @color_at(from) }

  @band_starts[max(from, to) - min_ph] <= min(from, to) - min_ph
}

// Each indicator acts as a filter, and passes a share of the light that the others let through.
// The result mustn't be rounded to an Rgb. Its channels would step at different pHs, and carry it
// back and forth between two swatches.
fn blend(indicators: [Indicator], ph: F64) -> Oklab {
  require every indicator in indicators { indicator.colors.size == indicator.pkas.size + 1 }

  var red = 255.0, green = 255.0, blue = 255.0
  for indicator in indicators {
    shares = form_shares(indicator.pkas, ph)
    red *= light_passed(indicator.colors, shares, color => color.red)
    green *= light_passed(indicator.colors, shares, color => color.green)
    blue *= light_passed(indicator.colors, shares, color => color.blue)
  }

  Oklab.from_srgb(red, green, blue)
}

// The forms' colors are averaged, so that an indicator is halfway between two of them at its pKa.
fn light_passed(forms: [Rgb], shares: [F64], channel: fn(Rgb) -> u8) -> F64 {
  require forms.size == shares.size

  var passed = 0.0
  for at, form in forms { passed += shares[at] * F64(channel(form)) / 255.0 }
  passed
}

// The first swatch wins a tie.
fn nearest(palette: [Swatch], color: Oklab) -> read Swatch {
  require not palette.is_empty()

  palette.min_by(swatch => swatch.color.to_oklab().distance(color)) else never
}

// Distances in Oklab are close to the differences that an eye sees.
type Oklab { light: F64, a: F64, b: F64 }

// The channels go from 0 to 255. `colors` has this conversion too, but only for whole numbers.
fn Oklab.from_srgb(red: F64, green: F64, blue: F64) -> Oklab {
  r = colors.srgb_to_linear(red / 255.0)
  g = colors.srgb_to_linear(green / 255.0)
  b = colors.srgb_to_linear(blue / 255.0)
  long = (0.4122214708 * r + 0.5363325363 * g + 0.0514459929 * b).cbrt()
  medium = (0.2119034982 * r + 0.6806995451 * g + 0.1073969566 * b).cbrt()
  short = (0.0883024619 * r + 0.2817188376 * g + 0.6299787005 * b).cbrt()
  Oklab {
    light: 0.2104542553 * long + 0.7936177850 * medium - 0.0040720468 * short,
    a: 1.9779984951 * long - 2.4285922050 * medium + 0.4505937099 * short,
    b: 0.0259040371 * long + 0.7827717662 * medium - 0.8086757660 * short,
  }
}

fn Rgb.to_oklab(self) -> Oklab { Oklab.from_srgb(F64(@red), F64(@green), F64(@blue)) }

fn Oklab.distance(self, other: Oklab) -> F64 {
  (@light - other.light).hypot(@a - other.a).hypot(@b - other.b)
}
