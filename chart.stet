// What a sighted student would call the flask's color at each pH.

import colors
import ./chemistry { Ph, are_valid_pkas, form_shares, max_ph, min_ph }

// A color in sRGB, as the flask would look against white paper. So colorless is 255, 255, 255.
pub data Rgb { red: u8, green: u8, blue: u8 }

// An indicator has a color for each of its forms, from the most acidic to the most basic, and a pKa
// between each two. There's too little of it to change the pH.
pub data Indicator { pkas: List<F64>, colors: List<Rgb> }

// A word for a color. The flask is called by the name of the swatch that it looks most like, and
// several swatches may share a name.
pub data Swatch { name: Text, color: Rgb }

pub type BadColors = bad_indicator_pkas | wrong_color_count | no_swatches | unnamed_swatch

pub table BadColors.complaint(self) -> Str {
  :bad_indicator_pkas => "an indicator has pKas that are missing, impossible or not in rising order"
  :wrong_color_count  => "an indicator must have one more color than it has pKas"
  :no_swatches        => "the palette is empty"
  :unnamed_swatch     => "a color in the palette has no name"
}

// It has a name for each pH on the scale.
pub type Chart { names: List<Text> } where names.size == max_ph - min_ph + 1

pub fn Chart.new(indicators: [Indicator], palette: [Swatch]) -> Chart fails BadColors {
  for indicator in indicators {
    if not are_valid_pkas(indicator.pkas) { fail :bad_indicator_pkas }
    if indicator.colors.size != indicator.pkas.size + 1 { fail :wrong_color_count }
  }

  if palette.is_empty() { fail :no_swatches }
  if palette.any(swatch => swatch.name.is_blank()) { fail :unnamed_swatch }

  Chart {
    names: List.filled_by(max_ph - min_ph + 1, at => {
      copy nearest(palette, blend(indicators, F64(min_ph + at) / 100.0)).name
    }),
  }
}

pub fn Chart.color_at(self, ph: Ph) -> Str { @names[ph - min_ph] }

// Returns true if the color is the same at both pHs, and everywhere between them.
pub fn Chart.is_one_color(self, from: Ph, to: Ph) -> Bool {
  claim result == every ph in min(from, to)..=max(from, to) { @color_at(ph) == @color_at(from) }

  for ph in min(from, to)..=max(from, to) {
    if @color_at(ph) != @color_at(from) { return false }
  }

  true
}

// Each indicator acts as a filter, and passes a share of the light that the others let through.
fn blend(indicators: [Indicator], ph: F64) -> Rgb {
  require every indicator in indicators { indicator.colors.size == indicator.pkas.size + 1 }

  var red = 255.0, green = 255.0, blue = 255.0
  for indicator in indicators {
    shares = form_shares(indicator.pkas, ph)
    red *= light_passed(indicator.colors, shares, color => color.red)
    green *= light_passed(indicator.colors, shares, color => color.green)
    blue *= light_passed(indicator.colors, shares, color => color.blue)
  }

  Rgb { red: to_channel(red), green: to_channel(green), blue: to_channel(blue) }
}

// The forms' colors are averaged, so that an indicator is halfway between two of them at its pKa.
fn light_passed(forms: [Rgb], shares: [F64], channel: fn(Rgb) -> u8) -> F64 {
  require forms.size == shares.size

  var passed = 0.0
  for at, form in forms { passed += shares[at] * F64(channel(form)) / 255.0 }
  passed
}

fn to_channel(level: F64) -> u8 { u8(level.round().to_int_clamped(0, 255)) }

// The first swatch wins a tie.
fn nearest(palette: [Swatch], color: Rgb) -> read Swatch {
  require not palette.is_empty()

  palette.min_by(swatch => distance(swatch.color, color)) else never
}

// Distances in Oklab are close to the differences that an eye sees.
fn distance(first: Rgb, second: Rgb) -> F64 {
  (light, a, b) = colors.rgb(first.red, first.green, first.blue).to_oklab()
  (other_light, other_a, other_b) = colors.rgb(second.red, second.green, second.blue).to_oklab()
  (light - other_light).hypot(a - other_a).hypot(b - other_b)
}
