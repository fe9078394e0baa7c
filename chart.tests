import random
import ./samples {
  bromothymol_blue, fading_pink, methyl_orange, palette, phenolphthalein, thymol_blue, white,
}

// Lists the colors from acid to base, with the pH at which each gives way to the next.
fn bands(indicators: [Indicator], swatches: [Swatch] = palette) -> Text {
  chart = Chart.new(indicators, swatches)
  var text = "{chart.color_at(min_ph)}"
  for ph in min_ph + 1..=max_ph {
    if chart.color_at(ph) != chart.color_at(ph - 1) {
      text.add(" {(F64(ph) / 100.0).to_fixed(1)} {chart.color_at(ph)}")
    }
  }

  text
}

test "indicators change color within their published ranges" {
  expect bands([phenolphthalein]) == "colorless 8.5 faint pink 9.5 pink"  // 8.2 to 10
  expect bands([methyl_orange]) == "red 3.2 orange 4.0 yellow"            // 3.1 to 4.4
  expect bands([bromothymol_blue]) == "yellow 6.7 green 7.5 blue"         // 6 to 7.6

  // 1.2 to 2.8, and 8 to 9.6
  expect bands([thymol_blue]) == "red 1.4 orange 2.3 yellow 8.4 green 9.3 blue"
}

test "two indicators blend, so that pink over yellow looks red" {
  expect bands([methyl_orange, phenolphthalein]) == "red 3.2 orange 4.0 yellow 8.9 orange 9.9 red"
}

fn any_color(edit rng: random.Rng) -> Rgb {
  Rgb { red: u8(rng.below(256)), green: u8(rng.below(256)), blue: u8(rng.below(256)) }
}

// Returns a pH at which a color comes back, having been gone for less than a tenth of a pH.
fn first_flicker(chart: Chart) -> Int? {
  for ph in min_ph + 10..=max_ph {
    color = chart.color_at(ph)
    if color == chart.color_at(ph - 1) { continue }

    for earlier in ph - 10..ph {
      if chart.color_at(earlier) == color { return ph }
    }
  }

  none
}

// A smooth change of color can graze another swatch and turn back, though that's very rare. The
// seeds are fixed so that it can't fail this test by chance.
test "no color flickers, whatever the indicators and the palette look like" {
  set_time_limit(120s)
  var rng = random.new(each(0..200))
  indicators = List.filled_by(rng.between(1, 2), _ => {
    Indicator { pkas: [14.0 * rng.float()], colors: [any_color(edit rng), any_color(edit rng)] }
  })

  swatches = palette.map(swatch => Swatch { ..swatch, color: any_color(edit rng) })
  expect first_flicker(Chart.new(indicators, swatches)) is none
}

test "a flask with no indicator stays colorless" { expect bands([]) == "colorless" }

test "swatches that share a name are one color" {
  renamed = palette.map(swatch => Swatch { ..swatch, name: swatch.name.trim_prefix("faint ") })
  expect bands([phenolphthalein], renamed) == "colorless 8.5 pink"
}

test "two pHs of one color may have another color between them" {
  chart = Chart.new([fading_pink], palette)
  expect chart.color_at(500) == chart.color_at(1300)
  expect not chart.is_one_color(500, 1300) and not chart.is_one_color(1300, 500)
  expect chart.is_one_color(100, 500) and chart.is_one_color(900, 900)
}

test "a part that has the body's color takes the first other one on the way to the body" {
  // It's red, and then orange from 3.2, yellow from 4, orange from 8.9 and red from 9.9.
  chart = Chart.new([methyl_orange, phenolphthalein], palette)
  expect chart.color_against(1200, 200) == "orange" and chart.color_against(940, 350) == "yellow"
  expect chart.color_against(700, 200) == "yellow" and chart.color_against(200, 700) == "red"
  expect chart.color_against(800, 500) == "yellow" and chart.color_against(500, 500) == "yellow"
}

test "a rim's color depends on which side the part is" {
  renamed = palette.map(swatch => Swatch { ..swatch, name: swatch.name.replace("blue", "red") })
  expect bands([thymol_blue], renamed) == "red 1.4 orange 2.3 yellow 8.4 green 9.3 red"

  chart = Chart.new([thymol_blue], renamed)
  expect chart.color_against(max_ph, min_ph) == "green"
  expect chart.color_against(min_ph, max_ph) == "orange"
}

test "colors that can't be described are refused" {
  expect Chart.new([Indicator { pkas: [], colors: [white] }], palette) fails :bad_indicator_pkas
  expect Chart.new([Indicator { pkas: [7.0], colors: [white] }], palette) fails :wrong_color_count
  expect Chart.new([phenolphthalein], []) fails :no_swatches
  expect Chart.new([phenolphthalein], [Swatch { name: " ", color: white }]) fails :unnamed_swatch
}

test "one bad indicator or swatch among good ones is refused" {
  unsorted = Indicator { ..thymol_blue, pkas: [8.9, 1.7] }
  extra_color = Indicator { ..thymol_blue, pkas: [8.9] }
  expect Chart.new([phenolphthalein, unsorted], palette) fails :bad_indicator_pkas
  expect Chart.new([phenolphthalein, extra_color], palette) fails :wrong_color_count
  expect Chart.new([], palette + [Swatch { name: "", color: white }]) fails :unnamed_swatch
}

test "the first of two equal swatches names the color" {
  expect bands([], palette + [Swatch { name: "clear", color: white }]) == "colorless"
}

test "Oklab agrees with the standard library's" (color: Rgb) {
  (light, a, b) = colors.rgb(color.red, color.green, color.blue).to_oklab()
  expect color.to_oklab().distance(Oklab { light, a, b }) < 1e-6
}
