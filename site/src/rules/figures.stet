// Reads the figures that are typed, and writes weights and ranges for the screen.
import ./range { Range }
import ./scale { Density, Grams, Scale, Weight }

// A weight that was entered is shown in full.
pub fn grams_text(grams: Grams) -> Text { "{number_text(grams)} g" }
pub fn number_text(grams: Grams) -> Text { hundredths_text(grams.units) }

// Takes a point or a comma before the decimals. "1,200" and "1.200" are refused, since each is a
// thousand times larger in one of English and Vietnamese than in the other.
pub fn parse_grams(typed: Str) -> Grams? {
  number = (typed.trim().strip_suffix("g") else typed).trim().replace(",", ".")
  if number.cut('.').1 is some(decimals) and decimals.size > 2 { return none }
  Grams.of(try Weight.read(if number.starts_with(".") { "0{number}" } else { number }))
}

pub const grams_hint = "in grams, such as 1200 or 2.5"

pub fn density_text(density: Density?) -> Text {
  if density is some(grams) { "{grams}" } else { "" }
}

pub fn parse_density(typed: Str) -> Density? { Density.of(try typed.trim().to_int()) }

pub fn range_text(range: Range, scale: Scale, unit: Str = "g") -> Text {
  (low, high) = (rounded_text(scale.grams_of(range.low)), rounded_text(scale.grams_of(range.high)))
  if not range.has_ceiling() { return "over {low} {unit}" }
  if not range.has_floor() { return "under {high} {unit}" }
  if low == high { "about {low} {unit}" } else { "{low}–{high} {unit}" }
}

pub fn ranges_text(ranges: [Range], scale: Scale, unit: Str = "g") -> Text {
  ranges.map(range => range_text(range, scale, unit)).join(" or ")
}

// A worked-out figure gets about as many digits as kitchen scales would show.
pub fn rounded_text(value: F64) -> Text {
  step = if value >= 20.0 { 100 } else if value >= 2.0 { 10 } else { 1 }
  steps = (value * 100.0 / F64(step)).round().to_int() else panic("no weight is that large")
  hundredths_text(steps * step)
}

fn hundredths_text(hundredths: Int) -> Text {
  (wholes, part) = (hundredths / 100, hundredths % 100)
  if part == 0 { return "{wholes}" }
  if part % 10 == 0 { "{wholes}.{part / 10}" } else { "{wholes}.{part.zero_pad(2)}" }
}

expect grams_text(1200.0) == "1200 g" and grams_text(0.05) == "0.05 g"
expect parse_grams(each("0.5", " 0,50 ", ".5 g")) == 0.5
expect parse_grams(each("", "0", "-4", "1,200", "1.200", "2 kg", "50001")) is none
expect range_text(Scale {}.allowed_by(:too_little, 48.0), Scale {}) == "over 48 g"
expect range_text(Scale {}.allowed_by(:too_much, 2.5), Scale {}) == "under 2.5 g"
expect range_text(Scale {}.allowed_by(:right, 0.5), Scale {}) == "0.45–0.55 g"
expect range_text(Scale {}.around(30.0, 1), Scale {}) == "about 30 g"

test "a weight reads back from how it's shown" (grams: Grams) {
  expect parse_grams(number_text(grams)) == grams
}

test "a density reads back from how it's shown" (density: Density?) {
  expect parse_density(density_text(density)) == density
}
