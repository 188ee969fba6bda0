// How much of a measure is meant, such as the half in "half the blue bowl".

// Portions are counted in 120ths, so that thirds, eighths and tenths are all exact.
pub const whole = 120
pub const max_wholes = 100

pub type Portion = Int where 1 <= it <= max_wholes * whole

const glyphs: List<(Text, Int)> = [("⅛", 15), ("¼", 30), ("⅓", 40), ("½", 60), ("⅔", 80), ("¾", 90)]

pub const hint = "such as 2, 1/2 or 1.5"

// Reads "2", "1/2", "1 1/2", "1½", "1.5" or "1,5".
pub fn parse(text: Str) -> Portion? {
  var spaced: Text = text
  for (glyph, _) in glyphs { spaced = spaced.replace(glyph, " {glyph}") }

  match spaced.words().list() {
    [word] => Portion.of(parse_fraction(word) else try parse_decimal(word))
    [wholes, part] => Portion.of(try parse_count(wholes) * whole + try parse_fraction(part))
    else => none
  }
}

fn parse_count(word: Str) -> Int? { Int(try u16.of(try word.parse_digits(10))) }

fn parse_fraction(word: Str) -> Int? {
  if glyphs.first_where(glyph => glyph.0 == word) is some(glyph) { return glyph.1 }
  (top, some(bottom)) = word.cut('/') else return none
  exact_share(try parse_count(top), try parse_count(bottom))
}

fn parse_decimal(word: Str) -> Int? {
  dotted = word.replace(",", ".")
  (wholes, some(decimals)) = dotted.cut('.') else return exact_share(try parse_count(word), 1)
  if decimals.size > 3 { return none }
  exact_share(try parse_count("{wholes}{decimals}"), 10.pow(decimals.size))
}

fn exact_share(top: Int, bottom: Int) -> Int? {
  if bottom > 0 and top * whole % bottom == 0 { top * whole / bottom } else { none }
}

pub fn text(portion: Portion) -> Text {
  (wholes, part) = (portion / whole, portion % whole)
  if part == 0 { return "{wholes}" }

  leading = if wholes > 0 { "{wholes}" } else { "" }
  if glyphs.first_where(glyph => glyph.1 == part) is some(glyph) { return "{leading}{glyph.0}" }

  var bottom = 2
  while part * bottom % whole != 0 { bottom += 1 }
  "{leading} {part * bottom / whole}/{bottom}".trim()
}
