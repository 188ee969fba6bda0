// Every word that the page knows without being told. Each is in lower case, as `unicode.name_key`
// gives it.
import ./entries { Color, Shape }
import ./scale { Density }

// The words that name a measure in any box.
pub table shape_named(word: Str) -> Shape? {
  "chén" or "bát" or "tô" or "bowl"           => :bowl
  "ly" or "cốc" or "tách" or "cup" or "glass" => :cup
  "lon" or "tin"                              => :tin
  "muỗng" or "thìa" or "spoon" or "teaspoon" or "tablespoon" => :spoon
  "vá" or "muôi" or "ladle"                   => :ladle
  "nắm" or "vốc" or "handful"                 => :handful
  "nhúm" or "pinch"                           => :pinch
  "lóng" or "củ" or "tép" or "cục" or "khúc" or "piece" or "thumb" or "knuckle" => :piece
  else                                        => none
}

// These are shapes, but may also say what a measure is made of, as in "a tin ladle".
pub fn is_material(word: Str) -> Bool { word is "tin" | "glass" }

// A measure's size and color come straight before it in English, and straight after it in
// Vietnamese.
pub type Language = english | vietnamese

pub type Role =
  | filler  // It counts for nothing.
  | size
  | size_or_filler        // It's a size straight after a measure, and a filler anywhere else.
  | spoon_size            // It's a size only next to a spoon. Anywhere else it's soup or coffee.
  | color(paint: Color?)  // The page knows some colors that it can't paint.

// "lóng tay cái" is a thumb, where "lóng tay" is a knuckle. But "một cái chén" is just a bowl.
pub table role_of(language: Language, word: Str) -> Role? {
  :english    | "a" or "an" or "the" or "of" => :filler
  :english    | "small" or "big" or "large"  => :size
  :english    | "soup" or "coffee"           => :spoon_size
  :english    | "blue"                       => :color(:blue)
  :english    | "green"                      => :color(:green)
  :english    | "red"                        => :color(:red)
  :english    | "yellow"                     => :color(:yellow)
  :english    | "brown" or "wooden"          => :color(:brown)
  :english    | "steel"                      => :color(:steel)
  :english    | "white" or "black" or "gray" => :color(none)
  :english    | "grey" or "pink"             => :color(none)
  :english    | "purple" or "orange"         => :color(none)
  :vietnamese | "cái"                        => :size_or_filler
  :vietnamese | "nhỏ" or "lớn"               => :size
  :vietnamese | "canh" or "cà phê"           => :spoon_size
  :vietnamese | "xanh"                       => :color(:blue)
  :vietnamese | "đỏ"                         => :color(:red)
  :vietnamese | "vàng"                       => :color(:yellow)
  :vietnamese | "nâu" or "gỗ"                => :color(:brown)
  :vietnamese | "trắng" or "đen"             => :color(none)
  :vietnamese | "xám" or "tím"               => :color(none)
  _           | _                            => none
}

// The words that take a spoon's sizes.
pub table is_spoon(language: Language, word: Str) -> Bool {
  :english    | "spoon"           => true
  :vietnamese | "muỗng" or "thìa" => true
  _           | _                 => false
}

pub fn is_filler(word: Str) -> Bool { role_in_either(word) is some(:filler | :size_or_filler) }

pub fn color_named(word: Str) -> Color? {
  if role_in_either(word) is some(:color(paint)) { paint } else { none }
}

fn role_in_either(word: Str) -> Role? { role_of(:english, word) else role_of(:vietnamese, word) }

expect Color.all.all(color => color_named(color.name) == color)

// What a word of a portion stands for, as it would be typed under How many.
pub table numeral(word: Str) -> Text? {
  "một" or "one"          => "1"
  "hai" or "two"          => "2"
  "ba" or "three"         => "3"
  "bốn" or "tư" or "four" => "4"
  "năm" or "five"         => "5"
  "sáu" or "six"          => "6"
  "bảy" or "seven"        => "7"
  "tám" or "eight"        => "8"
  "chín" or "nine"        => "9"
  "mười" or "ten"         => "10"
  "nửa" or "half"         => "/2"
  "phần"                  => "/"
  "third" or "thirds"     => "/3"
  "quarter" or "quarters" => "/4"
  // The "a" has been dropped from "one and a quarter", so "and" stands for it.
  "and"                   => "1"
  else                    => none
}

// In Vietnamese, "and a half" is one word, which comes after the measure.
pub const and_a_half = "rưỡi"

const plural_endings: List<(Text, Text)> = [
  ("s", ""), ("ses", "s"), ("xes", "x"), ("ches", "ch"), ("shes", "sh"), ("oes", "o"),
  ("ies", "y"), ("ves", "f"), ("ves", "fe"), ("sful", "ful"),
]

// The word itself, and then whatever it could be the English plural of. Some of those aren't words.
pub fn singulars_of(word: Str) -> List<Text> {
  var forms: List<Text> = [word]
  for (plural, singular) in plural_endings {
    // One letter isn't a stem, or "lies" would be the plural of "ly".
    if word.strip_suffix(plural) is some(stem) and stem.size > 1 { forms.push("{stem}{singular}") }
  }

  forms
}

// Typical densities, which a new ingredient of one of these names starts with.
pub const staples: List<(Text, Text, Density)> = [
  ("nước", "water", 100),
  ("nước mắm", "fish sauce", 120),
  ("nước tương", "soy sauce", 115),
  ("nước dừa", "coconut water", 100),
  ("nước cốt dừa", "coconut milk", 100),
  ("nước cốt chanh", "lime juice", 100),
  ("giấm", "vinegar", 100),
  ("dầu ăn", "oil", 92),
  ("dầu hào", "oyster sauce", 120),
  ("mật ong", "honey", 140),
  ("đường", "sugar", 85),
  ("muối", "salt", 120),
  ("gạo", "rice", 85),
  ("bột gạo", "rice flour", 60),
  ("đậu xanh", "mung beans", 85),
]
