// Guesses the amount in a phrase such as "nửa chén xanh nước mắm" or "half the blue bowl of fish
// sauce". The guess only fills in a form, where it can be corrected, and the phrase isn't touched.
import ./box { RecipeBox }
import ./names { Name, words_of }
import ./pantry { color_named, ingredient_names, measure_names, shape_named }
import ./portion

// A part that couldn't be guessed is empty.
pub data Parts { portion: Text = "", measure: Text = "", ingredient: Text = "" }

// A name, and the words of the phrase that it covers.
data Mention { name: Text, start: Size, end: Size }

pub fn guess(box: RecipeBox, phrase: Str) -> Parts {
  // What follows a comma is usually advice, such as "thắng cho vàng".
  words = words_of(phrase.cut_text(", ").0).filter(word => not is_filler(word))
  measure = find_name(words, measure_names(box)) else find_new_measure(words) else return Parts {}

  // In Vietnamese, "and a half" comes after the measure.
  has_extra_half = words.get(measure.end) == "rưỡi"
  rest = words[measure.end + (if has_extra_half { 1 } else { 0 })..]
  Parts {
    portion: guess_portion(words[..measure.start], has_extra_half),
    measure: measure.name,
    ingredient: find_name(rest, ingredient_names(box))?.name else rest.join(" "),
  }
}

fn is_filler(word: Str) -> Bool { word is "a" | "an" | "the" | "of" | "cái" | "" }

// Finds the earliest name. Of those that start together it takes the longest, so that "nước mắm"
// isn't taken for "nước".
fn find_name(words: [Text], names: [Name]) -> Mention? {
  var mentions = List<Mention>()
  for name in names {
    for spelling in [name.hers, name.english] {
      wanted = words_of(spelling).filter(word => not is_filler(word))
      start = position_of(wanted, words) else continue
      mentions.push(Mention { name: name.hers, start, end: start + wanted.size })
    }
  }

  mentions.min_by(mention => (mention.start, -mention.end))
}

fn position_of(wanted: [Text], words: [Text]) -> Size? {
  if wanted.is_empty() or wanted.size > words.size { return none }
  for start in 0..=words.size - wanted.size {
    if words[start..start + wanted.size] == wanted { return start }
  }

  none
}

// A word such as "bowl", with its color, which comes first in English and last in Vietnamese.
fn find_new_measure(words: [Text]) -> Mention? {
  at = try words.find_where(word => shape_named(word) is not none)
  start = if at > 0 and color_named(words[at - 1]) is not none { at - 1 } else { at }
  end = if words.get(at + 1) is some(next) and color_named(next) is not none {
    at + 2
  } else {
    at + 1
  }

  Mention { name: words[start..end].join(" "), start, end }
}

// A vague word such as "lưng" or "few" leaves the portion empty, for the person to decide.
fn guess_portion(words: [Text], has_extra_half: Bool) -> Text {
  var typed =
    words.map(word => Text(numeral(word) else word)).join(" ").replace(" /", "/").replace("/ ", "/")
  if typed.is_empty() or typed.starts_with("/") { typed = "1{typed}" }
  if has_extra_half { typed += " ½" }
  portion.text(portion.parse(typed) else return "")
}

table numeral(word: Str) -> Text? {
  "một" or "one"          => "1"
  "hai" or "two"          => "2"
  "ba" or "three"         => "3"
  "bốn" or "tư" or "four" => "4"
  "năm" or "five"         => "5"
  "sáu" or "six"          => "6"
  "bảy" or "seven"        => "7"
  "tám" or "eight"        => "8"
  "chín" or "nine"        => "9"
  "mười" or "ten"         => "10"
  "nửa" or "half"         => "/2"
  "phần"                  => "/"
  "third" or "thirds"     => "/3"
  "quarter" or "quarters" => "/4"
  // The "a" has been dropped from "one and a quarter", so "and" stands for it.
  "and"                   => "1"
  else                    => none
}
