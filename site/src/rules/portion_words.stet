// Reads the portion in a phrase, such as "một phần ba" or "one and a half".
import ./mentions { Mention, Word, keys_of, without_fillers }
import ./portion
import ./vocabulary { and_a_half, numeral }

// `text` is as it would be typed under How many. `end` is where the words go on after the measure
// and any "rưỡi".
pub data Share { text: Text, end: Size }

pub fn find_share(words: [Word], measure: Mention) -> Share {
  before = words[..measure.start]
  if words.get(measure.end)?.key == and_a_half {
    Share { text: read_portion(before, has_extra_half: true), end: measure.end + 1 }
  } else {
    Share { text: read_portion(before), end: measure.end }
  }
}

// Whether these words say how many, in a way that the page can read.
pub fn is_count(words: [Word]) -> Bool {
  not words.is_empty() and not read_portion(words).is_empty()
}

// A vague word such as "lưng" or "few" leaves the portion empty, for the person to decide.
fn read_portion(words: [Word], has_extra_half: Bool = false) -> Text {
  keys = keys_of(without_fillers(words))

  // An "and" that comes first only joins this line to the one before.
  said = if keys.first() == "and" { keys[1..] } else { keys }
  var typed =
    said.map(word => Text(numeral(word) else word)).join(" ").replace(" /", "/").replace("/ ", "/")
  if typed.is_empty() or typed.starts_with("/") { typed = "1{typed}" }
  if has_extra_half { typed += " ½" }
  portion.text(portion.parse(typed) else return "")
}
