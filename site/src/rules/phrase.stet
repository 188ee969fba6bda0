// Guesses the amount in a phrase such as "nửa chén xanh nước mắm" or "half the blue bowl of fish
// sauce". The guess only fills in a form, where it can be corrected, and the phrase isn't touched.
import unicode
import ./box { RecipeBox }
import ./measure_words { find_measure }
import ./mentions {
  Mention, Spelling, Word, earliest, keys_of, mentions_of, spellings_of, split_words,
  without_fillers,
}
import ./names { Name }
import ./pantry { ingredient_names, measure_names }
import ./portion_words { find_share }

// A part that couldn't be guessed is empty.
pub data Parts { portion: Text = "", measure: Text = "", ingredient: Text = "" }

pub table Part | label: Str {
  portion      | "How many"
  measure      | "Measure"
  ingredient   | "Ingredient"
}

pub fn Parts.get(self, part: Part) -> Str {
  // The claims on a draft reach each field through this.
  claim result == [@portion, @measure, @ingredient][Int(part)]

  match part {
    :portion => @portion
    :measure => @measure
    :ingredient => @ingredient
  }
}

pub fn Parts.set(edit self, part: Part, text: Str) {
  match part {
    :portion => @portion = text
    :measure => @measure = text
    :ingredient => @ingredient = text
  }
}

// `left_out` has each run of her words, between the measure and the first comma, that no part
// stands for. They're spelled as she wrote them.
pub data Guess { parts: Parts = Parts {}, left_out: List<Text> = [] }

pub fn guess(box: RecipeBox, phrase: Str) -> Guess {
  words = split_words(before_advice(after_list_number(phrase)))
  measure = find_measure(words, measure_names(box)) else return Guess {}
  share = find_share(words, measure)
  ingredient = find_ingredient(words, share.end, ingredient_names(box))

  // A portion that couldn't be read stands for none of her words, not even "rưỡi".
  used_until = if share.text.is_empty() { measure.end } else { share.end }
  Guess {
    parts: Parts { portion: share.text, measure: measure.name, ingredient: ingredient.name },
    left_out: as_typed([words[used_until..ingredient.start], words[ingredient.end..]]),
  }
}

// The "3. " or "12) " that a line starts with is its place in a list, and not an amount.
fn after_list_number(phrase: Str) -> Str {
  line = unicode.trim(phrase)
  first = unicode.words(line).first() else return phrase
  digits = first.strip_suffix(".") else first.strip_suffix(")") else return phrase
  is_number = not digits.is_empty() and digits.bytes.all(byte => byte.is_digit())
  if is_number { line[first.size..] } else { phrase }
}

// What follows a comma is usually advice, such as "thắng cho vàng". The comma in "1,5" isn't one.
fn before_advice(phrase: Str) -> Str {
  for at, byte in phrase.bytes {
    is_in_number =
      0 < at < phrase.size - 1 and phrase[at - 1].is_digit() and phrase[at + 1].is_digit()
    if byte == ',' and not is_in_number { return phrase[..at] }
  }

  phrase
}

// The first known name at or after `from`. If there's none, all of those words are a new name.
fn find_ingredient(words: [Word], from: Size, names: [Name]) -> Mention {
  rest = without_fillers(words[from..])
  wanted =
    spellings_of(names).map(it => Spelling { name: it.name, words: without_fillers(it.words) })
  if earliest(mentions_of(wanted, rest)) is some(known) { return known }
  said = keys_of(rest)
  Mention { name: said.join(" "), said, start: from, end: words.size }
}

// Each run that has more than fillers in it, as she wrote it.
fn as_typed(runs: [[Word]]) -> List<Text> {
  runs
    .map(run => without_fillers(run).map(word => word.typed).join(" "))
    .filter(run => not run.is_empty())
}
