// Guesses the amount in a phrase such as "nửa chén xanh nước mắm" or "half the blue bowl of fish
// sauce". The guess only fills in a form, where it can be corrected, and the phrase isn't touched.
import unicode
import ./box { RecipeBox }
import ./names { Name, typed_words, words_of }
import ./pantry { ingredient_names, measure_names }
import ./portion
import ./vocabulary {
  Language, Role, and_a_half, is_filler, is_material, is_spoon, numeral, role_of, shape_named,
  singulars_of,
}

// A part that couldn't be guessed is empty.
pub data Parts { portion: Text = "", measure: Text = "", ingredient: Text = "" }

pub table Part | label: Str {
  portion      | "How many"
  measure      | "Measure"
  ingredient   | "Ingredient"
}

pub fn Parts.get(self, part: Part) -> Str {
  match part {
    :portion => @portion
    :measure => @measure
    :ingredient => @ingredient
  }
}

// `left_out` has each run of her words, between the measure and the first comma, that no part
// stands for. They're spelled as she wrote them.
pub data Guess { parts: Parts = Parts {}, left_out: List<Text> = [] }

// A name, and the words of the phrase that it covers. `said` is the name in the phrase's language.
data Mention { name: Text, said: List<Text>, start: Size, end: Size }

pub fn guess(box: RecipeBox, phrase: Str) -> Guess {
  typed = typed_words(before_advice(after_list_number(phrase)))
  words = typed.map(word => unicode.name_key(word))
  measure = find_measure(words, measure_names(box)) else return Guess {}

  has_extra_half = words.get(measure.end) == and_a_half
  share = guess_portion(without_fillers(words[..measure.start]), has_extra_half)
  from = measure.end + (if has_extra_half { 1 } else { 0 })
  rest = without_fillers(words[from..])
  ingredient = earliest(mentions_of(ingredient_names(box), words[from..], places_in))
    else Mention { name: rest.join(" "), said: rest, start: 0, end: words.size - from }

  // If there's no portion, then "rưỡi" didn't go into one.
  before = typed[(if share.is_empty() { measure.end } else { from })..from + ingredient.start]
  after = typed[from + ingredient.end..]
  Guess {
    parts: Parts { portion: share, measure: measure.name, ingredient: ingredient.name },
    left_out: [without_fillers(before).join(" "), without_fillers(after).join(" ")].filter(
      run => not run.is_empty()
    ),
  }
}

// The "3. " or "12) " that a line starts with is its place in a list, and not an amount.
fn after_list_number(phrase: Str) -> Str {
  line = unicode.trim(phrase)
  first = unicode.words(line).first() else return phrase
  digits = first.strip_suffix(".") else first.strip_suffix(")") else return phrase
  is_number = not digits.is_empty() and digits.bytes.all(byte => byte.is_digit())
  if is_number { line[first.size..] } else { phrase }
}

// What follows a comma is usually advice, such as "thắng cho vàng". The comma in "1,5" isn't one.
fn before_advice(phrase: Str) -> Str {
  for at, byte in phrase.bytes {
    is_in_number =
      0 < at < phrase.size - 1 and phrase[at - 1].is_digit() and phrase[at + 1].is_digit()
    if byte == ',' and not is_in_number { return phrase[..at] }
  }

  phrase
}

fn without_fillers(words: [Text]) -> List<Text> {
  words.filter(word => not is_filler(unicode.name_key(word)))
}

// Where the words that aren't fillers are.
fn places_in(words: [Text]) -> List<Size> {
  var places = List<Size>()
  for at, word in words {
    if not is_filler(word) { places.push(at) }
  }

  places
}

// The same, except that "cái" straight after a measure is part of its name: "lóng tay" is a
// knuckle, and "lóng tay cái" is a thumb.
fn places_in_measure(words: [Text], stems: [List<Text>]) -> List<Size> {
  var places = List<Size>(), kept = List<Text>()
  for at, word in words {
    is_in_name = role_of(:vietnamese, word) == :size_or_filler
      and places.last() == at - 1
      and ends_with_measure(kept, stems)
    if is_in_name or not is_filler(word) {
      places.push(at)
      kept.push(word)
    }
  }

  places
}

fn ends_with_measure(words: [Text], stems: [List<Text>]) -> Bool {
  for at, word in reverse words {
    if shape_named(word) is not none or stems.any(stem => words[..=at].ends_with(stem)) {
      return true
    }

    if not can_follow_any_measure(word) { break }
  }

  false
}

// Each name without the size words and colors that it ends with.
fn stems_of(names: [Name]) -> List<List<Text>> {
  names.flat_map(name => [name.hers, name.english]).filter_map(spelling => {
    var stem = without_fillers(words_of(spelling))
    while stem.size > 1 and can_follow_any_measure(stem[stem.size - 1]) { _ = stem.pop() }
    if stem.is_empty() { none } else { stem }
  })
}

fn can_follow_any_measure(word: Str) -> Bool {
  role_of(:vietnamese, word) is some(:size | :size_or_filler | :color(_))
}

// A name with a size or a color is longer than the same name without it, and so wins. If the box
// has that whole name too, it's listed first, and wins the tie.
fn find_measure(words: [Text], names: [Name]) -> Mention? {
  stems = stems_of(names)
  exact = mentions_of(names, words, it => places_in_measure(it, stems))
  plural = mentions_of(names, words, it => places_in_measure(it, stems), may_be_plural: true)
  shape = find_shape(words) else return earliest(exact + plural + described(exact + plural, words))

  // A plural is the measure in "two tin ladles", but further on it's what's being measured, as in
  // "a cup of chicken pieces".
  named = exact + plural.filter(mention => mention.start <= shape.end)
  known = named.filter(mention => not is_outranked(mention, shape, words))
  earliest(known + described([shape] + known, words)) else shape
}

// The shape that she counted comes before any later name, as in "một chén củ cải". But in "two tin
// ladles" it only says what the measure is made of.
fn is_outranked(mention: Mention, shape: Mention, words: [Text]) -> Bool {
  before = words[..shape.start]
  is_counted =
    not before.is_empty() and not guess_portion(without_fillers(before), false).is_empty()
  is_made_of_it = is_material(shape.name) and mention.start == shape.end
  is_counted and mention.start >= shape.end and not is_made_of_it
}

// Of the names that start together it takes the longest, so that "nước mắm" isn't taken for "nước".
fn earliest(mentions: [Mention]) -> Mention? {
  mentions.min_by(mention => (mention.start, -mention.end))
}

// Where each name first comes. `counted` finds the words that count, in the name and in the phrase.
fn mentions_of(
  names: [Name],
  words: [Text],
  counted: fn([Text]) -> List<Size>,
  may_be_plural: Bool = false,
) -> List<Mention> {
  places = counted(words)
  forms = places.map(at => if may_be_plural { singulars_of(words[at]) } else { [words[at]] })
  var mentions = List<Mention>()
  for name in names {
    for spelling in [name.hers, name.english] {
      spelled = words_of(spelling)
      said = counted(spelled).map(at => spelled[at])
      first = position_of(said, forms) else continue
      (start, end) = (places[first], places[first + said.size - 1] + 1)
      mentions.push(Mention { name: name.hers, said, start, end })
    }
  }

  mentions
}

// `forms` has, for each word of the phrase, the words that it may stand for.
fn position_of(wanted: [Text], forms: [List<Text>]) -> Size? {
  if wanted.is_empty() or wanted.size > forms.size { return none }
  for start in 0..=forms.size - wanted.size {
    if every at in 0..wanted.size { forms[start + at].has(wanted[at]) } { return start }
  }

  none
}

// The first word such as "bowl" or "bowls".
fn find_shape(words: [Text]) -> Mention? {
  for at, word in words {
    forms = singulars_of(word)
    name = forms.first_where(form => shape_named(form) is not none) else continue
    return Mention { name, said: [name], start: at, end: at + 1 }
  }

  none
}

// The whole name of each measure that has a size word or a color next to it. Those come first in
// English, and last in Vietnamese.
fn described(measures: [Mention], words: [Text]) -> List<Mention> {
  measures.filter_map(measure => {
    start = measure.start - describing(words[..measure.start].reversed(), :english, measure.said[0])
    end = measure.end
      + describing(words[measure.end..], :vietnamese, measure.said[measure.said.size - 1])
    if start == measure.start and end == measure.end { return none }
    said = words[start..measure.start] + measure.said + words[measure.end..end]
    Mention { name: said.join(" "), said, start, end }
  })
}

// How many of the words on one side of a measure say its size or color. `neighbors` has the nearest
// first, and `edge` is the measure's own word on that side.
fn describing(neighbors: [Text], language: Language, edge: Str) -> Size {
  var count = 0, takes_spoon_size = is_spoon(language, edge)
  loop {
    (role, length) = first_role(neighbors[count..], language) else return count
    match role {
      :filler => return count
      :spoon_size if not takes_spoon_size => return count
      :spoon_size | :size | :size_or_filler => takes_spoon_size = false
      :color(_) => {}
    }

    count += length
  }
}

// The role that these words begin with, and how many of them it takes, since "cà phê" is two.
fn first_role(words: [Text], language: Language) -> (Role, Size)? {
  for length in 1..=min(2, words.size) {
    if role_of(language, words[..length].join(" ")) is some(role) { return (role, length) }
  }

  none
}

// A vague word such as "lưng" or "few" leaves the portion empty, for the person to decide.
fn guess_portion(words: [Text], has_extra_half: Bool) -> Text {
  // An "and" that comes first only joins this line to the one before.
  said = if words.first() == "and" { words[1..] } else { words }
  var typed =
    said.map(word => Text(numeral(word) else word)).join(" ").replace(" /", "/").replace("/ ", "/")
  if typed.is_empty() or typed.starts_with("/") { typed = "1{typed}" }
  if has_extra_half { typed += " ½" }
  portion.text(portion.parse(typed) else return "")
}
