// Finds the measure in a phrase, with all the words that belong to its name.
import ./mentions {
  Mention, Spelling, Word, earliest, keys_of, mentions_of, spellings_of, without_fillers,
}
import ./names { Name }
import ./portion_words { is_count }
import ./vocabulary {
  Language, Role, is_filler, is_material, is_spoon, role_of, shape_named, singulars_of,
}

// A name with a size or a color is longer than the same name without it, and so wins. If the box
// has that whole name too, it's listed first, and wins the tie.
pub fn find_measure(words: [Word], names: [Name]) -> Mention? {
  (exact, plural) = mentions_of_measures(names, words)
  shape = find_shape(words) else return earliest(exact + plural + described(exact + plural, words))

  // A plural is the measure in "two tin ladles", but further on it's what's being measured, as in
  // "a cup of chicken pieces".
  named = exact + plural.filter(mention => mention.start <= shape.end)
  known = named.filter(mention => not is_outranked(mention, shape, words))
  earliest(known + described([shape] + known, words)) else shape
}

// The first word such as "bowl" or "bowls".
fn find_shape(words: [Word]) -> Mention? {
  for word in words {
    name = singulars_of(word.key).first_where(form => shape_named(form) is not none) else continue
    return Mention { name, said: [name], start: word.at, end: word.at + 1 }
  }

  none
}

// The shape that she counted comes before any later name, as in "một chén củ cải". But in "two tin
// ladles" it only says what the measure is made of.
fn is_outranked(mention: Mention, shape: Mention, words: [Word]) -> Bool {
  is_made_of_it = is_material(shape.name) and mention.start == shape.end
  mention.start >= shape.end and not is_made_of_it and is_count(words[..shape.start])
}

// The whole name of each measure that has a size word or a color next to it.
fn described(measures: [Mention], words: [Word]) -> List<Mention> {
  keys = keys_of(words)
  measures.filter_map(measure => {
    (first, last) = (measure.said[0], measure.said[measure.said.size - 1])
    start = measure.start - describing(keys[..measure.start].reversed(), :english, first)
    end = measure.end + describing(keys[measure.end..], :vietnamese, last)
    if start == measure.start and end == measure.end { return none }
    said = keys[start..measure.start] + measure.said + keys[measure.end..end]
    Mention { name: said.join(" "), said, start, end }
  })
}

// How many of the words on one side of a measure say its size or color. `neighbors` has the nearest
// first, and `edge` is the measure's own word on that side.
fn describing(neighbors: [Text], language: Language, edge: Str) -> Size {
  var count = 0, takes_spoon_size = is_spoon(language, edge)
  loop {
    (role, length) = first_role(neighbors[count..], language) else return count
    match role {
      :filler => return count
      :spoon_size if not takes_spoon_size => return count
      :spoon_size | :size | :size_or_filler => takes_spoon_size = false
      :color(_) => {}
    }

    count += length
  }
}

// The role that these words begin with, and how many of them it takes, since "cà phê" is two.
fn first_role(words: [Text], language: Language) -> (Role, Size)? {
  for length in 1..=min(2, words.size) {
    if role_of(language, words[..length].join(" ")) is some(role) { return (role, length) }
  }

  none
}

// Where the box's measures are named just as it spells them, and where plurals are allowed too.
fn mentions_of_measures(names: [Name], words: [Word]) -> (List<Mention>, List<Mention>) {
  spellings = spellings_of(names)
  stems = spellings
    .map(it => keys_of(without_fillers(it.words)))
    .filter(keys => not keys.is_empty())
    .map(keys => keys[..stem_size(keys)].list())
  wanted = spellings.map(it => Spelling { name: it.name, words: that_count(it.words, stems) })
  counted = that_count(words, stems)
  (mentions_of(wanted, counted), mentions_of(wanted, counted, may_be_plural: true))
}

// Drops the fillers from a phrase or a name, but keeps a "cái" that's straight after a measure.
fn that_count(words: [Word], stems: [List<Text>]) -> List<Word> {
  var kept = List<Word>()
  for word in words {
    is_size = role_of(:vietnamese, word.key) == :size_or_filler
      and kept.last()?.at == word.at - 1
      and ends_with_measure(keys_of(kept), stems)
    if is_size or not is_filler(word.key) { kept.push(word) }
  }

  kept
}

// Whether the words end with a shape or one of the box's stems, and then only sizes and colors.
fn ends_with_measure(keys: [Text], stems: [List<Text>]) -> Bool {
  any end in stem_size(keys)..=keys.size {
    shape_named(keys[end - 1]) is not none or stems.any(stem => keys[..end].ends_with(stem))
  }
}

// A name's stem is what's left without the sizes and colors that it ends with. A spoon's sizes
// stay, since they can't follow just any measure, and so does the first word.
fn stem_size(keys: [Text]) -> Size {
  require not keys.is_empty()

  last = keys.find_last_where(
    key => role_of(:vietnamese, key) is not some(:size | :size_or_filler | :color(_))
  )
  (last else 0) + 1
}
