// Finds where a phrase mentions a name.
import unicode
import ./names { Name, typed_words }
import ./vocabulary { is_filler, singulars_of }

// `key` is the form that can be compared. `at` is the word's place in its phrase, which it keeps
// when others are dropped.
pub data Word { typed: Text, key: Text, at: Size }

pub fn split_words(phrase: Str) -> List<Word> {
  var words = List<Word>()
  for at, typed in typed_words(phrase) {
    words.push(Word { typed, key: unicode.name_key(typed), at })
  }

  words
}

pub fn keys_of(words: [Word]) -> List<Text> { words.map(word => word.key) }

pub fn without_fillers(words: [Word]) -> List<Word> {
  words.filter(word => not is_filler(word.key))
}

// One way to say a name, in one of its two languages.
pub data Spelling { name: Text, words: List<Word> }

pub fn spellings_of(names: [Name]) -> List<Spelling> {
  names.flat_map(name => [name.hers, name.english].map(it => Spelling {
    name: name.hers,
    words: split_words(it),
  }))
}

// A name, and the words of the phrase that it covers. `said` is the name in the phrase's language.
pub data Mention { name: Text, said: List<Text>, start: Size, end: Size }

// Where each spelling first comes. The caller has dropped the words that don't count from both.
pub fn mentions_of(
  spellings: [Spelling],
  words: [Word],
  may_be_plural: Bool = false,
) -> List<Mention> {
  forms = words.map(word => if may_be_plural { singulars_of(word.key) } else { [word.key] })
  spellings.filter_map(spelling => {
    first = try position_of(spelling.words, forms)
    last = first + spelling.words.size - 1
    Mention {
      name: spelling.name,
      said: keys_of(spelling.words),
      start: words[first].at,
      end: words[last].at + 1,
    }
  })
}

// `forms` has, for each word of the phrase, the words that it may stand for.
fn position_of(wanted: [Word], forms: [List<Text>]) -> Size? {
  if wanted.is_empty() or wanted.size > forms.size { return none }
  for start in 0..=forms.size - wanted.size {
    if every at in 0..wanted.size { forms[start + at].has(wanted[at].key) } { return start }
  }

  none
}

// Of the names that start together it takes the longest, so that "nước mắm" isn't taken for "nước".
pub fn earliest(mentions: [Mention]) -> Mention? {
  mentions.min_by(mention => (mention.start, -mention.end))
}
