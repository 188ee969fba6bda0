import unicode

pub data Name { hers: Text, english: Text = "" }

// Case doesn't count, but accents do, since dừa is a coconut and dứa is a pineapple.
pub fn is_same_name(first: Str, second: Str) -> Bool {
  not first.is_blank() and unicode.name_key(first) == unicode.name_key(second)
}

// The words of a phrase, without the punctuation round them.
pub fn typed_words(phrase: Str) -> List<Text> {
  unicode.words(phrase).map(trim_for_guess).filter(word => not word.is_empty())
}

// A guess reads figures, so the point in ".5" has to stay. Unlike `search.trim_for_search`, this
// also leaves "?" and quotation marks on, so they can be part of a new name.
fn trim_for_guess(word: Str) -> Text {
  (leading, rest) = unicode.split_prefix_where(word, is_punctuation)
  bare = unicode.trim_where(rest, is_punctuation)
  has_point = leading.ends_with(".") and not leading.ends_with("..")
  if has_point and bare.bytes.first() is some('0'..='9') { ".{bare}" } else { bare }
}

fn is_punctuation(c: Char) -> Bool { c is ',' | '.' | ';' | ':' | '(' | ')' | '!' }

// The words of a phrase, in a form that can be compared.
pub fn words_of(phrase: Str) -> List<Text> {
  typed_words(phrase).map(word => unicode.name_key(word))
}

expect words_of(" Nửa  chén (xanh), 1.5") == ["nửa", "chén", "xanh", "1.5"]
expect words_of("“me” ớt?") == ["“me”", "ớt?"]
expect words_of("(.5 ...5 .a") == [".5", "5", "a"]
expect is_same_name("Dừa", " du\u{31b}\u{300}a ")
expect not is_same_name("dừa", each("dứa", "dua"))
expect not is_same_name("", "")
