import unicode

pub data Name { hers: Text, english: Text = "" }

// Case doesn't count, but accents do, since dừa is a coconut and dứa is a pineapple.
pub fn is_same_name(first: Str, second: Str) -> Bool {
  not first.is_blank() and unicode.name_key(first) == unicode.name_key(second)
}

// The words of a phrase, in a form that can be compared, and without the punctuation round them.
pub fn words_of(phrase: Str) -> List<Text> {
  key = unicode.name_key(phrase)
  key.words()
    .list()
    .map(word => Text(unicode.trim_where(word, c => c is ',' | '.' | ';' | ':' | '(' | ')' | '!')))
    .filter(word => not word.is_empty())
}

expect words_of(" Nửa  chén (xanh), 1.5") == ["nửa", "chén", "xanh", "1.5"]
expect is_same_name("Dừa", " du\u{31b}\u{300}a ")
expect not is_same_name("dừa", each("dứa", "dua"))
expect not is_same_name("", "")
