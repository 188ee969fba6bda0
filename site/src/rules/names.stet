import unicode

// Case doesn't count, but accents do, since dừa is a coconut and dứa is a pineapple.
pub fn is_same_name(first: Str, second: Str) -> Bool {
  not first.is_blank() and unicode.name_key(first) == unicode.name_key(second)
}

expect is_same_name("Dừa", " du\u{31b}\u{300}a ")
expect not is_same_name("dừa", each("dứa", "dua"))
expect not is_same_name("", "")
