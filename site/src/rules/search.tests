import unicode

const letters: List<(Text, Text)> = [
  ("a", "àáảãạăằắẳẵặâầấẩẫậ"),
  ("d", "đ"),
  ("e", "èéẻẽẹêềếểễệ"),
  ("i", "ìíỉĩị"),
  ("o", "òóỏõọôồốổỗộơờớởỡợ"),
  ("u", "ùúủũụưừứửữự"),
  ("y", "ỳýỷỹỵ"),
]

test "every Vietnamese letter is found by its plain one, in either case and however it's encoded" {
  for (plain, accented) in letters {
    for letter in accented.chars {
      for word in ["{letter}n", unicode.upper("{letter}n"), unicode.nfd("{letter}n")] {
        expect pieces(word, "{plain}n") == [Piece { text: word, is_match: true }]
      }
    }
  }
}

expect has_every_word("“Cháo gà”", "GA chao") and not has_every_word("sugar", "ga")

test "highlighting never changes the text" (before: Text, query: Text) {
  text = "{before} nước mắm"
  expect pieces(text, "nuoc nu {query}").map(piece => piece.text).join("") == text
}
