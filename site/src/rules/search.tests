import unicode
import ./entries { Ingredient, Measure }
import ./fixtures { bowl, half_of_sauce, fish_sauce, sauce_line, small_box, stew }

const letters: List<(Text, Text)> = [
  ("a", "àáảãạăằắẳẵặâầấẩẫậ"),
  ("d", "đ"),
  ("e", "èéẻẽẹêềếểễệ"),
  ("i", "ìíỉĩị"),
  ("o", "òóỏõọôồốổỗộơờớởỡợ"),
  ("u", "ùúủũụưừứửữự"),
  ("y", "ỳýỷỹỵ"),
]

test "every Vietnamese letter is found by its plain one, in either case and however it's encoded" {
  for (plain, accented) in letters {
    for letter in accented.chars {
      for word in ["{letter}n", unicode.upper("{letter}n"), unicode.nfd("{letter}n")] {
        expect pieces(word, "{plain}n") == [Piece { text: word, is_match: true }]
        expect is_found(word, "{plain}n") and is_found("{plain}n", word)
      }
    }
  }
}

fn is_found(name: Str, query: Str) -> Bool {
  var box = RecipeBox()
  box.put_recipe(stew, Recipe { name }) catch _ { panic("it needs nothing") }
  matching_recipes(box, query) == [stew]
}

expect is_found("“Cháo gà”", "GA chao") and not is_found("sugar", "ga")

test "a stray accent or a no-break space in the query hides nothing" {
  expect is_found("Cháo gà", each("chao \u{301}", "ga\u{a0}", "ga\u{a0}chao"))
}

test "a match inside a word doesn't hide one that overlaps it and starts the next" {
  expect is_found("la-a-a", "a-a")
}

// Each is short enough to turn up at the start of another, or inside it.
table Word | hers: Str           | plain: Str {
  chicken  | "gà"                | "ga"
  rice     | "gạo"               | "gao"
  swan     | "Ngan"              | "ngan"
  eat      | "ăn"                | "an"
  sugar    | "ĐƯỜNG"             | "duong"
  coconut  | "du\u{31b}\u{300}a" | "dua"
}

type Place =
  | name
  | english
  | words
  | method
  | measure
  | measure_english
  | ingredient
  | ingredient_english

type Query = List<Word> where it.size <= 2

test "a word is found and marked wherever it's written, with or without its accents" (
  written: List<(Place, Word)>,
  asked: Query,
) {
  var texts = List.filled(Place.all.size, Text())
  for (place, word) in written { texts[Int(place)].add("({word.hers})\n") }
  var box = small_box()
  box.put_measure(bowl, Measure { name: texts[4], english: texts[5] })
  box.put_ingredient(fish_sauce, Ingredient { name: texts[6], english: texts[7] })
  lines = [Line { id: sauce_line, words: texts[2], amount: half_of_sauce }]
  box.put_recipe(stew, Recipe { name: texts[0], english: texts[1], lines, method: texts[3] })

  is_there = asked.all(word => written.any(it => it.1.plain.starts_with(word.plain)))
  for query in [asked.map(word => word.plain).join(" "), asked.map(word => word.hers).join(" ")] {
    expect matching_recipes(box, query).has(stew) == is_there
    for (_, word) in written {
      is_marked = pieces("({word.hers})", query).any(piece => piece.is_match)
      expect is_marked == asked.any(it => word.plain.starts_with(it.plain))
    }
  }
}

const marks: List<Text> = [",", ".", ";", ":", "!", "?", "(", ")", "\"", "'", "“", "”", "‘", "’"]

type Mark = Int where 0 <= it < marks.size

fn spelled(run: [Mark]) -> Text { run.map(mark => marks[mark]).join("") }

test "punctuation at the ends of a query's words changes nothing that's found, shown or marked" (
  asked: List<(List<Mark>, Word?, List<Mark>)>,
) {
  plain = asked.map(((_, word, _)) => Text(word?.hers else "")).join(" ")
  punctuated = asked
    .map(((before, word, after)) => "{spelled(before)}{word?.hers else ""}{spelled(after)}")
    .join(" ")
  var box = small_box()
  for word in Word.all {
    box.put_recipe(RecipeId(box.new_id()), Recipe {
      name: word.hers,
      method: "Gà\năn (gạo), đường!",
    })
  }

  expect matching_recipes(box, punctuated) == matching_recipes(box, plain)
  for _, recipe in box.recipes {
    expect excerpts(box, recipe, punctuated) == excerpts(box, recipe, plain)
    expect pieces(recipe.method, punctuated) == pieces(recipe.method, plain)
  }
}

test "punctuation inside a word still counts, and so does any other sign at its ends" {
  mark = each(marks)
  expect is_found("1{mark}5 chén", "{mark}1{mark}5{mark}")
  expect not is_found(each("15 chén", "1 5 chén"), "1{mark}5")
  expect not is_found("gà", each("gà-", "[gà]", "/gà"))
}

test "highlighting never changes the text" (before: Text, query: Text) {
  text = "{before} nước mắm"
  expect pieces(text, "nuoc nu {query}").map(piece => piece.text).join("") == text
}
