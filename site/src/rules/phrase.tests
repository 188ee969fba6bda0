import ../example { example_box }
import ./entries { Color, Measure, MeasureId }
import ./fixtures { small_box }
import ./names { words_of }
import ./pantry { ingredient_for, measure_for }
import ./portion

fn guessed(phrase: Str, box: RecipeBox = small_box()) -> Text {
  parts = guess(box, phrase).parts
  "{parts.portion} | {parts.measure} | {parts.ingredient}"
}

fn box_with(name: Str, english: Str = "") -> RecipeBox {
  var box = RecipeBox()
  box.put_measure(MeasureId(box.new_id()), Measure { name, english })
  box
}

test "a phrase is read in either language" {
  expect guessed(each("Nửa chén xanh nước mắm ngon", "half the blue bowl of fish sauce"))
    == "½ | chén xanh | nước mắm"
}

test "portions are read from words and from figures" {
  expect guessed(each("một phần ba chén xanh đường", "a third of the blue bowl of sugar"))
    == "⅓ | chén xanh | đường"
  expect guessed(
    each("chén xanh rưỡi nước", "1,5 chén xanh nước", "one and a half blue bowl water")
  ) == "1½ | chén xanh | nước"
  expect guessed("one and a quarter blue bowl of sugar") == "1¼ | chén xanh | đường"
  expect guessed("three quarters of the blue bowl of sugar") == "¾ | chén xanh | đường"
}

test "a portion may start with its decimal point" {
  expect guessed(each(".5 cup sugar", "(.5 cup) sugar")) == "½ | cup | đường"
}

test "the and that starts a last line isn't another cup" {
  expect guessed("and ½ cup sugar") == "½ | cup | đường"
}

test "figures in a phrase mean what they would in the How many field" {
  for wholes in ["", "0", "1", "12"] {
    for part in ["", ".5", ".25", ".125", ",5", "½", " ¾", " 1/3"] {
      figures = "{wholes}{part}"

      // A comma that comes first ends the phrase, so there's no guess.
      meant = if figures.starts_with(",") {
        ""
      } else {
        portion.text(portion.parse(figures) else continue)
      }

      expect guess(small_box(), "{figures} chén xanh đường").parts.portion == meant
    }
  }
}

test "a word that leads into a line never turns its portion into another" {
  for lead in ["and", "And then", "plus", "about", "và", "rồi", "thêm"] {
    for share in ["½", "1/2", "2", "1 1/2", "a", "half a", "one and a quarter", "nửa", "hai"] {
      found = guess(small_box(), "{lead} {share} blue bowl đường").parts.portion
      expect found.is_empty()
        or found == guess(small_box(), "{share} blue bowl đường").parts.portion
    }
  }
}

const shares: List<Text> = [
  "", "1/2", "2", "1 1/2", "2.5", ".5", "1,5", "½", "nửa", "hai", "half a", "lưng",
]

const endings: List<Text> = ["đường", "rưỡi nước", "củ cải", "nước mắm ngon, 2. ấm"]

test "numbering a line changes nothing in its guess" (number: u16, said: Said) {
  box = box_with("củ")
  for at, share in shares {
    line = "{share} {said.name()} {endings[(at + Int(number)) % endings.size]}"
    plain = guess(box, line)
    for lead in ["{number}. ", "{number}) ", " 0{number}.\t", "{number})\u{a0}"] {
      expect guess(box, "{lead}{line}") == plain
    }
  }
}

test "a figure that isn't a list's number is still the amount" {
  expect guessed(each("3 chén đường", "(3) chén đường", "3: chén đường", "1. 3. chén đường"))
    == "3 | chén | đường"
}

test "a vague portion is left for the person to fill in" {
  expect guessed("lưng chén xanh đường") == " | chén xanh | đường"
}

test "names that the box doesn't have are guessed too" {
  expect guessed("hai nắm rau om, xắt nhỏ") == "2 | nắm | rau om"
  expect guessed("the red cup of stock") == "1 | red cup | stock"
}

test "the brown in brown sugar isn't the cup's" {
  expect guessed(each("2 cup brown sugar", "2 cups brown sugar")) == "2 | cup | đường"
}

test "a white bowl and a black bowl are two measures, as a red one and a blue one are" {
  expect guessed("một chén trắng đường", RecipeBox()) == "1 | chén trắng | đường"
  expect guessed("một chén đen rau om", RecipeBox()) == "1 | chén đen | rau om"
  expect guessed("half the white bowl of sugar", example_box()) == "½ | white bowl | đường"
}

test "năm is five and nấm is a mushroom, and neither is a handful" {
  expect guessed("năm tai nấm") == " |  | "
}

test "a measure in the box is never guessed for a word that's an accent away from it" {
  names: List<Text> = ["to", "tô", "tộ", "tố", "chén đỏ", "chén đo", "chen đỏ"]
  (saved, said) = (each(names), each(names))
  for box in [box_with(saved), box_with("của Ngoại", saved)] {
    measure = guess(box, "một {said} nước").parts.measure
    expect (box.measure_named(measure) is not none) == (said == saved)
  }
}

test "no phrase makes the reader panic" (phrase: Text) { _ = guessed("{phrase} chén {phrase}") }

test "a size word is part of a new measure's name" {
  expect guessed("một chén nhỏ nước mắm", RecipeBox()) == "1 | chén nhỏ | nước mắm"
  expect guessed("một thìa canh dầu mè", RecipeBox()) == "1 | thìa canh | dầu mè"
  expect guessed("half a small bowl of sugar", RecipeBox()) == "½ | small bowl | đường"
  expect guessed("Muỗng ( Canh ) rưỡi đường", RecipeBox()) == "1½ | muỗng canh | đường"
}

test "a pasted line is read the same, whichever of its spaces are no-break ones" {
  space = each("\u{a0}", "\u{202f}")
  expect guessed("một muỗng canh{space}đường") == "1 | muỗng canh | đường"
  expect guessed("nửa chén xanh nước mắm".replace(" ", space)) == "½ | chén xanh | nước mắm"
}

test "a size word makes a new measure, even where the box has the shorter name" {
  expect guessed("nửa muỗng cà phê bột ngọt", box_with("muỗng")) == "½ | muỗng cà phê | bột ngọt"
  expect guessed("một muỗng đường", box_with("muỗng")) == "1 | muỗng | đường"
  expect guessed("một lon sữa bò nhỏ gạo", example_box()) == "1 | lon sữa bò nhỏ | gạo"
  expect guessed("a large milk tin of rice", example_box()) == "1 | large milk tin | gạo"
  expect guessed("a big scoop of rice", box_with("gáo", "the scoop")) == "1 | big scoop | gạo"
}

test "a whole name that's in the box is found in either language" {
  expect guessed("a soup spoon of sugar", example_box()) == "1 | muỗng canh | đường"
  expect guessed("a small bowl of salt", box_with("chén nhỏ", "the small bowl"))
    == "1 | chén nhỏ | muối"
  expect guessed("a soup spoon of salt", box_with("muỗng", "soup spoon")) == "1 | muỗng | muối"
}

test "a size word that's anywhere else is an ordinary word" {
  expect guessed("một chén canh", RecipeBox()) == "1 | chén | canh"
  expect guessed("một muỗng canh cà phê") == "1 | muỗng canh | cà phê"
  expect guessed("một muỗng nhỏ cà phê") == "1 | muỗng nhỏ | cà phê"
  expect guessed("a thìa of cà phê") == "1 | thìa | cà phê"
  expect guessed("một muỗng cà chua") == "1 | muỗng | cà chua"
  expect guessed("một chén tép nhỏ") == "1 | chén | tép nhỏ"
  expect guessed("a cup of small shrimp") == "1 | cup | small shrimp"
  expect guessed("a coffee cup of sugar") == " | cup | đường"
}

test "a sized measure isn't passed over for a name that comes later" {
  expect guessed("một muỗng canh tép khô", box_with("tép")) == "1 | muỗng canh | tép khô"
}

test "a bowl of radish isn't guessed in the bulbs that another line counted onions in" {
  expect guessed("một chén củ cải", box_with("củ")) == "1 | chén | củ cải"
  expect guessed("một muỗng đường cho vào chén xanh") == "1 | muỗng | đường"
}

test "a color with no size word makes a new measure of one that's in the box" {
  expect guessed("một chén đỏ đường", box_with("chén")) == "1 | chén đỏ | đường"
}

// In these patterns, the parts of a measure's name go in place of the letters.
table Vessel   | pattern: Str       | is_english: Bool {
  chen         | "chén C S"         | false
  nam          | "nắm S C"          | false
  muong        | "muỗng C S"        | false
  muong_canh   | "muỗng canh C S"   | false
  muong_ca_phe | "muỗng cà phê S C" | false
  thia_canh    | "thìa C canh S"    | false
  thia_ca_phe  | "thìa cà phê C S"  | false
  bowl         | "S C bowl"         | true
  glass        | "C S glass"        | true
  spoon        | "S C spoon"        | true
  soup_spoon   | "S C soup spoon"   | true
  coffee_spoon | "S coffee C spoon" | true
}

table Bulk | vietnamese: Str | english: Str {
  unsaid   | ""              | ""
  small    | "nhỏ"           | "small"
  big      | "lớn"           | "big"
  large    | "lớn"           | "large"
  main     | "cái"           | ""
}

table Paint | vietnamese: Str | english: Str {
  unsaid    | ""              | ""
  blue      | "xanh"          | "blue"
  white     | "trắng"         | "white"
  wooden    | "gỗ"            | "wooden"
}

data Said { vessel: Vessel, bulk: Bulk, paint: Paint }

fn Said.name(self) -> Text {
  (bulk, paint) = if @vessel.is_english {
    (@bulk.english, @paint.english)
  } else {
    (@bulk.vietnamese, @paint.vietnamese)
  }

  @vessel.pattern.replace("S", bulk).replace("C", paint).words().list().join(" ")
}

test "whatever was saved before, a measure keeps its size and color, and shares with no other" (
  lines: List<Said>,
) {
  var box = RecipeBox()
  var saved = List<(Text, Int)>()
  for said in lines {
    expect guessed("2 {said.name()} đường", box) == "2 | {said.name()} | đường"

    id = Int(measure_for(edit box, said.name()))
    expect saved.all(((name, other)) => (other == id) == (name == said.name()))
    saved.push((said.name(), id))
  }
}

// The page knows the first two by itself, the first word of the third, and nothing of the others.
table Stem   | words: Str {
  bowl       | "chén"
  soup_spoon | "muỗng canh"
  knuckle    | "lóng tay"
  finger     | "ngón tay"
  scoop      | "gáo"
}

table Ending | words: Str {
  plain      | ""
  main       | " cái"
  small      | " nhỏ"
  main_small | " cái nhỏ"
  small_main | " nhỏ cái"
  main_blue  | " cái xanh"
  blue       | " xanh"
}

data Shelved { ending: Ending, has_leading_cai: Bool, is_second_name: Bool }

test "a line is given the measure in the box that it names, and never one that's a word away" (
  stem: Stem,
  shelf: List<Shelved>,
) {
  var box = RecipeBox(), ids = Map<Ending, MeasureId>()
  for it in shelf {
    if ids.has(it.ending) { continue }
    id = MeasureId(box.new_id())
    name = "{if it.has_leading_cai { "Cái " } else { "" }}{stem.words}{it.ending.words}"
    box.put_measure(
      id,
      if it.is_second_name { Measure { name: "số {id}", english: name } } else { Measure { name } },
    )
    ids[it.ending] = id
  }

  for ending in Ending.all {
    for lead in ["một", "một cái"] {
      parts = guess(box, "{lead} {stem.words}{ending.words} đường").parts
      expect box.measure_named(parts.measure) == ids.get(ending)
      if ids.has(ending) { expect parts.portion == "1" and parts.ingredient == "đường" }
    }
  }
}

test "a closing cái makes no difference to a measure that has both names" {
  box = box_with("ngón tay cái", "ngón tay")
  expect guessed(each("một ngón tay gừng", "một ngón tay cái gừng"), box)
    == "1 | ngón tay cái | gừng"
}

test "cái counts for nothing unless it's straight after a measure" {
  (saved, said) = (each("nắp hũ", "nắp cái hũ"), each("nắp hũ", "cái nắp cái hũ"))
  expect guess(box_with(saved), "một {said} rưỡi cái nước cái mắm cái")
    == Guess { parts: Parts { portion: "1½", measure: saved, ingredient: "nước mắm" } }
}

test "cái counts for nothing in an ingredient's name, even after a word that's also a measure" {
  var box = RecipeBox()
  _ = ingredient_for(edit box, "tép cái")
  expect guessed("một chén tép", box) == "1 | chén | tép cái"
}

const english_colors: List<Text> = [
  "blue", "green", "red", "yellow", "brown", "steel", "wooden", "white", "black", "gray", "grey",
  "pink", "purple", "orange",
]

const vietnamese_colors: List<Text> = [
  "xanh", "đỏ", "vàng", "nâu", "gỗ", "trắng", "đen", "xám", "tím",
]

// The page knows the last two only from the box.
const plain_measures: List<(Text, Text)> = [
  ("chén", "bowl"), ("muỗng canh", "soup spoon"), ("lon sữa bò", "milk tin"), ("gáo", "scoop"),
]

test "every color makes a new measure of a plain one, until the box has that whole name" {
  (hers, english) = each(plain_measures)
  painted = vietnamese_colors.map(color => ("{hers} {color}", "{hers} {color}"))
    + english_colors.map(color => ("{color} {english}", "{color} {english}"))
    + english_colors.map(color => ("{color} {english}s", "{color} {english}"))
  for (said, name) in painted {
    var box = box_with(hers, "the {english}")
    expect guess(box, "2 {said} gạo")
      == Guess { parts: Parts { portion: "2", measure: name, ingredient: "gạo" } }

    box.put_measure(MeasureId(box.new_id()), Measure { name: "của Ngoại", english: name })
    expect guessed("2 {said} gạo", box) == "2 | của Ngoại | gạo"
    expect guessed("2 {hers} gạo", box) == "2 | {hers} | gạo"
  }
}

test "a new measure is named just as she said it, with any color that the page knows" (said: Said) {
  expect guessed("2 {said.name()} đường", RecipeBox()) == "2 | {said.name()} | đường"
}

test "no measure that's named later in a line takes the place of the one that's counted" (
  said: Said,
  later: Said,
) {
  box = box_with(later.name())
  alone = guess(box, "2 {said.name()} đường").parts
  expect guess(box, "2 {said.name()} đường vô {later.name()}").parts == alone
}

test "a word that only looks like a plural measure isn't taken for one" {
  expect guessed("a cup of chicken pieces", box_with("piece")) == "1 | cup | chicken pieces"
  expect guessed(each("whatever lies around", "fork tines")) == " |  | "
}

test "a plural that's in the box is found after what it's made of, as its singular is" {
  expect guessed(each("2 tin ladle of water", "2 tin ladles of water"), example_box())
    == " | vá | nước"
}

test "a measure that was saved under its plural is still found by it" {
  var box = box_with("cup")
  _ = measure_for(edit box, "cups")
  expect guessed("two cups of rice", box) == "2 | cups | gạo"
}

test "no English color after a measure changes which measure it is" (said: Said, color: Color) {
  for box in [RecipeBox(), example_box()] {
    expect guess(box, "2 {said.name()} {color.name} beans").parts.measure
      == guess(box, "2 {said.name()} beans").parts.measure
  }
}

const shape_plurals: List<(Text, Text)> = [
  ("bowl", "bowls"), ("cup", "cups"), ("glass", "glasses"), ("tin", "tins"), ("spoon", "spoons"),
  ("teaspoon", "teaspoons"), ("tablespoon", "tablespoons"), ("ladle", "ladles"),
  ("handful", "handfuls"), ("handful", "handsful"), ("pinch", "pinches"), ("piece", "pieces"),
  ("thumb", "thumbs"), ("knuckle", "knuckles"), ("soup spoon", "soup spoons"),
]

// The page knows these only from the box.
const other_plurals: List<(Text, Text)> = [
  ("scoop", "scoops"), ("dash", "dashes"), ("box", "boxes"), ("caddy", "caddies"),
  ("leaf", "leaves"), ("knife", "knives"), ("potato", "potatoes"), ("milk tin", "milk tins"),
  ("jar of jam", "jars of jam"),
]

test "a plural is guessed just as its singular is, whether or not the box has it" {
  for (one, many) in shape_plurals + other_plurals {
    var boxes: List<RecipeBox> = [box_with(one), box_with("gáo", "the {one}")]
    if shape_plurals.has((one, many)) { boxes += [RecipeBox(), example_box()] }
    for box in boxes {
      for before in ["two", "2 small", "three blue", "1 1/2 big blue"] {
        expect guessed("{before} {many} of rice", box) == guessed("{before} {one} of rice", box)
        expect guessed("{before} {many} of rice", box).ends_with(" | gạo")
      }
    }
  }
}

test "left-out words are spelled as she wrote them" {
  expect guess(example_box(), "Một chén xanh NƯỚC Du\u{300}ng!").left_out == ["Du\u{300}ng"]
  expect guess(example_box(), "1,5 chén xanh Of The nước 37,5 độ, ấm").left_out == ["37,5 độ"]
}

test "a color or a size that isn't part of the measure is named as left out" {
  expect guess(box_with("chén"), "một chén đường đỏ").left_out == ["đỏ"]
  expect guess(example_box(), "một chén xanh to đường").left_out == ["to"]
}

table Piece     | text: Str  | is_little: Bool {
  water         | "nước"     | false
  fish_sauce    | "nước mắm" | false
  rice          | "rice"     | false
  vinegar       | "vinegar"  | false
  broth         | "dùng"     | false
  and_a_half    | "rưỡi"     | false
  other_measure | "ly"       | false
  of            | "of"       | true
  the           | "the"      | true
}

test "each word between the measure and the comma is either in the guess or named, and never both" (
  pieces: List<Piece>,
  advice: List<Piece>,
) {
  box = example_box()
  for measure in ["một chén xanh", "lưng chén xanh", "2 small cups"] {
    for comma in [", ", ",", " , "] {
      line = "{measure} {pieces.map(it => Text(it.text)).join(" ")}"
      found = guess(box, "{line}{comma}{advice.map(it => Text(it.text)).join(" ")}")
      half = if found.parts.portion.ends_with("½") { "rưỡi" } else { "" }
      english = ingredient_names(box).first_where(it => it.hers == found.parts.ingredient)?.english
      hers = pieces.filter(it => not it.is_little).flat_map(it => words_of(it.text))
      expect [found.parts.ingredient, english else ""].any(
        name => words_of("{half} {name} {found.left_out.join(" ")}").sorted() == hers.sorted()
      )
    }
  }
}
