// The box that a first visit opens with. It shows a range that's close, one that's open at one end,
// some with no notes at all, and a disagreement.
import time { Date }
import ./rules/box { RecipeBox }
import ./rules/entries {
  Amount, Attempt, AttemptId, Color, Ingredient, IngredientId, Line, LineId, Measure, MeasureId,
  Recipe, RecipeId, Shape, Tasting, Trial, Weighing, WeighingId,
}
import ./rules/portion
import ./rules/scale { Density, Grams, Verdict }

pub fn example_box() -> RecipeBox {
  var box = RecipeBox(is_example: true)
  stock(edit box)
  {
    add_braised_pork(edit box)
    add_sour_soup(edit box)
    add_dipping_sauce(edit box)
    add_uncooked_recipes(edit box)
    weigh(edit box, "2026-11-08", "chén xanh", "nước", 235.0, "Filled to the painted line.")
    weigh(
      edit box,
      "2026-09-20",
      "lon sữa bò",
      "gạo",
      255.0,
      "Leveled with a chopstick, as she did.",
    )
  } catch _ {
    panic("the example refers to something that isn't in it")
  }

  box
}

const measures: List<(Text, Text, Shape, Color, Text)> = [
  (
    "chén xanh",
    "the blue bowl",
    :bowl,
    :blue,
    "It came from Mỹ Tho in her suitcase, wrapped in a towel.",
  ),
  ("muỗng canh", "the soup spoon", :spoon, :green, "The china one, and never a metal one."),
  ("nắm", "a handful", :handful, :brown, "Her hands were smaller than mine."),
  (
    "lon sữa bò",
    "the milk tin",
    :tin,
    :red,
    "An old condensed milk tin that lives in the rice sack.",
  ),
  ("vá", "the ladle", :ladle, :steel, "Lost in the move, so we can only go by taste."),
  ("nhúm", "a pinch", :pinch, :brown, "Three fingers, not two."),
  ("lóng tay", "a knuckle", :piece, :yellow, ""),
]

const ingredients: List<(Text, Text, Density?)> = [
  ("nước mắm", "fish sauce", 120),
  ("đường", "sugar", 85),
  ("nước", "water", 100),
  ("nước dừa", "coconut water", 100),
  ("nước cốt dừa", "coconut milk", 100),
  ("nước cốt chanh", "lime juice", 100),
  ("gạo", "rice", 85),
  ("bột gạo", "rice flour", 60),
  ("đậu xanh", "mung beans", 85),
  ("muối", "salt", 120),
  ("tiêu", "pepper", none),
  ("me", "tamarind", none),
  ("giá", "bean sprouts", none),
  ("hành lá", "spring onion", none),
  ("gừng", "ginger", none),
]

fn stock(edit box: RecipeBox) {
  for (name, english, shape, color, story) in measures {
    box.put_measure(MeasureId(box.new_id()), Measure { name, english, shape, color, story })
  }

  for (name, english, density) in ingredients {
    box.put_ingredient(IngredientId(box.new_id()), Ingredient { name, english, density })
  }
}

fn add_braised_pork(edit box: RecipeBox) {
  method = "Ướp thịt với nước mắm, để đó đi chợ về là vừa.\nNước dừa sôi mới thả thịt vô. Hớt bọt cho kỹ.\nĐể lửa riu riu, đừng đậy nắp, nước mới trong."
  pork = write(edit box, "Thịt kho trứng", "Braised pork and eggs", method, [
    :plain("một ký ba rọi, lựa miếng có da"),
    :measured("nửa chén xanh nước mắm", "½", "chén xanh", "nước mắm"),
    :measured("ba muỗng canh đường, thắng cho vàng", "3", "muỗng canh", "đường"),
    :measured("ba chén xanh nước dừa xiêm", "3", "chén xanh", "nước dừa"),
    :measured("một nhúm tiêu", "1", "nhúm", "tiêu"),
    :plain("hột vịt, nhà mấy người thì mấy trứng"),
  ])
  cook(edit box, pork, "2026-09-13", "My first try without her on the phone.", [
    (1, 100.0, [said("Ba", :too_little, "Lạt quá con."), said("Anh Minh", :too_little)]),
    (2, 54.0, [said("Ba", :too_much, "Ngọt như chè.")]),
    (3, 700.0, []),
  ])
  cook(edit box, pork, "2026-10-04", "The color was right this time.", [
    (1, 170.0, [said("Dì Tư", :too_much, "Mặn, tốn cơm lắm.")]),
    (2, 28.0, [said("Anh Minh", :too_little)]),
    (3, 700.0, []),
  ])
}

fn add_sour_soup(edit box: RecipeBox) {
  method = "Dầm me với nước sôi, bỏ hột.\nCá vừa chín thì vớt ra. Nêm cho chua trước, ngọt sau.\nGiá bỏ vô là tắt bếp liền."
  soup = write(edit box, "Canh chua cá lóc", "Sour fish soup", method, [
    :plain("một con cá lóc vừa vừa"),
    :measured("một nắm me chín", "1", "nắm", "me"),
    :measured("một vá nước mắm", "1", "vá", "nước mắm"),
    :measured("hai muỗng canh đường", "2", "muỗng canh", "đường"),
    :measured("hai nắm giá", "2", "nắm", "giá"),
    :plain("thơm, cà, đậu bắp, có gì bỏ nấy"),
  ])
  cook(edit box, soup, "2026-11-22", "", [
    (1, 40.0, [said("Ba", :right, "Y như mẹ con nấu.")]),
    (2, 48.0, [said("Ba", :too_little)]),
    (4, 110.0, [said("Anh Minh", :right)]),
  ])
  cook(edit box, soup, "2026-12-13", "Dì Tư stood over the pot.", [
    (
      1,
      65.0,
      [
        said("Dì Tư", :right, "Chị Ba nấu chua vậy đó."),
        said("Anh Minh", :too_much, "It made me squint."),
      ],
    ),
  ])
}

fn add_dipping_sauce(edit box: RecipeBox) {
  method = "Quậy đường cho tan rồi mới vắt chanh.\nNước mắm vô sau cùng, tỏi ớt mới nổi."
  sauce = write(edit box, "Nước mắm pha", "Dipping sauce", method, [
    :measured("nửa chén xanh nước mắm ngon", "½", "chén xanh", "nước mắm"),
    :measured("nửa chén xanh đường", "½", "chén xanh", "đường"),
    :measured("một chén xanh nước âm ấm", "1", "chén xanh", "nước"),
    :measured("bốn muỗng canh nước cốt chanh", "4", "muỗng canh", "nước cốt chanh"),
    :plain("tỏi ớt giã, đừng có xay"),
  ])
  cook(edit box, sauce, "2026-10-25", "", [(1, 108.0, [said("Dì Tư", :right, "Đó, vậy đó!")])])
}

fn add_uncooked_recipes(edit box: RecipeBox) {
  _ = write(
    edit box,
    "Cháo gà",
    "Chicken rice porridge",
    "Rang gạo cho thơm rồi hãy nấu.\nĐứa nào bệnh thì thêm gừng.",
    [
      :measured("nửa lon sữa bò gạo", "½", "lon sữa bò", "gạo"),
      :measured("tám chén xanh nước", "8", "chén xanh", "nước"),
      :measured("một lóng tay gừng, đập dập", "1", "lóng tay", "gừng"),
      :measured("hai nhúm muối", "2", "nhúm", "muối"),
      :plain("nửa con gà ta"),
    ],
  )
  _ = write(
    edit box,
    "Bánh xèo",
    "Sizzling pancakes",
    "Chảo phải thiệt nóng, đổ vô nghe cái xèo mới được.",
    [
      :measured("hai chén xanh bột gạo", "2", "chén xanh", "bột gạo"),
      :measured("một chén xanh nước cốt dừa", "1", "chén xanh", "nước cốt dừa"),
      :measured("chén rưỡi nước", "1½", "chén xanh", "nước"),
      :measured("một nắm hành lá xắt nhuyễn", "1", "nắm", "hành lá"),
      :measured("bốn nắm giá", "4", "nắm", "giá"),
      :plain("tôm, thịt, chút bột nghệ cho vàng"),
    ],
  )
  _ = write(
    edit box,
    "Chè đậu xanh",
    "Sweet mung bean soup",
    "Đậu mềm rồi mới bỏ đường, không thôi nó sượng.",
    [
      :measured("một lon sữa bò đậu xanh", "1", "lon sữa bò", "đậu xanh"),
      :measured("lưng chén xanh đường", "¾", "chén xanh", "đường"),
      :measured("hai vá nước cốt dừa", "2", "vá", "nước cốt dừa"),
      :measured("một nhúm muối cho đậm", "1", "nhúm", "muối"),
    ],
  )
}

type Written =
  | plain(words: Text)
  | measured(words: Text, portion: Text, measure: Text, ingredient: Text)

fn write(
  edit box: RecipeBox,
  name: Str,
  english: Str,
  method: Str,
  written: [Written],
) -> RecipeId {
  var lines = List<Line>()
  for line in written {
    id = LineId(box.new_id())
    lines.push(match line {
      :plain(words) => Line { id, words }
      :measured(words, share, measure, ingredient) => Line {
        id,
        words,
        amount: amount_of(box, share, measure, ingredient),
      }
    })
  }

  recipe = RecipeId(box.new_id())
  box.put_recipe(recipe, Recipe { name, english, lines, method })
  recipe
}

// Each trial names its line by its position in the recipe.
fn cook(
  edit box: RecipeBox,
  recipe: RecipeId,
  date: Str,
  remark: Str,
  weighed: [(Int, Grams, List<Tasting>)],
) {
  trials = weighed.map(((at, grams, tastings)) => Trial {
    line: box.recipes[recipe].lines[at].id,
    grams,
    tastings,
  })

  box.put_attempt(AttemptId(box.new_id()), Attempt { recipe, date: day(date), trials, remark })
}

fn weigh(edit box: RecipeBox, date: Str, measure: Str, ingredient: Str, grams: Grams, remark: Str) {
  amount = amount_of(box, "1", measure, ingredient)
  box.put_weighing(WeighingId(box.new_id()), Weighing { amount, date: day(date), grams, remark })
}

fn said(taster: Str, verdict: Verdict, remark: Str = "") -> Tasting {
  Tasting { taster, verdict, remark }
}

fn day(text: Str) -> Date { Date.parse(text) else panic("that isn't a date") }

fn amount_of(box: RecipeBox, share: Str, measure: Str, ingredient: Str) -> Amount {
  Amount {
    portion: portion.parse(share) else panic("that isn't a portion"),
    measure: box.measure_named(measure) else panic("there's no such measure"),
    ingredient: box.ingredient_named(ingredient) else panic("there's no such ingredient"),
  }
}
