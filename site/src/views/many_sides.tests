// A box that's been used for years has many notes on each measure, and they disagree in many ways.
// Every side has to be shown, and her words still have to be readable.
import test_tabs { BrowserTab, css }
import ../example { example_box }
import ../rules/box { RecipeBox }
import ../rules/entries { Measure }
import ../rules/fixtures { bowl, small_box, stew, water_box }
import ../rules/portion { whole }
import ../rules/scale { Grams, Weight }
import ./helpers { Pot, cook, measure_address, open_recipe, open_with_pots }

with test_tabs

// Each pot has 2 g more than the last, and one person finds it too little and another too much.
fn open_after_quarrels(count: Size, address: Str) -> BrowserTab {
  pots = List.filled_by(count, i => Pot {
    grams: Weight.units(10_000 + 200 * i),
    said: [("Ba", :too_little), ("Dì Tư", :too_much)],
  })

  open_with_pots(small_box(), pots, address)
}

test "a long disagreement shows every side and every note, without repeating them all" {
  tab = open_after_quarrels(12, "/disagreements")
  expect tab.count(css(".side-column")) == 13
  expect tab.count(css(".slip")) == 24 and Set.of(tab.texts(css(".slip .claim"))).size == 24
}

test "a long side opens to show all of its notes" {
  tab = open_after_quarrels(12, "/disagreements")
  expect tab.texts(css(".side-column:nth-child(2) .claim"))
    == ["Ba · 100 g too little", "Dì Tư · 102 g too much"]
  tab.click(css(".side-column:nth-child(2) button", text: "Show all 12 notes"))
  expect tab.count(css(".side-column:nth-child(2) .slip")) == 12 and tab.count(css(".slip")) == 34
  tab.click("Show fewer")
  expect tab.count(css(".slip")) == 24
}

test "a chart with many sides still shades each one" {
  expect open_after_quarrels(12, "/measures/{bowl}").count(css(".strip")) == 13
}

test "twice as many notes never draw more than twice as much" {
  set_time_limit(2m)
  address = each(
    "/",
    "/recipes/{stew}",
    "/recipes/{stew}/cook",
    "/recipes/{stew}/edit",
    "/measures",
    "/measures/{bowl}",
    "/ingredients",
    "/disagreements",
  )
  few = open_after_quarrels(10, address).count(css("main *"))
  expect open_after_quarrels(20, address).count(css("main *")) <= 2 * few
}

test "each note stays inside its own side, however many sides there are" {
  set_time_limit(2m)
  tab = open_after_quarrels(8, "/disagreements")
  for width in [340, 800, 1280] {
    tab.resize(width, 800)
    for side in 1..=9 {
      expect not tab.overflows_horizontally(css(".side-column:nth-child({side})"))
    }
  }
}

// One line of the largest type here is lower than two of the smallest.
fn is_on_one_line(tab: BrowserTab, target: Str) -> Bool {
  tab.bounding_box(target).height < 32.0 and not tab.overflows_horizontally(target)
}

test "five ranges leave room for a handful of tamarind" {
  set_time_limit(2m)
  (words, five) = ("một nắm me chín", "23–28 g or 36–44 g or 65–72 g or 77–94 g or 99–121 g")
  tab = open_recipe("Canh chua cá lóc")
  for grams in ["25", "85", "110"] { cook(tab, words, grams, "Ba", "just right") }
  for width in [320, 390, 1200] {
    tab.resize(width, 800)
    tab.visit(measure_address(example_box(), "nắm"))
    (hers, ranges) = (css(".uses .hers", text: words), css(".uses strong", text: five))
    expect is_on_one_line(tab, hers)
    expect not tab.bounding_box(hers).overlaps(tab.bounding_box(ranges))

    tab.visit("/measures")
    expect is_on_one_line(tab, css(".holds > span", text: "me"))
    card = tab.bounding_box(css(".tile:nth-child(3)"))
    tag = tab.bounding_box(css(".holds .tag", text: five))
    expect card.x < tag.x and tag.x + tag.width < card.x + card.width
    expect not tab.overflows_horizontally(css(".holds .tag", text: five))
  }
}

const phrase = "một chén nước âm ấm"

// Each line is a recipe of its own. The last has a word that's too long for a phone.
fn bowl_box() -> RecipeBox {
  water_box(Measure { name: "chén", english: "the bowl" }, [
    (phrase, whole),
    ("tám chén nước luộc gà, để nguội rồi hãy đổ vô từ từ, đừng có đổ một lần", 8 * whole),
    ("một chén nước {"thiệt".repeat(20)}", whole),
  ])
}

// The scales give the bowl one side, and each pot of its first line gives it another.
fn open_bowl_with(sides: Int) -> BrowserTab {
  var pots = List<Pot>(), hundredths = 1000
  for _ in 1..sides {
    hundredths = hundredths * 13 / 10
    if 18_000 < hundredths < 30_000 { hundredths = 30_000 }
    grams = Grams.of(Weight.units(hundredths)) else panic("that's too many sides")
    pots.push(Pot { grams, said: [("Ba", :right)] })
  }

  open_with_pots(bowl_box(), pots)
}

const widths = [320, 390, 600, 768, 1200]

fn is_clear_of(tab: BrowserTab, target: Str, others: Str) -> Bool {
  boxes = tab.bounding_boxes(others)
  tab.bounding_boxes(target).all(box => not boxes.any(other => box.overlaps(other)))
}

test "however many sides there are, no screen draws over her words or squeezes them" {
  set_time_limit(2m)
  tab = open_bowl_with(each(1, 3, 30))
  [cooked, _, long_word] = bowl_box().recipes.keys() else panic("it has three recipes")
  for address in [
    measure_address(bowl_box(), "chén"),
    "/",
    "/recipes/{cooked}",
    "/recipes/{cooked}/cook",
    "/recipes/{long_word}",
  ] {
    tab.visit(address)
    for width in widths {
      tab.resize(width, 800)
      expect not tab.overflows_horizontally(css("html, .hers"))
      expect is_clear_of(tab, css(".hers"), css("main :is(a, button, .unbroken, .figure, .tag)"))
      expect tab.bounding_boxes(css(".hers")).all(box => box.width > 100.0)
    }
  }
}

test "however many sides there are, a measure's screen and the shelf show them all, and split no word" {
  set_time_limit(2m)
  sides = each(1, 2, 3, 5, 12, 30)
  tab = open_bowl_with(sides)
  tab.visit(measure_address(bowl_box(), "chén"))
  expect tab.count(css(".uses .unbroken")) == 3 * sides
  for width in widths {
    tab.resize(width, 800)
    expect is_on_one_line(tab, css(".uses .hers", text: phrase))
    expect not tab.overflows_horizontally(css(".subject, .uses li, .uses strong"))
    marks = tab.bounding_boxes(css(".ruler small"))
    expect (every at in 1..marks.size { not marks[at - 1].overlaps(marks[at]) })
  }

  tab.visit("/measures")
  expect tab.count(css(".holds .unbroken")) == sides
  for width in widths {
    tab.resize(width, 800)
    expect is_on_one_line(tab, css(".holds > span", text: "Holds"))
    expect is_clear_of(tab, css(".holds > span", text: "Holds"), css(".holds .tag"))
    expect not tab.overflows_horizontally(css(".tile, .holds, .holds .tag"))
  }
}
