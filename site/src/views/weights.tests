import test_tabs { css }
import ../rules/fixtures { bowl, small_box, stew }
import ../rules/scale { Grams }
import ./helpers { Pot, cook, open_with_pots }

with test_tabs

// Each of these pots was just right for someone, so each has a side of its own.
fn liked(weights: [Grams]) -> List<Pot> {
  weights.map(grams => Pot { grams, said: [("Bà Ngoại Tư", :right)] })
}

fn units_in(texts: [Text]) -> Int {
  words = texts.flat_map(text => text.replace(",", " ").replace(".", " ").words().map(it => "{it}"))
  words.count(word => word is "g" | "ml")
}

test "on a phone, every figure is on one line with its unit" {
  set_time_limit(2m)
  (address, parts) = each(
    ("/recipes/{stew}", ".line, .side-column"),
    ("/measures", ".holds"),
    ("/measures/{bowl}", ".subject h2, .claim, .uses"),
    ("", ".lessons"),
  )
  tab = open_with_pots(small_box(), liked([50.0, 75.5, 120.0, 180.0, 270.0, 1200.0]))
  tab.visit(if address.is_empty() { "/recipes/{stew}" } else { address })
  if address.is_empty() {
    cook(tab, "nửa chén xanh nước mắm", "400", "Ba", "just right")
  }

  figures = css(":is({parts}) .unbroken")
  expect tab.count(figures) == units_in(tab.texts(css(parts))) and tab.count(figures) >= 6
  for width in 320..=420 by 10 {
    tab.resize(width, 700)

    // One line of the largest type is lower than two of the smallest.
    expect tab.bounding_boxes(figures).all(box => box.height < 32.0)
    expect not tab.overflows_horizontally(css("html"))
  }
}

test "a range that's wider than its side makes room for itself" {
  tab = open_with_pots(small_box(), liked([20_000.0, 50_000.0]))
  tab.resize(340, 700)
  tab.visit("/disagreements")
  expect tab.texts(css(".side-column h3")) == ["30000–36667 ml", "75000–91667 ml"]
  expect not tab.overflows_horizontally(css(".side-column"))
}
