// Her words can still be read where the notes on a measure have many sides.
import test_tabs { BrowserTab, css }
import ./helpers { cook, open_recipe }

with test_tabs

// One line of the largest type here is lower than two of the smallest.
fn is_on_one_line(tab: BrowserTab, target: Str) -> Bool {
  tab.bounding_box(target).height < 32.0 and not tab.overflows_horizontally(target)
}

test "five ranges leave room for a handful of tamarind" {
  set_time_limit(2m)
  (words, five) = ("một nắm me chín", "23–28 g or 36–44 g or 65–72 g or 77–94 g or 99–121 g")
  tab = open_recipe("Canh chua cá lóc")
  for grams in ["25", "85", "110"] { cook(tab, words, grams, "Ba", "just right") }
  for width in [320, 390, 1200] {
    tab.resize(width, 800)
    tab.visit("/measures/3")
    (hers, ranges) = (css(".uses .hers", text: words), css(".uses strong", text: five))
    expect is_on_one_line(tab, hers)
    expect not tab.bounding_box(hers).overlaps(tab.bounding_box(ranges))

    tab.visit("/measures")
    expect is_on_one_line(tab, css(".holds > span", text: "me"))
    card = tab.bounding_box(css(".tile:nth-child(3)"))
    tag = tab.bounding_box(css(".holds .tag", text: five))
    expect card.x < tag.x and tag.x + tag.width < card.x + card.width
    expect not tab.overflows_horizontally(css(".holds .tag", text: five))
  }
}
